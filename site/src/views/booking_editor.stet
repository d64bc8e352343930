// Where bookings are added, edited and removed.
import icons { Icon }
import widgets/dialog
import ../rules/bookings { Booking, Refusal, Roster }
import ../rules/clock { half_hours_a_day }
import ../state

// In half hours.
const suggested_length = 8

// What the dialog starts with. A new booking has no `original`.
data Draft { original: Booking? = none, start: Int, end: Int }

var draft: Draft? = none

pub fn begin_booking(start: Int, end: Int) { @draft = Draft { start, end } }

pub view AddBookingButton() {
  live start = state.night.first()

  <button
    class="small"
    on.click={begin_booking(@start, @start + min(suggested_length, state.night.size()))}
  >
    <Icon name={icons.user_plus}/>
    "Add a booking"
  </button>
}

// This has every booking, since one that's outside the opening hours has no bar.
pub view BookingList() {
  <ul class="booking-list" aria-label="Bookings" tabindex="-1">
    for index, booking in state.plan.bookings.all key index {
      <li>
        <button
          class="small"
          aria-label="Edit {booking.name}, {booking.span()}"
          data-tip="Edit or remove this booking"
          on.click={@draft = Draft { original: booking, start: booking.start, end: booking.end }}
        >
          <Icon name={icons.pencil}/>
          <span>
            <bdi>{booking.name}</bdi>
            <span class="muted">
              " {booking.span()}"
              if not booking.is_in(state.night) { ", while the line is closed" }
            </span>
          </span>
        </button>
      </li>
    }
  </ul>
}

pub view BookingDialog() {
  if @draft is some(draft) { <Editor first={draft} on.close={@draft = none}/> }
}

view Editor(first: Draft, on.close) {
  var name = Text(first.original?.name else "")
  var start = first.start
  var end = first.end
  var refusal: Refusal? = none

  live title = if first.original is none { "New booking" } else { "Edit this booking" }

  fn attempt(step: fn(edit Roster) fails Refusal) {
    @refusal = none
    is_done = state.change_bookings(step) catch refused {
      @refusal = refused
      return
    }

    if is_done { on.close() }
  }

  fn save() {
    (typed, from, to) = (@name, @start, @end)
    attempt(roster => {
      booking = bookings.entered(typed, from, to)
      if first.original is some(original) {
        roster.change(original, booking)
      } else {
        roster.add(booking)
      }
    })
  }

  <dialog.AlertDialog aria-label={@title} on.close={on.close()}>
    <form class="editor" on.submit={save()} on.input={@refusal = none}>
      <h2>{@title}</h2>
      <label>"Name" <input autofocus autocomplete="off" value={edit @name}/></label>
      <div class="times">
        <label>
          "Start"
          <select value={edit @start}>
            for at in 0..half_hours_a_day { <option value={at}>{clock.time_of(at)}</option> }
          </select>
        </label>
        <label>
          "End"
          <select value={edit @end}>
            for at in 1..=half_hours_a_day { <option value={at}>{clock.time_of(at)}</option> }
          </select>
        </label>
      </div>
      <p class="danger refusal" role="alert">{@refusal?.reason() else ""}</p>
      <footer>
        if first.original is some(original) {
          <button
            type="button"
            class="ghost remove"
            on.click={attempt(roster => roster.remove(original))}
          >
            <Icon name={icons.trash_2}/>
            "Remove"
          </button>
        }
        <button type="button" on.click={on.close()}>"Cancel"</button>
        <button class="primary">"Save"</button>
      </footer>
    </form>
  </dialog.AlertDialog>
}
