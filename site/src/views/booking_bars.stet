// The bookings as bars, with a lane for each person. A bar can be dragged, and so can its ends.
import page
import ../gesture
import ../rules/bookings { Booking, Person }
import ../rules/drag
import ../rules/slide { Slide }
import ../staffing
import ../state
import ../viewing
import ./timeline { grid_line }

pub view BookingBars() {
  <ul class="roster" aria-label="Booked">
    for index, booking in state.plan.bookings.all key index {
      id = booking.person()
      lane = staffing.booked_people.find_where(person => person.id == id) else continue
      if booking.is_in(state.night) {
        <Bar booking={booking} person={staffing.booked_people[lane]} lane={lane}/>
      }
    }
  </ul>
}

view Bar(booking: Booking, person: Person, lane: Int) {
  // The browser ends a drag with a click, even one that Escape has abandoned.
  var was_dragged = false

  fn press(event: PointerEvent) {
    if event.button != 0 { return }
    @was_dragged = false
    lanes = page.rect(".roster") else panic("the bar is in the roster")
    gesture.begin(event.id, :bar(Slide {
      booking,
      part: slide.part_at(event.x, event.width),
      pressed_x: event.client_x,
      half_hour_width: lanes.width / F64(state.night.size()),
      slack: drag.slack_for(event.touch or event.pen),
    }))
  }

  fn move(event: PointerEvent) {
    gesture.move_bar(event.id, event.client_x)
    if gesture.has_bar_moved { @was_dragged = true }
  }

  <li
    style.grid-row-start={lane + 1}
    style.grid-column-start={grid_line(state.night, booking.start)}
    style.grid-column-end={grid_line(state.night, booking.end)}
  >
    <button
      class="plain booking"
      class.starts-earlier={booking.start < state.night.first()}
      class.ends-later={booking.end > state.night.last() + 1}
      aria-label="{booking.name}, {booking.span()}"
      aria-pressed={viewing.absent == :person(person)}
      data-tip="{booking.name}, {booking.span()}. Drag to move it, or click to try an absence."
      on.pointerdown={press(event)}
      on.pointermove={move(event)}
      on.pointerup={state.finish_gesture(event.id)}
      on.pointercancel={gesture.cancel()}
      on.click={
        if event.click_count == 0 or not @was_dragged { viewing.toggle_absent(:person(person)) }
      }
    >
      <b><bdi>{booking.name}</bdi></b>
      <span class="hours-booked">" {booking.span()}"</span>
    </button>
  </li>
}
