// The bookings, the shifts that are proposed to fill what they leave, and the rules for those.
import ../rules/clock
import ../rules/report
import ../rules/shifts { Shift, ShiftHours }
import ../staffing
import ../state
import ../viewing
import ./booking_bars { BookingBars }
import ./booking_editor { AddBookingButton, BookingList }
import ./no_changeovers {
  ChangeoverMark, NoChangeoversLegend, NoChangeoversSetting, NoChangeoversShade,
  UnavoidedChangeovers,
}
import ./number_field { WholeField }
import ./timeline { Band, Hours, Plot, grid_line }

pub view ShiftBand() {
  live has_bars = not staffing.booked_people.is_empty()

  <Band title="Shifts" class="tone-shift">
    view controls() {
      <ShiftSettings/>
      <NoChangeoversSetting/>
      <div class="row actions"><AddBookingButton/></div>
      <label class="inline">
        <input
          type="checkbox"
          role="switch"
          checked={staffing.covered.is_booked_only}
          disabled={staffing.must_be_booked_only}
          on.change={staffing.show_booked_only(checked)}
        />
        "Booked only"
      </label>
      <p class="legend">
        <span><i class="swatch booked"></i>"Booked"</span>
        <span><i class="swatch proposed"></i>"Proposed"</span>
        <NoChangeoversLegend/>
      </p>
    }
    <Plot>
      <NoChangeoversShade/>
      if @has_bars { <BookingBars/> }
      if @has_bars and staffing.covered.is_fully_booked(state.plan) {
        <p class="plot-note under-bars">"The bookings are enough. There are no shifts to fill."</p>
      }
      if not staffing.covered.can_be_covered {
        <p class="plot-note" class.under-bars={@has_bars} role="alert">{why_not_covered()}</p>
      } else if staffing.covered.shifts.is_empty() {
        if not @has_bars {
          <p class="plot-note">"No calls are expected, so nobody has to come in."</p>
        }
      } else {
        <ul class="lanes">
          for index, shift in staffing.covered.shifts key index { <Bar shift={shift}/> }
        </ul>
      }
    </Plot>
    <Hours/>
    <UnavoidedChangeovers/>
    if staffing.covered.is_booked_only and not staffing.covered.shifts.is_empty() {
      <p class="muted gain-note">
        "Each faint shift shows how many more calls would be answered in time with one person booked on it."
      </p>
    }
    <BookingList/>
  </Band>
}

fn why_not_covered() -> Text {
  if state.plan.shift_rules.hours.is_empty() { return "Choose at least one shift length." }
  hours = state.night.size() / 2
  "The line is open for {hours.with_noun("hour", "hours")}, so allow a shift that's no longer."
}

view Bar(shift: Shift) {
  live span = shift.span()
  live label = "{@span}, {report.who_works(shift, state.plan)}"

  <li
    style.grid-column-start={grid_line(state.night, shift.start)}
    style.grid-column-end={grid_line(state.night, shift.end)}
  >
    if staffing.covered.is_booked_only {
      gain = (F64(staffing.covered.tenths_gained_by(shift, state.plan.target)) / 10.0).to_fixed(1)
      described = "{@label}. Booking one would get {gain} more calls answered in time."
      <div class="bar faint" role="img" aria-label={described} data-tip={described}>
        <BarWords shift={shift}/>
        <span class="gain">" +{gain}"<span class="until">" calls"</span></span>
      </div>
    } else {
      <button
        class="plain bar"
        aria-label={@label}
        aria-pressed={viewing.absent == :one_from(shift)}
        data-tip="{@label}. Click to try an absence."
        on.click={viewing.toggle_absent(:one_from(shift))}
      >
        <BarWords shift={shift}/>
      </button>
    }
    <button
      class="plain book"
      aria-label="Book {@span}"
      on.click={booking_editor.begin_booking(shift.start, shift.end)}
    >
      "Book"
    </button>
  </li>
}

view BarWords(shift: Shift) {
  if not state.plan.shift_rules.changeovers_of(shift).is_empty() { <ChangeoverMark/> }
  <b>{clock.time_of(shift.start)}</b>
  <span class="until">"–{clock.time_of(shift.end)}"</span>
  if shift.people > 1 { <span class="people">" ×{shift.people}"</span> }
}

view ShiftSettings() {
  live rules = state.plan.shift_rules

  <div class="lengths" role="group" aria-label="Allowed lengths in hours">
    for hours in 1..=shifts.longest_shift_hours {
      is_allowed = @rules.hours.has(ShiftHours(hours))
      <button
        aria-label="{hours}-hour shifts"
        aria-pressed={is_allowed}
        on.click={state.change(it => it.allow_length(hours, not is_allowed))}
      >
        "{hours}h"
      </button>
    }
  </div>
  <WholeField
    before="Never fewer than"
    after="on duty"
    aria-label="Never fewer than this many on duty"
    number={state.plan.minimum_on_duty}
    setting={:minimum}
    on.enter={state.change(it => it.minimum_on_duty = value)}
  />
  <label class="inline">
    <input
      type="checkbox"
      checked={@rules.starts_on_the_hour}
      on.change={state.change(it => it.shift_rules.starts_on_the_hour = checked)}
    />
    "Start only on the hour"
  </label>
}
