// The bookings as bars, with a lane for each person.
import ../focus
import ../rules/bookings { Booking, Person }
import ../state

pub view BookingBars() {
  <ul class="roster" aria-label="Booked">
    for index, booking in state.plan.bookings.all key index {
      id = booking.person()
      lane = state.booked_people.find_where(person => person.id == id) else continue
      if booking.is_in(state.night) { <Bar booking={booking} person={state.booked_people[lane]} lane={lane}/> }
    }
  </ul>
}

view Bar(booking: Booking, person: Person, lane: Int) {
  live start = booking.start - state.night.first()
  live end = booking.end - state.night.first()

  <li
    style.grid-row-start={lane + 1}
    style.grid-column-start={max(@start, 0) + 1}
    style.grid-column-end={min(@end, state.night.size()) + 1}
  >
    <button
      class="plain booking"
      class.starts-earlier={@start < 0}
      class.ends-later={@end > state.night.size()}
      aria-label="{booking.name}, {booking.span()}"
      aria-pressed={focus.absent == :person(person)}
      data-tip="{booking.name}, {booking.span()}. Click to try an absence."
      on.click={focus.toggle_absent(:person(person))}
    >
      <b><bdi>{booking.name}</bdi></b>
      <span class="hours-booked">" {booking.span()}"</span>
    </button>
  </li>
}
