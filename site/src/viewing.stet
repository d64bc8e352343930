// The half hour and the absence that she's looking at. Neither is saved, or is a step to undo.
import ./gesture
import ./rules/absence { Absent }
import ./rules/clock { HalfHour }
import ./rules/shifts { Shift }
import ./staffing
import ./state

var chosen: Int? = none
var pointed: Int? = none
var is_typing = false

live dragged = if @is_typing { none } else { gesture.point_drag?.half_hour() }

// The half hour that's shown up close. Until one is chosen, it's the one that needs the most.
pub live half_hour: HalfHour =
  state.night.nearest(@dragged else @pointed else @chosen else staffing.covered.peak().at)

pub fn choose(at: Int) { (@chosen, @pointed, @is_typing) = (at, none, false) }

pub fn point_at(at: Int?) {
  if not @is_typing { @pointed = at }
}

// While a half hour's figure is being typed, no pointer or drag may swap it for another's, which
// would take the field away with what's in it.
pub fn begin_typing() {
  choose(@half_hour)
  @is_typing = true
}

pub fn end_typing() { @is_typing = false }

// An undo can put that half hour outside the opening hours, and its field then goes with no blur.
task end_typing_with_its_field {
  restart on @half_hour

  if @chosen != @half_hour { end_typing() }
}

// A shift is remembered by its times, since the shifts are proposed afresh at every change.
var absent_choice = ""

pub fn choice_of(who: Absent) -> Text {
  match who {
    :anyone => ""
    :one_from(shift) => shift.span()
    :person(person) => "booked {person.id}"
  }
}

live shifts_on_duty: List<Shift> = if staffing.covered.is_booked_only {
  []
} else {
  staffing.covered.shifts
}

pub live possible_absences: List<Absent> = [Absent.anyone]
  + staffing.booked_people.map(person => Absent.person(person))
  + @shifts_on_duty.map(shift => Absent.one_from(shift))

// Whose absence is shown. It's anyone's while the one that she chose isn't on duty.
pub live absent: Absent =
  @possible_absences.first_where(who => choice_of(who) == @absent_choice) else :anyone

pub fn choose_absent(choice: Str) { @absent_choice = choice }

// A second click on a bar goes back to anyone's absence.
pub fn toggle_absent(who: Absent) {
  choose_absent(if @absent == who { "" } else { choice_of(who) })
}
