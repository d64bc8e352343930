// What the person is looking at. None of this is saved, or is a step to undo.
import ./rules/clock { HalfHour }
import ./rules/shifts { Shift }
import ./state

var chosen: Int? = none
var pointed: Int? = none
var is_typing = false

live dragged = if @is_typing { none } else { state.dragging?.half_hour() }

// The half hour that's shown up close. Until one is chosen, it's the one that needs the most.
pub live half_hour: HalfHour =
  state.night.nearest(@dragged else @pointed else @chosen else state.covered.peak().at)

pub fn choose(at: Int) { (@chosen, @pointed, @is_typing) = (at, none, false) }

pub fn point_at(at: Int?) {
  if not @is_typing { @pointed = at }
}

// While a half hour's figure is being typed, no pointer or drag may swap it for another's, which
// would take the field away with what's in it.
pub fn begin_typing() {
  choose(@half_hour)
  @is_typing = true
}

pub fn end_typing() { @is_typing = false }

// A shift is remembered by its times, since the shifts are proposed afresh at every change.
var absent_span = ""

// The shift whose absence is shown, or none for anyone's.
pub live absent: Shift? =
  state.covered.shifts.first_where(shift => { shift.span(state.night) == @absent_span })

pub fn choose_absent(span: Str) { @absent_span = span }
