// What the person is looking at. None of this is saved, or is a step to undo.
import ./rules/shifts { Shift }
import ./state

// A shift is remembered by its times, since the shifts are proposed afresh at every change.
var absent_span = ""

// The shift whose absence is shown, or none for anyone's.
pub live absent: Shift? =
  state.covered.shifts.first_where(shift => { shift.span(state.night) == @absent_span })

pub fn choose_absent(span: Str) { @absent_span = span }
