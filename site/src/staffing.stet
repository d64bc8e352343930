// Who's needed and who's on duty, with the proposed shifts filled or under Booked only.
import ./rules/coverage
import ./state

// This is only a way of looking at the plan, so it isn't saved, and isn't a step to undo.
var wants_booked_only = false

live filled = coverage.of(state.plan)
pub live covered = @filled.as_shown(state.plan, @wants_booked_only)
pub live must_be_booked_only = @filled.as_shown(state.plan, false).is_booked_only
pub live booked_people = state.plan.bookings.people_in(state.night)

pub fn show_booked_only(is_on: Bool) { @wants_booked_only = is_on }
