// The plan that the page shows. Every change goes through this file, and is one step that can be
// undone.
import extra/undo
import ./gesture { Held }
import ./rules/bookings { Refusal, Roster }
import ./rules/counts { Count }
import ./rules/plan { Plan }
import ./rules/starters
import ./saving

live saved = saving.saved_plan(on.other_tab_saved: forget_history())

var history = undo.History<Plan>.new(max_steps: 200)

pub live plan = with_gesture(@saved.plan, gesture.held)
pub live night = @plan.night
pub live has_example_counts = @plan.counts == starters.example().counts
pub live own_counts: List<Count> = if @has_example_counts { [] } else { @plan.counts }
pub live is_unreadable = @saved.is_unreadable
pub live can_undo = @history.can_undo()
pub live can_redo = @history.can_redo()

fn with_gesture(take base: Plan, held: Held?) -> Plan {
  if held is some(under_way) { under_way.apply_to(edit base) }
  base
}

// Returns false, having told her why, if the change couldn't be made.
pub fn change(make_change: fn(edit Plan)) -> ignorable Bool {
  update(current => @history.change(edit current, make_change))
}

// The step is tried on the newest plan. If it's refused, there's nothing to save or to undo.
pub fn change_bookings(step: fn(edit Roster) fails Refusal) -> Bool {
  if not was_up_to_date() { return false }
  var changed = @saved.plan.bookings
  step(edit changed)
  change(it => it.bookings = changed)
}

pub fn finish_gesture(pointer: Int) {
  finished = gesture.let_go(pointer) else return
  change(it => finished.apply_to(edit it))
}

pub fn undo_change() {
  if gesture.held is none {
    update(current => @history.undo(edit current))
  } else {
    gesture.cancel()
  }
}

pub fn redo_change() {
  gesture.cancel()
  update(current => @history.redo(edit current))
}

// Returns false if this tab had missed another's save. It has then caught up, and told her so.
pub fn was_up_to_date() -> Bool { @saved.was_up_to_date() }

fn update(step: fn(edit Plan)) -> ignorable Bool {
  // A point's drag has a copy of the curve, which this could outdate. A bar's has no copy, so it
  // outlasts the entry that its press ends in a field.
  if gesture.held is some(:point(_)) { gesture.cancel() }
  @saved.update(step)
}

// Once another tab has changed the plan, an undo here would erase its work.
fn forget_history() {
  gesture.cancel()
  @history.clear()
}
