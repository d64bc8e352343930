// The plan as the browser keeps it, where other tabs can change it too.
import storage
import widgets/toasts
import ./rules/plan { Plan }
import ./rules/starters

pub helper saved_plan(on.other_tab_saved) {
  live slot =
    storage.slot("night-call-plan", starters.example(), on.outside_change: on.other_tab_saved())

  pub live plan = @slot.value
  pub live is_unreadable = @slot.is_unreadable

  // Returns false, having told her why, if the step wasn't taken.
  pub fn update(step: fn(edit Plan)) -> Bool {
    if not was_up_to_date() { return false }
    var next = copy @plan
    step(edit next)
    if next != @plan { @slot.set(next) }
    true
  }

  // A frozen tab misses other tabs' saves, and a step that's meant for an old plan would undo them.
  // Such a tab catches up here, and tells her so.
  pub fn was_up_to_date() -> Bool {
    shown = copy @plan
    @slot.read_again()
    if @plan == shown { return true }
    toasts.show(
      "Another tab had changed the plan. This one has caught up, so please try that again."
    )
    false
  }
}
