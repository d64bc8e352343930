// The plan, which is saved in the browser, and what follows from it. Every change goes through
// this file, and is one step that can be undone.
import browser
import storage
import extra/undo
import widgets/toasts
import ./rules/bookings { Refusal, Roster }
import ./rules/counts { Count }
import ./rules/coverage
import ./rules/drag { Drag, Spot }
import ./rules/plan { Plan }
import ./rules/slide { Slide }
import ./rules/starters

live saved =
  storage.slot("night-call-plan", starters.example(), on.outside_change: forget_history())

var history = undo.History<Plan>.new(max_steps: 200)

pub type Held = point(Drag) | bar(Slide)

// A drag shows on the page as it goes, but isn't saved until it ends.
var held: Held? = none
var dragging_pointer = 0

// A pinch lasts from when a second finger lands until every finger has lifted.
var fingers = Set<Int>()
var is_pinching = false

pub live dragging: Drag? = if @held is some(:point(under_way)) { under_way } else { none }
pub live is_sliding = @held is some(:bar(under_way)) and under_way.has_moved

// This is only a way of looking at the plan, so it isn't saved, and isn't a step to undo.
var wants_booked_only = false

pub live plan = with_drag(@saved.value, @held)
pub live night = @plan.night
live filled = coverage.of(@plan)
pub live covered = @filled.as_shown(@plan, @wants_booked_only)
pub live must_be_booked_only = @filled.as_shown(@plan, false).is_booked_only
pub live booked_people = @plan.bookings.people_in(@night)
pub live has_example_counts = @plan.counts == starters.example().counts
pub live own_counts: List<Count> = if @has_example_counts { [] } else { @plan.counts }
pub live is_unreadable = @saved.is_unreadable
pub live can_undo = @history.can_undo()
pub live can_redo = @history.can_redo()

fn with_drag(take base: Plan, dragged: Held?) -> Plan {
  match dragged {
    some(:point(under_way)) => under_way.apply_to(edit base)
    some(:bar(under_way)) => under_way.apply_to(edit base)
    none => {}
  }

  base
}

pub fn show_booked_only(is_on: Bool) { @wants_booked_only = is_on }

// Returns false, having told her why, if the change couldn't be made.
pub fn change(make_change: fn(edit Plan)) -> ignorable Bool {
  update(current => @history.change(edit current, make_change))
}

// The step is tried on the newest plan. If it's refused, there's nothing to save or to undo.
pub fn change_bookings(step: fn(edit Roster) fails Refusal) -> Bool {
  if not was_up_to_date() { return false }
  var changed = @saved.value.bookings
  step(edit changed)
  change(it => it.bookings = changed)
}

pub fn undo_change() {
  if @held is none { update(current => @history.undo(edit current)) } else { cancel_drag() }
}

pub fn redo_change() {
  cancel_drag()
  update(current => @history.redo(edit current))
}

fn update(step: fn(edit Plan)) -> ignorable Bool {
  // A bar's drag has no copy of the plan, so it outlasts the entry that its press ends in a field.
  if @held is some(:point(_)) { cancel_drag() }
  if not was_up_to_date() { return false }
  var next = copy @saved.value
  step(edit next)
  if next != @saved.value { @saved.set(next) }
  true
}

// A frozen tab misses other tabs' saves, and a step that's meant for an old plan would undo them.
// Such a tab catches up here, and tells her so.
pub fn was_up_to_date() -> Bool {
  shown = copy @saved.value
  @saved.read_again()
  if @saved.value == shown { return true }
  toasts.show("Another tab had changed the plan. This one has caught up, so please try that again.")
  false
}

// Once another tab has changed the plan, an undo here would erase its work.
fn forget_history() {
  cancel_drag()
  @history.clear()
}

// No drag begins during a pinch, or while another pointer has one.
pub fn begin_drag(pointer: Int, take begun: Held) {
  if @is_pinching { return }
  if @held is none or pointer == @dragging_pointer { (@held, @dragging_pointer) = (begun, pointer) }
}

pub fn move_drag(pointer: Int, spot: Spot) {
  if pointer == @dragging_pointer and edit @held is some(:point(under_way)) {
    under_way.move_to(spot)
  }
}

pub fn move_slide(pointer: Int, x: F64) {
  if pointer == @dragging_pointer and edit @held is some(:bar(under_way)) { under_way.move_to(x) }
}

pub fn end_drag(pointer: Int) {
  if pointer != @dragging_pointer { return }
  finished = @held.take() else return
  change(it => it = with_drag(it, copy finished))
}

pub fn cancel_drag() { @held = none }

// A button that's let go in another window may never be reported.
task cancel_drag_on_leaving {
  loop {
    await Window.wait_for(["blur"])
    cancel_drag()
  }
}

// These hear a finger wherever it lands, and before whatever it lands on does.
task watch_fingers {
  window.on_pointerdown(event => land(event), capture: true)
  window.on_pointerup(event => lift(event), capture: true)
  window.on_pointercancel(event => lift(event), capture: true)
  await until false
}

// The browser calls a finger primary if it's the only one, so a lift that was missed does no harm.
fn land(event: browser.PointerEvent) {
  if event.pointer_type != "touch" { return }
  @is_pinching = not event.is_primary
  if @is_pinching { cancel_drag() } else { @fingers.clear() }
  _ = @fingers.add(event.pointer_id)
}

fn lift(event: browser.PointerEvent) {
  _ = @fingers.swap_remove(event.pointer_id)
  if @fingers.is_empty() { @is_pinching = false }
}
