// Counts the fingers that are on the page, to tell a pinch from a drag.
import browser

// A pinch lasts from when a second finger lands until every finger has lifted.
pub helper watch(on.begin) {
  var fingers = Set<Int>()
  pub var is_under_way = false

  // These hear a finger wherever it lands, and before whatever it lands on does.
  task listen {
    window.on_pointerdown(event => land(event), capture: true)
    window.on_pointerup(event => lift(event), capture: true)
    window.on_pointercancel(event => lift(event), capture: true)
    await until false
  }

  // The browser calls a finger primary if it's the only one, so a missed lift does no harm.
  fn land(event: browser.PointerEvent) {
    if event.pointer_type != "touch" { return }
    @is_under_way = not event.is_primary
    if @is_under_way { on.begin() } else { @fingers.clear() }
    _ = @fingers.add(event.pointer_id)
  }

  fn lift(event: browser.PointerEvent) {
    _ = @fingers.swap_remove(event.pointer_id)
    if @fingers.is_empty() { @is_under_way = false }
  }
}
