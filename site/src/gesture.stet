// The drag that's under way, of a curve's point or of a booking's bar. It shows on the page as it
// goes, but isn't saved until `state.finish_gesture`.
import ./pinch
import ./rules/drag { Drag, Spot }
import ./rules/plan { Plan }
import ./rules/slide { Slide }

pub type Held = point(Drag) | bar(Slide)

pub var held: Held? = none
var holding_pointer = 0

live pinching = pinch.watch(on.begin: cancel())

pub live point_drag: Drag? = if @held is some(:point(under_way)) { under_way } else { none }
pub live has_bar_moved = @held is some(:bar(under_way)) and under_way.has_moved

pub fn Held.apply_to(self, edit plan: Plan) {
  match self {
    :point(under_way) => under_way.apply_to(edit plan)
    :bar(under_way) => under_way.apply_to(edit plan)
  }
}

// No gesture begins during a pinch, or while another pointer has one.
pub fn begin(pointer: Int, take begun: Held) {
  if @pinching.is_under_way { return }
  if @held is none or pointer == @holding_pointer { (@held, @holding_pointer) = (begun, pointer) }
}

pub fn move_point(pointer: Int, spot: Spot) {
  if pointer == @holding_pointer and edit @held is some(:point(under_way)) {
    under_way.move_to(spot)
  }
}

pub fn move_bar(pointer: Int, x: F64) {
  if pointer == @holding_pointer and edit @held is some(:bar(under_way)) { under_way.move_to(x) }
}

// Ends this pointer's gesture, and returns what it held.
pub fn let_go(pointer: Int) -> Held? {
  if pointer == @holding_pointer { @held.take() } else { none }
}

pub fn cancel() { @held = none }

// A button that's let go in another window may never be reported.
task cancel_on_leaving {
  loop {
    await Window.wait_for(["blur"])
    cancel()
  }
}
