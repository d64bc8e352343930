// Fields for numbers, which say what would do whenever they refuse an entry.
//
// Stet reads each entry, in her own language. It shows a notice of its own for one that doesn't
// read, unless the field is both tied to an optional and in a form, as these are.
import browser
import widgets/shortcuts
import widgets/toasts
import ../rules/curve { Measure }
import ../state

// This stands in a sentence, between the words `before` and `after`.
pub view WholeField(
  before: Str,
  after: Str,
  number: Int,
  lowest: Int,
  highest: Int,
  unit: Str,
  on.enter: Int,
  ...input,
) {
  var entry: Int? = number

  live typing = entering(number, on.show: @entry = number, on.send: send())

  fn send() {
    if @entry is some(whole) and lowest <= whole <= highest {
      on.enter(whole)
    } else {
      toasts.show("Choose from {lowest} to {highest} {unit}, as a whole number.", kind: :error)
    }
  }

  <form on.submit={@typing.finish()}>
    <label class="inline">
      {before}
      <input
        inputmode="numeric"
        value={edit @entry}
        on.input={@typing.begin()}
        on.change={@typing.finish()}
        on.blur={@typing.finish()}
        on.keydown={@typing.press_key(event)}
        on.beforeinput={@typing.refuse_history(event.handle)}
        ...
      />
      {after}
    </label>
  </form>
}

// This is given a curve's figure in tenths, and sends one.
pub view FigureField(tenths: Int, measure: Measure, unit: Str, on.enter: Int, ...input) {
  var entry: F64? = F64(tenths) / 10.0

  live typing = entering(tenths, on.show: @entry = F64(tenths) / 10.0, on.send: send())
  live limits = "{curve.show_tenths(measure.lowest)} to {curve.show_tenths(measure.highest)}"

  fn send() {
    // Sending the figure that's there would add a point to the curve.
    if @entry == F64(tenths) / 10.0 { return }
    if @entry is some(typed) and measure.tenths_in(typed) is some(figure) {
      on.enter(figure)
    } else {
      toasts.show("Choose from {@limits} {unit}.", kind: :error)
    }
  }

  <form on.submit={@typing.finish()}>
    <label class="inline">
      <input
        inputmode="decimal"
        value={edit @entry}
        on.input={@typing.begin()}
        on.change={@typing.finish()}
        on.blur={@typing.finish()}
        on.keydown={@typing.press_key(event)}
        on.beforeinput={@typing.refuse_history(event.handle)}
        ...
      />
      {unit}
    </label>
  </form>
}

// Has a field show the plan's number, except while she's typing in it.
helper entering(number: Int, on.show, on.send) {
  var is_under_way = false

  pub fn begin() { @is_under_way = true }

  // Enter and leaving call this too, since after a dropped entry the browser may report no change.
  pub fn finish() {
    if @is_under_way { on.send() }
    @is_under_way = false
  }

  pub fn press_key(event: KeyEvent) {
    match shortcuts.keys_of(event) else "" {
      "mod+z" => if @is_under_way { @is_under_way = false } else { state.undo_change() }
      "mod+shift+z" => if not @is_under_way { state.redo_change() }
      else => return
    }

    event.prevent_default()
  }

  // The browser keeps one undo history for all of the page's fields. So its own Undo and Redo can
  // reach this one from another, or from a dialog. All that they may do is drop an entry.
  pub fn refuse_history(handle: EventHandle) {
    event = browser.event_of(handle)?.as<InputEvent>() else return
    if event.input_type.starts_with("history") { event.prevent_default() }
    if event.input_type == "historyUndo" { @is_under_way = false }
  }

  task show_number {
    run while not @is_under_way
    restart on number

    on.show()
  }
}
