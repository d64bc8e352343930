// Fields for numbers, which say what would do whenever they refuse an entry.
import browser
import widgets/shortcuts
import widgets/toasts
import ../rules/curve { Measure }
import ../rules/setting { Setting }
import ../state

// This stands in a sentence, between the words `before` and `after`.
pub view WholeField(
  before: Str,
  after: Str,
  number: Int,
  setting: Setting,
  on.enter: Int,
  ...NumberField,
) {
  var entry: Int? = number

  live limits = "{setting.lowest} to {setting.highest}"

  fn send() {
    if @entry is some(whole) and setting.lowest <= whole <= setting.highest {
      on.enter(whole)
    } else {
      toasts.show("Choose from {@limits} {setting.unit}, as a whole number.", kind: :error)
    }
  }

  <NumberField
    before={before}
    after={after}
    planned={number}
    inputmode="numeric"
    value={edit @entry}
    on.restore={@entry = number}
    on.finish={send()}
    ...
  />
}

// This is given a curve's figure in tenths, and sends one.
pub view FigureField(tenths: Int, measure: Measure, unit: Str, on.enter: Int, ...NumberField) {
  var entry: F64? = F64(tenths) / 10.0

  live figure = F64(tenths) / 10.0
  live limits = "{curve.show_tenths(measure.lowest)} to {curve.show_tenths(measure.highest)}"

  fn send() {
    // Sending the figure that's there would add a point to the curve.
    if @entry == @figure { return }
    if @entry is some(typed) and measure.tenths_in(typed) is some(nearest) {
      on.enter(nearest)
    } else {
      toasts.show("Choose from {@limits} {unit}.", kind: :error)
    }
  }

  <NumberField
    after={unit}
    planned={tenths}
    inputmode="decimal"
    value={edit @entry}
    on.restore={@entry = @figure}
    on.finish={send()}
    ...
  />
}

// The form that both kinds share. It has its owner restore the plan's number, except while she's
// typing. The owner ties the `value`, since Stet reads an entry by its type, in her own language.
//
// Stet shows a notice of its own for an entry that doesn't read, unless the field is both tied to
// an optional and in a form.
view NumberField(planned: Int, after: Str, before: Str = "", on.restore, on.finish, ...input) {
  var is_typing = false

  // Enter and leaving call this too, since after a dropped entry the browser may report no change.
  fn finish() {
    if @is_typing { on.finish() }
    @is_typing = false
  }

  fn press_key(event: KeyEvent) {
    match shortcuts.keys_of(event) else "" {
      "mod+z" => if @is_typing { @is_typing = false } else { state.undo_change() }
      "mod+shift+z" => if not @is_typing { state.redo_change() }
      else => return
    }

    event.prevent_default()
  }

  // The browser keeps one undo history for all of the page's fields. So its own Undo and Redo can
  // reach this one from another, or from a dialog. All that they may do is drop an entry.
  fn refuse_history(handle: EventHandle) {
    event = browser.event_of(handle)?.as<InputEvent>() else return
    if event.input_type.starts_with("history") { event.prevent_default() }
    if event.input_type == "historyUndo" { @is_typing = false }
  }

  task show_number {
    run while not @is_typing
    restart on planned

    on.restore()
  }

  <form on.submit={finish()}>
    <label class="inline">
      {before}
      <input
        on.input={@is_typing = true}
        on.change={finish()}
        on.blur={finish()}
        on.keydown={press_key(event)}
        on.beforeinput={refuse_history(event.handle)}
        ...
      />
      {after}
    </label>
  </form>
}
