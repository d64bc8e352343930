// Fields for numbers, which say what would do whenever they refuse an entry.
//
// Stet reads each entry, in her own language. It shows a notice of its own for one that doesn't
// read, unless the field is both tied to an optional and in a form, as these are.
import widgets/toasts
import ../rules/curve { Measure }

// This stands in a sentence, between the words `before` and `after`.
pub view WholeField(
  before: Str,
  after: Str,
  number: Int,
  lowest: Int,
  highest: Int,
  unit: Str,
  on.enter: Int,
  ...input,
) {
  var entry: Int? = number

  live typing = entering(number, on.show: @entry = number)

  fn finish() {
    if @entry is some(whole) and lowest <= whole <= highest {
      on.enter(whole)
    } else {
      toasts.show("Choose from {lowest} to {highest} {unit}, as a whole number.", kind: :error)
    }

    @typing.end()
  }

  <form on.submit={}>
    <label class="inline">
      {before}
      <input
        inputmode="numeric"
        value={edit @entry}
        on.input={@typing.begin()}
        on.change={finish()}
        on.blur={@typing.end()}
        ...
      />
      {after}
    </label>
  </form>
}

// This is given a curve's figure in tenths, and sends one.
pub view FigureField(tenths: Int, measure: Measure, unit: Str, on.enter: Int, ...input) {
  var entry: F64? = F64(tenths) / 10.0

  live typing = entering(tenths, on.show: @entry = F64(tenths) / 10.0)
  live limits = "{curve.show_tenths(measure.lowest)} to {curve.show_tenths(measure.highest)}"

  fn finish() {
    if @entry is some(typed) and measure.tenths_in(typed) is some(figure) {
      on.enter(figure)
    } else {
      toasts.show("Choose from {@limits} {unit}.", kind: :error)
    }

    @typing.end()
  }

  <form on.submit={}>
    <label class="inline">
      <input
        inputmode="decimal"
        value={edit @entry}
        on.input={@typing.begin()}
        on.change={finish()}
        on.blur={@typing.end()}
        ...
      />
      {unit}
    </label>
  </form>
}

// Has a field show the plan's number, except while she's typing in it.
helper entering(number: Int, on.show) {
  var is_under_way = false

  pub fn begin() { @is_under_way = true }
  pub fn end() { @is_under_way = false }

  task show_number {
    run while not @is_under_way
    restart on number

    on.show()
  }
}
