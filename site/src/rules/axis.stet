// A chart's vertical scale, which runs from zero to a round number.

pub data Axis { top: Int, step: Int } where top >= 1 and step >= 1

// An axis of at most five steps that leaves room above `highest`, to drag into or to write in.
pub fn reaching(highest: Int, smallest_step: Int) -> Axis {
  wanted = max(highest + highest / 6 + 1, smallest_step * 3)
  var scale = smallest_step
  loop {
    for factor in [1, 2, 5] {
      step = scale * factor
      if step * 5 >= wanted { return Axis { top: wanted.ceil_div(step) * step, step } }
    }

    scale *= 10
  }
}

pub fn Axis.ticks(self) -> List<Int> { List.filled_by(@top / @step + 1, index => index * @step) }

pub fn Axis.percent(self, value: Int) -> F64 { F64(value) * 100.0 / F64(@top) }

expect reaching(0, 1).ticks() == [0, 1, 2, 3]
expect reaching(7, 1).ticks() == [0, 2, 4, 6, 8, 10]
expect reaching(160, 10) == Axis { top: 200, step: 50 }
expect reaching(160, 10).percent(50) == 25.0

test "there's always room above the highest value" (highest: u16) {
  expect reaching(highest, 10).top > highest
}
