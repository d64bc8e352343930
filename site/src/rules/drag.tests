import random
import ./samples { drawn_plan }
import ./starters { curve_through }
import ./coverage

// A half hour is 100 pixels wide, and a tenth is one pixel high.
const frame = Frame {
  width: 600.0,
  height: 200.0,
  night: Night { opens: 10, closes: 13 },
  axis: Axis { top: 200, step: 50 },
}

fn dragged(from: (F64, F64), to: (F64, F64)) -> List<(Int, Int)>? {
  var drag =
    Drag(curve_through(:calls, [(21, 50), (24, 100)]), frame, Spot { x: from.0, y: from.1 })
  drag.move_to(Spot { x: to.0, y: to.1 })
  (try drag.result()).points.map(point => (Int(point.at), point.tenths))
}

test "a point that's grabbed off center doesn't jump" {
  expect dragged((160.0, 160.0), (260.0, 130.0)) == [(22, 80), (24, 100)]
}

test "a drag away from the points adds one, at a round value" {
  expect dragged((350.0, 90.0), (350.0, 48.0)) == [(21, 50), (23, 150), (24, 100)]
}

test "a drag in a point's own half hour pulls that point" {
  expect dragged((150.0, 30.0), (150.0, 20.0)) == [(21, 180), (24, 100)]
}

test "a point stays in the night, and within its limits" {
  expect dragged((450.0, 100.0), (9000.0, -9000.0)) == [(21, 50), (25, 3000)]
  expect dragged((150.0, 150.0), (-9000.0, 9000.0)) == [(20, 0), (24, 100)]
}

test "a click with a shaky hand changes nothing" {
  expect dragged((350.0, 90.0), (352.0, 91.0)) is none
}

test "on any chart, a half hour is planned with the value that its point was dragged to" (
  seed: u32,
  measure: curve.Measure,
) {
  var rng = random.new(seed), plan = drawn_plan(seed)
  (night, shape) = (plan.night, plan.curve(measure))
  scale = axis.reaching(shape.highest_in(night), 10)
  (width, height) = (300.0 + rng.float() * 1200.0, 80.0 + rng.float() * 200.0)
  var drag = Drag(
    shape,
    Frame { width, height, night, axis: scale },
    Spot { x: rng.float() * width, y: rng.float() * height },
  )

  // She swings well above the chart, and then settles her point on a value in its own half hour.
  drag.move_to(Spot { x: drag.pressed.x, y: -100.0 })
  (at, wanted) = (drag.half_hour(), rng.float() * F64(scale.top))
  drag.move_to(Spot {
    x: drag.pressed.x,
    y: height - wanted / F64(scale.top) * height - drag.grip.y,
  })

  drag.apply_to(edit plan)

  traffic = coverage.of(plan).periods[at - night.first()].traffic
  planned = F64(if measure == :calls { Int(traffic.calls) } else { traffic.minutes })
  slack = if scale.top <= 100 { 0.5 } else if scale.top <= 500 { 2.5 } else { 5.0 }
  expect drag.half_hour() == at
  expect planned.is_near(wanted.clamp(F64(measure.lowest), F64(measure.highest)), slack + 1e-9)
}
