import json

fn calls_through(points: [(HalfHour, Int)]) -> Curve {
  var curve = Curve.flat(:calls, Point { at: points[0].0, tenths: points[0].1 })
  for (at, tenths) in points { curve.set(at, tenths) }

  curve
}

test "a curve is level beyond its ends, and eases between two points" {
  curve = calls_through([(10, 100), (14, 260)])
  expect [0, 10, 11, 12, 13, 14, 47].map(at => curve.tenths_at(at))
    == [100, 100, 125, 180, 235, 260, 260]
}

test "a curve runs straight through points that are in line" {
  curve = calls_through([(0, 0), (4, 40), (8, 80), (12, 120)])
  expect [5, 6, 7].map(at => curve.tenths_at(at)) == [50, 60, 70]
}

test "a curve meets each point, and stays between each pair" (points: List<(HalfHour, u8)>) {
  var curve = calls_through([(24, 50)])
  for (at, tenths) in points { curve.set(at, tenths) }

  for index, right in curve.points {
    expect curve.tenths_at(right.at) == right.tenths
    if index == 0 { continue }
    left = curve.points[index - 1]
    for at in left.at..right.at {
      expect min(left.tenths, right.tenths) <= curve.tenths_at(at) <= max(left.tenths, right.tenths)
    }
  }
}

// The textbook's Hermite form of the cubic that ends at point `next`.
fn hermite_height(points: [Point], next: Int, position: F64) -> F64 {
  (left, right) = (points[next - 1], points[next])
  width = F64(right.at - left.at)
  t = (position - F64(left.at)) / width
  (2.0 * t * t * t - 3.0 * t * t + 1.0) * F64(left.tenths)
    + (t * t * t - 2.0 * t * t + t) * width * tangent(points, next - 1)
    + (3.0 * t * t - 2.0 * t * t * t) * F64(right.tenths)
    + (t * t * t - t * t) * width * tangent(points, next)
}

fn tangent(points: [Point], index: Int) -> F64 {
  if index == 0 or index == points.size - 1 { return 0.0 }
  (a, b, c) = (points[index - 1], points[index], points[index + 1])
  if not (a.tenths < b.tenths < c.tenths or a.tenths > b.tenths > c.tenths) { return 0.0 }
  2.0 / (F64(b.at - a.at) / F64(b.tenths - a.tenths) + F64(c.at - b.at) / F64(c.tenths - b.tenths))
}

test "the line that's drawn is the monotone cubic, and a half hour is planned with its height" (
  points: List<(HalfHour, erlang.CallTenths)>,
) {
  var curve = calls_through([(24, 50)])
  for (at, tenths) in points { curve.set(at, tenths) }

  for at in 0..48 {
    expect curve.height_at(F64(at)).is_near(F64(curve.tenths_at(at)), 0.5)
  }

  for next in 1..curve.points.size {
    (left, right) = (curve.points[next - 1], curve.points[next])
    (low, high) = (F64(min(left.tenths, right.tenths)), F64(max(left.tenths, right.tenths)))
    for eighth in left.at * 8..=right.at * 8 {
      height = curve.height_at(F64(eighth) / 8.0)
      expect height.is_near(hermite_height(curve.points, next, F64(eighth) / 8.0), 1e-9)
      expect low - 1e-9 <= height <= high + 1e-9
    }
  }
}

test "a point stops at its neighbors and at the limits" {
  var curve = calls_through([(10, 50), (14, 50), (18, 50)])
  curve.move(1, 30, -5)
  expect curve.points[1] == Point { at: 17, tenths: 0 }
  curve.move(1, 0, 99_999)
  expect curve.points[1] == Point { at: 11, tenths: 3000 }
}

test "the last point can't be removed" {
  var curve = calls_through([(10, 50), (14, 80)])
  curve.remove(10)
  curve.remove(14)
  expect curve.points == [Point { at: 14, tenths: 80 }] and not curve.can_remove(14)
}

test "a point with no slope of its own is saved and read as it always was" {
  text = `{"measure":"calls","points":[{"at":10,"tenths":50},{"at":14,"tenths":80}]}`
  expect json.encode(calls_through([(10, 50), (14, 80)])) == text
  expect json.try_decode<Curve>(text) == calls_through([(10, 50), (14, 80)])
}

test "a saved curve that doubles back isn't read" {
  text = json.encode(calls_through([(10, 50), (14, 80)]))
  expect json.try_decode<Curve>(text) is not none
  expect json.try_decode<Curve>(text.replace("14", "9")) is none
}

// The proofs rely on every curve keeping its claims, even one that comes from a file.
test "a saved curve that's empty, beyond its limits or twice in one half hour isn't read" {
  text = json.encode(calls_through([(10, 50), (14, 80)]))
  expect json.try_decode<Curve>(text.replace("80", each("3001", "-1"))) is none
  expect json.try_decode<Curve>(text.replace("14", "10")) is none
  expect json.try_decode<Curve>(`{"measure":"calls","points":[{"at":1,"tenths":2}]}`) is not none
  expect json.try_decode<Curve>(`{"measure":"minutes","points":[{"at":1,"tenths":2}]}`) is none
  expect json.try_decode<Curve>(`{"measure":"calls","points":[]}`) is none
}

test "each figure that's shown can be typed back, and none beyond the limits can" {
  measure = each(Measure.calls, Measure.minutes)
  for tenths in 0..=measure.highest + 10 {
    typed = show_tenths(tenths).to_float() else panic("that's a number")
    is_allowed = if measure == :calls { typed <= 300.0 } else { 0.5 <= typed <= 120.0 }
    expect measure.tenths_in(typed) == if is_allowed { some(tenths) } else { none }
  }

  expect [-0.1, 1e300, F64.nan(), F64.infinity()].all(typed => measure.tenths_in(typed) is none)
}

expect [0, 5, 120, 125].map(show_tenths) == ["0", "0.5", "12", "12.5"]

test "a point is followed when it alone moves, and isn't mistaken for another" {
  before = calls_through([(10, 100), (14, 260), (20, 50)])
  expect before.follow(14, calls_through([(10, 100), (16, 90), (20, 50)])) == 16
  expect before.follow(14, calls_through([(14, 260), (20, 50)])) == 14
  expect before.follow(14, calls_through([(10, 100), (20, 50)])) == 14
  expect before.follow(14, calls_through([(11, 70), (16, 90), (20, 50)])) == 14
}
