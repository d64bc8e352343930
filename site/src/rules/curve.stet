// A smooth curve through a few points, each of which stands in the middle of a half hour.
import json { Json }
import ./clock { HalfHour }
import ./erlang

// What a curve measures, and its limits in tenths.
pub table Measure | lowest: Int              | highest: Int {
  calls           | 0                        | erlang.max_call_tenths
  minutes         | erlang.min_minute_tenths | erlang.max_minute_tenths
}

pub fn Measure.nearest(self, tenths: Int) -> Int {
  claim result
    == if tenths < @lowest { @lowest } else if tenths > @highest { @highest } else { tenths }

  tenths.clamp(@lowest, @highest)
}

// A figure that was typed, to the nearest tenth, or none if that's outside the limits.
pub fn Measure.tenths_in(self, typed: F64) -> Int? {
  claim if F64(@lowest) / 10.0 <= typed <= F64(@highest) / 10.0 { result is not none }
  claim if result is some(tenths) {
    @lowest <= tenths <= @highest and (F64(tenths) - typed * 10.0).abs() <= 0.500_001
  }

  (typed * 10.0).round().to_int(@lowest, @highest)
}

// A point's slope follows from its neighbors, unless it has one of its own. Only then is it saved.
pub type Slope = | level
pub data Point { at: HalfHour, tenths: Int, slope: Slope? = none }

// However it's dragged, a curve keeps a point, stays within its limits, and never doubles back.
pub type Curve { pub readonly measure: Measure, pub readonly points: List<Point> }
  claim @points.size >= 1
  claim every point in @points { @measure.lowest <= point.tenths <= @measure.highest }
  claim every index in 1..@points.size { @points[index - 1].at < @points[index].at }

pub Curve is Json

pub fn Curve.flat(measure: Measure, point: Point) -> Curve {
  Curve { measure, points: [Point { ..point, tenths: measure.nearest(point.tenths) }] }
}

pub fn Curve.point_index(self, at: HalfHour) -> Size? {
  @points.find_where(point => point.at == at)
}

// Makes the curve pass through this value, by a new point if the half hour has none.
pub fn Curve.set(edit self, at: HalfHour, tenths: Int) {
  claim @measure == old @measure
  claim any point in @points { point.at == at and point.tenths == @measure.nearest(tenths) }
  claim every other in old @points { other.at == at or @points.has(other) }
  claim every other in @points { other.at == at or (old @points).has(other) }

  slope = if @point_index(at) is some(index) { @points[index].slope } else { none }
  @put(Point { at, tenths: @measure.nearest(tenths), slope })
}

fn Curve.put(edit self, point: Point) {
  require @measure.lowest <= point.tenths <= @measure.highest

  claim @measure == old @measure and @points.has(point)
  claim every other in old @points { other.at == point.at or @points.has(other) }
  claim every other in @points { other == point or (old @points).has(other) }

  match @points.find_where(other => other.at >= point.at) {
    some(index) if @points[index].at == point.at => @points[index] = point
    some(index) => @points.insert(index, point)
    none => @points.push(point)
  }
}

// Moves a point as far toward this place as its neighbors and its limits allow.
pub fn Curve.move(edit self, index: Size, at: HalfHour, tenths: Int) {
  require index < @points.size

  claim @measure == old @measure
  claim @points == (old @points).with_item_at(index, @points[index])
  claim @points[index].tenths == @measure.nearest(tenths)

  // It reaches that half hour unless a neighbor is in the way, and never overshoots.
  claim if (index == 0 or @points[index - 1].at < at)
      and (index + 1 == @points.size or at < @points[index + 1].at) {
    @points[index].at == at
  }

  claim min(at, (old @points)[index].at) <= @points[index].at <= max(at, (old @points)[index].at)

  var allowed = at
  if index > 0 { allowed = max(allowed, @points[index - 1].at + 1) }
  if index + 1 < @points.size { allowed = min(allowed, @points[index + 1].at - 1) }
  @points[index] = Point { ..@points[index], at: allowed, tenths: @measure.nearest(tenths) }
}

// Where the point at this half hour is in `later`. It's only taken to have moved if no other point
// has changed, so one that's removed is never mistaken for its neighbor.
pub fn Curve.follow(self, at: HalfHour, later: Curve) -> HalfHour {
  claim result == at or @points.all(point => point.at != result)
  claim if later.points.any(point => point.at == at) { result == at }
  claim every index, point in @points {
    point.at != at
      or later.points.size != @points.size
      or later.points != @points.with_item_at(index, later.points[index])
      or result == later.points[index].at
  }

  index = @point_index(at) else return at
  has_moved = later.points.size == @points.size
    and later.points[..index] == @points[..index]
    and later.points[index + 1..] == @points[index + 1..]
  if has_moved { later.points[index].at } else { at }
}

pub fn Curve.can_remove(self, at: HalfHour) -> Bool {
  @points.size > 1 and @point_index(at) is not none
}

pub fn Curve.remove(edit self, at: HalfHour) {
  claim @measure == old @measure
  claim @points
    == if old @points.size == 1 {
      old @points
    } else {
      (old @points).filter(point => point.at != at)
    }

  if @points.size > 1 and @point_index(at) is some(index) { _ = @points.remove(index) }
}

// Takes another curve's figures for the opening hours, and keeps its own points outside them.
pub fn Curve.replace_in(edit self, night: clock.Night, inside: Curve) {
  require inside.measure == @measure and inside.points.all(point => night.has(point.at))

  claim @measure == old @measure
  claim every point: Point {
    night.has(point.at) or @points.has(point) == (old @points).has(point)
  }

  var joined = inside
  for index, point in @points {
    invariant joined.measure == @measure
    invariant every other in joined.points { night.has(other.at) or @points.has(other) }
    invariant every other in @points[..index] { night.has(other.at) or joined.points.has(other) }

    if night.has(point.at) { continue }

    // A curve is level from each end outward, and has to stay so as far as the edge of the night.
    edge = night.nearest(point.at)
    joined.set(edge, inside.tenths_at(edge))
    prove every other in @points[..index] { other.at < point.at }
    joined.put(point)
  }

  self = joined

  // An end that's in the first or last half hour has no level stretch to shield it.
  @level_at(night.first())
  @level_at(night.last())
}

fn Curve.level_at(edit self, at: HalfHour) {
  if @point_index(at) is some(index) and @slope_at(index) != 0.0 { @points[index].slope = :level }
}

// The value that a half hour is planned with.
pub fn Curve.tenths_at(self, at: HalfHour) -> Int {
  claim @measure.lowest <= result <= @measure.highest
  claim every point in @points { point.at != at or result == point.tenths }

  // It's level beyond its ends, and invents no peak or trough between two points.
  claim if at <= @points[0].at { result == @points[0].tenths }
  claim if at >= @points[@points.size - 1].at { result == @points[@points.size - 1].tenths }
  claim every index in 1..@points.size {
    spec left = @points[index - 1]
    spec right = @points[index]
    if left.at <= at <= right.at {
      min(left.tenths, right.tenths) <= result <= max(left.tenths, right.tenths)
    }
  }

  next = @points.find_where(point => point.at >= at) else return @points[@points.size - 1].tenths
  if next == 0 or @points[next].at == at { return @points[next].tenths }

  // The height is between these anyway, but that's only tested.
  (before, after) = (@points[next - 1].tenths, @points[next].tenths)
  @height_at(F64(at)).round().to_int_clamped(min(before, after), max(before, after))
}

// The highest value that shows between the two edges of a night.
pub fn Curve.highest_in(self, night: clock.Night) -> Int {
  var highest = max(@height_at(F64(night.first()) - 0.5), @height_at(F64(night.last()) + 0.5))
  for point in @points {
    if night.has(point.at) { highest = max(highest, F64(point.tenths)) }
  }

  highest.ceil().to_int_clamped(0, @measure.highest)
}

// The curve is level before its first point and after its last. In between it's a monotone cubic,
// which never swings above or below the two points that it joins, and so invents no peaks.
pub fn Curve.height_at(self, position: F64) -> F64 {
  next = @points.find_where(point => F64(point.at) > position)
    else return F64(@points[@points.size - 1].tenths)
  if next == 0 { return F64(@points[0].tenths) }

  (left, right) = (@points[next - 1], @points[next])
  width = F64(right.at - left.at)
  t = (position - F64(left.at)) / width
  rise = F64(right.tenths - left.tenths) * t * t * (3.0 - 2.0 * t)
  lean = width * t * (1.0 - t) * (@slope_at(next - 1) * (1.0 - t) - @slope_at(next) * t)
  F64(left.tenths) + rise + lean
}

// The harmonic mean of the slopes on either side, or level at a peak, a trough or an end.
fn Curve.slope_at(self, index: Int) -> F64 {
  if index == 0 or index == @points.size - 1 or @points[index].slope == :level { return 0.0 }
  before = slope_between(@points[index - 1], @points[index])
  after = slope_between(@points[index], @points[index + 1])
  if before * after <= 0.0 { 0.0 } else { 2.0 * before * after / (before + after) }
}

fn slope_between(left: Point, right: Point) -> F64 {
  F64(right.tenths - left.tenths) / F64(right.at - left.at)
}

// Shows 125 tenths as "12.5", and 120 as "12".
pub fn show_tenths(tenths: Int) -> Text {
  if tenths % 10 == 0 { "{tenths / 10}" } else { "{tenths / 10}.{tenths % 10}" }
}
