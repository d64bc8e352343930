// One drag of a curve's point, from the press to the release.
import ./axis { Axis }
import ./clock { Night }
import ./curve { Curve, Point }
import ./erlang
import ./plan { Plan }

// These are in pixels. A finger may slide 15 of them, and the browser still takes it for a tap.
const grab_radius = 16.0
const click_slack = 4.0
const tap_slack = 16.0

// How far a press has to go to become a drag.
pub fn slack_for(is_touch: Bool) -> F64 {
  if is_touch { tap_slack } else { click_slack }
}

// A place in a plot, in pixels from its top left corner.
pub data Spot { x: F64, y: F64 }

// A plot's size in pixels, and what it spans.
pub data Frame { width: F64, height: F64, night: Night, axis: Axis }

pub fn half_hour_under(x: F64, width: F64, night: Night) -> clock.HalfHour {
  column = (x / width * F64(night.size())).floor().to_int_clamped(0, night.size() - 1)
  night.nearest(night.first() + column)
}

fn Frame.spot_of(self, point: Point) -> Spot {
  Spot {
    x: (F64(point.at - @night.first()) + 0.5) / F64(@night.size()) * @width,
    y: (1.0 - F64(point.tenths) / F64(@axis.top)) * @height,
  }
}

// The nearest round value. It may be above the top of the plot.
fn Frame.point_at(self, spot: Spot) -> Point {
  notch = notch_on(@axis)
  notches = (1.0 - spot.y / @height) * F64(@axis.top) / F64(notch)
  Point {
    at: half_hour_under(spot.x, @width, @night),
    tenths: notches.round().to_int_clamped(0, erlang.max_call_tenths) * notch,
  }
}

// How many tenths a point moves at a time. A taller axis has coarser notches.
pub fn notch_on(axis: Axis) -> Int {
  if axis.top <= 100 { 1 } else if axis.top <= 500 { 5 } else { 10 }
}

// The frame is kept from the press, so that the axis doesn't rescale under the pointer.
pub type Drag {
  frame: Frame,
  shape: Curve,
  index: Size,
  pressed: Spot,
  grip: Spot,
  slack: F64,
  is_on_a_point: Bool,
  has_moved: Bool = false,
}
  // The point that's held never leaves the night, where it couldn't be seen or planned with.
  claim @index < @shape.points.size and @frame.night.has(@shape.points[@index].at)

// A press on a point takes hold of it just where it was pressed. A press anywhere else pulls the
// curve to the pointer, by a new point if that half hour has none.
pub fn Drag.new(take shape: Curve, frame: Frame, pressed: Spot, is_touch: Bool = false) -> Drag {
  claim not result.has_moved
    and result.frame.night == frame.night
    and result.shape.measure == (old shape).measure
  claim every point in (old shape).points {
    point.at == result.half_hour() or result.shape.points.has(point)
  }

  claim every point in result.shape.points {
    point.at == result.half_hour() or (old shape).points.has(point)
  }

  grabbed = shape.points
    .filter(
      point => frame.night.has(point.at) and gap(frame.spot_of(point), pressed) <= grab_radius
    )
    .min_by(point => gap(frame.spot_of(point), pressed))
  held = grabbed else frame.point_at(pressed)
  center = if grabbed is none { pressed } else { frame.spot_of(held) }

  shape.set(held.at, held.tenths)
  index = shape.point_index(held.at) else panic("the point was just set")
  Drag {
    frame,
    shape,
    index,
    pressed,
    grip: Spot { x: center.x - pressed.x, y: center.y - pressed.y },
    slack: slack_for(is_touch),
    is_on_a_point: grabbed is not none,
  }
}

pub fn Drag.move_to(edit self, pointer: Spot) {
  // A press becomes a drag just when the pointer has gone far enough, and then stays one.
  claim @has_moved == (old @has_moved or not (gap(pointer, @pressed) < @slack))
  claim identical(self, Drag { ..old self, shape: @shape, has_moved: @has_moved })

  // The held point takes the value under the pointer, and its half hour too unless a neighbor is in
  // the way. No other point moves.
  claim if @has_moved {
    spec under = @frame.point_at(Spot { x: pointer.x + @grip.x, y: pointer.y + @grip.y })
    spec is_clear = (@index == 0 or @shape.points[@index - 1].at < under.at)
      and (@index + 1 == @shape.points.size or under.at < @shape.points[@index + 1].at)
    @shape.points[@index].tenths == @shape.measure.nearest(under.tenths)
      and (@shape.points[@index].at == under.at or not is_clear)
  }

  claim @index == old @index and @shape.measure == (old @shape).measure
  claim @shape.points == (old @shape).points.with_item_at(@index, @shape.points[@index])

  if not @has_moved and gap(pointer, @pressed) < @slack { return }
  @has_moved = true
  target = @frame.point_at(Spot { x: pointer.x + @grip.x, y: pointer.y + @grip.y })
  @shape.move(@index, target.at, target.tenths)
}

pub fn Drag.measure(self) -> curve.Measure { @shape.measure }

// The axis holds still, unless the point is pushed against the top, which stretches it.
pub fn Drag.axis(self) -> Axis {
  held = @shape.points[@index].tenths
  if held <= @frame.axis.top { return @frame.axis }
  Axis { top: held, step: axis.reaching(held, @frame.axis.step).step }
}

pub fn Drag.half_hour(self) -> clock.HalfHour { @shape.points[@index].at }

// The half hour of the point that she has hold of. A click away from the points holds none.
pub fn Drag.held_point(self) -> clock.HalfHour? {
  if @is_on_a_point or @has_moved { @half_hour() } else { none }
}

// The curve as it's been dragged, or none if this has only been a click so far.
fn Drag.result(self) -> Curve? {
  if @has_moved { @shape } else { none }
}

// The page uses this both to show a drag as it goes, and to save it.
pub fn Drag.apply_to(self, edit plan: Plan) {
  claim if not @has_moved { plan == old plan }

  // The figure on the held point is the one that's planned with, and only this curve changes.
  claim if @has_moved {
    spec held = @shape.points[@index]
    if @shape.measure == :calls {
      plan.traffic_at(held.at).calls == held.tenths and plan == Plan { ..old plan, calls: @shape }
    } else {
      plan.traffic_at(held.at).minutes == held.tenths
        and plan == Plan { ..old plan, minutes: @shape }
    }
  }

  if @result() is some(shape) { plan.set_curve(shape) }
}

fn gap(a: Spot, b: Spot) -> F64 { (a.x - b.x).hypot(a.y - b.y) }
