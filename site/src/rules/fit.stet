// A first curve from patchy counts, for the coordinator to correct by eye.
import ./clock { Night }
import ./counts { Reading }
import ./curve { Curve, Measure, Point }
import ./plan { Plan }

// Pooling two hours evens out chance, and leaves few enough points to drag.
const pooled_half_hours = 4

// Puts a point at the average of each two hours that have counts, so the curve bridges any gaps.
// Returns none if there's nothing to go on.
pub fn curve_for(readings: [Reading], measure: Measure, night: Night) -> Curve? {
  var points = List<Point>()
  for start in 0..night.size() by pooled_half_hours {
    pool = readings.filter(reading => {
      start
        <= half_hour_of(reading.count.middle(), night) - night.first()
        < start + pooled_half_hours
    })

    if average_of(pool, measure, night) is some(point) { points.push(point) }
  }

  var fitted = Curve.flat(measure, try points.first())
  for point in points { fitted.set(point.at, point.tenths) }

  fitted
}

// Redraws one of a plan's curves from its counts, if there are any to go on.
pub fn redraw(edit plan: Plan, measure: Measure) {
  // Outside the opening hours, no point is changed, removed or added.
  claim every point: Point {
    plan.night.has(point.at)
      or plan.curve(measure).points.has(point) == (old plan).curve(measure).points.has(point)
  }

  // The other curve, the counts and the settings are kept too.
  claim if measure == :calls {
    plan == Plan { ..old plan, calls: plan.calls }
  } else {
    plan == Plan { ..old plan, minutes: plan.minutes }
  }

  readings = counts.readings(plan.counts, measure, plan.night)
  fitted = curve_for(readings, measure, plan.night) else return
  var shape = plan.curve(measure)
  shape.replace_in(plan.night, fitted)
  plan.set_curve(shape)
}

fn average_of(pool: [Reading], measure: Measure, night: Night) -> Point? {
  var total = 0.0, time = 0.0, tenths = 0.0
  for reading in pool {
    // A rate counts for as long as it was watched, and a length for as many calls as it averages.
    weight = if measure == :calls { F64(reading.count.size) } else { F64(reading.count.calls) }
    total += weight
    time += weight * reading.count.middle()
    tenths += weight * F64(reading.tenths)
  }

  if total == 0.0 { return none }
  Point { at: half_hour_of(time / total, night), tenths: (tenths / total).round().to_int_clamped() }
}

fn half_hour_of(time: F64, night: Night) -> clock.HalfHour {
  night.nearest(time.floor().to_int_clamped())
}
