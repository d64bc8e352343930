import json
import ./counts { Count }
import ./erlang
import ./samples
import ./starters

const night = Night { opens: 8, closes: 20 }

fn fitted(text: Str, measure: Measure) -> List<(Text, Int)>? {
  shape = try curve_for(counts.readings(counts.read(text).0, measure, night), measure, night)
  shape.points.map(point => (clock.time_of(point.at), point.tenths))
}

test "calls are pooled by the time that was watched, and a gap gets no point" {
  // The 18 calls from 22:00 took an hour and a half.
  expect fitted("05:00-05:30, 1\n22:00, 8\n23:00-23:30, 10", :calls)
    == [("22:30", 120), ("05:00", 20)]
}

test "lengths are pooled by their calls" {
  expect fitted("22:00, 9, 10\n22:00, 1, 30\n22:00, 50", :minutes) == [("22:30", 120)]
}

test "there's no curve without counts in the night" {
  expect fitted("", :calls) is none
  expect fitted("14:00, 5", :calls) is none
  expect fitted("22:00, 5", :minutes) is none
}

test "counts that straddle the opening and the closing are kept inside the night" {
  expect fitted("19:30, 4\n07:30, 6", :calls) == [("20:00", 40), ("07:30", 60)]
}

fn check_fit(before: Plan, measure: Measure) {
  hours = before.night
  alone = curve_for(counts.readings(before.counts, measure, hours), measure, hours) else return
  var after = copy before
  redraw(edit after, measure)
  shape = json.decode<Plan>(json.encode(after)).curve(measure)

  kept = before.curve(measure).points.filter(point => not hours.has(point.at))
  expect shape.points.filter(point => not hours.has(point.at)) == kept
  for at in hours.first()..=hours.last() { expect shape.tenths_at(at) == alone.tenths_at(at) }

  for point in shape.points {
    expect not hours.has(point.at)
      or alone.point_index(point.at) is not none
      or (point.at == hours.first() and kept.any(other => other.at < point.at))
      or (point.at == hours.last() and kept.any(other => other.at > point.at))
  }

  if kept.is_empty() { expect shape == alone }
}

test "for any opening hours, the example's other points are kept and don't bend the fit" {
  measure = each(Measure.all)
  for opens in 0..24 {
    for closes in opens + 1..=24 {
      check_fit(Plan { ..starters.example(), night: Night { opens, closes } }, measure)
    }
  }
}

test "on any plan, the points outside the hours are kept and don't bend the fit" (
  seed: u32,
  log: List<(u8, Bool, u8, erlang.MinuteTenths)>,
) {
  var drawn = samples.drawn_plan(seed)
  for (offset, is_hourly, calls, minutes) in log {
    start = drawn.night.first() + Int(offset) % drawn.night.size()
    size = if is_hourly and start < 47 { 2 } else { 1 }
    drawn.counts.push(Count { start, size, calls: u16(calls) % 30, minutes })
  }

  for measure in Measure.all { check_fit(drawn, measure) }
}
