const night = Night { opens: 8, closes: 20 }

fn fitted(text: Str, measure: Measure) -> List<(Text, Int)>? {
  shape = try curve_for(counts.readings(counts.read(text).0, measure, night), measure, night)
  shape.points.map(point => (clock.time_of(point.at), point.tenths))
}

test "calls are pooled by the time that was watched, and a gap gets no point" {
  // The 18 calls from 22:00 took an hour and a half.
  expect fitted("05:00-05:30, 1\n22:00, 8\n23:00-23:30, 10", :calls)
    == [("22:30", 120), ("05:00", 20)]
}

test "lengths are pooled by their calls" {
  expect fitted("22:00, 9, 10\n22:00, 1, 30\n22:00, 50", :minutes) == [("22:30", 120)]
}

test "there's no curve without counts in the night" {
  expect fitted("", :calls) is none
  expect fitted("14:00, 5", :calls) is none
  expect fitted("22:00, 5", :minutes) is none
}

test "counts that straddle the opening and the closing are kept inside the night" {
  expect fitted("19:30, 4\n07:30, 6", :calls) == [("20:00", 40), ("07:30", 60)]
}
