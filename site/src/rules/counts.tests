const too_long = "A count can last twelve hours at most. Midnight is 00:00 or 12am."

fn problem_with(line: Str) -> Text {
  (counts, problems) = read("\n{line}")
  if not counts.is_empty() { return "It was read." }
  problems.map(problem => "{problem.line}: {problem.message}").join(" ")
}

test "counts are read as they're typed, or pasted from a spreadsheet" {
  (counts, problems) = read(
    "Time,Calls,Minutes\r\n22:00, 14, 18.5\r\n\r\n11:30 pm–1am\t9\t\t\n03:00-03:30;2;7,5\n4, 0, 0\n,,"
  )
  expect problems.is_empty()
  expect counts == [
    Count { start: 20, size: 2, calls: 14, minutes: 185 },
    Count { start: 23, size: 3, calls: 9 },
    Count { start: 30, size: 1, calls: 2, minutes: 75 },
    Count { start: 32, size: 2, calls: 0 },
  ]
  expect counts.map(count => count.tenths(:calls)) == [140, 60, 40, 0]
  expect counts.map(count => count.tenths(:minutes)) == [185, none, 75, none]
}

test "a spreadsheet's quotes are understood, and a stray one is a mistake" {
  expect read(`"22:00","14","18,5"`).0 == [Count { start: 20, size: 2, calls: 14, minutes: 185 }]
  expect problem_with(`"22:00, 14`).starts_with("2: Give a time")
}

test "a log is half-hourly if it has a lone time at half past" {
  expect likely_stretch("Time,Calls\n22:00,7\n22:30,6") == :half_hour
  expect likely_stretch("22:00,7\n\n22:30-23:30,6") == :hour
  expect read("22:00,7", stretch: :half_hour).0[0].tenths(:calls) == 140
}

test "each kind of mistake is explained, with its line" {
  expect problem_with("22:00").starts_with("2: Give a time")
  expect problem_with("22:00, 3, 18,5").starts_with("2: Give a time")
  expect problem_with("22:15, 3").starts_with("2: “22:15” isn't a time")
  expect problem_with("23:00-22:00, 3") == "2: A count has to end after it starts, and by noon."
  expect problem_with("11:30, 3") == "2: A count has to end after it starts, and by noon."
  expect problem_with("22:00, -3") == "2: “-3” isn't a whole number of calls."
  expect problem_with("22:00-22:30, 151") == "2: That's more than 300 calls an hour."
  expect problem_with("22:00, 3, 900") == "2: “900” isn't a call length from 0.5 to 120 minutes."
}

test "an hour that has am or pm on just one of its times isn't taken for thirteen" {
  expect problem_with(each("10pm-11, 14", "11pm-12, 9", "12-1am, 6"))
    == "2: Give am or pm for both times."
}

test "a line that's too long and has another mistake is told of the other" {
  expect problem_with("11pm-12pm, lots") == "2: “lots” isn't a whole number of calls."
  expect problem_with("11pm-12pm, 3901") == "2: That's more than 300 calls an hour."
  expect problem_with("11pm-12pm, 3, 900").starts_with("2: “900” isn't a call length")
}

test "there's a limit to how many are kept" {
  expect read("22:00, 1\n".repeat(most_counts)).1.is_empty()
  expect read("22:00, 1\n".repeat(most_counts + 5)).1.map(problem => problem.line) == [1001]
}

test "what's written is read back, or marked if it lasts over twelve hours" (
  start: HalfHour,
  length: u8,
  calls: u8,
  minutes: MinuteTenths?,
) {
  size = 1 + Int(length) % (half_hours_a_day - start)
  count = Count { start, size, calls: 1 + u16(calls) % 150, minutes }
  (counts, problems) = read(write([count, count]))
  if size <= 24 {
    expect counts == [count, count]
  } else {
    expect counts.is_empty() and problems == [1, 2].map(line => Problem { line, message: too_long })
  }
}

// The ways of writing a time: "22:30", "10:30 pm" and "10:30".
type Spelling = all_day | am_or_pm | clock_face

fn spelled(half_hour: Int, spelling: Spelling) -> Text {
  face = "{(half_hour / 2 + 11) % 12 + 1}{if half_hour % 2 == 1 { ":30" } else { "" }}"
  match spelling {
    :all_day => clock.time_of(half_hour)
    :am_or_pm => "{face} {if half_hour % 48 < 24 { "pm" } else { "am" }}"
    :clock_face => face
  }
}

test "a span is read as it was meant, unless it's over twelve hours or leaves out an am or a pm" {
  other = each(Spelling.all)
  (from, to) = each((Spelling.am_or_pm, other), (other, Spelling.am_or_pm))
  for start in 0..half_hours_a_day {
    for end in start + 1..=half_hours_a_day {
      // Nobody would write "8-9 am" for more than twelve hours.
      is_long = end - start > 24
      if other == :clock_face and is_long { continue }
      (first, last) = (spelled(start, from), spelled(end, to))
      (counts, problems) = read("{first}-{last}, 5")
      if not is_long and counts == [Count { start, size: end - start, calls: 5 }] { continue }
      expect counts.is_empty() and problems.size == 1

      // From "10:00" to "12:30", a time looks the same on either clock.
      looks_the_same = [first, last].any(time => time.size == 5 and "10:00" <= time <= "12:30")
      is_unclear = other == :clock_face or (other == :all_day and is_long and looks_the_same)
      expect is_unclear or (is_long and problems[0].message == too_long)
    }
  }
}

test "no text makes the reader panic" (pieces: List<u8>) {
  words = [
    "22", ":30", "-", ",", "\t", "am", "\n", "99999999999999999999", "9223372036854775807", "é",
    "1e99",
  ]
  _ = read(pieces.map(piece => words[Int(piece) % words.size]).join(""))
}
