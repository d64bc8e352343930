// The coordinator's own counts, and the lines of text that she types or pastes them as.
import csv
import json { Json }
import ./clock { HalfHour, Night, half_hours_a_day }
import ./curve { Measure }
import ./erlang { MinuteTenths }

pub const most_counts = 1000

// In half hours. It limits what's typed, and not a Count, since a saved plan may have a longer one.
const longest_count = 24

// Some calls that were counted over `size` half hours, and perhaps how long they lasted on average.
pub data Count { start: HalfHour, size: Int, calls: u16, minutes: MinuteTenths? = none }
  where 1 <= size <= half_hours_a_day - start

pub Count is Json

// How long a count lasted, if its line gives only the time that it began.
pub table Stretch | size: Int | label: Str {
  hour            | 2         | "an hour"
  half_hour       | 1         | "a half hour"
}

pub data Problem { line: Int, message: Text }
data Unreadable { message: Text }

pub fn Count.covers(self, at: Int) -> Bool { @start <= at < @start + @size }

// Where the count stands on a chart, in half hours from noon.
pub fn Count.middle(self) -> F64 { F64(@start) + F64(@size) / 2.0 }

pub fn Count.is_in(self, night: Night) -> Bool {
  F64(night.first()) <= @middle() <= F64(night.last() + 1)
}

// What the count says about a curve, in tenths, if it says anything.
pub fn Count.tenths(self, measure: Measure) -> Int? {
  match measure {
    :calls => (Int(@calls) * 40 + @size) / (@size * 2)
    :minutes => Int(try @minutes)
  }
}

pub data Reading { count: Count, tenths: Int }

// The counts that say something about one curve during the night.
pub fn readings(counts: [Count], measure: Measure, night: Night) -> List<Reading> {
  counts
    .filter(count => count.is_in(night))
    .filter_map(count => Reading { count, tenths: try count.tenths(measure) })
}

// The start and the end of each stretch of the night that no reading covers.
pub fn gaps(known: [Reading], night: Night) -> List<(Int, Int)> {
  var found = List<(Int, Int)>()
  for at in night.first()..=night.last() {
    if known.any(reading => reading.count.covers(at)) { continue }
    if found.last() is some((start, end)) and end == at {
      found[found.size - 1] = (start, at + 1)
    } else {
      found.push((at, at + 1))
    }
  }

  found
}

// The counts that a list has gained. Two nights may have the same count, so a repeat is a gain too.
pub fn gained(before: [Count], after: [Count]) -> List<Count> {
  claim every count: Count {
    result.count(it => it == count)
      == max(after.count(it => it == count) - before.count(it => it == count), 0)
  }

  var rest: List<Count> = after
  for known in before {
    if rest.find(known) is some(index) { _ = rest.remove(index) }
  }

  rest
}

pub fn write(counts: [Count]) -> Text {
  lines = counts.map(count => {
    minutes = count.minutes.map(tenths => ", {curve.show_tenths(tenths)}") else ""
    "{clock.time_of(count.start)}-{clock.time_of(count.start + count.size)}, {count.calls}{minutes}"
  })

  lines.join("\n")
}

// A half-hourly log that's read as hourly would halve the calls, so one "22:30" is taken as a sign.
pub fn likely_stretch(text: Str) -> Stretch {
  is_half_hourly = text.lines().any(line => {
    start = clock.read_time(cells_of(line).first() else return false) else return false
    start % 2 == 1
  })

  if is_half_hourly { :half_hour } else { :hour }
}

// Reads a count from each line, and says what's wrong with each line that isn't one.
pub fn read(text: Str, stretch: Stretch = :hour) -> (List<Count>, List<Problem>) {
  // However a line is written, it never gives a count of over twelve hours.
  claim every count in result.0 { count.size <= 24 }

  var counts = List<Count>(), problems = List<Problem>()
  for index, line in text.lines() {
    cells = cells_of(line)

    // A row of headings has several cells and no digits. Each file that's added may bring one.
    is_heading = cells.size > 1 and not line.bytes.any(byte => byte.is_digit())
    if is_heading or cells.is_empty() { continue }
    if counts.size == most_counts {
      problems.push(Problem { line: index + 1, message: "There's room for {most_counts} counts." })
      break
    }

    counts.push(read_count(cells, stretch) catch unreadable {
      problems.push(Problem { line: index + 1, message: unreadable.message })
      continue
    })
  }

  (counts, problems)
}

// Where tabs or semicolons separate the cells, a comma may be a decimal mark.
fn cells_of(line: Str) -> List<Text> {
  separator: csv.Separator = if line.has('\t') { '\t' } else if line.has(';') { ';' } else { ',' }
  rows = csv.rows(line, separator) catch _ { return [line] }
  var cells = (rows.first() else return []).map(cell => Text(cell.trim()))
  while cells.last() == "" { _ = cells.pop() }

  cells
}

fn read_count(cells: [Text], stretch: Stretch) -> Count {
  if not (2 <= cells.size <= 3) {
    fail Unreadable {
      message: "Give a time, the number of calls, and their minutes if you know them.",
    }
  }

  (start, size) = read_span(cells[0], stretch)
  calls = u16.of(cells[1].to_int() else -1)
    else fail Unreadable { message: "“{cells[1]}” isn't a whole number of calls." }
  if Int(calls) * 20 > erlang.max_call_tenths * size {
    fail Unreadable { message: "That's more than {erlang.max_call_tenths / 10} calls an hour." }
  }

  // A log may well give 0 minutes for a stretch that had no calls.
  has_minutes = cells.size == 3 and calls > 0
  minutes: MinuteTenths? = if has_minutes { read_minutes(cells[2]) } else { none }
  if size > longest_count {
    fail Unreadable { message: "A count can last twelve hours at most. Midnight is 00:00 or 12am." }
  }

  Count { start, size, calls, minutes }
}

fn read_minutes(text: Str) -> MinuteTenths {
  minutes = text.replace(",", ".").to_float() else 0.0
  (minutes * 10.0).round().to_int(Measure.minutes.lowest, Measure.minutes.highest)
    else fail Unreadable { message: "“{text}” isn't a call length from 0.5 to 120 minutes." }
}

fn read_span(text: Str, stretch: Stretch) -> (HalfHour, Int) {
  plain = text.replace("–", "-")
  (from, to) = plain.cut('-')
  start = read_time(from)
  var end = start + stretch.size
  if to is some(time) { end = read_time(time) }
  if end == 0 { end = half_hours_a_day }

  // On the 24-hour clock, "10pm-11" would run until the next morning.
  times = [from, to else ""]
  if times.any(clock.has_am_or_pm)
      and times.any(clock.lacks_am_or_pm)
      and not (start < end <= start + longest_count) {
    fail Unreadable { message: "Give am or pm for both times." }
  }

  if not (start < end <= half_hours_a_day) {
    fail Unreadable { message: "A count has to end after it starts, and by noon." }
  }

  (start, end - start)
}

fn read_time(text: Str) -> HalfHour {
  clock.read_time(text) else fail Unreadable {
    message: "“{text.trim()}” isn't a time on the hour or half hour, such as 22:30.",
  }
}
