// Times of night. They count from noon, so that a night never wraps around at midnight.
import json { Json }

pub const half_hours_a_day = 48

// 0 is the half hour from 12:00, and 24 is the one from midnight.
pub type HalfHour = Int where 0 <= it < half_hours_a_day

// The hours after noon at which the line opens and closes.
pub data Night { opens: Int, closes: Int } where 0 <= opens < closes <= 24
pub Night is Json

pub fn Night.first(self) -> HalfHour { @opens * 2 }
pub fn Night.last(self) -> HalfHour { @closes * 2 - 1 }
pub fn Night.size(self) -> Int { (@closes - @opens) * 2 }
pub fn Night.has(self, half_hour: Int) -> Bool { @first() <= half_hour <= @last() }
pub fn Night.nearest(self, half_hour: Int) -> HalfHour { half_hour.clamp(@first(), @last()) }

// The time at which a half hour begins, as in "23:30".
pub fn time_of(half_hour: Int) -> Text {
  hour = (half_hour / 2 + 12) % 24
  "{hour.zero_pad(2)}:{(half_hour % 2 * 30).zero_pad(2)}"
}

pub fn span_of(start: Int, end: Int) -> Text { "{time_of(start)}–{time_of(end)}" }

// Reads a time on the hour or the half hour, such as "22:30", "22:30:00", "7" or "10:30 pm".
pub fn read_time(text: Str) -> HalfHour? {
  plain = text.lower_ascii().replace(" ", "")
  if plain.strip_suffix("am") is some(time) { return read_clock_face(time).map(at => at + 24) }
  if plain.strip_suffix("pm") is some(time) { return read_clock_face(time) }
  (hour, half) = try read_hour_and_half(plain)
  if hour > 24 { none } else { (hour + 12) % 24 * 2 + half }
}

pub fn has_am_or_pm(time: Str) -> Bool { time.lower_ascii().trim().ends_with("m") }

// Whether a time could be from a twelve-hour clock, as "9" and "11:30" could, but not "09:00".
pub fn lacks_am_or_pm(time: Str) -> Bool {
  not time.trim().starts_with("0") and read_clock_face(time.replace(" ", "")) is not none
}

// How many half hours a twelve-hour clock is past twelve.
fn read_clock_face(text: Str) -> Int? {
  (hour, half) = try read_hour_and_half(text)
  if 1 <= hour <= 12 { hour % 12 * 2 + half } else { none }
}

fn read_hour_and_half(text: Str) -> (Int, Int)? {
  (hour, minutes) = text.cut(':')
  half = match minutes else "00" {
    "00" | "00:00" => 0
    "30" | "30:00" => 1
    else => return none
  }

  (Int(try hour.parse_digits(10)), half)
}

expect ["12am", "12:30 PM", "10:30pm", "7", "24:00", "22:30:00"].map(read_time)
  == [24, 1, 21, 38, 24, 21]

expect ["", "22:15", "25:00", "13pm", "0am", "-1", "noon"].all(text => read_time(text) is none)
expect [0, 23, 24, 25, 48].map(time_of) == ["12:00", "23:30", "00:00", "00:30", "12:00"]
expect span_of(23, 26) == "23:30–01:00"
