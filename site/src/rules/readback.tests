// Reads the page's words as a person would, to see whether they tell the truth about a number.

// Whether these words give this many seconds, as nearly as their last digit can.
pub fn is_wait(words: Str, seconds: F64) -> Bool {
  if words == "under 1 s" { return seconds < 1.0 }
  if words == "over 2 hours" { return seconds >= 7199.5 }
  (figure, unit) = words.cut(' ')
  unit_seconds = match unit else "" {
    "s" => 1.0
    "min" => 60.0
    else => return false
  }

  last_digit = if figure.has('.') { 0.1 } else { 1.0 }
  number = figure.to_float() else return false
  number.is_near(seconds / unit_seconds, last_digit * 0.500_001)
}

expect is_wait("1.7 min", 104.0) and not is_wait("1.7 min", 106.0) and not is_wait("", 0.0)
