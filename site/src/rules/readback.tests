// Reads the page's words as a person would, to see whether they tell the truth about a number.
import ./erlang { Target, Traffic }
import ./textbook

// Whether a share and a wait are what the textbook gives for this many counselors.
pub fn is_service(
  share: Str,
  wait: Str,
  traffic: Traffic,
  counselors: Int,
  target: Target,
) -> Bool {
  is_share(share, traffic, counselors, target)
    and if share.ends_with("%") {
      is_wait(wait, textbook.mean_seconds(traffic, counselors))
    } else {
      wait == ""
    }
}

pub fn is_share(words: Str, traffic: Traffic, counselors: Int, target: Target) -> Bool {
  if traffic.calls == 0 { return words == "No calls" }
  if counselors < textbook.fewest_to_keep_up(traffic) { return words == "Overloaded" }
  shown = words.strip_suffix("%")?.to_int() else return false

  // The page keeps a share to a billionth, and then rounds it down to a percent.
  percent = textbook.share_in_time(traffic, counselors, target.seconds) * 100.0
  F64(shown) - 1e-7 <= percent < F64(shown) + 1.0
}

// Whether these words give this many seconds, as nearly as their last digit can.
pub fn is_wait(words: Str, seconds: F64) -> Bool {
  if words == "under 1 s" { return seconds < 1.0 }
  if words == "over 2 hours" { return seconds >= 7199.5 }
  (figure, unit) = words.cut(' ')
  unit_seconds = match unit else "" {
    "s" => 1.0
    "min" => 60.0
    else => return false
  }

  last_digit = if figure.has('.') { 0.1 } else { 1.0 }
  number = figure.to_float() else return false
  number.is_near(seconds / unit_seconds, last_digit * 0.500_001)
}

expect is_wait("1.7 min", 104.0) and not is_wait("1.7 min", 106.0) and not is_wait("", 0.0)
