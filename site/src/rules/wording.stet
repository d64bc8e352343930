// How a half hour's service is put into words, wherever it's shown.
import ./erlang { Service, Target }

// The share of calls that are answered in time.
pub fn in_time(service: Service) -> Text {
  claim (result == "Overloaded") == (service is :overloaded)
  claim (result == "No calls") == (service is :no_calls)
  claim if service is :steady(wait) { result == "{wait.in_time * 100 / erlang.whole_share}%" }

  match service {
    :no_calls => "No calls"
    :overloaded => "Overloaded"
    :steady(wait) => "{erlang.whole_percent(wait.in_time)}%"
  }
}

// Someone who compares the percent that's shown with the target is never misled.
pub proof fn a_miss_never_reads_as_a_hit(service: Service, target: Target, shown: Int) {
  require in_time(service) == "{shown}%"

  claim (shown >= target.percent) == service.meets(target)
}

// The average wait over all callers, including those who don't wait at all.
pub fn mean_wait(service: Service) -> Text? {
  claim (result is none) == (service is :overloaded | :no_calls)
  claim if result is some(words) { not words.is_empty() }

  :steady(wait) = service else return none
  duration(wait.mean_seconds)
}

fn duration(exact_seconds: F64) -> Text {
  seconds = exact_seconds.round().to_int_clamped()
  if seconds == 0 { return "under 1 s" }
  if seconds < 100 { return "{seconds} s" }
  if seconds < 600 { return "{(exact_seconds / 60.0).to_fixed(1)} min" }
  if seconds < 7200 { return "{(exact_seconds / 60.0).to_fixed(0)} min" }

  // A line that's barely coping takes longer than a night to reach such a wait.
  "over 2 hours"
}

expect [0.4, 54.5, 104.0, 665.0, 7200.0].map(duration)
  == ["under 1 s", "55 s", "1.7 min", "11 min", "over 2 hours"]
