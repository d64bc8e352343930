// The queueing formulas as textbooks give them. They share no code with erlang.stet, and mustn't.
import ./erlang { Target, Traffic }

// How likely each state of a steady line is, on one scale: that a counselor is free, and that all
// are busy with nobody waiting. These are the textbook's powers over factorials.
fn weights(load: F64, counselors: Int) -> (F64, F64) {
  var term = 1.0, sum = 0.0
  for k in 1..=counselors {
    sum += term
    term *= load / F64(k)
  }

  (sum, term)
}

fn load_of(traffic: Traffic) -> F64 { F64(traffic.calls) / 10.0 * F64(traffic.minutes) / 600.0 }

// The fewest counselors who have more minutes in an hour than its calls bring.
pub fn fewest_to_keep_up(traffic: Traffic) -> Int {
  var counselors = 1
  while counselors * 60 * 100 <= traffic.calls * traffic.minutes { counselors += 1 }

  counselors
}

pub fn share_in_time(traffic: Traffic, counselors: Int, seconds: Int) -> F64 {
  (load, minutes, n) = (load_of(traffic), F64(traffic.minutes) / 10.0, F64(counselors))
  (free, full) = weights(load, counselors)
  queued = full * n / (n - load)
  1.0 - queued / (free + queued) * (-(n - load) * F64(seconds) / (minutes * 60.0)).exp()
}

// This goes another way than the page does. By Little's law, the average wait is the average length
// of the queue, over the rate at which calls come.
pub fn mean_seconds(traffic: Traffic, counselors: Int) -> F64 {
  load = load_of(traffic)
  busy = load / F64(counselors)
  (free, full) = weights(load, counselors)
  queue_length = full / (free + full / (1.0 - busy)) * busy / ((1.0 - busy) * (1.0 - busy))
  queue_length / (F64(traffic.calls) / 10.0 / 3600.0)
}

// Shares are compared to a billionth, so one that's within half of that meets the target.
pub fn is_enough(traffic: Traffic, counselors: Int, target: Target) -> Bool {
  if traffic.calls == 0 { return true }
  counselors >= fewest_to_keep_up(traffic)
    and share_in_time(traffic, counselors, target.seconds) >= F64(target.percent) / 100.0 - 0.5e-9
}

pub fn need(traffic: Traffic, target: Target) -> Int {
  if traffic.calls == 0 { return 0 }
  var counselors = fewest_to_keep_up(traffic)
  while not is_enough(traffic, counselors, target) { counselors += 1 }

  counselors
}
