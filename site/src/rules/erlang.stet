// The Erlang C formula: how long callers wait for a given number of counselors, and how many
// counselors it takes to meet a waiting target.
import ./setting { Setting }

// Calls an hour and minutes a call are kept in tenths. They're whole numbers so that the line
// between coping and overloaded is exact, and doesn't depend on how a fraction was rounded.
pub const max_call_tenths = 3000
pub const min_minute_tenths = 5
pub const max_minute_tenths = 1200

pub type CallTenths = Int where 0 <= it <= max_call_tenths
pub type MinuteTenths = Int where min_minute_tenths <= it <= max_minute_tenths
pub data Traffic { calls: CallTenths, minutes: MinuteTenths }

pub type TargetPercent = Int where Setting.percent.lowest <= it <= Setting.percent.highest
pub type TargetSeconds = Int where Setting.seconds.lowest <= it <= Setting.seconds.highest
pub data Target { percent: TargetPercent, seconds: TargetSeconds }

// A share of the calls, in billionths. Rounding to these lets a share that's exactly on the target
// meet it, even if the last bits of a float fall short.
pub const whole_share = 1_000_000_000
pub type Share = Int where 0 <= it <= whole_share

pub data Waiting { in_time: Share, mean_seconds: F64 }

// Only a steady line has a waiting time. An overloaded one has a queue that grows without end.
pub type Service = no_calls | overloaded | steady(Waiting)

// One counselor has 60 minutes an hour, which is this much in tenths of calls by tenths of minutes.
const work_per_counselor = 6000

// So many counselors that they plainly meet any target. Only the proofs use this, to show that the
// search for the need ends. The busiest line really needs 660.
const plenty = 1_000_000

fn Traffic.work(self) -> Int { @calls * @minutes }

// How many counselors the calls would keep talking without a pause. This is the load in erlangs.
pub fn Traffic.load(self) -> F64 { F64(@work()) / F64(work_per_counselor) }

// The line between coping and overloaded: there are calls, and they bring at least as many minutes
// an hour as the counselors have. The claims use this, so that they don't rest on the code.
pub spec fn is_overloaded(traffic: Traffic, counselors: Int) -> Bool {
  // A counselor has 60 minutes an hour, and both of the traffic's figures are in tenths.
  traffic.calls > 0 and traffic.calls * traffic.minutes >= counselors * 60 * 10 * 10
}

pub fn service(traffic: Traffic, counselors: Int, target: Target) -> Service {
  claim (result is :overloaded) == is_overloaded(traffic, counselors)
  claim (result is :no_calls) == (traffic.calls == 0)

  // A wait that's given is a real number, even on a line that's barely coping.
  claim if result is :steady(wait) { 0.0 <= wait.mean_seconds <= 1e9 }

  if traffic.calls == 0 { return :no_calls }
  if counselors <= traffic.work() / work_per_counselor { return :overloaded }
  :steady(waiting(traffic, counselors, target.seconds))
}

fn waiting(traffic: Traffic, counselors: Int, target_seconds: TargetSeconds) -> Waiting {
  proved require counselors * work_per_counselor > traffic.work() > 0

  claim 0.0 <= result.mean_seconds <= 1e9
  claim if counselors == plenty { result.in_time * 100 >= 99 * whole_share }

  load = traffic.load()
  waits = chance_of_waiting(load, counselors)
  call_seconds = F64(traffic.minutes) * 6.0

  // The waits of those who do wait are exponential, with this mean.
  seconds_if_waiting = call_seconds / (F64(counselors) - load)
  late = waits * chance_of_outlasting(F64(target_seconds), seconds_if_waiting)
  Waiting {
    in_time: ((1.0 - late) * F64(whole_share)).round().to_int_clamped(0, whole_share),
    mean_seconds: waits * seconds_if_waiting,
  }
}

// The limits change no answer. They're here because the prover knows nothing about `exp`.
fn chance_of_outlasting(seconds: F64, mean_seconds: F64) -> F64 {
  claim 0.0 <= result <= 1.0

  (-seconds / mean_seconds).exp().min_ignoring_nan(1.0).clamp(0.0, 1.0)
}

// This is Erlang C. It goes by way of Erlang B's recurrence, since the powers and factorials of the
// textbook formula overflow on a large line.
fn chance_of_waiting(load: F64, counselors: Int) -> F64 {
  proved require 0.0 <= load <= 600.0 and F64(counselors) - load >= 0.0001

  claim 0.0 <= result <= 1.1
  claim if counselors == plenty { result <= 0.001 }

  var blocked = 1.0
  for lines in 0..counselors {
    // The chance that every line is busy falls at least as fast as the load over the lines.
    invariant 0.0 <= blocked <= 1.001 and blocked * F64(lines) <= 610.0

    blocked = load * blocked / (F64(lines + 1) + load * blocked)
  }

  F64(counselors) * blocked / (F64(counselors) - load * (1.0 - blocked))
}

// This rounds down, so that a share that misses the target never reads as if it had met it.
pub fn whole_percent(share: Share) -> Int {
  claim result * whole_share <= share * 100 < (result + 1) * whole_share

  share / (whole_share / 100)
}

pub fn Service.meets(self, target: Target) -> Bool {
  claim if self is :overloaded { not result }
  claim if self is :no_calls { result }
  claim if self is :steady(wait) {
    result == (wait.in_time * 100 >= target.percent * whole_share)
  }

  match self {
    :no_calls => true
    :overloaded => false
    :steady(wait) => whole_percent(wait.in_time) >= target.percent
  }
}

pub fn is_enough(traffic: Traffic, counselors: Int, target: Target) -> Bool {
  // The claims about the need rest on this, so it's pinned to the target here.
  claim result == match service(traffic, counselors, target) {
    :no_calls => true
    :overloaded => false
    :steady(wait) => wait.in_time * 100 >= target.percent * whole_share
  }

  service(traffic, counselors, target).meets(target)
}

// The smallest whole number of counselors that meets the target.
pub fn need(traffic: Traffic, target: Target) -> Int {
  claim terminates
  claim never panics
  claim result >= 0 and is_enough(traffic, result, target)
  claim every fewer in 0..result { not is_enough(traffic, fewer, target) }

  // Whatever the target, callers always have someone to reach, and never face an endless queue.
  claim not is_overloaded(traffic, result)

  // With enough counselors hardly anyone waits, and a target is under 100%, so this ends.
  prove is_enough(traffic, plenty, target)

  var counselors = 0
  while not is_enough(traffic, counselors, target) {
    invariant counselors <= plenty
    decreases plenty - counselors

    counselors += 1
  }

  counselors
}
