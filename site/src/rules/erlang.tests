import ./textbook

const usual = Target { percent: 80, seconds: 20 }

fn wait_with(traffic: Traffic, counselors: Int, target: Target) -> Waiting {
  :steady(wait) = service(traffic, counselors, target) else panic("the line isn't steady")
  wait
}

test "the well-known example of 200 three-minute calls an hour needs 14 people" {
  traffic = Traffic { calls: 2000, minutes: 30 }
  percents = [11, 12, 13, 14].map(n => whole_percent(wait_with(traffic, n, usual).in_time))
  expect percents == [38, 64, 79, 88]
  expect wait_with(traffic, 14, usual).mean_seconds.is_near(7.836, 0.001)
  expect need(traffic, usual) == 14
}

test "a line with exactly as much work as people is overloaded" {
  expect service(Traffic { calls: 2000, minutes: 30 }, 10, usual) is :overloaded
  expect service(Traffic { calls: 1999, minutes: 30 }, 10, usual) is :steady(_)
  expect service(Traffic { calls: 1, minutes: 5 }, 0, usual) is :overloaded
}

test "no calls need nobody, and the fewest calls need somebody" {
  expect need(Traffic { calls: 0, minutes: 200 }, usual) == 0
  expect need(Traffic { calls: 1, minutes: 5 }, usual) == 1
}

// One counselor who's busy 7% of the time answers exactly 93% of calls at once.
test "a share that's exactly on the target meets it" {
  busy = each(1..=50)
  at_once = Target { percent: 100 - busy, seconds: 0 }
  expect need(Traffic { calls: busy, minutes: 60 }, at_once) == 1
  expect need(Traffic { calls: busy, minutes: 61 }, at_once) == 2
}

// These answers were worked out separately, with 60-digit decimals.
test "the largest line doesn't overflow" {
  traffic = Traffic { calls: max_call_tenths, minutes: max_minute_tenths }
  expect need(traffic, Target { percent: 99, seconds: 0 }) == 660
  expect need(traffic, Target { percent: 50, seconds: 900 }) == 604
}

test "the need agrees with the textbook formula" (traffic: Traffic, target: Target) {
  needed = need(traffic, target)
  if traffic.calls == 0 { return }
  goal = F64(target.percent) / 100.0
  share = textbook.share_in_time(traffic, needed, target.seconds)
  expect share >= goal - 1e-9
  expect (F64(wait_with(traffic, needed, target).in_time) / 1e9).is_near(share, 1e-8)
  if F64(needed - 1) > traffic.load() {
    expect textbook.share_in_time(traffic, needed - 1, target.seconds) < goal
  }
}

test "more counselors than the need still meet the target" (
  traffic: Traffic,
  target: Target,
  extra: u8,
) {
  expect is_enough(traffic, need(traffic, target) + extra, target)
}

// The page also shows lines with fewer and more than the need, down to one that's barely coping.
test "the share and the average wait agree with the textbook, on any steady line" (
  traffic: Traffic,
  target: Target,
  extra: u8,
) {
  if traffic.calls == 0 { return }
  fewest = textbook.fewest_to_keep_up(traffic)
  for counselors in [fewest, fewest + 1, fewest + 2, fewest + extra] {
    wait = wait_with(traffic, counselors, target)
    share = textbook.share_in_time(traffic, counselors, target.seconds)
    seconds = textbook.mean_seconds(traffic, counselors)
    expect (F64(wait.in_time) / 1e9).is_near(share, 1e-9)
    expect wait.mean_seconds.is_near(seconds, 1e-9 + seconds * 1e-8)
  }
}

test "another counselor never makes callers wait longer" (traffic: Traffic, target: Target) {
  if traffic.calls == 0 { return }
  for counselors in textbook.fewest_to_keep_up(traffic)..=need(traffic, target) + 20 {
    before = wait_with(traffic, counselors, target)
    after = wait_with(traffic, counselors + 1, target)
    expect after.in_time >= before.in_time and after.mean_seconds <= before.mean_seconds
  }
}

// One counselor who's busy a share `b` of the time keeps callers waiting for `b / (1 - b)` calls.
test "a line that's as near to overloaded as can be has its true, long wait" {
  wait = wait_with(Traffic { calls: 7, minutes: 857 }, 1, usual)
  expect wait.mean_seconds.is_near(5999.0 * 85.7 * 60.0, 0.001)
  expect whole_percent(wait.in_time) == 0
}
