import ./clock { Night }
import ./samples { avoiding_changeovers, drawn_booked_plan, drawn_plan, heads_at, short_night }
import ./starters { curve_through }
import ./textbook

fn staffing(plan: Plan) -> List<Int> { of(plan).periods.map(period => period.on_duty) }

// The needs were worked out separately, with 60-digit decimals.
test "a short night gets its needs, and shifts with one spare half hour" {
  found = of(short_night())
  expect found.periods.map(period => period.need) == [0, 3, 7, 4, 2, 1]
  expect staffing(short_night()) == [0, 3, 7, 4, 2, 2]
  expect (found.people(), found.half_hours_spare(), found.half_hours_on_duty()) == (7, 1, 18)
  expect found.peak().at == 22
  expect found.expected_calls() == 11.5
}

test "the night's share in time counts each half hour by its calls" {
  plan = short_night()
  share = of(plan).share_in_time(plan.target) else panic("there are calls")

  // (3 × 0.91774 + 12 × 0.88371 + 6 × 0.84264 + 1.5 × 0.90723 + 0.5 × 0.98830) / 23
  expect share / 100_000 == 8812
}

test "a minimum and a spare add people, and leave the need alone" {
  careful = Plan { ..short_night(), minimum_on_duty: 3, keeps_a_spare: true }
  expect [0, 1, 2, 3].map(need => careful.demand_for(need)) == [3, 3, 3, 4]
  expect of(careful).periods.map(period => period.need) == [0, 3, 7, 4, 2, 1]
  expect of(careful).half_hours_on_duty() == 28
}

test "a night with no calls needs nobody, and has no share" {
  plan = Plan { ..short_night(), calls: curve_through(:calls, [(20, 0)]) }
  expect of(plan).shifts.is_empty() and of(plan).can_be_covered
  expect of(plan).share_in_time(plan.target) is none
}

test "a night that's shorter than every shift still shows its need" {
  found = of(Plan { ..starters.blank(), night: Night { opens: 10, closes: 11 } })
  expect not found.can_be_covered
  expect found.periods.map(period => period.need) == [3, 3]
}

test "the longest and busiest night is covered" {
  var plan = Plan {
    ..starters.blank(),
    night: Night { opens: 0, closes: 24 },
    calls: curve_through(:calls, [(0, 0), (20, 3000), (30, 3000), (47, 10)]),
    minutes: curve_through(:minutes, [(0, 1200)]),
    target: Target { percent: 99, seconds: 0 },
  }

  for hours in 1..=12 { plan.allow_length(hours, true) }

  found = of(plan)
  expect found.peak().need == 660
  expect found.periods.all(period => period.on_duty >= period.need)
}

// Being above the need is only a means. This is what callers are promised.
test "by the textbook, the shifts meet the target, and with a spare they do with one absent" (
  seed: u32,
) {
  plan = drawn_plan(seed)
  found = of(plan)
  if not found.can_be_covered { return }
  for period in found.periods {
    expect textbook.is_enough(period.traffic, period.on_duty, plan.target)
    if plan.keeps_a_spare {
      expect textbook.is_enough(period.traffic, period.on_duty - 1, plan.target)
    }
  }
}

test "the night's totals add up its half hours" (seed: u32) {
  plan = drawn_plan(seed)
  found = of(plan)
  most = found.periods.map(period => period.need).max()
  expect found.periods.first_where(period => period.need == most) == found.peak()
  if not found.can_be_covered { return }
  expect found.half_hours_on_duty()
    == found.shifts.sum(shift => (shift.end - shift.start) * shift.people)

  var calls = 0.0, in_time = 0.0
  for period in found.periods.filter(period => period.traffic.calls > 0) {
    expected = F64(period.traffic.calls) / 10.0 * 0.5
    calls += expected
    in_time += expected
      * textbook.share_in_time(period.traffic, period.on_duty, plan.target.seconds)
  }

  expect found.expected_calls().is_near(calls, 1e-6)
  match found.share_in_time(plan.target) {
    some(share) => expect (F64(share) / 1e9).is_near(in_time / calls, 2e-9)
    none => expect calls == 0.0
  }
}

// By the textbook, how many of a half hour's calls this many people answer in time.
fn calls_in_time(traffic: Traffic, people: Int, target: Target) -> F64 {
  if traffic.calls == 0 or people < textbook.fewest_to_keep_up(traffic) { return 0.0 }
  F64(traffic.calls) / 20.0 * textbook.share_in_time(traffic, people, target.seconds)
}

test "Booked only adds up the booked people by the textbook, and keeps the need and the shifts" (
  seed: u32,
) {
  plan = drawn_booked_plan(seed)
  shown = of(plan).as_shown(plan, true)
  expect shown.shifts == of(plan).shifts

  var on_duty = 0, short = 0, spare = 0, overloaded = 0, in_time = 0.0
  for period in shown.periods {
    (heads, need) = (heads_at(plan, period.at), textbook.need(period.traffic, plan.target))
    expect (period.on_duty, period.need) == (heads, need)
    var enough = heads
    while enough < need or enough < plan.minimum_on_duty { enough += 1 }

    on_duty += heads
    if enough > heads { short += enough - heads } else { spare += heads - need }
    if need > 0 and heads < textbook.fewest_to_keep_up(period.traffic) { overloaded += 1 }
    in_time += calls_in_time(period.traffic, heads, plan.target)
  }

  expect (shown.half_hours_on_duty(), shown.half_hours_short(), shown.half_hours_spare())
    == (on_duty, short, spare)
  expect shown.half_hours_overloaded(plan.target) == overloaded
  if shown.share_in_time(plan.target) is some(share) {
    expect (F64(share) / 1e9).is_near(in_time / shown.expected_calls(), 2e-9)
  }
}

test "a shift's gain is what booking one person on it brings, to the nearest tenth" (seed: u32) {
  plan = drawn_booked_plan(seed)
  shown = of(plan).as_shown(plan, true)
  for shift in shown.shifts {
    var gained = 0.0
    for at in shift.start..shift.end {
      (traffic, heads) = (plan.traffic_at(at), heads_at(plan, at))
      gained += calls_in_time(traffic, heads + 1, plan.target)
        - calls_in_time(traffic, heads, plan.target)
    }

    expect (F64(shown.tenths_gained_by(shift, plan.target)) / 10.0).is_near(gained, 0.050_01)
  }
}

test "with no length that fits, any booking makes it Booked only, even one outside the hours" {
  var plan = short_night()
  plan.shift_rules.hours.clear()
  expect not of(plan).as_shown(plan, false).has_staffing()
  plan.bookings = samples.roster(["Ann 13:00 14:00"])
  expect of(plan).as_shown(plan, false).periods.map(period => period.short) == [0, 3, 7, 4, 2, 1]
}

// The proposed shifts, and the hours on duty, the hours spare and the share in time.
fn outline(plan: Plan) -> Text {
  found = of(plan)
  spans = found.shifts.map(shift => "{shift.span()}×{shift.people}").join(" ")
  (on_duty, spare) = (F64(found.half_hours_on_duty()) / 2.0, F64(found.half_hours_spare()) / 2.0)
  share = found.share_in_time(plan.target) else panic("there are calls")
  "{spans}: {on_duty}, {spare}, {erlang.whole_percent(share)}%"
}

test "with no changeovers, the shifts take more hours" {
  expect outline(avoiding_changeovers(starters.example(), "00:00", "06:00"))
    == "20:00–00:00×5 22:00–06:00×2 23:00–07:00×1 00:00–06:00×3 00:00–08:00×1: 70, 17, 91%"

  six = samples.booked_example()
  expect outline(avoiding_changeovers(six, "02:00", "05:00"))
    == "20:00–02:00×1 22:30–06:30×1 23:00–05:00×1: 57, 4, 88%"
  expect outline(avoiding_changeovers(six, "02:00", "05:30"))
    == "20:00–02:00×1 22:00–06:00×1 23:00–07:00×1: 59, 6, 89%"
  expect outline(avoiding_changeovers(Plan { ..six, keeps_a_spare: true }, "00:30", "05:30"))
    == "20:00–00:00×2 22:00–06:00×1 23:00–07:00×1 00:00–06:00×1 00:00–08:00×1: 75, 22, 96%"
}

test "No changeovers does nothing if it's off, or has no time between its two" (seed: u32) {
  var plan = samples.drawn_plan_avoiding_changeovers(seed)
  edit stretch = plan.shift_rules.no_changeovers
  if each(true, false) { stretch.is_on = false } else { stretch.to = stretch.from + 1 }
  expect of(plan) == of(drawn_booked_plan(seed))
}

fn has_a_changeover(plan: Plan) -> Bool {
  of(plan).shifts.any(shift => not plan.shift_rules.changeovers_of(shift).is_empty())
}

test "a half hour that takes a changeover to cover gets one only while it lacks someone" {
  var plan = avoiding_changeovers(short_night(), "00:00", "06:00")
  expect has_a_changeover(plan)
  plan.bookings = samples.roster(["Ann 00:00 01:00", "Ben 00:00 00:30"])
  expect staffing(plan) == [0, 3, 7, 4, 2, 1] and not has_a_changeover(plan)
  expect has_a_changeover(Plan { ..plan, keeps_a_spare: true })
  expect has_a_changeover(Plan { ..plan, minimum_on_duty: 2 })
}

test "there's a changeover just when a half hour is out of reach without, by listing every shift" (
  seed: u32,
) {
  plan = samples.drawn_plan_avoiding_changeovers(seed)
  (rules, found) = (plan.shift_rules, of(plan))
  var reached = Set<Int>()
  for hours in rules.hours {
    for start in plan.night.opens * 2..=(plan.night.closes - hours) * 2 {
      end = start + hours * 2
      if rules.starts_on_the_hour and start % 2 == 1 { continue }
      if [start, end].any(at => rules.no_changeovers.from < at < rules.no_changeovers.to) {
        continue
      }

      for at in start..end { _ = reached.add(at) }
    }
  }

  is_out_of_reach = found.periods.any(
    it => heads_at(plan, it.at) < plan.demand_for(it.need) and not reached.has(it.at)
  )
  expect found.can_be_covered == of(drawn_booked_plan(seed)).can_be_covered
  expect has_a_changeover(plan) == (is_out_of_reach and found.can_be_covered)
}
