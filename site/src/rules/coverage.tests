import ./clock { Night }
import ./samples { drawn_plan, short_night }
import ./starters { curve_through }
import ./textbook

fn staffing(plan: Plan) -> List<Int> { of(plan).periods.map(period => period.on_duty) }

// The needs were worked out separately, with 60-digit decimals.
test "a short night gets its needs, and shifts with one spare half hour" {
  found = of(short_night())
  expect found.periods.map(period => period.need) == [0, 3, 7, 4, 2, 1]
  expect staffing(short_night()) == [0, 3, 7, 4, 2, 2]
  expect (found.people(), found.half_hours_needed(), found.half_hours_on_duty()) == (7, 17, 18)
  expect found.peak().at == 22
  expect found.expected_calls() == 11.5
}

test "the night's share in time counts each half hour by its calls" {
  plan = short_night()
  share = of(plan).share_in_time(plan.target) else panic("there are calls")

  // (3 × 0.91774 + 12 × 0.88371 + 6 × 0.84264 + 1.5 × 0.90723 + 0.5 × 0.98830) / 23
  expect share / 100_000 == 8812
}

test "a minimum and a spare add people, and leave the need alone" {
  careful = Plan { ..short_night(), minimum_on_duty: 3, keeps_a_spare: true }
  expect [0, 1, 2, 3].map(need => careful.demand_for(need)) == [3, 3, 3, 4]
  expect of(careful).periods.map(period => period.need) == [0, 3, 7, 4, 2, 1]
  expect of(careful).half_hours_on_duty() == 28
}

test "a night with no calls needs nobody, and has no share" {
  plan = Plan { ..short_night(), calls: curve_through(:calls, [(20, 0)]) }
  expect of(plan).shifts.is_empty() and of(plan).can_be_covered
  expect of(plan).share_in_time(plan.target) is none
}

test "a night that's shorter than every shift still shows its need" {
  found = of(Plan { ..starters.blank(), night: Night { opens: 10, closes: 11 } })
  expect not found.can_be_covered
  expect found.periods.map(period => period.need) == [3, 3]
}

test "the longest and busiest night is covered" {
  var plan = Plan {
    ..starters.blank(),
    night: Night { opens: 0, closes: 24 },
    calls: curve_through(:calls, [(0, 0), (20, 3000), (30, 3000), (47, 10)]),
    minutes: curve_through(:minutes, [(0, 1200)]),
    target: Target { percent: 99, seconds: 0 },
  }

  for hours in 1..=12 { plan.allow_length(hours, true) }

  found = of(plan)
  expect found.peak().need == 660
  expect found.periods.all(period => period.on_duty >= period.need)
}

// Being above the need is only a means. This is what callers are promised.
test "by the textbook, the shifts meet the target, and with a spare they do with one absent" (
  seed: u32,
) {
  plan = drawn_plan(seed)
  found = of(plan)
  if not found.can_be_covered { return }
  for period in found.periods {
    expect textbook.is_enough(period.traffic, period.on_duty, plan.target)
    if plan.keeps_a_spare {
      expect textbook.is_enough(period.traffic, period.on_duty - 1, plan.target)
    }
  }
}

test "the night's totals add up its half hours" (seed: u32) {
  plan = drawn_plan(seed)
  found = of(plan)
  most = found.periods.map(period => period.need).max()
  expect found.periods.first_where(period => period.need == most) == found.peak()
  if not found.can_be_covered { return }
  expect found.half_hours_on_duty()
    == found.shifts.sum(shift => (shift.end - shift.start) * shift.people)

  var calls = 0.0, in_time = 0.0
  for period in found.periods.filter(period => period.traffic.calls > 0) {
    expected = F64(period.traffic.calls) / 10.0 * 0.5
    calls += expected
    in_time += expected
      * textbook.share_in_time(period.traffic, period.on_duty, plan.target.seconds)
  }

  expect found.expected_calls().is_near(calls, 1e-6)
  match found.share_in_time(plan.target) {
    some(share) => expect (F64(share) / 1e9).is_near(in_time / calls, 2e-9)
    none => expect calls == 0.0
  }
}
