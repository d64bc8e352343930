import random
import ./clock { Night }
import ./plan { Plan }
import ./samples { drawn_booked_plan, drawn_plan, heads_at, night_of }
import ./shifts { NoChangeovers, ShiftHours, make_sound, on_duty }
import ./textbook
import ./coverage

// The changeovers, the half hours worked, the people who work them, and how many of those start at
// half past. Tuples compare part by part, so these tests don't rest on the search's weights.
type Cost = (Int, Int, Int, Int)

const free: Cost = (0, 0, 0, 0)

fn plus(a: Cost, b: Cost, times: Int = 1) -> Cost {
  (a.0 + b.0 * times, a.1 + b.1 * times, a.2 + b.2 * times, a.3 + b.3 * times)
}

fn cost_of_one(shift: Shift, rules: ShiftRules) -> Cost {
  stretch = rules.no_changeovers
  changeovers =
    [shift.start, shift.end].count(time => stretch.is_on and stretch.from < time < stretch.to)
  (changeovers, shift.end - shift.start, 1, shift.start % 2)
}

fn cost_of(found: [Shift], rules: ShiftRules) -> Cost {
  var total = free
  for shift in found {
    total = plus(total, cost_of_one(shift, rules), times: shift.people)
  }

  total
}

// A shift of an allowed length may have changeovers, but nothing else gives way.
fn fits(shift: Shift, rules: ShiftRules, night: Night) -> Bool {
  night.opens * 2 <= shift.start
    and shift.end <= night.closes * 2
    and (shift.start % 2 == 0 or not rules.starts_on_the_hour)
}

// Tries every way to cover the first half hour that's short, and returns the lowest cost.
fn best_by_trying_all(demand: [Int], rules: ShiftRules, night: Night) -> Cost? {
  short = demand.find_where(people => people > 0) else return free
  var results = List<Cost>()
  for start in 0..=short {
    for hours in rules.hours {
      shift = Shift { start, end: start + Int(hours) * 2, people: 1 }
      if not (shift.covers(short) and fits(shift, rules, night)) { continue }
      rest = List.filled_by(demand.size, at => demand[at] - on_duty([shift], at))
      results.push(plus(try best_by_trying_all(rest, rules, night), cost_of_one(shift, rules)))
    }
  }

  results.min()
}

// Whether shifts are the cheapest can be checked without searching. Give each boundary a running
// price that never falls, so that no allowed shift spans more than its cost. Then no cover can
// cost less than the demand is worth. This finds such prices for the shifts that were proposed.
fn lower_bound(demand: [Int], rules: ShiftRules, night: Night, found: [Shift]) -> Cost? {
  // Each of these says that price[to] <= price[from] + gap.
  var limits = List<(Int, Int, Cost)>()
  for at, wanted in demand {
    limits.push((at + 1, at, free))
    if on_duty(found, at) > wanted { limits.push((at, at + 1, free)) }
    for hours in rules.hours {
      shift = Shift { start: at, end: at + Int(hours) * 2, people: 1 }
      if fits(shift, rules, night) { limits.push((at, shift.end, cost_of_one(shift, rules))) }
    }
  }

  for shift in found {
    limits.push((shift.end, shift.start, plus(free, cost_of_one(shift, rules), times: -1)))
  }

  var price = List.filled(demand.size + 1, free)
  for _ in 0..=demand.size {
    for (from, to, gap) in limits { price[to] = min(price[to], plus(price[from], gap)) }
  }

  if limits.any(((from, to, gap)) => price[to] > plus(price[from], gap)) { return none }
  var worth = free
  for at, wanted in demand {
    worth = plus(worth, plus(price[at + 1], price[at], times: -1), times: wanted)
  }

  worth
}

test "a peak gets a short shift on top of a long one" {
  rules = ShiftRules { hours: [1, 3], starts_on_the_hour: false }
  expect shifts_for([1, 2, 2, 1, 1, 1], rules, night_of(6))
    == [Shift { start: 0, end: 6, people: 1 }, Shift { start: 1, end: 3, people: 1 }]
}

test "no demand gets no shifts" {
  expect shifts_for([0, 0, 0, 0], ShiftRules { hours: [1], starts_on_the_hour: false }, night_of(4))
    .is_empty()
}

test "of two starts that do as well, the one on the hour is chosen" {
  expect shifts_for([0, 0, 1, 0], ShiftRules { hours: [1], starts_on_the_hour: false }, night_of(4))
    == [Shift { start: 2, end: 4, people: 1 }]
}

// A plan that's opened from a file may list its lengths in any order, and any number of times.
test "lengths that are out of order or repeated make the same search" {
  tidy = ShiftRules { hours: [1, 3], starts_on_the_hour: false }
  untidy = ShiftRules { ..tidy, hours: [3, 1, 3, 1] }
  expect network([], untidy, night_of(6)) == network([], tidy, night_of(6))
  expect shifts_for([2, 2, 1, 1, 1, 1], untidy, night_of(6))
    == [Shift { start: 0, end: 2, people: 1 }, Shift { start: 0, end: 6, people: 1 }]
}

test "on a short night, nothing has fewer hours, then people, then starts at half past" (
  seed: u32,
  starts_on_the_hour: Bool,
) {
  var rng = random.new(seed)
  demand = List.filled_by(8, _ => Int(rng.below(3)))
  rules = ShiftRules { hours: [1 + rng.below(2), 3 + rng.below(2)], starts_on_the_hour }
  night = night_of(demand.size)
  found = shifts_for(demand, rules, night)
  expect make_sound(found, demand, rules, night) == found
  expect best_by_trying_all(demand, rules, night) == cost_of(found, rules)
  expect lower_bound(demand, rules, night, found) == cost_of(found, rules)
}

test "with No changeovers on, nothing has fewer changeovers, then hours, people and starts" (
  seed: u32,
  starts_on_the_hour: Bool,
) {
  var rng = random.new(seed)
  night = Night { opens: 1, closes: 5 }
  demand = List.filled(2, 0) + List.filled_by(8, _ => Int(rng.below(3)))
  from = Int(rng.below(10))
  rules = ShiftRules {
    hours: [1 + rng.below(2), 2 + rng.below(3)],
    starts_on_the_hour,
    no_changeovers: NoChangeovers { is_on: true, from, to: from + 1 + rng.below(6) },
  }

  found = shifts_for(demand, rules, night)
  expect make_sound(found, demand, rules, night) == found
  expect best_by_trying_all(demand, rules, night) == cost_of(found, rules)
}

test "no lower bound is found for shifts that waste an hour, a person or a start on the hour" {
  rules = ShiftRules { hours: [1, 2], starts_on_the_hour: false }
  expect lower_bound([1, 1, 0, 0], rules, night_of(4), [Shift { start: 0, end: 4, people: 1 }])
    is none
  expect lower_bound([0, 0, 1, 0], rules, night_of(4), [Shift { start: 1, end: 3, people: 1 }])
    is none
  halves = [Shift { start: 0, end: 2, people: 1 }, Shift { start: 2, end: 4, people: 1 }]
  expect lower_bound([1, 1, 1, 1], rules, night_of(4), halves) is none
}

test "on the longest and busiest nights, the hours, people and starts equal a lower bound" (
  seed: u32,
  hours: [ShiftHours; 3],
  starts_on_the_hour: Bool,
) {
  var rng = random.new(seed)
  most = 2 + rng.below(700)
  demand = List.filled_by(48, _ => Int(rng.below(most)))
  rules = ShiftRules { hours, starts_on_the_hour }
  night = night_of(demand.size)
  found = shifts_for(demand, rules, night)
  expect make_sound(found, demand, rules, night) == found
  expect lower_bound(demand, rules, night, found) == cost_of(found, rules)
}

test "so do the changeovers on those nights, wherever the stretch is" (
  seed: u32,
  hours: [ShiftHours; 3],
  starts_on_the_hour: Bool,
) {
  var rng = random.new(seed)
  (most, from) = (2 + rng.below(700), Int(rng.below(48)))
  demand = List.filled_by(48, _ => Int(rng.below(most)))
  no_changeovers = NoChangeovers { is_on: true, from, to: from + 1 + rng.below(48 - from) }
  (rules, night) = (ShiftRules { hours, starts_on_the_hour, no_changeovers }, night_of(48))
  found = shifts_for(demand, rules, night)
  expect make_sound(found, demand, rules, night) == found
  expect lower_bound(demand, rules, night, found) == cost_of(found, rules)
}

test "a whole plan gets the cheapest shifts for its needs, its minimum and its spare" (seed: u32) {
  check_cheapest(drawn_plan(seed))
}

test "a plan with bookings gets the cheapest shifts for what they leave" (seed: u32) {
  check_cheapest(drawn_booked_plan(seed))
}

test "a plan with No changeovers on gets the cheapest of the covers that have the fewest" (
  seed: u32,
) {
  check_cheapest(samples.drawn_plan_avoiding_changeovers(seed))
}

fn check_cheapest(plan: Plan) {
  covered = coverage.of(plan)
  needs = covered.periods.map(period => textbook.need(period.traffic, plan.target))
  expect covered.periods.map(period => period.need) == needs
  if not covered.can_be_covered { return }

  asked = needs.map(need => {
    wanted = if plan.keeps_a_spare and need != 0 { need + 1 } else { need }
    if wanted < plan.minimum_on_duty { Int(plan.minimum_on_duty) } else { wanted }
  })

  demand = List.filled(plan.night.first(), 0) + List.filled_by(asked.size, index => {
    max(asked[index] - heads_at(plan, plan.night.first() + index), 0)
  })

  expect lower_bound(demand, plan.shift_rules, plan.night, covered.shifts)
    == cost_of(covered.shifts, plan.shift_rules)

  // The page lists them in this order, and tells them apart by their times.
  for index in 1..covered.shifts.size {
    (earlier, later) = (covered.shifts[index - 1], covered.shifts[index])
    expect (earlier.start, earlier.end) < (later.start, later.end)
  }
}
