import random
import ./shifts { ShiftHours, make_sound, on_duty }

fn half_hours_worked(found: [Shift]) -> Int {
  found.sum(shift => (shift.end - shift.start) * shift.people)
}

fn people_in(found: [Shift]) -> Int { found.sum(shift => shift.people) }

// Tries every way to cover the first half hour that's short, and returns the fewest half hours
// worked, with the fewest people who can work them.
fn best_by_trying_all(demand: [Int], rules: ShiftRules) -> (Int, Int)? {
  short = demand.find_where(people => people > 0) else return (0, 0)
  var results = List<(Int, Int)>()
  for start in 0..=short {
    for hours in rules.hours {
      shift = Shift { start, end: start + Int(hours) * 2, people: 1 }
      if not (shift.covers(short) and rules.allow(shift, demand.size)) { continue }
      rest = List.filled_by(demand.size, at => demand[at] - on_duty([shift], at))
      (worked, people) = try best_by_trying_all(rest, rules)
      results.push((worked + Int(hours) * 2, people + 1))
    }
  }

  results.min()
}

// Whether shifts are the cheapest can be checked without searching. Give each boundary a running
// price that never falls, so that no allowed shift spans more than its length. Then no cover can
// cost less than the demand is worth. This finds such prices for the shifts that were proposed.
fn lower_bound(demand: [Int], rules: ShiftRules, found: [Shift]) -> Int? {
  // Each of these says that price[to] <= price[from] + gap.
  var limits = List<(Int, Int, Int)>()
  for at, wanted in demand {
    limits.push((at + 1, at, 0))
    if on_duty(found, at) > wanted { limits.push((at, at + 1, 0)) }
    for hours in rules.hours {
      shift = Shift { start: at, end: at + Int(hours) * 2, people: 1 }
      if rules.allow(shift, demand.size) { limits.push((at, shift.end, shift.end - at)) }
    }
  }

  for shift in found {
    limits.push((shift.end, shift.start, shift.start - shift.end))
  }

  var price = List.filled(demand.size + 1, 0)
  for _ in 0..=demand.size {
    for (from, to, gap) in limits { price[to] = min(price[to], price[from] + gap) }
  }

  if limits.any(((from, to, gap)) => price[to] > price[from] + gap) { return none }
  List.filled_by(demand.size, at => demand[at] * (price[at + 1] - price[at])).sum()
}

test "a peak gets a short shift on top of a long one" {
  rules = ShiftRules { hours: [1, 3], starts_on_the_hour: false }
  expect shifts_for([1, 2, 2, 1, 1, 1], rules)
    == [Shift { start: 0, end: 6, people: 1 }, Shift { start: 1, end: 3, people: 1 }]
}

test "no demand gets no shifts" {
  expect shifts_for([0, 0, 0, 0], ShiftRules { hours: [1], starts_on_the_hour: false }).is_empty()
}

test "of two starts that do as well, the one on the hour is chosen" {
  expect shifts_for([0, 0, 1, 0], ShiftRules { hours: [1], starts_on_the_hour: false })
    == [Shift { start: 2, end: 4, people: 1 }]
}

test "on a short night, nothing has fewer hours, or as few with fewer people" (
  seed: u32,
  starts_on_the_hour: Bool,
) {
  var rng = random.new(seed)
  demand = List.filled_by(8, _ => Int(rng.below(3)))
  rules = ShiftRules { hours: [1 + rng.below(2), 3 + rng.below(2)], starts_on_the_hour }
  found = shifts_for(demand, rules)
  expect make_sound(found, demand, rules) == found
  expect best_by_trying_all(demand, rules) == (half_hours_worked(found), people_in(found))
}

test "on the longest and busiest nights, the hours equal a lower bound" (
  seed: u32,
  hours: [ShiftHours; 3],
  starts_on_the_hour: Bool,
) {
  var rng = random.new(seed)
  most = 2 + rng.below(700)
  demand = List.filled_by(48, _ => Int(rng.below(most)))
  rules = ShiftRules { hours, starts_on_the_hour }
  found = shifts_for(demand, rules)
  expect make_sound(found, demand, rules) == found
  expect lower_bound(demand, rules, found) == half_hours_worked(found)
}
