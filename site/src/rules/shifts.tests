import ./samples { night_of }

const two_hours = ShiftRules { hours: [2], starts_on_the_hour: true }

test "someone is on duty from their start until just before their end" {
  shifts = [Shift { start: 1, end: 3, people: 2 }, Shift { start: 2, end: 4, people: 1 }]
  expect [0, 1, 2, 3, 4].map(half_hour => on_duty(shifts, half_hour)) == [0, 2, 3, 1, 0]
}

test "the rules refuse a wrong length, a wrong start, an overhang and an empty shift" {
  expect two_hours.allow(Shift { start: 2, end: 6, people: 1 }, night_of(6))
  expect not two_hours.allow(Shift { start: 0, end: 6, people: 1 }, night_of(6))
  expect not two_hours.allow(Shift { start: 1, end: 5, people: 1 }, night_of(6))
  expect not two_hours.allow(Shift { start: 4, end: 8, people: 1 }, night_of(6))
  expect not two_hours.allow(Shift { start: 2, end: 6, people: 0 }, night_of(6))
  expect not two_hours.allow(Shift { start: 2, end: 6, people: 1 }, Night { opens: 2, closes: 4 })
}

test "a sound proposal is left as it is" {
  proposal: List<Shift> = [Shift { start: 2, end: 6, people: 2 }]
  expect make_sound(proposal, [0, 0, 1, 2, 2, 1], two_hours, night_of(6)) == proposal
}

test "a bad proposal is mended" {
  too_long = Shift { start: 0, end: 6, people: 9 }
  mended =
    make_sound([too_long], [0, 1, 1, 1, 0, 3], two_hours, night_of(6)) else panic("two hours fit")
  expect mended == [Shift { start: 0, end: 4, people: 1 }, Shift { start: 2, end: 6, people: 3 }]
}

test "those who aren't wanted are sent home, and so is a whole shift" {
  proposal = [Shift { start: 0, end: 4, people: 2 }, Shift { start: 2, end: 6, people: 5 }]
  expect make_sound(proposal, [0, 0, 3, 2, 1, 1], two_hours, night_of(6))
    == [Shift { start: 2, end: 6, people: 3 }]
}

test "there are no shifts if no length fits in the night" {
  expect make_sound([], [1, 1], two_hours, night_of(2)) is none
  expect make_sound([], [1, 1], ShiftRules { hours: [], starts_on_the_hour: false }, night_of(2))
    is none
}

// From 22:00 to 03:00, with no changeovers between 23:30 and 01:00.
const late_night = Night { opens: 10, closes: 15 }

fn late_rules(hours: List<ShiftHours>) -> ShiftRules {
  no_changeovers = NoChangeovers { is_on: true, from: 23, to: 26 }
  ShiftRules { hours, starts_on_the_hour: false, no_changeovers }
}

test "a shift may start or end at either time, or run through both, but not change over between" {
  rules = late_rules([2])
  shifts = [20, 21, 22, 23, 24, 25, 26].map(start => Shift { start, end: start + 4, people: 1 })
  clear = shifts.filter(shift => rules.admit(shift, late_night, :ruled_out))
  expect clear.map(shift => shift.start) == [22, 23, 26]
  expect shifts.filter(shift => rules.changeovers_of(shift).is_empty()) == clear
  expect shifts.all(shift => rules.admit(shift, late_night, :allowed))
}

test "a proposal that changes over too late is mended, unless no length is long enough" {
  proposal = [Shift { start: 24, end: 26, people: 2 }]
  demand = List.filled_by(30, at => if at == 24 { 2 } else { 0 })
  expect make_sound(proposal, demand, late_rules([1, 2]), late_night)
    == [Shift { start: 23, end: 27, people: 2 }]
  expect make_sound(proposal, demand, late_rules([1]), late_night) == proposal[..].list()
}
