const two_hours = ShiftRules { hours: [2], starts_on_the_hour: true }

test "someone is on duty from their start until just before their end" {
  shifts = [Shift { start: 1, end: 3, people: 2 }, Shift { start: 2, end: 4, people: 1 }]
  expect [0, 1, 2, 3, 4].map(half_hour => on_duty(shifts, half_hour)) == [0, 2, 3, 1, 0]
}

test "the rules refuse a wrong length, a wrong start, an overhang and an empty shift" {
  expect two_hours.allow(Shift { start: 2, end: 6, people: 1 }, 6)
  expect not two_hours.allow(Shift { start: 0, end: 6, people: 1 }, 6)
  expect not two_hours.allow(Shift { start: 1, end: 5, people: 1 }, 6)
  expect not two_hours.allow(Shift { start: 4, end: 8, people: 1 }, 6)
  expect not two_hours.allow(Shift { start: 2, end: 6, people: 0 }, 6)
}

test "a sound proposal is left as it is" {
  proposal: List<Shift> = [Shift { start: 2, end: 6, people: 2 }]
  expect make_sound(proposal, [0, 0, 1, 2, 2, 1], two_hours) == proposal
}

test "a bad proposal is mended" {
  too_long = Shift { start: 0, end: 6, people: 9 }
  mended = make_sound([too_long], [0, 1, 1, 1, 0, 3], two_hours) else panic("two hours fit")
  expect mended == [Shift { start: 0, end: 4, people: 1 }, Shift { start: 2, end: 6, people: 3 }]
}

test "those who aren't wanted are sent home, and so is a whole shift" {
  proposal = [Shift { start: 0, end: 4, people: 2 }, Shift { start: 2, end: 6, people: 5 }]
  expect make_sound(proposal, [0, 0, 3, 2, 1, 1], two_hours)
    == [Shift { start: 2, end: 6, people: 3 }]
}

test "there are no shifts if no length fits in the night" {
  expect make_sound([], [1, 1], two_hours) is none
  expect make_sound([], [1, 1], ShiftRules { hours: [], starts_on_the_hour: false }) is none
}
