import ./samples { short_night }

fn strains_without(absent: Absent) -> List<Strain> {
  strains(coverage.of(short_night()).periods, short_night().target, absent)
}

test "anyone's absence takes one from each half hour that has somebody" {
  found = strains_without(:anyone)
  expect found.map(strain => strain.left) == [0, 2, 6, 3, 1, 1]

  // These answer 51%, 57%, 68% and 74% in time.
  expect worst_first(found, short_night().target).map(strain => Int(strain.at)) == [24, 23, 21, 22]
}

test "one shift's absence leaves the other half hours alone" {
  found = strains_without(:one_from(Shift { start: 21, end: 23, people: 3 }))
  expect found.map(strain => strain.left) == [0, 2, 6, 4, 2, 2]
  expect worst_first(found, short_night().target).map(strain => Int(strain.at)) == [21, 22]
}

test "overloaded half hours come first, the busiest of them first, and ties in order of time" {
  target = Target { percent: 80, seconds: 60 }
  periods = List.filled_by(4, at => {
    (calls, on_duty) = [(30, 3), (5, 1), (60, 3), (5, 1)][at]
    Period { at, traffic: erlang.Traffic { calls, minutes: 200 }, need: on_duty, on_duty }
  })

  worst = worst_first(strains(periods, target, :anyone), target)
  expect worst.map(strain => (Int(strain.at), strain.service is :overloaded))
    == [(2, true), (1, true), (3, true), (0, false)]
}

test "a person is absent from all their bookings, and only those half hours are ranked" {
  var plan = short_night()
  plan.shift_rules.hours.clear()
  plan.bookings = samples.roster(["Cy 20:00 23:00", "Ann 22:00 23:30", "CY 00:30 03:00"])
  cy = plan.bookings.people_in(plan.night)[0]
  found = strains(coverage.of(plan).periods, plan.target, :person(cy))
  expect found.map(strain => strain.left) == [1, 1, 1, 0, 0, 0]
  expect worst_first(found, plan.target).map(strain => Int(strain.at)) == [21, 25]
}
