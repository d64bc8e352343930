import ./readback
import ./samples { drawn_booked_plan, drawn_plan, short_night }

test "each cell of the spreadsheet is true, and is under its own heading" (seed: u32) {
  plan = drawn_plan(seed)
  check_spreadsheet(plan, coverage.of(plan))
}

test "so is each cell for a plan with bookings, whether or not it's Booked only" (
  seed: u32,
  is_switched_on: Bool,
) {
  plan = drawn_booked_plan(seed)
  check_spreadsheet(plan, coverage.of(plan).as_shown(plan, is_switched_on))
}

fn check_spreadsheet(plan: Plan, covered: Coverage) {
  lines = csv.rows(spreadsheet(rows(plan, covered)), ',')
  expect lines.size == 1 + plan.night.size()
  expect lines[0] == [
    "Half hour", "Calls per hour", "Minutes per call", "Needed", "On duty", "In time",
    "Average wait", "In time, one absent", "Wait, one absent",
  ]

  for index, period in covered.periods {
    (cells, traffic) = (lines[index + 1], period.traffic)
    expect clock.read_time(cells[0]) == period.at
    expect cells[1].to_float() == F64(traffic.calls) / 10.0
    expect cells[2].to_float() == F64(traffic.minutes) / 10.0
    expect cells[3].to_int() == period.need
    if covered.can_be_covered or covered.is_booked_only {
      expect cells[4].to_int() == period.on_duty
      expect readback.is_service(cells[5], cells[6], traffic, period.on_duty, plan.target)
      expect readback.is_service(cells[7], cells[8], traffic, period.on_duty - 1, plan.target)
    } else {
      expect cells[4..] == ["", "", "", "", ""]
    }
  }
}

test "with no shifts, a row still has a cell for each heading" {
  var plan = short_night()
  plan.shift_rules.hours.clear()
  expect csv.rows(spreadsheet(rows(plan, coverage.of(plan))), ',')[3]
    == ["23:00", "12", "20", "7", "", "", "", "", ""]
}

test "the shifts that are copied as text put the same people on duty" (seed: u32) {
  plan = drawn_plan(seed)
  covered = coverage.of(plan)
  var on_duty = List.filled(clock.half_hours_a_day, 0)
  for line in shift_list(plan, covered).lines() {
    [from, to, people, _] =
      line.replace("–", " ").replace(": ", " ").words().list() else panic("“{line}” isn't a shift")
    var at = clock.read_time(from) else panic("“{from}” isn't a time")
    while clock.read_time(to) != at {
      on_duty[at] += people.to_int() else 0
      at = (at + 1) % clock.half_hours_a_day
    }
  }

  expect covered.periods.all(period => on_duty[period.at] == period.on_duty)
  expect on_duty.sum() == covered.half_hours_on_duty()
}

test "bookings are copied whole, by start, end and name, if they touch the opening hours" {
  var plan = short_night()
  plan.shift_rules.hours.clear()
  plan.bookings = samples.roster([
    "Zoe 23:00 00:00", "Émile 23:00 00:00", "ann 23:00 00:00", "Al 23:00 03:00", "Bo 20:00 22:30",
    "Early 20:00 22:00", "Late 01:00 02:00", "Bo 00:30 01:00",
  ])

  expect shift_list(plan, coverage.of(plan)).lines() == [
    "20:00–22:30: Bo", "23:00–00:00: ann", "23:00–00:00: Émile", "23:00–00:00: Zoe",
    "23:00–03:00: Al", "00:30–01:00: Bo",
  ]
}
