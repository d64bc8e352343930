// The night as rows and as text, for the table, a spreadsheet or a message.
import csv
import fields
import extra/text_order
import ./absence
import ./clock
import ./coverage { Coverage }
import ./erlang { Target, Traffic }
import ./plan { Plan }
import ./shifts { Shift }
import ./wording

// The figures that depend on the shifts are blank if there can't be any, and nobody is booked.
pub data Row {
  at: Int,
  calls: F64,
  minutes: F64,
  need: Int,
  on_duty: Int? = none,
  in_time: Text = "",
  wait: Text = "",
  absent_in_time: Text = "",
  absent_wait: Text = "",
}

pub Row is fields.Fields

// Each of a Row's fields, with its heading.
pub const headings: List<(Text, Text)> = [
  ("at", "Half hour"),
  ("calls", "Calls per hour"),
  ("minutes", "Minutes per call"),
  ("need", "Needed"),
  ("on_duty", "On duty"),
  ("in_time", "In time"),
  ("wait", "Average wait"),
  ("absent_in_time", "In time, one absent"),
  ("absent_wait", "Wait, one absent"),
]

// Whether a share and a wait, as they're written, are true of this many counselors.
spec fn is_told_truly(
  share: Str,
  wait: Str,
  traffic: Traffic,
  people: Int,
  target: Target,
) -> Bool {
  if traffic.calls == 0 { return share == "No calls" and wait == "" }
  if erlang.is_overloaded(traffic, people) { return share == "Overloaded" and wait == "" }

  service = erlang.service(traffic, people, target)
  service is :steady(waiting)
    and share == "{waiting.in_time * 100 / erlang.whole_share}%"
    and wait != ""
    and wording.mean_wait(service) is some(words)
    and wait == words
}

pub fn rows(plan: Plan, covered: Coverage) -> List<Row> {
  claim result.size == covered.periods.size
  claim every index, row in result {
    spec period = covered.periods[index]
    row.at == period.at
      and row.calls == F64(period.traffic.calls) / 10.0
      and row.minutes == F64(period.traffic.minutes) / 10.0
      and row.need == period.need
  }

  // An overloaded half hour says so and has no wait, both as planned and with one absent.
  claim if covered.can_be_covered or covered.is_booked_only {
    every index, row in result {
      spec period = covered.periods[index]
      spec left = if period.on_duty > 0 { period.on_duty - 1 } else { period.on_duty }
      row.on_duty == period.on_duty
        and is_told_truly(row.in_time, row.wait, period.traffic, period.on_duty, plan.target)
        and is_told_truly(row.absent_in_time, row.absent_wait, period.traffic, left, plan.target)
    }
  }

  claim if not covered.can_be_covered and not covered.is_booked_only {
    every row in result {
      row.on_duty is none
        and row.in_time == ""
        and row.wait == ""
        and row.absent_in_time == ""
        and row.absent_wait == ""
    }
  }

  strains = absence.strains(covered.periods, plan.target, :anyone)
  List.filled_by(strains.size, index => {
    (period, strain) = (covered.periods[index], strains[index])
    row = Row {
      at: period.at,
      calls: F64(period.traffic.calls) / 10.0,
      minutes: F64(period.traffic.minutes) / 10.0,
      need: period.need,
    }

    if not covered.has_staffing() { return row }
    Row {
      ..row,
      on_duty: period.on_duty,
      in_time: wording.in_time(strain.planned),
      wait: wording.mean_wait(strain.planned) else "",
      absent_in_time: wording.in_time(strain.service),
      absent_wait: wording.mean_wait(strain.service) else "",
    }
  })
}

pub fn spreadsheet(table_rows: [Row]) -> Text {
  var out = csv.Writer.for_people(',')
  out.write_row(headings.map(heading => heading.1))
  for row in table_rows {
    // A field that's none isn't among the values, but still needs its cell.
    values = fields.values(row)
    out.write_row(headings.map(((field, _)) => {
      if field == "at" { return clock.time_of(row.at) }
      values.first_where(value => value.name == field)?.text else ""
    }))
  }

  out.take_text()
}

// The bookings that touch the opening hours, and then the proposed shifts.
pub fn shift_list(plan: Plan, covered: Coverage) -> Text {
  booked = plan.bookings.all
    .filter(booking => booking.is_in(plan.night))
    .sorted_by(booking => (booking.start, booking.end, text_order.sort_key(booking.name)))
    .map(booking => "{booking.span()}: {booking.name}")
  proposed = covered.shifts.map(shift => "{shift.span()}: {who_works(shift, plan)}")
  (booked + proposed).join("\n")
}

// A proposed shift's people and any changeovers, as in "3 people, changeover at 02:00".
pub fn who_works(shift: Shift, plan: Plan) -> Text {
  people = shift.people.with_noun("person", "people")
  match plan.shift_rules.changeovers_of(shift).map(clock.time_of) {
    [] => people
    [time] => "{people}, changeover at {time}"
    times => "{people}, changeovers at {times.join(" and ")}"
  }
}
