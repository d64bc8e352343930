// The night as rows and as text, for the table, a spreadsheet or a message.
import csv
import fields
import ./absence
import ./clock
import ./coverage { Coverage }
import ./plan { Plan }
import ./wording

// The figures that depend on the shifts are blank if there can't be any.
pub data Row {
  at: Int,
  calls: F64,
  minutes: F64,
  need: Int,
  on_duty: Int? = none,
  in_time: Text = "",
  wait: Text = "",
  absent_in_time: Text = "",
  absent_wait: Text = "",
}

pub Row is fields.Fields

// Each of a Row's fields, with its heading.
pub const headings: List<(Text, Text)> = [
  ("at", "Half hour"),
  ("calls", "Calls per hour"),
  ("minutes", "Minutes per call"),
  ("need", "Needed"),
  ("on_duty", "On duty"),
  ("in_time", "In time"),
  ("wait", "Average wait"),
  ("absent_in_time", "In time, one absent"),
  ("absent_wait", "Wait, one absent"),
]

pub fn rows(plan: Plan, covered: Coverage) -> List<Row> {
  strains = absence.strains(covered.periods, plan.target, none)
  List.filled_by(strains.size, index => {
    (period, strain) = (covered.periods[index], strains[index])
    row = Row {
      at: period.at,
      calls: F64(period.traffic.calls) / 10.0,
      minutes: F64(period.traffic.minutes) / 10.0,
      need: period.need,
    }

    if not covered.can_be_covered { return row }
    Row {
      ..row,
      on_duty: period.on_duty,
      in_time: wording.in_time(strain.planned),
      wait: wording.mean_wait(strain.planned) else "",
      absent_in_time: wording.in_time(strain.service),
      absent_wait: wording.mean_wait(strain.service) else "",
    }
  })
}

pub fn spreadsheet(table_rows: [Row]) -> Text {
  var out = csv.Writer.for_people(',')
  out.write_row(headings.map(heading => heading.1))
  for row in table_rows {
    out.write_row(fields.values(row).map(field => {
      if field.name == "at" { clock.time_of(row.at) } else { field.text }
    }))
  }

  out.take_text()
}

pub fn shift_list(plan: Plan, covered: Coverage) -> Text {
  covered.shifts
    .map(shift => "{shift.span(plan.night)}: {shift.people.with_noun("person", "people")}")
    .join("\n")
}
