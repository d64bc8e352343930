// Reads the whole page back on plans that nobody chose, and compares it with the textbook.
import test_tabs { BrowserTab, css }
import ./pages { open_with }
import ./rules/clock
import ./rules/erlang { Traffic }
import ./rules/plan { Plan }
import ./rules/readback
import ./rules/samples { drawn_plan }
import ./rules/textbook

with test_tabs

const plan_count = 12

// One shift's bar, in half hours from the start of the night.
data Bar { span: Text, start: Int, end: Int, people: Int }

fn traffic_in(plan: Plan, index: Int) -> Traffic { plan.traffic_at(plan.night.first() + index) }

// A narrow bar leaves out its end, so this reads each one's full label.
fn bars(tab: BrowserTab, plan: Plan) -> List<Bar> {
  List.filled_by(tab.count(css(".bar")), index => {
    label = tab.attribute(css(".lanes li:nth-child({index + 1}) .bar"), "aria-label") else ""
    (span, some(people)) = label.cut_text(", ") else panic("“{label}” isn't a shift")
    (from, some(to)) = span.cut_text("–") else panic("“{label}” isn't a shift")
    start = clock.read_time(from) else panic("“{from}” isn't a time")
    end = clock.read_time(to) else panic("“{to}” isn't a time")
    Bar {
      span,
      start: start - plan.night.first(),
      end: (if end == 0 { 48 } else { Int(end) }) - plan.night.first(),
      people: people.cut(' ').0.to_int() else panic("“{people}” isn't a number of people"),
    }
  })
}

// This counts the people in the bars, as she would when she fills the shifts.
fn on_duty(shown: [Bar], index: Int) -> Int {
  shown.filter(bar => bar.start <= index < bar.end).sum(bar => bar.people)
}

fn check_staircase(tab: BrowserTab, plan: Plan, shown: [Bar]) {
  needs =
    List.filled_by(plan.night.size(), index => textbook.need(traffic_in(plan, index), plan.target))
  expect tab.texts(css(".stair b")) == needs.map(need => "{need}")
  if plan.shift_rules.hours.all(hours => hours * 2 > plan.night.size()) {
    expect shown.is_empty() and tab.count(css(".tone-shift [role=alert]")) == 1
    return
  }

  expect shown.all(bar => plan.shift_rules.hours.any(hours => hours * 2 == bar.end - bar.start))
  for index, need in needs {
    expect on_duty(shown, index) >= max(need, plan.minimum_on_duty)
  }
}

fn check_table(tab: BrowserTab, plan: Plan, shown: [Bar]) {
  tab.click("Every half hour as a table")
  cells = tab.texts(css("tbody tr > *"))
  expect cells.size == plan.night.size() * 9
  for index in 0..plan.night.size() {
    (row, traffic, people) = (cells[index * 9..], traffic_in(plan, index), on_duty(shown, index))
    expect row[4] == "{people}"
    expect readback.is_service(row[5], row[6], traffic, people, plan.target)
    expect readback.is_service(row[7], row[8], traffic, people - 1, plan.target)
  }
}

fn check_absence(tab: BrowserTab, plan: Plan, shown: [Bar], absent: Bar?) {
  columns = tab.texts(css(".strain b, .strain .overloaded"))
  var misses = List<(Int, Int)>()
  expect columns.size == plan.night.size()
  for index, column in columns {
    is_theirs = absent.map(bar => bar.start <= index < bar.end) else true
    (traffic, left) =
      (traffic_in(plan, index), on_duty(shown, index) - if is_theirs { 1 } else { 0 })
    words = match column {
      "–" => "No calls"
      "Overloaded" => column
      else => "{column}%"
    }

    expect readback.is_share(words, traffic, left, plan.target)
    if textbook.is_enough(traffic, left, plan.target) { continue }
    badness = if left < textbook.fewest_to_keep_up(traffic) {
      -1 - traffic.calls
    } else {
      (textbook.share_in_time(traffic, left, plan.target.seconds) * 1e9).round().to_int_clamped()
    }

    misses.push((badness, plan.night.first() + index))
  }

  misses.sort()
  misses.truncate(4)
  expect tab.texts(css(".worst h3")) == List.filled_by(misses.size, rank => {
    "{rank + 1} {clock.span_of(misses[rank].1, misses[rank].1 + 1)}"
  })
}

test "the staircase, the shifts, an absence and the table agree with the textbook" {
  set_time_limit(120s)
  plan = drawn_plan(u32(each(0..plan_count)))
  tab = open_with(plan)
  shown = bars(tab, plan)
  check_staircase(tab, plan, shown)
  if shown.is_empty() { return }
  check_absence(tab, plan, shown, none)
  chosen = shown[shown.size / 2]
  tab.type("Who is absent", "One from {chosen.span}")
  check_absence(tab, plan, shown, chosen)
  check_table(tab, plan, shown)
}
