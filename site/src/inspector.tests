import test_tabs { BrowserTab, css, open_tab }
import ./entries { Field, enter, shown_in, type_in }
import ./pages { call_points, needs, open_short_night, open_with, panel_title, saved_plan }
import ./pointer { minutes_chart, place_in, point_at, tap_at }
import ./rules/plan { Plan }
import ./rules/samples
import ./rules/starters

with test_tabs

const staircase = css(".tone-need .plot")

fn point_at_column(tab: BrowserTab, column: Int) {
  point_at(tab, place_in(tab, staircase, (F64(column) + 0.5) / 6.0, 0.0).plus(down: 20.0))
}

// The shares and the waits here were worked out separately, with 60-digit decimals.
test "the busiest half hour shows why one fewer wouldn't do" {
  tab = open_short_night()
  expect panel_title(tab) == "23:00–23:30"
  expect shown_in(tab, :calls) == "12" and shown_in(tab, :minutes) == "20"
  expect tab.has_text(css(".reason"), "nonstop work for 4.0 people")
  expect tab.texts(css(".ladder li")) == [
    "4 Overloaded The queue grows without end",
    "5 47% Average wait 11 min",
    "6 74% Average wait 2.8 min",
    "7 88% needed on duty Average wait 54 s",
    "8 95% Average wait 18 s",
  ]
  expect tab.texts(css(".ladder .is-met .count")) == ["7", "8"]
  meter = tab.attribute(css(".is-need .meter"), "style") else ""
  expect meter.contains("--share: 88%") and meter.contains("--target: 80%")
}

test "the arrows step through the night, to a spare person and to no calls" {
  tab = open_short_night()
  for _ in 0..3 { tab.click("Later half hour") }

  expect tab.is_disabled("Later half hour")
  expect tab.texts(css(".ladder li")) == [
    "0 Overloaded The queue grows without end",
    "1 84% needed Average wait 4.0 min",
    "2 98% on duty Average wait 8 s",
  ]
  for _ in 0..5 { tab.click("Earlier half hour") }

  expect tab.is_visible("No calls are expected, so nobody is needed.")
  expect tab.is_disabled("Earlier half hour") and tab.count(css(".ladder li")) == 0
}

test "pointing previews a half hour, and a click keeps it" {
  tab = open_short_night()
  point_at_column(tab, 1)
  tab.pointer_down()
  tab.pointer_up()
  point_at_column(tab, 4)
  expect panel_title(tab) == "00:00–00:30"
  column = tab.bounding_box(css(".stair:nth-child(5)"))
  expect tab.bounding_boxes(css(".spotlight")).all(light => light.x.is_near(column.x, 1.0))
  tab.hover(css("h1"))
  expect panel_title(tab) == "22:30–23:00"
}

test "a figure that's being typed goes to its own half hour, wherever the pointer strays" {
  tab = open_short_night()
  type_in(tab, :calls, "1.5")
  point_at_column(tab, 4)
  tab.press("enter")
  expect needs(tab) == "0 3 2 4 2 1" and panel_title(tab) == "23:00–23:30"
}

test "typing a figure adds a point, which can be removed" {
  tab = open_short_night()
  enter(tab, :minutes, "10")
  expect tab.texts(css(".tone-minutes .handle")) == ["20", "10"]
  tab.click("Remove this point from minutes per call")
  expect tab.texts(css(".tone-minutes .handle")) == ["20"]
}

test "entering the figure that's there adds no point, however it's spelled" {
  tab = open_tab("/")
  tab.click("Earlier half hour")
  expect panel_title(tab) == "22:30–23:00" and shown_in(tab, :calls) == "15.3"
  enter(tab, :calls, "15.30")
  expect call_points(tab) == "7 16 8.5 2.5 0.5" and tab.is_disabled("Undo")
}

test "the panel stays on the peak's half hour when its point is removed" {
  tab = open_tab("/")
  tab.click("Remove this point from calls per hour")
  expect panel_title(tab) == "23:00–23:30" and shown_in(tab, :calls) == "7.9"
  expect tab.texts(css(".is-need .count")) == ["5"]
  enter(tab, :calls, "12")
  expect tab.texts(css(".is-need .count")) == ["6"]
  expect [22, 26].map(at => saved_plan(tab).traffic_at(at).calls) == [120, 94]
}

// This counts the controls beside each figure, so that one which is added later isn't left untried.
test "after any change in the panel, it stays until she points at or chooses another half hour" {
  set_time_limit(120s)

  // Either curve's point at 23:00 makes that the peak, which is at 00:00 without it.
  tab = open_with(Plan {
    ..samples.short_night(),
    calls: starters.curve_through(:calls, [(21, 10), (22, 120), (23, 10), (24, 100)]),
    minutes: starters.curve_through(:minutes, [(21, 10), (22, 200), (23, 10), (24, 150)]),
  })

  field = each(Field.calls, Field.minutes)
  row = ".inspector .tone-{field.name}"
  expect tab.count(css("{row} :is(input, button, select)")) == 2
  is_pointing = each(false, true)
  if is_pointing { point_at_column(tab, 3) }
  shown = panel_title(tab)
  if each(true, false) {
    tab.press_in(css("{row} button"), "enter")
  } else {
    enter(tab, field, "0.5")
  }

  tab.hover(css("h1"))
  expect tab.is_enabled("Undo") and panel_title(tab) == shown
  for control in ["Undo", "Redo", "3-hour shifts"] {
    tab.click(control)
    expect panel_title(tab) == shown
  }

  point_at_column(tab, 0)
  expect panel_title(tab) == "22:00–22:30"
  tab.click("Later half hour")
  expect panel_title(tab) == if is_pointing { "00:00–00:30" } else { "23:30–00:00" }
}

test "figures that are typed are planned with to a tenth, and are kept" {
  tab = open_short_night()
  enter(tab, :calls, "199.96")
  enter(tab, :minutes, "3.04")
  enter(tab, :seconds, "20")
  tab.reload()
  tab.click("Every half hour as a table")

  // This is the well-known example in erlang.tests.
  expect tab.texts(css("tbody tr"))[2].starts_with("23:00–23:30 200 3 14 14 88% 8 s")
}

test "a figure that's out of range is refused" {
  tab = open_short_night()
  enter(tab, :minutes, each("0", "121", "-3"))
  expect tab.is_visible("Choose from 0.5 to 120 minutes per call.")
  expect shown_in(tab, :minutes) == "20" and tab.is_disabled("Undo")
}

test "the chosen half hour stays inside a night that's shortened" {
  tab = open_short_night()
  for _ in 0..3 { tab.click("Later half hour") }

  tab.type("The line closes at", "23:00")
  expect panel_title(tab) == "22:30–23:00"
}

test "a figure that's typed is kept when a finger taps another half hour on a curve" {
  tab = open_short_night()
  type_in(tab, :calls, "1.5")
  tap_at(tab, place_in(tab, minutes_chart, 4.5 / 6.0, 0.9))
  expect needs(tab) == "0 3 2 4 2 1" and panel_title(tab) == "00:00–00:30"
}
