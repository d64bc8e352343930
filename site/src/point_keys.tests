// Which point the arrow keys and Delete act on.
import test_tabs { BrowserTab, css }
import ./pages { open_with, saved_plan }
import ./rules/clock { Night }
import ./rules/plan { Plan }
import ./rules/starters

with test_tabs

const plot = css(".tone-calls .surface")

// The example with a point at 23:30, in a window where that's close to the one at 23:00.
fn open_crowded(width: Int) -> BrowserTab {
  var plan = starters.example()
  if width > 390 { plan.night = Night { opens: 0, closes: 24 } }
  plan.set_figure(:calls, 23, 160)
  tab = open_with(plan)
  tab.resize(width, 900)
  tab
}

fn times(tab: BrowserTab) -> Text {
  saved_plan(tab).calls.points.map(point => clock.time_of(point.at)).join(" ")
}

fn middle_of(tab: BrowserTab, at: Int) -> (F64, F64) {
  box = tab.bounding_box(plot)
  point = tab.bounding_box("Calls per hour at {clock.time_of(at)}")
  (point.x + point.width / 2.0 - box.x, point.y + point.height / 2.0 - box.y)
}

// A place near the top of the chart at 03:00, where there's no point.
fn bare_place(tab: BrowserTab) -> (F64, F64) {
  night = saved_plan(tab).night
  ((30.5 - F64(night.first())) / F64(night.size()) * tab.bounding_box(plot).width, 20.0)
}

// With no distance, this is a click.
fn pull_down(tab: BrowserTab, from: (F64, F64), distance: F64) {
  tab.point_at(plot, from.0, from.1)
  tab.pointer_down()
  tab.point_at(plot, from.0, from.1 + distance)
  tab.pointer_up()
}

test "Delete and Down act on the point that was clicked, dragged or added" {
  tab = open_crowded(each(1366, 390))
  pull_down(tab, middle_of(tab, 22), 0.0)
  tab.press("delete")
  expect times(tab) == "20:00 23:30 01:30 04:30 07:30"

  tab.click("Undo")
  pull_down(tab, middle_of(tab, 22), 30.0)
  var expected = saved_plan(tab)
  expected.set_figure(:calls, 22, expected.calls.tenths_at(22) - 5)
  tab.press("down")
  expect saved_plan(tab) == expected

  pull_down(tab, bare_place(tab), 20.0)
  expect times(tab) == "20:00 23:00 23:30 01:30 03:00 04:30 07:30"
  tab.press("delete")
  expect saved_plan(tab) == expected
}
