// Dragging a curve's point.
import test_tabs { css, open_tab }
import ./pages { call_points, figures, needs, open_short_night, open_with, saved_plan }
import ./pointer {
  calls_at, click_at, drag, finger_drag, minutes_chart, move_finger, place_in, point_at, pull,
  pull_peak_down, put_finger, tap_at,
}
import ./rules/plan { Plan }
import ./rules/samples
import ./rules/starters

with test_tabs

test "the need follows a drag, which is saved, and undone in one step" {
  tab = open_short_night()
  pull_peak_down(tab)
  expect call_points(tab) == "0 3 3 6 1.5 0.5" and needs(tab) == "0 3 3 4 2 1"
  expect tab.texts(css(".tone-calls .gridline")).last() == "15"
  tab.pointer_up()
  expect tab.texts(css(".tone-calls .gridline")).last() == "8"

  tab.click("Undo")
  expect needs(tab) == "0 3 7 4 2 1" and tab.is_disabled("Undo")
  tab.press("ctrl+shift+z")
  tab.reload()
  expect needs(tab) == "0 3 3 4 2 1"
}

test "a point that's pushed past the top stretches the axis" {
  tab = open_short_night()
  pull(tab, [calls_at(tab, 2, 12.0), calls_at(tab, 2, 21.0)])
  expect call_points(tab) == "0 3 21 6 1.5 0.5"
  expect tab.attribute(css(".tone-calls .drawing"), "viewBox") == "0 0 6 210"
}

test "Escape or Undo abandons a drag" {
  tab = open_short_night()
  pull_peak_down(tab)
  tab.press(each("escape", "ctrl+z"))
  point_at(tab, calls_at(tab, 2, 5.0))
  tab.pointer_up()
  expect call_points(tab) == "0 3 12 6 1.5 0.5" and tab.is_disabled("Undo")
}

test "leaving the window abandons a drag" {
  tab = open_short_night()
  pull_peak_down(tab)
  tab.hide()
  tab.show()
  expect call_points(tab) == "0 3 12 6 1.5 0.5"
}

test "a touch that's interrupted changes nothing" {
  tab = open_short_night()
  put_finger(tab, calls_at(tab, 2, 12.0))
  move_finger(tab, calls_at(tab, 2, 3.0))
  expect needs(tab) == "0 3 3 4 2 1"
  tab.cancel_touch()
  expect needs(tab) == "0 3 7 4 2 1" and tab.is_disabled("Undo")
}

test "a click on a chart leaves its curve alone, and a drag there adds a point" {
  tab = open_short_night()
  bare = place_in(tab, minutes_chart, 0.6, 0.5)
  click_at(tab, bare)
  expect tab.is_disabled("Undo")

  drag(tab, bare, place_in(tab, minutes_chart, 0.6, 0.8))
  expect tab.texts(css(".tone-minutes .handle")) == ["20", "5"]
  expect tab.is_visible("Typical call length at 23:30")
}

test "a finger taps a half hour, and drags the ring there to add a point" {
  tab = open_short_night()
  across = 4.5 / 6.0
  tap_at(tab, place_in(tab, minutes_chart, across, 0.9))
  ring = place_in(tab, minutes_chart, across, 0.2)
  finger_drag(tab, ring, place_in(tab, minutes_chart, across, 0.8))
  expect tab.attribute("Typical call length at 00:00", "aria-valuenow") == "5"
}

test "a tap that slides a little doesn't pull the curve down to the finger" {
  tab = open_short_night()
  low = calls_at(tab, 2, 3.0)
  finger_drag(tab, low, low.plus(down: 6.0))
  expect needs(tab) == "0 3 7 4 2 1"
}

// Chromium takes a touch for a tap until it has slid 15 pixels.
test "a touch that the browser takes for a tap changes nothing, on a point or off it" {
  set_time_limit(120s)
  tab = open_short_night()
  for calls_an_hour in [12.0, 3.0] {
    place = calls_at(tab, 2, calls_an_hour)
    for (across, down) in [(5.0, 0.0), (-14.0, 0.0), (0.0, 14.0), (0.0, -9.0), (10.0, -10.0)] {
      finger_drag(tab, place, place.plus(across: across, down: down))
      expect call_points(tab) == "0 3 12 6 1.5 0.5" and tab.is_disabled("Undo")
    }
  }
}

test "a finger that has begun a drag can still settle a point just beside where it was" {
  tab = open_short_night()
  peak = calls_at(tab, 2, 12.0)
  put_finger(tab, peak)
  move_finger(tab, peak.plus(down: 30.0))
  move_finger(tab, calls_at(tab, 2, 11.5))
  tab.finger_up()
  expect call_points(tab) == "0 3 11.5 6 1.5 0.5"
}

test "a change in another tab ends a drag here, and can't be undone from here" {
  tab = open_short_night()
  tab.press_in("Calls per hour at 22:30", "up")
  other = open_tab("/")
  pull_peak_down(tab)
  other.press_in("Calls per hour at 23:30", "up")
  tab.pointer_up()
  expect call_points(tab) == "0 3.5 12 6.5 1.5 0.5" and call_points(other) == call_points(tab)
  expect tab.is_disabled("Undo")
}

test "a curve stays under the pointer when its drag leaves no calls to answer" {
  tab = open_with(Plan {
    ..samples.short_night(),
    calls: starters.curve_through(:calls, [(24, 60)]),
  })

  tab.resize(each(390, 1000, 1280), 1000)
  plot = css(".tone-calls .plot")
  box = tab.bounding_box(plot)
  tab.hover("Calls per hour at 00:00")
  tab.pointer_down()
  tab.point_at(plot, box.width * 0.75, box.height + 5.0)
  expect figures(tab).size == 3 and tab.bounding_box(plot).y.is_near(box.y, 1.0)
  tab.pointer_up()
  expect saved_plan(tab).calls.tenths_at(24) == 0
  (panel, last) = (tab.bounding_box(css(".summary")), tab.bounding_box(css(".figures")))
  expect last.y + last.height < panel.y + panel.height
}
