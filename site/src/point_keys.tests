// What the arrow keys and Delete do to a curve, and which point they act on.
import test_tabs { BrowserTab, css, open_tab }
import ./entries { type_in }
import ./pages { call_points, open_short_night, open_with, panel_title, saved_plan }
import ./pointer {
  Place, calls_chart, click_at, drag_down, finger_drag, middle_of, place_in, pull, pull_peak_down,
  tap_at,
}
import ./rules/clock { Night }
import ./rules/starters

with test_tabs

// The example with a point at 23:30, in a window where that's close to the one at 23:00.
fn open_crowded(width: Int) -> BrowserTab {
  var plan = starters.example()
  if width > 390 { plan.night = Night { opens: 0, closes: 24 } }
  plan.set_figure(:calls, 23, 160)
  tab = open_with(plan)
  tab.resize(width, 900)
  tab
}

fn times(tab: BrowserTab) -> Text {
  saved_plan(tab).calls.points.map(point => clock.time_of(point.at)).join(" ")
}

fn calls_point(tab: BrowserTab, at: Int) -> Place {
  middle_of(tab, "Calls per hour at {clock.time_of(at)}", frame: calls_chart)
}

// A place near the top of the chart at 03:00, where there's no point.
fn bare_place(tab: BrowserTab) -> Place {
  night = saved_plan(tab).night
  across = (30.5 - F64(night.first())) / F64(night.size())
  place_in(tab, calls_chart, across, 0.0).plus(down: 20.0)
}

test "Delete and Down act on the point that was clicked, dragged or added" {
  tab = open_crowded(each(1366, 390))
  click_at(tab, calls_point(tab, 22))
  tab.press("delete")
  expect times(tab) == "20:00 23:30 01:30 04:30 07:30"

  tab.click("Undo")
  drag_down(tab, calls_point(tab, 22), 30.0)
  var expected = saved_plan(tab)
  expected.set_figure(:calls, 22, expected.calls.tenths_at(22) - 5)
  tab.press("down")
  expect saved_plan(tab) == expected

  drag_down(tab, bare_place(tab), 20.0)
  expect times(tab) == "20:00 23:00 23:30 01:30 03:00 04:30 07:30"
  tab.press("delete")
  expect saved_plan(tab) == expected
}

// Up has to raise the point at this half hour and change nothing else. With none, no key may act.
fn check_keys_act_on(tab: BrowserTab, at: Int?) {
  var expected = saved_plan(tab)
  tab.press("up")
  if at is some(half_hour) {
    raised = saved_plan(tab).calls.tenths_at(half_hour)
    expect raised > expected.calls.tenths_at(half_hour)
    expected.set_figure(:calls, half_hour, raised)
  } else {
    tab.press("delete")
  }

  expect saved_plan(tab) == expected
}

type Gesture = click | drag | tap | finger_drag | click_after_typing

test "however she takes hold of a point among close ones, the keys act on it" {
  set_time_limit(120s)
  tab = open_crowded(each(1366, 390))
  gesture = each(Gesture.all)
  for at in [22, 23, 27, 22] {
    if gesture == :click_after_typing { type_in(tab, :minutes, "{at}") }
    point = calls_point(tab, at)
    match gesture {
      :click | :click_after_typing => click_at(tab, point)
      :drag => drag_down(tab, point, 6.0)
      :tap => tap_at(tab, point)
      :finger_drag => finger_drag(tab, point, point.plus(down: 20.0))
    }

    check_keys_act_on(tab, at)
  }
}

type Upset =
  | moved_by_keys
  | move_undone
  | dragged_sideways
  | drag_abandoned
  | earlier_point_undone
  | earlier_point_removed_elsewhere
  | deleted
  | delete_undone
  | clicked_off_it
  | went_to_a_button

test "the keys stay with that point as the curve changes, and never pass to another" {
  set_time_limit(120s)
  tab = open_crowded(1366)
  tab.press_in("Calls per hour at 20:00", "delete")
  point = calls_point(tab, 27)
  click_at(tab, point)
  var expected: Int? = 27
  upset = each(Upset.all)
  match upset {
    :moved_by_keys | :move_undone => {
      tab.press("left")
      if upset == :move_undone { tab.press("ctrl+z") } else { expected = 26 }
    }
    :dragged_sideways | :drag_abandoned => {
      pull(tab, [point, Place { ..point, x: bare_place(tab).x }])
      if upset == :drag_abandoned { tab.press("escape") } else { expected = 30 }
      tab.pointer_up()
    }
    :earlier_point_undone => tab.press("ctrl+z")
    :earlier_point_removed_elsewhere => open_tab("/").press_in("Calls per hour at 23:00", "delete")
    :deleted | :delete_undone => {
      tab.press("delete")
      if upset == :delete_undone { tab.press("ctrl+z") } else { expected = none }
    }
    :clicked_off_it => {
      click_at(tab, Place { ..point, y: 5.0 })
      expected = none
    }
    :went_to_a_button => {
      tab.click("Undo")
      expected = none
    }
  }

  check_keys_act_on(tab, expected)
}

test "the keys stay with the last point when an undo takes away an earlier one" {
  tab = open_crowded(1366)
  drag_down(tab, bare_place(tab), 20.0)
  click_at(tab, calls_point(tab, 39))
  tab.press("ctrl+z")
  check_keys_act_on(tab, 39)
}

test "the keys act on the point whose click ends an entry that adds an earlier one" {
  tab = open_crowded(1366)
  tab.click("Earlier half hour")
  type_in(tab, :calls, "3")
  click_at(tab, calls_point(tab, 27))
  expect times(tab) == "20:00 22:30 23:00 23:30 01:30 04:30 07:30"
  check_keys_act_on(tab, 27)
}

test "the keys move and remove a point" {
  tab = open_short_night()
  tab.press_in("Calls per hour at 23:00", "down")
  expect call_points(tab) == "0 3 11.5 6 1.5 0.5"
  tab.press("up")
  tab.press("up")
  expect call_points(tab) == "0 3 12.5 6 1.5 0.5"
  tab.press_in("Calls per hour at 23:30", "delete")
  tab.press_in("Calls per hour at 23:00", "right")
  tab.press("right")
  expect call_points(tab) == "0 3 12.5 1.5 0.5" and tab.is_focused("Calls per hour at 23:30")
  expect panel_title(tab) == "23:30–00:00"

  tab.press_in("Typical call length at 22:00", "left")
  tab.press("delete")
  expect tab.is_visible("Typical call length at 22:00")
}

test "keys do nothing to a point while a drag is under way" {
  tab = open_short_night()
  pull_peak_down(tab)
  tab.press("delete")
  tab.pointer_up()
  expect call_points(tab) == "0 3 3 6 1.5 0.5"
}

test "Page Up and Page Down move a point ten notches, and Backspace removes it" {
  tab = open_tab("/")
  click_at(tab, calls_point(tab, 22))
  for (key, calls, need) in [
    ("pageup", "21", "9"), ("pagedown", "16", "8"), ("pagedown", "11", "6"),
  ] {
    tab.press(key)
    expect call_points(tab) == "7 {calls} 8.5 2.5 0.5" and tab.texts(css(".stair b"))[6] == need
  }

  tab.press("backspace")
  expect call_points(tab) == "7 8.5 2.5 0.5" and tab.texts(css(".stair b"))[6] == "5"
  for _ in 0..4 { tab.click("Undo") }

  expect saved_plan(tab) == starters.example() and tab.is_disabled("Undo")
}
