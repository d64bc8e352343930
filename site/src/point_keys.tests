// Which point the arrow keys and Delete act on.
import test_tabs { BrowserTab, css, open_tab }
import ./entries { type_in }
import ./pages { open_with, saved_plan }
import ./rules/clock { Night }
import ./rules/plan
import ./rules/starters

with test_tabs

const plot = css(".tone-calls .surface")

// The example with a point at 23:30, in a window where that's close to the one at 23:00.
fn open_crowded(width: Int) -> BrowserTab {
  var plan = starters.example()
  if width > 390 { plan.night = Night { opens: 0, closes: 24 } }
  plan.set_figure(:calls, 23, 160)
  tab = open_with(plan)
  tab.resize(width, 900)
  tab
}

fn times(tab: BrowserTab) -> Text {
  saved_plan(tab).calls.points.map(point => clock.time_of(point.at)).join(" ")
}

fn middle_of(tab: BrowserTab, at: Int) -> (F64, F64) {
  box = tab.bounding_box(plot)
  point = tab.bounding_box("Calls per hour at {clock.time_of(at)}")
  (point.x + point.width / 2.0 - box.x, point.y + point.height / 2.0 - box.y)
}

// A place near the top of the chart at 03:00, where there's no point.
fn bare_place(tab: BrowserTab) -> (F64, F64) {
  night = saved_plan(tab).night
  ((30.5 - F64(night.first())) / F64(night.size()) * tab.bounding_box(plot).width, 20.0)
}

// With no distance, this is a click.
fn pull_down(tab: BrowserTab, from: (F64, F64), distance: F64) {
  tab.point_at(plot, from.0, from.1)
  tab.pointer_down()
  tab.point_at(plot, from.0, from.1 + distance)
  tab.pointer_up()
}

test "Delete and Down act on the point that was clicked, dragged or added" {
  tab = open_crowded(each(1366, 390))
  pull_down(tab, middle_of(tab, 22), 0.0)
  tab.press("delete")
  expect times(tab) == "20:00 23:30 01:30 04:30 07:30"

  tab.click("Undo")
  pull_down(tab, middle_of(tab, 22), 30.0)
  var expected = saved_plan(tab)
  expected.set_figure(:calls, 22, expected.calls.tenths_at(22) - 5)
  tab.press("down")
  expect saved_plan(tab) == expected

  pull_down(tab, bare_place(tab), 20.0)
  expect times(tab) == "20:00 23:00 23:30 01:30 03:00 04:30 07:30"
  tab.press("delete")
  expect saved_plan(tab) == expected
}

// Up has to raise the point at this half hour and change nothing else. With none, no key may act.
fn check_keys_act_on(tab: BrowserTab, at: Int?) {
  var expected = saved_plan(tab)
  tab.press("up")
  if at is some(half_hour) {
    raised = saved_plan(tab).calls.tenths_at(half_hour)
    expect raised > expected.calls.tenths_at(half_hour)
    expected.set_figure(:calls, half_hour, raised)
  } else {
    tab.press("delete")
  }

  expect saved_plan(tab) == expected
}

type Gesture = click | drag | tap | finger_drag | click_after_typing

test "however she takes hold of a point among close ones, the keys act on it" {
  set_time_limit(120s)
  tab = open_crowded(each(1366, 390))
  gesture = each(Gesture.all)
  for at in [22, 23, 27, 22] {
    if gesture == :click_after_typing { type_in(tab, :minutes, "{at}") }
    (x, y) = middle_of(tab, at)
    match gesture {
      :click | :click_after_typing => pull_down(tab, (x, y), 0.0)
      :drag => pull_down(tab, (x, y), 6.0)
      :tap | :finger_drag => {
        tab.finger_down(plot, x, y)
        if gesture == :finger_drag { tab.finger_move(plot, x, y + 20.0) }
        tab.finger_up()
      }
    }

    check_keys_act_on(tab, at)
  }
}

type Upset =
  | moved_by_keys
  | move_undone
  | dragged_sideways
  | drag_abandoned
  | earlier_point_undone
  | earlier_point_removed_elsewhere
  | deleted
  | delete_undone
  | clicked_off_it
  | went_to_a_button

test "the keys stay with that point as the curve changes, and never pass to another" {
  set_time_limit(120s)
  tab = open_crowded(1366)
  tab.press_in("Calls per hour at 20:00", "delete")
  (x, y) = middle_of(tab, 27)
  pull_down(tab, (x, y), 0.0)
  var expected: Int? = 27
  upset = each(Upset.all)
  match upset {
    :moved_by_keys | :move_undone => {
      tab.press("left")
      if upset == :move_undone { tab.press("ctrl+z") } else { expected = 26 }
    }
    :dragged_sideways | :drag_abandoned => {
      tab.pointer_down()
      tab.point_at(plot, bare_place(tab).0, y)
      if upset == :drag_abandoned { tab.press("escape") } else { expected = 30 }
      tab.pointer_up()
    }
    :earlier_point_undone => tab.press("ctrl+z")
    :earlier_point_removed_elsewhere => open_tab("/").press_in("Calls per hour at 23:00", "delete")
    :deleted | :delete_undone => {
      tab.press("delete")
      if upset == :delete_undone { tab.press("ctrl+z") } else { expected = none }
    }
    :clicked_off_it => {
      pull_down(tab, (x, 5.0), 0.0)
      expected = none
    }
    :went_to_a_button => {
      tab.click("Undo")
      expected = none
    }
  }

  check_keys_act_on(tab, expected)
}

test "the keys stay with the last point when an undo takes away an earlier one" {
  tab = open_crowded(1366)
  pull_down(tab, bare_place(tab), 20.0)
  pull_down(tab, middle_of(tab, 39), 0.0)
  tab.press("ctrl+z")
  check_keys_act_on(tab, 39)
}

test "the keys act on the point whose click ends an entry that adds an earlier one" {
  tab = open_crowded(1366)
  tab.click("Earlier half hour")
  type_in(tab, :calls, "3")
  pull_down(tab, middle_of(tab, 27), 0.0)
  expect times(tab) == "20:00 22:30 23:00 23:30 01:30 04:30 07:30"
  check_keys_act_on(tab, 27)
}
