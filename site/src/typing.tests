// A field takes effect when it's left, which a mouse and a finger do in different ways.
import test_tabs { BrowserTab, css, open_blank_tab, open_tab }
import ./entries { Field, enter, planned, shown_in, type_in }
import ./pages { open_short_night, save_in_another_tab, saved_plan }
import ./pointer { calls_at, drag_down, finger_drag, tap_at }
import ./rules/plan { Plan }
import ./rules/samples

with test_tabs

// A figure that the field takes, and that the short night doesn't have.
table new_figure(field: Field) -> Int {
  :calls   => 9
  :minutes => 10
  :percent => 95
  :seconds => 20
  :minimum => 3
}

table refusal(field: Field) -> Str {
  :calls   => "Choose from 0 to 300 calls per hour."
  :minutes => "Choose from 0.5 to 120 minutes per call."
  :percent => "Choose from 50 to 99 percent, as a whole number."
  :seconds => "Choose from 0 to 900 seconds, as a whole number."
  :minimum => "Choose from 0 to 99 people, as a whole number."
}

// This takes in Stet's own notices, as well as the page's.
fn notices(tab: BrowserTab) -> List<Text> {
  tab.texts(css(".toast, #notices > *")).map(text => text.replace(" ×", ""))
}

test "a refused entry is told what would do" {
  tab = open_tab("/")
  for (field, entry, value) in [
    (Field.percent, "100", "80"), (Field.seconds, "1.5", "60"), (Field.minimum, "abc", "1"),
    (Field.calls, "abc", "16"), (Field.minutes, "abc", "17.2"),
  ] {
    enter(tab, field, entry)
    expect notices(tab) == [refusal(field)]
    expect shown_in(tab, field) == value and tab.is_disabled("Undo")
    tab.click("Dismiss")
  }
}

// The lowest and the highest that a field takes, and some numbers that it doesn't.
table edges(field: Field) -> (Str, Str) {
  :calls   => ("0 300", "-0.1 300.1")
  :minutes => ("0.5 120", "0.4 120.1")
  :percent => ("50 99", "49 100 80.5")
  :seconds => ("0 900", "-1 901 0.5")
  :minimum => ("0 99", "-1 100 1.5")
}

test "every field takes just what its notice names, and refuses the rest with that one notice" {
  set_time_limit(120s)
  field = each(Field.all)
  tab = open_short_night()
  expect tab.count(css("input[inputmode]")) == Field.all.size
  (taken, refused) = edges(field)
  before = shown_in(tab, field)
  for entry in "{refused} abc  1,000 7% NaN 1e999 99999999999999999999".split(' ') {
    for key in ["enter", "tab"] {
      type_in(tab, field, entry)
      tab.press(key)
      expect shown_in(tab, field) == before
      tab.focus("Export")
      expect notices(tab) == [refusal(field)] and tab.is_disabled("Undo")
      tab.click("Dismiss")
    }
  }

  for entry in taken.words() {
    enter(tab, field, entry)
    expect shown_in(tab, field) == entry and notices(tab).is_empty()
  }

  for _ in 0..2 {
    if tab.is_enabled("Undo") { tab.click("Undo") }
  }

  expect shown_in(tab, field) == before and saved_plan(tab) == samples.short_night()
}

test "a number can be written as it is in the browser's language" {
  tab = open_blank_tab()
  tab.set_language("de")
  tab.visit("/")
  enter(tab, :calls, "7,5")
  enter(tab, :seconds, " ٢٠ ")
  expect saved_plan(tab).traffic_at(22).calls == 75 and saved_plan(tab).target.seconds == 20

  // There this could be one or a thousand.
  for field in [Field.calls, Field.seconds] {
    enter(tab, field, "1.000")
    expect notices(tab) == [refusal(field)]
    tab.click("Dismiss")
  }
}

test "an entry that's under way outlasts another tab's change to its field, but not a reload" {
  tab = open_short_night()
  type_in(tab, :minimum, "3")
  save_in_another_tab(tab, Plan { ..samples.short_night(), minimum_on_duty: 5 })
  tab.press("enter")
  expect saved_plan(tab).minimum_on_duty == 3
  type_in(tab, :minimum, "4")
  tab.reload()
  expect shown_in(tab, :minimum) == "{saved_plan(tab).minimum_on_duty}"
}

type Gesture = mouse_drag | finger_tap | finger_drag

test "whatever is typed is planned with, once she goes on to a curve" {
  set_time_limit(120s)
  (field, gesture) = (each(Field.all), each(Gesture.all))
  tab = open_short_night()
  type_in(tab, field, "{new_figure(field)}")

  // This is the point at 23:30, and the figures were typed for 23:00.
  point = calls_at(tab, 3, 6.0)
  match gesture {
    :mouse_drag => drag_down(tab, point, 30.0)
    :finger_tap => tap_at(tab, point)
    :finger_drag => finger_drag(tab, point, point.plus(down: 30.0))
  }

  expect planned(saved_plan(tab), field) == new_figure(field)
}
