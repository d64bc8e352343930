// Ctrl+Z in the fields and the dialogs. The browser has one undo history for all of a page's
// fields, which the simulated one doesn't, so these tests measure something to be run in Chromium.
import random
import test_tabs { BrowserTab, css, open_tab }
import ./entries { Field, enter, planned, shown_in, type_in }
import ./pages { open_short_night, panel_title, saved_plan }
import ./rules/starters

with test_tabs

fn in_chromium(tab: BrowserTab) -> BrowserTab {
  _ = tab.bounding_box(css("h1"))
  tab
}

// The target, once it's known that the fields show the one that's saved.
fn target(tab: BrowserTab) -> Text {
  saved = saved_plan(tab).target
  expect (shown_in(tab, :percent), shown_in(tab, :seconds))
    == ("{saved.percent}", "{saved.seconds}")
  "{saved.percent}% in {saved.seconds}"
}

// The need at the peak, the shifts to fill and the hours on duty.
fn outcome(tab: BrowserTab) -> Text { tab.texts(css(".figures b"))[..3].join(" ") }

test "Ctrl+Z in a dialog leaves the percent alone, and Undo then shows the old one" {
  tab = in_chromium(open_tab("/"))
  enter(tab, :percent, "95")
  tab.click(each("Add a booking", "Add counts"))
  tab.press("ctrl+z")
  tab.click("Cancel")
  expect target(tab) == "95% in 60" and outcome(tab) == "9 11 70"
  tab.click("Undo")
  expect target(tab) == "80% in 60" and outcome(tab) == "8 9 54"
}

test "Ctrl+Z in the question over the counts leaves their undo steps alone" {
  tab = in_chromium(open_tab("/"))
  tab.click("Add counts")
  tab.type("Counts", "7")
  for key in ["escape", "ctrl+z"] { tab.press(key) }

  tab.click("Keep editing")
  expect tab.value("Counts") == "7"
  tab.press_in("Counts", "ctrl+z")
  expect tab.value("Counts") == ""
}

test "in a number field, Ctrl+Z drops an entry or else undoes, and Ctrl+Shift+Z redoes" {
  tab = in_chromium(open_tab("/"))
  modifier = each("ctrl", "meta")
  enter(tab, :percent, "95")
  enter(tab, :seconds, "20")
  tab.press("{modifier}+z")
  expect target(tab) == "95% in 60"
  tab.press("{modifier}+z")
  expect target(tab) == "80% in 60"
  tab.press("{modifier}+shift+z")
  expect target(tab) == "95% in 60" and tab.is_focused(Field.seconds.label)

  type_in(tab, :seconds, "30")
  tab.press("{modifier}+z")
  expect target(tab) == "95% in 60"
  tab.click(css("h1"))
  expect target(tab) == "95% in 60" and tab.is_enabled("Redo")
  tab.reload()
  expect target(tab) == "95% in 60"
}

test "after a dropped entry and an undo, leaving changes nothing, and the undone figure can be typed" {
  tab = in_chromium(open_tab("/"))
  field = Field.minutes
  enter(tab, field, "10")
  type_in(tab, field, "12")
  for _ in 0..2 { tab.press("ctrl+z") }

  is_typed_again = each(false, true)
  if is_typed_again { type_in(tab, field, "10") }
  tab.press(each("enter", "tab"))
  expect shown_in(tab, field) == if is_typed_again { "10" } else { "17.2" }
  expect (saved_plan(tab) == starters.example()) == not is_typed_again
}

test "the panel follows the pointer again when an undo takes away the field that she's in" {
  tab = open_short_night()
  tab.type("The line closes at", "02:00")
  for _ in 0..5 { tab.click("Later half hour") }

  tab.press_in(Field.calls.label, "ctrl+z")
  expect panel_title(tab) == "00:30–01:00"
  tab.point_at(css(".tone-need .plot"), 5.0, 20.0)
  expect panel_title(tab) == "22:00–22:30"
}

// The figures that she has had, with one for each Field, and what she's typing.
data Model { had: List<List<Int>>, now: Int = 0, entry: (Field, Int?)? = none }

fn Model.end_entry(edit self) {
  (field, some(number)) = @entry.take() else return
  var next = @had[@now]
  next[Int(field)] = number
  if next == @had[@now] { return }
  @had.truncate(@now + 1)
  @had.push(next)
  @now += 1
}

type Step = enter | enter_the_same | type | type_nonsense | undo | redo | ctrl_y | leave | dialog

// `number` is one that no field has had.
fn take_step(tab: BrowserTab, edit model: Model, step: Step, field: Field, number: Int) {
  if step is :enter | :enter_the_same | :type | :type_nonsense | :leave | :dialog {
    tab.click(css("h1"))
    model.end_entry()
  }

  match step {
    :enter | :type => {
      type_in(tab, field, "{number}")
      model.entry = (field, number)
      if step == :enter {
        tab.press("enter")
        model.end_entry()
      }
    }
    :enter_the_same => enter(tab, field, shown_in(tab, field))
    :type_nonsense => {
      type_in(tab, field, "x")
      model.entry = (field, none)
    }
    :undo => {
      tab.press("ctrl+z")
      if model.entry.take() is none and model.now > 0 { model.now -= 1 }
    }
    :redo => {
      tab.press("ctrl+shift+z")
      if model.entry is none and model.now + 1 < model.had.size { model.now += 1 }
    }
    :ctrl_y => tab.press("ctrl+y")
    :leave => {}
    :dialog => {
      (button, text_field) = [("Add a booking", "Name"), ("Add counts", "Counts")][number % 2]
      tab.click(button)
      tab.type(text_field, "A")
      for _ in 0..3 { tab.press("ctrl+z") }

      expect tab.value(text_field) == ""
      tab.press_in("Cancel", "ctrl+z")
      tab.click("Cancel")
    }
  }
}

test "whatever she types, undoes and redoes, the plan is one that she had, and the fields show it" {
  set_time_limit(120s)
  var rng = random.new(each(0..6))
  tab = in_chromium(open_short_night())
  var model = Model { had: [Field.all.map(field => planned(saved_plan(tab), field))] }
  steps = Step.all[..] + [Step.enter, :undo, :undo, :redo]
  for number in 51..=79 {
    if number == 60 { continue }
    (step, field) = (steps[rng.below(steps.size)], Field.all[rng.below(Field.all.size)])
    take_step(tab, edit model, step, field, number)
    plan = saved_plan(tab)
    expect Field.all.map(it => planned(plan, it)) == model.had[model.now]
    for other in Field.all {
      expect model.entry?.0 == other or shown_in(tab, other) == "{planned(plan, other)}"
    }
  }
}
