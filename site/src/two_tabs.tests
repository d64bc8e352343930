// What's saved in one tab mustn't be erased from another.
import json
import test_tabs { BrowserTab, css, open_tab }
import ./entries { enter, shown_in }
import ./pages {
  needs, open_short_night, open_with, save_in_another_tab, saved_text, start_over, type_counts,
}
import ./rules/clock { Night }
import ./rules/counts
import ./rules/plan { Plan }
import ./rules/samples

with test_tabs

test "a tab that slept through another's change doesn't put its old plan back" {
  tab = open_short_night()
  save_in_another_tab(tab, Plan { ..samples.short_night(), minimum_on_duty: 5 }, is_heard: false)
  tab.click("3-hour shifts")
  tab.reload()
  expect shown_in(tab, :minimum) == "5"
}

type Step =
  | setting
  | no_changeovers
  | opening_hours
  | figure
  | arrow_key
  | drag
  | counts
  | start_over
  | undo
  | redo

fn take_step(tab: BrowserTab, step: Step) {
  match step {
    :setting => tab.click("3-hour shifts")
    :no_changeovers => tab.click("No changeovers between")
    :opening_hours => tab.type("The line opens at", "00:00")
    :figure => enter(tab, :calls, "9")
    :arrow_key => tab.press_in("Calls per hour at 23:00", "up")
    :drag => tab.drag("Calls per hour at 23:00", "Calls per hour at 23:30")
    :counts => {
      type_counts(tab, "22:00, 6")
      tab.click("Use these counts")
    }
    :start_over => start_over(tab, "With a blank night")
    :undo => tab.click("Undo")
    :redo => tab.click("Redo")
  }
}

test "whatever is done in a tab that slept, it keeps the newer plan, shows it and says so" {
  set_time_limit(120s)
  tab = open_short_night()

  // This leaves a step to undo, and one to redo.
  for control in ["4-hour shifts", "5-hour shifts", "Undo"] { tab.click(control) }

  var newer = Plan { ..samples.short_night(), counts: counts.read("22:00, 4").0 }
  newer.night = Night { opens: 10, closes: 11 }
  newer.set_figure(:calls, 20, 120)
  save_in_another_tab(tab, newer, is_heard: false)
  take_step(tab, each(Step.all))
  expect saved_text(tab) == json.encode(newer)
  expect needs(tab) == "7 3" and tab.is_disabled("Undo") and tab.is_disabled("Redo")
  expect tab.texts(css(".toast"))
    == ["Another tab had changed the plan. This one has caught up, so please try that again. ×"]
}

test "a counts dialog that was left open doesn't erase the counts from another tab" {
  (tab, other) = (open_short_night(), open_tab("/"))
  type_counts(tab, "22:00, 6")
  type_counts(other, "23:00, 9")
  other.click("Use these counts")
  tab.click("Use these counts")
  other.click("Edit counts")
  expect other.value("Counts") == "22:00-23:00, 6\n23:00-00:00, 9"
}

fn with_counts(text: Str) -> Plan {
  Plan { ..samples.short_night(), counts: counts.read(text).0 }
}

// Here she corrects 22:00 and adds 23:00. Two nights may well have the same count.
test "a count that's entered in either tab is kept, and one that she corrects stays corrected" {
  set_time_limit(120s)
  tab = open_with(with_counts("22:00, 6"))
  tab.click("Edit counts")
  tab.type("Counts", "22:00, 7\n23:00, 9")
  (theirs, entered) = each(
    ("22:00, 6\n00:00, 2", "00:00, 2"),
    ("22:00, 6\n22:00, 6\n23:00, 9", "22:00, 6\n23:00, 9"),
    ("22:00, 5", "22:00, 5"),
    ("", ""),
  )

  is_heard = each(true, false)
  save_in_another_tab(tab, with_counts(theirs), is_heard: is_heard)
  if not is_heard { tab.click("Use these counts") }
  expect tab.has_text(css(".feedback"), "another tab") == (entered != "")
  tab.click("Use these counts")
  expect saved_text(tab) == json.encode(with_counts("22:00, 7\n23:00, 9\n{entered}"))
}
