import csv
import json
import test_tabs { css, open_tab }
import ./entries { enter, shown_in }
import ./pages { export_by, needs, open_file, open_short_night, saved_plan, saved_text }
import ./rules/samples
import ./rules/starters

with test_tabs

test "the shifts are copied as lines of text" {
  tab = open_short_night()
  export_by(tab, "Copy the shifts")
  expect tab.copied() == "22:30–23:30: 3 people\n23:00–00:00: 2 people\n23:00–01:00: 2 people"
}

test "the spreadsheet has the table's figures, and no wait where it's overloaded" {
  tab = open_short_night()
  enter(tab, :percent, "50")
  export_by(tab, "Download the table (CSV)")
  rows = csv.rows(tab.downloads()[0].text(), ',')
  expect rows.size == 7 and rows[0][3] == "Needed"
  expect rows[2] == ["22:30", "3", "20", "2", "2", "68%", "6.7 min", "Overloaded", ""]
}

test "a plan that's saved as a file opens in another browser" {
  tab = open_short_night()
  export_by(tab, "Save the plan as a file")
  other = open_tab("/", browser: "laptop")
  open_file(other, tab.downloads()[0].text())
  expect needs(other) == "0 3 7 4 2 1"
}

test "a file that isn't a sound plan changes nothing" {
  tab = open_short_night()
  saved = saved_text(tab)
  damaged = each("hello", saved.replace(":80", ":100"), saved.replace(`"closes":13`, `"closes":3`))
  open_file(tab, damaged)
  expect tab.is_visible("That file isn't a plan that was saved from this page.")
  expect needs(tab) == "0 3 7 4 2 1" and tab.is_disabled("Undo")
}

test "a plan's file can have 200,000 bytes, and no more" {
  var plan = starters.example()
  plan.target.percent = 95
  (size, percent) = each((200_000, "95"), (200_001, "80"))
  tab = open_tab("/")
  open_file(tab, json.encode(plan).pad_end(size))
  expect shown_in(tab, :percent) == percent
  expect tab.is_visible("That file isn't a plan that was saved from this page.") == (size > 200_000)
}

test "a file keeps its bookings, unless they overlap, and an older file opens with none" {
  tab = open_tab("/")
  text = json.encode(samples.booked_example())
  open_file(tab, text.replace(`"Flo","start":28,"end":40`, `"Ann","start":27,"end":30`))
  expect tab.is_visible("That file isn't a plan that was saved from this page.")
  expect tab.is_disabled("Undo")
  open_file(tab, text)
  expect saved_plan(tab) == samples.booked_example()
  export_by(tab, "Save the plan as a file")
  expect tab.downloads()[0].text() == text

  open_file(tab, text.cut_text(`,"bookings"`).0 + "}")
  tab.click("Replace")
  expect saved_plan(tab) == starters.example()
}

test "the example says that it's made up, until it's replaced" {
  tab = open_tab("/")
  expect tab.count(css(".tone-calls .mark")) == 18
  tab.click("Start your own night")
  expect tab.count(css(".mark")) == 0 and not tab.is_visible("Start your own night")
}
