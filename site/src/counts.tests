import json
import test_tabs { BrowserTab, css, open_tab }
import ./pages { call_points, needs, open_file, open_short_night, saved_plan, type_counts }
import ./pointer { calls_chart }
import ./rules/counts { Count }
import ./rules/plan { Plan }
import ./rules/starters

with test_tabs

const too_long = "A count can last twelve hours at most. Midnight is 00:00 or 12am."

fn add_from_file(tab: BrowserTab, text: Str) {
  tab.add_file("log.csv", "text/csv", text.bytes)
  tab.type(css("dialog input[type=file]"), "log.csv")
}

test "counts are drawn at their time and their rate, and don't change the need" {
  tab = open_short_night()
  type_counts(tab, "22:00, 6\n00:00-00:30, 9, 15\n10:00, 4")
  expect tab.has_text(css(".feedback"), "3 counts, with 1 outside your opening hours.")
  tab.click("Use these counts")
  expect needs(tab) == "0 3 7 4 2 1"
  expect tab.count(css(".tone-calls .mark")) == 2 and tab.count(css(".tone-minutes .mark")) == 1

  // Nine calls in a half hour are 18 an hour, which stretches the axis to 25.
  plot = tab.bounding_box(calls_chart)
  mark = tab.bounding_boxes(css(".tone-calls .mark"))[1]
  expect (mark.x + 3.0).is_near(plot.x + plot.width * 4.5 / 6.0, 1.0)
  expect (mark.y + 3.0).is_near(plot.y + plot.height * (1.0 - 18.0 / 25.0), 1.0)

  gaps = tab.bounding_boxes(css(".tone-calls .gap"))
  expect gaps.map(gap => ((gap.x - plot.x) / plot.width * 6.0).round()) == [2.0, 5.0]
  expect gaps.map(gap => (gap.width / plot.width * 6.0).round()) == [2.0, 1.0]
}

test "counts with a mistake can't be used until it's mended" {
  tab = open_short_night()
  type_counts(tab, "22:00, 6\n23:00, lots")
  expect tab.is_visible("Line 2: “lots” isn't a whole number of calls.")
  expect tab.is_disabled("Use these counts")
  tab.type("Counts", "11pm, 9")
  tab.click("Use these counts")
  tab.reload()
  tab.click("Edit counts")
  expect tab.value("Counts") == "23:00-00:00, 9"
}

test "only the first three mistakes are listed" {
  tab = open_tab("/")
  tab.click("Add counts")
  for (first, listed) in [("20:15, 3", [1, 2, 3]), ("20:00, 3", [2, 3, 4])] {
    tab.type("Counts", "{first}\n21:00, lots\n22:00, 301\n23:00, 3, 900\n00:00")
    expect tab.texts(css(".feedback p")).map(text => Text(text.cut(':').0))
      == listed.map(line => "Line {line}")
    expect tab.is_disabled("Use these counts")
  }
}

test "a slip at midnight is refused, and isn't taken for a count of thirteen hours" {
  tab = open_tab("/")
  type_counts(tab, "11pm-12pm, 18\n23:00-12:00, 9\n19:30-08:00, 84")
  expect tab.texts(css(".feedback p")) == [1, 2, 3].map(line => "Line {line}: {too_long}")
  expect tab.is_disabled("Use these counts")
  tab.type("Counts", "10pm-11, 6")
  expect tab.texts(css(".feedback p")) == ["Line 1: Give am or pm for both times."]
  tab.type("Counts", "20:00-08:00, 84\n11pm-12am, 18\n23:00-24:00, 18")
  tab.click("Use these counts")
  expect tab.count(css(".tone-calls .mark")) == 3
}

test "a plan with a longer count still opens, and the dialog marks that line" {
  tab = open_tab("/")
  plan = Plan { ..starters.example(), counts: [Count { start: 14, size: 26, calls: 84 }] }
  open_file(tab, json.encode(plan))
  expect tab.count(css("dialog")) == 0 and tab.count(css(".tone-calls .mark")) == 1
  tab.click("Edit counts")
  expect tab.value("Counts") == "19:00-08:00, 84" and tab.is_visible("Line 1: {too_long}")
  tab.click("Cancel")
  tab.reload()
  expect saved_plan(tab) == plan and tab.count(css(".tone-calls .mark")) == 1
}

test "Cancel drops what was typed" {
  tab = open_short_night()
  type_counts(tab, "22:00, 6")
  tab.click("Cancel")
  expect tab.is_disabled("Undo")
  tab.click("Add counts")
  expect tab.value("Counts") == ""
}

test "a file's counts join those that are there, and a picture is refused" {
  tab = open_short_night()
  type_counts(tab, "22:00, 6")
  tab.add_file("log.csv", "text/csv", "\u{FEFF}23:00,11,20\r\n00:00,2,\r\n".bytes)
  tab.add_file("photo.txt", "text/plain", [0xff, 0xd8, 0xff])
  tab.type(css("dialog input[type=file]"), "log.csv")
  expect tab.is_visible("3 counts.")
  tab.type(css("dialog input[type=file]"), "photo.txt")
  left_out = "photo.txt was left out. It isn't a short text or CSV file in UTF-8."
  expect tab.texts(css(".feedback p")) == ["3 counts.", left_out]
  tab.type("Counts", "22:00, 6")
  expect tab.texts(css(".feedback p")) == ["1 count.", left_out]
}

test "Fit redraws only the curve that has counts" {
  tab = open_short_night()
  expect tab.is_disabled("Fit calls to the counts")
  type_counts(tab, "22:00, 4\n22:00, 8")
  tab.click("Use these counts")
  tab.click("Fit calls to the counts")
  expect call_points(tab) == "6" and needs(tab) == "4 4 4 4 4 4"
  expect tab.is_disabled("Fit minutes to the counts")
}

test "a half-hourly log is noticed, unless she says that it's hourly" {
  tab = open_short_night()
  type_counts(tab, "22:00, 3\n22:30, 4")
  is_overruled = each(false, true)
  if is_overruled { tab.type("A time by itself begins", "an hour") }
  tab.click("Use these counts")
  tab.click("Edit counts")
  expect tab.value("Counts")
    == if is_overruled {
      "22:00-23:00, 3\n22:30-23:30, 4"
    } else {
      "22:00-22:30, 3\n22:30-23:00, 4"
    }
}

test "her first file isn't mixed with the example's made-up counts" {
  tab = open_tab("/")
  tab.click("Add counts")
  add_from_file(tab, "23:00,2\n00:00,2\n")
  tab.click("Use these counts")
  tab.click("Fit calls to the counts")
  expect tab.count(css(".tone-calls .mark")) == 2
  expect call_points(tab) == "2 2"
}

type Entry = pasted | from_a_file | nothing

test "however she adds to the example, a count that's drawn without the notice is her own" {
  set_time_limit(120s)
  tab = open_tab("/")
  if each(false, true) { tab.press_in("Calls per hour at 23:00", "up") }
  tab.click("Add counts")
  entry = each(Entry.all)
  match entry {
    :pasted => tab.paste("Counts", "\n04:00, 7\n")
    :from_a_file => add_from_file(tab, "04:00, 7")
    :nothing => {}
  }

  tab.click("Use these counts")
  if entry == :nothing and tab.has_text(css(".summary"), "made-up") { return }
  expect tab.count(css(".tone-calls .mark")) == if entry == :nothing { 0 } else { 1 }
}

test "a slip onto Escape doesn't throw away the counts that she has typed" {
  tab = open_short_night()
  type_counts(tab, "22:00, 6")
  tab.press("escape")
  expect tab.is_visible("Discard these changes to your counts?")
  tab.click("Keep editing")
  expect tab.value("Counts") == "22:00, 6"
}

type Exit = escape | escape_again_and_again | reload

test "leaving the dialog without its buttons asks first, just when there's something to lose" {
  set_time_limit(120s)
  tab = open_short_night()
  type_counts(tab, "22:00, 6")
  tab.click("Use these counts")
  tab.click("Edit counts")

  // Text with a mistake in it is work too.
  addition = each("", "23:00, 9", "23:00, lots")
  if addition != "" { add_from_file(tab, addition) }
  text = tab.value("Counts")
  match each(Exit.all) {
    :escape => {
      tab.press("escape")
      if addition != "" { tab.click("Discard") }
      expect tab.count(css("dialog")) == 0
    }
    :escape_again_and_again => {
      for _ in 0..6 { tab.press("escape") }

      expect if addition == "" {
        tab.count(css("dialog")) == 0
      } else {
        tab.value("Counts") == text
      }
    }
    :reload => {
      tab.reload()
      expect tab.browser_messages().has("Leave site?") == (addition != "")
    }
  }

  expect tab.count(css(".tone-calls .mark")) == 1
}
