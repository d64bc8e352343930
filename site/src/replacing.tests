// A plan that she has changed is never replaced unless she agrees.
import json
import test_tabs { BrowserTab, css, open_tab }
import ./entries { enter }
import ./pages {
  is_asking, needs, open_file, open_short_night, save_in_another_tab, saved_plan, start_over,
  type_counts,
}
import ./rules/clock { Night }
import ./rules/counts
import ./rules/plan { Plan }
import ./rules/samples
import ./rules/starters

with test_tabs

type Way = blank_night | example | own_night | file

// Returns the plan that she has asked for.
fn ask_for_another(tab: BrowserTab, way: Way) -> Plan {
  match way {
    :blank_night => start_over(tab, "With a blank night")
    :example => start_over(tab, "With the example")
    :own_night => tab.click("Start your own night")
    :file => open_file(tab, json.encode(samples.short_night()))
  }

  match way {
    :blank_night | :own_night => starters.blank()
    :example => starters.example()
    :file => samples.short_night()
  }
}

type Part =
  | hours
  | calls
  | minutes
  | counts
  | percent
  | seconds
  | lengths
  | starts
  | minimum
  | spare
  | bookings

fn changed_in(part: Part, take plan: Plan) -> Plan {
  match part {
    :hours => plan.night = Night { opens: 8, closes: 19 }
    :calls => plan.set_figure(:calls, 22, 161)
    :minutes => plan.set_figure(:minutes, 0, 100)
    :counts => plan.counts += counts.read("22:00, 14").0
    :percent => plan.target.percent = 81
    :seconds => plan.target.seconds = 61
    :lengths => plan.allow_length(4, false)
    :starts => plan.shift_rules.starts_on_the_hour = true
    :minimum => plan.minimum_on_duty = 2
    :spare => plan.keeps_a_spare = true
    :bookings => plan.bookings = samples.roster(["Gil 13:00 14:00"])
  }

  plan
}

test "any one change to either starter is asked about, however the plan would be replaced" {
  set_time_limit(120s)
  way = each(Way.all)
  tab = open_tab("/")
  for starter in [starters.example(), starters.blank()] {
    for part in Part.all {
      hers = changed_in(part, starter)

      // That link only shows with the example's counts.
      if way == :own_night and hers.counts != starters.example().counts { continue }
      save_in_another_tab(tab, hers)
      _ = ask_for_another(tab, way)
      expect is_asking(tab) and saved_plan(tab) == hers
      tab.press("escape")
    }
  }
}

test "only Replace changes the plan or its history, and that's one step" {
  set_time_limit(120s)
  way = each(Way.all)
  tab = open_tab("/")

  // This leaves a step to undo, and one to redo.
  for control in ["1-hour shifts", "2-hour shifts"] { tab.click(control) }

  undone = saved_plan(tab)
  tab.click("Undo")
  hers = saved_plan(tab)
  _ = ask_for_another(tab, way)
  tab.click("Keep my plan")
  for key in ["ctrl+z", "ctrl+shift+z"] {
    _ = ask_for_another(tab, way)
    tab.press(key)
    tab.press("escape")
    expect not is_asking(tab) and saved_plan(tab) == hers
  }

  tab.click("Redo")
  expect saved_plan(tab) == undone
  tab.click("Undo")
  wanted = ask_for_another(tab, way)
  tab.click("Replace")
  expect saved_plan(tab) == wanted
  tab.click("Undo")
  expect saved_plan(tab) == hers
  tab.click("Undo")
  expect saved_plan(tab) == starters.example() and tab.is_disabled("Undo")
}

test "there's no question when there's nothing to lose" {
  set_time_limit(120s)
  way = each(Way.all)
  tab = open_tab("/")
  for current in [starters.example(), starters.blank(), samples.short_night()] {
    if way == :own_night and current != starters.example() { continue }
    if way != :file and current == samples.short_night() { continue }
    save_in_another_tab(tab, current)
    wanted = ask_for_another(tab, way)
    expect not is_asking(tab) and saved_plan(tab) == wanted
  }
}

test "a tab that still shows the example doesn't replace the work of another" {
  set_time_limit(120s)
  tab = open_tab("/")
  hers = changed_in(:counts, starters.blank())
  save_in_another_tab(tab, hers, is_heard: false)
  _ = ask_for_another(tab, each(Way.all))
  expect saved_plan(tab) == hers
    and tab.has_text(css(".toast"), "Another tab had changed the plan.")
}

test "what another tab saves while the question is open can be had back" {
  set_time_limit(120s)
  tab = open_short_night()
  start_over(tab, "With a blank night")
  newer = changed_in(:counts, samples.short_night())
  is_heard = each(true, false)
  save_in_another_tab(tab, newer, is_heard: is_heard)
  tab.click("Replace")

  // A tab that hadn't shown her the newer plan doesn't replace it at all.
  if is_heard {
    expect saved_plan(tab) == starters.blank()
    tab.click("Undo")
  }

  expect saved_plan(tab) == newer
}

test "starting over can be undone" {
  tab = open_short_night()
  start_over(tab, each("With a blank night", "With the example"))
  tab.click("Replace")
  expect tab.count(css(".stair")) == 24
  tab.click("Undo")
  expect needs(tab) == "0 3 7 4 2 1"
}

test "Start over asks before it takes her counts" {
  tab = open_tab("/")
  type_counts(tab, "22:00, 14, 18")
  tab.click("Use these counts")
  start_over(tab, "With a blank night")
  expect is_asking(tab)
  tab.click("Keep my plan")
  tab.reload()
  expect tab.count(css(".tone-calls .mark")) == 1

  start_over(tab, "With a blank night")
  tab.click("Replace")
  expect saved_plan(tab) == starters.blank()
  tab.click("Undo")
  expect tab.count(css(".tone-calls .mark")) == 1
}

test "a starter is replaced at once, but one changed figure is asked about each time" {
  tab = open_tab("/")
  tab.click("Start your own night")
  expect saved_plan(tab) == starters.blank()
  start_over(tab, "With the example")
  expect saved_plan(tab) == starters.example()

  enter(tab, :calls, "20")
  tab.click("Start your own night")
  expect is_asking(tab)
  tab.press("escape")
  open_file(tab, "hello")
  expect tab.is_visible("That file isn't a plan that was saved from this page.")
  for _ in 0..2 {
    expect not is_asking(tab)
    open_file(tab, json.encode(samples.short_night()))
    expect is_asking(tab)
    tab.click("Keep my plan")
  }

  expect tab.attribute("Calls per hour at 23:00", "aria-valuenow") == "20"
}
