// The No changeovers setting.
import json
import test_tabs { BrowserTab, css, open_tab }
import ./pages {
  add_booking, copied_shifts, enter_name, export_by, figures, is_asking, needs, open_booked_example,
  open_file, open_with, open_with_text, saved_plan, shifts_shown, start_over,
}
import ./rules/clock { Night }
import ./rules/samples { avoiding_changeovers, booked_example, largest_plan }
import ./rules/starters

with test_tabs

const setting = "No changeovers between"
const first_time = "No changeovers after"
const second_time = "No changeovers before"
const alert = css(".tone-shift [role=alert]")
const shade = css(".no-changeovers")

fn open_six(from: Str, to: Str) -> BrowserTab {
  open_with(avoiding_changeovers(booked_example(), from, to))
}

fn times(tab: BrowserTab) -> List<Text> { tab.texts(css(".tone-shift option:checked")) }

fn choices(tab: BrowserTab, list: Str) -> Text {
  offered = tab.texts(css("[aria-label='{list}'] option"))
  "{offered.size} from {offered[0]} to {offered[offered.size - 1]}"
}

fn marks(tab: BrowserTab) -> Int { tab.count(css(".bar .changeover svg")) }

fn check_the_twelve(tab: BrowserTab) {
  expect tab.is_checked(setting) and times(tab) == ["00:00", "06:00"] and tab.count(shade) == 1
  expect tab.count(alert) == 0 and marks(tab) == 0
  expect shifts_shown(tab)
    == ["20:00–00:00×5", "22:00–06:00×2", "23:00–07:00", "00:00–06:00×3", "00:00–08:00"]
  expect figures(tab)[1..] == [
    "Shifts to fill 12 from 20:00",
    "Hours on duty 70 17 spare",
    "Answered in time 91% of about 87 calls",
  ]
}

test "it changes the shifts and not the needs, and turning it off is one step to undo" {
  tab = open_tab("/")
  needs_before = needs(tab)
  expect not tab.is_checked(setting) and tab.is_disabled(first_time)
  tab.click(setting)
  check_the_twelve(tab)
  expect needs(tab) == needs_before

  tab.click(setting)
  expect figures(tab)[1..3] == ["Shifts to fill 9 from 20:00", "Hours on duty 54 1 spare"]
  expect tab.count(shade) == 0 and saved_plan(tab) == starters.example()
  tab.click("Undo")
  check_the_twelve(tab)
}

test "another tab, a reload and a file all have it, and Start over asks first" {
  (tab, other) = (open_tab("/"), open_tab("/"))
  tab.click(setting)
  check_the_twelve(other)
  tab.reload()
  check_the_twelve(tab)
  export_by(tab, "Save the plan as a file")
  file = tab.downloads()[0].text()

  start_over(tab, "With a blank night")
  expect is_asking(tab)
  tab.click("Replace")
  expect not tab.is_checked(setting)
  open_file(tab, file)
  check_the_twelve(tab)
}

test "bookings still start and end at any half hour" {
  tab = open_six("02:00", "05:00")
  expect shifts_shown(tab) == ["20:00–02:00", "22:30–06:30", "23:00–05:00"]
  expect tab.is_visible("Dee, 21:00–04:00")
  tab.click("Booked only")
  expect figures(tab)[2] == "Hours on duty 37 0 spare"
  expect figures(tab)[4] == "Hours short 16 of the need or the minimum"
  expect tab.texts(css(".faint .gain")) == ["+21.3 calls", "+21.1 calls", "+18.5 calls"]
  add_booking(tab, "Gil", "03:00", "04:30")
  expect tab.is_visible("Gil, 03:00–04:30")
}

test "each time is a step to undo, and stays while it's off and when the opening hours change" {
  tab = open_booked_example()
  tab.click(setting)
  tab.type(first_time, "02:00")
  tab.type(second_time, "05:30")
  expect saved_plan(tab) == avoiding_changeovers(booked_example(), "02:00", "05:30")
  expect shifts_shown(tab) == ["20:00–02:00", "22:00–06:00", "23:00–07:00"]
  tab.type("The line opens at", "19:00")
  for _ in 0..2 { tab.click(setting) }

  expect times(tab) == ["02:00", "05:30"]
  for _ in 0..4 { tab.click("Undo") }

  expect times(tab) == ["02:00", "06:00"]
  tab.click("Undo")
  expect times(tab) == ["00:00", "06:00"] and tab.is_checked(setting)
}

test "the part of the stretch that's in the opening hours is shaded" {
  (from, to, first, last) =
    each(("00:00", "06:00", 8, 19), ("13:00", "20:30", 0, 0), ("05:30", "11:00", 19, 23))
  tab = open_six(from, to)
  (shaded, columns) = (tab.bounding_box(shade), tab.bounding_boxes(css(".stair")))
  expect shaded.x.is_near(columns[first].x, 1.0)
  expect (shaded.x + shaded.width).is_near(columns[last].x + columns[last].width, 1.0)
}

test "a stretch outside the opening hours shades nothing, and changes no shift" {
  (from, to) = each(("13:00", "18:00"), ("13:00", "20:00"), ("08:00", "11:00"))
  tab = open_six(from, to)
  expect tab.count(shade) == 0
  expect shifts_shown(tab) == ["20:00–02:00", "22:30–06:30", "23:00–03:00"]
}

test "the lists run from noon to noon, and offer no times that are out of order" {
  tab = open_six("02:00", "05:00")
  expect choices(tab, first_time) == "34 from 12:00 to 04:30"
  expect choices(tab, second_time) == "20 from 02:30 to 12:00"
  for list in [first_time, second_time] { tab.type(list, "12:00") }

  stretch = saved_plan(tab).shift_rules.no_changeovers
  expect (stretch.from, stretch.to) == (0, 48)
}

test "a file whose times are out of order or past noon is refused, even if it's off" {
  tab = open_tab("/")
  (from, to) = each((34, 28), (28, 28), (-1, 28), (28, 49))
  text = json.encode(avoiding_changeovers(starters.example(), "02:00", "05:00"))
  damage = "{each(true, false)},\"from\":{from},\"to\":{to}"
  open_file(tab, text.replace(`true,"from":28,"to":34`, damage))
  expect tab.is_visible("That file isn't a plan that was saved from this page.")
  expect tab.is_disabled("Undo") and not tab.is_checked(setting)
}

test "an older plan opens with it off, from the browser or a file" {
  older =
    json.encode(booked_example()).replace(`,"no_changeovers":{"is_on":false,"from":24,"to":36}`, "")
  expect not older.contains("changeovers")
  is_file = each(true, false)
  tab = if is_file { open_tab("/") } else { open_with_text(older) }
  if is_file { open_file(tab, older) }
  expect not tab.is_checked(setting) and figures(tab)[2] == "Hours on duty 55 2 spare"
}

test "closing inside the stretch still gets shifts, figures, an absence chart and a table" {
  tab = open_tab("/")
  tab.click(setting)
  tab.type("The line closes at", "02:00")
  expect shifts_shown(tab) == ["20:00–00:00", "20:00–02:00×3", "21:00–01:00", "22:00–02:00×3"]
  expect figures(tab)[1..3] == ["Shifts to fill 8 from 20:00", "Hours on duty 38 1.5 spare"]
  expect figures(tab)[3].starts_with("Answered in time 89% ")
  expect tab.count(css(".strain")) == 12
  tab.click("Every half hour as a table")
  expect tab.count(css("tbody tr"), showing: "%") == 12

  tab.type("The line closes at", "08:00")
  check_the_twelve(tab)
}

fn open_closing_at_two() -> BrowserTab {
  var plan = avoiding_changeovers(starters.example(), "00:00", "06:00")
  plan.night.closes = 14
  open_with(plan)
}

// The changeovers that the page owns up to, the shifts to fill and the hours on duty.
fn totals(tab: BrowserTab) -> Text {
  said = tab.texts(alert).map(text => Text(text.cut_text(" couldn't be avoided.").0))
  (said + tab.texts(css(".figures .tone-shift b"))).join(", ")
}

test "a shift with a changeover is marked on the chart, for a screen reader and when it's copied" {
  tab = open_closing_at_two()
  if each(false, true) { tab.click("Booked only") }
  lines = copied_shifts(tab)
  expect lines == [
    "20:00–00:00: 1 person",
    "20:00–02:00: 3 people, changeover at 02:00",
    "21:00–01:00: 1 person, changeover at 01:00",
    "22:00–02:00: 3 people, changeover at 02:00",
  ]
  expect tab.has_text(alert, "7 changeovers couldn't be avoided.")
  for index, line in lines {
    bar = ".lanes li:nth-child({index + 1}) .bar"
    expect tab.name_of(css(bar)).cut('.').0 == line.replace(": ", ", ")
    expect tab.count(css("{bar} .changeover svg")) == min(index, 1)
  }
}

test "a marked shift can be booked like any other, and then doesn't count" {
  tab = open_closing_at_two()
  tab.click("Book 21:00–01:00")
  enter_name(tab, "Ann")
  expect totals(tab) == "6 changeovers, 7, 38" and copied_shifts(tab)[0] == "21:00–01:00: Ann"
}

test "the lengths never bend, and a shift that starts and ends in the stretch counts twice" {
  var plan = avoiding_changeovers(starters.example(), "00:00", "06:00")
  plan.shift_rules.hours = [4]
  tab = open_with(plan)
  expect totals(tab) == "10 changeovers, 14, 56"
  tab.type(first_time, "19:00")
  tab.type(second_time, "09:00")
  expect totals(tab) == "28 changeovers, 14, 56" and marks(tab) == shifts_shown(tab).size
  expect copied_shifts(tab)[0] == "20:00–00:00: 4 people, changeovers at 20:00 and 00:00"
  tab.click("4-hour shifts")
  expect tab.texts(alert) == ["Choose at least one shift length."] and shifts_shown(tab).is_empty()
}

// One other cover ties with the last of these, so this also pins the one that wins.
test "Start only on the hour never bends either, even if it takes more hours" {
  var plan = avoiding_changeovers(starters.example(), "22:30", "01:30")
  plan.shift_rules.hours = [4]
  tab = open_with(plan)
  expect totals(tab) == "5 changeovers, 17, 68"
  half_past = copied_shifts(tab).filter(line => line.contains(":30–"))
  expect half_past.sum(line => line.words().list()[1].to_int() else 0) == 2

  tab.click("Start only on the hour")
  expect totals(tab) == "5 changeovers, 18, 72"
  expect copied_shifts(tab) == [
    "20:00–00:00: 4 people, changeover at 00:00",
    "21:00–01:00: 1 person, changeover at 01:00",
    "22:00–02:00: 6 people",
    "02:00–06:00: 5 people",
    "03:00–07:00: 1 person",
    "04:00–08:00: 1 person",
  ]

  expect marks(tab) == 2 and tab.count(css(".lanes li:nth-child(-n+2) .changeover svg")) == 2
}

test "a start at opening time counts, until bookings take its place" {
  tab = open_with(avoiding_changeovers(starters.example(), "19:00", "21:00"))
  expect totals(tab) == "4 changeovers, 9, 54"
  for name in ["Ann", "Ben", "Cy"] { add_booking(tab, name, "20:00", "21:00") }

  expect totals(tab) == "1 changeover, 9, 55" and marks(tab) == 1
  expect not tab.is_checked("Booked only")
  add_booking(tab, "Dee", "20:00", "21:00")
  expect totals(tab) == "9, 56" and marks(tab) == 0
}

test "the mark is whole on the narrowest bars, and on paper" {
  set_time_limit(120s)
  var plan = avoiding_changeovers(starters.example(), "12:00", "11:30")
  plan.night = Night { opens: 0, closes: 24 }
  plan.shift_rules.hours = [each(1, 3, 8)]
  tab = open_with(plan)
  for (width, is_printing) in [(340, false), (760, true), (1280, false)] {
    tab.resize(width, 800)
    tab.set_printing(is_printing)
    expect not tab.overflows_horizontally(css(".bar"))
    drawn = tab.bounding_boxes(css(".bar .changeover svg"))
    expect drawn.size == shifts_shown(tab).size and drawn.all(mark => mark.width >= 6.0)
  }
}

test "the largest plan gets shifts with no changeovers" {
  set_time_limit(120s)
  tab = open_with(largest_plan())
  tab.click("No changeovers between")
  starts = tab.texts(css(".bar b"))
  expect starts.has("00:00") and not starts.any(start => "00:00" < start and start < "06:00")
}

test "the largest plan gets shifts when changeovers can't be avoided" {
  set_time_limit(120s)
  tab = open_with(avoiding_changeovers(largest_plan(), "12:00", "11:30"))
  expect tab.has_text(css(".tone-shift [role=alert]"), "changeovers couldn't be avoided.")
  expect tab.count(css(".bar .changeover")) == tab.count(css(".bar"))
}
