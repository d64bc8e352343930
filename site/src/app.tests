import test_tabs { css, open_tab }
import ./entries { enter }
import ./pages {
  call_points, copied_shifts, figures, needs, open_booked_example, open_short_night, type_counts,
}
import ./pointer { calls_chart }

with test_tabs

test "the staircase shows each half hour's need, and who's spare" {
  tab = open_short_night()
  expect needs(tab) == "0 3 7 4 2 1"
  expect tab.attribute(css(".tone-need .line"), "points")
    == "0,0 1,0 1,3 2,3 2,7 3,7 3,4 4,4 4,2 5,2 5,1 6,1"
  expect tab.texts(css(".tone-need .gridline")) == ["0", "2", "4", "6", "8", "10"]
  expect tab.texts(css(".tone-need .hours span")) == ["22:00", "23:00", "00:00", "01:00"]

  plot = tab.bounding_box(css(".tone-need .plot"))
  peak = tab.bounding_box(css(".stair:nth-child(3) .needed"))
  spare = tab.bounding_box(css(".stair:nth-child(6) .spare"))
  expect peak.height.is_near(plot.height * 0.7, 1.0)
    and spare.height.is_near(plot.height * 0.1, 1.0)
}

test "a curve is drawn through the middle of each half hour, at its value" {
  tab = open_short_night()
  expect call_points(tab) == "0 3 12 6 1.5 0.5"
  expect tab.texts(css(".tone-minutes .handle")) == ["20"]
  line = tab.attribute(css(".tone-calls .line"), "points") else ""
  expect line.contains(" 1.5,30.0 ") and line.contains(" 2.5,120.0 ")
  expect tab.attribute(css(".tone-calls .drawing"), "viewBox") == "0 0 6 150"

  plot = tab.bounding_box(calls_chart)
  peak = tab.bounding_box("Calls per hour at 23:00")
  expect (peak.x + peak.width / 2.0).is_near(plot.x + plot.width * 2.5 / 6.0, 1.0)
  expect (peak.y + peak.height / 2.0).is_near(plot.y + plot.height * 0.2, 1.0)
  midnight = tab.bounding_box(css(".tone-calls .hours span", text: "00:00"))
  expect (midnight.x + midnight.width / 2.0).is_near(plot.x + plot.width * 4.0 / 6.0, 1.0)
}

test "a first visit shows the example" { expect open_tab("/").count(css(".stair")) == 24 }

// README.md walks through this. Twelve covers tie, so it also pins the one that wins.
test "a night is planned from four counts" {
  tab = open_tab("/")
  tab.click("Start your own night")
  type_counts(tab, "20:00, 6, 14\n22:00, 14, 18\n01:00, 8, 24\n05:00, 2, 15")
  tab.click("Use these counts")
  tab.click("Fit calls to the counts")
  tab.click("Fit minutes to the counts")
  expect needs(tab) == "3 3 4 5 6 7 7 7 7 7 6 6 5 5 4 3 3 2 2 2 2 2 2 2"
  expect figures(tab) == [
    "Most needed 7 first at 22:30",
    "Shifts to fill 9 from 20:00",
    "Hours on duty 52 1 spare",
    "Answered in time 86% of about 81 calls",
  ]

  expect copied_shifts(tab) == [
    "20:00–02:00: 2 people", "20:00–04:00: 1 person", "21:00–01:00: 1 person",
    "21:00–03:00: 1 person", "22:00–02:00: 1 person", "22:30–04:30: 1 person",
    "02:00–08:00: 2 people",
  ]
}

test "the figures add up the night" {
  expect figures(open_short_night()) == [
    "Most needed 7 first at 23:00",
    "Shifts to fill 7 from 22:30",
    "Hours on duty 9 0.5 spare",
    "Answered in time 88% of about 12 calls",
  ]
}

test "a stricter or looser target moves the staircase" {
  tab = open_short_night()
  enter(tab, :percent, "95")
  expect needs(tab) == "0 4 8 6 3 2"
  enter(tab, :percent, "100")
  expect needs(tab) == "0 4 8 6 3 2"
  enter(tab, :percent, "80")
  enter(tab, :seconds, "900")
  expect needs(tab) == "0 2 6 4 2 1"
}

test "the curves stay at their times when the opening hours change" {
  tab = open_short_night()
  tab.type("The line opens at", "23:00")
  tab.type("The line closes at", "02:00")
  expect needs(tab) == "7 4 2 1 1 1"
  tab.type("The line opens at", "22:00")
  expect needs(tab) == "0 3 7 4 2 1 1 1"
}

test "the page fits a phone, with its table open" {
  tab = open_tab("/")
  tab.resize(each(340, 390, 830, 1130), 800)
  tab.click("Every half hour as a table")
  expect not tab.overflows_horizontally(css("html"))
}

test "clicking and typing at random breaks nothing" {
  set_time_limit(120s)
  open_tab("/").run_random_steps(80)
}

test "nor does it with bookings" {
  set_time_limit(120s)
  open_booked_example().run_random_steps(80)
}
