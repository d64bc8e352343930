import csv
import test_tabs { BrowserTab, css }
import ./entries { enter }
import ./pages {
  add_booking, enter_name, export_by, figures, open_booked_example, open_with, start_over,
}
import ./rules/plan { Plan }
import ./rules/samples

with test_tabs

fn open_booked_only() -> BrowserTab {
  tab = open_booked_example()
  tab.click("Booked only")
  tab
}

fn gains(tab: BrowserTab) -> Text { tab.texts(css(".faint .gain")).join(" ") }

fn stair(tab: BrowserTab, index: Int) -> Text { tab.name_of(css(".stair:nth-child({index + 1})")) }

fn table_rows(tab: BrowserTab) -> List<Text> {
  tab.click("Every half hour as a table")
  tab.texts(css("tbody tr"))
}

test "the staircase shows who's booked, and by how many each half hour is short" {
  tab = open_booked_only()
  on_duty = [3, 3, 4, 4, 5, 5, 5, 5, 4, 4, 4, 4, 3, 3, 3, 3, 2, 2, 2, 2, 1, 1, 1, 1]
  short = [1, 1, 1, 1, 1, 2, 3, 3, 3, 3, 2, 2, 2, 2, 1, 1, 1, 1, 0, 0, 1, 0, 0, 0]
  for index, missing in short {
    ending = if missing == 0 { "" } else { ", {missing} short" }
    expect stair(tab, index)
      .ends_with("{on_duty[index] + missing} needed, {on_duty[index]} on duty{ending}")
  }

  expect tab.texts(css(".stair .shortfall"))
    == short.filter(missing => missing > 0).map(missing => "−{missing}")
  plot = tab.bounding_box(css(".tone-need .plot"))
  gap = tab.bounding_box(css(".stair:nth-child(7) .short"))
  expect gap.height.is_near(plot.height * 0.3, 1.0)
    and gap.y.is_near(plot.y + plot.height * 0.2, 1.0)
}

test "the figures give the hours short, and each shift what it would add" {
  tab = open_booked_only()
  expect figures(tab)[1..] == [
    "Shifts to fill 3 from 20:00",
    "Hours on duty 37 0 spare",
    "Answered in time 39% of about 87 calls",
    "Hours short 16 of the need or the minimum",
    "Overloaded 2 half hours",
  ]

  expect gains(tab) == "+21.3 calls +21.1 calls +16.9 calls"
  enter(tab, :minimum, "2")
  expect figures(tab)[4].starts_with("Hours short 17.5 ")
  expect stair(tab, 23) == "07:30: 1 needed, 1 on duty, 1 short"
  enter(tab, :minimum, "1")
  tab.click("Keep one spare on duty")
  expect figures(tab)[4].starts_with("Hours short 16 ")
    and figures(tab)[1].starts_with("Shifts to fill 5 ")
}

test "hours short and hours spare don't cancel" {
  tab = open_booked_only()
  tab.click("Book 22:30–06:30")
  enter_name(tab, "Gil")
  expect figures(tab)[2..] == [
    "Hours on duty 45 1 spare",
    "Answered in time 63% of about 87 calls",
    "Hours short 9 of the need or the minimum",
    "Overloaded 0 half hours",
  ]

  expect gains(tab) == "+15.2 calls +10.4 calls"
}

test "only the opening hours are counted" {
  tab = open_booked_only()
  tab.type("The line closes at", "02:00")
  shown = figures(tab).join(" ")
  expect ["on duty 25 ", "in time 36% ", "short 11.5 "].all(figure => shown.contains(figure))
}

test "the table and the CSV give no wait where the booked people are overloaded" {
  tab = open_booked_only()
  shown = table_rows(tab)
  expect shown[6] == "23:00–23:30 16 17.2 8 5 21% 33 min Overloaded"
  expect shown[8..10].all(row => row.ends_with(" 7 4 Overloaded Overloaded"))

  export_by(tab, "Download the table (CSV)")
  rows = csv.rows(tab.downloads()[0].text(), ',')
  expect rows[7] == ["23:00", "16", "17.2", "8", "5", "21%", "33 min", "Overloaded", ""]
  for row in rows[9..11] {
    expect row[3..] == ["7", "4", "Overloaded", "", "Overloaded", ""]
  }
}

test "the half hour panel shows the booked people, however few they are" {
  tab = open_booked_only()
  expect tab.texts(css(".ladder li")).first() == "5 21% on duty Average wait 33 min"
  expect tab.is_visible("With 5 on duty, it's 3 short.")
  start_over(tab, "With the example")
  tab.click("Replace")
  expect tab.texts(css(".ladder .count")) == ["0", "5", "6", "7", "8", "9"]
  expect tab.texts(css(".ladder li")).first() == "0 Overloaded on duty The queue grows without end"
  expect tab.is_visible("Nobody is booked in the opening hours.")
}

test "the switch isn't a step to undo, and is off after a reload" {
  tab = open_booked_only()
  expect tab.is_checked("Booked only") and tab.is_disabled("Undo")
  chart = tab.bounding_box(css(".tone-need .chart"))
  if each(true, false) { tab.reload() } else { tab.click("Booked only") }
  expect tab.bounding_box(css(".tone-need .chart")).height.is_near(chart.height, 1.0)
  expect not tab.is_checked("Booked only") and figures(tab)[2] == "Hours on duty 55 2 spare"
  expect figures(tab).size == 4 and tab.count(css(".faint, .short, .shortfall")) == 0
}

test "a person with two bookings is listed once, and only their half hours are ranked" {
  tab = open_booked_example()
  add_booking(tab, "cy", "01:00", "03:00")
  tab.click("Booked only")
  expect tab.texts(css(".tone-absence option"))
    == ["Anyone who's on duty", "Ann", "Ben", "Cy", "Dee", "Eli", "Flo"]
  tab.click("cy, 01:00–03:00")
  expect tab.is_visible("The target is missed in 12 of 12 half hours. The hardest hit:")
  expect tab.texts(css(".worst h3"))
    == ["1 23:00–23:30", "2 23:30–00:00", "3 22:30–23:00", "4 02:00–02:30"]
  expect tab.texts(css(".worst b")) == ["Overloaded", "Overloaded", "Overloaded", "7%"]
  expect tab.texts(css(".strain"))[8..10] == ["Overloaded", "Overloaded"]
}

test "a proposed shift can't be absent" {
  tab = open_booked_example()
  tab.click("22:30–06:30, 1 person")
  expect tab.count(css(".strain.unaffected")) == 8
  tab.click("Booked only")
  tab.click(css(".lanes li:first-child .bar"))
  expect tab.value("Who is absent") == "" and tab.count(css(".strain.unaffected")) == 0
}

test "an absence that's harmless doesn't hide that nobody is booked at other times" {
  tab = open_with(Plan {
    ..samples.short_night(),
    bookings: samples.roster(["Ann 00:30 01:00", "Ben 00:30 01:00"]),
  })

  tab.click("Booked only")
  expect tab.is_visible("The half hours that this absence touches still meet the target.")
}

test "with no length that fits, it shows as Booked only until one does" {
  expected = table_rows(open_booked_only())
  tab = open_booked_example()
  for hours in [4, 6, 8] { tab.click("{hours}-hour shifts") }

  expect tab.is_visible("Choose at least one shift length.") and tab.count(css(".booking")) == 6
  expect tab.is_checked("Booked only") and tab.is_disabled("Booked only")
  expect figures(tab)[1..4] == [
    "Hours on duty 37 0 spare",
    "Answered in time 39% of about 87 calls",
    "Hours short 16 of the need or the minimum",
  ]

  expect table_rows(tab) == expected
  tab.type("Who is absent", "Dee")
  expect tab.is_visible("The target is missed in 14 of 14 half hours. The hardest hit:")
  tab.click("Undo")
  expect not tab.is_checked("Booked only") and tab.is_enabled("Booked only")
}

test "a half hour with no calls can be short of the minimum, and shows both figures" {
  tab = open_with(Plan { ..samples.short_night(), minimum_on_duty: 2 })
  tab.click("Booked only")
  expect stair(tab, 0) == "22:00: 0 needed, 0 on duty, 2 short"
  need = tab.bounding_box(css(".stair:first-child b"))
  expect tab.bounding_box(css(".stair:first-child .shortfall")).y >= need.y + need.height
}
