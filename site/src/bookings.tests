import json
import test_tabs { BrowserTab, css, open_tab }
import ./entries { Field, enter }
import ./pages {
  add_booking, copied_shifts, enter_name, export_by, figures, is_asking, needs, open_booked_example,
  open_file, open_with, save_booking, save_in_another_tab, saved_plan, shifts_shown, start_over,
}
import ./rules/clock
import ./rules/plan { Plan }
import ./rules/samples { booked_example, booking, largest_plan }
import ./rules/starters

with test_tabs

const enough = "The bookings are enough. There are no shifts to fill."

fn listed(tab: BrowserTab) -> List<Text> { tab.texts(css(".booking-list li")) }

fn refusal(tab: BrowserTab) -> Text { tab.texts(css(".refusal")).join("") }

test "the proposed shifts fill what six volunteers leave" {
  example_needs = needs(open_tab("/", browser: "laptop"))
  tab = open_booked_example()
  expect needs(tab) == example_needs
  expect shifts_shown(tab) == ["20:00–02:00", "22:30–06:30", "23:00–03:00"]
  expect figures(tab) == [
    "Most needed 8 first at 23:00",
    "Shifts to fill 3 from 20:00",
    "Hours on duty 55 2 spare",
    "Answered in time 88% of about 87 calls",
  ]

  expect copied_shifts(tab) == [
    "20:00–00:00: Cy", "20:00–02:00: Ann", "20:00–02:00: Ben", "21:00–04:00: Dee",
    "22:00–06:00: Eli", "02:00–08:00: Flo", "20:00–02:00: 1 person", "22:30–06:30: 1 person",
    "23:00–03:00: 1 person",
  ]

  start_over(tab, "With the example")
  expect is_asking(tab)
}

test "bookings that she adds are kept after a reload, and show in another tab" {
  set_time_limit(120s)
  (tab, other) = (open_tab("/"), open_tab("/"))
  for it in samples.six_volunteers().all {
    add_booking(tab, it.name, clock.time_of(it.start), clock.time_of(it.end))
  }

  tab.reload()
  expect saved_plan(tab) == booked_example() and listed(other) == listed(tab)
  expect listed(tab) == [
    "Ann 20:00–02:00", "Ben 20:00–02:00", "Cy 20:00–00:00", "Dee 21:00–04:00", "Eli 22:00–06:00",
    "Flo 02:00–08:00",
  ]
}

test "Book starts a booking with a shift's times, and each is one step to undo" {
  tab = open_booked_example()
  tab.click("Book 22:30–06:30")
  enter_name(tab, "Gil")
  expect listed(tab).last() == "Gil 22:30–06:30"
  expect shifts_shown(tab) == ["20:00–02:00", "23:00–03:00"]
  expect figures(tab)[2] == "Hours on duty 55 2 spare"
  expect not tab.is_visible(enough)
  for (span, name) in [("20:00–02:00", "Hal"), ("23:00–03:00", "Ida")] {
    tab.click("Book {span}")
    enter_name(tab, name)
  }

  expect figures(tab)[1] == "Shifts to fill 0" and tab.is_visible(enough)
  for _ in 0..3 { tab.click("Undo") }

  expect saved_plan(tab) == booked_example() and tab.is_disabled("Undo")
}

test "a refusal says why, and adds no step to undo" {
  tab = open_booked_example()
  tab.click("Add a booking")
  for (name, start, end, reason) in [
    (Text(" cy "), "23:30", "03:00", "Cy is already booked for 20:00–00:00."),
    (" ", "20:00", "22:00", "Give a name."),
    ("a".repeat(41), "20:00", "22:00", "A name can have 40 characters at most."),
    ("Gil", "19:30", "08:00", "A booking can last twelve hours at most."),
    ("Gil", "22:00", "22:00", "A booking has to end after it starts, and by noon."),
  ] {
    save_booking(tab, name, start, end)
    expect refusal(tab) == reason and saved_plan(tab) == booked_example()
  }

  save_booking(tab, "cy", "00:00", "00:30")
  expect listed(tab).last() == "cy 00:00–00:30"
  tab.click("Undo")
  expect saved_plan(tab) == booked_example() and tab.is_disabled("Undo")
}

test "a booking is added, edited and removed by the keyboard" {
  tab = open_booked_example()
  tab.press_in("Add a booking", "enter")
  expect tab.is_focused("Name")
  enter_name(tab, "Gil")
  expect tab.is_focused("Add a booking")
  tab.press_in("Edit Gil, 20:00–00:00", "enter")
  expect tab.value("Name") == "Gil"
  tab.type("End", "12:00")
  tab.type("Start", "00:00")
  enter_name(tab, "Gill")
  expect tab.is_focused("Edit Gill, 00:00–12:00")
  tab.press("enter")
  tab.press_in("Remove", "enter")
  expect saved_plan(tab) == booked_example() and tab.is_focused(css(".booking-list"))
}

test "the dialog outlasts a stray click, and leaving it or saving it unchanged changes nothing" {
  tab = open_booked_example()
  tab.click("Edit Cy, 20:00–00:00")
  tab.click("Save")
  tab.click("Edit Cy, 20:00–00:00")
  tab.type("Name", "Cyd")
  tab.point_at(css("dialog"), -40.0, 5.0)
  tab.pointer_down()
  tab.pointer_up()
  expect tab.value("Name") == "Cyd"
  if each(true, false) { tab.click("Cancel") } else { tab.press("escape") }
  expect tab.count(css("dialog")) == 0 and tab.is_disabled("Undo")
}

test "no change to the curves, the hours or the settings changes a booking" {
  tab = open_booked_example()
  tab.type("The line opens at", "23:00")
  tab.type("The line closes at", "01:00")
  tab.press_in("Calls per hour at 23:00", "up")
  for control in [
    "Fit calls to the counts", "Fit minutes to the counts", "4-hour shifts", "1-hour shifts",
    "Start only on the hour", "Keep one spare on duty",
  ] {
    tab.click(control)
  }

  for field in Field.all { enter(tab, field, "55") }

  expect saved_plan(tab).minimum_on_duty == 55
  expect saved_plan(tab).bookings == samples.six_volunteers()
}

test "a dialog that was left open changes its own booking, and keeps another tab's" {
  tab = open_booked_example()
  tab.click("Edit Cy, 20:00–00:00")
  var newer = booked_example()
  newer.bookings.remove(booking("Ann 20:00 02:00"))
  newer.bookings.add(booking("Cy 01:00 03:00"))
  is_heard = each(true, false)
  save_in_another_tab(tab, newer, is_heard: is_heard)
  if not is_heard { tab.click("Save") }
  save_booking(tab, "Cy", "20:00", "01:30")
  expect refusal(tab) == "Cy is already booked for 01:00–03:00." and saved_plan(tab) == newer
  save_booking(tab, "Cy", "20:00", "01:00")
  newer.bookings.change(booking("Cy 20:00 00:00"), booking("Cy 20:00 01:00"))
  expect saved_plan(tab) == newer
}

test "a booking that another tab has removed isn't brought back, and no other goes in its place" {
  (tab, other) = (open_booked_example(), open_tab("/"))
  for it in [tab, other] { it.click("Edit Cy, 20:00–00:00") }

  other.click("Remove")
  tab.click(each("Save", "Remove"))
  expect refusal(tab) == "Another tab has changed or removed this booking."
  expect saved_plan(tab).bookings.all.size == 5
}

test "a booking's part inside the opening hours is drawn, in its person's lane" {
  tab = open_with(Plan {
    ..samples.short_night(),
    bookings: samples.roster([
      "Ann 20:00 23:00", "Bo 13:00 22:00", "Cy 22:30 00:00", "ann 00:30 04:00",
    ]),
  })

  expect tab.texts(css(".booking b")) == ["Ann", "Cy", "ann"]
  (columns, bars) = (tab.bounding_boxes(css(".stair")), tab.bounding_boxes(css(".booking")))
  for index, (first, count) in [(0, 2.0), (1, 3.0), (5, 1.0)] {
    expect bars[index].x.is_near(columns[first].x, 2.0)
    expect bars[index].width.is_near(columns[first].width * count, 3.0)
  }

  expect bars[0].y == bars[2].y and bars[1].y > bars[0].y + bars[0].height
}

test "closing early hides a booking, which is kept whole and can still be edited" {
  tab = open_booked_example()
  before = figures(tab)
  tab.type("The line closes at", "02:00")
  expect figures(tab)[1] == "Shifts to fill 3 from 20:00"
  expect figures(tab)[2].starts_with("Hours on duty 39 ")
  expect tab.texts(css(".booking b")) == ["Ann", "Ben", "Cy", "Dee", "Eli"]
  export_by(tab, "Copy the shifts")
  copied = tab.copied() else ""
  expect copied.contains("21:00–04:00: Dee") and not copied.contains("Flo")

  tab.click("Edit Flo, 02:00–08:00")
  save_booking(tab, "Flo", "03:00", "09:00")
  expect listed(tab).last() == "Flo 03:00–09:00, while the line is closed"
  tab.click("Undo")
  tab.reload()
  tab.type("The line closes at", "08:00")
  expect saved_plan(tab) == booked_example() and figures(tab) == before
}

test "the bookings are enough just when they also meet the minimum and any spare" {
  tab = open_with(Plan {
    ..samples.short_night(),
    calls: starters.curve_through(:calls, [(20, 5)]),
    bookings: samples.roster(["Ann 22:00 01:00"]),
  })

  if each(false, true) {
    for control in ["1-hour shifts", "2-hour shifts"] { tab.click(control) }
  }

  expect tab.is_visible(enough)
  export_by(tab, "Copy the shifts")
  expect tab.copied() == "22:00–01:00: Ann"
  tab.click("Keep one spare on duty")
  expect not tab.is_visible(enough)
  tab.click("Undo")
  enter(tab, :minimum, "2")
  expect not tab.is_visible(enough)
}

test "the largest plan opens from its file, fits a phone, and has room for no more bookings" {
  set_time_limit(120s)
  tab = open_tab("/")
  open_file(tab, json.encode(largest_plan()))
  expect tab.count(css(".booking")) == 100
  tab.click("Booked only")
  for width in [340, 830, 1280] {
    tab.resize(width, 800)
    expect not tab.overflows_horizontally(css("html"))
      and not tab.overflows_horizontally(css(".bar"))
  }

  tab.click("Add a booking")
  enter_name(tab, "Gil")
  expect refusal(tab) == "A plan can hold 100 bookings at most."
  expect saved_plan(tab) == largest_plan()
}
