// Dragging a booking's bar.
import test_tabs { BrowserTab, css, wait }
import ./entries { type_in }
import ./pages {
  figures, open_booked_example, open_with, save_in_another_tab, saved_plan, shifts_shown,
}
import ./pointer {
  Place, finger_drag, middle_of, move_finger, place_in, point_at, pull, put_finger,
}
import ./rules/plan { Plan }
import ./rules/samples { booked_example }

with test_tabs

const plot = css(".tone-shift .plot")

// A place in a person's lane, `across` half hours after 20:00.
fn in_lane(tab: BrowserTab, lane: Int, across: F64) -> Place {
  bar = middle_of(tab, css(".roster li:nth-child({lane + 1}) .booking"), frame: plot)
  Place { ..place_in(tab, plot, across / 24.0, 0.0), y: bar.y }
}

fn pull_along(tab: BrowserTab, lane: Int, from: F64, to: F64) {
  pull(tab, [from, (from + to) / 2.0, to].map(across => in_lane(tab, lane, across)))
}

fn spans(tab: BrowserTab) -> List<Text> { saved_plan(tab).bookings.all.map(it => it.span()) }

fn is_untouched(tab: BrowserTab) -> Bool {
  saved_plan(tab) == booked_example()
    and tab.is_disabled("Undo")
    and tab.is_visible("Cy, 20:00–00:00")
    and tab.value("Who is absent") == ""
}

test "the page follows a bar's drag, which is saved at its end, and undone in one step" {
  tab = open_booked_example()
  pull_along(tab, 2, 4.0, 8.0)
  expect shifts_shown(tab) == ["20:00–00:00", "20:00–04:00", "23:00–07:00"]
  expect figures(tab)[2].starts_with("Hours on duty 57 ") and saved_plan(tab) == booked_example()
  tab.pointer_up()
  expect spans(tab)[2] == "22:00–02:00"
  tab.click("Undo")
  expect is_untouched(tab)
}

test "Escape or Undo abandons a bar's drag" {
  tab = open_booked_example()

  // The bar's tooltip has time to show, and mustn't take the key.
  point_at(tab, in_lane(tab, 2, 4.0))
  wait(2s)
  pull_along(tab, 2, 4.0, 8.0)
  wait(2s)
  tab.press(each("escape", "ctrl+z"))
  point_at(tab, in_lane(tab, 2, 6.0))
  tab.pointer_up()
  expect is_untouched(tab)

  // The next click is a click again.
  tab.click("Cy, 20:00–00:00")
  expect tab.texts(css(".booking[aria-pressed=true] b")) == ["Cy"] and tab.is_disabled("Undo")
}

test "either end can be dragged, but not to the other or past it" {
  tab = open_booked_example()
  (from, to, span) = each(
    (4.15, 2.15, "21:00–06:00"),
    (19.85, 22.85, "22:00–07:30"),
    (4.15, 20.15, "05:30–06:00"),
    (4.15, 23.0, "05:30–06:00"),
    (19.85, 1.0, "22:00–22:30"),
  )

  pull_along(tab, 4, from, to)
  tab.pointer_up()
  expect spans(tab)[4] == span
}

test "an end can be dragged to a time when there are no changeovers" {
  tab = open_with(samples.avoiding_changeovers(booked_example(), "02:00", "05:00"))
  pull_along(tab, 3, 15.85, 14.85)
  tab.pointer_up()
  expect spans(tab)[3] == "21:00–03:30"
}

test "a bar stays held while its drag makes a changeover unavoidable" {
  tab = open_with(samples.avoiding_changeovers(booked_example(), "07:00", "09:00"))
  pull_along(tab, 5, 18.0, 16.0)
  expect tab.has_text(css(".tone-shift [role=alert]"), "couldn't be avoided")
  point_at(tab, in_lane(tab, 5, 19.0))
  tab.pointer_up()
  expect spans(tab)[5] == "02:30–08:30" and not tab.is_checked("Booked only")
}

test "a bar stays held as it passes over its person's other booking" {
  tab = open_with(Plan {
    ..booked_example(),
    bookings: samples.roster(["Cy 20:00 22:00", "cy 23:00 00:00"]),
  })

  pull_along(tab, 0, 2.0, 8.0)
  expect tab.is_visible("Cy, 21:00–23:00")
  point_at(tab, in_lane(tab, 0, 14.0))
  tab.pointer_up()
  expect spans(tab) == ["02:00–04:00", "23:00–00:00"]
}

test "a finger's shaky tap chooses a person, and its drag moves the bar unless it's interrupted" {
  tab = open_booked_example()
  tab.resize(390, 800)
  middle = in_lane(tab, 2, 4.0)
  put_finger(tab, middle)
  move_finger(tab, middle.plus(across: 40.0))
  tab.cancel_touch()
  expect is_untouched(tab)

  finger_drag(tab, middle, middle.plus(across: 12.0))
  expect tab.texts(css(".booking[aria-pressed=true] b")) == ["Cy"] and tab.is_disabled("Undo")

  finger_drag(tab, middle, in_lane(tab, 2, 8.0))
  expect spans(tab)[2] == "22:00–02:00"
}

test "an entry that's under way is kept, and so is the drag that ends it" {
  tab = open_booked_example()
  type_in(tab, :minimum, "2")
  pull_along(tab, 2, 4.0, 8.0)
  tab.pointer_up()
  expect saved_plan(tab).minimum_on_duty == 2 and spans(tab)[2] == "22:00–02:00"
}

test "another tab's change ends a bar's drag, and is kept" {
  tab = open_booked_example()
  pull_along(tab, 2, 4.0, 8.0)
  var newer = booked_example()
  newer.bookings.add(samples.booking("Cy 01:00 03:00"))
  save_in_another_tab(tab, newer, is_heard: each(true, false))
  tab.pointer_up()
  expect saved_plan(tab) == newer and tab.is_visible("Cy, 20:00–00:00")
}
