import test_tabs { css, open_tab }
import ./pages {
  export_by, figures, is_asking, needs, open_booked_example, shifts_shown, start_over,
}

with test_tabs

test "the proposed shifts fill what six volunteers leave" {
  example_needs = needs(open_tab("/", browser: "laptop"))
  tab = open_booked_example()
  expect needs(tab) == example_needs
  expect shifts_shown(tab) == ["20:00–02:00", "22:30–06:30", "23:00–03:00"]
  expect figures(tab) == [
    "Most needed 8 first at 23:00",
    "Shifts to fill 3 from 20:00",
    "Hours on duty 55 2 spare",
    "Answered in time 88% of about 87 calls",
  ]

  export_by(tab, "Copy the shifts")
  expect tab.copied()?.lines() == [
    "20:00–00:00: Cy", "20:00–02:00: Ann", "20:00–02:00: Ben", "21:00–04:00: Dee",
    "22:00–06:00: Eli", "02:00–08:00: Flo", "20:00–02:00: 1 person", "22:30–06:30: 1 person",
    "23:00–03:00: 1 person",
  ]

  start_over(tab, "With the example")
  expect is_asking(tab)
}
