import test_tabs { css }
import ./entries { enter }
import ./pages { figures, needs, open_short_night, open_with, panel_title, shifts_shown }
import ./rules/clock { Night }
import ./rules/coverage
import ./rules/plan { Plan }
import ./rules/samples
import ./rules/shifts { ShiftRules }
import ./rules/starters

with test_tabs

test "the shifts are listed by their start, and drawn over their half hours" {
  tab = open_short_night()
  expect shifts_shown(tab) == ["22:30–23:30×3", "23:00–00:00×2", "23:00–01:00×2"]
  expect tab.name_of(css(".stair:last-child")) == "00:30: 1 needed, 2 on duty"

  columns = tab.bounding_boxes(css(".stair"))
  bars = tab.bounding_boxes(css(".bar"))
  for index, (first, count) in [(1, 2.0), (2, 2.0), (2, 4.0)] {
    expect bars[index].x.is_near(columns[first].x, 2.0)
    expect bars[index].width.is_near(columns[first].width * count, 3.0)
  }
}

test "only allowed lengths and starts are proposed" {
  tab = open_short_night()
  tab.click("2-hour shifts")
  tab.click("Start only on the hour")
  expect shifts_shown(tab) == ["22:00–23:00×3", "23:00–00:00×7", "00:00–01:00×2"]
  tab.click("3-hour shifts")
  tab.click("1-hour shifts")
  expect shifts_shown(tab) == ["22:00–01:00×7"]
  expect tab.texts(css(".lengths [aria-pressed=true]")) == ["3h"]
}

test "with no length that fits, the page says so and still shows the need" {
  tab = open_short_night()
  tab.click("1-hour shifts")
  tab.click("2-hour shifts")
  expect tab.is_visible("Choose at least one shift length.")
  tab.click("4-hour shifts")
  expect tab.is_visible("The line is open for 3 hours, so allow a shift that's no longer.")
  expect shifts_shown(tab).is_empty() and needs(tab) == "0 3 7 4 2 1"
}

test "a night of one hour takes a shift of one hour, even for under one call" {
  tab = open_with(starters.blank())
  tab.type("The line closes at", "21:00")
  expect tab.is_visible("The line is open for 1 hour, so allow a shift that's no longer.")
  tab.click("Export")
  expect tab.is_disabled("Copy the shifts")
  tab.press("escape")
  tab.click("Add a booking")
  expect tab.texts(css("dialog option:checked")) == ["20:00", "21:00"]
  tab.click("Cancel")

  tab.click("1-hour shifts")
  expect panel_title(tab) == "20:00–20:30"
  enter(tab, :calls, "0.3")
  expect needs(tab) == "1 1" and tab.has_text(css(".reason"), "nonstop work for under 0.1 people")
  expect figures(tab)[1..] == [
    "Shifts to fill 1 from 20:00",
    "Hours on duty 1 0 spare",
    "Answered in time 89% of under one call",
  ]
}

test "a minimum staffs a night that has no calls" {
  tab = open_with(Plan {
    ..samples.short_night(),
    calls: starters.curve_through(:calls, [(20, 0)]),
  })

  expect tab.is_visible("No calls are expected, so nobody has to come in.")
  tab.click("3-hour shifts")
  enter(tab, :minimum, "2")
  expect shifts_shown(tab) == ["22:00–01:00×2"] and needs(tab) == "0 0 0 0 0 0"
}

test "a minimum that makes no sense changes nothing" {
  tab = open_short_night()
  enter(tab, :minimum, each("-1", "100", "1.5", "two", ""))
  expect tab.is_disabled("Undo")
}

test "on a phone, a short shift's start and its people are both shown whole" {
  var plan = Plan { ..samples.short_night(), night: Night { opens: 4, closes: 22 } }
  plan.minimum_on_duty = 12
  plan.allow_length(2, false)
  tab = open_with(plan)
  tab.resize(390, 800)
  expect not tab.overflows_horizontally(css(".bar"))
  expect shifts_shown(tab).first() == "16:00×12"
}

// This has bars of one length, from one person to over a hundred, across the longest night.
test "every bar shows its start and its people whole, on any screen and on paper" {
  set_time_limit(120s)
  plan = Plan {
    ..samples.short_night(),
    night: Night { opens: 0, closes: 24 },
    calls: starters.curve_through(:calls, [(6, 1), (24, 3000), (40, 10)]),
    shift_rules: ShiftRules { hours: [each(1, 3, 8)], starts_on_the_hour: false },
  }

  tab = open_with(plan)
  for (width, is_printing) in [
    (340, false), (390, false), (600, false), (760, true), (1280, false), (1600, false),
  ] {
    tab.resize(width, 800)
    tab.set_printing(is_printing)
    expect not tab.overflows_horizontally(css(".bar"))
    (shown, proposed) = (shifts_shown(tab), coverage.of(plan).shifts)
    expect shown.size == proposed.size
    for index, shift in proposed {
      expect shown[index].starts_with(clock.time_of(shift.start))
      expect shift.people == 1 or shown[index].ends_with("×{shift.people}")
    }
  }
}
