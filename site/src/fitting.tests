import test_tabs { BrowserTab, css, open_tab }
import ./entries { enter }
import ./pages { call_points, saved_plan }
import ./rules/starters

with test_tabs

// The table has nine columns, and these are their places.
table Column | index: Int {
  calls      | 1
  minutes    | 2
  need       | 3
}

fn open_example() -> BrowserTab {
  tab = open_tab("/")
  tab.click("Every half hour as a table")
  tab
}

fn shown(tab: BrowserTab, column: Column, times: Str) -> Text {
  rows = tab.texts(css("tbody tr > *")).chunks(9)
  cells = times.words().list().map(time => {
    row = rows.first_where(row => row[0].starts_with(time)) else panic("{time} has no row")
    Text(row[column.index])
  })

  cells.join(" ")
}

test "Fit keeps what she drew after closing time" {
  tab = open_example()
  tab.type("The line closes at", "00:00")
  tab.click("Fit calls to the counts")
  evening = "20:00 20:30 21:00 21:30 22:00 22:30 23:00 23:30"
  for closes in ["00:00", "08:00"] {
    tab.type("The line closes at", closes)
    expect shown(tab, :calls, evening) == "9.3 9.3 9.3 10.6 13.1 14.4 14.4 14.4"
    expect shown(tab, :need, evening) == "4 4 5 5 6 7 7 7"
  }

  expect shown(tab, :calls, "01:30 04:30 07:30") == "8.5 2.5 0.5"
  expect shown(tab, :need, "01:30 04:30 07:30") == "6 3 1"

  // Two of these steps are the changes of hours.
  for _ in 0..3 { tab.click("Undo") }

  expect saved_plan(tab) == starters.example()
}

test "Fit keeps what she drew before opening time" {
  tab = open_example()
  tab.type("The line opens at", "01:00")
  tab.click("Fit minutes to the counts")
  for opens in ["01:00", "20:00"] {
    tab.type("The line opens at", opens)
    expect shown(tab, :minutes, "01:00 01:30 02:30 07:30") == "23.7 23.7 23.2 11"
  }

  expect shown(tab, :minutes, "20:00 23:30") == "14 18"
}

// The fit ends at 22:30, with the mean of 11, 12 and 17, and would lean toward her 16 at 23:00.
test "a fit that ends in the last half hour isn't bent, even after a reload or a nudge" {
  tab = open_example()
  tab.type("The line closes at", "23:00")
  tab.click("Fit calls to the counts")
  tab.reload()
  tab.click("Every half hour as a table")
  expect call_points(tab) == "9.3 13.3"
  expect shown(tab, :calls, "21:00 21:30 22:00 22:30") == "9.3 10.3 12.3 13.3"

  fitted = saved_plan(tab)
  for key in ["up", "down", "right"] { tab.press_in("Calls per hour at 22:30", key) }

  for figure in ["15", "13.3"] { enter(tab, :calls, figure) }

  expect saved_plan(tab) == fitted
}
