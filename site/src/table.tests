import test_tabs { css }
import ./entries { enter }
import ./pages { open_short_night }

with test_tabs

// The shares and the waits here were worked out separately, with 60-digit decimals.
test "the table has each half hour's figures" {
  tab = open_short_night()
  tab.click("Every half hour as a table")
  expect tab.texts(css("tbody tr")) == [
    "22:00–22:30 0 20 0 0 No calls No calls",
    "22:30–23:00 3 20 3 3 91% 55 s 68% 6.7 min",
    "23:00–23:30 12 20 7 7 88% 54 s 74% 2.8 min",
    "23:30–00:00 6 20 4 4 84% 1.7 min 57% 8.9 min",
    "00:00–00:30 1.5 20 2 2 90% 80 s 51% 20 min",
    "00:30–01:00 0.5 20 1 2 98% 8 s 84% 4.0 min",
  ]
}

test "an overloaded half hour has no wait in the table" {
  tab = open_short_night()
  enter(tab, :percent, "50")
  tab.click("Every half hour as a table")
  expect tab.texts(css("tbody tr"))[1] == "22:30–23:00 3 20 2 2 68% 6.7 min Overloaded"
}

test "with no shifts, the table has only the need" {
  tab = open_short_night()
  tab.click("1-hour shifts")
  tab.click("2-hour shifts")
  tab.click("Every half hour as a table")
  expect tab.texts(css("tbody tr"))[2] == "23:00–23:30 12 20 7"
}
