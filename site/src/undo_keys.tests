// Ctrl+Z in the fields and the dialogs. The browser has one undo history for all of a page's
// fields, which the simulated one doesn't, so these tests measure something to be run in Chromium.
import test_tabs { BrowserTab, css, open_tab }
import ./pages { enter, saved_plan }

with test_tabs

const percent = "Percent of calls to answer in time"
const seconds = "Seconds to answer within"

fn open_in_chromium() -> BrowserTab {
  tab = open_tab("/")
  _ = tab.bounding_box(css("h1"))
  tab
}

// The target, once it's known that the fields show the one that's saved.
fn target(tab: BrowserTab) -> Text {
  saved = saved_plan(tab).target
  expect (tab.value(percent), tab.value(seconds)) == ("{saved.percent}", "{saved.seconds}")
  "{saved.percent}% in {saved.seconds}"
}

// The need at the peak, the shifts to fill and the hours on duty.
fn outcome(tab: BrowserTab) -> Text { tab.texts(css(".figures b"))[..3].join(" ") }

test "Ctrl+Z in a dialog leaves the percent alone, and Undo then shows the old one" {
  tab = open_in_chromium()
  enter(tab, percent, "95")
  tab.click(each("Add a booking", "Add counts"))
  tab.press("ctrl+z")
  tab.click("Cancel")
  expect target(tab) == "95% in 60" and outcome(tab) == "9 11 70"
  tab.click("Undo")
  expect target(tab) == "80% in 60" and outcome(tab) == "8 9 54"
}

test "in a number field, Ctrl+Z drops an entry or else undoes, and Ctrl+Shift+Z redoes" {
  tab = open_in_chromium()
  modifier = each("ctrl", "meta")
  enter(tab, percent, "95")
  enter(tab, seconds, "20")
  tab.press("{modifier}+z")
  expect target(tab) == "95% in 60"
  tab.press("{modifier}+z")
  expect target(tab) == "80% in 60"
  tab.press("{modifier}+shift+z")
  expect target(tab) == "95% in 60" and tab.is_focused(seconds)

  tab.type(seconds, "30")
  tab.press("{modifier}+z")
  expect target(tab) == "95% in 60"
  tab.click(css("h1"))
  expect target(tab) == "95% in 60" and tab.is_enabled("Redo")
  tab.reload()
  expect target(tab) == "95% in 60"
}
