// When the browser can't save the plan, or read it back.
import test_tabs
import ./pages { call_points, open_short_night, open_with_text }

with test_tabs

test "the page still works when the browser can't save" {
  tab = open_short_night()
  tab.set_storage_full(true)
  tab.press_in("Calls per hour at 23:00", "up")
  tab.press("up")
  expect call_points(tab) == "0 3 13 6 1.5 0.5"
}

test "a saved plan that can't be read is reported" {
  tab = open_with_text("[")
  expect tab.is_visible("The saved plan couldn't be read, so this is the example.")
}
