// More than one finger never changes the plan.
import test_tabs { BrowserTab, css }
import ./pages { open_with, saved_plan }
import ./rules/plan { Plan }
import ./rules/samples
import ./rules/starters

with test_tabs

const body = css("body")
const peak = "Calls per hour at 23:00"
const bar = "Ann, 22:00–04:00"

fn planned() -> Plan {
  Plan { ..starters.example(), bookings: samples.roster(["Ann 22:00 04:00"]) }
}

// It's tall enough that no step has to scroll.
fn open_phone() -> BrowserTab {
  tab = open_with(planned())
  tab.resize(390, 2000)
  tab
}

fn middle_of(tab: BrowserTab, target: Str) -> (F64, F64) {
  (box, page) = (tab.bounding_box(target), tab.bounding_box(body))
  (box.x + box.width / 2.0 - page.x, box.y + box.height / 2.0 - page.y)
}

fn is_untouched(tab: BrowserTab) -> Bool {
  saved_plan(tab) == planned()
    and tab.is_disabled("Undo")
    and tab.attribute(peak, "aria-valuenow") == "16"
    and tab.is_visible(bar)
}

test "a pinch on the peak or on a booking changes nothing" {
  tab = open_phone()
  (x, y) = middle_of(tab, each(peak, bar))
  tab.finger_down(body, x, y)
  tab.finger_down(body, x + 25.0, y, finger: 2)
  tab.finger_move(body, x - 40.0, y + 10.0)
  tab.finger_move(body, x + 65.0, y - 10.0, finger: 2)
  (first, last) = each((1, 2), (2, 1))
  tab.finger_up(finger: first)
  tab.finger_move(body, x - 60.0, y + 40.0, finger: last)
  tab.finger_up(finger: last)
  expect is_untouched(tab)
}
