// More than one finger never changes the plan.
import test_tabs { BrowserTab, css }
import ./pages { open_with, saved_plan }
import ./rules/plan { Plan }
import ./rules/samples
import ./rules/starters

with test_tabs

const body = css("body")
const peak = "Calls per hour at 23:00"
const bar = "Ann, 22:00–04:00"

fn planned() -> Plan {
  Plan { ..starters.example(), bookings: samples.roster(["Ann 22:00 04:00"]) }
}

// It's tall enough that no step has to scroll.
fn open_phone() -> BrowserTab {
  tab = open_with(planned())
  tab.resize(390, 2000)
  tab
}

fn middle_of(tab: BrowserTab, target: Str) -> (F64, F64) {
  (box, page) = (tab.bounding_box(target), tab.bounding_box(body))
  (box.x + box.width / 2.0 - page.x, box.y + box.height / 2.0 - page.y)
}

fn is_untouched(tab: BrowserTab) -> Bool {
  saved_plan(tab) == planned()
    and tab.is_disabled("Undo")
    and tab.count(css("[aria-label='{peak}'][aria-valuenow='16']")) == 1
    and tab.count(css(".tone-minutes .handle")) == 4
    and tab.is_visible(bar)
}

test "a pinch on the peak or on a booking changes nothing" {
  tab = open_phone()
  (x, y) = middle_of(tab, each(peak, bar))
  tab.finger_down(body, x, y)
  tab.finger_down(body, x + 25.0, y, finger: 2)
  tab.finger_move(body, x - 40.0, y + 10.0)
  tab.finger_move(body, x + 65.0, y - 10.0, finger: 2)
  (first, last) = each((1, 2), (2, 1))
  tab.finger_up(finger: first)
  tab.finger_move(body, x - 60.0, y + 40.0, finger: last)
  tab.finger_up(finger: last)
  expect is_untouched(tab)
}

// Drags a finger that's down at this place, in a way that the browser doesn't take for a scroll.
fn pull(tab: BrowserTab, place: (F64, F64), finger: Int) {
  tab.finger_move(body, place.0 + 45.0, place.1 + 10.0, finger: finger)
}

type Order = other_finger_first | both_at_rest | already_dragging | back_down_again

test "wherever and whenever another finger lands, nothing is dragged until both have lifted" {
  set_time_limit(120s)
  tab = open_phone()
  held = middle_of(tab, each(peak, css(".tone-minutes .surface"), bar))
  order = each(Order.all)
  for elsewhere in ["Calls per hour at 04:30", bar, css("h1"), "Undo"] {
    (x, y) = middle_of(tab, elsewhere)
    if order == :other_finger_first { tab.finger_down(body, x - 5.0, y, finger: 2) }
    tab.finger_down(body, held.0, held.1)
    if order == :already_dragging {
      pull(tab, held, 1)
      expect not is_untouched(tab)
    }

    if order != :other_finger_first { tab.finger_down(body, x - 5.0, y, finger: 2) }
    expect is_untouched(tab)
    if order == :back_down_again {
      tab.finger_up()
      tab.finger_down(body, held.0, held.1)
    }

    tab.finger_up(finger: 2)
    pull(tab, (held.0 + 20.0, held.1), 1)
    tab.finger_up()
    expect is_untouched(tab)
  }

  tab.finger_down(body, held.0, held.1)
  pull(tab, held, 1)
  tab.finger_up()
  expect saved_plan(tab) != planned()
}

test "a mouse can't drag during a pinch either" {
  tab = open_phone()
  ((x, y), rest) = (middle_of(tab, peak), middle_of(tab, css("h1")))
  for finger in 1..=2 {
    tab.finger_down(body, rest.0 + F64(finger) * 20.0, rest.1, finger: finger)
  }

  for finger in 1..=2 {
    tab.finger_up(finger: finger)
    tab.point_at(body, x, y)
    tab.pointer_down()
    tab.point_at(body, x, y + 40.0)
    tab.pointer_up()
    expect is_untouched(tab) == (finger == 1)
  }
}
