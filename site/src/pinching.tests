// More than one finger never changes the plan.
import test_tabs { BrowserTab, css }
import ./pages { call_points, open_short_night, open_with, saved_plan }
import ./pointer {
  calls_at, drag_down, finger_drag, middle_of, minutes_chart, move_finger, put_finger,
}
import ./rules/plan { Plan }
import ./rules/samples
import ./rules/starters

with test_tabs

const peak = "Calls per hour at 23:00"
const bar = "Ann, 22:00–04:00"

fn with_ann() -> Plan {
  Plan { ..starters.example(), bookings: samples.roster(["Ann 22:00 04:00"]) }
}

// It's tall enough that no step has to scroll.
fn open_phone() -> BrowserTab {
  tab = open_with(with_ann())
  tab.resize(390, 2000)
  tab
}

fn is_untouched(tab: BrowserTab) -> Bool {
  saved_plan(tab) == with_ann()
    and tab.is_disabled("Undo")
    and tab.count(css("[aria-label='{peak}'][aria-valuenow='16']")) == 1
    and tab.count(css(".tone-minutes .handle")) == 4
    and tab.is_visible(bar)
}

test "a pinch on the peak or on a booking changes nothing" {
  tab = open_phone()
  place = middle_of(tab, each(peak, bar))
  put_finger(tab, place)
  put_finger(tab, place.plus(across: 25.0), finger: 2)
  move_finger(tab, place.plus(across: -40.0, down: 10.0))
  move_finger(tab, place.plus(across: 65.0, down: -10.0), finger: 2)
  (first, last) = each((1, 2), (2, 1))
  tab.finger_up(finger: first)
  move_finger(tab, place.plus(across: -60.0, down: 40.0), finger: last)
  tab.finger_up(finger: last)
  expect is_untouched(tab)
}

type Order = other_finger_first | both_at_rest | already_dragging | back_down_again

test "wherever and whenever another finger lands, nothing is dragged until both have lifted" {
  set_time_limit(120s)
  tab = open_phone()
  held = middle_of(tab, each(peak, minutes_chart, bar))

  // The browser doesn't take a move this way for a scroll.
  pulled = held.plus(across: 45.0, down: 10.0)
  order = each(Order.all)
  for elsewhere in ["Calls per hour at 04:30", bar, css("h1"), "Undo"] {
    other = middle_of(tab, elsewhere).plus(across: -5.0)
    if order == :other_finger_first { put_finger(tab, other, finger: 2) }
    put_finger(tab, held)
    if order == :already_dragging {
      move_finger(tab, pulled)
      expect not is_untouched(tab)
    }

    if order != :other_finger_first { put_finger(tab, other, finger: 2) }
    expect is_untouched(tab)
    if order == :back_down_again {
      tab.finger_up()
      put_finger(tab, held)
    }

    tab.finger_up(finger: 2)
    move_finger(tab, pulled.plus(across: 20.0))
    tab.finger_up()
    expect is_untouched(tab)
  }

  finger_drag(tab, held, pulled)
  expect saved_plan(tab) != with_ann()
}

test "a mouse can't drag during a pinch either" {
  tab = open_phone()
  (point, rest) = (middle_of(tab, peak), middle_of(tab, css("h1")))
  for finger in 1..=2 {
    put_finger(tab, rest.plus(across: F64(finger) * 20.0), finger: finger)
  }

  for finger in 1..=2 {
    tab.finger_up(finger: finger)
    drag_down(tab, point, 40.0)
    expect is_untouched(tab) == (finger == 1)
  }
}

test "a second finger doesn't take over a drag, and the first doesn't go on with it" {
  tab = open_short_night()
  put_finger(tab, calls_at(tab, 2, 12.0))
  put_finger(tab, calls_at(tab, 3, 6.0), finger: 2)
  move_finger(tab, calls_at(tab, 3, 12.0), finger: 2)
  tab.finger_up(finger: 2)
  move_finger(tab, calls_at(tab, 2, 6.0))
  tab.finger_up()
  expect call_points(tab) == "0 3 12 6 1.5 0.5" and tab.is_disabled("Undo")
}
