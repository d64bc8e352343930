// Places on the page, and the steps that the page tests take there with a mouse or a finger.
import test_tabs { BrowserTab, css }

const whole_page = css("body")
pub const calls_chart = css(".tone-calls .surface")
pub const minutes_chart = css(".tone-minutes .surface")

// In pixels from the top left corner of `frame`.
pub data Place { frame: Text, x: F64, y: F64 }

pub fn Place.plus(self, across: F64 = 0.0, down: F64 = 0.0) -> Place {
  Place { ..self, x: @x + across, y: @y + down }
}

// `across` and `down` are shares of the frame's width and height.
pub fn place_in(tab: BrowserTab, frame: Str, across: F64, down: F64) -> Place {
  box = tab.bounding_box(frame)
  Place { frame, x: across * box.width, y: down * box.height }
}

pub fn middle_of(tab: BrowserTab, target: Str, frame: Str = whole_page) -> Place {
  (box, origin) = (tab.bounding_box(target), tab.bounding_box(frame))
  Place { frame, x: box.x + box.width / 2.0 - origin.x, y: box.y + box.height / 2.0 - origin.y }
}

// A place on the short night's chart of calls, which has six columns and an axis of 15.
pub fn calls_at(tab: BrowserTab, column: Int, calls_an_hour: F64) -> Place {
  place_in(tab, calls_chart, (F64(column) + 0.5) / 6.0, 1.0 - calls_an_hour / 15.0)
}

pub fn point_at(tab: BrowserTab, place: Place) { tab.point_at(place.frame, place.x, place.y) }

// Presses the mouse at the first place, moves it through the rest, and keeps it held.
pub fn pull(tab: BrowserTab, path: [Place]) {
  point_at(tab, path[0])
  tab.pointer_down()
  for place in path[1..] { point_at(tab, place) }
}

pub fn drag(tab: BrowserTab, from: Place, to: Place) {
  pull(tab, [from, to])
  tab.pointer_up()
}

pub fn drag_down(tab: BrowserTab, from: Place, pixels: F64) {
  drag(tab, from, from.plus(down: pixels))
}

pub fn click_at(tab: BrowserTab, place: Place) { drag(tab, place, place) }

pub fn put_finger(tab: BrowserTab, place: Place, finger: Int = 1) {
  tab.finger_down(place.frame, place.x, place.y, finger: finger)
}

pub fn move_finger(tab: BrowserTab, place: Place, finger: Int = 1) {
  tab.finger_move(place.frame, place.x, place.y, finger: finger)
}

pub fn finger_drag(tab: BrowserTab, from: Place, to: Place) {
  put_finger(tab, from)
  move_finger(tab, to)
  tab.finger_up()
}

pub fn tap_at(tab: BrowserTab, place: Place) {
  put_finger(tab, place)
  tab.finger_up()
}

// Takes the short night's peak from 12 calls an hour down to 3, and keeps it held.
pub fn pull_peak_down(tab: BrowserTab) {
  pull(tab, [12.0, 9.0, 3.0].map(calls_an_hour => calls_at(tab, 2, calls_an_hour)))
}
