// A field takes effect when it's left, which a mouse and a finger do in different ways.
import json
import test_tabs { BrowserTab, css, open_tab, wait }
import ./pages { enter, open_short_night, storage_key }
import ./rules/plan { Plan }

with test_tabs

table Field | label: Str                           | entry: Int {
  calls     | "calls per hour"                     | 9
  minutes   | "minutes per call"                   | 10
  percent   | "Percent of calls to answer in time" | 95
  seconds   | "Seconds to answer within"           | 20
  minimum   | "Never fewer than this many on duty" | 3
}

fn planned(plan: Plan, field: Field) -> Int {
  match field {
    :calls => plan.traffic_at(22).calls / 10
    :minutes => plan.traffic_at(22).minutes / 10
    :percent => plan.target.percent
    :seconds => plan.target.seconds
    :minimum => plan.minimum_on_duty
  }
}

table refusal(field: Field) -> Str {
  :calls   => "Choose from 0 to 300 calls per hour."
  :minutes => "Choose from 0.5 to 120 minutes per call."
  :percent => "Choose from 50 to 99 percent, as a whole number."
  :seconds => "Choose from 0 to 900 seconds, as a whole number."
  :minimum => "Choose from 0 to 99 people, as a whole number."
}

// This takes in Stet's own notices, as well as the page's.
fn notices(tab: BrowserTab) -> List<Text> {
  tab.texts(css(".toast, #notices > *")).map(text => text.replace(" ×", ""))
}

test "a refused entry is told what would do" {
  tab = open_tab("/")
  for (field, entry, value) in [
    (Field.percent, "100", "80"), (Field.seconds, "1.5", "60"), (Field.minimum, "abc", "1"),
    (Field.calls, "abc", "16"), (Field.minutes, "abc", "17.2"),
  ] {
    enter(tab, field.label, entry)
    expect notices(tab) == [refusal(field)]
    expect tab.value(field.label) == value and tab.is_disabled("Undo")
    wait(6s)
  }
}

type Gesture = mouse_drag | finger_tap | finger_drag

test "whatever is typed is planned with, once she goes on to a curve" {
  set_time_limit(120s)
  (field, gesture) = (each(Field.all), each(Gesture.all))
  tab = open_short_night()
  tab.type(field.label, "{field.entry}")

  // This is the point at 23:30, and the figures were typed for 23:00.
  plot = css(".tone-calls .surface")
  box = tab.bounding_box(plot)
  (x, y) = (box.width * 3.5 / 6.0, box.height * 0.6)
  if gesture == :mouse_drag {
    tab.point_at(plot, x, y)
    tab.pointer_down()
    tab.point_at(plot, x, y + 30.0)
    tab.pointer_up()
  } else {
    tab.finger_down(plot, x, y)
    if gesture == :finger_drag { tab.finger_move(plot, x, y + 30.0) }
    tab.finger_up()
  }

  expect planned(json.decode<Plan>(tab.stored(:local, storage_key) else ""), field) == field.entry
}
