// A curve's points. They take the keys themselves, and leave the pointer to the chart under them.
import ../focus
import ../rules/axis { Axis }
import ../rules/clock
import ../rules/curve { Curve, Measure, Point }
import ../rules/drag
import ../state
import ./timeline { percent_along }

pub view Handle(title: Str, measure: Measure, point: Point, scale: Axis) {
  fn nudge(sideways: Int, notches: Int) {
    at = state.night.nearest(point.at + sideways)
    tenths = point.tenths + notches * drag.notch_on(scale)
    index = state.plan.curve(measure).point_index(point.at) else return
    if state.change(it => it.change_curve(measure, shape => shape.move(index, at, tenths))) {
      focus.choose(state.plan.curve(measure).points[index].at)
    }
  }

  fn press_key(event: KeyEvent) {
    if event.ctrl or event.meta or event.alt or state.dragging is not none { return }
    match event.key {
      "ArrowUp" => nudge(0, 1)
      "ArrowDown" => nudge(0, -1)
      "PageUp" => nudge(0, 10)
      "PageDown" => nudge(0, -10)
      "ArrowLeft" => nudge(-1, 0)
      "ArrowRight" => nudge(1, 0)
      "Delete" | "Backspace" => {
        state.change(it => it.change_curve(measure, shape => shape.remove(point.at)))
      }
      else => return
    }

    event.prevent_default()
  }

  <div
    class="handle"
    role="slider"
    tabindex="0"
    aria-label="{title} at {clock.time_of(point.at)}"
    aria-orientation="vertical"
    aria-valuemin={F64(measure.lowest) / 10.0}
    aria-valuemax={F64(measure.highest) / 10.0}
    aria-valuenow={F64(point.tenths) / 10.0}
    style.left="{percent_along(state.night, F64(point.at) + 0.5)}%"
    style.bottom="{scale.percent(point.tenths)}%"
    on.focus={focus.choose(point.at)}
    on.keydown={press_key(event)}
  >
    <span>{curve.show_tenths(point.tenths)}</span>
  </div>
}

// This shows where a drag would add a point, and gives a finger something to take hold of.
pub view Suggestion(shape: Curve, scale: Axis) {
  <div
    class="suggestion"
    class.taken={shape.point_index(focus.half_hour) is not none}
    style.left="{percent_along(state.night, F64(focus.half_hour) + 0.5)}%"
    style.bottom="{scale.percent(shape.tenths_at(focus.half_hour))}%"
  ></div>
}
