// A curve's points. They take the keys themselves, and leave the pointer to the chart under them.
import browser
import ../gesture
import ../rules/axis { Axis }
import ../rules/clock { HalfHour }
import ../rules/curve { Curve, Measure, Point }
import ../rules/drag
import ../state
import ../viewing
import ./timeline { percent_along }

// Keeps the keyboard's focus on the point that she last went to, which gets a new Handle whenever
// it moves to another half hour. While that point is gone, the chart has the focus, and the keys do
// nothing.
pub helper keyboard_focus(measure: Measure) {
  var focused_at: HalfHour? = none
  var seen = state.plan.curve(measure)

  pub live chart_id: HtmlName = "points-{measure.name}"
  live shape = state.plan.curve(measure)

  live dragged = if gesture.point_drag?.measure() == measure {
    gesture.point_drag?.held_point()
  } else {
    none
  }

  pub fn note(at: HalfHour) { @focused_at = at }

  // A field that she's leaving has to hear of that first.
  pub action go_to(at: HalfHour?) {
    restart if running

    @focused_at = at
    await next_draw()
    move_focus()
  }

  task follow_the_point {
    restart on @shape, @dragged, state.night

    if @dragged is not none {
      @focused_at = @dragged
    } else if @focused_at is some(at) {
      @focused_at = @seen.follow(at, @shape)
    }

    @seen = @shape
    await next_draw()
    if @focused_at is not none and document.active_element?.closest("#{@chart_id}") is not none {
      move_focus()
    }
  }

  // Scrolling would move the chart under the pointer.
  fn move_focus() {
    id = if @focused_at is some(at) { handle_id(measure, at) } else { @chart_id }
    target = document.get_element_by_id(id) else document.get_element_by_id(@chart_id) else return
    target.focus(prevent_scroll: true)
  }
}

fn handle_id(measure: Measure, at: HalfHour) -> HtmlName { "point-{measure.name}-{at}" }

pub view Handle(title: Str, measure: Measure, point: Point, scale: Axis, ...div) {
  fn nudge(sideways: Int, notches: Int) {
    at = state.night.nearest(point.at + sideways)
    tenths = point.tenths + notches * drag.notch_on(scale)
    index = state.plan.curve(measure).point_index(point.at) else return
    if state.change(it => it.change_curve(measure, shape => shape.move(index, at, tenths))) {
      viewing.choose(state.plan.curve(measure).points[index].at)
    }
  }

  fn press_key(event: KeyEvent) {
    if event.ctrl or event.meta or event.alt or gesture.point_drag is not none { return }
    match event.key {
      "ArrowUp" => nudge(0, 1)
      "ArrowDown" => nudge(0, -1)
      "PageUp" => nudge(0, 10)
      "PageDown" => nudge(0, -10)
      "ArrowLeft" => nudge(-1, 0)
      "ArrowRight" => nudge(1, 0)
      "Delete" | "Backspace" => {
        state.change(it => it.change_curve(measure, shape => shape.remove(point.at)))
      }
      else => return
    }

    event.prevent_default()
  }

  <div
    class="handle"
    id={handle_id(measure, point.at)}
    role="slider"
    tabindex="0"
    aria-label="{title} at {clock.time_of(point.at)}"
    aria-orientation="vertical"
    aria-valuemin={F64(measure.lowest) / 10.0}
    aria-valuemax={F64(measure.highest) / 10.0}
    aria-valuenow={F64(point.tenths) / 10.0}
    style.left="{percent_along(state.night, F64(point.at) + 0.5)}%"
    style.bottom="{scale.percent(point.tenths)}%"
    on.focus={viewing.choose(point.at)}
    on.keydown={press_key(event)}
    ...
  >
    <span>{curve.show_tenths(point.tenths)}</span>
  </div>
}

// This shows where a drag would add a point, and gives a finger something to take hold of.
pub view Suggestion(shape: Curve, scale: Axis) {
  <div
    class="suggestion"
    class.taken={shape.point_index(viewing.half_hour) is not none}
    style.left="{percent_along(state.night, F64(viewing.half_hour) + 0.5)}%"
    style.bottom="{scale.percent(shape.tenths_at(viewing.half_hour))}%"
  ></div>
}
