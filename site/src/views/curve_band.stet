// The chart of calls an hour, or of minutes a call.
import browser
import icons { Icon }
import ../gesture
import ../rules/axis
import ../rules/clock { Night }
import ../rules/counts
import ../rules/curve { Curve, Measure }
import ../rules/drag { Drag, Frame, Spot }
import ../rules/fit
import ../state
import ../viewing
import ./count_marks { CountMarks }
import ./counts_editor { CountsButton }
import ./handles { Handle, Suggestion, keyboard_focus }
import ./timeline { Band, Gridlines, Hours, Plot }

const samples_per_half_hour = 8

table title(measure: Measure) -> Str {
  :calls   => "Calls per hour"
  :minutes => "Typical call length"
}

table hint(measure: Measure, has_counts: Bool) -> Str {
  :calls   | true  => "The dots are your counts. Drag the curve to where you expect calls to be."
  :calls   | false => "Drag the curve to where you expect calls to be. Any counts will help."
  :minutes | _     => "The average in minutes, including notes afterward."
}

pub view CurveBand(measure: Measure) {
  live shape = state.plan.curve(measure)
  live readings = counts.readings(state.plan.counts, measure, state.night)
  live highest_count = @readings.map(reading => reading.tenths).max() else 0
  live keys = keyboard_focus(measure)
  live line = outline(@shape, state.night)
  live scale = if gesture.point_drag is some(held) and held.measure() == measure {
    held.axis()
  } else {
    axis.reaching(max(@shape.highest_in(state.night), @highest_count), 10)
  }

  fn press(event: PointerEvent) {
    if event.button != 0 { return }

    // Unlike a mouse's press, a finger's doesn't end an entry. Saving the entry cancels this drag.
    if document.active_element?.as<HTMLInputElement>() is some(field) { field.blur() }
    frame = Frame { width: event.width, height: event.height, night: state.night, axis: @scale }
    pressed = Spot { x: event.x, y: event.y }
    begun = Drag(@shape, frame, pressed, is_touch: event.touch or event.pen)
    @keys.go_to(begun.held_point())
    gesture.begin(event.id, :point(begun))
  }

  fn release(event: PointerEvent) {
    if gesture.point_drag is some(held) { viewing.choose(held.half_hour()) }
    state.finish_gesture(event.id)
  }

  <Band title={title(measure)} class="tone-{measure.name}">
    view controls() {
      <p class="muted">{hint(measure, not @readings.is_empty())}</p>
      <div class="row actions">
        if measure == :calls { <CountsButton/> }
        <FitButton
          measure={measure}
          can_fit={fit.curve_for(@readings, measure, state.night) is not none}
        />
      </div>
    }
    <Plot>
      <Gridlines axis={@scale} per_unit={10}/>
      <CountMarks measure={measure} scale={@scale}/>
      <svg
        class="drawing"
        viewBox="0 0 {state.night.size()} {@scale.top}"
        preserveAspectRatio="none"
        aria-hidden="true"
      >
        <polygon class="area" points="0,0 {@line} {state.night.size()},0"/>
        <polyline class="line" points={@line}/>
      </svg>
      <div
        class="surface"
        id={@keys.chart_id}
        role="group"
        aria-label="{title(measure)} points"
        tabindex="-1"
        // The browser would focus the point that's on top, which may not be the nearest.
        on.mousedown.prevent={}
        on.pointerdown={press(event)}
        on.pointermove={gesture.move_point(event.id, Spot { x: event.x, y: event.y })}
        on.pointerup={release(event)}
        on.pointercancel={gesture.cancel()}
      >
        <Suggestion shape={@shape} scale={@scale}/>
        for point in @shape.points key point.at {
          if state.night.has(point.at) {
            <Handle
              title={title(measure)}
              measure={measure}
              point={point}
              scale={@scale}
              on.focus={@keys.note(point.at)}
            />
          }
        }
      </div>
    </Plot>
    <Hours/>
  </Band>
}

view FitButton(measure: Measure, can_fit: Bool) {
  <button
    class="small"
    aria-label="Fit {measure.name} to the counts"
    data-tip="Redraw the curve through the average of each two hours of counts"
    disabled={not can_fit}
    on.click={state.change(it => fit.redraw(edit it, measure))}
  >
    <Icon name={icons.chart_spline}/>
    "Fit"
  </button>
}

// The curve's points for an SVG line, in half hours across and tenths up.
fn outline(shape: Curve, night: Night) -> Text {
  points = List.filled_by(night.size() * samples_per_half_hour + 1, sample => {
    across = F64(sample) / F64(samples_per_half_hour)
    "{across},{shape.height_at(F64(night.first()) + across - 0.5).to_fixed(1)}"
  })

  points.join(" ")
}
