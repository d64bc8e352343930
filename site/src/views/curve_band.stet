// The chart of calls an hour, or of minutes a call.
import ../rules/axis
import ../rules/clock { Night }
import ../rules/curve { Curve, Measure }
import ../state
import ./timeline { Band, Gridlines, Hours, Plot, percent_along }

const samples_per_half_hour = 8

table title(measure: Measure) -> Str {
  :calls   => "Calls per hour"
  :minutes => "Typical call length"
}

table hint(measure: Measure) -> Str {
  :calls   => "How the calls rise and fall through the night."
  :minutes => "The average in minutes, with the notes that follow a call."
}

pub view CurveBand(measure: Measure) {
  live shape = state.plan.curve(measure)
  live scale = axis.reaching(@shape.points.map(point => point.tenths).max() else 0, 10)
  live line = outline(@shape, state.night)

  <Band title={title(measure)} class="tone-{measure.name}">
    view controls() { <p class="muted">{hint(measure)}</p> }
    <Plot>
      <Gridlines axis={@scale} per_unit={10}/>
      <svg
        class="drawing"
        viewBox="0 0 {state.night.size()} {@scale.top}"
        preserveAspectRatio="none"
        aria-hidden="true"
      >
        <polygon class="area" points="0,0 {@line} {state.night.size()},0"/>
        <polyline class="line" points={@line}/>
      </svg>
      for index, point in @shape.points key index {
        if not state.night.has(point.at) { continue }
        <div
          class="handle"
          style.left="{percent_along(state.night, F64(point.at) + 0.5)}%"
          style.bottom="{@scale.percent(point.tenths)}%"
        >
          <span>{curve.show_tenths(point.tenths)}</span>
        </div>
      }
    </Plot>
    <Hours/>
  </Band>
}

// The curve's points for an SVG line, in half hours across and tenths up.
fn outline(shape: Curve, night: Night) -> Text {
  points = List.filled_by(night.size() * samples_per_half_hour + 1, sample => {
    across = F64(sample) / F64(samples_per_half_hour)
    "{across},{shape.height_at(F64(night.first()) + across - 0.5).to_fixed(1)}"
  })

  points.join(" ")
}
