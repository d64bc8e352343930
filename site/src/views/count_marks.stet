// The counts behind a curve, and the stretches that have none.
import ../rules/axis { Axis }
import ../rules/counts
import ../rules/curve { Measure }
import ../state
import ./timeline { percent_along }

pub view CountMarks(measure: Measure, scale: Axis) {
  live night = state.night
  live readings = counts.readings(state.plan.counts, measure, @night)

  // With no counts at all, there's nothing to tell a gap from.
  if @readings.is_empty() { return }
  for (start, end) in counts.gaps(@readings, @night) key start {
    <div
      class="gap"
      style.left="{percent_along(@night, F64(start))}%"
      style.right="{100.0 - percent_along(@night, F64(end))}%"
    >
      <span>"no counts"</span>
    </div>
  }
  for index, reading in @readings key index {
    <div
      class="mark"
      style.left="{percent_along(@night, reading.count.middle())}%"
      style.bottom="{scale.percent(reading.tenths)}%"
    ></div>
  }
}
