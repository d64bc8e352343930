// The frame that the charts share, so that a half hour is in the same column in all of them.
import ../rules/axis { Axis }
import ../rules/clock { Night }
import ../rules/drag
import ../state
import ../viewing

// One chart, with its title and its controls beside it.
pub view Band(title: Str, controls: view(), children: view(), ...section) {
  <section class="band" aria-label={title} ...>
    <div class="about">
      <h2>{title}</h2>
      controls()
    </div>
    <div class="chart">children()</div>
  </section>
}

// The area that a chart is drawn in. Its children place themselves by percentages.
pub view Plot(children: view()) {
  <div
    class="plot"
    role="presentation"
    style.--columns={state.night.size()}
    on.pointermove={if not event.touch { viewing.point_at(half_hour_at(event)) }}
    on.pointerleave={viewing.point_at(none)}
    on.click={if event.click_count > 0 { viewing.choose(half_hour_at(event)) }}
  >
    <div class="spotlight" style.left="{percent_along(state.night, F64(viewing.half_hour))}%"></div>
    children()
  </div>
}

fn half_hour_at(event: PointerEvent) -> Int {
  drag.half_hour_under(event.x, event.width, state.night)
}

pub view Gridlines(axis: Axis, per_unit: Int) {
  for tick in axis.ticks() {
    <div class="gridline" aria-hidden="true" style.bottom="{axis.percent(tick)}%">
      <span>"{tick / per_unit}"</span>
    </div>
  }
}

pub view Hours() {
  live night = state.night

  <div
    class="hours"
    class.long={@night.size() > 12}
    class.crowded={@night.size() > 28}
    aria-hidden="true"
  >
    for hour in @night.opens..=@night.closes {
      <span style.left="{percent_along(@night, F64(hour * 2))}%">{clock.time_of(hour * 2)}</span>
    }
  </div>
}

// How far across a plot a time is. The middle of half hour 20 is at 20.5.
pub fn percent_along(night: Night, time: F64) -> F64 {
  (time - F64(night.first())) * 100.0 / F64(night.size())
}

// The CSS grid line at which a bar starts or ends. One that runs past the night stops at its edge.
pub fn grid_line(night: Night, time: Int) -> Int {
  (time - night.first()).clamp(0, night.size()) + 1
}
