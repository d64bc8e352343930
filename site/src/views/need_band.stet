// The staircase of counselors needed, with any spare people on top of it, and any that it's short
// of.
import ../rules/axis { Axis }
import ../rules/clock
import ../rules/coverage { Period }
import ../staffing
import ../state
import ./number_field { WholeField }
import ./timeline { Band, Gridlines, Hours, Plot }

pub view NeedBand() {
  live periods = staffing.covered.periods
  live scale = axis.reaching(
    @periods.map(period => max(period.need, period.on_duty + period.short)).max() else 0,
    1,
  )

  <Band title="Counselors needed" class="tone-need">
    view controls() {
      <TargetSettings/>
      <p class="legend">
        <span><i class="swatch needed"></i>"Needed"</span>
        <span><i class="swatch spare"></i>"Spare on shift"</span>
        if staffing.covered.is_booked_only { <span><i class="swatch short"></i>"Short"</span> }
      </p>
    }
    <Plot>
      <Gridlines axis={@scale} per_unit={1}/>
      <div class="half-hours">
        for period in @periods { <Stair period={period} scale={@scale}/> }
      </div>
      <svg
        class="drawing"
        viewBox="0 0 {@periods.size} {@scale.top}"
        preserveAspectRatio="none"
        aria-hidden="true"
      >
        <polyline class="line" points={staircase(@periods)}/>
      </svg>
    </Plot>
    if staffing.covered.is_booked_only { <div class="shortfall-room"></div> }
    <Hours/>
  </Band>
}

view TargetSettings() {
  <WholeField
    before="The fewest to answer"
    after="%"
    aria-label="Percent of calls to answer in time"
    number={state.plan.target.percent}
    setting={:percent}
    on.enter={state.change(it => it.target.percent = value)}
  />
  <WholeField
    before="of calls within"
    after="seconds"
    aria-label="Seconds to answer within"
    number={state.plan.target.seconds}
    setting={:seconds}
    on.enter={state.change(it => it.target.seconds = value)}
  />
}

view Stair(period: Period, scale: Axis) {
  live shortfall = if period.short > 0 { ", {period.short} short" } else { "" }

  <div
    class="stair"
    role="img"
    aria-label="{clock.time_of(period.at)}: {period.need} needed, {period.on_duty} on duty{@shortfall}"
  >
    <b class.long={period.need > 9} style.bottom="{scale.percent(period.need)}%">"{period.need}"</b>
    if period.short > 0 {
      <div class="short" style.height="{scale.percent(period.short)}%"></div>
      <div class="needed" style.height="{scale.percent(period.on_duty)}%"></div>
      <i class="shortfall">"−{period.short}"</i>
    } else {
      <div class="spare" style.height="{scale.percent(period.spare())}%"></div>
      <div class="needed" style.height="{scale.percent(period.need)}%"></div>
    }
  </div>
}

fn staircase(periods: [Period]) -> Text {
  steps = List.filled_by(periods.size, index => {
    "{index},{periods[index].need} {index + 1},{periods[index].need}"
  })

  steps.join(" ")
}
