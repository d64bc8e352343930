// One half hour up close: its figures to type in, and why it needs as many as it does.
import icons { Icon }
import ../rules/clock
import ../rules/coverage { Period }
import ../rules/curve { Measure }
import ../rules/erlang
import ../rules/wording
import ../staffing
import ../state
import ../viewing
import ./number_field { FigureField }

pub view Inspector() {
  live period = staffing.covered.periods[viewing.half_hour - state.night.first()]

  <aside class="panel inspector" aria-label="One half hour">
    <header>
      <h2>{clock.span_of(@period.at, @period.at + 1)}</h2>
      <button
        class="ghost icon small"
        aria-label="Earlier half hour"
        disabled={@period.at == state.night.first()}
        on.click={viewing.choose(@period.at - 1)}
      >
        <Icon name={icons.chevron_left}/>
      </button>
      <button
        class="ghost icon small"
        aria-label="Later half hour"
        disabled={@period.at == state.night.last()}
        on.click={viewing.choose(@period.at + 1)}
      >
        <Icon name={icons.chevron_right}/>
      </button>
    </header>
    for measure in Measure.all { <CurveField measure={measure} at={@period.at}/> }
    <p class="reason">{reason(@period)}</p>
    if @period.short > 0 {
      <p class="shortfall">"With {@period.on_duty} on duty, it's {@period.short} short."</p>
    }
    if @period.need > 0 { <Ladder period={@period}/> }
  </aside>
}

table unit(measure: Measure) -> Str {
  :calls   => "calls per hour"
  :minutes => "minutes per call"
}

view CurveField(measure: Measure, at: clock.HalfHour) {
  live shape = state.plan.curve(measure)

  // Otherwise the panel would follow the peak, and her next figure would go to another half hour.
  fn remove_point() {
    viewing.choose(at)
    state.change(it => it.change_curve(measure, changed => changed.remove(at)))
  }

  <div class="field tone-{measure.name}">
    <FigureField
      key={at}
      tenths={@shape.tenths_at(at)}
      measure={measure}
      unit={unit(measure)}
      on.focus={viewing.begin_typing()}
      on.blur={viewing.end_typing()}
      on.enter={state.change(it => it.set_figure(measure, at, value))}
    />
    if @shape.can_remove(at) {
      <button
        class="ghost icon small"
        aria-label="Remove this point from {unit(measure)}"
        data-tip="Remove this point from the curve"
        on.click={remove_point()}
      >
        <Icon name={icons.trash_2}/>
      </button>
    }
  </div>
}

fn reason(period: Period) -> Text {
  if period.need == 0 { return "No calls are expected, so nobody is needed." }
  load = period.traffic.load()
  busy = if load < 0.1 { "under 0.1" } else { load.to_fixed(1) }
  "That's nonstop work for {busy} people. But calls come in bunches, so the target takes {period.need}."
}

// The service with a few more and a few fewer than the need, and with those who are on duty.
view Ladder(period: Period) {
  live target = state.plan.target

  <p class="key"><span>"Counselors"</span><span>"Answered within {@target.seconds} s"</span></p>
  <ol class="ladder">
    for counselors in rungs(period, staffing.covered.has_staffing()) {
      service = erlang.service(period.traffic, counselors, @target)
      <li class.is-need={counselors == period.need} class.is-met={service.meets(@target)}>
        <b class="count">"{counselors}"</b>
        <div>
          <p class="share">
            <b class.is-overloaded={service is :overloaded}>{wording.in_time(service)}</b>
            if counselors == period.need { " "<span class="tag need">"needed"</span> }
            if counselors == period.on_duty and staffing.covered.has_staffing() {
              " "<span class="tag">"on duty"</span>
            }
          </p>
          if service is :steady(wait) {
            <div
              class="meter"
              style.--share="{erlang.whole_percent(wait.in_time)}%"
              style.--target="{@target.percent}%"
            ></div>
          }
          <p class="muted">
            if wording.mean_wait(service) is some(wait) {
              "Average wait {wait}"
            } else {
              "The queue grows without end"
            }
          </p>
        </div>
      </li>
    }
  </ol>
}

fn rungs(period: Period, has_staffing: Bool) -> List<Int> {
  var counts = List<Int>()
  if has_staffing and period.on_duty < period.need - 3 { counts.push(period.on_duty) }
  for count in max(period.need - 3, 0)..=period.need { counts.push(count) }

  counts + [max(period.need + 1, period.on_duty)]
}
