// The night in a few figures.
import ../rules/clock
import ../rules/erlang
import ../staffing
import ../state

pub view Figures() {
  live covered = staffing.covered
  live peak = @covered.peak()

  if @covered.is_booked_only {
    <p class="notice">"This is the night if nobody else comes."</p>
  }
  <dl class="figures" aria-label="The night in figures">
    <Figure name="Most needed" class="tone-need" value="{@peak.need}">
      if @peak.need == 0 { "no calls" } else { "first at {clock.time_of(@peak.at)}" }
    </Figure>
    if @covered.can_be_covered {
      <Figure name="Shifts to fill" class="tone-shift" value="{@covered.people()}">
        if @covered.shifts.first() is some(first) { "from {clock.time_of(first.start)}" }
      </Figure>
    }
    if @covered.has_staffing() {
      <Figure
        name="Hours on duty"
        class="tone-shift"
        value={hours_in(@covered.half_hours_on_duty())}
      >
        "{hours_in(@covered.half_hours_spare())} spare"
      </Figure>
      if @covered.share_in_time(state.plan.target) is some(share) {
        <Figure name="Answered in time" class="tone-calls" value="{erlang.whole_percent(share)}%">
          "of {about_calls(@covered.expected_calls())}"
        </Figure>
      }
    }
    if @covered.is_booked_only {
      overloaded = @covered.half_hours_overloaded(state.plan.target)
      <Figure
        name="Hours short"
        class="tone-overloaded"
        value={hours_in(@covered.half_hours_short())}
      >
        "of the need or the minimum"
      </Figure>
      <Figure name="Overloaded" class="tone-overloaded" value="{overloaded}">
        if overloaded == 1 { "half hour" } else { "half hours" }
      </Figure>
    }
  </dl>
}

view Figure(name: Str, value: Str, children: view(), ...div) {
  <div ...>
    <dt>{name}</dt>
    <dd><b>{value}</b>" "children()</dd>
  </div>
}

fn hours_in(half_hours: Int) -> Text { "{F64(half_hours) / 2.0}" }

fn about_calls(expected: F64) -> Text {
  if expected < 1.0 { return "under one call" }
  "about {expected.round().to_int_clamped().with_noun("call", "calls")}"
}
