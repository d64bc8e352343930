// The stretch in which proposed shifts avoid changing over: its setting, its shade, and the mark
// on those that can't avoid it.
import icons { Icon }
import ../rules/clock { half_hours_a_day }
import ../staffing
import ../state
import ./timeline { percent_along }

live stretch = state.plan.shift_rules.no_changeovers
live shade_start = max(@stretch.from, state.night.first())
live shade_end = min(@stretch.to, state.night.last() + 1)
live is_shaded = @stretch.is_on and @shade_start < @shade_end

// Each list offers only the times that keep the first before the second.
pub view NoChangeoversSetting() {
  <label class="inline">
    <input
      type="checkbox"
      checked={@stretch.is_on}
      on.change={state.change(it => it.shift_rules.no_changeovers.is_on = checked)}
    />
    "No changeovers between"
  </label>
  <div class="times">
    <label class="inline">
      <select
        aria-label="No changeovers after"
        disabled={not @stretch.is_on}
        value={@stretch.from}
        on.change={state.change(it => it.shift_rules.no_changeovers.from = value)}
      >
        for at in 0..@stretch.to { <option value={at}>{clock.time_of(at)}</option> }
      </select>
    </label>
    <label class="inline">
      "and"
      <select
        aria-label="No changeovers before"
        disabled={not @stretch.is_on}
        value={@stretch.to}
        on.change={state.change(it => it.shift_rules.no_changeovers.to = value)}
      >
        for at in @stretch.from + 1..=half_hours_a_day {
          <option value={at}>{clock.time_of(at)}</option>
        }
      </select>
    </label>
  </div>
}

pub view NoChangeoversShade() {
  if @is_shaded {
    <div
      class="no-changeovers"
      role="img"
      aria-label="No changeovers between {clock.time_of(@stretch.from)} and {clock.time_of(@stretch.to)}"
      style.left="{percent_along(state.night, F64(@shade_start))}%"
      style.right="{100.0 - percent_along(state.night, F64(@shade_end))}%"
    ></div>
  }
}

pub view NoChangeoversLegend() {
  if @is_shaded { <span><i class="swatch"></i>"No changeovers"</span> }
}

// This is for the eye. A bar's label says the same in words.
pub view ChangeoverMark() {
  <span class="changeover" aria-hidden="true"><Icon name={icons.triangle_alert}/></span>
}

pub view UnavoidedChangeovers() {
  live count = staffing.covered.changeovers(state.plan)

  if @count > 0 {
    <p class="unavoided" role="alert">
      <ChangeoverMark/>
      "{@count.with_noun("changeover", "changeovers")} couldn't be avoided. Each marked shift starts or ends in the shaded hours."
    </p>
  }
}
