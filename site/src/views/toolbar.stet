// The controls at the top of the page.
import icons { Icon }
import ../rules/clock
import ../state
import ./plan_menu { PlanMenu }

pub view Toolbar() {
  <div class="row toolbar">
    <OpeningHours/>
    <button
      class="ghost icon"
      aria-label="Undo"
      data-tip="Undo"
      disabled={not state.can_undo}
      on.click={state.undo_change()}
    >
      <Icon name={icons.undo_2}/>
    </button>
    <button
      class="ghost icon"
      aria-label="Redo"
      data-tip="Redo"
      disabled={not state.can_redo}
      on.click={state.redo_change()}
    >
      <Icon name={icons.redo_2}/>
    </button>
    <PlanMenu/>
  </div>
}

// Each list offers only the hours that leave the line open for a while.
view OpeningHours() {
  <label class="inline">
    "Line open"
    <select
      aria-label="The line opens at"
      value={state.night.opens}
      on.change={state.change(it => it.night.opens = value)}
    >
      for hour in 0..state.night.closes { <option value={hour}>{clock.time_of(hour * 2)}</option> }
    </select>
  </label>
  <label class="inline">
    "to"
    <select
      aria-label="The line closes at"
      value={state.night.closes}
      on.change={state.change(it => it.night.closes = value)}
    >
      for hour in state.night.opens + 1..=24 {
        <option value={hour}>{clock.time_of(hour * 2)}</option>
      }
    </select>
  </label>
}
