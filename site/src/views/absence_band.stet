// Which half hours suffer most if one person is absent.
import ../rules/absence { Absent, Strain }
import ../rules/axis { Axis }
import ../rules/clock
import ../rules/erlang
import ../rules/wording
import ../staffing
import ../state
import ../viewing
import ./timeline { Band, Gridlines, Hours, Plot }

const most_listed = 4

// A bar below this percent has no room for its figure, which goes above it.
const lowest_with_room = 25

live strains = absence.strains(staffing.covered.periods, state.plan.target, viewing.absent)
live missed = absence.worst_first(@strains, state.plan.target)
live worst: List<Strain> = @missed[..min(@missed.size, most_listed)]

pub view AbsenceBand() {
  <Band title="If one person is absent" class="tone-absence">
    view controls() { <AbsenceSettings/> }
    if staffing.covered.half_hours_on_duty() == 0 {
      <Plot>
        <p class="plot-note">
          if staffing.covered.is_booked_only {
            "Nobody is booked in the opening hours."
          } else {
            "There are no shifts to be absent from."
          }
        </p>
      </Plot>
    } else {
      <Plot>
        <Gridlines axis={Axis { top: 100, step: 50 }} per_unit={1}/>
        <div class="half-hours">
          for strain in @strains { <Column strain={strain}/> }
        </div>
        <div class="target" style.bottom="{state.plan.target.percent}%"></div>
      </Plot>
      <Hours/>
      <Ranking/>
    }
  </Band>
}

view AbsenceSettings() {
  <p class="muted">"The percent of calls that are still answered in time."</p>
  <select
    aria-label="Who is absent"
    value={viewing.choice_of(viewing.absent)}
    on.change={viewing.choose_absent(value)}
  >
    for index, who in viewing.possible_absences key index {
      <option value={viewing.choice_of(who)}>{label(who)}</option>
    }
  </select>
  <label class="inline">
    <input
      type="checkbox"
      checked={state.plan.keeps_a_spare}
      on.change={state.change(it => it.keeps_a_spare = checked)}
    />
    "Keep one spare on duty"
  </label>
  <p class="legend">
    <span><i class="swatch meets"></i>"On target"</span>
    <span><i class="swatch misses"></i>"Misses it"</span>
    <span><i class="swatch overloaded"></i>"Overloaded: the queue grows without end"</span>
  </p>
}

fn label(who: Absent) -> Text {
  match who {
    :anyone => "Anyone who's on duty"
    :one_from(shift) => "One from {shift.span()}"
    :person(person) => person.name
  }
}

view Column(strain: Strain) {
  <div
    class="strain"
    class.unaffected={not strain.is_affected}
    role="img"
    aria-label="{clock.time_of(strain.at)} with {strain.left} on duty: {wording.in_time(strain.service)}"
  >
    match strain.service {
      :no_calls => <b>"–"</b>
      :overloaded => <div class="overloaded"><span>"Overloaded"</span></div>
      :steady(wait) => {
        percent = erlang.whole_percent(wait.in_time)
        is_met = strain.service.meets(state.plan.target)
        <div class={if is_met { "meets" } else { "misses" }} style.height="{percent}%"></div>
        <b style.bottom="{if percent < lowest_with_room { percent } else { 0 }}%">"{percent}"</b>
      }
    }
    if @worst.find_where(other => other.at == strain.at) is some(rank) {
      <i class="rank">"{rank + 1}"</i>
    }
  </div>
}

view Ranking() {
  live affected = @strains.count(strain => strain.is_affected)

  if @strains.all(strain => strain.service.meets(state.plan.target)) {
    <p class="verdict">"Every half hour still meets the target."</p>
  } else if @missed.is_empty() {
    <p class="verdict">"The half hours that this absence touches still meet the target."</p>
  } else {
    <p class="verdict">
      "The target is missed in {@missed.size} of {@affected.with_noun("half hour", "half hours")}. The hardest hit:"
    </p>
    <ol class="worst">
      for rank, strain in @worst {
        <li class.is-overloaded={strain.service is :overloaded}>
          <h3><i class="rank">"{rank + 1}"</i>" {clock.span_of(strain.at, strain.at + 1)}"</h3>
          <p class="drop">
            if strain.planned is :overloaded {
              <b>"Already overloaded"</b>
            } else {
              "{wording.in_time(strain.planned)} → "<b>{wording.in_time(strain.service)}</b>
            }
          </p>
          <p class="muted">{consequence(strain)}</p>
        </li>
      }
    </ol>
  }
}

fn consequence(strain: Strain) -> Text {
  if strain.left == 0 { return "Nobody is left to answer" }
  wait = wording.mean_wait(strain.service) else return "{strain.left} left can't keep up"
  "{strain.left} left, average wait {wait}"
}
