// Finds the shifts that cover a demand with the fewest changeovers, and then in the fewest hours.
//
// Since a shift is one unbroken stretch, this is a minimum-cost flow, which has an exact answer.
// Each boundary between half hours is a node. Where the demand rises, that many people enter, and
// where it falls they leave. A person moves forward by working a shift, which costs its hours, and
// moves back a half hour for free, which stands for being spare in it.
//
// Nothing here is trusted for coverage. `shifts.make_sound` has the last word on that.
import ./clock { Night }
import ./shifts { Shift, ShiftRules }

// Changeovers matter most, then hours, then how many people come in, and then how many start on a
// half hour. The search only compares two routes at a time, of up to 48 shifts each, and each
// weight is more than the lesser ones can add up to along those.
const person_cost = 1_000
const half_hour_cost = person_cost * 1_000
const changeover_cost = half_hour_cost * 10_000

data Arc { from: Int, to: Int, cost: Int, flow: Int = 0 }

// A path may follow an arc, or go against one to take back people who were sent along it.
data Step { arc: Int, from: Int, is_forward: Bool }
data Route { cost: Int, last_step: Step? }

pub fn shifts_for(demand: [Int], rules: ShiftRules, night: Night) -> List<Shift> {
  require demand.size == night.last() + 1

  var arcs = network(demand, rules, night)
  var waiting = changes_in(demand)

  // Each round moves at least one person.
  for _ in 0..demand.sum() {
    source = waiting.find_where(people => people > 0) else break
    routes = cheapest_routes(arcs, source, waiting.size)
    exit = nearest_exit(routes, waiting) else break
    moved = send(edit arcs, path_to(exit, routes), min(waiting[source], -waiting[exit]))
    waiting[source] -= moved
    waiting[exit] += moved
  }

  arcs
    .filter(arc => arc.from < arc.to and arc.flow > 0)
    .map(arc => Shift { start: arc.from, end: arc.to, people: arc.flow })
}

// How much the demand rises at each boundary, counting it as zero outside the night.
fn changes_in(demand: [Int]) -> List<Int> {
  var changes = List.filled(demand.size + 1, 0)
  for half_hour, people in demand {
    changes[half_hour] += people
    changes[half_hour + 1] -= people
  }

  changes
}

// The charge for a changeover is what finds the fewest. Where none is needed, a shift with one
// could never win, so those are left out. That changes no answer, and makes the search quicker.
fn network(demand: [Int], rules: ShiftRules, night: Night) -> List<Arc> {
  changeovers = rules.changeovers_for(demand, night)
  var arcs = List<Arc>()
  for start in night.first()..=night.last() {
    for hours in 1..=shifts.longest_shift_hours {
      end = start + hours * 2
      shift = Shift { start, end, people: 1 }
      if rules.admit(shift, night, changeovers) {
        cost = rules.changeovers_of(shift).size * changeover_cost
          + (end - start) * half_hour_cost
          + person_cost
          + start % 2
        arcs.push(Arc { from: start, to: end, cost })
      }
    }
  }

  for node in reverse night.first()..=night.last() {
    arcs.push(Arc { from: node + 1, to: node, cost: 0 })
  }

  arcs
}

// This is Bellman-Ford, since taking people back has a negative cost.
fn cheapest_routes(arcs: [Arc], source: Int, node_count: Int) -> List<Route?> {
  var routes = List<Route?>.filled(node_count, none)
  routes[source] = Route { cost: 0, last_step: none }
  for _ in 0..node_count {
    var has_improved = false
    for index, arc in arcs {
      forward = Step { arc: index, from: arc.from, is_forward: true }
      if improve(edit routes, forward, arc.to, arc.cost) { has_improved = true }
      if arc.flow == 0 { continue }
      backward = Step { arc: index, from: arc.to, is_forward: false }
      if improve(edit routes, backward, arc.from, -arc.cost) { has_improved = true }
    }

    if not has_improved { break }
  }

  routes
}

// Makes `step` the way to reach `node` if that's cheaper than the one that's known.
fn improve(edit routes: List<Route?>, step: Step, node: Int, step_cost: Int) -> Bool {
  cost = (routes[step.from]?.cost else return false) + step_cost
  if routes[node] is some(known) and known.cost <= cost { return false }
  routes[node] = Route { cost, last_step: step }
  true
}

fn nearest_exit(routes: [Route?], waiting: [Int]) -> Int? {
  var exits = List<(Int, Int)>()
  for node, people in waiting {
    if people < 0 and routes[node] is some(route) { exits.push((route.cost, node)) }
  }

  (try exits.min()).1
}

fn path_to(exit: Int, routes: [Route?]) -> List<Step> {
  var path = List<Step>(), node = exit

  // A cheapest route visits no node twice.
  for _ in routes {
    step = routes[node]?.last_step else break
    path.push(step)
    node = step.from
  }

  path
}

// Sends as many of `wanted` along the path as it can take, and returns how many that was.
fn send(edit arcs: List<Arc>, path: [Step], wanted: Int) -> Int {
  var people = wanted
  for step in path {
    if not step.is_forward { people = min(people, arcs[step.arc].flow) }
  }

  for step in path {
    arcs[step.arc].flow += if step.is_forward { people } else { -people }
  }

  people
}
