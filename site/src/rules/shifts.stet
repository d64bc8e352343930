// Shifts, and the rule that they never leave a half hour short. Times here count half hours from
// noon, as everywhere else. So a demand has the people who are wanted in each half hour from noon
// until closing, and wants nobody before opening.
import ./clock { Night, half_hours_a_day }

pub const longest_shift_hours = 12

pub type ShiftHours = Int where 1 <= it <= longest_shift_hours

// The stretch in which shifts avoid starting or ending.
pub data NoChangeovers { is_on: Bool, from: Int, to: Int } where 0 <= from < to <= half_hours_a_day

fn NoChangeovers.has(self, time: Int) -> Bool { @is_on and @from < time < @to }

// The lengths and the starts never bend. No changeovers gives way if a cover can't keep to it.
pub data ShiftRules {
  hours: List<ShiftHours>,
  starts_on_the_hour: Bool,
  no_changeovers: NoChangeovers = NoChangeovers { is_on: false, from: 24, to: 36 },
}

// Everyone who works from `start` to `end` shares one Shift.
pub data Shift { start: Int, end: Int, people: Int }

pub fn Shift.covers(self, half_hour: Int) -> Bool { @start <= half_hour < @end }

pub fn Shift.span(self) -> Text { clock.span_of(@start, @end) }

// The claims count people with this, so that they don't rest on the code that they check.
pub spec fn people_at(shifts: [Shift], half_hour: Int) -> Int {
  shifts.sum(shift => if shift.start <= half_hour and half_hour < shift.end {
    shift.people
  } else {
    0
  })
}

pub fn on_duty(shifts: [Shift], half_hour: Int) -> Int {
  claim result == people_at(shifts, half_hour)

  shifts.sum(shift => if shift.covers(half_hour) { shift.people } else { 0 })
}

// Whether a shift keeps the rules that never bend.
pub fn ShiftRules.allow(self, shift: Shift, night: Night) -> Bool {
  shift.people >= 1
    and night.first() <= shift.start < shift.end <= night.last() + 1
    and @hours.any(hours => shift.end - shift.start == hours * 2)
    and (not @starts_on_the_hour or shift.start % 2 == 0)
}

fn ShiftRules.have_a_length_for(self, night: Night) -> Bool {
  @hours.any(hours => hours * 2 <= night.size())
}

// The times in the stretch at which this shift starts or ends.
pub fn ShiftRules.changeovers_of(self, shift: Shift) -> List<Int> {
  claim every at: Int {
    result.has(at)
      == (@no_changeovers.is_on
        and @no_changeovers.from < at < @no_changeovers.to
        and (at == shift.start or at == shift.end))
  }

  [shift.start, shift.end].filter(at => @no_changeovers.has(at))
}

// Whether the shifts of a cover may start or end in the stretch.
pub type Changeovers = allowed | ruled_out

// They're ruled out while the setting is on, unless someone is wanted where no shift could be
// without one.
pub fn ShiftRules.changeovers_for(self, demand: [Int], night: Night) -> Changeovers {
  claim (result == :ruled_out)
    == (@no_changeovers.is_on and can_avoid_changeovers(demand, self, night))

  if not @no_changeovers.is_on { return :allowed }
  var covered_until = 0
  for half_hour, wanted in demand {
    // The shift that was last found does for all of its half hours.
    invariant every at in half_hour..covered_until { can_cover(at, self, night, :ruled_out) }

    if wanted <= 0 or half_hour < covered_until { continue }
    covered_until = shift_over(half_hour, self, night, :ruled_out)?.end else return :allowed
  }

  :ruled_out
}

// Whether a shift may be part of a cover.
pub fn ShiftRules.admit(self, shift: Shift, night: Night, changeovers: Changeovers) -> Bool {
  @allow(shift, night)
    and (changeovers == :allowed
      or not (@no_changeovers.has(shift.start) or @no_changeovers.has(shift.end)))
}

// The rules again, for the claims, so that they don't rest on `allow` or `admit`.
spec fn keeps_the_rules(start: Int, end: Int, rules: ShiftRules, night: Night) -> Bool {
  end <= night.closes * 2 and (start % 2 == 0 or not rules.starts_on_the_hour)
}

spec fn has_no_changeover(start: Int, end: Int, stretch: NoChangeovers) -> Bool {
  not stretch.is_on
    or ((start <= stretch.from or start >= stretch.to)
      and (end <= stretch.from or end >= stretch.to))
}

pub spec fn can_cover(
  half_hour: Int,
  rules: ShiftRules,
  night: Night,
  changeovers: Changeovers,
) -> Bool {
  any start in night.opens * 2..=half_hour {
    any hours in rules.hours {
      spec end = start + hours * 2
      half_hour < end
        and keeps_the_rules(start, end, rules, night)
        and (changeovers == :allowed or has_no_changeover(start, end, rules.no_changeovers))
    }
  }
}

spec fn can_avoid_changeovers(demand: [Int], rules: ShiftRules, night: Night) -> Bool {
  every half_hour, wanted in demand {
    wanted <= 0 or can_cover(half_hour, rules, night, :ruled_out)
  }
}

// Where changeovers are allowed, a length that fits can cover any half hour.
proof fn any_length_will_do(half_hour: Int, rules: ShiftRules, night: Night) {
  require night.has(half_hour)

  claim rules.hours.all(hours => hours * 2 > night.size())
    or can_cover(half_hour, rules, night, :allowed)

  if rules.hours.first_where(it => it * 2 <= night.size()) is some(hours) {
    start = min(half_hour - half_hour % 2, (night.closes - hours) * 2)
    prove keeps_the_rules(start, start + hours * 2, rules, night)
  }
}

// A shift for one person that covers this half hour, starting as late as it can.
fn shift_over(
  half_hour: Size,
  rules: ShiftRules,
  night: Night,
  changeovers: Changeovers,
) -> Shift? {
  claim (result is not none) == can_cover(half_hour, rules, night, changeovers)
  claim if result is some(shift) {
    shift.covers(half_hour) and rules.admit(shift, night, changeovers)
  }

  for start in reverse night.first()..=half_hour {
    for hours in rules.hours {
      shift = Shift { start, end: start + hours * 2, people: 1 }
      if shift.covers(half_hour) and rules.admit(shift, night, changeovers) { return shift }
    }
  }

  none
}

// Whether some half hour of this shift has nobody to spare, so that none of its people can go.
spec fn is_all_wanted(shift: Shift, shifts: [Shift], demand: [Int]) -> Bool {
  any half_hour in 0..demand.size {
    shift.start <= half_hour < shift.end and people_at(shifts, half_hour) == demand[half_hour]
  }
}

// Turns any proposal into shifts that can be relied on. It drops those that break the rules or have
// a changeover that's ruled out, adds to any half hour that's short, and then sends home anyone who
// isn't wanted. It returns none if no allowed length fits in the night.
pub fn make_sound(
  proposal: [Shift],
  demand: [Int],
  rules: ShiftRules,
  night: Night,
) -> List<Shift>? {
  require every half_hour, wanted in demand { wanted == 0 or night.has(half_hour) }

  claim (result is none) == rules.hours.all(hours => hours * 2 > night.size())
  claim if result is some(shifts) {
    every half_hour in 0..demand.size { people_at(shifts, half_hour) >= demand[half_hour] }
  }

  claim if result is some(shifts) {
    every shift in shifts { rules.allow(shift, night) }
  }

  claim if result is some(shifts) and can_avoid_changeovers(demand, rules, night) {
    every shift in shifts {
      has_no_changeover(shift.start, shift.end, rules.no_changeovers)
    }
  }

  claim if result is some(shifts) {
    every shift in shifts { is_all_wanted(shift, shifts, demand) }
  }

  if not rules.have_a_length_for(night) { return none }
  changeovers = rules.changeovers_for(demand, night)
  var shifts = proposal.filter(shift => rules.admit(shift, night, changeovers))
  for half_hour, wanted in demand {
    // Shifts are only ever added, so a half hour that has been covered stays covered.
    invariant every earlier in 0..half_hour { people_at(shifts, earlier) >= demand[earlier] }

    if not night.has(half_hour) { continue }
    missing = wanted - on_duty(shifts, half_hour)
    if missing > 0 {
      proof any_length_will_do(half_hour, rules, night)
      shift = try shift_over(half_hour, rules, night, changeovers)
      shifts.push(Shift { ..shift, people: missing })
    }
  }

  without_waste(shifts, demand)
}

fn without_waste(cover: [Shift], demand: [Int]) -> List<Shift> {
  proved require every shift in cover { shift.people >= 1 }
  proved require every half_hour in 0..demand.size {
    people_at(cover, half_hour) >= demand[half_hour]
  }

  claim every half_hour in 0..demand.size { people_at(result, half_hour) >= demand[half_hour] }
  claim every shift in result {
    shift.people >= 1
      and is_all_wanted(shift, result, demand)
      and any whole in cover { whole.start == shift.start and whole.end == shift.end }
  }

  var spare = List.filled_by(demand.size, at => on_duty(cover, at) - demand[at])
  var kept = List<Shift>()
  for index, shift in cover {
    invariant every at in 0..demand.size {
      spare[at] >= 0
        and spare[at] == people_at(kept, at) + people_at(cover[index..], at) - demand[at]
    }

    invariant every earlier in kept {
      earlier.people >= 1
        and (any at in 0..demand.size { earlier.covers(at) and spare[at] == 0 })
        and any whole in cover { whole.start == earlier.start and whole.end == earlier.end }
    }

    unwanted = send_home(edit spare, shift)
    if unwanted < shift.people {
      kept.push(Shift { ..shift, people: shift.people - unwanted })
    }
  }

  kept
}

// Takes as many off this shift as each of its half hours can spare, and returns how many that is.
fn send_home(edit spare: List<Int>, shift: Shift) -> Int {
  proved require shift.people >= 1 and every people in spare { people >= 0 }

  claim 0 <= result <= shift.people and spare.size == (old spare).size
  claim every at, people in spare {
    people >= 0 and people == (old spare)[at] - (if shift.covers(at) { result } else { 0 })
  }

  claim result == shift.people or any at in 0..spare.size { shift.covers(at) and spare[at] == 0 }

  var unwanted = shift.people
  for at, people in spare {
    // Whatever limits them is a half hour that they'll leave with nobody to spare.
    invariant unwanted == shift.people
      or any tight in 0..at { shift.covers(tight) and spare[tight] == unwanted }

    if shift.covers(at) { unwanted = min(unwanted, people) }
  }

  for at in 0..spare.size {
    if shift.covers(at) { spare[at] -= unwanted }
  }

  unwanted
}
