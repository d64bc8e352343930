// Shifts, and the rule that they never leave a half hour short. Times here count half hours from
// the start of the night, which is a whole number of hours long.
import ./clock { Night }

pub const longest_shift_hours = 12

pub type ShiftHours = Int where 1 <= it <= longest_shift_hours
pub data ShiftRules { hours: List<ShiftHours>, starts_on_the_hour: Bool }

// Everyone who works from `start` to `end` shares one Shift.
pub data Shift { start: Int, end: Int, people: Int }

pub fn Shift.covers(self, half_hour: Int) -> Bool { @start <= half_hour < @end }

pub fn Shift.span(self, night: Night) -> Text {
  clock.span_of(night.first() + @start, night.first() + @end)
}

// The claims count people with this, so that they don't rest on the code that they check.
pub spec fn people_at(shifts: [Shift], half_hour: Int) -> Int {
  shifts.sum(shift => if shift.start <= half_hour and half_hour < shift.end {
    shift.people
  } else {
    0
  })
}

pub fn on_duty(shifts: [Shift], half_hour: Int) -> Int {
  claim result == people_at(shifts, half_hour)

  shifts.sum(shift => if shift.covers(half_hour) { shift.people } else { 0 })
}

pub fn ShiftRules.allow(self, shift: Shift, night_size: Int) -> Bool {
  shift.people >= 1
    and 0 <= shift.start < shift.end <= night_size
    and @hours.any(hours => shift.end - shift.start == hours * 2)
    and (not @starts_on_the_hour or shift.start % 2 == 0)
}

// Whether some half hour of this shift has nobody to spare, so that none of its people can go.
spec fn is_all_wanted(shift: Shift, shifts: [Shift], demand: [Int]) -> Bool {
  any half_hour in 0..demand.size {
    shift.start <= half_hour < shift.end and people_at(shifts, half_hour) == demand[half_hour]
  }
}

// Turns any proposal into shifts that can be relied on. It drops those that break the rules, adds
// to any half hour that's short, and then sends home anyone who isn't wanted. It returns none if no
// allowed length fits in the night.
pub fn make_sound(proposal: [Shift], demand: [Int], rules: ShiftRules) -> List<Shift>? {
  require demand.size % 2 == 0

  claim (result is none) == rules.hours.all(hours => hours * 2 > demand.size)
  claim if result is some(shifts) {
    every half_hour in 0..demand.size { people_at(shifts, half_hour) >= demand[half_hour] }
  }

  claim if result is some(shifts) {
    every shift in shifts { rules.allow(shift, demand.size) }
  }

  claim if result is some(shifts) {
    every shift in shifts { is_all_wanted(shift, shifts, demand) }
  }

  length = 2 * Int(try rules.hours.first_where(hours => hours * 2 <= demand.size))
  var shifts = proposal.filter(shift => rules.allow(shift, demand.size))
  for half_hour, wanted in demand {
    // Shifts are only ever added, so a half hour that has been covered stays covered.
    invariant every earlier in 0..half_hour { people_at(shifts, earlier) >= demand[earlier] }

    missing = wanted - on_duty(shifts, half_hour)
    if missing > 0 {
      start = min(half_hour - half_hour % 2, demand.size - length)
      shifts.push(Shift { start, end: start + length, people: missing })
    }
  }

  without_waste(shifts, demand)
}

fn without_waste(cover: [Shift], demand: [Int]) -> List<Shift> {
  proved require every shift in cover { shift.people >= 1 }
  proved require every half_hour in 0..demand.size {
    people_at(cover, half_hour) >= demand[half_hour]
  }

  claim every half_hour in 0..demand.size { people_at(result, half_hour) >= demand[half_hour] }
  claim every shift in result {
    shift.people >= 1
      and is_all_wanted(shift, result, demand)
      and any whole in cover { whole.start == shift.start and whole.end == shift.end }
  }

  var spare = List.filled_by(demand.size, at => on_duty(cover, at) - demand[at])
  var kept = List<Shift>()
  for index, shift in cover {
    invariant every at in 0..demand.size {
      spare[at] >= 0
        and spare[at] == people_at(kept, at) + people_at(cover[index..], at) - demand[at]
    }

    invariant every earlier in kept {
      earlier.people >= 1
        and (any at in 0..demand.size { earlier.covers(at) and spare[at] == 0 })
        and any whole in cover { whole.start == earlier.start and whole.end == earlier.end }
    }

    unwanted = send_home(edit spare, shift)
    if unwanted < shift.people {
      kept.push(Shift { ..shift, people: shift.people - unwanted })
    }
  }

  kept
}

// Takes as many off this shift as each of its half hours can spare, and returns how many that is.
fn send_home(edit spare: List<Int>, shift: Shift) -> Int {
  proved require shift.people >= 1 and every people in spare { people >= 0 }

  claim 0 <= result <= shift.people and spare.size == (old spare).size
  claim every at, people in spare {
    people >= 0 and people == (old spare)[at] - (if shift.covers(at) { result } else { 0 })
  }

  claim result == shift.people or any at in 0..spare.size { shift.covers(at) and spare[at] == 0 }

  var unwanted = shift.people
  for at, people in spare {
    // Whatever limits them is a half hour that they'll leave with nobody to spare.
    invariant unwanted == shift.people
      or any tight in 0..at { shift.covers(tight) and spare[tight] == unwanted }

    if shift.covers(at) { unwanted = min(unwanted, people) }
  }

  for at in 0..spare.size {
    if shift.covers(at) { spare[at] -= unwanted }
  }

  unwanted
}
