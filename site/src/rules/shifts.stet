// Shifts, and the rule that they never leave a half hour short. Times here count half hours from
// the start of the night, which is a whole number of hours long.
import ./clock { Night }

pub const longest_shift_hours = 12

pub type ShiftHours = Int where 1 <= it <= longest_shift_hours
pub data ShiftRules { hours: List<ShiftHours>, starts_on_the_hour: Bool }

// Everyone who works from `start` to `end` shares one Shift.
pub data Shift { start: Int, end: Int, people: Int }

pub fn Shift.covers(self, half_hour: Int) -> Bool { @start <= half_hour < @end }

pub fn Shift.span(self, night: Night) -> Text {
  clock.span_of(night.first() + @start, night.first() + @end)
}

// The claims count people with this, so that they don't rest on the code that they check.
pub spec fn people_at(shifts: [Shift], half_hour: Int) -> Int {
  shifts.sum(shift => if shift.start <= half_hour and half_hour < shift.end {
    shift.people
  } else {
    0
  })
}

pub fn on_duty(shifts: [Shift], half_hour: Int) -> Int {
  claim result == people_at(shifts, half_hour)

  shifts.sum(shift => if shift.covers(half_hour) { shift.people } else { 0 })
}

pub fn ShiftRules.allow(self, shift: Shift, night_size: Int) -> Bool {
  shift.people >= 1
    and 0 <= shift.start < shift.end <= night_size
    and @hours.any(hours => shift.end - shift.start == hours * 2)
    and (not @starts_on_the_hour or shift.start % 2 == 0)
}

// Turns any proposal into shifts that can be relied on. It drops those that break the rules, and
// then adds to any half hour that's short. It returns none if no allowed length fits in the night.
pub fn make_sound(proposal: [Shift], demand: [Int], rules: ShiftRules) -> List<Shift>? {
  require demand.size % 2 == 0

  claim (result is none) == rules.hours.all(hours => hours * 2 > demand.size)
  claim if result is some(shifts) {
    every half_hour in 0..demand.size { people_at(shifts, half_hour) >= demand[half_hour] }
  }

  claim if result is some(shifts) {
    every shift in shifts { rules.allow(shift, demand.size) }
  }

  length = 2 * Int(try rules.hours.first_where(hours => hours * 2 <= demand.size))
  var shifts = proposal.filter(shift => rules.allow(shift, demand.size))
  for half_hour, wanted in demand {
    // Shifts are only ever added, so a half hour that has been covered stays covered.
    invariant every earlier in 0..half_hour { people_at(shifts, earlier) >= demand[earlier] }

    missing = wanted - on_duty(shifts, half_hour)
    if missing > 0 {
      start = min(half_hour - half_hour % 2, demand.size - length)
      shifts.push(Shift { start, end: start + length, people: missing })
    }
  }

  shifts
}
