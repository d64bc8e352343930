// Puts a plan through the formula and the shifts. The page draws just what this returns, so the
// rules of the brief are claimed here, from the curves to the people on duty.
import ./bookings
import ./cheapest
import ./clock { HalfHour }
import ./erlang { Target, Traffic }
import ./plan { Plan }
import ./shifts { Shift }

// Only the night that `as_shown` gives for Booked only has half hours that are `short`.
pub data Period { key at: HalfHour, traffic: Traffic, need: Int, on_duty: Int, short: Int = 0 }

// `periods` has each half hour of the night in order.
pub data Coverage {
  periods: List<Period>,
  shifts: List<Shift>,
  can_be_covered: Bool,
  is_booked_only: Bool = false,
}

spec fn is_smallest_need(period: Period, target: Target) -> Bool {
  erlang.is_enough(period.traffic, period.need, target)
    and every fewer in 0..period.need { not erlang.is_enough(period.traffic, fewer, target) }
}

// How many people a half hour asks for: its need with any spare, or the minimum if that's more. The
// claims use this, so that they don't rest on `Plan.demand_for`.
spec fn people_asked_for(period: Period, plan: Plan) -> Int {
  spare = if plan.keeps_a_spare and period.need > 0 { 1 } else { 0 }
  max(period.need + spare, plan.minimum_on_duty)
}

spec fn has_enough_booked(period: Period, plan: Plan) -> Bool {
  bookings.people_at(plan.bookings, period.at) >= people_asked_for(period, plan)
}

pub fn of(plan: Plan) -> Coverage {
  claim terminates
  claim not result.is_booked_only and every period in result.periods { period.short == 0 }

  // Every half hour gets the smallest need that meets the target, for the curves' figures there.
  claim result.periods.size == (plan.night.closes - plan.night.opens) * 2
  claim every index, period in result.periods {
    period.at == plan.night.opens * 2 + index
      and period.traffic == plan.traffic_at(period.at)
      and period.traffic.calls == plan.calls.tenths_at(period.at)
      and period.traffic.minutes == plan.minutes.tenths_at(period.at)
      and period.need >= 0
      and is_smallest_need(period, plan.target)
  }

  // Where a curve has a point, that figure is the one that the need is worked out from.
  claim every period in result.periods {
    (every point in plan.calls.points {
      point.at != period.at or period.traffic.calls == point.tenths
    })
      and (every point in plan.minutes.points {
        point.at != period.at or period.traffic.minutes == point.tenths
      })
  }

  // Shifts are proposed whenever an allowed length fits. Each has an allowed length and start, and
  // lies inside the night.
  claim result.can_be_covered == plan.shift_rules.hours.any(hours => hours * 2 <= plan.night.size())
  claim result.can_be_covered or result.shifts.is_empty()
  claim every shift in result.shifts {
    shift.people >= 1
      and plan.night.opens * 2 <= shift.start
      and shift.end <= plan.night.closes * 2
      and plan.shift_rules.hours.any(hours => shift.end - shift.start == hours * 2)
      and (shift.start % 2 == 0 or not plan.shift_rules.starts_on_the_hour)
  }

  // Nobody is asked to travel while the buses aren't running, unless a half hour that lacks someone
  // can't be covered otherwise.
  spec stretch = plan.shift_rules.no_changeovers
  spec is_avoidable = every period in result.periods {
    has_enough_booked(period, plan)
      or shifts.can_cover(period.at, plan.shift_rules, plan.night, :ruled_out)
  }

  claim if stretch.is_on and is_avoidable {
    every shift in result.shifts {
      every time in stretch.from + 1..stretch.to { shift.start != time and shift.end != time }
    }
  }

  // Together, the bookings and the shifts never fall below the need or the minimum.
  claim every period in result.periods {
    period.on_duty
      == bookings.people_at(plan.bookings, period.at) + shifts.people_at(result.shifts, period.at)
  }

  claim if result.can_be_covered {
    every period in result.periods {
      period.on_duty >= period.need and period.on_duty >= plan.minimum_on_duty
    }
  }

  // With a spare, one absence still leaves the need.
  claim if result.can_be_covered and plan.keeps_a_spare {
    every period in result.periods { period.need == 0 or period.on_duty - 1 >= period.need }
  }

  // Nobody comes in for nothing. Each shift has a half hour with only as many as the plan asks for.
  claim every shift in result.shifts {
    any period in result.periods {
      shift.start <= period.at < shift.end and period.on_duty == people_asked_for(period, plan)
    }
  }

  // The shifts never leave callers facing a queue that grows without end. With a spare, nor does
  // one absence.
  claim if result.can_be_covered {
    every period in result.periods {
      spec absent = if plan.keeps_a_spare { 1 } else { 0 }
      not erlang.is_overloaded(period.traffic, period.on_duty - absent)
    }
  }

  booked = List.filled_by(plan.night.size(), index => period_at(plan, plan.night.first() + index))

  // A demand starts at noon.
  demand = List.filled(plan.night.first(), 0)
    + booked.map(period => max(plan.demand_for(period.need) - period.on_duty, 0))
  proposal = cheapest.shifts_for(demand, plan.shift_rules, plan.night)
  sound = shifts.make_sound(proposal, demand, plan.shift_rules, plan.night)
    else return Coverage { periods: booked, shifts: [], can_be_covered: false }

  periods = booked.map(period => {
    Period { ..period, on_duty: period.on_duty + shifts.on_duty(sound, period.at) }
  })

  Coverage { periods, shifts: sound, can_be_covered: true }
}

// Counts only guide the eye. The bookings, the minimum, the spare, the lengths and No changeovers
// only affect the shifts.
pub proof fn only_the_curves_and_the_target_set_the_need(one: Plan, other: Plan) {
  require one.night == other.night and one.target == other.target
  require one.calls == other.calls and one.minutes == other.minutes

  claim if of(one) returns first {
    if of(other) returns second {
      every index, period in first.periods { period.need == second.periods[index].need }
    }
  }
}

fn period_at(plan: Plan, at: HalfHour) -> Period {
  traffic = plan.traffic_at(at)
  Period {
    at,
    traffic,
    need: erlang.need(traffic, plan.target),
    on_duty: plan.bookings.on_duty(at),
  }
}

// The night as the page shows it. Under Booked only, the proposed shifts put nobody on duty.
pub fn Coverage.as_shown(self, plan: Plan, is_switched_on: Bool) -> Coverage {
  spec is_booked_only = is_switched_on or (not @can_be_covered and plan.bookings.all.size > 0)
  claim if not is_booked_only { result == self }
  claim if is_booked_only {
    result == Coverage { ..self, periods: result.periods, is_booked_only: true }
      and result.periods.size == @periods.size
      and every index, period in result.periods {
        period == Period { ..@periods[index], on_duty: period.on_duty, short: period.short }
          and period.on_duty == bookings.people_at(plan.bookings, period.at)
          and period.short
            == max(max(period.need - period.on_duty, plan.minimum_on_duty - period.on_duty), 0)
      }
  }

  if not is_switched_on and (@can_be_covered or plan.bookings.all.is_empty()) { return self }
  periods = @periods.map(period => {
    on_duty = plan.bookings.on_duty(period.at)
    Period { ..period, on_duty, short: max(max(period.need, plan.minimum_on_duty) - on_duty, 0) }
  })

  Coverage { ..self, periods, is_booked_only: true }
}

// However the night is shown, too few on duty never passes for enough, and nobody is made up.
pub proof fn no_shortfall_is_hidden(plan: Plan, is_switched_on: Bool) {
  claim if of(plan) returns covered {
    spec shown = covered.as_shown(plan, is_switched_on)
    every period in shown.periods {
      (not shown.has_staffing()
          or (period.short > 0)
            == (period.on_duty < period.need or period.on_duty < plan.minimum_on_duty))
        and (not is_switched_on or period.on_duty <= plan.bookings.all.size)
    }
  }
}

// Whether there's anything to say about who's on duty.
pub fn Coverage.has_staffing(self) -> Bool { @can_be_covered or @is_booked_only }

// Whether the bookings alone meet the need, the minimum and any spare.
pub fn Coverage.is_fully_booked(self, plan: Plan) -> Bool {
  claim result == every period in @periods { has_enough_booked(period, plan) }

  @periods.all(period => plan.bookings.on_duty(period.at) >= plan.demand_for(period.need))
}

pub fn Coverage.people(self) -> Int { @shifts.sum(shift => shift.people) }

// Each person's proposed start or end between the two times counts once.
pub fn Coverage.changeovers(self, plan: Plan) -> Int {
  @shifts.sum(shift => shift.people * plan.shift_rules.changeovers_of(shift).size)
}

// Those on duty beyond the need. Nobody is spare in a half hour that's short of the minimum.
pub fn Period.spare(self) -> Int {
  if @short > 0 { 0 } else { max(@on_duty - @need, 0) }
}

pub fn Coverage.half_hours_spare(self) -> Int { @periods.sum(period => period.spare()) }

pub fn Coverage.half_hours_short(self) -> Int { @periods.sum(period => period.short) }

pub fn Coverage.half_hours_overloaded(self, target: Target) -> Int {
  @periods.count(period => erlang.service(period.traffic, period.on_duty, target) is :overloaded)
}

pub fn Coverage.half_hours_on_duty(self) -> Int { @periods.sum(period => period.on_duty) }

// The first of the half hours that need the most.
pub fn Coverage.peak(self) -> Period {
  @periods.min_by(period => (-period.need, period.at)) else panic("a night is at least an hour")
}

pub fn Coverage.expected_calls(self) -> F64 {
  F64(@periods.sum(period => period.traffic.calls)) / 20.0
}

// The share of the whole night's calls that are answered in time, or none if there are no calls.
pub fn Coverage.share_in_time(self, target: Target) -> erlang.Share? {
  var calls = 0, weighted = 0
  for period in @periods {
    calls += period.traffic.calls
    weighted += weighted_in_time(period.traffic, period.on_duty, target)
  }

  if calls == 0 { none } else { weighted / calls }
}

// How many more calls would be answered in time with one more person on this shift, in tenths.
pub fn Coverage.tenths_gained_by(self, shift: Shift, target: Target) -> Int {
  gained = @periods.sum(period => {
    if not shift.covers(period.at) { return 0 }
    weighted_in_time(period.traffic, period.on_duty + 1, target)
      - weighted_in_time(period.traffic, period.on_duty, target)
  })

  // A half hour has half of an hour's calls, and this rounds to the nearest.
  (gained + erlang.whole_share) / (2 * erlang.whole_share)
}

// The tenths of calls an hour, times their share in time. None of an overloaded line's calls count.
fn weighted_in_time(traffic: Traffic, people: Int, target: Target) -> Int {
  claim if traffic.calls == 0 or erlang.is_overloaded(traffic, people) { result == 0 }

  :steady(wait) = erlang.service(traffic, people, target) else return 0
  traffic.calls * wait.in_time
}
