// Puts a plan through the formula and the shifts. The page draws just what this returns, so the
// rules of the brief are claimed here, from the curves to the people on duty.
import ./bookings
import ./cheapest
import ./clock { HalfHour }
import ./erlang { Target, Traffic }
import ./plan { Plan }
import ./shifts { Shift }

pub data Period { key at: HalfHour, traffic: Traffic, need: Int, on_duty: Int }

// `periods` has each half hour of the night in order, and a shift's times are positions in it.
pub data Coverage { periods: List<Period>, shifts: List<Shift>, can_be_covered: Bool }

spec fn is_smallest_need(period: Period, target: Target) -> Bool {
  erlang.is_enough(period.traffic, period.need, target)
    and every fewer in 0..period.need { not erlang.is_enough(period.traffic, fewer, target) }
}

pub fn of(plan: Plan) -> Coverage {
  claim terminates
  claim result.periods.size == (plan.night.closes - plan.night.opens) * 2
  claim every index, period in result.periods {
    period.at == plan.night.opens * 2 + index
      and period.traffic == plan.traffic_at(period.at)
      and period.traffic.calls == plan.calls.tenths_at(period.at)
      and period.traffic.minutes == plan.minutes.tenths_at(period.at)
      and period.need >= 0
      and is_smallest_need(period, plan.target)
  }

  // Where a curve has a point, that figure is the one that the need is worked out from.
  claim every period in result.periods {
    (every point in plan.calls.points {
      point.at != period.at or period.traffic.calls == point.tenths
    })
      and (every point in plan.minutes.points {
        point.at != period.at or period.traffic.minutes == point.tenths
      })
  }

  // Shifts are proposed whenever an allowed length fits, and with the bookings, they never fall
  // below the need.
  claim result.can_be_covered == plan.shift_rules.hours.any(hours => hours * 2 <= plan.night.size())
  claim every shift in result.shifts {
    shift.people >= 1
      and 0 <= shift.start
      and shift.end <= plan.night.size()
      and plan.shift_rules.hours.any(hours => shift.end - shift.start == hours * 2)
      and (shift.start % 2 == 0 or not plan.shift_rules.starts_on_the_hour)
  }

  claim every index, period in result.periods {
    period.on_duty
      == bookings.people_at(plan.bookings, period.at) + shifts.people_at(result.shifts, index)
  }

  claim if result.can_be_covered {
    every period in result.periods {
      period.on_duty >= period.need and period.on_duty >= plan.minimum_on_duty
    }
  }

  claim if result.can_be_covered and plan.keeps_a_spare {
    every period in result.periods { period.need == 0 or period.on_duty - 1 >= period.need }
  }

  // Nobody comes in for nothing. Each shift has a half hour with only as many as the plan asks for.
  claim every shift in result.shifts {
    any index, period in result.periods {
      spec spare = if plan.keeps_a_spare and period.need > 0 { 1 } else { 0 }
      shift.start <= index < shift.end
        and period.on_duty == max(period.need + spare, plan.minimum_on_duty)
    }
  }

  // The shifts never leave callers facing a queue that grows without end. With a spare, nor does
  // one absence.
  claim if result.can_be_covered {
    every period in result.periods {
      spec absent = if plan.keeps_a_spare { 1 } else { 0 }
      period.traffic.calls == 0
        or (period.on_duty - absent) * 60 * 10 * 10 > period.traffic.calls * period.traffic.minutes
    }
  }

  booked = List.filled_by(plan.night.size(), index => period_at(plan, plan.night.first() + index))
  demand = booked.map(period => max(plan.demand_for(period.need) - period.on_duty, 0))
  proposal = cheapest.shifts_for(demand, plan.shift_rules)
  sound = shifts.make_sound(proposal, demand, plan.shift_rules)
    else return Coverage { periods: booked, shifts: [], can_be_covered: false }

  periods = List.filled_by(booked.size, index => {
    Period { ..booked[index], on_duty: booked[index].on_duty + shifts.on_duty(sound, index) }
  })

  Coverage { periods, shifts: sound, can_be_covered: true }
}

// Counts only guide the eye. The bookings, the minimum, the spare and the lengths only affect the
// shifts.
pub proof fn only_the_curves_and_the_target_set_the_need(one: Plan, other: Plan) {
  require one.night == other.night and one.target == other.target
  require one.calls == other.calls and one.minutes == other.minutes

  claim if of(one) returns first {
    if of(other) returns second {
      every index, period in first.periods { period.need == second.periods[index].need }
    }
  }
}

fn period_at(plan: Plan, at: HalfHour) -> Period {
  traffic = plan.traffic_at(at)
  Period {
    at,
    traffic,
    need: erlang.need(traffic, plan.target),
    on_duty: plan.bookings.on_duty(at),
  }
}

// Whether the bookings alone meet the need, the minimum and any spare.
pub fn Coverage.is_fully_booked(self, plan: Plan) -> Bool {
  claim result == every period in @periods {
    spec spare = if plan.keeps_a_spare and period.need > 0 { 1 } else { 0 }
    bookings.people_at(plan.bookings, period.at) >= max(period.need + spare, plan.minimum_on_duty)
  }

  @periods.all(period => plan.bookings.on_duty(period.at) >= plan.demand_for(period.need))
}

pub fn Coverage.people(self) -> Int { @shifts.sum(shift => shift.people) }

pub fn Coverage.half_hours_needed(self) -> Int { @periods.sum(period => period.need) }

pub fn Coverage.half_hours_on_duty(self) -> Int { @periods.sum(period => period.on_duty) }

// The first of the half hours that need the most.
pub fn Coverage.peak(self) -> Period {
  @periods.min_by(period => (-period.need, period.at)) else panic("a night is at least an hour")
}

pub fn Coverage.expected_calls(self) -> F64 {
  F64(@periods.sum(period => period.traffic.calls)) / 20.0
}

// The share of the whole night's calls that are answered in time, or none if there are no calls.
pub fn Coverage.share_in_time(self, target: Target) -> erlang.Share? {
  var calls = 0, weighted = 0
  for period in @periods {
    calls += period.traffic.calls
    if erlang.service(period.traffic, period.on_duty, target) is :steady(wait) {
      weighted += period.traffic.calls * wait.in_time
    }
  }

  if calls == 0 { none } else { weighted / calls }
}
