// What happens to each half hour if one person doesn't come in.
import ./bookings { Person }
import ./clock { HalfHour }
import ./coverage { Period }
import ./erlang { Service, Target }
import ./shifts { Shift }

// `planned` is the service with everyone there, and `service` is with those who are `left`.
pub data Strain {
  key at: HalfHour,
  calls: erlang.CallTenths,
  is_affected: Bool,
  left: Int,
  planned: Service,
  service: Service,
}

// With `anyone`, each half hour loses one of whoever is on duty in it.
pub type Absent = anyone | one_from(Shift) | person(Person)

pub fn strains(periods: [Period], target: Target, absent: Absent) -> List<Strain> {
  claim result.size == periods.size
  claim every index, strain in result {
    spec period = periods[index]
    spec is_theirs = match absent {
      :anyone => true
      :one_from(shift) => shift.start <= period.at < shift.end
      :person(person) => any booking in person.bookings { booking.start <= period.at < booking.end }
    }

    strain.at == period.at
      and strain.calls == period.traffic.calls
      and identical(strain.planned, erlang.service(period.traffic, period.on_duty, target))
      and strain.is_affected == (is_theirs and period.on_duty > 0)
      and strain.left == period.on_duty - (if strain.is_affected { 1 } else { 0 })
      and identical(strain.service, erlang.service(period.traffic, strain.left, target))
  }

  // If those who are left can't keep up, no waiting time is given.
  claim every index, strain in result {
    if erlang.is_overloaded(periods[index].traffic, strain.left) { strain.service is :overloaded }
  }

  periods.map(period => {
    is_theirs = match absent {
      :anyone => true
      :one_from(shift) => shift.covers(period.at)
      :person(person) => person.bookings.any(booking => booking.covers(period.at))
    }

    strain_on(period, target, is_theirs)
  })
}

fn strain_on(period: Period, target: Target, is_theirs: Bool) -> Strain {
  is_affected = is_theirs and period.on_duty > 0
  left = if is_affected { period.on_duty - 1 } else { period.on_duty }
  Strain {
    at: period.at,
    calls: period.traffic.calls,
    is_affected,
    left,
    planned: erlang.service(period.traffic, period.on_duty, target),
    service: erlang.service(period.traffic, left, target),
  }
}

// The half hours that the absence touches and that miss the target, with those that suffer most
// first.
pub fn worst_first(all: [Strain], target: Target) -> List<Strain> {
  claim is_permutation(
    result,
    all.filter(strain => strain.is_affected and not strain.service.meets(target)),
  )
  claim every index in 1..result.size { suffers_at_least_as_much(result[index - 1], result[index]) }

  all
    .filter(strain => strain.is_affected and not strain.service.meets(target))
    .sorted_by(strain => strain.rank())
}

spec fn suffers_at_least_as_much(first: Strain, second: Strain) -> Bool {
  match (first.service, second.service) {
    (:overloaded, :overloaded) => first.calls >= second.calls
    (:steady(one), :steady(other)) => one.in_time <= other.in_time
    (:overloaded, _) | (_, :no_calls) => true
    else => false
  }
}

// Overloaded half hours come first, by their calls, and the rest by how few are answered in time.
fn Strain.rank(self) -> Int {
  match @service {
    :overloaded => -1 - @calls
    :steady(wait) => wait.in_time
    :no_calls => erlang.whole_share + 1
  }
}
