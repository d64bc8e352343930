// Plans for tests to share.
import random
import ./bookings { Booking, Roster }
import ./clock { Night }
import ./counts
import ./curve { Curve, Measure }
import ./erlang { Target }
import ./plan { Plan }
import ./shifts { NoChangeovers, ShiftRules }
import ./starters { curve_through }

// From 22:00 to 01:00, with 20-minute calls at 0, 3, 12, 6, 1.5 and 0.5 an hour.
pub fn short_night() -> Plan {
  Plan {
    ..starters.blank(),
    night: Night { opens: 10, closes: 13 },
    calls: curve_through(:calls, [(20, 0), (21, 30), (22, 120), (23, 60), (24, 15), (25, 5)]),
    minutes: curve_through(:minutes, [(20, 200)]),
    shift_rules: ShiftRules { hours: [1, 2], starts_on_the_hour: false },
    minimum_on_duty: 0,
  }
}

// A night of this many half hours, from noon.
pub fn night_of(size: Int) -> Night { Night { opens: 0, closes: size / 2 } }

// Reads a booking such as "Cy 20:00 00:00".
pub fn booking(text: Str) -> Booking {
  [name, from, to] = text.words().list() else panic("“{text}” isn't a booking")
  start = clock.read_time(from) else panic("“{from}” isn't a time")
  end = clock.read_time(to) else panic("“{to}” isn't a time")
  Booking { name, start, end: if end == 0 { 48 } else { end } }
}

pub fn roster(lines: [Str]) -> Roster {
  var made = bookings.nobody
  for line in lines {
    _ = made.add(booking(line)) catch refusal { panic("{refusal.reason()}") }
  }

  made
}

pub fn six_volunteers() -> Roster {
  roster([
    "Ann 20:00 02:00", "Ben 20:00 02:00", "Cy 20:00 00:00", "Dee 21:00 04:00", "Eli 22:00 06:00",
    "Flo 02:00 08:00",
  ])
}

pub fn booked_example() -> Plan { Plan { ..starters.example(), bookings: six_volunteers() } }

// The longest and busiest night, with the most counts, and the most bookings with the longest
// names.
pub fn largest_plan() -> Plan {
  var plan = Plan {
    ..starters.blank(),
    night: Night { opens: 0, closes: 24 },
    calls: curve_through(:calls, [(0, 0), (20, 3000), (30, 3000), (47, 10)]),
    minutes: curve_through(:minutes, [(0, 1200)]),
    counts: counts.read("22:00-10:00, 3000, 120\n".repeat(1000)).0,
  }

  for hours in 1..=12 { plan.allow_length(hours, true) }

  for number in 0..100 {
    (name, start) = ("{"🌙".repeat(38)}{number.zero_pad(2)}", number % 24)
    _ = plan.bookings.add(Booking { name, start, end: start + 1 + number / 5 }) catch _ { break }
  }

  plan
}

// Turns No changeovers on. The shifts still have any that can't be avoided.
pub fn avoiding_changeovers(take plan: Plan, from: Str, to: Str) -> Plan {
  plan.shift_rules.no_changeovers = NoChangeovers {
    is_on: true,
    from: clock.read_time(from) else panic("“{from}” isn't a time"),
    to: clock.read_time(to) else panic("“{to}” isn't a time"),
  }

  plan
}

// A plan with every choice drawn from the seed. Most are the size of a small helpline, where one
// person makes a difference, and some are as large as the page allows.
pub fn drawn_plan(seed: u32) -> Plan {
  var rng = random.new(seed)
  hours = 1 + rng.below(24)
  opens = rng.below(25 - hours)
  most_calls = [20, 100, 300, erlang.max_call_tenths][rng.below(4)]
  most_minutes = [50, 300, erlang.max_minute_tenths][rng.below(3)]
  Plan {
    night: Night { opens, closes: opens + hours },
    calls: drawn_curve(edit rng, :calls, most_calls),
    minutes: drawn_curve(edit rng, :minutes, most_minutes),
    counts: [],
    target: Target { percent: 50 + rng.below(50), seconds: [0, 20, 60, 900][rng.below(4)] },
    shift_rules: ShiftRules {
      hours: List.filled_by(1 + rng.below(4), _ => 1 + rng.below(12)),
      starts_on_the_hour: rng.below(2) == 0,
    },
    minimum_on_duty: [0, 0, 1, 2, 5, 99][rng.below(6)],
    keeps_a_spare: rng.below(2) == 0,
  }
}

// The same plan with bookings at any time of day. The names recur, in both cases.
pub fn drawn_booked_plan(seed: u32) -> Plan {
  var rng = random.new(seed), plan = drawn_plan(seed)
  for _ in 0..[3, 12, 40, 200][seed % 4] {
    name = "{["p", "P"][rng.below(2)]}{rng.below(30)}"
    start = Int(rng.below(48))
    end = min(start + 1 + rng.below(24), 48)
    _ = plan.bookings.add(Booking { name, start, end }) catch _ { continue }
  }

  plan
}

// The same plan again, with No changeovers on for up to eight hours, from near or in its night.
pub fn drawn_plan_avoiding_changeovers(seed: u32) -> Plan {
  var rng = random.new(seed +% 1), plan = drawn_booked_plan(seed)
  from = max(plan.night.first() - 2 + rng.below(plan.night.size() + 2), 0)
  to = min(from + 1 + rng.below(16), 48)
  plan.shift_rules.no_changeovers = NoChangeovers { is_on: true, from, to }
  plan
}

// How many different people are booked in a half hour, for names that are in ASCII.
pub fn heads_at(plan: Plan, at: Int) -> Int {
  present = plan.bookings.all.filter(it => it.start <= at and at < it.end)
  Set.of(present.map(it => it.name.lower_ascii())).size
}

// A quarter of the points are at the lowest value, so that some stretches have no calls.
fn drawn_curve(edit rng: random.Rng, measure: Measure, most: Int) -> Curve {
  points = List.filled_by(1 + rng.below(16), _ => {
    (clock.HalfHour(rng.below(48)), if rng.below(4) == 0 { 0 } else { Int(rng.below(most + 1)) })
  })

  curve_through(measure, points)
}
