// The plans that someone can begin from.
import ./clock { HalfHour, Night }
import ./counts
import ./curve { Curve, Measure, Point }
import ./erlang { Target }
import ./plan { Plan }
import ./shifts { ShiftRules }

// A quiet, level night from 20:00 to 08:00.
pub fn blank() -> Plan {
  Plan {
    night: Night { opens: 8, closes: 20 },
    calls: curve_through(:calls, [(16, 40), (24, 40), (32, 40), (39, 40)]),
    minutes: curve_through(:minutes, [(16, 150), (28, 150), (39, 150)]),
    counts: [],
    target: Target { percent: 80, seconds: 60 },
    shift_rules: ShiftRules { hours: [4, 6, 8], starts_on_the_hour: false },
    minimum_on_duty: 1,
    keeps_a_spare: false,
  }
}

const example_counts = """
  20:00, 6, 13
  20:00, 9
  21:00, 9, 17
  21:00, 13, 14
  21:30, 11
  22:00, 12, 15
  22:30, 17, 19
  23:00, 14, 16
  23:00, 17, 21
  23:30-00:00, 8
  01:00, 8, 26
  01:30, 9, 21
  02:00, 5, 25
  02:30, 6
  05:00, 1
  05:00, 3, 18
  06:30, 1, 11
  06:30, 0
  """

// A made-up helpline, where calls peak before midnight and run longest in the small hours.
pub fn example() -> Plan {
  Plan {
    ..blank(),
    calls: curve_through(:calls, [(16, 70), (22, 160), (27, 85), (33, 25), (39, 5)]),
    minutes: curve_through(:minutes, [(16, 140), (23, 180), (29, 240), (39, 120)]),
    counts: counts.read(example_counts).0,
  }
}

// Whether putting `next` in the place of `current` would lose anything that she has done.
pub fn would_lose_work(current: Plan, next: Plan) -> Bool {
  current != next and current != example() and current != blank()
}

pub fn curve_through(measure: Measure, points: [(HalfHour, Int)]) -> Curve {
  require not points.is_empty()

  var made = Curve.flat(measure, Point { at: points[0].0, tenths: points[0].1 })
  for (at, tenths) in points { made.set(at, tenths) }

  made
}
