// Plans for tests to share.
import ./clock { Night }
import ./plan { Plan }
import ./shifts { ShiftRules }
import ./starters { curve_through }

// From 22:00 to 01:00, with 20-minute calls at 0, 3, 12, 6, 1.5 and 0.5 an hour.
pub fn short_night() -> Plan {
  Plan {
    ..starters.blank(),
    night: Night { opens: 10, closes: 13 },
    calls: curve_through(:calls, [(20, 0), (21, 30), (22, 120), (23, 60), (24, 15), (25, 5)]),
    minutes: curve_through(:minutes, [(20, 200)]),
    shift_rules: ShiftRules { hours: [1, 2], starts_on_the_hour: false },
    minimum_on_duty: 0,
  }
}
