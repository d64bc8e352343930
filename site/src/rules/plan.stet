// Everything that the coordinator decides. The rest of the page is worked out from this.
import json { Json }
import ./bookings { Roster }
import ./clock { HalfHour, Night }
import ./counts { Count }
import ./curve { Curve, Measure }
import ./erlang { Target, Traffic }
import ./setting { Setting }
import ./shifts { ShiftHours, ShiftRules }

pub type Minimum = Int where Setting.minimum.lowest <= it <= Setting.minimum.highest

pub data Plan {
  night: Night,
  calls: Curve,
  minutes: Curve,
  counts: List<Count>,
  target: Target,
  shift_rules: ShiftRules,
  minimum_on_duty: Minimum,
  keeps_a_spare: Bool,
  bookings: Roster = bookings.nobody,
} where calls.measure == :calls and minutes.measure == :minutes

pub Plan is Json

pub fn Plan.curve(self, measure: Measure) -> Curve {
  match measure {
    :calls => @calls
    :minutes => @minutes
  }
}

pub fn Plan.set_curve(edit self, take changed: Curve) {
  claim @curve(changed.measure) == changed
  claim if changed.measure == :calls {
    self == Plan { ..old self, calls: changed }
  } else {
    self == Plan { ..old self, minutes: changed }
  }

  match changed.measure {
    :calls => @calls = changed
    :minutes => @minutes = changed
  }
}

pub fn Plan.change_curve(edit self, measure: Measure, make_change: fn(edit Curve)) {
  claim @bookings == old @bookings

  var changed = @curve(measure)
  make_change(edit changed)
  @set_curve(changed)
}

// Gives one half hour a figure that was typed.
pub fn Plan.set_figure(edit self, measure: Measure, at: HalfHour, tenths: Int) {
  require measure.lowest <= tenths <= measure.highest

  // That figure is then the one that's planned with, and the other curve and settings are kept.
  claim if measure == :calls {
    @traffic_at(at).calls == tenths and self == Plan { ..old self, calls: @calls }
  } else {
    @traffic_at(at).minutes == tenths and self == Plan { ..old self, minutes: @minutes }
  }

  // So is each figure that was given to another half hour, and no other half hour is given one.
  claim every point in (old self).curve(measure).points {
    point.at == at or @curve(measure).points.has(point)
  }

  claim every point in @curve(measure).points {
    point.at == at or (old self).curve(measure).points.has(point)
  }

  @change_curve(measure, shape => shape.set(at, tenths))
}

pub fn Plan.traffic_at(self, at: HalfHour) -> Traffic {
  Traffic { calls: @calls.tenths_at(at), minutes: @minutes.tenths_at(at) }
}

// How many the shifts have to provide in a half hour that has this need.
pub fn Plan.demand_for(self, need: Int) -> Int {
  spare = if @keeps_a_spare and need > 0 { 1 } else { 0 }
  max(need + spare, @minimum_on_duty)
}

pub fn Plan.allow_length(edit self, hours: ShiftHours, is_allowed: Bool) {
  claim @bookings == old @bookings

  @shift_rules.hours.retain(other => other != hours)
  if is_allowed { @shift_rules.hours.push(hours) }
  @shift_rules.hours.sort()
}
