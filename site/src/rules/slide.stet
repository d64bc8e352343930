// One drag of a booking's bar, or of one of its ends, from the press to the release.
import ./bookings { Booking }
import ./clock { Night, half_hours_a_day }
import ./plan { Plan }

// In pixels. The same width is drawn in booking_bars.css.
const grip_width = 10.0

pub type Part = whole | start | end

// What a press takes hold of. However narrow a bar is, its middle moves all of it.
pub fn part_at(x: F64, bar_width: F64) -> Part {
  reach = min(grip_width, bar_width * 0.3)
  if x < reach { :start } else if x > bar_width - reach { :end } else { :whole }
}

// `steps` is how many half hours the pointer has gone, and the other numbers are in pixels.
pub data Slide {
  booking: Booking,
  part: Part,
  pressed_x: F64,
  half_hour_width: F64,
  slack: F64,
  has_moved: Bool = false,
  steps: Int = 0,
}

pub fn Slide.move_to(edit self, x: F64) {
  if not @has_moved and (x - @pressed_x).abs() < @slack { return }
  @has_moved = true
  columns = (x - @pressed_x) / @half_hour_width
  @steps = columns.round().to_int_clamped(-half_hours_a_day, half_hours_a_day)
}

// Takes the booking as near to the pointer as the rules allow. The page uses this both to show a
// drag as it goes, and to save it.
pub fn Slide.apply_to(self, edit plan: Plan) {
  spec before = (old plan).bookings.all
  claim plan == Plan { ..old plan, bookings: plan.bookings }
  claim if @steps == 0 { plan == old plan }

  // No other booking changes, and this one keeps its name and whatever isn't held.
  claim plan.bookings.all.size == before.size
  claim every index, after in plan.bookings.all {
    after == before[index]
      or (before[index] == @booking
        and is_moved_by(@part, @booking, after)
        and after.is_in(plan.night))
  }

  for distance in reverse 1..=@steps.abs() {
    moved = @moved(if @steps < 0 { -distance } else { distance }, plan.night) else continue
    plan.bookings.change(@booking, moved) catch _ { continue }
    return
  }
}

spec fn is_moved_by(part: Part, before: Booking, after: Booking) -> Bool {
  after.name == before.name and match part {
    :whole => after.end - after.start == before.end - before.start
    :start => after.end == before.end
    :end => after.start == before.start
  }
}

// What's held stays in sight. An end that the opening hours cut off moves from where it's drawn.
fn Slide.moved(self, steps: Int, night: Night) -> Booking? {
  (opening, closing) = (night.first(), night.last() + 1)
  (start, end) = match @part {
    :whole => (@booking.start + steps, @booking.end + steps)
    :start => (max(@booking.start, opening) + steps, @booking.end)
    :end => (@booking.start, min(@booking.end, closing) + steps)
  }

  if (@part == :start and start < opening) or (@part == :end and end > closing) { return none }
  moved = bookings.entered(@booking.name, start, end) catch _ { return none }
  if moved.is_in(night) { moved } else { none }
}
