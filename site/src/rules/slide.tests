import ./drag
import ./samples

// A half hour is 10 pixels wide.
fn slid(take plan: Plan, index: Int, part: Part, pixels: F64, is_touch: Bool = false) -> Booking {
  var slide = Slide {
    booking: plan.bookings.all[index],
    part,
    pressed_x: 100.0,
    half_hour_width: 10.0,
    slack: drag.slack_for(is_touch),
  }

  slide.move_to(100.0 + pixels)
  slide.apply_to(edit plan)
  plan.bookings.all[index]
}

// The line is open from 20:00 to 08:00, and Cy is also booked from 02:00 to 03:00.
fn span_after(booked: Str, part: Part, steps: Int) -> Text {
  plan = Plan { ..samples.booked_example(), bookings: samples.roster([booked, "CY 02:00 03:00"]) }
  slid(plan, 0, part, F64(steps) * 10.0).span()
}

test span_after {
  "Al 20:00 00:00", :whole, 4   => "22:00–02:00"
  "Al 20:00 00:00", :whole, -2  => "19:00–23:00"
  "Al 20:00 00:00", :whole, -99 => "16:30–20:30"
  "Al 20:00 04:00", :whole, 99  => "04:00–12:00"
  "Al 22:00 06:00", :start, 99  => "05:30–06:00"
  "Al 22:00 06:00", :start, -99 => "20:00–06:00"
  "Al 22:00 06:00", :end, -99   => "22:00–22:30"
  "Al 22:00 06:00", :end, 99    => "22:00–08:00"
  "Al 18:00 04:00", :end, 99    => "18:00–06:00"
  "Al 18:00 04:00", :start, -3  => "18:00–04:00"
  "Al 18:00 04:00", :start, 1   => "20:30–04:00"
  "Al 18:00 04:00", :end, -99   => "18:00–20:30"
  "Al 04:00 10:00", :end, 1     => "04:00–10:00"
  "Al 04:00 10:00", :end, -1    => "04:00–07:30"
  "Cy 20:00 00:00", :end, 12    => "20:00–02:00"
  "Cy 20:00 00:00", :whole, 13  => "22:00–02:00"
  "Cy 20:00 00:00", :whole, 14  => "03:00–07:00"
}

test "a bar goes to the nearest half hour, unless it's only a tap that slid" {
  plan = samples.booked_example()
  expect [4.0, 6.0, 14.0, 16.0].map(pixels => slid(plan, 2, :whole, pixels).start)
    == [16, 17, 17, 18]
  expect slid(plan, 2, :whole, 15.0, is_touch: true).start == 16
}

expect [3.0, 50.0, 95.0].map(x => part_at(x, 100.0)) == [Part.start, Part.whole, Part.end]
expect [1.0, 5.0, 9.0].map(x => part_at(x, 10.0)) == [Part.start, Part.whole, Part.end]
