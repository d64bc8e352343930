// The people who have signed up, and their hours. Times here count half hours from noon, so a
// booking doesn't depend on the opening hours.
import json { Json }
import unicode
import ./clock { Night, half_hours_a_day }

pub const most_bookings = 100
pub const longest_name = 40

// In half hours.
pub const longest_booking = 24

pub type Name = Text where 1 <= it.char_count() <= longest_name and unicode.trim(it) == it

pub data Booking { name: Name, start: Int, end: Int }
  where 0 <= start < end <= half_hours_a_day and end - start <= longest_booking

pub Booking is Json

pub type Refusal = no_name | long_name | backward | too_long | full | overlaps(Booking) | gone

pub fn Refusal.reason(self) -> Text {
  match self {
    :no_name => "Give a name."
    :long_name => "A name can have {longest_name} characters at most."
    :backward => "A booking has to end after it starts, and by noon."
    :too_long => "A booking can last twelve hours at most."
    :full => "A plan can hold {most_bookings} bookings at most."
    :overlaps(other) => "{other.name} is already booked for {other.span()}."
    :gone => "Another tab has changed or removed this booking."
  }
}

// The booking that she has entered.
pub fn entered(typed_name: Str, start: Int, end: Int) -> Booking {
  spec trimmed = unicode.trim(typed_name)
  claim if succeeds {
    result.name == trimmed and result.start == start and result.end == end
  }

  claim succeeds == (1 <= trimmed.char_count() <= 40 and 0 <= start < end <= min(start + 24, 48))

  name = unicode.trim(typed_name)
  if name.char_count() == 0 { fail Refusal.no_name }
  if name.char_count() > longest_name { fail Refusal.long_name }
  if not (0 <= start < end <= half_hours_a_day) { fail Refusal.backward }
  if end - start > longest_booking { fail Refusal.too_long }
  Booking { name, start, end }
}

// This is the same for names that differ only in case.
pub fn Booking.person(self) -> Text { unicode.name_key(@name) }

pub fn Booking.span(self) -> Text { clock.span_of(@start, @end) }

pub fn Booking.covers(self, at: Int) -> Bool { @start <= at < @end }

pub fn Booking.is_in(self, night: Night) -> Bool {
  claim result == (max(@start, night.opens * 2) < min(@end, night.closes * 2))

  @start <= night.last() and night.first() < @end
}

fn Booking.clashes_with(self, other: Booking) -> Bool {
  claim never panics
  claim terminates

  // Two bookings clash just when they'd put one person on duty twice in some half hour.
  claim result == (@person() == other.person() and max(@start, other.start) < min(@end, other.end))

  @start < other.end and other.start < @end and @person() == other.person()
}

// A plan's bookings, in the order that they were added. Nobody is booked twice at once.
pub type Roster { pub readonly all: List<Booking> }
  claim @all.size <= most_bookings
  claim every later in 0..@all.size {
    every earlier in 0..later { not @all[earlier].clashes_with(@all[later]) }
  }

// It's saved as a plain list, and each booking is read by the same rules as one that she adds.
pub Roster is StandIn {
  fn stand_in(self) -> List<Booking> { copy @all }

  fn from_stand_in(take listed: List<Booking>) -> Roster? {
    var roster = nobody
    for booking in listed {
      roster.add(booking) catch _ { return none }
    }

    roster
  }
}

pub const nobody = Roster { all: [] }

// The claims count people with this, so that they don't rest on the code that they check.
pub spec fn people_at(roster: Roster, at: Int) -> Int {
  roster.all.count(booking => booking.start <= at and at < booking.end)
}

pub fn Roster.on_duty(self, at: Int) -> Int {
  claim result == people_at(self, at)

  @all.count(booking => booking.covers(at))
}

// So to count a half hour's bookings is to count its people.
pub proof fn nobody_is_counted_twice(roster: Roster, at: Int) {
  claim every index, one in roster.all {
    every other_index, other in roster.all {
      if index != other_index and one.start <= at < one.end and other.start <= at < other.end {
        unicode.name_key(one.name) != unicode.name_key(other.name)
      }
    }
  }
}

pub fn Roster.add(edit self, booking: Booking) {
  spec before = old @all
  claim succeeds
    == (before.size < 100 and every other in before { not other.clashes_with(booking) })
  claim @all == if succeeds { before + [booking] } else { before }

  if @all.size >= most_bookings { fail Refusal.full }
  if @all.first_where(other => other.clashes_with(booking)) is some(other) {
    fail Refusal.overlaps(other)
  }

  @all.push(booking)
}

// A booking is known by its value, since no two are alike, and another tab may shift its position.
pub fn Roster.change(edit self, original: Booking, changed: Booking) {
  spec before = old @all
  claim succeeds
    == (before.has(original)
      and every other in before { other == original or not other.clashes_with(changed) })
  claim if fails { @all == before }
  claim if succeeds {
    any index, booking in before {
      booking == original and @all == before.with_item_at(index, changed)
    }
  }

  index = @all.find(original) else fail Refusal.gone
  if @all.first_where(other => other != original and other.clashes_with(changed)) is some(other) {
    fail Refusal.overlaps(other)
  }

  @all[index] = changed
}

pub fn Roster.remove(edit self, booking: Booking) {
  claim succeeds == (old @all).has(booking)
  claim every other: Booking {
    @all.has(other) == (other != booking and (old @all).has(other))
  }

  if not @all.has(booking) { fail Refusal.gone }
  @all.retain(other => other != booking)
}

// Someone who's booked, under the name on their first booking that touches the opening hours.
pub data Person { key id: Text, name: Text, bookings: List<Booking> }

// The people who are booked in the opening hours, once each, and with all of their bookings.
pub fn Roster.people_in(self, night: Night) -> List<Person> {
  claim every later in 0..result.size {
    every earlier in 0..later { result[earlier].id != result[later].id }
  }

  claim every booking in @all {
    not booking.is_in(night) or any person in result { person.id == booking.person() }
  }

  claim every person in result {
    person.bookings == @all.filter(booking => booking.person() == person.id)
      and any booking in @all {
        booking.is_in(night) and booking.person() == person.id and booking.name == person.name
      }
  }

  // Folding a name's case is slow, and this runs at each step of a drag.
  ids = @all.map(booking => booking.person())
  var people = List<Person>()
  for index, booking in @all {
    id = ids[index]
    if not booking.is_in(night) or people.any(person => person.id == id) { continue }
    var theirs = List<Booking>()
    for other_index, other in @all {
      invariant theirs == @all[..other_index].filter(it => it.person() == id)

      if ids[other_index] == id { theirs.push(other) }
    }

    people.push(Person { id, name: booking.name, bookings: theirs })
  }

  people
}
