import ./samples { booking, six_volunteers }

fn answer_to(name: Str, start: Int, end: Int) -> Text {
  var roster = six_volunteers()
  roster.add(entered(name, start, end)) catch refusal {
    expect roster == six_volunteers()
    return refusal.reason()
  }

  added = roster.all[6]
  "{added.name} {added.span()}"
}

test answer_to {
  " cy ", 23, 30         => "Cy is already booked for 20:00–00:00."
  "cy", 24, 25           => "cy 00:00–00:30"
  "CY", 15, 16           => "CY 19:30–20:00"
  "CY", 15, 17           => "Cy is already booked for 20:00–00:00."
  "\u{A0}Gil Ho ", 0, 24 => "Gil Ho 12:00–00:00"
  "Gil", 47, 48          => "Gil 11:30–12:00"
  " \u{3000}", 16, 20    => "Give a name."
  "Gil", 15, 40          => "A booking can last twelve hours at most."
  "Gil", 20, 20          => "A booking has to end after it starts, and by noon."
  "Gil", 40, 4           => "A booking has to end after it starts, and by noon."
}

test "a name is measured in characters, less its outer spaces" {
  name = each("a", "é", "🌙").repeat(40)
  expect answer_to("  {name} ", 16, 17) == "{name} 20:00–20:30"
  expect answer_to("{name}a", 16, 17) == "A name can have 40 characters at most."
}

test "case is ignored in any alphabet, and accents aren't" {
  var roster = nobody
  roster.add(booking("Élodie 20:00 22:00"))
  expect roster.add(booking("éLODIE 21:00 23:00")) fails Refusal.overlaps(_)
  roster.add(booking("Elodie 21:00 23:00"))
}

test "a booking can be changed over its own hours, but not over its person's others" {
  var roster = six_volunteers()
  roster.change(booking("Cy 20:00 00:00"), booking("CY 21:00 01:00"))
  expect roster.all[2] == booking("CY 21:00 01:00") and roster.all.size == 6
  expect roster.change(roster.all[2], booking("ann 01:30 03:00")) fails Refusal.overlaps(_)
  expect roster.change(booking("Cy 20:00 00:00"), booking("Cy 05:00 06:00")) fails Refusal.gone
  roster.remove(booking("Ben 20:00 02:00"))
  expect roster.all.map(it => Text(it.name)) == ["Ann", "CY", "Dee", "Eli", "Flo"]
  expect roster.remove(booking("Ben 20:00 02:00")) fails Refusal.gone
}

test "there's room for a hundred, which can still be changed" {
  var roster = nobody
  for number in 1..=100 { roster.add(booking("P{number} 20:00 22:00")) }

  expect roster.add(booking("Gil 20:00 22:00")) fails Refusal.full
  roster.change(booking("P7 20:00 22:00"), booking("Gil 20:00 22:00"))
  text = json.encode(roster)
  expect json.try_decode<Roster>(text) == roster
  expect json.try_decode<Roster>(text.replace("[", `[{"name":"Hal","start":1,"end":2},`)) is none
}

// The proofs rely on every roster keeping its claims, even one that comes from a file.
test "saved bookings that break a rule aren't read" {
  text = json.encode(six_volunteers())
  flo = `{"name":"Flo","start":28,"end":40}`
  expect json.try_decode<Roster>(text.replace(flo, `{"name":"ann","start":28,"end":48}`))
    is not none
  broken = each(
    `{"name":"Ann","start":27,"end":30}`,
    `{"name":"ANN","start":27,"end":30}`,
    `{"name":"Ann","start":16,"end":28}`,
    `{"name":"","start":28,"end":40}`,
    `{"name":" ","start":28,"end":40}`,
    `{"name":"Flo","start":28,"end":40}`.replace("Flo", "a".repeat(41)),
    `{"name":"Flo","start":28,"end":28}`,
    `{"name":"Flo","start":15,"end":40}`,
    `{"name":"Flo","start":-1,"end":4}`,
    `{"name":"Flo","start":40,"end":49}`,
  )

  expect json.try_decode<Roster>(text.replace(flo, broken)) is none
}

test "people are listed once each, if they're booked in the opening hours" {
  roster = samples.roster([
    "CY 18:00 20:00", "Ann 07:30 09:00", "Cy 20:00 20:30", "Bo 08:00 09:00", "cy 01:00 03:00",
  ])

  people = roster.people_in(Night { opens: 8, closes: 20 })
  expect people.map(person => (person.name, person.bookings.size)) == [("Ann", 1), ("Cy", 3)]
}
