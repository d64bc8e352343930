import test_tabs { BrowserTab, css }
import ./pages { needs, open_booked_example, open_short_night, open_with, shifts_shown }
import ./rules/plan { Plan }
import ./rules/samples
import ./rules/starters

with test_tabs

fn columns(tab: BrowserTab) -> Text { tab.texts(css(".strain b, .strain .overloaded")).join(" ") }

fn choices(tab: BrowserTab) -> List<Text> { tab.texts(css(".tone-absence option")) }

// The shares and the waits here were worked out separately, with 60-digit decimals.
test "each half hour is shown one short, and the worst are ranked" {
  tab = open_short_night()
  expect columns(tab) == "– 68 74 57 51 84"
  expect tab.texts(css(".strain .rank")) == ["3", "4", "2", "1"]
  expect tab.count(css(".strain .misses")) == 4 and tab.count(css(".strain .meets")) == 1
  expect tab.is_visible("The target is missed in 4 of 5 half hours. The hardest hit:")
  expect tab.texts(css(".worst li")) == [
    "1 00:00–00:30 90% → 51% 1 left, average wait 20 min",
    "2 23:30–00:00 84% → 57% 3 left, average wait 8.9 min",
    "3 22:30–23:00 91% → 68% 2 left, average wait 6.7 min",
    "4 23:00–23:30 88% → 74% 6 left, average wait 2.8 min",
  ]

  plot = tab.bounding_box(css(".tone-absence .plot"))
  bar = tab.bounding_box(css(".strain:nth-child(5) .misses"))
  expect bar.height.is_near(plot.height * 0.51, 1.0)
  expect tab.bounding_box(css(".target")).y.is_near(plot.y + plot.height * 0.2, 2.0)
}

test "an overloaded half hour says so, and has no waiting time" {
  steady = starters.curve_through(:calls, [(20, 30), (22, 30), (23, 5)])
  var plan = Plan { ..samples.short_night(), calls: steady }
  plan.target.percent = 50
  tab = open_with(plan)
  expect needs(tab) == "2 2 2 1 1 1"
  expect tab.texts(css(".worst li")).first()
    == "1 22:00–22:30 68% → Overloaded 1 left can't keep up"
  expect tab.texts(css(".worst li")).last()
    == "4 00:00–00:30 84% → Overloaded Nobody is left to answer"
  expect columns(tab) == "Overloaded Overloaded Overloaded 84 Overloaded Overloaded"
}

test "choosing a shift shows only its half hours one short" {
  tab = open_short_night()
  tab.click("22:30–23:30, 3 people")
  expect columns(tab) == "– 68 74 84 90 98"
  expect tab.texts(css(".strain.unaffected")) == ["–", "84", "90", "98"]
  expect tab.texts(css(".bar[aria-pressed=true] b")) == ["22:30"]
  expect tab.is_visible("The target is missed in 2 of 2 half hours. The hardest hit:")
  tab.type("Who is absent", "One from 23:00–00:00")
  expect columns(tab) == "– 91 74 57 90 98"
  tab.click("23:00–00:00, 2 people")
  expect columns(tab) == "– 68 74 57 51 84"
}

test "if the chosen shift is no longer proposed, it's anyone's absence again" {
  tab = open_short_night()
  tab.click("22:30–23:30, 3 people")
  tab.click("Start only on the hour")
  expect tab.count(css(".bar[aria-pressed=true]")) == 0
  expect tab.count(css(".strain.unaffected")) == 0
}

test "with a spare, no absence misses the target" {
  tab = open_short_night()
  tab.click("Keep one spare on duty")
  expect tab.is_visible("Every half hour still meets the target.")
  expect needs(tab) == "0 3 7 4 2 1"
}

test "with no shifts, no absence is made up" {
  tab = open_short_night()
  tab.click("1-hour shifts")
  tab.click("2-hour shifts")
  expect tab.is_visible("There are no shifts to be absent from.") and columns(tab) == ""
}

test "a booked person's absence is shown, and the proposed shifts stay as they are" {
  tab = open_booked_example()
  if each(true, false) { tab.click("Flo, 02:00–08:00") } else { tab.type("Who is absent", "Flo") }
  expect tab.is_visible("The target is missed in 10 of 12 half hours. The hardest hit:")
  expect tab.texts(css(".worst h3"))
    == ["1 06:30–07:00", "2 07:00–07:30", "3 07:30–08:00", "4 02:00–02:30"]
  expect tab.texts(css(".worst b")) == ["Overloaded", "Overloaded", "Overloaded", "55%"]
  expect tab.count(css(".worst li"), showing: "Nobody is left to answer") == 3
  expect tab.texts(css(".booking[aria-pressed=true] b")) == ["Flo"]
  expect shifts_shown(tab) == ["20:00–02:00", "22:30–06:30", "23:00–03:00"]
  expect tab.is_disabled("Undo")
}

test "only those who are booked in the opening hours can be absent" {
  tab = open_booked_example()
  expect choices(tab) == [
    "Anyone who's on duty", "Ann", "Ben", "Cy", "Dee", "Eli", "Flo", "One from 20:00–02:00",
    "One from 22:30–06:30", "One from 23:00–03:00",
  ]

  tab.click("Flo, 02:00–08:00")
  tab.type("The line closes at", "02:00")
  expect not choices(tab).has("Flo") and tab.value("Who is absent") == ""
  expect tab.count(css(".strain.unaffected")) == 0
}

test "the chosen person stays chosen when someone else is removed" {
  tab = open_booked_example()
  tab.type("Who is absent", "Cy")
  tab.click("Edit Ann, 20:00–02:00")
  tab.click("Remove")
  expect tab.texts(css(".tone-absence option:checked")) == ["Cy"]
  expect tab.texts(css(".booking[aria-pressed=true] b")) == ["Cy"]
}

test "a half hour that's overloaded with everyone there is already overloaded" {
  tab = open_booked_example()
  tab.click("Booked only")
  worst = tab.texts(css(".worst li"))
  expect worst[0] == "1 23:00–23:30 21% → Overloaded 4 left can't keep up"
  expect worst[3] == "4 00:00–00:30 Already overloaded 3 left can't keep up"
}

test "no bar's top edge runs through its figure, and nor does the target or a gridline" {
  tab = open_booked_example()
  tab.click("Booked only")
  shown = tab.texts(css(".strain"))
  expect (shown[1], shown[3]) == ("15", "8")
  for width in [340, 600, 1280] {
    tab.resize(width, 800)
    lines = tab.bounding_boxes(css(".tone-absence :is(.gridline, .target)"))
    bars = tab.bounding_boxes(css(".strain :is(.meets, .misses)"))
    for index, figure in tab.bounding_boxes(css(".strain b")) {
      // The edge is two pixels thick, and may just touch the figure's box. So may the baseline.
      for y in [bars[index].y + 1.0] + lines.map(line => line.y + line.height) {
        expect y <= figure.y - 1.0 or y >= figure.y + figure.height - 0.1
      }
    }
  }
}
