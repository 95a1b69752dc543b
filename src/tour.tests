import ./fixtures { route_of, small_tour }

test "a stop takes its nights and visits to its new place" {
  var tour = small_tour()
  tour.swap_stops(1, 2)
  expect route_of(tour) == "Rome 2, Florence 2, Siena 1"
  expect tour.stops.map(stop => stop.visits.size) == [0, 1, 0]
}

test "a night moves, unless it's the stop's only one" {
  var tour = small_tour()
  expect tour.move_night(0, 1) and route_of(tour) == "Rome 1, Siena 2, Florence 2"
  expect not tour.move_night(0, 1) and route_of(tour) == "Rome 1, Siena 2, Florence 2"
}

test "a hotel keeps its id when its rank changes" {
  var tour = small_tour()
  tour.swap_hotels(0, 0, 1)
  expect tour.town_at(0).hotels == [Hotel { id: 1, name: "Borgo" }, Hotel { id: 0, name: "Aurora" }]
}

table Word | lower: Str | upper: Str {
  san      | "san"      | "SAN"
  remo     | "remo"     | "Remo"
  cafe     | "café"     | "CAFE\u{301}"
}

table Space | text: Str {
  plain     | " "
  tab       | "\t"
  line_feed | "\n"
  no_break  | "\u{a0}"
  narrow    | "\u{202f}"
  wide      | "\u{3000}"
}

// A word as someone typed it, with at least one space before it.
data Typed { space: Space, more: List<Space>, word: Word, is_upper: Bool }

fn name_of(words: [Typed]) -> Text {
  words
    .map(typed => {
      spaces = ([typed.space] + typed.more).map(space => space.text).join("")
      spaces + if typed.is_upper { typed.word.upper } else { typed.word.lower }
    })
    .join("")
}

test "two names are one just when they have the same words" (a: List<Typed>, b: List<Typed>) {
  words = a.map(typed => typed.word)
  expect key_of(name_of(a)) == key_of(words.map(word => word.lower).join(" "))
  expect (key_of(name_of(a)) == key_of(name_of(b))) == (words == b.map(typed => typed.word))
}
