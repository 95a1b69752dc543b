import ./fixtures { route_of, small_tour }

const rome = `{"name": "Rome", "hotels": ["Aurora"]}`
const stop_in_rome = `{"town": "Rome", "nights": 2}`

fn file_with(stops: Str, towns: Str) -> Text {
  `{"name": "Trip", "stops": [` + stops + `], "towns": [` + towns + "]}"
}

fn mistake_in(source: Str) -> Text {
  _ = read(source) catch e { return e.message }
  "none"
}

test "a tour reads back as it was written" { expect read(write(small_tour())) == small_tour() }

test "the new order, nights and ranks are what's written" {
  var tour = small_tour()
  tour.swap_stops(0, 2)
  tour.swap_hotels(0, 0, 1)
  expect tour.move_night(0, 1)

  again = read(write(tour))
  expect route_of(again) == "Florence 1, Siena 2, Rome 2" and again.stops == tour.stops
  expect again.town_at(2).hotels.map(hotel => hotel.name) == ["Borgo", "Aurora"]
}

test "a town can be a stop twice, however it's spelled" {
  tour = read(file_with(stop_in_rome + `, {"town": "ROME ", "nights": 1}`, rome))
  expect route_of(tour) == "Rome 2, Rome 1"
}

test "a tour that makes no sense is refused, with the reason" {
  expect mistake_in(file_with("", rome)) == "the tour has no stops"
  expect mistake_in(file_with(stop_in_rome, "")) == "Rome is a stop, but isn't among the towns"
  expect mistake_in(file_with(stop_in_rome, "{rome}, {rome}")) == "Rome is among the towns twice"
  expect mistake_in(file_with(stop_in_rome, `{"name": "Rome", "hotels": []}`))
    == "Rome has no hotels"
  expect mistake_in(file_with(stop_in_rome, `{"name": "Rome", "hotels": ["Po", "po"]}`))
    == "Rome has the hotel po twice"
  expect mistake_in(file_with(`{"town": "Rome", "nights": 0}`, rome)).contains("stops[0].nights")
}

test "a misspelled field is refused, so that a closed day isn't overlooked" {
  stop =
    `{"town": "Rome", "nights": 1, "visits": [{"name": "Forum", "day": 1, "closed": ["monday"]}]}`
  expect mistake_in(file_with(stop, rome)).contains("closed")
}

test "stops whose nights are too many to add up are refused" {
  stops = List.filled(200, Text(`{"town": "Rome", "nights": 72057594037927936}`)).join(",")
  expect mistake_in(file_with(stops, rome)) == "the stop in Rome is longer than the calendar"
}

fn closed_on(weekday: Str) -> Text {
  visit = `{"name": "Forum", "day": 1, "closed_on": ["` + weekday + `"]}`
  file_with(`{"town": "Rome", "nights": 1, "visits": [` + visit + "]}", rome)
}

test "a weekday may have capitals, and is written without them" {
  tour = read(closed_on(each("Monday", "MONDAY", "monday")))
  expect tour.stops[0].visits[0].closed_on == [:monday] and write(tour).contains(`"monday"`)
  expect mistake_in(closed_on("Mon")).contains("closed_on[0]")
}

test "every weekday is read and written as it always was" {
  names = ["monday", "tuesday", "wednesday", "thursday", "friday", "saturday", "sunday"]
  day = each(0..7)
  tour = read(closed_on(names[day]))
  expect Int(tour.stops[0].visits[0].closed_on[0]) == day
  expect write(tour).contains("\"{names[day]}\"")
}
