import ./fixtures { route_of, small_tour }

test "a stop takes its nights and visits to its new place" {
  var tour = small_tour()
  tour.swap_stops(1, 2)
  expect route_of(tour) == "Rome 2, Florence 2, Siena 1"
  expect tour.stops.map(stop => stop.visits.size) == [0, 1, 0]
}

test "a night moves, unless it's the stop's only one" {
  var tour = small_tour()
  expect tour.move_night(0, 1) and route_of(tour) == "Rome 1, Siena 2, Florence 2"
  expect not tour.move_night(0, 1) and route_of(tour) == "Rome 1, Siena 2, Florence 2"
}

test "a hotel keeps its id when its rank changes" {
  var tour = small_tour()
  tour.swap_hotels(0, 0, 1)
  expect tour.town_at(0).hotels == [Hotel { id: 1, name: "Borgo" }, Hotel { id: 0, name: "Aurora" }]
}
