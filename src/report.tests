import ./fixtures { may, season_of, small_tour }
import ./rooms { RoomCounts }
import ./season { Departure }
import ./sold_out { SoldOut }

fn problem_at(departure: Size, stop: Size, trouble: Trouble) -> Problem {
  Problem { cell: Cell { departure, stop }, trouble }
}

test "each stop begins on the day that the one before it ends" {
  report = Report.new(small_tour(), season_of([1, 8]))
  stay = report.booking(Cell { departure: 1, stop: 2 }).stay
  expect date_of(stay.check_in) == may(11) and date_of(stay.check_out) == may(13)
  expect report.problems.is_empty()
}

test "the earlier departure is housed first, whatever order they're listed in" {
  season = season_of([2, 1])
  report = Report.new(small_tour(), season)
  expect season.departures[1].date == may(2)
  expect report.booking(Cell { departure: 1, stop: 0 }).hotel() == 1
  expect report.problems == [problem_at(1, 2, :no_hotel)]
}

test "departures on one date keep their order" {
  departures = [30, 10, 20].map(count => Departure { date: may(1), rooms: u32(count) })
  expect Season.new(departures, RoomCounts.new(), none, SoldOut.new()).departures == departures
}

test "an earlier departure's last stop comes before a later one's first" {
  small = small_tour()
  round_trip = Tour.new("Round", small.towns, [small.stops[1], small.stops[0], small.stops[1]])
  expect Report.new(round_trip, season_of([1, 4])).problems == [problem_at(1, 0, :no_hotel)]
}

test "moving a night moves a visit off its closed day" {
  var tour = small_tour()
  season = season_of([5])
  expect Report.new(tour, season).problems == [problem_at(0, 2, :missed_visit(0))]
  expect tour.move_night(0, 2) and Report.new(tour, season).problems.is_empty()
}

test "a stop that's too short for its visit is a problem for every departure" {
  var tour = small_tour()
  expect tour.move_night(2, 0)
  expect Report.new(tour, season_of([1, 8])).totals().missed_visits == 2
}

test "the totals count stays, visits and room-nights" {
  expect Report.new(small_tour(), season_of([4, 5])).totals()
    == Totals { short_stays: 1, missed_visits: 1, to_request: 10, to_give_back: 4 * 310 - 90 }
}
