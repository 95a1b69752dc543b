// One arrangement of the tour, tried on every departure of the season.
import ./deadlines { Deadline, are_deadlines_of, deadlines_of }
import ./housing { Booking }
import ./money { Money }
import ./outlook { Outlook }
import ./rooms { HotelId, Night, date_of }
import ./season { Season, is_stay_of }
import ./tour { Stop, Tour }
import ./visits { Outcome }

// One departure at one stop, by their positions.
pub data Cell { departure: Size, stop: Size }

// `visit` is a position in the stop's visits.
pub type Trouble = no_hotel | missed_visit(visit: Size)
pub data Problem { cell: Cell, trouble: Trouble }

pub type Report {
  pub readonly outlook: Outlook,
  // By departure, and then by stop.
  pub readonly problems: List<Problem> = [],
  // This is none if there are no terms.
  pub readonly deadlines: List<Deadline>?,
  // How many of the request's room-nights are before today. Without terms, none is.
  pub readonly past_request: Int,
  // How many of them are on sold-out nights, whether or not they're past.
  pub readonly sold_out_request: Int,
  stop_count: Size,
}

pub fn Report.new(tour: Tour, season: Season) -> Report {
  claim identical(
    result.outlook,
    Outlook.new(season.stays(tour), season.blocks, season.terms, season.sold_out),
  )

  // A cell of the grid is that departure's stay at that stop.
  claim every cell: Cell {
    if is_in_grid(cell, tour, season) {
      turn = cell.departure * tour.stops.size + cell.stop
      booking = result.booking(cell)
      result.turn(cell) == turn
        and result.outlook.now.bookings.get(turn) == booking
        and is_stay_of(booking.stay, season.departures[cell.departure], tour, cell.stop)
    }
  }

  // The problems are the stays with no hotel and the missed visits, each once and in order.
  claim every problem: Problem {
    result.problems.has(problem)
      == (is_in_grid(problem.cell, tour, season)
        and has_trouble(
          result.booking(problem.cell),
          tour.stops[problem.cell.stop],
          problem.trouble,
        ))
  }

  claim is_in_order(result.problems)

  claim (result.deadlines is none) == (season.terms is none)
  claim if season.terms is some(terms) and result.deadlines is some(lines) {
    are_deadlines_of(lines, result.outlook, terms)
  }

  // There's something to warn of just when a room is requested on a past or a sold-out night.
  claim (result.past_request > 0) == any hotel: HotelId, night: Night {
    season.terms is some(terms)
      and night < terms.today.day_number()
      and result.outlook.request.at(hotel, night) > 0
  }

  claim (result.sold_out_request > 0) == any hotel: HotelId, night: Night {
    season.sold_out.has(hotel, night) and result.outlook.request.at(hotel, night) > 0
  }

  outlook = Outlook.new(season.stays(tour), season.blocks, season.terms, season.sold_out)
  problems = problems_in(outlook.now.bookings, tour, season)
  deadlines = season.terms.map(terms => deadlines_of(outlook, terms, tour))
  past_request = if season.terms is some(terms) {
    outlook.request.room_nights_before(terms.today.day_number())
  } else {
    0
  }

  sold_out_request = season.sold_out.room_nights_in(outlook.request)
  Report {
    outlook,
    problems,
    deadlines,
    past_request,
    sold_out_request,
    stop_count: tour.stops.size,
  }
}

pub spec fn is_in_grid(cell: Cell, tour: Tour, season: Season) -> Bool {
  cell.departure < season.departures.size and cell.stop < tour.stops.size
}

pub spec fn has_trouble(booking: Booking, stop: Stop, trouble: Trouble) -> Bool {
  match trouble {
    :no_hotel => booking.rank is none
    :missed_visit(at) => at < stop.visits.size
      and stop.visits[at].is_missed(booking.stay.check_in, booking.stay.check_out)
  }
}

// By departure, then by stop, and then with the hotel before the visits. No two are the same.
pub spec fn is_in_order(problems: [Problem]) -> Bool {
  every later in 0..problems.size, earlier in 0..later {
    comes_before(problems[earlier], problems[later])
  }
}

spec fn comes_before(a: Problem, b: Problem) -> Bool {
  if a.cell.departure != b.cell.departure { return a.cell.departure < b.cell.departure }
  if a.cell.stop != b.cell.stop { return a.cell.stop < b.cell.stop }
  position_of(a.trouble) < position_of(b.trouble)
}

spec fn position_of(trouble: Trouble) -> Int {
  if trouble is :missed_visit(at) { at } else { -1 }
}

fn problems_in(bookings: [Booking], tour: Tour, season: Season) -> List<Problem> {
  proved require bookings.size == season.departures.size * tour.stops.size
  claim every problem: Problem {
    result.has(problem) == is_found(problem, bookings, tour, season.departures.size, 0)
  }

  claim is_in_order(result)

  var problems = List<Problem>()
  for departure in 0..season.departures.size {
    invariant is_in_order(problems)

    for stop in 0..tour.stops.size {
      invariant every problem: Problem {
        problems.has(problem) == is_found(problem, bookings, tour, departure, stop)
      }

      invariant is_in_order(problems)

      booking = bookings[departure * tour.stops.size + stop]
      problems.append(problems_at(Cell { departure, stop }, booking, tour))
    }
  }

  problems
}

// Whether this is a problem of one of the cells that come before this departure's stop.
spec fn is_found(
  problem: Problem,
  bookings: [Booking],
  tour: Tour,
  departure: Int,
  stop: Int,
) -> Bool {
  cell = problem.cell
  booking = bookings.get(cell.departure * tour.stops.size + cell.stop) else return false
  cell.stop < tour.stops.size
    and (cell.departure < departure or (cell.departure == departure and cell.stop < stop))
    and has_trouble(booking, tour.stops[cell.stop], problem.trouble)
}

fn problems_at(cell: Cell, booking: Booking, tour: Tour) -> List<Problem> {
  require cell.stop < tour.stops.size
  claim every problem: Problem {
    result.has(problem)
      == (problem.cell == cell and has_trouble(booking, tour.stops[cell.stop], problem.trouble))
  }

  claim is_in_order(result)

  var problems = List<Problem>()
  if booking.rank is none { problems.push(Problem { cell, trouble: :no_hotel }) }
  for visit, outcome in visit_outcomes(tour, cell, booking) {
    invariant every problem: Problem {
      problems.has(problem)
        == (problem.cell == cell
          and position_of(problem.trouble) < visit
          and has_trouble(booking, tour.stops[cell.stop], problem.trouble))
    }

    if outcome is not :open(_) {
      problems.push(Problem { cell, trouble: :missed_visit(visit) })
    }
  }

  problems
}

// A cell's position among the bookings.
pub fn Report.turn(self, cell: Cell) -> Size { cell.departure * @stop_count + cell.stop }

pub fn Report.booking(self, cell: Cell) -> read Booking { @outlook.now.bookings[@turn(cell)] }

pub fn visit_outcomes(tour: Tour, cell: Cell, booking: Booking) -> List<Outcome> {
  claim result.size == tour.stops[cell.stop].visits.size
  claim every at, outcome in result {
    (outcome is not :open(_)) == has_trouble(booking, tour.stops[cell.stop], :missed_visit(at))
  }

  arrival = date_of(booking.stay.check_in)
  leaving = date_of(booking.stay.check_out)
  tour.stops[cell.stop].visits.map(visit => visit.outcome(arrival, leaving))
}

// The numbers by which the planner compares two arrangements. The lists count room-nights.
pub data Totals {
  short_stays: Int,
  missed_visits: Int,
  to_request: Int,
  to_give_back: Int,
  cost: Money? = none,
}

pub fn Report.totals(self) -> Totals {
  Totals {
    short_stays: @problems.count(problem => problem.trouble is :no_hotel),
    missed_visits: @problems.count(problem => problem.trouble is :missed_visit(_)),
    to_request: @outlook.request.room_nights(),
    to_give_back: @outlook.give_back.room_nights(),
    cost: @outlook.cost,
  }
}
