// One arrangement of the tour, tried on every departure of the season.
import ./housing { Booking }
import ./outlook { Outlook }
import ./rooms { HotelId, Night, date_of }
import ./season { Season }
import ./tour { Tour }
import ./visits { Outcome }

// One departure at one stop, by their positions.
pub data Cell { departure: Size, stop: Size }

// `visit` is a position in the stop's visits.
pub type Trouble = no_hotel | missed_visit(visit: Size)
pub data Problem { cell: Cell, trouble: Trouble }

pub type Report {
  pub readonly outlook: Outlook,
  // By departure, and then by stop.
  pub readonly problems: List<Problem> = [],
  stop_count: Size,
}

pub fn Report.new(tour: Tour, season: Season) -> Report {
  claim identical(result.outlook, Outlook.new(season.stays(tour), season.blocks))

  outlook = Outlook.new(season.stays(tour), season.blocks)
  var problems = List<Problem>()
  for turn, booking in outlook.now.bookings {
    cell = Cell { departure: turn / tour.stops.size, stop: turn % tour.stops.size }
    if booking.rank is none { problems.push(Problem { cell, trouble: :no_hotel }) }
    for visit, outcome in visit_outcomes(tour, cell, booking) {
      if outcome is not :open(_) {
        problems.push(Problem { cell, trouble: :missed_visit(visit) })
      }
    }
  }

  Report { outlook, problems, stop_count: tour.stops.size }
}

// A cell's position among the bookings.
pub fn Report.turn(self, cell: Cell) -> Size { cell.departure * @stop_count + cell.stop }

pub fn Report.booking(self, cell: Cell) -> read Booking { @outlook.now.bookings[@turn(cell)] }

// A group that was housed before another, in the same town and on some of the same nights.
pub data Rival { departure: Size, booking: Booking }

pub fn Report.rivals(self, cell: Cell) -> List<Rival> {
  stay = @booking(cell).stay
  var rivals = List<Rival>()
  for turn, booking in @outlook.now.bookings[..@turn(cell)] {
    overlaps = booking.stay.check_in < stay.check_out and stay.check_in < booking.stay.check_out
    if overlaps and booking.hotel() is some(hotel) and stay.ranking.has(hotel) {
      rivals.push(Rival { departure: turn / @stop_count, booking })
    }
  }

  rivals
}

pub fn Rival.rooms_in(self, hotel: HotelId, night: Night) -> Size {
  stay = @booking.stay
  if @booking.hotel() == hotel and stay.check_in <= night < stay.check_out { stay.rooms } else { 0 }
}

pub fn visit_outcomes(tour: Tour, cell: Cell, booking: Booking) -> List<Outcome> {
  arrival = date_of(booking.stay.check_in)
  leaving = date_of(booking.stay.check_out)
  tour.stops[cell.stop].visits.map(visit => visit.outcome(arrival, leaving))
}

// The numbers by which the planner compares two arrangements. The last two count room-nights.
pub data Totals { short_stays: Int, missed_visits: Int, to_request: Int, to_give_back: Int }

pub fn Report.totals(self) -> Totals {
  Totals {
    short_stays: @problems.count(problem => problem.trouble is :no_hotel),
    missed_visits: @problems.count(problem => problem.trouble is :missed_visit(_)),
    to_request: @outlook.request.room_nights(),
    to_give_back: @outlook.give_back.room_nights(),
  }
}
