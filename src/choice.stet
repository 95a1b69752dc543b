// What each hotel had left when it was a group's turn to choose, for the panel under the grid.
import ./housing { Booking, fits, is_best_left, taken, taken_by }
import ./report { Cell }
import ./rooms { HotelId, Night }
import ./season { Season }
import ./trial { Trial }

// A group that was housed before another, in the same town and on some of the same nights.
pub data Rival { departure: Size, booking: Booking }

// `earlier` has every booking that was made before this one, but only the rivals' matter to it.
pub type Choice {
  pub readonly booking: Booking,
  pub readonly rivals: List<Rival>,
  season: Frozen<Season>,
  earlier: ProofOnly<List<Booking>>,
}
  claim is_best_left(@booking, @earlier, @season.blocks)
  claim every hotel in @booking.stay.ranking, night in @booking.stay.check_in..@booking.stay.check_out {
    @rivals.sum(rival => taken_by(rival.booking, hotel, night)) == taken(@earlier, hotel, night)
  }

pub fn Choice.new(trial: Trial, cell: Cell) -> Choice {
  claim result.booking == trial.report.booking(cell) and identical(result.season, trial.season)
  claim result.earlier == trial.report.outlook.now.bookings[..trial.report.turn(cell)]

  booking = trial.report.booking(cell)
  stay = booking.stay
  earlier = trial.report.outlook.now.bookings[..trial.report.turn(cell)]
  var rivals = List<Rival>()
  for turn, other in earlier {
    overlaps = other.stay.check_in < stay.check_out and stay.check_in < other.stay.check_out
    if overlaps and other.hotel() is some(hotel) and stay.ranking.has(hotel) {
      rivals.push(Rival { departure: turn / trial.tour.stops.size, booking: other })
    }
  }

  Choice { booking, rivals, season: trial.season, earlier: proof_only(earlier) }
}

// What the earlier groups left of the block of the hotel with this rank.
pub fn Choice.free_rooms(self, rank: Size, night: Night) -> Int {
  require rank < @booking.stay.ranking.size
  require @booking.stay.check_in <= night < @booking.stay.check_out
  claim result == @left(rank, night)

  hotel = @booking.stay.ranking[rank]
  var free: Int = @season.blocks.at(hotel, night)
  for done, rival in @rivals {
    invariant free
      == @season.blocks.at(hotel, night)
        - @rivals[..done].sum(other => taken_by(other.booking, hotel, night))

    stay = rival.booking.stay
    if rival.booking.hotel() == hotel and stay.check_in <= night < stay.check_out {
      free -= stay.rooms
    }
  }

  free
}

spec fn Choice.left(self, rank: Size, night: Night) -> Int {
  hotel = @booking.stay.ranking.get(rank) else return 0
  @season.blocks.at(hotel, night) - taken(@earlier, hotel, night)
}

// Whether the group lacks rooms at the hotel with this rank, on a night that's sold out there.
spec fn Choice.is_sold_out_on(self, rank: Size, night: Night) -> Bool {
  hotel = @booking.stay.ranking.get(rank) else return false
  @season.sold_out.has(hotel, night) and @left(rank, night) < @booking.stay.rooms
}

// A hotel that's `short` lacks that many rooms on that night, which is its worst. One that's
// `sold_out` lacks rooms on that night, which is the first such night that's sold out there.
pub type Verdict = stays_here | has_space | short(rooms: Int, night: Night) | sold_out(night: Night)

pub fn Choice.verdict_on(self, rank: Size) -> Verdict {
  require rank < @booking.stay.ranking.size
  claim (result is :stays_here) == (@booking.rank == rank)
  claim (result is :short(_, _) | :sold_out(_))
    == not fits(@booking.stay, @booking.stay.ranking[rank], @earlier, @season.blocks)
  claim if result is :short(rooms, worst) {
    stay = @booking.stay
    stay.check_in <= worst < stay.check_out
      and 1 <= rooms == stay.rooms - @left(rank, worst)
      and every night in stay.check_in..stay.check_out { @left(rank, night) >= @left(rank, worst) }
  }

  claim (result is :sold_out(_))
    == any night in @booking.stay.check_in..@booking.stay.check_out { @is_sold_out_on(rank, night) }
  claim if result is :sold_out(first) {
    @booking.stay.check_in <= first < @booking.stay.check_out
      and @is_sold_out_on(rank, first)
      and every night in @booking.stay.check_in..first { not @is_sold_out_on(rank, night) }
  }

  // The planner is never told that a hotel has space for a group that it turned away.
  claim if result is :has_space { @booking.rank is some(chosen) and chosen < rank }

  if @booking.rank == rank { return :stays_here }

  stay = @booking.stay
  var most_lacking = 0, worst_night = stay.check_in
  for night in stay.check_in..stay.check_out {
    invariant most_lacking >= 0
      and every done in stay.check_in..night { stay.rooms - @left(rank, done) <= most_lacking }

    lacking = stay.rooms - @free_rooms(rank, night)
    if lacking > 0 and @season.sold_out.has(stay.ranking[rank], night) { return :sold_out(night) }
    if lacking > most_lacking { (most_lacking, worst_night) = (lacking, night) }
  }

  if most_lacking == 0 { :has_space } else { :short(most_lacking, worst_night) }
}
