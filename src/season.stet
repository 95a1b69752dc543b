// The season's departures, blocks, terms and sold-out nights, and the stays that a tour makes of
// them.
import csv
import time { Date }
import ./housing { Stay, is_ranked_by_town }
import ./rooms { RoomCounts }
import ./sold_out { SoldOut }
import ./terms { Terms }
import ./tour { Tour }

pub type GroupRooms = u32 where it >= 1, "has to be at least 1"

// `date` is the first night of the tour.
pub data Departure is csv.Csv { date: Date, rooms: GroupRooms }

pub type Season {
  pub readonly departures: List<Departure>,
  pub readonly blocks: RoomCounts,
  pub readonly terms: Terms?,
  pub readonly sold_out: SoldOut,
}
  // This is the order in which groups are housed.
  claim every later in 0..@departures.size, earlier in 0..later {
    @departures[earlier].date.day_number() <= @departures[later].date.day_number()
  }

// Departures that share a date keep the order that they're given in.
pub fn Season.new(
  departures: [Departure],
  take blocks: RoomCounts,
  take terms: Terms?,
  take sold_out: SoldOut,
) -> Season {
  claim is_permutation(result.departures, departures) and identical(result.blocks, blocks)
  claim result.terms == terms and identical(result.sold_out, sold_out)
  claim keeps_ties(
    result.departures,
    departures,
    (a, b) => a.date.day_number() < b.date.day_number(),
  )

  Season {
    departures: departures.sorted_by(departure => departure.date.day_number()),
    blocks,
    terms,
    sold_out,
  }
}

// Whether this is a departure's stay at a stop, for all of its rooms, from the day that it leaves
// the stop before.
pub spec fn is_stay_of(stay: Stay, departure: Departure, tour: Tour, at: Int) -> Bool {
  stop = tour.stops[at]
  stay.check_in == departure.date.day_number() + tour.stops[..at].sum(earlier => earlier.nights)
    and stay.check_out == stay.check_in + stop.nights
    and stay.rooms == departure.rooms
    and stay.ranking == tour.towns[stop.town].hotels.map(hotel => hotel.id)
}

pub spec fn is_in_a_town(stay: Stay, tour: Tour) -> Bool {
  any town in tour.towns { stay.ranking == town.hotels.map(hotel => hotel.id) }
}

pub proof fn towns_share_no_hotel(stays: [Stay], tour: Tour) {
  require every stay in stays { is_in_a_town(stay, tour) }
  claim is_ranked_by_town(stays)
}

// Every stay of the season, in the order that they're housed: the whole of the first departure's
// trip, then the whole of the second's, and so on.
pub fn Season.stays(self, tour: Tour) -> List<Stay> {
  claim result.size == @departures.size * tour.stops.size
  claim every number, departure in @departures, at in 0..tour.stops.size {
    is_stay_of(result[number * tour.stops.size + at], departure, tour, at)
  }

  claim every stay in result { is_in_a_town(stay, tour) }

  var stays = List<Stay>()
  for departure in @departures { stays.append(trip_of(departure, tour)) }
  stays
}

fn trip_of(departure: Departure, tour: Tour) -> List<Stay> {
  claim result.size == tour.stops.size
  claim every at, stay in result { is_stay_of(stay, departure, tour, at) }

  var stays = List<Stay>(), check_in: Int = departure.date.day_number()
  for at, stop in tour.stops {
    invariant check_in == departure.date.day_number() + tour.stops[..at].sum(done => done.nights)

    check_out = check_in + stop.nights
    ranking = tour.town_at(at).hotels.map(hotel => hotel.id)
    stays.push(Stay { check_in, check_out, rooms: departure.rooms, ranking })
    check_in = check_out
  }

  stays
}
