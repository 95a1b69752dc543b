// The nights that a shortage can reach. An answer to the request may move any group that's in the
// town on one of them, so their rooms are held, and not given back.
import ./housing { Booking, Stay }
import ./rooms { HotelId, Night, RoomCounts }

// Whether a group is in a hotel's town on a night, whether or not it sleeps in that hotel.
pub spec fn is_in_town(stay: Stay, hotel: HotelId, night: Int) -> Bool {
  stay.ranking.has(hotel) and stay.check_in <= night < stay.check_out
}

// Whether a group has no hotel in this hotel's town on a night.
pub spec fn is_short(bookings: [Booking], hotel: HotelId, night: Int) -> Bool {
  any booking in bookings {
    booking.rank is none and is_in_town(booking.stay, hotel, night)
  }
}

// Whether one stay in a hotel's town includes both this night and the next.
pub spec fn is_joined(bookings: [Booking], hotel: HotelId, night: Int) -> Bool {
  any booking in bookings {
    is_in_town(booking.stay, hotel, night) and is_in_town(booking.stay, hotel, night + 1)
  }
}

// Whether stays that overlap lead all the way from one night to another, earlier or later.
pub spec fn is_linked(bookings: [Booking], hotel: HotelId, from: Night, to: Night) -> Bool {
  every night in min(from, to)..max(from, to) { is_joined(bookings, hotel, night) }
}

pub spec fn is_held(bookings: [Booking], hotel: HotelId, night: Night) -> Bool {
  any short: Night {
    is_short(bookings, hotel, short) and is_linked(bookings, hotel, short, night)
  }
}

// The rooms in the blocks on held nights that aren't `used`.
pub fn held_rooms(bookings: [Booking], blocks: RoomCounts, used: RoomCounts) -> RoomCounts {
  claim every hotel: HotelId, night: Night {
    spare = max(blocks.at(hotel, night) - used.at(hotel, night), 0)
    result.at(hotel, night) == if is_held(bookings, hotel, night) { spare } else { 0 }
  }

  nights = held_nights(bookings)
  var held = RoomCounts.new()
  for (hotel, night) in nights {
    invariant every key: (HotelId, Night) {
      is_done = nights.has(key) and not _rest.has(key)
      held.at(key.0, key.1)
        == if is_done { max(blocks.at(key.0, key.1) - used.at(key.0, key.1), 0) } else { 0 }
    }

    spare = blocks.at(hotel, night) - used.at(hotel, night)
    if spare > 0 { held.add(hotel, night, night + 1, spare) }
  }

  held
}

type HotelNights = Set<(HotelId, Night)>

fn held_nights(bookings: [Booking]) -> HotelNights {
  claim every hotel: HotelId, night: Night {
    result.has((hotel, night)) == is_held(bookings, hotel, night)
  }

  short = short_nights(bookings)
  joined = joined_nights(bookings)
  var held = HotelNights()
  for (hotel, night) in short {
    invariant every other: HotelId, to: Night {
      if held.has((other, to)) { is_held(bookings, other, to) }
    }

    invariant every key: (HotelId, Night) {
      if short.has(key) and not _rest.has(key) { held.has(key) }
    }

    invariant every other: HotelId, from: Night, to: Night {
      if held.has((other, from)) and is_linked(bookings, other, from, to) { held.has((other, to)) }
    }

    if held.has((hotel, night)) { continue }
    (first, last) = stretch_around(hotel, night, joined)
    prove every to: Night {
      is_linked(bookings, hotel, night, to) == (first <= to <= last)
    }

    prove every from in first..=last, to: Night {
      if is_linked(bookings, hotel, from, to) { first <= to <= last }
    }

    add_nights(edit held, [hotel], first, last + 1)
  }

  held
}

fn short_nights(bookings: [Booking]) -> HotelNights {
  claim every hotel: HotelId, night: Night {
    result.has((hotel, night)) == is_short(bookings, hotel, night)
  }

  var short = HotelNights()
  for booking in bookings {
    stay = booking.stay
    if booking.rank is none {
      add_nights(edit short, stay.ranking, stay.check_in, stay.check_out)
    }
  }

  short
}

fn joined_nights(bookings: [Booking]) -> HotelNights {
  claim every hotel: HotelId, night: Night {
    result.has((hotel, night)) == is_joined(bookings, hotel, night)
  }

  var joined = HotelNights()
  for booking in bookings {
    stay = booking.stay
    add_nights(edit joined, stay.ranking, stay.check_in, stay.check_out - 1)
  }

  joined
}

// The first and the last of the nights in a row that are joined to this one.
fn stretch_around(hotel: HotelId, night: Night, joined: HotelNights) -> (Night, Night) {
  claim result.0 <= night <= result.1
  claim every between in result.0..result.1 { joined.has((hotel, between)) }
  claim not joined.has((hotel, result.0 - 1)) and not joined.has((hotel, result.1))

  var first = night, last = night
  while joined.has((hotel, first - 1)) {
    decreases first - Int.min_value()

    first -= 1
  }

  while joined.has((hotel, last)) {
    decreases Int.max_value() - last

    last += 1
  }

  (first, last)
}

// Adds each night from `first` until, but not including, `end`.
fn add_nights(edit nights: HotelNights, hotels: [HotelId], first: Night, end: Night) {
  claim every hotel: HotelId, night: Night {
    nights.has((hotel, night))
      == ((old nights).has((hotel, night)) or (hotels.has(hotel) and first <= night < end))
  }

  for hotel in hotels {
    spec before = nights
    for next in first..end {
      invariant every other: HotelId, night: Night {
        nights.has((other, night))
          == (before.has((other, night)) or (other == hotel and first <= night < next))
      }

      nights.add((hotel, next))
    }
  }
}
