// What each hotel charges for a night, and until when it takes that night's rooms back.
import time { Date }
import ./money { Money }
import ./rooms { HotelId, Night, RoomCounts }

// In cents, for one room-night.
pub type Price = Int where it >= 0
pub type ReleaseDays = Int where it >= 0, "can't be negative"

pub data Rate { price: Price, release_days: ReleaseDays }

// A rate applies from this night until the hotel's next term. Its earliest also covers the nights
// before.
pub data Term { hotel: HotelId, from: Night, rate: Rate }

// The hotels' terms, and the day on which they're judged.
pub type Terms { by_hotel_and_date: List<Term>, pub readonly today: Date }

pub fn Terms.new(terms: [Term], today: Date) -> Terms {
  Terms { by_hotel_and_date: terms.sorted_by(term => (term.hotel, term.from)), today }
}

// This is none only for a hotel that has no terms.
pub fn Terms.rate_on(self, hotel: HotelId, night: Night) -> Rate? {
  terms = @by_hotel_and_date
  next = terms.partition_point(term => (term.hotel, term.from) <= (hotel, night))
  if next > 0 and terms[next - 1].hotel == hotel { return terms[next - 1].rate }
  if next < terms.size and terms[next].hotel == hotel { terms[next].rate } else { none }
}

// A night's deadline is its date less its release days. Once today is after that, it's late.
pub spec fn is_late(terms: Terms?, hotel: HotelId, night: Night) -> Bool {
  known = terms else return false
  rate = known.rate_on(hotel, night) else return false
  known.today.day_number() > night - rate.release_days
}

// Those of the rooms that can no longer go back. Without terms, none is late.
pub fn late_rooms(rooms: RoomCounts, terms: Terms?) -> RoomCounts {
  claim every hotel: HotelId, night: Night {
    result.at(hotel, night) == if is_late(terms, hotel, night) { rooms.at(hotel, night) } else { 0 }
  }

  var late = RoomCounts.new()
  known = terms else return late
  today = known.today.day_number()
  for (hotel, night), count in rooms.counts {
    rate = known.rate_on(hotel, night) else panic("every hotel has terms")
    if night - today < rate.release_days { late.add(hotel, night, night + 1, count) }
  }

  late
}

// What these rooms come to, each at its night's price.
pub fn Terms.value_of(self, rooms: RoomCounts) -> Money {
  var cents: i128 = 0
  for (hotel, night), count in rooms.counts {
    rate = @rate_on(hotel, night) else panic("every hotel has terms")
    cents += i128(rate.price) * count
  }

  Money { cents }
}
