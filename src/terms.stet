// What each hotel charges for a night, and until when it takes that night's rooms back.
import time { Date }
import ./rooms { HotelId, Night }

// In cents, for one room-night.
pub type Price = Int where it >= 0
pub type ReleaseDays = Int where it >= 0, "can't be negative"

pub data Rate { price: Price, release_days: ReleaseDays }

// A rate applies from this night until the hotel's next term. Its earliest also covers the nights
// before.
pub data Term { hotel: HotelId, from: Night, rate: Rate }

// The hotels' terms, and the day on which they're judged.
pub type Terms { by_hotel_and_date: List<Term>, pub readonly today: Date }

pub fn Terms.new(terms: [Term], today: Date) -> Terms {
  Terms { by_hotel_and_date: terms.sorted_by(term => (term.hotel, term.from)), today }
}

// This is none only for a hotel that has no terms.
pub fn Terms.rate_on(self, hotel: HotelId, night: Night) -> Rate? {
  terms = @by_hotel_and_date
  next = terms.partition_point(term => (term.hotel, term.from) <= (hotel, night))
  if next > 0 and terms[next - 1].hotel == hotel { return terms[next - 1].rate }
  if next < terms.size and terms[next].hotel == hotel { terms[next].rate } else { none }
}
