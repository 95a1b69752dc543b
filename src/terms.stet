// What each hotel charges for a night, and until when it takes that night's rooms back.
import time { Date }
import ./money { Money }
import ./rooms { HotelId, Night, RoomCounts }

// In cents, for one room-night.
pub type Price = Int where it >= 0
pub type ReleaseDays = Int where it >= 0, "can't be negative"

pub data Rate { price: Price, release_days: ReleaseDays }

// A rate applies from this night until the hotel's next term. Its earliest also covers the nights
// before.
pub data Term { hotel: HotelId, from: Night, rate: Rate }

// The hotels' terms, and the day on which they're judged.
pub type Terms { by_hotel_and_date: List<Term>, pub readonly today: Date }
  claim every later in 0..@by_hotel_and_date.size, earlier in 0..later {
    (a, b) = (@by_hotel_and_date[earlier], @by_hotel_and_date[later])
    a.hotel < b.hotel or (a.hotel == b.hotel and a.from <= b.from)
  }

pub fn Terms.new(terms: [Term], today: Date) -> Terms {
  claim is_permutation(result.by_hotel_and_date, terms) and result.today == today

  Terms { by_hotel_and_date: terms.sorted_by(term => (term.hotel, term.from)), today }
}

// Whether a term is its hotel's latest by this night, or its earliest if they all come later.
spec fn Term.applies_on(self, night: Night, terms: [Term]) -> Bool {
  every other in terms {
    if other.hotel == @hotel {
      if @from <= night { not (@from < other.from <= night) } else { @from <= other.from }
    }
  }
}

pub fn Terms.rate_on(self, hotel: HotelId, night: Night) -> Rate? {
  claim (result is none) == every term in @by_hotel_and_date { term.hotel != hotel }
  claim if result is some(rate) {
    any term in @by_hotel_and_date {
      term.hotel == hotel and term.rate == rate and term.applies_on(night, @by_hotel_and_date)
    }
  }

  terms = @by_hotel_and_date
  next = terms.partition_point(term => (term.hotel, term.from) <= (hotel, night))
  if next > 0 and terms[next - 1].hotel == hotel { return terms[next - 1].rate }
  if next < terms.size and terms[next].hotel == hotel { terms[next].rate } else { none }
}

// A night's deadline is its date less its release days. Once today is after that, it's late.
pub spec fn is_late(terms: Terms?, hotel: HotelId, night: Night) -> Bool {
  known = terms else return false
  rate = known.rate_on(hotel, night) else return false
  known.today.day_number() > night - rate.release_days
}

// Those of the rooms that can no longer go back. Without terms, none is late.
pub fn late_rooms(rooms: RoomCounts, terms: Terms?) -> RoomCounts {
  claim every hotel: HotelId, night: Night {
    result.at(hotel, night) == if is_late(terms, hotel, night) { rooms.at(hotel, night) } else { 0 }
  }

  var late = RoomCounts.new()
  known = terms else return late
  today = known.today.day_number()
  for (hotel, night), count in rooms.counts {
    invariant every key: (HotelId, Night) {
      is_found = not _rest.has(key) and is_late(terms, key.0, key.1)
      late.at(key.0, key.1) == if is_found { rooms.at(key.0, key.1) } else { 0 }
    }

    rate = known.rate_on(hotel, night) else panic("every hotel has terms")
    if night - today < rate.release_days { late.add(hotel, night, night + 1, count) }
  }

  late
}

// In cents, what these rooms come to, each at its night's price.
pub spec fn Terms.worth(self, rooms: RoomCounts) -> Int {
  rooms.counts.keys().sum(key => @worth_on(key, rooms))
}

spec fn Terms.worth_on(self, key: (HotelId, Night), rooms: RoomCounts) -> Int {
  rate = @rate_on(key.0, key.1) else return 0
  rate.price * rooms.at(key.0, key.1)
}

pub fn Terms.value_of(self, rooms: RoomCounts) -> Money {
  claim result.cents == @worth(rooms)

  var cents: i128 = 0
  for (hotel, night), count in rooms.counts {
    rate = @rate_on(hotel, night) else panic("every hotel has terms")
    cents += i128(rate.price) * count
  }

  Money { cents }
}

// What rooms are worth doesn't depend on how they were counted up.
pub proof fn same_rooms_same_worth(terms: Terms, a: RoomCounts, b: RoomCounts) {
  require every hotel: HotelId, night: Night { a.at(hotel, night) == b.at(hotel, night) }
  claim terms.worth(a) == terms.worth(b)

  zeros_add_nothing(a.counts.keys(), b.counts.keys(), key => terms.worth_on(key, a))
}

// Two lists without repeats have the same sum, if they differ only in items that count for nothing.
proof fn zeros_add_nothing(
  a: [(HotelId, Night)],
  b: [(HotelId, Night)],
  f: fn((HotelId, Night)) -> Int,
) {
  require every later in 0..a.size, earlier in 0..later { a[earlier] != a[later] }
  require every later in 0..b.size, earlier in 0..later { b[earlier] != b[later] }
  require every item in a { f(item) == 0 or b.has(item) }
  require every item in b { f(item) == 0 or a.has(item) }
  claim a.sum(f) == b.sum(f)

  if a.last() is some(last) {
    if b.find(last) is some(at) {
      zeros_add_nothing(a[..a.size - 1], b.without(at), f)
    } else {
      zeros_add_nothing(a[..a.size - 1], b, f)
    }
  }
}
