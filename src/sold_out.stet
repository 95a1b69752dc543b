// The nights on which a hotel has no rooms beyond its block.
import ./rooms { HotelId, Night, RoomCounts }

// The nights from `first` until, but not including, `end`.
data Span { first: Night, end: Night }

pub type SoldOut { by_hotel: Map<HotelId, List<Span>> = Map() }

pub fn SoldOut.new() -> SoldOut {
  claim every hotel: HotelId, night: Night { not result.has(hotel, night) }

  SoldOut {}
}

pub fn SoldOut.has(self, hotel: HotelId, night: Night) -> Bool {
  @by_hotel.get(hotel) is some(spans) and spans.any(span => span.first <= night < span.end)
}

// Adds each night from `first` until, but not including, `end`.
pub fn SoldOut.add(edit self, hotel: HotelId, first: Night, end: Night) {
  claim every other: HotelId, night: Night {
    @has(other, night)
      == ((old self).has(other, night) or (other == hotel and first <= night < end))
  }

  @by_hotel.get_or_insert(hotel, []).push(Span { first, end })
}

// How many of these room-nights are on sold-out nights.
pub fn SoldOut.room_nights_in(self, rooms: RoomCounts) -> Int {
  claim (result > 0)
    == any hotel: HotelId, night: Night { @has(hotel, night) and rooms.at(hotel, night) > 0 }

  var total = 0
  for (hotel, night), count in rooms.counts {
    invariant total >= 0
    invariant (total > 0) == any key: (HotelId, Night) {
      not _rest.has(key) and @has(key.0, key.1) and rooms.at(key.0, key.1) > 0
    }

    if @has(hotel, night) { total += count }
  }

  total
}
