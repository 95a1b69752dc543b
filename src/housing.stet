// Gives each group a hotel at each of its stops, out of the blocks.
import ./rooms { HotelId, Night, RoomCounts }
import ./sold_out { SoldOut }

// One group's time at one stop. It needs `rooms` on each night from `check_in` until, but not
// including, `check_out`. `ranking` has the town's hotels, the best first.
pub data Stay { check_in: Night, check_out: Night, rooms: Size, ranking: List<HotelId> }

// Whether stays that could use the same hotel have the same ranking, as those in one town do.
pub spec fn is_ranked_by_town(stays: [Stay]) -> Bool {
  every a in stays, b in stays, hotel in a.ranking {
    if b.ranking.has(hotel) { a.ranking == b.ranking }
  }
}

// `rank` is the position of the group's hotel in the stay's ranking, or none if no hotel has space.
pub data Booking { stay: Stay, rank: Size? }

pub fn Booking.hotel(self) -> HotelId? { @stay.ranking.get(try @rank) }

// Whether there's a booking for each stay, in the same order.
pub spec fn is_for(bookings: [Booking], stays: [Stay]) -> Bool {
  bookings.size == stays.size and every turn, stay in stays { bookings[turn].stay == stay }
}

// The rooms that these bookings take in a hotel on a night.
pub spec fn taken(bookings: [Booking], hotel: HotelId, night: Night) -> Int {
  bookings.sum(booking => taken_by(booking, hotel, night))
}

pub spec fn taken_by(booking: Booking, hotel: HotelId, night: Night) -> Int {
  stay = booking.stay
  is_there = booking.rank is some(rank) and stay.ranking.get(rank) == hotel
  if is_there and stay.check_in <= night < stay.check_out { stay.rooms } else { 0 }
}

// Whether the earlier bookings leave enough of a hotel's block on every night of a stay.
pub spec fn fits(stay: Stay, hotel: HotelId, earlier: [Booking], blocks: RoomCounts) -> Bool {
  every night in stay.check_in..stay.check_out {
    taken(earlier, hotel, night) + stay.rooms <= blocks.at(hotel, night)
  }
}

// Whether a booking is for the highest ranked hotel that fits, or for none because none does.
pub spec fn is_best_left(booking: Booking, earlier: [Booking], blocks: RoomCounts) -> Bool {
  stay = booking.stay
  passed_over = booking.rank else stay.ranking.size
  has_fit = if booking.rank is some(rank) {
    rank < stay.ranking.size and fits(stay, stay.ranking[rank], earlier, blocks)
  } else {
    true
  }

  has_fit and every rank in 0..passed_over { not fits(stay, stay.ranking[rank], earlier, blocks) }
}

// Whether each group got the best that the groups before it had left.
pub spec fn is_in_turn(bookings: [Booking], blocks: RoomCounts) -> Bool {
  every turn in 0..bookings.size { is_best_left(bookings[turn], bookings[..turn], blocks) }
}

// Whether the bookings follow the usual rules, and so keep within the blocks.
pub spec fn is_housing(now: [Booking], blocks: RoomCounts) -> Bool {
  is_in_turn(now, blocks)
    and every hotel: HotelId, night: Night { taken(now, hotel, night) <= blocks.at(hotel, night) }
}

// The rules leave no choice, so two lists of bookings that follow them for the same stays agree.
pub proof fn only_one_way(a: [Booking], b: [Booking], blocks: RoomCounts, count: Size) {
  require count <= a.size and count <= b.size
  require is_in_turn(a, blocks) and is_in_turn(b, blocks)
  require every turn in 0..count { a[turn].stay == b[turn].stay }
  claim a[..count] == b[..count]

  if count > 0 {
    last = count - 1
    only_one_way(a, b, blocks, last)
  }
}

// Without rooms that nobody took, each chosen hotel still fits and the others still don't.
pub proof fn unused_rooms_change_nothing(
  bookings: [Booking],
  blocks: RoomCounts,
  fewer: RoomCounts,
) {
  require is_in_turn(bookings, blocks)
  require every booking in bookings, hotel in booking.stay.ranking, night: Night {
    taken(bookings, hotel, night) <= fewer.at(hotel, night) <= blocks.at(hotel, night)
  }

  claim is_in_turn(bookings, fewer)
}

// The rooms that a stay needs on a night, beyond those that the earlier groups left in the block.
pub spec fn lacking_on(
  night: Int,
  stay: Stay,
  hotel: HotelId,
  earlier: [Booking],
  blocks: RoomCounts,
) -> Int {
  at = Night.of(night) else return 0
  left = max(blocks.at(hotel, at) - taken(earlier, hotel, at), 0)
  max(stay.rooms - left, 0)
}

// The room-nights that a hotel would have to add for a stay.
pub spec fn lacking(stay: Stay, hotel: HotelId, earlier: [Booking], blocks: RoomCounts) -> Int {
  range_list(stay.check_in, stay.check_out)
    .sum(night => lacking_on(night, stay, hotel, earlier, blocks))
}

// Whether a stay lacks rooms at a hotel on a night that's sold out there.
pub spec fn is_sold_out(
  stay: Stay,
  hotel: HotelId,
  earlier: [Booking],
  blocks: RoomCounts,
  sold_out: SoldOut,
) -> Bool {
  any night in stay.check_in..stay.check_out {
    sold_out.has(hotel, night) and lacking_on(night, stay, hotel, earlier, blocks) > 0
  }
}

// The bookings so far, in the order that they were made, and the rooms that they use.
pub type Housing { pub readonly bookings: List<Booking>, pub readonly used: RoomCounts }
  claim every hotel: HotelId, night: Night {
    @used.at(hotel, night) == taken(@bookings, hotel, night)
  }

pub fn Housing.new() -> Housing { Housing { bookings: [], used: RoomCounts.new() } }

// Houses the stays in the order that they're given.
pub fn house(stays: [Stay], blocks: RoomCounts) -> Housing {
  claim is_for(result.bookings, stays)
  claim is_in_turn(result.bookings, blocks)

  // No hotel is ever overbooked.
  claim every hotel: HotelId, night: Night {
    taken(result.bookings, hotel, night) <= blocks.at(hotel, night)
  }

  var housing = Housing.new()
  for stay in stays { housing.book(stay, blocks) }
  housing
}

pub fn Housing.book(edit self, stay: Stay, blocks: RoomCounts) {
  booking = Booking {
    stay,
    rank: stay.ranking.find_where(hotel => @has_space(stay, hotel, blocks)),
  }

  if booking.hotel() is some(hotel) { @used.add(hotel, stay.check_in, stay.check_out, stay.rooms) }

  @bookings.push(booking)
}

pub fn Housing.has_everyone(self) -> Bool {
  claim result == every booking in @bookings { booking.rank is not none }

  @bookings.all(booking => booking.rank is not none)
}

pub fn Housing.has_space(self, stay: Stay, hotel: HotelId, blocks: RoomCounts) -> Bool {
  claim result == fits(stay, hotel, @bookings, blocks)

  for night in stay.check_in..stay.check_out {
    if @used.at(hotel, night) + stay.rooms > blocks.at(hotel, night) { return false }
  }

  true
}

// How many more rooms a hotel would need on a night, if this stay were booked next.
pub fn Housing.rooms_lacking(
  self,
  stay: Stay,
  hotel: HotelId,
  night: Night,
  blocks: RoomCounts,
) -> Size {
  max(@used.at(hotel, night) + stay.rooms - blocks.at(hotel, night), 0)
}

pub fn Housing.room_nights_lacking(self, stay: Stay, hotel: HotelId, blocks: RoomCounts) -> Int {
  proved require blocks.covers(@used)
  claim result == lacking(stay, hotel, @bookings, blocks)

  var total = 0
  for night in stay.check_in..stay.check_out { total += @rooms_lacking(stay, hotel, night, blocks) }
  total
}

pub fn Housing.finds_sold_out(
  self,
  stay: Stay,
  hotel: HotelId,
  blocks: RoomCounts,
  sold_out: SoldOut,
) -> Bool {
  proved require blocks.covers(@used)
  claim result == is_sold_out(stay, hotel, @bookings, blocks, sold_out)

  for night in stay.check_in..stay.check_out {
    if sold_out.has(hotel, night) and @rooms_lacking(stay, hotel, night, blocks) > 0 { return true }
  }

  false
}
