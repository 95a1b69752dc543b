// Why the search ends. No block is raised above what all of the groups together could use, and a
// round that begins with a short group raises some block. There's no code here, only proofs.
part of search

spec fn all_rooms(stays: [Stay]) -> Int { stays.sum(stay => stay.rooms) }

// How far the blocks could still grow, over every hotel and night that a stay could ask for.
spec fn headroom(stays: [Stay], blocks: RoomCounts) -> Int {
  opaque

  claim result >= 0

  stays.sum(stay => stay_headroom(stay, blocks, all_rooms(stays)))
}

spec fn stay_headroom(stay: Stay, blocks: RoomCounts, ceiling: Int) -> Int {
  claim result >= 0

  stay.ranking.sum(hotel => hotel_headroom(stay, hotel, blocks, ceiling))
}

spec fn hotel_headroom(stay: Stay, hotel: HotelId, blocks: RoomCounts, ceiling: Int) -> Int {
  claim result >= 0

  range_list(stay.check_in, stay.check_out)
    .sum(night => night_headroom(night, hotel, blocks, ceiling))
}

spec fn night_headroom(night: Int, hotel: HotelId, blocks: RoomCounts, ceiling: Int) -> Int {
  at = Night.of(night) else return 0
  max(ceiling - blocks.at(hotel, at), 0)
}

// `housed` is who sleeps where before the round.
proof fn a_round_uses_headroom(
  stays: [Stay],
  housed: [Booking],
  round: Round,
  sold_out: SoldOut,
  after: RoomCounts,
) {
  require is_round(round, stays, sold_out, after)
  require every stay in stays { not stay.ranking.is_empty() }
  require is_for(housed, stays)
  require is_in_turn(housed, round.before) and any booking in housed { booking.rank is none }
  claim headroom(stays, after) < headroom(stays, round.before)

  asked = round.bookings
  before = round.before
  if headroom(stays, after) >= headroom(stays, before) {
    // Then no rooms were added.
    prove every hotel: HotelId, night: Night {
      taken(asked, hotel, night) <= before.at(hotel, night)
    } by {
      if asked.find_where(booking => taken_by(booking, hotel, night) > 0) is some(turn)
          and before.at(hotel, night) < taken(asked, hotel, night) {
        growth_uses_headroom(stays, turn, asked[turn].rank else 0, night, before, after)
      }
    }

    // So this was the last resort, in which every group gets a hotel, and none can have been short.
    prove round.is_last_resort()
    asking_nothing_moves_nobody(stays, housed, asked, before, sold_out, true)
  }
}

proof fn growth_uses_headroom(
  stays: [Stay],
  turn: Size,
  rank: Size,
  night: Night,
  before: RoomCounts,
  after: RoomCounts,
) {
  require after.covers(before) and turn < stays.size and rank < stays[turn].ranking.size
  require stays[turn].check_in <= night < stays[turn].check_out
  require before.at(stays[turn].ranking[rank], night)
    < after.at(stays[turn].ranking[rank], night)
    <= all_rooms(stays)
  claim headroom(stays, after) < headroom(stays, before)

  stay = stays[turn]
  hotel = stay.ranking[rank]
  ceiling = all_rooms(stays)
  sum_is_less(
    range_list(stay.check_in, stay.check_out),
    night - stay.check_in,
    other => night_headroom(other, hotel, after, ceiling),
    other => night_headroom(other, hotel, before, ceiling),
  )
  sum_is_less(
    stay.ranking,
    rank,
    other => hotel_headroom(stay, other, after, ceiling),
    other => hotel_headroom(stay, other, before, ceiling),
  )
  sum_is_less(
    stays,
    turn,
    other => stay_headroom(other, after, ceiling),
    other => stay_headroom(other, before, ceiling),
  )
}

proof fn sum_is_less<T: Exact>(items: [T], at: Int, less: fn(T) -> Int, more: fn(T) -> Int) {
  require every item in items { less(item) <= more(item) }
  require 0 <= at < items.size and less(items[at]) < more(items[at])
  claim items.sum(less) < items.sum(more)
}

// If the hotel that lacks fewest has space, it's the one that the usual rules give.
proof fn space_lacks_fewest(
  booking: Booking,
  earlier: [Booking],
  blocks: RoomCounts,
  sold_out: SoldOut,
  is_last_resort: Bool,
) {
  require lacks_fewest(booking, earlier, blocks, sold_out, is_last_resort)
  require if booking.rank is some(rank) {
    rank < booking.stay.ranking.size
      and fits(booking.stay, booking.stay.ranking[rank], earlier, blocks)
  }

  claim is_best_left(booking, earlier, blocks)
}

// A pass that takes no more rooms than the blocks have puts each group where the usual rules do.
proof fn asking_nothing_moves_nobody(
  stays: [Stay],
  housed: [Booking],
  asked: [Booking],
  blocks: RoomCounts,
  sold_out: SoldOut,
  is_last_resort: Bool,
) {
  require is_for(housed, stays)
  require is_in_turn(housed, blocks) and is_pass(asked, stays, blocks, sold_out, is_last_resort)
  claim if every hotel: HotelId, night: Night {
    taken(asked, hotel, night) <= blocks.at(hotel, night)
  } {
    asked == housed
  }

  if every hotel: HotelId, night: Night { taken(asked, hotel, night) <= blocks.at(hotel, night) } {
    prove every turn in 0..asked.size { is_best_left(asked[turn], asked[..turn], blocks) } by {
      space_lacks_fewest(asked[turn], asked[..turn], blocks, sold_out, is_last_resort)
    }

    only_one_way(housed, asked, blocks, stays.size)
  }
}
