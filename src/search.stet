// The search for blocks that are large enough for every group. It decides which hotels are asked.
part search_ends

import ./housing {
  Booking, Housing, Stay, fits, house, is_best_left, is_in_turn, lacking, only_one_way, taken,
}
import ./rooms { HotelId, Night, RoomCounts }

// Whether a booking is for the hotel that lacks the fewest room-nights, and the highest ranked of
// those that tie. A hotel that has space lacks none.
pub spec fn lacks_fewest(booking: Booking, earlier: [Booking], blocks: RoomCounts) -> Bool {
  stay = booking.stay
  chosen = booking.rank else return false
  if chosen >= stay.ranking.size { return false }
  fewest = lacking(stay, stay.ranking[chosen], earlier, blocks)
  every rank, hotel in stay.ranking {
    other = lacking(stay, hotel, earlier, blocks)
    if rank < chosen { fewest < other } else { fewest <= other }
  }
}

// One pass over the stays: the blocks that it began with, and where it put each group.
pub spec data Round { before: RoomCounts, bookings: List<Booking> }

// Whether each group in turn took the hotel that lacked fewest, and the blocks grew just enough.
pub spec fn is_round(
  bookings: [Booking],
  stays: [Stay],
  before: RoomCounts,
  after: RoomCounts,
) -> Bool {
  bookings.size == stays.size
    and every turn in 0..stays.size {
      bookings[turn].stay == stays[turn] and lacks_fewest(bookings[turn], bookings[..turn], before)
    }
    and is_just_enough(after, before, bookings)
}

// Whether `after` has the rooms of `before`, and just those more that the bookings take.
pub spec fn is_just_enough(after: RoomCounts, before: RoomCounts, bookings: [Booking]) -> Bool {
  every hotel: HotelId, night: Night {
    after.at(hotel, night) == max(before.at(hotel, night), taken(bookings, hotel, night))
  }
}

// Whether these rounds, one after another, lead from `blocks` to `enlarged`.
pub spec fn is_search(
  rounds: [Round],
  stays: [Stay],
  blocks: RoomCounts,
  enlarged: RoomCounts,
) -> Bool {
  opaque
  last = rounds.last() else return identical(enlarged, blocks)
  is_search(rounds[..rounds.size - 1], stays, blocks, last.before)
    and is_round(last.bookings, stays, last.before, enlarged)
}

// Blocks that are large enough for every stay, who sleeps where with them, and how they were found.
pub data Enlargement { blocks: RoomCounts, housed: Housing, rounds: ProofOnly<List<Round>> }

// One round isn't always enough, since rooms that were added for a late group can draw an earlier
// one away from a hotel that it ranks lower. search_ends.stet shows that the rounds end.
pub fn enlarge_until_housed(stays: [Stay], blocks: RoomCounts) -> Enlargement {
  require every stay in stays { not stay.ranking.is_empty() }
  claim terminates
  claim is_search(result.rounds, stays, blocks, result.blocks)
  claim result.blocks.covers(blocks) and result.blocks.covers(result.housed.used)
  claim is_in_turn(result.housed.bookings, result.blocks)
  claim result.housed.bookings.size == stays.size
  claim every turn, booking in result.housed.bookings {
    booking.stay == stays[turn] and booking.rank is not none
  }

  claim if house(stays, blocks).has_everyone() { identical(result.housed, house(stays, blocks)) }

  var enlarged = blocks, rounds: ProofOnly<List<Round>> = proof_only([])
  loop {
    decreases headroom(stays, enlarged)
    invariant if house(stays, blocks).has_everyone() { identical(enlarged, blocks) }

    housed = house(stays, enlarged)
    if housed.has_everyone() { return Enlargement { blocks: enlarged, housed, rounds } }

    spec before = enlarged
    asked = enlarge_in_turn(stays, edit enlarged)
    proof a_round_uses_headroom(stays, housed.bookings, asked.bookings, before, enlarged)
    rounds = proof_only(rounds + [Round { before, bookings: asked.bookings }])
  }
}

// Houses the stays in turn, and adds whatever rooms each one lacks in the hotel that lacks fewest.
fn enlarge_in_turn(stays: [Stay], edit blocks: RoomCounts) -> Housing {
  claim is_round(result.bookings, stays, old blocks, blocks)

  var housed = Housing.new()
  for turn, stay in stays {
    invariant is_round(housed.bookings, stays[..turn], old blocks, blocks)

    book_where_fewest_lack(stay, edit housed, edit blocks, proof_only(old blocks))
  }

  housed
}

// `start` has the blocks that the round began with.
fn book_where_fewest_lack(
  stay: Stay,
  edit housed: Housing,
  edit blocks: RoomCounts,
  start: ProofOnly<RoomCounts>,
) {
  proved require is_just_enough(blocks, start, housed.bookings)
  claim is_just_enough(blocks, start, housed.bookings)
  claim housed.bookings.last() is some(booking)
    and housed.bookings == old housed.bookings + [booking]
    and booking.stay == stay
    and lacks_fewest(booking, old housed.bookings, start)

  spec earlier = housed.bookings

  // Rooms that were added for the earlier groups are all taken, so they don't change what it lacks.
  prove every hotel in stay.ranking {
    lacking(stay, hotel, earlier, blocks) == lacking(stay, hotel, earlier, start)
  }

  rank = stay.ranking.find_min_by(hotel => housed.room_nights_lacking(stay, hotel, blocks))
    else panic("a town has a hotel")
  prove lacks_fewest(Booking { stay, rank }, earlier, start)
  prove every higher in 0..rank {
    stay.ranking[higher] != stay.ranking[rank]
      and not fits(stay, stay.ranking[higher], earlier, blocks)
  }

  add_lacking_rooms(stay, stay.ranking[rank], housed, edit blocks)
  prove fits(stay, stay.ranking[rank], earlier, blocks)
  prove every higher in 0..rank { not fits(stay, stay.ranking[higher], earlier, blocks) }
  housed.book(stay, blocks)
}

fn add_lacking_rooms(stay: Stay, hotel: HotelId, housed: Housing, edit blocks: RoomCounts) {
  claim every other: HotelId, night: Night {
    is_asked = other == hotel and stay.check_in <= night < stay.check_out
    needed = if is_asked { housed.used.at(hotel, night) + stay.rooms } else { 0 }
    blocks.at(other, night) == max((old blocks).at(other, night), needed)
  }

  for next in stay.check_in..stay.check_out {
    blocks.add(hotel, next, next + 1, housed.rooms_lacking(stay, hotel, next, blocks))
  }
}
