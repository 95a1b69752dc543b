// The search for blocks that are large enough for every group. It decides which hotels are asked.
part search_ends

import ./housing {
  Booking, Housing, Stay, fits, house, is_best_left, is_for, is_housing, is_in_turn, is_sold_out,
  lacking, only_one_way, taken, taken_by,
}
import ./rooms { HotelId, Night, RoomCounts }
import ./sold_out { SoldOut }

// Whether a group may ask a hotel. It passes over one that's sold out for it, unless they all are
// and this is the last resort.
pub spec fn may_ask(
  stay: Stay,
  hotel: HotelId,
  earlier: [Booking],
  blocks: RoomCounts,
  sold_out: SoldOut,
  is_last_resort: Bool,
) -> Bool {
  not is_sold_out(stay, hotel, earlier, blocks, sold_out)
    or (is_last_resort
      and every other in stay.ranking { is_sold_out(stay, other, earlier, blocks, sold_out) })
}

// Whether a booking is for the hotel that lacks the fewest room-nights of those that the group may
// ask, and the highest ranked of those that tie, or for none because it may ask none. A hotel that
// has space lacks none.
pub spec fn lacks_fewest(
  booking: Booking,
  earlier: [Booking],
  blocks: RoomCounts,
  sold_out: SoldOut,
  is_last_resort: Bool,
) -> Bool {
  stay = booking.stay
  chosen = booking.rank else return every hotel in stay.ranking {
    not may_ask(stay, hotel, earlier, blocks, sold_out, is_last_resort)
  }

  if chosen >= stay.ranking.size { return false }
  fewest = lacking(stay, stay.ranking[chosen], earlier, blocks)
  may_ask(stay, stay.ranking[chosen], earlier, blocks, sold_out, is_last_resort)
    and every rank, hotel in stay.ranking {
      other = lacking(stay, hotel, earlier, blocks)
      if may_ask(stay, hotel, earlier, blocks, sold_out, is_last_resort) {
        if rank < chosen { fewest < other } else { fewest <= other }
      }
    }
}

// Whether each group in turn took the hotel that lacked fewest.
pub spec fn is_pass(
  bookings: [Booking],
  stays: [Stay],
  blocks: RoomCounts,
  sold_out: SoldOut,
  is_last_resort: Bool,
) -> Bool {
  is_for(bookings, stays) and every turn in 0..stays.size {
    lacks_fewest(bookings[turn], bookings[..turn], blocks, sold_out, is_last_resort)
  }
}

// The blocks that a round began with, where it put each group without asking for a sold-out night,
// and where it put them in the end.
pub spec data Round { before: RoomCounts, first_try: List<Booking>, bookings: List<Booking> }

// Whether the first try found nothing to ask for.
pub spec fn Round.is_last_resort(self) -> Bool {
  every hotel: HotelId, night: Night { taken(@first_try, hotel, night) <= @before.at(hotel, night) }
}

// Whether a round followed the rules, and the blocks grew just enough.
pub spec fn is_round(round: Round, stays: [Stay], sold_out: SoldOut, after: RoomCounts) -> Bool {
  is_pass(round.first_try, stays, round.before, sold_out, false)
    and is_pass(round.bookings, stays, round.before, sold_out, round.is_last_resort())
    and (round.is_last_resort() or round.bookings == round.first_try)
    and is_just_enough(after, round.before, round.bookings)
}

// Whether `after` has the rooms of `before`, and just those more that the bookings take.
pub spec fn is_just_enough(after: RoomCounts, before: RoomCounts, bookings: [Booking]) -> Bool {
  every hotel: HotelId, night: Night {
    after.at(hotel, night) == max(before.at(hotel, night), taken(bookings, hotel, night))
  }
}

// Whether these rounds, one after another, lead from `blocks` to `enlarged`.
pub spec fn is_search(
  rounds: [Round],
  stays: [Stay],
  sold_out: SoldOut,
  blocks: RoomCounts,
  enlarged: RoomCounts,
) -> Bool {
  opaque
  last = rounds.last() else return identical(enlarged, blocks)
  is_search(rounds[..rounds.size - 1], stays, sold_out, blocks, last.before)
    and is_round(last, stays, sold_out, enlarged)
}

// Blocks that are large enough for every stay, who sleeps where with them, and how they were found.
pub data Enlargement { blocks: RoomCounts, housed: Housing, rounds: ProofOnly<List<Round>> }

// One round isn't always enough, since rooms that were added for a later group can draw an earlier
// one away from a hotel that it ranks lower. search_ends.stet shows that the rounds end.
pub fn enlarge_until_housed(stays: [Stay], blocks: RoomCounts, sold_out: SoldOut) -> Enlargement {
  require every stay in stays { not stay.ranking.is_empty() }
  claim terminates
  claim is_search(result.rounds, stays, sold_out, blocks, result.blocks)
  claim result.blocks.covers(blocks) and result.blocks.covers(result.housed.used)
  claim is_in_turn(result.housed.bookings, result.blocks)
  claim is_for(result.housed.bookings, stays)
  claim every booking in result.housed.bookings { booking.rank is not none }
  claim if house(stays, blocks).has_everyone() { identical(result.housed, house(stays, blocks)) }

  var enlarged = blocks, rounds: ProofOnly<List<Round>> = proof_only([])
  loop {
    decreases headroom(stays, enlarged)
    invariant if house(stays, blocks).has_everyone() { identical(enlarged, blocks) }

    housed = house(stays, enlarged)
    if housed.has_everyone() { return Enlargement { blocks: enlarged, housed, rounds } }

    round = run_round(stays, housed.bookings, sold_out, edit enlarged)
    proof a_round_uses_headroom(stays, housed.bookings, round, sold_out, enlarged)
    rounds = proof_only(rounds + [round])
  }
}

// `housed` is who sleeps where before the round. A group for which every hotel is sold out waits
// while the others ask, since their new rooms may free some for it. Once they've nothing left to
// ask, it asks all the same, because the request has to house every group.
fn run_round(
  stays: [Stay],
  housed: [Booking],
  sold_out: SoldOut,
  edit blocks: RoomCounts,
) -> ProofOnly<Round> {
  proved require is_for(housed, stays) and is_housing(housed, blocks)
  claim identical(result.before, old blocks) and is_round(result, stays, sold_out, blocks)

  spec before = blocks
  var asked = enlarge_in_turn(stays, sold_out, false, edit blocks, proof_only(before))
  spec first_try = asked.bookings
  if asked.bookings == housed {
    asked = enlarge_in_turn(stays, sold_out, true, edit blocks, proof_only(before))
  } else {
    proof asking_nothing_moves_nobody(stays, housed, first_try, before, sold_out, false)
  }

  proof_only(Round { before, first_try, bookings: asked.bookings })
}

// Houses the stays in turn, and adds whatever rooms each one lacks in the hotel that it asks.
// `start` has the blocks that the round began with.
fn enlarge_in_turn(
  stays: [Stay],
  sold_out: SoldOut,
  is_last_resort: Bool,
  edit blocks: RoomCounts,
  start: ProofOnly<RoomCounts>,
) -> Housing {
  proved require is_just_enough(blocks, start, [])
  claim is_pass(result.bookings, stays, start, sold_out, is_last_resort)
  claim is_just_enough(blocks, start, result.bookings)

  var housed = Housing.new()
  for stay in stays {
    book_where_fewest_lack(stay, sold_out, is_last_resort, edit housed, edit blocks, start)
  }

  housed
}

fn book_where_fewest_lack(
  stay: Stay,
  sold_out: SoldOut,
  is_last_resort: Bool,
  edit housed: Housing,
  edit blocks: RoomCounts,
  start: ProofOnly<RoomCounts>,
) {
  proved require is_just_enough(blocks, start, housed.bookings)
  claim is_just_enough(blocks, start, housed.bookings)
  claim housed.bookings.last() is some(booking)
    and housed.bookings == old housed.bookings + [booking]
    and booking.stay == stay
    and lacks_fewest(booking, old housed.bookings, start, sold_out, is_last_resort)

  spec earlier = housed.bookings

  // Rooms that were added for the earlier groups are all taken, so they don't change what it lacks.
  prove every hotel in stay.ranking {
    lacking(stay, hotel, earlier, blocks) == lacking(stay, hotel, earlier, start)
  }

  // A hotel that's sold out comes first only if they all are.
  rank = stay.ranking.find_min_by(
    hotel => (
      housed.finds_sold_out(stay, hotel, blocks, sold_out),
      housed.room_nights_lacking(stay, hotel, blocks),
    )
  ) else panic("a town has a hotel")
  prove every higher in 0..rank {
    stay.ranking[higher] != stay.ranking[rank]
      and not fits(stay, stay.ranking[higher], earlier, blocks)
  }

  if is_last_resort or not housed.finds_sold_out(stay, stay.ranking[rank], blocks, sold_out) {
    prove lacks_fewest(Booking { stay, rank }, earlier, start, sold_out, is_last_resort)
    add_lacking_rooms(stay, stay.ranking[rank], housed, edit blocks)
    prove fits(stay, stay.ranking[rank], earlier, blocks)
    prove every higher in 0..rank { not fits(stay, stay.ranking[higher], earlier, blocks) }
  }

  housed.book(stay, blocks)
}

fn add_lacking_rooms(stay: Stay, hotel: HotelId, housed: Housing, edit blocks: RoomCounts) {
  claim every other: HotelId, night: Night {
    is_asked = other == hotel and stay.check_in <= night < stay.check_out
    needed = if is_asked { housed.used.at(hotel, night) + stay.rooms } else { 0 }
    blocks.at(other, night) == max((old blocks).at(other, night), needed)
  }

  for next in stay.check_in..stay.check_out {
    blocks.add(hotel, next, next + 1, housed.rooms_lacking(stay, hotel, next, blocks))
  }
}
