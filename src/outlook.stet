// What to ask of the hotels: the rooms to request, and the rooms to give back. And what it costs.
import ./held { held_rooms, is_held }
import ./housing { Housing, Stay, house, is_for, is_in_turn, taken }
import ./money { Money }
import ./rooms { HotelId, Night, RoomCounts }
import ./search { Round, enlarge_until_housed, is_search }
import ./sold_out { SoldOut }
import ./terms { Terms, is_late, late_rooms }

// `now` is who sleeps where with the blocks as they are, and `granted` is who would if the hotels
// granted the whole request.
pub data Outlook {
  now: Housing,
  granted: Housing,
  request: RoomCounts,
  give_back: RoomCounts,
  // The rooms that no group has now, but that stay in the blocks until the shortages are settled.
  held: RoomCounts,
  // The rooms that no group has now, and that it's too late to give back.
  wasted: RoomCounts,
  // This is none if there are no terms.
  cost: Money?,
  // The late rooms that no group would have if the whole request were granted.
  other_late: ProofOnly<RoomCounts>,
  // The blocks that `granted` was worked out with, and the rounds that led to them.
  enlarged: ProofOnly<RoomCounts>,
  rounds: ProofOnly<List<Round>>,
}

pub fn Outlook.new(stays: [Stay], blocks: RoomCounts, terms: Terms?, sold_out: SoldOut) -> Outlook {
  require every stay in stays { not stay.ranking.is_empty() }

  claim terminates
  claim result.now == house(stays, blocks)
  claim is_for(result.granted.bookings, stays)
  claim every booking in result.granted.bookings { booking.rank is not none }

  // Just the rooms that are missing are requested, and just those that nobody needs go back. On a
  // held night none goes back, and those that no group has now count as held. On a late night they
  // count as wasted instead.
  claim every hotel: HotelId, night: Night {
    block = blocks.at(hotel, night)
    needed_now = taken(result.now.bookings, hotel, night)
    needed_if_granted = taken(result.granted.bookings, hotel, night)
    is_held_night = is_held(result.now.bookings, hotel, night)
    is_late_night = is_late(terms, hotel, night)
    result.request.at(hotel, night) == max(needed_if_granted - block, 0)
      and result.give_back.at(hotel, night)
        == (if is_held_night or is_late_night {
          0
        } else {
          max(block - max(needed_now, needed_if_granted), 0)
        })
      and result.held.at(hotel, night)
        == (if is_held_night and not is_late_night { block - needed_now } else { 0 })
      and result.wasted.at(hotel, night) == if is_late_night { block - needed_now } else { 0 }
  }

  // The cost is that of the rooms that the groups would have, and of the other late ones.
  claim (result.cost is none) == (terms is none)
  claim if terms is some(known) and result.cost is some(cost) {
    cost.cents == known.worth(result.granted.used) + known.worth(result.other_late)
  }

  claim every hotel: HotelId, night: Night {
    spare = max(blocks.at(hotel, night) - taken(result.granted.bookings, hotel, night), 0)
    result.other_late.at(hotel, night) == if is_late(terms, hotel, night) { spare } else { 0 }
  }

  // `granted` follows the usual rules, for blocks that are no smaller than the real ones.
  claim is_in_turn(result.granted.bookings, result.enlarged)
  claim result.enlarged.covers(blocks) and result.enlarged.covers(result.granted.used)

  // Those blocks only have the rooms that groups asked for, each at the hotel that lacked fewest
  // of those that it could ask.
  claim is_search(result.rounds, stays, sold_out, blocks, result.enlarged)

  // If no group is short, no hotel is asked for anything, and no group is moved.
  claim if result.now.has_everyone() {
    result.granted.bookings == result.now.bookings
      and every hotel: HotelId, night: Night { result.request.at(hotel, night) == 0 }
  }

  now = house(stays, blocks)
  found = enlarge_until_housed(stays, blocks, sold_out)
  late = late_rooms(blocks, terms)
  in_time = if terms is none { blocks } else { blocks.beyond(late) }
  held = held_rooms(now.bookings, in_time, now.used)
  other_late = late.beyond(found.housed.used)
  Outlook {
    request: found.housed.used.beyond(blocks),
    give_back: unneeded(in_time, now.used, found.housed.used).beyond(held),
    held,
    wasted: late.beyond(now.used),
    cost: terms.map(known => cost_of(found.housed.used, other_late, known)),
    other_late: proof_only(other_late),
    now,
    granted: found.housed,
    enlarged: proof_only(found.blocks),
    rounds: found.rounds,
  }
}

// It counts the rooms that the groups would have with the whole request, so that a shortage never
// looks like a saving. Any other late room has to be paid for too.
fn cost_of(if_granted: RoomCounts, other_late: RoomCounts, terms: Terms) -> Money {
  Money { cents: terms.value_of(if_granted).cents + terms.value_of(other_late).cents }
}

// A hotel may turn a request down, so a room stays if it's needed in either case.
fn unneeded(blocks: RoomCounts, now: RoomCounts, if_granted: RoomCounts) -> RoomCounts {
  claim every hotel: HotelId, night: Night {
    needed = max(now.at(hotel, night), if_granted.at(hotel, night))
    result.at(hotel, night) == max(blocks.at(hotel, night) - needed, 0)
  }

  blocks.beyond(now).beyond(if_granted.beyond(now))
}
