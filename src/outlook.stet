// What to ask of the hotels: the rooms to request, and the rooms to give back.
import ./housing { Booking, Housing, Stay, house, is_in_turn, taken }
import ./rooms { HotelId, Night, RoomCounts }

// `now` is who sleeps where with the blocks as they are, and `granted` is who would if the hotels
// granted the whole request.
pub data Outlook {
  now: Housing,
  granted: Housing,
  request: RoomCounts,
  give_back: RoomCounts,
  // The blocks that `granted` was worked out with.
  enlarged: ProofOnly<RoomCounts>,
}

pub fn Outlook.new(stays: [Stay], blocks: RoomCounts) -> Outlook {
  require every stay in stays { not stay.ranking.is_empty() }

  claim result.now == house(stays, blocks)
  claim result.granted.bookings.size == stays.size
  claim every turn, booking in result.granted.bookings {
    booking.stay == stays[turn] and booking.rank is not none
  }

  // Just the rooms that are missing are requested, and just those that nobody needs go back.
  claim every hotel: HotelId, night: Night {
    block = blocks.at(hotel, night)
    needed_now = taken(result.now.bookings, hotel, night)
    needed_if_granted = taken(result.granted.bookings, hotel, night)
    result.request.at(hotel, night) == max(needed_if_granted - block, 0)
      and result.give_back.at(hotel, night) == max(block - max(needed_now, needed_if_granted), 0)
  }

  // `granted` follows the usual rules, for blocks that are no smaller than the real ones.
  claim is_in_turn(result.granted.bookings, result.enlarged)
  claim result.enlarged.covers(blocks) and result.enlarged.covers(result.granted.used)

  now = house(stays, blocks)
  (enlarged, granted) = enlarge_until_housed(stays, blocks)

  // A hotel may turn a request down, so a room stays if it's needed in either case.
  spare_now = blocks.beyond(now.used)
  give_back = spare_now.beyond(granted.used.beyond(now.used))
  Outlook {
    now,
    granted,
    request: granted.used.beyond(blocks),
    give_back,
    enlarged: proof_only(enlarged),
  }
}

// Returns blocks that are large enough for every stay, and who sleeps where with them.
//
// One round isn't always enough, since rooms that were added for a late group can draw an earlier
// one away from a hotel that it ranks lower. The rounds do end: each adds rooms, and no block is
// raised above what all of the groups together could use.
fn enlarge_until_housed(stays: [Stay], blocks: RoomCounts) -> (RoomCounts, Housing) {
  require every stay in stays { not stay.ranking.is_empty() }

  var enlarged = blocks
  loop {
    housed = house(stays, enlarged)
    if housed.bookings.all(booking => booking.rank is not none) { return (enlarged, housed) }
    enlarge_in_turn(stays, edit enlarged)
  }
}

// Houses the stays in turn, and adds whatever rooms each one lacks in the hotel that lacks fewest.
fn enlarge_in_turn(stays: [Stay], edit blocks: RoomCounts) {
  claim blocks.covers(old blocks)

  var housed = Housing.new()
  for stay in stays {
    hotel = stay.ranking.min_by(candidate => housed.room_nights_lacking(stay, candidate, blocks))
      else panic("a town has a hotel")
    for night in stay.check_in..stay.check_out {
      blocks.add(hotel, night, night + 1, housed.rooms_lacking(stay, hotel, night, blocks))
    }

    housed.book(stay, blocks)
  }
}
