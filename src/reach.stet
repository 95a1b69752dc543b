// Why a shortage reaches no further than the held nights. Each stay is wholly held or wholly clear
// of them, so the clear stays only compete with each other, and they all have a hotel. There's no
// code here, only proofs.
import ./held { is_held, is_in_town, is_joined, is_short }
import ./housing {
  Booking, Stay, fits, is_best_left, is_for, is_housing, is_in_turn, is_ranked_by_town, is_sold_out,
  lacking, lacking_on, taken, taken_by,
}
import ./outlook { Outlook }
import ./rooms { HotelId, Night, RoomCounts }
import ./search { Round, is_search, lacks_fewest }
import ./sold_out { SoldOut }
import ./terms { Terms }

// Whether a stay's nights are all held, in every hotel of its town.
pub spec fn is_all_held(stay: Stay, now: [Booking]) -> Bool {
  every hotel in stay.ranking, night in stay.check_in..stay.check_out { is_held(now, hotel, night) }
}

pub spec fn is_clear(stay: Stay, now: [Booking]) -> Bool {
  every hotel in stay.ranking, night in stay.check_in..stay.check_out {
    not is_held(now, hotel, night)
  }
}

// A stay that has no hotel is held, and so is all of any stay that includes a held night.
pub proof fn stays_are_held_whole(stays: [Stay], now: [Booking], turn: Int) {
  require is_ranked_by_town(stays) and is_for(now, stays) and 0 <= turn < stays.size
  claim if now[turn].rank is none or not is_clear(stays[turn], now) {
    is_all_held(stays[turn], now)
  }

  stay = stays[turn]

  // Being held spreads from any of the stay's hotels and nights to any other.
  prove every a in stay.ranking, b in stay.ranking, from in stay.check_in..stay.check_out, to in stay.check_in..stay.check_out {
    if is_held(now, a, from) { is_held(now, b, to) }
  } by {
    spreads_through_a_stay(stays, now, turn, a, b, from, to)
  }
}

proof fn spreads_through_a_stay(
  stays: [Stay],
  now: [Booking],
  turn: Int,
  a: HotelId,
  b: HotelId,
  from: Night,
  to: Night,
) {
  require is_ranked_by_town(stays) and is_for(now, stays) and 0 <= turn < stays.size
  require is_in_town(stays[turn], a, from) and is_in_town(stays[turn], b, to)
  claim if is_held(now, a, from) { is_held(now, b, to) }

  // Two hotels of one town have the same stays, and so the same shortages and the same links.
  prove every booking in now { booking.stay.ranking.has(a) == booking.stay.ranking.has(b) }
}

// Whether the blocks of these stays' hotels differ only on held nights.
pub spec fn differs_only_if_held(changed: RoomCounts, blocks: RoomCounts, now: [Booking]) -> Bool {
  every booking in now, hotel in booking.stay.ranking, night: Night {
    is_held(now, hotel, night) or changed.at(hotel, night) == blocks.at(hotel, night)
  }
}

// `other` is who sleeps where with the `changed` blocks, or where a round of the search puts them.
pub proof fn clear_nights_keep_their_groups(
  stays: [Stay],
  now: [Booking],
  blocks: RoomCounts,
  other: [Booking],
  changed: RoomCounts,
  sold_out: SoldOut,
  is_last_resort: Bool,
  count: Int,
) {
  require is_ranked_by_town(stays) and is_for(now, stays) and is_for(other, stays)
  require 0 <= count <= stays.size
  require is_in_turn(now, blocks) and differs_only_if_held(changed, blocks, now)
  require every turn, booking in other {
    is_best_left(booking, other[..turn], changed)
      or lacks_fewest(booking, other[..turn], changed, sold_out, is_last_resort)
  }

  claim every hotel: HotelId, night: Night {
    is_held(now, hotel, night)
      or taken(other[..count], hotel, night) == taken(now[..count], hotel, night)
  }

  if count > 0 {
    last = count - 1
    stay = stays[last]
    clear_nights_keep_their_groups(
      stays, now, blocks, other, changed, sold_out, is_last_resort, last,
    )
    stays_are_held_whole(stays, now, last)
    if not is_all_held(stay, now) and stay.rooms > 0 {
      same_space_same_hotel(
        now[last],
        now[..last],
        blocks,
        other[last],
        other[..last],
        changed,
        sold_out,
        is_last_resort,
      )
    }
  }
}

// A group that had a hotel gets the same one, if the town has just the same rooms left for it.
proof fn same_space_same_hotel(
  had: Booking,
  earlier: [Booking],
  blocks: RoomCounts,
  gets: Booking,
  others: [Booking],
  changed: RoomCounts,
  sold_out: SoldOut,
  is_last_resort: Bool,
) {
  require had.stay == gets.stay and had.stay.rooms > 0
  require had.rank is not none and is_best_left(had, earlier, blocks)
  require is_best_left(gets, others, changed)
    or lacks_fewest(gets, others, changed, sold_out, is_last_resort)
  require every hotel in had.stay.ranking, night in had.stay.check_in..had.stay.check_out {
    changed.at(hotel, night) == blocks.at(hotel, night)
      and taken(others, hotel, night) == taken(earlier, hotel, night)
  }

  claim gets.rank == had.rank

  // The hotel that it had lacks nothing, so a round of the search follows the usual rules too.
  stay = had.stay
  prove every hotel in stay.ranking {
    lacking(stay, hotel, others, changed) >= 0
      and (lacking(stay, hotel, others, changed) == 0) == fits(stay, hotel, others, changed)
  } by {
    fits_if_none_lack(stay, hotel, others, changed)
  }
}

proof fn fits_if_none_lack(stay: Stay, hotel: HotelId, earlier: [Booking], blocks: RoomCounts) {
  require stay.rooms > 0
  claim lacking(stay, hotel, earlier, blocks) >= 0
  claim (lacking(stay, hotel, earlier, blocks) == 0) == fits(stay, hotel, earlier, blocks)

  nights = range_list(stay.check_in, stay.check_out)
  prove every night in stay.check_in..stay.check_out {
    lacking_on(night, stay, hotel, earlier, blocks) <= lacking(stay, hotel, earlier, blocks)
  } by {
    prove nights[night - stay.check_in] == night
  }
}

// The search only adds rooms on held nights.
pub proof fn the_search_keeps_to_held_nights(
  stays: [Stay],
  now: [Booking],
  sold_out: SoldOut,
  blocks: RoomCounts,
  rounds: [Round],
  enlarged: RoomCounts,
) {
  require is_ranked_by_town(stays) and is_for(now, stays) and is_housing(now, blocks)
  require is_search(rounds, stays, sold_out, blocks, enlarged)
  claim every hotel: HotelId, night: Night {
    is_held(now, hotel, night) or enlarged.at(hotel, night) == blocks.at(hotel, night)
  }

  if rounds.last() is some(last) {
    the_search_keeps_to_held_nights(
      stays,
      now,
      sold_out,
      blocks,
      rounds[..rounds.size - 1],
      last.before,
    )
    clear_nights_keep_their_groups(
      stays,
      now,
      blocks,
      last.bookings,
      last.before,
      sold_out,
      last.is_last_resort(),
      stays.size,
    )
  }
}

// The hotels grant any part of the request, which makes the blocks `answered`, and then the groups
// have these `bookings`. A night that isn't held has the same rooms and groups as before.
pub proof fn an_answer_only_changes_held_nights(
  stays: [Stay],
  blocks: RoomCounts,
  terms: Terms?,
  sold_out: SoldOut,
  lists: Outlook,
  answered: RoomCounts,
  bookings: [Booking],
) {
  require is_ranked_by_town(stays) and every stay in stays { not stay.ranking.is_empty() }
  require identical(lists, Outlook.new(stays, blocks, terms, sold_out))
  require every stay in stays, hotel in stay.ranking, night: Night {
    blocks.at(hotel, night) <= answered.at(hotel, night) <= lists.enlarged.at(hotel, night)
  }

  require is_for(bookings, stays) and is_in_turn(bookings, answered)
  claim every hotel: HotelId, night: Night {
    is_held(lists.now.bookings, hotel, night)
      or (lists.enlarged.at(hotel, night) == blocks.at(hotel, night)
        and taken(bookings, hotel, night) == taken(lists.now.bookings, hotel, night))
  }

  now = lists.now.bookings
  the_search_keeps_to_held_nights(stays, now, sold_out, blocks, lists.rounds, lists.enlarged)
  clear_nights_keep_their_groups(
    stays,
    now,
    blocks,
    bookings,
    answered,
    sold_out,
    is_last_resort: false,
    count: stays.size,
  )
}

// Whether two sets of blocks have the same rooms on the held nights.
pub spec fn agree_if_held(a: RoomCounts, b: RoomCounts, now: [Booking]) -> Bool {
  every hotel: HotelId, night: Night {
    if is_held(now, hotel, night) { a.at(hotel, night) == b.at(hotel, night) }
  }
}

// Whether each group has a hotel by the usual rules, or is where a round of the search puts it.
pub spec fn places_all(
  bookings: [Booking],
  stays: [Stay],
  blocks: RoomCounts,
  sold_out: SoldOut,
  is_last_resort: Bool,
) -> Bool {
  is_for(bookings, stays) and every turn, booking in bookings {
    (booking.rank is not none and is_best_left(booking, bookings[..turn], blocks))
      or lacks_fewest(booking, bookings[..turn], blocks, sold_out, is_last_resort)
  }
}

// The held stays only compete with each other too, so the other nights' rooms don't matter to them.
pub proof fn held_nights_get_the_same_groups(
  stays: [Stay],
  now: [Booking],
  a: [Booking],
  a_blocks: RoomCounts,
  b: [Booking],
  b_blocks: RoomCounts,
  sold_out: SoldOut,
  is_last_resort: Bool,
  count: Int,
) {
  require is_ranked_by_town(stays) and is_for(now, stays) and 0 <= count <= stays.size
  require places_all(a, stays, a_blocks, sold_out, is_last_resort)
  require places_all(b, stays, b_blocks, sold_out, is_last_resort)
  require agree_if_held(a_blocks, b_blocks, now)
  claim every hotel: HotelId, night: Night {
    if is_held(now, hotel, night) {
      taken(a[..count], hotel, night) == taken(b[..count], hotel, night)
    }
  }

  if count > 0 {
    last = count - 1
    held_nights_get_the_same_groups(
      stays, now, a, a_blocks, b, b_blocks, sold_out, is_last_resort, last,
    )
    stays_are_held_whole(stays, now, last)
    if is_all_held(stays[last], now) and stays[last].rooms > 0 {
      same_space_same_choice(
        a[last],
        a[..last],
        a_blocks,
        b[last],
        b[..last],
        b_blocks,
        sold_out,
        is_last_resort,
      )
    }
  }
}

proof fn same_space_same_choice(
  a: Booking,
  before_a: [Booking],
  a_blocks: RoomCounts,
  b: Booking,
  before_b: [Booking],
  b_blocks: RoomCounts,
  sold_out: SoldOut,
  is_last_resort: Bool,
) {
  require a.stay == b.stay and a.stay.rooms > 0
  require (a.rank is not none and is_best_left(a, before_a, a_blocks))
    or lacks_fewest(a, before_a, a_blocks, sold_out, is_last_resort)
  require (b.rank is not none and is_best_left(b, before_b, b_blocks))
    or lacks_fewest(b, before_b, b_blocks, sold_out, is_last_resort)
  require every hotel in a.stay.ranking, night in a.stay.check_in..a.stay.check_out {
    a_blocks.at(hotel, night) == b_blocks.at(hotel, night)
      and taken(before_a, hotel, night) == taken(before_b, hotel, night)
  }

  claim a.rank == b.rank

  if not lacks_fewest(a, before_a, a_blocks, sold_out, is_last_resort) {
    same_space_same_hotel(a, before_a, a_blocks, b, before_b, b_blocks, sold_out, is_last_resort)
  } else if not lacks_fewest(b, before_b, b_blocks, sold_out, is_last_resort) {
    same_space_same_hotel(b, before_b, b_blocks, a, before_a, a_blocks, sold_out, is_last_resort)
  } else {
    prove every hotel in a.stay.ranking {
      lacking(a.stay, hotel, before_a, a_blocks) == lacking(a.stay, hotel, before_b, b_blocks)
        and is_sold_out(a.stay, hotel, before_a, a_blocks, sold_out)
          == is_sold_out(a.stay, hotel, before_b, b_blocks, sold_out)
    }
  }
}

// Two searches that begin with the same rooms on the held nights end with the same. The first has
// no more rounds than the second, and if it has fewer, it ends with everyone `housed`.
pub proof fn searches_agree_on_held_nights(
  stays: [Stay],
  now: [Booking],
  sold_out: SoldOut,
  housed: [Booking],
  a_rounds: [Round],
  a_start: RoomCounts,
  a_end: RoomCounts,
  b_rounds: [Round],
  b_start: RoomCounts,
  b_end: RoomCounts,
) {
  require is_ranked_by_town(stays) and is_for(now, stays) and agree_if_held(a_start, b_start, now)
  require is_search(a_rounds, stays, sold_out, a_start, a_end)
    and is_search(b_rounds, stays, sold_out, b_start, b_end)
  require is_housing(now, a_start) and is_housing(now, b_start)
  require a_rounds.size <= b_rounds.size
  require if a_rounds.size < b_rounds.size {
    is_for(housed, stays)
      and is_housing(housed, a_end)
      and every booking in housed { booking.rank is not none }
  }

  claim agree_if_held(a_end, b_end, now)
  decreases b_rounds.size

  if b_rounds.last() is some(b) {
    b_earlier = b_rounds[..b_rounds.size - 1]
    if a_rounds.size < b_rounds.size {
      searches_agree_on_held_nights(
        stays, now, sold_out, housed, a_rounds, a_start, a_end, b_earlier, b_start, b.before,
      )
      held_nights_get_the_same_groups(
        stays,
        now,
        housed,
        a_end,
        b.bookings,
        b.before,
        sold_out,
        b.is_last_resort(),
        stays.size,
      )
    } else {
      a = a_rounds[a_rounds.size - 1]
      a_earlier = a_rounds[..a_rounds.size - 1]
      searches_agree_on_held_nights(
        stays, now, sold_out, housed, a_earlier, a_start, a.before, b_earlier, b_start, b.before,
      )

      // A first try only asks on held nights, so both rounds are the last resort or neither is.
      held_nights_get_the_same_groups(
        stays,
        now,
        a.first_try,
        a.before,
        b.first_try,
        b.before,
        sold_out,
        is_last_resort: false,
        count: stays.size,
      )
      the_search_keeps_to_held_nights(stays, now, sold_out, a_start, a_earlier, a.before)
      clear_nights_keep_their_groups(
        stays,
        now,
        a_start,
        a.first_try,
        a.before,
        sold_out,
        is_last_resort: false,
        count: stays.size,
      )
      the_search_keeps_to_held_nights(stays, now, sold_out, b_start, b_earlier, b.before)
      clear_nights_keep_their_groups(
        stays,
        now,
        b_start,
        b.first_try,
        b.before,
        sold_out,
        is_last_resort: false,
        count: stays.size,
      )
      prove a.is_last_resort() == b.is_last_resort()

      held_nights_get_the_same_groups(
        stays,
        now,
        a.bookings,
        a.before,
        b.bookings,
        b.before,
        sold_out,
        b.is_last_resort(),
        stays.size,
      )
    }
  }
}

// Once listed rooms have gone back, the whole request would still put the groups in the same rooms.
pub proof fn giving_back_leaves_the_search_alone(
  stays: [Stay],
  blocks: RoomCounts,
  terms: Terms?,
  sold_out: SoldOut,
  lists: Outlook,
  amended: RoomCounts,
  again: Outlook,
) {
  require is_ranked_by_town(stays) and every stay in stays { not stay.ranking.is_empty() }
  require identical(lists, Outlook.new(stays, blocks, terms, sold_out))
  require identical(again, Outlook.new(stays, amended, terms, sold_out))
  require every hotel: HotelId, night: Night {
    0 <= blocks.at(hotel, night) - amended.at(hotel, night) <= lists.give_back.at(hotel, night)
  }

  require again.now.bookings == lists.now.bookings
  claim every hotel: HotelId, night: Night {
    taken(again.granted.bookings, hotel, night) == taken(lists.granted.bookings, hotel, night)
  }

  now = lists.now.bookings
  a = lists.granted.bookings
  b = again.granted.bookings

  // On the nights that aren't held, both have the groups where they are now.
  an_answer_only_changes_held_nights(stays, blocks, terms, sold_out, lists, lists.enlarged, a)
  an_answer_only_changes_held_nights(stays, amended, terms, sold_out, again, again.enlarged, b)

  // On the held nights, nothing has gone back.
  if lists.rounds.size <= again.rounds.size {
    searches_agree_on_held_nights(
      stays, now, sold_out, a, lists.rounds, blocks, lists.enlarged, again.rounds, amended,
      again.enlarged,
    )
  } else {
    searches_agree_on_held_nights(
      stays, now, sold_out, b, again.rounds, amended, again.enlarged, lists.rounds, blocks,
      lists.enlarged,
    )
  }

  held_nights_get_the_same_groups(
    stays,
    now,
    a,
    lists.enlarged,
    b,
    again.enlarged,
    sold_out,
    is_last_resort: false,
    count: stays.size,
  )
}
