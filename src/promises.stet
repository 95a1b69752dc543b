// What the planner can count on when the season or the blocks change. Most promises compare two
// runs of `house`. There's no code here, only proofs.
import ./deadlines { Deadline, are_deadlines_of, rooms_in }
import ./held { is_in_town }
import ./housing { Booking, Stay, house, is_in_turn, is_ranked_by_town, only_one_way, taken }
import ./list_lines { Line, add_up_to, lines_of, listed }
import ./outlook { Outlook }
import ./reach {
  an_answer_only_changes_held_nights, held_nights_get_the_same_groups,
  searches_agree_on_held_nights,
}
import ./rooms { HotelId, Night, RoomCounts }
import ./search { Round, is_pass, is_search }
import ./season { Season, is_in_a_town }
import ./sold_out { SoldOut }
import ./terms { Terms, same_rooms_same_worth }
import ./tour { Tour }

// A group's hotel doesn't depend on any stay that comes after it.
pub proof fn later_stays_take_nothing(stays: [Stay], count: Size, blocks: RoomCounts) {
  require count <= stays.size
  claim house(stays, blocks).bookings[..count] == house(stays[..count], blocks).bookings

  only_one_way(house(stays, blocks).bookings, house(stays[..count], blocks).bookings, blocks, count)
}

// If the hotels refuse every request, every group stays where it is, whether they take back all of
// the listed rooms or only some.
pub proof fn giving_back_moves_nobody(
  stays: [Stay],
  blocks: RoomCounts,
  terms: Terms?,
  sold_out: SoldOut,
  lists: Outlook,
  amended: RoomCounts,
) {
  require every stay in stays { not stay.ranking.is_empty() }
  require identical(lists, Outlook.new(stays, blocks, terms, sold_out))
  require every stay in stays, hotel in stay.ranking, night: Night {
    given_back = blocks.at(hotel, night) - amended.at(hotel, night)
    0 <= given_back <= lists.give_back.at(hotel, night)
  }

  claim house(stays, amended).bookings == lists.now.bookings

  unused_rooms_change_nothing(lists.now.bookings, blocks, amended)
  only_one_way(lists.now.bookings, house(stays, amended).bookings, amended, stays.size)
}

// If the hotels grant the whole request, every group has a hotel, and it's the one that the planner
// was told. They may have taken back none of the listed rooms, some of them or all.
pub proof fn granting_houses_everyone(
  stays: [Stay],
  blocks: RoomCounts,
  terms: Terms?,
  sold_out: SoldOut,
  lists: Outlook,
  amended: RoomCounts,
) {
  require every stay in stays { not stay.ranking.is_empty() }
  require identical(lists, Outlook.new(stays, blocks, terms, sold_out))
  require every stay in stays, hotel in stay.ranking, night: Night {
    given_back = blocks.at(hotel, night) + lists.request.at(hotel, night) - amended.at(hotel, night)
    0 <= given_back <= lists.give_back.at(hotel, night)
  }

  claim house(stays, amended).bookings == lists.granted.bookings
  claim every booking in house(stays, amended).bookings { booking.rank is not none }

  unused_rooms_change_nothing(lists.granted.bookings, lists.enlarged, amended)
  only_one_way(lists.granted.bookings, house(stays, amended).bookings, amended, stays.size)
}

// The same two promises, of the lines that the hotels are sent. blocks.csv had the lines `entered`.
// Then the planner adds all of the request's lines or none, and the negative lines `returned`, and
// the file is read as `amended`.
pub proof fn the_lines_keep_both_promises(
  tour: Tour,
  season: Season,
  lists: Outlook,
  entered: [Line],
  is_granted: Bool,
  returned: [Line],
  amended: RoomCounts,
) {
  require identical(
    lists,
    Outlook.new(season.stays(tour), season.blocks, season.terms, season.sold_out),
  )
  require add_up_to(entered, season.blocks, tour)
  require add_up_to(
    entered + (if is_granted { lines_of(lists.request, tour) } else { [] }) + returned,
    amended,
    tour,
  )
  require every town in tour.towns, hotel in town.hotels, night: Night {
    offered = listed(lines_of(lists.give_back, tour), town.name, hotel.name, night)
    0 <= -listed(returned, town.name, hotel.name, night) <= offered
  }

  claim house(season.stays(tour), amended).bookings
    == if is_granted { lists.granted.bookings } else { lists.now.bookings }

  stays = season.stays(tour)
  prove every town in tour.towns, hotel in town.hotels, night: Night {
    granted = if is_granted { lists.request.at(hotel.id, night) } else { 0 }
    given_back = season.blocks.at(hotel.id, night) + granted - amended.at(hotel.id, night)
    0 <= given_back <= lists.give_back.at(hotel.id, night)
  }

  if is_granted {
    granting_houses_everyone(stays, season.blocks, season.terms, season.sold_out, lists, amended)
  } else {
    giving_back_moves_nobody(stays, season.blocks, season.terms, season.sold_out, lists, amended)
  }
}

// The hotels grant any part of the request, which makes the blocks `answered`. Every group has the
// same hotel whether or not they also take back any of the listed rooms.
pub proof fn giving_back_is_safe_with_any_answer(
  stays: [Stay],
  blocks: RoomCounts,
  terms: Terms?,
  sold_out: SoldOut,
  lists: Outlook,
  answered: RoomCounts,
  amended: RoomCounts,
) {
  require is_ranked_by_town(stays) and every stay in stays { not stay.ranking.is_empty() }
  require identical(lists, Outlook.new(stays, blocks, terms, sold_out))
  require every stay in stays, hotel in stay.ranking, night: Night {
    granted = answered.at(hotel, night) - blocks.at(hotel, night)
    given_back = answered.at(hotel, night) - amended.at(hotel, night)
    0 <= granted <= lists.request.at(hotel, night)
      and 0 <= given_back <= lists.give_back.at(hotel, night)
  }

  claim house(stays, amended).bookings == house(stays, answered).bookings

  bookings = house(stays, answered).bookings
  an_answer_only_changes_held_nights(stays, blocks, terms, sold_out, lists, answered, bookings)
  unused_rooms_change_nothing(bookings, answered, amended)
  only_one_way(bookings, house(stays, amended).bookings, amended, stays.size)
}

// The same promise, of the lines. blocks.csv had the lines `entered`. With the lines `granted`,
// which have any part of the request, it's read as `answered`, and with `returned` too, as
// `amended`.
pub proof fn the_lines_are_safe_with_any_answer(
  tour: Tour,
  season: Season,
  lists: Outlook,
  entered: [Line],
  granted: [Line],
  returned: [Line],
  answered: RoomCounts,
  amended: RoomCounts,
) {
  require identical(
    lists,
    Outlook.new(season.stays(tour), season.blocks, season.terms, season.sold_out),
  )
  require add_up_to(entered, season.blocks, tour)
  require add_up_to(entered + granted, answered, tour)
  require add_up_to(entered + granted + returned, amended, tour)
  require every town in tour.towns, hotel in town.hotels, night: Night {
    asked = listed(lines_of(lists.request, tour), town.name, hotel.name, night)
    offered = listed(lines_of(lists.give_back, tour), town.name, hotel.name, night)
    0 <= listed(granted, town.name, hotel.name, night) <= asked
      and 0 <= -listed(returned, town.name, hotel.name, night) <= offered
  }

  claim house(season.stays(tour), amended).bookings == house(season.stays(tour), answered).bookings

  stays = season.stays(tour)
  prove every town in tour.towns, hotel in town.hotels, night: Night {
    added = answered.at(hotel.id, night) - season.blocks.at(hotel.id, night)
    given_back = answered.at(hotel.id, night) - amended.at(hotel.id, night)
    0 <= added <= lists.request.at(hotel.id, night)
      and 0 <= given_back <= lists.give_back.at(hotel.id, night)
  }

  towns_share_no_hotel(stays, tour)
  giving_back_is_safe_with_any_answer(
    stays, season.blocks, season.terms, season.sold_out, lists, answered, amended,
  )
}

// No room is counted twice, and none is overlooked.
pub proof fn every_room_is_counted_once(tour: Tour, season: Season, lists: Outlook) {
  require identical(
    lists,
    Outlook.new(season.stays(tour), season.blocks, season.terms, season.sold_out),
  )
  claim every hotel: HotelId, night: Night {
    season.blocks.at(hotel, night)
      == taken(lists.now.bookings, hotel, night)
        + lists.give_back.at(hotel, night)
        + lists.held.at(hotel, night)
        + lists.wasted.at(hotel, night)
  }

  stays = season.stays(tour)
  an_answer_only_changes_held_nights(
    stays, season.blocks, season.terms, season.sold_out, lists, lists.enlarged,
    lists.granted.bookings,
  )
}

// Sold-out nights change nothing but the request, and with it the cost.
pub proof fn sold_out_nights_leave_the_blocks_alone(
  tour: Tour,
  season: Season,
  lists: Outlook,
  without: Outlook,
) {
  require identical(
    lists,
    Outlook.new(season.stays(tour), season.blocks, season.terms, season.sold_out),
  )
  require identical(
    without,
    Outlook.new(season.stays(tour), season.blocks, season.terms, SoldOut.new()),
  )
  claim lists.now.bookings == without.now.bookings
  claim every hotel: HotelId, night: Night {
    lists.give_back.at(hotel, night) == without.give_back.at(hotel, night)
      and lists.held.at(hotel, night) == without.held.at(hotel, night)
      and lists.wasted.at(hotel, night) == without.wasted.at(hotel, night)
  }

  stays = season.stays(tour)
  every_room_is_counted_once(tour, season, lists)
  an_answer_only_changes_held_nights(
    stays,
    season.blocks,
    season.terms,
    SoldOut.new(),
    without,
    without.enlarged,
    without.granted.bookings,
  )
}

// Whether every hotel in a stay's town is sold out on at least one of its nights.
spec fn is_refused_everywhere(stay: Stay, sold_out: SoldOut) -> Bool {
  every hotel in stay.ranking {
    any night in stay.check_in..stay.check_out { sold_out.has(hotel, night) }
  }
}

// A hotel that has said no isn't asked again, unless a group that's in its town on that night has
// had a no from all of the others too.
pub proof fn no_hotel_is_asked_again_needlessly(
  stays: [Stay],
  blocks: RoomCounts,
  terms: Terms?,
  sold_out: SoldOut,
  lists: Outlook,
  hotel: HotelId,
  night: Night,
) {
  require every stay in stays { not stay.ranking.is_empty() }
  require identical(lists, Outlook.new(stays, blocks, terms, sold_out))
  require sold_out.has(hotel, night)
  claim lists.request.at(hotel, night) == 0 or any stay in stays {
    is_in_town(stay, hotel, night) and is_refused_everywhere(stay, sold_out)
  }

  if every stay in stays {
    not (is_in_town(stay, hotel, night) and is_refused_everywhere(stay, sold_out))
  } {
    the_search_adds_nothing_sold_out(
      stays, sold_out, blocks, lists.rounds, lists.enlarged, hotel, night,
    )
  }
}

proof fn the_search_adds_nothing_sold_out(
  stays: [Stay],
  sold_out: SoldOut,
  blocks: RoomCounts,
  rounds: [Round],
  enlarged: RoomCounts,
  hotel: HotelId,
  night: Night,
) {
  require is_search(rounds, stays, sold_out, blocks, enlarged) and sold_out.has(hotel, night)
  require every stay in stays {
    not (is_in_town(stay, hotel, night) and is_refused_everywhere(stay, sold_out))
  }

  claim enlarged.at(hotel, night) == blocks.at(hotel, night)

  if rounds.last() is some(last) {
    the_search_adds_nothing_sold_out(
      stays,
      sold_out,
      blocks,
      rounds[..rounds.size - 1],
      last.before,
      hotel,
      night,
    )
    a_pass_takes_nothing_sold_out(
      stays,
      sold_out,
      last.before,
      last.bookings,
      last.is_last_resort(),
      hotel,
      night,
      stays.size,
    )
  }
}

proof fn a_pass_takes_nothing_sold_out(
  stays: [Stay],
  sold_out: SoldOut,
  blocks: RoomCounts,
  asked: [Booking],
  is_last_resort: Bool,
  hotel: HotelId,
  night: Night,
  count: Int,
) {
  require is_pass(asked, stays, blocks, sold_out, is_last_resort) and 0 <= count <= stays.size
  require sold_out.has(hotel, night)
  require every stay in stays {
    not (is_in_town(stay, hotel, night) and is_refused_everywhere(stay, sold_out))
  }

  claim taken(asked[..count], hotel, night) <= blocks.at(hotel, night)

  if count > 0 {
    a_pass_takes_nothing_sold_out(
      stays,
      sold_out,
      blocks,
      asked,
      is_last_resort,
      hotel,
      night,
      count - 1,
    )
  }
}

// A line's deadline hasn't passed, and on that day the hotel still takes back each of its nights.
pub proof fn each_deadline_is_in_time(
  stays: [Stay],
  blocks: RoomCounts,
  terms: Terms,
  sold_out: SoldOut,
  lists: Outlook,
  lines: [Deadline],
  line: Deadline,
  night: Night,
) {
  require every stay in stays { not stay.ranking.is_empty() }
  require identical(lists, Outlook.new(stays, blocks, terms, sold_out))
  require are_deadlines_of(lines, lists, terms) and lines.has(line)
  require line.run.first <= night < line.run.first + line.run.nights
  claim terms.rate_on(line.run.hotel, night) is some(rate)
    and terms.today.day_number() <= line.date.day_number() <= night - rate.release_days

  prove rooms_in(lines, line.status, line.run.hotel, line.run.first) >= 1
}

// The planner enters the whole request or none of it, gives back any of the listed rooms, and reads
// the blocks as `amended` on the same day.
pub proof fn acting_on_the_lists_keeps_the_cost(
  tour: Tour,
  season: Season,
  lists: Outlook,
  is_granted: Bool,
  amended: RoomCounts,
  again: Outlook,
) {
  require identical(
    lists,
    Outlook.new(season.stays(tour), season.blocks, season.terms, season.sold_out),
  )
  require identical(again, Outlook.new(season.stays(tour), amended, season.terms, season.sold_out))
  require every hotel: HotelId, night: Night {
    granted = if is_granted { lists.request.at(hotel, night) } else { 0 }
    given_back = season.blocks.at(hotel, night) + granted - amended.at(hotel, night)
    0 <= given_back <= lists.give_back.at(hotel, night)
  }

  claim again.cost == lists.cost

  stays = season.stays(tour)
  if is_granted {
    granting_houses_everyone(stays, season.blocks, season.terms, season.sold_out, lists, amended)
  } else {
    towns_share_no_hotel(stays, tour)
    giving_back_leaves_the_search_alone(
      stays, season.blocks, season.terms, season.sold_out, lists, amended, again,
    )
  }

  if season.terms is some(terms) {
    same_rooms_same_worth(terms, lists.granted.used, again.granted.used)
    same_rooms_same_worth(terms, lists.other_late, again.other_late)
  }
}

// Once listed rooms have gone back, the whole request would still put the groups in the same rooms.
proof fn giving_back_leaves_the_search_alone(
  stays: [Stay],
  blocks: RoomCounts,
  terms: Terms?,
  sold_out: SoldOut,
  lists: Outlook,
  amended: RoomCounts,
  again: Outlook,
) {
  require is_ranked_by_town(stays) and every stay in stays { not stay.ranking.is_empty() }
  require identical(lists, Outlook.new(stays, blocks, terms, sold_out))
  require identical(again, Outlook.new(stays, amended, terms, sold_out))
  require every hotel: HotelId, night: Night {
    0 <= blocks.at(hotel, night) - amended.at(hotel, night) <= lists.give_back.at(hotel, night)
  }

  claim every hotel: HotelId, night: Night {
    taken(again.granted.bookings, hotel, night) == taken(lists.granted.bookings, hotel, night)
  }

  giving_back_moves_nobody(stays, blocks, terms, sold_out, lists, amended)
  now = lists.now.bookings
  a = lists.granted.bookings
  b = again.granted.bookings

  // On the nights that aren't held, both have the groups where they are now.
  an_answer_only_changes_held_nights(stays, blocks, terms, sold_out, lists, lists.enlarged, a)
  an_answer_only_changes_held_nights(stays, amended, terms, sold_out, again, again.enlarged, b)

  // On the held nights, nothing has gone back.
  if lists.rounds.size <= again.rounds.size {
    searches_agree_on_held_nights(
      stays, now, sold_out, a, lists.rounds, blocks, lists.enlarged, again.rounds, amended,
      again.enlarged,
    )
  } else {
    searches_agree_on_held_nights(
      stays, now, sold_out, b, again.rounds, amended, again.enlarged, lists.rounds, blocks,
      lists.enlarged,
    )
  }

  held_nights_get_the_same_groups(
    stays,
    now,
    a,
    lists.enlarged,
    b,
    again.enlarged,
    sold_out,
    is_last_resort: false,
    count: stays.size,
  )
}

proof fn towns_share_no_hotel(stays: [Stay], tour: Tour) {
  require every stay in stays { is_in_a_town(stay, tour) }
  claim is_ranked_by_town(stays)
}

// Without rooms that nobody took, each chosen hotel still fits and the others still don't.
proof fn unused_rooms_change_nothing(bookings: [Booking], blocks: RoomCounts, fewer: RoomCounts) {
  require is_in_turn(bookings, blocks)
  require every booking in bookings, hotel in booking.stay.ranking, night: Night {
    taken(bookings, hotel, night) <= fewer.at(hotel, night) <= blocks.at(hotel, night)
  }

  claim is_in_turn(bookings, fewer)
}
