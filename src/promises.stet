// What the planner can count on when the season or the blocks change. Each proof here is a promise,
// and most compare two runs of `house`. Their lemmas are in the modules that this one imports.
//
// A promise about a single call is a claim on that function instead. These are the claims for each
// rule in NOTES.md, and README.md says how far they go. Rules 7, 11 and 17 have none.
//
//    1  housing.stet: `house`
//    2  housing.stet: `house`, by `is_in_turn`
//    3  `later_stays_take_nothing`; season.stet: `Season`, `Season.new`, `Season.stays`
//    4  `giving_back_is_safe_with_any_answer`, `the_lines_are_safe_with_any_answer`,
//       `giving_back_moves_nobody`, `the_lines_keep_both_promises`
//    5  `granting_houses_everyone`, `the_lines_keep_both_promises`
//    6  tour.stet: `Tour.swap_stops`, `Tour.move_night`, `Tour.swap_hotels`
//    8  outlook.stet: `Outlook.new`
//    9  list_lines.stet: `lines_of`, `counts_of`; deadlines.stet: `deadlines_of`
//   10  report.stet: `Report.new`; trial.stet: `Trial`; choice.stet: `Choice.new`,
//       `Choice.free_rooms`, `Choice.verdict_on`
//   12  `every_room_is_counted_once`
//   13  `each_deadline_is_in_time`; deadlines.stet: `deadlines_of`
//   14  `acting_on_the_lists_keeps_the_cost`; outlook.stet: `Outlook.new`
//   15  `sold_out_nights_leave_the_blocks_alone`
//   16  report.stet: `Report.new`, for whether there's anything to warn of
import ./deadlines { Deadline, are_deadlines_of, rooms_in }
import ./held { is_in_town }
import ./housing {
  Stay, house, is_ranked_by_town, only_one_way, taken, unused_rooms_change_nothing,
}
import ./last_resort { is_sold_out_everywhere, the_search_adds_nothing_sold_out }
import ./list_lines { Line, add_up_to, lines_of, listed }
import ./outlook { Outlook }
import ./reach { an_answer_only_changes_held_nights, giving_back_leaves_the_search_alone }
import ./rooms { HotelId, Night, RoomCounts }
import ./season { Season, towns_share_no_hotel }
import ./sold_out { SoldOut }
import ./terms { Terms, same_rooms_same_worth }
import ./tour { Tour }

// Rule 3. A group's hotel doesn't depend on any stay that comes after it.
pub proof fn later_stays_take_nothing(stays: [Stay], count: Size, blocks: RoomCounts) {
  require count <= stays.size
  claim house(stays, blocks).bookings[..count] == house(stays[..count], blocks).bookings

  only_one_way(house(stays, blocks).bookings, house(stays[..count], blocks).bookings, blocks, count)
}

// Rule 4. The hotels grant any part of the request, which makes the blocks `answered`. Every group
// has the same hotel whether or not they also take back any of the listed rooms.
pub proof fn giving_back_is_safe_with_any_answer(
  stays: [Stay],
  blocks: RoomCounts,
  terms: Terms?,
  sold_out: SoldOut,
  lists: Outlook,
  answered: RoomCounts,
  amended: RoomCounts,
) {
  require is_ranked_by_town(stays) and every stay in stays { not stay.ranking.is_empty() }
  require identical(lists, Outlook.new(stays, blocks, terms, sold_out))
  require every stay in stays, hotel in stay.ranking, night: Night {
    granted = answered.at(hotel, night) - blocks.at(hotel, night)
    given_back = answered.at(hotel, night) - amended.at(hotel, night)
    0 <= granted <= lists.request.at(hotel, night)
      and 0 <= given_back <= lists.give_back.at(hotel, night)
  }

  claim house(stays, amended).bookings == house(stays, answered).bookings

  bookings = house(stays, answered).bookings
  an_answer_only_changes_held_nights(stays, blocks, terms, sold_out, lists, answered, bookings)
  unused_rooms_change_nothing(bookings, answered, amended)
  only_one_way(bookings, house(stays, amended).bookings, amended, stays.size)
}

// Rule 4. The same promise, of the lines. blocks.csv had the lines `entered`. With the lines
// `granted`, which have any part of the request, it's read as `answered`, and with `returned` too,
// as `amended`.
pub proof fn the_lines_are_safe_with_any_answer(
  tour: Tour,
  season: Season,
  lists: Outlook,
  entered: [Line],
  granted: [Line],
  returned: [Line],
  answered: RoomCounts,
  amended: RoomCounts,
) {
  require identical(
    lists,
    Outlook.new(season.stays(tour), season.blocks, season.terms, season.sold_out),
  )
  require add_up_to(entered, season.blocks, tour)
  require add_up_to(entered + granted, answered, tour)
  require add_up_to(entered + granted + returned, amended, tour)
  require every town in tour.towns, hotel in town.hotels, night: Night {
    asked = listed(lines_of(lists.request, tour), town.name, hotel.name, night)
    offered = listed(lines_of(lists.give_back, tour), town.name, hotel.name, night)
    0 <= listed(granted, town.name, hotel.name, night) <= asked
      and 0 <= -listed(returned, town.name, hotel.name, night) <= offered
  }

  claim house(season.stays(tour), amended).bookings == house(season.stays(tour), answered).bookings

  stays = season.stays(tour)
  prove every town in tour.towns, hotel in town.hotels, night: Night {
    added = answered.at(hotel.id, night) - season.blocks.at(hotel.id, night)
    given_back = answered.at(hotel.id, night) - amended.at(hotel.id, night)
    0 <= added <= lists.request.at(hotel.id, night)
      and 0 <= given_back <= lists.give_back.at(hotel.id, night)
  }

  towns_share_no_hotel(stays, tour)
  giving_back_is_safe_with_any_answer(
    stays, season.blocks, season.terms, season.sold_out, lists, answered, amended,
  )
}

// Rule 4. If the hotels turn every request down, every group stays where it is, whether they take
// back all of the listed rooms or only some.
pub proof fn giving_back_moves_nobody(
  stays: [Stay],
  blocks: RoomCounts,
  terms: Terms?,
  sold_out: SoldOut,
  lists: Outlook,
  amended: RoomCounts,
) {
  require every stay in stays { not stay.ranking.is_empty() }
  require identical(lists, Outlook.new(stays, blocks, terms, sold_out))
  require every stay in stays, hotel in stay.ranking, night: Night {
    given_back = blocks.at(hotel, night) - amended.at(hotel, night)
    0 <= given_back <= lists.give_back.at(hotel, night)
  }

  claim house(stays, amended).bookings == lists.now.bookings

  unused_rooms_change_nothing(lists.now.bookings, blocks, amended)
  only_one_way(lists.now.bookings, house(stays, amended).bookings, amended, stays.size)
}

// Rule 5. If the hotels grant the whole request, every group has a hotel, and it's the one that the
// planner was told. They may have taken back none of the listed rooms, some of them or all.
pub proof fn granting_houses_everyone(
  stays: [Stay],
  blocks: RoomCounts,
  terms: Terms?,
  sold_out: SoldOut,
  lists: Outlook,
  amended: RoomCounts,
) {
  require every stay in stays { not stay.ranking.is_empty() }
  require identical(lists, Outlook.new(stays, blocks, terms, sold_out))
  require every stay in stays, hotel in stay.ranking, night: Night {
    given_back = blocks.at(hotel, night) + lists.request.at(hotel, night) - amended.at(hotel, night)
    0 <= given_back <= lists.give_back.at(hotel, night)
  }

  claim house(stays, amended).bookings == lists.granted.bookings
  claim every booking in house(stays, amended).bookings { booking.rank is not none }

  unused_rooms_change_nothing(lists.granted.bookings, lists.enlarged, amended)
  only_one_way(lists.granted.bookings, house(stays, amended).bookings, amended, stays.size)
}

// Rules 4 and 5. The two promises above, of the lines that the hotels are sent. blocks.csv had the
// lines `entered`. Then the planner adds all of the request's lines or none, and the negative lines
// `returned`, and the file is read as `amended`.
pub proof fn the_lines_keep_both_promises(
  tour: Tour,
  season: Season,
  lists: Outlook,
  entered: [Line],
  is_granted: Bool,
  returned: [Line],
  amended: RoomCounts,
) {
  require identical(
    lists,
    Outlook.new(season.stays(tour), season.blocks, season.terms, season.sold_out),
  )
  require add_up_to(entered, season.blocks, tour)
  require add_up_to(
    entered + (if is_granted { lines_of(lists.request, tour) } else { [] }) + returned,
    amended,
    tour,
  )
  require every town in tour.towns, hotel in town.hotels, night: Night {
    offered = listed(lines_of(lists.give_back, tour), town.name, hotel.name, night)
    0 <= -listed(returned, town.name, hotel.name, night) <= offered
  }

  claim house(season.stays(tour), amended).bookings
    == if is_granted { lists.granted.bookings } else { lists.now.bookings }

  stays = season.stays(tour)
  prove every town in tour.towns, hotel in town.hotels, night: Night {
    granted = if is_granted { lists.request.at(hotel.id, night) } else { 0 }
    given_back = season.blocks.at(hotel.id, night) + granted - amended.at(hotel.id, night)
    0 <= given_back <= lists.give_back.at(hotel.id, night)
  }

  if is_granted {
    granting_houses_everyone(stays, season.blocks, season.terms, season.sold_out, lists, amended)
  } else {
    giving_back_moves_nobody(stays, season.blocks, season.terms, season.sold_out, lists, amended)
  }
}

// Rule 12. No room is counted twice, and none is overlooked.
pub proof fn every_room_is_counted_once(tour: Tour, season: Season, lists: Outlook) {
  require identical(
    lists,
    Outlook.new(season.stays(tour), season.blocks, season.terms, season.sold_out),
  )
  claim every hotel: HotelId, night: Night {
    season.blocks.at(hotel, night)
      == taken(lists.now.bookings, hotel, night)
        + lists.give_back.at(hotel, night)
        + lists.held.at(hotel, night)
        + lists.wasted.at(hotel, night)
  }

  stays = season.stays(tour)
  an_answer_only_changes_held_nights(
    stays, season.blocks, season.terms, season.sold_out, lists, lists.enlarged,
    lists.granted.bookings,
  )
}

// Rule 13. A line's deadline hasn't passed, and on that day the hotel still takes back each of its
// nights.
pub proof fn each_deadline_is_in_time(
  stays: [Stay],
  blocks: RoomCounts,
  terms: Terms,
  sold_out: SoldOut,
  lists: Outlook,
  lines: [Deadline],
  line: Deadline,
  night: Night,
) {
  require every stay in stays { not stay.ranking.is_empty() }
  require identical(lists, Outlook.new(stays, blocks, terms, sold_out))
  require are_deadlines_of(lines, lists, terms) and lines.has(line)
  require line.run.first <= night < line.run.first + line.run.nights
  claim terms.rate_on(line.run.hotel, night) is some(rate)
    and terms.today.day_number() <= line.date.day_number() <= night - rate.release_days

  prove rooms_in(lines, line.status, line.run.hotel, line.run.first) >= 1
}

// Rule 14. The planner enters the whole request or none of it, gives back any of the listed rooms,
// and reads the blocks as `amended` on the same day.
pub proof fn acting_on_the_lists_keeps_the_cost(
  tour: Tour,
  season: Season,
  lists: Outlook,
  is_granted: Bool,
  amended: RoomCounts,
  again: Outlook,
) {
  require identical(
    lists,
    Outlook.new(season.stays(tour), season.blocks, season.terms, season.sold_out),
  )
  require identical(again, Outlook.new(season.stays(tour), amended, season.terms, season.sold_out))
  require every hotel: HotelId, night: Night {
    granted = if is_granted { lists.request.at(hotel, night) } else { 0 }
    given_back = season.blocks.at(hotel, night) + granted - amended.at(hotel, night)
    0 <= given_back <= lists.give_back.at(hotel, night)
  }

  claim again.cost == lists.cost

  stays = season.stays(tour)
  if is_granted {
    granting_houses_everyone(stays, season.blocks, season.terms, season.sold_out, lists, amended)
  } else {
    towns_share_no_hotel(stays, tour)
    giving_back_moves_nobody(stays, season.blocks, season.terms, season.sold_out, lists, amended)
    giving_back_leaves_the_search_alone(
      stays, season.blocks, season.terms, season.sold_out, lists, amended, again,
    )
  }

  if season.terms is some(terms) {
    same_rooms_same_worth(terms, lists.granted.used, again.granted.used)
    same_rooms_same_worth(terms, lists.other_late, again.other_late)
  }
}

// Rule 15. Sold-out nights change nothing but the request, and with it the cost.
pub proof fn sold_out_nights_leave_the_blocks_alone(
  tour: Tour,
  season: Season,
  lists: Outlook,
  without: Outlook,
) {
  require identical(
    lists,
    Outlook.new(season.stays(tour), season.blocks, season.terms, season.sold_out),
  )
  require identical(
    without,
    Outlook.new(season.stays(tour), season.blocks, season.terms, SoldOut.new()),
  )
  claim lists.now.bookings == without.now.bookings
  claim every hotel: HotelId, night: Night {
    lists.give_back.at(hotel, night) == without.give_back.at(hotel, night)
      and lists.held.at(hotel, night) == without.held.at(hotel, night)
      and lists.wasted.at(hotel, night) == without.wasted.at(hotel, night)
  }

  stays = season.stays(tour)
  every_room_is_counted_once(tour, season, lists)
  an_answer_only_changes_held_nights(
    stays,
    season.blocks,
    season.terms,
    SoldOut.new(),
    without,
    without.enlarged,
    without.granted.bookings,
  )
}

// Nothing is requested on a sold-out night, unless a group is in that town on that night, and every
// hotel there has a sold-out night during its stay. Another request might still have needed none.
pub proof fn sold_out_nights_are_only_requested_in_sold_out_towns(
  stays: [Stay],
  blocks: RoomCounts,
  terms: Terms?,
  sold_out: SoldOut,
  lists: Outlook,
  hotel: HotelId,
  night: Night,
) {
  require every stay in stays { not stay.ranking.is_empty() }
  require identical(lists, Outlook.new(stays, blocks, terms, sold_out))
  require sold_out.has(hotel, night)
  claim lists.request.at(hotel, night) == 0 or any stay in stays {
    is_in_town(stay, hotel, night) and is_sold_out_everywhere(stay, sold_out)
  }

  if every stay in stays {
    not (is_in_town(stay, hotel, night) and is_sold_out_everywhere(stay, sold_out))
  } {
    the_search_adds_nothing_sold_out(
      stays, sold_out, blocks, lists.rounds, lists.enlarged, hotel, night,
    )
  }
}
