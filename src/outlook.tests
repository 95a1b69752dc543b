import ./fixtures { blocks_of, stay_of }
import ./rooms { date_of }
import ./terms { Rate, Term }

// The counts for hotels 0 and 1 on the first few nights.
fn rows_of(counts: RoomCounts, nights: Size) -> List<List<Size>> {
  [0, 1].map(hotel => List.filled_by(nights, night => counts.at(hotel, night)))
}

test "rooms that nobody uses are given back, and nothing is requested" {
  outlook = Outlook.new([stay_of(0, 1, 10)], blocks_of([[12, 12], [5, 0]]), none, SoldOut.new())
  expect outlook.request.room_nights() == 0
  expect rows_of(outlook.give_back, 2) == [[2, 12], [5, 0]]
}

test "a short group asks the hotel that lacks fewest rooms, and all of the town's are held" {
  outlook = Outlook.new([stay_of(0, 2, 10)], blocks_of([[10, 4], [8, 9]]), none, SoldOut.new())
  expect rows_of(outlook.request, 2) == [[0, 0], [2, 1]]
  expect rows_of(outlook.give_back, 2) == [[0, 0], [0, 0]]
  expect rows_of(outlook.held, 2) == [[10, 4], [8, 9]]
}

test "of two hotels that lack as many, the higher ranked one is asked" {
  outlook = Outlook.new([stay_of(0, 1, 10)], blocks_of([[7], [7]]), none, SoldOut.new())
  expect rows_of(outlook.request, 1) == [[3], [0]]
}

test "the hotel that lacks fewest is asked, however low it's ranked" {
  cheapest = each(0..5)
  rows = List.filled_by(5, hotel => List.filled(2, Size(if hotel == cheapest { 9 } else { 8 })))
  outlook = Outlook.new(
    [Stay { ..stay_of(0, 2, 10), ranking: [4, 3, 2, 1, 0] }],
    blocks_of(rows),
    none,
    SoldOut.new(),
  )
  expect outlook.granted.bookings[0].hotel() == cheapest and outlook.request.room_nights() == 2
}

test "a group that has a hotel isn't moved up at the cost of a request" {
  outlook = Outlook.new(
    [stay_of(0, 1, 10), stay_of(1, 2, 10)],
    blocks_of([[9, 9], [10, 0]]),
    none,
    SoldOut.new(),
  )
  expect outlook.granted.bookings.map(booking => booking.rank) == [1, 0]
  expect rows_of(outlook.request, 2) == [[0, 1], [0, 0]]
}

test "two short groups don't count on the same leftover rooms" {
  outlook =
    Outlook.new([stay_of(0, 1, 10), stay_of(0, 1, 10)], blocks_of([[8], [0]]), none, SoldOut.new())
  expect rows_of(outlook.request, 1) == [[12], [0]]
}

test "the request covers a later group that a short one would push out" {
  outlook =
    Outlook.new([stay_of(0, 1, 10), stay_of(0, 1, 8)], blocks_of([[8], [0]]), none, SoldOut.new())
  expect outlook.now.bookings.map(booking => booking.rank) == [none, 0]
  expect rows_of(outlook.request, 1) == [[10], [0]]
}

test "the request allows for an earlier group that moves into the new rooms" {
  // Two more rooms in hotel 0 on night 0 would do for the second group, but the first would take
  // them.
  outlook = Outlook.new(
    [stay_of(0, 1, 10), stay_of(0, 3, 10)],
    blocks_of([[8, 10, 10], [10]]),
    none,
    SoldOut.new(),
  )
  expect outlook.granted.bookings.map(booking => booking.rank) == [0, 0]
  expect rows_of(outlook.request, 3) == [[12, 0, 0], [0, 0, 0]]

  // The first group still needs hotel 1 until the request is granted.
  expect outlook.give_back.room_nights() == 0
}

// Hotels 0 and 1 have these release days on every night.
fn terms_on(today: Int, release_days: [Int; 2]) -> Terms {
  terms = List.filled_by(2, hotel => {
    Term { hotel, from: 0, rate: Rate { price: 1, release_days: release_days[hotel] } }
  })

  Terms.new(terms, date_of(today))
}

test "spare rooms can go back on their deadline, and are wasted the day after" {
  blocks = blocks_of([[12, 12, 12], [5, 5, 5]])
  outlook = Outlook.new([stay_of(0, 1, 10)], blocks, terms_on(-1, [2, 0]), SoldOut.new())
  expect rows_of(outlook.give_back, 3) == [[0, 12, 12], [5, 5, 5]]
  expect rows_of(outlook.wasted, 3) == [[2, 0, 0], [0, 0, 0]]
}

test "late rooms aren't held, and still house groups and shape the request" {
  outlook = Outlook.new(
    [stay_of(0, 2, 10)],
    blocks_of([[10, 4], [8, 9]]),
    terms_on(1, [0, 5]),
    SoldOut.new(),
  )
  expect rows_of(outlook.request, 2) == [[0, 0], [2, 1]]
  expect rows_of(outlook.held, 2) == [[0, 4], [0, 0]]
  expect rows_of(outlook.wasted, 2) == [[10, 0], [8, 9]]
}

test "the most release days make every night late, even before 1970" {
  var blocks = RoomCounts.new()
  blocks.add(0, -9, 9, 1)
  outlook = Outlook.new([], blocks, terms_on(-700_000, [Int.max_value(), 0]), SoldOut.new())
  expect outlook.wasted.room_nights() == 18
}

// The proof that the search ends would allow one more room in each round.
test "the search is as quick for groups of a billion rooms" {
  rooms = 1_000_000_000
  blocks = blocks_of([[rooms - 1, rooms, rooms], [rooms]])
  outlook = Outlook.new([stay_of(0, 1, rooms), stay_of(0, 3, rooms)], blocks, none, SoldOut.new())
  expect rows_of(outlook.request, 3) == [[rooms + 1, 0, 0], [0, 0, 0]]
}

// Each pair is a hotel and a night.
fn sold_out_on(nights: [(HotelId, Night)]) -> SoldOut {
  var sold_out = SoldOut.new()
  for (hotel, night) in nights { sold_out.add(hotel, night, night + 1) }
  sold_out
}

test "a hotel is passed over just if the group lacks rooms there on a sold-out night" {
  blocks = blocks_of([[10, 9], [5, 5]])
  night = each(0..3)
  outlook = Outlook.new([stay_of(0, 2, 10)], blocks, none, sold_out_on([(0, night)]))
  expect rows_of(outlook.request, 2) == if night == 1 { [[0, 0], [5, 5]] } else { [[0, 1], [0, 0]] }
}

test "of the other hotels, the higher ranked of two that lack fewest is asked" {
  stay = Stay { ..stay_of(0, 1, 10), ranking: [0, 1, 3, 2] }
  outlook = Outlook.new([stay], blocks_of([[9], [5], [7], [7]]), none, sold_out_on([(0, 0)]))
  expect outlook.granted.bookings[0].hotel() == 3
}

test "a group that the request pushes out of a sold-out hotel asks another" {
  stays = [stay_of(0, 2, 10), stay_of(0, 1, 8)]
  outlook = Outlook.new(stays, blocks_of([[10, 9], [0, 0]]), none, sold_out_on([(0, 0)]))
  expect outlook.now.bookings.map(booking => booking.rank) == [none, 0]
  expect rows_of(outlook.request, 2) == [[0, 1], [8, 0]]
}

test "if every hotel is sold out, the one that lacks fewest is asked all the same" {
  sold_out = sold_out_on([(0, 0), (1, 0), (1, 1)])
  stays = [stay_of(0, 1, 10), stay_of(1, 2, 10)]
  outlook = Outlook.new(stays, blocks_of([[7, 7], [8, 8]]), none, sold_out)

  // The second group still passes over hotel 1.
  expect rows_of(outlook.request, 2) == [[0, 3], [2, 0]]
}

test "a sold-out night isn't asked for if the other groups' requests free the rooms" {
  // Both hotels are sold out for the third group, until the first moves up into hotel 0.
  stays = [stay_of(0, 2, 4), stay_of(1, 3, 4), stay_of(1, 3, 4)]
  blocks = blocks_of([[4, 0, 4], [4, 4, 5]])
  outlook = Outlook.new(stays, blocks, none, sold_out_on([(0, 2), (1, 1)]))
  expect rows_of(outlook.request, 3) == [[0, 8, 0], [0, 0, 0]]
}

type Few = Size where it <= 4
data SmallStay { check_in: Few, extra_nights: Few, rooms: Few, is_reversed: Bool }

test "any stays can be housed, and rooms are requested only if one is short" (
  drawn: List<SmallStay>,
  first: List<Few>,
  second: List<Few>,
) {
  stays = drawn.map(small => Stay {
    check_in: small.check_in,
    check_out: small.check_in + 1 + small.extra_nights,
    rooms: small.rooms + 1,
    ranking: if small.is_reversed { [1, 0] } else { [0, 1] },
  })

  outlook = Outlook.new(
    stays,
    blocks_of([first.map(n => 2 * n), second.map(n => 3 * n)]),
    none,
    SoldOut.new(),
  )
  is_short = outlook.now.bookings.any(booking => booking.rank is none)
  expect (outlook.request.room_nights() > 0) == is_short
}
