import ./fixtures { blocks_of, stay_of }

fn hotels_for(stays: [Stay], rows: [List<Size>]) -> List<HotelId?> {
  house(stays, blocks_of(rows)).bookings.map(booking => booking.hotel())
}

test "a group takes the highest ranked hotel with space, even if it fills it" {
  expect hotels_for([stay_of(0, 2, 10)], [[10, 10], [50, 50]]) == [0]
  expect hotels_for([Stay { ..stay_of(0, 2, 10), ranking: [1, 0] }], [[10, 10], [50, 50]]) == [1]
}

test "one night that's a room short sends the group elsewhere for the whole stop" {
  expect hotels_for([stay_of(0, 3, 10)], [[10, 9, 10], [10, 10, 10]]) == [1]
}

test "a group isn't split between hotels, by night or by room" {
  expect hotels_for([stay_of(0, 2, 10)], [[10, 0], [0, 10]]) == [none]
  expect hotels_for([stay_of(0, 1, 10)], [[5], [5]]) == [none]
}

test "the earlier group chooses first, even if that leaves the later one without a hotel" {
  expect hotels_for([stay_of(0, 2, 10), stay_of(1, 3, 10)], [[10, 10, 10], [10, 10, 0]])
    == [0, none]
}

test "a group that checks out frees its rooms for that night" {
  expect hotels_for([stay_of(0, 1, 10), stay_of(1, 2, 10)], [[10, 10], []]) == [0, 0]
}

test "a group without a hotel holds no rooms" {
  expect hotels_for([stay_of(0, 1, 11), stay_of(0, 1, 10)], [[10], []]) == [none, 0]
}
