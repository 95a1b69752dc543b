// Counts of rooms, by hotel and night.
import time { Date }

// A hotel's number, which stays the same however the hotels are ranked.
pub type HotelId = Size

// A night is known by the day number of its evening.
pub type Night = Int

pub fn date_of(night: Night) -> Date { Date.from_day_number(night) }

// The blocks, the rooms in use, and the lists to request and to give back are each one of these.
pub type RoomCounts { pub readonly counts: Map<(HotelId, Night), Size> = Map() }

pub fn RoomCounts.new() -> RoomCounts {
  claim every hotel: HotelId, night: Night { result.at(hotel, night) == 0 }

  RoomCounts {}
}

// A night that was never set has no rooms.
pub fn RoomCounts.at(self, hotel: HotelId, night: Night) -> Size {
  @counts.get((hotel, night)) else 0
}

pub spec fn RoomCounts.covers(self, other: RoomCounts) -> Bool {
  every hotel: HotelId, night: Night { @at(hotel, night) >= other.at(hotel, night) }
}

// Adds rooms on each night from `first` until, but not including, `end`.
pub fn RoomCounts.add(edit self, hotel: HotelId, first: Night, end: Night, rooms: Size) {
  claim every other: HotelId, night: Night {
    added = if other == hotel and first <= night < end { rooms } else { 0 }
    @at(other, night) == (old self).at(other, night) + added
  }

  for next in first..end {
    invariant every other: HotelId, night: Night {
      added = if other == hotel and first <= night < next { rooms } else { 0 }
      @at(other, night) == (old self).at(other, night) + added
    }

    @counts[(hotel, next)] = @at(hotel, next) + rooms
  }
}

// The rooms that this has beyond what `other` has, for each hotel and night.
pub fn RoomCounts.beyond(self, other: RoomCounts) -> RoomCounts {
  claim every hotel: HotelId, night: Night {
    result.at(hotel, night) == max(@at(hotel, night) - other.at(hotel, night), 0)
  }

  var counts = Map<(HotelId, Night), Size>()
  for (hotel, night), rooms in @counts {
    invariant every key: (HotelId, Night) {
      done = if _rest.has(key) { 0 } else { max(@at(key.0, key.1) - other.at(key.0, key.1), 0) }
      (counts.get(key) else 0) == done
    }

    extra = rooms - other.at(hotel, night)
    if extra > 0 { counts[(hotel, night)] = extra }
  }

  RoomCounts { counts }
}

pub fn RoomCounts.has_same_rooms(self, other: RoomCounts) -> Bool {
  @beyond(other).room_nights() == 0 and other.beyond(self).room_nights() == 0
}

// One room for one night is a room-night.
pub fn RoomCounts.room_nights(self) -> Int { @counts.values().sum() }

pub fn RoomCounts.room_nights_before(self, end: Night) -> Int {
  claim (result > 0) == any hotel: HotelId, night: Night { night < end and @at(hotel, night) > 0 }

  var total = 0
  for (_, night), rooms in @counts {
    invariant total >= 0
    invariant (total > 0)
      == any key: (HotelId, Night) { not _rest.has(key) and key.1 < end and @at(key.0, key.1) > 0 }

    if night < end { total += rooms }
  }

  total
}

// A run of nights: the same number of rooms on several nights in a row.
pub data NightRun { hotel: HotelId, first: Night, nights: Size, rooms: Size }

pub spec fn NightRun.rooms_on(self, hotel: HotelId, night: Night) -> Int {
  if @hotel == hotel and @first <= night < @first + @nights { @rooms } else { 0 }
}

// The nights that have any rooms, by hotel and then by date.
pub fn RoomCounts.runs(self) -> List<NightRun> {
  claim every hotel: HotelId, night: Night {
    result.sum(run => run.rooms_on(hotel, night)) == @at(hotel, night)
  }

  claim every run in result { run.nights >= 1 and run.rooms >= 1 }

  var runs = List<NightRun>()
  keys = @counts.keys().sorted()
  for done, (hotel, night) in keys {
    invariant every key: (HotelId, Night) {
      listed = if keys[..done].has(key) { @at(key.0, key.1) } else { 0 }
      runs.sum(run => run.rooms_on(key.0, key.1)) == listed
    }

    prove not keys[..done].has((hotel, night))
    rooms = @at(hotel, night)
    if rooms == 0 { continue }
    if runs.last() is some(last)
        and (last.hotel, last.first + last.nights, last.rooms) == (hotel, night, rooms) {
      runs[runs.size - 1].nights += 1
    } else {
      runs.push(NightRun { hotel, first: night, nights: 1, rooms })
    }
  }

  runs
}

test "rooms add up for one hotel and night, and leave the others alone" {
  var counts = RoomCounts.new()
  counts.add(1, 100, 102, 5)
  counts.add(1, 101, 103, 7)
  expect [99, 100, 101, 102, 103].map(night => counts.at(1, night)) == [0, 5, 12, 7, 0]
  expect counts.at(0, 101) == 0
}
