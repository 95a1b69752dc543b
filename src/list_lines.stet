// Rooms as a hotel knows them: in lines, by name and date.
import csv
import time { Date }
import ./mistake { Mistake, mistake_on }
import ./rooms { HotelId, Night, NightRun, RoomCounts, date_of }
import ./tour { Hotel, Name, Nights, Tour, Town, key_of, names_mean_one_hotel }

// A line of the blocks, or of a list. They have the same columns, so that a hotel's answer can be
// copied from a list into the blocks.
pub data Line { town: Text, hotel: Text, first_night: Date, nights: Nights, rooms: Int }
Line is csv.Csv

pub spec fn Line.is_for(self, town: Name, hotel: Name) -> Bool {
  key_of(@town) == key_of(town) and key_of(@hotel) == key_of(hotel)
}

pub spec fn Line.rooms_on(self, night: Night) -> Int {
  first = @first_night.day_number()
  if first <= night < first + @nights { @rooms } else { 0 }
}

// The rooms that a hotel finds for a night, if it adds up the lines that have its name.
pub spec fn listed(lines: [Line], town: Name, hotel: Name, night: Night) -> Int {
  lines.sum(line => if line.is_for(town, hotel) { line.rooms_on(night) } else { 0 })
}

// Whether the lines have just these rooms, for each of the tour's hotels.
pub spec fn add_up_to(lines: [Line], counts: RoomCounts, tour: Tour) -> Bool {
  every town in tour.towns, hotel in town.hotels, night: Night {
    listed(lines, town.name, hotel.name, night) == counts.at(hotel.id, night)
  }
}

// Each hotel's lines are together and in order of date, ready to be sent to it.
pub fn lines_of(counts: RoomCounts, tour: Tour) -> List<Line> {
  claim add_up_to(result, counts, tour)

  // No line makes up for another's mistake, and none goes to a hotel that isn't the tour's.
  claim every line in result {
    line.rooms >= 1 and any town in tour.towns, hotel in town.hotels {
      line.town == town.name and line.hotel == hotel.name
    }
  }

  by_hotel = counts.runs().group_by(run => run.hotel)
  var lines = List<Line>()
  for at, town in tour.towns {
    invariant is_listed_until(lines, counts, tour, at, 0)

    for rank, hotel in town.hotels {
      invariant is_listed_until(lines, counts, tour, at, rank)

      added = if by_hotel.get(hotel.id) is some(runs) { lines_for(town, hotel, runs) } else { [] }

      proof one_more_hotel(lines, added, counts, tour, at, rank)
      lines.append(added)
    }
  }

  lines
}

fn lines_for(town: Town, hotel: Hotel, runs: [NightRun]) -> List<Line> {
  proved require every run in runs { run.hotel == hotel.id and run.rooms >= 1 }
  claim every line in result {
    line.town == town.name and line.hotel == hotel.name and line.rooms >= 1
  }

  claim every night: Night {
    result.sum(line => line.rooms_on(night)) == runs.sum(run => run.rooms_on(hotel.id, night))
  }

  var lines = List<Line>()
  for run in runs {
    lines.push(Line {
      town: town.name,
      hotel: hotel.name,
      first_night: date_of(run.first),
      nights: run.nights,
      rooms: run.rooms,
    })
  }

  lines
}

// `at` is the position of the line that's at fault, if one line is.
data BadLines { at: Size?, message: Text }

// Lines for the same hotel and night add up, and a negative one stands for rooms that went back.
fn counts_of(lines: [Line], tour: Tour) -> RoomCounts {
  claim if succeeds { add_up_to(lines, result, tour) }

  var added = RoomCounts.new(), removed = RoomCounts.new()
  for at, line in lines {
    invariant every town in tour.towns, hotel in town.hotels, night: Night {
      listed(lines[..at], town.name, hotel.name, night)
        == added.at(hotel.id, night) - removed.at(hotel.id, night)
    }

    id = find_hotel(tour, line.town, line.hotel)
      else fail BadLines { at, message: "the tour has no hotel {line.hotel} in {line.town}" }
    end = line.first_night.plus_days(line.nights)
      else fail BadLines { at, message: "the block would end after the year 9999" }
    count = Int(i32.of(line.rooms) else fail BadLines { at, message: "that's too many rooms" })
    edit counts = if count < 0 { removed } else { added }
    counts.add(id, line.first_night.day_number(), end.day_number(), count.abs())
  }

  overdrawn = lines_of(removed.beyond(added), tour)
  if overdrawn.first() is some(line) {
    fail BadLines {
      at: none,
      message: "{line.hotel} in {line.town} has fewer than no rooms on {line.first_night}",
    }
  }

  added.beyond(removed)
}

// As `counts_of`, for the records of a file, which come with their line numbers.
pub fn counts_in(records: [(Size, Line)], tour: Tour) -> RoomCounts {
  counts_of(records.map(((_, line)) => line), tour) catch e {
    fail if e.at is some(at) {
      mistake_on(records[at].0, e.message)
    } else {
      Mistake { message: e.message }
    }
  }
}

fn find_hotel(tour: Tour, town_name: Str, hotel_name: Str) -> HotelId? {
  claim every town in tour.towns, hotel in town.hotels {
    (result == hotel.id)
      == (key_of(town_name) == key_of(town.name) and key_of(hotel_name) == key_of(hotel.name))
  }

  town = try tour.towns.first_where(named => key_of(named.name) == key_of(town_name))
  town.hotels.first_where(hotel => key_of(hotel.name) == key_of(hotel_name))?.id
}

// The hotel that's named on this line of a file.
pub fn hotel_on(line: Size, town: Str, hotel: Str, tour: Tour) -> HotelId {
  find_hotel(tour, town, hotel)
    else fail mistake_on(line, "the tour has no hotel {hotel} in {town}")
}

// Whether the lines have the rooms of the hotels before this rank in this town, and no others.
spec fn is_listed_until(lines: [Line], counts: RoomCounts, tour: Tour, at: Int, rank: Int) -> Bool {
  every a, town in tour.towns, i, hotel in town.hotels, night: Night {
    is_done = a < at or (a == at and i < rank)
    listed(lines, town.name, hotel.name, night)
      == if is_done { counts.at(hotel.id, night) } else { 0 }
  }
}

proof fn one_more_hotel(
  lines: [Line],
  added: [Line],
  counts: RoomCounts,
  tour: Tour,
  at: Size,
  rank: Size,
) {
  require at < tour.towns.size and rank < tour.towns[at].hotels.size
  require is_listed_until(lines, counts, tour, at, rank)
  require every line in added {
    line.town == tour.towns[at].name and line.hotel == tour.towns[at].hotels[rank].name
  }

  require every night: Night {
    added.sum(line => line.rooms_on(night)) == counts.at(tour.towns[at].hotels[rank].id, night)
  }

  claim is_listed_until(lines + added, counts, tour, at, rank + 1)

  prove every a, town in tour.towns, i, hotel in town.hotels, night: Night {
    listed(added, town.name, hotel.name, night)
      == if a == at and i == rank { counts.at(hotel.id, night) } else { 0 }
  } by {
    // No other hotel can take these lines for its own.
    names_mean_one_hotel(tour, at, rank, a, i)
  }
}
