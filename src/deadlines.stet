// By when each room that's to be given back or held has to go back, and what it's worth.
import csv
import time { Date }
import ./money { Money }
import ./outlook { Outlook }
import ./rooms { HotelId, Night, NightRun, RoomCounts, date_of }
import ./terms { Terms }
import ./tour { Tour }

pub table Status | words: Str {
  give_back      | "give back"
  held           | "held"
}

pub Status is csv.Csv { give_back as "give back" }

// A longest run of nights at one hotel with the same rooms, status and rate. `date` is its first
// night's deadline.
pub data Deadline { date: Date, run: NightRun, value: Money, status: Status }

// Whether a run has rooms, and the same rate on all of its nights.
spec fn has_one_rate(run: NightRun, terms: Terms) -> Bool {
  run.nights >= 1 and run.rooms >= 1 and every night: Night {
    if run.rooms_on(run.hotel, night) > 0 {
      terms.rate_on(run.hotel, night) == terms.rate_on(run.hotel, run.first)
    }
  }
}

// Whether a line has its first night's deadline, and the price of all of its room-nights.
pub spec fn Deadline.follows(self, terms: Terms) -> Bool {
  rate = terms.rate_on(@run.hotel, @run.first) else return false
  has_one_rate(@run, terms)
    and @date.day_number() == @run.first - rate.release_days
    and @value.cents == rate.price * @run.nights * @run.rooms
}

// The rooms that the lines with this status have at a hotel on a night.
pub spec fn rooms_in(lines: [Deadline], status: Status, hotel: HotelId, night: Night) -> Int {
  lines.sum(line => if line.status == status { line.run.rooms_on(hotel, night) } else { 0 })
}

// Whether the lines have just the rooms to give back and the held ones, with the soonest first.
pub spec fn are_deadlines_of(lines: [Deadline], outlook: Outlook, terms: Terms) -> Bool {
  every line in lines { line.follows(terms) }
    and every hotel: HotelId, night: Night {
      rooms_in(lines, :give_back, hotel, night) == outlook.give_back.at(hotel, night)
        and rooms_in(lines, :held, hotel, night) == outlook.held.at(hotel, night)
    }
    and every later in 0..lines.size, earlier in 0..later {
      lines[earlier].date <= lines[later].date
    }
}

// The soonest comes first. Ties go by hotel, as in the other lists, and then by first night.
pub fn deadlines_of(outlook: Outlook, terms: Terms, tour: Tour) -> List<Deadline> {
  claim are_deadlines_of(result, outlook, terms)

  var lines = deadlines_for(outlook.give_back, :give_back, terms)
  lines.append(deadlines_for(outlook.held, :held, terms))

  places = tour.places()
  lines.sort_by(line => (line.date, places[line.run.hotel], line.run.first))
  lines
}

fn deadlines_for(rooms: RoomCounts, status: Status, terms: Terms) -> List<Deadline> {
  claim every line in result { line.follows(terms) }
  claim every other: Status, hotel: HotelId, night: Night {
    rooms_in(result, other, hotel, night)
      == if other == status { rooms.at(hotel, night) } else { 0 }
  }

  var lines = List<Deadline>()
  runs = rooms.runs()
  for done, run in runs {
    invariant every other: Status, hotel: HotelId, night: Night {
      listed = runs[..done].sum(earlier => earlier.rooms_on(hotel, night))
      rooms_in(lines, other, hotel, night) == if other == status { listed } else { 0 }
    }

    spec before = lines
    parts = split_by_rate(run, terms)
    for at, part in parts {
      invariant every other: Status, hotel: HotelId, night: Night {
        added = parts[..at].sum(earlier => earlier.rooms_on(hotel, night))
        rooms_in(lines, other, hotel, night)
          == rooms_in(before, other, hotel, night) + if other == status { added } else { 0 }
      }

      lines.push(deadline_of(part, status, terms))
    }
  }

  lines
}

fn split_by_rate(run: NightRun, terms: Terms) -> List<NightRun> {
  proved require run.nights >= 1 and run.rooms >= 1
  claim every part in result { has_one_rate(part, terms) }
  claim every hotel: HotelId, night: Night {
    result.sum(part => part.rooms_on(hotel, night)) == run.rooms_on(hotel, night)
  }

  var parts = List<NightRun>(), first = run.first
  end = run.first + run.nights
  for next in run.first + 1..end {
    invariant run.first <= first < next and every part in parts { has_one_rate(part, terms) }
    invariant every night in first..next {
      terms.rate_on(run.hotel, night) == terms.rate_on(run.hotel, first)
    }

    invariant every hotel: HotelId, night: Night {
      parts.sum(part => part.rooms_on(hotel, night))
        == if night < first { run.rooms_on(hotel, night) } else { 0 }
    }

    if terms.rate_on(run.hotel, next) != terms.rate_on(run.hotel, first) {
      parts.push(NightRun { ..run, first, nights: next - first })
      first = next
    }
  }

  parts.push(NightRun { ..run, first, nights: end - first })
  parts
}

// The run isn't late, so its deadline is between today and its first night, and is in the calendar.
fn deadline_of(run: NightRun, status: Status, terms: Terms) -> Deadline {
  proved require has_one_rate(run, terms)
  claim result.follows(terms) and result.run == run and result.status == status

  rate = terms.rate_on(run.hotel, run.first) else panic("every hotel has terms")
  value = Money { cents: i128(rate.price) * run.nights * run.rooms }
  Deadline { date: date_of(run.first - rate.release_days), run, value, status }
}
