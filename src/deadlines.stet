// By when each room that's to be given back or held has to go back, and what it's worth.
import csv
import time { Date }
import ./money { Money }
import ./outlook { Outlook }
import ./rooms { RoomCounts, Run, date_of }
import ./terms { Terms }
import ./tour { Tour }

pub table Status | words: Str {
  give_back      | "give back"
  held           | "held"
}

pub Status is csv.Csv { give_back as "give back" }

// A longest run of nights at one hotel with the same rooms, status and rate. `date` is its first
// night's deadline.
pub data Deadline { date: Date, run: Run, value: Money, status: Status }

// The soonest comes first. Ties go by hotel, as in the other lists, and then by first night.
pub fn deadlines_of(outlook: Outlook, terms: Terms, tour: Tour) -> List<Deadline> {
  var lines = deadlines_for(outlook.give_back, :give_back, terms)
  lines.append(deadlines_for(outlook.held, :held, terms))

  places = tour.places()
  lines.sort_by(line => (line.date, places[line.run.hotel], line.run.first))
  lines
}

fn deadlines_for(rooms: RoomCounts, status: Status, terms: Terms) -> List<Deadline> {
  var lines = List<Deadline>()
  for run in rooms.runs() {
    for part in split_by_rate(run, terms) { lines.push(deadline_of(part, status, terms)) }
  }

  lines
}

fn split_by_rate(run: Run, terms: Terms) -> List<Run> {
  var parts = List<Run>(), first = run.first
  end = run.first + run.nights
  for next in run.first + 1..end {
    if terms.rate_on(run.hotel, next) != terms.rate_on(run.hotel, first) {
      parts.push(Run { ..run, first, nights: next - first })
      first = next
    }
  }

  parts.push(Run { ..run, first, nights: end - first })
  parts
}

// The run isn't late, so its deadline is between today and its first night, and is in the calendar.
fn deadline_of(run: Run, status: Status, terms: Terms) -> Deadline {
  rate = terms.rate_on(run.hotel, run.first) else panic("every hotel has terms")
  value = Money { cents: i128(rate.price) * run.nights * run.rooms }
  Deadline { date: date_of(run.first - rate.release_days), run, value, status }
}
