// The three lists that a save writes: what goes in each, and what to make of one that's there.
import csv
import time { Date }
import ./csv_file { Header }
import ./deadlines { Deadline, Status }
import ./list_lines { Line, counts_in, hotel_on, lines_of }
import ./money { Money }
import ./report { Report }
import ./rooms { NightRun, RoomCounts, date_of }
import ./tour { Nights, Tour }

pub table ListFile | file_name: Str {
  request          | "request.csv"
  give_back        | "give-back.csv"
  deadlines        | "deadlines.csv"
}

// The lists that a save writes for this report. Without terms, there are no deadlines.
pub fn lists_for(report: Report) -> List<ListFile> {
  ListFile.all.filter(list => list is not :deadlines or report.deadlines is not none)
}

// Only for one of the `lists_for` this report.
pub fn ListFile.text_for(self, tour: Tour, report: Report, blocks_header: Header) -> Text {
  match self {
    :request => write_rooms(report.outlook.request, tour, blocks_header)
    :give_back => write_rooms(report.outlook.give_back, tour, blocks_header)
    :deadlines =>
      write_deadlines(report.deadlines else panic("there are terms"), tour, blocks_header)
  }
}

// Whether a saved list has other rooms or deadlines than the report, or lines that would mean
// something else in the blocks. One that can't be read might.
pub fn ListFile.is_out_of_date(
  self,
  source: [u8],
  tour: Tour,
  report: Report,
  blocks_header: Header,
) -> Bool {
  {
    not match self {
      :request => read_rooms(source, tour).agrees_with(report.outlook.request, blocks_header)
      :give_back => read_rooms(source, tour).agrees_with(report.outlook.give_back, blocks_header)
      :deadlines => report.deadlines is some(due) and read_deadlines(source, tour).agrees_with(due)
    }
  } catch _ {
    true
  }
}

// Whether a saved list has text outside the columns that a save fills, or can't be read as a list.
// That includes a name that isn't the tour's, since a note may have been typed beside it.
pub fn ListFile.has_notes(self, source: [u8], tour: Tour) -> Bool {
  {
    match self {
      :request | :give_back => read_rooms(source, tour).has_notes
      :deadlines => read_deadlines(source, tour).has_notes
    }
  } catch _ {
    true
  }
}

data SavedRooms { rooms: RoomCounts, header: Header, has_notes: Bool }

fn SavedRooms.agrees_with(self, due: RoomCounts, blocks_header: Header) -> Bool {
  @rooms.has_same_rooms(due) and @header.column_order() == blocks_header.column_order()
}

// Reads a saved list of rooms to request or to give back. Unlike a sheet, it may have any notes,
// since a line that one hides just leaves the list out of date.
fn read_rooms(source: [u8], tour: Tour) -> SavedRooms {
  list = csv_file.read<Line>(source)
  SavedRooms {
    rooms: counts_in(list.records, tour),
    header: list.header,
    has_notes: list.has_notes,
  }
}

// The list gets the blocks' columns, so that a line means the same once it's copied there.
pub fn write_rooms(counts: RoomCounts, tour: Tour, blocks_header: Header) -> Text {
  var writer = writer_like(blocks_header)
  for line in lines_of(counts, tour) {
    // Cells are trimmed when they're read, so a ' after a space would be taken for a formula's
    // mark.
    trimmed = Line { ..line, town: line.town.trim(), hotel: line.hotel.trim() }
    writer.write_record(trimmed) catch e { panic("a line fits its own header: {e}") }
  }

  marked_text(edit writer)
}

// Returns a writer that has written this header, and has its separator.
fn writer_like(header: Header) -> csv.Writer {
  var written = List<Text>(), names = List<Text>()
  for at, heading in header.headings {
    written.push(if header.is_over_notes(at) { heading } else { Text(heading.trim()) })
    names.push(header.columns[at] else heading)
  }

  var writer = csv.Writer.for_people(header.separator)
  writer.write_row(written)
  writer.use_header(names)
  writer
}

// Excel needs this mark to read accents.
fn marked_text(edit writer: csv.Writer) -> Text { "\u{feff}{writer.take_text()}" }

data DeadlineLine {
  deadline: Date,
  town: Text,
  hotel: Text,
  first_night: Date,
  nights: Nights,
  rooms: Size,
  value: Money,
  status: Status,
}

DeadlineLine is csv.Csv

data SavedDeadlines { lines: List<Deadline>, has_notes: Bool }

// The planner may have sorted the lines.
fn SavedDeadlines.agrees_with(self, due: [Deadline]) -> Bool { by_hotel(@lines) == by_hotel(due) }

fn by_hotel(lines: [Deadline]) -> List<Deadline> {
  lines.sorted_by(line => (line.run.hotel, line.run.first))
}

fn read_deadlines(source: [u8], tour: Tour) -> SavedDeadlines {
  list = csv_file.read<DeadlineLine>(source)
  lines = list.records.map(((at, line)) => {
    run = NightRun {
      hotel: hotel_on(at, line.town, line.hotel, tour),
      first: line.first_night.day_number(),
      nights: line.nights,
      rooms: line.rooms,
    }

    Deadline { date: line.deadline, run, value: line.value, status: line.status }
  })

  SavedDeadlines { lines, has_notes: list.has_notes }
}

// The list gets the blocks' separator.
pub fn write_deadlines(deadlines: [Deadline], tour: Tour, blocks_header: Header) -> Text {
  separator = blocks_header.separator
  decimal_mark = if separator == ';' { "," } else { "." }
  places = tour.places()

  var writer = csv.Writer.for_people(separator, [:general, :words, :words])
  writer.write_header<DeadlineLine>()
  var list = marked_text(edit writer)
  for line in deadlines {
    (town, hotel) = tour.names_at(places[line.run.hotel])
    writer.write_row([
      "{line.date}",
      town.trim(),
      hotel.trim(),
      "{date_of(line.run.first)}",
      "{line.run.nights}",
      "{line.run.rooms}",
      line.value.text(),
      line.status.words,
    ])

    // The writer would put a whole row in quotes for a decimal comma, so that goes in afterwards.
    row = writer.take_text()
    (start, some(end)) = row.cut_last('.') else panic("the value has the row's last point")
    list.add("{start}{decimal_mark}{end}")
  }

  list
}
