// The files that people open in a spreadsheet: the departures, the blocks, the terms, the sold-out
// nights and the lists.
import csv
import time { Date }
import ./csv_file { CsvFile, Header }
import ./deadlines { Deadline, Status }
import ./list_lines { Line, counts_of, find_hotel, lines_of }
import ./mistake { Mistake, mistake_on }
import ./money { Money }
import ./rooms { HotelId, RoomCounts, Run, date_of }
import ./season { Departure }
import ./sold_out { SoldOut }
import ./terms { Price, Rate, ReleaseDays, Term, Terms }
import ./tour { Nights, Tour }

fn read_sheet<T: csv.Csv + Owned>(source: [u8]) -> CsvFile<T> {
  csv_file.read_checking<T>(source, refuse_hidden_lines)
}

// Two stray quote marks make one cell of all that's between them, and nothing else looks at it if
// its column is ignored. Every line of a sheet has a date, so a cell that hides a line has one too.
fn refuse_hidden_lines(row: [Text], first_line: Size, header: Header) {
  for column, cell in row {
    if header.is_over_notes(column) and (cell.has('\n') or cell.has('\r')) and has_date(cell) {
      fail mistake_on(
        first_line + row[..column].sum(earlier => earlier.count("\n")),
        "the quote mark (\") begins a note with a line break and a date, which may hide other "
          + "lines. Remove the mark, or keep the note on one line.",
      )
    }
  }
}

const digits = ascii_set("0123456789")

// This goes by the shape alone, so that a line with a mistyped day is found too.
fn has_date(text: Str) -> Bool {
  parts = text.split('-').list()
  for month in 1..parts.size - 1 {
    year_digits = parts[month - 1].bytes.reversed().skip(0, digits)
    is_month = parts[month].size == 2 and parts[month].skip(0, digits) == 2
    if year_digits == 4 and is_month and parts[month + 1].skip(0, digits) == 2 { return true }
  }

  false
}

pub fn read_departures(source: [u8], tour: Tour) -> List<Departure> {
  var departures = List<Departure>()
  for (line, departure) in read_sheet<Departure>(source).records {
    if departure.date.plus_days(tour.nights()) is none {
      fail mistake_on(line, "the tour would end after the year 9999")
    }

    departures.push(departure)
  }

  // With none, every room of every block would be listed to give back.
  if departures.is_empty() { fail Mistake { message: "it has no departures" } }
  departures
}

// The lists copy the header, so that their lines mean the same once they're in the blocks.
pub data Blocks { rooms: RoomCounts, header: Header }

pub fn read_blocks(source: [u8], tour: Tour) -> Blocks {
  sheet = read_sheet<Line>(source)
  Blocks { rooms: rooms_in(sheet.records, tour), header: sheet.header }
}

pub data SavedRooms { rooms: RoomCounts, header: Header, has_notes: Bool }

// Reads a saved list of rooms to request or to give back. Unlike a sheet, it may have any notes,
// since a line that one hides just leaves the list out of date.
pub fn read_list(source: [u8], tour: Tour) -> SavedRooms {
  list = csv_file.read<Line>(source)
  SavedRooms { rooms: rooms_in(list.records, tour), header: list.header, has_notes: list.has_notes }
}

fn rooms_in(records: [(Size, Line)], tour: Tour) -> RoomCounts {
  counts_of(records.map(((_, line)) => line), tour) catch e {
    fail if e.at is some(at) {
      mistake_on(records[at].0, e.message)
    } else {
      Mistake { message: e.message }
    }
  }
}

data TermsLine { town: Text, hotel: Text, from: Date, price: Money, release_days: ReleaseDays }
TermsLine is csv.Csv

pub fn read_terms(source: [u8], tour: Tour, today: Date) -> Terms {
  var terms = List<Term>(), seen = Set<(HotelId, Date)>()
  for (at, line) in read_sheet<TermsLine>(source).records {
    hotel = hotel_on(at, line.town, line.hotel, tour)
    price = Price.of(line.price.cents) else fail mistake_on(at, "that price is too high")
    if not seen.add((hotel, line.from)) {
      fail mistake_on(at, "{line.hotel} in {line.town} already has a line from {line.from}")
    }

    rate = Rate { price, release_days: line.release_days }
    terms.push(Term { hotel, from: line.from.day_number(), rate })
  }

  covered = Set.of(terms.map(term => term.hotel))
  for town in tour.towns {
    if town.hotels.first_where(hotel => not covered.has(hotel.id)) is some(hotel) {
      fail Mistake { message: "it has no line for {hotel.name} in {town.name}" }
    }
  }

  Terms.new(terms, today)
}

data SoldOutLine { town: Text, hotel: Text, first_night: Date, nights: Nights }
SoldOutLine is csv.Csv

pub fn read_sold_out(source: [u8], tour: Tour) -> SoldOut {
  var sold_out = SoldOut.new()
  for (at, line) in read_sheet<SoldOutLine>(source).records {
    first = line.first_night.day_number()
    sold_out.add(hotel_on(at, line.town, line.hotel, tour), first, first + line.nights)
  }

  sold_out
}

fn hotel_on(line: Size, town: Str, hotel: Str, tour: Tour) -> HotelId {
  find_hotel(tour, town, hotel)
    else fail mistake_on(line, "the tour has no hotel {hotel} in {town}")
}

// Whether a saved list has text outside the columns that a save fills, or can't be read as a list.
// That includes a name that isn't the tour's, since a note may have been typed beside it.
pub fn has_notes(list: [u8], tour: Tour) -> Bool {
  read_list(list, tour).has_notes catch _ { true }
}

// Returns a writer that has written this header, and has its separator.
fn writer_like(header: Header) -> csv.Writer {
  var written = List<Text>(), names = List<Text>()
  for at, heading in header.headings {
    written.push(if header.is_over_notes(at) { heading } else { Text(heading.trim()) })
    names.push(header.columns[at] else heading)
  }

  var writer = csv.Writer.for_people(header.separator)
  writer.write_row(written)
  writer.use_header(names)
  writer
}

// The list gets the blocks' columns, so that a line means the same once it's copied there.
pub fn write_list(counts: RoomCounts, tour: Tour, blocks_header: Header) -> Text {
  var writer = writer_like(blocks_header)
  for line in lines_of(counts, tour) {
    // Cells are trimmed when they're read, so a ' after a space would be taken for a formula's
    // mark.
    trimmed = Line { ..line, town: line.town.trim(), hotel: line.hotel.trim() }
    writer.write_record(trimmed) catch e { panic("a line fits its own header: {e}") }
  }

  marked_text(edit writer)
}

// Excel needs this mark to read accents.
fn marked_text(edit writer: csv.Writer) -> Text { "\u{feff}{writer.take_text()}" }

data DeadlineLine {
  deadline: Date,
  town: Text,
  hotel: Text,
  first_night: Date,
  nights: Nights,
  rooms: Size,
  value: Money,
  status: Status,
}

DeadlineLine is csv.Csv

// The list gets the blocks' separator.
pub fn write_deadlines(deadlines: [Deadline], tour: Tour, blocks_header: Header) -> Text {
  separator = blocks_header.separator
  decimal_mark = if separator == ';' { "," } else { "." }
  places = tour.places()

  var writer = csv.Writer.for_people(separator, [:general, :words, :words])
  writer.write_header<DeadlineLine>()
  var list = marked_text(edit writer)
  for line in deadlines {
    (town, hotel) = tour.names_at(places[line.run.hotel])
    writer.write_row([
      "{line.date}",
      town.trim(),
      hotel.trim(),
      "{date_of(line.run.first)}",
      "{line.run.nights}",
      "{line.run.rooms}",
      line.value.text(),
      line.status.words,
    ])

    // The writer would put a whole row in quotes for a decimal comma, so that goes in afterwards.
    row = writer.take_text()
    (start, some(end)) = row.cut_last('.') else panic("the value has the row's last point")
    list.add("{start}{decimal_mark}{end}")
  }

  list
}

pub data SavedDeadlines { lines: List<Deadline>, has_notes: Bool }

pub fn read_deadlines(source: [u8], tour: Tour) -> SavedDeadlines {
  list = csv_file.read<DeadlineLine>(source)
  lines = list.records.map(((at, line)) => {
    run = Run {
      hotel: hotel_on(at, line.town, line.hotel, tour),
      first: line.first_night.day_number(),
      nights: line.nights,
      rooms: line.rooms,
    }

    Deadline { date: line.deadline, run, value: line.value, status: line.status }
  })

  SavedDeadlines { lines, has_notes: list.has_notes }
}

// As `has_notes`, for a saved list of deadlines.
pub fn deadlines_have_notes(list: [u8], tour: Tour) -> Bool {
  read_deadlines(list, tour).has_notes catch _ { true }
}
