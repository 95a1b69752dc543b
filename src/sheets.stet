// The files that people open in a spreadsheet: the departures, the blocks, the terms, the sold-out
// nights and the lists.
import csv
import time { Date }
import ./deadlines { Deadline, Status }
import ./list_lines { Line, counts_of, find_hotel, lines_of }
import ./money { Money }
import ./rooms { HotelId, RoomCounts, Run, date_of }
import ./season { Departure }
import ./sold_out { SoldOut }
import ./terms { Price, Rate, ReleaseDays, Term, Terms }
import ./tour { Nights, Tour }
import ./tour_file { Mistake }

const cell_options = csv.RecordOptions { trim_cells: true, unescape_formulas: true }

// Returns each record with its line number. A saved list may have any notes, since a line that one
// hides just leaves the list out of date.
fn records_in<T: csv.Csv + Owned>(source: [u8], is_saved_list: Bool = false) -> List<(Size, T)> {
  text = source.utf8() else fail Mistake { message: "it isn't UTF-8 text" }

  var records = List<(Size, T)>()
  {
    var reader = csv.named_reader(text, separator_in<T>(text))
    headings = copy reader.names
    reader.rename_columns(heading => column_under<T>(heading, headings) else heading)
    if missing_column<T>(reader) is some(column) {
      fail Mistake { message: "it has no column called {column}" }
    }

    is_ignored = headings.map(heading => column_under<T>(heading, headings) is none)
    if not is_saved_list { refuse_hidden_lines(headings, reader.line, is_ignored) }
    while reader.next() {
      if reader.row.all(cell => cell.is_blank()) { continue }
      if not is_saved_list { refuse_hidden_lines(reader.row, reader.line, is_ignored) }
      records.push((reader.line, reader.decode<T>(cell_options)))
    }
  } catch e {
    fail match e {
      Mistake(mistake) => mistake
      csv.ParseError(error) => Mistake { message: "{error}" }
      csv.RecordError(error) => Mistake { message: "{error}" }
    }
  }

  records
}

// Two stray quote marks make one cell of all that's between them, and nothing else looks at it if
// its column is ignored. Every line of a sheet has a date, so a cell that hides a line has one too.
fn refuse_hidden_lines(row: [Text], first_line: Size, is_ignored: [Bool]) {
  for column, cell in row {
    if is_ignored[column] and (cell.has('\n') or cell.has('\r')) and has_date(cell) {
      fail mistake_on(
        first_line + row[..column].sum(earlier => earlier.count("\n")),
        "the quote mark (\") begins a note with a line break and a date, which may hide other "
          + "lines. Remove the mark, or keep the note on one line.",
      )
    }
  }
}

const digits = ascii_set("0123456789")

// This goes by the shape alone, so that a line with a mistyped day is found too.
fn has_date(text: Str) -> Bool {
  parts = text.split('-').list()
  for month in 1..parts.size - 1 {
    year_digits = parts[month - 1].bytes.reversed().skip(0, digits)
    is_month = parts[month].size == 2 and parts[month].skip(0, digits) == 2
    if year_digits == 4 and is_month and parts[month + 1].skip(0, digits) == 2 { return true }
  }

  false
}

const separators: [csv.Separator] = [',', ';', '\t', '|']

// The header decides, since a guess from the rows can be misled by what's in a hotel's name.
fn separator_in<T: csv.Csv>(text: Str) -> csv.Separator {
  for separator in separators {
    reader = csv.named_reader(text, separator) catch _ { continue }
    if missing_column<T>(reader) is none { return separator }
  }

  // The file will be refused, and the likeliest separator gives the best reason.
  csv.guess_separator(text)
}

fn missing_column<T: csv.Csv>(reader: csv.Reader) -> Text? {
  for column in csv.column_names<T>() {
    if not reader.names.any(name => name.trim().lower_ascii() == column) { return column }
  }

  none
}

// Which of T's columns a heading names. Its capitals only matter if another heading names the same
// column without them.
fn column_under<T: csv.Csv>(heading: Str, headings: [Text]) -> Text? {
  column = heading.trim().lower_ascii()
  is_passed_over = heading.trim() != column and headings.any(other => other.trim() == column)
  if csv.column_names<T>().has(column) and not is_passed_over { column } else { none }
}

fn mistake_on(line: Size, message: Str) -> Mistake { Mistake { message: "line {line}: {message}" } }

pub fn read_departures(source: [u8], tour: Tour) -> List<Departure> {
  var departures = List<Departure>()
  for (line, departure) in records_in<Departure>(source) {
    if departure.date.plus_days(tour.nights()) is none {
      fail mistake_on(line, "the tour would end after the year 9999")
    }

    departures.push(departure)
  }

  // With none, every room of every block would be listed to give back.
  if departures.is_empty() { fail Mistake { message: "it has no departures" } }
  departures
}

pub fn read_blocks(source: [u8], tour: Tour) -> RoomCounts {
  rooms_in(records_in<Line>(source), tour)
}

// Reads a saved list of rooms to request or to give back.
pub fn read_list(source: [u8], tour: Tour) -> RoomCounts {
  rooms_in(records_in<Line>(source, is_saved_list: true), tour)
}

fn rooms_in(records: [(Size, Line)], tour: Tour) -> RoomCounts {
  counts_of(records.map(((_, line)) => line), tour) catch e {
    fail if e.at is some(at) {
      mistake_on(records[at].0, e.message)
    } else {
      Mistake { message: e.message }
    }
  }
}

data TermsLine { town: Text, hotel: Text, from: Date, price: Money, release_days: ReleaseDays }
TermsLine is csv.Csv

pub fn read_terms(source: [u8], tour: Tour, today: Date) -> Terms {
  var terms = List<Term>(), seen = Set<(HotelId, Date)>()
  for (at, line) in records_in<TermsLine>(source) {
    hotel = hotel_on(at, line.town, line.hotel, tour)
    price = Price.of(line.price.cents) else fail mistake_on(at, "that price is too high")
    if not seen.add((hotel, line.from)) {
      fail mistake_on(at, "{line.hotel} in {line.town} already has a line from {line.from}")
    }

    rate = Rate { price, release_days: line.release_days }
    terms.push(Term { hotel, from: line.from.day_number(), rate })
  }

  covered = Set.of(terms.map(term => term.hotel))
  for town in tour.towns {
    if town.hotels.first_where(hotel => not covered.has(hotel.id)) is some(hotel) {
      fail Mistake { message: "it has no line for {hotel.name} in {town.name}" }
    }
  }

  Terms.new(terms, today)
}

data SoldOutLine { town: Text, hotel: Text, first_night: Date, nights: Nights }
SoldOutLine is csv.Csv

pub fn read_sold_out(source: [u8], tour: Tour) -> SoldOut {
  var sold_out = SoldOut.new()
  for (at, line) in records_in<SoldOutLine>(source) {
    first = line.first_night.day_number()
    sold_out.add(hotel_on(at, line.town, line.hotel, tour), first, first + line.nights)
  }

  sold_out
}

fn hotel_on(line: Size, town: Str, hotel: Str, tour: Tour) -> HotelId {
  find_hotel(tour, town, hotel)
    else fail mistake_on(line, "the tour has no hotel {hotel} in {town}")
}

// Whether a saved list has text outside the columns that a save fills, or can't be read as a list.
// That includes a name that isn't the tour's, since a note may have been typed beside it.
pub fn has_notes(list: [u8], tour: Tour) -> Bool {
  _ = read_list(list, tour) catch _ { return true }
  has_other_text<Line>(list)
}

// For a list that can be read as T's.
fn has_other_text<T: csv.Csv>(list: [u8]) -> Bool {
  text = list.utf8() else panic("the list has been read")
  rows = csv.rows(text, separator_in<T>(text)) catch e { panic("the list has been read: {e}") }
  for column, name in rows[0] {
    is_filled_by_save = column_under<T>(name, rows[0]) is not none
    if not is_filled_by_save and rows[1..].any(row => not row[column].is_blank()) { return true }
  }

  false
}

// The separator and the headings of the blocks or of a list, once that has been read.
fn header_of(sheet: [u8]) -> (csv.Separator, List<Text>) {
  text = sheet.utf8() else panic("the sheet has been read")
  separator = separator_in<Line>(text)
  reader = csv.named_reader(text, separator) catch e { panic("the sheet has been read: {e}") }
  (separator, reader.names)
}

// The five columns of the blocks or of a list, from left to right, once that has been read.
pub fn column_order(sheet: [u8]) -> List<Text> {
  (_, headings) = header_of(sheet)
  headings.filter_map(heading => column_under<Line>(heading, headings))
}

// Returns a writer that has written the same header as `blocks`, and has the same separator.
fn writer_like(blocks: [u8]) -> csv.Writer {
  (separator, headings) = header_of(blocks)
  var writer = csv.Writer.for_people(separator)
  writer.write_row(headings.map(heading => {
    if column_under<Line>(heading, headings) is none { heading } else { Text(heading.trim()) }
  }))

  writer.use_header(headings.map(heading => column_under<Line>(heading, headings) else heading))
  writer
}

// `blocks` is the text of blocks.csv. The list gets its columns, so that a line means the same once
// it's copied there.
pub fn write_list(counts: RoomCounts, tour: Tour, blocks: [u8]) -> Text {
  var writer = writer_like(blocks)
  for line in lines_of(counts, tour) {
    // Cells are trimmed when they're read, so a ' after a space would be taken for a formula's
    // mark.
    trimmed = Line { ..line, town: line.town.trim(), hotel: line.hotel.trim() }
    writer.write_record(trimmed) catch e { panic("a line fits its own header: {e}") }
  }

  marked_text(edit writer)
}

// Excel needs this mark to read accents.
fn marked_text(edit writer: csv.Writer) -> Text { "\u{feff}{writer.take_text()}" }

data DeadlineLine {
  deadline: Date,
  town: Text,
  hotel: Text,
  first_night: Date,
  nights: Nights,
  rooms: Size,
  value: Money,
  status: Status,
}

DeadlineLine is csv.Csv

// `blocks` is the text of blocks.csv, whose separator the list gets.
pub fn write_deadlines(deadlines: [Deadline], tour: Tour, blocks: [u8]) -> Text {
  separator = separator_in<Line>(blocks.utf8() else panic("the blocks have been read"))
  decimal_mark = if separator == ';' { "," } else { "." }
  places = tour.places()

  var writer = csv.Writer.for_people(separator, [:general, :words, :words])
  writer.write_header<DeadlineLine>()
  var list = marked_text(edit writer)
  for line in deadlines {
    (town, hotel) = tour.names_at(places[line.run.hotel])
    writer.write_row([
      "{line.date}",
      town.trim(),
      hotel.trim(),
      "{date_of(line.run.first)}",
      "{line.run.nights}",
      "{line.run.rooms}",
      line.value.text(),
      line.status.words,
    ])

    // The writer would put a whole row in quotes for a decimal comma, so that goes in afterwards.
    row = writer.take_text()
    (start, some(end)) = row.cut_last('.') else panic("the value has the row's last point")
    list.add("{start}{decimal_mark}{end}")
  }

  list
}

pub fn read_deadlines(source: [u8], tour: Tour) -> List<Deadline> {
  records_in<DeadlineLine>(source, is_saved_list: true).map(((at, line)) => {
    run = Run {
      hotel: hotel_on(at, line.town, line.hotel, tour),
      first: line.first_night.day_number(),
      nights: line.nights,
      rooms: line.rooms,
    }

    Deadline { date: line.deadline, run, value: line.value, status: line.status }
  })
}

// As `has_notes`, for a saved list of deadlines.
pub fn deadlines_have_notes(list: [u8], tour: Tour) -> Bool {
  _ = read_deadlines(list, tour) catch _ { return true }
  has_other_text<DeadlineLine>(list)
}
