// Reads the planner's four sheets: the departures, the blocks, the terms and the sold-out nights.
import csv
import time { Date }
import ./csv_file { CsvFile, Header }
import ./list_lines { Line, counts_in, hotel_on }
import ./mistake { Mistake, mistake_on }
import ./money { Money }
import ./rooms { HotelId, RoomCounts }
import ./season { Departure }
import ./sold_out { SoldOut }
import ./terms { Price, Rate, ReleaseDays, Term, Terms }
import ./tour { Nights, Tour }

fn read_sheet<T: csv.Csv + Owned>(source: [u8]) -> CsvFile<T> {
  csv_file.read_checking<T>(source, refuse_hidden_lines)
}

// Two stray quote marks make one cell of all that's between them, and nothing else looks at it if
// its column is ignored. Every line of a sheet has a date, so a cell that hides a line has one too.
fn refuse_hidden_lines(row: [Text], first_line: Size, header: Header) {
  for column, cell in row {
    if header.is_over_notes(column) and (cell.has('\n') or cell.has('\r')) and has_date(cell) {
      fail mistake_on(
        first_line + row[..column].sum(earlier => earlier.count("\n")),
        "the quote mark (\") begins a note with a line break and a date, which may hide other "
          + "lines. Remove the mark, or keep the note on one line.",
      )
    }
  }
}

const digits = ascii_set("0123456789")

// This goes by the shape alone, so that a line with a mistyped day is found too.
fn has_date(text: Str) -> Bool {
  parts = text.split('-').list()
  for month in 1..parts.size - 1 {
    year_digits = parts[month - 1].bytes.reversed().skip(0, digits)
    is_month = parts[month].size == 2 and parts[month].skip(0, digits) == 2
    if year_digits == 4 and is_month and parts[month + 1].skip(0, digits) == 2 { return true }
  }

  false
}

pub fn read_departures(source: [u8], tour: Tour) -> List<Departure> {
  var departures = List<Departure>()
  for (line, departure) in read_sheet<Departure>(source).records {
    if departure.date.plus_days(tour.nights()) is none {
      fail mistake_on(line, "the tour would end after the year 9999")
    }

    departures.push(departure)
  }

  // With none, every room of every block would be listed to give back.
  if departures.is_empty() { fail Mistake { message: "it has no departures" } }
  departures
}

// The lists copy the header, so that their lines mean the same once they're in the blocks.
pub data Blocks { rooms: RoomCounts, header: Header }

pub fn read_blocks(source: [u8], tour: Tour) -> Blocks {
  sheet = read_sheet<Line>(source)
  Blocks { rooms: counts_in(sheet.records, tour), header: sheet.header }
}

data TermsLine { town: Text, hotel: Text, from: Date, price: Money, release_days: ReleaseDays }
TermsLine is csv.Csv

pub fn read_terms(source: [u8], tour: Tour, today: Date) -> Terms {
  var terms = List<Term>(), seen = Set<(HotelId, Date)>()
  for (at, line) in read_sheet<TermsLine>(source).records {
    hotel = hotel_on(at, line.town, line.hotel, tour)
    price = Price.of(line.price.cents) else fail mistake_on(at, "that price is too high")
    if not seen.add((hotel, line.from)) {
      fail mistake_on(at, "{line.hotel} in {line.town} already has a line from {line.from}")
    }

    rate = Rate { price, release_days: line.release_days }
    terms.push(Term { hotel, from: line.from.day_number(), rate })
  }

  covered = Set.of(terms.map(term => term.hotel))
  for town in tour.towns {
    if town.hotels.first_where(hotel => not covered.has(hotel.id)) is some(hotel) {
      fail Mistake { message: "it has no line for {hotel.name} in {town.name}" }
    }
  }

  Terms.new(terms, today)
}

data SoldOutLine { town: Text, hotel: Text, first_night: Date, nights: Nights }
SoldOutLine is csv.Csv

pub fn read_sold_out(source: [u8], tour: Tour) -> SoldOut {
  var sold_out = SoldOut.new()
  for (at, line) in read_sheet<SoldOutLine>(source).records {
    first = line.first_night.day_number()
    sold_out.add(hotel_on(at, line.town, line.hotel, tour), first, first + line.nights)
  }

  sold_out
}
