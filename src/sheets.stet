// The files that people open in a spreadsheet: the departures, the blocks, and the two lists.
import csv
import ./list_lines { Line, lines_of }
import ./rooms { HotelId, RoomCounts }
import ./season { Departure }
import ./tour { Tour, key_of }
import ./tour_file { Mistake }

const cell_options = csv.RecordOptions { trim_cells: true, unescape_formulas: true }

// Returns each record with its line number.
fn records_in<T: csv.Csv + Owned>(source: [u8]) -> List<(Size, T)> {
  text = source.utf8() else fail Mistake { message: "it isn't UTF-8 text" }

  var records = List<(Size, T)>()
  {
    var reader = csv.named_reader(text, csv.guess_separator(text))
    for column in csv.column_names<T>() {
      if not reader.names.any(name => name.trim() == column) {
        fail Mistake { message: "it has no column called {column}" }
      }
    }

    while reader.next() {
      if reader.row.all(cell => cell.is_blank()) { continue }
      records.push((reader.line, reader.decode<T>(cell_options)))
    }
  } catch e {
    fail match e {
      Mistake(mistake) => mistake
      csv.ParseError(error) => Mistake { message: "{error}" }
      csv.RecordError(error) => Mistake { message: "{error}" }
    }
  }

  records
}

fn mistake_on(line: Size, message: Str) -> Mistake { Mistake { message: "line {line}: {message}" } }

pub fn read_departures(source: [u8], tour: Tour) -> List<Departure> {
  var departures = List<Departure>()
  for (line, departure) in records_in<Departure>(source) {
    if departure.date.plus_days(tour.nights()) is none {
      fail mistake_on(line, "the tour would end after the year 9999")
    }

    departures.push(departure)
  }

  // With none, every room of every block would be listed to give back.
  if departures.is_empty() { fail Mistake { message: "it has no departures" } }
  departures
}

// Lines for the same hotel and night add up, and a negative one stands for rooms that went back.
pub fn read_blocks(source: [u8], tour: Tour) -> RoomCounts {
  var added = RoomCounts.new(), removed = RoomCounts.new()
  for (number, line) in records_in<Line>(source) {
    hotel = find_hotel(tour, line.town, line.hotel)
      else fail mistake_on(number, "the tour has no hotel {line.hotel} in {line.town}")
    end = line.first_night.plus_days(line.nights)
      else fail mistake_on(number, "the block would end after the year 9999")
    count = Int(i32.of(line.rooms) else fail mistake_on(number, "that's too many rooms"))
    edit counts = if count < 0 { removed } else { added }
    counts.add(hotel, line.first_night.day_number(), end.day_number(), count.abs())
  }

  if lines_of(removed.beyond(added), tour).first() is some(line) {
    fail Mistake {
      message: "{line.hotel} in {line.town} has fewer than no rooms on {line.first_night}",
    }
  }

  added.beyond(removed)
}

fn find_hotel(tour: Tour, town_name: Str, hotel_name: Str) -> HotelId? {
  town = try tour.towns.first_where(listed => key_of(listed.name) == key_of(town_name))
  town.hotels.first_where(hotel => key_of(hotel.name) == key_of(hotel_name))?.id
}

pub fn write_list(counts: RoomCounts, tour: Tour) -> Text {
  var writer = csv.Writer.for_people(',', [:words, :words])
  writer.write_header<Line>()
  for line in lines_of(counts, tour) {
    writer.write_record(line) catch e { panic("a line fits its own header: {e}") }
  }

  // Excel needs this mark to read accents.
  "\u{feff}{writer.take_text()}"
}
