import ./fixtures { may, small_tour, tour_with }

const header = "town,hotel,first_night,nights,rooms"

fn blocks_from(lines: Str) -> RoomCounts { read_blocks("{header}\n{lines}", small_tour()).rooms }

fn mistake_in_blocks(lines: Str) -> Text {
  _ = blocks_from(lines) catch e { return e.message }
  "none"
}

fn mistake_in_departures(source: [u8]) -> Text {
  _ = read_departures(source, small_tour()) catch e { return e.message }
  "none"
}

test "departures are read as spreadsheets save them" {
  expected: List<Departure> = [Departure { date: may(8), rooms: 20 }]
  expect read_departures("date, rooms\n2027-05-08, 20\n", small_tour()) == expected
  expect read_departures("\u{feff}rooms;date;note\r\n20;2027-05-08;full\r\n;;\r\n", small_tour())
    == expected
  for mark in ["\t", "|"] {
    expect read_departures("date{mark}rooms\n2027-05-08{mark}20\n", small_tour()) == expected
  }
}

test "a heading may have capitals" {
  expect read_departures("Date; ROOMS\n2027-05-08;20\n", small_tour())
    == [Departure { date: may(8), rooms: 20 }]
  expect mistake_in_departures("Date,Rooms,ROOMS\n2027-05-08,20,30").contains("line 1")
}

test "of two headings that differ in their capitals, the one without any is read" {
  expect read_departures("Rooms,date,rooms,Note,note\n30,2027-05-08,20,a,b\n", small_tour())
    == [Departure { date: may(8), rooms: 20 }]
}

test "bad departures are refused" {
  expect mistake_in_departures("") == "it has no column called date"
  expect mistake_in_departures("date;beds\n2027-05-01;1") == "it has no column called rooms"
  expect mistake_in_departures("date,rooms\n2027-05-01,\"1").contains("line 2")
  expect mistake_in_departures("date,rooms\n") == "it has no departures"
  expect mistake_in_departures([0xff]) == "it isn't UTF-8 text"
  expect mistake_in_departures("date,rooms\n9999-12-26,1") == "none"
  expect mistake_in_departures("date,rooms\n9999-12-27,1")
    == "line 2: the tour would end after the year 9999"
  expect mistake_in_departures("date,rooms\n2027-05-01,0").contains("at least 1")
  expect mistake_in_departures("date,rooms\n2027-02-30,9").contains("line 2")
}

test "block lines add up, and a negative one takes rooms away" {
  blocks =
    blocks_from("Rome,Borgo,2027-05-02,1,-3\nrome,BORGO,2027-05-01,3,10\nRome,Borgo,2027-05-03,2,5")
  expect [1, 2, 3, 4, 5].map(day => blocks.at(1, may(day).day_number())) == [10, 7, 15, 5, 0]
}

test "a block is found with two spaces in its hotel's name, or a space that doesn't break" {
  line = "Rome,Hotel{each("  ", "\u{a0}")}Aurora,1970-01-01,1,3"
  expect read_blocks("{header}\n{line}", tour_with("Rome", "Hotel Aurora")).rooms.at(0, 0) == 3
}

test "bad blocks are refused" {
  expect mistake_in_blocks("Siena,Borgo,2027-05-01,1,5")
    == "line 2: the tour has no hotel Borgo in Siena"
  expect mistake_in_blocks("Rome,Borgo,2027-05-01,1,5\nRome,Borgo,2027-05-01,2,-5")
    == "Borgo in Rome has fewer than no rooms on 2027-05-02"
  expect mistake_in_blocks("Rome,Borgo,2027-05-01,72057594037927936,5")
    == "line 2: the block would end after the year 9999"
  expect mistake_in_blocks("Rome,Borgo,2027-05-01,1,-9223372036854775808")
    == "line 2: that's too many rooms"
  expect mistake_in_blocks("Rome,Borgo,2027-05-01,0,5").contains("nights")
}

const usual_terms =
  "Rome,Aurora,2027-05-01,60,14\nSiena,Campo,2027-05-01,0,0\nFlorence,Duomo,2027-05-01,70,7"

// These lines are the fifth and later, after one for each hotel but Borgo.
fn terms_from(lines: Str) -> Terms {
  read_terms("town,hotel,from,price,release_days\n{usual_terms}\n{lines}", small_tour(), may(1))
}

fn mistake_in_terms(lines: Str) -> Text {
  _ = terms_from(lines) catch e { return e.message }
  "none"
}

test "a line of the terms applies until the next by date, and the earliest covers earlier nights" {
  terms = terms_from("Rome,Borgo,2027-05-10,120,45\nrome,BORGO,2027-05-03,\"89,5\",30")
  early = Rate { price: 8950, release_days: 30 }
  later = Rate { price: 12000, release_days: 45 }
  expect [1, 3, 9, 10, 31].map(day => terms.rate_on(1, may(day).day_number()))
    == [early, early, early, later, later]
  expect terms.rate_on(0, may(31).day_number()) == Rate { price: 6000, release_days: 14 }
  expect terms.rate_on(2, 0) == Rate { price: 0, release_days: 0 }
}

test "bad terms are refused, with the line or the hotel" {
  expect mistake_in_terms("") == "it has no line for Borgo in Rome"
  expect mistake_in_terms("Rome,aurora,2027-05-01,60,14")
    == "line 5: aurora in Rome already has a line from 2027-05-01"
  expect mistake_in_terms("Rome,C,2027-05-01,60,14") == "line 5: the tour has no hotel C in Rome"
  expect mistake_in_terms("Rome,Borgo,2027-05-01,92233720368547758.07,0") == "none"
  expect mistake_in_terms("Rome,Borgo,2027-05-01,92233720368547758.08,0")
    == "line 5: that price is too high"
  for (cells, column) in [
    ("1.250,14", "price"),
    ("-5,14", "price"),
    (",14", "price"),
    ("60,1.5", "release_days"),
    ("60,-1", "release_days"),
    ("60,", "release_days"),
  ] {
    mistake = mistake_in_terms("Rome,Borgo,2027-05-01,{cells}")
    expect mistake.contains("line 5") and mistake.contains(column)
  }

  expect mistake_in_terms("Rome,Borgo,2027-05-01,89,50,14").contains("line 5")
}

const sold_out_header = "town,hotel,first_night,nights"

// The days of May that are sold out at Aurora, and those at Borgo.
fn sold_out_days(sheet: Str) -> List<List<Int>> {
  sold_out = read_sold_out(sheet, small_tour())
  days = List.filled_by(31, at => at + 1)
  [0, 1].map(hotel => days.filter(day => sold_out.has(hotel, may(day).day_number())))
}

test "sold-out lines may overlap, and a header alone is fine" {
  lines = "Rome,Borgo,2027-05-03,2\nrome,BORGO,2027-05-02,2\nRome,Borgo,2027-05-09,1"
  expect sold_out_days("{sold_out_header}\n{lines}") == [[], [2, 3, 4, 9]]
  expect sold_out_days(sold_out_header) == [[], []]
}

test "the other columns of a sold-out line are ignored" {
  sheet = "\u{feff}Rooms;Nights;town;hotel;first_night;\r\nnone left;1;Rome;Aurora;2027-05-07;x\r\n"
  expect sold_out_days(sheet) == [[7], []]
}

test "a hotel can be sold out for any number of nights" {
  expect sold_out_days("{sold_out_header}\nRome,Aurora,2027-05-30,72057594037927936")
    == [[30, 31], []]
}

test "a bad sold-out line is refused, with its number" {
  (line, fault) = each(
    ("Siena,Borgo,2027-05-01,2", "the tour has no hotel Borgo in Siena"),
    ("Rome,Borgo,2027-02-30,2", "first_night"),
    ("Rome,Borgo,2027-05-01,0", "nights"),
    ("Rome,Borgo,2027-05-01,-1", "nights"),
  )
  expect sold_out_days("{sold_out_header}\nRome,Aurora,2027-05-01,1\n{line}") fails Mistake {
    message,
  }
    and message.contains("line 3")
    and message.contains(fault)
}

table Sheet  | heading: Str                         | lines: List<Text> {
  departures | "date,rooms"                         | ["2027-05-01,1", "2027-05-02,2", "2027-05-03,3", "2027-05-04,4"]
  blocks     | header                               | [1, 2, 3, 4].map(day => "Rome,Borgo,{may(day)},1,{day}")
  terms      | "town,hotel,from,price,release_days" | [1, 2, 3, 4].map(day => "Rome,Borgo,{may(day)},{day},0")
  sold_out   | sold_out_header                      | [1, 2, 3, 4].map(day => "Rome,Borgo,{may(day)},1")
}

// How many of the sheet's four lines are read from this text, or none if it's refused.
fn Sheet.lines_read(self, text: Str) -> Int? {
  tour = tour_with("Rome", "Borgo")
  {
    [1, 2, 3, 4].count(day => {
      night = may(day).day_number()
      match self {
        :departures => read_departures(text, tour).any(departure => departure.date == may(day))
        :blocks => read_blocks(text, tour).rooms.at(0, night) == day
        :terms => read_terms(text, tour, may(1)).rate_on(0, night)?.price == day * 100
        :sold_out => read_sold_out(text, tour).has(0, night)
      }
    })
  } catch _ {
    return none
  }
}

// What a planner might type in a column of notes.
table Note     | has_stray_quote: Bool | text: Str {
  empty        | false                 | ""
  ditto        | true                  | `"`
  dated        | false                 | "booked 2027-01-04"
  saved_ditto  | false                 | `""""`
  two_lines    | false                 | "\"Anna,\nthen Bruno\""
  phone_number | false                 | "\"call\n0039-06-1234567\""
  opening      | true                  | `"Anna`
  closing      | true                  | `Anna"`
}

// `notes` has its heading, and then one for each line. A `place` is taken modulo the row's size.
data NoteColumn { place: u8, notes: [Note; 5] }

fn Sheet.with_notes(self, column: NoteColumn, separator: Str, ending: Str) -> Text {
  var text = ""
  for row, line in [Text(@heading)] + @lines {
    var cells = line.split(',').map(cell => Text(cell))
    cells.insert(Int(column.place) % (cells.size + 1), column.notes[row].text)
    text.add("{cells.join(separator)}{ending}")
  }

  text
}

test "whatever its notes, a sheet is read whole or refused, and only for a stray quote mark" (
  column: NoteColumn,
  has_semicolons: Bool,
  has_returns: Bool,
) {
  for sheet in Sheet.all {
    separator = if has_semicolons { ";" } else { "," }
    read =
      sheet.lines_read(sheet.with_notes(column, separator, if has_returns { "\r\n" } else { "\n" }))
    expect read == 4 or (read is none and column.notes.any(note => note.has_stray_quote))
  }
}

test "no two ditto marks hide a line, in any sheet, column or rows" {
  sheet = each(Sheet.all)
  var notes = [Note.empty; 5]
  last = each(1..5)
  (notes[each(0..last)], notes[last]) = (:ditto, :ditto)
  expect sheet.lines_read(sheet.with_notes(NoteColumn { place: u8(each(0..6)), notes }, ",", "\n"))
    is none
}

test "a note that may hide a line is refused with the line on which its own cell begins" {
  for (sheet, line) in [
    ("a,date,rooms,b\n\"x\ny\r\nz\",2027-05-01,1,\"\n,2027-05-02,1,\"", 4),
    ("\n\ndate,rooms,\"\n2027-05-01,1,\"\n2027-05-02,1,", 3),
    ("date,rooms,Rooms\n\n2027-05-01,1,\"\n2027-05-02,1,\"", 3),
  ] {
    expect mistake_in_departures(sheet).starts_with("line {line}: the quote mark")
  }
}

test "a note's date has four digits, two and two, even if there's no such day" {
  for (note, is_refused) in [
    ("2027-05-15\n", true),
    ("\r2027-02-30", true),
    ("x\n1-2027-05-15-2027-05-17T10", true),
    ("2027-05-15", false),
    ("x\n15/05/2027 2027-5-15 2027-05 12027-05-15 2027-05-150 2027-05x-15", false),
  ] {
    expect (mistake_in_departures("date,rooms,\n2027-05-01,1,\"{note}\"") != "none") == is_refused
  }
}
