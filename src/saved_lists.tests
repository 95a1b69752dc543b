import ./fixtures { blocks_of, may, small_tour, tour_with }
import ./sheets { read_blocks }
import ./tour { Hotel, Stop, Town }

const header = "town,hotel,first_night,nights,rooms"

fn header_of(blocks: Str) -> Header { read_blocks(blocks, small_tour()).header }

test "a list has the capitals of the blocks' headings, and they aren't notes" {
  capitals = "Rooms,Town,HOTEL,First_Night,nights,Notes"
  list = write_rooms(blocks_of([[4]]), small_tour(), header_of(capitals))
  expect list.lines() == [capitals, "4,Rome,Aurora,1970-01-01,1,"]
  expect not ListFile.request.has_notes(list, small_tour())
}

test "of two headings that differ in their capitals, the one with any is over notes" {
  expect ListFile.request.has_notes("{header},Rooms\nRome,Borgo,2027-05-01,1,5,asked", small_tour())
}

test "the order of the columns leaves out capitals, spaces and the headings of notes" {
  expect header_of("Rooms;sent; TOWN;hotel;First_Night;;nights;rooms").column_order()
    == header_of(header).column_order()
}

test "a list joins nights in a row that have the same count, within one hotel" {
  list =
    write_rooms(blocks_of([[4, 4, 0, 4, 5], [0, 0, 0, 0, 0, 5]]), small_tour(), header_of(header))
  expect list.starts_with("\u{feff}")
  expect list.lines() == [
    header,
    "Rome,Aurora,1970-01-01,2,4",
    "Rome,Aurora,1970-01-04,1,4",
    "Rome,Aurora,1970-01-05,1,5",
    "Rome,Borgo,1970-01-06,1,5",
  ]
}

test "a hotel's name can't run as a formula, and still reads back" {
  town = Town { name: "Aix, \"old\" town", hotels: [Hotel { id: 0, name: "=1+1" }] }
  tour = Tour.new("Odd", [town], [Stop { town: 0, nights: 1 }])
  list = write_rooms(blocks_of([[3]]), tour, header_of(header))
  expect list.contains("'=1+1") and read_blocks(list, tour).rooms.at(0, 0) == 3
}

type Few = Size where it <= 2

test "a list reads back as the same rooms" (a: List<Few>, b: List<Few>, c: List<Few>) {
  counts = blocks_of([a.map(n => Size(n)), b.map(n => Size(n)), [], c.map(n => Size(n))])
  again = read_blocks(write_rooms(counts, small_tour(), header_of(header)), small_tour()).rooms
  expect again.beyond(counts).room_nights() == 0 and counts.beyond(again).room_nights() == 0
}

// What a spreadsheet, or a reader of CSV, treats specially.
table Piece       | text: Str {
  letter          | "é"
  space           | " "
  wide_space      | "\u{a0}"
  tab             | "\t"
  comma           | ","
  semicolon       | ";"
  bar             | "|"
  quote           | "\""
  apostrophe      | "'"
  equals          | "="
  minus           | "-"
  line_feed       | "\n"
  carriage_return | "\r"
  order_mark      | "\u{feff}"
}

data OddName { start: List<Piece>, middle: Middle, end: List<Piece> }

table Middle | text: Str {
  word       | "x"
  digits     | "007"
  truth      | "true"
}

fn OddName.text(self) -> Text {
  @start.map(piece => piece.text).join("") + @middle.text + @end.map(piece => piece.text).join("")
}

fn reads_back(town: Str, hotel: Str) -> Bool {
  tour = tour_with(town, hotel)
  run = NightRun { hotel: 0, first: 0, nights: 1, rooms: 3 }
  deadline = Deadline { date: may(1), run, value: Money { cents: 26850 }, status: :give_back }
  [
    header,
    "rooms;nights;first_night;hotel;town;",
    header.replace(",", "\t"),
    header.replace(",", "|"),
  ].all(blocks => {
    list = write_rooms(blocks_of([[3]]), tour, header_of(blocks))
    deadlines = write_deadlines([deadline], tour, header_of(blocks))
    read_rooms(list, tour).rooms.at(0, 0) == 3
      and read_blocks(list, tour).rooms.at(0, 0) == 3
      and not ListFile.request.has_notes(list, tour)
      and read_deadlines(deadlines, tour).lines == [deadline]
      and not ListFile.deadlines.has_notes(deadlines, tour)
  })
}

test "a list reads back, whatever its town and its hotel are called" (
  town: OddName,
  hotel: OddName,
) {
  expect reads_back(town.text(), hotel.text())
}

test "a name that begins with a space and an apostrophe reads back" {
  expect reads_back("x", " '\rx") and reads_back(" '007", " '=x")
}

test "tabs in a name aren't taken for the separator" {
  expect reads_back("x", "\u{a0}\t\n\t\n\t007")
}

test "a name may have a line break and a date, since its column isn't ignored" {
  expect reads_back("x", "Opens\n2027-05-15")
}
