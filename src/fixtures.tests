// Small blocks, stays, tours and folders for the tests to share.
import io
import system { FakeDisk }
import time { Date }
import ./folder
import ./housing { Stay }
import ./rooms { RoomCounts }
import ./season { Departure, Season }
import ./sold_out { SoldOut }
import ./storage
import ./tour { Hotel, Stop, Tour, Town }
import ./tour_file
import ./visits { Visit }

// Each row is a hotel's block, from night 0 on.
pub fn blocks_of(rows: [List<Size>]) -> RoomCounts {
  var blocks = RoomCounts.new()
  for hotel, row in rows {
    for night, count in row { blocks.add(hotel, night, night + 1, count) }
  }

  blocks
}

// A stay in a town that ranks hotel 0 above hotel 1.
pub fn stay_of(check_in: Int, check_out: Int, count: Size) -> Stay {
  Stay { check_in, check_out, rooms: count, ranking: [0, 1] }
}

pub fn may(day: Int) -> Date { Date.of(2027, 5, day) else panic("that's a day in May") }

pub fn date(text: Str) -> Date { Date.parse(text) else panic("that's a date") }

// Two nights in Rome, one in Siena and two in Florence, where the Uffizi is closed on Mondays.
pub fn small_tour() -> Tour {
  uffizi = Visit { name: "Uffizi", day: 3, closed_on: [:monday] }
  Tour.new(
    "Tuscany",
    [
      Town {
        name: "Rome",
        hotels: [Hotel { id: 0, name: "Aurora" }, Hotel { id: 1, name: "Borgo" }],
      },
      Town { name: "Siena", hotels: [Hotel { id: 2, name: "Campo" }] },
      Town { name: "Florence", hotels: [Hotel { id: 3, name: "Duomo" }] },
    ],
    [
      Stop { town: 0, nights: 2 },
      Stop { town: 1, nights: 1 },
      Stop { town: 2, nights: 2, visits: [uffizi] },
    ],
  )
}

pub fn tour_with(town: Str, hotel: Str) -> Tour {
  hotels: List<Hotel> = [Hotel { id: 0, name: hotel }]
  Tour.new("Odd", [Town { name: town, hotels }], [Stop { town: 0, nights: 1 }])
}

// The stops in a few words, such as "Rome 2, Siena 1".
pub fn route_of(tour: Tour) -> Text {
  tour.stops.map(stop => "{tour.towns[stop.town].name} {stop.nights}").join(", ")
}

// Groups of 10 rooms that leave on these days of May. `small_tour`'s hotels each have a block of 10
// all month.
pub fn season_of(days: [Int]) -> Season {
  var blocks = RoomCounts.new()
  for hotel in 0..4 {
    blocks.add(hotel, may(1).day_number(), may(31).day_number() + 1, 10)
  }

  departures = days.map(day => Departure { date: may(day), rooms: 10 })
  Season.new(departures, blocks, none, SoldOut.new())
}

// The folder "trip" has `small_tour`, and the same season as `season_of([4, 5])`.
pub fn disk_with_trip() -> FakeDisk {
  var blocks = "town,hotel,first_night,nights,rooms\n"
  for hotel in ["Rome,Aurora", "Rome,Borgo", "Siena,Campo", "Florence,Duomo"] {
    blocks.add("{hotel},2027-05-01,31,10\n")
  }

  var disk = FakeDisk.new()
  disk.files["trip/tour.json"] = tour_file.write(small_tour()).into_bytes()
  disk.files["trip/departures.csv"] = copy "date,rooms\n2027-05-04,10\n2027-05-05,10\n".bytes
  disk.files["trip/blocks.csv"] = blocks.into_bytes()
  disk
}

// Replaces tour.json in "trip" with a tour that has one stop, in Rome.
pub fn write_rome_tour(nights: Int, hotels: [Text]) {
  stop = `{"town": "Rome", "nights": ` + "{nights}}"
  town = `{"name": "Rome", "hotels": ` + "[{hotels.map(name => "\"{name}\"").join(", ")}]}"
  io.save("trip/tour.json", "\{\"name\": \"Rome\", \"stops\": [{stop}], \"towns\": [{town}]}")
}

// Each pair is a day of May and the group's rooms.
pub fn write_departures(groups: [(Int, Int)]) {
  write_sheet("departures.csv", "date,rooms", groups.map(((day, rooms)) => "{may(day)},{rooms}"))
}

pub fn write_blocks(lines: [Text]) {
  write_sheet("blocks.csv", "town,hotel,first_night,nights,rooms", lines)
}

pub fn write_terms(lines: [Text]) {
  write_sheet("terms.csv", "town,hotel,from,price,release_days", lines)
}

pub fn write_sold_out(lines: [Text]) {
  write_sheet("sold-out.csv", "town,hotel,first_night,nights", lines)
}

fn write_sheet(name: Str, header: Str, lines: [Text]) {
  io.save("trip/{name}", "{header}\n{lines.join("\n")}\n")
}

// Gives every hotel of the tour in "trip" this price, and 30 release days.
pub fn write_terms_at(price: Int) {
  write_terms(tour_file.read(io.read("trip/tour.json")).towns.flat_map(town => {
    town.hotels.map(hotel => "{town.name},{hotel.name},2027-05-01,{price},30")
  }))
}

// A stop in Rome whose blocks are all for `block_nights` from 1 May. `blocks` has each hotel's name
// and its rooms.
pub fn write_rome(nights: Int, block_nights: Int, blocks: [(Str, Int)], departures: [(Int, Int)]) {
  write_rome_tour(nights, blocks.map(((name, _)) => Text(name)))
  write_blocks(blocks.map(((name, rooms)) => "Rome,{name},{may(1)},{block_nights},{rooms}"))
  write_departures(departures)
}

// A group of 10 on 1 May, which lacks 6 rooms at A on both nights. B has no block.
pub fn write_short() {
  write_rome_tour(2, ["A", "B"])
  write_blocks(["Rome,A,2027-05-01,2,4"])
  write_departures([(1, 10)])
}

// Groups of 10 on 1, 8 and 15 May, with just their rooms at A.
pub fn write_weekly() {
  write_rome_tour(2, ["A", "B"])
  write_blocks(["Rome,A,2027-05-01,2,10", "Rome,A,2027-05-08,2,10", "Rome,A,2027-05-15,2,10"])
  write_departures([(1, 10), (8, 10), (15, 10)])
}

// Two nights in Rome, where the second of three groups is short. Hotel A has two prices.
pub fn write_rome_with_terms() {
  write_rome_tour(2, ["A", "B"])
  write_blocks(["Rome,A,2027-05-01,10,10", "Rome,B,2027-05-01,4,6"])
  write_departures([(1, 10), (2, 8), (6, 4)])
  write_terms(["Rome,A,2027-05-10,120,45", "Rome,A,2027-05-03,89.50,30", "Rome,B,2027-05-01,60,14"])
}

// A stop of seven nights, where the first departure is short on its last night.
pub fn write_long_stay() {
  write_rome_tour(7, ["A"])
  write_blocks(["Rome,A,2027-02-01,6,10"])
  io.save(
    "trip/departures.csv",
    "Date,Rooms\n2027-02-01,10\n2027-05-01,10\n2027-06-01,10\n2028-01-03,10\n",
  )
}

pub fn replace_in(name: Str, before: Str, after: Str) {
  text = io.read_text("trip/{name}")
  if not text.contains(before) { panic("{name} has no {before}") }
  io.save("trip/{name}", text.replace(before, after))
}

// Adds a last column to a sheet or a list, with these notes on its first lines.
pub fn add_notes(name: Str, notes: [Text]) {
  column = [Text("notes")] + notes
  var text = ""
  for row, line in io.read_text("trip/{name}").lines() {
    text.add("{line},{column.get(row) else ""}\n")
  }

  io.save("trip/{name}", text)
}

pub fn saved_lines(name: Str) -> List<Text> {
  io.read_text("trip/{name}").lines()[1..].map(line => Text(line))
}

pub fn saved_route() -> Text { route_of(tour_file.read(io.read("trip/tour.json"))) }

// Why the folder can't be opened, or "none".
pub fn refusal() -> Text {
  _ = storage.open("trip", date("2027-01-08")) catch folder.BadFile(bad) { return bad.text() }
  "none"
}

const example_files = embed "../example/"

// Replaces the files in "trip" with those of example/.
pub fn write_example() {
  for (name, bytes) in example_files { io.save("trip/{name}", bytes) }
}

// A list's line, with a minus before its rooms.
pub fn negated(line: Str) -> Text {
  (start, rooms) = line.cut_last(',')
  "{start},-{rooms else panic("a line has cells")}"
}
