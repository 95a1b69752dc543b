import io
import system { FakeDisk }
import ./fixtures { disk_with_trip, negated, saved_lines, stay_of, write_example, write_rome }
import ./rooms { date_of }
import ./screen { Screen, still_held }
import ./storage

with Fs, Disk, FileInfo, FileControl = disk_with_trip()

fn housed(check_in: Int, check_out: Int) -> Booking {
  Booking { stay: stay_of(check_in, check_out, 1), rank: 0 }
}

fn unhoused(check_in: Int, check_out: Int) -> Booking {
  Booking { stay: stay_of(check_in, check_out, 1), rank: none }
}

fn nights_at(hotel: HotelId, bookings: [Booking]) -> List<Night> {
  held_nights(bookings).filter(key => key.0 == hotel).map(key => key.1).sorted()
}

test "a shortage reaches earlier and later through stays that overlap, in any order" {
  bookings = [housed(0, 2), housed(5, 7), unhoused(3, 4), housed(1, 3), housed(2, 6)]
  hotel = each(0..2)
  expect nights_at(hotel, bookings) == [0, 1, 2, 3, 4, 5, 6]
  expect nights_at(hotel, bookings.reversed()) == [0, 1, 2, 3, 4, 5, 6]
}

test "it doesn't reach a group that leaves as it begins, or arrives as it ends" {
  expect nights_at(0, [housed(0, 2), unhoused(2, 4), housed(4, 6)]) == [2, 3]
}

test "it doesn't reach another town, or pass through one" {
  elsewhere = Booking { stay: Stay { ..stay_of(0, 9, 1), ranking: [2] }, rank: 0 }
  bookings = [elsewhere, unhoused(2, 4), housed(5, 7)]
  expect nights_at(0, bookings) == [2, 3] and nights_at(2, bookings).is_empty()
}

test "the example holds a few nights in three towns, in each of their hotels" {
  write_example()
  trial = storage.open("trip").trial
  for town in trial.tour.towns {
    days: List<Text> = match town.name {
      "Rome" => ["07-03", "07-04", "07-05", "07-06", "07-07"]
      "Florence" => ["06-16", "06-17"]
      "Siena" => ["07-02", "07-03", "07-04"]
      else => []
    }

    for hotel in town.hotels {
      expect nights_at(hotel.id, trial.report.outlook.now.bookings).map(night => "{date_of(night)}")
        == days.map(day => "2027-{day}")
    }
  }
}

test "giving back the listed rooms costs no group its hotel if one hotel agrees and one doesn't" {
  write_rome(1, 1, [("A", 10), ("B", 5), ("C", 10)], [(1, 15), (1, 10), (1, 20)])
  var screen = Screen.new()
  _ = screen.press("s")
  expect saved_lines("request.csv") == ["Rome,A,2027-05-01,1,5", "Rome,B,2027-05-01,1,25"]

  for line in saved_lines("give-back.csv") { io.append_lines("trip/blocks.csv", negated(line)) }
  io.append_lines("trip/blocks.csv", "Rome,A,2027-05-01,1,5")
  expect screen.press("r").contains("│Rome 1 1 3 X │")
}

test "a shortage holds the nights of the stays that lead to it, until it's settled" {
  write_rome(2, 10, [("A", 10), ("B", 6)], [(1, 10), (2, 8), (3, 5), (4, 5), (6, 4)])
  var screen = Screen.new()
  expect screen.press("s").contains("│Rome 2 1 X 1 1 1 │")
  text = screen.press("4")
  expect text.contains("give back 72\n") and text.contains("\n40 room-nights are {still_held}")
  expect saved_lines("request.csv") == ["Rome,B,2027-05-02,2,2"]
  expect saved_lines("give-back.csv")
    == ["Rome,A,2027-05-06,2,6", "Rome,A,2027-05-08,3,10", "Rome,B,2027-05-06,5,6"]

  io.append_lines("trip/blocks.csv", "Rome,B,2027-05-02,2,2")
  settled = screen.press("rs")
  expect settled.contains("X 0 short") and settled.contains("give back 100\n")
  expect not settled.contains("held")
  expect saved_lines("give-back.csv") == [
    "Rome,A,2027-05-03,1,5",
    "Rome,A,2027-05-05,1,5",
    "Rome,A,2027-05-06,2,6",
    "Rome,A,2027-05-08,3,10",
    "Rome,B,2027-05-01,1,6",
    "Rome,B,2027-05-04,7,6",
  ]
}

test "the example gives back all but the rooms around its shortages" {
  write_example()
  var screen = Screen.new()
  text = screen.press("4")
  expect text.contains("X 3 short ! 14 missed request 38 give back 9,924\n")
  expect text.contains("\n176 room-nights are {still_held}")

  moved = screen.press("1jjJ4")
  expect moved.contains("X 1 short") and moved.contains("request 10 (-28) give back 9,940\n")
  expect moved.contains("\n92 room-nights are {still_held}")
}
