import system { FakeDisk }
import ./fixtures { disk_with_trip, stay_of, write_example }
import ./rooms { date_of }
import ./storage

with Fs, Disk, FileInfo, FileControl = disk_with_trip()

fn housed(check_in: Int, check_out: Int) -> Booking {
  Booking { stay: stay_of(check_in, check_out, 1), rank: 0 }
}

fn unhoused(check_in: Int, check_out: Int) -> Booking {
  Booking { stay: stay_of(check_in, check_out, 1), rank: none }
}

fn nights_at(hotel: HotelId, bookings: [Booking]) -> List<Night> {
  held_nights(bookings).filter(key => key.0 == hotel).map(key => key.1).sorted()
}

test "a shortage reaches earlier and later through stays that overlap, in any order" {
  bookings = [housed(0, 2), housed(5, 7), unhoused(3, 4), housed(1, 3), housed(2, 6)]
  hotel = each(0..2)
  expect nights_at(hotel, bookings) == [0, 1, 2, 3, 4, 5, 6]
  expect nights_at(hotel, bookings.reversed()) == [0, 1, 2, 3, 4, 5, 6]
}

test "it doesn't reach a group that leaves as it begins, or arrives as it ends" {
  expect nights_at(0, [housed(0, 2), unhoused(2, 4), housed(4, 6)]) == [2, 3]
}

test "it doesn't reach another town, or pass through one" {
  elsewhere = Booking { stay: Stay { ..stay_of(0, 9, 1), ranking: [2] }, rank: 0 }
  bookings = [elsewhere, unhoused(2, 4), housed(5, 7)]
  expect nights_at(0, bookings) == [2, 3] and nights_at(2, bookings).is_empty()
}

test "the example holds a few nights in three towns, in each of their hotels" {
  write_example()
  trial = storage.open("trip").trial
  for town in trial.tour.towns {
    days: List<Text> = match town.name {
      "Rome" => ["07-03", "07-04", "07-05", "07-06", "07-07"]
      "Florence" => ["06-16", "06-17"]
      "Siena" => ["07-02", "07-03", "07-04"]
      else => []
    }

    for hotel in town.hotels {
      expect nights_at(hotel.id, trial.report.outlook.now.bookings).map(night => "{date_of(night)}")
        == days.map(day => "2027-{day}")
    }
  }
}
