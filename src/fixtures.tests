// Small blocks and stays for the tests to share.
import ./housing { Stay }
import ./rooms { RoomCounts }

// Each row is a hotel's block, from night 0 on.
pub fn blocks_of(rows: [List<Size>]) -> RoomCounts {
  var blocks = RoomCounts.new()
  for hotel, row in rows {
    for night, count in row { blocks.add(hotel, night, night + 1, count) }
  }

  blocks
}

// A stay in a town that ranks hotel 0 above hotel 1.
pub fn stay_of(check_in: Int, check_out: Int, count: Size) -> Stay {
  Stay { check_in, check_out, rooms: count, ranking: [0, 1] }
}
