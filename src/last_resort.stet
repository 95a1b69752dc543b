// Why a sold-out night is only asked for as a last resort. There's no code here, only proofs.
import ./held { is_in_town }
import ./housing { Booking, Stay, taken }
import ./rooms { HotelId, Night, RoomCounts }
import ./search { Round, is_pass, is_search }
import ./sold_out { SoldOut }

// Whether every hotel in a stay's town is sold out on at least one of its nights.
pub spec fn is_sold_out_everywhere(stay: Stay, sold_out: SoldOut) -> Bool {
  every hotel in stay.ranking {
    any night in stay.check_in..stay.check_out { sold_out.has(hotel, night) }
  }
}

pub proof fn the_search_adds_nothing_sold_out(
  stays: [Stay],
  sold_out: SoldOut,
  blocks: RoomCounts,
  rounds: [Round],
  enlarged: RoomCounts,
  hotel: HotelId,
  night: Night,
) {
  require is_search(rounds, stays, sold_out, blocks, enlarged) and sold_out.has(hotel, night)
  require every stay in stays {
    not (is_in_town(stay, hotel, night) and is_sold_out_everywhere(stay, sold_out))
  }

  claim enlarged.at(hotel, night) == blocks.at(hotel, night)

  if rounds.last() is some(last) {
    the_search_adds_nothing_sold_out(
      stays,
      sold_out,
      blocks,
      rounds[..rounds.size - 1],
      last.before,
      hotel,
      night,
    )
    a_pass_takes_nothing_sold_out(
      stays,
      sold_out,
      last.before,
      last.bookings,
      last.is_last_resort(),
      hotel,
      night,
      stays.size,
    )
  }
}

proof fn a_pass_takes_nothing_sold_out(
  stays: [Stay],
  sold_out: SoldOut,
  blocks: RoomCounts,
  asked: [Booking],
  is_last_resort: Bool,
  hotel: HotelId,
  night: Night,
  count: Int,
) {
  require is_pass(asked, stays, blocks, sold_out, is_last_resort) and 0 <= count <= stays.size
  require sold_out.has(hotel, night)
  require every stay in stays {
    not (is_in_town(stay, hotel, night) and is_sold_out_everywhere(stay, sold_out))
  }

  claim taken(asked[..count], hotel, night) <= blocks.at(hotel, night)

  if count > 0 {
    a_pass_takes_nothing_sold_out(
      stays,
      sold_out,
      blocks,
      asked,
      is_last_resort,
      hotel,
      night,
      count - 1,
    )
  }
}
