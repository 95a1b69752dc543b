// A tour and a season, with a report that can't fall behind them.
import ./housing { is_in_turn }
import ./report { Report }
import ./season { Season }
import ./tour { Tour }

pub type Trial {
  pub readonly tour: Tour,
  pub readonly season: Frozen<Season>,
  pub readonly report: Report,
}
  claim @report == Report.new(@tour, @season)
  claim is_in_turn(@report.outlook.now.bookings, @season.blocks)

pub fn Trial.new(take tour: Tour, take season: Frozen<Season>) -> Trial {
  claim result.tour == tour and identical(result.season, season)

  Trial { report: Report.new(tour, season), tour, season }
}
