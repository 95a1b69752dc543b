// Compares the program with the model, from the text of its files to the text of its lists.
import time { Date }
import ./fixtures { may }
import ./folder
import ./model { Lists, Move, Plan, Sheets }
import ./sheets { write_list }

fn App.apply(edit self, move: Move) {
  (:stop(at, _) | :night(at, _) | :hotel(at, _, _)) = move
  @go_to(Cell { departure: 0, stop: at - 1 })
  match move {
    :stop(_, direction) => @move_stop(direction)
    :night(_, direction) => @move_night(direction)
    :hotel(_, rank, direction) => {
      @pick_next_hotel(rank - 1 - @hotel)
      @move_hotel(direction)
    }
  }
}

fn App.stays(self) -> List<Text> {
  report = @trial.report
  var lines = List<Text>()
  for departure in 0..@trial.season.departures.size {
    for stop in 0..4 {
      cell = Cell { departure, stop }
      booking = report.booking(cell)
      inn = if booking.rank is some(rank) {
        @trial.tour.town_at(stop).hotels[rank].name[..]
      } else {
        "none"
      }

      short = report.problems.has(Problem { cell, trouble: :no_hotel })
      misses = report.problems.has(Problem { cell, trouble: :missed_visit(0) })
      lines.push(
        "{Date.from_day_number(booking.stay.check_in)} {inn} short={short} misses={misses}"
      )
    }
  }

  lines
}

fn stays_of(plan: Plan, sheets: Sheets) -> List<Text> {
  plan.lodgings(sheets).map(stay => {
    "{may(stay.days[0])} {stay.inn?.name else "none"} short={stay.inn is none} misses={stay.misses}"
  })
}

fn App.lists(self) -> Lists {
  outlook = @trial.report.outlook
  Lists.read(write_list(outlook.request, @trial.tour), write_list(outlook.give_back, @trial.tour))
}

fn open(sheets: Sheets) -> App {
  App.new(folder.parse(Sources {
    tour: Plan {}.tour_json().into_bytes(),
    departures: sheets.departures_csv().into_bytes(),
    blocks: sheets.blocks_csv().into_bytes(),
  }))
}

test "every stay and both lists agree with the model after each move" (
  sheets: Sheets,
  moves: List<Move>,
) {
  var app = open(sheets), plan = Plan {}
  expect app.stays() == stays_of(plan, sheets) and app.lists() == plan.lists(sheets)
  for move in moves {
    app.apply(move)
    _ = plan.apply(move)
    expect app.stays() == stays_of(plan, sheets) and app.lists() == plan.lists(sheets)
  }
}

test "rooms are requested in just the towns where a group is short" (sheets: Sheets) {
  request = open(sheets).lists().request
  lodgings = Plan {}.lodgings(sheets)
  for town in ["Rome", "Pisa"] {
    expect request.any(night => night.starts_with(town))
      == lodgings.any(stay => stay.town == town and stay.inn is none)
  }
}

// The season once these lines have been added to blocks.csv.
fn App.with_lines(self, lines: [Text]) -> App {
  sources = Sources { ..@sources, blocks: concat([@sources.blocks, lines.join("\n")]) }
  App.new(folder.parse_for(@trial.tour, sources))
}

test "the lists, as they're written, do what they promise" (sheets: Sheets, moves: List<Move>) {
  var app = open(sheets)
  for move in moves { app.apply(move) }

  outlook = app.trial.report.outlook
  added = write_list(outlook.request, app.trial.tour).lines()[1..].map(line => Text(line))
  removed = write_list(outlook.give_back, app.trial.tour).lines()[1..].map(line => {
    (start, rooms) = line.cut_last(',')
    "{start},-{rooms else panic("a line has cells")}"
  })

  expect app.with_lines(removed).stays() == app.stays()
  expect app.with_lines(added).trial.report.totals().short_stays == 0
  expect app.with_lines(added + removed).trial.report.totals().short_stays == 0
}
