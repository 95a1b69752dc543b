// Compares the program, from the text of its files to the text of its lists, with a slow model that
// follows the spec's words and shares none of its code.
import time { Date }
import ./fixtures { may }
import ./folder
import ./sheets

// So few days and rooms that groups are always in each other's way.
type Day = Int where 1 <= it <= 14
type Few = Int where 1 <= it <= 4

table Inn | town: Str {
  aurora  | "Rome"
  borgo   | "Rome"
  corso   | "Rome"
  duomo   | "Pisa"
  elba    | "Pisa"
}

data Group { day: Day, rooms: Few }
data Block { inn: Inn, day: Day, nights: Day, rooms: Few }

type Move =
  | stop(at: Few, Direction)
  | night(at: Few, Direction)
  | hotel(at: Few, rank: Few, Direction)

const tour_json = """
  \{"name": "Loop",
   "stops": [\{"town": "Rome", "nights": 3}, \{"town": "Pisa", "nights": 1},
     \{"town": "Rome", "nights": 1},
     \{"town": "Pisa", "nights": 2, "visits": [\{"name": "Tower", "day": 3, "closed_on": ["monday"]}]}],
   "towns": [\{"name": "Rome", "hotels": ["aurora", "borgo", "corso"]},
     \{"name": "Pisa", "hotels": ["duomo", "elba"]}]}
  """

data ModelStop { town: Text, nights: Int, has_tower: Bool = false }

data Model {
  stops: List<ModelStop> = [
    ModelStop { town: "Rome", nights: 3 },
    ModelStop { town: "Pisa", nights: 1 },
    ModelStop { town: "Rome", nights: 1 },
    ModelStop { town: "Pisa", nights: 2, has_tower: true },
  ],
  ranked: Map<Text, List<Inn>> =
    Map.of_pairs([("Rome", [:aurora, :borgo, :corso]), ("Pisa", [:duomo, :elba])]),
}

fn step_of(direction: Direction) -> Int {
  if direction is :up { -1 } else { 1 }
}

fn Model.apply(edit self, move: Move) {
  match move {
    :stop(at, direction) => {
      to = at - 1 + step_of(direction)
      if 0 <= to < 4 { @stops.swap(at - 1, to) }
    }
    :night(at, direction) => {
      to = at - 1 + step_of(direction)
      if 0 <= to < 4 and @stops[at - 1].nights > 1 {
        @stops[at - 1].nights -= 1
        @stops[to].nights += 1
      }
    }
    :hotel(at, rank, direction) => {
      edit inns = @ranked[@stops[at - 1].town]
      from = (rank - 1) % inns.size
      to = from + step_of(direction)
      if 0 <= to < inns.size { inns.swap(from, to) }
    }
  }
}

// A line for each stay, by departure. Days count from the end of April, so Mondays are 3, 10, ….
fn Model.stays(self, groups: [Group], blocks: [Block]) -> List<Text> {
  var free = Map<(Inn, Int), Int>(), lines = List<Text>()
  for block in blocks {
    for day in block.day..block.day + block.nights {
      free.get_or_insert((block.inn, day), 0) += block.rooms
    }
  }

  for start in 1..=14 {
    for group in groups.filter(listed => listed.day == start) {
      var arrival = start
      for stop in @stops {
        days = List.filled_by(stop.nights, at => arrival + at)
        inn = @ranked[stop.town]
          .filter(candidate => days.all(day => (free.get((candidate, day)) else 0) >= group.rooms))
          .first()
        if inn is some(chosen) {
          for day in days { free[(chosen, day)] -= group.rooms }
        }

        misses = stop.has_tower and (stop.nights < 2 or (arrival + 2) % 7 == 3)
        lines.push("{may(arrival)} {inn?.name else "none"} short={inn is none} misses={misses}")
        arrival += stop.nights
      }
    }
  }

  lines
}

fn App.apply(edit self, move: Move) {
  (:stop(at, _) | :night(at, _) | :hotel(at, _, _)) = move
  @go_to(Cell { departure: 0, stop: at - 1 })
  match move {
    :stop(_, direction) => @move_stop(direction)
    :night(_, direction) => @move_night(direction)
    :hotel(_, rank, direction) => {
      @pick_next_hotel(rank - 1 - @hotel)
      @move_hotel(direction)
    }
  }
}

fn App.stays(self) -> List<Text> {
  report = @trial.report
  var lines = List<Text>()
  for departure in 0..@trial.season.departures.size {
    for stop in 0..4 {
      cell = Cell { departure, stop }
      booking = report.booking(cell)
      inn = if booking.rank is some(rank) {
        @trial.tour.town_at(stop).hotels[rank].name[..]
      } else {
        "none"
      }

      short = report.problems.has(Problem { cell, trouble: :no_hotel })
      misses = report.problems.has(Problem { cell, trouble: :missed_visit(0) })
      lines.push(
        "{Date.from_day_number(booking.stay.check_in)} {inn} short={short} misses={misses}"
      )
    }
  }

  lines
}

fn open(groups: [Group], blocks: [Block]) -> App {
  departures = groups.map(group => "{may(group.day)},{group.rooms}\n")
  lines = blocks.map(b => "{b.inn.town},{b.inn.name},{may(b.day)},{b.nights},{b.rooms}\n")
  App.new(folder.parse(Sources {
    tour: copy tour_json.bytes,
    departures: concat(["date,rooms\n", departures.join("")]),
    blocks: concat(["town,hotel,first_night,nights,rooms\n", lines.join("")]),
  }))
}

test "every stay agrees with the model after each move" (
  first: Group,
  others: List<Group>,
  blocks: List<Block>,
  moves: List<Move>,
) {
  groups = [first] + others
  var app = open(groups, blocks), model = Model {}
  expect app.stays() == model.stays(groups, blocks)
  for move in moves {
    app.apply(move)
    model.apply(move)
    expect app.stays() == model.stays(groups, blocks)
  }
}

// The season once these lines have been added to blocks.csv.
fn App.with_lines(self, lines: [Text]) -> App {
  sources = Sources { ..@sources, blocks: concat([@sources.blocks, lines.join("\n")]) }
  App.new(folder.parse_for(@trial.tour, sources))
}

test "the lists, as they're written, do what they promise" (
  first: Group,
  others: List<Group>,
  blocks: List<Block>,
  moves: List<Move>,
) {
  var app = open([first] + others, blocks)
  for move in moves { app.apply(move) }

  outlook = app.trial.report.outlook
  added = sheets.write_list(outlook.request, app.trial.tour).lines()[1..].map(line => Text(line))
  removed = sheets.write_list(outlook.give_back, app.trial.tour).lines()[1..].map(line => {
    (start, rooms) = line.cut_last(',')
    "{start},-{rooms else panic("a line has cells")}"
  })

  expect app.with_lines(removed).stays() == app.stays()
  expect app.with_lines(added).trial.report.totals().short_stays == 0
  expect app.with_lines(added + removed).trial.report.totals().short_stays == 0
}
