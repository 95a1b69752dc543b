// Compares the totals, the grid and the panel, as they're drawn, with the model.
import io
import ./fixtures { disk_with_trip, may }
import ./model { Lodging, Move, Plan, Sheets, rooms_used }
import ./screen { Screen }

with Fs, Disk, FileInfo, FileControl = disk_with_trip()

// Such as "Sat 1 May".
fn day_name(day: Int) -> Text {
  "{["Fri", "Sat", "Sun", "Mon", "Tue", "Wed", "Thu"][day % 7]} {day} May"
}

// The keys that make a move, from wherever the cursor is.
fn keys_for(move: Move) -> Text {
  (:stop(at, direction) | :night(at, direction) | :hotel(at, _, direction)) = move
  is_up = direction is :up

  // Leaving a row picks the first hotel again.
  "kjkkk{"j".repeat(at - 1)}" + match move {
    :stop(_, _) => if is_up { "K" } else { "J" }
    :night(_, _) => if is_up { "[" } else { "]" }
    :hotel(_, rank, _) => "\t".repeat(rank - 1) + if is_up { "+" } else { "-" }
  }
}

fn grid_rows(plan: Plan, lodgings: [Lodging]) -> List<Text> {
  List.filled_by(4, at => {
    marks = lodgings.chunks(4).map(trip => {
      stay = trip[at]
      rank = plan.ranked[stay.town].find_where(inn => stay.inn == inn)
      "{rank.map(found => "{found + 1}") else "X"}{if stay.misses { "!" } else { "" }}"
    })

    "│{plan.stops[at].town} {plan.stops[at].nights} {marks.join(" ")} │"
  })
}

// The panel's line for each hotel, at the stay that's housed in this turn.
fn hotel_rows(plan: Plan, sheets: Sheets, turn: Size) -> List<Text> {
  lodgings = plan.lodgings(sheets)
  stay = lodgings[turn]
  blocks = sheets.rooms()
  used = rooms_used(lodgings[..turn])
  plan.ranked[stay.town].map(inn => {
    free = stay.days.map(day => (blocks[Int(inn)][day] - used[Int(inn)][day], day))
    (least, worst_day) = free.sorted()[0]
    sold_out =
      free.first_where(((rooms, day)) => rooms < stay.group.rooms and sheets.is_sold_out(inn, day))
    verdict = if stay.inn == inn {
      "stays here"
    } else if least >= stay.group.rooms {
      "has space"
    } else if sold_out is some((_, day)) {
      "sold out {day_name(day)}"
    } else {
      "{stay.group.rooms - least} short {day_name(worst_day)}"
    }

    nights = free.map(((rooms, day)) => "{rooms}/{blocks[Int(inn)][day]}")
    "{inn.name} {verdict} {nights.join(" ")} │"
  })
}

// The panel's lines about the request, and about the groups that came first.
fn note_rows(plan: Plan, sheets: Sheets, turn: Size) -> List<Text> {
  lodgings = plan.lodgings(sheets)
  stay = lodgings[turn]
  var notes = List<Text>()
  granted = plan.lodgings_if_granted(sheets)[turn].inn else panic("everyone has an inn")
  if stay.inn != granted {
    notes.push("│If the request is granted, this group stays at {granted.name}. │")
  }

  for other in lodgings[..turn] {
    inn = other.inn else continue
    if other.town == stay.town and other.days.any(day => stay.days.has(day)) {
      rooms = other.group.rooms.with_noun("room", "rooms")
      notes.push("│The departure of {day_name(other.group.day)} has {rooms} at {inn.name}. │")
    }
  }

  notes
}

// The screen is drawn after each key, which is slow in a test.
pub type FewSheets = Sheets where it.others.size <= 7
pub type FewMoves = List<Move> where it.size <= 4

// Opens the model's folder, and makes the moves both on the screen and in the model.
pub fn play(sheets: Sheets, moves: [Move], size: (Int, Int) = (80, 24)) -> (Screen, Plan) {
  var plan = Plan {}
  io.save("trip/tour.json", plan.tour_json())
  sheets.write()

  var screen = Screen.new("{may(sheets.deals?.today else 1)}", size)
  for move in moves {
    _ = screen.press(keys_for(move))
    _ = plan.apply(move)
  }

  (screen, plan)
}

test "the totals, the grid and the panel show what the model says" (
  sheets: FewSheets,
  moves: FewMoves,
  chosen: u8,
) {
  set_time_limit(120s)

  // This has room for every departure, and for a note on each of their stays.
  groups = sheets.others.size + 1
  var (screen, plan) = play(sheets, moves, (100 + 3 * groups, 25 + 4 * groups))
  turn = Int(chosen) % (4 * groups)
  var lines =
    screen.press("kkk{"j".repeat(turn % 4)}{"l".repeat(turn / 4)}").lines().map(line => Text(line))
  lodgings = plan.lodgings(sheets)
  expect lines[1].starts_with("X {lodgings.count(stay => stay.inn is none)} short")
  expect lines[1].contains("! {lodgings.count(stay => stay.misses)} missed")
  if plan.cost(sheets) is some(cents) {
    cost = "{(cents / 100).with_commas()}.{(cents % 100).zero_pad(2)}"
    expect lines.remove(2)
      .starts_with("today {day_name(sheets.deals?.today else 1)} 2027 cost {cost}")
  }

  expect lines[5..9] == grid_rows(plan, lodgings)
  expect lines[10].contains("{lodgings[turn].town}, {day_name(lodgings[turn].days[0])} · ")
  for rank, row in hotel_rows(plan, sheets, turn) {
    expect lines[13 + rank].ends_with("{rank + 1} {row}")
  }

  expect lines.filter(line => line.starts_with("│If the") or line.starts_with("│The departure"))
    == note_rows(plan, sheets, turn)
}
