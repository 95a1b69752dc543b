import io
import ./fixtures {
  add_notes, date, disk_with_trip, may, negated, replace_in, route_of, saved_lines, write_blocks,
  write_departures, write_example, write_rome, write_rome_tour, write_rome_with_terms, write_short,
  write_sold_out, write_terms, write_terms_at, write_weekly,
}
import ./folder
import ./model { Day, Inn, Lists, Lodging, Move, Plan, Refusal, Sheets, rooms_used }
import ./report { Cell }
import ./screen { Screen, down, out_of_date, right, screen_after, still_held, up }

with Fs, Disk, FileInfo, FileControl = disk_with_trip()

test "the cursor stops at the edges" {
  var screen = Screen.new()
  _ = screen.press("{up}h")
  expect screen.app.cursor == Cell { departure: 0, stop: 0 }
  _ = screen.press("{down}jj{right}l")
  expect screen.app.cursor == Cell { departure: 1, stop: 2 }
}

test "Tab picks each of the town's hotels in turn" {
  expect screen_after("\t").contains("▸2 Borgo") and screen_after("\x1b[Z").contains("▸2 Borgo")
  expect screen_after("\t\t").contains("▸1 Aurora") and screen_after("\tj").contains("▸1 Campo")
}

fn route_after(keys: Str) -> Text {
  var screen = Screen.new()
  _ = screen.press(keys)
  route_of(screen.app.trial.tour)
}

test "a repeated key carries a stop or a night along" {
  expect route_after("JJ") == "Siena 1, Florence 2, Rome 2"
  expect route_after("jj\x1b[1;2A") == "Rome 2, Florence 2, Siena 1"
  expect route_after("]]") == "Rome 1, Siena 1, Florence 3"
  expect route_after("jj[") == "Rome 2, Siena 2, Florence 1"
}

test "ranking a hotel higher moves the first group into it" {
  for keys in ["\t+", "-"] { expect screen_after(keys).contains("1 Borgo stays here") }
}

test "the totals show what the last change did" {
  expect screen_after("]").contains("X 2 short (+1) ! 1 missed request 20 (+10)")
  expect screen_after("]]").contains("X 1 short (-1) ! 0 missed (-1) request 20 give back")
}

test "the totals and their changes have commas in their thousands" {
  write_rome(1, 1, [("A", 10)], [(1, 10)])
  var screen = Screen.new()
  write_rome(1, 1, [("A", 10)], List.filled(1201, (1, 10)))
  expect screen.press("r").contains("X 1,200 short (+1,200) ! 0 missed request 12,000 (+12,000)")
  write_rome(1, 1, [("A", 10)], [(1, 10)])
  expect screen.press("r").contains("X 0 short (-1,200) ! 0 missed request 0 (-12,000)")
}

test "a move that can't be made says why, until the next key" {
  expect screen_after("K").contains("That stop is already first.")
  expect screen_after("jj]").contains("That's the last stop, so the night has nowhere to go.")
  expect screen_after("j]").contains("A stop has to keep one night.")
  expect screen_after("\t-").contains("That hotel is already ranked last.")
  expect screen_after("Ku").contains("There's nothing to undo.")
  expect not screen_after("Kj").contains("already")
}

test "undo and redo go through the changes, and a new change ends the redo" {
  expect route_after("]Ju") == route_after("]") and route_after("]Juu") == route_after("")
  expect route_after("]JuuUU") == route_after("]J")
  expect screen_after("]uJU").contains("There's nothing to redo.")
}

test "n goes to each problem in turn, and round again" {
  expect screen_after("]n").contains("╭ Siena, Thu 6 May")
  expect screen_after("]nn").contains("╭ Florence, Sat 8 May")
  expect screen_after("]nnn").contains("╭ Siena, Thu 6 May")
}

test "giving back the listed rooms costs no group its hotel if one hotel agrees and one refuses" {
  write_rome(1, 1, [("A", 10), ("B", 5), ("C", 10)], [(1, 15), (1, 10), (1, 20)])
  var screen = Screen.new()
  _ = screen.press("s")
  expect saved_lines("request.csv") == ["Rome,A,2027-05-01,1,5", "Rome,B,2027-05-01,1,25"]

  for line in saved_lines("give-back.csv") { io.append_lines("trip/blocks.csv", negated(line)) }
  io.append_lines("trip/blocks.csv", "Rome,A,2027-05-01,1,5")
  expect screen.press("r").contains("│Rome 1 1 3 X │")
}

test "a shortage holds the nights of the stays that lead to it, until it's settled" {
  write_rome(2, 10, [("A", 10), ("B", 6)], [(1, 10), (2, 8), (3, 5), (4, 5), (6, 4)])
  var screen = Screen.new()
  expect screen.press("s").contains("│Rome 2 1 X 1 1 1 │")
  text = screen.press("4")
  expect text.contains("give back 72\n") and text.contains("\n40 room-nights are {still_held}")
  expect saved_lines("request.csv") == ["Rome,B,2027-05-02,2,2"]
  expect saved_lines("give-back.csv")
    == ["Rome,A,2027-05-06,2,6", "Rome,A,2027-05-08,3,10", "Rome,B,2027-05-06,5,6"]

  io.append_lines("trip/blocks.csv", "Rome,B,2027-05-02,2,2")
  settled = screen.press("rs")
  expect settled.contains("X 0 short") and settled.contains("give back 100\n")
  expect not settled.contains("held")
  expect saved_lines("give-back.csv") == [
    "Rome,A,2027-05-03,1,5",
    "Rome,A,2027-05-05,1,5",
    "Rome,A,2027-05-06,2,6",
    "Rome,A,2027-05-08,3,10",
    "Rome,B,2027-05-01,1,6",
    "Rome,B,2027-05-04,7,6",
  ]
}

test "the example gives back all but the rooms around its shortages" {
  write_example()
  var screen = Screen.new()
  text = screen.press("4")
  expect text.contains("X 3 short ! 14 missed request 38 give back 9,924\n")
  expect text.contains("\n176 room-nights are {still_held}")

  moved = screen.press("1jjJ4")
  expect moved.contains("X 1 short") and moved.contains("request 10 (-28) give back 9,940\n")
  expect moved.contains("\n92 room-nights are {still_held}")
}

test "? opens the help, and closes it" {
  expect screen_after("?").contains("go to the next problem")
  expect screen_after("??") == screen_after("")
}

// Such as "Sat 1 May".
fn day_name(day: Int) -> Text {
  "{["Fri", "Sat", "Sun", "Mon", "Tue", "Wed", "Thu"][day % 7]} {day} May"
}

// The keys that make a move, from wherever the cursor is.
fn keys_for(move: Move) -> Text {
  (:stop(at, direction) | :night(at, direction) | :hotel(at, _, direction)) = move
  is_up = direction is :up

  // Leaving a row picks the first hotel again.
  "kjkkk{"j".repeat(at - 1)}" + match move {
    :stop(_, _) => if is_up { "K" } else { "J" }
    :night(_, _) => if is_up { "[" } else { "]" }
    :hotel(_, rank, _) => "\t".repeat(rank - 1) + if is_up { "+" } else { "-" }
  }
}

fn grid_rows(plan: Plan, lodgings: [Lodging]) -> List<Text> {
  List.filled_by(4, at => {
    marks = lodgings.chunks(4).map(trip => {
      stay = trip[at]
      rank = plan.ranked[stay.town].find_where(inn => stay.inn == inn)
      "{rank.map(found => "{found + 1}") else "X"}{if stay.misses { "!" } else { "" }}"
    })

    "│{plan.stops[at].town} {plan.stops[at].nights} {marks.join(" ")} │"
  })
}

// The panel's line for each hotel, at the stay that's housed in this turn.
fn hotel_rows(plan: Plan, sheets: Sheets, turn: Size) -> List<Text> {
  lodgings = plan.lodgings(sheets)
  stay = lodgings[turn]
  blocks = sheets.rooms()
  used = rooms_used(lodgings[..turn])
  plan.ranked[stay.town].map(inn => {
    free = stay.days.map(day => (blocks[Int(inn)][day] - used[Int(inn)][day], day))
    (least, worst_day) = free.sorted()[0]
    refused =
      free.first_where(((rooms, day)) => rooms < stay.group.rooms and sheets.is_sold_out(inn, day))
    verdict = if stay.inn == inn {
      "stays here"
    } else if least >= stay.group.rooms {
      "has space"
    } else if refused is some((_, day)) {
      "sold out {day_name(day)}"
    } else {
      "{stay.group.rooms - least} short {day_name(worst_day)}"
    }

    nights = free.map(((rooms, day)) => "{rooms}/{blocks[Int(inn)][day]}")
    "{inn.name} {verdict} {nights.join(" ")} │"
  })
}

// The panel's lines about the request, and about the groups that came first.
fn note_rows(plan: Plan, sheets: Sheets, turn: Size) -> List<Text> {
  lodgings = plan.lodgings(sheets)
  stay = lodgings[turn]
  var notes = List<Text>()
  granted = plan.lodgings_if_granted(sheets)[turn].inn else panic("everyone has an inn")
  if stay.inn != granted {
    notes.push("│If the request is granted, this group stays at {granted.name}. │")
  }

  for other in lodgings[..turn] {
    inn = other.inn else continue
    if other.town == stay.town and other.days.any(day => stay.days.has(day)) {
      rooms = other.group.rooms.with_noun("room", "rooms")
      notes.push("│The departure of {day_name(other.group.day)} has {rooms} at {inn.name}. │")
    }
  }

  notes
}

// The screen is drawn after each key, which is slow in a test.
type FewSheets = Sheets where it.others.size <= 7
type FewMoves = List<Move> where it.size <= 4

// Opens the model's folder, and makes the moves both on the screen and in the model.
fn play(sheets: Sheets, moves: [Move], size: (Int, Int) = (80, 24)) -> (Screen, Plan) {
  var plan = Plan {}
  io.save("trip/tour.json", plan.tour_json())
  sheets.write()

  var screen = Screen.new("{may(sheets.deals?.today else 1)}", size)
  for move in moves {
    _ = screen.press(keys_for(move))
    _ = plan.apply(move)
  }

  (screen, plan)
}

test "the totals, the grid and the panel show what the model says" (
  sheets: FewSheets,
  moves: FewMoves,
  chosen: u8,
) {
  set_time_limit(120s)

  // This has room for every departure, and for a note on each of their stays.
  groups = sheets.others.size + 1
  var (screen, plan) = play(sheets, moves, (100 + 3 * groups, 25 + 4 * groups))
  turn = Int(chosen) % (4 * groups)
  var lines =
    screen.press("kkk{"j".repeat(turn % 4)}{"l".repeat(turn / 4)}").lines().map(line => Text(line))
  lodgings = plan.lodgings(sheets)
  expect lines[1].starts_with("X {lodgings.count(stay => stay.inn is none)} short")
  expect lines[1].contains("! {lodgings.count(stay => stay.misses)} missed")
  if plan.cost(sheets) is some(cents) {
    cost = "{(cents / 100).with_commas()}.{(cents % 100).zero_pad(2)}"
    expect lines.remove(2)
      .starts_with("today {day_name(sheets.deals?.today else 1)} 2027 cost {cost}")
  }

  expect lines[5..9] == grid_rows(plan, lodgings)
  expect lines[10].contains("{lodgings[turn].town}, {day_name(lodgings[turn].days[0])} · ")
  for rank, row in hotel_rows(plan, sheets, turn) {
    expect lines[13 + rank].ends_with("{rank + 1} {row}")
  }

  expect lines.filter(line => line.starts_with("│If the") or line.starts_with("│The departure"))
    == note_rows(plan, sheets, turn)
}

test "a screen of any size can be drawn" (columns: u8, rows: u8, has_terms: Bool) {
  if has_terms { write_terms_at(100) }
  var screen = Screen.new("2027-04-07", (Int(columns), Int(rows)))
  _ = screen.press("jjl")
  for key in ["2", "3", "4", "5", "?"] { _ = screen.press(key) }
}

test "no keys take the cursor off the grid, or change the tour's length" (choices: List<u8>) {
  var screen = Screen.new()
  _ = screen.press("")
  for choice in choices {
    events = screen.session.active_events()
    screen.session.send_event(events[choice % events.size])
    _ = screen.press("")

    app = screen.app
    expect app.cursor.departure < 2 and app.cursor.stop < 3 and app.trial.tour.nights() == 5
    expect app.hotel < app.trial.tour.town_at(app.cursor.stop).hotels.size
    expect app.nights_scrolled < app.trial.tour.stops[app.cursor.stop].nights
  }
}

test "every page shows today and the cost, if there are terms" {
  key = "{each(Page.all).key}"
  expect not screen_after(key).contains("today") and not screen_after(key).contains("cost ")

  write_rome_with_terms()
  expect screen_after(key, "2027-03-01").contains("\ntoday Mon 1 Mar 2027 cost 3,466.00\n")
  expect screen_after(key, "2027-03-26").contains("cost 3,466.00\n")
  expect screen_after(key, "2027-03-27").contains("cost 4,666.00\n")
  expect screen_after(key, "2027-04-07").contains("cost 7,888.00\n")
}

test "a move to a cheaper hotel saves money, until it leaves late rooms empty" {
  write_rome(1, 1, [("A", 10), ("B", 10)], [(1, 10)])
  write_terms(["Rome,A,2027-05-01,100,30", "Rome,B,2027-05-01,80,7"])
  expect screen_after("", "2027-03-01").contains("cost 1,000.00\n")
  early = screen_after("-", "2027-03-01")
  expect early.contains("1 B stays here") and early.contains("cost 800.00 (-200.00)\n")

  var screen = Screen.new("2027-04-10")
  expect screen.press("").contains("cost 1,000.00\n")
  late = screen.press("-")
  expect late.contains("1 B stays here") and late.contains("cost 1,800.00 (+800.00)\n")
  expect screen.app.trial.report.outlook.wasted.room_nights() == 10
  expect screen.press("u").contains("cost 1,000.00 (-800.00)\n")
}

test "the cost is exact and in sight at the highest price" {
  write_rome(1, 1, [("A", 2_000_000_001), ("B", 2_000_000_001)], [(1, 2_000_000_001)])
  write_terms(["Rome,A,2027-05-01,92233720368547758.07,0", "Rome,B,2027-05-01,0.01,0"])
  expect screen_after("", "2027-03-01").contains("cost 184,467,440,829,329,236,508,547,758.07\n")
  expect screen_after("-", "2027-03-01").contains("(-184,467,440,829,329,236,488,547,758.06)")
}

const march_deadlines: List<Text> = [
  "2027-03-26,Rome,A,2027-05-10,1,10,1200.00,give back",
  "2027-04-03,Rome,A,2027-05-03,1,10,895.00,held",
  "2027-04-04,Rome,A,2027-05-04,2,10,1790.00,give back",
  "2027-04-06,Rome,A,2027-05-06,2,6,1074.00,give back",
  "2027-04-08,Rome,A,2027-05-08,2,10,1790.00,give back",
  "2027-04-17,Rome,B,2027-05-01,3,6,1080.00,held",
  "2027-04-20,Rome,B,2027-05-04,1,6,360.00,give back",
]

test "a save writes the deadlines, and the other lists as they are without terms" {
  write_rome_with_terms()
  expect screen_after("s", "2027-03-01").contains("give-back.csv and deadlines.csv.")
  expect io.read_text("trip/deadlines.csv").lines()[0]
    == "deadline,town,hotel,first_night,nights,rooms,value,status"
  expect saved_lines("deadlines.csv") == march_deadlines
  expect saved_lines("request.csv") == ["Rome,B,2027-05-02,2,2"]
  give_back = saved_lines("give-back.csv")
  expect give_back.has("Rome,A,2027-05-08,3,10")

  io.remove("trip/terms.csv")
  expect screen_after("").contains(out_of_date) and screen_after("s").contains("Saved")
  expect saved_lines("give-back.csv") == give_back and not Fs.files.has("trip/deadlines.csv")
}

test "the saved lists go out of date on the day after a deadline" {
  write_rome_with_terms()
  march = screen_after("s5", "2027-03-01")
  expect screen_after("5", "2027-03-26") == march.replace("Mon 1 Mar", "Fri 26 Mar")

  var screen = Screen.new("2027-03-27")
  text = screen.press("5")
  expect text.contains(out_of_date) and text.contains("give back 58\n")
  expect text.contains("\n10 room-nights are wasted, with a value of 1,200.00.")
  _ = screen.press("s")
  expect saved_lines("deadlines.csv") == march_deadlines[1..]
  expect saved_lines("give-back.csv").has("Rome,A,2027-05-08,2,10")
}

test "acting on both lists leaves the cost as it was, and frees the held rooms that are in time" {
  write_rome_with_terms()
  var screen = Screen.new("2027-04-07")
  _ = screen.press("s")
  expect saved_lines("deadlines.csv")[0] == "2027-04-07,Rome,A,2027-05-07,1,6,537.00,give back"
  expect saved_lines("deadlines.csv")[1..] == march_deadlines[4..]

  for line in saved_lines("request.csv") { io.append_lines("trip/blocks.csv", line) }
  for line in saved_lines("give-back.csv") { io.append_lines("trip/blocks.csv", negated(line)) }
  text = screen.press("rs")
  expect text.contains("X 0 short") and text.contains("cost 7,888.00\n")
  expect saved_lines("deadlines.csv") == ["2027-04-17,Rome,B,2027-05-01,1,6,360.00,give back"]
}

test "with semicolons, prices and values have a decimal comma" {
  write_rome_with_terms()
  for name in ["blocks.csv", "terms.csv"] { replace_in(name, ",", ";") }
  replace_in("terms.csv", "89.50", "89,5")
  expect screen_after("s", "2027-03-01").contains("cost 3,466.00\n")
  expect saved_lines("deadlines.csv")[1] == "2027-04-03;Rome;A;2027-05-03;1;10;895,00;held"
  expect saved_lines("deadlines.csv")
    == march_deadlines.map(line => line.replace(",", ";").replace(".", ","))
  expect not screen_after("", "2027-03-01").contains(out_of_date)
}

test "the example's cost and deadlines, in March and on its first day" {
  write_example()
  write_terms_at(100)
  expect screen_after("s", "2027-03-01").contains("cost 460,200.00\n")
  expect saved_lines("deadlines.csv").size == 221

  text = screen_after("s5", "2027-05-01")
  expect text.contains("X 3 short ! 14 missed request 38 give back 6,566\n")
  expect text.contains("cost 796,000.00\n")
  expect text.contains("6,566 room-nights to give back · 176 held")
  expect text.contains("\n3,358 room-nights are wasted")
  lines = saved_lines("deadlines.csv")
  expect lines.size == 144
  expect lines[0] == "2027-05-01,Rome,Termini Inn,2027-05-31,6,18,10800.00,give back"
}

// Two nights in Rome, for a group of 10 on 1 May. A lacks 4 room-nights, B lacks 6 and C lacks 20.
fn write_three_hotels() {
  write_rome_tour(2, ["A", "B", "C"])
  write_blocks(["Rome,A,2027-05-01,2,8", "Rome,B,2027-05-01,1,10", "Rome,B,2027-05-02,2,4"])
  write_departures([(1, 10)])
}

// Of the hotels A, B and C.
fn called_sold_out(text: Str) -> List<Text> {
  lines = text.lines().filter(line => line.starts_with("│") and line.contains("sold out"))
  lines.map(line => Text(line.cut_text(" sold out").0.last_bytes(1)))
}

const ask_a = "Rome,A,2027-05-01,2,2"
const ask_b = "Rome,B,2027-05-02,1,6"

test "a request that's copied to sold-out.csv goes to the next best hotel, until that's removed" {
  write_three_hotels()
  var screen = Screen.new()
  before = screen.press("s4")
  expect before.contains("X 1 short ! 0 missed request 4 give back 4\n")
  expect before.contains("\n30 room-nights are {still_held}")
  expect saved_lines("request.csv") == [ask_a]

  request = io.read("trip/request.csv")
  give_back = io.read("trip/give-back.csv")
  io.save("trip/sold-out.csv", request)
  expect screen.press("1s").contains("Not saved: a file has been edited.")

  text = screen.press("r")
  expect text.contains(out_of_date) and text.contains("X 1 short")
  expect called_sold_out(text) == ["A"] and text.contains("this group stays at B.")
  expect screen.press("s").contains("Saved") and saved_lines("request.csv") == [ask_b]
  expect io.read("trip/give-back.csv") == give_back and io.read("trip/sold-out.csv") == request

  io.remove("trip/sold-out.csv")
  expect called_sold_out(screen.press("rs")) == [] and saved_lines("request.csv") == [ask_a]
}

// The request that's saved with these lines sold out, and the hotels that the panel calls so.
fn answer_with(sold_out: [Text]) -> (List<Text>, List<Text>) {
  write_sold_out(sold_out)
  text = screen_after("s")
  (saved_lines("request.csv"), called_sold_out(text))
}

test "one sold-out night counts against a hotel, unless it's the day that the group leaves" {
  write_three_hotels()
  expect answer_with(["Rome,A,2027-05-02,1"]) == ([ask_b], ["A"])
  expect answer_with(["Rome,A,2027-05-03,1"]) == ([ask_a], [])
}

test "a sold-out night on which the group lacks nothing doesn't count against the hotel" {
  write_three_hotels()
  lines: List<Text> = ["Rome,A,2027-05-01,2", "Rome,B,2027-04-30,2"]
  expect answer_with(lines) == ([ask_b], ["A"])
  expect answer_with(lines + ["Rome,B,2027-05-02,1"]) == (["Rome,C,2027-05-01,2,10"], ["A", "B"])
}

test "if every hotel is sold out, the request still houses the group, and its page says so" {
  write_three_hotels()
  write_sold_out(["Rome,A,2027-05-02,1", "Rome,B,2027-05-02,1"])
  expect not screen_after("3").contains("sold out")

  expect answer_with(["A", "B", "C"].map(hotel => "Rome,{hotel},2027-05-02,1"))
    == ([ask_a], ["A", "B", "C"])
  expect screen_after("3")
    .contains("\n2 room-nights of the request are sold out, with nowhere else to ask.\n")

  io.append_lines("trip/blocks.csv", ask_a)
  expect screen_after("3").contains("X 0 short") and not screen_after("3").contains("sold out")
}

test "rooms that a sold-out hotel finds after all are used" {
  write_three_hotels()
  io.append_lines("trip/blocks.csv", ask_a)
  expect answer_with(["Rome,A,2027-05-01,2"]) == ([], [])
  text = screen_after("")
  expect text.contains("1 A stays here") and text.contains("request 0 give back 18\n")
}

test "a group that the new request would push out passes over a sold-out hotel too" {
  write_three_hotels()
  io.append_lines("trip/departures.csv", "2027-05-02,4")
  expect answer_with(["Rome,A,2027-05-01,2"]).0 == ["Rome,A,2027-05-03,1,4", ask_b]
  expect answer_with(["Rome,A,2027-05-01,3"]).0 == ["Rome,B,2027-05-02,1,10"]
  text = screen_after("l")
  expect text.contains("1 A sold out Mon 3 May") and text.contains("2 B stays here")
}

test "the cost follows the request to another hotel, and the deadlines stay as they are" {
  write_three_hotels()
  write_terms(["Rome,A,2027-05-01,100,30", "Rome,B,2027-05-01,80,30", "Rome,C,2027-05-01,60,30"])
  (today, cost, cost_if_sold_out) =
    each(("2027-03-01", "2,000.00", "1,600.00"), ("2027-04-10", "3,440.00", "3,520.00"))
  expect screen_after("s", today).contains("cost {cost}\n")
  deadlines = io.read("trip/deadlines.csv")

  write_sold_out(["Rome,A,2027-05-01,2"])
  text = screen_after("s", today)
  expect text.contains("cost {cost_if_sold_out}\n") and text.contains("Saved")
  expect io.read("trip/deadlines.csv") == deadlines
}

test "sold-out.csv may have just a header, or semicolons and the same line twice" {
  write_three_hotels()
  without = screen_after("")
  io.save("trip/sold-out.csv", "town,hotel,first_night,nights\n")
  expect screen_after("") == without

  io.save("trip/sold-out.csv", "town;hotel;first_night;nights\n{"rome;a;2027-05-01;2\n".repeat(2)}")
  expect screen_after("s").contains("Saved") and saved_lines("request.csv") == [ask_b]
}

test "the example asks Villa Fiesole once Hotel Arno is sold out" {
  write_example()
  _ = screen_after("s")
  before = saved_lines("request.csv")
  expect before.size == 3 and before[1] == "Florence,Hotel Arno,2027-06-16,2,8"

  write_sold_out(["Florence,Hotel Arno,2027-06-16,2"])
  text = screen_after("sjj{"l".repeat(12)}")
  expect saved_lines("request.csv")
    == [before[0], "Florence,Villa Fiesole,2027-06-16,1,22", before[2]]
  expect text.contains("X 3 short ! 14 missed request 44 give back 9,924\n")
  expect text.contains("2 Hotel Arno sold out Wed 16 Jun 14/14 14/14 │")
}

fn refusal() -> Text {
  _ = storage.open("trip", date("2027-01-08")) catch folder.BadFile(bad) { return bad.text() }
  "none"
}

test "ditto marks in the departures are refused, and then a save changes no file" {
  write_weekly()
  var screen = Screen.new()
  _ = screen.press("s")
  io.save(
    "trip/departures.csv",
    each(
      "date,rooms,guide\n2027-05-01,10,Anna\n2027-05-08,10,\"\n2027-05-15,10,\"\n",
      "guide,date,rooms\nAnna,2027-05-01,10\n\",2027-05-08,10\n\",2027-05-15,10\n",
    ),
  )
  expect refusal().starts_with("departures.csv: line 3: ") and refusal().contains("quote mark")

  before = copy Fs.files
  expect screen.press("r").contains("Not read: departures.csv: line 3: ")
  expect screen.press("s").contains("Not saved") and Fs.files == before
}

test "ditto marks in the blocks, the terms or the sold-out nights are refused" {
  write_weekly()
  write_terms(["Rome,A,2027-05-01,90,30", "Rome,B,2027-05-01,90,30", "Rome,B,2027-05-08,80,30"])
  write_sold_out(["Rome,A,2027-05-01,2", "Rome,A,2027-05-08,2", "Rome,A,2027-05-15,2"])
  name = each("blocks.csv", "terms.csv", "sold-out.csv")
  add_notes(name, ["x", "\"", "\""])
  expect refusal().starts_with("{name}: line 3: ")
}

test "a note may have a line break, a date or a spreadsheet's ditto mark" {
  write_weekly()
  add_notes("departures.csv", ["\"Anna,\nthen Bruno\"", "booked 2027-01-04", `""""`])
  expect screen_after("s").contains("│Rome 2 1 1 1 │")
  expect saved_lines("request.csv").is_empty() and saved_lines("give-back.csv").is_empty()
}

// The lines on the screen that warn about the request.
fn warnings_in(text: Str) -> List<Text> {
  text.lines().filter(line => line.contains("of the request")).map(line => Text(line))
}

fn share(count: Int) -> Text {
  if count == 1 {
    "1 room-night of the request is"
  } else {
    "{count} room-nights of the request are"
  }
}

fn past(count: Int) -> Text { "{share(count)} past." }

fn turned_down(count: Int) -> Text { "{share(count)} sold out, with nowhere else to ask." }

test "every page says that a mistyped year puts the request in the past, and the save goes ahead" {
  write_weekly()
  write_terms_at(90)
  replace_in("departures.csv", "2027-05-08", "2026-05-08")
  var screen = Screen.new("2027-01-08")
  expect warnings_in(screen.press("{each(Page.all).key}")) == [past(20)]
  saved = screen.press("s")
  expect saved.contains("Saved") and warnings_in(saved) == [past(20)]
  expect saved_lines("request.csv") == ["Rome,A,2026-05-08,2,10"]
  expect saved_lines("give-back.csv") == ["Rome,A,2027-05-08,2,10"]

  replace_in("departures.csv", "2026-05-08", "2027-05-08")
  expect warnings_in(screen.press("r")) == []
}

test "without terms, nothing is called past" {
  write_weekly()
  replace_in("departures.csv", "2027-05-08", "2026-05-08")
  expect warnings_in(screen_after("s", "2027-01-08")) == []
}

test "last night is past, and tonight isn't" {
  write_short()
  write_terms_at(90)
  expect warnings_in(screen_after("", "2027-05-01")) == []
  expect warnings_in(screen_after("", "2027-05-02")) == [past(6)]
  expect warnings_in(screen_after("", "2027-05-03")) == [past(12)]

  replace_in("blocks.csv", "A,2027-05-01,2,4", "A,2027-05-01,2,9")
  expect warnings_in(screen_after("", "2027-05-02")) == ["1 room-night of the request is past."]
}

test "a move in mid-season requests more past nights, until it's undone" {
  write_example()
  write_terms_at(90)
  var screen = Screen.new("2027-06-20")
  for (keys, requested, count) in [("", 38, 16), ("J", 74, 38), ("u", 38, 16)] {
    text = screen.press(keys)
    expect text.contains("request {requested} ") and warnings_in(text) == [past(count)]
  }
}

fn warnings_for(lists: Lists, sheets: Sheets) -> List<Text> {
  var warnings = List<Text>()
  refused = lists.sold_out_room_nights(sheets)
  if refused > 0 { warnings.push(turned_down(refused)) }
  gone = lists.past_room_nights(sheets)
  if gone > 0 { warnings.push(past(gone)) }
  warnings
}

test "at 80 by 24, every page has just the warnings that the request calls for, saved or not" (
  drawn: FewSheets,
  moves: FewMoves,
  full_from: Day?,
) {
  set_time_limit(120s)

  // Drawn refusals seldom leave a group with nowhere to ask.
  var sheets: Sheets = drawn
  if full_from is some(day) {
    sheets.refusals = (drawn.refusals else []) + Inn.all.map(inn => Refusal { inn, day, nights: 7 })
  }

  io.save("trip/request.csv", "town,hotel,first_night,nights,rooms\nRome,aurora,2027-06-01,1,1")
  var (screen, plan) = play(sheets, moves)
  expected = warnings_for(plan.lists(sheets), sheets)
  for listed in Page.all {
    text = screen.press("{listed.key}")
    expect text.contains(out_of_date) and warnings_in(text) == expected
  }

  for listed in Page.all {
    text = screen.press("{listed.key}s")
    sent = Lists.read(io.read_text("trip/request.csv"), io.read_text("trip/give-back.csv"))
    expect text.contains("Saved") and warnings_in(text) == warnings_for(sent, sheets)
  }
}

test "every page says that the request is sold out, and that it's past too, beside Saved" {
  write_short()
  write_sold_out(["Rome,A,2027-05-01,2", "Rome,B,2027-05-01,2"])
  var expected: List<Text> = [turned_down(12)]
  if each(false, true) {
    write_terms_at(90)
    expected.push(past(6))
  }

  var screen = Screen.new("2027-05-02")
  expect warnings_in(screen.press("{each(Page.all).key}")) == expected
  saved = screen.press("s")
  expect saved.contains("Saved") and warnings_in(saved) == expected
  expect saved_lines("request.csv") == ["Rome,A,2027-05-01,2,6"]
}

test "a request that goes to another hotel isn't called sold out" {
  write_short()
  write_sold_out(["Rome,A,2027-05-01,2"])
  expect warnings_in(screen_after("s")) == []
  expect saved_lines("request.csv") == ["Rome,B,2027-05-01,2,10"]
}
