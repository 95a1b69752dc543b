import io
import ./fixtures {
  add_notes, date, disk_with_trip, negated, replace_in, route_of, saved_lines, write_example,
  write_rome, write_rome_with_terms, write_sold_out, write_terms, write_terms_at, write_weekly,
}
import ./folder
import ./report { Cell }
import ./screen { Screen, down, out_of_date, right, screen_after, up }

with Fs, Disk, FileInfo, FileControl = disk_with_trip()

test "the cursor stops at the edges" {
  var screen = Screen.new()
  _ = screen.press("{up}h")
  expect screen.app.cursor == Cell { departure: 0, stop: 0 }
  _ = screen.press("{down}jj{right}l")
  expect screen.app.cursor == Cell { departure: 1, stop: 2 }
}

test "Tab picks each of the town's hotels in turn" {
  expect screen_after("\t").contains("▸2 Borgo") and screen_after("\x1b[Z").contains("▸2 Borgo")
  expect screen_after("\t\t").contains("▸1 Aurora") and screen_after("\tj").contains("▸1 Campo")
}

fn route_after(keys: Str) -> Text {
  var screen = Screen.new()
  _ = screen.press(keys)
  route_of(screen.app.trial.tour)
}

test "a repeated key carries a stop or a night along" {
  expect route_after("JJ") == "Siena 1, Florence 2, Rome 2"
  expect route_after("jj\x1b[1;2A") == "Rome 2, Florence 2, Siena 1"
  expect route_after("]]") == "Rome 1, Siena 1, Florence 3"
  expect route_after("jj[") == "Rome 2, Siena 2, Florence 1"
}

test "ranking a hotel higher moves the first group into it" {
  for keys in ["\t+", "-"] { expect screen_after(keys).contains("1 Borgo stays here") }
}

test "the totals show what the last change did" {
  expect screen_after("]").contains("X 2 short (+1) ! 1 missed request 20 (+10)")
  expect screen_after("]]").contains("X 1 short (-1) ! 0 missed (-1) request 20 give back")
}

test "the totals and their changes have commas in their thousands" {
  write_rome(1, 1, [("A", 10)], [(1, 10)])
  var screen = Screen.new()
  write_rome(1, 1, [("A", 10)], List.filled(1201, (1, 10)))
  expect screen.press("r").contains("X 1,200 short (+1,200) ! 0 missed request 12,000 (+12,000)")
  write_rome(1, 1, [("A", 10)], [(1, 10)])
  expect screen.press("r").contains("X 0 short (-1,200) ! 0 missed request 0 (-12,000)")
}

test "a move that can't be made says why, until the next key" {
  expect screen_after("K").contains("That stop is already first.")
  expect screen_after("jj]").contains("That's the last stop, so the night has nowhere to go.")
  expect screen_after("j]").contains("A stop has to keep one night.")
  expect screen_after("\t-").contains("That hotel is already ranked last.")
  expect screen_after("Ku").contains("There's nothing to undo.")
  expect not screen_after("Kj").contains("already")
}

test "undo and redo go through the changes, and a new change ends the redo" {
  expect route_after("]Ju") == route_after("]") and route_after("]Juu") == route_after("")
  expect route_after("]JuuUU") == route_after("]J")
  expect screen_after("]uJU").contains("There's nothing to redo.")
}

test "n goes to each problem in turn, and round again" {
  expect screen_after("]n").contains("╭ Siena, Thu 6 May")
  expect screen_after("]nn").contains("╭ Florence, Sat 8 May")
  expect screen_after("]nnn").contains("╭ Siena, Thu 6 May")
}

test "? opens the help, and closes it" {
  expect screen_after("?").contains("go to the next problem")
  expect screen_after("??") == screen_after("")
}

test "a screen of any size can be drawn" (columns: u8, rows: u8, has_terms: Bool) {
  if has_terms { write_terms_at(100) }
  var screen = Screen.new("2027-04-07", (Int(columns), Int(rows)))
  _ = screen.press("jjl")
  for key in ["2", "3", "4", "5", "?"] { _ = screen.press(key) }
}

test "no keys take the cursor off the grid, or change the tour's length" (choices: List<u8>) {
  var screen = Screen.new()
  _ = screen.press("")
  for choice in choices {
    events = screen.session.active_events()
    screen.session.send_event(events[choice % events.size])
    _ = screen.press("")

    app = screen.app
    expect app.cursor.departure < 2 and app.cursor.stop < 3 and app.trial.tour.nights() == 5
    expect app.hotel < app.trial.tour.town_at(app.cursor.stop).hotels.size
    expect app.nights_scrolled < app.trial.tour.stops[app.cursor.stop].nights
  }
}

test "every page shows today and the cost, if there are terms" {
  key = "{each(Page.all).key}"
  expect not screen_after(key).contains("today") and not screen_after(key).contains("cost ")

  write_rome_with_terms()
  expect screen_after(key, "2027-03-01").contains("\ntoday Mon 1 Mar 2027 cost 3,466.00\n")
  expect screen_after(key, "2027-03-26").contains("cost 3,466.00\n")
  expect screen_after(key, "2027-03-27").contains("cost 4,666.00\n")
  expect screen_after(key, "2027-04-07").contains("cost 7,888.00\n")
}

test "a move to a cheaper hotel saves money, until it leaves late rooms empty" {
  write_rome(1, 1, [("A", 10), ("B", 10)], [(1, 10)])
  write_terms(["Rome,A,2027-05-01,100,30", "Rome,B,2027-05-01,80,7"])
  expect screen_after("", "2027-03-01").contains("cost 1,000.00\n")
  early = screen_after("-", "2027-03-01")
  expect early.contains("1 B stays here") and early.contains("cost 800.00 (-200.00)\n")

  var screen = Screen.new("2027-04-10")
  expect screen.press("").contains("cost 1,000.00\n")
  late = screen.press("-")
  expect late.contains("1 B stays here") and late.contains("cost 1,800.00 (+800.00)\n")
  expect screen.app.trial.report.outlook.wasted.room_nights() == 10
  expect screen.press("u").contains("cost 1,000.00 (-800.00)\n")
}

test "the cost is exact and in sight at the highest price" {
  write_rome(1, 1, [("A", 2_000_000_001), ("B", 2_000_000_001)], [(1, 2_000_000_001)])
  write_terms(["Rome,A,2027-05-01,92233720368547758.07,0", "Rome,B,2027-05-01,0.01,0"])
  expect screen_after("", "2027-03-01").contains("cost 184,467,440,829,329,236,508,547,758.07\n")
  expect screen_after("-", "2027-03-01").contains("(-184,467,440,829,329,236,488,547,758.06)")
}

const march_deadlines: List<Text> = [
  "2027-03-26,Rome,A,2027-05-10,1,10,1200.00,give back",
  "2027-04-03,Rome,A,2027-05-03,1,10,895.00,held",
  "2027-04-04,Rome,A,2027-05-04,2,10,1790.00,give back",
  "2027-04-06,Rome,A,2027-05-06,2,6,1074.00,give back",
  "2027-04-08,Rome,A,2027-05-08,2,10,1790.00,give back",
  "2027-04-17,Rome,B,2027-05-01,3,6,1080.00,held",
  "2027-04-20,Rome,B,2027-05-04,1,6,360.00,give back",
]

test "a save writes the deadlines, and the other lists as they are without terms" {
  write_rome_with_terms()
  expect screen_after("s", "2027-03-01").contains("give-back.csv and deadlines.csv.")
  expect io.read_text("trip/deadlines.csv").lines()[0]
    == "deadline,town,hotel,first_night,nights,rooms,value,status"
  expect saved_lines("deadlines.csv") == march_deadlines
  expect saved_lines("request.csv") == ["Rome,B,2027-05-02,2,2"]
  give_back = saved_lines("give-back.csv")
  expect give_back.has("Rome,A,2027-05-08,3,10")

  io.remove("trip/terms.csv")
  expect screen_after("").contains(out_of_date) and screen_after("s").contains("Saved")
  expect saved_lines("give-back.csv") == give_back and not Fs.files.has("trip/deadlines.csv")
}

test "the saved lists go out of date on the day after a deadline" {
  write_rome_with_terms()
  march = screen_after("s5", "2027-03-01")
  expect screen_after("5", "2027-03-26") == march.replace("Mon 1 Mar", "Fri 26 Mar")

  var screen = Screen.new("2027-03-27")
  text = screen.press("5")
  expect text.contains(out_of_date) and text.contains("give back 58\n")
  expect text.contains("\n10 room-nights are wasted, with a value of 1,200.00.")
  _ = screen.press("s")
  expect saved_lines("deadlines.csv") == march_deadlines[1..]
  expect saved_lines("give-back.csv").has("Rome,A,2027-05-08,2,10")
}

test "acting on both lists leaves the cost as it was, and frees the held rooms that are in time" {
  write_rome_with_terms()
  var screen = Screen.new("2027-04-07")
  _ = screen.press("s")
  expect saved_lines("deadlines.csv")[0] == "2027-04-07,Rome,A,2027-05-07,1,6,537.00,give back"
  expect saved_lines("deadlines.csv")[1..] == march_deadlines[4..]

  for line in saved_lines("request.csv") { io.append_lines("trip/blocks.csv", line) }
  for line in saved_lines("give-back.csv") { io.append_lines("trip/blocks.csv", negated(line)) }
  text = screen.press("rs")
  expect text.contains("X 0 short") and text.contains("cost 7,888.00\n")
  expect saved_lines("deadlines.csv") == ["2027-04-17,Rome,B,2027-05-01,1,6,360.00,give back"]
}

test "with semicolons, prices and values have a decimal comma" {
  write_rome_with_terms()
  for name in ["blocks.csv", "terms.csv"] { replace_in(name, ",", ";") }
  replace_in("terms.csv", "89.50", "89,5")
  expect screen_after("s", "2027-03-01").contains("cost 3,466.00\n")
  expect saved_lines("deadlines.csv")[1] == "2027-04-03;Rome;A;2027-05-03;1;10;895,00;held"
  expect saved_lines("deadlines.csv")
    == march_deadlines.map(line => line.replace(",", ";").replace(".", ","))
  expect not screen_after("", "2027-03-01").contains(out_of_date)
}

test "the example's cost and deadlines, in March and on its first day" {
  write_example()
  write_terms_at(100)
  expect screen_after("s", "2027-03-01").contains("cost 460,200.00\n")
  expect saved_lines("deadlines.csv").size == 221

  text = screen_after("s5", "2027-05-01")
  expect text.contains("X 3 short ! 14 missed request 38 give back 6,566\n")
  expect text.contains("cost 796,000.00\n")
  expect text.contains("6,566 room-nights to give back · 176 held")
  expect text.contains("\n3,358 room-nights are wasted")
  lines = saved_lines("deadlines.csv")
  expect lines.size == 144
  expect lines[0] == "2027-05-01,Rome,Termini Inn,2027-05-31,6,18,10800.00,give back"
}

fn refusal() -> Text {
  _ = storage.open("trip", date("2027-01-08")) catch folder.BadFile(bad) { return bad.text() }
  "none"
}

test "ditto marks in the departures are refused, and then a save changes no file" {
  write_weekly()
  var screen = Screen.new()
  _ = screen.press("s")
  io.save(
    "trip/departures.csv",
    each(
      "date,rooms,guide\n2027-05-01,10,Anna\n2027-05-08,10,\"\n2027-05-15,10,\"\n",
      "guide,date,rooms\nAnna,2027-05-01,10\n\",2027-05-08,10\n\",2027-05-15,10\n",
    ),
  )
  expect refusal().starts_with("departures.csv: line 3: ") and refusal().contains("quote mark")

  before = copy Fs.files
  expect screen.press("r").contains("Not read: departures.csv: line 3: ")
  expect screen.press("s").contains("Not saved") and Fs.files == before
}

test "ditto marks in the blocks, the terms or the sold-out nights are refused" {
  write_weekly()
  write_terms(["Rome,A,2027-05-01,90,30", "Rome,B,2027-05-01,90,30", "Rome,B,2027-05-08,80,30"])
  write_sold_out(["Rome,A,2027-05-01,2", "Rome,A,2027-05-08,2", "Rome,A,2027-05-15,2"])
  name = each("blocks.csv", "terms.csv", "sold-out.csv")
  add_notes(name, ["x", "\"", "\""])
  expect refusal().starts_with("{name}: line 3: ")
}

test "a note may have a line break, a date or a spreadsheet's ditto mark" {
  write_weekly()
  add_notes("departures.csv", ["\"Anna,\nthen Bruno\"", "booked 2027-01-04", `""""`])
  expect screen_after("s").contains("│Rome 2 1 1 1 │")
  expect saved_lines("request.csv").is_empty() and saved_lines("give-back.csv").is_empty()
}
