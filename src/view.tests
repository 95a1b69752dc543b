import ./fixtures { disk_with_trip, route_of, write_example, write_rome, write_terms_at }
import ./report { Cell }
import ./screen { Screen, down, end, home, right, screen_after, up }

with Fs, Disk, FileInfo, FileControl = disk_with_trip()

test "the cursor stops at the edges" {
  var screen = Screen.new()
  _ = screen.press("{up}h")
  expect screen.app.cursor == Cell { departure: 0, stop: 0 }
  _ = screen.press("{down}jj{right}l")
  expect screen.app.cursor == Cell { departure: 1, stop: 2 }
}

test "End goes to the last departure, and Home to the first" {
  write_example()
  var screen = Screen.new()
  expect screen.press("Ju{end}").contains("· departure of Mon 5 Jul 2027 ·")
  expect screen.press(home).contains("· departure of Sat 1 May 2027 ·")
}

test "Tab picks each of the town's hotels in turn" {
  expect screen_after("\t").contains("▸2 Borgo") and screen_after("\x1b[Z").contains("▸2 Borgo")
  expect screen_after("\t\t").contains("▸1 Aurora") and screen_after("\tj").contains("▸1 Campo")
}

fn route_after(keys: Str) -> Text {
  var screen = Screen.new()
  _ = screen.press(keys)
  route_of(screen.app.trial.tour)
}

test "a repeated key carries a stop or a night along" {
  expect route_after("JJ") == "Siena 1, Florence 2, Rome 2"
  expect route_after("jj\x1b[1;2A") == "Rome 2, Florence 2, Siena 1"
  expect route_after("]]") == "Rome 1, Siena 1, Florence 3"
  expect route_after("jj[") == "Rome 2, Siena 2, Florence 1"
}

test "ranking a hotel higher moves the first group into it" {
  for keys in ["\t+", "-"] { expect screen_after(keys).contains("1 Borgo stays here") }
}

test "= is the same as +, and Shift with the down arrow is the same as J" {
  write_example()
  var screen = Screen.new()
  ranked = screen.press("\t=")
  expect ranked.contains("▸1 Casa Trastevere") and ranked == screen_after("\t+")

  moved = screen.press("u\x1b[1;2B")
  expect moved.lines()[5].starts_with("│Assisi") and moved == screen_after("\t+uJ")
  expect moved.contains("X 6 short") and moved.contains("request 74 ")
}

test "the totals show what the last change did" {
  expect screen_after("]").contains("X 2 short (+1) ! 1 missed request 20 (+10)")
  expect screen_after("]]").contains("X 1 short (-1) ! 0 missed (-1) request 20 give back")
}

test "the totals and their changes have commas in their thousands" {
  write_rome(1, 1, [("A", 10)], [(1, 10)])
  var screen = Screen.new()
  write_rome(1, 1, [("A", 10)], List.filled(1201, (1, 10)))
  expect screen.press("r").contains("X 1,200 short (+1,200) ! 0 missed request 12,000 (+12,000)")
  write_rome(1, 1, [("A", 10)], [(1, 10)])
  expect screen.press("r").contains("X 0 short (-1,200) ! 0 missed request 0 (-12,000)")
}

test "a move that can't be made says why, until the next key" {
  expect screen_after("K").contains("That stop is already first.")
  expect screen_after("jj]").contains("That's the last stop, so the night has nowhere to go.")
  expect screen_after("j]").contains("A stop has to keep one night.")
  expect screen_after("\t-").contains("That hotel is already ranked last.")
  expect screen_after("Ku").contains("There's nothing to undo.")
  expect not screen_after("Kj").contains("already")
}

test "undo and redo go through the changes, and a new change ends the redo" {
  expect route_after("]Ju") == route_after("]") and route_after("]Juu") == route_after("")
  expect route_after("]JuuUU") == route_after("]J")
  expect screen_after("]uJU").contains("There's nothing to redo.")
}

test "n goes to each problem in turn, and round again" {
  expect screen_after("]n").contains("╭ Siena, Thu 6 May")
  expect screen_after("]nn").contains("╭ Florence, Sat 8 May")
  expect screen_after("]nnn").contains("╭ Siena, Thu 6 May")
}

test "Escape goes back to the plan" {
  write_example()
  var screen = Screen.new()
  expect screen.press("4").contains("Rooms to give back")
  expect screen.press("\x1b") == screen_after("")
}

test "? opens the help, and closes it" {
  expect screen_after("?").contains("go to the next problem")
  expect screen_after("??") == screen_after("")
}

test "a screen of any size can be drawn" (columns: u8, rows: u8, has_terms: Bool) {
  if has_terms { write_terms_at(100) }
  var screen = Screen.new("2027-04-07", (Int(columns), Int(rows)))
  _ = screen.press("jjl")
  for key in ["2", "3", "4", "5", "?"] { _ = screen.press(key) }
}

test "no keys take the cursor off the grid, or change the tour's length" (choices: List<u8>) {
  var screen = Screen.new()
  _ = screen.press("")
  for choice in choices {
    events = screen.session.active_events()
    screen.session.send_event(events[choice % events.size])
    _ = screen.press("")

    app = screen.app
    expect app.cursor.departure < 2 and app.cursor.stop < 3 and app.trial.tour.nights() == 5
    expect app.hotel < app.trial.tour.town_at(app.cursor.stop).hotels.size
    expect app.nights_scrolled < app.trial.tour.stops[app.cursor.stop].nights
  }
}
