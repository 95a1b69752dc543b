// A Session runs the view with no terminal.
import ./fixtures { disk_with_trip }
import ./folder
import ./report { Cell }

with Fs, Disk, FileInfo, FileControl = disk_with_trip()

const up = "\x1b[A"
const down = "\x1b[B"
const right = "\x1b[C"
const end = "\x1b[F"

type Screen { app: App, session: ui.Session }

fn Screen.new(size: (Int, Int) = (80, 24)) -> Screen {
  Screen { app: App.new(folder.parse(folder.read_sources("trip"))), session: ui.Session.new(size) }
}

// Returns the text on the screen after these keys, with each run of spaces made into one.
fn Screen.press(edit self, keys: Str) -> Text {
  @session.send_keys(keys)
  frame = @session.render((edit provider) => with ui.View = edit provider { show(edit @app) })
  frame.text().lines().map(line => line.words().list().join(" ")).join("\n")
}

fn screen_after(keys: Str) -> Text {
  var screen = Screen.new()
  screen.press(keys)
}

test "the grid shows each group's hotel, the shortages and the closed days" {
  text = screen_after("")
  expect text.contains("X 1 short ! 1 missed room-nights: request 10, give back 1150")
  expect text.contains("│Town Nights 4 5 │\n│Rome 2 1 2 │\n│Siena 1 1 1 │\n│Florence 2 1 X! │")
}

test "the cursor stops at the edges" {
  var screen = Screen.new()
  _ = screen.press("{up}h")
  expect screen.app.cursor == Cell { departure: 0, stop: 0 }
  _ = screen.press("{down}jj{right}l")
  expect screen.app.cursor == Cell { departure: 1, stop: 2 }
}

test "a grid that doesn't fit scrolls, and says which part it shows" {
  var departures = "date,rooms\n"
  for day in 1..=25 { departures.add("2027-05-{day.zero_pad(2)},1\n") }
  Fs.files["trip/departures.csv"] = departures.into_bytes()

  expect screen_after("").contains("departures 1–20 of 25")
  expect screen_after(end).contains("departures 6–25 of 25")
}

test "the stay under the cursor shows what each hotel had left, and who took the rest" {
  text = screen_after("l")
  expect text.contains("Rome, Wed 5 May · departure of Wed 5 May 2027 · 10 rooms")
  expect text.contains("Hotels 1–2 free/block Wed 5 Thu 6")
  expect text.contains("▸1 Aurora 10 short Wed 5 May 0/10 10/10")
  expect text.contains(" 2 Borgo stays here 10/10 10/10")
  expect text.contains("The departure of Tue 4 May has 10 rooms at Aurora.")
}

test "a later departure's rooms count as free for an earlier one" {
  expect screen_after("").contains("2 Borgo has space 10/10 10/10")
}

test "a short stay says where the request would put it, and what's closed" {
  text = screen_after("ljj")
  expect text.contains("If the request is granted, this group stays at Duomo.")
  expect text.contains("Uffizi is closed on Mon 10 May.")
  expect screen_after("jj").contains("Uffizi is open on Sun 9 May.")
}

test "Tab picks each of the town's hotels in turn" {
  expect screen_after("\t").contains("▸2 Borgo") and screen_after("\x1b[Z").contains("▸2 Borgo")
  expect screen_after("\t\t").contains("▸1 Aurora") and screen_after("\tj").contains("▸1 Campo")
}

test "a screen of any size can be drawn" (columns: u8, rows: u8) {
  var screen = Screen.new((Int(columns), Int(rows)))
  _ = screen.press("jjl")
}
