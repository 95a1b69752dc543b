// Lets a test press keys and read the screen, with no terminal. The folder is always "trip".
import extra/term_ui as ui
import extra/tui { Frame }
import ./app { App }
import ./fixtures { date }
import ./storage
import ./view

pub const up = "\x1b[A"

// What the screen says, in part.
pub const still_held = "held until the shortages are settled."
pub const out_of_date = "The saved lists are out of date"
pub const down = "\x1b[B"
pub const right = "\x1b[C"
pub const home = "\x1b[H"
pub const end = "\x1b[F"

pub data Screen { app: App, session: ui.Session }

// `today` is as with --today.
pub fn Screen.new(today: Str? = none, size: (Int, Int) = (80, 24)) -> Screen {
  Screen { app: storage.open("trip", today.map(day => date(day))), session: ui.Session.new(size) }
}

// Returns the text on the screen after these keys, with each run of spaces made into one.
pub fn Screen.press(edit self, keys: Str) -> Text {
  @draw_after(keys).lines().map(line => line.words().list().join(" ")).join("\n")
}

pub fn Screen.draw_after(edit self, keys: Str) -> Text { @frame_after(keys).text() }

pub fn Screen.frame_after(edit self, keys: Str) -> Frame {
  @session.send_keys(keys)
  @session.render((edit provider) => with ui.View = edit provider { view.show(edit @app, "trip") })
}

pub fn screen_after(keys: Str, today: Str? = none) -> Text {
  var screen = Screen.new(today)
  screen.press(keys)
}
