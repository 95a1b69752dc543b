// tourstops FOLDER [--today DATE]
//
// Lets a planner rearrange a tour, and shows what that does to every departure's hotel rooms.
import cli
import io
import screen_io { ScreenIo }
import system
import terminal
import time { Date }
import extra/term_ui as ui
import ./app { App }
import ./folder
import ./storage
import ./view

// Tests a tour against its hotel blocks. FOLDER has tour.json, departures.csv and blocks.csv, and
// may have terms.csv and sold-out.csv.
data Options {
  folder: cli.File,
  today: Date?,  // judge the deadlines on this day, and not by the computer's date
}

Options is cli.Cli { folder as "FOLDER", today as "--today DATE" }

// How long the program has to finish after a signal such as SIGTERM.
const time_to_stop = 5s

// Takes over the terminal, runs the view until it ends, and then puts the terminal back.
fn run_on_screen(edit app: App, path: Path) -> ui.Ending {
  (ending, received) = terminal.full_screen(time_to_stop, screen => with ScreenIo = screen.io() {
    ui.run(
      edit app,
      ui.Options { uses_mouse: false },
      (edit draft, edit provider) => with ui.View = edit provider { view.show(edit draft, path) },
    )
  })

  // If a signal stopped the program, it exits by that signal once main has returned.
  if received is some(signal) { Signals.exit_with_signal(signal) }
  ending
}

fn main() -> u8 {
  options = cli.read<Options>("tourstops") catch e { return cli.report(e) }
  path = options.folder.path()
  var app = storage.open(path, options.today) catch e {
    message = match e {
      io.Error(error) => error.unquoted()
      folder.NoDate(reason) => reason.text()
      folder.BadFile(bad) => bad.text()
    }

    return io.report(1, "tourstops: {system.unquoted_line(message)}")
  }

  ending = run_on_screen(edit app, path) catch e {
    return io.report(1, "tourstops: can't use the terminal: {e}")
  }

  match ending {
    :quit => 0
    :interrupted => 130  // as a shell reports Ctrl-C
  }
}
