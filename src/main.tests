// These tests run the real main on a fake terminal. Time is simulated, so waiting takes no time.
import sockets { FakeSignals }
import system { FakeEnv, FakeLog, FakeStdin, FakeStdout }
import tasks
import unix { FakeTerminal }
import ./fixtures { disk_with_trip, replace_in, write_rome_with_terms, write_sold_out }

with Env = FakeEnv { vars: Map(), arguments: ["trip"] },
  Fs, Disk, FileInfo, FileControl = disk_with_trip(),
  Log = FakeLog.new(),
  Signals = FakeSignals.new(),
  Stdin = FakeStdin { input: [], stays_open: true },
  Stdout, Console = FakeStdout.new(),
  Terminal = FakeTerminal.new()

test "q quits, and the terminal is put back" {
  // If the q were lost, the program would rightly keep running.
  run_as_written()
  Stdin.after(2s, "q")
  expect main() == 0 and Terminal.mode is :normal
  expect Stdout.out.contains("Tuscany")
}

test "Ctrl-C isn't a success" {
  run_as_written()
  Stdin.after(1s, "\x03")
  expect main() == 130
}

test "a second Ctrl-C discards unsaved changes" {
  run_as_written()
  before = copy Fs.files
  Stdin.after(1s, "J\x03")
  Stdin.after(2s, "\x03")
  Stdin.after(3s, "y")  // This would save them, if the program were still asking.
  expect main() == 130 and Fs.files == before
}

// Runs main while someone edits tour.json, so that r opens a dialog too.
fn main_beside_an_editor() -> u8 {
  codes = tasks.map_index(2, task => {
    if task == 0 { return main() }
    _ = tasks.sleep(1s)
    Fs.files["trip/tour.json"].push(' ')
    0
  })

  codes[0]
}

test "on any page and in any dialog, Ctrl-C asks about unsaved changes and a second one ends it" {
  run_as_written()
  Stdin.after(2s, "J{each("1", "2", "3", "4", "5", "?", "r")}\x03")
  answer = each("n", "\x03")
  Stdin.after(3s, answer)

  // Only a program that's still running gets this.
  Signals.after(4s, :term)
  expect main_beside_an_editor() == if answer == "n" { 0 } else { 130 }
  expect Stdout.out.contains("Save your changes") and Signals.exit_signal is none
}

test "Ctrl-C at the question about notes asks about unsaved changes, and a second one ends it" {
  run_as_written()
  Fs.files["trip/request.csv"] = copy "asked 8 Jan".bytes
  before = copy Fs.files
  Stdin.after(1s, each("Js", "Jqy"))
  Stdin.after(2s, "\x03")
  answer = each("n", "\x03")
  Stdin.after(3s, answer)
  Signals.after(4s, :term)
  expect main() == if answer == "n" { 0 } else { 130 }
  expect Stdout.out.contains("request.csv") and Signals.exit_signal is none and Fs.files == before
}

test "with nothing unsaved, Ctrl-C at the question about notes ends the program" {
  run_as_written()
  Fs.files["trip/request.csv"] =
    copy "town,hotel,first_night,nights,rooms,notes\nFlorence,Duomo,2027-05-08,1,10,asked".bytes
  before = copy Fs.files
  Stdin.after(1s, "s")
  Stdin.after(2s, "\x03")
  expect main() == 130 and Stdout.out.contains("request.csv") and Fs.files == before
}

test "the terminal is put back after SIGTERM" {
  run_as_written()  // If the signal were lost, the program would rightly keep running.
  Signals.after(1s, :term)
  _ = main()
  expect Terminal.mode is :normal and Signals.exit_signal == :term
}

test "it says at the start if a saved list gives back rooms that a group needs" {
  run_as_written()
  Fs.files["trip/give-back.csv"] = Fs.files["trip/blocks.csv"]
  Stdin.after(1s, "qn")
  expect main() == 0 and Stdout.out.contains("The saved lists are out of date")
}

test "it says so if there's no terminal" {
  Terminal.attached = false
  expect main() == 1 and Log.lines.any(line => line.contains("can't use the terminal"))
}

test "a mistake in a file is reported before the screen is taken over" {
  Fs.files["trip/blocks.csv"].extend("Rome,Ritz,2027-05-01,1,5\n")
  expect main() == 1 and Stdout.out.is_empty()
  expect Log.lines == ["tourstops: blocks.csv: line 6: the tour has no hotel Ritz in Rome"]
}

test "a missing file is named" {
  _ = Fs.files.swap_remove("trip/departures.csv")
  expect main() == 1 and Log.lines == ["tourstops: trip/departures.csv: no such file or folder"]
}

test "a mistake in the terms is reported with the file's name, and the line or the hotel" {
  write_rome_with_terms()
  (before, after, fault) = each(
    ("Rome,B,2027-05-01,60,14", "", "no line for B in Rome"),
    (",14", ",14\nRome,B,2027-05-01,70,7", "line 5"),
    (",14", ",14\nRome,C,2027-05-01,70,7", "line 5"),
    (",60,", ",1.250,", "line 4"),
    (",60,", ",-5,", "line 4"),
    (",14", ",1.5", "line 4"),
  )
  replace_in("terms.csv", before, after)
  expect main() == 1 and Stdout.out.is_empty()
  expect Log.lines[0].starts_with("tourstops: terms.csv: ") and Log.lines[0].contains(fault)
}

test "a mistake in the sold-out nights is reported with the file's name and the line" {
  write_rome_with_terms()
  write_sold_out([each("Rome,D,2027-05-01,2", "Rome,A,2027-02-30,2", "Rome,A,2027-05-01,0")])
  expect main() == 1 and Stdout.out.is_empty()
  expect Log.lines[0].starts_with("tourstops: sold-out.csv: ") and Log.lines[0].contains("line 2")
}

test "--today has to be a date" {
  Env.arguments = ["trip", "--today", "2027-02-30"]
  expect main() == 2 and Stdout.out.is_empty() and Log.lines[0].contains("--today")
}
