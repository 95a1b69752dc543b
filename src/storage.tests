import clock { FakeClock }
import system { FakeEnv }
import tasks
import ./app { Notice }
import ./fixtures {
  date, disk_with_trip, replace_in, write_rome_with_terms, write_sold_out, write_terms_at,
}

with Fs, Disk, FileInfo, FileControl = disk_with_trip()

fn saved_files() -> List<List<u8>?> {
  ["tour.json", "request.csv", "give-back.csv", "deadlines.csv"].map(
    name => copy Fs.files.get("trip/{name}")
  )
}

test "whatever fails in a save, what the planner is told is true of the files" {
  has_terms = each(false, true)
  if has_terms { write_terms_at(100) }
  var app = open("trip", date("2027-04-07"))
  expect save(edit app, "trip")
  before = saved_files()
  app.move_stop(:down)

  is_saved = simulate(() => save(edit app, "trip"))
  if app.dialog is some(:overwrite_notes(order)) {
    // A list that the disk failed to read may have notes.
    expect not is_saved and saved_files() == before and app.has_unsaved_changes()
    expect save(edit app, "trip", order) and saved_files() != before
    return
  }

  (:done(told) | :refused(told)) = app.notice else panic("a save says how it went")
  expect told.starts_with("Saved") == is_saved and app.has_unsaved_changes() != is_saved
  if is_saved {
    again = open("trip", date("2027-04-07"))
    expect again.trial.tour == app.trial.tour and not again.has_unsaved_changes()
    expect saved_files().map(file => file is not none) == [true, true, true, has_terms]
  } else if saved_files() != before {
    expect told.starts_with("The save didn't finish")

    // Going back to the old arrangement doesn't bring back its files.
    app.undo()
    expect app.has_unsaved_changes()
  }
}

test "a save that can't begin says so, and leaves nothing in doubt" {
  var app = open("trip")
  _ = Fs.files.swap_remove("trip/blocks.csv")
  expect not save(edit app, "trip") and not app.has_unsaved_changes()
  expect app.notice == :refused("Not saved: trip/blocks.csv: no such file or folder")
}

const edited = Notice.refused("Not saved: a file has been edited. Press r to read it, then s.")

test "a save is refused until the terms are read, if they've been edited, added or removed" {
  write_rome_with_terms()
  change = each("edit", "add", "remove")
  if change == "add" { io.remove("trip/terms.csv") }
  var app = open("trip")
  match change {
    "edit" => replace_in("terms.csv", ",60,", ",65,")
    "add" => write_rome_with_terms()
    else => io.remove("trip/terms.csv")
  }

  before = copy Fs.files
  expect not save(edit app, "trip") and app.notice == edited and Fs.files == before
  reread(edit app, "trip", may_discard: false)
  expect save(edit app, "trip")
}

test "a save is refused until sold-out.csv is read, if it's been edited, added or removed" {
  change = each("edit", "add", "remove")
  if change != "add" { write_sold_out(["Rome,Borgo,2027-05-01,2"]) }
  var app = open("trip")
  if change == "remove" { io.remove("trip/sold-out.csv") } else { write_sold_out([]) }

  before = copy Fs.files
  expect not save(edit app, "trip") and app.notice == edited and Fs.files == before
  reread(edit app, "trip", may_discard: false)
  expect save(edit app, "trip")
  expect Fs.files.get("trip/sold-out.csv") == before.get("trip/sold-out.csv")
}

test "reading again names the sheets that were there" {
  (has_terms, has_sold_out, names) = each(
    (false, false, "the departures and the blocks"),
    (true, false, "the departures, the blocks and the terms"),
    (false, true, "the departures, the blocks and sold-out.csv"),
    (true, true, "the departures, the blocks, the terms and sold-out.csv"),
  )
  var app = open("trip", date("2027-04-07"))
  if has_terms { write_terms_at(100) }
  if has_sold_out { write_sold_out([]) }
  reread(edit app, "trip", may_discard: false)
  expect app.notice == :done("Read {names} again.")
}

fn App.today(self) -> Date? { @trial.season.terms?.today }

// It's 23:30 on 1 March 2027 in a zone that's nine hours ahead, where the day ends before UTC's.
fn late_evening() -> FakeClock {
  FakeClock { ms: (date("2027-03-01").start_of_day() + 870m).ms() }
}

fn in_zone(name: Str) -> FakeEnv {
  FakeEnv { vars: Map.of_pairs([("TZ", Text(name))]), arguments: [] }
}

test "after local midnight, a save is refused until the files are read again"
    with Clock = late_evening(), Env = in_zone("JST-9") {
  write_rome_with_terms()
  var app = open("trip")
  expect app.today() == date("2027-03-01") and save(edit app, "trip")

  _ = tasks.sleep(1h)
  before = copy Fs.files
  app.move_hotel(:down)
  expect not save(edit app, "trip") and Fs.files == before and app.today() == date("2027-03-01")
  expect app.notice == :refused("Not saved: the date has changed. Press r, then s.")

  reread(edit app, "trip", may_discard: false)
  expect app.today() == date("2027-03-02") and app.has_unsaved_tour() and save(edit app, "trip")
}

test "a date that the planner gave lasts through midnight, and through a new tour"
    with Clock = late_evening(), Env = in_zone("JST-9") {
  write_rome_with_terms()
  var app = open("trip", date("2027-04-07"))
  _ = tasks.sleep(1h)
  expect save(edit app, "trip")
  if each(true, false) { io.append_lines("trip/tour.json", " ") }
  reread(edit app, "trip", may_discard: false)
  expect app.today() == date("2027-04-07") and save(edit app, "trip")
}

test "without terms, neither midnight nor the time zone matters"
    with Clock = late_evening(), Env = in_zone("Nowhere/Land") {
  var app = open("trip")
  _ = tasks.sleep(24h)
  expect save(edit app, "trip")

  write_rome_with_terms()
  reread(edit app, "trip", may_discard: false)
  expect app.notice
    == :refused("Not read: this computer's time zone is unknown, so give --today DATE")
  expect open("trip", date("2027-04-07")).today() == date("2027-04-07")
}
