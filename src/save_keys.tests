// Saving, quitting and reading again, as the planner meets them: s, q, r and their questions.
import file_details
import io
import ./fixtures {
  add_notes, disk_with_trip, replace_in, saved_lines, saved_route, write_example, write_short,
  write_sold_out, write_terms_at,
}
import ./screen { Screen, out_of_date, screen_after }
import ./storage

with Fs, Disk, FileInfo, FileControl = disk_with_trip()

fn quits_after(keys: Str) -> Bool {
  var screen = Screen.new()
  _ = screen.press(keys)
  screen.session.has_quit()
}

test "s saves the arrangement and its lists, and clears the mark" {
  var screen = Screen.new()
  expect screen.press("]").starts_with("* Tuscany") and not Fs.files.has("trip/request.csv")
  expect screen.press("s").starts_with("Tuscany")
  expect saved_route() == "Rome 1, Siena 2, Florence 2"
  expect io.read_text("trip/request.csv").lines()[1..]
    == ["Siena,Campo,2027-05-06,1,10", "Florence,Duomo,2027-05-08,1,10"]
  expect screen.press("u").starts_with("* Tuscany")
}

test "quitting asks first if there are unsaved changes" {
  expect quits_after("q") and quits_after("Juq")
  expect not quits_after("Jq") and screen_after("J\x03").contains("Save your changes")
  expect screen_after("Jq\x1b") == screen_after("J")
  expect quits_after("Jqn") and saved_route() == "Rome 2, Siena 1, Florence 2"
  expect quits_after("Jqy") and saved_route() == "Siena 1, Rome 2, Florence 2"
}

test "a save that fails says why, and doesn't quit" {
  Fs.free_bytes = 0
  var screen = Screen.new()
  expect screen.press("Jqy").contains("The save didn't finish: ") and not screen.session.has_quit()
  expect screen.press("u").starts_with("* Tuscany")
}

test "a save that replaces tour.json and then fails doesn't say that nothing was saved" {
  var screen = Screen.new()
  _ = screen.press("J")

  // There's space for a new tour.json, but not for the list of rooms to give back.
  for day in 1..=28 {
    io.append_lines("trip/blocks.csv", "Siena,Campo,2027-06-{day.zero_pad(2)},1,{day}")
  }

  _ = screen.press("r")
  Fs.free_bytes = Fs.files["trip/tour.json"].size
  text = screen.press("s")
  expect saved_route() == "Siena 1, Rome 2, Florence 2" and not Fs.files.has("trip/give-back.csv")
  expect text.contains("The save didn't finish") and not text.contains("Not saved")
}

test "new blocks have to be read before a save, and the arrangement is kept" {
  var screen = Screen.new()
  _ = screen.press("J")
  io.append_lines("trip/blocks.csv", "Florence,Duomo,2027-05-08,1,10\n")
  expect screen.press("s").contains("Not saved: a file has been edited.")
  expect screen.press("r").contains("X 0 short (-1)")
  expect screen.press("s").contains("Saved") and saved_route() == "Siena 1, Rome 2, Florence 2"
}

test "a save asks about the list that has notes, and goes ahead only after y" {
  write_example()
  var screen = Screen.new()
  _ = screen.press("s")
  add_notes("request.csv", ["asked 8 Jan"])
  before = copy Fs.files

  asked = screen.press("Js")
  expect asked.contains("request.csv has notes") and not asked.contains("give-back.csv")
  declined = screen.press(each("n", "\x1b"))
  expect declined.contains("Not saved") and Fs.files == before
  expect declined.lines()[5].starts_with("│Assisi") and declined.starts_with("* Classic Italy")

  expect screen.press("sy").contains("Saved") and saved_route().starts_with("Assisi 1, Rome 3")
  expect not io.read_text("trip/request.csv").contains("asked")
  expect not storage.open("trip").has_unsaved_changes() and Fs.files.size == before.size
  expect screen.press("s").contains("Saved")
}

test "saving on the way out asks about notes too, and stays open if that's declined" {
  write_example()
  expect quits_after("sq")
  var lines = io.read_text("trip/give-back.csv").lines().map(line => Text(line))
  lines[3].add(",phone first")
  io.save("trip/give-back.csv", lines.join("\r\n"))
  before = copy Fs.files

  var screen = Screen.new()
  asked = screen.press("Jqy")
  expect asked.contains("give-back.csv has notes") and not asked.contains("request.csv")
  expect screen.press("\x1b").contains("Not saved")
  expect not screen.session.has_quit() and Fs.files == before

  _ = screen.press("qyy")
  expect screen.session.has_quit() and saved_route().starts_with("Assisi 1, Rome 3")
  expect not io.read_text("trip/give-back.csv").contains("phone first")
}

test "the empty column that the lists get from the blocks' notes isn't asked about" {
  add_notes("blocks.csv", ["signed in June"])
  var screen = Screen.new()
  _ = screen.press("s")
  expect saved_lines("request.csv") == ["Florence,Duomo,2027-05-08,1,10,"]
  io.append_lines("trip/departures.csv", "2027-05-20,10")
  expect screen.press("rs").contains("Saved")
}

test "a note in a saved list may have both a line break and a date" {
  _ = screen_after("s")
  name = each("request.csv", "give-back.csv")
  add_notes(name, ["\"asked\n2027-01-08\""])
  expect not screen_after("").contains(out_of_date)
  expect screen_after("s").contains("{name} has notes")
}

test "rereading keeps the cursor on a departure, and a bad file changes nothing" {
  var screen = Screen.new()
  _ = screen.press("l")
  io.save("trip/departures.csv", "date,rooms\n")
  expect screen.press("r").contains("Not read: departures.csv: it has no departures")
  expect screen.app.cursor.departure == 1
  io.save("trip/departures.csv", "date,rooms\n2027-05-01,3\n")
  expect screen.press("r").contains("departure of Sat 1 May")
}

test "a file that has gone is named, and the season is kept" {
  var screen = Screen.new()
  io.remove("trip/blocks.csv")
  text = screen.press("r")
  expect text.contains("Not read: trip/blocks.csv") and text.contains("X 1 short")
}

test "an edited tour replaces unsaved changes only after y" {
  var screen = Screen.new()
  _ = screen.press("J")
  io.save("trip/tour.json", io.read_text("trip/tour.json").replace("Tuscany", "Umbria"))
  expect screen.press("r").contains("discard your unsaved changes")
  expect screen.press("\x1b").starts_with("* Tuscany")
  expect screen.press("ry").starts_with("Umbria") and screen.press("u").contains("nothing to undo")
}

test "an edited tour is read without asking once the changes are undone, and starts afresh" {
  write_short()
  write_terms_at(90)
  write_sold_out([])
  var screen = Screen.new("2027-03-01")
  _ = screen.press("-u")
  replace_in("tour.json", `"nights": 2`, `"nights": 1`)

  text = screen.press("r")
  expect text.contains(
    "Read the tour, the departures, the blocks, the terms and sold-out.csv again."
  )
  expect screen.app.dialog is none
  expect text.contains("request 6 give back") and text.contains("cost 900.00\n")
  expect screen.press("U").contains("There's nothing to redo.")
}

test "terms.csv and sold-out.csv count as missing if they're links that lead nowhere" {
  write_short()
  for name in ["terms.csv", "sold-out.csv"] { file_details.make_symlink("gone.csv", "trip/{name}") }

  var screen = Screen.new("2027-05-03")
  text = screen.press("")
  expect not text.contains("cost") and not text.contains("of the request")
  expect screen.press("s").contains("Saved") and not Fs.files.has("trip/deadlines.csv")
  expect saved_lines("request.csv") == ["Rome,A,2027-05-01,2,6"]
}
