// When the screen says that the saved lists are out of date.
import io
import ./fixtures {
  add_notes, disk_with_trip, replace_in, saved_lines, write_blocks, write_rome_with_terms,
  write_short, write_terms_at,
}
import ./screen { Screen, out_of_date, screen_after }

with Fs, Disk, FileInfo, FileControl = disk_with_trip()

test "quitting asks first if the saved list gives back a new departure's rooms" {
  var screen = Screen.new()
  _ = screen.press("s")
  expect io.read_text("trip/give-back.csv").contains("Siena,Campo,2027-05-08,24,10")

  io.append_lines("trip/departures.csv", "2027-05-20,10\n")
  expect screen.press("rq").contains("The saved lists are out of date")
  expect not screen.session.has_quit()

  expect not screen.press("y").contains("out of date") and screen.session.has_quit()
  expect io.read_text("trip/give-back.csv").contains("Siena,Campo,2027-05-08,14,10")
}

test "the saved lists are out of date once the blocks have rooms before nights" {
  write_short()
  var screen = Screen.new()
  _ = screen.press("s")
  expect saved_lines("request.csv") == ["Rome,A,2027-05-01,2,6"]

  io.save("trip/blocks.csv", "town,hotel,first_night,rooms,nights\nRome,A,2027-05-01,4,2\n")
  if each(false, true) { screen = Screen.new() } else { _ = screen.press("r") }
  expect screen.press("").contains(out_of_date) and screen.press("q").contains("Save your changes")
  _ = screen.press("\x1b")
  expect screen.press("s").contains("Saved")
  expect saved_lines("request.csv") == ["Rome,A,2027-05-01,6,2"]

  io.append_lines("trip/blocks.csv", saved_lines("request.csv")[0])
  expect screen.press("r").contains("request 0 (-12) give back 0\n")
}

test "a first column of notes doesn't put a list out of date" {
  write_short()
  var screen = Screen.new()
  _ = screen.press("s")
  io.save("trip/request.csv", "sent,town,hotel,first_night,nights,rooms\nyes,Rome,A,2027-05-01,2,6")
  expect not screen.press("r").contains(out_of_date) and not screen_after("").contains(out_of_date)
}

test "a new price puts the deadlines out of date, and their notes go only after y" {
  write_rome_with_terms()
  var screen = Screen.new("2027-03-01")
  _ = screen.press("s")
  replace_in("terms.csv", ",60,", ",65,")
  expect screen.press("s").contains("Not saved: a file has been edited.")
  reread = screen.press("r")
  expect reread.contains("cost 3,546.00 (+80.00)") and reread.contains(out_of_date)

  replace_in("deadlines.csv", "895.00,held", "895.00,held,phoned")
  before = copy Fs.files
  asked = screen.press("s")
  expect asked.contains("deadlines.csv has notes")
  expect not asked.contains("request.csv") and not asked.contains("give-back.csv")
  expect screen.press("n").contains("Not saved") and Fs.files == before

  io.remove("trip/terms.csv")
  expect screen.press("rs").contains("a save removes the deadlines")
  saved = screen.press("y")
  expect saved.contains("Saved") and not saved.contains("cost")
  expect not Fs.files.has("trip/deadlines.csv")
}

// Leaves one line in deadlines.csv, and none in request.csv.
fn save_spare_rooms() {
  write_short()
  write_blocks(["Rome,A,2027-05-01,2,14"])
  write_terms_at(90)
  _ = screen_after("s", "2027-03-01")
  expect saved_lines("deadlines.csv") == ["2027-04-01,Rome,A,2027-05-01,2,4,720.00,give back"]
}

test "the deadlines aren't out of date with their columns in another order" {
  save_spare_rooms()
  lines = io.read_text("trip/deadlines.csv")
    .lines()
    .map(line => { line.split(',').list().reversed().join(",") })

  io.save("trip/deadlines.csv", lines.join("\n"))
  expect not screen_after("", "2027-03-01").contains(out_of_date)
}

test "the deadlines aren't out of date for a note with a line break and a date, but s asks" {
  save_spare_rooms()
  add_notes("deadlines.csv", ["\"phoned\n2027-03-01\""])
  var screen = Screen.new("2027-03-01")
  expect not screen.press("").contains(out_of_date)
  expect screen.press("s").contains("deadlines.csv has notes")
}

test "a list with no lines is out of date with its columns in another order, and s doesn't ask" {
  save_spare_rooms()
  io.save("trip/request.csv", "town,hotel,first_night,rooms,nights")
  var screen = Screen.new("2027-03-01")
  expect screen.press("").contains(out_of_date) and screen.press("s").contains("Saved")
}
