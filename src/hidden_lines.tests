// No line of a sheet is lost inside another line's note.
import io
import ./fixtures {
  add_notes, disk_with_trip, refusal, saved_lines, write_sold_out, write_terms, write_weekly,
}
import ./screen { Screen, screen_after }

with Fs, Disk, FileInfo, FileControl = disk_with_trip()

test "ditto marks in the departures are refused, and then a save changes no file" {
  write_weekly()
  var screen = Screen.new()
  _ = screen.press("s")
  io.save(
    "trip/departures.csv",
    each(
      "date,rooms,guide\n2027-05-01,10,Anna\n2027-05-08,10,\"\n2027-05-15,10,\"\n",
      "guide,date,rooms\nAnna,2027-05-01,10\n\",2027-05-08,10\n\",2027-05-15,10\n",
    ),
  )
  expect refusal().starts_with("departures.csv: line 3: ") and refusal().contains("quote mark")

  before = copy Fs.files
  expect screen.press("r").contains("Not read: departures.csv: line 3: ")
  expect screen.press("s").contains("Not saved") and Fs.files == before
}

test "ditto marks in the blocks, the terms or the sold-out nights are refused" {
  write_weekly()
  write_terms(["Rome,A,2027-05-01,90,30", "Rome,B,2027-05-01,90,30", "Rome,B,2027-05-08,80,30"])
  write_sold_out(["Rome,A,2027-05-01,2", "Rome,A,2027-05-08,2", "Rome,A,2027-05-15,2"])
  name = each("blocks.csv", "terms.csv", "sold-out.csv")
  add_notes(name, ["x", "\"", "\""])
  expect refusal().starts_with("{name}: line 3: ")
}

test "a note may have a line break, a date or a spreadsheet's ditto mark" {
  write_weekly()
  add_notes("departures.csv", ["\"Anna,\nthen Bruno\"", "booked 2027-01-04", `""""`])
  expect screen_after("s").contains("│Rome 2 1 1 1 │")
  expect saved_lines("request.csv").is_empty() and saved_lines("give-back.csv").is_empty()
}
