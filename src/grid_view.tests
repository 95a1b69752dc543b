import io
import ./fixtures {
  disk_with_trip, write_blocks, write_departures, write_example, write_long_stay, write_rome_tour,
  write_rome_with_terms,
}
import ./screen { Screen, end, screen_after }

with Fs, Disk, FileInfo, FileControl = disk_with_trip()

test "the grid shows each group's hotel, the shortages and the closed days" {
  text = screen_after("")
  expect text.contains("X 1 short ! 1 missed request 10 give back 1,150")
  expect text.contains("│Town Nights 4 5 │\n│Rome 2 1 2 │\n│Siena 1 1 1 │\n│Florence 2 1 X! │")
}

test "a rank of more than two digits is shown as ++" {
  write_rome_tour(2, List.filled_by(100, at => "H{at + 1}"))
  write_blocks(["Rome,H99,2027-05-01,2,10", "Rome,H100,2027-05-01,2,10"])
  write_departures([(1, 10), (1, 10), (1, 10)])
  expect screen_after("").contains("│Rome 2 99 ++ X │")
}

test "a grid that doesn't fit scrolls, and says which part it shows" {
  var departures = "date,rooms\n"
  for day in 1..=25 { departures.add("2027-05-{day.zero_pad(2)},1\n") }
  Fs.files["trip/departures.csv"] = departures.into_bytes()

  expect screen_after("").contains("departures 1–20 of 25")
  expect screen_after(end).contains("departures 6–25 of 25")
}

test "months with one departure each are kept apart, and have their years" {
  write_long_stay()
  var screen = Screen.new()
  lines = screen.draw_after("").lines().map(line => Text(line))
  expect lines[3].starts_with("│             2027 Feb May Jun Jan 2028  ")
  expect lines[4].starts_with("│Town      Nights   1   1   1   3        ")
  expect lines[5].starts_with("│Rome           7   X   X   X   X        ")
}

test "twenty departures still fit if a few have a month to themselves" {
  write_example()
  days = io.read_text("trip/departures.csv").lines()[..19].join("\n")
  io.save("trip/departures.csv", "{days}\n2027-04-30,10\n2027-08-01,10\n")
  text = screen_after("")
  expect text.contains("departures 1–20 ─") and text.contains("│ 2027 Apr May Jun Aug │")
  expect text.contains("│Florence 2 ") and not text.lines()[..12].any(line => line.contains("…"))
}

test "a departure in each month can be reached, under its month and after its year" {
  var departures = "date,rooms\n"
  for month in 0..24 {
    departures.add("{2027 + month / 12}-{(month % 12 + 1).zero_pad(2)}-09,1\n")
  }

  io.save("trip/departures.csv", departures)
  expect screen_after("")
    .contains("│ 2027 Jan Feb Mar Apr May Jun Jul Aug Sep Oct Nov Dec Jan 2028 Feb Mar │")
  expect screen_after(end)
    .contains("│ 2027 Oct Nov Dec Jan 2028 Feb Mar Apr May Jun Jul Aug Sep Oct Nov Dec │")
}

test "at 12 rows the grid shows the cursor's stop, and the panel its hotel" {
  write_long_stay()
  var screen = Screen.new(size: (80, 12))
  text = screen.press("")
  expect text.contains("│Rome 7 X X X X │") and text.contains("│▸1 A 10 short Sun 7 Feb")

  write_example()
  io.save("trip/request.csv", "out of date")
  expect screen.press("rjjj").contains("│Siena 2 1 1")
}

test "at 12 rows the grid still shows a stop below the cost" {
  write_rome_with_terms()
  io.save("trip/request.csv", "out of date")
  var screen = Screen.new("2027-03-01", (80, 12))
  expect screen.press("").contains("│Rome 2 1 X 1 │")
}
