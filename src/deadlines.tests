import io
import ./fixtures {
  disk_with_trip, negated, replace_in, saved_lines, write_example, write_rome_with_terms,
  write_terms_at,
}
import ./screen { Screen, out_of_date, screen_after }

with Fs, Disk, FileInfo, FileControl = disk_with_trip()

const march_deadlines: List<Text> = [
  "2027-03-26,Rome,A,2027-05-10,1,10,1200.00,give back",
  "2027-04-03,Rome,A,2027-05-03,1,10,895.00,held",
  "2027-04-04,Rome,A,2027-05-04,2,10,1790.00,give back",
  "2027-04-06,Rome,A,2027-05-06,2,6,1074.00,give back",
  "2027-04-08,Rome,A,2027-05-08,2,10,1790.00,give back",
  "2027-04-17,Rome,B,2027-05-01,3,6,1080.00,held",
  "2027-04-20,Rome,B,2027-05-04,1,6,360.00,give back",
]

test "a save writes the deadlines, and the other lists as they are without terms" {
  write_rome_with_terms()
  expect screen_after("s", "2027-03-01").contains("give-back.csv and deadlines.csv.")
  expect io.read_text("trip/deadlines.csv").lines()[0]
    == "deadline,town,hotel,first_night,nights,rooms,value,status"
  expect saved_lines("deadlines.csv") == march_deadlines
  expect saved_lines("request.csv") == ["Rome,B,2027-05-02,2,2"]
  give_back = saved_lines("give-back.csv")
  expect give_back.has("Rome,A,2027-05-08,3,10")

  io.remove("trip/terms.csv")
  expect screen_after("").contains(out_of_date) and screen_after("s").contains("Saved")
  expect saved_lines("give-back.csv") == give_back and not Fs.files.has("trip/deadlines.csv")
}

test "the saved lists go out of date on the day after a deadline" {
  write_rome_with_terms()
  march = screen_after("s5", "2027-03-01")
  expect screen_after("5", "2027-03-26") == march.replace("Mon 1 Mar", "Fri 26 Mar")

  var screen = Screen.new("2027-03-27")
  text = screen.press("5")
  expect text.contains(out_of_date) and text.contains("give back 58\n")
  expect text.contains("\n10 room-nights are wasted, with a value of 1,200.00.")
  _ = screen.press("s")
  expect saved_lines("deadlines.csv") == march_deadlines[1..]
  expect saved_lines("give-back.csv").has("Rome,A,2027-05-08,2,10")
}

test "acting on both lists leaves the cost as it was, and frees the held rooms that are in time" {
  write_rome_with_terms()
  var screen = Screen.new("2027-04-07")
  _ = screen.press("s")
  expect saved_lines("deadlines.csv")[0] == "2027-04-07,Rome,A,2027-05-07,1,6,537.00,give back"
  expect saved_lines("deadlines.csv")[1..] == march_deadlines[4..]

  for line in saved_lines("request.csv") { io.append_lines("trip/blocks.csv", line) }
  for line in saved_lines("give-back.csv") { io.append_lines("trip/blocks.csv", negated(line)) }
  text = screen.press("rs")
  expect text.contains("X 0 short") and text.contains("cost 7,888.00\n")
  expect saved_lines("deadlines.csv") == ["2027-04-17,Rome,B,2027-05-01,1,6,360.00,give back"]
}

test "with semicolons, prices and values have a decimal comma" {
  write_rome_with_terms()
  for name in ["blocks.csv", "terms.csv"] { replace_in(name, ",", ";") }
  replace_in("terms.csv", "89.50", "89,5")
  expect screen_after("s", "2027-03-01").contains("cost 3,466.00\n")
  expect saved_lines("deadlines.csv")[1] == "2027-04-03;Rome;A;2027-05-03;1;10;895,00;held"
  expect saved_lines("deadlines.csv")
    == march_deadlines.map(line => line.replace(",", ";").replace(".", ","))
  expect not screen_after("", "2027-03-01").contains(out_of_date)
}

test "the example's cost and deadlines, in March and on its first day" {
  write_example()
  write_terms_at(100)
  expect screen_after("s", "2027-03-01").contains("cost 460,200.00\n")
  expect saved_lines("deadlines.csv").size == 221

  text = screen_after("s5", "2027-05-01")
  expect text.contains("X 3 short ! 14 missed request 38 give back 6,566\n")
  expect text.contains("cost 796,000.00\n")
  expect text.contains("6,566 room-nights to give back · 176 held")
  expect text.contains("\n3,358 room-nights are wasted")
  lines = saved_lines("deadlines.csv")
  expect lines.size == 144
  expect lines[0] == "2027-05-01,Rome,Termini Inn,2027-05-31,6,18,10800.00,give back"
}
