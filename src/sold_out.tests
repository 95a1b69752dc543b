import io
import ./fixtures {
  disk_with_trip, refusal, replace_in, saved_lines, write_blocks, write_departures, write_example,
  write_rome_tour, write_short, write_sold_out, write_terms,
}
import ./screen { Screen, out_of_date, screen_after, still_held }

with Fs, Disk, FileInfo, FileControl = disk_with_trip()

// Two nights in Rome, for a group of 10 on 1 May. A lacks 4 room-nights, B lacks 6 and C lacks 20.
fn write_three_hotels() {
  write_rome_tour(2, ["A", "B", "C"])
  write_blocks(["Rome,A,2027-05-01,2,8", "Rome,B,2027-05-01,1,10", "Rome,B,2027-05-02,2,4"])
  write_departures([(1, 10)])
}

// Of the hotels A, B and C.
fn called_sold_out(text: Str) -> List<Text> {
  lines = text.lines().filter(line => line.starts_with("│") and line.contains("sold out"))
  lines.map(line => Text(line.cut_text(" sold out").0.last_bytes(1)))
}

const ask_a = "Rome,A,2027-05-01,2,2"
const ask_b = "Rome,B,2027-05-02,1,6"

test "a request that's copied to sold-out.csv goes to the next best hotel, until that's removed" {
  write_three_hotels()
  var screen = Screen.new()
  before = screen.press("s4")
  expect before.contains("X 1 short ! 0 missed request 4 give back 4\n")
  expect before.contains("\n30 room-nights are {still_held}")
  expect saved_lines("request.csv") == [ask_a]

  request = io.read("trip/request.csv")
  give_back = io.read("trip/give-back.csv")
  io.save("trip/sold-out.csv", request)
  expect screen.press("1s").contains("Not saved: a file has been edited.")

  text = screen.press("r")
  expect text.contains(out_of_date) and text.contains("X 1 short")
  expect called_sold_out(text) == ["A"] and text.contains("this group stays at B.")
  expect screen.press("s").contains("Saved") and saved_lines("request.csv") == [ask_b]
  expect io.read("trip/give-back.csv") == give_back and io.read("trip/sold-out.csv") == request

  io.remove("trip/sold-out.csv")
  expect called_sold_out(screen.press("rs")) == [] and saved_lines("request.csv") == [ask_a]
}

// The request that's saved with these lines sold out, and the hotels that the panel calls so.
fn answer_with(sold_out: [Text]) -> (List<Text>, List<Text>) {
  write_sold_out(sold_out)
  text = screen_after("s")
  (saved_lines("request.csv"), called_sold_out(text))
}

test "one sold-out night counts against a hotel, unless it's the day that the group leaves" {
  write_three_hotels()
  expect answer_with(["Rome,A,2027-05-02,1"]) == ([ask_b], ["A"])
  expect answer_with(["Rome,A,2027-05-03,1"]) == ([ask_a], [])
}

test "a sold-out night on which the group lacks nothing doesn't count against the hotel" {
  write_three_hotels()
  lines: List<Text> = ["Rome,A,2027-05-01,2", "Rome,B,2027-04-30,2"]
  expect answer_with(lines) == ([ask_b], ["A"])
  expect answer_with(lines + ["Rome,B,2027-05-02,1"]) == (["Rome,C,2027-05-01,2,10"], ["A", "B"])
}

test "if every hotel is sold out, the request still houses the group, and its page says so" {
  write_three_hotels()
  write_sold_out(["Rome,A,2027-05-02,1", "Rome,B,2027-05-02,1"])
  expect not screen_after("3").contains("sold out")

  expect answer_with(["A", "B", "C"].map(hotel => "Rome,{hotel},2027-05-02,1"))
    == ([ask_a], ["A", "B", "C"])
  expect screen_after("3")
    .contains("\n2 room-nights of the request are sold out, with nowhere else to ask.\n")

  io.append_lines("trip/blocks.csv", ask_a)
  expect screen_after("3").contains("X 0 short") and not screen_after("3").contains("sold out")
}

test "rooms that a sold-out hotel finds after all are used" {
  write_three_hotels()
  io.append_lines("trip/blocks.csv", ask_a)
  expect answer_with(["Rome,A,2027-05-01,2"]) == ([], [])
  text = screen_after("")
  expect text.contains("1 A stays here") and text.contains("request 0 give back 18\n")
}

test "a group that the new request would push out passes over a sold-out hotel too" {
  write_three_hotels()
  io.append_lines("trip/departures.csv", "2027-05-02,4")
  expect answer_with(["Rome,A,2027-05-01,2"]).0 == ["Rome,A,2027-05-03,1,4", ask_b]
  expect answer_with(["Rome,A,2027-05-01,3"]).0 == ["Rome,B,2027-05-02,1,10"]
  text = screen_after("l")
  expect text.contains("1 A sold out Mon 3 May") and text.contains("2 B stays here")
}

test "the cost follows the request to another hotel, and the deadlines stay as they are" {
  write_three_hotels()
  write_terms(["Rome,A,2027-05-01,100,30", "Rome,B,2027-05-01,80,30", "Rome,C,2027-05-01,60,30"])
  (today, cost, cost_if_sold_out) =
    each(("2027-03-01", "2,000.00", "1,600.00"), ("2027-04-10", "3,440.00", "3,520.00"))
  expect screen_after("s", today).contains("cost {cost}\n")
  deadlines = io.read("trip/deadlines.csv")

  write_sold_out(["Rome,A,2027-05-01,2"])
  text = screen_after("s", today)
  expect text.contains("cost {cost_if_sold_out}\n") and text.contains("Saved")
  expect io.read("trip/deadlines.csv") == deadlines
}

test "sold-out.csv may have just a header, or semicolons and the same line twice" {
  write_three_hotels()
  without = screen_after("")
  io.save("trip/sold-out.csv", "town,hotel,first_night,nights\n")
  expect screen_after("") == without

  io.save("trip/sold-out.csv", "town;hotel;first_night;nights\n{"rome;a;2027-05-01;2\n".repeat(2)}")
  expect screen_after("s").contains("Saved") and saved_lines("request.csv") == [ask_b]
}

test "a line of the request only fits a sold-out.csv that has the same columns" {
  write_short()
  write_sold_out(["Rome,A,2027-05-01,2,6"])
  expect refusal().starts_with("sold-out.csv: ") and refusal().contains("line 2")

  replace_in("sold-out.csv", "nights", "nights,rooms")
  expect screen_after("s").contains("Saved")
  expect saved_lines("request.csv") == ["Rome,B,2027-05-01,2,10"]
}

test "the example asks Villa Fiesole once Hotel Arno is sold out" {
  write_example()
  _ = screen_after("s")
  before = saved_lines("request.csv")
  expect before.size == 3 and before[1] == "Florence,Hotel Arno,2027-06-16,2,8"

  write_sold_out(["Florence,Hotel Arno,2027-06-16,2"])
  text = screen_after("sjj{"l".repeat(12)}")
  expect saved_lines("request.csv")
    == [before[0], "Florence,Villa Fiesole,2027-06-16,1,22", before[2]]
  expect text.contains("X 3 short ! 14 missed request 44 give back 9,924\n")
  expect text.contains("2 Hotel Arno sold out Wed 16 Jun 14/14 14/14 │")
}
