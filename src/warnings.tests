// The warnings that part of the request is past or sold out.
import io
import ./app { Page }
import ./fixtures {
  disk_with_trip, replace_in, saved_lines, write_example, write_short, write_sold_out,
  write_terms_at, write_weekly,
}
import ./model { Day, Inn, Lists, Sheets, SoldOutNights }
import ./screen { Screen, out_of_date, screen_after }
import ./screen_model { FewMoves, FewSheets, play }

with Fs, Disk, FileInfo, FileControl = disk_with_trip()

// The lines on the screen that warn about the request.
fn warnings_in(text: Str) -> List<Text> {
  text.lines().filter(line => line.contains("of the request")).map(line => Text(line))
}

fn share(count: Int) -> Text {
  if count == 1 {
    "1 room-night of the request is"
  } else {
    "{count} room-nights of the request are"
  }
}

fn past_warning(count: Int) -> Text { "{share(count)} past." }

fn sold_out_warning(count: Int) -> Text { "{share(count)} sold out, with nowhere else to ask." }

test "every page says that a mistyped year puts the request in the past, and the save goes ahead" {
  write_weekly()
  write_terms_at(90)
  replace_in("departures.csv", "2027-05-08", "2026-05-08")
  var screen = Screen.new("2027-01-08")
  expect warnings_in(screen.press("{each(Page.all).key}")) == [past_warning(20)]
  saved = screen.press("s")
  expect saved.contains("Saved") and warnings_in(saved) == [past_warning(20)]
  expect saved_lines("request.csv") == ["Rome,A,2026-05-08,2,10"]
  expect saved_lines("give-back.csv") == ["Rome,A,2027-05-08,2,10"]

  replace_in("departures.csv", "2026-05-08", "2027-05-08")
  expect warnings_in(screen.press("r")) == []
}

test "without terms, nothing is called past" {
  write_weekly()
  replace_in("departures.csv", "2027-05-08", "2026-05-08")
  expect warnings_in(screen_after("s", "2027-01-08")) == []
}

test "last night is past, and tonight isn't" {
  write_short()
  write_terms_at(90)
  expect warnings_in(screen_after("", "2027-05-01")) == []
  expect warnings_in(screen_after("", "2027-05-02")) == [past_warning(6)]
  expect warnings_in(screen_after("", "2027-05-03")) == [past_warning(12)]

  replace_in("blocks.csv", "A,2027-05-01,2,4", "A,2027-05-01,2,9")
  expect warnings_in(screen_after("", "2027-05-02")) == ["1 room-night of the request is past."]
}

test "a move in mid-season requests more past nights, until it's undone" {
  write_example()
  write_terms_at(90)
  var screen = Screen.new("2027-06-20")
  for (keys, requested, count) in [("", 38, 16), ("J", 74, 38), ("u", 38, 16)] {
    text = screen.press(keys)
    expect text.contains("request {requested} ") and warnings_in(text) == [past_warning(count)]
  }
}

test "every page says that the request is sold out, and that it's past too, beside Saved" {
  write_short()
  write_sold_out(["Rome,A,2027-05-01,2", "Rome,B,2027-05-01,2"])
  var expected: List<Text> = [sold_out_warning(12)]
  if each(false, true) {
    write_terms_at(90)
    expected.push(past_warning(6))
  }

  var screen = Screen.new("2027-05-02")
  expect warnings_in(screen.press("{each(Page.all).key}")) == expected
  saved = screen.press("s")
  expect saved.contains("Saved") and warnings_in(saved) == expected
  expect saved_lines("request.csv") == ["Rome,A,2027-05-01,2,6"]
}

test "a request that goes to another hotel isn't called sold out" {
  write_short()
  write_sold_out(["Rome,A,2027-05-01,2"])
  expect warnings_in(screen_after("s")) == []
  expect saved_lines("request.csv") == ["Rome,B,2027-05-01,2,10"]
}

fn warnings_for(lists: Lists, sheets: Sheets) -> List<Text> {
  var warnings = List<Text>()
  sold_out = lists.sold_out_room_nights(sheets)
  if sold_out > 0 { warnings.push(sold_out_warning(sold_out)) }
  past = lists.past_room_nights(sheets)
  if past > 0 { warnings.push(past_warning(past)) }
  warnings
}

test "at 80 by 24, every page has just the warnings that the request calls for, saved or not" (
  drawn: FewSheets,
  moves: FewMoves,
  full_from: Day?,
) {
  set_time_limit(120s)

  // Drawn sold-out nights seldom leave a group with nowhere to ask.
  var sheets: Sheets = drawn
  if full_from is some(day) {
    sheets.sold_out =
      (drawn.sold_out else []) + Inn.all.map(inn => SoldOutNights { inn, day, nights: 7 })
  }

  io.save("trip/request.csv", "town,hotel,first_night,nights,rooms\nRome,aurora,2027-06-01,1,1")
  var (screen, plan) = play(sheets, moves)
  expected = warnings_for(plan.lists(sheets), sheets)
  for listed in Page.all {
    text = screen.press("{listed.key}")
    expect text.contains(out_of_date) and warnings_in(text) == expected
  }

  for listed in Page.all {
    text = screen.press("{listed.key}s")
    sent = Lists.read(io.read_text("trip/request.csv"), io.read_text("trip/give-back.csv"))
    expect text.contains("Saved") and warnings_in(text) == warnings_for(sent, sheets)
  }
}
