import io
import ./fixtures { disk_with_trip, saved_lines, write_rome, write_rome_with_terms }
import ./screen { Screen, down, end, screen_after, still_held }

with Fs, Disk, FileInfo, FileControl = disk_with_trip()

test "the problems are listed, and Enter shows one in the plan" {
  text = screen_after("2")
  expect text.contains("Wed 5 May Florence No hotel for 10 rooms, 2 nights from Sat 8 May.")
  expect text.contains("Wed 5 May Florence Uffizi is closed on Mon 10 May.")
  expect screen_after("]2\r").contains("Siena, Thu 6 May · departure of Wed 5 May")
  expect screen_after("]2{down}\r").contains("Florence, Sat 8 May · departure of Wed 5 May")
}

test "the selected problem stays in the list when reading the files shortens it" {
  var screen = Screen.new()
  _ = screen.press("2{down}")
  io.append_lines("trip/blocks.csv", "Florence,Duomo,2027-05-08,1,10\n")
  expect screen.press("r\r").contains("╭ Florence, Sat 8 May · departure of Wed 5 May")
}

test "both lists can be read before they're saved" {
  expect screen_after("3").contains("Florence Duomo Sat 8 May 2027 1 10")
  expect screen_after("4").contains("Rome Aurora Sat 1 May 2027 3 10")
  expect screen_after("4{end}").contains("Florence Duomo Mon 10 May 2027 22 10")
}

test "a season with no problems says so" {
  Fs.files["trip/departures.csv"] = copy "date,rooms\n2027-05-04,10\n".bytes
  expect screen_after("2\r").contains("Every group has a hotel")
  expect screen_after("3").contains("There are none.")
  expect screen_after("n").contains("There are no problems.")
}

test "the give-back page says how many room-nights are held, even if it lists none" {
  write_rome(1, 1, [("A", 10), ("B", 5), ("C", 10)], [(1, 15), (1, 10), (1, 20)])
  var screen = Screen.new()
  expect screen.press("s4").contains("\n15 room-nights are {still_held}")
  expect saved_lines("give-back.csv").is_empty()

  io.append_lines("trip/blocks.csv", "Rome,A,2027-05-01,1,5")
  text = screen.press("r")
  expect text.contains("There are none.") and text.contains("\n5 room-nights are {still_held}")
}

test "one held room-night is mentioned, and none aren't" {
  write_rome(1, 1, [("A", 11)], [(1, 10), (1, 10)])
  expect screen_after("4").contains("\n1 room-night is {still_held}")
  write_rome(1, 1, [("A", 10)], [(1, 10), (1, 10)])
  expect not screen_after("4").contains("held")
}

test "without terms, the deadlines page says how to add them" {
  text = screen_after("5")
  expect text.contains("add terms.csv") and text.contains("│town,hotel,from,price,release_days")
}

test "the deadlines page lists the rooms to give back and the held ones, soonest first" {
  write_rome_with_terms()
  text = screen_after("5", "2027-03-01")
  expect text.contains("Deadlines · 68 room-nights to give back · 28 held")
  expect text.contains("""
    │2027-03-26 Rome A 2027-05-10 1 10 1,200.00 give back │
    │2027-04-03 Rome A 2027-05-03 1 10 895.00 held │
    │2027-04-04 Rome A 2027-05-04 2 10 1,790.00 give back │
    │2027-04-06 Rome A 2027-05-06 2 6 1,074.00 give back │
    │2027-04-08 Rome A 2027-05-08 2 10 1,790.00 give back │
    │2027-04-17 Rome B 2027-05-01 3 6 1,080.00 held │
    │2027-04-20 Rome B 2027-05-04 1 6 360.00 give back │
    │ │
    """)
  expect text.contains("\n0 room-nights are wasted, with a value of 0.00.\n")
}

test "late rooms leave the deadlines page and the give-back page, and count as wasted" {
  write_rome_with_terms()
  text = screen_after("5", "2027-04-07")
  expect text.contains("Deadlines · 32 room-nights to give back · 18 held")
  expect text.contains("\n46 room-nights are wasted, with a value of 4,422.00.\n")
  expect screen_after("4", "2027-04-07").contains("\n18 room-nights are {still_held}")
  expect screen_after("5", "2027-06-01").contains("There are none.")
}

test "in the selected row, a problem's color ends with its words, and a held line's goes on" {
  write_rome_with_terms()
  (keys, color, colored) = each(
    ("2", look.short.color, "No hotel for 8 rooms, 2 nights from Sun 2 May."),
    ("5{down}", look.second_best.color, "held     "),
  )
  var screen = Screen.new("2027-03-01")
  runs = screen.frame_after(keys).runs().flat_map(row => row)
  expect runs.last_where(run => run.style.reverse and run.style.color == color)?.text == colored
}
