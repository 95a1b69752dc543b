// A hotel's name keeps both ends wherever it's cut to fit.
import io
import ./fixtures { disk_with_trip, write_rome, write_terms_at }
import ./screen { Screen, down, end, up }

with Fs, Disk, FileInfo, FileControl = disk_with_trip()

const universo = "Best Western Plus Universo"
const spring_house = "Best Western Plus Spring House"

// Each hotel has 12 rooms for four nights, and one group needs 10 of them for two.
fn write_chain() {
  write_rome(2, 4, [(universo, 12), (spring_house, 12)], [(1, 10)])
  write_terms_at(90)
}

test "two hotels of a chain can be told apart in the panel and on pages 4 and 5" {
  write_chain()
  var screen = Screen.new("2027-03-01", (each(60, 80), 24))
  text = screen.press(each("1", "4", "5"))
  for ending in ["rso ", "use "] {
    expect text.lines().any(line => line.cut_text(" B").1?.contains(ending) == true)
  }
}

test "a wide screen and the saved lists have the whole names" {
  write_chain()
  var screen = Screen.new("2027-03-01", (120, 24))
  text = screen.press(each("s4", "s5"))
  for shown in [text, io.read_text("trip/give-back.csv"), io.read_text("trip/deadlines.csv")] {
    expect shown.contains(universo) and shown.contains(spring_house)
  }
}

table Letter | text: Str {
  narrow     | "a"
  word       | " Western"
  space      | " "
  wide       | "館"
  accented   | "e\u{301}"
}

type Columns = Int where 60 <= it <= 130

// Nothing else on the screen has a Q or a Z.
fn name_with(middle: [Letter]) -> Text { "Q{middle.map(letter => letter.text).join("")}Z" }

// Whether a line has the whole name, or its beginning and its end with an ellipsis between them.
fn keeps_both_ends(line: Str, name: Str) -> Bool {
  (some(first), some(last)) = (line.find('Q'), line.find('Z')) else return false
  (start, after) = line[first..last + 1].cut_text("…")
  if after is some(rest) { name.starts_with(start) and name.ends_with(rest) } else { start == name }
}

// The first group has the hotel, and the second asks it for more. So it's on three lines of the
// panel, one of page 3, one of page 4 and two of page 5.
fn check_name(name: Str, columns: Int, price: Int) {
  write_rome(1, 2, [(name, 11)], [(1, 10), (1, 10)])
  write_terms_at(price)
  var screen = Screen.new("2027-03-01", (columns, 24))
  for (keys, count) in [("l", 3), ("3", 1), ("4", 1), ("5", 2)] {
    expect screen.draw_after(keys).lines().count(line => keeps_both_ends(line, name)) == count
  }
}

test "a hotel's name keeps both ends wherever it's shown" (
  middle: List<Letter>,
  columns: Columns,
  price: u32,
) {
  check_name(name_with(middle), columns, price)
}

test "a long name keeps both ends at each width from 60 to 80" {
  check_name(name_with(List.filled(9, Letter.word)), each(60..=80), each(1, 90, 100_000))
}

test "names keep both ends in rows that scroll into sight" {
  write_chain()
  for day in 1..=28 {
    io.append_lines("trip/blocks.csv", "Rome,{spring_house},2027-06-{day.zero_pad(2)},1,{day}")
  }

  var screen = Screen.new("2027-03-01", (60, 24))
  _ = screen.press(each("4", "5"))
  for keys in [end, up.repeat(17), down] {
    rows =
      screen.press(keys).lines().filter(line => line.contains("Rome B")).map(line => Text(line))
    expect rows.size >= 16 and rows.all(row => row.contains("use "))
  }
}

test "the deadlines page leaves out the value only to make room for the names" {
  write_chain()
  for (columns, row) in [
    (60, "Bes…rso 2027-05-01 2 2 give back │"),
    (67, "Best …verso 2027-05-01 2 2 give back │"),
    (68, "Be…rso 2027-05-01 2 2 360.00 give back │"),
  ] {
    var screen = Screen.new("2027-03-01", (columns, 24))
    expect screen.press("5").contains("│2027-04-01 Rome {row}")
  }
}
