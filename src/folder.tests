import tasks
import ./outlook { Outlook }
import ./storage
import ./fixtures { date, disk_with_trip, may, route_of, write_terms_at }

with Fs, Disk, FileInfo, FileControl = disk_with_trip()

fn load() -> Contents { parse(read_sources("trip", date("2027-04-07"))) }

// The lists that a save has to leave.
fn lists_due() -> List<Text> {
  names: List<Text> = ["trip/request.csv", "trip/give-back.csv", "trip/deadlines.csv"]
  if Fs.files.has("trip/terms.csv") { names } else { copy names[..2] }
}

fn outlook_of(contents: Contents) -> Outlook {
  season = contents.season
  Outlook.new(season.stays(contents.tour), season.blocks, season.terms, season.sold_out)
}

fn save_contents(edit contents: Contents) {
  report = Report.new(contents.tour, contents.season)
  save("trip", contents.tour, report, contents.blocks_header, edit contents.sources)
}

fn are_lists_out_of_date(contents: Contents) -> Bool {
  has_out_of_date_lists("trip", contents.tour, contents.season, contents.blocks_header)
}

// Whether each list that's there is the one for the tour that's there.
fn lists_match_tour() -> Bool {
  contents = load()
  outlook = outlook_of(contents)
  if Fs.files.get("trip/deadlines.csv") is some(list) {
    deadlines = Report.new(contents.tour, contents.season).deadlines else return false
    if list != saved_lists.write_deadlines(deadlines, contents.tour, contents.blocks_header).bytes {
      return false
    }
  }

  [("trip/request.csv", outlook.request), ("trip/give-back.csv", outlook.give_back)].all(
    ((name, counts)) => {
      list = Fs.files.get(name) else return true
      list == saved_lists.write_rooms(counts, contents.tour, contents.blocks_header).bytes
    }
  )
}

test "a save writes the tour and both lists, and can be repeated" {
  var contents = load()
  save_contents(edit contents)
  expect io.read_text("trip/request.csv").lines()[1..] == ["Florence,Duomo,2027-05-08,1,10"]
  expect io.read_text("trip/give-back.csv").contains("Siena,Campo,2027-05-08,24,10")

  contents.tour.swap_stops(0, 1)
  save_contents(edit contents)
  expect route_of(load().tour) == "Siena 1, Rome 2, Florence 2" and lists_match_tour()
}

test "a granted line means the same in blocks that have rooms before nights" {
  io.save(
    "trip/blocks.csv",
    "town,hotel,first_night,rooms,nights\nRome,Aurora,2027-05-01,20,31\n"
      + "Siena,Campo,2027-05-01,10,31\nFlorence,Duomo,2027-05-01,10,31\n",
  )

  var contents = load()
  save_contents(edit contents)
  io.append_lines("trip/blocks.csv", io.read_text("trip/request.csv").lines()[1])
  expect outlook_of(load()).now.has_everyone()
}

table Mark  | text: Str {
  comma     | ","
  semicolon | ";"
  tab       | "\t"
  bar       | "|"
}

// A way to write a sheet. Its five columns, and any others, are sorted by their `places`.
data Habit { mark: Mark, is_spaced: Bool, places: [u8; 5], others: List<u8> }

fn Habit.rewrite(self, sheet: Str) -> Text {
  var text = ""
  for row, line in sheet.lines() {
    var cells = List<(u8, Text)>()
    for at, cell in line.split(',').list() { cells.push((@places[at], cell)) }
    for at, place in @others {
      cells.push((place, if at % 2 == 0 { "{row} {at}" } else { "" }))
    }

    written = cells.sorted_by(cell => cell.0).map(((_, cell)) => {
      if @is_spaced and not cell.is_empty() { " {cell} " } else { cell }
    })

    text.add("{written.join(@mark.text)}\n")
  }

  text
}

test "a list's lines add just their rooms to the blocks, however those are written" (habit: Habit) {
  io.save("trip/blocks.csv", habit.rewrite(io.read_text("trip/blocks.csv")))
  var contents = load()
  save_contents(edit contents)
  expect not are_lists_out_of_date(contents)
  save_contents(edit contents)  // This fails if it takes the other columns for notes.

  for name in ["request.csv", "give-back.csv"] {
    io.append_lines("trip/blocks.csv", io.read_text("trip/{name}").lines()[1..].join("\n"))
  }

  outlook = outlook_of(contents)
  blocks = load().season.blocks
  for hotel in 0..4 {
    for night in may(1).day_number()..=may(31).day_number() {
      expect blocks.at(hotel, night)
        == 10 + outlook.request.at(hotel, night) + outlook.give_back.at(hotel, night)
    }
  }
}

// Which of the five columns comes first, which second, and so on.
fn Habit.order(self) -> List<Int> { [0, 1, 2, 3, 4].sorted_by(at => @places[at]) }

test "a list is up to date just if its columns are in the blocks' order, however both are written" (
  blocks: Habit,
  drawn: Habit,
  keeps_order: Bool,
) {
  var contents = load()
  save_contents(edit contents)
  (name, other) = each(("request.csv", "give-back.csv"), ("give-back.csv", "request.csv"))
  list = if keeps_order { Habit { ..drawn, places: blocks.places } } else { drawn }
  for (file, habit) in [("blocks.csv", blocks), (other, blocks), (name, list)] {
    io.save("trip/{file}", habit.rewrite(io.read_text("trip/{file}")))
  }

  expect storage.open("trip").has_out_of_date_lists == (list.order() != blocks.order())
}

test "a mistake names its file" {
  name = each("tour.json", "departures.csv", "blocks.csv", "terms.csv", "sold-out.csv")
  io.save("trip/{name}", "oops")
  expect load() fails BadFile { name: bad_file, .. } and bad_file == name
}

test "nothing is saved or removed once someone has edited a file" {
  var contents = load()
  save_contents(edit contents)
  io.append_lines("trip/{each("tour.json", "departures.csv", "blocks.csv")}", " \n")
  before = copy Fs.files

  contents.tour.swap_stops(0, 1)
  expect save_contents(edit contents) fails FileEdited {}
  expect Fs.files == before
}

test "a list is out of date if it has other rooms or can't be read, but not if it's missing or has notes" {
  var contents = load()
  save_contents(edit contents)
  path: Path = "trip/{each("request.csv", "give-back.csv")}"
  lines = io.read_text(path).lines().map(line => Text(line))
  for (text, is_out_of_date) in [
    (lines.map(line => "{line},note\n").join(""), false),
    (lines[..lines.size - 1].join("\n"), true),
    ((lines + [lines[1]]).join("\n"), true),
    (Text("oops"), true),
  ] {
    io.save(path, text)
    expect are_lists_out_of_date(contents) == is_out_of_date
  }

  io.remove(path)
  expect not are_lists_out_of_date(contents)
}

test "the deadlines are out of date if a line differs, but not for how a spreadsheet saves them" {
  write_terms_at(100)
  var contents = load()
  save_contents(edit contents)
  saved = io.read_text("trip/deadlines.csv")
  lines = saved.lines().map(line => Text(line))
  expect lines[1] == "2027-04-07,Rome,Aurora,2027-05-07,25,10,25000.00,give back"
  for (text, is_out_of_date, is_noted) in [
    (([lines[0]] + lines[1..].reversed()).join("\n"), false, false),
    (saved.replace(".00,", ","), false, false),
    (lines.map(line => "{line},note\n").join(""), false, true),
    (lines[..lines.size - 1].join("\n"), true, false),
    ((lines + [lines[1]]).join("\n"), true, false),
    (saved.replace("25000.00", "25000.01"), true, false),
    (saved.replace("2027-04-07", "2027-04-08"), true, false),
    (saved.replace("give back", "held"), true, false),
    (saved.replace("give back", "given back"), true, true),
    (saved.replace("25000.00", "25000.00?"), true, true),
  ] {
    io.save("trip/deadlines.csv", text)
    expect are_lists_out_of_date(contents) == is_out_of_date
    expect has_notes("trip", :deadlines, contents.tour) == is_noted
  }

  io.remove("trip/deadlines.csv")
  expect not are_lists_out_of_date(contents)
}

test "a power cut never leaves one arrangement's list beside another" {
  if each(false, true) { write_terms_at(100) }
  var contents = load()
  save_contents(edit contents)
  contents.tour.swap_stops(0, 2)

  Disk.power_loss_after = each(0..32)
  var is_saved = true
  save_contents(edit contents) catch _ { is_saved = false }
  Disk.restart(each(0..6))

  expect lists_match_tour()
  if is_saved {
    expect load().tour == contents.tour and lists_due().all(name => Fs.files.has(name))
  }
}

test "a failing disk never leaves another arrangement's list, and a later save mends it" {
  if each(false, true) { write_terms_at(100) }
  var contents = load()
  save_contents(edit contents)
  old_tour = contents.tour
  contents.tour.swap_stops(0, 2)

  var is_saved = true
  simulate(() => save_contents(edit contents) catch _ { is_saved = false })
  expect lists_match_tour()
  expect load().tour == contents.tour or (not is_saved and load().tour == old_tour)

  // If the failure came once tour.json was replaced, it counts as edited until it's read again.
  contents.sources = load().sources
  save_contents(edit contents)
  expect load().tour == contents.tour and lists_match_tour()
  expect lists_due().all(name => Fs.files.has(name))
}

test "a note that's written while a save waits for its turn is found" {
  var contents = load()
  save_contents(edit contents)
  is_stopped = tasks.map_index(2, task => {
    if task == 0 {
      _lock = io.lock("trip/")
      _ = tasks.sleep(1s)
      io.save("trip/request.csv", "asked 8 Jan")
      return false
    }

    _ = tasks.sleep(500ms)
    var mine = copy contents
    save_contents(edit mine) catch HasNotes(found) { return found.lists == [:request] }
    false
  })

  expect is_stopped[1] and io.read_text("trip/request.csv") == "asked 8 Jan"
}

test "a list that's written once the old ones have gone isn't replaced" {
  if each(false, true) { write_terms_at(100) }
  var contents = load()
  name = each(lists_due())
  save_contents(edit contents)
  _ = simulate(only: [], () => tasks.map_index(2, task => {
    if task == 0 {
      var mine = copy contents
      expect save_contents(edit mine) fails Unfinished { .. }
    } else {
      while Fs.files.has(name) { _ = tasks.sleep(100us) }
      Fs.files[name] = copy "asked 8 Jan".bytes
    }

    task
  }))

  expect Fs.files[name] == "asked 8 Jan".bytes
}

test "of two planners who save at once, one succeeds and the other is told" {
  if each(false, true) { write_terms_at(100) }
  loaded = load()
  saved = simulate(only: [], () => tasks.map_index(2, planner => {
    var contents = copy loaded
    contents.tour.swap_stops(planner, 2)
    save_contents(edit contents) catch FileEdited {} { return none }
    some(contents.tour)
  }))

  expect saved.filter_map(tour => tour) == [load().tour] and lists_match_tour()
}
