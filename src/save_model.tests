// Compares the questions that a save asks, and the files that it changes, with a plain model.
import io
import ./fixtures { disk_with_trip, saved_lines, saved_route, write_terms_at }
import ./screen { Screen, out_of_date }

with Fs, Disk, FileInfo, FileControl = disk_with_trip()

const about_notes = "Overwrite your notes?"

// What a planner might leave in a list's file.
table Draft      | has_notes: Bool | text: Str {
  out_of_date    | false           | "town,hotel,first_night,nights,rooms\nRome,Aurora,2027-06-01,2,3\n"
  empty_cells    | false           | "town;notes;hotel;first_night;nights;rooms;\nRome; ;Aurora;2027-06-01;2;3;\n;;;;;;"
  heading_only   | false           | "town,hotel,first_night,nights,rooms,notes\n"
  in_a_column    | true            | "notes,town,hotel,first_night,nights,rooms\nasked,Rome,Aurora,2027-06-01,2,3"
  blank_heading  | true            | "town,hotel,first_night,nights,rooms,,\nRome,Aurora,2027-06-01,2,3,,asked"
  same_heading   | true            | "town,hotel,first_night,nights,rooms, rooms\nRome,Aurora,2027-06-01,2,3,4"
  no_heading     | true            | "town,hotel,first_night,nights,rooms\nRome,Aurora,2027-06-01,2,3,asked"
  on_a_blank_row | true            | "town,hotel,first_night,nights,rooms,notes\n,,,,,asked"
  beside_a_name  | true            | "town,hotel,first_night,nights,rooms\nRome,Aurora (asked),2027-06-01,2,3"
  not_a_list     | true            | "asked 8 Jan"
}

table SavedList | file: Str {
  request       | "request.csv"
  give_back     | "give-back.csv"
  deadlines     | "deadlines.csv"
}

// A list of deadlines has three more columns.
fn Draft.text_for(self, list: SavedList) -> Text {
  if list is not :deadlines { return @text }
  mark = if self is :empty_cells { ";" } else { "," }
  var lines = List<Text>()
  for row, line in @text.lines() {
    more = if row == 0 {
      "deadline,value,status,"
    } else if line.contains("Rome") {
      "2027-05-02,600.00,give back,"
    } else {
      ",,,"
    }

    lines.push(more.replace(",", mark) + line)
  }

  lines.join("\n")
}

type Deed =
  | save
  | quit
  | yes
  | no
  | escape
  | reread
  | write(SavedList, Draft)
  | remove(SavedList)
  | edit_blocks

// `leaves` is whether the save is on the way out.
type Question = quitting | overwriting(named: List<SavedList>, leaves: Bool)

// The model of saving. `noted` has the lists that have notes on the disk.
data Saver {
  question: Question? = none,
  noted: Set<SavedList> = Set(),
  is_edited: Bool = false,
  has_quit: Bool = false,
}

// Returns whether it saves.
fn Saver.save(edit self, agreed: [SavedList], leaves: Bool) -> Bool {
  @question = none
  if @is_edited { return false }
  if @noted.any(list => not agreed.has(list)) {
    @question = :overwriting(SavedList.all.filter(list => @noted.has(list)), leaves)
    return false
  }

  @noted = Set()
  @has_quit = leaves
  true
}

// Returns whether it saves.
fn Saver.act(edit self, deed: Deed, has_unsaved_changes: Bool) -> Bool {
  match (deed, @question) {
    (:save, none) => return @save([], false)
    (:yes, some(:quitting)) => return @save([], true)
    (:yes, some(:overwriting(named, leaves))) => return @save(named, leaves)
    (:quit, none) => if has_unsaved_changes { @question = :quitting } else { @has_quit = true }
    (:no, some(:quitting)) => @has_quit = true
    (:no, _) | (:escape, _) => @question = none
    (:reread, none) => @is_edited = false
    (:write(list, draft), _) => if draft.has_notes {
      _ = @noted.add(list)
    } else {
      _ = @noted.swap_remove(list)
    }
    (:remove(list), _) => _ = @noted.swap_remove(list)
    (:edit_blocks, _) => @is_edited = true
    else => {}
  }

  false
}

// Makes the deed's edit to the files, and returns its keys.
fn keys_after_edit(deed: Deed) -> Str {
  match deed {
    :save => return "s"
    :quit => return "q"
    :yes => return "y"
    :no => return "n"
    :escape => return "\x1b"
    :reread => return "r"
    :write(list, draft) => io.save("trip/{list.file}", draft.text_for(list))
    :remove(list) => io.remove("trip/{list.file}")
    :edit_blocks => io.append_lines("trip/blocks.csv", "Rome,Aurora,2027-05-01,1,0")
  }

  ""
}

fn check_saves(has_terms: Bool, deeds: [Deed]) {
  if has_terms { write_terms_at(100) }
  var screen = Screen.new("2027-03-01"), saver = Saver {}
  _ = screen.press("J")
  for deed in deeds {
    is_saved = saver.act(deed, screen.app.has_unsaved_changes())
    keys = keys_after_edit(deed)
    before = copy Fs.files
    text = screen.press(keys)
    if is_saved {
      expect text.contains("Saved") and saved_route() == "Siena 1, Rome 2, Florence 2"
      expect saved_lines("request.csv") == ["Florence,Duomo,2027-05-08,1,10"]
      expect saved_lines("give-back.csv")[0] == "Rome,Aurora,2027-05-01,4,10"
      if has_terms {
        expect saved_lines("deadlines.csv")[0]
          == "2027-04-01,Rome,Aurora,2027-05-01,4,10,4000.00,give back"
      } else {
        expect not Fs.files.has("trip/deadlines.csv")
      }
    } else {
      expect Fs.files == before
    }

    expect screen.session.has_quit() == saver.has_quit
    if saver.has_quit { return }

    expect text.contains(about_notes) == (saver.question is some(:overwriting(_, _)))
    if saver.question is some(:overwriting(named, _)) {
      expect SavedList.all.filter(list => text.contains(list.file)) == named
    }
  }
}

test "a save overwrites notes just when the planner has agreed to it, for that list and that save" (
  request: Draft,
  give_back: Draft,
  deadlines: Draft?,
  has_terms: Bool,
  deeds: List<Deed>,
) {
  set_time_limit(120s)
  var start: List<Deed> = [:write(:request, request), :write(:give_back, give_back)]
  if deadlines is some(draft) { start.push(:write(:deadlines, draft)) }
  check_saves(has_terms, start + deeds + [:escape, :reread, :save, :yes])
}

test "each kind of note is asked about at each save, and nothing else is" {
  write = Deed.write(each(SavedList.all), each(Draft.all))
  check_saves(each(false, true), [write, :save, :no, :save, :yes, write, :save, :yes, :save])
}

// Drawn deeds seldom go this deep.
test "the files are looked at again when the question is answered" {
  meanwhile = each(
    Deed.write(:give_back, :in_a_column),
    Deed.write(:deadlines, :in_a_column),
    Deed.write(:request, :no_heading),
    Deed.remove(:request),
    Deed.edit_blocks,
  )
  (first, second) = each((Deed.save, Deed.reread), (Deed.quit, Deed.yes))
  answer = each(Deed.yes, Deed.no, Deed.escape)
  check_saves(each(false, true), [
    :write(:request, :in_a_column),
    first,
    second,
    meanwhile,
    answer,
    :reread,
    :save,
    :yes,
  ])
}
