// The folder that holds one tour's season: the files to read, and the lists that a save writes.
import file_changes { Snapshot }
import io
import system
import time { Date }
import zone
import ./csv_file { Header }
import ./report { Report }
import ./saved_lists { ListFile, lists_for }
import ./season { Season }
import ./sheets
import ./sold_out { SoldOut }
import ./tour { Tour }
import ./tour_file

// What the files held when they were last read or saved.
pub data Sources {
  tour: List<u8>,
  departures: List<u8>,
  blocks: List<u8>,
  terms: DatedTerms? = none,
  sold_out: List<u8>? = none,
  // The date that the planner gave in place of the computer's.
  fixed_today: Date? = none,
}

// terms.csv, and the day on which it was read. Without that file, nothing depends on the date.
pub data DatedTerms { text: List<u8>, today: Date }

pub data Contents { tour: Tour, season: Season, blocks_header: Header, sources: Sources }

// A mistake in one of the files.
pub data BadFile { name: Text, message: Text }

pub fn BadFile.text(self) -> Text { "{@name}: {@message}" }

// One of the files has been edited since it was read, so nothing was saved.
pub data FileEdited {}

// The date has changed since the files were read, so nothing was saved.
pub data NewDay {}

// The computer's time zone can't be found, and so neither can its date.
pub data NoDate {}

pub fn NoDate.text(self) -> Text { "this computer's time zone is unknown, so give --today DATE" }

// These lists have notes, and the planner hasn't agreed to lose them all, so nothing was saved.
pub data HasNotes { lists: List<ListFile> }

// A save failed once it had begun to change the files.
pub data Unfinished { error: io.Error }

const time_to_wait_for_lock = 2s

pub fn read_sources(folder: Path, fixed_today: Date? = none) -> Sources {
  Sources {
    tour: io.read("{folder}/tour.json"),
    departures: io.read("{folder}/departures.csv"),
    blocks: io.read("{folder}/blocks.csv"),
    terms: read_terms(folder, fixed_today),
    sold_out: read_if_there("{folder}/sold-out.csv"),
    fixed_today,
  }
}

fn read_terms(folder: Path, fixed_today: Date?) -> DatedTerms? {
  text = try read_if_there("{folder}/terms.csv")
  DatedTerms { text, today: fixed_today else local_date() }
}

fn local_date() -> Date {
  here = zone.local(system.time_zone()) catch _ { fail NoDate {} }
  here.to_local(Clock.now()).date
}

fn read_if_there(path: Path) -> List<u8>? {
  source = io.read(path) catch io.Error { reason: :missing, .. } { return none }
  source
}

pub fn parse(take sources: Sources) -> Contents {
  tour = tour_file.read(sources.tour) catch e {
    fail BadFile { name: "tour.json", message: e.message }
  }

  parse_for(tour, sources)
}

// Reads the sheets for a tour that's already in hand.
pub fn parse_for(take tour: Tour, take sources: Sources) -> Contents {
  departures = sheets.read_departures(sources.departures, tour) catch e {
    fail BadFile { name: "departures.csv", message: e.message }
  }

  blocks = sheets.read_blocks(sources.blocks, tour) catch e {
    fail BadFile { name: "blocks.csv", message: e.message }
  }

  terms = sources.terms.map(dated => sheets.read_terms(dated.text, tour, dated.today)) catch e {
    fail BadFile { name: "terms.csv", message: e.message }
  }

  sold_out = sources.sold_out.map(text => sheets.read_sold_out(text, tour)) catch e {
    fail BadFile { name: "sold-out.csv", message: e.message }
  }

  season = Season.new(departures, blocks.rooms, terms, sold_out else SoldOut.new())
  Contents { tour, season, blocks_header: blocks.header, sources }
}

// Whether a list in the folder is wrong for this tour and season. One that's missing can't mislead
// anyone, but one that can't be read might.
pub fn has_out_of_date_lists(
  folder: Path,
  tour: Tour,
  season: Season,
  blocks_header: Header,
) -> Bool {
  report = Report.new(tour, season)
  ListFile.all.any(list => {
    source = io.read(path_of(list, folder)) catch e { return e.reason is not :missing }
    list.is_out_of_date(source, tour, report, blocks_header)
  })
}

// A file that can't be read may have notes, for all that anyone can tell.
fn has_notes(folder: Path, list: ListFile, tour: Tour) -> Bool {
  source = io.read(path_of(list, folder)) catch e { return e.reason is not :missing }
  list.has_notes(source, tour)
}

fn path_of(list: ListFile, folder: Path) -> Path { "{folder}/{list.file_name}" }

// `agreed` has the lists whose notes the planner has agreed to lose in this save.
pub fn save(
  folder: Path,
  tour: Tour,
  report: Report,
  blocks_header: Header,
  edit sources: Sources,
  agreed: [ListFile] = [],
) {
  _lock = io.lock("{folder}/", wait: time_to_wait_for_lock)
  now = read_sources(folder, sources.fixed_today)
  if now.terms is some(dated) and sources.terms is some(seen) and dated.today != seen.today {
    fail NewDay {}
  }

  if now != sources { fail FileEdited {} }
  lists = ListFile.all.filter(list => has_notes(folder, list, tour))
  if lists.any(list => not agreed.has(list)) { fail HasNotes { lists } }
  replace_files(folder, tour, report, blocks_header, edit sources) catch error {
    fail Unfinished { error }
  }
}

// The old lists go before the tour is replaced, and the new ones come after. So if a save is cut
// short, a list may be missing, but none is left over from another arrangement. A list that appears
// in between hasn't been looked at for notes, so it isn't replaced.
fn replace_files(
  folder: Path,
  tour: Tour,
  report: Report,
  blocks_header: Header,
  edit sources: Sources,
) {
  for list in reverse ListFile.all { io.remove(path_of(list, folder)) }

  written = tour_file.write(tour).into_bytes()
  Snapshot { bytes: copy sources.tour }.replace_if_unchanged("{folder}/tour.json", written)
  sources.tour = written

  for list in lists_for(report) {
    io.save_new(path_of(list, folder), list.text_for(tour, report, blocks_header))
  }
}
