// Opening the folder, and then saving and rereading it. While the screen is up, a failure becomes a
// notice, and the planner's arrangement is kept.
import io
import time { Date }
import ./app { App, SaveOrder }
import ./folder { BadFile, FileEdited, HasNotes, NewDay, NoDate, Sources, Unfinished }
import ./saved_lists { lists_for }

pub fn open(path: Path, fixed_today: Date? = none) -> App {
  var app = App.new(folder.parse(folder.read_sources(path, fixed_today)))
  check_lists(edit app, path)
  app
}

// If the saved tour is in doubt, everything counts as unsaved already.
fn check_lists(edit app: App, path: Path) {
  saved = app.saved_tour else return
  app.has_out_of_date_lists =
    folder.has_out_of_date_lists(path, saved, app.trial.season, app.blocks_header)
}

// Returns whether the tour and the lists were saved. If a list has notes that the order doesn't
// cover, it asks about them instead.
pub fn save(edit app: App, path: Path, order: SaveOrder = SaveOrder {}) -> Bool {
  trial = app.trial
  folder.save(
    path,
    trial.tour,
    trial.report,
    app.blocks_header,
    edit app.sources,
    order.overwriting,
  ) catch e {
    match e {
      FileEdited(_) => app.refuse("Not saved: a file has been edited. Press r to read it, then s.")
      NewDay(_) => app.refuse("Not saved: the date has changed. Press r, then s.")
      NoDate(reason) => app.refuse("Not saved: {reason.text()}")
      HasNotes(found) =>
        app.dialog = :overwrite_notes(SaveOrder { ..order, overwriting: found.lists })
      io.Error(error) => app.refuse("Not saved: {error.unquoted()}")
      Unfinished(save) => {
        app.saved_tour = none
        app.refuse(
          "The save didn't finish: {save.error.unquoted()}. "
            + "tour.json may have changed, and the lists may be missing."
        )
      }
    }

    return false
  }

  app.saved_tour = Frozen.of(trial.tour)
  app.has_out_of_date_lists = false
  names = [Text("tour.json")] + lists_for(trial.report).map(list => Text(list.file_name))
  app.confirm("Saved {joined_with_and(names)}.")
  true
}

// Takes in new sheets and today's date, and keeps the planner's arrangement. If tour.json has been
// edited too, that replaces the arrangement, but unsaved changes go only if `may_discard`.
pub fn reread(edit app: App, path: Path, may_discard: Bool) {
  {
    sources = folder.read_sources(path, app.sources.fixed_today)
    sheets = sheets_in(sources)
    if sources.tour == app.sources.tour {
      app.change_season(folder.parse_for(app.trial.tour, sources))
      check_lists(edit app, path)
      app.confirm("Read {sheets} again.")
    } else if app.has_unsaved_tour() and not may_discard {
      app.dialog = :discard_changes
    } else {
      app = open(path, sources.fixed_today)
      app.confirm("Read the tour, {sheets} again.")
    }
  } catch e {
    match e {
      io.Error(error) => app.refuse("Not read: {error.unquoted()}")
      NoDate(reason) => app.refuse("Not read: {reason.text()}")
      BadFile(bad) => app.refuse("Not read: {bad.text()}")
    }
  }
}

// Such as "the departures and the blocks".
fn sheets_in(sources: Sources) -> Text {
  var names: List<Text> = ["the departures", "the blocks"]
  if sources.terms is not none { names.push("the terms") }
  if sources.sold_out is not none { names.push("sold-out.csv") }
  joined_with_and(names)
}

fn joined_with_and(names: [Text]) -> Text {
  "{names[..names.size - 1].join(", ")} and {names[names.size - 1]}"
}
