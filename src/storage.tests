import ./fixtures { disk_with_trip }

with Fs, Disk, FileInfo, FileControl = disk_with_trip()

fn saved_files() -> List<List<u8>?> {
  ["tour.json", "request.csv", "give-back.csv"].map(name => copy Fs.files.get("trip/{name}"))
}

test "whatever fails in a save, what the planner is told is true of the files" {
  var app = open("trip")
  expect save(edit app, "trip")
  before = saved_files()
  app.move_stop(:down)

  is_saved = simulate(() => save(edit app, "trip"))
  if app.dialog is some(:overwrite_notes(order)) {
    // A list that the disk failed to read may have notes.
    expect not is_saved and saved_files() == before and app.has_unsaved_changes()
    expect save(edit app, "trip", order) and saved_files() != before
    return
  }

  (:done(told) | :refused(told)) = app.notice else panic("a save says how it went")
  expect told.starts_with("Saved") == is_saved and app.has_unsaved_changes() != is_saved
  if is_saved {
    again = open("trip")
    expect again.trial.tour == app.trial.tour and not again.has_unsaved_changes()
    expect not saved_files().has(none)
  } else if saved_files() != before {
    expect told.starts_with("The save didn't finish")

    // Going back to the old arrangement doesn't bring back its files.
    app.undo()
    expect app.has_unsaved_changes()
  }
}

test "a save that can't begin says so, and leaves nothing in doubt" {
  var app = open("trip")
  _ = Fs.files.swap_remove("trip/blocks.csv")
  expect not save(edit app, "trip") and not app.has_unsaved_changes()
  expect app.notice == :refused("Not saved: trip/blocks.csv: no such file or folder")
}
