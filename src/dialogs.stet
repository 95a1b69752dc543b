// The boxes that open over a page: three questions, and the help.
import extra/term_ui as ui
import extra/tui { Run }
import ./app { App, SaveOrder }
import ./look
import ./storage

const keys = [
  ("← ↓ ↑ →  h j k l", "choose a departure and a stop"),
  ("J K  Shift ↓ ↑", "move the stop later or earlier"),
  ("[ ]", "give a night to the stop above or below"),
  ("Tab", "pick one of the town's hotels"),
  ("+ -", "rank that hotel higher or lower"),
  ("< >", "scroll through the nights of a long stay"),
  ("n", "go to the next problem"),
  ("u U", "undo or redo"),
  ("1 2 3 4 5", "change the page"),
  ("s", "save the tour and the lists"),
  ("r", "read the files again"),
  ("q", "quit"),
]

const marks = [
  ("1", look.good, "the group has the town's first hotel"),
  ("2 3 …", look.second_best, "it has a lower ranked one"),
  ("X", look.short, "no hotel has space for its whole stop"),
  ("!", look.missed, "it misses a visit"),
]

const key_width = 19

pub fn show(edit app: App, path: Path) {
  open = app.dialog else return
  match open {
    :help => help(edit app)
    :quit_unsaved => ask_before_quitting(edit app, path)
    :discard_changes => ask_before_discarding(edit app, path)
    :overwrite_notes(order) => ask_before_overwriting(edit app, path, order)
  }
}

fn help(edit app: App) {
  ui.dialog("help", "Help", width: :fixed(66), () => {
    for (key, action) in keys {
      look.line([look.column(key, key_width), Run { text: action }])
    }

    ui.separator()
    for (mark, style, meaning) in marks {
      look.line([look.column(mark, key_width, style), Run { text: meaning }])
    }

    ui.text("The totals to request and give back are in room-nights.", style: look.muted)
    if ui.is_pressed(:escape, help: "close")
        or ui.is_pressed(:char('?'))
        or ui.is_pressed(:char('q')) {
      app.dialog = none
    }

    ui.key_help()
  })
}

fn ask_before_quitting(edit app: App, path: Path) {
  ui.dialog("quit", "Save your changes before quitting?", () => {
    if ui.is_pressed(:char('y'), help: "save") {
      close_and_save(edit app, path, SaveOrder { then_quit: true })
    }

    if ui.is_pressed(:char('n'), help: "discard") { ui.quit() }
    if ui.is_pressed(:escape, help: "go back") { app.dialog = none }
    ui.key_help()
  })
}

fn ask_before_overwriting(edit app: App, path: Path, order: SaveOrder) {
  ui.dialog("overwrite", "Overwrite your notes?", width: :fixed(60), () => {
    for list in order.overwriting {
      ui.text("{list.file_name} has notes, or can't be read as a list.")
    }

    if order.overwriting.has(:deadlines) and app.trial.season.terms is none {
      ui.text("There are no terms now, so a save removes the deadlines.")
    }

    if ui.is_pressed(:char('y'), help: "overwrite and save") {
      close_and_save(edit app, path, order)
    }

    if ui.is_pressed(:char('n'), help: "don't save") or ui.is_pressed(:escape) {
      app.dialog = none
      app.refuse("Not saved: your notes have been kept.")
    }

    ui.key_help()
  })
}

fn close_and_save(edit app: App, path: Path, order: SaveOrder) {
  app.dialog = none
  if storage.save(edit app, path, order) and order.then_quit { ui.quit() }
}

fn ask_before_discarding(edit app: App, path: Path) {
  ui.dialog("discard", "tour.json has been edited", () => {
    ui.text("Reading it will discard your unsaved changes.")
    if ui.is_pressed(:char('y'), help: "read it") {
      app.dialog = none
      storage.reread(edit app, path, may_discard: true)
    }

    if ui.is_pressed(:escape, help: "go back") { app.dialog = none }
    ui.key_help()
  })
}
