// What the screen shows, and what each key does.
import extra/term_ui as ui
import extra/tui { Key, Run, Style }
import ./app { App, Page }
import ./dialogs
import ./grid_view
import ./list_views
import ./look
import ./money { Money }
import ./stay_view
import ./storage

// The rows that a long tour's grid leaves for the stay below it.
const min_stay_height = 9

// This runs again after every key, so change the state only inside a handler.
pub fn show(edit app: App, path: Path) {
  title_line(edit app)
  totals_line(app)
  cost_line(app)
  page(edit app)
  request_warning(app.trial.report.sold_out_request, "sold out, with nowhere else to ask")
  request_warning(app.trial.report.past_request, "past")
  if app.has_out_of_date_lists {
    ui.text(" The saved lists are out of date. Press s before you send them.", style: look.short)
  }

  status_line(edit app)
  general_keys(edit app, path)
  dialogs.show(edit app, path)
}

fn general_keys(edit app: App, path: Path) {
  if ui.is_pressed(:char('s')) { _ = storage.save(edit app, path) }
  if ui.is_pressed(:char('r')) { storage.reread(edit app, path, may_discard: false) }
  if ui.is_pressed(:char('?')) { app.dialog = :help }
  if ui.is_pressed(:char('q')) {
    if app.has_unsaved_changes() { app.dialog = :quit_unsaved } else { ui.quit() }
  }

  // This works in a dialog too. A Ctrl-C that it passes on ends the program.
  ui.intercept_keys(event => {
    should_ask =
      event is :key(:char('c'), :ctrl) and app.has_unsaved_changes() and app.dialog != :quit_unsaved
    if should_ask { app.dialog = :quit_unsaved }
    should_ask
  })
}

fn title_line(edit app: App) {
  ui.row(padding: (1, 0), () => {
    unsaved = if app.has_unsaved_changes() { "* " } else { "" }
    ui.label("{unsaved}{app.trial.tour.name}", style: Style { bold: true }, width: :fill)
    for listed in Page.all {
      ui.label(" {listed.key} {listed.title} ", style: Style { reverse: listed == app.page })
      if ui.is_pressed(:char(listed.key)) { app.open_page(listed) }
    }
  })
}

fn page(edit app: App) {
  match app.page {
    :plan => plan_page(edit app)
    :problems => list_views.problems_page(edit app)
    :request => list_views.request_page(edit app)
    :give_back => list_views.give_back_page(edit app)
    :deadlines => list_views.deadlines_page(edit app)
  }

  if ui.is_pressed(:escape) { app.open_page(:plan) }
}

table hints(shown: Page) -> Str {
  :plan                                => "J K move stop  [ ] move night  Tab + - rank hotels  u undo"
  :problems                            => "↑ ↓ choose  Enter show in the plan"
  :request or :give_back or :deadlines => "↑ ↓ PgUp PgDn scroll"
}

fn totals_line(app: App) {
  now = app.trial.report.totals()
  before = app.previous else now
  look.line([
    problem_count(" X {now.short_stays.with_commas()} short", now.short_stays, look.short),
    difference(now.short_stays - before.short_stays),
    problem_count("  ! {now.missed_visits.with_commas()} missed", now.missed_visits, look.missed),
    difference(now.missed_visits - before.missed_visits),
    Run { text: "  request {now.to_request.with_commas()}" },
    difference(now.to_request - before.to_request),
    Run { text: "  give back {now.to_give_back.with_commas()}" },
  ])
}

fn cost_line(app: App) {
  terms = app.trial.season.terms else return
  cost = app.trial.report.outlook.cost else panic("terms give a cost")
  before = app.previous?.cost else cost
  change = Money { cents: cost.cents - before.cents }
  ui.styled_text([
    Run { text: " today {look.date_text(terms.today)}  cost {look.money_text(cost)}" },
    change_run(look.money_text(change), Int(change.cents.sign())),
  ])
}

fn problem_count(text: Str, count: Int, style: Style) -> Run {
  Run { text, style: if count == 0 { look.good } else { style } }
}

fn difference(change: Int) -> Run { change_run(change.with_commas(), change.sign()) }

// Less is better. A negative `amount` has its own sign.
fn change_run(amount: Str, sign: Int) -> Run {
  match sign {
    0 => Run { text: "" }
    1 => Run { text: " (+{amount})", style: look.short }
    else => Run { text: " ({amount})", style: look.good }
  }
}

// This has a line of its own, so that no notice can take its place.
fn request_warning(room_nights: Int, fault: Str) {
  if room_nights == 0 { return }
  subject = room_nights.with_noun("room-night of the request is", "room-nights of the request are")
  ui.text(" {subject} {fault}.", style: look.short)
}

// A notice takes the place of the hints until the next key.
fn status_line(edit app: App) {
  match app.notice {
    none => ui.label(" {hints(app.page)}  s save  ? help", style: look.muted)
    some(:done(text)) => ui.text(" {text}", style: look.good)
    some(:refused(text)) => ui.text(" {text}", style: look.short)
  }

  ui.intercept_keys(_ => {
    app.notice = none
    false
  })
}

fn plan_page(edit app: App) {
  ui.with_size((columns, rows) => {
    share = max(max(rows - min_stay_height, rows / 2), grid_view.min_height)
    grid_height = min(min(grid_view.full_height(app), share), rows)
    grid_view.show(app, columns, grid_height)
    stay_view.show(app, columns, rows - grid_height)
  })

  cursor_keys(edit app)
  change_keys(edit app)
}

fn cursor_keys(edit app: App) {
  if is_either_pressed(:up, 'k') { app.move_cursor(0, -1) }
  if is_either_pressed(:down, 'j') { app.move_cursor(0, 1) }
  if is_either_pressed(:left, 'h') { app.move_cursor(-1, 0) }
  if is_either_pressed(:right, 'l') { app.move_cursor(1, 0) }
  if ui.is_pressed(:home) { app.move_cursor(-app.trial.season.departures.size, 0) }
  if ui.is_pressed(:end) { app.move_cursor(app.trial.season.departures.size, 0) }
  if ui.is_pressed(:char('n')) { app.show_next_problem() }
  if ui.is_pressed(:tab) { app.pick_next_hotel(1) }
  if ui.is_pressed(:tab, mods: :shift) { app.pick_next_hotel(-1) }
  if ui.is_pressed(:char('<')) { app.scroll_nights(-1) }
  if ui.is_pressed(:char('>')) { app.scroll_nights(1) }
}

fn change_keys(edit app: App) {
  if ui.is_pressed(:char('K')) or ui.is_pressed(:up, mods: :shift) { app.move_stop(:up) }
  if ui.is_pressed(:char('J')) or ui.is_pressed(:down, mods: :shift) { app.move_stop(:down) }
  if ui.is_pressed(:char('[')) { app.move_night(:up) }
  if ui.is_pressed(:char(']')) { app.move_night(:down) }
  if ui.is_pressed(:char('+')) or ui.is_pressed(:char('=')) { app.move_hotel(:up) }
  if ui.is_pressed(:char('-')) { app.move_hotel(:down) }
  if ui.is_pressed(:char('u')) { app.undo() }
  if ui.is_pressed(:char('U')) { app.redo() }
}

fn is_either_pressed(arrow: Key, letter: Char) -> Bool {
  ui.is_pressed(arrow) or ui.is_pressed(:char(letter))
}
