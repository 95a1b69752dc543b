// What the screen shows, and what each key does.
import extra/term_ui as ui
import extra/tui { Key, Run, Style }
import ./app { App }
import ./grid_view
import ./look
import ./stay_view

// The rows that a long tour's grid leaves for the stay below it.
const min_stay_height = 9

// This runs again after every key, so change the state only inside a handler.
pub fn show(edit app: App) {
  ui.label(" {app.tour.name}", style: Style { bold: true })
  totals_line(app)
  plan_page(edit app)
  if ui.is_pressed(:char('q')) { ui.quit() }
}

fn totals_line(app: App) {
  totals = app.report.totals()
  look.line([
    problem_count(" X {totals.short_stays} short", totals.short_stays, look.short),
    problem_count("  ! {totals.missed_visits} missed", totals.missed_visits, look.missed),
    Run { text: "  room-nights: request {totals.to_request}, give back {totals.to_give_back}" },
  ])
}

fn problem_count(text: Str, count: Int, style: Style) -> Run {
  Run { text, style: if count == 0 { look.good } else { style } }
}

fn plan_page(edit app: App) {
  ui.with_size((columns, rows) => {
    grid_height = min(grid_view.full_height(app), max(rows - min_stay_height, rows / 2))
    grid_view.show(app, columns, grid_height)
    stay_view.show(app, columns, rows - grid_height)
  })

  if is_either_pressed(:up, 'k') { app.move_cursor(0, -1) }
  if is_either_pressed(:down, 'j') { app.move_cursor(0, 1) }
  if is_either_pressed(:left, 'h') { app.move_cursor(-1, 0) }
  if is_either_pressed(:right, 'l') { app.move_cursor(1, 0) }
  if ui.is_pressed(:home) { app.move_cursor(-app.season.departures.size, 0) }
  if ui.is_pressed(:end) { app.move_cursor(app.season.departures.size, 0) }
  if ui.is_pressed(:tab) { app.pick_next_hotel(1) }
  if ui.is_pressed(:tab, mods: :shift) { app.pick_next_hotel(-1) }
}

fn is_either_pressed(arrow: Key, letter: Char) -> Bool {
  ui.is_pressed(arrow) or ui.is_pressed(:char(letter))
}
