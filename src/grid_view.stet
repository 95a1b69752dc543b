// The whole season at a glance, with a row for each stop and a column for each departure.
import extra/term_ui as ui
import extra/tui { Run, Style }
import ./app { App }
import ./look
import ./report { Cell, visit_outcomes }

// These leave room for twenty departures on a screen of 80 columns.
const town_width = 14
const nights_width = 4
const cell_width = 3

const header_rows = 2

// How tall the grid is if every stop is shown, with its border.
pub fn full_height(app: App) -> Size { app.trial.tour.stops.size + header_rows + 2 }

pub fn show(app: App, width: Size, height: Size) {
  departures = app.trial.season.departures.size
  room = (width - 2 - town_width - nights_width) / cell_width
  (first, end) = look.window(departures, app.cursor.departure, room)
  (top, bottom) = look.window(app.trial.tour.stops.size, app.cursor.stop, height - 2 - header_rows)
  stops_shown = look.part_text(top, bottom, app.trial.tour.stops.size)
  departures_shown = look.part_text(first, end, departures)

  ui.panel("Stops {stops_shown} × departures {departures_shown}", height: :fixed(height), () => {
    look.line(month_row(app, first, end))
    look.line(day_row(app, first, end))
    for stop in top..bottom { look.line(stop_row(app, stop, first, end)) }
  })
}

fn month_row(app: App, first: Size, end: Size) -> List<Run> {
  var text = " ".repeat(town_width + nights_width)
  for month in app.trial.season.departures[first..end].chunks_by(
    departure => departure.date.year_month()
  ) {
    text.add(look.month_of(month[0].date).pad_end(month.size * cell_width))
  }

  [Run { text, style: look.muted }]
}

fn day_row(app: App, first: Size, end: Size) -> List<Run> {
  var runs: List<Run> = [look.column("Town      Nights", town_width + nights_width, look.muted)]
  for at in first..end {
    style = if at == app.cursor.departure { Style { bold: true } } else { look.muted }
    runs.push(
      look.column("{app.trial.season.departures[at].date.day}".pad_start(2), cell_width, style)
    )
  }

  runs
}

fn stop_row(app: App, stop: Size, first: Size, end: Size) -> List<Run> {
  style = Style { reverse: stop == app.cursor.stop }
  var runs: List<Run> = [
    look.column(app.trial.tour.town_at(stop).name, town_width, style),
    look.column("{app.trial.tour.stops[stop].nights}".pad_start(2), nights_width, style),
  ]
  for departure in first..end { runs.append(cell_runs(app, Cell { departure, stop })) }
  runs
}

// The rank of the group's hotel or an X if it has none, and then a ! if it misses a visit.
fn cell_runs(app: App, cell: Cell) -> List<Run> {
  booking = app.trial.report.booking(cell)
  (mark, style) = match booking.rank {
    none => ("X", look.short)
    some(rank) => (
      if rank < 99 { "{rank + 1}" } else { "++" },
      if rank == 0 { look.good } else { look.second_best },
    )
  }

  misses = visit_outcomes(app.trial.tour, cell, booking).any(outcome => outcome is not :open(_))
  reverse = cell == app.cursor
  [
    Run { text: mark.pad_start(2), style: Style { ..style, reverse } },
    Run {
      text: if misses { "!" } else { " " },
      style: Style { ..if misses { look.missed } else { style }, reverse },
    },
  ]
}
