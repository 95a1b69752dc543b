// The whole season at a glance, with a row for each stop and a column for each departure.
import extra/term_ui as ui
import extra/tui { Run, Style }
import ./app { App }
import ./look
import ./report { Cell, visit_outcomes }
import ./season { Departure }

// These leave room for twenty departures on a screen of 80 columns.
const usual_town_width = 14
const nights_width = 4
const cell_width = 3

// This much is needed for the headings of the first two columns.
const min_town_width = 8

const header_rows = 2

// The departures from `first` until `end`, which are in one month, under its `label`.
data Month { label: Text, first: Size, end: Size }

// The blank columns after a month's departures, which keep its label apart from the next.
fn Month.gap(self) -> Size { max(@label.size + 1 - (@end - @first) * cell_width, 0) }

// What's shown across the grid.
data Columns { town_width: Size, first: Size, end: Size, months: List<Month> }

// How tall the grid has to be to show one stop, with its border.
pub const min_height = 1 + header_rows + 2

// How tall the grid is if every stop is shown, with its border.
pub fn full_height(app: App) -> Size { app.trial.tour.stops.size + header_rows + 2 }

pub fn show(app: App, width: Size, height: Size) {
  columns = columns_in(app, width - 2)
  (top, bottom) = look.window(app.trial.tour.stops.size, app.cursor.stop, height - 2 - header_rows)
  stops_shown = look.part_text(top, bottom, app.trial.tour.stops.size)
  departures_shown = look.part_text(columns.first, columns.end, app.trial.season.departures.size)

  ui.panel("Stops {stops_shown} × departures {departures_shown}", height: :fixed(height), () => {
    look.line(month_row(app, columns))
    look.line(day_row(app, columns))
    for stop in top..bottom { look.line(stop_row(app, stop, columns)) }
  })
}

// The months' gaps first take any room that the towns' names don't need, and then a departure's.
fn columns_in(app: App, width: Int) -> Columns {
  departures = app.trial.season.departures
  var least_town_width: Size = min_town_width
  for town in app.trial.tour.towns {
    least_town_width = (tui.display_width(town.name) + 1).clamp(least_town_width, usual_town_width)
  }

  var room = (width - usual_town_width - nights_width) / cell_width
  loop {
    (first, end) = look.window(departures.size, app.cursor.departure, room)
    months = months_of(departures, first, end)
    left = width - nights_width - (end - first) * cell_width - months.sum(month => month.gap())
    if left >= least_town_width or end - first == 1 {
      town_width = left.clamp(least_town_width, usual_town_width)
      return Columns { town_width, first, end, months }
    }

    room = end - first - 1
  }
}

// The first year stands in the margin, and each later one beside its first month.
fn months_of(departures: [Departure], first: Size, end: Size) -> List<Month> {
  var months = List<Month>(), at = first
  for month in departures[first..end].chunks_by(departure => departure.date.year_month()) {
    date = month[0].date
    year = if at > first and departures[at - 1].date.year != date.year {
      " {date.year}"
    } else {
      ""
    }

    months.push(Month { label: "{look.month_of(date)}{year}", first: at, end: at + month.size })
    at += month.size
  }

  months
}

fn month_row(app: App, columns: Columns) -> List<Run> {
  year = app.trial.season.departures[columns.first].date.year
  var text = "{year} ".pad_start(columns.town_width + nights_width)
  for month in columns.months {
    text.add(month.label.pad_end((month.end - month.first) * cell_width + month.gap()))
  }

  [Run { text, style: look.muted }]
}

fn day_row(app: App, columns: Columns) -> List<Run> {
  // "Nights" is wider than its column, so it begins over the towns.
  heading = "Town".pad_end(max(columns.town_width - 4, 5)) + "Nights"
  var runs: List<Run> = [look.column(heading, columns.town_width + nights_width, look.muted)]
  for month in columns.months {
    for at in month.first..month.end {
      style = if at == app.cursor.departure { Style { bold: true } } else { look.muted }
      runs.push(
        look.column("{app.trial.season.departures[at].date.day}".pad_start(2), cell_width, style)
      )
    }

    runs.push(Run { text: " ".repeat(month.gap()) })
  }

  runs
}

fn stop_row(app: App, stop: Size, columns: Columns) -> List<Run> {
  style = Style { reverse: stop == app.cursor.stop }
  var runs: List<Run> = [
    look.column(app.trial.tour.town_at(stop).name, columns.town_width, style),
    look.column("{app.trial.tour.stops[stop].nights}".pad_start(2), nights_width, style),
  ]
  for month in columns.months {
    for departure in month.first..month.end {
      runs.append(cell_runs(app, Cell { departure, stop }))
    }

    runs.push(Run { text: " ".repeat(month.gap()) })
  }

  runs
}

// The rank of the group's hotel or an X if it has none, and then a ! if it misses a visit.
fn cell_runs(app: App, cell: Cell) -> List<Run> {
  booking = app.trial.report.booking(cell)
  (mark, style) = match booking.rank {
    none => ("X", look.short)
    some(rank) => (
      if rank < 99 { "{rank + 1}" } else { "++" },
      if rank == 0 { look.good } else { look.second_best },
    )
  }

  misses = visit_outcomes(app.trial.tour, cell, booking).any(outcome => outcome is not :open(_))
  reverse = cell == app.cursor
  [
    Run { text: mark.pad_start(2), style: Style { ..style, reverse } },
    Run {
      text: if misses { "!" } else { " " },
      style: Style { ..if misses { look.missed } else { style }, reverse },
    },
  ]
}
