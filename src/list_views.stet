// The pages that are lists: the problems, the rooms to request and the rooms to give back.
import extra/term_ui as ui { TableColumn }
import extra/tui { Run }
import ./app { App }
import ./list_lines { Line, lines_of }
import ./look
import ./report { Problem, visit_outcomes }
import ./rooms { RoomCounts, date_of }
import ./trial { Trial }

const problem_columns = [
  TableColumn { title: "Departure", width: :fixed(11) },
  TableColumn { title: "Town", width: :fixed(14) },
  TableColumn { title: "Problem" },
]

const line_columns = [
  TableColumn { title: "Town" },
  TableColumn { title: "Hotel", width: :weighted(2) },
  TableColumn { title: "First night", width: :fixed(15) },
  TableColumn { title: "Nights", width: :fixed(6), align: :right },
  TableColumn { title: "Rooms", width: :fixed(6), align: :right },
]

pub fn problems_page(edit app: App) {
  trial = app.trial
  problems = trial.report.problems
  ui.panel("Problems", height: :fill, () => {
    if problems.is_empty() {
      return ui.text("Every group has a hotel, and makes every visit.", style: look.good)
    }

    app.row = ui.table_list("problems", problem_columns, problems.size, app.row, (row, column) => {
      look.line([problem_cell(trial, problems[row], column)])
    })

    if ui.is_pressed(:enter) { app.show_problem(problems[app.row]) }
  })
}

fn problem_cell(trial: Trial, problem: Problem, column: Size) -> Run {
  match column {
    0 => Run { text: look.day_text(trial.season.departures[problem.cell.departure].date) }
    1 => Run { text: trial.tour.town_at(problem.cell.stop).name }
    else => description(trial, problem)
  }
}

fn description(trial: Trial, problem: Problem) -> Run {
  booking = trial.report.booking(problem.cell)
  match problem.trouble {
    :no_hotel => {
      stay = booking.stay
      rooms = stay.rooms.with_noun("room", "rooms")
      nights = (stay.check_out - stay.check_in).with_noun("night", "nights")
      from = look.day_text(date_of(stay.check_in))
      Run { text: "No hotel for {rooms}, {nights} from {from}.", style: look.short }
    }
    :missed_visit(at) => {
      visit = trial.tour.stops[problem.cell.stop].visits[at]
      outcome = visit_outcomes(trial.tour, problem.cell, booking)[at]
      Run { text: look.visit_text(visit, outcome), style: look.missed }
    }
  }
}

// Returns the selected row.
pub fn give_back_page(trial: Trial, selected: Size) -> Size {
  outlook = trial.report.outlook
  next = rooms_page("Rooms to give back", outlook.give_back, trial, selected)
  held = outlook.held.room_nights()
  if held > 0 {
    subject = held.with_noun("room-night is", "room-nights are")
    ui.text(" {subject} held until the shortages are settled.", style: look.second_best)
  }

  next
}

// Returns the selected row.
pub fn rooms_page(title: Str, counts: RoomCounts, trial: Trial, selected: Size) -> Size {
  lines = lines_of(counts, trial.tour)
  var next = selected
  total = counts.room_nights().with_noun("room-night", "room-nights")
  ui.panel("{title} · {total}", height: :fill, () => {
    if lines.is_empty() { return ui.text("There are none.") }
    next = ui.table_list(title, line_columns, lines.size, selected, (row, column) => {
      ui.label(line_cell(lines[row], column), align: line_columns[column].align)
    })
  })

  next
}

fn line_cell(line: Line, column: Size) -> Text {
  match column {
    0 => line.town
    1 => line.hotel
    2 => look.date_text(line.first_night)
    3 => "{line.nights}"
    else => "{line.rooms}"
  }
}
