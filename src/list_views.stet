// The pages that are lists: the problems, the rooms to request and to give back, and the deadlines.
import extra/term_ui as ui { TableColumn }
import extra/tui { Run, Style }
import ./app { App }
import ./deadlines { Deadline }
import ./list_lines { Line, lines_of }
import ./look
import ./report { Problem, visit_outcomes }
import ./rooms { RoomCounts, date_of }
import ./trial { Trial }

const problem_columns = [
  TableColumn { title: "Departure", width: :fixed(11) },
  TableColumn { title: "Town", width: :fixed(14) },
  TableColumn { title: "Problem" },
]

const line_columns = [
  TableColumn { title: "Town" },
  TableColumn { title: "Hotel", width: :weighted(2) },
  TableColumn { title: "First night", width: :fixed(15) },
  TableColumn { title: "Nights", width: :fixed(6), align: :right },
  TableColumn { title: "Rooms", width: :fixed(6), align: :right },
]

const deadline_columns = [
  TableColumn { title: "Deadline", width: :fixed(10) },
  TableColumn { title: "Town", width: :weighted(2) },
  TableColumn { title: "Hotel", width: :weighted(3) },
  TableColumn { title: "From", width: :fixed(10) },
  TableColumn { title: "Nights", width: :fit, align: :right },
  TableColumn { title: "Rooms", width: :fit, align: :right },
  TableColumn { title: "Value", width: :fit, align: :right },
  TableColumn { title: "Status", width: :fixed(9) },
]

// How wide the deadlines have to be, apart from the value, to leave 4 columns for the town and 6
// for the hotel.
const width_without_value = 58

const how_to_add_terms = """
  To see deadlines and costs, add terms.csv to the tour's folder, and press r. Give each hotel a line, and another from each night on which its terms change:

  town,hotel,from,price,release_days
  Rome,Hotel Aurora,2027-05-01,89.50,30

  The price is for one room-night. The release days say how long before a night its rooms have to go back.
  """

pub fn problems_page(edit app: App) {
  trial = app.trial
  problems = trial.report.problems
  ui.panel("Problems", height: :fill, () => {
    if problems.is_empty() {
      return ui.text("Every group has a hotel, and makes every visit.", style: look.good)
    }

    app.row = ui.table_list("problems", problem_columns, problems.size, app.row, (row, column) => {
      look.line([problem_cell(trial, problems[row], column)])
    })

    if ui.is_pressed(:enter) { app.show_problem(problems[app.row]) }
  })
}

fn problem_cell(trial: Trial, problem: Problem, column: Size) -> Run {
  match column {
    0 => Run { text: look.day_text(trial.season.departures[problem.cell.departure].date) }
    1 => Run { text: trial.tour.town_at(problem.cell.stop).name }
    else => description(trial, problem)
  }
}

fn description(trial: Trial, problem: Problem) -> Run {
  booking = trial.report.booking(problem.cell)
  match problem.trouble {
    :no_hotel => {
      stay = booking.stay
      rooms = stay.rooms.with_noun("room", "rooms")
      nights = (stay.check_out - stay.check_in).with_noun("night", "nights")
      from = look.day_text(date_of(stay.check_in))
      Run { text: "No hotel for {rooms}, {nights} from {from}.", style: look.short }
    }
    :missed_visit(at) => {
      visit = trial.tour.stops[problem.cell.stop].visits[at]
      outcome = visit_outcomes(trial.tour, problem.cell, booking)[at]
      Run { text: look.visit_text(visit, outcome), style: look.missed }
    }
  }
}

// Returns the selected row.
pub fn request_page(trial: Trial, selected: Size) -> Size {
  rooms_page("Rooms to request", trial.report.outlook.request, trial, selected)
}

// Returns the selected row.
pub fn give_back_page(trial: Trial, selected: Size) -> Size {
  outlook = trial.report.outlook
  next = rooms_page("Rooms to give back", outlook.give_back, trial, selected)
  held = outlook.held.room_nights()
  if held > 0 {
    subject = held.with_noun("room-night is", "room-nights are")
    ui.text(" {subject} held until the shortages are settled.", style: look.second_best)
  }

  next
}

// Returns the selected row.
fn rooms_page(title: Str, counts: RoomCounts, trial: Trial, selected: Size) -> Size {
  lines = lines_of(counts, trial.tour)
  var next = selected
  total = counts.room_nights().with_noun("room-night", "room-nights")
  ui.panel("{title} · {total}", height: :fill, () => {
    if lines.is_empty() { return ui.text("There are none.") }
    next = ui.table_list(title, line_columns, lines.size, selected, (row, column) => {
      table_cell(line_cell(lines[row], column), line_columns[column])
    })
  })

  next
}

fn table_cell(text: Str, column: TableColumn, style: Style = look.plain) {
  if column.title != "Hotel" { return ui.label(text, style: style, align: column.align) }
  ui.with_size(
    height: :fixed(1),
    (width, _) => ui.label(look.hotel_text(text, width), style: style),
  )
}

fn line_cell(line: Line, column: Size) -> Text {
  match column {
    0 => line.town
    1 => line.hotel
    2 => look.date_text(line.first_night)
    3 => "{line.nights}"
    else => "{line.rooms}"
  }
}

// Returns the selected row.
pub fn deadlines_page(trial: Trial, selected: Size) -> Size {
  terms = trial.season.terms else {
    ui.panel("Deadlines", height: :fill, () => ui.text(how_to_add_terms))
    return selected
  }

  outlook = trial.report.outlook
  lines = trial.report.deadlines else panic("terms give deadlines")
  places = trial.tour.places()
  var next = selected
  to_give_back = outlook.give_back.room_nights().with_noun("room-night", "room-nights")
  held = outlook.held.room_nights().with_commas()
  ui.panel("Deadlines · {to_give_back} to give back · {held} held", height: :fill, () => {
    if lines.is_empty() { return ui.text("There are none.") }
    ui.with_size((width, _) => {
      columns = deadline_columns_in(width, lines)
      next = ui.table_list("deadlines", columns, lines.size, selected, (row, column) => {
        line = lines[row]
        table_cell(
          deadline_cell(line, trial.tour.names_at(places[line.run.hotel]), columns[column].title),
          columns[column],
          if line.status is :held { look.second_best } else { look.plain },
        )
      })
    })
  })

  wasted = outlook.wasted.room_nights().with_noun("room-night is", "room-nights are")
  ui.text(" {wasted} wasted, with a value of {look.money_text(terms.value_of(outlook.wasted))}.")
  next
}

// The value makes way for the names.
fn deadline_columns_in(width: Size, lines: [Deadline]) -> List<TableColumn> {
  dearest = lines.max_by(line => line.value.cents) else panic("there are lines")
  has_room = width >= width_without_value + look.money_text(dearest.value).size
  deadline_columns.filter(column => has_room or column.title != "Value")
}

fn deadline_cell(line: Deadline, names: (Text, Text), title: Str) -> Text {
  match title {
    "Deadline" => "{line.date}"
    "Town" => names.0
    "Hotel" => names.1
    "From" => "{date_of(line.run.first)}"
    "Nights" => "{line.run.nights}"
    "Rooms" => "{line.run.rooms}"
    "Value" => look.money_text(line.value)
    else => line.status.words
  }
}
