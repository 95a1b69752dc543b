// The pages that are lists: the problems, the rooms to request and to give back, and the deadlines.
import extra/term_ui as ui { TableColumn }
import extra/tui { Run }
import ./app { App }
import ./deadlines { Deadline }
import ./list_lines { Line, lines_of }
import ./look
import ./report { Problem, visit_outcomes }
import ./rooms { RoomCounts, date_of }
import ./tables { Column, Entry }
import ./tour { Tour }
import ./trial { Trial }

pub fn problems_page(edit app: App) {
  trial = app.trial
  problems = trial.report.problems
  ui.panel("Problems", height: :fill, () => {
    if problems.is_empty() {
      return ui.text("Every group has a hotel, and makes every visit.", style: look.good)
    }

    tables.show("problems", ProblemColumn.all, problems, edit app.row, (column, problem) => {
      column.entry(problem, trial)
    })

    if ui.is_pressed(:enter) { app.show_problem(problems[app.row]) }
  })
}

type ProblemColumn = departure | town | problem

ProblemColumn is Column {
  fn layout(self) -> TableColumn {
    match self {
      :departure => TableColumn { title: "Departure", width: :fixed(11) }
      :town => TableColumn { title: "Town", width: :fixed(14) }
      :problem => TableColumn { title: "Problem" }
    }
  }
}

fn ProblemColumn.entry(self, problem: Problem, trial: Trial) -> Entry {
  cell = problem.cell
  match self {
    :departure => :label(look.day_text(trial.season.departures[cell.departure].date), look.plain)
    :town => :label(trial.tour.town_at(cell.stop).name, look.plain)
    :problem => :sentence(description(trial, problem))
  }
}

fn description(trial: Trial, problem: Problem) -> Run {
  booking = trial.report.booking(problem.cell)
  match problem.trouble {
    :no_hotel => {
      stay = booking.stay
      rooms = stay.rooms.with_noun("room", "rooms")
      nights = (stay.check_out - stay.check_in).with_noun("night", "nights")
      from = look.day_text(date_of(stay.check_in))
      Run { text: "No hotel for {rooms}, {nights} from {from}.", style: look.short }
    }
    :missed_visit(at) => {
      visit = trial.tour.stops[problem.cell.stop].visits[at]
      outcome = visit_outcomes(trial.tour, problem.cell, booking)[at]
      Run { text: look.visit_text(visit, outcome), style: look.missed }
    }
  }
}

pub fn request_page(edit app: App) {
  rooms_panel("Rooms to request", app.trial.report.outlook.request, app.trial.tour, edit app.row)
}

pub fn give_back_page(edit app: App) {
  outlook = app.trial.report.outlook
  rooms_panel("Rooms to give back", outlook.give_back, app.trial.tour, edit app.row)
  held = outlook.held.room_nights()
  if held > 0 {
    subject = held.with_noun("room-night is", "room-nights are")
    ui.text(" {subject} held until the shortages are settled.", style: look.second_best)
  }
}

fn rooms_panel(title: Str, counts: RoomCounts, tour: Tour, edit selected: Size) {
  lines = lines_of(counts, tour)
  total = counts.room_nights().with_noun("room-night", "room-nights")
  ui.panel("{title} · {total}", height: :fill, () => {
    if lines.is_empty() { return ui.text("There are none.") }
    tables.show(title, LineColumn.all, lines, edit selected, (column, line) => column.entry(line))
  })
}

type LineColumn = town | hotel | first_night | nights | rooms

LineColumn is Column {
  fn layout(self) -> TableColumn {
    match self {
      :town => TableColumn { title: "Town" }
      :hotel => TableColumn { title: "Hotel", width: :weighted(2) }
      :first_night => TableColumn { title: "First night", width: :fixed(15) }
      :nights => TableColumn { title: "Nights", width: :fixed(6), align: :right }
      :rooms => TableColumn { title: "Rooms", width: :fixed(6), align: :right }
    }
  }
}

fn LineColumn.entry(self, line: Line) -> Entry {
  match self {
    :town => :label(line.town, look.plain)
    :hotel => :hotel(line.hotel, look.plain)
    :first_night => :label(look.date_text(line.first_night), look.plain)
    :nights => :label("{line.nights}", look.plain)
    :rooms => :label("{line.rooms}", look.plain)
  }
}

const how_to_add_terms = """
  To see deadlines and costs, add terms.csv to the tour's folder, and press r. Give each hotel a line, and another from each night on which its terms change:

  town,hotel,from,price,release_days
  Rome,Hotel Aurora,2027-05-01,89.50,30

  The price is for one room-night. The release days say how long before a night its rooms have to go back.
  """

pub fn deadlines_page(edit app: App) {
  trial = app.trial
  terms = trial.season.terms
    else return ui.panel("Deadlines", height: :fill, () => ui.text(how_to_add_terms))

  outlook = trial.report.outlook
  lines = trial.report.deadlines else panic("terms give deadlines")
  places = trial.tour.places()
  to_give_back = outlook.give_back.room_nights().with_noun("room-night", "room-nights")
  held = outlook.held.room_nights().with_commas()
  ui.panel("Deadlines · {to_give_back} to give back · {held} held", height: :fill, () => {
    if lines.is_empty() { return ui.text("There are none.") }
    ui.with_size((width, _) => {
      columns = deadline_columns_in(width, lines)
      tables.show("deadlines", columns, lines, edit app.row, (column, line) => {
        column.entry(line, trial.tour.names_at(places[line.run.hotel]))
      })
    })
  })

  wasted = outlook.wasted.room_nights().with_noun("room-night is", "room-nights are")
  ui.text(" {wasted} wasted, with a value of {look.money_text(terms.value_of(outlook.wasted))}.")
}

type DeadlineColumn = deadline | town | hotel | first_night | nights | rooms | value | status

DeadlineColumn is Column {
  fn layout(self) -> TableColumn {
    match self {
      :deadline => TableColumn { title: "Deadline", width: :fixed(10) }
      :town => TableColumn { title: "Town", width: :weighted(2) }
      :hotel => TableColumn { title: "Hotel", width: :weighted(3) }
      :first_night => TableColumn { title: "From", width: :fixed(10) }
      :nights => TableColumn { title: "Nights", width: :fit, align: :right }
      :rooms => TableColumn { title: "Rooms", width: :fit, align: :right }
      :value => TableColumn { title: "Value", width: :fit, align: :right }
      :status => TableColumn { title: "Status", width: :fixed(9) }
    }
  }
}

// `names` has the town's name and the hotel's.
fn DeadlineColumn.entry(self, line: Deadline, names: (Text, Text)) -> Entry {
  style = if line.status is :held { look.second_best } else { look.plain }
  match self {
    :deadline => :label("{line.date}", style)
    :town => :label(names.0, style)
    :hotel => :hotel(names.1, style)
    :first_night => :label("{date_of(line.run.first)}", style)
    :nights => :label("{line.run.nights}", style)
    :rooms => :label("{line.run.rooms}", style)
    :value => :label(look.money_text(line.value), style)
    :status => :label(line.status.words, style)
  }
}

// The value makes way for the names.
fn deadline_columns_in(width: Size, lines: [Deadline]) -> List<DeadlineColumn> {
  dearest = lines.max_by(line => line.value.cents) else panic("there are lines")
  needed = tables.width_of(DeadlineColumn.all.map(column => column.least_width(dearest)))
  DeadlineColumn.all.filter(column => width >= needed or column is not :value)
}

// The names share what the other columns leave. This much for each share gives the hotel 6 columns.
const least_share_width = 2

fn DeadlineColumn.least_width(self, dearest: Deadline) -> Size {
  if self is :value { return look.money_text(dearest.value).size }
  layout = @layout()
  match layout.width {
    :fixed(width) => width
    :weighted(shares) => Size(shares) * least_share_width
    else => tui.display_width(layout.title)
  }
}
