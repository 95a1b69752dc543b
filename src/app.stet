// The state of the interface, and what the planner can do to it. It knows nothing of the screen.
import ./csv_file { Header }
import ./folder { Contents, Sources }
import ./report { Cell, Problem, Totals }
import ./saved_lists { ListFile }
import ./tour { Tour }
import ./trial { Trial }

pub table Page | key: Char | title: Str {
  plan         | '1'       | "Plan"
  problems     | '2'       | "Problems"
  request      | '3'       | "Request"
  give_back    | '4'       | "Give back"
  deadlines    | '5'       | "Deadlines"
}

pub data App {
  trial: Frozen<Trial>,
  sources: Sources,
  blocks_header: Header,
  // The arrangement that tour.json has, or none if a failed save leaves that in doubt.
  saved_tour: Frozen<Tour>?,
  // Whether a saved list was wrong for the other files, when those were last read.
  has_out_of_date_lists: Bool = false,
  page: Page = :plan,
  // The selected row, on a page that's a list.
  row: Size = 0,
  cursor: Cell = Cell { departure: 0, stop: 0 },
  // The rank of the hotel that's picked in the cursor's town.
  hotel: Size = 0,
  // How many of the stay's nights have been scrolled off the left of the panel.
  nights_scrolled: Size = 0,
  // The totals from before the last change, to show whether it helped.
  previous: Totals? = none,
  undo_steps: List<Step> = [],
  redo_steps: List<Step> = [],
  notice: Notice? = none,
  dialog: Dialog? = none,
}

// An arrangement to go back to, and where the planner was in it.
pub data Step { tour: Frozen<Tour>, stop: Size, hotel: Size }

pub type Dialog = help | quit_unsaved | discard_changes | overwrite_notes(SaveOrder)

// `overwriting` has the lists whose notes may be lost in this save.
pub data SaveOrder { overwriting: List<ListFile> = [], then_quit: Bool = false }

pub type Notice = done(Text) | refused(Text)

// Up or down a list.
pub table Direction | offset: Int {
  up                | -1
  down              | 1
}

pub fn App.new(take contents: Contents) -> App {
  App {
    trial: Frozen.of(Trial.new(contents.tour, Frozen.of(contents.season))),
    sources: contents.sources,
    blocks_header: contents.blocks_header,
    saved_tour: Frozen.of(contents.tour),
  }
}

pub fn App.has_unsaved_changes(self) -> Bool { @has_unsaved_tour() or @has_out_of_date_lists }

pub fn App.has_unsaved_tour(self) -> Bool {
  saved = @saved_tour else return true
  saved.value != @trial.tour
}

// `contents` has the arrangement that's on the screen, with other sheets.
pub fn App.change_season(edit self, take contents: Contents) {
  @previous = @trial.report.totals()
  @trial = Frozen.of(Trial.new(contents.tour, Frozen.of(contents.season)))
  @sources = contents.sources
  @blocks_header = contents.blocks_header
  @cursor.departure = min(@cursor.departure, @trial.season.departures.size - 1)
}

// The cursor stops at the edges of the grid.
pub fn App.move_cursor(edit self, departures: Int, stops: Int) {
  @go_to(Cell {
    departure: (@cursor.departure + departures).clamp(0, @trial.season.departures.size - 1),
    stop: (@cursor.stop + stops).clamp(0, @trial.tour.stops.size - 1),
  })
}

// The hotel stays picked, and the nights scrolled, while the cursor moves along a stop's row.
pub fn App.go_to(edit self, cell: Cell) {
  if cell.stop != @cursor.stop { (@hotel, @nights_scrolled) = (0, 0) }
  @cursor = cell
}

pub fn App.scroll_nights(edit self, step: Int) {
  @nights_scrolled = (@nights_scrolled + step).clamp(0, @trial.tour.stops[@cursor.stop].nights - 1)
}

pub fn App.open_page(edit self, page: Page) {
  @page = page
  @row = 0
}

pub fn App.show_problem(edit self, problem: Problem) {
  @open_page(:plan)
  @go_to(problem.cell)
}

// Goes down the departure's column, then on to later departures, and then starts again.
pub fn App.show_next_problem(edit self) {
  report = @trial.report
  first = report.problems.first() else return @confirm("There are no problems.")
  next = report.problems.first_where(problem => report.turn(problem.cell) > report.turn(@cursor))
  @show_problem(next else first)
}

pub fn App.pick_next_hotel(edit self, step: Int) {
  @hotel = (@hotel + step).floor_mod(@trial.tour.town_at(@cursor.stop).hotels.size)
}

// In each of these three moves, the cursor follows what moved, so a repeated key carries it
// further.
pub fn App.move_stop(edit self, direction: Direction) {
  to = neighbor(@cursor.stop, direction, @trial.tour.stops.size)
    else return @refuse("That stop is already {end_name(direction)}.")
  var tour = @trial.tour
  tour.swap_stops(@cursor.stop, to)
  @change_to(Step { tour: Frozen.of(tour), stop: to, hotel: @hotel })
}

pub fn App.move_night(edit self, direction: Direction) {
  to = neighbor(@cursor.stop, direction, @trial.tour.stops.size)
    else return @refuse("That's the {end_name(direction)} stop, so the night has nowhere to go.")
  var tour = @trial.tour
  if not tour.move_night(@cursor.stop, to) { return @refuse("A stop has to keep one night.") }
  @change_to(Step { tour: Frozen.of(tour), stop: to, hotel: 0 })
}

pub fn App.move_hotel(edit self, direction: Direction) {
  to = neighbor(@hotel, direction, @trial.tour.town_at(@cursor.stop).hotels.size)
    else return @refuse("That hotel is already ranked {end_name(direction)}.")
  var tour = @trial.tour
  tour.swap_hotels(tour.stops[@cursor.stop].town, @hotel, to)
  @change_to(Step { tour: Frozen.of(tour), stop: @cursor.stop, hotel: to })
}

fn neighbor(at: Size, direction: Direction, count: Size) -> Size? {
  next = at + direction.offset
  if 0 <= next < count { next } else { none }
}

fn end_name(direction: Direction) -> Str {
  if direction is :up { "first" } else { "last" }
}

pub fn App.undo(edit self) {
  step = @undo_steps.pop() else return @refuse("There's nothing to undo.")
  @redo_steps.push(@current_step())
  @show_step(step)
}

pub fn App.redo(edit self) {
  step = @redo_steps.pop() else return @refuse("There's nothing to redo.")
  @undo_steps.push(@current_step())
  @show_step(step)
}

fn App.change_to(edit self, step: Step) {
  @undo_steps.push(@current_step())
  @redo_steps.clear()
  @show_step(step)
}

fn App.current_step(self) -> Step {
  Step { tour: Frozen.of(@trial.tour), stop: @cursor.stop, hotel: @hotel }
}

fn App.show_step(edit self, step: Step) {
  @previous = @trial.report.totals()
  @trial = Frozen.of(Trial.new(step.tour.value, @trial.season))
  @cursor.stop = step.stop
  @hotel = step.hotel
  @nights_scrolled = 0
}

pub fn App.refuse(edit self, reason: Str) { @notice = :refused(reason) }

pub fn App.confirm(edit self, text: Str) { @notice = :done(text) }
