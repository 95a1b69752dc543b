// The state of the interface, and what the planner can do to it. It knows nothing of the screen.
import ./folder { Contents }
import ./report { Cell, Report }
import ./season { Season }
import ./tour { Tour }

pub data App {
  tour: Tour,
  season: Frozen<Season>,
  report: Frozen<Report>,
  cursor: Cell = Cell { departure: 0, stop: 0 },
  // The rank of the hotel that's picked in the cursor's town.
  hotel: Size = 0,
}

pub fn App.new(take contents: Contents) -> App {
  report = Frozen.of(Report.new(contents.tour, contents.season))
  App { tour: contents.tour, season: Frozen.of(contents.season), report }
}

// The cursor stops at the edges of the grid.
pub fn App.move_cursor(edit self, departures: Int, stops: Int) {
  @go_to(Cell {
    departure: (@cursor.departure + departures).clamp(0, @season.departures.size - 1),
    stop: (@cursor.stop + stops).clamp(0, @tour.stops.size - 1),
  })
}

// The hotel stays picked while the cursor moves along a stop's row.
pub fn App.go_to(edit self, cell: Cell) {
  if cell.stop != @cursor.stop { @hotel = 0 }
  @cursor = cell
}

pub fn App.pick_next_hotel(edit self, step: Int) {
  @hotel = (@hotel + step).floor_mod(@tour.town_at(@cursor.stop).hotels.size)
}
