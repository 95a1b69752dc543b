// The stay under the cursor: what each hotel has left for the group, and who took the rest.
import extra/term_ui as ui
import extra/tui { Run, Style }
import ./app { App }
import ./choice { Choice, Rival }
import ./housing { Booking }
import ./look
import ./report { visit_outcomes }
import ./rooms { Night, date_of }

const hotel_width = 23
const verdict_width = 20
const night_width = 8

// A letter from each end, and the ellipsis.
const min_name_width = 3

pub fn show(app: App, width: Size, height: Size) {
  choice = Choice.new(app.trial, app.cursor)
  stay = choice.booking.stay
  town = app.trial.tour.town_at(app.cursor.stop)
  departure = app.trial.season.departures[app.cursor.departure].date
  notes =
    request_note(app, width - 2) + visit_notes(app) + rival_notes(app, choice.rivals, width - 2)
  (top, bottom) = look.window(town.hotels.size, app.hotel, height - 4 - min(notes.size, height / 2))

  room = max((width - 2 - hotel_width - verdict_width) / night_width, 1)
  first = stay.check_in + app.nights_scrolled
  nights = List.filled_by(min(stay.check_out - first, room), at => first + at)

  place = "{town.name}, {look.day_text(date_of(stay.check_in))}"
  group = "departure of {look.date_text(departure)}"
  ui.panel(
    "{place} · {group} · {stay.rooms.with_noun("room", "rooms")}",
    height: :fixed(height),
    () => {
      // On a low screen, the headings make way for a hotel.
      if height >= 5 {
        look.line(legend(app.nights_scrolled, nights.size, stay.check_out - stay.check_in))
      }

      if height >= 4 { look.line(heading(town.hotels.size, top, bottom, nights)) }
      for rank in top..bottom { look.line(hotel_row(app, choice, rank, nights)) }
      for note in notes { look.line([note]) }
    },
  )
}

// This stands over the nights. If some are out of sight, it has the keys that scroll them.
fn legend(first: Size, shown: Size, nights: Size) -> List<Run> {
  part = if shown == nights {
    ""
  } else {
    "  < nights {look.part_text(first, first + shown, nights)} >"
  }

  [Run { text: "{" ".repeat(hotel_width + verdict_width)}free/block{part}", style: look.muted }]
}

fn heading(hotels: Size, top: Size, bottom: Size, nights: [Night]) -> List<Run> {
  var runs: List<Run> = [
    look.column(
      "Hotels {look.part_text(top, bottom, hotels)}",
      hotel_width + verdict_width,
      look.muted,
    ),
  ]
  for night in nights {
    date = date_of(night)
    runs.push(look.column("{look.weekday_text(date)} {date.day}", night_width, look.muted))
  }

  runs
}

fn hotel_row(app: App, choice: Choice, rank: Size, nights: [Night]) -> List<Run> {
  hotel = app.trial.tour.town_at(app.cursor.stop).hotels[rank]
  (verdict, style) = verdict_text(choice, rank)
  start = "{if rank == app.hotel { "▸" } else { " " }}{rank + 1} "
  name = look.hotel_text(hotel.name, hotel_width - 1 - start.char_count())
  var runs: List<Run> = [
    look.column(start + name, hotel_width, Style { bold: rank == app.hotel }),
    look.column(verdict, verdict_width, style),
  ]
  for night in nights {
    free = choice.free_rooms(rank, night)
    text = "{free}/{app.trial.season.blocks.at(hotel.id, night)}".pad_end(night_width - 1)
    runs.push(Run {
      text: "{text} ",
      style: if free < choice.booking.stay.rooms { look.short } else { look.plain },
    })
  }

  runs
}

fn verdict_text(choice: Choice, rank: Size) -> (Text, Style) {
  lacking = if choice.booking.rank is none { look.short } else { look.second_best }
  match choice.verdict_on(rank) {
    :stays_here => ("stays here", look.good)
    :has_space => ("has space", look.muted)
    :short(rooms, night) => ("{rooms} short {look.day_text(date_of(night))}", lacking)
    :sold_out(night) => ("sold out {look.day_text(date_of(night))}", lacking)
  }
}

fn request_note(app: App, width: Int) -> List<Run> {
  granted = app.trial.report.outlook.granted.bookings[app.trial.report.turn(app.cursor)]
  if granted.rank == app.trial.report.booking(app.cursor).rank { return [] }
  [Run { text: at_hotel("If the request is granted, this group stays", app, granted, width) }]
}

fn rival_notes(app: App, rivals: [Rival], width: Int) -> List<Run> {
  rivals.map(rival => {
    departure = look.day_text(app.trial.season.departures[rival.departure].date)
    rooms = rival.booking.stay.rooms.with_noun("room", "rooms")
    Run {
      text: at_hotel("The departure of {departure} has {rooms}", app, rival.booking, width),
      style: look.muted,
    }
  })
}

// Ends a sentence with the booking's hotel, which is in the cursor's town, and cuts that to fit.
fn at_hotel(start: Str, app: App, booking: Booking, width: Int) -> Text {
  hotel = app.trial.tour.town_at(app.cursor.stop).hotels[booking.rank else panic("it has a hotel")]
  room = max(width - "{start} at .".size, min_name_width)
  "{start} at {look.hotel_text(hotel.name, room)}."
}

fn visit_notes(app: App) -> List<Run> {
  visits = app.trial.tour.stops[app.cursor.stop].visits
  outcomes = visit_outcomes(app.trial.tour, app.cursor, app.trial.report.booking(app.cursor))
  List.filled_by(visits.size, at => Run {
    text: look.visit_text(visits[at], outcomes[at]),
    style: if outcomes[at] is :open(_) { look.plain } else { look.missed },
  })
}
