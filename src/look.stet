// Colors, dates and columns, as every part of the screen shows them.
import time { Date }
import unicode
import extra/term_ui as ui
import extra/tui { Run, Style }
import ./money { Money }
import ./visits { Outcome, Visit, weekday_of }

pub const plain = Style {}
pub const muted = Style { dim: true }
pub const good = Style { color: :green }
pub const second_best = Style { color: :yellow }
pub const short = Style { color: :red, bold: true }
pub const missed = Style { color: :magenta, bold: true }

pub fn month_of(date: Date) -> Text { time.month_names[date.month - 1].first_bytes(3) }

pub fn weekday_text(date: Date) -> Text { weekday_of(date).short }

// Such as "Sat 8 May".
pub fn day_text(date: Date) -> Text { "{weekday_text(date)} {date.day} {month_of(date)}" }

// Such as "Sat 8 May 2027".
pub fn date_text(date: Date) -> Text { "{day_text(date)} {date.year}" }

// Such as "1,200.50".
pub fn money_text(amount: Money) -> Text { amount.text().with_commas() }

pub fn visit_text(visit: Visit, outcome: Outcome) -> Text {
  match outcome {
    :open(date) => "{visit.name} is open on {day_text(date)}."
    :closed(date) => "{visit.name} is closed on {day_text(date)}."
    :left_already => "{visit.name} is on day {visit.day}, after the group has left."
  }
}

// Pads or cuts the text to this many columns, of which the last is left blank.
pub fn column(text: Str, width: Size, style: Style = plain) -> Run {
  require width >= 1

  shown = tui.truncate(text, width - 1)
  Run { text: shown + " ".repeat(width - tui.display_width(shown)), style }
}

// Fits a hotel's name into this many columns. It loses its middle, since the hotels of a chain
// begin alike.
pub fn hotel_text(name: Str, width: Size) -> Text {
  // A tab's width would depend on where it's drawn.
  whole = name.trim().replace("\t", " ")
  if tui.display_width(whole) <= width { return whole }

  start = tui.truncate(whole, width.ceil_div(2))
  var end = "", room = width - tui.display_width(start)
  for letter in reverse unicode.graphemes(whole).list() {
    room -= tui.display_width(letter)
    if room < 0 { break }
    end.insert(0, letter)
  }

  start + end
}

pub fn line(take runs: List<Run>) { ui.styled_text(runs, wraps: false) }

// Which of `count` items to show if there's room for `room`, with the selected one in the middle.
// The end isn't included.
pub fn window(count: Size, selected: Size, room: Int) -> (Size, Size) {
  require selected < count
  claim result.0 <= selected < result.1 <= count

  shown = room.clamp(1, count)
  first = (selected - shown / 2).clamp(0, count - shown)
  (first, first + shown)
}

// Names a window, such as "3–7 of 12".
pub fn part_text(first: Size, end: Size, count: Size) -> Text {
  if end - first == count { "1–{count}" } else { "{first + 1}–{end} of {count}" }
}
