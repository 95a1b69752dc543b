// Draws a table whose columns are the cases of a type.
import extra/term_ui as ui { TableColumn }
import extra/tui { Run, Style }
import ./look

pub trait Column { layout(self) -> TableColumn }

// What a table shows in one row and column.
pub type Entry =
  // Its style fills the column, which shows in the selected row.
  | label(Text, Style)
  // The same, but it keeps both ends if it's cut.
  | hotel(Text, Style)
  // Its style ends with its words.
  | sentence(Run)

// These are how term_ui lays a table out.
const gap_width = 1
const scrollbar_width = 1

// How wide a table is if its columns have these widths.
pub fn width_of(columns: [Size]) -> Int {
  columns.sum() + (columns.size - 1) * gap_width + scrollbar_width
}

// The keys that scroll the table change `selected`.
pub fn show<C: Column, Row>(
  name: Str,
  columns: [C],
  rows: [Row],
  edit selected: Size,
  entry_of: fn(C, Row) -> Entry,
) {
  layouts = columns.map(column => column.layout())
  selected = ui.table_list(name, layouts, rows.size, selected, (row, at) => {
    match entry_of(columns[at], rows[row]) {
      :label(text, style) => ui.label(text, style, layouts[at].align)
      :hotel(text, style) =>
        ui.with_size(height: :fixed(1), (width, _) => ui.label(look.hotel_text(text, width), style))
      :sentence(run) => look.line([run])
    }
  })
}
