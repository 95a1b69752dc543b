// Reads CSV as spreadsheets save it, with any of four separators, and with columns of notes.
import csv
import ./mistake { Mistake }

pub data Header {
  separator: csv.Separator,
  headings: List<Text>,
  // The column that each heading names, or none if it's over notes.
  columns: List<Text?>,
}

pub fn Header.is_over_notes(self, at: Size) -> Bool { @columns[at] is none }

// The columns that aren't notes, from left to right.
pub fn Header.column_order(self) -> List<Text> { @columns.filter_map(column => column) }

// Each record comes with its line number. Headings and blank cells don't count as notes.
pub data CsvFile<T> { header: Header, records: List<(Size, T)>, has_notes: Bool }

const cell_options = csv.RecordOptions { trim_cells: true, unescape_formulas: true }

pub fn read<T: csv.Csv + Owned>(source: [u8]) -> CsvFile<T> {
  read_checking<T>(source, (_, _, _) => {})
}

// `check_row` gets the headings and then each row, with the line on which it begins, and may refuse
// it before it's decoded.
pub fn read_checking<T: csv.Csv + Owned>(
  source: [u8],
  check_row: fn([Text], Size, Header) fails Mistake,
) -> CsvFile<T> {
  text = source.utf8() else fail Mistake { message: "it isn't UTF-8 text" }
  {
    separator = separator_in<T>(text)
    var reader = csv.named_reader(text, separator)
    headings = copy reader.names
    reader.rename_columns(heading => column_under<T>(heading, headings) else heading)
    if missing_column<T>(reader) is some(column) {
      fail Mistake { message: "it has no column called {column}" }
    }

    columns = headings.map(heading => column_under<T>(heading, headings))
    header = Header { separator, headings, columns }
    check_row(header.headings, reader.line, header)

    var records = List<(Size, T)>(), has_notes = false
    while reader.next() {
      if reader.row.all(cell => cell.is_blank()) { continue }
      check_row(reader.row, reader.line, header)
      records.push((reader.line, reader.decode<T>(cell_options)))
      has_notes = has_notes or has_note(reader.row, header)
    }

    CsvFile { header, records, has_notes }
  } catch e {
    fail match e {
      Mistake(mistake) => mistake
      csv.ParseError(error) => Mistake { message: "{error}" }
      csv.RecordError(error) => Mistake { message: "{error}" }
    }
  }
}

fn has_note(row: [Text], header: Header) -> Bool {
  for at, cell in row {
    if header.is_over_notes(at) and not cell.is_blank() { return true }
  }

  false
}

const separators: [csv.Separator] = [',', ';', '\t', '|']

// The header decides, since a guess from the rows can be misled by what's in a hotel's name.
fn separator_in<T: csv.Csv>(text: Str) -> csv.Separator {
  for separator in separators {
    reader = csv.named_reader(text, separator) catch _ { continue }
    if missing_column<T>(reader) is none { return separator }
  }

  // The file will be refused, and the likeliest separator gives the best reason.
  csv.guess_separator(text)
}

fn missing_column<T: csv.Csv>(reader: csv.Reader) -> Text? {
  for column in csv.column_names<T>() {
    if not reader.names.any(name => name.trim().lower_ascii() == column) { return column }
  }

  none
}

// Which of T's columns a heading names. Its capitals only matter if another heading names the same
// column without them.
fn column_under<T: csv.Csv>(heading: Str, headings: [Text]) -> Text? {
  column = heading.trim().lower_ascii()
  is_shadowed = heading.trim() != column and headings.any(other => other.trim() == column)
  if csv.column_names<T>().has(column) and not is_shadowed { column } else { none }
}
