// Reads a CSV file as a spreadsheet saves it, and collects a mistake from each row that has one. A
// row that can't be split into the header's columns ends the reading.
import csv
import ./fields { Mistakes }

const line_break = `a cell can't hold a line break (a stray " may have joined this row to the next)`

pub data Row<T> { file: Text, line: Int, cells: T }

pub fn Row.reject(self, edit mistakes: Mistakes, message: Str) {
  reject_line(@file, @line, edit mistakes, message)
}

fn reject_line(file: Str, line: Int, edit mistakes: Mistakes, message: Str) {
  mistakes.messages.push("{file}: line {line}: {message}")
}

// Returns the rows that are right, or none of them if the file can't be read to its end. Columns
// that T doesn't have are left for the staff's own notes, unless one's heading is nearly a name in
// `spell_checked`.
pub fn read_all<T: csv.Csv + Owned>(
  file: Str,
  text: Str,
  edit mistakes: Mistakes,
  optional: [Str] = [],
  spell_checked: [Str] = [],
) -> List<Row<T>> {
  visible = without_direction_marks(text)
  {
    var reader = read_headings(file, visible, edit mistakes)
    required = csv.column_names<T>().filter(name => not optional.has(name))
    has_columns = check_headings(file, reader.names, required, spell_checked, edit mistakes)
    if has_columns { read_rows<T>(file, edit reader, optional, edit mistakes) } else { [] }
  } catch e {
    reject_unsplit_row(file, visible, e, edit mistakes)
    []
  }
}

// Returns a reader for the rows below, which has the headings trimmed and in lower case.
fn read_headings(file: Str, text: Str, edit mistakes: Mistakes) -> csv.Reader {
  var reader = csv.named_reader(text, csv.guess_separator(text))
  if has_line_break(reader.names) { reject_line(file, reader.line, edit mistakes, line_break) }
  reader.rename_columns(name => name.trim().lower_ascii())
  reader
}

// Reports those that are missing or misspelled, and returns whether all the required ones are
// there.
fn check_headings(
  file: Str,
  headings: [Text],
  required: [Text],
  spell_checked: [Str],
  edit mistakes: Mistakes,
) -> Bool {
  missing = required.filter(name => not headings.has(name))
  for name in missing {
    mistakes.messages.push("{file}: the column \"{name}\" is missing")
  }

  for heading in headings {
    name = spell_checked.first_where(each => is_misspelling(heading, each)) else continue
    mistakes.messages.push(
      "{file}: the column \"{heading}\" looks like a misspelling of \"{name}\""
    )
  }

  missing.is_empty()
}

fn read_rows<T: csv.Csv + Owned>(
  file: Str,
  edit reader: csv.Reader,
  optional: [Str],
  edit mistakes: Mistakes,
) -> List<Row<T>> {
  options = csv.RecordOptions { trim_cells: true, allow_missing: optional }
  var rows = List<Row<T>>()
  while reader.next() {
    if has_line_break(reader.row) {
      reject_line(file, reader.line, edit mistakes, line_break)
      continue
    }

    if reader.row.all(cell => cell.is_blank()) { continue }
    cells = reader.decode<T>(options) catch e {
      hint = if e.hint.is_empty() { "" } else { " ({e.hint})" }
      reject_line(file, e.line, edit mistakes, "{e.column} {e.message}{hint}")
      continue
    }

    rows.push(Row { file, line: reader.line, cells })
  }

  rows
}

// A row only goes on to another line inside a quoted cell. So if the error is below the row's first
// line, a line break came before it. That's the mistake to report, whatever the error is, as the
// stray quote behind it has usually caused the error too.
fn reject_unsplit_row(file: Str, text: Str, error: csv.ParseError, edit mistakes: Mistakes) {
  start = row_start(text, error.line)
  message = if start < error.line { "{line_break}" } else { "{error.kind.message()}" }
  reject_line(file, start, edit mistakes, message)
}

// These invisible marks come along with text that's pasted from a right-to-left document.
fn without_direction_marks(text: Str) -> Text {
  text.replace("\u{200e}", "").replace("\u{200f}", "").replace("\u{61c}", "")
}

// Two stray quotes, such as ditto marks, make one cell of all the lines between them. That can't be
// told from a long note, so neither is allowed.
fn has_line_break(cells: [Text]) -> Bool { cells.any(cell => cell.has('\n') or cell.has('\r')) }

// The first line of the row that this line is in. A row goes on while a quote is open.
fn row_start(text: Str, line: Size) -> Size {
  var start: Size = 1, quotes = 0
  for index, earlier in text.lines().first_items(line) {
    if quotes % 2 == 0 { start = index + 1 }
    quotes += earlier.count(`"`)
  }

  start
}

// A misspelled optional column would otherwise be ignored, as the staff's notes are.
fn is_misspelling(heading: Str, name: Str) -> Bool {
  heading != name and is_close(letters(heading), letters(name), slips: 2)
}

fn letters(text: Str) -> List<u8> { text.bytes.filter(byte => byte.is_letter()) }

// Each slip drops, adds or changes a letter.
fn is_close(typed: [u8], meant: [u8], slips: Size) -> Bool {
  if typed.is_empty() or meant.is_empty() { return typed.size + meant.size <= slips }
  if typed[0] == meant[0] { return is_close(typed[1..], meant[1..], slips) }
  if slips == 0 { return false }
  is_close(typed, meant[1..], slips - 1)
    or is_close(typed[1..], meant, slips - 1)
    or is_close(typed[1..], meant[1..], slips - 1)
}
