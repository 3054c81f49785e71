// Reads a CSV file as a spreadsheet saves it, and collects a mistake from each row that has one. A
// row that can't be split into the header's columns ends the reading.
import csv
import time
import ./fields { Mistakes }

const joined_rows = `a quotation mark (") joins this row to the next`

pub data Row<T> { file: Text, line: Int, cells: T }

pub fn Row.reject(self, edit mistakes: Mistakes, message: Str) {
  mistakes.messages.push("{@file}: line {@line}: {message}")
}

// Returns the rows that are right. Columns that T doesn't have are left for the staff's own notes,
// unless one's heading is nearly a name in `spell_checked`.
pub fn read_all<T: csv.Csv + Owned>(
  file: Str,
  text: Str,
  edit mistakes: Mistakes,
  optional: [Str] = [],
  spell_checked: [Str] = [],
) -> List<Row<T>> {
  visible = without_direction_marks(text)
  var rows = List<Row<T>>()
  {
    separator = csv.guess_separator(visible)
    var reader = csv.named_reader(visible, separator)
    reader.rename_columns(name => name.trim().lower_ascii())
    if count_rows(reader.names, separator) > 0 {
      mistakes.messages.push("{file}: line {reader.line}: {joined_rows}")
    }

    missing =
      csv.column_names<T>().filter(name => not reader.names.has(name) and not optional.has(name))
    for name in missing {
      mistakes.messages.push("{file}: the column \"{name}\" is missing")
    }

    for heading in reader.names {
      if spell_checked.first_where(name => is_misspelling(heading, name)) is some(name) {
        mistakes.messages.push(
          "{file}: the column \"{heading}\" looks like a misspelling of \"{name}\""
        )
      }
    }

    while missing.is_empty() and reader.next() {
      if reader.row.all(cell => cell.is_blank()) { continue }
      if count_rows(reader.row, separator) > 1 {
        mistakes.messages.push("{file}: line {reader.line}: {joined_rows}")
        continue
      }

      cells = reader.decode<T>(csv.RecordOptions {
        trim_cells: true,
        allow_missing: optional,
      }) catch e {
        hint = if e.hint.is_empty() { "" } else { " ({e.hint})" }
        mistakes.messages.push("{file}: line {e.line}: {e.column} {e.message}{hint}")
        continue
      }

      rows.push(Row { file, line: reader.line, cells })
    }
  } catch e {
    mistakes.messages.push("{file}: line {e.line}: {e.kind.message()}")
  }

  rows
}

// These invisible marks come along with text that's pasted from a right-to-left document.
fn without_direction_marks(text: Str) -> Text {
  text.replace("\u{200e}", "").replace("\u{200f}", "").replace("\u{61c}", "")
}

// Two stray quotes, such as ditto marks, make one cell of all the lines between them. This counts
// the lines that were typed as rows. A long note's aren't, as a row has every column and a date.
fn count_rows(cells: [Text], separator: csv.Separator) -> Int {
  cells.join("{Char(separator)}").lines().count(line => {
    parts = line.split(separator).list()
    parts.size >= cells.size and parts.any(part => time.Date.parse(part.trim()) is not none)
  })
}

// A misspelled optional column would otherwise be ignored, as the staff's notes are.
fn is_misspelling(heading: Str, name: Str) -> Bool {
  heading != name and is_close(letters(heading), letters(name), slips: 2)
}

fn letters(text: Str) -> List<u8> { text.bytes.filter(byte => byte.is_letter()) }

// Each slip drops, adds or changes a letter.
fn is_close(typed: [u8], meant: [u8], slips: Size) -> Bool {
  if typed.is_empty() or meant.is_empty() { return typed.size + meant.size <= slips }
  if typed[0] == meant[0] { return is_close(typed[1..], meant[1..], slips) }
  if slips == 0 { return false }
  is_close(typed, meant[1..], slips - 1)
    or is_close(typed[1..], meant, slips - 1)
    or is_close(typed[1..], meant[1..], slips - 1)
}
