// Reads a CSV file as a spreadsheet saves it, and collects every mistake rather than the first.
import csv
import ./fields { Mistakes }

pub data Row<T> { file: Text, line: Int, cells: T }

pub fn Row.reject(self, edit mistakes: Mistakes, message: Str) {
  mistakes.messages.push("{@file}: line {@line}: {message}")
}

// Returns the rows that are right. Columns that T doesn't have are left for the staff's own notes.
pub fn read_all<T: csv.Csv + Owned>(
  file: Str,
  text: Str,
  edit mistakes: Mistakes,
  optional: [Str] = [],
) -> List<Row<T>> {
  var rows = List<Row<T>>()
  {
    var reader = csv.named_reader(text, csv.guess_separator(text))
    reader.rename_columns(name => name.trim().lower_ascii())
    missing =
      csv.column_names<T>().filter(name => not reader.names.has(name) and not optional.has(name))
    for name in missing {
      mistakes.messages.push("{file}: the column \"{name}\" is missing")
    }

    while missing.is_empty() and reader.next() {
      if reader.row.all(cell => cell.is_blank()) { continue }
      cells = reader.decode<T>(csv.RecordOptions {
        trim_cells: true,
        allow_missing: optional,
      }) catch e {
        hint = if e.hint.is_empty() { "" } else { " ({e.hint})" }
        mistakes.messages.push("{file}: line {e.line}: {e.column} {e.message}{hint}")
        continue
      }

      rows.push(Row { file, line: reader.line, cells })
    }
  } catch e {
    mistakes.messages.push("{file}: line {e.line}: {e.kind.message()}")
  }

  rows
}
