import time

data Stay is csv.Csv { villa: Int, date: time.Date, keep_runs: Text? }

fn read_stays(text: Str, edit mistakes: Mistakes) -> List<Row<Stay>> {
  read_all<Stay>("stays.csv", text, edit mistakes, ["keep_runs"], spell_checked: ["keep_runs"])
}

// A file with a row for each note, which is typed as it stands into the column at that position.
fn with_notes(heading: Str, notes: [Str], position: Size, separator: Str) -> Text {
  var lines: List<List<Text>> = [["villa", "date"]]
  lines[0].insert(position, heading)
  for villa, note in notes {
    var cells: List<Text> = ["{villa}", "2027-01-10"]
    cells.insert(position, note)
    lines.push(cells)
  }

  lines.map(cells => cells.join(separator)).join("\n")
}

const typed_notes = ["", "VIP", `"`, `"VIP`, `VIP"`]

test "wherever quotes are typed, every row is read or the file is refused" {
  notes = [each(typed_notes), each(typed_notes), each(typed_notes)]
  text = with_notes(each("notes", `"notes`), notes, each(0..3), each(",", ";"))
  var mistakes = Mistakes { messages: [] }
  rows = read_stays(text, edit mistakes)
  expect rows.map(row => row.cells.villa) == [0, 1, 2] or not mistakes.messages.is_empty()
}

// What's typed in a row between its villa and its notes.
const typed_dates = [",2027-01-10,", ",2027-1-10,", ",2027-01-10", ",2027-01-10,,", ","]

test "whatever else is mistyped, every line is read as a row or the file is refused" {
  ending = each("\n", "\r\n", "\r")
  var text: Text = "villa,date,notes,more\n"
  for villa in 0..2 {
    text.add("{villa}{each(typed_dates)}{each("", `"`, `"VIP"`)}{each("", ",")}")
    if villa == 0 { text.add(ending) }
  }

  var mistakes = Mistakes { messages: [] }
  rows = read_stays(text, edit mistakes)
  expect rows.map(row => row.cells.villa) == [0, 1] or not mistakes.messages.is_empty()
}

test "a line break in any cell is a mistake, on the line where its row starts" {
  var lines: List<List<Text>> = [
    ["villa", "date", "notes"],
    ["1", "2027-01-10", "VIP"],
    ["", "", ""],
    ["2", "2027-01-10", ""],
  ]
  (row, column, ending) = (each(0..4), each(0..3), each("\n", "\r\n"))
  cell = lines[row][column]
  broken = each("{cell}{ending}", "{ending}{cell}", "{cell}{ending}no nuts, eggs")

  // The row may go wrong in another way too, on its second line.
  lines[row][column] = "\"{broken}\"{each("", "VIP", ",", `,5"`, `,"`)}"
  var mistakes = Mistakes { messages: [] }
  _ = read_stays("\n{lines.map(cells => cells.join(",")).join("\n")}", edit mistakes)
  expect mistakes.messages.first() is some(first)
    and first.starts_with("stays.csv: line {row + 2}: ")
}

test "a row's error is reported as a line break only if one came before it" {
  (note, message) = each(
    ("\"VIP\nno nuts\" please", Text(line_break)),
    (`"VIP" please`, "{csv.ErrorKind.text_after_quote.message()}"),
  )
  var mistakes = Mistakes { messages: [] }
  _ = read_stays(with_notes("notes", [note], 2, ","), edit mistakes)
  expect mistakes.messages == ["stays.csv: line 2: {message}"]
}

test "each note of several lines is a mistake, even as a spreadsheet saves it" {
  note = each("\"VIP\nno nuts, eggs, milk, fish\"", "\"Birthday\n2027-01-09\"")
  text = with_notes("notes", [note, "", note], each(0..3), ",")
  var mistakes = Mistakes { messages: [] }
  _ = read_stays(text, edit mistakes)
  expect mistakes.messages == [2, 5].map(line => "stays.csv: line {line}: {line_break}")
}

// The file is accepted, though nothing under this heading is read.
fn is_ignored(heading: Str) -> Bool {
  var mistakes = Mistakes { messages: [] }
  rows = read_stays(with_notes(heading, ["B1"], 2, ","), edit mistakes)
  mistakes.messages.is_empty() and rows.all(row => row.cells.keep_runs is none)
}

// A character is dropped, added or changed.
data Slip { position: u8, drops: Bool, adds: Char? }

test "an optional column isn't ignored for two slips in its heading" (first: Slip, second: Slip) {
  var chars = each("keep_runs", "Keep Runs", "KEEPRUNS", "keep - runs\u{a0}").char_list()
  for slip in [first, second] {
    at = Int(slip.position) % (chars.size + 1)
    if slip.drops and at < chars.size { _ = chars.remove(at) }
    if slip.adds is some(char) { chars.insert(at, char) }
  }

  expect not is_ignored(chars.map(char => "{char}").join(""))
}

test "the staff's own columns are ignored" {
  expect is_ignored(each("", "notes", "housekeeping", "keep bags", "run", "runs", "arrival run"))
}

test "an extra column's heading may be anything that a cell may be" {
  expect is_ignored(each("2027-01-08", "8", `"calls, by date"`, `"the ""VIP"" list"`))
}
