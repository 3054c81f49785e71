import time

data Stay is csv.Csv { villa: Int, date: time.Date }

// A file with a row for each note, which is typed as it stands into the column at that position.
fn with_notes(heading: Str, notes: [Str], position: Size, separator: Str) -> Text {
  var lines: List<List<Text>> = [["villa", "date"]]
  lines[0].insert(position, heading)
  for villa, note in notes {
    var cells: List<Text> = ["{villa}", "2027-01-10"]
    cells.insert(position, note)
    lines.push(cells)
  }

  lines.map(cells => cells.join(separator)).join("\n")
}

const typed_notes = ["", "VIP", `"`, `"VIP`, `VIP"`]

test "wherever quotes are typed, every row is read or the file is refused" {
  notes = [each(typed_notes), each(typed_notes), each(typed_notes)]
  text = with_notes(each("notes", `"notes`), notes, each(0..3), each(",", ";"))
  var mistakes = Mistakes { messages: [] }
  rows = read_all<Stay>("stays.csv", text, edit mistakes)
  expect rows.map(row => row.cells.villa) == [0, 1, 2] or not mistakes.messages.is_empty()
}

test "a note may have several lines, as a spreadsheet saves it" {
  note = each("\"VIP\nno nuts, eggs, milk, fish\"", "\"Birthday\n2027-01-09\"")
  text = with_notes("notes", [note, ""], each(0..3), ",")
  var mistakes = Mistakes { messages: [] }
  expect read_all<Stay>("stays.csv", text, edit mistakes).size == 2
  expect mistakes.messages == []
}
