// Helpers for the tests in end_to_end/, which run the real main on a simulated machine, with the
// example in the folder `in`.
import server/scenarios { CommandResult, read_file, run_command, write_file }

const example = embed "../example/"

// Rows for runs.csv. The example has B1 and S2.
pub const run_b1 = "B1,boat,resort,airport,2027-01-10,06:15,island,110,10"
pub const run_b3 = "B3,boat,resort,airport,2027-01-10,06:45,island,110,10"
pub const run_s2 = "S2,seaplane,Lagoon Platform,airport,2027-01-10,10:55,airport,35,8"
pub const run_s5 = "S5,seaplane,resort,airport,2027-01-10,11:45,airport,35,8"

pub fn with_example(scene: fn()) {
  scenarios.run(main, autostart: false, () => {
    for (name, contents) in example { write_file("in/{name}", contents) }
    scene()
  })
}

// The example, without its seaplane in the dark, has been handed out from the folder `sent`.
pub fn with_sent(scene: fn()) {
  with_example(() => {
    remove_row("in/runs.csv", "S4")
    expect run_command("in sent").exit_code == 0
    scene()
  })
}

// `now` is a day in January and a time, as in "10 08:00".
pub fn revise(now: Str, from: Str = "sent", to: Str = "sent") -> CommandResult {
  run_command("in {to} --sent {from} --now '2027-01-{now}'")
}

pub fn contents(path: Str) -> Text { read_file(path) else panic("{path} is missing") }

pub fn change(path: Str, from: Str, to: Str) { write_file(path, contents(path).replace(from, to)) }

pub fn add_row(path: Str, row: Str) { write_file(path, "{contents(path)}{row}\n") }

pub fn remove_row(path: Str, start: Str) {
  write_file(
    path,
    "{contents(path).lines().filter(row => not row.starts_with(start)).join("\n")}\n",
  )
}

pub fn write_rows(path: Str, rows: [Str], more_columns: Str = "") {
  write_file(path, "{contents(path).lines()[0]}{more_columns}\n{rows.join("\n")}\n")
}

pub fn copy_input_to(folder: Str) {
  for (name, _) in example { write_file("{folder}/{name}", contents("in/{name}")) }
}

// Replaces the example's CSV files with these rows. `more_columns` ends the header of parties.csv.
pub fn write_day(flights: [Str], runs: [Str], parties: [Str], more_columns: Str = "") {
  write_rows("in/flights.csv", flights)
  write_rows("in/runs.csv", runs)
  write_rows("in/daylight.csv", [])
  write_rows("in/parties.csv", parties, more_columns)
}

// Fills in a villa's cell in parties.csv. If the column is new, it's blank for the other villas.
pub fn set_cell(villa: Str, heading: Str, value: Str) {
  var rows = contents("in/parties.csv").lines().map(row => row.split(',').map(cell => Text(cell)))
  column = rows[0].find(heading) else rows[0].size
  for edit row in rows {
    row.grow_to(column + 1, "")
    if row[0] == villa { row[column] = value }
  }

  rows[0][column] = heading
  write_file("in/parties.csv", rows.map(row => "{row.join(",")}\n").join(""))
}

// Keeps a villa's party on these runs, on the example's day.
pub fn keep(villa: Str, runs: Str) {
  set_cell(villa, "keep_runs", runs)
  set_cell(villa, "keep_date", "2027-01-10")
}

// A villa's line in the summary, with single spaces.
pub fn line_for(outcome: CommandResult, villa: Str) -> Text? {
  (try outcome.stdout.lines().first_where(line => line.starts_with(villa))).words().list().join(" ")
}

// A villa's runs in the summary, or else the reason that it has none.
pub fn fate(outcome: CommandResult, villa: Str) -> Text {
  if line_for(outcome, villa) is some(line) { return line.words().list()[4] }
  (_, some(report)) =
    outcome.stderr.cut_text("NO TRANSFER for Villa {villa}") else panic("forgotten")
  report.lines()[2].trim_prefix("  Reason: ")
}

pub fn letter_in(folder: Str, villa: Str) -> Text {
  contents("{folder}/letters/2027-01-10-villa-{villa}.html")
}

// A villa's tasks on a host's sheet, as in "09:00 bill, 09:15 luggage".
pub fn tasks_for(sheet: Str, villa: Str) -> Text {
  var tasks = List<Text>()
  for line in contents(sheet).lines() {
    (time, some(task)) = line.trim().cut_text(" island time  Villa {villa}  ") else continue
    tasks.push("{time} {in_short(task)}")
  }

  tasks.join(", ")
}

table in_short(task: Str) -> Str {
  "Table for breakfast at Lagoon Terrace"    => "breakfast"
  "Table for lunch at Beach Grill"           => "lunch"
  "Table for dinner at Reef House"           => "dinner"
  "Hand over a packed meal (order it ahead)" => "packed meal"
  "Settle the bill at Palm Lounge"           => "bill"
  "Settle the bill at the villa"             => "bill at the villa"
  "Collect the luggage"                      => "luggage"
  "Meet the guests at the villa"             => "leave"
  "Be at the jetty"                          => "jetty"
  else                                       => "an unknown task"
}
