// These tests run the real main on a simulated machine, with the example in the folder `in`.
import server/scenarios { CommandResult, read_file, run_command, write_file }

const example = embed "../example/"

// Rows for runs.csv. The example has B1 and S2.
pub const run_b1 = "B1,boat,resort,airport,2027-01-10,06:15,island,110,10"
pub const run_b3 = "B3,boat,resort,airport,2027-01-10,06:45,island,110,10"
pub const run_s2 = "S2,seaplane,Lagoon Platform,airport,2027-01-10,10:55,airport,35,8"
pub const run_s5 = "S5,seaplane,resort,airport,2027-01-10,11:45,airport,35,8"

pub fn with_example(scene: fn()) {
  scenarios.run(main, autostart: false, () => {
    for (name, contents) in example { write_file("in/{name}", contents) }
    scene()
  })
}

// The example, without its seaplane in the dark, has been handed out from the folder `sent`.
pub fn with_sent(scene: fn()) {
  with_example(() => {
    remove_row("in/runs.csv", "S4")
    expect run_command("in sent").exit_code == 0
    scene()
  })
}

// `now` is a day in January and a time, as in "10 08:00".
pub fn revise(now: Str, from: Str = "sent", to: Str = "sent") -> CommandResult {
  run_command("in {to} --sent {from} --now '2027-01-{now}'")
}

pub fn contents(path: Str) -> Text { read_file(path) else panic("{path} is missing") }

pub fn change(path: Str, from: Str, to: Str) { write_file(path, contents(path).replace(from, to)) }

pub fn add_row(path: Str, row: Str) { write_file(path, "{contents(path)}{row}\n") }

pub fn remove_row(path: Str, start: Str) {
  write_file(
    path,
    "{contents(path).lines().filter(row => not row.starts_with(start)).join("\n")}\n",
  )
}

pub fn write_rows(path: Str, rows: [Str], more_columns: Str = "") {
  write_file(path, "{contents(path).lines()[0]}{more_columns}\n{rows.join("\n")}\n")
}

pub fn copy_input_to(folder: Str) {
  for (name, _) in example { write_file("{folder}/{name}", contents("in/{name}")) }
}

// Replaces the example's CSV files with these rows. `more_columns` ends the header of parties.csv.
pub fn write_day(flights: [Str], runs: [Str], parties: [Str], more_columns: Str = "") {
  write_rows("in/flights.csv", flights)
  write_rows("in/runs.csv", runs)
  write_rows("in/daylight.csv", [])
  write_rows("in/parties.csv", parties, more_columns)
}

// Fills in a villa's cell in parties.csv. If the column is new, it's blank for the other villas.
pub fn set_cell(villa: Str, heading: Str, value: Str) {
  var rows = contents("in/parties.csv").lines().map(row => row.split(',').map(cell => Text(cell)))
  column = rows[0].find(heading) else rows[0].size
  for edit row in rows {
    row.grow_to(column + 1, "")
    if row[0] == villa { row[column] = value }
  }

  rows[0][column] = heading
  write_file("in/parties.csv", rows.map(row => "{row.join(",")}\n").join(""))
}

// Keeps a villa's party on these runs, on the example's day.
pub fn keep(villa: Str, runs: Str) {
  set_cell(villa, "keep_runs", runs)
  set_cell(villa, "keep_date", "2027-01-10")
}

// A villa's line in the summary, with single spaces.
pub fn line_for(outcome: CommandResult, villa: Str) -> Text? {
  (try outcome.stdout.lines().first_where(line => line.starts_with(villa))).words().list().join(" ")
}

// A villa's runs in the summary, or else the reason that it has none.
pub fn fate(outcome: CommandResult, villa: Str) -> Text {
  if line_for(outcome, villa) is some(line) { return line.words().list()[4] }
  (_, some(report)) =
    outcome.stderr.cut_text("NO TRANSFER for Villa {villa}") else panic("forgotten")
  report.lines()[2].trim_prefix("  Reason: ")
}

pub fn letter_in(folder: Str, villa: Str) -> Text {
  contents("{folder}/letters/2027-01-10-villa-{villa}.html")
}

// A villa's tasks on a host's sheet, as in "09:00 bill, 09:15 luggage".
pub fn tasks_for(sheet: Str, villa: Str) -> Text {
  var tasks = List<Text>()
  for line in contents(sheet).lines() {
    (time, some(task)) = line.trim().cut_text(" island time  Villa {villa}  ") else continue
    tasks.push("{time} {in_short(task)}")
  }

  tasks.join(", ")
}

table in_short(task: Str) -> Str {
  "Table for breakfast at Lagoon Terrace"    => "breakfast"
  "Table for lunch at Beach Grill"           => "lunch"
  "Table for dinner at Reef House"           => "dinner"
  "Hand over a packed meal (order it ahead)" => "packed meal"
  "Settle the bill at Palm Lounge"           => "bill"
  "Settle the bill at the villa"             => "bill at the villa"
  "Collect the luggage"                      => "luggage"
  "Meet the guests at the villa"             => "leave"
  "Be at the jetty"                          => "jetty"
  else                                       => "an unknown task"
}

fn set_minutes(villa: Str, minutes: Str) { set_cell(villa, "villa_to_jetty_minutes", minutes) }

// Leaves five of the example's parties, of which three have their own minutes to the jetty.
fn list_far_and_near() {
  for villa in ["112", "210", "215", "221"] { remove_row("in/parties.csv", villa) }
  for (villa, minutes) in [("101", "30"), ("104", "25"), ("207", "0")] {
    set_minutes(villa, minutes)
  }
}

test "parties have their own minutes to the jetty, and stay the same parties as those change"
    with scenarios {
  with_example(() => {
    remove_row("in/runs.csv", "S4")
    list_far_and_near()
    expect run_command("in sent") == CommandResult {
      stdout: """
        Villa  Guests  Flight  Runs   Leaves
        101         5  EK 653  B1     Sun 2027-01-10 06:15 island time
        104         2  BA 060  S1     Sun 2027-01-10 10:15 island time
        118         2  SU 321  D1+S2  Sun 2027-01-10 11:15 island time
        203         3  SU 321  D1+S2  Sun 2027-01-10 11:15 island time
        207         2  QR 677  S3     Sun 2027-01-10 17:30 island time

        """,
    }

    expect tasks_for("sent/hosts/aminath.txt", "101")
      == "21:45 bill, 05:10 luggage, 05:30 leave, 06:00 jetty, 06:00 packed meal"
    expect contents("sent/hosts/aminath.txt").contains("Sat 2027-01-09\n  21:45")
    expect tasks_for("sent/hosts/ibrahim.txt", "104")
      == "08:15 breakfast, 09:00 bill, 09:15 luggage, 09:35 leave, 10:00 jetty"
    expect tasks_for("sent/hosts/shifa.txt", "207")
      == "14:00 lunch, 16:40 bill, 16:55 luggage, 17:15 leave, 17:15 jetty"

    set_minutes("104", "40")
    set_minutes("118", "10")
    expect revise("09 17:00", to: "second") == CommandResult {
      stdout: """
        Villa  Guests  Flight  Runs   Leaves                            Letter
        101         5  EK 653  B1     Sun 2027-01-10 06:15 island time  same
        104         2  BA 060  S1     Sun 2027-01-10 10:15 island time  replace
        118         2  SU 321  D1+S2  Sun 2027-01-10 11:15 island time  same
        203         3  SU 321  D1+S2  Sun 2027-01-10 11:15 island time  same
        207         2  QR 677  S3     Sun 2027-01-10 17:30 island time  same

        """,
    }

    expect tasks_for("second/hosts/ibrahim.txt", "104")
      == "08:00 breakfast, 08:45 bill, 09:00 luggage, 09:20 leave, 10:00 jetty"
    expect letter_in("second", "104").contains("· 09:20 island time</strong>")

    add_row("in/parties.csv", "221,王先生一家,4,Shifa,zh,MU 236,2027-01-11,35")
    expect revise("09 18:00", from: "second", to: "third") == CommandResult {
      stdout: """
        Villa  Guests  Flight  Runs   Leaves                            Letter
        101         5  EK 653  B1     Sun 2027-01-10 06:15 island time  same
        104         2  BA 060  S1     Sun 2027-01-10 10:15 island time  same
        118         2  SU 321  D1+S2  Sun 2027-01-10 11:15 island time  same
        203         3  SU 321  D1+S2  Sun 2027-01-10 11:15 island time  same
        207         2  QR 677  S3     Sun 2027-01-10 17:30 island time  same
        221         4  MU 236  B2     Sun 2027-01-10 21:00 island time  new

        """,
    }

    expect tasks_for("third/hosts/shifa.txt", "221")
      == "18:20 bill, 18:35 dinner, 19:50 luggage, 20:10 leave, 20:45 jetty"

    without_column = contents("in/parties.csv").lines().map(row => Text(row.cut_last(',').0))
    write_file("in/parties.csv", without_column.join("\n"))
    expect revise("09 19:00", from: "third", to: "fourth") == CommandResult {
      stdout: """
        Villa  Guests  Flight  Runs   Leaves                            Letter
        101         5  EK 653  B1     Sun 2027-01-10 06:15 island time  replace
        104         2  BA 060  S1     Sun 2027-01-10 10:15 island time  replace
        118         2  SU 321  D1+S2  Sun 2027-01-10 11:15 island time  same
        203         3  SU 321  D1+S2  Sun 2027-01-10 11:15 island time  same
        207         2  QR 677  S3     Sun 2027-01-10 17:30 island time  replace
        221         4  MU 236  B2     Sun 2027-01-10 21:00 island time  replace

        """,
    }
  })
}

test "wrong minutes to the jetty, or a misspelled heading for them, are a mistake" with scenarios {
  (cell, heading, words) = each(
    ("-5", "villa_to_jetty_minutes", "line 3: villa_to_jetty_minutes"),
    ("25 min", "villa_to_jetty_minutes", "line 3: villa_to_jetty_minutes"),
    ("10081", "villa_to_jetty_minutes", "line 3: villa_to_jetty_minutes"),
    ("25", "villa_to_jety_minute", `misspelling of "villa_to_jetty_minutes"`),
  )
  with_example(() => {
    list_far_and_near()
    set_minutes("104", cell)
    change("in/parties.csv", "villa_to_jetty_minutes", heading)
    outcome = run_command("in out")
    expect (outcome.exit_code, outcome.stdout) == (2, "")
    expect outcome.stderr.contains(words)
  })
}

test "the jetty list has each party's luggage pickup, where a run's differ" with scenarios {
  with_example(() => {
    list_far_and_near()
    set_minutes("118", "720")
    _ = run_command("in out")
    expect contents("out/jetty.txt").contains("""
      D1 (boat) to Lagoon Platform
        Leaves Sun 2027-01-10 11:15 island time, which is Sun 2027-01-10 10:15 airport time
        Guests are at the jetty Sun 2027-01-10 11:00 island time
        5 of 12 seats are taken
        Villa  Guests  Host     Then  Flight  Packed meal  Luggage is collected              Name
        118    2       Shifa    S2    SU 321  yes          Sat 2027-01-09 22:40 island time  Анна и Павел Орловы
        203    3       Ibrahim  S2    SU 321  no           Sun 2027-01-10 10:30 island time  Familie Brandt
      """)
  })
}

test "a party keeps its runs even if more minutes to the jetty put its pickup in the past"
    with scenarios {
  with_sent(() => {
    list_far_and_near()
    set_minutes("104", "60")
    expect fate(revise("10 09:00"), "104") == "S1"
    expect tasks_for("sent/hosts/ibrahim.txt", "104")
      == "07:40 breakfast, 08:25 bill, 08:40 luggage, 09:00 leave, 10:00 jetty"
    expect contents("sent/hosts/ibrahim.txt").contains("Replace the letter for Villa 104")
  })
}
