// These tests run the real main on a simulated machine, with the example in the folder `in`.
import server/scenarios { CommandResult, read_file, run_command, write_file }

const example = embed "../example/"

// Rows for runs.csv. The example has B1 and S2.
pub const run_b1 = "B1,boat,resort,airport,2027-01-10,06:15,island,110,10"
pub const run_b3 = "B3,boat,resort,airport,2027-01-10,06:45,island,110,10"
pub const run_s2 = "S2,seaplane,Lagoon Platform,airport,2027-01-10,10:55,airport,35,8"
pub const run_s5 = "S5,seaplane,resort,airport,2027-01-10,11:45,airport,35,8"

pub fn with_example(scene: fn()) {
  scenarios.run(main, autostart: false, () => {
    for (name, contents) in example { write_file("in/{name}", contents) }
    scene()
  })
}

// The example, without its seaplane in the dark, has been handed out from the folder `sent`.
pub fn with_sent(scene: fn()) {
  with_example(() => {
    remove_row("in/runs.csv", "S4")
    expect run_command("in sent").exit_code == 0
    scene()
  })
}

// `now` is a day in January and a time, as in "10 08:00".
pub fn revise(now: Str, from: Str = "sent", to: Str = "sent") -> CommandResult {
  run_command("in {to} --sent {from} --now '2027-01-{now}'")
}

pub fn contents(path: Str) -> Text { read_file(path) else panic("{path} is missing") }

pub fn change(path: Str, from: Str, to: Str) { write_file(path, contents(path).replace(from, to)) }

pub fn add_row(path: Str, row: Str) { write_file(path, "{contents(path)}{row}\n") }

pub fn remove_row(path: Str, start: Str) {
  write_file(
    path,
    "{contents(path).lines().filter(row => not row.starts_with(start)).join("\n")}\n",
  )
}

pub fn write_rows(path: Str, rows: [Str], more_columns: Str = "") {
  write_file(path, "{contents(path).lines()[0]}{more_columns}\n{rows.join("\n")}\n")
}

pub fn copy_input_to(folder: Str) {
  for (name, _) in example { write_file("{folder}/{name}", contents("in/{name}")) }
}

// Replaces the example's CSV files with these rows. `more_columns` ends the header of parties.csv.
pub fn write_day(flights: [Str], runs: [Str], parties: [Str], more_columns: Str = "") {
  write_rows("in/flights.csv", flights)
  write_rows("in/runs.csv", runs)
  write_rows("in/daylight.csv", [])
  write_rows("in/parties.csv", parties, more_columns)
}

// Fills in a villa's cell in parties.csv. If the column is new, it's blank for the other villas.
pub fn set_cell(villa: Str, heading: Str, value: Str) {
  var rows = contents("in/parties.csv").lines().map(row => row.split(',').map(cell => Text(cell)))
  column = rows[0].find(heading) else rows[0].size
  for edit row in rows {
    row.grow_to(column + 1, "")
    if row[0] == villa { row[column] = value }
  }

  rows[0][column] = heading
  write_file("in/parties.csv", rows.map(row => "{row.join(",")}\n").join(""))
}

// Keeps a villa's party on these runs, on the example's day.
pub fn keep(villa: Str, runs: Str) {
  set_cell(villa, "keep_runs", runs)
  set_cell(villa, "keep_date", "2027-01-10")
}

// A villa's line in the summary, with single spaces.
pub fn line_for(outcome: CommandResult, villa: Str) -> Text? {
  (try outcome.stdout.lines().first_where(line => line.starts_with(villa))).words().list().join(" ")
}

// A villa's runs in the summary, or else the reason that it has none.
pub fn fate(outcome: CommandResult, villa: Str) -> Text {
  if line_for(outcome, villa) is some(line) { return line.words().list()[4] }
  (_, some(report)) =
    outcome.stderr.cut_text("NO TRANSFER for Villa {villa}") else panic("forgotten")
  report.lines()[2].trim_prefix("  Reason: ")
}

pub fn letter_in(folder: Str, villa: Str) -> Text {
  contents("{folder}/letters/2027-01-10-villa-{villa}.html")
}

// A villa's tasks on a host's sheet, as in "09:00 bill, 09:15 luggage".
pub fn tasks_for(sheet: Str, villa: Str) -> Text {
  var tasks = List<Text>()
  for line in contents(sheet).lines() {
    (time, some(task)) = line.trim().cut_text(" island time  Villa {villa}  ") else continue
    tasks.push("{time} {in_short(task)}")
  }

  tasks.join(", ")
}

table in_short(task: Str) -> Str {
  "Table for breakfast at Lagoon Terrace"    => "breakfast"
  "Table for lunch at Beach Grill"           => "lunch"
  "Table for dinner at Reef House"           => "dinner"
  "Hand over a packed meal (order it ahead)" => "packed meal"
  "Settle the bill at Palm Lounge"           => "bill"
  "Settle the bill at the villa"             => "bill at the villa"
  "Collect the luggage"                      => "luggage"
  "Meet the guests at the villa"             => "leave"
  "Be at the jetty"                          => "jetty"
  else                                       => "an unknown task"
}

test "parties and runs are the same whatever their case and spacing" with scenarios {
  with_sent(() => {
    change("in/parties.csv", "101,عائلة ", "1 01,عائلة")
    change("in/runs.csv", "B1,", "b 1,")
    add_row("in/runs.csv", run_b3)
    expect revise("09 20:00").stdout.contains("1 01        5  EK 653  b 1 ")
  })
}

test "a party has left from the minute after its first run leaves, as now listed" with scenarios {
  with_sent(() => {
    change("in/runs.csv", run_s2, run_s5)
    change("in/runs.csv", "11:15,island", "11:30,island")
    expect fate(revise("10 11:30", to: "out"), "203") == "S5"
    expect fate(revise("10 11:31", to: "out"), "203").contains("already left")
  })
}

test "a party that has left gets no other runs in later revisions" with scenarios {
  with_sent(() => {
    (runs, parties) = (contents("in/runs.csv"), contents("in/parties.csv"))
    remove_row("in/parties.csv", "118")
    expect fate(revise("10 11:20"), "203") == "D1+S2"

    write_file("in/parties.csv", parties)
    remove_row("in/runs.csv", "D1")
    add_row("in/runs.csv", run_s5)
    for now in ["10 11:25", "10 11:30"] {
      outcome = revise(now)
      for villa in ["118", "203"] { expect fate(outcome, villa).contains("already left") }
    }

    write_file("in/runs.csv", "{runs}{run_s5}\n")
    expect fate(revise("10 11:35"), "203") == "D1+S2"
  })
}

test "only keep_runs that names other runs moves a party that has left" with scenarios {
  with_sent(() => {
    change("in/runs.csv", run_s2, run_s5)
    keep("203", "d1 + s2")
    expect fate(revise("10 11:20"), "203").contains("already left")
    change("in/parties.csv", "d1 + s2", "S1")
    expect fate(revise("10 11:21"), "203").contains("too late")
    change("in/parties.csv", "S1", "S5")
    expect fate(revise("10 11:22"), "203") == "S5"

    // It's back at the resort, like any other.
    change("in/parties.csv", "S5,2027-01-10", ",")
    change("in/runs.csv", "S5", "S6")
    expect fate(revise("10 11:23"), "203") == "S6"
  })
}

test "parties that have left for a canceled connection aren't given another run" with scenarios {
  with_sent(() => {
    remove_row("in/runs.csv", "S2")
    add_row("in/runs.csv", run_s5)
    add_row("in/parties.csv", "230,Dr and Mr Lindqvist,2,Ibrahim,en,SU 321,2027-01-10")
    outcome = revise("10 11:20", to: "out")
    expect outcome.exit_code == 1
    expect outcome.stdout == """
      Villa  Guests  Flight  Runs  Leaves                            Letter
      101         5  EK 653  B1    Sun 2027-01-10 06:15 island time  same
      104         2  BA 060  S1    Sun 2027-01-10 10:15 island time  same
      112         4  AZ 799  S1    Sun 2027-01-10 10:15 island time  same
      230         2  SU 321  S5    Sun 2027-01-10 12:45 island time  new
      207         2  QR 677  S3    Sun 2027-01-10 17:30 island time  same
      210         4  QR 677  S3    Sun 2027-01-10 17:30 island time  same
      215         2  SQ 437  S3    Sun 2027-01-10 17:30 island time  same
      221         4  MU 236  B2    Sun 2027-01-10 21:00 island time  same
      Take back the letter for Villa 118: Анна и Павел Орловы
      Take back the letter for Villa 203: Familie Brandt

      """
    for villa in ["118", "203"] { expect fate(outcome, villa).contains("already left") }
    expect tasks_for("out/hosts/ibrahim.txt", "230")
      == "11:45 bill, 12:00 luggage, 12:20 leave, 12:30 jetty, 12:30 packed meal"

    // Their letters are only taken back once.
    expect not revise("10 11:25", from: "out", to: "out").stdout.contains("Take back")
  })
}

test "keep_date can move a party that has left to the next day's run of the same name"
    with scenarios {
  with_example(() => {
    write_day(
      flights: ["EK 653,2027-01-10,09:55,airport,120"],
      runs: ["B1,boat,resort,airport,2027-01-09,22:30,airport,110,10", run_b1],
      parties: ["101,Ann,2,Ali,en,EK 653,2027-01-10,B1,2027-01-09"],
      more_columns: ",keep_runs,keep_date",
    )
    _ = run_command("in sent")
    change("in/parties.csv", "B1,2027-01-09", "B1,2027-01-10")
    expect revise("10 01:00", to: "out").stdout.contains("06:15 island time  replace")

    // If its own boat was retimed past the island's midnight, that date names its own.
    change("in/runs.csv", "22:30,airport,110,10", "23:30,airport,110,1")
    expect fate(revise("10 01:00", to: "out"), "101").contains("already left")
  })
}

fn set_minutes(villa: Str, minutes: Str) { set_cell(villa, "villa_to_jetty_minutes", minutes) }

// Leaves five of the example's parties, of which three have their own minutes to the jetty.
fn list_far_and_near() {
  for villa in ["112", "210", "215", "221"] { remove_row("in/parties.csv", villa) }
  for (villa, minutes) in [("101", "30"), ("104", "25"), ("207", "0")] {
    set_minutes(villa, minutes)
  }
}

test "parties have their own minutes to the jetty, and stay the same parties as those change"
    with scenarios {
  with_example(() => {
    remove_row("in/runs.csv", "S4")
    list_far_and_near()
    expect run_command("in sent") == CommandResult {
      stdout: """
        Villa  Guests  Flight  Runs   Leaves
        101         5  EK 653  B1     Sun 2027-01-10 06:15 island time
        104         2  BA 060  S1     Sun 2027-01-10 10:15 island time
        118         2  SU 321  D1+S2  Sun 2027-01-10 11:15 island time
        203         3  SU 321  D1+S2  Sun 2027-01-10 11:15 island time
        207         2  QR 677  S3     Sun 2027-01-10 17:30 island time

        """,
    }

    expect tasks_for("sent/hosts/aminath.txt", "101")
      == "21:45 bill, 05:10 luggage, 05:30 leave, 06:00 jetty, 06:00 packed meal"
    expect contents("sent/hosts/aminath.txt").contains("Sat 2027-01-09\n  21:45")
    expect tasks_for("sent/hosts/ibrahim.txt", "104")
      == "08:15 breakfast, 09:00 bill, 09:15 luggage, 09:35 leave, 10:00 jetty"
    expect tasks_for("sent/hosts/shifa.txt", "207")
      == "14:00 lunch, 16:40 bill, 16:55 luggage, 17:15 leave, 17:15 jetty"

    set_minutes("104", "40")
    set_minutes("118", "10")
    expect revise("09 17:00", to: "second") == CommandResult {
      stdout: """
        Villa  Guests  Flight  Runs   Leaves                            Letter
        101         5  EK 653  B1     Sun 2027-01-10 06:15 island time  same
        104         2  BA 060  S1     Sun 2027-01-10 10:15 island time  replace
        118         2  SU 321  D1+S2  Sun 2027-01-10 11:15 island time  same
        203         3  SU 321  D1+S2  Sun 2027-01-10 11:15 island time  same
        207         2  QR 677  S3     Sun 2027-01-10 17:30 island time  same

        """,
    }

    expect tasks_for("second/hosts/ibrahim.txt", "104")
      == "08:00 breakfast, 08:45 bill, 09:00 luggage, 09:20 leave, 10:00 jetty"
    expect letter_in("second", "104").contains("· 09:20 island time</strong>")

    add_row("in/parties.csv", "221,王先生一家,4,Shifa,zh,MU 236,2027-01-11,35")
    expect revise("09 18:00", from: "second", to: "third") == CommandResult {
      stdout: """
        Villa  Guests  Flight  Runs   Leaves                            Letter
        101         5  EK 653  B1     Sun 2027-01-10 06:15 island time  same
        104         2  BA 060  S1     Sun 2027-01-10 10:15 island time  same
        118         2  SU 321  D1+S2  Sun 2027-01-10 11:15 island time  same
        203         3  SU 321  D1+S2  Sun 2027-01-10 11:15 island time  same
        207         2  QR 677  S3     Sun 2027-01-10 17:30 island time  same
        221         4  MU 236  B2     Sun 2027-01-10 21:00 island time  new

        """,
    }

    expect tasks_for("third/hosts/shifa.txt", "221")
      == "18:20 bill, 18:35 dinner, 19:50 luggage, 20:10 leave, 20:45 jetty"

    without_column = contents("in/parties.csv").lines().map(row => Text(row.cut_last(',').0))
    write_file("in/parties.csv", without_column.join("\n"))
    expect revise("09 19:00", from: "third", to: "fourth") == CommandResult {
      stdout: """
        Villa  Guests  Flight  Runs   Leaves                            Letter
        101         5  EK 653  B1     Sun 2027-01-10 06:15 island time  replace
        104         2  BA 060  S1     Sun 2027-01-10 10:15 island time  replace
        118         2  SU 321  D1+S2  Sun 2027-01-10 11:15 island time  same
        203         3  SU 321  D1+S2  Sun 2027-01-10 11:15 island time  same
        207         2  QR 677  S3     Sun 2027-01-10 17:30 island time  replace
        221         4  MU 236  B2     Sun 2027-01-10 21:00 island time  replace

        """,
    }
  })
}

test "wrong minutes to the jetty, or a misspelled heading for them, are a mistake" with scenarios {
  (cell, heading, words) = each(
    ("-5", "villa_to_jetty_minutes", "line 3: villa_to_jetty_minutes"),
    ("25 min", "villa_to_jetty_minutes", "line 3: villa_to_jetty_minutes"),
    ("10081", "villa_to_jetty_minutes", "line 3: villa_to_jetty_minutes"),
    ("25", "villa_to_jety_minute", `misspelling of "villa_to_jetty_minutes"`),
  )
  with_example(() => {
    list_far_and_near()
    set_minutes("104", cell)
    change("in/parties.csv", "villa_to_jetty_minutes", heading)
    outcome = run_command("in out")
    expect (outcome.exit_code, outcome.stdout) == (2, "")
    expect outcome.stderr.contains(words)
  })
}

test "the jetty list has each party's luggage pickup, where a run's differ" with scenarios {
  with_example(() => {
    list_far_and_near()
    set_minutes("118", "720")
    _ = run_command("in out")
    expect contents("out/jetty.txt").contains("""
      D1 (boat) to Lagoon Platform
        Leaves Sun 2027-01-10 11:15 island time, which is Sun 2027-01-10 10:15 airport time
        Guests are at the jetty Sun 2027-01-10 11:00 island time
        5 of 12 seats are taken
        Villa  Guests  Host     Then  Flight  Packed meal  Luggage is collected              Name
        118    2       Shifa    S2    SU 321  yes          Sat 2027-01-09 22:40 island time  Анна и Павел Орловы
        203    3       Ibrahim  S2    SU 321  no           Sun 2027-01-10 10:30 island time  Familie Brandt
      """)
  })
}

test "a party keeps its runs even if more minutes to the jetty put its pickup in the past"
    with scenarios {
  with_sent(() => {
    list_far_and_near()
    set_minutes("104", "60")
    expect fate(revise("10 09:00"), "104") == "S1"
    expect tasks_for("sent/hosts/ibrahim.txt", "104")
      == "07:40 breakfast, 08:25 bill, 08:40 luggage, 09:00 leave, 10:00 jetty"
    expect contents("sent/hosts/ibrahim.txt").contains("Replace the letter for Villa 104")
  })
}

fn slip_villa_215_past_midnight() {
  change("in/flights.csv", "2027-01-10,23:25", "2027-01-11,00:30")
  change("in/parties.csv", "SQ 437,2027-01-10", "SQ 437,2027-01-11")
}

test "a party that has left isn't booked again when its flight slips past midnight" with scenarios {
  with_sent(() => {
    slip_villa_215_past_midnight()
    for (now, letter) in [("10 17:45", "replace"), ("10 17:50", "same")] {
      outcome = revise(now)
      expect outcome.exit_code == 0 and not outcome.stdout.contains("Take back")
      expect line_for(outcome, "215") == "215 2 SQ 437 S3 Sun 2027-01-10 17:30 island time {letter}"
      expect outcome.stderr.contains("already past") == (letter == "replace")
    }
  })
}

test "a party that changes villa keeps its seats, and its letter is replaced" with scenarios {
  with_sent(() => {
    change("in/parties.csv", "104,", "105,")
    outcome = revise("10 09:35")
    expect outcome.exit_code == 0 and not outcome.stdout.contains("Take back")
    expect line_for(outcome, "105") == "105 2 BA 060 S1 Sun 2027-01-10 10:15 island time replace"
    expect outcome.stderr.starts_with("WARNING for Villa 105 ")
    expect contents("sent/hosts/ibrahim.txt")
      .contains("Letters\n  Replace the letter for Villa 105: Mr and Mrs Okafor\n\n")
  })
}

test "a paired party with no transfer has its letter taken back, and is still known to have left"
    with scenarios {
  with_sent(() => {
    change("in/parties.csv", "215,佐藤,2,Ibrahim", "216,佐藤,9,Shifa")
    expect fate(revise("10 17:45"), "216").contains("already left")
    expect contents("sent/hosts/shifa.txt").contains("Take back the letter for Villa 215: 佐藤")

    // This differs from the letter in two ways, but from the last revision in one.
    change("in/parties.csv", "佐藤,9", "佐藤,2")
    slip_villa_215_past_midnight()
    expect line_for(revise("10 17:50"), "216")
      == "216 2 SQ 437 S3 Sun 2027-01-10 17:30 island time new"
  })
}

// Villas 118 and 203 have five of S2's eight seats. Their rows are deleted, and a party of six
// could reach S2 by a later boat.
fn delete_parties_on_d1() {
  for villa in ["118", "203"] { remove_row("in/parties.csv", villa) }
  change("in/runs.csv", "10:55,airport", "11:55,airport")
  add_row("in/runs.csv", "D2,boat,resort,Lagoon Platform,2027-01-10,12:15,island,20,12")
  add_row("in/parties.csv", "230,The Lindqvist family,6,Shifa,en,SU 321,2027-01-10")
}

test "nobody is given the seats of a deleted party that has left" with scenarios {
  with_sent(() => {
    delete_parties_on_d1()
    outcome = revise("10 11:20")
    expect outcome.exit_code == 1 and fate(outcome, "230").contains("no room")
    expect outcome.stdout.lines()[8..] == [
      "Take back the letter for Villa 118: Анна и Павел Орловы",
      "Take back the letter for Villa 203: Familie Brandt",
    ]

    // They keep their seats on S2 in later revisions, even without their boat, and no more.
    remove_row("in/runs.csv", "D1")
    change("in/parties.csv", "family,6", "family,4")
    expect fate(revise("10 11:21"), "230").contains("no room")
    change("in/parties.csv", "family,4", "family,3")
    expect fate(revise("10 11:22"), "230") == "D2+S2"
  })
}

test "a deleted party's seats come before a listed one's, but only once it has left"
    with scenarios {
  with_sent(() => {
    remove_row("in/parties.csv", "118")
    change("in/runs.csv", "10:55,airport,35,8", "10:55,airport,35,4")
    expect fate(revise("10 11:15", to: "out"), "203") == "D1+S2"
    expect fate(revise("10 11:16", to: "out"), "203").contains("already left")
  })
}

test "papers from before seats were recorded can be revised, and then record them" with scenarios {
  with_sent(() => {
    for guests in 2..=5 {
      change("sent/.departure-record.json", "\"guests\":{guests},", "")
    }

    expect not contents("sent/.departure-record.json").contains("guests")
    expect revise("10 11:20", to: "out").stdout.count("  same\n") == 9

    delete_parties_on_d1()
    expect fate(revise("10 11:20"), "230") == "D2+S2"
    expect fate(revise("10 11:20", from: "out", to: "out"), "230").contains("no room")
  })
}
