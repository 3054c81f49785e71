// Parties with their own villa_to_jetty_minutes.
import server/scenarios { CommandResult, run_command, write_file }
import ../main {
  add_row, change, contents, fate, letter_in, remove_row, revise, set_cell, tasks_for, with_example,
  with_sent,
}

fn set_minutes(villa: Str, minutes: Str) { set_cell(villa, "villa_to_jetty_minutes", minutes) }

// Leaves five of the example's parties, of which three have their own minutes to the jetty.
fn list_far_and_near() {
  for villa in ["112", "210", "215", "221"] { remove_row("in/parties.csv", villa) }
  for (villa, minutes) in [("101", "30"), ("104", "25"), ("207", "0")] {
    set_minutes(villa, minutes)
  }
}

test "parties have their own minutes to the jetty, and stay the same parties as those change"
    with scenarios {
  with_example(() => {
    remove_row("in/runs.csv", "S4")
    list_far_and_near()
    expect run_command("in sent") == CommandResult {
      stdout: """
        Villa  Guests  Flight  Runs   Leaves
        101         5  EK 653  B1     Sun 2027-01-10 06:15 island time
        104         2  BA 060  S1     Sun 2027-01-10 10:15 island time
        118         2  SU 321  D1+S2  Sun 2027-01-10 11:15 island time
        203         3  SU 321  D1+S2  Sun 2027-01-10 11:15 island time
        207         2  QR 677  S3     Sun 2027-01-10 17:30 island time

        """,
    }

    expect tasks_for("sent/hosts/aminath.txt", "101")
      == "21:45 bill, 05:10 luggage, 05:30 leave, 06:00 jetty, 06:00 packed meal"
    expect contents("sent/hosts/aminath.txt").contains("Sat 2027-01-09\n  21:45")
    expect tasks_for("sent/hosts/ibrahim.txt", "104")
      == "08:15 breakfast, 09:00 bill, 09:15 luggage, 09:35 leave, 10:00 jetty"
    expect tasks_for("sent/hosts/shifa.txt", "207")
      == "14:00 lunch, 16:40 bill, 16:55 luggage, 17:15 leave, 17:15 jetty"

    set_minutes("104", "40")
    set_minutes("118", "10")
    expect revise("09 17:00", to: "second") == CommandResult {
      stdout: """
        Villa  Guests  Flight  Runs   Leaves                            Letter
        101         5  EK 653  B1     Sun 2027-01-10 06:15 island time  same
        104         2  BA 060  S1     Sun 2027-01-10 10:15 island time  replace
        118         2  SU 321  D1+S2  Sun 2027-01-10 11:15 island time  same
        203         3  SU 321  D1+S2  Sun 2027-01-10 11:15 island time  same
        207         2  QR 677  S3     Sun 2027-01-10 17:30 island time  same

        """,
    }

    expect tasks_for("second/hosts/ibrahim.txt", "104")
      == "08:00 breakfast, 08:45 bill, 09:00 luggage, 09:20 leave, 10:00 jetty"
    expect letter_in("second", "104").contains("· 09:20 island time</strong>")

    add_row("in/parties.csv", "221,王先生一家,4,Shifa,zh,MU 236,2027-01-11,35")
    expect revise("09 18:00", from: "second", to: "third") == CommandResult {
      stdout: """
        Villa  Guests  Flight  Runs   Leaves                            Letter
        101         5  EK 653  B1     Sun 2027-01-10 06:15 island time  same
        104         2  BA 060  S1     Sun 2027-01-10 10:15 island time  same
        118         2  SU 321  D1+S2  Sun 2027-01-10 11:15 island time  same
        203         3  SU 321  D1+S2  Sun 2027-01-10 11:15 island time  same
        207         2  QR 677  S3     Sun 2027-01-10 17:30 island time  same
        221         4  MU 236  B2     Sun 2027-01-10 21:00 island time  new

        """,
    }

    expect tasks_for("third/hosts/shifa.txt", "221")
      == "18:20 bill, 18:35 dinner, 19:50 luggage, 20:10 leave, 20:45 jetty"

    without_column = contents("in/parties.csv").lines().map(row => Text(row.cut_last(',').0))
    write_file("in/parties.csv", without_column.join("\n"))
    expect revise("09 19:00", from: "third", to: "fourth") == CommandResult {
      stdout: """
        Villa  Guests  Flight  Runs   Leaves                            Letter
        101         5  EK 653  B1     Sun 2027-01-10 06:15 island time  replace
        104         2  BA 060  S1     Sun 2027-01-10 10:15 island time  replace
        118         2  SU 321  D1+S2  Sun 2027-01-10 11:15 island time  same
        203         3  SU 321  D1+S2  Sun 2027-01-10 11:15 island time  same
        207         2  QR 677  S3     Sun 2027-01-10 17:30 island time  replace
        221         4  MU 236  B2     Sun 2027-01-10 21:00 island time  replace

        """,
    }
  })
}

test "a party keeps its runs even if more minutes to the jetty put its pickup in the past"
    with scenarios {
  with_sent(() => {
    list_far_and_near()
    set_minutes("104", "60")
    expect fate(revise("10 09:00"), "104") == "S1"
    expect tasks_for("sent/hosts/ibrahim.txt", "104")
      == "07:40 breakfast, 08:25 bill, 08:40 luggage, 09:00 leave, 10:00 jetty"
    expect contents("sent/hosts/ibrahim.txt").contains("Replace the letter for Villa 104")
  })
}

test "the jetty list has each party's luggage pickup, where a run's differ" with scenarios {
  with_example(() => {
    list_far_and_near()
    set_minutes("118", "720")
    _ = run_command("in out")
    expect contents("out/jetty.txt").contains("""
      D1 (boat) to Lagoon Platform
        Leaves Sun 2027-01-10 11:15 island time, which is Sun 2027-01-10 10:15 airport time
        Guests are at the jetty Sun 2027-01-10 11:00 island time
        5 of 12 seats are taken
        Villa  Guests  Host     Then  Flight  Packed meal  Luggage is collected              Name
        118    2       Shifa    S2    SU 321  yes          Sat 2027-01-09 22:40 island time  Анна и Павел Орловы
        203    3       Ibrahim  S2    SU 321  no           Sun 2027-01-10 10:30 island time  Familie Brandt
      """)
  })
}

test "wrong minutes to the jetty, or a misspelled heading for them, are a mistake" with scenarios {
  (cell, heading, words) = each(
    ("-5", "villa_to_jetty_minutes", "line 3: villa_to_jetty_minutes"),
    ("25 min", "villa_to_jetty_minutes", "line 3: villa_to_jetty_minutes"),
    ("10081", "villa_to_jetty_minutes", "line 3: villa_to_jetty_minutes"),
    ("25", "villa_to_jety_minute", `misspelling of "villa_to_jetty_minutes"`),
  )
  with_example(() => {
    list_far_and_near()
    set_minutes("104", cell)
    change("in/parties.csv", "villa_to_jetty_minutes", heading)
    outcome = run_command("in out")
    expect (outcome.exit_code, outcome.stdout) == (2, "")
    expect outcome.stderr.contains(words)
  })
}
