// Parties that have left the island by the time of a revision.
import server/scenarios { run_command, write_file }
import ../main {
  add_row, change, contents, fate, keep, remove_row, revise, run_b1, run_s2, run_s5, tasks_for,
  with_example, with_sent, write_day,
}

test "a party has left from the minute after its first run leaves, as now listed" with scenarios {
  with_sent(() => {
    change("in/runs.csv", run_s2, run_s5)
    change("in/runs.csv", "11:15,island", "11:30,island")
    expect fate(revise("10 11:30", to: "out"), "203") == "S5"
    expect fate(revise("10 11:31", to: "out"), "203").contains("already left")
  })
}

test "parties that have left for a canceled connection aren't given another run" with scenarios {
  with_sent(() => {
    remove_row("in/runs.csv", "S2")
    add_row("in/runs.csv", run_s5)
    add_row("in/parties.csv", "230,Dr and Mr Lindqvist,2,Ibrahim,en,SU 321,2027-01-10")
    outcome = revise("10 11:20", to: "out")
    expect outcome.exit_code == 1
    expect outcome.stdout == """
      Villa  Guests  Flight  Runs  Leaves                            Letter
      101         5  EK 653  B1    Sun 2027-01-10 06:15 island time  same
      104         2  BA 060  S1    Sun 2027-01-10 10:15 island time  same
      112         4  AZ 799  S1    Sun 2027-01-10 10:15 island time  same
      230         2  SU 321  S5    Sun 2027-01-10 12:45 island time  new
      207         2  QR 677  S3    Sun 2027-01-10 17:30 island time  same
      210         4  QR 677  S3    Sun 2027-01-10 17:30 island time  same
      215         2  SQ 437  S3    Sun 2027-01-10 17:30 island time  same
      221         4  MU 236  B2    Sun 2027-01-10 21:00 island time  same
      Take back the letter for Villa 118: Анна и Павел Орловы
      Take back the letter for Villa 203: Familie Brandt

      """
    for villa in ["118", "203"] { expect fate(outcome, villa).contains("already left") }
    expect tasks_for("out/hosts/ibrahim.txt", "230")
      == "11:45 bill, 12:00 luggage, 12:20 leave, 12:30 jetty, 12:30 packed meal"

    // Their letters are only taken back once.
    expect not revise("10 11:25", from: "out", to: "out").stdout.contains("Take back")
  })
}

test "a party that has left gets no other runs in later revisions" with scenarios {
  with_sent(() => {
    (runs, parties) = (contents("in/runs.csv"), contents("in/parties.csv"))
    remove_row("in/parties.csv", "118")
    expect fate(revise("10 11:20"), "203") == "D1+S2"

    write_file("in/parties.csv", parties)
    remove_row("in/runs.csv", "D1")
    add_row("in/runs.csv", run_s5)
    for now in ["10 11:25", "10 11:30"] {
      outcome = revise(now)
      for villa in ["118", "203"] { expect fate(outcome, villa).contains("already left") }
    }

    write_file("in/runs.csv", "{runs}{run_s5}\n")
    expect fate(revise("10 11:35"), "203") == "D1+S2"
  })
}

test "only keep_runs that names other runs moves a party that has left" with scenarios {
  with_sent(() => {
    change("in/runs.csv", run_s2, run_s5)
    keep("203", "d1 + s2")
    expect fate(revise("10 11:20"), "203").contains("already left")
    change("in/parties.csv", "d1 + s2", "S1")
    expect fate(revise("10 11:21"), "203").contains("too late")
    change("in/parties.csv", "S1", "S5")
    expect fate(revise("10 11:22"), "203") == "S5"

    // It's back at the resort, like any other.
    change("in/parties.csv", "S5,2027-01-10", ",")
    change("in/runs.csv", "S5", "S6")
    expect fate(revise("10 11:23"), "203") == "S6"
  })
}

test "keep_date can move a party that has left to the next day's run of the same name"
    with scenarios {
  with_example(() => {
    write_day(
      flights: ["EK 653,2027-01-10,09:55,airport,120"],
      runs: ["B1,boat,resort,airport,2027-01-09,22:30,airport,110,10", run_b1],
      parties: ["101,Ann,2,Ali,en,EK 653,2027-01-10,B1,2027-01-09"],
      more_columns: ",keep_runs,keep_date",
    )
    _ = run_command("in sent")
    change("in/parties.csv", "B1,2027-01-09", "B1,2027-01-10")
    expect revise("10 01:00", to: "out").stdout.contains("06:15 island time  replace")

    // If its own boat was retimed past the island's midnight, that date names its own.
    change("in/runs.csv", "22:30,airport,110,10", "23:30,airport,110,1")
    expect fate(revise("10 01:00", to: "out"), "101").contains("already left")
  })
}

// Villas 118 and 203 have five of S2's eight seats. Their rows are deleted, and a party of six
// could reach S2 by a later boat.
fn delete_parties_on_d1() {
  for villa in ["118", "203"] { remove_row("in/parties.csv", villa) }
  change("in/runs.csv", "10:55,airport", "11:55,airport")
  add_row("in/runs.csv", "D2,boat,resort,Lagoon Platform,2027-01-10,12:15,island,20,12")
  add_row("in/parties.csv", "230,The Lindqvist family,6,Shifa,en,SU 321,2027-01-10")
}

test "nobody is given the seats of a deleted party that has left" with scenarios {
  with_sent(() => {
    delete_parties_on_d1()
    outcome = revise("10 11:20")
    expect outcome.exit_code == 1 and fate(outcome, "230").contains("no room")
    expect outcome.stdout.lines()[8..] == [
      "Take back the letter for Villa 118: Анна и Павел Орловы",
      "Take back the letter for Villa 203: Familie Brandt",
    ]

    // They keep their seats on S2 in later revisions, even without their boat, and no more.
    remove_row("in/runs.csv", "D1")
    change("in/parties.csv", "family,6", "family,4")
    expect fate(revise("10 11:21"), "230").contains("no room")
    change("in/parties.csv", "family,4", "family,3")
    expect fate(revise("10 11:22"), "230") == "D2+S2"
  })
}

test "a deleted party's seats come before a listed one's, but only once it has left"
    with scenarios {
  with_sent(() => {
    remove_row("in/parties.csv", "118")
    change("in/runs.csv", "10:55,airport,35,8", "10:55,airport,35,4")
    expect fate(revise("10 11:15", to: "out"), "203") == "D1+S2"
    expect fate(revise("10 11:16", to: "out"), "203").contains("already left")
  })
}

test "papers from before seats were recorded can be revised, and then record them" with scenarios {
  with_sent(() => {
    for guests in 2..=5 {
      change("sent/.departure-record.json", "\"guests\":{guests},", "")
    }

    expect not contents("sent/.departure-record.json").contains("guests")
    expect revise("10 11:20", to: "out").stdout.count("  same\n") == 9

    delete_parties_on_d1()
    expect fate(revise("10 11:20"), "230") == "D2+S2"
    expect fate(revise("10 11:20", from: "out", to: "out"), "230").contains("no room")
  })
}

test "a party that's moved by keep_runs frees its seats, and a deleted one doesn't" with scenarios {
  with_sent(() => {
    add_row("in/runs.csv", run_s5)
    remove_row("in/parties.csv", "118")
    keep("203", "S5")
    second = revise("10 11:20", to: "second")
    expect second.exit_code == 0
    expect second.stdout == """
      Villa  Guests  Flight  Runs  Leaves                            Letter
      101         5  EK 653  B1    Sun 2027-01-10 06:15 island time  same
      104         2  BA 060  S1    Sun 2027-01-10 10:15 island time  same
      112         4  AZ 799  S1    Sun 2027-01-10 10:15 island time  same
      203         3  SU 321  S5    Sun 2027-01-10 12:45 island time  replace
      207         2  QR 677  S3    Sun 2027-01-10 17:30 island time  same
      210         4  QR 677  S3    Sun 2027-01-10 17:30 island time  same
      215         2  SQ 437  S3    Sun 2027-01-10 17:30 island time  same
      221         4  MU 236  B2    Sun 2027-01-10 21:00 island time  same
      Take back the letter for Villa 118: Анна и Павел Орловы

      """

    change("in/runs.csv", "10:55,airport", "11:55,airport")
    add_row("in/runs.csv", "D2,boat,resort,Lagoon Platform,2027-01-10,12:15,island,20,12")
    add_row("in/parties.csv", "230,The Lindqvist family,7,Shifa,en,SU 321,2027-01-10,,")
    add_row("in/parties.csv", "231,Familie Huber,6,Shifa,de,SU 321,2027-01-10,,")
    third = revise("10 11:25", from: "second", to: "third")
    expect third.exit_code == 1 and fate(third, "230").contains("no room")
    expect third.stdout == """
      Villa  Guests  Flight  Runs   Leaves                            Letter
      101         5  EK 653  B1     Sun 2027-01-10 06:15 island time  same
      104         2  BA 060  S1     Sun 2027-01-10 10:15 island time  same
      112         4  AZ 799  S1     Sun 2027-01-10 10:15 island time  same
      231         6  SU 321  D2+S2  Sun 2027-01-10 12:15 island time  new
      203         3  SU 321  S5     Sun 2027-01-10 12:45 island time  same
      207         2  QR 677  S3     Sun 2027-01-10 17:30 island time  same
      210         4  QR 677  S3     Sun 2027-01-10 17:30 island time  same
      215         2  SQ 437  S3     Sun 2027-01-10 17:30 island time  same
      221         4  MU 236  B2     Sun 2027-01-10 21:00 island time  same

      """
  })
}
