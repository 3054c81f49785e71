// Which runs and times a revision gives the parties that haven't left.
import server/scenarios
import ../main {
  add_row, change, fate, keep, letter_in, remove_row, revise, run_b3, tasks_for, with_sent,
}

test "more parties and a better boat move nobody who has a letter" with scenarios {
  with_sent(() => {
    change("in/parties.csv", "Okafor", "OKAFOR")
    add_row("in/parties.csv", "230,Dr and Mr Lindqvist,2,Ibrahim,en,QR 677,2027-01-10")
    add_row("in/parties.csv", "231,Familie Huber,2,Shifa,de,EK 653,2027-01-10")
    add_row("in/runs.csv", run_b3)
    outcome = revise("09 20:00", to: "out")
    expect outcome.exit_code == 0
    expect outcome.stdout == """
      Villa  Guests  Flight  Runs   Leaves                            Letter
      101         5  EK 653  B1     Sun 2027-01-10 06:15 island time  same
      231         2  EK 653  B3     Sun 2027-01-10 06:45 island time  new
      104         2  BA 060  S1     Sun 2027-01-10 10:15 island time  replace
      112         4  AZ 799  S1     Sun 2027-01-10 10:15 island time  same
      118         2  SU 321  D1+S2  Sun 2027-01-10 11:15 island time  same
      203         3  SU 321  D1+S2  Sun 2027-01-10 11:15 island time  same
      230         2  QR 677  D1+S2  Sun 2027-01-10 11:15 island time  new
      207         2  QR 677  S3     Sun 2027-01-10 17:30 island time  same
      210         4  QR 677  S3     Sun 2027-01-10 17:30 island time  same
      215         2  SQ 437  S3     Sun 2027-01-10 17:30 island time  same
      221         4  MU 236  B2     Sun 2027-01-10 21:00 island time  same

      """
    expect letter_in("out", "104").contains("This letter replaces the earlier letter.")
    expect not letter_in("out", "230").contains("replaces")
    expect letter_in("out", "112") == letter_in("sent", "112")
  })
}

test "a run of the same name on another date isn't the one that's held" with scenarios {
  with_sent(() => {
    change("in/runs.csv", "2027-01-10,06:15,island", "2027-01-09,23:30,airport")
    add_row("in/runs.csv", run_b3)
    expect fate(revise("09 20:00"), "101") == "B3"
  })
}

test "a kept party takes a holder's seats, and a newcomer is a minute too late" with scenarios {
  with_sent(() => {
    change("in/runs.csv", "35,6", "35,8")
    add_row("in/parties.csv", "230,Dr and Mr Lindqvist,2,Ibrahim,en,BA 060,2027-01-10")
    add_row("in/parties.csv", "231,Familie Huber,2,Shifa,de,SQ 437,2027-01-10")
    keep("231", "S3")
    outcome = revise("10 09:31", to: "out")
    expect outcome.exit_code == 1
    expect outcome.stdout == """
      Villa  Guests  Flight  Runs   Leaves                            Letter
      101         5  EK 653  B1     Sun 2027-01-10 06:15 island time  same
      104         2  BA 060  S1     Sun 2027-01-10 10:15 island time  same
      112         4  AZ 799  S1     Sun 2027-01-10 10:15 island time  same
      118         2  SU 321  D1+S2  Sun 2027-01-10 11:15 island time  same
      203         3  SU 321  D1+S2  Sun 2027-01-10 11:15 island time  same
      215         2  SQ 437  D1+S2  Sun 2027-01-10 11:15 island time  replace
      207         2  QR 677  S3     Sun 2027-01-10 17:30 island time  same
      210         4  QR 677  S3     Sun 2027-01-10 17:30 island time  same
      231         2  SQ 437  S3     Sun 2027-01-10 17:30 island time  new
      221         4  MU 236  B2     Sun 2027-01-10 21:00 island time  same

      """
    expect fate(outcome, "230").contains("too late")
    expect tasks_for("out/hosts/ibrahim.txt", "215")
      == "10:15 bill, 10:30 luggage, 10:50 leave, 11:00 jetty, 11:00 packed meal"
  })
}

test "a party that's given runs late settles at the villa, in later revisions too" with scenarios {
  with_sent(() => {
    remove_row("in/runs.csv", "B1")
    add_row("in/runs.csv", run_b3)
    at_night = revise("09 23:00", to: "late")
    expect at_night.exit_code == 0
    expect at_night.stdout == """
      Villa  Guests  Flight  Runs   Leaves                            Letter
      101         5  EK 653  B3     Sun 2027-01-10 06:45 island time  replace
      104         2  BA 060  S1     Sun 2027-01-10 10:15 island time  same
      112         4  AZ 799  S1     Sun 2027-01-10 10:15 island time  same
      118         2  SU 321  D1+S2  Sun 2027-01-10 11:15 island time  same
      203         3  SU 321  D1+S2  Sun 2027-01-10 11:15 island time  same
      207         2  QR 677  S3     Sun 2027-01-10 17:30 island time  same
      210         4  QR 677  S3     Sun 2027-01-10 17:30 island time  same
      215         2  SQ 437  S3     Sun 2027-01-10 17:30 island time  same
      221         4  MU 236  B2     Sun 2027-01-10 21:00 island time  same

      """
    replacement = letter_in("late", "101")
    expect replacement.contains("تحل هذه الرسالة محل رسالتنا السابقة.")
    expect replacement.contains("06:00 بتوقيت الجزيرة</th><td>يُرجى تسديد الفاتورة في الفيلا")
    expect tasks_for("late/hosts/aminath.txt", "101")
      == "06:00 bill at the villa, 06:00 luggage, 06:20 leave, 06:30 jetty, 06:30 packed meal"

    change("in/runs.csv", "35,6", "35,8")
    add_row("in/parties.csv", "230,Dr and Mr Lindqvist,2,Ibrahim,en,BA 060,2027-01-10")
    next_day = revise("10 09:30", from: "late", to: "late")
    expect next_day.exit_code == 0
    expect next_day.stdout == """
      Villa  Guests  Flight  Runs   Leaves                            Letter
      101         5  EK 653  B3     Sun 2027-01-10 06:45 island time  same
      104         2  BA 060  S1     Sun 2027-01-10 10:15 island time  same
      112         4  AZ 799  S1     Sun 2027-01-10 10:15 island time  same
      230         2  BA 060  S1     Sun 2027-01-10 10:15 island time  new
      118         2  SU 321  D1+S2  Sun 2027-01-10 11:15 island time  same
      203         3  SU 321  D1+S2  Sun 2027-01-10 11:15 island time  same
      207         2  QR 677  S3     Sun 2027-01-10 17:30 island time  same
      210         4  QR 677  S3     Sun 2027-01-10 17:30 island time  same
      215         2  SQ 437  S3     Sun 2027-01-10 17:30 island time  same
      221         4  MU 236  B2     Sun 2027-01-10 21:00 island time  same

      """
    expect letter_in("late", "101") == replacement
    expect letter_in("late", "230")
      .contains("09:30 island time</th><td>Please settle your bill at your villa")
    expect tasks_for("late/hosts/aminath.txt", "101")
      == "06:00 bill at the villa, 06:00 luggage, 06:20 leave, 06:30 jetty, 06:30 packed meal"
    expect tasks_for("late/hosts/ibrahim.txt", "230")
      == "09:30 bill at the villa, 09:30 luggage, 09:50 leave, 10:00 jetty, 10:00 packed meal"
  })
}

test "a party gets a new connection from its own boat, and keeps its times" with scenarios {
  with_sent(() => {
    change("in/runs.csv", "S2,", "S5,")
    for (now, letter) in [("10 11:00", "replace"), ("10 11:05", "same")] {
      outcome = revise(now)
      expect outcome.exit_code == 0
      expect outcome.stdout.count("D1+S5  Sun 2027-01-10 11:15 island time  {letter}\n") == 2
      expect outcome.stderr.count("already past") == if letter == "replace" { 2 } else { 0 }
      for (host, villa) in [("shifa", "118"), ("ibrahim", "203")] {
        expect tasks_for("sent/hosts/{host}.txt", villa)
          == "09:30 breakfast, 10:15 bill, 10:30 luggage, 10:50 leave, 11:00 jetty"
      }
    }
  })
}

test "a new connection is open until the boat leaves, and then not even by keep_runs"
    with scenarios {
  with_sent(() => {
    change("in/runs.csv", "S2,", "S5,")
    keep("203", "D1+S5")
    for villa in ["118", "203"] { expect fate(revise("10 11:15", to: "out"), villa) == "D1+S5" }
    outcome = revise("10 11:16", to: "out")
    expect fate(outcome, "118").contains("already left")
      and fate(outcome, "203").contains("too late")
  })
}

test "a party that was given its boat late keeps those times with a new connection" with scenarios {
  with_sent(() => {
    add_row("in/parties.csv", "230,Dr and Mr Lindqvist,2,Ibrahim,en,SU 321,2027-01-10")
    _ = revise("10 10:00")
    change("in/runs.csv", "S2,", "S5,")
    expect fate(revise("10 11:00"), "230") == "D1+S5"
    expect tasks_for("sent/hosts/ibrahim.txt", "230")
      == "10:15 bill, 10:30 luggage, 10:50 leave, 11:00 jetty, 11:00 packed meal"
  })
}
