// Knowing a sent party again when its row has changed.
import server/scenarios
import ../main { add_row, change, contents, fate, line_for, remove_row, revise, run_b3, with_sent }

test "parties and runs are the same whatever their case and spacing" with scenarios {
  with_sent(() => {
    change("in/parties.csv", "101,عائلة ", "1 01,عائلة")
    change("in/runs.csv", "B1,", "b 1,")
    add_row("in/runs.csv", run_b3)
    expect revise("09 20:00").stdout.contains("1 01        5  EK 653  b 1 ")
  })
}

test "a party that changes villa keeps its seats, and its letter is replaced" with scenarios {
  with_sent(() => {
    change("in/parties.csv", "104,", "105,")
    outcome = revise("10 09:35")
    expect outcome.exit_code == 0 and not outcome.stdout.contains("Take back")
    expect line_for(outcome, "105") == "105 2 BA 060 S1 Sun 2027-01-10 10:15 island time replace"
    expect outcome.stderr.starts_with("WARNING for Villa 105 ")
    expect contents("sent/hosts/ibrahim.txt")
      .contains("Letters\n  Replace the letter for Villa 105: Mr and Mrs Okafor\n\n")
  })
}

fn slip_villa_215_past_midnight() {
  change("in/flights.csv", "2027-01-10,23:25", "2027-01-11,00:30")
  change("in/parties.csv", "SQ 437,2027-01-10", "SQ 437,2027-01-11")
}

test "a party that has left isn't booked again when its flight slips past midnight" with scenarios {
  with_sent(() => {
    slip_villa_215_past_midnight()
    for (now, letter) in [("10 17:45", "replace"), ("10 17:50", "same")] {
      outcome = revise(now)
      expect outcome.exit_code == 0 and not outcome.stdout.contains("Take back")
      expect line_for(outcome, "215") == "215 2 SQ 437 S3 Sun 2027-01-10 17:30 island time {letter}"
      expect outcome.stderr.contains("already past") == (letter == "replace")
    }
  })
}

test "a paired party with no transfer has its letter taken back, and is still known to have left"
    with scenarios {
  with_sent(() => {
    change("in/parties.csv", "215,佐藤,2,Ibrahim", "216,佐藤,9,Shifa")
    expect fate(revise("10 17:45"), "216").contains("already left")
    expect contents("sent/hosts/shifa.txt").contains("Take back the letter for Villa 215: 佐藤")

    // This differs from the letter in two ways, but from the last revision in one.
    change("in/parties.csv", "佐藤,9", "佐藤,2")
    slip_villa_215_past_midnight()
    expect line_for(revise("10 17:50"), "216")
      == "216 2 SQ 437 S3 Sun 2027-01-10 17:30 island time new"
  })
}

test "a party that's split between two other villas is paired with neither" with scenarios {
  with_sent(() => {
    half = "Mr and Mrs Okafor,1,Ibrahim,en,BA 060,2027-01-10"
    change("in/parties.csv", contents("in/parties.csv").lines()[2], "105,{half}\n106,{half}")
    outcome = revise("10 08:00", to: "out")
    expect outcome.exit_code == 0
    expect outcome.stdout == """
      Villa  Guests  Flight  Runs   Leaves                            Letter
      101         5  EK 653  B1     Sun 2027-01-10 06:15 island time  same
      105         1  BA 060  S1     Sun 2027-01-10 10:15 island time  new
      106         1  BA 060  S1     Sun 2027-01-10 10:15 island time  new
      112         4  AZ 799  S1     Sun 2027-01-10 10:15 island time  same
      118         2  SU 321  D1+S2  Sun 2027-01-10 11:15 island time  same
      203         3  SU 321  D1+S2  Sun 2027-01-10 11:15 island time  same
      207         2  QR 677  S3     Sun 2027-01-10 17:30 island time  same
      210         4  QR 677  S3     Sun 2027-01-10 17:30 island time  same
      215         2  SQ 437  S3     Sun 2027-01-10 17:30 island time  same
      221         4  MU 236  B2     Sun 2027-01-10 21:00 island time  same
      Take back the letter for Villa 104: Mr and Mrs Okafor

      """
  })
}

// README.md gives this as a limit.
test "a deleted party's namesake that had no transfer is taken for it" with scenarios {
  with_sent(() => {
    add_row("in/parties.csv", "105,Mr and Mrs Okafor,2,Ibrahim,en,BA 060,2027-01-10")
    expect fate(revise("10 08:00"), "105").contains("no room")

    remove_row("in/parties.csv", "104")
    outcome = revise("10 11:00")
    expect line_for(outcome, "105") == "105 2 BA 060 S1 Sun 2027-01-10 10:15 island time replace"
    expect outcome.stderr.contains("already past")
  })
}
