// What a revision tells the staff to deliver, replace and take back.
import server/scenarios { read_file }
import ../main {
  add_row, change, contents, letter_in, line_for, remove_row, revise, set_cell, with_sent,
}

test "a letter is replaced if any word of it changes, and taken back if its party has gone"
    with scenarios {
  with_sent(() => {
    change("in/flights.csv", "23:25", "23:40")
    change("in/runs.csv", "09:15", "09:25")
    change("in/parties.csv", "Shifa,ru", "Ibrahim,ru")
    change("in/parties.csv", "Moreau,2", "Moreau,1")
    remove_row("in/parties.csv", "221")
    outcome = revise("09 20:00", to: "out")
    expect outcome.exit_code == 0
    expect outcome.stdout == """
      Villa  Guests  Flight  Runs   Leaves                            Letter
      101         5  EK 653  B1     Sun 2027-01-10 06:15 island time  same
      104         2  BA 060  S1     Sun 2027-01-10 10:25 island time  replace
      112         4  AZ 799  S1     Sun 2027-01-10 10:25 island time  replace
      118         2  SU 321  D1+S2  Sun 2027-01-10 11:15 island time  replace
      203         3  SU 321  D1+S2  Sun 2027-01-10 11:15 island time  same
      207         1  QR 677  S3     Sun 2027-01-10 17:30 island time  same
      210         4  QR 677  S3     Sun 2027-01-10 17:30 island time  same
      215         2  SQ 437  S3     Sun 2027-01-10 17:30 island time  replace
      Take back the letter for Villa 221: 王先生一家

      """
  })
}

test "a sent letter that was edited by hand is replaced" with scenarios {
  with_sent(() => {
    change("sent/letters/2027-01-10-villa-104.html", "10:15", "10:45")
    replaced = revise("09 20:00").stdout
      .lines()
      .filter(line => line.ends_with("replace"))
      .map(line => Text(line[..3]))
    expect replaced == ["104"]
  })
}

test "a host's sheet lists their letters to deliver, replace and take back, above the tasks"
    with scenarios {
  with_sent(() => {
    change("in/parties.csv", "Okafor", "OKAFOR")
    remove_row("in/parties.csv", "203")
    add_row("in/parties.csv", "230,Dr and Mr Lindqvist,2,Ibrahim,en,QR 677,2027-01-10")
    change("in/parties.csv", "Ibrahim", "IBRA HIM")
    _ = revise("09 20:00")
    expect contents("sent/hosts/ibra-him.txt").starts_with("""
      Coral Crescent Resort: run sheet for IBRA HIM

      Letters
        Replace the letter for Villa 104: Mr and Mrs OKAFOR
        Deliver the letter for Villa 230: Dr and Mr Lindqvist
        Replace the letter for Villa 215: 佐藤
        Take back the letter for Villa 203: Familie Brandt

      Sun 2027-01-10
      """)
    expect read_file("sent/hosts/ibrahim.txt") is none
    expect not contents("sent/hosts/shifa.txt").contains("Letters")
  })
}

test "a letter is taken back by its party's host, or by the former one if the party is gone"
    with scenarios {
  with_sent(() => {
    for villa in ["118", "221"] { remove_row("in/parties.csv", villa) }
    change("in/parties.csv", "Moreau,2,Shifa", "MOREAU,20,Hassan")
    _ = revise("09 20:00")
    expect contents("sent/hosts/shifa.txt") == """
      Coral Crescent Resort: run sheet for Shifa

      Letters
        Take back the letter for Villa 118: Анна и Павел Орловы
        Take back the letter for Villa 221: 王先生一家

      """
    expect contents("sent/hosts/hassan.txt")
      .ends_with("Letters\n  Take back the letter for Villa 207: Claire et Luc Moreau\n")
  })
}

test "staff are warned of a letter whose luggage pickup is already past" with scenarios {
  with_sent(() => {
    set_cell("104", "villa_to_jetty_minutes", "40")
    expect revise("10 09:00", to: "in_time").stderr == ""

    warning = """
      WARNING for Villa 104 (2 guests): Mr and Mrs Okafor: its letter's luggage pickup, Sun 2027-01-10 09:00 island time, is already past

      """
    outcome = revise(each("10 09:01", "10 09:40"))
    expect (outcome.exit_code, outcome.stderr) == (0, warning)
    expect line_for(outcome, "104") == "104 2 BA 060 S1 Sun 2027-01-10 10:15 island time replace"
    expect contents("sent/hosts/ibrahim.txt").contains(warning)
    expect letter_in("sent", "104") == letter_in("in_time", "104")

    // Once it has been handed over, there's nothing to warn of.
    expect revise("10 09:45").stderr == ""
  })
}
