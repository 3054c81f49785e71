// First papers: each party's transfer and times, and what's said of one that has none.
import server/scenarios { CommandResult, run_command, write_file }
import ../main { change, contents, fate, remove_row, set_cell, with_example, write_day, write_rows }

test "the example's plan" with scenarios {
  with_example(() => {
    expect run_command("in out") == CommandResult {
      stdout: """
        Villa  Guests  Flight  Runs   Leaves
        101         5  EK 653  B1     Sun 2027-01-10 06:15 island time
        104         2  BA 060  S1     Sun 2027-01-10 10:15 island time
        112         4  AZ 799  S1     Sun 2027-01-10 10:15 island time
        118         2  SU 321  D1+S2  Sun 2027-01-10 11:15 island time
        203         3  SU 321  D1+S2  Sun 2027-01-10 11:15 island time
        207         2  QR 677  S3     Sun 2027-01-10 17:30 island time
        210         4  QR 677  S3     Sun 2027-01-10 17:30 island time
        215         2  SQ 437  S3     Sun 2027-01-10 17:30 island time
        221         4  MU 236  B2     Sun 2027-01-10 21:00 island time

        """,
      stderr: "Not using S4 of Sun 2027-01-10 18:45 island time: it would fly outside daylight\n",
    }
  })
}

test "a party with no transfer is named, and the exit code is 1" with scenarios {
  with_example(() => {
    change("in/runs.csv", "06:15,island", "07:15,island")
    outcome = run_command("in out")
    expect outcome.exit_code == 1
    expect outcome.stderr.lines()[1..] == [
      "NO TRANSFER for Villa 101 (5 guests): عائلة المنصوري",
      "  Flight EK 653, check in by Sun 2027-01-10 07:55 airport time",
      "  Reason: no confirmed runs reach check-in in time, within daylight and the longest journey",
    ]
  })
}

test "every party with no transfer is reported everywhere, each with its own reason"
    with scenarios {
  with_example(() => {
    write_file("in/flights.csv", "{contents("in/flights.csv")}TK 1,2027-01-10,02:30,island,120\n")
    write_file(
      "in/parties.csv",
      """
        villa,name,guests,host,language,flight,flight_date,keep_runs,keep_date
        1,Ann,10,Ali,en,EK 653,2027-01-10,,
        2,Bo,2,Ali,en,EK 653,2027-01-10,,
        3,Cy,11,Ali,en,EK 653,2027-01-10,,
        4,Di,2,Ali,en,EK 653,2027-01-10,S1,2027-01-10
        5,Ed,2,Ali,en,TK 1,2027-01-10,,
        """,
    )
    outcome = run_command("in out")
    expect outcome.exit_code == 1
    for text in [outcome.stderr, contents("out/hosts/ali.txt"), contents("out/jetty.txt")] {
      expect text.lines().filter(
        line => ["NO TRANSFER", "  Flight", "  Reason"].any(start => line.starts_with(start))
      )
        == [
          "NO TRANSFER for Villa 2 (2 guests): Bo",
          "  Flight EK 653, check in by Sun 2027-01-10 07:55 airport time",
          "  Reason: no room was found on any transfer that it could take",
          "NO TRANSFER for Villa 3 (11 guests): Cy",
          "  Flight EK 653, check in by Sun 2027-01-10 07:55 airport time",
          "  Reason: the party is larger than any transfer that it could take",
          "NO TRANSFER for Villa 4 (2 guests): Di",
          "  Flight EK 653, check in by Sun 2027-01-10 07:55 airport time",
          "  Reason: the runs in keep_runs aren't a transfer that it can take for this flight",
          "NO TRANSFER for Villa 5 (2 guests): Ed",
          "  Flight TK 1, check in by Sat 2027-01-09 23:30 airport time",
          "  Reason: no confirmed runs reach check-in in time, within daylight and the longest journey",
        ]
    }
  })
}

test "when every run is canceled, each host is told, and the exit code is 1" with scenarios {
  with_example(() => {
    write_file("in/runs.csv", contents("in/runs.csv").lines()[0])
    expect run_command("in out").exit_code == 1
    for host in ["aminath", "ibrahim", "shifa"] {
      expect contents("out/hosts/{host}.txt").count("NO TRANSFER") == 3
    }
  })
}

test "a misspelled stop is pointed out" with scenarios {
  with_example(() => {
    change("in/runs.csv", "resort,Lagoon", "resort,Lagon")
    expect run_command("in out").stderr.lines()[..2] == [
      "Not using D1 of Sun 2027-01-10 11:15 island time: no run goes on from Lagon Platform",
      "Not using S2 of Sun 2027-01-10 11:55 island time: no run goes to Lagoon Platform",
    ]
  })
}

test "guests get a table if there's time for one after an earlier bill" with scenarios {
  with_example(() => {
    write_day(
      flights: ["BA 060,2027-01-10,12:40,airport,120", "MU 236,2027-01-11,01:00,island,120"],
      runs: [
        "B1,boat,resort,airport,2027-01-10,08:00,island,110,6",
        "B2,boat,resort,airport,2027-01-10,20:40,island,110,6",
      ],
      parties: [
        "104,Mr and Mrs Okafor,2,Ibrahim,en,BA 060,2027-01-10",
        "221,Familie Brandt,3,Ibrahim,de,MU 236,2027-01-11",
      ],
    )
    expect run_command("in out") == CommandResult {
      stdout: """
        Villa  Guests  Flight  Runs  Leaves
        104         2  BA 060  B1    Sun 2027-01-10 08:00 island time
        221         3  MU 236  B2    Sun 2027-01-10 20:40 island time

        """,
    }

    expect contents("out/hosts/ibrahim.txt").lines()[2..16] == [
      "Sat 2027-01-09",
      "  21:45 island time  Villa 104  Settle the bill at Palm Lounge",
      "",
      "Sun 2027-01-10",
      "  06:30 island time  Villa 104  Table for breakfast at Lagoon Terrace",
      "  07:15 island time  Villa 104  Collect the luggage",
      "  07:35 island time  Villa 104  Meet the guests at the villa",
      "  07:45 island time  Villa 104  Be at the jetty",
      "  18:25 island time  Villa 221  Settle the bill at Palm Lounge",
      "  18:40 island time  Villa 221  Table for dinner at Reef House",
      "  19:55 island time  Villa 221  Collect the luggage",
      "  20:15 island time  Villa 221  Meet the guests at the villa",
      "  20:25 island time  Villa 221  Be at the jetty",
      "",
    ]
    expect contents("out/letters/2027-01-10-villa-104.html")
      .contains("06:30 island time</th><td>Breakfast")
    expect contents("out/letters/2027-01-10-villa-221.html")
      .contains("18:40 Inselzeit</th><td>Abendessen")
    expect contents("out/jetty.txt").count("  no  ") == 2
  })
}

test "two parties from one villa each get a letter" with scenarios {
  with_example(() => {
    change("in/parties.csv", "112,", "104,")
    _ = run_command("in out")
    expect contents("out/letters/2027-01-10-villa-104.html").contains("Okafor")
    expect contents("out/letters/2027-01-10-villa-104_2.html").contains("Conti")
  })
}

test "a host can tell apart the tasks for two parties from one villa" with scenarios {
  with_example(() => {
    write_day(
      flights: ["BA 060,2027-01-10,12:40,airport,120", "AZ 799,2027-01-10,14:05,airport,120"],
      runs: [
        "B1,boat,resort,airport,2027-01-10,09:30,island,110,6",
        "B2,boat,resort,airport,2027-01-10,10:00,island,110,6",
      ],
      parties: [
        "104,Mr and Mrs Okafor,2,Ibrahim,en,BA 060,2027-01-10,2027-01-10",
        "104,Famiglia Conti,4,Ibrahim,it,AZ 799,2027-01-10,2027-01-10",
        "105,Familie Brandt,2,Ibrahim,de,AZ 799,2027-01-10,2027-01-10",
      ],
      more_columns: ",dep_date",
    )
    expect run_command("in out") == CommandResult {
      stdout: """
        Villa  Guests  Flight  Runs  Leaves
        104         2  BA 060  B1    Sun 2027-01-10 09:30 island time
        104         4  AZ 799  B2    Sun 2027-01-10 10:00 island time
        105         2  AZ 799  B2    Sun 2027-01-10 10:00 island time

        """,
    }

    expect contents("out/hosts/ibrahim.txt").lines().filter(line => line.starts_with("  09:15"))
      == [
        "  09:15 island time  Villa 104  Be at the jetty                        Mr and Mrs Okafor",
        "  09:15 island time  Villa 104  Collect the luggage                    Famiglia Conti",
        "  09:15 island time  Villa 105  Collect the luggage",
      ]
  })
}

// Leaves only these villas' parties, and no seaplane in the dark.
fn list_only(villas: [Str]) {
  remove_row("in/runs.csv", "S4")
  rows = contents("in/parties.csv").lines().filter(row => villas.has(row.cut(',').0))
  write_rows("in/parties.csv", rows)
}

test "a party takes a direct run if its connection's stop is misspelled" with scenarios {
  with_example(() => {
    list_only(["104", "118"])
    change("in/runs.csv", "resort,Lagoon", "resort,Lagon")
    outcome = run_command("in out")
    expect outcome.exit_code == 0 and outcome.stderr.contains("no run goes on from Lagon Platform")
    expect outcome.stdout == """
      Villa  Guests  Flight  Runs  Leaves
      104         2  BA 060  S1    Sun 2027-01-10 10:15 island time
      118         2  SU 321  S1    Sun 2027-01-10 10:15 island time

      """
  })
}

test "the island's clock may be behind the airport's" with scenarios {
  with_example(() => {
    list_only(["104", "112", "207"])
    set_cell("112", "guests", "11")
    change("in/resort.json", `airport": 60`, `airport": -60`)
    outcome = run_command("in out")
    expect outcome.exit_code == 1 and fate(outcome, "112").contains("larger than any transfer")
    expect outcome.stdout == """
      Villa  Guests  Flight  Runs  Leaves
      104         2  BA 060  S1    Sun 2027-01-10 08:15 island time
      207         2  QR 677  S3    Sun 2027-01-10 15:30 island time

      """
  })
}
