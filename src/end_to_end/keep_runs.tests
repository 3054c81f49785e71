// Keeping a party on the runs that keep_runs and keep_date name, in first papers.
import server/scenarios { CommandResult, run_command, write_file }
import ../main { contents, with_example, write_day }

test "a kept party whose boat is canceled isn't put on the day before's" with scenarios {
  with_example(() => {
    write_day(
      flights: ["EK 653,2027-01-10,09:55,airport,120"],
      runs: ["B1,boat,resort,airport,2027-01-09,21:00,island,110,10"],
      parties: [
        "101,Mr and Mrs Okafor,2,Ibrahim,en,EK 653,2027-01-10,B1,2027-01-10",
        "102,Familie Brandt,3,Ibrahim,de,EK 653,2027-01-10,,",
      ],
      more_columns: ",keep_runs,keep_date",
    )
    expect run_command("in out") == CommandResult {
      exit_code: 1,
      stdout: """
        Villa  Guests  Flight  Runs  Leaves
        102         3  EK 653  B1    Sat 2027-01-09 21:00 island time

        """,
      stderr: """
        NO TRANSFER for Villa 101 (2 guests): Mr and Mrs Okafor
          Flight EK 653, check in by Sun 2027-01-10 07:55 airport time
          Reason: the runs in keep_runs aren't a transfer that it can take for this flight

        """,
    }
  })
}

test "keep_date is the island's date, whichever clock the run is listed on" with scenarios {
  with_example(() => {
    write_day(
      flights: ["EK 653,2027-01-10,09:55,airport,120"],
      runs: [
        "B1,boat,resort,airport,2027-01-09,21:00,island,110,10",
        "B1,boat,resort,airport,2027-01-10,06:15,island,110,10",
        "B9,boat,resort,airport,2027-01-09,23:30,airport,110,6",
      ],
      parties: [
        "101,Mr and Mrs Okafor,2,Ibrahim,en,EK 653,2027-01-10,B1,2027-01-10",
        "102,Familie Brandt,3,Ibrahim,de,EK 653,2027-01-10,B1,2027-01-09",
        "103,Famiglia Conti,4,Shifa,it,EK 653,2027-01-10,B9,2027-01-10",
        "104,Familia Ortega,2,Shifa,es,EK 653,2027-01-10,B9,2027-01-09",
      ],
      more_columns: ",keep_runs,keep_date",
    )
    expect run_command("in out") == CommandResult {
      exit_code: 1,
      stdout: """
        Villa  Guests  Flight  Runs  Leaves
        102         3  EK 653  B1    Sat 2027-01-09 21:00 island time
        103         4  EK 653  B9    Sun 2027-01-10 00:30 island time
        101         2  EK 653  B1    Sun 2027-01-10 06:15 island time

        """,
      stderr: """
        NO TRANSFER for Villa 104 (2 guests): Familia Ortega
          Flight EK 653, check in by Sun 2027-01-10 07:55 airport time
          Reason: the runs in keep_runs aren't a transfer that it can take for this flight

        """,
    }
  })
}

// The last columns of parties.csv, and a row's cells in them.
const half_kept: List<(Text, Text)> = [
  (",keep_runs", "B1"),
  (",Kept run,keep_date", "B1,2027-01-10"),
  (",keep_runs,Keep date", "B1,2027-01-10"),
  (",keep_runs,keep_date", "B1, "),
  (",keep_runs,keep_date", ",2027-01-10"),
]

test "a row with only one of keep_runs and keep_date is refused" with scenarios {
  (more_columns, cells) = each(half_kept)
  with_example(() => {
    write_day(
      flights: ["EK 653,2027-01-10,09:55,airport,120"],
      runs: ["B1,boat,resort,airport,2027-01-10,06:15,island,110,10"],
      parties: ["101,Mr and Mrs Okafor,2,Ibrahim,en,EK 653,2027-01-10,{cells}"],
      more_columns: more_columns,
    )
    expect run_command("in out") == CommandResult {
      exit_code: 2,
      stderr: "departures: parties.csv: line 2: fill in both keep_runs and keep_date, or neither\n",
    }
  })
}

test "keep_runs whose later run fits two dates is pointed out" with scenarios {
  with_example(() => {
    write_day(
      flights: ["EK 653,2027-01-10,09:55,airport,120"],
      runs: [
        "D1,boat,resort,Reef,2027-01-09,22:00,island,20,10",
        "D1,boat,resort,Reef,2027-01-10,05:00,island,20,10",
        "B5,boat,Reef,airport,2027-01-10,06:00,island,90,10",
      ],
      parties: [
        "1,Ann,2,Ali,en,EK 653,2027-01-10,D1+B5,2027-01-09",
        "2,Bo,2,Ali,en,EK 653,2027-01-10,D1+B5,2027-01-10",
        "3,Cy,2,Ali,en,EK 653,2027-01-10,,",
      ],
      more_columns: ",keep_runs,keep_date",
    )
    expect run_command("in out").stderr == ""

    write_file(
      "in/runs.csv",
      "{contents("in/runs.csv")}B5,boat,Reef,airport,2027-01-09,23:00,island,90,10\n",
    )
    outcome = run_command("in out")
    expect outcome.exit_code == 0
    expect outcome.stderr.lines()
      == ["Check the letter for Villa 1 (2 guests): Ann: its keep_runs fits more than one date"]
  })
}

test "keep_runs whose first run fits twice on keep_date is pointed out" with scenarios {
  with_example(() => {
    write_day(
      flights: ["EK 653,2027-01-10,09:55,airport,120"],
      runs: [
        "B9,boat,resort,airport,2027-01-09,23:30,airport,110,6",
        "B9,boat,resort,airport,2027-01-10,05:00,airport,110,6",
      ],
      parties: ["1,Ann,2,Ali,en,EK 653,2027-01-10,B9,2027-01-10"],
      more_columns: ",keep_runs,keep_date",
    )
    outcome = run_command("in out")
    expect outcome.exit_code == 0
    expect outcome.stderr.lines()
      == ["Check the letter for Villa 1 (2 guests): Ann: its keep_runs fits more than one date"]
  })
}
