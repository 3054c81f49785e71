// What the command accepts as input, and how it reports mistakes.
import server/scenarios { CommandResult, remove_file, run_command }
import ../main { change, contents, with_example, write_day, write_rows }

test "input that's wrong or missing ends the command with 2" with scenarios {
  with_example(() => {
    change("in/parties.csv", "BA 060", "BA 061")
    expect run_command("in out") == CommandResult {
      exit_code: 2,
      stderr: "departures: parties.csv: line 3: flights.csv has no BA 061 on 2027-01-10\n",
    }

    remove_file("in/runs.csv")
    expect run_command("in out")
      == CommandResult { exit_code: 2, stderr: "departures: in/runs.csv: no such file or folder\n" }
  })
}

test "the date on a ticket doesn't pick the night before's flight" with scenarios {
  with_example(() => {
    write_day(
      flights: ["SQ 437,2027-01-10,00:25,island,120", "SQ 437,2027-01-11,00:25,island,120"],
      runs: [
        "B2,boat,resort,airport,2027-01-09,19:00,island,110,6",
        "B2,boat,resort,airport,2027-01-10,19:00,island,110,6",
      ],
      parties: ["215,Mr and Mrs Okafor,2,Ibrahim,en,SQ 437,2027-01-10"],
    )
    expect run_command("in out") == CommandResult {
      exit_code: 2,
      stderr: """
        departures: flights.csv: line 2: SQ 437 on 2027-01-10 departs on 2027-01-09 at the airport: list it on the airport's clock, as the ticket shows it
        departures: flights.csv: line 3: SQ 437 on 2027-01-11 departs on 2027-01-10 at the airport: list it on the airport's clock, as the ticket shows it

        """,
    }
  })
}

test "a pasted Arabic name is read without its direction marks" with scenarios {
  with_example(() => {
    write_day(
      flights: ["EK 653,2027-01-10,09:55,airport,120"],
      runs: ["B1,boat,resort,airport,2027-01-10,06:15,island,110,10"],
      parties: [
        "\u{200e}101,\u{200f}عائلة المنصوري\u{61c},5,Aminath,ar,EK 653\u{200e},\u{200f}2027-01-10",
      ],
    )
    expect run_command("in out") == CommandResult {
      stdout: """
        Villa  Guests  Flight  Runs  Leaves
        101         5  EK 653  B1    Sun 2027-01-10 06:15 island time

        """,
    }

    expect contents("out/hosts/aminath.txt").lines().has("Villa 101 (5 guests): عائلة المنصوري")
  })
}

test "a column that's headed with a date is an extra one" with scenarios {
  with_example(() => {
    write_rows(
      "in/parties.csv",
      [`104,Okafor,2,Ibrahim,en,BA 060,2027-01-10,"called, no answer"`],
      ",2027-01-08",
    )
    outcome = run_command("in out")
    expect outcome.exit_code == 0
    expect outcome.stdout.lines()[1..]
      == ["104         2  BA 060  S1    Sun 2027-01-10 10:15 island time"]
  })
}

test "ditto marks don't lose a party, whatever else is wrong with their rows" with scenarios {
  (more_columns, first, second) = each(
    (",notes", `2027-01-10,"`, `2027-1-10,"`),
    (",notes,villa_to_jetty_minutes", `2027-01-10,"`, `2027-01-10,",25`),
  )
  with_example(() => {
    write_rows(
      "in/parties.csv",
      ["104,Okafor,2,Ibrahim,en,BA 060,{first}", "105,Lee,2,Ibrahim,en,BA 060,{second}"],
      more_columns,
    )
    outcome = run_command("in out")
    expect (outcome.exit_code, outcome.stdout) == (2, "")
    expect outcome.stderr.starts_with("departures: parties.csv: line 2: ")
  })
}

test "each of the four files refuses a line break in a cell, and names the row's line"
    with scenarios {
  file = each("flights.csv", "runs.csv", "daylight.csv", "parties.csv")
  (heading, note, line) = each(("\"my\nnotes\"", "", 1), ("notes", "\"call\nfirst\"", 2))
  with_example(() => {
    write_rows("in/{file}", ["{contents("in/{file}").lines()[1]},{note}"], ",{heading}")
    outcome = run_command("in out")
    expect outcome.exit_code == 2
    expect outcome.stderr.starts_with("departures: {file}: line {line}: a cell can't hold a line")
  })
}

test "semicolons and capitals in parties.csv change nothing" with scenarios {
  with_example(() => {
    usual = run_command("in out")
    change(
      "in/parties.csv",
      "villa,name,guests,host,language,flight,flight_date",
      "Villa,Name,Guests,Host,Language,Flight,Flight_Date",
    )
    change("in/parties.csv", ",", ";")
    expect run_command("in out") == usual
  })
}
