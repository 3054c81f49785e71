// Saving the papers without losing or mixing any, and reading the sent ones back.
import server/scenarios {
  CommandResult, check_all_or_nothing, check_concurrent, read_file, run_command, write_file,
}
import ../main {
  change, contents, copy_input_to, revise, run_b1, run_b3, with_example, with_sent, write_day,
}

test "the papers are saved, with no letter for a party that has no transfer" with scenarios {
  with_example(() => {
    _ = run_command("in out")
    expect contents("out/letters/2027-01-10-villa-104.html").contains("Dear Mr and Mrs Okafor,")
    expect contents("out/hosts/ibrahim.txt").contains("Villa 104  Collect the luggage")
    expect contents("out/jetty.txt").contains("Mr and Mrs Okafor")

    // The letter from the first run is now wrong, and mustn't be left to be handed out.
    change("in/parties.csv", "Okafor,2", "Okafor,11")
    write_file("out/letters/.DS_Store", "")
    expect run_command("in out").exit_code == 1
    expect read_file("out/letters/2027-01-10-villa-104.html") is none
    expect contents("out/hosts/ibrahim.txt").contains("NO TRANSFER for Villa 104")
  })
}

test "input that's wrong leaves the earlier papers as they were" with scenarios {
  with_example(() => {
    _ = run_command("in out")
    earlier = contents("out/jetty.txt")
    change("in/parties.csv", "BA 060", "BA 061")
    expect run_command("in out").exit_code == 2
    expect read_file("out/jetty.txt") == earlier
  })
}

test "a folder with anybody else's file is left alone" with scenarios {
  with_example(() => {
    _ = run_command("in out")
    write_file("out/letters/mine.html", "mine")
    expect run_command("in out") == CommandResult {
      exit_code: 3,
      stderr: "departures: nothing was written, as OUTPUT holds \"letters/mine.html\", which isn't one of this program's papers\n",
    }

    expect contents("out/letters/mine.html") == "mine"

    into_input = run_command("in in")
    expect (into_input.exit_code, into_input.stdout) == (3, "")
    expect into_input.stderr.contains("isn't one of this program's papers")
    expect read_file("in/parties.csv") is not none
  })
}

test "a folder that can't be made is named" with scenarios {
  with_example(() => {
    expect run_command("in no/such") == CommandResult {
      exit_code: 3,
      stderr: "departures: couldn't save the papers in no/such: no such file or folder\n",
    }
  })
}

test "whatever fails, the papers are all old or all new" with scenarios {
  with_example(() => {
    write_file("in/parties.csv", contents("in/parties.csv").lines()[..2].join("\n"))
    _ = run_command("in out")
    change("in/runs.csv", "06:15,island", "06:00,island")
    check_all_or_nothing("in out")
  })
}

test "two runs at once don't mix their papers" with scenarios {
  with_example(() => {
    write_file("in/parties.csv", contents("in/parties.csv").lines()[..2].join("\n"))
    copy_input_to("other")
    change("other/runs.csv", "06:15,island", "06:00,island")
    _ = run_command("in out")
    check_concurrent("in out", "other out", busy: ["busy"])
  })
}

test "one option alone, a bad time or a folder without papers is a mistake" with scenarios {
  options = each(
    "--sent sent",
    "--now '2027-01-09 20:00'",
    "--sent sent --now 2027-01-09",
    "--sent sent --now '2027-02-30 20:00'",
    "--sent sent --now '2027-01-09 20:60'",
    "--sent sent --now '2027-01-09 08:00 pm'",
    "--sent in --now '2027-01-09 20:00'",
    "--sent missing --now '2027-01-09 20:00'",
    "--sent sent/jetty.txt --now '2027-01-09 20:00'",
  )
  with_sent(() => {
    outcome = run_command("in out {options}")
    expect (outcome.exit_code, outcome.stdout) == (2, "")
    expect outcome.stderr.contains("give both --sent and --now")
      == not (options.contains("--sent") and options.contains("--now"))
    expect read_file("out/jetty.txt") is none
  })
}

test "sent papers whose record is damaged, or that lack a letter, are a mistake" with scenarios {
  (from, to) = each(
    (`}]}`, ""),
    ("villa-104.html", "villa-105.html"),
    ("letters/2027-01-10-villa-104.html", "../in/runs.csv"),
    (`[{"name":"B1","date":"2027-01-10"}]`, "[]"),
    (`"112","name":"Famiglia Conti"`, `"203","name":"Familie Brandt"`),
  )
  with_sent(() => {
    change("sent/.departure-record.json", from, to)
    outcome = revise("09 20:00")
    expect outcome.exit_code == 2
    expect outcome.stderr.starts_with(
      "departures: --sent sent can't be read as this program's papers"
    )
  })
}

test "the sent papers are only read" with scenarios {
  with_sent(() => {
    jetty = contents("sent/jetty.txt")
    change("in/runs.csv", run_b1, run_b3)
    expect revise("09 20:00", to: "out").exit_code == 0
    expect revise("09 20:00", to: "sent/new").exit_code == 2
    expect contents("sent/jetty.txt") == jetty and read_file("sent/new/jetty.txt") is none
  })
}

test "papers for the calendar's first and last days can be revised" with scenarios {
  (date, offset, leaves, departs) =
    each(("0001-01-01", -60, "00:10", "09:00"), ("9998-12-31", 60, "23:10", "23:59"))
  with_example(() => {
    change("in/resort.json", `airport": 60`, "airport\": {offset}")
    write_day(
      flights: ["EK 653,{date},{departs},airport,0"],
      runs: ["B1,boat,resort,airport,{date},{leaves},airport,10,10"],
      parties: ["101,Ann,2,Ali,en,EK 653,{date}"],
    )
    _ = run_command("in sent")
    expect run_command("in sent --sent sent --now '{date} 24:00'").stdout.ends_with("  same\n")
  })
}

test "whatever fails, papers that are revised in place are all old or all new" with scenarios {
  with_example(() => {
    write_file("in/parties.csv", contents("in/parties.csv").lines()[..2].join("\n"))
    _ = run_command("in out")
    change("in/runs.csv", run_b1, run_b3)
    check_all_or_nothing("in out --sent out --now '2027-01-09 20:00'")
  })
}

test "of two revisions in place at once, neither overlooks the other's letters" with scenarios {
  with_example(() => {
    write_file("in/parties.csv", contents("in/parties.csv").lines()[..2].join("\n"))
    copy_input_to("other")
    change("other/runs.csv", "06:15,island", "06:00,island")
    _ = run_command("in out")
    options = "out --sent out --now '2027-01-09 20:00'"
    check_concurrent("in {options}", "other {options}", busy: ["busy"])
  })
}
