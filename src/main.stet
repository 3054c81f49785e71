// The command. It reads the input folder, plans every departure, and saves the papers.
import cli
import io
import system
import ./fields { IslandTime, Mistakes }
import ./handout { Handout }
import ./input
import ./output
import ./papers
import ./plan { Plan }
import ./recorder
import ./resort
import ./revision { Revision }
import ./summary

const program = "departures"

// Writes departure letters, host run sheets and a jetty list, working back from guests' flights.
data Options {
  // the folder with resort.json, flights.csv, runs.csv, daylight.csv and parties.csv
  input: cli.File,
  // the folder to write, in place of the papers that an earlier run left there
  output: cli.File,
  // revise the papers that were handed out, which are in FOLDER
  sent: cli.File?,
  // when the revision is made, on the island's clock, as in "2027-01-10 08:00"
  now: IslandTime?,
} where (sent is none) == (now is none), "give both --sent and --now, or neither"

Options is cli.Cli {
  input as "INPUT", output as "OUTPUT", sent as "--sent FOLDER", now as "--now TIME"
}

fn read_revision(options: Options) -> Revision? {
  folder = (try options.sent).path()
  sent = output.read_sent(folder) catch e {
    fail Mistakes { messages: ["--sent {folder} can't be read as this program's papers: {e}"] }
  }

  // This goes by the paths, since another run may be swapping the folder for a new one.
  target = options.output.path()
  is_in_place = io.is_within(target, folder) and io.is_within(folder, target)
  if io.is_within(target, folder) and not is_in_place {
    fail Mistakes { messages: ["OUTPUT can't be inside --sent {folder}, which is only read"] }
  }

  Revision { now: try options.now, sent, is_in_place }
}

fn read_plan(folder: Path, revision: Revision?) -> Plan {
  settings = resort.parse(io.read_text("{folder}/resort.json"))
  tables = input.Tables {
    flights: io.read_text("{folder}/flights.csv"),
    runs: io.read_text("{folder}/runs.csv"),
    daylight: io.read_text("{folder}/daylight.csv"),
    parties: io.read_text("{folder}/parties.csv"),
  }

  today = input.parse(tables, settings)
  Plan(settings, revision?.applied_to(today, settings.routine.allowances) else today)
}

fn report(exit_code: u8, messages: [Text]) -> u8 {
  for message in messages { io.print_error("{program}: {message}") }
  exit_code
}

fn main() -> u8 {
  options = cli.read<Options>(program) catch e { return cli.report(e) }
  (planned, revision) = {
    asked_for = read_revision(options)
    (read_plan(options.input.path(), asked_for), asked_for)
  } catch e {
    return match e {
      Mistakes(mistakes) => report(2, mistakes.messages)
      io.Error(error) => report(2, ["{error.unquoted()}"])
    }
  }

  handout = Handout(planned, revision)
  record = recorder.paper(planned, handout, revision)
  revising = if revision?.is_in_place == true { revision?.sent } else { none }
  (warnings, table) = (summary.warnings(planned, handout), summary.text(planned, handout))

  // This is the last use of the handout, so a season's letters are moved and not copied.
  files = papers.for_plan(planned, handout) + [record]
  output.save(options.output.path(), files, revising) catch e {
    return match e {
      output.NotOurs(file) => report(3, [
        "nothing was written, as OUTPUT holds \"{file.name}\", which isn't one of this program's papers",
      ])
      else => report(3, ["couldn't save the papers in {options.output.path()}: {e}"])
    }
  }

  for line in warnings.lines() { io.print_error(line) }
  io.with_stdout(add => add(table)) catch e { return report(3, ["the summary is incomplete: {e}"]) }

  if planned.stranded().is_empty() { 0 } else { 1 }
}
