// The command. It reads the input folder, plans every departure, and saves the papers.
import cli
import io
import system
import ./fields { Mistakes }
import ./input
import ./output
import ./papers
import ./plan { Plan }
import ./resort
import ./summary

const program = "departures"

// Writes departure letters, host run sheets and a jetty list, working back from guests' flights.
data Options {
  // the folder with resort.json, flights.csv, runs.csv, daylight.csv and parties.csv
  input: cli.File,
  // the folder to write, in place of the papers that an earlier run left there
  output: cli.File,
}

Options is cli.Cli { input as "INPUT", output as "OUTPUT" }

fn read_plan(folder: Path) -> Plan {
  settings = resort.parse(io.read_text("{folder}/resort.json"))
  tables = input.Tables {
    flights: io.read_text("{folder}/flights.csv"),
    runs: io.read_text("{folder}/runs.csv"),
    daylight: io.read_text("{folder}/daylight.csv"),
    parties: io.read_text("{folder}/parties.csv"),
  }

  Plan(settings, input.parse(tables, settings))
}

fn report(exit_code: u8, messages: [Text]) -> u8 {
  for message in messages { io.print_error("{program}: {message}") }
  exit_code
}

fn main() -> u8 {
  options = cli.read<Options>(program) catch e { return cli.report(e) }
  planned = read_plan(options.input.path()) catch e {
    return match e {
      Mistakes(mistakes) => report(2, mistakes.messages)
      io.Error(error) => report(2, ["{error.unquoted()}"])
    }
  }

  output.save(options.output.path(), papers.for_plan(planned)) catch e {
    return match e {
      output.NotOurs(file) => report(3, [
        "nothing was written, as OUTPUT holds \"{file.name}\", which isn't one of this program's papers",
      ])
      else => report(3, ["couldn't save the papers in {options.output.path()}: {e}"])
    }
  }

  for line in summary.warnings(planned).lines() { io.print_error(line) }
  io.with_stdout(add => add(summary.text(planned))) catch e {
    return report(3, ["the summary is incomplete: {e}"])
  }

  if planned.stranded().is_empty() { 0 } else { 1 }
}
