// The command. It reads the input folder, plans every departure and prints the plan.
import cli
import io
import system
import ./fields { Mistakes }
import ./input
import ./plan { Plan }
import ./resort
import ./summary

const program = "departures"

// Plans each departing party's transfer to the airport.
data Options {
  // the folder with resort.json, flights.csv, runs.csv, daylight.csv and parties.csv
  input: cli.File,
}

Options is cli.Cli { input as "INPUT" }

fn read_plan(folder: Path) -> Plan {
  settings = resort.parse(io.read_text("{folder}/resort.json"))
  tables = input.Tables {
    flights: io.read_text("{folder}/flights.csv"),
    runs: io.read_text("{folder}/runs.csv"),
    daylight: io.read_text("{folder}/daylight.csv"),
    parties: io.read_text("{folder}/parties.csv"),
  }

  Plan(settings, input.parse(tables, settings))
}

fn report(exit_code: u8, messages: [Text]) -> u8 {
  for message in messages { io.print_error("{program}: {message}") }
  exit_code
}

fn main() -> u8 {
  options = cli.read<Options>(program) catch e { return cli.report(e) }
  planned = read_plan(options.input.path()) catch e {
    return match e {
      Mistakes(mistakes) => report(2, mistakes.messages)
      io.Error(error) => report(2, ["{error.unquoted()}"])
    }
  }

  io.with_stdout(add => add(summary.text(planned))) catch e {
    return report(3, ["the summary is incomplete: {e}"])
  }

  for line in summary.warnings(planned).lines() { io.print_error(line) }
  if planned.stranded().is_empty() { 0 } else { 1 }
}
