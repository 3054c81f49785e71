// The plan for the files in example/, for the tests of the papers.
import ./input
import ./plan { Plan }
import ./resort

const settings: Str = embed "../example/resort.json"
const flights: Str = embed "../example/flights.csv"
const runs: Str = embed "../example/runs.csv"
const daylight: Str = embed "../example/daylight.csv"
const parties: Str = embed "../example/parties.csv"

// Each change replaces some text in whichever file has it.
pub fn planned(changes: [(Str, Str)] = []) -> Plan {
  place = resort.parse(changed(settings, changes))
  tables = input.Tables {
    flights: changed(flights, changes),
    runs: changed(runs, changes),
    daylight: changed(daylight, changes),
    parties: changed(parties, changes),
  }

  Plan(place, input.parse(tables, place))
}

fn changed(file: Str, changes: [(Str, Str)]) -> Text {
  var text: Text = file
  for (from, to) in changes { text = text.replace(from, to) }
  text
}
