// Builds the record that's saved with a plan's papers, which is all that a later revision knows.
import ./handout { Handout, Letter }
import ./pairing { PartyKey }
import ./papers { Paper }
import ./plan { Plan }
import ./record { Entry, ListedRun, Record }
import ./revision { Revision }
import ./schedule { Party }

pub fn paper(plan: Plan, handout: Handout, revision: Revision?) -> Paper {
  var parties = handout.letters.map(letter => entry_for(plan, letter))
  if revision is some(made) { parties.append(left_without_letters(plan, handout, made)) }
  Paper { name: record.file_name, text: Record { parties }.text() }
}

fn entry_for(plan: Plan, letter: Letter) -> Entry {
  departure = letter.departure
  party = departure.party
  runs = plan.runs_of(departure)
  Entry {
    villa: party.villa,
    name: party.name,
    flight_date: party.flight.date(),
    guests: party.guests,
    host: party.host,
    runs: runs.map(run => ListedRun { name: run.name, date: run.date }),
    leaves_on: runs[0].leaves.on(:island, plan.schedule().offset).date,
    given_at: plan.schedule().given_at(party, departure.legs),
    has_left: party.holds(departure.legs) and party.has_left(),
    letter: letter.file_name,
  }
}

// The parties that have left, and have no letter in this plan. Later revisions have to know of
// them, by the villa and flight date that they were last listed with.
fn left_without_letters(plan: Plan, handout: Handout, revision: Revision) -> List<Entry> {
  with_letters = Set.of(handout.letters.filter_map(letter => letter.departure.party.sent_key()))
  var stranded = Map<PartyKey, Party>()
  for each in plan.stranded() {
    if each.party.sent_key() is some(key) { stranded[key] = each.party }
  }

  var entries = List<Entry>()
  for key in revision.departed(plan.schedule()) {
    if with_letters.has(key) { continue }
    var entry = Entry { ..revision.sent[key].entry, has_left: true, letter: none }
    if stranded.get(key) is some(party) {
      entry.villa = party.villa
      entry.flight_date = party.flight.date()
    }

    entries.push(entry)
  }

  entries
}
