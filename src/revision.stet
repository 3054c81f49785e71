// Matches the papers that were handed out with today's parties and runs.
import ./clocks { TravelDate }
import ./fields { IslandTime }
import ./pairing { PartyKey }
import ./plan { Plan }
import ./record { Entry, ListedRun }
import ./schedule { Allowances, Cutoff, Hold, Kept, Party, Schedule }

fn key_of(party: Party) -> PartyKey { PartyKey(party.villa, party.name, party.flight.date()) }

// What to look a party up by in the sent papers, once the revision has been applied to it.
pub fn sent_key(party: Party) -> PartyKey { party.hold?.former_key else key_of(party) }

// A party in the sent papers, and the text of its letter.
pub data Sent { entry: Entry, text: Text? }

pub data Revision {
  now: IslandTime,
  sent: Map<PartyKey, Sent>,  // in the record's order
  is_in_place: Bool = false,  // The new papers are to replace the sent ones.
}

// Finds today's runs by their names and dates.
type RunIndex { positions: Map<(Text, TravelDate), Size> }

fn RunIndex.new(today: Schedule) -> RunIndex {
  var positions = Map<(Text, TravelDate), Size>()
  for index, run in today.runs { positions[(fields.code(run.name), run.date)] = index }
  RunIndex { positions }
}

fn RunIndex.find(self, run: ListedRun) -> Size? {
  @positions.get((fields.code(run.name), run.date))
}

// Adds to today's schedule the time, what each party holds, and the seats to set aside.
pub fn Revision.applied_to(self, today: Schedule, allowances: Allowances) -> Schedule {
  claim result.cutoff == Cutoff { now: @now, allowances }
  claim result == Schedule {
    ..today,
    parties: result.parties,
    cutoff: result.cutoff,
    set_aside: result.set_aside,
  }

  claim result.parties.size == today.parties.size and every index, party in result.parties {
    party == Party { ..today.parties[index], hold: party.hold }
  }

  runs = RunIndex(today)
  former_keys = pairing.former_keys(today.parties.map(key_of), @sent.keys())
  parties = today.parties.map(party => {
    Party { ..party, hold: @hold_for(party, former_keys.get(key_of(party)), today, runs) }
  })

  Schedule {
    ..today,
    parties,
    cutoff: Cutoff { now: @now, allowances },
    set_aside: @seats_of_unlisted(Set.of(parties.map(sent_key)), today, runs),
  }
}

// A party that has left is still on its way to its runs, though its row has been deleted.
fn Revision.seats_of_unlisted(
  self,
  listed: Set<PartyKey>,
  today: Schedule,
  runs: RunIndex,
) -> Map<Size, Size> {
  var seats = Map<Size, Size>()
  for key, sent in @sent {
    if listed.has(key) or not @has_left(sent.entry, today, runs) { continue }
    guests = sent.entry.guests else continue
    for leg in sent.entry.runs.filter_map(run => runs.find(run)) {
      seats.get_or_insert(leg, 0) += guests
    }
  }

  seats
}

fn Revision.hold_for(
  self,
  party: Party,
  former_key: PartyKey?,
  today: Schedule,
  runs: RunIndex,
) -> Hold? {
  entry = (try @sent.get(former_key else key_of(party))).entry
  legs = entry.runs.filter_map(run => runs.find(run))
  Hold {
    legs: if legs.size == entry.runs.size { legs } else { [] },
    first_run: runs.find(entry.runs[0]),
    given_at: entry.given_at,
    has_left: @has_left(entry, today, runs),
    is_kept_elsewhere: party.kept is some(kept) and not names_own_runs(kept, entry, today, runs),
    former_key,
  }
}

fn Revision.has_left(self, entry: Entry, today: Schedule, runs: RunIndex) -> Bool {
  if entry.has_left { return true }
  first = runs.find(entry.runs[0]) else return false
  today.runs[first].leaves < @now.instant(today.offset)
}

// If the first run has been retimed across midnight, keep_date may be its old date or its new one.
fn names_own_runs(kept: Kept, entry: Entry, today: Schedule, runs: RunIndex) -> Bool {
  new_date =
    runs.find(entry.runs[0]).map(first => today.runs[first].leaves.on(:island, today.offset).date)
  fields.code(kept.runs) == fields.code(entry.runs.map(run => run.name).join("+"))
    and (kept.date == entry.leaves_on or new_date == kept.date)
}

// The parties that have left, and have no letter in this plan. Later revisions have to know of
// them, by the villa and flight date that they were last listed with.
pub fn Revision.left_without_letters(self, plan: Plan) -> List<Entry> {
  runs = RunIndex(plan.schedule())
  leaving = Set.of(plan.departures().map(departure => sent_key(departure.party)))
  stranded = Map.of(plan.stranded(), each => (sent_key(each.party), each.party))
  var entries = List<Entry>()
  for key, sent in @sent {
    if leaving.has(key) or not @has_left(sent.entry, plan.schedule(), runs) { continue }
    var entry = Entry { ..sent.entry, has_left: true, letter: none }
    if stranded.get(key) is some(party) {
      entry.villa = party.villa
      entry.flight_date = party.flight.date()
    }

    entries.push(entry)
  }

  entries
}
