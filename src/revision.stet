// Matches the papers that were handed out with today's parties and runs.
import ./clocks { TravelDate }
import ./fields { IslandTime }
import ./pairing { PartyKey }
import ./record { Entry }
import ./schedule { Allowances, Cutoff, Hold, Kept, Party, Schedule, SentRuns, Whereabouts }

// A party in the sent papers, and the text of its letter.
pub data Sent { entry: Entry, text: Text? }

pub data Revision {
  now: IslandTime,
  sent: Map<PartyKey, Sent>,  // in the record's order
  is_in_place: Bool = false,  // The new papers are to replace the sent ones.
}

// A sent party, with its runs looked up in today's list.
type Trace {
  key: PartyKey,
  entry: read Entry,
  legs: List<Size?>,  // each run's position, or none if it's canceled
  has_left: Bool,
}

// A run is known by its name and its row's date.
fn Revision.traces(self, today: Schedule) -> Map<PartyKey, Trace> {
  var positions = Map<(Text, TravelDate), Size>()
  for index, run in today.runs { positions[(fields.code(run.name), run.date)] = index }

  now = @now.instant(today.offset)
  var traces = Map<PartyKey, Trace>()
  for key, sent in @sent {
    legs = sent.entry.runs.map(run => positions.get((fields.code(run.name), run.date)))
    has_left = sent.entry.has_left or (legs[0] is some(first) and today.runs[first].leaves < now)
    traces[key] = Trace { key, entry: sent.entry, legs, has_left }
  }

  traces
}

fn Trace.hold_for(self, party: Party, today: Schedule) -> Hold {
  Hold {
    sent_key: @key,
    runs: @runs(),
    whereabouts: @whereabouts(party, today),
    given_at: @entry.given_at,
  }
}

fn Trace.listed_legs(self) -> List<Size> { @legs.filter_map(leg => leg) }

fn Trace.runs(self) -> SentRuns {
  first = @legs[0] else return :first_canceled
  listed = @listed_legs()
  if listed.size == @legs.size { :all_listed(listed) } else { :connection_canceled(first) }
}

fn Trace.whereabouts(self, party: Party, today: Schedule) -> Whereabouts {
  if not @has_left { return :on_island }
  kept = party.kept else return :left
  if @is_named_by(kept, today) { :left } else { :left_but_kept_elsewhere }
}

// If the first run has been retimed across midnight, keep_date may be its old date or its new one.
fn Trace.is_named_by(self, kept: Kept, today: Schedule) -> Bool {
  new_date = @legs[0].map(first => today.runs[first].leaves.on(:island, today.offset).date)
  fields.code(kept.runs) == fields.code(@entry.runs.map(run => run.name).join("+"))
    and (kept.date == @entry.leaves_on or new_date == kept.date)
}

// Adds to today's schedule the time, what each party holds, and the seats to set aside.
pub fn Revision.applied_to(self, today: Schedule, allowances: Allowances) -> Schedule {
  claim result.cutoff == Cutoff { now: @now, allowances }
  claim result == Schedule {
    ..today,
    parties: result.parties,
    cutoff: result.cutoff,
    set_aside: result.set_aside,
  }

  claim result.parties.size == today.parties.size and every index, party in result.parties {
    party == Party { ..today.parties[index], hold: party.hold }
  }

  traces = @traces(today)
  sent_keys = pairing.sent_keys(today.parties.map(party => party.key()), @sent.keys())
  parties = today.parties.map(party => {
    hold = sent_keys.get(party.key()).map(key => traces[key].hold_for(party, today))
    Party { ..party, hold }
  })

  Schedule {
    ..today,
    parties,
    cutoff: Cutoff { now: @now, allowances },
    set_aside: seats_of_unlisted(traces, parties),
  }
}

// A party that has left is still on its way to its runs, though its row has been deleted.
fn seats_of_unlisted(traces: Map<PartyKey, Trace>, parties: [Party]) -> Map<Size, Size> {
  listed = Set.of(parties.filter_map(party => party.sent_key()))
  var seats = Map<Size, Size>()
  for key, trace in traces {
    if listed.has(key) or not trace.has_left { continue }
    guests = trace.entry.guests else continue
    for leg in trace.listed_legs() { seats.get_or_insert(leg, 0) += guests }
  }

  seats
}

// The sent parties that have left by now, whether or not they're still listed.
pub fn Revision.departed(self, today: Schedule) -> List<PartyKey> {
  @traces(today).filter_map((key, trace) => if trace.has_left { key } else { none })
}
