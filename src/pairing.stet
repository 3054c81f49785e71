// Says which party in the sent papers a row of parties.csv is.
import ./clocks { TravelDate }
import ./fields

// A row and a sent party with the same key are the same party.
pub data PartyKey { villa: Text, name: Text, flight_date: TravelDate }

pub fn PartyKey.new(villa: Str, name: Str, flight_date: TravelDate) -> PartyKey {
  PartyKey { villa: fields.code(villa), name: fields.code(name), flight_date }
}

// Gives each row's key in the sent papers: its own, or else that of a party that only differs in
// its villa or flight date. A row is left out if it's new, or if it or that party could be paired
// in two ways.
pub fn sent_keys(rows: [PartyKey], sent: [PartyKey]) -> Map<PartyKey, PartyKey> {
  (new_rows, missing) = (Unmatched(rows, sent), Unmatched(sent, rows))
  var found = Map.of(Set.of(rows).intersection(Set.of(sent)).keys(), key => (key, key))
  for row in new_rows.keys {
    if missing.like(row) is [only] and new_rows.like(only).size == 1 { found[row] = only }
  }

  found
}

type Unmatched { keys: List<PartyKey>, by_name_and_day: Map<(Text, Int), List<PartyKey>> }

fn Unmatched.new(own: [PartyKey], others: [PartyKey]) -> Unmatched {
  matched = Set.of(others)
  keys = own.filter(key => not matched.has(key))
  Unmatched {
    keys,
    by_name_and_day: keys.group_by(key => (key.name, key.flight_date.day_number())),
  }
}

// Those that differ from a key only in the villa, or only in the flight date, by one day.
fn Unmatched.like(self, key: PartyKey) -> List<PartyKey> {
  var alike = List<PartyKey>()
  for days_later in -1..=1 {
    namesakes =
      @by_name_and_day.get((key.name, key.flight_date.day_number() + days_later)) else continue
    alike.append(namesakes.filter(other => days_later == 0 or other.villa == key.villa))
  }

  alike
}
