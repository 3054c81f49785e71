import ./samples

// Each party is written as a villa, a name and a day in January, as in "104 Ann 10".
fn key(party: Str) -> PartyKey {
  words = party.words().list()
  PartyKey(words[0], words[1], samples.date("2027-01-{words[2]}"))
}

// Each row that's found in the sent papers, and the party that it is.
fn paired(rows: [Str], sent: [Str]) -> Map<PartyKey, PartyKey> {
  sent_keys(rows.map(key), sent.map(key))
}

fn pairs(parties: [(Str, Str)]) -> Map<PartyKey, PartyKey> {
  Map.of(parties, ((row, sent)) => (key(row), key(sent)))
}

test "a party is paired if only its villa differs, or only its flight date by a day" {
  row = each("2 Ann 10", "2 ANN 10", "1 Ann 09", "1 Ann 11")
  expect paired([row], ["1 Ann 10"]) == pairs([(row, "1 Ann 10")])
}

test "any other change makes a new party" {
  expect paired([each("1 Bo 10", "2 Ann 11", "1 Ann 08", "1 Ann 12")], ["1 Ann 10"]).is_empty()
}

test "nobody is paired who could be in two ways" {
  other = each("3 Ann 10", "1 Ann 11")
  expect paired(["2 Ann 10", other], ["1 Ann 10"]).is_empty()
  expect paired(["1 Ann 10"], ["2 Ann 10", other]).is_empty()
}

test "a party that matches exactly is only itself, and doesn't stand in another's way" {
  expect paired(["1 Ann 10", "2 Ann 10"], ["1 Ann 10"]) == pairs([("1 Ann 10", "1 Ann 10")])
  expect paired(["1 Ann 10"], ["1 Ann 10", "2 Ann 10"]) == pairs([("1 Ann 10", "1 Ann 10")])
  expect paired(["1 Ann 10", "3 Ann 10"], ["1 Ann 10", "2 Ann 10"])
    == pairs([("1 Ann 10", "1 Ann 10"), ("3 Ann 10", "2 Ann 10")])
}
