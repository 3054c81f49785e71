// Compares a revised plan's letters with those that were handed out.
import ./fields
import ./letters/letter
import ./pairing { PartyKey }
import ./plan { Departure, Plan }
import ./record { Entry }
import ./revision { Revision, Sent }
import ./schedule { Party }

pub type Delivery = new | same | replace

pub data Letter { party: Party, key: PartyKey?, delivery: Delivery, text: Text }

// `host` is the party's, or its former one if it's no longer listed, spelled as on today's sheet.
pub data TakenBack { entry: Entry, host: Text }

pub data Changes {
  letters: List<Letter>,        // one for each of the plan's departures, in their order
  taken_back: List<TakenBack>,  // in the sent summary's order
  overdue: List<Departure>,     // those with a letter to hand over, whose luggage pickup is past
  left_without_letters: List<Entry>,
}

pub fn Changes.new(plan: Plan, revised: Revision) -> Changes {
  // Every sent letter is word for word its party's new one, or is to be replaced or taken back.
  claim every key, sent in revised.sent {
    if sent.text is some(text) {
      (any taken in result.taken_back { taken.entry == sent.entry }) or any own in result.letters {
        own.key == key and (own.delivery == :replace or own.text == text)
      }
    }
  }

  now = revised.now.instant(plan.schedule().offset)
  var letters = List<Letter>(), leaving = Set<PartyKey?>(), overdue = List<Departure>()
  for departure in plan.departures() {
    invariant every key in leaving {
      any own in letters { own.key == key }
    }

    invariant every own in letters {
      if own.key is some(key) and revised.sent.get(key)?.text is some(text) {
        own.delivery == :replace or own.text == text
      }
    }

    key = departure.party.sent_key()
    next =
      Letter(plan, departure, key, if key is some(known) { revised.sent[known].text } else { none })
    if next.delivery != :same and departure.preparations.luggage < now { overdue.push(departure) }
    letters.push(next)
    leaving.add(key)
  }

  var spellings = fields.Spellings {}, hosts = Map<PartyKey?, Text>()
  for party in plan.schedule().parties { hosts[party.sent_key()] = spellings.first(party.host) }

  var taken_back = List<TakenBack>()
  for key, sent in revised.sent {
    if sent.text is none or leaving.has(key) { continue }
    host: Text = hosts.get(key) else spellings.first(sent.entry.host)
    taken_back.push(TakenBack { entry: sent.entry, host })
  }

  Changes { letters, taken_back, overdue, left_without_letters: revised.left_without_letters(plan) }
}

fn Letter.new(plan: Plan, departure: Departure, key: PartyKey?, sent: Text?) -> Letter {
  claim result.party == departure.party and result.key == key
  claim (result.delivery == :new) == (sent is none)
  claim (result.delivery == :same) == (sent == result.text)

  party = departure.party
  first = letter.page(plan, departure).into_text()
  had = sent else return Letter { party, key, delivery: :new, text: first }
  if had == first { return Letter { party, key, delivery: :same, text: first } }
  text = letter.page(plan, departure, is_replacement: true).into_text()
  Letter { party, key, delivery: if had == text { :same } else { :replace }, text }
}
