// The letters for a plan, and what the staff have to do with them and with any that were sent.
import ./fields
import ./file_names { FileNames }
import ./letters/letter
import ./pairing { PartyKey }
import ./plan { Departure, Plan }
import ./record { Entry }
import ./revision { Revision, Sent }
import ./schedule { Schedule }

pub type Delivery = new | same | replace

pub data Letter { departure: Departure, file_name: Text, delivery: Delivery, text: Text }

// `host` is the party's, or its former one if it's no longer listed, spelled as on today's sheet.
pub data TakenBack { entry: Entry, host: Text }

pub data Handout {
  letters: List<Letter>,  // in the order in which the parties leave
  taken_back: List<TakenBack>,  // in the sent summary's order
  is_revision: Bool,  // If it isn't, every letter is new, and the staff's papers don't say so.
}

pub fn Handout.new(plan: Plan, revision: Revision? = none) -> Handout {
  claim if revision is some(Revision { sent, .. }) { result.accounts_for(sent) }

  Revision { sent, .. } = revision
    else return Handout { letters: letters_for(plan, Map()), taken_back: [], is_revision: false }

  letters = letters_for(plan, sent)
  Handout { letters, taken_back: to_take_back(plan, letters, sent), is_revision: true }
}

// Every sent letter is word for word its party's new one, or is to be replaced or taken back.
spec fn Handout.accounts_for(self, sent: Map<PartyKey, Sent>) -> Bool {
  every key, earlier in sent {
    if earlier.text is some(text) {
      (any taken in @taken_back { taken.entry == earlier.entry }) or any own in @letters {
        own.departure.party.sent_key() == key and (own.delivery == :replace or own.text == text)
      }
    }
  }
}

spec fn Letter.is_marked_against(self, sent: Map<PartyKey, Sent>) -> Bool {
  if @departure.party.sent_key() is some(key) and sent.get(key)?.text is some(text) {
    @delivery == :replace or @text == text
  }
}

fn letters_for(plan: Plan, sent: Map<PartyKey, Sent>) -> List<Letter> {
  claim every own in result { own.is_marked_against(sent) }

  var letters = List<Letter>(), names = FileNames()
  for departure in plan.departures() {
    had = if departure.party.sent_key() is some(key) { sent[key].text } else { none }
    date = departure.preparations.leaves_villa.on(:island, plan.schedule().offset).date
    letters.push(Letter(plan, departure, names.for_letter(date, departure.party.villa), had))
  }

  letters
}

fn Letter.new(plan: Plan, departure: Departure, file_name: Str, sent: Text?) -> Letter {
  claim result.departure == departure
  claim (result.delivery == :new) == (sent is none)
  claim (result.delivery == :same) == (sent == result.text)

  first = letter.page(plan, departure).into_text()
  had = sent else return Letter { departure, file_name, delivery: :new, text: first }
  if had == first {
    return Letter { departure, file_name, delivery: :same, text: first }
  }

  text = letter.page(plan, departure, is_replacement: true).into_text()
  Letter { departure, file_name, delivery: if had == text { :same } else { :replace }, text }
}

// It has to be handed over in a revision, but its luggage pickup is already past.
pub fn Letter.is_overdue(self, schedule: Schedule) -> Bool {
  cutoff = schedule.cutoff else return false
  @delivery != :same and @departure.preparations.luggage < cutoff.now.instant(schedule.offset)
}

fn to_take_back(plan: Plan, letters: [Letter], sent: Map<PartyKey, Sent>) -> List<TakenBack> {
  claim every key, earlier in sent {
    earlier.text is none
      or (any taken in result { taken.entry == earlier.entry })
      or any own in letters { own.departure.party.sent_key() == key }
  }

  var spellings = fields.Spellings {}, hosts = Map<PartyKey, Text>()
  for party in plan.schedule().parties {
    host = spellings.first(party.host)
    if party.sent_key() is some(key) { hosts[key] = host }
  }

  leaving = Set.of(letters.filter_map(own => own.departure.party.sent_key()))
  var taken_back = List<TakenBack>()
  for key, earlier in sent {
    if earlier.text is none or leaving.has(key) { continue }
    host: Text = hosts.get(key) else spellings.first(earlier.entry.host)
    taken_back.push(TakenBack { entry: earlier.entry, host })
  }

  taken_back
}
