// Holds each language to wording/, where every phrase stands beside the English that it translates.
// Those files are for a translator to read, so change them by hand, and not from the program's
// output.
import time
import ../language { Language }
import ../samples
import ./letter
import ./phrases { Phrase }

const wording = embed "wording/"

fn every_phrase() -> List<Phrase> {
  words: List<Phrase> = [
    :title,
    :villa("VILLA"),
    :replaces_earlier,
    :greeting("NAME"),
    :introduction,
    :be_ready,
    :island_time,
    :airport_time,
    :step(:meal(:breakfast, "VENUE")),
    :step(:meal(:lunch, "VENUE")),
    :step(:meal(:dinner, "VENUE")),
    :step(:bill("VENUE")),
    :step(:bill_at_villa),
    :step(:luggage),
    :step(:leave_villa),
    :step(:at_jetty),
    :step(:packed_meal),
    :step(:run_leaves(samples.boat("09:00"))),
    :step(:run_leaves(samples.seaplane("09:00"))),
    :step(:run_arrives(samples.boat("09:00", to: samples.platform))),
    :step(:run_arrives(samples.boat("09:00"))),
    :step(:at_check_in),
    :step(:check_in_by),
    :step(:flight_departs(samples.flight("12:00"))),
    :clocks_differ("ISLAND", "AIRPORT"),
    :clocks_agree,
    :closing,
    :signature("HOST"),
  ]

  // These have every month and every day of the week.
  days = [1, 6, 7, 12, 11, 16, 15, 20, 25, 24, 29, 28]
  words + List.filled_by(
    12,
    month => Phrase.date(time.Date.of(2027, month + 1, days[month]) else panic("that's a date")),
  )
}

// The marks that keep a name apart in Arabic can't be seen, so the files have brackets for them.
fn shown(language: Language, phrase: Phrase) -> Text {
  letter.say(language, phrase).replace("\u{2068}", "[").replace("\u{2069}", "]")
}

test "every phrase has the words that stand beside its English" {
  language = each(Language.all.filter(other => other != :en))
  (_, file) =
    wording.first_where(((name, _)) => name == "{language.name}.txt") else panic("no wording")
  lines = file.utf8_lossy().lines().map(line => Text(line))
  expect lines.size == every_phrase().size
  for index, phrase in every_phrase() {
    expect lines[index] == "{shown(:en, phrase)} | {shown(language, phrase)}"
  }
}

test "no two phrases of a language have the same words" {
  language = each(Language.all)
  expect Set.of(every_phrase().map(phrase => shown(language, phrase))).size == every_phrase().size
}
