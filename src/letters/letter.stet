// A party's departure letter, as a page to print.
import markup
import ../clocks { Instant, Offset, WallClock }
import ../language { Language }
import ../plan { Departure, Plan }
import ../timeline { Step }
import ./arabic
import ./chinese
import ./english
import ./french
import ./german
import ./italian
import ./japanese
import ./phrases { Phrase }
import ./russian
import ./spanish

const style: Html = embed "style.html"

pub fn say(language: Language, phrase: Phrase) -> Text {
  match language {
    :ar => arabic.say(phrase)
    :de => german.say(phrase)
    :en => english.say(phrase)
    :es => spanish.say(phrase)
    :fr => french.say(phrase)
    :it => italian.say(phrase)
    :ja => japanese.say(phrase)
    :ru => russian.say(phrase)
    :zh => chinese.say(phrase)
  }
}

type Writer { language: Language, offset: Offset }

fn Writer.say(self, phrase: Phrase) -> Text { say(@language, phrase) }

fn Writer.date(self, at: Instant, clock: WallClock) -> Text {
  @say(:date(at.on(clock, @offset).date))
}

fn Writer.time(self, at: Instant, clock: WallClock) -> Text {
  at.on(clock, @offset).labeled(@say(:island_time), @say(:airport_time))
}

// Each row has its own date, since the two clocks can be on different days.
fn Writer.rows(self, steps: [Step], clock: WallClock) -> List<Html> {
  var rows = List<Html>()
  for Step { at, action, .. } in steps.filter(step => step.clock == clock) {
    rows.push(
      "<tr><td>{@date(at, clock)}</td><th>{@time(at, clock)}</th><td>{@say(:step(action))}</td></tr>\n"
    )
  }

  rows
}

fn Writer.about_clocks(self, arrival: Instant) -> Phrase {
  claim (result is :clocks_agree) == (@offset == 0)

  if @offset == 0 { return :clocks_agree }
  :clocks_differ(@time(arrival, :island), @time(arrival, :airport))
}

pub fn page(plan: Plan, departure: Departure, is_replacement: Bool = false) -> Html {
  party = departure.party
  writer = Writer { language: party.language, offset: plan.schedule().offset }
  steps = timeline.preparations(departure) + timeline.journey(plan, departure)
  ready = departure.preparations.leaves_villa
  arrival = plan.runs_of(departure)[departure.legs.size - 1].arrives()
  title = "{writer.say(:title)} · {writer.say(:villa(party.villa))}"
  notice: Html = if is_replacement {
    "<p><strong>{writer.say(:replaces_earlier)}</strong></p>\n"
  } else {
    ""
  }

  """
    <!doctype html>
    <html lang="{party.language.name}" dir="{party.language.direction}">
    <meta charset="utf-8">
    <meta name="viewport" content="width=device-width">
    <title>{title}</title>
    {style}<header><h1>{plan.resort_name}</h1>{title}</header>
    {notice}<p>{writer.say(:greeting(party.name))}</p>
    <p>{writer.say(:introduction)}</p>
    <p class="ready">{writer.say(:be_ready)} <strong>{writer.date(ready, :island)} · {writer.time(ready, :island)}</strong></p>
    <table>
    {writer.rows(steps, :island)}</table>
    <p class="clocks">{writer.say(writer.about_clocks(arrival))}</p>
    <table>
    {writer.rows(steps, :airport)}</table>
    <p>{writer.say(:closing)}</p>
    <p>{writer.say(:signature(party.host))}</p>
    </html>

    """
}
