// Reads the finished papers back as their readers would, and compares them with each other.
import ./example
import ./language { Language }
import ./printed { section }

// What the letters call the island's clock and the airport's.
table clock_names(language: Language) -> (Str, Str) {
  :ar => ("بتوقيت الجزيرة", "بتوقيت المطار")
  :de => ("Inselzeit", "Flughafenzeit")
  :en => ("island time", "airport time")
  :es => ("hora de la isla", "hora del aeropuerto")
  :fr => ("heure de l’île", "heure de l’aéroport")
  :it => ("ora dell’isola", "ora dell’aeroporto")
  :ja => ("リゾート時間", "空港時間")
  :ru => ("по времени острова", "по времени аэропорта")
  :zh => ("岛上时间", "机场时间")
}

// Everything in the text that looks like a time, as in "09:30 island". Each has to name its clock.
fn times_in(text: Str, language: Language = :en) -> List<Text> {
  (island, airport) = clock_names(language)
  var times = List<Text>()
  for at in 2..text.size - 2 {
    if text[at] != ':' or not text[at - 1].is_digit() or not text[at + 1].is_digit() { continue }
    rest = text[at + 3..]
    expect rest.starts_with(" {island}") or rest.starts_with(" {airport}")
    times.push(
      "{text[at - 2..at + 3]} {if rest.starts_with(" {island}") { "island" } else { "airport" }}"
    )
  }

  times
}

pub fn first_papers(plan: Plan) -> List<Paper> { for_plan(plan, Handout(plan)) }

fn paper(papers: [Paper], name_ends: Str) -> Text {
  (papers.first_where(each => each.name.ends_with(name_ends)) else panic("no {name_ends}")).text
}

type Shift = Int where -180 <= it <= 180

test "a letter, its host's sheet and the jetty list give the same times" (
  offset: Shift,
  luggage_minutes: u8,
  language: Language,
) {
  plan = example.planned([
    (`airport": 60`, "airport\": {offset}"),
    (`"luggage_minutes": 20`, "\"luggage_minutes\": {luggage_minutes}"),
    (",de,", ",{language.name},"),
  ])
  papers = first_papers(plan)
  for each in papers.filter(each => each.name.ends_with(".txt")) { _ = times_in(each.text) }

  for party in plan.schedule().parties {
    sheet = paper(papers, "{party.host.lower_ascii()}.txt")
    if sheet.contains("NO TRANSFER for Villa {party.villa}") {
      expect not papers.any(each => each.name.ends_with("{party.villa}.html"))
      expect paper(papers, "jetty.txt").contains("NO TRANSFER for Villa {party.villa}")
      continue
    }

    letter = paper(papers, "{party.villa}.html")
    tasks = sheet.lines().filter(line => line.contains("  Villa {party.villa}  "))
    itinerary = section(sheet, "Villa {party.villa} (")
    journey = times_in(itinerary)
    rows = letter.lines().filter(line => line.starts_with("<tr>"))
    expect times_in(rows.join("\n"), party.language) == times_in(tasks.join("\n")) + journey

    expect times_in(letter, party.language)[0] == time_of(tasks, "Meet the guests")
    run = section(paper(papers, "jetty.txt"), "{first_run_in(itinerary)} (")
    expect run.contains("\n  {party.villa}  ")
    jetty = times_in(run)
    expect jetty[0] == journey[0]
    expect jetty[2..] == [time_of(tasks, "Collect the luggage"), time_of(tasks, "Be at the jetty")]
  }
}

// The name that follows the date and time in the journey's first step.
fn first_run_in(itinerary: Str) -> Text { itinerary.lines()[2].words().list()[5] }

fn time_of(tasks: [Str], words: Str) -> Text {
  times_in(tasks.first_where(line => line.contains(words)) else panic("no {words}"))[0]
}

test "two hosts whose names make the same file name each get a sheet" {
  papers = first_papers(example.planned([("Ibrahim", "Ali R"), ("Shifa", "Ali R.")]))
  expect paper(papers, "hosts/ali-r.txt").contains("run sheet for Ali R\n")
  expect paper(papers, "hosts/ali-r_2.txt").contains("run sheet for Ali R.\n")
}
