// Revises a small, busy day again and again, each time from the last papers, and compares each
// revision with a model. The model is written from the rules in README.md and NOTES.md, and has
// its own memory of the letters.
import random { Rng }
import ./example
import ./handout { Handout }
import ./pairing { PartyKey }
import ./plan { Plan, Stranded }
import ./printed { papers_by_name }
import ./record
import ./resort { Resort }
import ./revision { Revision, Sent }
import ./samples
import ./schedule { Kept, Party, Run, Schedule }
import ./summary
import ./timeline

// A run whose name starts with D goes to the platform, and one with P goes on from there.
const run_names = ["B1", "B2", "B3", "D1", "D2", "P1", "P2"]
const kept_names = ["B1", "B2", "D1+P1"]
const party_names = ["Ann", "Bo", "Cy"]
const party_count = 7

// The model has its own copy of the settings in samples.day and example/resort.json.
const connection_minutes = 15
const boat_to_check_in_minutes = 10
const longest_journey_minutes = 600
const boarding_minutes = 15
const usual_minutes_to_jetty = 10
const luggage_minutes = 20

// Every run is a boat that takes this long.
const run_minutes = 30

fn list_run(edit day: Schedule, name: Str, edit rng: Rng) {
  var run = Run { ..samples.boat("06:00", run_minutes, 2 + rng.below(5)), name }
  run.leaves = run.leaves.plus(15 * rng.below(24))
  if name.starts_with("D") { run.to = samples.platform }
  if name.starts_with("P") { run.from = samples.platform }
  day.runs.push(run)
}

fn list_party(edit day: Schedule, villa: Int, edit rng: Rng) {
  var party = Party {
    ..samples.party(1 + rng.below(3), "10:00"),
    villa: "{villa}",
    name: party_names[villa % party_names.size],
    host: "h{rng.below(3)}",
  }

  party.flight.check_in_by = party.flight.check_in_by.plus(60 * rng.below(8))
  if rng.below(2) == 0 { party.villa_to_jetty_minutes = 5 * rng.below(19) }
  if rng.below(4) == 0 {
    party.kept = Kept { runs: kept_names[rng.below(3)], date: samples.date("2027-01-10") }
  }

  day.parties.push(party)
}

// Removes a run and a party, and usually lists each again with other details.
fn change_some(edit day: Schedule, edit rng: Rng) {
  name = run_names[rng.below(run_names.size)]
  day.runs.retain(run => run.name != name)
  if rng.below(3) > 0 { list_run(edit day, name, edit rng) }

  villa = rng.below(party_count)
  day.parties.retain(party => party.villa != "{villa}")
  if rng.below(3) > 0 { list_party(edit day, villa, edit rng) }
}

// Gives a run from the platform the other one's name, which is then no longer listed.
fn rename_a_connection(edit day: Schedule, edit rng: Rng) {
  (from, to) = if rng.below(2) == 0 { ("P1", "P2") } else { ("P2", "P1") }
  day.runs.retain(run => run.name != to)
  if edit day.runs.first_where(each => each.name == from) is some(run) { run.name = to }
}

// Gives some parties an empty villa, another flight date, or both. Their check-in times stay.
fn move_some(edit day: Schedule, edit rng: Rng) {
  for index in 0..day.parties.size {
    villa = "{rng.below(party_count + 3)}"
    if rng.below(5) == 0 and day.parties.all(party => party.villa != villa) {
      day.parties[index].villa = villa
    }

    edit flight = day.parties[index].flight
    if rng.below(8) == 0 {
      flight.departs = flight.check_in_by.plus(120 + 1440 * rng.below(3))
    }
  }
}

data Who { villa: Text, name: Text, day: Int }

fn who(party: Party) -> Who {
  Who { villa: party.villa, name: party.name, day: party.flight.departs.minute / 1440 }
}

fn Who.is_like(self, other: Who) -> Bool {
  @name == other.name and Int(@villa != other.villa) + (@day - other.day).abs() == 1
}

// What a party was last told. Times are minutes on the airport's clock.
data Told {
  villa: Text,
  guests: Int,
  runs: List<Text>,
  given_at: Int,
  has_left: Bool,
  letter: Text?,
  host: Text,
}

// `told` is in the order of the last summary.
data Model { now: Int, told: Map<Who, Told> }

// Files what each party was told under its present villa and flight date.
fn Model.recognize(edit self, day: Schedule) {
  listed = day.parties.map(who)
  strangers = listed.filter(row => not @told.has(row))
  missing = @told.keys().filter(sent => not listed.has(sent))
  @told = Map.of(@told.keys(), sent => {
    rows = strangers.filter(row => missing.has(sent) and row.is_like(sent))
    is_paired = rows.size == 1 and missing.count(other => other.is_like(rows[0])) == 1
    (if is_paired { rows[0] } else { sent }, @told[sent])
  })
}

fn names(runs: [Run]) -> List<Text> { runs.map(run => Text(run.name)) }

fn Model.holds(self, party: Party, way: [Run]) -> Bool { @told.get(who(party))?.runs == names(way) }

// The party is on the island, and its letter has it get ready for this way's first run.
fn Model.is_ready_for(self, party: Party, way: [Run]) -> Bool {
  @told.get(who(party)) is some(told) and not told.has_left and told.runs[0] == way[0].name
}

fn Model.has_left(self, party: Party) -> Bool { @told.get(who(party))?.has_left else false }

fn Model.is_bound(self, party: Party) -> Bool {
  @has_left(party) and (party.kept is none or party.kept?.runs == @told[who(party)].runs.join("+"))
}

fn minutes_to_jetty(party: Party) -> Int {
  party.villa_to_jetty_minutes else usual_minutes_to_jetty
}

// The chains of runs that a party may take, whether or not they have room.
fn Model.ways(self, day: Schedule, party: Party) -> List<List<Run>> {
  var ways = List<List<Run>>()
  for first in day.runs.filter(run => run.from == :resort) {
    if first.to == :airport { ways.push([first]) }
    for next in day.runs {
      connects = next.leaves >= first.leaves.plus(run_minutes + connection_minutes)
      if next.from == first.to and connects { ways.push([first, next]) }
    }
  }

  deadline = party.flight.check_in_by.minute
  ways.filter(way => {
    start = way[0].leaves.minute
    luggage = start - boarding_minutes - minutes_to_jetty(party) - luggage_minutes
    at_desks = way[way.size - 1].leaves.minute + run_minutes + boat_to_check_in_minutes
    at_desks <= deadline <= start + longest_journey_minutes
      and (party.kept is none or party.kept?.runs == names(way).join("+"))
      and (@holds(party, way)
        or @is_ready_for(party, way)
        or (not @is_bound(party) and luggage >= @now))
  })
}

// The seats that would be left on each run, or none if the party doesn't fit.
fn after(free: Map<Text, Int>, party: Party, way: [Run]) -> Map<Text, Int>? {
  var left = copy free
  for run in way { left[run.name] -= party.guests }
  if way.all(run => left[run.name] >= 0) { left } else { none }
}

fn Model.can_all_go(self, day: Schedule, parties: [Party], free: Map<Text, Int>) -> Bool {
  party = parties.first() else return true
  @ways(day, party)
    .any(way => after(free, party, way) is some(left) and @can_all_go(day, parties[1..], left))
}

// The guests on a run who have left, and are no longer listed.
fn Model.unlisted_on(self, run: Run, day: Schedule) -> Int {
  @told.keys().filter(key => not day.parties.map(who).has(key)).sum(key => {
    told = @told[key]
    if told.has_left and told.runs.has(run.name) { told.guests } else { 0 }
  })
}

fn Model.check_seats(self, plan: Plan) {
  day = plan.schedule()
  booked = Map.of(plan.departures(), each => (each.party.villa, plan.runs_of(each)))

  // Whoever is booked on a run finds a seat, when all who are on their way to it have come.
  for run in day.runs {
    guests = day.parties
      .filter(party => booked.get(party.villa) is some(way) and way.has(run))
      .sum(party => party.guests)
    expect guests == 0 or guests + @unlisted_on(run, day) <= run.seats
  }

  var free = Map.of(day.runs, run => (Text(run.name), run.seats - @unlisted_on(run, day)))
  var rest = List<Party>()
  for party in day.parties.sorted_by(
    each => (not @has_left(each), each.kept is none, each.flight.check_in_by, -each.guests)
  ) {
    own = @ways(day, party).filter(way => party.kept is not none or @holds(party, way))
    if own.first() is some(way) and after(free, party, way) is some(left) {
      expect booked.get(party.villa) == way
      free = left
    } else {
      rest.push(party)
    }
  }

  var going = List<Party>()
  for party in rest {
    expect booked.has(party.villa) == @can_all_go(day, going + [party], free)
    way = booked.get(party.villa) else continue
    expect @ways(day, party).has(way)
    going.push(party)
  }

  for Stranded { party, obstacle } in plan.stranded() {
    expect obstacle.message.contains("already left") == @is_bound(party)
    if obstacle.message.contains("too late") {
      expect @ways(day, party).all(way => way.any(run => run.seats < party.guests))
    }
  }
}

const notice = "<p><strong>This letter replaces the earlier letter.</strong></p>\n"

// Checks each party's times and what the staff are told of its letter, and then remembers them.
fn Model.hand_out(edit self, plan: Plan, printed: Map<Text, Text>, shown: Str, is_revision: Bool) {
  lines = shown.lines()[1..]
  var told = Map<Who, Told>(), errands = List<(Text, Text)>()
  for index, departure in plan.departures() {
    party = departure.party
    stays = @holds(party, plan.runs_of(departure))
    keeps_times = stays or @is_ready_for(party, plan.runs_of(departure))
    given_at = if keeps_times { @told[who(party)].given_at } else { @now }
    for step in timeline.preparations(departure) {
      if not keeps_times or step.action is :bill(_) | :meal(_, _) {
        expect step.at.minute >= given_at
      }
    }

    before = departure.preparations
    expect before.at_jetty == plan.runs_of(departure)[0].leaves.minus(boarding_minutes)
    expect before.leaves_villa == before.at_jetty.minus(minutes_to_jetty(party))
    expect before.luggage == before.leaves_villa.minus(luggage_minutes)

    letter = printed["letters/2027-01-10-villa-{party.villa}.html"]
    match @told.get(who(party))?.letter {
      none => {
        expect lines[index].ends_with("  new") == is_revision and not letter.contains(notice)
        if is_revision {
          errands.push((party.host, "Deliver the letter for Villa {party.villa}: {party.name}"))
        }
      }
      some(had) if had.replace(notice, "") == letter.replace(notice, "") =>
        expect lines[index].ends_with("  same") and letter == had
      some(_) => {
        expect lines[index].ends_with("  replace") and letter.contains(notice)
        errands.push((party.host, "Replace the letter for Villa {party.villa}: {party.name}"))
      }
    }

    told[who(party)] = Told {
      villa: party.villa,
      guests: party.guests,
      runs: names(plan.runs_of(departure)),
      given_at,
      has_left: stays and @has_left(party),
      letter,
      host: party.host,
    }
  }

  var taken_back = List<Text>()
  for key, earlier in @told {
    if told.has(key) { continue }
    if earlier.has_left { told[key] = Told { ..earlier, letter: none } }
    if earlier.letter is none { continue }
    line = "Take back the letter for Villa {earlier.villa}: {key.name}"
    taken_back.push(line)
    errands.push(
      (
        plan.schedule().parties.first_where(party => who(party) == key)?.host else earlier.host,
        line,
      )
    )
  }

  expect lines[plan.departures().size..].join("\n") == taken_back.join("\n")
  for (host, line) in errands { expect printed["hosts/{host}.txt"].contains(line) }
  expect printed.values().sum(text => text.count(" the letter for Villa")) == errands.size
  @told = told
}

// Staff are warned of each letter to hand over whose luggage pickup is past, and of no other.
fn Model.check_warnings(self, plan: Plan, printed: Map<Text, Text>, shown: Str, warnings: Str) {
  var due = 0
  for index, departure in plan.departures() {
    party = departure.party
    if shown.lines()[index + 1].ends_with("  same") { continue }
    if departure.preparations.luggage.minute >= @now { continue }
    due += 1
    for text in [warnings, printed["hosts/{party.host}.txt"]] {
      expect text.lines().any(line => {
        ["Villa {party.villa} ", "{party.name}", "already past"].all(words => line.contains(words))
      })
    }
  }

  expect warnings.count("already past") == due
  expect printed.values().sum(text => text.count("already past")) == due
}

fn sent_in(printed: Map<Text, Text>) -> Map<PartyKey, Sent> {
  Map.of(record.parse(printed[record.file_name]).parties, entry => {
    (
      PartyKey(entry.villa, entry.name, entry.flight_date),
      Sent { entry, text: entry.letter.map(name => printed[name]) },
    )
  })
}

fn check_revisions(seed: Int) {
  var rng = random.new(seed), day = samples.day([])
  for name in run_names { list_run(edit day, name, edit rng) }
  for villa in 0..party_count { list_party(edit day, villa, edit rng) }
  place = Resort {
    name: "Resort",
    offset: day.offset,
    times: day.times,
    routine: example.planned().routine,
  }

  first = Plan(place, day)
  var printed = papers_by_name(first)
  var model = Model { now: 0, told: Map() }, minute = 5 * 60
  model.hand_out(first, printed, summary.text(first, Handout(first)), is_revision: false)
  for _ in 0..8 {
    change_some(edit day, edit rng)
    move_some(edit day, edit rng)
    if rng.below(3) == 0 { rename_a_connection(edit day, edit rng) }
    model.recognize(day)
    minute += 15 * rng.below(8)
    model.now = samples.at("00:00").minute + minute - day.offset
    for key in model.told.keys() {
      edit told = model.told[key]
      if day.runs.any(run => run.name == told.runs[0] and run.leaves.minute < model.now) {
        told.has_left = true
      }
    }

    now = samples.island_time("2027-01-10 {minute / 60}:{(minute % 60).zero_pad(2)}")
    revision = Revision { now, sent: sent_in(printed) }
    next = Plan(place, revision.applied_to(day, place.routine.allowances))
    handout = Handout(next, revision)
    printed = papers_by_name(next, revision)
    model.check_seats(next)
    shown = summary.text(next, handout)
    model.check_warnings(next, printed, shown, summary.warnings(next, handout))
    model.hand_out(next, printed, shown, is_revision: true)
  }
}

test "a day's revisions agree with the model" (seed: u16) { check_revisions(seed) }

// Some mistakes only show on a few days in a hundred, and a quick run draws fewer than that.
test "so do those of five hundred more days" { check_revisions(each(0..500)) }
