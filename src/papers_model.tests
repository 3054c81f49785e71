// Compares every date and time in the papers with a model of what each should say, on days that
// cross midnight on either clock. The model starts from the Plan, whose times are proved, and
// shares no code with the timeline, the clocks' readings or the papers.
import time
import ./clocks { Instant, Minutes, Offset, WallClock }
import ./example
import ./handout { Handout }
import ./plan { Departure, Plan }
import ./printed { papers_by_name, section }
import ./resort { Resort }
import ./routine { Routine }
import ./schedule { Allowances }
import ./summary

// The example in English, with its runs, flights and daylight all moved by `shift` minutes. That
// changes nobody's transfer, so every party has a letter to check. `to_jetty` has the first
// parties' own minutes.
fn moved_example(
  shift: Int,
  offset: Offset,
  allowances: Allowances? = none,
  to_jetty: [Minutes?] = [],
) -> Plan {
  usual = example.planned()
  var day = copy usual.schedule()
  day.offset = offset
  for edit run in day.runs { run.leaves = run.leaves.plus(shift) }
  for edit light in day.daylight {
    light.first_light = light.first_light.plus(shift)
    light.last_light = light.last_light.plus(shift)
  }

  for edit party in day.parties {
    party.language = :en
    party.flight.departs = party.flight.departs.plus(shift)
    party.flight.check_in_by = party.flight.check_in_by.plus(shift)
  }

  for index, minutes in to_jetty { day.parties[index].villa_to_jetty_minutes = minutes }

  ways = Routine { ..usual.routine, allowances: allowances else usual.routine.allowances }
  Plan(Resort { name: "Resort", offset, times: day.times, routine: ways }, day)
}

data Stamp { date: time.Date, time: Text }

fn stamp(plan: Plan, at: Instant, clock: WallClock) -> Stamp {
  shown = at.minute + if clock == :island { plan.schedule().offset } else { 0 }
  minute = shown.floor_mod(1440)
  Stamp {
    date: time.Date.from_day_number(shown.floor_div(1440)),
    time: "{(minute / 60).zero_pad(2)}:{(minute % 60).zero_pad(2)} {clock.name} time",
  }
}

const weekdays = ["Monday", "Tuesday", "Wednesday", "Thursday", "Friday", "Saturday", "Sunday"]

fn Stamp.guest_date(self) -> Text {
  "{weekdays[@date.weekday() - 1]} {@date.day} {time.month_names[@date.month - 1]} {@date.year}"
}

fn Stamp.staff_date(self) -> Text { "{weekdays[@date.weekday() - 1][..3]} {@date}" }

fn Stamp.for_staff(self) -> Text { "{@staff_date()} {@time}" }

// Something that happens, with words that its line has to have for the guests and for their host.
data Event { at: Instant, clock: WallClock, guest_words: Text, host_words: Text }

fn Event.new(at: Instant, clock: WallClock, guest_words: Str, host_words: Str) -> Event {
  Event { at, clock, guest_words, host_words }
}

fn tasks(departure: Departure) -> List<Event> {
  before = departure.preparations
  events: List<Event> = [
    match before.bill {
      some(visit) => Event(visit.starts, :island, "bill at Palm Lounge", "bill at Palm Lounge")
      none => Event(before.luggage, :island, "bill at your villa", "bill at the villa")
    },
    Event(before.luggage, :island, "your luggage", "the luggage"),
    Event(before.leaves_villa, :island, "meets you", "Meet the guests"),
    Event(before.at_jetty, :island, "the jetty", "the jetty"),
    match before.sitting {
      some(meal) => Event(meal.visit.starts, :island, meal.visit.venue.name, meal.meal.name)
      none => Event(before.at_jetty, :island, "packed meal", "packed meal")
    },
  ]
  events.sorted_by(event => event.at)
}

fn journey(plan: Plan, departure: Departure) -> List<Event> {
  var events = List<Event>()
  for leg in departure.legs {
    run = plan.schedule().runs[leg]
    arrives = run.leaves.plus(run.minutes)
    events.push(Event(run.leaves, :island, "{run.name} departs", "{run.name} ({run.mode.name})"))
    events.push(match run.to {
      :stop(stop) => Event(arrives, :island, "change at {stop}", "{run.name} reaches {stop}")
      else => Event(arrives, :airport, "at the airport", "{run.name} reaches the airport")
    })
  }

  flight = departure.party.flight
  events + [
    Event(departure.at_check_in, :airport, "check-in desks", "check-in desks"),
    Event(flight.check_in_by, :airport, "Latest check-in", "Latest check-in"),
    Event(flight.departs, :airport, "{flight.name} departs", "{flight.name} departs"),
  ]
}

// A text's lines, each with single spaces and no indent.
fn lines_of(text: Str) -> List<Text> { text.lines().map(line => line.words().list().join(" ")) }

fn check_letter(plan: Plan, departure: Departure, letter: Str) {
  expect letter.contains("<p>Dear {departure.party.name},</p>")
  expect letter.contains("<p>{departure.party.host}, your villa host</p>")

  ready = stamp(plan, departure.preparations.leaves_villa, :island)
  expect letter.contains("<strong>{ready.guest_date()} · {ready.time}</strong>")

  arrives = plan.schedule().runs[departure.legs[departure.legs.size - 1]].arrives()
  on_both = "{stamp(plan, arrives, :island).time} is {stamp(plan, arrives, :airport).time}"
  clocks_agree = plan.schedule().offset == 0
  expect letter.contains("keeps the same time") == clocks_agree
  expect letter.contains("change your watch on the way: {on_both}.") == not clocks_agree

  events = tasks(departure) + journey(plan, departure)
  rows = letter.lines().filter(line => line.starts_with("<tr>"))
  expect rows.size == events.size
  for index, event in events {
    shown = stamp(plan, event.at, event.clock)
    expect rows[index].cut_text("</th>").0 == "<tr><td>{shown.guest_date()}</td><th>{shown.time}"
    expect rows[index].contains(event.guest_words)
  }
}

fn check_tasks(plan: Plan, departure: Departure, sheet: Str) {
  // Each of the party's tasks, after the heading that it's under.
  var rows = List<Text>(), heading = ""
  for line in sheet.lines() {
    if not line.starts_with(" ") { heading = line }
    if line.contains("  Villa {departure.party.villa}  ") { rows.push("{heading} {line.trim()}") }
  }

  check_staff_rows(plan, rows, tasks(departure))
}

fn check_staff_rows(plan: Plan, rows: [Text], events: [Event]) {
  expect rows.size == events.size
  for index, event in events {
    expect rows[index].starts_with(stamp(plan, event.at, event.clock).for_staff())
    expect rows[index].contains(event.host_words)
  }
}

fn check_jetty(plan: Plan, departure: Departure, jetty: Str) {
  Departure { party, legs, preparations: before, .. } = departure
  run = plan.schedule().runs[legs[0]]
  lines = lines_of(section(jetty, "{run.name} ("))
  var expected: List<Text> = [
    "Leaves {stamp(plan, run.leaves, :island).for_staff()}, which is {stamp(plan, run.leaves, :airport).for_staff()}",
    "Guests are at the jetty {stamp(plan, before.at_jetty, :island).for_staff()}",
  ]

  // The party's pickup is given once, for its whole run or else in its own row.
  pickup = stamp(plan, before.luggage, :island).for_staff()
  is_shared = plan.departures()
    .all(other => other.legs[0] != legs[0] or other.preparations.luggage == before.luggage)
  if is_shared { expected.insert(1, "Luggage is collected {pickup}") }
  expect lines[1..1 + expected.size] == expected

  ending: Text = if is_shared { party.name } else { "{pickup} {party.name}" }
  onward = if legs.size == 1 { "-" } else { plan.schedule().runs[legs[1]].name }
  packed = if before.sitting is none { "yes" } else { "no" }
  row = "{party.villa} {party.guests} {party.host} {onward} {party.flight.name} {packed} {ending}"
  expect lines.has(row)
  expect lines_of(jetty).count(line => line == row) == 1
}

fn check_papers(plan: Plan) {
  printed = papers_by_name(plan)
  shown = summary.text(plan, Handout(plan))
  expect plan.stranded().is_empty()
  for outcome in plan.outcomes {
    :leaving(departure) = outcome else continue
    party = departure.party
    ready = stamp(plan, departure.preparations.leaves_villa, :island)
    check_letter(plan, departure, printed["letters/{ready.date}-villa-{party.villa}.html"])

    sheet = printed["hosts/{party.host.lower_ascii()}.txt"]
    check_tasks(plan, departure, sheet)
    journey_rows = lines_of(section(sheet, "Villa {party.villa} ("))[2..]
    check_staff_rows(plan, journey_rows, journey(plan, departure))
    check_jetty(plan, departure, printed["jetty.txt"])

    leaves = stamp(plan, plan.schedule().runs[departure.legs[0]].leaves, :island)
    expect shown.lines()
      .any(line => line.starts_with(party.villa) and line.ends_with(leaves.for_staff()))
  }
}

test "every date and time is right, whichever hour the day's runs start at" {
  check_papers(moved_example(60 * each(0..24), each(-90, 0, 60)))
}

type Shift = Int where 0 <= it <= 2 * 366 * 1440

test "every date and time is right, on any day, for any offset and allowances" (
  shift: Shift,
  offset: Offset,
  allowances: Allowances,
) {
  check_papers(moved_example(shift, offset, allowances))
}

test "every date and time is right when parties have their own minutes to the jetty" (
  shift: Shift,
  offset: Offset,
  to_jetty: [Minutes?; 9],
) {
  check_papers(moved_example(shift, offset, to_jetty: to_jetty))
}
