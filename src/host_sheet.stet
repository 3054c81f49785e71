// A host's run sheet: what to do for their parties in order of time, and then each party's journey.
import time
import ./fields
import ./handout { Handout, Letter }
import ./plan { Departure, Plan }
import ./staff
import ./timeline { Action, Step }

// Hosts whose parties all lack a transfer get a sheet too, and so do those who only have a letter
// to take back.
pub fn hosts(plan: Plan, handout: Handout) -> List<Text> {
  var names = Set.of(plan.schedule().parties.map(party => party.host))
  names.extend(handout.taken_back.map(taken => taken.host))
  names.keys()
}

// A villa, whatever its case and spacing, on an island date.
pub type VillaDay { code: Text, date: time.Date }

fn VillaDay.new(villa: Str, date: time.Date) -> VillaDay {
  VillaDay { code: fields.code(villa), date }
}

// Where and when several parties have tasks, whoever their hosts are.
pub fn shared_villas(plan: Plan) -> Set<VillaDay> {
  var seen = Set<VillaDay>(), repeated = Set<VillaDay>()
  for departure in plan.departures() {
    for date in Set.of(timeline.preparations(departure).map(step => island_date(plan, step))) {
      day = VillaDay(departure.party.villa, date)
      if not seen.add(day) { repeated.add(day) }
    }
  }

  repeated
}

fn island_date(plan: Plan, step: Step) -> time.Date {
  step.at.on(:island, plan.schedule().offset).date
}

// A task in one of the `shared_days` ends with its party's name.
pub fn text(plan: Plan, host: Str, shared_days: Set<VillaDay>, handout: Handout) -> Text {
  var sheet = "{plan.resort_name}: run sheet for {host}\n"
  for stranded in plan.stranded() {
    if stranded.party.host == host { sheet.add("\n{staff.no_transfer(plan, stranded)}") }
  }

  var departures = List<Departure>()
  for letter in handout.letters {
    if letter.departure.party.host != host { continue }
    departures.push(letter.departure)
    if letter.is_overdue(plan.schedule()) {
      sheet.add("\n{staff.pickup_is_past(plan, letter.departure)}")
    }
  }

  if handout.is_revision { sheet.add(errands(handout, host)) }
  sheet.add(tasks(plan, departures, shared_days))
  for departure in departures { sheet.add(journey(plan, departure)) }
  sheet
}

fn errands(handout: Handout, host: Str) -> Text {
  var lines = List<Text>()
  for Letter { departure, delivery, .. } in handout.letters {
    party = departure.party
    if party.host != host { continue }
    verb = match delivery {
      :new => "Deliver"
      :replace => "Replace"
      :same => continue
    }

    lines.push(staff.errand(verb, party.villa, party.name))
  }

  for taken in handout.taken_back {
    if taken.host == host {
      lines.push(staff.errand("Take back", taken.entry.villa, taken.entry.name))
    }
  }

  if lines.is_empty() { "" } else { "\nLetters\n  {lines.join("  ")}" }
}

fn tasks(plan: Plan, departures: [Departure], shared_days: Set<VillaDay>) -> Text {
  steps = departures
    .flat_map(each => timeline.preparations(each).map(step => (step, each.party)))
    .sorted_by(((step, _)) => step.at)

  var text = ""
  for date, day in steps.group_by(((step, _)) => island_date(plan, step)) {
    rows: List<List<Text>> = day.map(((step, party)) => {
      var cells: List<Text> = [
        staff.time_on(plan, step.at, :island),
        "Villa {party.villa}",
        describe(step.action),
      ]
      if shared_days.has(VillaDay(party.villa, date)) { cells.push(party.name) }
      cells
    })

    text.add("\n{staff.date(date)}\n{staff.indented_table(rows)}")
  }

  text
}

fn journey(plan: Plan, departure: Departure) -> Text {
  rows: List<List<Text>> = timeline.journey(plan, departure).map(step => {
    [staff.date_and_time_on(plan, step.at, step.clock), describe(step.action)]
  })

  party = departure.party
  "\n{staff.party(party)}\n  The letter is in {party.language.english_name}.\n{staff.indented_table(rows)}"
}

fn describe(action: Action) -> Text {
  match action {
    :meal(meal, venue) => "Table for {meal.name} at {venue}"
    :bill(venue) => "Settle the bill at {venue}"
    :bill_at_villa => "Settle the bill at the villa"
    :luggage => "Collect the luggage"
    :leave_villa => "Meet the guests at the villa"
    :at_jetty => "Be at the jetty"
    :packed_meal => "Hand over a packed meal (order it ahead)"
    :run_leaves(run) => "{run.name} ({run.mode.name}) leaves {staff.place(run.from)}"
    :run_arrives(run) => "{run.name} reaches {staff.place(run.to)}"
    :at_check_in => "Guests reach the check-in desks"
    :check_in_by => "Latest check-in"
    :flight_departs(flight) => "Flight {flight.name} departs"
  }
}
