// A host's run sheet: what to do for their parties in order of time, and then each party's journey.
import ./plan { Departure, Plan }
import ./staff
import ./timeline { Action }

// Hosts whose parties all lack a transfer get a sheet too.
pub fn hosts(plan: Plan) -> List<Text> {
  Set.of(plan.schedule().parties.map(party => party.host)).keys()
}

pub fn text(plan: Plan, host: Str) -> Text {
  var sheet = "{plan.resort_name}: run sheet for {host}\n"
  for stranded in plan.stranded() {
    if stranded.party.host == host { sheet.add("\n{staff.no_transfer(plan, stranded)}") }
  }

  departures = plan.departures().filter(departure => departure.party.host == host)
  sheet.add(tasks(plan, departures))
  for departure in departures { sheet.add(journey(plan, departure)) }
  sheet
}

fn tasks(plan: Plan, departures: [Departure]) -> Text {
  steps = departures
    .flat_map(each => timeline.preparations(each).map(step => (step, each.party.villa)))
    .sorted_by(((step, _)) => step.at)

  var text = ""
  for date, day in steps.group_by(((step, _)) => step.at.on(:island, plan.schedule().offset).date) {
    rows: List<List<Text>> = day.map(((step, villa)) => {
      [staff.time_on(plan, step.at, :island), "Villa {villa}", describe(step.action)]
    })

    text.add("\n{staff.date(date)}\n{staff.indented_table(rows)}")
  }

  text
}

fn journey(plan: Plan, departure: Departure) -> Text {
  rows: List<List<Text>> = timeline.journey(plan, departure).map(step => {
    [staff.date_and_time_on(plan, step.at, step.clock), describe(step.action)]
  })

  party = departure.party
  "\n{staff.party(party)}\n  The letter is in {party.language.english_name}.\n{staff.indented_table(rows)}"
}

fn describe(action: Action) -> Text {
  match action {
    :meal(meal, venue) => "Table for {meal.name} at {venue}"
    :bill(venue) => "Settle the bill at {venue}"
    :luggage => "Collect the luggage"
    :leave_villa => "Meet the guests at the villa"
    :at_jetty => "Be at the jetty"
    :packed_meal => "Hand over a packed meal (order it ahead)"
    :run_leaves(run) => "{run.name} ({run.mode.name}) leaves {staff.place(run.from)}"
    :run_arrives(run) => "{run.name} reaches {staff.place(run.to)}"
    :at_check_in => "Guests reach the check-in desks"
    :check_in_by => "Latest check-in"
    :flight_departs(flight) => "Flight {flight.name} departs"
  }
}
