// The jetty's list: every run from the resort in order of time, with who and what goes on it.
import ./plan { Departure, Plan }
import ./schedule { Run }
import ./staff
import ./transfers

pub fn text(plan: Plan) -> Text {
  schedule = plan.schedule()
  var list = "{plan.resort_name}: jetty list\n"
  for stranded in plan.stranded() { list.add("\n{staff.no_transfer(plan, stranded)}") }

  boarding = plan.departures().group_by(departure => departure.legs[0])
  in_order = List
    .filled_by(schedule.runs.size, index => Size(index))
    .filter(index => schedule.runs[index].from == :resort)
    .sorted_by(index => schedule.runs[index].leaves)
  for index in in_order {
    run = schedule.runs[index]
    list.add("\n{heading(plan, run)}")
    if transfers.flies_in_the_dark(schedule, run) {
      list.add("  DO NOT BOARD: it would fly outside daylight\n")
    } else if boarding.get(index) is some(departures) {
      list.add(passengers(plan, run, departures))
    } else {
      list.add("  No departing guests\n")
    }
  }

  list
}

// Crews may keep either clock, so a run's departure is given on both.
fn heading(plan: Plan, run: Run) -> Text {
  """
    {run.name} ({run.mode.name}) to {staff.place(run.to)}
      Leaves {staff.date_and_time_on(plan, run.leaves, :island)}, which is {staff.date_and_time_on(plan, run.leaves, :airport)}

    """
}

fn passengers(plan: Plan, run: Run, departures: [Departure]) -> Text {
  var rows: List<List<Text>> = [
    ["Villa", "Guests", "Host", "Then", "Flight", "Packed meal", "Name"],
  ]
  for departure in departures {
    party = departure.party
    onward = plan.runs_of(departure)[1..].map(next => next.name)
    rows.push([
      party.villa,
      "{party.guests}",
      party.host,
      if onward.is_empty() { "-" } else { onward.join("+") },
      party.flight.name,
      if departure.preparations.sitting is none { "yes" } else { "no" },
      party.name,
    ])
  }

  // Pickups that differ get a column, which goes before the names.
  pickups = departures.map(each => staff.date_and_time_on(plan, each.preparations.luggage, :island))
  var shared_pickup = ""
  if pickups.all(pickup => pickup == pickups[0]) {
    shared_pickup = "  Luggage is collected {pickups[0]}\n"
  } else {
    column = rows[0].size - 1
    rows[0].insert(column, "Luggage is collected")
    for index, pickup in pickups { rows[index + 1].insert(column, pickup) }
  }

  // This is the same for every party on a run.
  at_jetty = departures[0].preparations.at_jetty
  shared_pickup + """
      Guests are at the jetty {staff.date_and_time_on(plan, at_jetty, :island)}
      {departures.sum(each => each.party.guests)} of {run.seats} seats are taken
    {staff.indented_table(rows)}
    """
}
