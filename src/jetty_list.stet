// The jetty's list: every run from the resort in order of time, with who and what goes on it.
import ./plan { Departure, Plan }
import ./schedule { Run }
import ./staff
import ./transfers

pub fn text(plan: Plan) -> Text {
  schedule = plan.schedule()
  var list = "{plan.resort_name}: jetty list\n"
  for stranded in plan.stranded() { list.add("\n{staff.no_transfer(plan, stranded)}") }

  boarding = plan.departures().group_by(departure => departure.legs[0])
  in_order = List
    .filled_by(schedule.runs.size, index => Size(index))
    .filter(index => schedule.runs[index].from == :resort)
    .sorted_by(index => schedule.runs[index].leaves)
  for index in in_order {
    run = schedule.runs[index]
    list.add("\n{heading(plan, run)}")
    if transfers.flies_in_the_dark(schedule, run) {
      list.add("  DO NOT BOARD: it would fly outside daylight\n")
    } else if boarding.get(index) is some(departures) {
      list.add(passengers(plan, run, departures))
    } else {
      list.add("  No departing guests\n")
    }
  }

  list
}

// Crews may keep either clock, so a run's departure is given on both.
fn heading(plan: Plan, run: Run) -> Text {
  """
    {run.name} ({run.mode.name}) to {staff.place(run.to)}
      Leaves {staff.date_and_time_on(plan, run.leaves, :island)}, which is {staff.date_and_time_on(plan, run.leaves, :airport)}

    """
}

fn passengers(plan: Plan, run: Run, departures: [Departure]) -> Text {
  // These are the same for every party on a run.
  before = departures[0].preparations
  var rows: List<List<Text>> = [
    ["Villa", "Guests", "Host", "Then", "Flight", "Packed meal", "Name"],
  ]
  for departure in departures {
    party = departure.party
    onward = plan.runs_of(departure)[1..].map(next => next.name)
    rows.push([
      party.villa,
      "{party.guests}",
      party.host,
      if onward.is_empty() { "-" } else { onward.join("+") },
      party.flight.name,
      if departure.preparations.sitting is none { "yes" } else { "no" },
      party.name,
    ])
  }

  """
      Luggage is collected {staff.date_and_time_on(plan, before.luggage, :island)}
      Guests are at the jetty {staff.date_and_time_on(plan, before.at_jetty, :island)}
      {departures.sum(each => each.party.guests)} of {run.seats} seats are taken
    {staff.indented_table(rows)}
    """
}
