// The jetty's list: every run from the resort in order of time, with who and what goes on it.
import ./plan { Departure, Plan }
import ./schedule { Run }
import ./staff
import ./transfers

pub fn text(plan: Plan) -> Text {
  schedule = plan.schedule()
  var list = "{plan.resort_name}: jetty list\n"
  for stranded in plan.stranded() { list.add("\n{staff.no_transfer(plan, stranded)}") }

  boarding = plan.departures().group_by(departure => departure.legs[0])
  in_order = List
    .filled_by(schedule.runs.size, index => Size(index))
    .filter(index => schedule.runs[index].from == :resort)
    .sorted_by(index => schedule.runs[index].leaves)
  for index in in_order {
    run = schedule.runs[index]
    list.add("\n{heading(plan, run)}")
    if transfers.flies_in_the_dark(schedule, run) {
      list.add("  DO NOT BOARD: it would fly outside daylight\n")
    } else if boarding.get(index) is some(departures) {
      list.add(passengers(plan, run, departures))
    } else {
      list.add("  No departing guests\n")
    }
  }

  list
}

// Crews may keep either clock, so a run's departure is given on both.
fn heading(plan: Plan, run: Run) -> Text {
  """
    {run.name} ({run.mode.name}) to {staff.place(run.to)}
      Leaves {staff.date_and_time_on(plan, run.leaves, :island)}, which is {staff.date_and_time_on(plan, run.leaves, :airport)}

    """
}

// A luggage pickup that all the parties share gets a line, and pickups that differ get a column.
fn passengers(plan: Plan, run: Run, departures: [Departure]) -> Text {
  first = departures[0].preparations
  has_pickup_column = departures.any(each => each.preparations.luggage != first.luggage)
  pickup_line: Text = if has_pickup_column {
    ""
  } else {
    "  Luggage is collected {staff.date_and_time_on(plan, first.luggage, :island)}\n"
  }

  var headings: List<Text> = ["Villa", "Guests", "Host", "Then", "Flight", "Packed meal"]
  if has_pickup_column { headings.push("Luggage is collected") }
  headings.push("Name")
  rows = departures.map(departure => passenger_row(plan, departure, has_pickup_column))

  // All the parties on a run are due at the jetty together.
  pickup_line + """
      Guests are at the jetty {staff.date_and_time_on(plan, first.at_jetty, :island)}
      {departures.sum(each => each.party.guests)} of {run.seats} seats are taken
    {staff.indented_table([headings] + rows)}
    """
}

fn passenger_row(plan: Plan, departure: Departure, has_pickup_column: Bool) -> List<Text> {
  Departure { party, preparations, .. } = departure
  onward = plan.runs_of(departure)[1..].map(next => next.name)
  var cells: List<Text> = [
    party.villa,
    "{party.guests}",
    party.host,
    if onward.is_empty() { "-" } else { onward.join("+") },
    party.flight.name,
    if preparations.sitting is none { "yes" } else { "no" },
  ]
  if has_pickup_column {
    cells.push(staff.date_and_time_on(plan, preparations.luggage, :island))
  }

  cells.push(party.name)
  cells
}
