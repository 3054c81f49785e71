// What the command prints: a line for each party, and anything that somebody has to look into.
import unicode
import ./changes { Changes, TakenBack }
import ./eligibility
import ./plan { Plan }
import ./schedule { Run }
import ./staff
import ./transfers

pub fn text(plan: Plan, changed: Changes? = none) -> Text {
  var table: List<List<Text>> = [["Villa", "Guests", "Flight", "Runs", "Leaves"]]
  for departure in plan.departures() {
    party = departure.party
    table.push([
      party.villa,
      "{party.guests}",
      party.flight.name,
      transfers.name(plan.schedule(), departure.legs),
      staff.date_and_time_on(plan, plan.runs_of(departure)[0].leaves, :island),
    ])
  }

  var after = ""
  if changed is some(revised) {
    table[0].push("Letter")
    for index, letter in revised.letters { table[index + 1].push(letter.delivery.name) }
    for TakenBack { entry, .. } in revised.taken_back {
      after.add(staff.errand("Take back", entry.villa, entry.name))
    }
  }

  unicode.format_table(table, [:left, :right]) + after
}

pub fn warnings(plan: Plan, changed: Changes?) -> Text {
  schedule = plan.schedule()
  starts = Set.of(schedule.runs.map(run => run.from))
  ends = Set.of(schedule.runs.map(run => run.to))
  var text = ""
  for run in schedule.runs {
    if transfers.flies_in_the_dark(schedule, run) {
      text.add(not_used(plan, run, "it would fly outside daylight"))
    } else if run.to is :stop(name) and not starts.has(run.to) {
      text.add(not_used(plan, run, "no run goes on from {name}"))
    } else if run.from is :stop(name) and not ends.has(run.from) {
      text.add(not_used(plan, run, "no run goes to {name}"))
    }
  }

  for outcome in plan.outcomes {
    if outcome is :leaving(departure) and eligibility.is_kept_loosely(schedule, departure.party) {
      text.add(
        "Check the letter for {staff.party(departure.party)}: its keep_runs fits more than one date\n"
      )
    }
  }

  if changed is some(revised) {
    for departure in revised.overdue { text.add(staff.pickup_is_past(plan, departure)) }
  }

  for stranded in plan.stranded() { text.add(staff.no_transfer(plan, stranded)) }
  text
}

fn not_used(plan: Plan, run: Run, reason: Str) -> Text {
  "Not using {run.name} of {staff.date_and_time_on(plan, run.leaves, :island)}: {reason}\n"
}
