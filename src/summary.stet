// What the command prints: a line for each party, and anything that somebody has to look into.
import unicode
import ./eligibility
import ./handout { Handout }
import ./plan { Plan }
import ./schedule { Run }
import ./staff
import ./transfers

pub fn text(plan: Plan, handout: Handout) -> Text {
  var headings: List<Text> = ["Villa", "Guests", "Flight", "Runs", "Leaves"]
  if handout.is_revision { headings.push("Letter") }
  rows = handout.letters.map(letter => {
    departure = letter.departure
    var cells: List<Text> = [
      departure.party.villa,
      "{departure.party.guests}",
      departure.party.flight.name,
      transfers.name(plan.schedule(), departure.legs),
      staff.date_and_time_on(plan, plan.runs_of(departure)[0].leaves, :island),
    ]
    if handout.is_revision { cells.push(letter.delivery.name) }
    cells
  })

  errands =
    handout.taken_back.map(taken => staff.errand("Take back", taken.entry.villa, taken.entry.name))
  unicode.format_table([headings] + rows, [:left, :right]) + errands.join("")
}

pub fn warnings(plan: Plan, handout: Handout) -> Text {
  schedule = plan.schedule()
  starts = Set.of(schedule.runs.map(run => run.from))
  ends = Set.of(schedule.runs.map(run => run.to))
  var text = ""
  for run in schedule.runs {
    if transfers.flies_in_the_dark(schedule, run) {
      text.add(not_used(plan, run, "it would fly outside daylight"))
    } else if run.to is :stop(name) and not starts.has(run.to) {
      text.add(not_used(plan, run, "no run goes on from {name}"))
    } else if run.from is :stop(name) and not ends.has(run.from) {
      text.add(not_used(plan, run, "no run goes to {name}"))
    }
  }

  for outcome in plan.outcomes {
    if outcome is :leaving(departure) and eligibility.is_kept_loosely(schedule, departure.party) {
      text.add(
        "Check the letter for {staff.party(departure.party)}: its keep_runs fits more than one date\n"
      )
    }
  }

  for letter in handout.letters {
    if letter.is_overdue(schedule) { text.add(staff.pickup_is_past(plan, letter.departure)) }
  }

  for stranded in plan.stranded() { text.add(staff.no_transfer(plan, stranded)) }
  text
}

fn not_used(plan: Plan, run: Run, reason: Str) -> Text {
  "Not using {run.name} of {staff.date_and_time_on(plan, run.leaves, :island)}: {reason}\n"
}
