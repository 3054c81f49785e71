// A departure as a list of timed steps. The guest's letter and the host's sheet print the same
// list.
import ./clocks { Instant, WallClock }
import ./plan { Departure, Plan }
import ./routine { Meal }
import ./schedule { Flight, Run }

pub type Action =
  | meal(Meal, venue: Text)
  | bill(venue: Text)
  | bill_at_villa
  | luggage
  | leave_villa
  | at_jetty
  | packed_meal
  | run_leaves(Run)
  | run_arrives(Run)
  | at_check_in
  | check_in_by
  | flight_departs(Flight)

// `clock` is the one that guests go by at that step: the island's until they reach the airport.
pub data Step { at: Instant, clock: WallClock, action: Action }

fn on_island(at: Instant, take action: Action) -> Step { Step { at, clock: :island, action } }

fn at_airport(at: Instant, take action: Action) -> Step { Step { at, clock: :airport, action } }

// All that happens before the first run leaves, in order.
pub fn preparations(departure: Departure) -> List<Step> {
  before = departure.preparations
  var steps: List<Step> = [
    match before.bill {
      some(visit) => on_island(visit.starts, :bill(visit.venue.name))
      none => on_island(before.luggage, :bill_at_villa)
    },
    on_island(before.luggage, :luggage),
    on_island(before.leaves_villa, :leave_villa),
    on_island(before.at_jetty, :at_jetty),
  ]

  steps.push(match before.sitting {
    some(sitting) => on_island(sitting.visit.starts, :meal(sitting.meal, sitting.visit.venue.name))
    none => on_island(before.at_jetty, :packed_meal)
  })

  steps.sorted_by(step => step.at)
}

// From the first run's departure to the flight's.
pub fn journey(plan: Plan, departure: Departure) -> List<Step> {
  var steps = List<Step>()
  for run in plan.runs_of(departure) {
    steps.push(on_island(run.leaves, :run_leaves(run)))
    steps.push(arrival(run))
  }

  flight = departure.party.flight
  steps.push(at_airport(departure.at_check_in, :at_check_in))
  steps.push(at_airport(flight.check_in_by, :check_in_by))
  steps.push(at_airport(flight.departs, :flight_departs(flight)))
  steps
}

pub fn arrival(run: Run) -> Step {
  clock: WallClock = if run.to == :airport { :airport } else { :island }
  Step { at: run.arrives(), clock, action: :run_arrives(run) }
}
