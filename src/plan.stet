// The one record of every departure. The letters and the staff's sheets only print what's here, and
// work out no times of their own, which is why they agree.
import ./clocks { Instant }
import ./eligibility { Obstacle }
import ./planner
import ./resort { Resort }
import ./routine { Preparations, Routine }
import ./schedule { Party, Run, Schedule }
import ./seating { Seating }
import ./transfers { Transfer }

pub data Departure {
  party: Party,
  legs: Transfer,
  preparations: Preparations,
  at_check_in: Instant,
}

pub data Stranded { party: Party, obstacle: Obstacle }

pub type Outcome = leaving(Departure) | stranded(Stranded)

pub type Plan {
  pub readonly resort_name: Text,
  pub readonly routine: Routine,
  pub readonly seating: Seating,
  pub readonly outcomes: List<Outcome>,
}
  // No party is forgotten, and each is told about the seats that it really has.
  claim @outcomes.size == @seating.schedule.parties.size
  claim every party, outcome in @outcomes { describes(outcome, @seating, party, @routine) }
  // Nobody is left behind, moved off their runs or sent early, while a transfer that would suit
  // them better has room.
  claim every party in 0..@outcomes.size { planner.has_best_with_room(@seating, party) }

spec fn describes(outcome: Outcome, seating: Seating, index: Int, routine: Routine) -> Bool {
  schedule = seating.schedule
  party = schedule.parties[index]
  legs = seating.bookings[index]
  match outcome {
    :stranded(stranded) =>
      stranded.party == party and legs.is_empty() and stranded.obstacle.is_true_of(schedule, party)
    :leaving(departure) => departure.party == party
      and departure.legs == legs
      and transfers.is_safe(schedule, party.flight, legs)
      and eligibility.may_take(schedule, party, legs)
      and has_right_times(departure, schedule, routine.for_party(party))
      and has_its_time_to_jetty(departure, routine)
      and (party.holds(legs)
        or party.is_ready_for(legs)
        or asks_nothing_past(departure.preparations, schedule))
  }
}

spec fn has_right_times(departure: Departure, schedule: Schedule, routine: Routine) -> Bool {
  Departure { party, legs, preparations, at_check_in } = departure
  leaves = schedule.runs[legs[0]].leaves
  given_at = given_at_instant(schedule, party, legs)
  routine.is_followed_by(preparations, leaves, schedule.offset, given_at)
    and routine.allows_nothing_later(preparations, leaves, schedule.offset, given_at)
    and routine.packs_only_if_needed(preparations, leaves, schedule.offset, given_at)
    and at_check_in.minute == transfers.reaches_desks(schedule, schedule.runs[legs[legs.size - 1]])
    // Nobody is asked to come for a run that has gone, or to reach a desk that has closed.
    and preparations.at_jetty.minute <= leaves.minute
    and at_check_in.minute <= party.flight.check_in_by.minute
}

// The party gets exactly its own minutes, or else the resort's. This is stated apart from
// `for_party`, which the code uses.
spec fn has_its_time_to_jetty(departure: Departure, routine: Routine) -> Bool {
  given = departure.preparations.at_jetty.minute - departure.preparations.leaves_villa.minute
  match departure.party.villa_to_jetty_minutes {
    some(own) => given == own
    none => given == routine.allowances.villa_to_jetty_minutes
  }
}

spec fn asks_nothing_past(before: Preparations, schedule: Schedule) -> Bool {
  if schedule.cutoff is some(cutoff) {
    now = cutoff.now.date.day_number() * 1440 + cutoff.now.typed.minute - schedule.offset
    now <= before.luggage.minute <= before.leaves_villa.minute <= before.at_jetty.minute
      and if before.bill is some(visit) { now <= visit.starts.minute }
      and if before.sitting is some(meal) { now <= meal.visit.starts.minute }
  }
}

spec fn gives_due_notice(schedule: Schedule, routine: Routine) -> Bool {
  if schedule.cutoff is some(cutoff) { cutoff.allowances == routine.allowances }
}

fn given_at_instant(schedule: Schedule, party: Party, legs: [Size]) -> Instant? {
  schedule.given_at(party, legs).map(given => given.instant(schedule.offset))
}

pub fn Plan.new(resort: Resort, schedule: Schedule) -> Plan {
  proved require gives_due_notice(schedule, resort.routine)
  claim identical(result.seating.schedule, schedule) and result.routine == resort.routine

  seating = planner.plan(schedule)
  var outcomes = List<Outcome>()
  for party in 0..schedule.parties.size {
    outcomes.push(outcome_for(seating, party, resort.routine))
  }

  Plan { resort_name: resort.name, routine: resort.routine, seating, outcomes }
}

fn outcome_for(seating: Seating, index: Size, routine: Routine) -> Outcome {
  proved require index < seating.bookings.size
  proved require seating.bookings[index].is_empty()
    or eligibility.may_take(
      seating.schedule,
      seating.schedule.parties[index],
      seating.bookings[index],
    )
  proved require gives_due_notice(seating.schedule, routine)
  claim describes(result, seating, index, routine)

  schedule = seating.schedule
  party = schedule.parties[index]
  legs = seating.bookings[index]
  if legs.is_empty() {
    return :stranded(Stranded { party, obstacle: eligibility.obstacle(schedule, party) })
  }

  leaves = schedule.runs[legs[0]].leaves
  given_at = given_at_instant(schedule, party, legs)
  :leaving(Departure {
    party,
    legs,
    preparations: routine.for_party(party).work_back(leaves, schedule.offset, given_at),
    at_check_in: transfers.at_check_in(schedule, schedule.runs[legs[legs.size - 1]]),
  })
}

pub fn Plan.schedule(self) -> read Schedule { @seating.schedule }

pub fn Plan.runs_of(self, departure: Departure) -> List<Run> {
  departure.legs.map(leg => @schedule().runs[leg])
}

// In the order in which they leave.
pub fn Plan.departures(self) -> List<Departure> {
  @outcomes
    .filter_map(outcome => if outcome is :leaving(departure) { departure } else { none })
    .sorted_by(departure => departure.preparations.at_jetty)
}

pub fn Plan.stranded(self) -> List<Stranded> {
  @outcomes.filter_map(outcome => if outcome is :stranded(stranded) { stranded } else { none })
}
