// Which transfers a party may take, or why it has none. Who gets the seats is left to planner.stet.
import ./fields
import ./schedule { Party, Schedule }
import ./transfers { Transfer }

// The spec functions here are the rules, stated for claims and apart from the code that applies
// them.

// A party may take these runs if they have room.
pub spec fn may_take(schedule: Schedule, party: Party, legs: [Size]) -> Bool {
  serves(schedule, party, legs)
    and (party.holds(legs) or (not party.is_bound() and can_be_ready(schedule, party, legs)))
}

// The party is ready for the first run anyway, or its luggage pickup isn't in the past.
spec fn can_be_ready(schedule: Schedule, party: Party, legs: [Size]) -> Bool {
  party.is_ready_for(legs)
    or if schedule.cutoff is some(cutoff) {
      notice = cutoff.allowances.for_party(party).notice_minutes()
      transfers.leaves_resort(schedule, legs) + schedule.offset - notice
        >= cutoff.now.date.day_number() * 1440 + cutoff.now.typed.minute
    }
}

// The rules that don't depend on the time of day.
spec fn serves(schedule: Schedule, party: Party, legs: [Size]) -> Bool {
  transfers.is_suitable(schedule, party.flight, legs)
    and if party.kept is some(kept) {
      on_island = transfers.leaves_resort(schedule, legs) + schedule.offset
      is_named(schedule, legs, kept.runs) and 0 <= on_island - kept.date.day_number() * 1440 < 1440
    }
}

pub spec fn is_large_enough(schedule: Schedule, party: Party, legs: [Size]) -> Bool {
  every leg in legs {
    leg < schedule.runs.size and schedule.runs[leg].seats >= party.guests
  }
}

// A party's choices are transfers that it may take, with the latest first. They include every one
// that's large enough for it.
pub spec fn are_choices(schedule: Schedule, party: Party, choices: [Transfer]) -> Bool {
  transfers.is_latest_first(schedule, choices)
    and every legs in choices { may_take(schedule, party, legs) }
    and every legs: Transfer {
      if may_take(schedule, party, legs) and is_large_enough(schedule, party, legs) {
        choices.has(legs)
      }
    }
}

pub fn choices_among(schedule: Schedule, party: Party, in_time: [Transfer]) -> List<Transfer> {
  proved require transfers.lists_all_suitable(schedule, party.flight, in_time)
  proved require transfers.is_latest_first(schedule, in_time)
  claim are_choices(schedule, party, result)

  in_time.filter(
    legs => matches_keep_runs(schedule, party, legs)
      and has_enough_seats(schedule, party, legs)
      and is_still_open(schedule, party, legs)
  )
}

// Why a party has no transfer.
pub table Obstacle | message: Str {
  no_runs          | "no confirmed runs reach check-in in time, within daylight and the longest journey"
  not_kept         | "the runs in keep_runs aren't a transfer that it can take for this flight"
  too_large        | "the party is larger than any transfer that it could take"
  too_late         | "it's too late to collect the luggage for any transfer that it could take"
  already_left     | "it has already left, and its own runs no longer serve or have no room"
  full             | "no room was found on any transfer that it could take"
}

// What the staff are told is true of the party's transfers.
pub spec fn Obstacle.is_true_of(self, schedule: Schedule, party: Party) -> Bool {
  has_runs = any legs: Transfer { transfers.is_suitable(schedule, party.flight, legs) }
  may_go = any legs: Transfer { serves(schedule, party, legs) }
  could_fit = any legs: Transfer {
    serves(schedule, party, legs) and is_large_enough(schedule, party, legs)
  }

  could_still_fit = any legs: Transfer {
    may_take(schedule, party, legs) and is_large_enough(schedule, party, legs)
  }

  all_are_past = every legs: Transfer {
    if serves(schedule, party, legs) and is_large_enough(schedule, party, legs) {
      not can_be_ready(schedule, party, legs)
    }
  }

  match self {
    :no_runs => not has_runs
    :not_kept => has_runs and not may_go
    :too_large => may_go and not could_fit
    :too_late => could_fit and all_are_past and not party.is_bound()
    :already_left => party.is_bound()
    :full => could_still_fit
  }
}

// For a party that the planner left without seats.
pub fn obstacle(schedule: Schedule, party: Party) -> Obstacle {
  claim result.is_true_of(schedule, party)

  if party.is_bound() { return :already_left }
  in_time = transfers.for_flight(schedule, party.flight)
  if in_time.is_empty() { return :no_runs }
  matching = in_time.filter(legs => matches_keep_runs(schedule, party, legs))
  if matching.is_empty() { return :not_kept }
  large_enough = matching.filter(legs => has_enough_seats(schedule, party, legs))
  if large_enough.is_empty() { return :too_large }
  if large_enough.all(legs => is_too_late(schedule, party, legs)) { :too_late } else { :full }
}

// Only the first kept run has a date, so a later one's name may fit runs on two. So may the
// first's, if they're listed for different dates but leave on the same one by the island's clock.
pub fn is_kept_loosely(schedule: Schedule, party: Party) -> Bool {
  if party.kept is none { return false }
  transfers.for_flight(schedule, party.flight)
      .count(legs => matches_keep_runs(schedule, party, legs))
    > 1
}

// Any runs match if the party has no keep_runs.
fn matches_keep_runs(schedule: Schedule, party: Party, legs: [Size]) -> Bool {
  kept = party.kept else return true
  is_named(schedule, legs, kept.runs)
    and schedule.runs[legs[0]].leaves.day(:island, schedule.offset) == kept.date.day_number()
}

fn is_named(schedule: Schedule, legs: [Size], name: Str) -> Bool {
  fields.code(transfers.name(schedule, legs)) == fields.code(name)
}

// The party would fit on each run if nobody else were on it.
fn has_enough_seats(schedule: Schedule, party: Party, legs: [Size]) -> Bool {
  legs.all(leg => schedule.runs[leg].seats >= party.guests)
}

fn is_still_open(schedule: Schedule, party: Party, legs: [Size]) -> Bool {
  party.holds(legs) or not (party.is_bound() or is_too_late(schedule, party, legs))
}

fn is_too_late(schedule: Schedule, party: Party, legs: [Size]) -> Bool {
  if party.is_ready_for(legs) { return false }
  cutoff = schedule.cutoff else return false
  luggage = schedule.runs[legs[0]].leaves.minus(cutoff.allowances.for_party(party).notice_minutes())
  luggage.minute < cutoff.now.instant(schedule.offset).minute
}
