// Which chains of runs get a party to its flight. Seats are left to seating.stet.
part proofs/transfers

import ./clocks { Instant }
import ./schedule { Flight, Place, Run, Schedule }

// The runs that a party takes, in order, as positions in the schedule's list.
pub type Transfer = List<Size>

// The spec functions here are the rules, stated for claims and apart from the code that applies
// them.

pub spec fn is_unbroken(schedule: Schedule, legs: [Size]) -> Bool {
  runs = schedule.runs
  legs.size > 0
    and every leg in legs { leg < runs.size }
    and every i in 0..legs.size { not legs[..i].has(legs[i]) }
    and runs[legs[0]].from == :resort
    and runs[legs[legs.size - 1]].to == :airport
    and every i in 1..legs.size {
      before = runs[legs[i - 1]]
      after = runs[legs[i]]
      before.to == after.from
        and after.leaves.minute - (before.leaves.minute + before.minutes)
          >= schedule.times.connection_minutes
    }
}

pub spec fn is_in_time(schedule: Schedule, flight: Flight, last: Run) -> Bool {
  spare = flight.check_in_by.minute - (last.leaves.minute + last.minutes)
  match last.mode {
    :boat => spare >= schedule.times.boat_to_check_in_minutes
    :seaplane => spare >= schedule.times.seaplane_to_check_in_minutes
  }
}

pub spec fn has_enough_light(schedule: Schedule, run: Run) -> Bool {
  run.mode == :boat or any day in schedule.daylight {
    day.first_light.minute <= run.leaves.minute
      and run.leaves.minute + run.minutes <= day.last_light.minute
  }
}

pub spec fn is_safe(schedule: Schedule, flight: Flight, legs: [Size]) -> Bool {
  is_unbroken(schedule, legs)
    and is_in_time(schedule, flight, schedule.runs[legs[legs.size - 1]])
    and every leg in legs { has_enough_light(schedule, schedule.runs[leg]) }
}

// A party may be sent on these runs: they're safe, don't start too long before check-in, and never
// come back to a place.
pub spec fn is_suitable(schedule: Schedule, flight: Flight, legs: [Size]) -> Bool {
  is_safe(schedule, flight, legs) and wastes_no_time(schedule, flight, legs)
}

spec fn wastes_no_time(schedule: Schedule, flight: Flight, legs: [Size]) -> Bool {
  runs = schedule.runs
  legs.size > 0
    and every leg in legs { leg < runs.size and runs[leg].to != :resort }
    and flight.check_in_by.minute - runs[legs[0]].leaves.minute
      <= schedule.times.longest_journey_minutes
    and every i in 0..legs.size {
      every j in 0..i { runs[legs[j]].to != runs[legs[i]].to }
    }
}

// When a transfer starts. The 0 is for lists that aren't transfers.
pub spec fn leaves_resort(schedule: Schedule, legs: [Size]) -> Int {
  if legs.first() is some(leg) and leg < schedule.runs.size {
    schedule.runs[leg].leaves.minute
  } else {
    0
  }
}

pub spec fn lists_all_suitable(schedule: Schedule, flight: Flight, list: [Transfer]) -> Bool {
  every legs in list { is_suitable(schedule, flight, legs) } and every legs: Transfer {
    if is_suitable(schedule, flight, legs) { list.has(legs) }
  }
}

pub spec fn is_latest_first(schedule: Schedule, list: [Transfer]) -> Bool {
  every i in 0..list.size {
    every j in 0..i {
      leaves_resort(schedule, list[i]) <= leaves_resort(schedule, list[j])
    }
  }
}

pub fn flies_in_the_dark(schedule: Schedule, run: Run) -> Bool {
  claim result == not has_enough_light(schedule, run)

  run.mode == :seaplane and not schedule.daylight.any(day => {
    day.first_light.minute <= run.leaves.minute and run.arrives().minute <= day.last_light.minute
  })
}

// When guests who reach the airport on this run get to the check-in desks.
pub spec fn reaches_desks(schedule: Schedule, last: Run) -> Int {
  times = schedule.times
  last.leaves.minute
    + last.minutes
    + if last.mode == :boat {
      times.boat_to_check_in_minutes
    } else {
      times.seaplane_to_check_in_minutes
    }
}

pub fn at_check_in(schedule: Schedule, last: Run) -> Instant {
  claim result.minute == reaches_desks(schedule, last)

  last.arrives().plus(match last.mode {
    :boat => schedule.times.boat_to_check_in_minutes
    :seaplane => schedule.times.seaplane_to_check_in_minutes
  })
}

fn connects(schedule: Schedule, before: Run, after: Run) -> Bool {
  before.to == after.from
    and before.arrives().plus(schedule.times.connection_minutes).minute <= after.leaves.minute
}

// Whether a party on this flight can safely take these runs.
pub fn works(schedule: Schedule, flight: Flight, legs: [Size]) -> Bool {
  claim result == is_safe(schedule, flight, legs)

  runs = schedule.runs
  if legs.is_empty() or legs.any(leg => leg >= runs.size) { return false }
  for i, leg in legs {
    if legs[..i].has(leg) or flies_in_the_dark(schedule, runs[leg]) { return false }
    if i > 0 and not connects(schedule, runs[legs[i - 1]], runs[leg]) { return false }
  }

  last = runs[legs[legs.size - 1]]
  runs[legs[0]].from == :resort
    and last.to == :airport
    and at_check_in(schedule, last).minute <= flight.check_in_by.minute
}

// What the staff call a transfer, as in "D1+S2".
pub fn name(schedule: Schedule, legs: [Size]) -> Text {
  legs.map(leg => schedule.runs[leg].name).join("+")
}

// Every transfer that works for a flight and doesn't start too long before it. The best come
// first: those that leave the resort last, then those with the fewest changes, then the quickest.
pub fn for_flight(schedule: Schedule, flight: Flight) -> List<Transfer> {
  claim lists_all_suitable(schedule, flight, result) and is_latest_first(schedule, result)

  runs = schedule.runs
  earliest = flight.check_in_by.minus(schedule.times.longest_journey_minutes)
  var usable = List<Size>(), unfinished = List<Transfer>(), found = List<Transfer>()
  for index, run in runs {
    invariant every legs in unfinished { wastes_no_time(schedule, flight, legs) }
    invariant every next in usable { next < runs.size and runs[next].to != :resort }
    invariant every i in 0..index {
      if is_within_reach(schedule, flight, runs[i]) {
        if runs[i].from == :resort { unfinished.has([i]) } else { usable.has(i) }
      }
    }

    if run.leaves < earliest or run.leaves > flight.check_in_by or run.to == :resort { continue }
    if run.from == :resort { unfinished.push([index]) } else { usable.push(index) }
  }

  prove every whole: Transfer {
    if is_suitable(schedule, flight, whole) {
      unfinished.has([whole[0]]) and every i in 1..whole.size { usable.has(whole[i]) }
    }
  } by {
    all_within_reach(schedule, flight, whole)
  }

  while unfinished.pop() is some(legs) {
    invariant every begun in unfinished { wastes_no_time(schedule, flight, begun) }
    invariant every whole in found { is_suitable(schedule, flight, whole) }

    // Each suitable transfer has been found, or its first runs are waiting to be extended.
    invariant every whole: Transfer {
      if is_suitable(schedule, flight, whole) { found.has(whole) or is_begun(unfinished, whole) }
    }

    last = runs[legs[legs.size - 1]]
    if last.to == :airport {
      prove every whole: Transfer {
        if is_suitable(schedule, flight, whole) and legs.is_prefix_of(whole) { whole == legs }
      } by {
        ends_at_the_airport(schedule, flight, legs, whole)
      }

      if works(schedule, flight, legs) { found.push(legs) }
      continue
    }

    longer = usable.filter(next => can_go_on(schedule, legs, next)).map(next => legs + [next])
    prove every whole: Transfer {
      if is_suitable(schedule, flight, whole) and legs.is_prefix_of(whole) {
        is_begun(longer, whole)
      }
    } by {
      goes_on(schedule, flight, legs, whole)
      prove usable.has(whole[legs.size])
      prove can_go_on(schedule, legs, whole[legs.size])
      prove longer.has(legs + [whole[legs.size]])
    }

    unfinished.append(longer)
  }

  found
    .sorted_by(legs => (legs.size, at_check_in(schedule, runs[legs[legs.size - 1]]).minute, legs))
    .sorted_by(legs => -runs[legs[0]].leaves.minute)
}

fn can_go_on(schedule: Schedule, legs: [Size], next: Size) -> Bool {
  runs = schedule.runs
  connects(schedule, runs[legs[legs.size - 1]], runs[next])
    and not legs.any(leg => runs[leg].to == runs[next].to)
}
