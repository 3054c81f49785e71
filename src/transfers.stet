// Which chains of runs get a party to its flight. Seats are left to seating.stet.
import ./clocks { Instant }
import ./schedule { Flight, Place, Run, Schedule }

// The runs that a party takes, in order, as positions in the schedule's list.
pub type Transfer = List<Size>

// The next three are the spec's rules, stated for claims and apart from the code that applies them.

pub spec fn is_unbroken(schedule: Schedule, legs: [Size]) -> Bool {
  runs = schedule.runs
  legs.size > 0
    and every leg in legs { leg < runs.size }
    and every i in 0..legs.size { not legs[..i].has(legs[i]) }
    and runs[legs[0]].from == :resort
    and runs[legs[legs.size - 1]].to == :airport
    and every i in 1..legs.size {
      before = runs[legs[i - 1]]
      after = runs[legs[i]]
      before.to == after.from
        and after.leaves.minute - (before.leaves.minute + before.minutes)
          >= schedule.times.connection_minutes
    }
}

pub spec fn is_in_time(schedule: Schedule, flight: Flight, last: Run) -> Bool {
  spare = flight.check_in_by.minute - (last.leaves.minute + last.minutes)
  match last.mode {
    :boat => spare >= schedule.times.boat_to_check_in_minutes
    :seaplane => spare >= schedule.times.seaplane_to_check_in_minutes
  }
}

pub spec fn has_enough_light(schedule: Schedule, run: Run) -> Bool {
  run.mode == :boat or any day in schedule.daylight {
    day.first_light.minute <= run.leaves.minute
      and run.leaves.minute + run.minutes <= day.last_light.minute
  }
}

pub spec fn is_safe(schedule: Schedule, flight: Flight, legs: [Size]) -> Bool {
  is_unbroken(schedule, legs)
    and is_in_time(schedule, flight, schedule.runs[legs[legs.size - 1]])
    and every leg in legs { has_enough_light(schedule, schedule.runs[leg]) }
}

pub fn flies_in_the_dark(schedule: Schedule, run: Run) -> Bool {
  claim result == not has_enough_light(schedule, run)

  run.mode == :seaplane and not schedule.daylight.any(day => {
    day.first_light.minute <= run.leaves.minute and run.arrives().minute <= day.last_light.minute
  })
}

// When guests who reach the airport on this run get to the check-in desks.
pub spec fn reaches_desks(schedule: Schedule, last: Run) -> Int {
  times = schedule.times
  last.leaves.minute
    + last.minutes
    + if last.mode == :boat {
      times.boat_to_check_in_minutes
    } else {
      times.seaplane_to_check_in_minutes
    }
}

pub fn at_check_in(schedule: Schedule, last: Run) -> Instant {
  claim result.minute == reaches_desks(schedule, last)

  last.arrives().plus(match last.mode {
    :boat => schedule.times.boat_to_check_in_minutes
    :seaplane => schedule.times.seaplane_to_check_in_minutes
  })
}

fn connects(schedule: Schedule, before: Run, after: Run) -> Bool {
  before.to == after.from
    and before.arrives().plus(schedule.times.connection_minutes).minute <= after.leaves.minute
}

// Whether a party on this flight can safely take these runs.
pub fn works(schedule: Schedule, flight: Flight, legs: [Size]) -> Bool {
  claim result == is_safe(schedule, flight, legs)

  runs = schedule.runs
  if legs.is_empty() or legs.any(leg => leg >= runs.size) { return false }
  for i, leg in legs {
    if legs[..i].has(leg) or flies_in_the_dark(schedule, runs[leg]) { return false }
    if i > 0 and not connects(schedule, runs[legs[i - 1]], runs[leg]) { return false }
  }

  last = runs[legs[legs.size - 1]]
  runs[legs[0]].from == :resort
    and last.to == :airport
    and at_check_in(schedule, last).minute <= flight.check_in_by.minute
}

// What the staff call a transfer, as in "D1+S2".
pub fn name(schedule: Schedule, legs: [Size]) -> Text {
  legs.map(leg => schedule.runs[leg].name).join("+")
}

// Every transfer that works for a flight and doesn't start too long before it. The best come
// first: those that leave the resort last, then those with the fewest changes, then the quickest.
pub fn for_flight(schedule: Schedule, flight: Flight) -> List<Transfer> {
  runs = schedule.runs
  earliest = flight.check_in_by.minus(schedule.times.longest_journey_minutes)
  var usable = List<Size>(), unfinished = List<Transfer>(), found = List<Transfer>()
  for index, run in runs {
    if run.leaves < earliest or run.leaves > flight.check_in_by or run.to == :resort { continue }
    if run.from == :resort { unfinished.push([index]) } else { usable.push(index) }
  }

  while unfinished.pop() is some(legs) {
    last = runs[legs[legs.size - 1]]
    if last.to == :airport {
      if works(schedule, flight, legs) { found.push(legs) }
      continue
    }

    for next in usable {
      if connects(schedule, last, runs[next]) and not visits(runs, legs, runs[next].to) {
        unfinished.push(legs + [next])
      }
    }
  }

  found.sorted_by(legs => {
    arrives = at_check_in(schedule, runs[legs[legs.size - 1]])
    (-runs[legs[0]].leaves.minute, legs.size, arrives.minute, legs)
  })
}

fn visits(runs: [Run], legs: [Size], place: Place) -> Bool {
  legs.any(leg => runs[leg].to == place)
}
