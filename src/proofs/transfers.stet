// Lemmas for the claim that `for_flight` misses no transfer.
part of transfers

spec fn is_begun(unfinished: [Transfer], whole: [Size]) -> Bool {
  any begun in unfinished { begun.is_prefix_of(whole) }
}

spec fn is_within_reach(schedule: Schedule, flight: Flight, run: Run) -> Bool {
  0 <= flight.check_in_by.minute - run.leaves.minute <= schedule.times.longest_journey_minutes
    and run.to != :resort
}

proof fn all_within_reach(schedule: Schedule, flight: Flight, legs: [Size]) {
  require is_suitable(schedule, flight, legs)
  claim every leg in legs { is_within_reach(schedule, flight, schedule.runs[leg]) }

  prove every i in 0..legs.size {
    schedule.runs[legs[0]].leaves.minute <= schedule.runs[legs[i]].leaves.minute
  }
}

proof fn ends_at_the_airport(schedule: Schedule, flight: Flight, begun: [Size], whole: [Size]) {
  require is_suitable(schedule, flight, whole) and begun.size > 0 and begun.is_prefix_of(whole)
  require schedule.runs[begun[begun.size - 1]].to == :airport
  claim whole == begun
}

proof fn goes_on(schedule: Schedule, flight: Flight, begun: [Size], whole: [Size]) {
  require is_suitable(schedule, flight, whole) and begun.size > 0 and begun.is_prefix_of(whole)
  require schedule.runs[begun[begun.size - 1]].to != :airport
  claim begun.size < whole.size and (begun + [whole[begun.size]]).is_prefix_of(whole)
}
