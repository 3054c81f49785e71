// Who is on which run. A Seating changes only through `seat` and `unseat`, so its claims hold
// whatever the planner tries.
import ./schedule { Party, Schedule }
import ./transfers { Transfer }

pub type Seating {
  pub readonly schedule: Schedule,
  // One for each party, so a party can't be split. It's empty if the party has no seats.
  pub readonly bookings: List<Transfer>,
  // The seats that are left on each run.
  pub readonly free: List<Int>,
}
  claim @bookings.size == @schedule.parties.size and @free.size == @schedule.runs.size
  // Every booking reaches its party's check-in in time, with its seaplanes in daylight.
  claim every party, legs in @bookings {
    legs.is_empty() or transfers.is_safe(@schedule, @schedule.parties[party].flight, legs)
  }
  // No run is overfilled, and nobody has a seat that's set aside.
  claim every run, left in @free {
    left >= 0
      and guests_aboard(@schedule.parties, @bookings, run) + left
        == max(@schedule.runs[run].seats - (@schedule.set_aside.get(run) else 0), 0)
  }

// Counts the whole of each party on every run that it's booked on.
spec fn guests_aboard(parties: [Party], bookings: [Transfer], run: Int) -> Int {
  range_list(0, min(parties.size, bookings.size)).sum(party => {
    if bookings[party].has(run) { parties[party].guests } else { 0 }
  })
}

// Each of these runs could carry the party, given who else is on it.
pub spec fn Seating.could_carry(self, party: Int, legs: [Size]) -> Bool {
  every run in legs {
    run < @free.size
      and (@bookings[party].has(run) or @free[run] >= @schedule.parties[party].guests)
  }
}

pub fn Seating.new(take schedule: Schedule) -> Seating {
  claim identical(result.schedule, old schedule)
  claim every legs in result.bookings { legs.is_empty() }

  bookings = List.filled(schedule.parties.size, List<Size>())

  // A run that has been made smaller may have fewer seats than are set aside.
  free = List.filled_by(
    schedule.runs.size,
    run => max(schedule.runs[run].seats - (schedule.set_aside.get(run) else 0), 0),
  )
  Seating { schedule, bookings, free }
}

pub fn Seating.has_room(self, party: Size, legs: [Size]) -> Bool {
  legs.all(leg => @free[leg] >= @schedule.parties[party].guests)
}

// Books a party that has no seats yet on all of these runs. The caller has to have made room.
pub fn Seating.seat(edit self, party: Size, legs: Transfer) {
  require party < @bookings.size and @bookings[party].is_empty()
  require transfers.works(@schedule, @schedule.parties[party].flight, legs)
  require @has_room(party, legs)
  claim identical(@schedule, old @schedule)
    and @bookings == (old @bookings).with_item_at(party, legs)

  add_seats(edit @free, legs, -@schedule.parties[party].guests)
  @bookings[party] = legs
}

// Gives up a party's seats, if it has any.
pub fn Seating.unseat(edit self, party: Size) {
  claim identical(@schedule, old @schedule) and @bookings == (old @bookings).with_item_at(party, [])
  claim every run, left in @free {
    left
      == (old @free)[run]
        + if (old @bookings)[party].has(run) { @schedule.parties[party].guests } else { 0 }
  }

  add_seats(edit @free, @bookings[party], @schedule.parties[party].guests)
  @bookings[party] = []
}

fn add_seats(edit free: List<Int>, legs: [Size], seats: Int) {
  proved require every i in 0..legs.size { not legs[..i].has(legs[i]) }
  claim free.size == (old free).size
  claim every run, left in free {
    left == (old free)[run] + if legs.has(run) { seats } else { 0 }
  }

  for leg in legs { free[leg] += seats }
}
