// Chooses each party's transfer. Safety is Seating's job, and this module's is to choose well.
import ./schedule { Party, Schedule }
import ./seating { Seating }
import ./transfers { Transfer }

// Why a party has no transfer.
pub table Obstacle | message: Str {
  no_runs          | "no confirmed runs reach check-in in time, within daylight and the longest journey"
  too_large        | "the party is larger than any transfer that reaches check-in in time"
  full             | "no room was found on the runs that reach check-in in time"
}

type Planner {
  seating: Seating,
  choices: List<List<Transfer>>,  // for each party, with the best first
}

pub fn plan(schedule: Schedule) -> Seating {
  claim identical(result.schedule, schedule)

  var planner = Planner.new(schedule)
  for party in in_order_of_priority(schedule.parties) { _ = planner.seat_on_best(party) }
  planner.seating
}

// For a party that `plan` left without seats.
pub fn obstacle(schedule: Schedule, party: Party) -> Obstacle {
  in_time = transfers.for_flight(schedule, party.flight)
  if in_time.is_empty() { return :no_runs }
  if in_time.any(legs => can_hold(schedule, legs, party)) { :full } else { :too_large }
}

fn can_hold(schedule: Schedule, legs: [Size], party: Party) -> Bool {
  legs.all(leg => schedule.runs[leg].seats >= party.guests)
}

// The earliest check-in comes first, and then the largest party, which is the hardest to fit.
fn in_order_of_priority(parties: [Party]) -> List<Size> {
  var order = List.filled_by(parties.size, index => Size(index))
  order.sort_by(index => (parties[index].flight.check_in_by.minute, -parties[index].guests))
  order
}

fn Planner.new(schedule: Schedule) -> Planner {
  var by_check_in = Map<Int, List<Transfer>>(), choices = List<List<Transfer>>()
  for party in schedule.parties {
    in_time = by_check_in.get_or_insert_by(party.flight.check_in_by.minute, () => {
      transfers.for_flight(schedule, party.flight)
    })

    choices.push(in_time.filter(legs => can_hold(schedule, legs, party)))
  }

  Planner { seating: Seating.new(schedule), choices }
}

// Seats a party on its best transfer that has room, and returns false if none has.
fn Planner.seat_on_best(edit self, party: Size) -> Bool {
  legs = @choices[party].first_where(choice => @seating.has_room(party, choice)) else return false
  @seating.seat(party, legs)
  true
}
