// Compares the planner with a model that tries every possibility, on small days. The model is
// written from the spec, and works in minutes on the airport's clock.
import ./planner
import ./samples
import ./schedule { Party, Place, Run, Schedule }

type Slot = Int where 0 <= it <= 40
type Few = Int where 1 <= it <= 5

table Route | from: Place       | to: Place {
  direct    | :resort           | :airport
  feeder    | :resort           | :stop("Platform")
  onward    | :stop("Platform") | :airport
  hop       | :stop("Platform") | :stop("Hub")
  from_hub  | :stop("Hub")      | :airport
}

data DrawnRun { route: Route, mode: schedule.Mode, slot: Slot, seats: Few }
data DrawnParty { guests: Few, slot: Slot }

type DrawnRuns = List<DrawnRun> where it.size <= 8
type DrawnParties = List<DrawnParty> where it.size <= 6

fn day_of(runs: DrawnRuns, parties: DrawnParties) -> Schedule {
  var day = samples.day([])
  day.daylight[0].last_light = samples.at("12:00")
  for drawn in runs {
    day.runs.push(Run {
      name: "R{day.runs.size}",
      date: samples.date("2027-01-10"),
      mode: drawn.mode,
      from: drawn.route.from,
      to: drawn.route.to,
      leaves: samples.at("05:00").plus(15 * drawn.slot),
      minutes: 30,
      seats: drawn.seats + 1,
    })
  }

  for drawn in parties {
    var party = samples.party(drawn.guests, "00:00")
    party.flight.check_in_by = samples.at("08:10").plus(20 * drawn.slot)
    day.parties.push(party)
  }

  day
}

// Adds every way onward for a party that has taken `legs`, and is ready to leave a place.
fn add_ways(day: Schedule, party: Party, legs: List<Size>, edit ways: List<List<Size>>) {
  deadline = party.flight.check_in_by.minute
  light = day.daylight[0]
  for index, run in day.runs {
    start = run.leaves.minute
    end = start + run.minutes
    can_board = if legs.last() is some(last) {
      run.from == day.runs[last].to and start >= day.runs[last].leaves.minute + 30 + 15
    } else {
      run.from == :resort and start >= deadline - 600
    }

    is_dark = start < light.first_light.minute or end > light.last_light.minute
    if not can_board or (run.mode == :seaplane and is_dark) { continue }

    if run.to != :airport {
      add_ways(day, party, legs + [index], edit ways)
    } else if end + (if run.mode == :boat { 10 } else { 20 }) <= deadline {
      ways.push(legs + [index])
    }
  }
}

fn ways_for(day: Schedule, party: Party) -> List<List<Size>> {
  var ways = List<List<Size>>()
  add_ways(day, party, [], edit ways)
  ways
}

fn can_all_go(day: Schedule, parties: [Party], free: List<Int>) -> Bool {
  party = parties.first() else return true
  for way in ways_for(day, party) {
    var left = copy free
    for run in way { left[run] -= party.guests }
    if left.all(seats => seats >= 0) and can_all_go(day, parties[1..], left) { return true }
  }

  false
}

test "the plan is safe, leaves out only who it must, and is as late as room allows" (
  runs: DrawnRuns,
  parties: DrawnParties,
) {
  day = day_of(runs, parties)
  bookings = planner.plan(day).bookings
  seats = day.runs.map(run => Int(run.seats))

  var free = copy seats
  for index, legs in bookings {
    for run in legs { free[run] -= day.parties[index].guests }
  }

  expect free.all(left => left >= 0)

  var order = List.filled_by(day.parties.size, index => index), going = List<Party>()
  order.sort_by(index => (day.parties[index].flight.check_in_by, -day.parties[index].guests))
  for index in order {
    party = day.parties[index]
    legs = bookings[index]
    expect legs.is_empty() == not can_all_go(day, going + [party], seats)
    if legs.is_empty() { continue }
    going.push(party)

    ways = ways_for(day, party)
    expect ways.has(legs)
    for way in ways.filter(each => day.runs[each[0]].leaves > day.runs[legs[0]].leaves) {
      expect way.any(run => not legs.has(run) and free[run] < party.guests)
    }
  }
}
