// Searches for seats, among the transfers that each party may take. Safety is Seating's job, and
// this module's is to choose well.
import random
import ./clocks { Instant }
import ./eligibility { are_choices, choices_among, is_large_enough, may_take }
import ./schedule { Flight, Party, Schedule }
import ./seating { Seating }
import ./transfers { Transfer }

// Fitting parties into runs is bin packing, so a search that has to end can miss a way. This is how
// many times it moves a party to make room for one more, before it gives up on that one.
const max_moves = 10_000

type Planner {
  seating: Seating,
  choices: List<List<Transfer>>,  // for each party, with the best first
  may_ride: List<List<Size>>,  // for each run, the parties that have it among their choices
  unheld: List<Int>,  // for each run, the seats that aren't held or set aside
  rng: random.Rng,  // Its seed is fixed, so the same input always gives the same plan.
}
  claim @choices.size == @seating.schedule.parties.size
  claim every party, own in @choices {
    are_choices(@seating.schedule, @seating.schedule.parties[party], own)
  }
  claim every party, legs in @seating.bookings { legs.is_empty() or @choices[party].has(legs) }

// The party is on the runs that it holds, or else they don't serve or have no room. Then, if any
// transfer that it may take has room for it, it has one that leaves no earlier.
pub spec fn has_best_with_room(seating: Seating, party: Int) -> Bool {
  schedule = seating.schedule
  own = seating.bookings[party]
  schedule.parties[party].holds(own) or every legs: Transfer {
    if may_take(schedule, schedule.parties[party], legs) and seating.could_carry(party, legs) {
      not own.is_empty()
        and not schedule.parties[party].holds(legs)
        and transfers.leaves_resort(schedule, legs) <= transfers.leaves_resort(schedule, own)
    }
  }
}

pub fn plan(schedule: Schedule) -> Seating {
  claim identical(result.schedule, schedule)
  claim every party, legs in result.bookings {
    legs.is_empty() or may_take(schedule, schedule.parties[party], legs)
  }

  claim every party in 0..schedule.parties.size { has_best_with_room(result, party) }

  var planner = Planner.new(schedule)
  order = in_order_of_priority(schedule.parties)

  // Holders and kept parties are seated before the rest, among whom are those that lost their runs.
  for party in order {
    planner.seat_on_held(party)
    if schedule.parties[party].kept is not none { planner.add(party) }
  }

  for party in order {
    if schedule.parties[party].kept is none { planner.add(party) }
  }

  planner.improve(order)
  planner.seating
}

// Parties that have left come first, and then those that are kept on their runs. Then comes the
// earliest check-in, and then the largest party, which is the hardest to fit.
fn in_order_of_priority(parties: [Party]) -> List<Size> {
  claim every party in 0..parties.size { result.has(party) }

  var order = List.filled_by(parties.size, index => Size(index))
  order.sort_by(index => {
    party = parties[index]
    (not party.has_left(), party.kept is none, party.flight.check_in_by.minute, -party.guests)
  })

  order
}

fn Planner.new(schedule: Schedule) -> Planner {
  claim identical(result.seating.schedule, schedule)

  var by_check_in = Map<Int, List<Transfer>>(), choices = List<List<Transfer>>()
  for index, party in schedule.parties {
    invariant every minute, listed in by_check_in {
      transfers.is_latest_first(schedule, listed) and every flight: Flight {
        if flight.check_in_by.minute == minute {
          transfers.lists_all_suitable(schedule, flight, listed)
        }
      }
    }

    invariant choices.size == index
    invariant every i, own in choices { are_choices(schedule, schedule.parties[i], own) }

    in_time = by_check_in.get_or_insert_by(party.flight.check_in_by.minute, () => {
      transfers.for_flight(schedule, party.flight)
    })

    choices.push(choices_among(schedule, party, in_time))
  }

  var may_ride = List.filled(schedule.runs.size, List<Size>())
  for party, own in choices {
    for run in Set.of(own.flat_map(legs => legs)) { may_ride[run].push(party) }
  }

  empty = Seating.new(schedule)
  Planner { seating: empty, choices, may_ride, unheld: empty.free, rng: random.new(1) }
}

// The runs that a party holds, if it may still take them.
fn Planner.held_choice(self, party: Size) -> Transfer? {
  legs = try @seating.schedule.parties[party].held_legs()
  if @choices[party].has(legs) { legs } else { none }
}

fn Planner.stays_put(self, party: Size) -> Bool {
  @seating.schedule.parties[party].holds(@seating.bookings[party])
}

// Seats a party on its best transfer that has room, and returns false if none has. The best is the
// one that it holds, and then the latest.
fn Planner.seat_on_best(edit self, party: Size) -> Bool {
  require party < @choices.size and @seating.bookings[party].is_empty()
  claim identical(@seating.schedule, old @seating.schedule) and @choices == old @choices
  claim @seating.bookings == (old @seating.bookings).with_item_at(party, @seating.bookings[party])
  claim result == not @seating.bookings[party].is_empty()
  claim @stays_put(party) or every legs: Transfer {
    if may_take(@seating.schedule, @seating.schedule.parties[party], legs)
        and (old @seating).could_carry(party, legs) {
      result
        and not @seating.schedule.parties[party].holds(legs)
        and transfers.leaves_resort(@seating.schedule, legs)
          <= transfers.leaves_resort(@seating.schedule, @seating.bookings[party])
    }
  }

  legs: Transfer = if @held_choice(party) is some(held) and @seating.has_room(party, held) {
    held
  } else {
    first_with_room(@seating, party, @choices[party]) else return false
  }

  // allow(slow-guard): every booking is meant to be checked.
  @seating.seat(party, legs)
  true
}

fn first_with_room(seating: Seating, party: Size, choices: [Transfer]) -> read Transfer? {
  proved require party < seating.bookings.size and seating.bookings[party].is_empty()
  proved require are_choices(seating.schedule, seating.schedule.parties[party], choices)
  spec schedule = seating.schedule
  claim if result is some(best) { choices.has(best) }
  claim every legs: Transfer {
    if may_take(schedule, schedule.parties[party], legs) and seating.could_carry(party, legs) {
      result is some(best)
        and transfers.leaves_resort(schedule, legs) <= transfers.leaves_resort(schedule, best)
    }
  }

  prove every legs: Transfer {
    if seating.could_carry(party, legs) { is_large_enough(schedule, schedule.parties[party], legs) }
  }

  choices.first_where(choice => seating.has_room(party, choice))
}

fn Planner.aboard(self, run: Size) -> List<Size> {
  @may_ride[run].filter(party => @seating.bookings[party].has(run))
}

// Nobody has lost their seats, or been moved off the runs that they hold.
spec fn keeps_seats(earlier: Seating, later: [Transfer]) -> Bool {
  moves_no_holder(earlier, later)
    and every party, legs in earlier.bookings { legs.is_empty() or not later[party].is_empty() }
}

spec fn moves_no_holder(earlier: Seating, later: [Transfer]) -> Bool {
  earlier.bookings.size == later.size and every party, legs in earlier.bookings {
    if earlier.schedule.parties[party].holds(legs) { later[party] == legs }
  }
}

// Seats a party on the runs that it holds, if it may take them and room can be made.
fn Planner.seat_on_held(edit self, party: Size) {
  claim identical(@seating.schedule, old @seating.schedule)
  claim keeps_seats(old @seating, @seating.bookings)

  held = @held_choice(party) else return
  if not @could_make_room(party, held) { return }
  @add(party, only: held)
  for run in @seating.bookings[party] { @unheld[run] -= @seating.schedule.parties[party].guests }
}

fn Planner.could_make_room(self, party: Size, legs: [Size]) -> Bool {
  legs.all(run => @unheld[run] >= @seating.schedule.parties[party].guests)
}

// Draws one of a party's choices that holders haven't filled.
fn Planner.draw_choice(edit self, party: Size) -> Transfer {
  claim identical(self, Planner { ..old self, rng: @rng })
  claim party < @choices.size and @choices[party].has(result)

  var to_skip = @rng.below(@choices[party].count(legs => @could_make_room(party, legs)))
  for legs in @choices[party] {
    if not @could_make_room(party, legs) { continue }
    if to_skip == 0 { return legs }
    to_skip -= 1
  }

  panic("the draw is less than the count")
}

// Seats one more party, moving others to different runs if that makes room. If it doesn't, everyone
// goes back to where they were, so a party that has seats never ends up with none.
//
// A party that finds no room takes the seats of others, who then look for room in turn. Those that
// have found none most often are the last to be moved, which steers the search out of circles.
//
// `only` is for a party that's to have the runs that it holds, or none.
fn Planner.add(edit self, newcomer: Size, only: Transfer? = none) {
  proved require if only is some(legs) { newcomer < @choices.size and @choices[newcomer].has(legs) }
  claim identical(@seating.schedule, old @seating.schedule)
  claim keeps_seats(old @seating, @seating.bookings)

  if not @seating.bookings[newcomer].is_empty() { return }
  if not @choices[newcomer].any(legs => @could_make_room(newcomer, legs)) { return }
  var waiting: List<Size> = [newcomer], setbacks = Map<Size, Int>()
  var before = Map<Size, Transfer>.of_pairs([(newcomer, [])])
  for _ in 0..max_moves {
    invariant is_on_record(old @seating.bookings, @seating.bookings, before, waiting)
    invariant every party, legs in before {
      party < @choices.size and not @seating.schedule.parties[party].holds(legs)
    }

    party = waiting.pop() else return
    wanted = if party == newcomer { only } else { none }
    if wanted is none and @seat_on_best(party) { continue }

    setbacks.increment(party)
    legs = wanted else @draw_choice(party)
    for run in legs {
      invariant is_on_record(old @seating.bookings, @seating.bookings, before, waiting + [party])

      while not @seating.has_room(party, [run]) {
        invariant is_on_record(old @seating.bookings, @seating.bookings, before, waiting + [party])

        other = @easiest_to_move(run, setbacks, before) else break
        if not before.has(other) { before[other] = @seating.bookings[other] }
        @seating.unseat(other)
        waiting.push(other)
      }
    }

    // allow(slow-guard): every booking is meant to be checked.
    if @seating.has_room(party, legs) { @seating.seat(party, legs) } else { waiting.push(party) }
  }

  if not waiting.is_empty() { @rebook(before) }
}

// Partway through `add`, `before` has the first booking of each party that has moved, and each
// party that has lost its seats is waiting for others.
spec fn is_on_record(
  first: [Transfer],
  now: [Transfer],
  before: Map<Size, Transfer>,
  waiting: [Size],
) -> Bool {
  first.size == now.size
    and every party in waiting { before.has(party) }
    and every party, legs in first {
      legs == (before.get(party) else now[party])
        and (legs.is_empty() or not now[party].is_empty() or waiting.has(party))
    }
}

// Draws lots, in which each of a party's setbacks makes it less likely to be picked. Returns none
// if all who are aboard hold their runs. One that this search has `moved` onto its own is only
// trying them, and may have to give them back.
fn Planner.easiest_to_move(
  edit self,
  run: Size,
  setbacks: Map<Size, Int>,
  moved: Map<Size, Transfer>,
) -> Size? {
  claim identical(self, Planner { ..old self, rng: @rng })
  claim if result is some(party) {
    party < @choices.size and (not @stays_put(party) or moved.has(party))
  }

  var movable = @aboard(run)
  movable.retain(party => not @stays_put(party) or moved.has(party))
  lots = movable.map(party => (@rng.below(100 * (1 + (setbacks.get(party) else 0))), party))
  (_, party) = try lots.min()
  party
}

fn Planner.rebook(edit self, bookings: Map<Size, Transfer>) {
  proved require every party, legs in bookings {
    party < @choices.size and (legs.is_empty() or @choices[party].has(legs))
  }

  claim identical(@seating.schedule, old @seating.schedule)
  claim every party, legs in @seating.bookings {
    legs == (bookings.get(party) else (old @seating.bookings)[party])
  }

  for party, _ in bookings {
    invariant every other, own in @seating.bookings {
      own
        == if bookings.has(other) and not _rest.has(other) {
          []
        } else {
          (old @seating.bookings)[other]
        }
    }

    @seating.unseat(party)
  }

  for party, legs in bookings {
    invariant every other, own in @seating.bookings {
      own
        == if _rest.has(other) {
          []
        } else {
          bookings.get(other) else (old @seating.bookings)[other]
        }
    }

    // allow(slow-guard): every booking is meant to be checked.
    if not legs.is_empty() { @seating.seat(party, legs) }
  }
}

// Moving parties about can leave room on a better transfer, so each takes the best that it can now.
// This ends, because a change either betters one party's transfer or puts two in order.
fn Planner.improve(edit self, order: [Size]) {
  claim keeps_seats(old @seating, @seating.bookings)
  claim identical(@seating.schedule, old @seating.schedule)
  claim every party in order {
    party < @choices.size and has_best_with_room(@seating, party)
  }

  loop {
    var has_changed = false
    for done, party in order {
      invariant if not has_changed {
        every i in 0..done {
          order[i] < @choices.size and has_best_with_room(@seating, order[i])
        }
      }

      if @reseat(party) { has_changed = true }
    }

    if not has_changed { return }
  }
}

// Returns whether the party has moved.
fn Planner.reseat(edit self, party: Size) -> Bool {
  claim keeps_seats(old @seating, @seating.bookings)
  claim identical(@seating.schedule, old @seating.schedule) and party < @choices.size
  claim if not result {
    identical(@seating, old @seating) and has_best_with_room(@seating, party)
  }

  had = @seating.bookings[party]
  spec before = @seating
  @seating.unseat(party)
  spec emptied = @seating
  prove every legs: Transfer {
    if before.could_carry(party, legs) { emptied.could_carry(party, legs) }
  }

  prove before.could_carry(party, had)

  // Its old transfer still has room, so it ends up on the runs that it holds, or no earlier. A
  // trade makes it strictly later, so if it's back where it was, nobody else has moved either.
  if @seat_on_best(party) and not @stays_put(party) { @trade_up(party) }

  @seating.bookings[party] != had
}

// Trades transfers with a party that leaves later than this one though its check-in is earlier, if
// both can. That evens out their waits at the airport.
fn Planner.trade_up(edit self, party: Size) {
  proved require party < @choices.size and not @stays_put(party)
  claim keeps_seats(old @seating, @seating.bookings)
  claim identical(@seating.schedule, old @seating.schedule)
  claim identical(@seating, old @seating)
    or transfers.leaves_resort(@seating.schedule, @seating.bookings[party])
      > transfers.leaves_resort(@seating.schedule, (old @seating.bookings)[party])

  own = @seating.bookings[party]
  for legs in @choices[party] {
    if @leaves(legs) <= @leaves(own) { return }
    for other in @aboard(legs[0]) {
      if @check_in_by(other) >= @check_in_by(party) or @seating.bookings[other] != legs { continue }
      if not @stays_put(other) and @can_replace(party, other) and @can_replace(other, party) {
        return @rebook(Map.of_pairs([(party, legs), (other, own)]))
      }
    }
  }
}

// Whether a party could take another's transfer, once both have given up their seats.
fn Planner.can_replace(self, party: Size, other: Size) -> Bool {
  parties = @seating.schedule.parties
  legs = @seating.bookings[other]
  @choices[party].has(legs) and legs.all(run => {
    @seating.bookings[party].has(run)
      or @seating.free[run] + parties[other].guests >= parties[party].guests
  })
}

fn Planner.leaves(self, legs: Transfer) -> Instant { @seating.schedule.runs[legs[0]].leaves }

fn Planner.check_in_by(self, party: Size) -> Instant {
  @seating.schedule.parties[party].flight.check_in_by
}
