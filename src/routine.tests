fn venue(name: Str, opens: Str, closes: Str, minutes: Length) -> Venue {
  (some(start), some(end)) =
    (clocks.parse_time(opens), clocks.parse_time(closes)) else panic("those are times")
  Venue { name, opens: start, closes: end, minutes }
}

fn usual() -> Routine {
  Routine {
    allowances: Allowances {
      boarding_minutes: 15,
      villa_to_jetty_minutes: 10,
      luggage_minutes: 20,
      longest_meal_gap_minutes: 180,
    },
    bill_desk: venue("Reception", "08:00", "22:00", 15),
    services: [
      Service { meal: :dinner, venue: venue("Reef", "19:00", "22:00", 90) },
      Service { meal: :breakfast, venue: venue("Palms", "06:30", "10:30", 45) },
      Service { meal: :lunch, venue: venue("Palms", "12:30", "14:30", 60) },
    ],
  }
}

// The meal and the bill for a run that leaves at this time on the 10th, on the island's clock.
fn before(leaves: Str) -> Text { worked_back(usual(), leaves) }

fn on_the_10th(text: Str) -> Instant {
  WallClock.island.instant(20_828, clocks.parse_time(text) else panic("a time"), 60)
}

fn worked_back(routine: Routine, leaves: Str, given_at: Instant? = none) -> Text {
  Preparations { sitting, bill, .. } = routine.work_back(on_the_10th(leaves), 60, given_at)
  meal = sitting.map(each => "{each.meal.name} {shown(each.visit.starts)}") else "packed"
  "{meal}, bill {bill.map(visit => shown(visit.starts)) else "at the villa"}"
}

fn shown(instant: Instant) -> Text {
  reading = instant.on(:island, 60)
  reading.labeled("on the {reading.date.day}th", "")
}

expect before("10:00") == "breakfast 08:15 on the 10th, bill 09:00 on the 10th"

test "lunch is offered from the first minute that it fits" {
  expect before("13:30") == "breakfast 09:45 on the 10th, bill 12:30 on the 10th"
  expect before("14:14") == "packed, bill 13:14 on the 10th"
  expect before("14:15") == "lunch 12:30 on the 10th, bill 12:15 on the 10th"
  expect before("14:29") == "lunch 12:44 on the 10th, bill 12:29 on the 10th"
  expect before("14:30") == "lunch 12:30 on the 10th, bill 13:30 on the 10th"
}

test "an early party settles the evening before, and has breakfast if it fits" {
  expect before("09:00") == "breakfast 07:15 on the 10th, bill 08:00 on the 10th"
  expect before("08:59") == "breakfast 07:29 on the 10th, bill 21:45 on the 9th"
  expect before("07:59") == "packed, bill 21:45 on the 9th"
}

expect before("00:15") == "dinner 20:15 on the 9th, bill 21:45 on the 9th"

test "the bill moves to the evening before, if only that leaves time for breakfast" {
  routine = Routine { ..usual(), bill_desk: venue("Reception", "07:00", "22:00", 15) }
  expect worked_back(routine, "08:00") == "breakfast 06:30 on the 10th, bill 21:45 on the 9th"
}

test "of two meals that end together, the first listed is taken, whether or not the bill moves" {
  routine = Routine {
    ..usual(),
    services: [
      Service { meal: :breakfast, venue: venue("Palms", "11:00", "14:00", 60) },
      Service { meal: :lunch, venue: venue("Reef", "11:30", "14:00", 30) },
    ],
  }

  expect worked_back(routine, "13:00") == "breakfast 11:00 on the 10th, bill 12:00 on the 10th"
  expect worked_back(routine, "12:45") == "breakfast 11:00 on the 10th, bill 10:45 on the 10th"
}

// For a party that's given its run at `now`, on the same day.
fn given_late(now: Str, leaves: Str) -> Text { worked_back(usual(), leaves, on_the_10th(now)) }

test "nothing is asked of a party before it's given its run" {
  expect given_late("08:15", "10:00") == "breakfast 08:15 on the 10th, bill 09:00 on the 10th"
  expect given_late("08:16", "10:00") == "packed, bill 09:00 on the 10th"
  expect given_late("09:00", "10:00") == "packed, bill 09:00 on the 10th"
  expect given_late("09:01", "10:00") == "packed, bill at the villa"
}

test "the bill makes way for a meal only if that doesn't put it in the past" {
  expect given_late("12:15", "14:15") == "lunch 12:30 on the 10th, bill 12:15 on the 10th"
  expect given_late("12:16", "14:15") == "packed, bill 13:15 on the 10th"
}

test "guests who settle at the villa still get a table, if there's time for one" {
  expect given_late("07:29", "08:59") == "breakfast 07:29 on the 10th, bill at the villa"
  expect given_late("07:30", "08:59") == "packed, bill at the villa"
}

// Tries each minute in turn, going back from the deadline.
fn latest_start(venue: Venue, deadline: Int, offset: Int, is_free: fn(Int) -> Bool) -> Int {
  var start = deadline - venue.minutes
  loop {
    minute = (start + offset).floor_mod(1440)
    if venue.opens <= minute <= venue.closes - venue.minutes and is_free(start) { return start }
    start -= 1
  }
}

data ModelMeal { meal: Meal, start: Int, end: Int }

// The meal that ends last, of those that start no sooner than `earliest`, and keep clear of a bill
// at `bill_start`, if that's given.
fn latest_meal(
  routine: Routine,
  leaves: Int,
  luggage: Int,
  offset: Int,
  earliest: Int,
  bill_start: Int?,
) -> ModelMeal? {
  var best: ModelMeal? = none
  for service in routine.services {
    length = service.venue.minutes
    start = latest_start(service.venue, luggage, offset, at => {
      bill = bill_start else return true
      at + length <= bill or at >= bill + routine.bill_desk.minutes
    })

    end = start + length
    if start < earliest or end + routine.allowances.longest_meal_gap_minutes < leaves { continue }
    if best is some(other) and other.end >= end { continue }
    best = ModelMeal { meal: service.meal, start, end }
  }

  best
}

// How long before its luggage pickup a party was given its run, which may since have been retimed.
type Notice = Int where -60 <= it <= 3000

fn check_against_model(routine: Routine, minute: DayMinute, offset: Offset, notice: Notice?) {
  leaves = WallClock.airport.instant(20_828, minute, offset)
  given_at = notice.map(minutes => routine.work_back(leaves, offset, none).luggage.minus(minutes))
  Preparations { sitting, bill, luggage, .. } = routine.work_back(leaves, offset, given_at)

  desk = routine.bill_desk
  earliest = given_at?.minute else 0
  last_bill = latest_start(desk, luggage.minute, offset, _ => true)
  var bill_start: Int? = if last_bill >= earliest { last_bill } else { none }
  var meal = latest_meal(routine, leaves.minute, luggage.minute, offset, earliest, bill_start)
  if meal is none and bill_start is not none {
    var first_bill = earliest
    while not desk.opens <= (first_bill + offset).floor_mod(1440) <= desk.closes - desk.minutes {
      first_bill += 1
    }

    meal =
      latest_meal(routine, leaves.minute, luggage.minute, offset, first_bill + desk.minutes, none)
    if meal is some(found) {
      bill_start = latest_start(desk, found.start, offset, _ => true)
    }
  }

  expect bill?.starts.minute == bill_start
  expect meal == sitting.map(each => ModelMeal {
    meal: each.meal,
    start: each.visit.starts.minute,
    end: each.visit.ends.minute,
  })
}

test "the bill and the meal are as late as they can be" (
  routine: Routine,
  minute: DayMinute,
  offset: Offset,
  notice: Notice,
) {
  check_against_model(routine, minute, offset, notice: none)
  check_against_model(routine, minute, offset, notice: notice)
}

test "with the usual hours, the bill and the meal are right for a run at any minute" {
  notice: Notice? = each(none, 0, 15, 60, 75, 105, 600)
  for minute in 0..1440 { check_against_model(usual(), minute, 60, notice) }
}
