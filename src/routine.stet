// Works back from a run's departure to all that a party does before it.
import ./clocks { DayMinute, Instant, Offset, WallClock, minutes_per_day }
import ./schedule { Allowances, Length, Party }

// Somewhere with the same hours each day on the island's clock, and how long a visit takes.
pub data Venue { name: Text, opens: DayMinute, closes: DayMinute, minutes: Length }
  where opens + minutes <= closes

pub type Meal = breakfast | lunch | dinner

pub data Service { meal: Meal, venue: Venue }

pub data Routine { allowances: Allowances, bill_desk: Venue, services: List<Service> }

pub fn Routine.for_party(self, party: Party) -> Routine {
  // The plan's claims use this too, so they rely on it to leave the resort's venues alone.
  claim result.bill_desk == @bill_desk and result.services == @services
  claim result.allowances == @allowances.for_party(party)

  Routine { ..self, allowances: @allowances.for_party(party) }
}

pub data Visit { venue: Venue, starts: Instant, ends: Instant }

pub data Sitting { meal: Meal, visit: Visit }

pub data Preparations {
  sitting: Sitting?,  // If no meal fits, the party is given a packed one at the jetty.
  bill: Visit?,  // If the desk has no time left, it's settled at the villa, at the luggage pickup.
  luggage: Instant,
  leaves_villa: Instant,
  at_jetty: Instant,
}

// The venue is open for the whole of a visit that starts at this minute.
spec fn Venue.has_time_from(self, start: Int, offset: Int) -> Bool {
  minute_of_day = (start + offset).floor_mod(minutes_per_day)
  @opens <= minute_of_day and minute_of_day + @minutes <= @closes
}

// The visit is as long as it has to be, and the venue is open for all of it.
spec fn can_be_made(visit: Visit, offset: Int) -> Bool {
  visit.ends.minute - visit.starts.minute == visit.venue.minutes
    and visit.venue.has_time_from(visit.starts.minute, offset)
}

// For a party that was given its runs in a revision, every venue counts as shut before `given_at`.
fn Visit.is_from(self, given_at: Instant?) -> Bool {
  earliest = given_at else return true
  earliest.minute <= @starts.minute
}

// The last visit that's over by the deadline, which may be on the day before.
fn Venue.last_visit(self, deadline: Instant, offset: Offset) -> Visit {
  claim result.venue == self and can_be_made(result, offset)
  claim result.ends.minute <= deadline.minute
  claim every start: Int {
    if @has_time_from(start, offset) and start + @minutes <= deadline.minute {
      start <= result.starts.minute
    }
  }

  today = deadline.day(:island, offset)
  closes = WallClock.island.instant(today, @closes, offset)
  ends = if deadline.minute < WallClock.island.instant(today, @opens, offset).minute + @minutes {
    closes.minus(minutes_per_day)
  } else if deadline.minute < closes.minute {
    deadline
  } else {
    closes
  }

  Visit { venue: self, starts: ends.minus(@minutes), ends }
}

// A meal that starts at this minute would be served, and would fit around the bill and the luggage.
spec fn Service.fits(self, start: Int, bill: Visit, luggage: Instant, offset: Int) -> Bool {
  end = start + @venue.minutes
  @venue.has_time_from(start, offset)
    and end <= luggage.minute
    and (end <= bill.starts.minute or bill.ends.minute <= start)
}

// The last sitting that's over by the luggage pickup and leaves the time for the bill free.
fn Service.last_sitting(self, bill: Visit, luggage: Instant, offset: Offset) -> Sitting {
  claim every start: Int {
    if @fits(start, bill, luggage, offset) { start + @venue.minutes <= result.visit.ends.minute }
  }

  last = @last_sitting_by(luggage, offset)
  if last.visit.starts.minute >= bill.ends.minute { return last }
  @last_sitting_by(bill.starts, offset)
}

fn Service.last_sitting_by(self, deadline: Instant, offset: Offset) -> Sitting {
  Sitting { meal: @meal, visit: @venue.last_visit(deadline, offset) }
}

// The party could settle its bill at the desk from this minute.
spec fn Routine.could_bill(
  self,
  start: Int,
  luggage: Instant,
  offset: Int,
  given_at: Instant?,
) -> Bool {
  @bill_desk.has_time_from(start, offset)
    and start + @bill_desk.minutes <= luggage.minute
    and if given_at is some(earliest) { earliest.minute <= start }
}

// The times keep the resort's allowances, and guests can do all that they're asked to.
pub spec fn Routine.is_followed_by(
  self,
  before: Preparations,
  run_leaves: Instant,
  offset: Int,
  given_at: Instant?,
) -> Bool {
  Preparations { sitting, bill, luggage, leaves_villa, at_jetty } = before
  run_leaves.minute - at_jetty.minute == @allowances.boarding_minutes
    and at_jetty.minute - leaves_villa.minute == @allowances.villa_to_jetty_minutes
    and leaves_villa.minute - luggage.minute == @allowances.luggage_minutes
    and if bill is some(at_desk) {
      at_desk.venue == @bill_desk
        and can_be_made(at_desk, offset)
        and @could_bill(at_desk.starts.minute, luggage, offset, given_at)
    } else {
      given_at is not none
        and every start: Int { not @could_bill(start, luggage, offset, given_at) }
    }
    and if sitting is some(Sitting { meal, visit }) {
      @services.has(Service { meal, venue: visit.venue })
        and can_be_made(visit, offset)
        and visit.ends.minute <= luggage.minute
        and run_leaves.minute - visit.ends.minute <= @allowances.longest_meal_gap_minutes
        and if given_at is some(earliest) { earliest.minute <= visit.starts.minute }
        and if bill is some(at_desk) {
          visit.ends.minute <= at_desk.starts.minute or at_desk.ends.minute <= visit.starts.minute
        }
    }
}

// A meal from this minute would be served, end by the luggage pickup, and not be too long before
// the run. The bill can always be settled earlier, unless the venues are shut until `given_at`.
spec fn Routine.could_serve(
  self,
  service: Service,
  start: Int,
  before: Preparations,
  run_leaves: Instant,
  offset: Int,
  given_at: Instant?,
) -> Bool {
  end = start + service.venue.minutes
  service.venue.has_time_from(start, offset)
    and end <= before.luggage.minute
    and run_leaves.minute - end <= @allowances.longest_meal_gap_minutes
    and if given_at is some(earliest) {
      earliest.minute <= start
        and (before.bill is none or any bill: Int {
          @could_bill(bill, before.luggage, offset, given_at)
            and (bill + @bill_desk.minutes <= start or end <= bill)
        })
    }
}

// Nobody gets a packed meal while a restaurant has time for them.
pub spec fn Routine.packs_only_if_needed(
  self,
  before: Preparations,
  run_leaves: Instant,
  offset: Int,
  given_at: Instant?,
) -> Bool {
  before.sitting is not none or every service in @services {
    every start: Int {
      not @could_serve(service, start, before, run_leaves, offset, given_at)
    }
  }
}

// No visit to the desk that ends by the deadline starts later than this one.
spec fn Routine.is_last_bill(self, bill: Visit, deadline: Instant, offset: Int) -> Bool {
  bill.venue == @bill_desk
    and can_be_made(bill, offset)
    and bill.ends.minute <= deadline.minute
    and every start: Int {
      if @bill_desk.has_time_from(start, offset) and start + @bill_desk.minutes <= deadline.minute {
        start <= bill.starts.minute
      }
    }
}

// The bill is as late as it can be, and so is the meal around it. Only if no meal fits around that
// bill is the meal as late as it can be, and then the bill before the meal. With the bill at the
// villa, the meal is as late as it can be.
pub spec fn Routine.allows_nothing_later(
  self,
  before: Preparations,
  run_leaves: Instant,
  offset: Int,
  given_at: Instant?,
) -> Bool {
  Preparations { sitting, bill, luggage, .. } = before
  any last_bill: Visit {
    @is_last_bill(last_bill, luggage, offset)
      and if bill is some(at_desk) {
        at_desk == last_bill
          or (sitting is some(meal) and @is_last_bill(at_desk, meal.visit.starts, offset))
      }
      and every service in @services {
        every start: Int {
          is_no_later =
            sitting is some(chosen) and start + service.venue.minutes <= chosen.visit.ends.minute
          if @could_serve(service, start, before, run_leaves, offset, given_at) {
            if bill is none {
              is_no_later
            } else if service.fits(start, last_bill, luggage, offset) {
              bill == last_bill and is_no_later
            } else {
              bill == last_bill or is_no_later
            }
          }
        }
      }
  }
}

pub fn Routine.work_back(
  self,
  run_leaves: Instant,
  offset: Offset,
  given_at: Instant?,
) -> Preparations {
  claim @is_followed_by(result, run_leaves, offset, given_at)
  claim @allows_nothing_later(result, run_leaves, offset, given_at)
  claim @packs_only_if_needed(result, run_leaves, offset, given_at)

  at_jetty = run_leaves.minus(@allowances.boarding_minutes)
  leaves_villa = at_jetty.minus(@allowances.villa_to_jetty_minutes)
  luggage = leaves_villa.minus(@allowances.luggage_minutes)
  var bill = @bill_desk.last_visit(luggage, offset)
  latest = @services.map(service => service.last_sitting_by(luggage, offset))
  if not bill.is_from(given_at) {
    sitting = @best_sitting(latest, run_leaves, given_at)
    return Preparations { sitting, bill: none, luggage, leaves_villa, at_jetty }
  }

  around_bill = @services.map(service => service.last_sitting(bill, luggage, offset))
  var sitting = @best_sitting(around_bill, run_leaves, given_at)
  if sitting is none {
    // A meal may still fit, if the bill makes way for it.
    after_bill =
      latest.filter(meal => @bill_desk.last_visit(meal.visit.starts, offset).is_from(given_at))
    sitting = @best_sitting(after_bill, run_leaves, given_at)
    if sitting is some(meal) { bill = @bill_desk.last_visit(meal.visit.starts, offset) }
  }

  Preparations { sitting, bill, luggage, leaves_villa, at_jetty }
}

// The one that ends last, of those that aren't past or too long before the run. A tie goes to the
// first.
fn Routine.best_sitting(
  self,
  sittings: [Sitting],
  run_leaves: Instant,
  given_at: Instant?,
) -> Sitting? {
  sittings
    .filter(each => {
      each.visit.is_from(given_at)
        and run_leaves.minute - each.visit.ends.minute <= @allowances.longest_meal_gap_minutes
    })
    .max_by(each => each.visit.ends.minute)
}
