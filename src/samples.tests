// Small schedules for the tests. Times are on the airport's clock, on 10 January 2027.
import time
import ./clocks { Instant, TravelDate, WallClock }
import ./fields { IslandTime }
import ./schedule {
  Allowances, Cutoff, Daylight, Flight, Guests, Hold, Kept, Legs, Length, Party, Place, Run,
  Schedule, Seats, SentRuns, Whereabouts,
}

pub fn at(text: Str) -> Instant {
  WallClock.airport.instant(20_828, clocks.parse_time(text) else panic("that's a time"), 0)
}

pub fn date(text: Str) -> TravelDate { time.Date.parse(text) else panic("that's a date") }

pub fn island_time(text: Str) -> IslandTime { IslandTime.read(text) else panic("that's a time") }

pub const platform: Place = :stop("Platform")

pub fn boat(
  leaves: Str,
  minutes: Length = 60,
  seats: Seats = 10,
  from: Place = :resort,
  to: Place = :airport,
) -> Run {
  Run {
    name: "B{leaves.replace(":", "")}",
    date: date("2027-01-10"),
    mode: :boat,
    from,
    to,
    leaves: at(leaves),
    minutes,
    seats,
  }
}

pub fn seaplane(leaves: Str, seats: Seats = 10, from: Place = :resort) -> Run {
  Run { ..boat(leaves, 30, seats, from), name: "S{leaves.replace(":", "")}", mode: :seaplane }
}

pub fn flight(check_in_by: Str) -> Flight {
  Flight { name: "EK 653", departs: at(check_in_by).plus(120), check_in_by: at(check_in_by) }
}

pub fn party(guests: Guests, check_in_by: Str) -> Party {
  Party { villa: "1", name: "Ann", guests, host: "Ali", language: :en, flight: flight(check_in_by) }
}

pub fn day(take runs: List<Run>, take parties: List<Party> = []) -> Schedule {
  Schedule {
    offset: 60,
    times: schedule.TransferTimes {
      connection_minutes: 15,
      boat_to_check_in_minutes: 10,
      seaplane_to_check_in_minutes: 20,
      longest_journey_minutes: 600,
    },
    runs,
    daylight: [Daylight { first_light: at("06:00"), last_light: at("18:00") }],
    parties,
  }
}

pub fn kept_on(runs: Str, check_in_by: Str) -> Party {
  Party { ..party(2, check_in_by), kept: Kept { runs, date: date("2027-01-10") } }
}

// The party has a letter from the sent papers.
pub fn sent_on(
  take runs: SentRuns,
  take sent: Party,
  whereabouts: Whereabouts = :on_island,
) -> Party {
  Party { ..sent, hold: Hold { sent_key: sent.key(), runs, whereabouts } }
}

pub fn holding(take legs: Legs, take holder: Party) -> Party { sent_on(:all_listed(legs), holder) }

// The luggage is usually collected 45 minutes before a run, and `now` is on the island's clock.
pub fn revised_at(now: Str, take usual: Schedule) -> Schedule {
  allowances = Allowances {
    boarding_minutes: 15,
    villa_to_jetty_minutes: 10,
    luggage_minutes: 20,
    longest_meal_gap_minutes: 240,
  }

  cutoff = Cutoff { now: island_time("2027-01-10 {now}"), allowances }
  Schedule { ..usual, cutoff }
}
