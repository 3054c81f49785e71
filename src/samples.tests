// Small schedules for the tests. Times are on the airport's clock, on 10 January 2027.
import time
import ./clocks { Instant, TravelDate, WallClock }
import ./fields { IslandTime }
import ./schedule { Daylight, Flight, Guests, Length, Party, Place, Run, Schedule, Seats }

pub fn at(text: Str) -> Instant {
  WallClock.airport.instant(20_828, clocks.parse_time(text) else panic("that's a time"), 0)
}

pub fn date(text: Str) -> TravelDate { time.Date.parse(text) else panic("that's a date") }

pub fn island_time(text: Str) -> IslandTime { IslandTime.read(text) else panic("that's a time") }

pub const platform: Place = :stop("Platform")

pub fn boat(
  leaves: Str,
  minutes: Length = 60,
  seats: Seats = 10,
  from: Place = :resort,
  to: Place = :airport,
) -> Run {
  Run {
    name: "B{leaves.replace(":", "")}",
    date: date("2027-01-10"),
    mode: :boat,
    from,
    to,
    leaves: at(leaves),
    minutes,
    seats,
  }
}

pub fn seaplane(leaves: Str, seats: Seats = 10, from: Place = :resort) -> Run {
  Run { ..boat(leaves, 30, seats, from), name: "S{leaves.replace(":", "")}", mode: :seaplane }
}

pub fn flight(check_in_by: Str) -> Flight {
  Flight { name: "EK 653", departs: at(check_in_by).plus(120), check_in_by: at(check_in_by) }
}

pub fn party(guests: Guests, check_in_by: Str) -> Party {
  Party { villa: "1", name: "Ann", guests, host: "Ali", language: :en, flight: flight(check_in_by) }
}

pub fn day(take runs: List<Run>, take parties: List<Party> = []) -> Schedule {
  Schedule {
    offset: 60,
    times: schedule.TransferTimes {
      connection_minutes: 15,
      boat_to_check_in_minutes: 10,
      seaplane_to_check_in_minutes: 20,
      longest_journey_minutes: 600,
    },
    runs,
    daylight: [Daylight { first_light: at("06:00"), last_light: at("18:00") }],
    parties,
  }
}
