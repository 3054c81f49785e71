// What the planner is given: the resort's ways, the runs, the daylight and the departing parties.
import json { Json }
import ./clocks { Instant, Minutes, Offset, TravelDate }
import ./fields { IslandTime, Name }
import ./language { Language }
import ./pairing { PartyKey }

pub type Mode = boat | seaplane

// A stop is anywhere that guests change from one run to another, such as a seaplane platform.
pub type Place = resort | airport | stop(Text)

pub type Guests = Int where 1 <= it <= 9999
pub type Seats = Int where 0 <= it <= 9999
pub type Length = Minutes where it > 0, "must be at least 1"

pub type RunName = Name
  where not it.contains("+"), "can't hold a +, which joins the names of connecting runs"

// One confirmed trip of a boat or a seaplane, with the seats that the resort has on it.
pub data Run {
  name: RunName,
  date: TravelDate,  // its row's, which with its name tells it from others even if it's retimed
  mode: Mode,
  from: Place,
  to: Place,
  leaves: Instant,
  minutes: Length,
  seats: Seats,
}

pub fn Run.arrives(self) -> Instant { @leaves.plus(@minutes) }

pub data Daylight { first_light: Instant, last_light: Instant }

pub data Flight { name: Text, departs: Instant, check_in_by: Instant }

// The date on the ticket.
pub fn Flight.date(self) -> TravelDate { @departs.on(:airport, 0).date }

// The names of some runs, as in "D1+S2", and the island date on which the first of them leaves.
pub data Kept { runs: Text, date: TravelDate }

pub type Legs = List<Size> where it.size > 0

// What has become of the runs in a party's letter. Each is a position in the schedule's list.
pub type SentRuns = all_listed(Legs) | connection_canceled(first_run: Size) | first_canceled

pub type Whereabouts =
  | on_island
  | left
  | left_but_kept_elsewhere  // Its keep_runs names other runs, so it may have stayed on.

// What the papers that were handed out mean for a party.
pub data Hold {
  sent_key: PartyKey,  // its key in those papers, which may have another villa or flight date
  runs: SentRuns,
  whereabouts: Whereabouts = :on_island,
  given_at: IslandTime? = none,  // the --now of the revision that gave it its first run, if one did
}

pub data Party {
  villa: Text,
  name: Text,
  guests: Guests,
  host: Text,
  language: Language,
  flight: Flight,
  // The only runs that it may take, if its host has said so.
  kept: Kept? = none,
  villa_to_jetty_minutes: Minutes? = none,  // in place of the resort's
  hold: Hold? = none,
}

pub fn Party.key(self) -> PartyKey { PartyKey(@villa, @name, @flight.date()) }

// None if it isn't in the sent papers.
pub fn Party.sent_key(self) -> PartyKey? { @hold?.sent_key }

// The runs in its letter, if they're all still listed.
pub fn Party.held_legs(self) -> read Legs? {
  if @hold is some(hold) and hold.runs is :all_listed(legs) { legs } else { none }
}

pub fn Party.holds(self, legs: [Size]) -> Bool { @held_legs() is some(held) and held == legs }

// It hasn't left, and its letter already has it get ready for the first of these runs.
pub fn Party.is_ready_for(self, legs: [Size]) -> Bool {
  hold = @hold else return false
  hold.whereabouts == :on_island and match hold.runs {
    :all_listed(held) => legs.first() == held[0]
    :connection_canceled(first_run) => legs.first() == first_run
    :first_canceled => false
  }
}

pub fn Party.has_left(self) -> Bool { @hold is some(hold) and hold.whereabouts != :on_island }

// It has left, and may have no runs but its own.
pub fn Party.is_bound(self) -> Bool { @hold is some(hold) and hold.whereabouts == :left }

pub data Allowances is Json {
  boarding_minutes: Minutes,  // from reaching the jetty to the run's departure
  villa_to_jetty_minutes: Minutes,
  luggage_minutes: Minutes,           // from the luggage pickup to leaving the villa
  longest_meal_gap_minutes: Minutes,  // from the end of the meal to the run's departure
}

pub fn Allowances.for_party(self, party: Party) -> Allowances {
  // Nothing else depends on the party, so all on one run are due at the jetty together.
  claim result == Allowances { ..self, villa_to_jetty_minutes: result.villa_to_jetty_minutes }

  Allowances {
    ..self,
    villa_to_jetty_minutes: party.villa_to_jetty_minutes else @villa_to_jetty_minutes,
  }
}

// From the luggage pickup to the run's departure.
pub fn Allowances.notice_minutes(self) -> Int {
  @luggage_minutes + @villa_to_jetty_minutes + @boarding_minutes
}

// When a revision is made, and the resort's allowances, which say whether a luggage pickup is past.
pub data Cutoff { now: IslandTime, allowances: Allowances }

pub data TransferTimes is Json {
  connection_minutes: Minutes,            // from one run's arrival to the next one's departure
  boat_to_check_in_minutes: Minutes,      // from the airport's jetty to the check-in desks
  seaplane_to_check_in_minutes: Minutes,  // from the seaplane terminal to the check-in desks
  longest_journey_minutes: Minutes,       // from leaving the resort to the check-in time
}

pub data Schedule {
  offset: Offset,
  times: TransferTimes,
  runs: List<Run>,
  daylight: List<Daylight>,
  parties: List<Party>,
  cutoff: Cutoff? = none,
  // By each run's position, the seats of parties that have left and are no longer listed.
  set_aside: Map<Size, Size> = Map(),
}

// The --now of the revision that gave a party the first of these runs, if one did. The desk and the
// restaurants count as shut for it before then.
pub fn Schedule.given_at(self, party: Party, legs: [Size]) -> IslandTime? {
  if party.holds(legs) or party.is_ready_for(legs) { party.hold?.given_at } else { @cutoff?.now }
}
