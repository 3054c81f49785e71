// Turns the four CSV files into a Schedule. Each row with a time has to name its clock.
import csv
import ./clocks { Instant, Minutes, Offset, TravelDate, WallClock }
import ./fields { Mistakes, Name, TypedTime }
import ./language { Language }
import ./listings { Listing, Listings }
import ./pairing { PartyKey }
import ./resort { Resort }
import ./rows { Row }
import ./schedule {
  Daylight, Flight, Guests, Kept, Length, Mode, Party, Place, Run, RunName, Schedule, Seats,
}

// The contents of the files.
pub data Tables { flights: Text, runs: Text, daylight: Text, parties: Text }

data FlightRow is csv.Csv {
  flight: Name,
  date: TravelDate,
  departs: TypedTime,
  clock: WallClock,
  check_in_minutes: Minutes,
}

data RunRow is csv.Csv {
  run: RunName,
  mode: Mode,
  from: Name,
  to: Name,
  date: TravelDate,
  leaves: TypedTime,
  clock: WallClock,
  minutes: Length,
  seats: Seats,
}

data DaylightRow is csv.Csv {
  date: TravelDate,
  first_light: TypedTime,
  last_light: TypedTime,
  clock: WallClock,
}

data PartyRow is csv.Csv {
  villa: Name,
  name: Name,
  guests: Guests,
  host: Name,
  language: Language,
  flight: Name,
  flight_date: TravelDate,
  keep_runs: Name?,
  keep_date: TravelDate?,
  villa_to_jetty_minutes: Minutes?,
}

data Rows {
  flights: List<Row<FlightRow>>,
  runs: List<Row<RunRow>>,
  daylight: List<Row<DaylightRow>>,
  parties: List<Row<PartyRow>>,
}

// A flight or a run on some date. The same name may be used again on another.
data Key { code: Text, day: Int }

fn Key.new(name: Str, date: TravelDate) -> Key {
  claim result.day == date.day_number() and result.code == fields.code(name)

  Key { code: fields.code(name), day: date.day_number() }
}

pub fn parse(tables: Tables, resort: Resort) -> Schedule {
  var mistakes = Mistakes { messages: [] }
  given = Rows {
    flights: rows.read_all<FlightRow>("flights.csv", tables.flights, edit mistakes),
    runs: rows.read_all<RunRow>("runs.csv", tables.runs, edit mistakes),
    daylight: rows.read_all<DaylightRow>("daylight.csv", tables.daylight, edit mistakes),
    parties: rows.read_all<PartyRow>(
      "parties.csv",
      tables.parties,
      edit mistakes,
      optional: ["keep_runs", "keep_date", "villa_to_jetty_minutes"],
      // keep_date is too like the staff's own headings, such as dep_date. If it's misspelled, each
      // row with keep_runs is refused anyway.
      spell_checked: ["keep_runs", "villa_to_jetty_minutes"],
    ),
  }

  // A row that was dropped would make those that refer to it look wrong too.
  if not mistakes.messages.is_empty() { fail mistakes }
  to_schedule(given, resort)
}

// These spec functions say what a row means, apart from the code that reads it.

// The clock shows that date and time at this instant.
spec fn shows(
  clock: WallClock,
  date: TravelDate,
  typed: TypedTime,
  at: Instant,
  offset: Int,
) -> Bool {
  date.day_number() * 1440 + typed.minute == at.minute + if clock == :island { offset } else { 0 }
}

spec fn FlightRow.means(self, flight: Flight, offset: Int) -> Bool {
  flight.name == @flight
    and shows(@clock, @date, @departs, flight.departs, offset)
    and flight.departs.minute - flight.check_in_by.minute == @check_in_minutes
}

spec fn RunRow.means(self, run: Run, offset: Int) -> Bool {
  run.name == @run
    and run.date == @date
    and run.mode == @mode
    and shows(@clock, @date, @leaves, run.leaves, offset)
    and run.minutes == @minutes
    and run.seats == @seats
}

spec fn DaylightRow.means(self, day: Daylight, offset: Int) -> Bool {
  shows(@clock, @date, @first_light, day.first_light, offset)
    and shows(@clock, @date, @last_light, day.last_light, offset)
}

// This leaves out the host, whose name may be respelled, and the flight, which has its own row.
spec fn PartyRow.means(self, party: Party) -> Bool {
  party.villa == @villa
    and party.name == @name
    and party.guests == @guests
    and party.language == @language
    and party.kept?.runs == @keep_runs
    and party.kept?.date == @keep_date
    and party.villa_to_jetty_minutes == @villa_to_jetty_minutes
}

// A ticket has the date that the airport's clock shows.
spec fn departs_on(flight: Flight, day: Int) -> Bool {
  0 <= flight.departs.minute - day * 1440 < 1440
}

// No trip is there twice, which would double its seats.
spec fn are_different_trips(runs: [Run]) -> Bool {
  every i in 0..runs.size {
    every j in 0..i {
      fields.code(runs[i].name) != fields.code(runs[j].name) or runs[i].leaves != runs[j].leaves
    }
  }
}

fn to_schedule(given: Rows, resort: Resort) -> Schedule {
  claim if succeeds {
    result.offset == resort.offset and result.times == resort.times
  }

  claim if succeeds {
    result.runs.size == given.runs.size
      and every index, row in given.runs { row.cells.means(result.runs[index], resort.offset) }
  }

  claim if succeeds { are_different_trips(result.runs) }

  claim if succeeds {
    every day in result.daylight {
      any row in given.daylight { row.cells.means(day, resort.offset) }
    }
  }

  // No party is dropped, and each has the flight of the name and date that it gave.
  claim if succeeds {
    result.parties.size == given.parties.size and every index, row in given.parties {
      row.cells.means(result.parties[index]) and any listed in given.flights {
        Key(listed.cells.flight, listed.cells.date) == Key(row.cells.flight, row.cells.flight_date)
          and listed.cells.means(result.parties[index].flight, resort.offset)
      }
    }
  }

  claim if succeeds {
    result.parties.size == given.parties.size and every index, row in given.parties {
      departs_on(result.parties[index].flight, row.cells.flight_date.day_number())
    }
  }

  var mistakes = Mistakes { messages: [] }
  flights = to_flights(given.flights, resort.offset, edit mistakes)
  daylight = to_daylight(given.daylight, resort.offset, edit mistakes)
  runs = to_runs(given.runs, daylight, resort.offset, edit mistakes)
  parties = to_parties(given.parties, flights, edit mistakes)
  if not mistakes.messages.is_empty() { fail mistakes }

  Schedule {
    offset: resort.offset,
    times: resort.times,
    runs,
    daylight: daylight.values(),
    parties,
  }
}

fn instant(date: TravelDate, typed: TypedTime, clock: WallClock, offset: Offset) -> Instant {
  clock.instant(date.day_number(), typed.minute, offset)
}

fn to_flights(
  table: [Row<FlightRow>],
  offset: Offset,
  edit mistakes: Mistakes,
) -> Map<Key, Flight> {
  claim every key, flight in result {
    any row in table {
      Key(row.cells.flight, row.cells.date) == key and row.cells.means(flight, offset)
    }
  }

  claim if mistakes.messages.is_empty() {
    every key, flight in result { departs_on(flight, key.day) }
  }

  var flights = Map<Key, Flight>(), seen = Listings {}
  for row in table {
    FlightRow { flight: name, date, departs: typed, clock, check_in_minutes } = row.cells
    departs = instant(date, typed, clock, offset)
    check_in_by = departs.minus(check_in_minutes)
    if seen.add(name, Listing { date, starts: check_in_by, ends: departs }) is some(mistake) {
      row.reject(edit mistakes, "{name} on {date} {mistake}")
    }

    on_ticket = departs.on(:airport, offset).date
    if on_ticket != date {
      row.reject(
        edit mistakes,
        "{name} on {date} departs on {on_ticket} at the airport: list it on the airport's clock, as the ticket shows it",
      )
    }

    flights[Key(name, date)] = Flight { name, departs, check_in_by }
  }

  flights
}

fn to_daylight(
  table: [Row<DaylightRow>],
  offset: Offset,
  edit mistakes: Mistakes,
) -> Map<TravelDate, Daylight> {
  claim every _, day in result {
    any row in table { row.cells.means(day, offset) }
  }

  var by_date = Map<TravelDate, Daylight>(), seen = Listings {}
  for row in table {
    DaylightRow { date, first_light, last_light, clock } = row.cells
    starts = instant(date, first_light, clock, offset)
    ends = instant(date, last_light, clock, offset)
    if seen.add("daylight", Listing { date, starts, ends }) is some(mistake) {
      row.reject(edit mistakes, "{date} {mistake}")
    }

    if last_light.minute <= first_light.minute {
      row.reject(edit mistakes, "last_light has to be after first_light")
    }

    by_date[date] = Daylight { first_light: starts, last_light: ends }
  }

  by_date
}

fn to_runs(
  table: [Row<RunRow>],
  daylight: Map<TravelDate, Daylight>,
  offset: Offset,
  edit mistakes: Mistakes,
) -> List<Run> {
  claim result.size == table.size
  claim every index, row in table { row.cells.means(result[index], offset) }
  claim if mistakes.messages.is_empty() { are_different_trips(result) }

  var runs = List<Run>(), seen = Listings {}, stops = fields.Spellings {}
  for row in table {
    invariant every run in runs { seen.has(fields.code(run.name), run.leaves) }
    invariant if mistakes.messages.is_empty() { are_different_trips(runs) }

    RunRow { run: name, mode, date, leaves: typed, clock, minutes, seats, .. } = row.cells
    from = to_place(row.cells.from, edit stops)
    to = to_place(row.cells.to, edit stops)
    leaves = instant(date, typed, clock, offset)
    listing = Listing { date, starts: leaves, ends: leaves.plus(minutes) }
    if seen.add(name, listing) is some(mistake) {
      row.reject(edit mistakes, "{name} on {date} {mistake}")
    }

    if from == to { row.reject(edit mistakes, "{name} ends where it starts") }
    if mode == :seaplane and not daylight.has(date) {
      row.reject(edit mistakes, "{name} is a seaplane, and daylight.csv has no row for {date}")
    }

    runs.push(Run { name, date, mode, from, to, leaves, minutes, seats })
  }

  runs
}

fn to_place(name: Str, edit stops: fields.Spellings) -> Place {
  match fields.code(name) {
    "resort" => :resort
    "airport" => :airport
    else => :stop(stops.first(name))
  }
}

fn to_parties(
  table: [Row<PartyRow>],
  flights: Map<Key, Flight>,
  edit mistakes: Mistakes,
) -> List<Party> {
  claim if mistakes.messages.is_empty() {
    result.size == table.size and every index, row in table {
      row.cells.means(result[index])
        and flights.get(Key(row.cells.flight, row.cells.flight_date)) == result[index].flight
        and any key, flight in flights {
          flight == result[index].flight and key.day == row.cells.flight_date.day_number()
        }
    }
  }

  var parties = List<Party>(), seen = Set<PartyKey>(), hosts = fields.Spellings {}
  for row in table {
    PartyRow { villa, name, guests, host, language, flight_date, .. } = row.cells
    if not seen.add(PartyKey(villa, name, flight_date)) {
      row.reject(edit mistakes, "{name} in villa {villa} is listed twice for {flight_date}")
    }

    if (row.cells.keep_runs is none) != (row.cells.keep_date is none) {
      row.reject(edit mistakes, "fill in both keep_runs and keep_date, or neither")
    }

    flight = flights.get(Key(row.cells.flight, flight_date)) else {
      row.reject(edit mistakes, "flights.csv has no {row.cells.flight} on {flight_date}")
      continue
    }

    parties.push(Party {
      villa,
      name,
      guests,
      host: hosts.first(host),
      language,
      flight,
      kept: row.cells.kept(),
      villa_to_jetty_minutes: row.cells.villa_to_jetty_minutes,
    })
  }

  parties
}

fn PartyRow.kept(self) -> Kept? { Kept { runs: try @keep_runs, date: try @keep_date } }
