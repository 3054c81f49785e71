// The wording that the staff's papers share. They're always in English.
import time
import unicode
import ./clocks { Instant, WallClock }
import ./plan { Departure, Plan, Stranded }
import ./schedule { Party, Place }

const weekdays = ["Mon", "Tue", "Wed", "Thu", "Fri", "Sat", "Sun"]

pub fn date(day: time.Date) -> Text { "{weekdays[day.weekday() - 1]} {day}" }

pub fn time_on(plan: Plan, instant: Instant, clock: WallClock) -> Text {
  instant.on(clock, plan.schedule().offset).labeled("island time", "airport time")
}

pub fn date_and_time_on(plan: Plan, instant: Instant, clock: WallClock) -> Text {
  "{date(instant.on(clock, plan.schedule().offset).date)} {time_on(plan, instant, clock)}"
}

pub fn place(at: Place) -> Text {
  match at {
    :resort => "the resort"
    :airport => "the airport"
    :stop(name) => name
  }
}

pub fn party(named: Party) -> Text {
  "Villa {named.villa} ({named.guests.with_noun("guest", "guests")}): {named.name}"
}

pub fn no_transfer(plan: Plan, stranded: Stranded) -> Text {
  flight = stranded.party.flight
  """
    NO TRANSFER for {party(stranded.party)}
      Flight {flight.name}, check in by {date_and_time_on(plan, flight.check_in_by, :airport)}
      Reason: {stranded.obstacle.message}

    """
}

pub fn pickup_is_past(plan: Plan, departure: Departure) -> Text {
  pickup = date_and_time_on(plan, departure.preparations.luggage, :island)
  "WARNING for {party(departure.party)}: its letter's luggage pickup, {pickup}, is already past\n"
}

pub fn errand(verb: Str, villa: Str, name: Str) -> Text {
  "{verb} the letter for Villa {villa}: {name}\n"
}

// Lines up the rows' columns, and indents them under a heading.
pub fn indented_table(rows: [List<Text>]) -> Text {
  unicode.format_table(rows, []).lines().map(line => "  {line}\n").join("")
}
