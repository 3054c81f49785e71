import time
import ../timeline { Action }
import ./phrases { Phrase }

const weekdays = ["Monday", "Tuesday", "Wednesday", "Thursday", "Friday", "Saturday", "Sunday"]

pub fn say(phrase: Phrase) -> Text {
  match phrase {
    :title => "Your departure"
    :villa(villa) => "Villa {villa}"
    :replaces_earlier => "This letter replaces the earlier letter."
    :greeting(name) => "Dear {name},"
    :introduction => "Thank you for staying with us. Here are the arrangements for your departure."
    :be_ready => "Please be ready to leave your villa on"
    :date(date) =>
      "{weekdays[date.weekday() - 1]} {date.day} {time.month_names[date.month - 1]} {date.year}"
    :island_time => "island time"
    :airport_time => "airport time"
    :step(action) => describe(action)
    :clocks_differ(on_island, at_airport) =>
      "Please change your watch on the way: {on_island} is {at_airport}."
    :clocks_agree => "The airport keeps the same time as the island."
    :closing => "We wish you a safe journey, and hope to welcome you back."
    :signature(host) => "{host}, your villa host"
  }
}

fn describe(action: Action) -> Text {
  match action {
    :meal(:breakfast, venue) => "Breakfast at {venue}"
    :meal(:lunch, venue) => "Lunch at {venue}"
    :meal(:dinner, venue) => "Dinner at {venue}"
    :bill(venue) => "Please settle your bill at {venue}"
    :bill_at_villa => "Please settle your bill at your villa"
    :luggage => "We collect your luggage from your villa"
    :leave_villa => "Your host meets you at your villa"
    :at_jetty => "You arrive at the jetty"
    :packed_meal => "A packed meal is waiting for you"
    :run_leaves(run) if run.mode == :boat => "Boat {run.name} departs"
    :run_leaves(run) => "Seaplane {run.name} departs"
    :run_arrives(run) if run.to is :stop(stop) => "You change at {stop}"
    :run_arrives(_) => "You arrive at the airport"
    :at_check_in => "You reach the check-in desks"
    :check_in_by => "Latest check-in for your flight"
    :flight_departs(flight) => "Flight {flight.name} departs"
  }
}
