import ../timeline { Action }
import ./phrases { Phrase }

const weekdays = ["Montag", "Dienstag", "Mittwoch", "Donnerstag", "Freitag", "Samstag", "Sonntag"]

const months = [
  "Januar", "Februar", "März", "April", "Mai", "Juni", "Juli", "August", "September", "Oktober",
  "November", "Dezember",
]

pub fn say(phrase: Phrase) -> Text {
  match phrase {
    :title => "Ihre Abreise"
    :villa(villa) => "Villa {villa}"
    :replaces_earlier => "Dieses Schreiben ersetzt unser früheres Schreiben."
    :greeting(name) => "Guten Tag, {name},"
    :introduction =>
      "vielen Dank für Ihren Aufenthalt bei uns. Hier finden Sie alles zu Ihrer Abreise."
    :be_ready => "Bitte seien Sie in Ihrer Villa abreisebereit am"
    :date(date) => {
      weekday = weekdays[date.weekday() - 1]
      "{weekday}, {date.day}. {months[date.month - 1]} {date.year}"
    }
    :island_time => "Inselzeit"
    :airport_time => "Flughafenzeit"
    :step(action) => describe(action)
    :clocks_differ(on_island, at_airport) =>
      "Bitte stellen Sie unterwegs Ihre Uhr um: {on_island} entspricht {at_airport}."
    :clocks_agree => "Am Flughafen gilt dieselbe Uhrzeit wie auf der Insel."
    :closing => "Wir wünschen Ihnen eine gute Reise und freuen uns auf ein Wiedersehen."
    :signature(host) => "{host}, Ihre Villenbetreuung"
  }
}

fn describe(action: Action) -> Text {
  match action {
    :meal(:breakfast, venue) => "Frühstück: {venue}"
    :meal(:lunch, venue) => "Mittagessen: {venue}"
    :meal(:dinner, venue) => "Abendessen: {venue}"
    :bill(venue) => "Bitte begleichen Sie Ihre Rechnung: {venue}"
    :bill_at_villa => "Bitte begleichen Sie Ihre Rechnung in Ihrer Villa"
    :luggage => "Wir holen Ihr Gepäck an Ihrer Villa ab"
    :leave_villa => "Wir holen Sie an Ihrer Villa ab"
    :at_jetty => "Ankunft am Steg"
    :packed_meal => "Ein Proviantpaket steht für Sie bereit"
    :run_leaves(run) if run.mode == :boat => "Abfahrt des Bootes {run.name}"
    :run_leaves(run) => "Abflug des Wasserflugzeugs {run.name}"
    :run_arrives(run) if run.to is :stop(stop) => "Umstieg: {stop}"
    :run_arrives(_) => "Ankunft am Flughafen"
    :at_check_in => "Ankunft am Check-in-Schalter"
    :check_in_by => "Spätester Check-in für Ihren Flug"
    :flight_departs(flight) => "Abflug des Fluges {flight.name}"
  }
}
