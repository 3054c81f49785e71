import ../timeline { Action }
import ./phrases { Phrase }

const weekdays = ["lundi", "mardi", "mercredi", "jeudi", "vendredi", "samedi", "dimanche"]

const months = [
  "janvier", "février", "mars", "avril", "mai", "juin", "juillet", "août", "septembre", "octobre",
  "novembre", "décembre",
]

pub fn say(phrase: Phrase) -> Text {
  match phrase {
    :title => "Votre départ"
    :villa(villa) => "Villa {villa}"
    :replaces_earlier => "Cette lettre remplace notre lettre précédente."
    :greeting(name) => "Bonjour {name},"
    :introduction => "Merci d’avoir séjourné parmi nous. Voici le programme de votre départ."
    :be_ready => "Merci de vous préparer à quitter votre villa le"
    :date(date) => {
      weekday = weekdays[date.weekday() - 1]
      day = if date.day == 1 { "1er" } else { "{date.day}" }
      "{weekday} {day} {months[date.month - 1]} {date.year}"
    }
    :island_time => "heure de l’île"
    :airport_time => "heure de l’aéroport"
    :step(action) => describe(action)
    :clocks_differ(on_island, at_airport) =>
      "Pensez à régler votre montre en route : {on_island} correspond à {at_airport}."
    :clocks_agree => "L’aéroport est à la même heure que l’île."
    :closing => "Nous vous souhaitons un bon voyage et espérons vous revoir bientôt."
    :signature(host) => "{host}, votre hôte de villa"
  }
}

fn describe(action: Action) -> Text {
  match action {
    :meal(:breakfast, venue) => "Petit-déjeuner : {venue}"
    :meal(:lunch, venue) => "Déjeuner : {venue}"
    :meal(:dinner, venue) => "Dîner : {venue}"
    :bill(venue) => "Merci de régler votre note : {venue}"
    :bill_at_villa => "Merci de régler votre note à votre villa"
    :luggage => "Nous prenons vos bagages à votre villa"
    :leave_villa => "Votre hôte vous retrouve à votre villa"
    :at_jetty => "Arrivée au ponton"
    :packed_meal => "Un panier-repas vous attend"
    :run_leaves(run) if run.mode == :boat => "Départ du bateau {run.name}"
    :run_leaves(run) => "Départ de l’hydravion {run.name}"
    :run_arrives(run) if run.to is :stop(stop) => "Correspondance : {stop}"
    :run_arrives(_) => "Arrivée à l’aéroport"
    :at_check_in => "Arrivée aux comptoirs d’enregistrement"
    :check_in_by => "Heure limite d’enregistrement"
    :flight_departs(flight) => "Départ du vol {flight.name}"
  }
}
