import ../timeline { Action }
import ./phrases { Phrase }

const weekdays = ["lunedì", "martedì", "mercoledì", "giovedì", "venerdì", "sabato", "domenica"]

const months = [
  "gennaio", "febbraio", "marzo", "aprile", "maggio", "giugno", "luglio", "agosto", "settembre",
  "ottobre", "novembre", "dicembre",
]

pub fn say(phrase: Phrase) -> Text {
  match phrase {
    :title => "La vostra partenza"
    :villa(villa) => "Villa {villa}"
    :replaces_earlier => "Questa lettera sostituisce la precedente."
    :greeting(name) => "Buongiorno {name},"
    :introduction => "grazie per aver soggiornato da noi. Ecco il programma della vostra partenza."
    :be_ready => "Vi preghiamo di essere pronti a lasciare la villa"
    :date(date) => {
      weekday = weekdays[date.weekday() - 1]
      "{weekday} {date.day} {months[date.month - 1]} {date.year}"
    }
    :island_time => "ora dell’isola"
    :airport_time => "ora dell’aeroporto"
    :step(action) => describe(action)
    :clocks_differ(on_island, at_airport) => "Ricordate di regolare l’orologio durante il tragitto: {on_island} corrisponde a {at_airport}."
    :clocks_agree => "L’aeroporto ha la stessa ora dell’isola."
    :closing => "Vi auguriamo buon viaggio e speriamo di rivedervi presto."
    :signature(host) => "{host}, host della vostra villa"
  }
}

fn describe(action: Action) -> Text {
  match action {
    :meal(:breakfast, venue) => "Colazione presso {venue}"
    :meal(:lunch, venue) => "Pranzo presso {venue}"
    :meal(:dinner, venue) => "Cena presso {venue}"
    :bill(venue) => "Vi preghiamo di saldare il conto presso {venue}"
    :bill_at_villa => "Vi preghiamo di saldare il conto nella vostra villa"
    :luggage => "Ritiriamo i bagagli dalla vostra villa"
    :leave_villa => "Veniamo a prendervi alla villa"
    :at_jetty => "Arrivo al pontile"
    :packed_meal => "Vi attende un pasto al sacco"
    :run_leaves(run) if run.mode == :boat => "Partenza della barca {run.name}"
    :run_leaves(run) => "Partenza dell’idrovolante {run.name}"
    :run_arrives(run) if run.to is :stop(stop) => "Cambio presso {stop}"
    :run_arrives(_) => "Arrivo in aeroporto"
    :at_check_in => "Arrivo ai banchi del check-in"
    :check_in_by => "Orario limite per il check-in"
    :flight_departs(flight) => "Partenza del volo {flight.name}"
  }
}
