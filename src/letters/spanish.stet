import ../timeline { Action }
import ./phrases { Phrase }

const weekdays = ["lunes", "martes", "miércoles", "jueves", "viernes", "sábado", "domingo"]

const months = [
  "enero", "febrero", "marzo", "abril", "mayo", "junio", "julio", "agosto", "septiembre", "octubre",
  "noviembre", "diciembre",
]

pub fn say(phrase: Phrase) -> Text {
  match phrase {
    :title => "Su salida"
    :villa(villa) => "Villa {villa}"
    :replaces_earlier => "Esta carta sustituye a la anterior."
    :greeting(name) => "Hola, {name}:"
    :introduction => "Gracias por alojarse con nosotros. Este es el programa de su salida."
    :be_ready => "Le rogamos que tenga todo listo para dejar su villa el"
    :date(date) => {
      weekday = weekdays[date.weekday() - 1]
      "{weekday}, {date.day} de {months[date.month - 1]} de {date.year}"
    }
    :island_time => "hora de la isla"
    :airport_time => "hora del aeropuerto"
    :step(action) => describe(action)
    :clocks_differ(on_island, at_airport) =>
      "Recuerde ajustar su reloj durante el trayecto: {on_island} equivale a {at_airport}."
    :clocks_agree => "El aeropuerto tiene la misma hora que la isla."
    :closing => "Le deseamos un buen viaje y esperamos recibirle de nuevo."
    :signature(host) => "{host}, a su servicio en la villa"
  }
}

fn describe(action: Action) -> Text {
  match action {
    :meal(:breakfast, venue) => "Desayuno en {venue}"
    :meal(:lunch, venue) => "Almuerzo en {venue}"
    :meal(:dinner, venue) => "Cena en {venue}"
    :bill(venue) => "Le rogamos que abone su cuenta en {venue}"
    :bill_at_villa => "Le rogamos que abone su cuenta en su villa"
    :luggage => "Recogemos el equipaje en su villa"
    :leave_villa => "Pasamos a buscarle a su villa"
    :at_jetty => "Llegada al embarcadero"
    :packed_meal => "Le espera una comida para llevar"
    :run_leaves(run) if run.mode == :boat => "Salida del barco {run.name}"
    :run_leaves(run) => "Salida del hidroavión {run.name}"
    :run_arrives(run) if run.to is :stop(stop) => "Transbordo en {stop}"
    :run_arrives(_) => "Llegada al aeropuerto"
    :at_check_in => "Llegada a los mostradores de facturación"
    :check_in_by => "Hora límite de facturación"
    :flight_departs(flight) => "Salida del vuelo {flight.name}"
  }
}
