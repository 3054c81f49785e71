import ../timeline { Action }
import ./phrases { Phrase }

const weekdays = ["понедельник", "вторник", "среда", "четверг", "пятница", "суббота", "воскресенье"]

// These are in the genitive, as a date needs.
const months = [
  "января", "февраля", "марта", "апреля", "мая", "июня", "июля", "августа", "сентября", "октября",
  "ноября", "декабря",
]

pub fn say(phrase: Phrase) -> Text {
  match phrase {
    :title => "Ваш отъезд"
    :villa(villa) => "Вилла {villa}"
    :replaces_earlier => "Это письмо заменяет предыдущее."
    :greeting(name) => "Здравствуйте, {name}!"
    :introduction => "Благодарим вас за отдых у нас. Ниже приведено расписание вашего отъезда."
    :be_ready => "Пожалуйста, будьте готовы покинуть виллу:"
    :date(date) => {
      weekday = weekdays[date.weekday() - 1]
      "{weekday}, {date.day} {months[date.month - 1]} {date.year} г."
    }
    :island_time => "по времени острова"
    :airport_time => "по времени аэропорта"
    :step(action) => describe(action)
    :clocks_differ(on_island, at_airport) =>
      "Не забудьте перевести часы в пути: {on_island} — это {at_airport}."
    :clocks_agree => "Время в аэропорту совпадает со временем на острове."
    :closing => "Желаем вам счастливого пути и будем рады видеть вас снова."
    :signature(host) => "{host}, администратор вашей виллы"
  }
}

fn describe(action: Action) -> Text {
  match action {
    :meal(:breakfast, venue) => "Завтрак: {venue}"
    :meal(:lunch, venue) => "Обед: {venue}"
    :meal(:dinner, venue) => "Ужин: {venue}"
    :bill(venue) => "Пожалуйста, оплатите счёт: {venue}"
    :bill_at_villa => "Пожалуйста, оплатите счёт на вашей вилле"
    :luggage => "Мы заберём багаж с вашей виллы"
    :leave_villa => "Мы встретим вас у виллы"
    :at_jetty => "Прибытие на причал"
    :packed_meal => "Для вас приготовлен ланч-бокс"
    :run_leaves(run) if run.mode == :boat => "Отправление катера {run.name}"
    :run_leaves(run) => "Вылет гидросамолёта {run.name}"
    :run_arrives(run) if run.to is :stop(stop) => "Пересадка: {stop}"
    :run_arrives(_) => "Прибытие в аэропорт"
    :at_check_in => "Прибытие к стойкам регистрации"
    :check_in_by => "Крайний срок регистрации на рейс"
    :flight_departs(flight) => "Вылет рейса {flight.name}"
  }
}
