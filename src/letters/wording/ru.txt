Your departure | Ваш отъезд
Villa VILLA | Вилла VILLA
This letter replaces the earlier letter. | Это письмо заменяет предыдущее.
Dear NAME, | Здравствуйте, NAME!
Thank you for staying with us. Here are the arrangements for your departure. | Благодарим вас за отдых у нас. Ниже приведено расписание вашего отъезда.
Please be ready to leave your villa on | Пожалуйста, будьте готовы покинуть виллу:
island time | по времени острова
airport time | по времени аэропорта
Breakfast at VENUE | Завтрак: VENUE
Lunch at VENUE | Обед: VENUE
Dinner at VENUE | Ужин: VENUE
Please settle your bill at VENUE | Пожалуйста, оплатите счёт: VENUE
Please settle your bill at your villa | Пожалуйста, оплатите счёт на вашей вилле
We collect your luggage from your villa | Мы заберём багаж с вашей виллы
Your host meets you at your villa | Мы встретим вас у виллы
You arrive at the jetty | Прибытие на причал
A packed meal is waiting for you | Для вас приготовлен ланч-бокс
Boat B0900 departs | Отправление катера B0900
Seaplane S0900 departs | Вылет гидросамолёта S0900
You change at Platform | Пересадка: Platform
You arrive at the airport | Прибытие в аэропорт
You reach the check-in desks | Прибытие к стойкам регистрации
Latest check-in for your flight | Крайний срок регистрации на рейс
Flight EK 653 departs | Вылет рейса EK 653
Please change your watch on the way: ISLAND is AIRPORT. | Не забудьте перевести часы в пути: ISLAND — это AIRPORT.
The airport keeps the same time as the island. | Время в аэропорту совпадает со временем на острове.
We wish you a safe journey, and hope to welcome you back. | Желаем вам счастливого пути и будем рады видеть вас снова.
HOST, your villa host | HOST, администратор вашей виллы
Friday 1 January 2027 | пятница, 1 января 2027 г.
Saturday 6 February 2027 | суббота, 6 февраля 2027 г.
Sunday 7 March 2027 | воскресенье, 7 марта 2027 г.
Monday 12 April 2027 | понедельник, 12 апреля 2027 г.
Tuesday 11 May 2027 | вторник, 11 мая 2027 г.
Wednesday 16 June 2027 | среда, 16 июня 2027 г.
Thursday 15 July 2027 | четверг, 15 июля 2027 г.
Friday 20 August 2027 | пятница, 20 августа 2027 г.
Saturday 25 September 2027 | суббота, 25 сентября 2027 г.
Sunday 24 October 2027 | воскресенье, 24 октября 2027 г.
Monday 29 November 2027 | понедельник, 29 ноября 2027 г.
Tuesday 28 December 2027 | вторник, 28 декабря 2027 г.
