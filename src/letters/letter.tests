import ../example

// The letter's lines as a reader sees them, with a bar between a table's cells.
fn lines_for(villa: Str, changes: [(Str, Str)] = []) -> List<Text> {
  plan = example.planned(changes)
  departure =
    plan.departures().first_where(each => each.party.villa == villa) else panic("no letter")
  (_, some(body)) = page(plan, departure).text().cut_text("</style>") else panic("no style")
  body
    .replace("</td><th>", " | ")
    .replace("</th><td>", " | ")
    .replace("</h1>", ": ")
    .lines()
    .map(line => line.split('<').map(part => part.cut('>').1 else part).join(""))
    .filter(line => not line.is_empty())
}

test "a whole letter, with a connection" {
  expect lines_for("203", [(",de,", ",en,")]) == [
    "Coral Crescent Resort: Your departure · Villa 203",
    "Dear Familie Brandt,",
    "Thank you for staying with us. Here are the arrangements for your departure.",
    "Please be ready to leave your villa on Sunday 10 January 2027 · 10:50 island time",
    "Sunday 10 January 2027 | 09:30 island time | Breakfast at Lagoon Terrace",
    "Sunday 10 January 2027 | 10:15 island time | Please settle your bill at Palm Lounge",
    "Sunday 10 January 2027 | 10:30 island time | We collect your luggage from your villa",
    "Sunday 10 January 2027 | 10:50 island time | Your host meets you at your villa",
    "Sunday 10 January 2027 | 11:00 island time | You arrive at the jetty",
    "Sunday 10 January 2027 | 11:15 island time | Boat D1 departs",
    "Sunday 10 January 2027 | 11:35 island time | You change at Lagoon Platform",
    "Sunday 10 January 2027 | 11:55 island time | Seaplane S2 departs",
    "Please change your watch on the way: 12:30 island time is 11:30 airport time.",
    "Sunday 10 January 2027 | 11:30 airport time | You arrive at the airport",
    "Sunday 10 January 2027 | 11:55 airport time | You reach the check-in desks",
    "Sunday 10 January 2027 | 13:00 airport time | Latest check-in for your flight",
    "Sunday 10 January 2027 | 15:30 airport time | Flight SU 321 departs",
    "We wish you a safe journey, and hope to welcome you back.",
    "Ibrahim, your villa host",
  ]
}

test "a flight after midnight has its own date" {
  expect lines_for("221", [(",zh,", ",en,")])
    .has("Monday 11 January 2027 | 01:10 airport time | Flight MU 236 departs")
}

test "nobody is told to change their watch if the clocks agree" {
  expect lines_for("104", [(`airport": 60`, `airport": 0`)])
    .has("The airport keeps the same time as the island.")
}

test "guests are told to change their watch if the clocks differ by a minute, either way" {
  // Villa 101's boat is put on the airport's clock, so that it's in time whatever the offset.
  (offset, on_island) = each((1, "07:06"), (-1, "07:04"), (-60, "06:05"))
  lines = lines_for("101", [
    (`airport": 60`, "airport\": {offset}"),
    ("06:15,island", "05:15,airport"),
    (",ar,", ",en,"),
  ])
  expect lines.has(
    "Please change your watch on the way: {on_island} island time is 07:05 airport time."
  )
}

test "a name can't add markup" {
  expect lines_for("104", [("Mr and Mrs", "<b>Jo &")])[1] == "Dear &lt;b&gt;Jo &amp; Okafor,"
}

table be_ready(language: Language) -> Str {
  :en => "Please be ready to leave your villa on Sunday 10 January 2027 · 10:50 island time"
  :de => "Bitte seien Sie in Ihrer Villa abreisebereit am Sonntag, 10. Januar 2027 · 10:50 Inselzeit"
  :es => "Le rogamos que tenga todo listo para dejar su villa el domingo, 10 de enero de 2027 · 10:50 hora de la isla"
  :fr => "Merci de vous préparer à quitter votre villa le dimanche 10 janvier 2027 · 10:50 heure de l’île"
  :it => "Vi preghiamo di essere pronti a lasciare la villa domenica 10 gennaio 2027 · 10:50 ora dell’isola"
  :ar => "يُرجى الاستعداد لمغادرة الفيلا يوم الأحد 10 يناير 2027 · 10:50 بتوقيت الجزيرة"
  :ja => "下記の時刻までに、ヴィラでご出発の準備をお願いいたします。 2027年1月10日（日） · 10:50 リゾート時間"
  :ru => "Пожалуйста, будьте готовы покинуть виллу: воскресенье, 10 января 2027 г. · 10:50 по времени острова"
  :zh => "请于以下时间在别墅做好出发准备： 2027年1月10日 星期日 · 10:50 岛上时间"
}

test "a letter is in its party's language" {
  language = each(Language.all)
  expect lines_for("203", [(",de,", ",{language.name},")])[3] == be_ready(language)
}

test "each language tells every date and both clocks apart" {
  writer = Writer { language: each(Language.all), offset: 60 }
  dates = List.filled_by(366, day => writer.date(WallClock.island.instant(day, 0, 60), :island))
  expect Set.of(dates).size == 366
  expect writer.say(:island_time) != writer.say(:airport_time)
}

test "an Arabic letter runs from right to left" {
  plan = example.planned()
  expect page(plan, plan.departures()[0]).text().contains(`<html lang="ar" dir="rtl">`)
}
