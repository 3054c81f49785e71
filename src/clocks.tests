fn shown(instant: Instant, clock: WallClock, offset: Offset) -> Text {
  reading = instant.on(clock, offset)
  "{reading.date} {reading.labeled("island", "airport")}"
}

const new_year = 20_819  // 2027-01-01

test "the two clocks can be on different dates" {
  late = WallClock.airport.instant(new_year - 1, 23 * 60 + 30, 60)
  expect shown(late, :airport, 60) == "2026-12-31 23:30 airport"
  expect shown(late, :island, 60) == "2027-01-01 00:30 island"
}

test "the island's clock can be behind" {
  early = WallClock.island.instant(new_year, 5, -30)
  expect shown(early, :airport, -30) == "2027-01-01 00:35 airport"
  expect shown(early.minus(6), :island, -30) == "2026-12-31 23:59 island"
}

test "a printed time reads back" (minute: DayMinute, clock: WallClock, offset: Offset) {
  text = clock.instant(new_year, minute, offset).on(clock, offset).labeled("island", "airport")
  (digits, name) = text.cut(' ')
  expect parse_time(digits) == minute % minutes_per_day
  expect name == clock.name
}

expect parse_time("9:05") == 545
expect parse_time("24:00") == 1440

test "what isn't a time is refused" {
  expect parse_time(each("", "9", "9:5", "09:60", "24:01", "-1:00", "9:30 pm", ":30", "009:30"))
    is none
}
