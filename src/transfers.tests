import ./samples { at, boat, day, flight, platform, seaplane }

fn found(take runs: List<Run>, check_in_by: Str) -> List<Transfer> {
  for_flight(day(runs), flight(check_in_by))
}

test "a transfer has to reach the desks by the check-in time, to the minute" {
  expect found([boat("10:50"), boat("10:51")], "12:00") == [[0]]
  expect found([seaplane("11:10"), seaplane("11:11")], "12:00") == [[0]]
}

test "a seaplane takes off and lands in daylight, and a boat needs none" {
  expect found([seaplane("05:59"), seaplane("06:00"), boat("04:00")], "12:00") == [[1], [2]]
  expect found([seaplane("17:30"), seaplane("17:31"), boat("20:00")], "23:00") == [[2], [0]]
}

test "a seaplane doesn't fly through the night between two days" {
  var two_days = day([Run { ..seaplane("17:00"), minutes: 14 * 60 }])
  two_days.daylight.push(schedule.Daylight {
    first_light: at("06:00").plus(1440),
    last_light: at("18:00").plus(1440),
  })

  expect flies_in_the_dark(two_days, two_days.runs[0])
}

test "a connection needs time to change, at the same stop" {
  feeder = boat("09:00", 20, to: platform)
  onward = [
    seaplane("09:34", from: platform),
    seaplane("09:35", from: platform),
    seaplane("09:40", from: :stop("Elsewhere")),
  ]
  expect found([feeder] + onward, "12:00") == [[0, 2]]
}

test "a connecting seaplane needs daylight too" {
  expect found([boat("17:00", 20, to: platform), seaplane("17:45", from: platform)], "23:00") == []
}

test "nobody leaves longer before check-in than the resort allows" {
  expect found([boat("01:59"), boat("02:00")], "12:00") == [[1]]
}

test "nobody is sent round in a circle, or away from the airport" {
  runs = [
    boat("06:00", to: platform),
    boat("07:30", from: platform, to: :resort),
    boat("07:30", from: platform, to: platform),
    boat("09:00"),
    boat("10:30", from: :airport, to: platform),
    boat("12:00", from: platform),
  ]
  expect found(runs, "15:00") == [[3], [0, 5]]
}

test "of transfers that leave together, a direct one is best, and then the quickest" {
  runs = [
    boat("09:00", 5, to: platform),
    seaplane("09:20", from: platform),
    boat("09:00", 90),
    boat("09:00", 80),
  ]
  expect found(runs, "12:00") == [[3], [2], [0, 1]]
}

test "runs that don't lead from the resort to the airport don't work" {
  broken = day([boat("09:00", 20, to: platform), seaplane("10:00", from: platform)])
  expect works(broken, flight("12:00"), [0, 1])
  legs: List<Size> = each([], [0], [1], [1, 0], [0, 2], [0, 1, 1])
  expect not works(broken, flight("12:00"), legs)
}
