import ./eligibility { obstacle }
import ./samples { boat, day, holding, kept_on, party, platform, revised_at, seaplane, sent_on }

test "each party leaves as late as it can" {
  runs = [boat("08:00"), boat("10:00"), seaplane("17:00"), seaplane("19:00")]
  expect plan(day(runs, [party(2, "22:00"), party(2, "12:00")])).bookings == [[2], [1]]
}

test "a party that doesn't fit takes an earlier run whole" {
  runs = [boat("08:00"), boat("10:00", seats: 5)]
  expect plan(day(runs, [party(3, "12:00"), party(3, "12:00"), party(2, "12:00")])).bookings
    == [[1], [0], [1]]
}

test "a connection needs seats on both runs" {
  runs = [boat("06:00"), boat("09:00", 20, to: platform), seaplane("10:00", 3, platform)]
  expect plan(day(runs, [party(2, "12:00"), party(2, "12:00")])).bookings == [[1, 2], [0]]
}

test "when seats run out, the earlier check-in keeps them" {
  busy = day([boat("10:00", seats: 3)], [party(2, "13:00"), party(2, "12:00")])
  expect plan(busy).bookings == [[], [0]]
  expect obstacle(busy, busy.parties[0]) == :full
}

expect plan(day([], [])).bookings == []

test "a party moves to an earlier run to make room for one that has no other" {
  runs = [boat("02:30", seats: 2), boat("10:00", seats: 2)]
  expect plan(day(runs, [party(2, "12:00"), party(2, "13:00")])).bookings == [[0], [1]]
}

test "parties are repacked when the free seats are scattered" {
  runs = [boat("08:00", seats: 6), boat("10:00", seats: 6)]
  parties = [party(3, "12:00"), party(2, "12:01"), party(3, "12:02"), party(4, "12:03")]
  expect plan(day(runs, parties)).free == [0, 0]
}

// A day on which every seat is needed: each run is filled exactly by parties that can take it.
fn sold_out_day(seed: Int, run_count: Int) -> Schedule {
  var rng = random.new(seed), busy = day([])
  for _ in 0..run_count {
    leaves = samples.at("06:00").plus(rng.below(600))
    run = schedule.Run { ..boat("06:00", seats: 8 + rng.below(8)), leaves }
    var left = Int(run.seats)
    while left > 0 {
      guests = min(left, [1, 2, 2, 2, 2, 2, 3, 4, 4, 5, 6, 8][rng.below(12)])
      var next = party(guests, "00:00")
      next.flight.check_in_by = leaves.plus(70 + rng.below(530))
      busy.parties.push(next)
      left -= guests
    }

    busy.runs.push(run)
  }

  busy
}

test "everyone is seated on days when every seat is needed" {
  expect plan(sold_out_day(each(0..100), each(5, 20, 40))).free.all(seats => seats == 0)
}

test "the later flight gets the later run" {
  runs = [seaplane("14:00", seats: 2), seaplane("16:00", seats: 2)]
  expect plan(day(runs, [party(2, "23:00"), party(2, "19:00")])).bookings == [[1], [0]]
}

test "parties don't trade runs if one of them wouldn't fit" {
  runs = [seaplane("14:00", seats: 3), seaplane("16:00", seats: 2)]
  expect plan(day(runs, [party(3, "23:00"), party(2, "19:00")])).bookings == [[0], [1]]
}

test "a party stays on the runs that it's kept on, though there's a later one" {
  runs = [boat("09:00", 20, to: platform), seaplane("10:00", from: platform), boat("10:30")]
  expect plan(day(runs, [kept_on("b0900 + S1000", "12:00")])).bookings == [[0, 1]]
}

test "a kept party's date begins and ends at the island's midnight" {
  runs = [boat("22:59"), schedule.Run { ..boat("23:00"), name: "B2259" }]
  (date, run) = each(("2027-01-10", 0), ("2027-01-11", 1))
  var kept = party(2, "02:00")
  kept.flight.check_in_by = kept.flight.check_in_by.plus(1440)
  kept.kept = schedule.Kept { runs: "B2259", date: samples.date(date) }
  expect plan(day(runs, [kept])).bookings == [[Size(run)]]
}

test "keep_runs has to name the whole transfer" {
  runs = [boat("09:00", 20, to: platform), seaplane("10:00", from: platform)]
  kept = kept_on(each("B0900", "S1000", "S1000+B0900", "B0900+S100"), "12:00")
  expect plan(day(runs, [kept])).bookings == [[]]
}

test "a kept party doesn't lose its seats to an earlier check-in" {
  runs = [boat("10:00", seats: 2)]
  expect plan(day(runs, [party(2, "12:00"), kept_on("B1000", "13:00")])).bookings == [[], [0]]
}

test "a party can't be kept on a run that's late, dark or unknown" {
  kept = kept_on(each("B1130", "S0530", "B9"), "12:00")
  risky = day([boat("10:00"), boat("11:30"), seaplane("05:30")], [kept])
  expect plan(risky).bookings == [[]]
  expect obstacle(risky, kept) == :not_kept
}

test "a party that holds its runs isn't moved to a later one, even by a trade" {
  runs = [boat("08:00", seats: 2), boat("10:00", seats: 2)]
  expect plan(day(runs, [holding([0], party(2, "13:00"))])).bookings == [[0]]
  expect plan(day(runs, [holding([0], party(2, "13:00")), party(2, "12:00")])).bookings
    == [[0], [1]]
  expect plan(day(runs, [party(2, "13:00"), holding([1], party(2, "12:00"))])).bookings
    == [[0], [1]]
}

test "a party that holds its runs isn't moved to make room, though others are" {
  runs = [boat("02:30", seats: 4), boat("10:00", seats: 4)]
  parties = [
    holding([1], party(2, "12:00")),
    party(2, "12:00"),
    party(2, "13:00"),
    party(2, "13:00"),
  ]
  expect plan(day(runs, parties)).bookings == [[1], [0], [1], []]
}

test "a party that loses its runs to a kept one doesn't take another holder's" {
  runs = [boat("06:00", seats: 2), boat("08:00", seats: 2), boat("10:00", seats: 2)]
  parties = [
    holding([2], party(2, "12:00")),
    holding([1], party(2, "13:00")),
    kept_on("B1000", "14:00"),
  ]
  expect plan(day(runs, parties)).bookings == [[0], [1], [2]]
}

test "a kept party that could take either of two runs makes way for one that holds its own" {
  runs = [boat("08:00", seats: 2), schedule.Run { ..boat("10:00", seats: 2), name: "B0800" }]
  parties = [kept_on("B0800", "12:00"), holding([1], party(2, "13:00")), party(2, "19:00")]
  expect plan(day(runs, parties)).bookings == [[0], [1], []]
}

test "a party gets runs that it doesn't hold only until their luggage pickup" {
  usual = day([boat("10:00")], [party(2, "12:00"), holding([0], party(2, "12:00"))])
  expect plan(revised_at("10:15", usual)).bookings == [[0], [0]]
  expect plan(revised_at("10:16", usual)).bookings == [[], [0]]
}

test "a new connection from a party's own boat isn't held, so it's no better and no sooner seated" {
  runs = [boat("09:00", 20, to: platform), seaplane("10:00", seats: 2, from: platform)]
  ready = sent_on(:connection_canceled(0), party(2, "13:00"))
  expect plan(revised_at("09:45", day(runs, [ready]))).bookings == [[0, 1]]
  expect plan(revised_at("09:45", day(runs + [boat("11:00")], [ready]))).bookings == [[2]]
  expect plan(revised_at("09:00", day(runs, [ready, party(2, "12:00")]))).bookings == [[], [0, 1]]
}

fn minutes_away(minutes: clocks.Minutes) -> Party {
  Party { ..party(2, "12:00"), villa_to_jetty_minutes: minutes }
}

test "whether it's too late goes by the party's own luggage pickup" {
  (minutes, last_chance, too_late) = each((40, "09:45", "09:46"), (0, "10:25", "10:26"))
  usual = day([boat("10:00")], [minutes_away(minutes)])
  expect plan(revised_at(last_chance, usual)).bookings == [[0]]
  expect plan(revised_at(too_late, usual)).bookings == [[]]
  expect obstacle(revised_at(too_late, usual), usual.parties[0]) == :too_late
}

test "the way to the jetty earns no priority for seats" {
  parties = [minutes_away(each(0, 90)), minutes_away(each(0, 90))]
  busy = day([boat("10:00", seats: 2)], parties)
  expect plan(busy).bookings == [[0], []]
  expect plan(revised_at("06:00", busy)).bookings == [[0], []]
}

test "a party that has left comes before a kept one, and gets no runs but its own" {
  runs = [boat("08:00", seats: 2), boat("10:00")]
  parties = [
    kept_on("B0800", "12:00"),
    sent_on(:all_listed([0]), party(2, "14:00"), :left),
    sent_on(:all_listed([0]), party(2, "13:00"), :left),
  ]
  expect plan(day(runs, parties)).bookings == [[], [], [0]]
  expect obstacle(day(runs), parties[1]) == :already_left
}

test "on a sold-out day, the rest are seated just as if the holders' seats weren't there" {
  var busy = sold_out_day(each(0..30), each(5, 20, 40)), smaller = day(busy.runs)
  one_in = each(2, 5)
  sent = plan(busy).bookings
  for index, legs in sent {
    if index % one_in == 0 {
      smaller.parties.push(busy.parties[index])
    } else {
      busy.parties[index] = holding(legs, busy.parties[index])
      smaller.runs[legs[0]].seats -= busy.parties[index].guests
    }
  }

  rest = plan(smaller).bookings
  for index, legs in plan(busy).bookings {
    expect legs == if index % one_in == 0 { rest[index / one_in] } else { sent[index] }
  }
}

test "a party that lost its runs to a kept one doesn't get stuck on them in the search for room" {
  runs = [boat("02:30", seats: 2), boat("08:00", seats: 2), boat("10:00", seats: 2)]
  var busy =
    day(runs, [kept_on("B1000", "12:00"), party(2, "12:00"), holding([2], party(2, "13:00"))])

  // Each of these can't be seated, and only changes the lots that are drawn later.
  for _ in 0..each(0..6) { busy.parties.push(kept_on("B1000", "12:30")) }
  expect plan(busy).bookings[..3] == [[2], [0], [1]]
}
