import ./samples { boat, day, party, platform, seaplane }

test "a party takes seats on each of its runs, and gives them all back" {
  runs = [boat("09:00", 20, seats: 6, to: platform), seaplane("10:00", seats: 4, from: platform)]
  var seating = Seating.new(day(runs, [party(3, "12:00"), party(2, "12:00"), party(1, "12:00")]))
  seating.seat(0, [0, 1])
  expect seating.free == [3, 1]
  expect not seating.has_room(1, [0, 1])
  expect seating.has_room(2, [0, 1])

  seating.unseat(0)
  expect seating.free == [6, 4]
  expect seating.bookings[0].is_empty()
}
