import ./samples { boat, day, party, platform, seaplane }

test "each party leaves as late as it can" {
  runs = [boat("08:00"), boat("10:00"), seaplane("17:00"), seaplane("19:00")]
  expect plan(day(runs, [party(2, "22:00"), party(2, "12:00")])).bookings == [[2], [1]]
}

test "a party that doesn't fit takes an earlier run whole" {
  runs = [boat("08:00"), boat("10:00", seats: 5)]
  expect plan(day(runs, [party(3, "12:00"), party(3, "12:00"), party(2, "12:00")])).bookings
    == [[1], [0], [1]]
}

test "a connection needs seats on both runs" {
  runs = [boat("06:00"), boat("09:00", 20, to: platform), seaplane("10:00", 3, platform)]
  expect plan(day(runs, [party(2, "12:00"), party(2, "12:00")])).bookings == [[1, 2], [0]]
}

test "when seats run out, the earlier check-in keeps them" {
  busy = day([boat("10:00", seats: 3)], [party(2, "13:00"), party(2, "12:00")])
  expect plan(busy).bookings == [[], [0]]
  expect obstacle(busy, busy.parties[0]) == :full
}

test "the other reasons for having no transfer" {
  small = day([boat("10:00", seats: 3), boat("10:30", seats: 3)])
  expect obstacle(small, party(4, "12:00")) == :too_large
  expect obstacle(small, party(1, "11:00")) == :no_runs
}

expect plan(day([], [])).bookings == []
