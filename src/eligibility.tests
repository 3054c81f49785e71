import ./samples { boat, day, holding, kept_on, party, revised_at }

test "a party may be too large for every run, or have none in time" {
  small = day([boat("10:00", seats: 3), boat("10:30", seats: 3)])
  expect obstacle(small, party(4, "12:00")) == :too_large
  expect obstacle(small, party(1, "11:00")) == :no_runs
}

test "it's too late only if every transfer that's large enough is past" {
  late = revised_at("09:00", day([boat("08:00", seats: 4), boat("10:00", seats: 2)]))
  expect obstacle(late, party(2, "12:00")) == :full
  expect obstacle(late, party(3, "12:00")) == :too_late
  expect obstacle(late, holding([0], party(3, "12:00"))) == :full
  expect obstacle(late, party(5, "12:00")) == :too_large
  expect obstacle(late, party(2, "08:00")) == :no_runs
  expect obstacle(late, kept_on("B0800", "12:00")) == :too_late
  expect obstacle(late, kept_on("B9", "12:00")) == :not_kept
}

test "a party that lost its seats has no room, and isn't too late, even after its pickup" {
  usual = day([boat("08:00"), boat("10:00")])
  displaced = holding([1], party(2, "12:00"))
  expect obstacle(revised_at(each("10:15", "10:16"), usual), displaced) == :full
}
