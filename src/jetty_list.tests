import ./example
import ./printed { section }

test "the runs from the resort are listed in order of time" {
  plan = example.planned([("21:00,island", "09:00,island")])
  expect text(plan).lines().filter(line => line.contains(") to ")).map(line => line[..2])
    == ["B1", "B2", "S1", "D1", "S3", "S4"]
}

test "a run lists its parties, and what they change to" {
  expect section(text(example.planned()), "D1") == """
    D1 (boat) to Lagoon Platform
      Leaves Sun 2027-01-10 11:15 island time, which is Sun 2027-01-10 10:15 airport time
      Luggage is collected Sun 2027-01-10 10:30 island time
      Guests are at the jetty Sun 2027-01-10 11:00 island time
      5 of 12 seats are taken
      Villa  Guests  Host     Then  Flight  Packed meal  Name
      118    2       Shifa    S2    SU 321  no           Анна и Павел Орловы
      203    3       Ibrahim  S2    SU 321  no           Familie Brandt
    """
}

test "a party that changes twice has both of its later runs listed" {
  plan = example.planned([
    (
      "resort,Lagoon Platform,2027-01-10,11:15,island,20,12",
      "resort,Reef,2027-01-10,10:30,island,20,12\nD2,boat,Reef,Lagoon Platform,2027-01-10,11:15,island,20,12",
    ),
  ])
  expect section(text(plan), "D1").contains("203    3       Ibrahim  D2+S2  SU 321")
}

test "a seaplane that would fly in the dark isn't to be boarded" {
  expect section(text(example.planned()), "S4")
    .ends_with("DO NOT BOARD: it would fly outside daylight")
}

test "an empty run and a party with no transfer are both shown" {
  plan = example.planned([("5,Aminath", "11,Aminath")])
  expect section(text(plan), "B1").ends_with("No departing guests")
  expect section(text(plan), "NO TRANSFER").contains("Villa 101 (11 guests)")
}
