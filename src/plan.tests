import ./example

test "opening hours are kept on the island's clock when it's behind the airport's" {
  plan = example.planned([(`airport": 60`, `airport": -60`), ("06:15,island", "04:15,island")])
  first = plan.departures()[0].preparations
  expect shown(first.luggage) == "2027-01-10 03:30 island"
  expect first.bill.map(visit => shown(visit.starts)) == "2027-01-09 21:45 island"

  // Its seaplane leaves at 15:30 on the island's clock.
  on_s3 = plan.departures().first_where(each => each.party.villa == "207") else panic("no letter")
  sitting = on_s3.preparations.sitting else panic("no meal")
  expect (sitting.meal, shown(sitting.visit.starts)) == (:lunch, "2027-01-10 13:30 island")
}

test "departures are in the order in which they leave" {
  plan = example.planned([("ar,EK 653", "ar,SQ 437"), ("ja,SQ 437", "ja,EK 653")])
  expect plan.departures().map(each => plan.runs_of(each)[0].leaves).is_sorted()
}

fn shown(instant: Instant) -> Text {
  reading = instant.on(:island, -60)
  "{reading.date} {reading.labeled("island", "airport")}"
}
