const example: Str = embed "../example/resort.json"

fn mistake(from: Str, to: Str) -> Text {
  _ = parse(example.replace(from, to)) catch e { return e.messages.join("\n") }
  "none"
}

test "the example is read" {
  resort = parse(example)
  expect resort.offset == 60
  expect resort.times.seaplane_to_check_in_minutes == 25
  expect resort.routine.bill_desk
    == Venue { name: "Palm Lounge", opens: 420, closes: 1320, minutes: 15 }
  expect resort.routine.services.map(each => (each.meal, each.venue.opens))
    == [(:breakfast, 390), (:lunch, 720), (:dinner, 1110)]
}

test "each meal has its own venue, hours and length" {
  expect parse(example).routine.services.map(each => each.venue) == [
    Venue { name: "Lagoon Terrace", opens: 390, closes: 630, minutes: 45 },
    Venue { name: "Beach Grill", opens: 720, closes: 900, minutes: 60 },
    Venue { name: "Reef House", opens: 1110, closes: 1350, minutes: 75 },
  ]
}

test "the island's clock may be behind, or the same" {
  offset = each(-60, 0)
  expect parse(example.replace(`airport": 60`, "airport\": {offset}")).offset == offset
}

test "each mistake says where it is" {
  expect mistake(`"07:00"`, `"7am"`)
    == `resort.json: "bill.opens": must be a time on the 24-hour clock, such as 09:30`
  expect mistake(`"15:00"`, `"12:59"`)
    == `resort.json: "meals.lunch": has to be open for at least its minutes`
  expect mistake(`"lunch"`, `"brunch"`)
    == `resort.json: "meals": line 19: the name at column 5 isn't allowed here`
  expect mistake(`"boarding_minutes": 15`, `"boarding_minutes": -1`)
    == `resort.json: "allowances.boarding_minutes": must be 0 to 10080`
  expect mistake("Palm Lounge", " ") == `resort.json: "bill.venue": can't be blank`
  expect mistake("Palm Lounge", `Palm\nLounge`)
    == `resort.json: "bill.venue": can't hold line breaks or control characters`
}

test "the offset between the clocks is never assumed" {
  expect mistake(`"island_minutes_ahead_of_airport": 60,`, "")
    == `resort.json: "island_minutes_ahead_of_airport": is needed`
}
