import ./example
import ./printed { papers_by_name }
import ./resort { Resort }
import ./samples

fn hosts_in(plan: Plan) -> List<Text> { hosts(plan, Handout(plan)) }

expect hosts_in(example.planned()) == ["Aminath", "Ibrahim", "Shifa"]

fn sheet_for(plan: Plan, host: Str) -> Text { text(plan, host, shared_villas(plan), Handout(plan)) }

test "a host's sheet merges their parties' tasks, and then gives each journey" {
  plan = example.planned([("5,Aminath", "5,Hassan"), ("3,Ibrahim", "3,Hassan")])
  expect sheet_for(plan, "Hassan") == """
    Coral Crescent Resort: run sheet for Hassan

    Sat 2027-01-09
      21:45 island time  Villa 101  Settle the bill at Palm Lounge

    Sun 2027-01-10
      05:30 island time  Villa 101  Collect the luggage
      05:50 island time  Villa 101  Meet the guests at the villa
      06:00 island time  Villa 101  Be at the jetty
      06:00 island time  Villa 101  Hand over a packed meal (order it ahead)
      09:30 island time  Villa 203  Table for breakfast at Lagoon Terrace
      10:15 island time  Villa 203  Settle the bill at Palm Lounge
      10:30 island time  Villa 203  Collect the luggage
      10:50 island time  Villa 203  Meet the guests at the villa
      11:00 island time  Villa 203  Be at the jetty

    Villa 101 (5 guests): عائلة المنصوري
      The letter is in Arabic.
      Sun 2027-01-10 06:15 island time   B1 (boat) leaves the resort
      Sun 2027-01-10 07:05 airport time  B1 reaches the airport
      Sun 2027-01-10 07:15 airport time  Guests reach the check-in desks
      Sun 2027-01-10 07:55 airport time  Latest check-in
      Sun 2027-01-10 09:55 airport time  Flight EK 653 departs

    Villa 203 (3 guests): Familie Brandt
      The letter is in German.
      Sun 2027-01-10 11:15 island time   D1 (boat) leaves the resort
      Sun 2027-01-10 11:35 island time   D1 reaches Lagoon Platform
      Sun 2027-01-10 11:55 island time   S2 (seaplane) leaves Lagoon Platform
      Sun 2027-01-10 11:30 airport time  S2 reaches the airport
      Sun 2027-01-10 11:55 airport time  Guests reach the check-in desks
      Sun 2027-01-10 13:00 airport time  Latest check-in
      Sun 2027-01-10 15:30 airport time  Flight SU 321 departs

    """
}

test "a party with no transfer is at the top of its host's sheet, and on no other" {
  plan = example.planned([("Okafor,2,Ibrahim", "Okafor,11,Hassan")])
  expect sheet_for(plan, "Hassan") == """
    Coral Crescent Resort: run sheet for Hassan

    NO TRANSFER for Villa 104 (11 guests): Mr and Mrs Okafor
      Flight BA 060, check in by Sun 2027-01-10 10:40 airport time
      Reason: the party is larger than any transfer that it could take

    """
  expect not sheet_for(plan, "Ibrahim").contains("Okafor")
}

test "a host doesn't get the parties of another whose name starts with theirs" {
  plan = example.planned([("Ibrahim", "Ali"), ("Shifa", "Ali Rasheed"), ("一家,4", "一家,11")])
  villas = plan.schedule().parties.map(party => party.villa)
  expect villas.filter(villa => sheet_for(plan, "Ali").contains("Villa {villa}"))
    == ["104", "203", "215"]
}

// The first two are one villa.
const villa_names = ["A 1", "a1", "A 10"]

type Choice = Int where 0 <= it <= 2
data Stay { villa: Choice, host: Choice, day: Choice, boat: Choice, is_stranded: Bool }

// On the island's clock, the first boat's guests settle their bill the evening before, and the
// last's have tasks on both sides of midnight.
const boats = ["05:00", "12:00", "23:30"]

fn plan_of(stays: [Stay]) -> Plan {
  var days = samples.day([])
  for index, stay in stays {
    var run = samples.boat(boats[stay.boat])
    run.leaves = run.leaves.plus(1440 * stay.day)
    var party = samples.party(if stay.is_stranded { 11 } else { 1 }, "00:00")
    party.villa = villa_names[stay.villa]
    party.name = "Guest {index}"
    party.host = "h{stay.host}"
    party.flight.check_in_by = run.leaves.plus(70)
    days.runs.push(run)
    days.parties.push(party)
  }

  ways = example.planned().routine
  Plan(Resort { name: "Resort", offset: days.offset, times: days.times, routine: ways }, days)
}

// A villa whatever its spelling, and a day on the island's clock.
fn place_and_day(departure: Departure, step: timeline.Step) -> (Text, Int) {
  (departure.party.villa.lower_ascii().replace(" ", ""), (step.at.minute + 60) / 1440)
}

// The cells that follow the time in each of a host's task lines.
fn expected_tasks(plan: Plan, host: Str) -> List<List<Text>> {
  departures = plan.departures()
  var lines = List<(Int, List<Text>)>()
  for departure in departures.filter(each => each.party.host == host) {
    for step in timeline.preparations(departure) {
      parties = departures.count(other => {
        timeline.preparations(other)
          .any(task => place_and_day(other, task) == place_and_day(departure, step))
      })

      var cells: List<Text> = ["Villa {departure.party.villa}", describe(step.action)]
      if parties > 1 { cells.push(departure.party.name) }
      lines.push((step.at.minute, cells))
    }
  }

  lines.sorted_by(line => line.0).map(line => line.1)
}

test "a task names its party just if another from its villa has a task that day" (
  stays: List<Stay>,
) {
  plan = plan_of(stays)
  printed = papers_by_name(plan)
  for host in hosts_in(plan) {
    lines = printed["hosts/{host}.txt"].lines().filter(line => line.contains("  Villa "))
    expect lines.map(line => cells_in(line)[1..].join("|"))
      == expected_tasks(plan, host).map(cells => cells.join("|"))
  }
}

fn cells_in(line: Str) -> List<Text> {
  line.split_text("  ").map(cell => Text(cell.trim())).filter(cell => not cell.is_empty())
}
