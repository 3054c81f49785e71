import ./example
import ./printed { papers_by_name }
import ./samples { date }

fn saved_with(plan: Plan) -> Record { record.parse(papers_by_name(plan)[record.file_name]) }

test "the papers' record has each party's runs and letter" {
  parties = saved_with(example.planned()).parties
  expect parties.map(entry => entry.villa)
    == ["101", "104", "112", "118", "203", "207", "210", "215", "221"]
  expect parties[4].runs.map(run => run.name) == ["D1", "S2"]
  expect parties[8] == Entry {
    villa: "221",
    name: "王先生一家",
    flight_date: date("2027-01-11"),
    guests: 4,
    host: "Shifa",
    runs: [ListedRun { name: "B2", date: date("2027-01-10") }],
    leaves_on: date("2027-01-10"),
    given_at: none,
    has_left: false,
    letter: "letters/2027-01-10-villa-221.html",
  }
}

test "a run is recorded by its row's date, which may not be the island's" {
  entry = saved_with(example.planned([
    ("2027-01-10,06:15,island", "2027-01-09,23:30,airport"),
  ])).parties[0]
  expect (entry.runs[0].date, entry.leaves_on) == (date("2027-01-09"), date("2027-01-10"))
}
