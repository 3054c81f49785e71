import time
import ./papers
import ./plan
import ./samples { at }

const settings: Str = embed "../example/resort.json"

// The files, with their headers, one flight and one day's daylight, and then these rows.
fn tables(
  flights: [Str] = [],
  runs: [Str] = [],
  daylight: [Str] = [],
  parties: [Str] = [],
) -> Tables {
  Tables {
    flights: file(
      "flight,date,departs,clock,check_in_minutes\nEK 653,2027-01-10,14:00,airport,120",
      flights,
    ),
    runs: file("run,mode,from,to,date,leaves,clock,minutes,seats", runs),
    daylight: file("date,first_light,last_light,clock\n2027-01-10,07:00,19:00,island", daylight),
    parties: file("villa,name,guests,host,language,flight,flight_date", parties),
  }
}

fn file(start: Str, more: [Str]) -> Text { "{start}\n{more.join("\n")}" }

fn parsed(given: Tables) -> Schedule { parse(given, resort.parse(settings)) }

fn mistakes_in(given: Tables) -> List<Text> {
  _ = parsed(given) catch e { return e.messages }
  []
}

test "each time is read on the clock that its row names" {
  day = parsed(
    tables(
      runs: [
        "B1,boat,resort,airport,2027-01-11,00:30,island,60,8",
        "B2,boat,resort,airport,2027-01-10,9:00,airport,60,8",
      ],
      parties: ["1,Ann,2,Ali,en,EK 653,2027-01-10"],
    )
  )
  expect day.runs.map(run => run.leaves) == [at("23:30"), at("09:00")]
  expect day.daylight == [Daylight { first_light: at("06:00"), last_light: at("18:00") }]
  expect day.parties[0].flight == samples.flight("12:00")
}

// Noon on the island's clock, and what the airport's shows then, for some offsets.
const island_noons: List<(Offset, Text)> = [(60, "11:00"), (-90, "13:30"), (0, "12:00")]

test "each file's rows may be on either clock, whichever is ahead" {
  (offset, island_noon) = each(island_noons)
  (flight_clock, run_clock, light_clock) =
    (each(WallClock.all), each(WallClock.all), each(WallClock.all))
  day = parse(
    tables(
      flights: ["QR 1,2027-01-11,12:00,{flight_clock.name},90"],
      runs: ["S1,seaplane,resort,airport,2027-01-11,12:00,{run_clock.name},35,8"],
      daylight: ["2027-01-11,12:00,18:00,{light_clock.name}"],
      parties: ["1,Ann,2,Ali,en,QR 1,2027-01-11"],
    ),
    Resort { ..resort.parse(settings), offset },
  )

  noons =
    WallClock.all.map(clock => at(if clock == :island { island_noon } else { "12:00" }).plus(1440))
  departs = noons[Int(flight_clock)]
  first_light = noons[Int(light_clock)]
  expect day.parties[0].flight == Flight { name: "QR 1", departs, check_in_by: departs.minus(90) }
  expect day.runs[0].leaves == noons[Int(run_clock)]
  expect day.daylight[1] == Daylight { first_light, last_light: first_light.plus(360) }
}

test "a party gets the flight of its own date" {
  day = parsed(tables(flights: ["EK 653,2027-01-11,01:30,island,120"], parties: [
    "1,Ann,2,Ali,en,EK 653,2027-01-11",
    "2,Bo,2,Ali,en,EK 653,2027-01-10",
  ]))
  expect day.parties.map(party => party.flight.check_in_by) == [at("22:30"), at("12:00")]
}

test "a flight's row is accepted just if it has the airport's date, to the minute" {
  (offset, last_accepted, first_refused) = each(
    (60, "01:00,island", "00:59,island"),
    (-60, "22:59,island", "23:00,island"),
    (60, "23:59,airport", "24:00,airport"),
    (1, "24:00,island", "00:00,island"),
  )
  place = Resort { ..resort.parse(settings), offset }
  expect parse(tables(flights: ["QR 1,2027-01-10,{last_accepted},60"]), place) succeeds
  expect parse(tables(flights: ["QR 1,2027-01-10,{first_refused},60"]), place) fails Mistakes { .. }
}

test "names match whatever their case and spacing" {
  day = parsed(
    tables(
      runs: [
        "B1,boat,Resort,North Reef,2027-01-10,9:00,island,9,8",
        "B2,boat,north  reef,AIRPORT,2027-01-10,9:30,island,9,8",
      ],
      parties: ["1,Ann,2,Ali,en,ek653,2027-01-10", "2,Bo,2,ALI,en,EK 653,2027-01-10"],
    )
  )
  expect day.runs.map(run => (run.from, run.to))
    == [(:resort, :stop("North Reef")), (:stop("North Reef"), :airport)]
  expect day.parties.map(party => party.host) == ["Ali", "Ali"]
}

test "a stop isn't the airport or the resort because its name starts that way" {
  day = parsed(tables(runs: ["B1,boat,Resort Reef,Airport Hotel,2027-01-10,9:00,island,9,8"]))
  expect (day.runs[0].from, day.runs[0].to) == (:stop("Resort Reef"), :stop("Airport Hotel"))
}

test "a file is read as a spreadsheet saves it" {
  parties = "\u{feff}Name; Villa;Notes;Guests;Host;Language;Flight;Flight_Date\r\nAnn, Bo;1;VIP; 2 ;Ali;de;EK 653;2027-01-10\r\n;;;;;;;\r\n"
  expect parsed(Tables { ..tables(), parties }).parties.map(party => party.name) == ["Ann, Bo"]
}

test "ditto marks in a column of notes don't hide a party" {
  parties = """
    villa,name,guests,host,language,flight,flight_date,notes
    1,Ann,2,Ali,en,EK 653,2027-01-10,VIP
    2,Bo,2,Ali,en,EK 653,2027-01-10,"
    3,Cy,2,Ali,en,EK 653,2027-01-10,"
    """
  expect mistakes_in(Tables { ..tables(), parties }) == [
    `parties.csv: line 3: a cell can't hold a line break (a stray " may have joined this row to the next)`,
  ]
}

test "every cell that's wrong is reported, with its line" {
  expect mistakes_in(
    tables(
      flights: [
        "QR 1,2027-02-30,14:00,airport,120",
        "QR 2,2027-01-10,14:00,,120",
        "QR 3,9999-12-31,24:00,airport,0",
      ],
      runs: [
        "B1,bus,resort,airport,2027-01-10,9:00,island,60,8",
        "B2,boat,resort,airport,2027-01-10,9,island,60,8",
      ],
      daylight: ["2027-01-11,07:00"],
      parties: ["1,Ann,0,Ali,en,EK 653,2027-01-10", "2,,2,Ali,en,EK 653,2027-01-10"],
    )
  )
    == [
      "flights.csv: line 3: date must be a date, such as 2026-01-02",
      "flights.csv: line 4: clock is empty, but must be one of the allowed values (island, airport)",
      "flights.csv: line 5: date must be in the years 1 to 9998",
      "runs.csv: line 2: mode must be one of the allowed values (boat, seaplane)",
      "runs.csv: line 3: leaves must be a time on the 24-hour clock, such as 09:30",
      "daylight.csv: line 3: a row has a different number of cells than the header",
      "parties.csv: line 2: guests must be 1 to 9999",
      "parties.csv: line 3: name can't be blank",
    ]
}

test "a missing column is reported once" {
  expect mistakes_in(Tables { ..tables(), daylight: "date,first_light,last_light\na,b,c\nd,e,f" })
    == [`daylight.csv: the column "clock" is missing`]
}

test "rows that contradict each other are reported" {
  expect mistakes_in(
    tables(
      flights: ["ek653,2027-01-10,15:00,airport,120"],
      runs: [
        "B1,boat,resort,Resort,2027-01-12,9:00,island,60,8",
        "B1,seaplane,resort,airport,2027-01-12,9:00,island,60,8",
      ],
      daylight: ["2027-01-10,06:00,06:00,airport"],
      parties: ["1,Ann,2,Ali,en,EK 653,2027-01-11", "1,ann,2,Ali,en,EK 653,2027-01-11"],
    )
  )
    == [
      "flights.csv: line 3: ek653 on 2027-01-10 is listed twice",
      "daylight.csv: line 3: 2027-01-10 is listed twice",
      "daylight.csv: line 3: last_light has to be after first_light",
      "runs.csv: line 2: B1 ends where it starts",
      "runs.csv: line 3: B1 on 2027-01-12 is listed twice",
      "runs.csv: line 3: B1 is a seaplane, and daylight.csv has no row for 2027-01-12",
      "parties.csv: line 2: flights.csv has no EK 653 on 2027-01-11",
      "parties.csv: line 3: ann in villa 1 is listed twice for 2027-01-11",
      "parties.csv: line 3: flights.csv has no EK 653 on 2027-01-11",
    ]
}

test "a boat that's listed twice is refused, however its rows write the time" {
  again = each("2027-01-10,23:00,airport", "2027-01-10,24:00,island")
  given = tables(runs: [
    "B9,boat,resort,airport,2027-01-11,00:00,island,60,6",
    "B9,boat,resort,airport,{again},60,6",
  ])
  expect mistakes_in(given)
    == ["runs.csv: line 3: B9 on 2027-01-10 is listed twice: it overlaps the row for 2027-01-11"]
}

// Minutes after a midnight on the airport's clock.
type NearMidnight = Int where -100 <= it <= 100
data Drawn { minute: NearMidnight, clock: WallClock }

// The date and the time of day that its clock shows.
fn Drawn.cells(self, offset: Offset) -> (time.Date, Text) {
  shown = @minute + if @clock == :island { offset } else { 0 }
  minute = shown.floor_mod(1440)
  date = time.Date.from_day_number(21_000 + shown.floor_div(1440))
  (date, "{minute / 60}:{(minute % 60).zero_pad(2)}")
}

test "a flight's or a run's second row is refused just if it has the first's date, or overlaps it" (
  first: Drawn,
  second: Drawn,
  offset: Offset,
) {
  var given = tables()
  for row in [first, second] {
    (date, starts) = row.cells(offset)
    given.flights.add("QR 1,{date},{starts},{row.clock.name},60\n")
    given.runs.add("B1,boat,resort,airport,{date},{starts},{row.clock.name},60,6\n")
  }

  is_repeat =
    first.cells(offset).0 == second.cells(offset).0 or (first.minute - second.minute).abs() < 60
  repeats = if is_repeat { 2 } else { 0 }
  wrong_dates = [first, second].count(row => row.cells(offset).0 != row.cells(0).0)
  _ = parse(given, Resort { ..resort.parse(settings), offset }) catch e {
    expect e.messages.count(message => message.contains("is listed twice")) == repeats
    expect e.messages.count(message => message.contains("as the ticket shows it")) == wrong_dates
    expect e.messages.size == repeats + wrong_dates and not e.messages.is_empty()
    return
  }

  expect not is_repeat and wrong_dates == 0
}

test "a day's light can't be given once on each clock" {
  given = tables(daylight: ["2027-01-09,08:00,21:00,airport"])
  expect parse(given, Resort { ..resort.parse(settings), offset: 23 * 60 }) fails Mistakes { .. }
}

test "keep_runs may be filled in for some parties" {
  parties = """
    villa,name,guests,host,language,flight,flight_date,keep_runs,keep_date
    1,Ann,2,Ali,en,EK 653,2027-01-10,D1+S2,2027-01-09
    2,Bo,2,Ali,en,EK 653,2027-01-10,,
    """
  expect parsed(Tables { ..tables(), parties }).parties.map(party => party.kept)
    == [some(Kept { runs: "D1+S2", date: samples.date("2027-01-09") }), none]
}

test "a column of the staff's own isn't taken for a misspelled keep_date" {
  parties = """
    villa,name,guests,host,language,flight,flight_date,dep_date
    1,Ann,2,Ali,en,EK 653,2027-01-10,2027-01-10
    """
  expect parsed(Tables { ..tables(), parties }).parties[0].kept is none
}

test "a misspelled keep_runs heading isn't taken for a column of notes" {
  parties = """
    villa,name,guests,host,language,flight,flight_date,Keep runs
    1,Ann,2,Ali,en,EK 653,2027-01-10,B1
    """
  expect mistakes_in(Tables { ..tables(), parties })
    == [`parties.csv: the column "keep runs" looks like a misspelling of "keep_runs"`]
}

fn with_minutes_to_jetty(cell: Str) -> Tables {
  parties = """
    villa,name,guests,host,language,flight,flight_date,villa_to_jetty_minutes
    1,Ann,2,Ali,en,EK 653,2027-01-10,{cell}
    """
  Tables { ..tables(), parties }
}

const minutes_cells: List<(Text, Minutes?)> = [
  ("", none),
  (" ", none),
  ("0", 0),
  (" 25 ", 25),
  ("10080", 10_080),
]

test "a party's minutes to the jetty are blank, or from 0 to a week" {
  (cell, minutes) = each(minutes_cells)
  expect parsed(with_minutes_to_jetty(cell)).parties[0].villa_to_jetty_minutes == minutes
}

test "any other minutes to the jetty are a mistake that names the column" {
  cell = each("-1", "10081", "2.5", `"2,5"`, "0:25", "1e2", "0x10", "-", "99999999999999999999")
  mistakes = mistakes_in(with_minutes_to_jetty(cell))
  expect mistakes.size == 1
  expect mistakes[0].starts_with("parties.csv: line 2: villa_to_jetty_minutes ")
}

test "a run can't have the name of a chain of runs" {
  expect mistakes_in(tables(runs: ["D1+S2,boat,resort,airport,2027-01-10,11:30,island,60,6"]))
    == ["runs.csv: line 2: run can't hold a +, which joins the names of connecting runs"]
}

test "a language that has no letter is refused" {
  expect mistakes_in(tables(parties: ["1,Ann,2,Ali,ko,EK 653,2027-01-10"])) == [
    "parties.csv: line 2: language must be one of the allowed values (ar, de, en, es, fr, it, ja, ru, zh)",
  ]
}

const example = embed "../example/"

fn example_files() -> Map<Text, Text> {
  Map.of(example, ((name, bytes)) => (Text(name), bytes.utf8_lossy()))
}

fn tables_in(files: Map<Text, Text>) -> Tables {
  Tables {
    flights: files["flights.csv"],
    runs: files["runs.csv"],
    daylight: files["daylight.csv"],
    parties: files["parties.csv"],
  }
}

test "direction marks change nothing, wherever they are in any CSV file" {
  mark = each("\u{200e}", "\u{200f}", "\u{61c}")
  var files = example_files()
  edit marked = files[each("flights.csv", "runs.csv", "daylight.csv", "parties.csv")]
  marked = "{mark}{marked.char_list().map(char => "{char}{mark}").join("")}"
  expect parsed(tables_in(files)) == parsed(tables_in(example_files()))
}

test "a name that's only direction marks is blank" {
  expect mistakes_in(tables(parties: ["1,\u{200f} \u{200e},2,Ali,en,EK 653,2027-01-10"]))
    == ["parties.csv: line 2: name can't be blank"]
}

test "a name can't hold any other control character" {
  control = each("\t", "\u{1b}", "\u{2028}", "\u{202b}", "\u{202e}", "\u{2067}")
  expect mistakes_in(tables(parties: ["1,A{control}nn,2,Ali,en,EK 653,2027-01-10"]))
    == ["parties.csv: line 2: name can't hold line breaks or control characters"]
}

test "a damaged file is refused or planned, and never crashes the program" (
  which: u8,
  position: u16,
  typed: Char?,
) {
  var files = example_files()
  edit damaged = files[files.keys()[Int(which) % files.size]]
  var chars = damaged.char_list()
  at = Int(position) % chars.size
  if typed is some(char) { chars[at] = char } else { chars.truncate(at) }
  damaged = chars.map(char => "{char}").join("")

  place = resort.parse(files["resort.json"]) catch _ { return }
  day = parse(tables_in(files), place) catch e {
    expect not e.messages.is_empty()
    return
  }

  expect papers.first_papers(plan.Plan(place, day))[0].name == "jetty.txt"
}
