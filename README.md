# Island Departure Letters

Works back from guests' flights to choose each party's boat or seaplane, and the times for its
luggage, its bill and a meal. It writes a letter for each party in its own language, a run sheet for
each villa host, and a list for the jetty.

    stet build
    tmp/main example tmp/papers

That reads the folder `example`, prints a line for each party, and writes:

| In `tmp/papers` | For |
|-|-|
| `letters/2027-01-10-villa-104.html` | the guests, to print from a browser |
| `hosts/ibrahim.txt` | a host: their tasks in order of time, and each party's journey |
| `jetty.txt` | the jetty: each run from the resort, who is on it, and their luggage pickup: the run's, or each party's if they differ |
| `.departure-record.json` | a later revision, so copy the folder whole |

Each run replaces the whole output folder, so no old letter is left beside a new sheet. It refuses a
folder that holds any other files.

| Exit code | Meaning |
|-|-|
| 0 | Every party has a letter. |
| 1 | Some party has no transfer. It gets no letter, and is named on the screen, its host's sheet and the jetty list, with the reason. The other papers are written. |
| 2 | The input, the options or the sent papers have mistakes, which are listed. Nothing is written. |
| 3 | The papers couldn't be saved, or the summary couldn't be printed. |

## Revising papers that have been handed out
Edit the input, and name the sent papers and the time on the island's clock:

    tmp/main example tmp/revised --sent tmp/papers --now "2027-01-10 08:00"

The sent folder is only read, unless it's also the output. It may be an earlier revision, and is then
taken to have been acted on. Papers from before these options existed can't be revised.

- **Parties stay put.** A party with a letter holds its runs, even retimed, while it may take them and
  they have room. Seats go first to parties that have left, then to those with `keep_runs`, and then to
  other holders. A run is known by its name and `date`.
- **A party is known by its villa, name and `flight_date`.** A row that matches no sent party is paired with
  one of the same name that no row matches, if only the villa differs, or only `flight_date`, by one day
  either way. It's then the same party, and its letter is replaced.
- **Pairing has limits.** A row is a new party if its name changes, if both its villa and its date do, if the
  date moves by two days or more, or if it or the sent party could be paired in two ways. It can then lose
  its seats, or be booked again after it has left. To change both villa and date, revise once for each. And
  a different party of the same name is taken for a deleted one, if it differs as little.
  So if a party is deleted, its namesake with no transfer can be shown on its runs, even ones that have
  left. Give each villa of one family a different `name`.
- **A party has left** if its first run, as now listed, leaves before `--now`. So leave past runs in
  runs.csv: one that's removed counts as canceled. The party never gets other runs, unless `keep_runs`
  names them. If its own no longer serve, it has no transfer ("already left"). The program can't know
  who boarded, so **guests who stayed on after their run left need `keep_runs`,** with `keep_date`, to name
  their new runs.
- **A party that has left keeps its seats if its row is deleted,** on each of its runs that's still listed.
  They're set aside before anyone is seated, in later revisions too, and its letter is taken back. Papers
  from before this rule don't record seats, so revise them once before you delete such a row.
- **Nothing new is in the past.** A party gets other runs, or its first, only if its luggage pickup is at
  `--now` or later ("too late"). While it holds them, the desk and restaurants count as shut for it before
  that `--now`. If that leaves the desk no time, the bill is settled at the villa, at the luggage pickup.
- **A party's own boat is the exception.** Until the party has left, a transfer that begins with its letter's
  first run, such as one with a new connection, is never too late. Its times are then worked back as if it
  still held its runs, even to before `--now`. That transfer is no better than any other, and earns no priority.
- **What to deliver.** The summary's `Letter` column says `new`, `same` or `replace`, and the letters to
  take back follow the table. Each host's sheet lists theirs above the tasks. A replacement says that it
  replaces the earlier letter.
- **A letter may ask for what's past,** as when a party that keeps its runs gets more minutes to the jetty.
  If a `new` or `replace` letter has its luggage pickup before `--now`, a warning on standard error and on
  its host's sheet says that it's "already past". The letter and the exit code don't change.

## The input
Copy [example/](example) and edit it. The CSV files are UTF-8, and may have extra columns. Dates are
written as `2027-01-10`, and times as `09:30`. A row's `clock` is `island` or `airport`, and says
which clock its date and times are on. In the CSV files, the invisible direction marks that come with
pasted Arabic (U+200E, U+200F and U+061C) are ignored.

| File | Columns |
|-|-|
| `flights.csv` | `flight`, `date`, `departs`, `clock`, and `check_in_minutes`: how long before departure guests have to be at the desks |
| `runs.csv` | `run`, `mode` (`boat` or `seaplane`), `from`, `to`, `date`, `leaves`, `clock`, `minutes` that it takes, and `seats` that the resort has on it |
| `daylight.csv` | `date`, `first_light`, `last_light`, `clock`, for each date that has a seaplane |
| `parties.csv` | `villa`, `name` (as the letter greets them), `guests`, `host`, `language`, `flight`, `flight_date`, and if you like `keep_runs`, `keep_date` and `villa_to_jetty_minutes` |

- **No cell may have a line break,** not even a heading or a note that a spreadsheet saved properly, as
  it can't be told from rows that stray quotation marks have joined. The mistake names the line where the
  row starts. So keep each note on one line, and don't type `"` for "ditto".
- `from` and `to` are `resort`, `airport`, or the name of a stop where guests change runs.
- A run's name can't have a `+`, which joins the names of connecting runs.
- `flight_date` is the date on the ticket: the airport's date at departure. The flight's row in
  flights.csv has to have that `date` too, so list a flight on the airport's clock if the island's
  is on another date then.
- `language` is `ar`, `de`, `en`, `es`, `fr`, `it`, `ja`, `ru` or `zh`. No native speaker has
  checked the wording yet. It's in src/letters/wording/, with each phrase beside its English.
- `villa_to_jetty_minutes` is a whole number from 0 to 10080 that takes the place of resort.json's for
  that party, or blank for the resort's. Its luggage pickup, bill and meal are worked back from there. It
  earns no priority for seats. If it changes, the party holds its runs in a revision and its letter is
  replaced, with a warning if the new pickup is already past.
- **Without `--sent`, changing the input can move other parties to other runs.** To fix a party's runs, put
  them in `keep_runs`, as in `D1+S2`, and in `keep_date` the island date on which the first leaves, as
  the summary prints them. It's then seated first, on those runs on that date or not at all. A row
  with only one of the two is a mistake. If a later run of the chain would do on two dates, or the first
  fits twice on `keep_date`, the party may get either, and a warning says so. Without `--sent`, there's no
  warning if its runs are retimed, so check its letter then.

`resort.json` has the resort's `name`, and these:

| Setting | Meaning |
|-|-|
| `island_minutes_ahead_of_airport` | the offset between the clocks, which may be zero or negative |
| `connection_minutes` | the least time for changing runs |
| `boat_to_check_in_minutes`, `seaplane_to_check_in_minutes` | from arriving at the airport to the desks |
| `longest_journey_minutes` | how long before the check-in time a party may be asked to leave |
| `boarding_minutes` | how long before the run guests are at the jetty |
| `villa_to_jetty_minutes` | how long before that they leave the villa, unless parties.csv has the party's own |
| `luggage_minutes` | how long before that their luggage is collected |
| `bill`, `meals` | each one's venue, its hours **on the island's clock**, and the minutes that it takes |
| `longest_meal_gap_minutes` | how long before the run a meal may end. If none fits, guests get a packed one |

## What's proved, and what's tested
**Checked at every booking,** with a proof that the check matches the rule and that no booking gets
past it:
- A transfer leads from the resort to the check-in desks by the check-in time, with time for each
  connection, and each seaplane leg is within daylight.
- A party has one booking for all its guests, and no run has more guests than seats. Nobody gets a seat
  that's set aside.

**Proved, from the rows that were read to the plan,** for any input that's accepted:
- Each flight, run and day's light that's planned with has the times that its row gives, on the
  clock that the row names. Each row of parties.csv becomes a party, with a flight of that name that
  departs on its `flight_date` by the airport's clock.
- No two runs of one name leave at the same moment, whichever clocks their rows use.
- Every party is in the plan, with its runs or with a true reason why it has none. "No room" means with
  the other parties seated where they are, so another seating might have had room.
- A party may take a transfer only if it passes the check above, keeps to the longest journey, and never
  comes back to a place. A kept party's also has the names in `keep_runs`, and leaves on `keep_date` by
  the island's clock.
- No party is left behind while a transfer that it may take has room for it, and none is on an
  earlier transfer while a later one has room, unless it holds those runs from the sent papers. Moving
  parties to make room leaves none of them without seats.
- Each party's times are worked back from its own first run. It leaves its villa exactly its own
  `villa_to_jetty_minutes`, or else the resort's, before it's due at the jetty. The other allowances are
  the resort's.
- The meal and a bill at the desk fall within opening hours on the island's clock, don't overlap, and end
  by the luggage pickup.
- The bill is as late as it can be, and so is the meal around it. If no meal fits around that bill, the
  meal is as late as it can be, and so is the bill before it.
- A meal is packed only if none would fit with the bill at any time that's open to the party.

**Proved of a revision:**
- A party loses the runs that it holds only if it may no longer take them, or other parties, listed or
  deleted, have the seats. Who gets those seats first is only tested, even that a holder comes before a
  new party.
- A party that has left gets no other runs, unless its `keep_runs` names others. One whose row changes
  too much to be paired counts as a new party, so it can be booked again.
- A party that's given other runs, or its first, has no meal, bill, luggage pickup or run before `--now`.
  One that holds its runs may, and so may one that hasn't left and keeps its letter's first run.
- A party that hasn't left isn't told "too late" if a transfer that begins with its letter's first run
  would serve and is large enough.
- The bill is at the villa only if the desk has no time open to the party before the luggage pickup. The
  meal is then as late as it can be.
- Each sent letter is word for word the one in the new papers, or is marked to be replaced or taken back.
  That a letter marked `same` still fits the plan is only tested, and so is printing the marks.

In a revision, all the proofs above take these as given, and they're only tested:
- Which sent party a row is, which runs it holds, whether it has left, and whether its `keep_runs` names
  others.
- Which transfers begin with the first run in a party's letter.
- How many seats are set aside on each run, for deleted parties that have left.
- That a transfer is ruled out as "too late" only if the party's luggage pickup would really be past.
- Which `--now`, if any, shuts the desk and the restaurants for a party.

**Proved of the printing,** and no more than this:
- An instant is converted to the right date and minute on either clock, and the function that
  prints a time ends it with that clock's name.
- The function that picks a letter's sentence about the clocks says that they agree exactly when the
  offset is zero.

The proofs are about runs of the program that finish. None says that it won't crash or loop.

**Only tested:**
- Turning the files' text into rows without losing one, reading resort.json, and that no day's light is
  overlooked.
- Which input is accepted and which is refused, and that each run has its row's `from` and `to`.
- Which names match: of flights, hosts, villas, places, and the runs in `keep_runs`.
- The text of the papers. Every date and time of a departure in the letters, run sheets and jetty
  list is compared with the plan, for any offset, any parties' minutes to the jetty and at every hour of
  the day. Every time names its clock, and each party with no transfer is reported with its reason.
- Which of a host's task lines name their party, and when a kept party is warned about.
- Revisions from one set of papers to the next. Chains of eight, on small busy days, are compared with a
  model: who is who, who holds what, who has left, who gets seats, and what the staff are told of each letter,
  including the warning that its luggage pickup is already past.
- Which of two meals that end together is taken.
- That each phrase in each language is the one in src/letters/wording/.
- That room is made for a party by moving others, who comes first when seats run out, and which of
  two transfers that leave together is taken. Fitting parties into runs is a search that gives up in
  the end, so on a very full day it can miss a way. It matches an exhaustive search on small days,
  and fills every seat on 300 sold-out ones with direct runs and mostly small parties. On sold-out days
  with many connections or large parties, it does leave out parties that could have been seated.
- That a crash, a power cut or a second run leaves the papers all old or all new. A revision in place
  stops with code 3 if another run has changed the papers since it read them.
- That a folder with other files in it is left alone, and so are the papers when the input is wrong.

Twelve weeks of a large resort, with 5,500 parties, take about a second. Every chain of runs is
tried, so time grows steeply with stops that all connect to each other: with hourly boats, a day takes
a second for six such stops, and over a minute for eight.
