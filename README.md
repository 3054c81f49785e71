# Island Departure Letters

This command plans guests' departures from an island resort, for the villa hosts who tell them when to
be ready. It works back from each party's flight to choose its transfer, which is a boat or seaplane
run, or several that connect. It then sets the times for the party's luggage, its bill and a meal.

It writes a letter for each party in its own language, a run sheet for each host, and a list for the
jetty. The island's clock may differ from the airport's, so every time says which one it uses. If plans
change after the papers have been handed out, it revises them and says which letters to replace.

## Making the papers
Build the program, and give it a folder to read and a folder to write:

```sh
stet build
tmp/main example tmp/papers
```

It prints a line for each party, after a warning about a seaplane that it can't use:

```text
Not using S4 of Sun 2027-01-10 18:45 island time: it would fly outside daylight
Villa  Guests  Flight  Runs   Leaves
101         5  EK 653  B1     Sun 2027-01-10 06:15 island time
104         2  BA 060  S1     Sun 2027-01-10 10:15 island time
112         4  AZ 799  S1     Sun 2027-01-10 10:15 island time
118         2  SU 321  D1+S2  Sun 2027-01-10 11:15 island time
203         3  SU 321  D1+S2  Sun 2027-01-10 11:15 island time
207         2  QR 677  S3     Sun 2027-01-10 17:30 island time
210         4  QR 677  S3     Sun 2027-01-10 17:30 island time
215         2  SQ 437  S3     Sun 2027-01-10 17:30 island time
221         4  MU 236  B2     Sun 2027-01-10 21:00 island time
```

| In `tmp/papers` | What it is |
|-|-|
| `letters/2027-01-10-villa-104.html` | A party's letter, to print from a browser. |
| `hosts/ibrahim.txt` | A host's run sheet, with their tasks in order of time and each party's journey. |
| `jetty.txt` | Each run from the resort, who is on it, and their luggage pickup: the run's, or each party's if they differ. |
| `.departure-record.json` | The record that a revision needs. It's a hidden file, so copy the folder whole. |

The command replaces the whole output folder, so no old letter is left beside a new sheet, and any edits
to the papers are lost. It refuses a folder that holds other files. The folder's parent has to exist.

| Exit code | Meaning |
|-|-|
| 0 | Every party has a letter. |
| 1 | Some party has no transfer. It gets no letter, and is named on the screen, its host's sheet and the jetty list, with the reason. The other papers are written. |
| 2 | The input, the options or the sent papers have mistakes, which are listed. Nothing is written. |
| 3 | The papers couldn't be saved, or the summary couldn't be printed. |

## The input
Copy [example/](example) and edit it. It has four CSV files and `resort.json`.

The CSV files are UTF-8, and may have extra columns. Dates are written as `2027-01-10`, and times as
`09:30`. A row's `clock` is `island` or `airport`, and says which clock its date and times are on. The
invisible direction marks that come with pasted Arabic (U+200E, U+200F and U+061C) are ignored.

| File | Columns |
|-|-|
| `flights.csv` | `flight`, `date`, `departs`, `clock`, and `check_in_minutes`: how long before departure guests have to be at the desks |
| `runs.csv` | `run`, `mode` (`boat` or `seaplane`), `from`, `to`, `date`, `leaves`, `clock`, `minutes` that it takes, and `seats` that the resort has on it |
| `daylight.csv` | `date`, `first_light`, `last_light`, `clock`, for each date that has a seaplane |
| `parties.csv` | `villa`, `name` (as the letter greets them), `guests`, `host`, `language`, `flight`, `flight_date`, and if you like `keep_runs`, `keep_date` and `villa_to_jetty_minutes` |

- `from` and `to` are `resort`, `airport`, or the name of a stop where guests change runs.
- A run's name can't have a `+`, which joins the names of connecting runs.
- `flight_date` is the date on the ticket, which is the airport's date at departure. The flight's row in
  flights.csv has to have that `date` too, so list a flight on the airport's clock if the island's is on
  another date then.
- `language` is `ar`, `de`, `en`, `es`, `fr`, `it`, `ja`, `ru` or `zh`. Any other code is a mistake.
- `villa_to_jetty_minutes` takes the place of resort.json's for that party, unless it's blank. The party's
  luggage pickup, bill and meal are worked back from there. It earns no priority for seats.
- `keep_runs` and `keep_date` fix a party's transfer. Give its runs, as in `D1+S2`, and the island date on
  which the first leaves, as the summary prints them. This *kept* party is then seated first, on those runs
  on that date or not at all. A row with only one of the two is a mistake.

`resort.json` has the resort's `name`, and these:

| Setting | Meaning |
|-|-|
| `island_minutes_ahead_of_airport` | the offset between the clocks, which may be zero or negative |
| `connection_minutes` | the least time for changing runs |
| `boat_to_check_in_minutes`, `seaplane_to_check_in_minutes` | from arriving at the airport to the desks |
| `longest_journey_minutes` | how long before the check-in time a party may be asked to leave |
| `boarding_minutes` | how long before the run guests are at the jetty |
| `villa_to_jetty_minutes` | how long before that they leave the villa, unless parties.csv has the party's own |
| `luggage_minutes` | how long before that their luggage is collected |
| `bill`, `meals` | each one's venue, its hours **on the island's clock**, and the minutes that it takes |
| `longest_meal_gap_minutes` | how long before the run a meal may end. If none fits, guests get a packed one |

## Revising papers that have been handed out
Edit the input, and run the command again with the sent papers and the time on the island's clock. Write
each revision to a new folder. This example goes on from the one above. Seaplane S1 is delayed by 15
minutes, Villa 221's party stays on, and Villa 230's is added:

```sh
mkdir -p tmp/input
cp example/* tmp/input
sed 's/09:15,airport/09:30,airport/' example/runs.csv > tmp/input/runs.csv
grep -v '^221,' example/parties.csv > tmp/input/parties.csv
echo '230,Dr and Mr Lindqvist,2,Ibrahim,en,QR 677,2027-01-10' >> tmp/input/parties.csv
tmp/main tmp/input tmp/revised --sent tmp/papers --now "2027-01-10 08:00"
```

The summary now says what to do with each letter:

```text
Not using S4 of Sun 2027-01-10 18:45 island time: it would fly outside daylight
Villa  Guests  Flight  Runs   Leaves                            Letter
101         5  EK 653  B1     Sun 2027-01-10 06:15 island time  same
104         2  BA 060  S1     Sun 2027-01-10 10:30 island time  replace
112         4  AZ 799  S1     Sun 2027-01-10 10:30 island time  replace
118         2  SU 321  D1+S2  Sun 2027-01-10 11:15 island time  same
203         3  SU 321  D1+S2  Sun 2027-01-10 11:15 island time  same
230         2  QR 677  D1+S2  Sun 2027-01-10 11:15 island time  new
207         2  QR 677  S3     Sun 2027-01-10 17:30 island time  same
210         4  QR 677  S3     Sun 2027-01-10 17:30 island time  same
215         2  SQ 437  S3     Sun 2027-01-10 17:30 island time  same
Take back the letter for Villa 221: 王先生一家
```

Each host's sheet lists their letters to deliver, replace and take back, above the tasks. A replacement
says that it replaces the earlier letter. The sent folder is only read, unless it's also the output. It
may be an earlier revision, which is then taken to have been acted on.

### How a revision decides
- **Parties stay put.** A party with a letter *holds* its runs, even retimed, while it may take them and
  they have room. Seats go first to parties that have left, then to kept ones, and then to other holders.
- **A party is known by its villa, name and `flight_date`.** A row that matches no sent party is paired with
  one of the same name that no row matches, if only the villa differs, or only `flight_date`, by one day
  either way. It's then the same party, and its letter is replaced.
- **A party has left** if its first run, as now listed, leaves before `--now`. It never gets other runs,
  unless `keep_runs` names them. If its own no longer serve, it has no transfer ("already left").
- **A party that has left keeps its seats if its row is deleted,** on each of its runs that's still listed.
  They're set aside before anyone is seated, in later revisions too, and its letter is taken back.
- **Nothing new is in the past.** A party gets other runs, or its first, only if its luggage pickup is at
  `--now` or later ("too late"). While it holds them, the desk and restaurants count as shut for it before
  that `--now`. If that leaves the desk no time, the bill is settled at the villa, at the luggage pickup.
- **A party's own boat is the exception.** Until the party has left, a transfer that begins with its letter's
  first run, such as one with a new connection, is never too late. Its times are then worked back as if it
  still held its runs, even to before `--now`. That transfer is no better than any other, and earns no priority.
- **A letter may ask for what's past.** A party that holds its runs has its times worked back as usual if
  they're retimed, or its minutes to the jetty change. If a `new` or `replace` letter then has its luggage
  pickup before `--now`, a warning on standard error and on its host's sheet says that it's "already past".
  The letter and the exit code don't change.

## Limits
### Of the input
- No cell may have a line break, not even a heading or a note that a spreadsheet saved properly, as it
  can't be told from rows that stray quotation marks have joined. The mistake names the line where the row
  starts. So keep each note on one line, and don't type `"` for "ditto".
- A heading such as `villa_to_jetty_mins` is ignored without a warning, as an extra column. Only one that's
  within two letters of `keep_runs` or `villa_to_jetty_minutes` is refused as a misspelling.
- Modes, clocks and languages have to be in lower case, so `Boat` and `DE` are refused.
- A flight can be listed only once for each date. So a daily flight that slips past midnight needs another
  name, if the next day's is listed.
- A length of time is at most a week (10080 minutes), and a party or a run's seats at most 9,999. One
  offset, of under a day, covers the whole input. A venue's hours are the same each day, and end by 24:00.

### Of the plan
- There's no longest wait at a stop, even overnight.
- No walking time is allowed between the meal, the bill and the luggage pickup, and a host may be due at
  several villas in the same minute.
- The search for room gives up after 10,000 moves for a party, and reports that no room was found. So on
  a sold-out day it can leave out a party that could have been seated, mainly where there are many
  connections or large parties, but sometimes with only direct runs.
- Without `--sent`, changing the input can move other parties to other runs, and a party may be put on a
  run that has already left. There's no warning if a kept party's runs are retimed, so check its letter.
- If a later run in `keep_runs` would do on two dates, or the first fits twice on `keep_date`, the party may
  get either, and a warning says so.
- Twelve weeks of a large resort, with 5,500 parties, take a second or two. Every chain of runs is tried, so
  time grows steeply with stops that all connect to each other: with hourly boats, a day takes a second
  for six such stops, and over a minute for eight.

### Of revisions
- Running into the sent folder without `--sent` loses the record of what was handed out. Revising in place
  twice loses the first revision's errands, which are the letters to deliver, replace and take back. A
  `--now` that's mistyped as too late sticks, since a party that counted as having left still does in later
  revisions. **So write each revision to a new folder.**
- A run is known by its name and `date`, so one whose `date` changes counts as canceled. So does one that's
  removed, so leave past runs in runs.csv.
- The program can't know who boarded. Guests who stayed on after their run left need `keep_runs` and
  `keep_date` to name their new runs.
- A row is a new party if its name changes, if both its villa and its date do, if the date moves by two days
  or more, or if it or the sent party could be paired in two ways. It can then lose its seats, or be booked
  again after it has left. To change both villa and date, revise once for each.
- A different party of the same name is taken for a deleted one, if it differs as little as a paired one
  may. So if a party is deleted, its namesake with no transfer can be shown on its runs, even ones that have
  left. **Give each villa of one family a different `name`.**
- Papers from early versions of the program can't be revised if they have no `.departure-record.json`. If
  their record has no `guests`, revise them once before you delete a party that has left, or its seats
  won't be set aside.

### Of the letters
- Nobody has checked a letter in a browser or on paper.
- No native speaker has checked the wording. It's in src/letters/wording/, with each phrase beside its English.

## What's proved, and what's tested
What's proved holds for every input, and `stet prove --thorough` checks it. What's only tested has been tried
on examples and generated inputs, by `stet test --thorough --scripts`.

**These rules are checked at every booking,** with a proof that the check matches the rule and that no
booking gets past it:
- A transfer leads from the resort to the check-in desks by the check-in time, with time for each
  connection, and each seaplane leg is within daylight.
- A party has one booking for all its guests, and no run has more guests than seats. Nobody gets a seat
  that's set aside.

**These are proved, from the rows that were read to the plan,** for any input that's accepted:
- Each flight, run and day's light that's planned with has the times that its row gives, on the
  clock that the row names. Each row of parties.csv becomes a party, with a flight of that name that
  departs on its `flight_date` by the airport's clock.
- No two runs of one name leave at the same moment, whichever clocks their rows use.
- Every party is in the plan, with its runs or with a true reason why it has none. "No room" means with
  the other parties seated where they are, so another seating might have had room.
- A party may take a transfer only if it passes the check above, keeps to the longest journey, and never
  comes back to a place. A kept party's also has the names in `keep_runs`, and leaves on `keep_date` by
  the island's clock.
- No party is left behind while a transfer that it may take has room for it, and none is on an
  earlier transfer while a later one has room, unless it holds those runs from the sent papers. Moving
  parties to make room leaves none of them without seats.
- Each party's times are worked back from its own first run. It leaves its villa exactly its own
  `villa_to_jetty_minutes`, or else the resort's, before it's due at the jetty. The other allowances are
  the resort's.
- The meal and a bill at the desk fall within opening hours on the island's clock, don't overlap, and end
  by the luggage pickup.
- The bill is as late as it can be, and so is the meal around it. If no meal fits around that bill, the
  meal is as late as it can be, and so is the bill before it.
- A meal is packed only if none would fit with the bill at any time that's open to the party.

**These are proved of a revision:**
- A party loses the runs that it holds only if it may no longer take them, or other parties, listed or
  deleted, have the seats. Who gets those seats first is only tested, even that a holder comes before a
  new party.
- A party that has left gets no other runs, unless its `keep_runs` names others. One whose row changes
  too much to be paired counts as a new party, so it can be booked again.
- A party that's given other runs, or its first, has no meal, bill, luggage pickup or run before `--now`.
  One that holds its runs may, and so may one that hasn't left and keeps its letter's first run.
- A party that hasn't left isn't told "too late" if a transfer that begins with its letter's first run
  would serve and is large enough.
- The bill is at the villa only if the desk has no time open to the party before the luggage pickup. The
  meal is then as late as it can be.
- Each sent letter is word for word its party's new one, or is marked to be replaced or taken back. That a
  letter marked `same` still fits the plan is only tested, and so are saving it and printing the marks.

In a revision, all the proofs above take these as given, and they're only tested:
- Which sent party a row is, which runs it holds, whether it has left, and whether its `keep_runs` names
  others.
- Which transfers begin with the first run in a party's letter.
- How many seats are set aside on each run, for deleted parties that have left.
- That a transfer is ruled out as "too late" only if the party's luggage pickup would really be past.
- Which `--now`, if any, shuts the desk and the restaurants for a party.

**Of the printing, only this is proved:**
- An instant is converted to the right date and minute on either clock, and the function that
  prints a time ends it with that clock's name.
- The function that picks a letter's sentence about the clocks says that they agree exactly when the
  offset is zero.

The proofs are about runs of the program that finish. None says that it won't crash or loop.

**The rest is only tested:**
- Turning the files' text into rows without losing one, reading resort.json, and that no day's light is
  overlooked.
- Which input is accepted and which is refused, and that each run has its row's `from` and `to`.
- Which names match: of flights, hosts, villas, places, and the runs in `keep_runs`.
- The text of the papers. Every date and time of a departure in the letters, run sheets and jetty
  list is compared with the plan, for any offset, any parties' minutes to the jetty and at every hour of
  the day. Every time names its clock, and each party with no transfer is reported with its reason.
- Which of a host's task lines name their party, and when a kept party is warned about.
- Revisions from one set of papers to the next. Chains of eight, on small busy days, are compared with a
  model: who is who, who holds what, who has left, who gets seats, and what the staff are told of each letter,
  including the warning that its luggage pickup is already past.
- Which of two meals that end together is taken.
- That each phrase in each language is the one in src/letters/wording/.
- That room is made for a party by moving others, who comes first when seats run out, and which of
  two transfers that leave together is taken. The search for room matches an exhaustive one on small
  days, and fills every seat on 300 sold-out ones with direct runs and mostly small parties.
- That a crash, a power cut or a second run leaves the papers all old or all new. A revision in place
  stops with code 3 if another run has changed the papers since it read them.
- That a folder with other files in it is left alone, and so are the papers when the input is wrong.
