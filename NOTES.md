# Notes

## Rules that must always hold
1. Nobody is sent on a transfer that reaches the airport after their check-in time, has a connection that
   they can't make, or has a seaplane before first light or after last light.
2. A party travels together, and no run carries more guests than it has seats. That counts a party that
   has left and is missing from parties.csv.
3. The guest's letter, the host's run sheet and the jetty list agree to the minute. Every printed time
   says which clock it uses, and it and its date are right on that clock.
4. No party is forgotten: each has a letter, or the staff are told that it has no transfer, and why. No
   quotation mark can hide a row, in any of the CSV files.
5. No party is left behind while a transfer that it may take has room for it.
6. A kept party leaves on its kept runs on its kept date, or not at all.
7. A party's flight departs on its `flight_date`, by the airport's clock.
8. A party leaves its villa exactly its own `villa_to_jetty_minutes`, or else the resort's, before it's
   due at the jetty.
9. Guests can do all that their letter asks: the meal and the bill fall within opening hours, don't
   overlap, and are over before the luggage is collected. The meal is packed only if none would fit with
   the bill at any time that's open to them. Only if `--now` leaves the desk no time is the bill settled
   at the villa, at the luggage pickup.
10. Every sent letter is still right in every word, or the staff are told to replace it or take it back.
    They're warned of every letter to hand over whose luggage pickup is before `--now`.
11. A revision never moves a party whose runs still serve and have room. Seats go first to parties that
    have left, then to kept ones, then to others that hold their runs.
12. A party given other runs, or its first, is asked to do nothing before `--now`, unless it hasn't left
    and they begin with its letter's first run. Such a transfer is never too late for it.
13. A party that has left never gets other runs, in that revision or a later one, unless `keep_runs`
    names them.
14. A party that's paired with a sent one, after a change of villa or `flight_date`, is that party in
    every way, in later revisions too.

## Other rules
### The input
- Names of parties, flights, runs, hosts, villas and stops match whatever their case and spacing.
- A run can be listed once for each date, and so can a guest's name in a villa. Two rows for one run, one
  flight or daylight can't overlap in time, whatever their dates and clocks. A flight's row lasts from its
  check-in time to its departure.
- A flight at 24:00 airport time departs on the next date, so it has to be listed as 00:00 on that one.
- A whole number in a CSV file may be written as a spreadsheet might, as in `25.0` or `+25`.

### Transfers and seats
- Each guest takes one seat. A run goes from one place to one other, with no calls on the way.
- Every limit includes its last minute: guests may reach the desks at the check-in time, and a seaplane
  may land at last light.
- A seaplane that's outside daylight, or a run to or from a stop that connects with nothing, is left
  unused with a warning. That alone doesn't change the exit code.
- The best transfer is the one that leaves the island last, then the one with the fewest changes, and
  then the quickest.
- Among parties that rule 11 ranks alike, seats go to the earlier check-in, then to the larger party, and
  then to the one listed first.
- A party that doesn't hold its runs may be moved to an earlier one to make room for another, but never
  left with none. Two such parties trade transfers where that gives the later flight the later run, and
  both fit.
- The way to the jetty doesn't count toward the longest journey. It does count toward the longest gap
  between the meal and the run.

### The bill and the meal
- The latest time for the bill may be the evening before. It's moved earlier to make time for a meal, but
  never to the villa, and it stays where it is if the meal is packed.
- Of meals that would end together, breakfast comes before lunch, and lunch before dinner.

### The papers
- The same input always gives the same papers.
- Times are on the island's clock until guests reach the airport, and on the airport's from then on.
- The staff's papers are in English. A letter's file has the island date on which the party leaves its
  villa, and a second party from that villa that day gets `_2`.
- When several parties of one villa have tasks on one island date, whoever their hosts are, each of that
  villa's task lines for that date ends with its party's name. No other task line has a name.

### Why a party has no transfer
- A kept party gets the reason about `keep_runs` only if other runs would reach its flight. If none would,
  or its own are full or too small, it gets that reason instead.
- The reason is "too late" when every transfer that's large enough for the party is past, full or not,
  going by its own luggage pickup. If one that's still open to it is full, the reason is "no room". That
  includes a party that hasn't left and loses its own seats after its pickup.
- A party that has left gets "already left", even for lack of room. Only if its `keep_runs` or `keep_date`
  names other runs does it get the usual reasons.

### Revisions
- A party holds its whole transfer or none of it, so a new connection from the same boat is "other runs".
- A party whose first run is no longer listed hasn't left, unless an earlier revision found that it had.
  One that has left is remembered even while it's missing from parties.csv, or if its run is then retimed
  to after `--now`. A row can be paired with any such party, as with one that has a letter.
- A party that has left, and whose `keep_runs` or `keep_date` names other runs, is seated with those that
  have left. If it gets those runs, it no longer counts as having left.
- The seats that are set aside for a deleted party are those of its last letter, even if it had no
  transfer after that. They count as taken, so others get "no room", and never "larger than any transfer".
  The jetty list only shows and counts listed parties.
- A party whose letter was taken back has none, so its next is `new`, and its old boat can be too late. But
  if it has left, it gets its own runs again when they're restored, ahead of others.
- A past meal or bill alone gives no "already past" warning.
- A letter is compared with its file in the `--sent` folder, so one that was edited there is replaced. A
  folder that lacks one of its letters is a mistake, and so is an OUTPUT inside it.
- A listed party's letter is on its present host's sheet, to deliver, replace or take back. One to take
  back is listed by the villa that it names, even if its party has moved.
