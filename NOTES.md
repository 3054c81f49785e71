# Notes

## Rules that must always hold
1. Nobody is sent on a transfer that reaches the airport after their check-in time, or that has a
   connection they can't make.
2. Nobody is on a seaplane before first light or after last light.
3. A party travels together, and no run carries more guests than it has seats.
4. The guest's letter, the host's run sheet and the jetty list agree to the minute.
5. Every printed time says which clock it uses, and it and its date are right on that clock.
6. No party is forgotten: each has a letter, or the staff are told that it has no transfer, and why.
7. Guests can do all that their letter asks: the meal and the bill fall within opening hours, don't
   overlap, and are over before the luggage is collected. Only if `--now` leaves the desk no time is
   the bill settled at the villa, at the luggage pickup.
8. No party is left behind while a transfer that it may take has room for it.
9. A kept party leaves on its kept runs on its kept date, or the staff are told that it has no
   transfer.
10. A party's flight departs on its `flight_date`, by the airport's clock.
11. Guests get a packed meal only when no meal would fit with the bill at any time that's open to them.
12. Every sent letter is still right in every word, or the staff are told to replace it or take it back.
13. A revision never moves a party whose runs still serve and have room. Seats go first to parties that
    have left, then to kept ones, then to others that hold their runs.
14. A party given other runs, or its first, is asked to do nothing before `--now`, unless it hasn't left
    and they begin with its letter's first run. Such a transfer is never too late for it.
15. A party that has left never gets other runs, in that revision or a later one, unless `keep_runs`
    names them.
16. A party leaves its villa exactly its own `villa_to_jetty_minutes`, or else the resort's, before it's
    due at the jetty.
17. A `villa_to_jetty_minutes` column of blanks gives the same papers as none, and papers from before the
    column existed can be revised.
18. No quotation mark can hide a row: a cell with a line break is a mistake, in any of the CSV files.
19. A party that's paired with a sent one, after a change of villa or `flight_date`, is that party in
    every way, in later revisions too.
20. Nobody is given the seats of a party that has left and is missing from parties.csv.
21. Staff are warned of every letter to hand over whose luggage pickup is before `--now`.

## Other rules
- Every limit includes its last minute: guests may reach the desks at the check-in time, and a
  seaplane may land at last light.
- A transfer may be several confirmed runs in a row, such as a boat to a seaplane platform and then a
  seaplane, with time to change.
- The best transfer is the one that leaves the island last.
- When seats run out, kept parties are seated first, and then those with an earlier check-in.
- Of parties with the same check-in time, the larger is seated first, and then the one listed first.
- Where a run's parties have different luggage pickups, its table on the jetty list has a column of them,
  in place of the line.
- A longer way to the jetty earns no priority for seats, and doesn't count toward the longest journey.
  It does count toward the longest gap between the meal and the run.
- A party that doesn't hold its runs may be moved to an earlier one to make room for another, but never
  left with none.
- Two such parties trade transfers where that gives the later flight the later run, and both fit.
- Of transfers that leave together, the one with the fewest changes is best, and then the quickest.
- The search for room gives up after 10,000 moves for a party, and reports that no room was found.
- Without `--now`, the command doesn't know the time of day, so a party may be put on a run that has
  already left.
- The same input always gives the same papers.
- A seaplane that's outside daylight, or a run to or from a stop that connects with nothing, is left
  unused with a warning. That alone doesn't change the exit code.
- Each guest takes one seat. A run goes from one place to one other, with no calls on the way.
- The bill is settled just before the luggage pickup, or at the desk's last opening before that,
  which may be the evening before. The meal is the latest that fits around it.
- If no meal fits around that bill, the meal is the one that ends latest by the luggage pickup, and the
  bill is as late as it can be before it. If none fits even so, the bill stays and the meal is packed.
- Of meals that would end together, breakfast comes before lunch, and lunch before dinner.
- No walking time is allowed between the meal, the bill and the luggage pickup, and a host may be due
  at several villas in the same minute.
- A venue's hours are the same each day, and end by 24:00.
- Times are on the island's clock until guests reach the airport, and on the airport's from then on.
  One offset covers the whole input.
- Nine languages are built in. Any other code is a mistake, so nobody gets English by default.
- The staff's papers are in English. A letter's file has the island date on which the party leaves
  its villa, and a second party from that villa that day gets `_2`.
- When several parties of one villa have tasks on one island date, whoever their hosts are, each of
  that villa's task lines for that date ends with its party's name. No other task line has a name.
- Names of flights, runs, hosts, villas and stops match whatever their case and spacing.
- A flight or a run can be listed once for each date, and so can a guest's name in a villa.
- A flight at 24:00 airport time departs on the next date, so it has to be listed as 00:00 on that one.
- Two rows for one run, one flight or daylight can't overlap in time, whatever their dates and clocks.
  A flight's row lasts from its check-in time to its departure.
- A heading in parties.csv that's within two letters of `keep_runs` or `villa_to_jetty_minutes` is refused
  as a misspelling. One that's further off, such as `keep` or `villa_to_jetty`, is an extra column, and is
  ignored. So is one that's only close to `keep_date`, such as `dep_date`.
- A kept party with no transfer gets the reason about `keep_runs` only if other runs would reach its
  flight. If none would, or its own are full or too small, it gets that reason instead.
- A whole number in a CSV file may be written as a spreadsheet might, as in `25.0` or `+25`.
- Lengths of time are at most a week, parties and seats at most 9,999, and the offset under a day.
- Edits to the saved papers are lost at the next run. The output folder's parent has to exist.
- A party whose first run is no longer listed hasn't left, unless an earlier revision found that it had.
  One that has left is remembered even while it's missing from parties.csv, or if its run is then
  retimed to after `--now`.
- The seats that are set aside for a deleted party are those of its last letter, even if it had no
  transfer after that. They count as taken, so others get "no room", and never "larger than any transfer".
  The jetty list only shows and counts listed parties.
- A party that has left, and whose letter was taken back, gets its own runs again if they're restored,
  ahead of others. Its letter is `new`, though some of its times are past.
- The reason is "too late" when every transfer that's large enough for the party is past, full or not,
  going by its own luggage pickup. If one that's still to come is full, or one that begins with the
  first run of a party that hasn't left, the reason is "no room". That includes its own transfer.
- A party that has left, and whose `keep_runs` or `keep_date` names other runs, is seated with those that
  have left. If it gets those runs, it no longer counts as having left. If not, it gets the usual
  reasons. Any other that has left and has no transfer gets "already left", even for lack of room.
- A party holds its whole transfer or none of it, so a new connection from the same boat is "other runs":
  it earns no priority, and it's too late for a party that has left.
- A party that holds its runs has its times worked back as usual, even to before `--now`, if the runs are
  retimed or its minutes to the jetty change.
- Only the luggage pickup decides the "already past" warning. A past meal or bill alone gives none.
- The bill isn't moved to the villa to make time for a meal.
- A letter is compared with its file in the `--sent` folder, so one that was edited there is replaced.
  A folder that lacks one of its letters is a mistake, and so is an OUTPUT inside it.
- A listed party's letter is on its present host's sheet, to deliver, replace or take back.
- A party whose letter was taken back has none, so its next is `new`, and its old boat can be too late.
- A letter to take back is listed by the villa that it names, even if its party has moved.
- The sent parties that a row can be paired with are those with a letter, and those that have left, even
  if their rows were deleted in an earlier revision.
