# Notes

## Open questions about the spec
- **What if a kept party's first run leaves twice on its `keep_date`?** A B9 listed for the 9th at
  23:30 airport time and one listed for the 10th at 06:00 can both leave on the island's 10th. If both
  suit its flight, the party may get either, with no warning, as only a later run gets one.

## Rules that must always hold
1. Nobody is sent on a transfer that reaches the airport after their check-in time, or that has a
   connection they can't make.
2. Nobody is on a seaplane before first light or after last light.
3. A party travels together, and no run carries more guests than it has seats.
4. The guest's letter, the host's run sheet and the jetty list agree to the minute.
5. Every printed time says which clock it uses, and it and its date are right on that clock.
6. No party is forgotten: each has a letter, or the staff are told that it has no transfer, and why.
7. Guests can do all that their letter asks: the meal and the bill fall within opening hours, don't
   overlap, and are over before the luggage is collected.
8. No party is left behind while a transfer that it may take has room for it.
9. A kept party leaves on its kept runs on its kept date, or the staff are told that it has no
   transfer.
10. A party's flight departs on its `flight_date`, by the airport's clock.
11. Guests get a packed meal only when no meal would fit with the bill at any time.

## Other rules
- Every limit includes its last minute: guests may reach the desks at the check-in time, and a
  seaplane may land at last light.
- A transfer may be several confirmed runs in a row, such as a boat to a seaplane platform and then a
  seaplane, with time to change.
- The best transfer is the one that leaves the island last.
- When seats run out, kept parties are seated first, and then those with an earlier check-in.
- Of parties with the same check-in time, the larger is seated first, and then the one listed first.
- A party may be moved to an earlier run to make room for another, but never left with none.
- Two parties trade transfers where that gives the later flight the later run, and both fit.
- Of transfers that leave together, the one with the fewest changes is best, and then the quickest.
- The search for room gives up after 10,000 moves for a party, and reports that no room was found.
- The command doesn't know the time of day, so a party that isn't kept may be put on a run that has
  already left.
- The same input always gives the same papers.
- A seaplane that's outside daylight, or a run to or from a stop that connects with nothing, is left
  unused with a warning. That alone doesn't change the exit code.
- Each guest takes one seat. A run goes from one place to one other, with no calls on the way.
- The bill is settled just before the luggage pickup, or at the desk's last opening before that,
  which may be the evening before. The meal is the latest that fits around it.
- If no meal fits around that bill, the meal is the one that ends latest by the luggage pickup, and the
  bill is as late as it can be before it. If none fits even so, the bill stays and the meal is packed.
- Of meals that would end together, breakfast comes before lunch, and lunch before dinner.
- No walking time is allowed between the meal, the bill and the luggage pickup, and a host may be due
  at several villas in the same minute.
- A venue's hours are the same each day, and end by 24:00.
- Times are on the island's clock until guests reach the airport, and on the airport's from then on.
  One offset covers the whole input.
- Nine languages are built in. Any other code is a mistake, so nobody gets English by default.
- The staff's papers are in English. A letter's file has the island date on which the party leaves
  its villa, and a second party from that villa that day gets `_2`.
- When several parties of one villa have tasks on one island date, whoever their hosts are, each of
  that villa's task lines for that date ends with its party's name. No other task line has a name.
- Names of flights, runs, hosts, villas and stops match whatever their case and spacing.
- A flight or a run can be listed once for each date, and so can a guest's name in a villa.
- A flight at 24:00 airport time departs on the next date, so it has to be listed as 00:00 on that one.
- Two rows for one run, one flight or daylight can't overlap in time, whatever their dates and clocks.
  A flight's row lasts from its check-in time to its departure.
- A heading in parties.csv that's within two letters of `keep_runs` is refused as a misspelling. One
  that's further off, such as `keep`, is an extra column, and is ignored. So is one that's only close
  to `keep_date`, such as `dep_date`.
- A kept party with no transfer gets the reason about `keep_runs` only if other runs would reach its
  flight. If none would, or its own are full or too small, it gets that reason instead.
- A quoted cell may have several lines, but a file is refused if such a cell takes in what looks like
  another row, with every column and a date.
- Lengths of time are at most a week, parties and seats at most 9,999, and the offset under a day.
- Edits to the saved papers are lost at the next run. The output folder's parent has to exist.
