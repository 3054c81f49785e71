# Notes

## Open questions about the spec
- **What is a "boat connection"?** It's taken to mean that a transfer may be several confirmed runs
  in a row, such as a boat to a seaplane platform and then a seaplane, with time to change.
- **Which transfer is best?** It's taken to be the one that leaves the island last.
- **Who stays behind when seats run out?** Parties with an earlier check-in are seated first, since
  there's less time to find them another run. A party with no transfer gets no letter.

## Rules that must always hold
1. Nobody is sent on a transfer that reaches the airport after their check-in time, or that has a
   connection they can't make.
2. Nobody is on a seaplane before first light or after last light.
3. A party travels together, and no run carries more guests than it has seats.
4. The guest's letter, the host's run sheet and the jetty list agree to the minute.
5. Every printed time says which clock it uses, and is right on that clock.
6. No party is forgotten: each has a letter, or the staff are told that it has no transfer, and why.
7. Guests can do all that their letter asks: the meal and the bill fall within opening hours, don't
   overlap, and are over before the luggage is collected.
