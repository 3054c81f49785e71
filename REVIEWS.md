# Reviews
Each review describes the program at its own commit. Their bugs have since been mended, and so have gaps 1, 2,
3, 5, 11 and 13, within the limits that README.md gives. The other gaps remain.

## 2027-01-08, of commit 7b14874
One bug, which takes two slips in a hand-typed file. Nothing was found in the planning or the times.

### What was tried
- 4,000 random small days, each planned and then revised four times, with changes to runs, seats, flights,
  `keep_runs` and parties' own minutes. A separate model read the papers, and agreed on safety, who gets
  seats (by exhaustive search), who holds and who has left, the times and the letters to deliver.
- About 100 odd cells, headings, names, separators, encodings and quotes in parties.csv and resort.json.
- Folders that are links, nested, or the input itself; sent papers cut short or with a file missing; six
  revisions at once; and 20 runs killed partway. No papers were mixed, and no other file was lost.
- A year with 21,900 parties (2 s), twelve weeks with no seaplanes (7 s), and an overbooked week of 500
  parties a day (7 s).

### Bug: ditto marks can still lose a party without warning
Use the example, with this parties.csv. Villa 104's row lacks its last comma.

    villa,name,guests,host,language,flight,flight_date,notes,villa_to_jetty_minutes
    101,Haddad,2,Ibrahim,en,BA 060,2027-01-10,VIP,
    104,Okafor,2,Ibrahim,en,BA 060,2027-01-10,"
    105,Lee,2,Ibrahim,en,BA 060,2027-01-10,",25

- **Right:** exit 2. NOTES.md says that a file is refused if a quoted cell takes in another row with every
  column and a date, as Villa 105's has, and that no party is forgotten (rule 6). The file is refused
  with that comma put back, and also without the ditto marks.
- **Seen:** exit 0, with no warning about it. Villa 105 has no letter, and isn't in the summary, the run
  sheet or the jetty list. Villa 104 gets Villa 105's 25 minutes, and leaves at 09:35 and not 09:50.

### Known gaps that could hurt, for the owner to decide
Each follows README.md or NOTES.md. Unless it says otherwise, each revises the example's papers on
2027-01-10, and times are on the island's clock.

1. **A party that has left is booked again if its flight slips past midnight.** Villa 215 left at 17:30. At
   17:45, move SQ 437 and that party's `flight_date` to the 11th, at 00:30 airport time. It counts as a new
   party, and gets two seats on B2 and a letter to leave its villa at 20:35, with exit 0. Correcting the
   name of a party that has left does the same. Should a party be known by something that doesn't change?
2. **Deleting a party that has left frees seats that it's still on its way to.** Make the first papers with
   S2 at 11:55 airport time. At 11:20, delete Villas 118 and 203, whose five guests are on D1. Add a 12:15
   boat to the platform, and a party of six on SU 321. They get S2, so eleven guests come for its eight
   seats, with exit 0. Should a party that has left keep its onward seats?
3. **A replacement letter can ask for what's past, with no warning.** At 09:40, give Villa 104 40 minutes to
   the jetty: its letter says to leave the villa at 09:20. Or, at 09:50, move S1 from 10:15 to 09:45: Villas
   104 and 112, who were told 10:15, count as having left on it. Both exit with 0. Should these warn?
4. **A mistyped `--now` sticks.** Revise in place with the 11th for the 10th, and every party has left for
   good. Revise again at 08:00 on the 10th, with S3 replaced by another seaplane: Villas 207, 210 and 215
   get "already left" and no transfer. Should a `--now` before the last revision's be refused?
5. **A party can't be given a new connection from its own boat.** At 11:00, replace S2 by an S5 with the
   same times and seats. Villas 118 and 203 get "too late" and no transfer, though their luggage has been
   collected for D1, which leaves at 11:15. Once D1 has left, even `keep_runs` of `D1+S5` is "too late".
6. **Revising in place twice drops the first run's errands.** Make Villa 104 three guests at 08:00, and Villa
   112's letter is to be taken back. Run that again at 08:01: Villa 112 still has no transfer, but nothing
   says to take its letter back. A host who only sees the second sheet leaves a wrong letter with a guest.
7. **`villa_to_jetty_mins` is ignored.** In first papers, with 40 for Villa 104 under that heading, the party
   gets the resort's 10 minutes and no warning. Should any heading that starts `villa_to_jetty` be refused?
8. **The search can miss seats even with direct runs.** In first papers, take eight hourly boats of 15
   seats, and one flight's parties of 8 (five of them), 7 (four), 6 (two), 5 (three), 4 (one) and 3 (seven).
   All 120 guests fit, but a party of three gets "no room". Such a miss came on 4 of 950 sold-out days.

## 2027-01-08, second review, of commit 5aa1e86
Two bugs in reading the CSV files. The first is another way into the ditto-mark bug above, which is still
there. Nothing was found in the planning, the revisions or the saving.

### What was tried
- 2,500 random three-day inputs, with two stops, inbound runs, rows on both clocks, offsets up to 1,439
  minutes, allowances from 0 to a week, a leap day and the calendar's ends. A separate model agreed on
  safety, seats, ties between transfers, and trades. Revising with no change, or twice with one, left every
  letter `same`, and nothing panicked.
- Sold-out seasons with shuttles to seaplane platforms, each revised three ways. The slowest were twelve
  weeks with 931 parties left over (10 s), and a year with every seaplane cut to 12 seats (13 s).
- Hosts named in Thaana, Sinhala, Persian or as `Con`; HTML in names; rows that start with `#`; repeated
  headings; and CR line ends. Odd folder names and permissions, a hidden file in OUTPUT, a full standard
  output, odd `--now` values, and 11 edits to the record, two of which point outside its folder.
- Delays, cancellations and changes of villa on the day, which gave the gaps below.
- The nine languages' wording was read in the source. No letter was seen in a browser or on paper.

### Bug 1: ditto marks hide a party whose date is mistyped
Use the example, with this parties.csv. Both rows have every column.

    villa,name,guests,host,language,flight,flight_date,notes
    104,Okafor,2,Ibrahim,en,BA 060,2027-01-10,"
    105,Lee,2,Ibrahim,en,BA 060,2027-1-10,"

- **Right:** exit 2, since no party may be forgotten (rule 6). The ditto marks alone are refused, and so is
  `2027-1-10` alone.
- **Seen:** exit 0, with no warning about it. Only Villa 104 is planned, and Villa 105 gets no letter.

### Bug 2: an extra column that's headed with a date is refused, for a quotation mark that isn't there
Use the example, with this parties.csv. The last column has the hosts' notes for the 8th.

    villa,name,guests,host,language,flight,flight_date,2027-01-08
    104,Okafor,2,Ibrahim,en,BA 060,2027-01-10,called

- **Right:** exit 0 and a letter, as with the heading `8 Jan`. README.md says that the files may have extra
  columns, and this one has no quoted cell.
- **Seen:** exit 2 and no papers, with `parties.csv: line 1: a quotation mark (") joins this row to the next`.
  The other three CSV files do the same.

### More gaps that could hurt, for the owner to decide
These also follow README.md or NOTES.md. Unless it says otherwise, each revises the example's papers on
2027-01-10, and times are on the island's clock.

9. **Forgetting `--sent` wipes out what was handed out.** Add a party of two on QR 677, and run into the sent
   folder without `--sent`. Villa 207 moves from 17:30 to 11:15, with exit 0. Run it again with `--sent`, and
   every letter is `same`, so nobody replaces Villa 207's or delivers the new party's. Should replacing
   papers without `--sent` need an option of its own?
10. **A boat that's delayed past midnight counts as canceled.** Make the first papers with B2 at 23:50 and
    MU 236 at 04:10 airport time. At 23:30, move B2 to 00:05 on the 11th: Villa 221 gets "too late" and no
    transfer, though at 23:59 it keeps its seats. With the flight at 06:10 and another boat at 02:00, the same
    edit at 00:30 books the party again after it has left, with exit 0. Should a run keep its first date?
11. **A new `flight_date` gives errands that contradict each other.** At 08:00, move SQ 437 and Villa 215 to
    the 11th, at 00:05 airport time. The party is moved from S3, which still serves, to B2. Its host's sheet
    says "Deliver the letter for Villa 215" and then "Take back the letter for Villa 215", with no dates, and
    the new letter doesn't say that it replaces one. Should that be one "Replace"?
12. **A daily flight that slips past midnight can't be entered.** If flights.csv also has the 11th's own
    SQ 437, the edit in gap 11 is refused as "listed twice". Should rows that don't overlap be allowed?
13. **Changing a party's villa can cost it its seats.** At 09:35, change Villa 104 to 105. Its luggage went at
    09:30, so it gets "too late" and no transfer, and S1 leaves with its two seats empty. As in gap 1, should
    a party be known by something that doesn't change?
14. **Guests can be left on a platform overnight.** In first papers, take a flight at 09:30 airport time on
    the 11th, a 21:30 boat to Lagoon Platform on the 10th, and a seaplane from there at 07:20. The party waits
    at the platform for nine and a half hours, with no warning, though B2 goes straight to the airport at
    21:00. Should there be a longest wait at a stop?
