#!/bin/sh
# Runs the built program, $PROGRAM, on 12 weeks of a large resort: 60 parties and 24 runs a day. On
# every seventh day there are 100 parties, which is more than the runs can carry.
set -eu

# Runs the program and checks its exit code. What it prints goes to the files summary and warnings.
run_expecting() {
  wanted=$1
  shift
  code=0
  "$PROGRAM" "$@" > summary 2> warnings || code=$?
  test "$code" = "$wanted"
}

mkdir in
cp "$(dirname "$0")/../example/resort.json" in/
awk '
  function clock(minute) { return sprintf("%02d:%02d", minute / 60, minute % 60) }

  function add_run(name, mode, from, to, leaves, minutes, seats) {
    print name, mode, from, to, date, clock(leaves), "airport", minutes, seats > "in/runs.csv"
  }

  BEGIN {
    OFS = ","
    split("2 2 2 1 4 2 3 6 2 5 2", sizes, " ")
    split("ar de en es fr it ja ru zh", languages, " ")
    print "flight,date,departs,clock,check_in_minutes" > "in/flights.csv"
    print "run,mode,from,to,date,leaves,clock,minutes,seats" > "in/runs.csv"
    print "date,first_light,last_light,clock" > "in/daylight.csv"
    print "villa,name,guests,host,language,flight,flight_date" > "in/parties.csv"

    for (day = 0; day < 84; day++) {
      date = sprintf("2027-%02d-%02d", 1 + int(day / 28), 1 + day % 28)
      print date, "06:00", "18:00", "airport" > "in/daylight.csv"
      for (i = 0; i < 20; i++)
        print "F" i, date, clock(540 + 45 * i), "airport", 120 > "in/flights.csv"
      for (i = 0; i < 6; i++) {
        add_run("B" i, "boat", "resort", "airport", 240 + 170 * i, 110, 14)
        add_run("S" i, "seaplane", "resort", "airport", 370 + 125 * i, 35, 12)
        add_run("D" i, "boat", "resort", "Platform", 380 + 110 * i, 20, 12)
        add_run("P" i, "seaplane", "Platform", "airport", 420 + 110 * i, 35, 10)
      }
      for (i = 0; i < (day % 7 == 6 ? 100 : 60); i++) {
        n++
        print 100 + i, "Guest " n, sizes[1 + n % 11], "Host " i % 15, languages[1 + n % 9],
          "F" (n * 7 + day) % 20, date > "in/parties.csv"
      }
    }
  }'

run_expecting 1 in out

# Each party has a letter or is reported, and on the ordinary days all have a letter.
parties=$(($(wc -l < in/parties.csv) - 1))
letters=$(ls out/letters | wc -l)
reported=$(grep -c '^NO TRANSFER' warnings)
test $((letters + reported)) = "$parties"
test "$(grep 'check in by' warnings | grep -cvE '2027-..-(07|14|21|28)')" = 0

# The jetty list's runs carry all the guests that the summary has, and none is overfilled.
guests=$(awk 'NR > 1 { sum += $2 } END { print sum }' summary)
carried=$(awk '/seats are taken/ { if ($1 > $3) exit; sum += $1 } END { print sum }' out/jetty.txt)
test "$guests" = "$carried"

# Adds villa_to_jetty_minutes to a folder's parties.csv. The cells are an expression in awk.
add_minutes() {
  awk '{ print $0 "," (NR == 1 ? "villa_to_jetty_minutes" : '"$2"') }' "$1/parties.csv" > rows
  mv rows "$1/parties.csv"
}

# A column of blanks changes nothing.
cp -R in blank
add_minutes blank '""'
mv summary usual_summary
run_expecting 1 blank blank_out
cmp usual_summary summary
diff -r out blank_out

# With nothing changed, a revision in mid-season leaves every letter as it was.
run_expecting 1 in revised --sent out --now "2027-02-10 09:00"
test "$(grep -c ' same$' summary)" = "$letters"

# Canceling every S2 changes the letters of its passengers, and nobody else's.
passengers=$(grep -c ' S2 ' summary)
grep -v '^S2,' in/runs.csv > runs && mv runs in/runs.csv
run_expecting 1 in revised --sent revised --now "2027-02-10 09:30"
test "$(grep -cE ' replace$|^Take back' summary)" = "$passengers"
test "$(cat revised/hosts/* | grep -cE '^  (Replace|Take back) the letter')" = "$passengers"

# Minutes of their own, up to a week, move nobody. None is the resort's 10, so every letter is replaced.
grep -v '^Take back' summary | sed -E 's/ (same|new)$/ replace/' > expected
add_minutes in 'NR % 1441 * 7'
run_expecting 1 in revised --sent revised --now "2027-02-10 09:30"
cmp expected summary

# Moving every party to another villa moves nobody, and each letter whose pickup is past is warned of.
awk '{ print (NR == 1 ? "" : "N") $0 }' in/parties.csv > rows && mv rows in/parties.csv
run_expecting 1 in revised --sent revised --now "2027-02-10 09:30"
sed '1!s/^/N/' expected | tr -s ' ' > moved
tr -s ' ' < summary | cmp moved -
past=$(cat revised/hosts/* | awk '
  /^[A-Z][a-z][a-z] 202[67]-/ { date = $2 }
  /Collect the luggage/ && date " " $1 < "2027-02-10 09:30" { count++ }
  END { print count }')
test "$(grep -c 'already past' warnings)" = "$past"
test "$(cat revised/hosts/* | grep -c 'already past')" = "$past"

# Once everyone has left, deleting all the rows takes back every letter.
letters=$(ls revised/letters | wc -l)
head -n 1 in/parties.csv > rows && mv rows in/parties.csv
run_expecting 0 in revised --sent revised --now "2027-04-01 00:00"
test "$(grep -c '^Take back' summary)" = "$letters"
