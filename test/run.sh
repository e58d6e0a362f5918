#!/bin/sh
# Runs the built program, $PROGRAM, with the real clock and on far more than a counter would see.
set -eu

# Runs the program, and checks its exit code and that its report has the given line.
check() {
  expected_code=$1
  expected_line=$2
  shift 2
  code=0
  "$PROGRAM" "$@" > out || code=$?
  if [ "$code" != "$expected_code" ] || ! grep -qxF -- "$expected_line" out; then
    echo "$*: expected exit code $expected_code and '$expected_line', but got $code:"
    head out
    exit 1
  fi
}

# Each of these takes the items of a JSON list on standard input, one to a line.
policy() { printf '{"required_points": %s, "document_types": [%s]}' "$1" "$(paste -sd, -)"; }
application() {
  printf '{"customer": {"name": "N0", "birth_date": "1980-05-17", "address": "1 High St"},
    "documents": [%s]}' "$(paste -sd, -)"
}

# Adds the given names, in JSON, to the application on standard input.
cannot_bring() { sed "s/\"documents\"/\"cannot_bring\": [$1], &/"; }

# Prints a document with this id, type, name and date of issue, and any further fields.
document() {
  printf '{"id": "%s", "type": "%s", "name": "%s", "issued": "%s"%s, %s}\n' "$1" "$2" "$3" "$4" \
    "${5-}" '"birth_date": "1980-05-17", "address": "1 High St"'
}

card='{"name": "card", "points": 1, "proves": ["name", "birth_date", "address"]}'
record='{"name": "record", "points": 0, "proves": ["name_change"]}'
printf '%s\n' "$card" "$record" | policy 1 > one-point

echo "Without --today, the date is the machine's."
document C1 card N0 "$(date +%F)" | application > in
check 0 '  card C1' one-point in
document C1 card N0 9999-01-01 | application > in
check 3 '  card C1 has a date of issue in the future' one-point in

echo "A chain of 500 records is followed, and one missing record is found."
for n in $(seq 500); do
  document "R$n" record "N$((n - 1))" 2020-01-01 ", \"former_name\": \"N$n\""
done > chain
document C1 card N500 2020-01-01 >> chain
application < chain > in
check 0 '  record R250' one-point in
grep -v '"R250"' chain | application > in
check 1 '  2. another record that links N250 to N0' one-point in

echo "One of 2,000 documents is selected."
for n in $(seq 2000); do document "C$n" card N0 2020-01-01; done | application > in
check 0 'ACCEPTED with 1 of 1 points. Rely on:' one-point in

echo "200 short forms wait for one record, at the end of a chain of 200 names."
bill='{"name": "bill", "points": 1, "proves": ["address"], "short_names": true}'
printf '%s\n' "$card" "$record" "$bill" | policy 201 > short-names
for n in $(seq 200); do
  document "R$n" record "Ann N$n" 2020-01-01 ", \"former_name\": \"Ann N$((n + 1))\""
  document "B$n" bill "A N$n" 2020-01-01
done > chain
document C1 card "Ann N201" 2020-01-01 >> chain
application < chain > in
check 1 '  1. another record that links Ann N1 to N0' short-names in
document R0 record N0 2020-01-01 ', "former_name": "Ann N1"' >> chain
application < chain > in
check 0 'ACCEPTED with 201 of 201 points. Rely on:' short-names in

echo "Of 2,000 papers, half could prove the name, and each of those shortens another's name."
short_card=$(echo "$card" | sed 's/}$/, "short_names": true}/')
printf '%s\n' "$short_card" "$record" "$bill" | policy 1 > short-cards
for n in $(seq 1000); do
  document "C$n" card "A N$n" 2020-01-01
  document "B$n" bill "Ann N$n" 2020-01-01
done | application | cannot_bring '"card"' > in
check 1 '  1. record that links A N1 to N0' short-cards in

echo "A policy may ask for the most points, or have 300 types."
application < /dev/null > in
echo "$card" | policy 1000000 > most-points
check 1 '  1. 1000000 x card' most-points in
for n in $(seq 300); do
  echo "{\"name\": \"T$n\", \"points\": $n, \"proves\": [\"name\", \"birth_date\", \"address\"], \"max_counted\": 1}"
done | policy 1490 > many-types
check 1 '  1. T300 + T299 + T298 + T297 + T296' many-types in

echo "Half of those types may be left out, or so many that no set would do."
types_from() { seq -f '"T%g"' "$1" 300 | paste -sd, -; }
application < /dev/null | cannot_bring "$(types_from 151)" > in
check 1 "  1. $(seq -f 'T%g' -s ' + ' 150 -1 140)" many-types in
application < /dev/null | cannot_bring "$(types_from 55)" > in
check 1 "No set would do without a type that the customer can't bring. Any one of these would, \
in date and with current details:" many-types in

if [ -w /dev/full ]; then
  echo "A report that can't be written is an error, even for a customer who is accepted."
  document C1 card N0 2020-01-01 | application > in
  code=0
  "$PROGRAM" one-point in > /dev/full 2> errors || code=$?
  [ "$code" = 2 ]
  grep -q 'the report was lost' errors
fi
