#!/bin/sh
# Runs the example town with real processes, as README.md does but with shorter sessions.
set -eu

"$PROGRAM" plan "$(dirname "$0")/../examples/town.csv" night --session 400ms --night 20s
"$PROGRAM" run night > report 2> log || { cat log; exit 1; }

# Prints the pipes in one section of the report.
listed_as() {
  awk -v title="$1" '/^[A-Z]/ { inside = index($0, title) == 1 } inside && /^ / { print $1 }' report |
    paste -sd " " -
}

expect_listed() {
  [ "$(listed_as "$1")" = "$2" ] || { echo "expected $1 to be: $2"; cat report; exit 1; }
}

expect_listed Suspect, "mill-lane bridge-street orchard-way"
expect_listed "Suspect but disputed" ""
expect_listed Unconfirmed ""
expect_listed Unheard "ring-road"
expect_listed Clear "church-street market-row school-road farm-track station-hill"

# The report comes from the files alone.
"$PROGRAM" report night | diff report -
