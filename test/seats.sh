#!/bin/sh
# Fills training seats with the built program, $PROGRAM. It runs in an empty folder.
set -eu
. "$(dirname "$0")/helpers/county.sh"

# Ten seats for 40 precincts and 320 workers take a minute at most. Here hundreds of courses would
# each help, so even once the seats are full, all of those have to be tried for an exchange.
short_staffed 40 > town.json
timeout 60 "$PROGRAM" --seats 10 town.json > report
grep -q '^Training seats: 10 of 10 used$' report

# With no seats there's nothing to try, however large the county is.
county 30000 8000 > county.json
timeout 60 "$PROGRAM" --seats 0 county.json > report
grep -q '^Training seats: 0 of 0 used$' report
