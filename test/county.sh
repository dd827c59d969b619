#!/bin/sh
# Plans a county as large as Los Angeles with the built program, $PROGRAM. It runs in an empty folder.
set -eu
. "$(dirname "$0")/helpers/county.sh"

county 30000 8000 > county.json
"$PROGRAM" --json county.json > plan.json

# Every precinct is open, and every worker is listed once.
test "$(grep -o '"worst"' plan.json | wc -l)" -eq 5000
sed 's/"worker":"w[0-9]*"//g' plan.json | grep -o '"w[0-9][0-9]*"' > listed
test "$(wc -l < listed)" -eq 30000
test "$(sort -u listed | wc -l)" -eq 30000

# Here everyone can do every job, and they run out with one left over. That once took minutes, as
# each precinct in turn searched the whole county for a second clerk.
county 20001 8000 | sed 's/"skills":\[[^]]*\]/"skills":["clerk","supervisor"]/' > leftover.json
timeout 60 "$PROGRAM" --json leftover.json > plan.json
grep -q '"spare_workers":\["w[0-9]*"\]' plan.json

# The same, where each desk needs a supervisor too. To say what a precinct is short of, it mustn't
# take a search of the whole county to learn that the one who's left could be that supervisor.
county 20002 8000 | sed -e 's/"skills":\[[^]]*\]/"skills":["clerk","supervisor"]/' \
  -e '1s/{/{"rules":{"desks_per_supervisor":1},/' > supervised.json
timeout 20 "$PROGRAM" --json supervised.json > plan.json
grep -q '"spare_workers":\["w[0-9]*"\]' plan.json

# Here the workers run out with two left over who have no training. Every precinct is told to train
# them, which mustn't take a search of the whole county for each one.
county 20002 8000 | sed -e 's/"skills":\[[^]]*\]/"skills":["clerk","supervisor"]/' \
  -e '/"w[0-9]*[0-5]"/s/"supervisor"/"interpreter"/' \
  -e '/"w2000[01]"/s/"skills":\[[^]]*\]/"skills":[]/' > untrained.json
timeout 50 "$PROGRAM" --json untrained.json > plan.json
grep -q '"spare_workers":\["w20000","w20001"\]' plan.json
test "$(grep -o '"courses"' plan.json | wc -l)" -gt 4000

# The same, with 28 more left over who decline every course. The searches mustn't head for them.
county 20030 8000 | sed -e 's/"skills":\[[^]]*\]/"skills":["clerk","supervisor"]/' \
  -e '/"w[0-9]*[0-5]"/s/"supervisor"/"interpreter"/' \
  -e '/"w200[0-2][0-9]"/s/"skills":\[[^]]*\]/"skills":[],"declines":["clerk","supervisor","interpreter"]/' \
  -e '/"w2000[01]"/s/"declines":\[[^]]*\]/"declines":[]/' > unwilling.json
timeout 60 "$PROGRAM" --json unwilling.json > plan.json
test "$(grep -o '"courses"' plan.json | wc -l)" -gt 4000
test "$(grep -o '"worker":"w200[0-2][0-9]"' plan.json | sort -u | wc -l)" -eq 2

# Every precinct needs two desks, and lists a language that nobody needs. There are just enough
# workers for half of the second desks, so none of them is left to be an idle interpreter.
county 20000 8000 | sed -e 's/"skills":\[[^]]*\]/"skills":["clerk","supervisor","interpreter"]/' \
  -e 's/"languages":\[[^]]*\]/"min_desks":2,"languages":[{"language":"Korean","voters":0}]/' > idle.json
timeout 50 "$PROGRAM" --json idle.json > plan.json
test "$(grep -o '"need":"desks"' plan.json | wc -l)" -eq 2500
test "$(grep -o '"need":' plan.json | wc -l)" -eq 7500

# Here everything is asked for in reserve. Every precinct still opens, and gets nothing more.
sed '1s/{/{"reserve":{"desks":12000,"booths":50000},/' county.json > reserved.json
timeout 60 "$PROGRAM" --json reserved.json > plan.json
test "$(grep -o '"desks":1,"booths":1,' plan.json | wc -l)" -eq 5000
grep -q '"spare_desks":0,"spare_booths":0,"reserve":{"desks":7000,"booths":45000}}$' plan.json
