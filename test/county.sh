#!/bin/sh
# Plans counties as large as Los Angeles with the built program, $PROGRAM, and checks that running
# out of workers doesn't make that slow. It runs in an empty folder.
set -eu
. "$(dirname "$0")/helpers/county.sh"

# Everyone can be a clerk or a supervisor.
interchangeable() {
  county "$1" 8000 | set_skills everyone clerk supervisor
}

# The first 20,000 workers are clerks. Six in ten of them are interpreters too, and the others are
# supervisors. The workers after those have no skills.
ending_with_untrained() {
  interchangeable "$1" | set_skills 'n % 10 < 6' clerk interpreter | set_skills 'n >= 20000'
}

# Every precinct needs two desks, and its only language is one that nobody needs.
add_second_desks_and_idle_korean() {
  sed 's/"languages":\[[^]]*\]/"min_desks":2,"languages":[{"language":"Korean","voters":0}]/'
}

# With plenty of workers, every precinct is open, and every worker is listed once.
county 30000 8000 > county.json
"$PROGRAM" --json county.json > plan.json
test "$(grep -o '"worst"' plan.json | wc -l)" -eq 5000
sed 's/"worker":"w[0-9]*"//g' plan.json | grep -o '"w[0-9][0-9]*"' > listed
test "$(wc -l < listed)" -eq 30000
test "$(sort -u listed | wc -l)" -eq 30000

# The workers run out with one left over. Each precinct in turn mustn't search the whole county for a
# second clerk.
interchangeable 20001 > leftover.json
timeout 60 "$PROGRAM" --json leftover.json > plan.json
grep -q '"spare_workers":\["w[0-9]*"\]' plan.json

# The same, where each desk needs a supervisor too. To say what a precinct is short of, it mustn't
# take a search of the whole county to learn that the one who's left could be that supervisor.
interchangeable 20002 | add_to_election '"rules":{"desks_per_supervisor":1}' > supervised.json
timeout 20 "$PROGRAM" --json supervised.json > plan.json
grep -q '"spare_workers":\["w[0-9]*"\]' plan.json

# Here the workers run out with two left over who have no training. Every precinct is told to train
# them, which mustn't take a search of the whole county for each one.
ending_with_untrained 20002 > untrained.json
timeout 50 "$PROGRAM" --json untrained.json > plan.json
grep -q '"spare_workers":\["w20000","w20001"\]' plan.json
test "$(grep -o '"courses"' plan.json | wc -l)" -gt 4000

# The same, with 28 more left over who decline every course. The searches mustn't head for them.
ending_with_untrained 20030 | decline_all_training 'n >= 20002' > unwilling.json
timeout 60 "$PROGRAM" --json unwilling.json > plan.json
test "$(grep -o '"courses"' plan.json | wc -l)" -gt 4000
test "$(grep -o '"worker":"w200[0-2][0-9]"' plan.json | sort -u | wc -l)" -eq 2

# There are just enough workers for half of the second desks, so none of them is left to be an idle
# interpreter.
county 20000 8000 | set_skills everyone clerk supervisor interpreter |
  add_second_desks_and_idle_korean > idle.json
timeout 50 "$PROGRAM" --json idle.json > plan.json
test "$(grep -o '"need":"desks"' plan.json | wc -l)" -eq 2500
test "$(grep -o '"need":' plan.json | wc -l)" -eq 7500

# Here everything is asked for in reserve. Every precinct still opens, and gets nothing more.
add_to_election '"reserve":{"desks":12000,"booths":50000}' < county.json > reserved.json
timeout 60 "$PROGRAM" --json reserved.json > plan.json
test "$(grep -o '"desks":1,"booths":1,' plan.json | wc -l)" -eq 5000
grep -q '"spare_desks":0,"spare_booths":0,"reserve":{"desks":7000,"booths":45000}}$' plan.json
