#!/bin/sh
# However a county's workers run out, the built program, $PROGRAM, plans it in at most eight times
# as long as a county that has enough. Run this in an empty folder. It takes a few minutes.
set -eu
. "$(dirname "$0")/../test/helpers/county.sh"

seconds_for() {
  start=$(date +%s)
  "$PROGRAM" --json "$1" > plan.json
  echo $(($(date +%s) - start + 1))
}

county 30000 8000 > county.json
limit=$((8 * $(seconds_for county.json)))
failed=0

# Of the first 20,000 workers, all are clerks, and each is a supervisor or has the other skill.
for other_skill in supervisor interpreter; do
  for untrained in 1 2 3 9; do
    # These are left over too, since they can reach no precinct.
    for homebound in 0 30; do
      county $((20000 + untrained + homebound)) 8000 |
        set_skills everyone clerk supervisor |
        set_skills 'n % 10 < 6' clerk "$other_skill" |
        set_skills 'n >= 20000' |
        keep_at_home "n >= 20000 + $untrained" > leftovers.json
      took=$(seconds_for leftovers.json)
      if [ "$took" -gt "$limit" ]; then
        echo "$other_skill, $untrained untrained, $homebound homebound: $took s, over $limit s"
        failed=1
      fi
    done
  done
done

exit $failed
