#!/bin/sh
# Times the search for trainees in more counties than test/training_time.sh has time for. Whatever
# their languages, skills and travel limits, the built program, $PROGRAM, plans them in at most ten
# times as long as when everyone declines all training. Run this in an empty folder. It takes about
# ten minutes.
set -eu
helpers="$(dirname "$0")/../test/helpers"
. "$helpers/check_training_time.sh"
failed=0

# Smaller counties, longer trips, a single language, and no travel limits at all.
check_training_time --precincts 1000 || failed=1
check_training_time --precincts 2000 || failed=1
check_training_time --travel 4000 12000 --unskilled 5 || failed=1
check_training_time --languages 1 || failed=1
check_training_time --languages 2 --no-limits --unskilled 3 || failed=1

# Each mix of languages, travel limits and unskilled workers, on a map of its own.
seed=1
for languages in 2 3 5 10; do
  for travel in "500 2000" "1000 3000" "2000 5000"; do
    for unskilled in 0 200; do
      seed=$((seed + 1))
      check_training_time --seed $seed --languages $languages --travel $travel --unskilled $unskilled || failed=1
    done
  done
done

exit $failed
