#!/bin/sh
# Times the search for trainees in the built program, $PROGRAM. Where workers can't travel far and
# languages are many, the chains that lead to a trainee are long. Even so, a county may take at most
# ten times as long as when everyone declines all training. It runs in an empty folder.
set -eu
command -v python3 > /dev/null || { echo "needs python3" > "$SKIP_FILE"; exit 0; }
helpers="$(dirname "$0")/helpers"
. "$helpers/check_training_time.sh"

check_training_time --languages 5
check_training_time --languages 2
