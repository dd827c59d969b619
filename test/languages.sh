#!/bin/sh
# Finding whom to train mustn't keep the built program, $PROGRAM, from planning a county whose workers
# can't travel far. It runs in an empty folder.
set -eu
command -v python3 > /dev/null || { echo "needs python3" > "$SKIP_FILE"; exit 0; }
helpers="$(dirname "$0")/helpers"
. "$helpers/training_time.sh"

check_training_time --languages 5
check_training_time --languages 2
