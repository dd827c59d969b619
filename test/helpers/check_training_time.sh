# check_training_time OPTIONS plans the county that multilingual_county.py prints for those options.
# That has to take at most ten times as long as when everyone declines all training, and give the
# same staff and stations. $helpers is this folder.
check_training_time() {
  python3 "$helpers/multilingual_county.py" "$@" > willing.json
  python3 "$helpers/multilingual_county.py" "$@" --decline > declining.json
  python3 - "$*" <<'END'
import json, os, subprocess, sys, time

def plan(file, limit=None):
    start = time.monotonic()
    try:
        run = subprocess.run([os.environ["PROGRAM"], "--json", file], capture_output=True, check=True, timeout=limit)
    except subprocess.TimeoutExpired:
        sys.exit(f"{sys.argv[1]}: no plan after {limit:.0f} s")
    return time.monotonic() - start, json.loads(run.stdout)

def staff_and_stations(plan):
    return [{**given, "held_back_by": []} for given in plan["assignments"]]

base, declining = plan("declining.json")
took, willing = plan("willing.json", 10 * base)
print(f"{sys.argv[1]}: {took:.1f} s, or {base:.1f} s if everyone declines")
assert staff_and_stations(willing) == staff_and_stations(declining)
assert willing["training"] and not declining["training"]
END
}
