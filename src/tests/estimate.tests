// Trying a setup by hand, as README.md offers.
import json
import ../election { Election }
import ../polling { allocate }
import ../waits
import ./model { setup_of }

const riverton_json: [u8] = embed "../../examples/riverton.json"

test "Downtown's own stations give its waits in the plan, though it lists Spanish first" {
  riverton = json.decode<Election>(riverton_json)
  given = allocate(riverton).assignments[1]
  expect waits.estimate(riverton.precincts[1], setup_of(given), riverton.rules) == given.waits
}
