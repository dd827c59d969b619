// Trying a setup by hand, as README.md offers.
import json
import ../election { Election }
import ../polling { allocate }
import ../samples { multilingual_town, shuffled, varied_town }
import ../waits
import ./model { setup_of }

const riverton_json: [u8] = embed "../../examples/riverton.json"

test "Downtown's own stations give its waits in the plan, though it lists Spanish first" {
  riverton = json.decode<Election>(riverton_json)
  given = allocate(riverton).assignments[1]
  expect waits.for_setup(riverton.precincts[1], setup_of(given), riverton.rules) == given.waits
}

test "any open precinct's own stations give its waits in the plan, whatever the order" (seed: u32) {
  election = shuffled(each(varied_town(seed), multilingual_town(seed)), seed)
  for given in allocate(election).assignments {
    planned = given.waits else continue
    site = election.precincts.first_where(site => site.id == given.precinct)
      else panic("it's a precinct")
    expect waits.for_setup(site, setup_of(given), election.rules) == planned
  }
}
