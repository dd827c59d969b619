// Trying a setup by hand, as README.md offers.
import random
import ../polling { allocate }
import ../samples { multilingual_town, riverton, shuffled, varied_town }
import ../waits { BadLanguage, InterpreterCount, Stations, Waits }

fn downtown_with(counts: [(Str, Int)]) -> Waits {
  interpreters = counts.map(((language, count)) => InterpreterCount { language, count })
  town = riverton()
  waits.estimate(town.precincts[1], Stations { desks: 4, booths: 31, interpreters }, town.rules)
}

test "Downtown's own stations give its waits in the plan, though it lists Spanish first" {
  spanish = each("Spanish", " spanish")
  found = downtown_with(each([("Korean", 1), (spanish, 3)], [(spanish, 3), ("Korean", 1)]))
  expect found.worst == 1598 and found.interpreters == [89, 194]
  expect found == allocate(riverton()).assignments[1].waits
}

test "a language that's left out has no interpreter" {
  expect downtown_with([("Spanish", 3)]) == downtown_with([("Korean", 0), ("Spanish", 3)])
  expect downtown_with([("Spanish", 3)]).interpreters == [0, 194]
}

test "a language that's given twice or isn't listed is refused by name" {
  expect downtown_with([("Korean", 1), ("Spanish", 3), ("Urdu", each(0, 1))]) fails :not_listed(
    "Urdu"
  )
  again = each("Korean", "KOREAN ")
  expect downtown_with([("Korean", 1), ("Spanish", 3), (again, 1)]) fails :given_twice(again)
  expect "{BadLanguage.not_listed("Urdu")}" == "the precinct doesn't list Urdu"
  expect "{BadLanguage.given_twice("Korean")}" == "the interpreters for Korean are given twice"
}

test "with no interpreters named, nobody waits for one" {
  found = downtown_with([])
  expect found.worst == 1466 and found.interpreters == [0, 0]
}

test "a language that's given twice is named, even after one that isn't listed" {
  expect downtown_with([("Urdu", 1), ("Korean", 1), ("KOREAN", 1)]) fails :given_twice("KOREAN")
}

test "a bad language is refused by name even if there's no desk or no booth" {
  (desks, booths) = each((0, 1), (1, 0))
  town = riverton()
  interpreters: List<InterpreterCount> = [InterpreterCount { language: "Urdu", count: 1 }]
  stations = Stations { desks, booths, interpreters }
  expect waits.estimate(town.precincts[1], stations, town.rules) fails :not_listed("Urdu")
}

test "any open precinct's own stations give its waits in the plan, whatever the order" (seed: u32) {
  election = shuffled(each(varied_town(seed), multilingual_town(seed)), seed)
  var rng = random.new(seed)
  for given in allocate(election).assignments {
    planned = given.waits else continue
    site = election.precincts.first_where(site => site.id == given.precinct)
      else panic("it's a precinct")
    var interpreters = given.interpreters.map(team => {
      InterpreterCount { language: team.language, count: team.workers.size }
    })

    rng.shuffle(edit interpreters)
    stations = Stations { desks: given.desks, booths: given.booths, interpreters }
    expect waits.estimate(site, stations, election.rules) == planned
  }
}
