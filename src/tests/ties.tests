import random
import ../election { Election, Precinct }
import ../plan { Assignment }
import ../polling { allocate }
import ../samples {
  blanket_town, cramped_town, crew, election_of, precinct, random_election, shuffled, spanish,
  varied_town, with_reserve,
}
import ./model { is_possible, setup_of }

// Each of these has its precincts in the order of their ids, so a twin can be put in its place.
fn town_for_ties(seed: Int) -> Election {
  each(
    random_election(seed),
    varied_town(seed),
    blanket_town(seed),
    cramped_town(seed),
    with_reserve(varied_town(seed), seed),
  )
}

test "the order of the input changes nothing" (seed: u32) {
  election = town_for_ties(seed)
  expect allocate(shuffled(election, seed)) == allocate(election)
}

test "identical precincts take turns, and the first id gets the odd booth" {
  booths = each(3..20)
  triplets = ["Oak", "Yew", "Elm"].map(id => precinct(id, 50))
  plan = allocate(election_of(triplets, crew(3, 6), booths: u32(booths)))
  expect plan.assignments.map(given => given.precinct) == ["Elm", "Oak", "Yew"]
  expect plan.assignments.map(given => given.booths)
    == [(booths + 2) / 3, (booths + 1) / 3, booths / 3]
}

test "the first id in byte order gets the only supervisor, or the only interpreter" {
  twins = ["9", "10"].map(id => precinct(id, 50, [spanish(20)]))
  supervisors = each(1, 2)
  plan = allocate(election_of(twins, crew(supervisors, 4, 1)))
  expect plan.shortfalls.size > 0 and plan.shortfalls.all(short => short.precinct == "9")
}

test "identical precincts get the same when there's enough to go round" (seed: u32) {
  site = random_election(seed).precincts[0]
  twins = [Precinct { ..site, id: "a" }, Precinct { ..site, id: "b" }]
  [a, b] = allocate(election_of(twins, crew(8, 50, 60))).assignments else panic("there are two")
  expect a.desks == b.desks and a.booths == b.booths and a.waits == b.waits
}

fn stations(given: Assignment) -> List<Int> {
  var counts: List<Int> = [given.desks, given.booths]
  for team in given.interpreters { counts.push(team.workers.size) }
  counts
}

// The loser may have more of one thing, since it can use the floor space or the turn that the
// winner spent on another.
fn expect_winner_ahead(seed: Int) {
  var election = random_election(seed)
  election.precincts.push(Precinct { ..election.precincts[0], id: "twin" })
  given = allocate(election).assignments
  winner = stations(given[0])
  loser = stations(given[given.size - 1])
  expect winner == loser or any line in 0..winner.size { winner[line] > loser[line] }
}

test "identical precincts differ only if the first id got something that the other didn't" (
  seed: u32,
) {
  expect_winner_ahead(seed)
}

test "a tie is fair in a room that's too small for the minimums" { expect_winner_ahead(3809230508) }

// `first` and `second` are the positions of two precincts that differ only in their ids.
data Twins { election: Election, first: Size, second: Size }

// Other precincts may come before, between and after the twins.
fn with_twins(town: Election, seed: Int) -> Twins {
  var election = copy town, rng = random.new(seed)
  first = rng.below(town.precincts.size)
  after = rng.between(first, town.precincts.size - 1)
  twin = Precinct { ..town.precincts[first], id: "{town.precincts[after].id} annex" }
  election.precincts.insert(after + 1, twin)
  Twins { election, first, second: after + 1 }
}

test "a town with twins gets exactly what the published rules give" (seed: u32) {
  election = with_twins(town_for_ties(seed), seed).election
  given = allocate(shuffled(election, seed)).assignments
  expect given.map(site => site.precinct) == election.precincts.map(site => site.id)
  expect given.map(setup_of) == model.run(election).setups
}

test "twins differ only if the second couldn't have what the first has, even in exchange" (
  seed: u32,
) {
  Twins { election, first, second } = with_twins(town_for_ties(seed), seed)
  given = allocate(shuffled(election, seed)).assignments
  var setups = given.map(setup_of)
  if setups[first] == setups[second] {
    expect given[first].waits == given[second].waits
  } else {
    setups[second] = setups[first]
    expect not is_possible(election, setups)
  }
}

test "the first twin is never the only one that's closed, or without an interpreter" (seed: u32) {
  Twins { election, first, second } = with_twins(town_for_ties(seed), seed)
  given = allocate(shuffled(election, seed)).assignments
  for line, count in stations(given[first]) {
    if count == 0 { expect stations(given[second])[line] == 0 }
  }
}

test "an id matters only for its place in byte order" (seed: u32) {
  election = with_twins(varied_town(seed), seed).election
  var renamed = copy election
  for at, edit site in renamed.precincts { site.id = "{at}{"-".repeat((seed + at) % 3)}" }
  expect allocate(renamed).assignments.map(given => Assignment { ..given, precinct: "any" })
    == allocate(election).assignments.map(given => Assignment { ..given, precinct: "any" })
}
