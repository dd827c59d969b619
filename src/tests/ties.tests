import random
import ../election { Election, Precinct }
import ../plan { Assignment }
import ../polling { allocate }
import ../samples { crew, election_of, precinct, random_election, spanish }

test "the order of the input changes nothing" (seed: u32) {
  election = random_election(seed)
  var shuffled = copy election, rng = random.new(seed)
  rng.shuffle(edit shuffled.precincts)
  rng.shuffle(edit shuffled.workers)
  for edit site in shuffled.precincts { rng.shuffle(edit site.languages) }
  expect allocate(shuffled) == allocate(election)
}

test "identical precincts take turns, and the first id gets the odd booth" {
  booths = each(3..20)
  triplets = ["Oak", "Yew", "Elm"].map(id => precinct(id, 50))
  plan = allocate(election_of(triplets, crew(3, 6), booths: u32(booths)))
  expect plan.assignments.map(given => given.precinct) == ["Elm", "Oak", "Yew"]
  expect plan.assignments.map(given => given.booths)
    == [(booths + 2) / 3, (booths + 1) / 3, booths / 3]
}

test "the first id in byte order gets the only supervisor, or the only interpreter" {
  twins = ["9", "10"].map(id => precinct(id, 50, [spanish(20)]))
  supervisors = each(1, 2)
  plan = allocate(election_of(twins, crew(supervisors, 4, 1)))
  expect plan.shortfalls.size > 0 and plan.shortfalls.all(short => short.precinct == "9")
}

test "identical precincts get the same when there's enough to go round" (seed: u32) {
  site = random_election(seed).precincts[0]
  twins = [Precinct { ..site, id: "a" }, Precinct { ..site, id: "b" }]
  [a, b] = allocate(election_of(twins, crew(8, 50, 60))).assignments else panic("there are two")
  expect a.desks == b.desks and a.booths == b.booths and a.waits == b.waits
}

fn stations(given: Assignment) -> List<Int> {
  var counts: List<Int> = [given.desks, given.booths]
  for team in given.interpreters { counts.push(team.workers.size) }
  counts
}

// The loser may have more of one thing, since it can use the floor space or the turn that the
// winner spent on another.
fn expect_winner_ahead(seed: Int) {
  var election = random_election(seed)
  election.precincts.push(Precinct { ..election.precincts[0], id: "twin" })
  given = allocate(election).assignments
  winner = stations(given[0])
  loser = stations(given[given.size - 1])
  expect winner == loser or any line in 0..winner.size { winner[line] > loser[line] }
}

test "identical precincts differ only if the first id got something that the other didn't" (
  seed: u32,
) {
  expect_winner_ahead(seed)
}

test "a tie is fair in a room that's too small for the minimums" { expect_winner_ahead(3809230508) }
