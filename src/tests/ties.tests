import random
import ../election { Election, Precinct }
import ../polling { allocate }
import ../samples { crew, election_of, precinct, random_election, spanish }

test "the order of the input changes nothing" (seed: u32) {
  election = random_election(seed)
  var shuffled = copy election, rng = random.new(seed)
  rng.shuffle(edit shuffled.precincts)
  rng.shuffle(edit shuffled.workers)
  for edit site in shuffled.precincts { rng.shuffle(edit site.languages) }
  expect allocate(shuffled) == allocate(election)
}

test "identical precincts take turns, and the first id gets the odd booth" {
  booths = each(3..20)
  triplets = ["Oak", "Yew", "Elm"].map(id => precinct(id, 50))
  plan = allocate(election_of(triplets, crew(3, 6), booths: u32(booths)))
  expect plan.assignments.map(given => given.precinct) == ["Elm", "Oak", "Yew"]
  expect plan.assignments.map(given => given.booths)
    == [(booths + 2) / 3, (booths + 1) / 3, booths / 3]
}

test "the first id in byte order gets the only supervisor, or the only interpreter" {
  twins = ["9", "10"].map(id => precinct(id, 50, [spanish(20)]))
  supervisors = each(1, 2)
  plan = allocate(election_of(twins, crew(supervisors, 4, 1)))
  expect plan.shortfalls.size > 0 and plan.shortfalls.all(short => short.precinct == "9")
}

test "identical precincts get the same when there's enough to go round" (seed: u32) {
  site = random_election(seed).precincts[0]
  twins = [Precinct { ..site, id: "a" }, Precinct { ..site, id: "b" }]
  [a, b] = allocate(election_of(twins, crew(8, 50, 60))).assignments else panic("there are two")
  expect a.desks == b.desks and a.booths == b.booths and a.waits == b.waits
}

test "the winner of a tie never misses more minimums than the loser" (seed: u32) {
  var election = random_election(seed)
  election.precincts.push(Precinct { ..election.precincts[0], id: "twin" })
  plan = allocate(election)
  expect plan.shortfalls.filter(short => short.precinct == "p0").sum(short => short.missing)
    <= plan.shortfalls.filter(short => short.precinct == "twin").sum(short => short.missing)
}
