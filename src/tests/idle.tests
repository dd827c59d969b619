// An idle interpreter is one for a listed language that no voter is expected to need.
import ../election { Election, LanguageNeed, Precinct, Worker }
import ../plan { Assignment, Course, Shortfall, Training }
import ../polling { allocate }
import ../samples {
  all_day, blanket_town, crew, election_of, korean, precinct, random_election, small_town, worker,
}
import ./figures { equipment, worst_minutes }
import ./model { is_for_nobody, is_possible, setup_of }

fn needing_two_desks(site: Precinct) -> Precinct { Precinct { ..site, min_desks: 2 } }

// Kim can be a clerk or the Korean interpreter.
fn with_kim(precincts: [Precinct], others: [Worker]) -> Election {
  kim = worker("kim", [:clerk, :interpreter], ["Korean"])
  small_town(precincts, others + [kim])
}

fn lacks_korean(id: Str) -> Shortfall {
  Shortfall {
    precinct: id,
    need: :interpreter("Korean"),
    missing: 1,
    obstacle: :staff(:interpreter("Korean")),
  }
}

fn lacks_desk(id: Str) -> Shortfall {
  Shortfall { precinct: id, need: :desks, missing: 1, obstacle: :staff(:clerk) }
}

fn kim_interprets(given: Assignment) -> Bool { given.interpreters[0].workers == ["kim"] }

test "a language that nobody needs gets its interpreter when there are enough clerks" {
  plan = allocate(with_kim([needing_two_desks(all_day("Elm", 100, [korean(0)]))], crew(1, 4)))
  elm = plan.assignments[0]
  expect elm.desks == 2 and elm.booths == 21 and kim_interprets(elm)
  expect plan.shortfalls.is_empty()
}

test "an interpreter for even one voter comes before a second required desk" {
  plan = allocate(with_kim([needing_two_desks(all_day("Elm", 100, [korean(1)]))], crew(1, 3)))
  expect plan.assignments[0].desks == 1 and kim_interprets(plan.assignments[0])
  expect plan.shortfalls == [lacks_desk("Elm")]
}

test "an idle interpreter comes before an extra desk" {
  plan = allocate(with_kim([all_day("Elm", 100, [korean(0)])], crew(1, 3)))
  expect plan.assignments[0].desks == 1 and kim_interprets(plan.assignments[0])
  expect plan.spare_workers == ["c2"] and plan.shortfalls.is_empty()
}

test "a clerk who couldn't staff the required desk alone is an idle interpreter" {
  plan = allocate(with_kim([needing_two_desks(all_day("Elm", 100, [korean(0)]))], crew(1, 2)))
  expect kim_interprets(plan.assignments[0])
  expect plan.shortfalls == [lacks_desk("Elm")]
}

test "the only idle interpreter goes to the first id, though the other precinct is busier" {
  precincts = [all_day("Elm", 50, [korean(0)]), all_day("Ash", 20, [korean(0)])]
  plan = allocate(
    with_kim(if each(true, false) { precincts.reversed() } else { copy precincts }, crew(2, 4))
  )
  expect plan.assignments[0].precinct == "Ash" and kim_interprets(plan.assignments[0])
  expect plan.shortfalls == [lacks_korean("Elm")]
}

test "an idle interpreter doesn't take the clerk of a required desk" {
  plan = allocate(with_kim([needing_two_desks(all_day("Elm", 100, [korean(0)]))], crew(1, 3)))
  elm = plan.assignments[0]
  expect worst_minutes(elm) == "2.6"
  expect elm.desks == 2 and elm.booths == 21 and elm.clerks.has("kim")
  expect plan.shortfalls == [lacks_korean("Elm")]
}

test "an idle interpreter doesn't take the clerk of another precinct's required desk" {
  precincts = [all_day("Ash", 20, [korean(0)]), needing_two_desks(all_day("Elm", 100))]
  plan = allocate(with_kim(precincts, crew(2, 5)))
  expect equipment(plan) == [(1, 9), (2, 21)]
  expect plan.assignments.map(worst_minutes) == ["0.6", "2.6"]
  expect plan.shortfalls == [lacks_korean("Ash")]
}

test "the first id's idle languages all come before the next id's, in byte order" {
  languages = ["arabic", "Spanish"].map(language => LanguageNeed { language, voters: 0 })
  precincts = [precinct("9", 50, languages), precinct("10", 20, languages)]
  count = each(0..=4)
  speakers = List.filled_by(count, at => worker("i{at}", [:interpreter], ["arabic", "Spanish"]))
  plan = allocate(election_of(precincts, crew(2, 4) + speakers))
  staffed = plan.assignments.flat_map(given => {
    given.interpreters
      .filter(team => team.workers.size == 1)
      .map(team => "{given.precinct} {team.language}")
  })

  in_turn: List<Text> = ["10 Spanish", "10 arabic", "9 Spanish", "9 arabic"]
  expect staffed == in_turn[..count]
}

test "training a clerk is suggested where it would release the idle interpreter from a desk" {
  elm = needing_two_desks(all_day("Elm", 100, [korean(0)]))
  plan = allocate(with_kim([elm], crew(1, 3) + [worker("ann", [])]))
  courses: List<Course> = [Course { worker: "ann", role: :clerk }]
  expect plan.shortfalls == [lacks_korean("Elm")]
  expect plan.training == [Training { precinct: "Elm", courses, gain: :meets_minimum }]
  expect allocate(with_kim([elm], crew(1, 3) + [worker("ann", [:clerk])])).shortfalls.is_empty()
}

test "listing a language that nobody needs costs no other minimum, anywhere" (seed: u32) {
  election = each(random_election(seed), blanket_town(seed))
  var unlisted = copy election
  for edit listed in unlisted.precincts { listed.languages.retain(need => need.voters > 0) }
  expect allocate(election).shortfalls.filter(short => not is_for_nobody(short, election))
    == allocate(unlisted).shortfalls
}

// This looks only at the finished plan, and not at the order of the stages.
test "no missing desk could be staffed by releasing every idle interpreter" (seed: u32) {
  election = each(random_election(seed), blanket_town(seed))
  var setups = allocate(election).assignments.map(setup_of)
  for at, listed in election.precincts {
    for language, need in listed.languages {
      if need.voters == 0 { setups[at].interpreters[language] = 0 }
    }
  }

  for at, listed in election.precincts {
    if setups[at].desks >= listed.min_desks { continue }
    var larger = copy setups
    larger[at].desks += 1
    larger[at].booths = max(larger[at].booths, 1)
    expect not is_possible(election, larger)
  }
}
