// One group's long wait mustn't hide another's at the same precinct.
import ../election { Election, Precinct, Rules }
import ../polling { allocate }
import ../samples { all_day, crew, election_of, korean, spanish, worker }
import ./figures { equipment, minutes, waits_of, worst_minutes }

// Its line for one interpreter is over five hours long.
fn elm() -> Precinct { all_day("Elm", 100, [spanish(200)], hours: 12) }

test "voters who need no interpreter get booths, though the worst wait stays" {
  given = allocate(election_of([elm()], crew(1, 8, 1), desks: 10)).assignments[0]
  expect given.booths >= 20 and given.desks == 4
  expect waits_of(given).voting < 15 and worst_minutes(given) == "316.8"
}

test "a group's extras stop at the target, though another group is above it" {
  election = election_of([elm()], crew(1, 8, 1), desks: 10)
  plan = allocate(Election { ..election, rules: Rules { target_wait_seconds: 600 } })
  expect plan.assignments[0].booths == 8
}

test "scarce booths go to the worst wait for a booth, whatever the wait for an interpreter" {
  plan = allocate(
    election_of([elm(), all_day("Oak", 30, hours: 12)], crew(2, 8, 1), desks: 10, booths: 14)
  )
  expect plan.assignments[0].booths >= 8
  expect plan.assignments.all(given => waits_of(given).voting < 183)
}

test "a second language gets its interpreters, though the first has the worst wait" {
  site = all_day("Elm", 100, [korean(300), spanish(200)], hours: 12)
  workers = crew(1, 8, 3) + [worker("k0", [:interpreter], ["Korean"])]
  given = allocate(election_of([site], workers, desks: 10)).assignments[0]
  expect given.interpreters.map(team => team.workers.size) == [1, 3]
  waits = waits_of(given)
  expect minutes(waits.interpreters[1]) == "1.4"
  expect waits.voting < 15 and minutes(waits.worst) == "799.2"
}

test "identical groups take turns, and the first id gets the odd booth" {
  ids = each(["Elm", "Yew"], ["Yew", "Elm"])
  twins = ids.map(id => Precinct { ..elm(), id })
  plan = allocate(election_of(twins, crew(2, 8, 2), desks: 10, booths: 15))
  expect plan.assignments.map(given => given.precinct) == ["Elm", "Yew"]
  expect plan.assignments.map(given => given.booths) == [8, 7]
}

test "a group with no voters gets no booths" {
  site = all_day("Elm", 20, [spanish(240)], hours: 12)
  expect allocate(election_of([site], crew(1, 2, 1), desks: 10)).assignments[0].booths == 1
}

test "with no languages, each precinct is one group" {
  precincts = [all_day("Elm", 100, hours: 12), all_day("Oak", 30, hours: 12)]
  plan = allocate(election_of(precincts, crew(2, 8), desks: 10, booths: 14))
  expect equipment(plan) == [(3, 9), (1, 5)]
}
