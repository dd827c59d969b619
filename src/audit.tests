import ./election { Place }
import ./polling { allocate }
import ./samples { crew, election_of, precinct, spanish }

// Oak has no interpreter, and one clerk is spare.
fn town() -> Election {
  precincts = [precinct("Elm", 50, [spanish(20)]), precinct("Oak", 20, [spanish(5)])]
  election_of(precincts, crew(2, 5, 1), desks: 2, booths: 6)
}

fn fault_in_plan(spoil: fn(edit Plan)) -> Fault? {
  var plan = allocate(town()) catch _ { panic("the town is valid") }
  spoil(edit plan)
  fault(town(), plan)
}

fn fault_in_town(change: fn(edit Election)) -> Fault? {
  plan = allocate(town()) catch _ { panic("the town is valid") }
  var election = town()
  change(edit election)
  fault(election, plan)
}

test "a good plan passes" { expect fault(town(), allocate(town())) is none }

test "a precinct or a worker that's lost or listed twice is caught" {
  expect fault_in_plan((edit plan) => plan.assignments.truncate(1)) == :precinct_not_listed_once
  expect fault_in_plan((edit plan) => plan.spare_workers.clear()) == :worker_not_listed_once
  expect fault_in_plan((edit plan) => plan.assignments[0].clerks[0] = plan.assignments[1].clerks[0])
    == :worker_not_listed_once
}

test "equipment that isn't there, or doesn't fit, is caught" {
  expect fault_in_plan((edit plan) => plan.spare_desks += 1) == :equipment_miscounted
  expect fault_in_plan((edit plan) => plan.assignments[0].booths += 1) == :equipment_miscounted
  expect fault_in_town((edit election) => election.precincts[1].room_m2 = 8) == :room_overfilled
}

test "a desk without its clerks or its supervisor is caught" {
  expect fault_in_town((edit election) => election.rules.clerks_per_desk = 3) == :desk_without_staff
  expect fault_in_plan((edit plan) => {
    plan.spare_workers.push(plan.assignments[0].supervisors.remove(0))
  }) == :desk_without_staff
}

test "a worker who's untrained or too far away is caught" {
  expect fault_in_town((edit election) => election.workers[0].skills = [:clerk])
    == :unsuitable_worker
  expect fault_in_town((edit election) => election.workers[7].speaks = []) == :unsuitable_worker
  expect fault_in_town((edit election) => {
    election.workers[0].home = Place { x: 11, y: 0 }
    election.workers[0].max_travel_m = 10
  }) == :unsuitable_worker
}

test "a clerk or an interpreter who lacks the skill is caught, whatever else they have" {
  expect fault_in_town((edit election) => election.workers[2].skills = [:supervisor, :interpreter])
    == :unsuitable_worker
  expect fault_in_town((edit election) => election.workers[7].skills = [:supervisor, :clerk])
    == :unsuitable_worker
}

test "a language counts however it's typed, and another doesn't" {
  expect fault_in_town((edit election) => election.workers[7].speaks = [" SPANISH"]) is none
  expect fault_in_town((edit election) => election.workers[7].speaks = ["Korean"])
    == :unsuitable_worker
}

test "a worker may go exactly as far as their limit, in a straight line" {
  limit = each(499, 500, u32.max_value())
  found = fault_in_town((edit election) => {
    election.workers[0].home = Place { x: 300, y: -400 }
    election.workers[0].max_travel_m = limit
  })

  expect found == if limit == 499 { :unsuitable_worker } else { none }
}

test "a shortfall that's hidden or made up is caught" {
  expect fault_in_plan((edit plan) => plan.shortfalls.clear()) == :minimum_misreported
  expect fault_in_town((edit election) => election.precincts[0].min_desks = 2)
    == :minimum_misreported
  expect fault_in_plan((edit plan) => {
    plan.shortfalls.push(plan.shortfalls[0])
    plan.shortfalls[1].precinct = "Elm"
  }) == :minimum_misreported
}
