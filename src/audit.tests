import ./election { Place }
import ./plan { Interpreters }
import ./polling { allocate }
import ./samples { crew, election_of, precinct, spanish, worker }

// Oak has no interpreter, and one clerk is spare.
fn town() -> Election {
  precincts = [precinct("Elm", 50, [spanish(20)]), precinct("Oak", 20, [spanish(5)])]
  election_of(precincts, crew(2, 5, 1), desks: 2, booths: 6)
}

fn fault_in_plan(spoil: fn(edit Plan)) -> Fault? {
  var plan = allocate(town()) catch _ { panic("the town is valid") }
  spoil(edit plan)
  fault(town(), plan)
}

fn fault_in_town(change: fn(edit Election)) -> Fault? {
  plan = allocate(town()) catch _ { panic("the town is valid") }
  var election = town()
  change(edit election)
  fault(election, plan)
}

test "a good plan passes" { expect fault(town(), allocate(town())) is none }

test "a precinct or a worker that's lost or listed twice is caught" {
  expect fault_in_plan((edit plan) => plan.assignments.truncate(1)) == :precinct_not_listed_once
  expect fault_in_plan((edit plan) => plan.spare_workers.clear()) == :worker_not_listed_once
  expect fault_in_plan((edit plan) => plan.assignments[0].clerks[0] = plan.assignments[1].clerks[0])
    == :worker_not_listed_once
}

test "equipment that isn't there, or doesn't fit, is caught" {
  expect fault_in_plan((edit plan) => plan.spare_desks += 1) == :equipment_miscounted
  expect fault_in_plan((edit plan) => plan.assignments[0].booths += 1) == :equipment_miscounted
  expect fault_in_plan(
    (edit plan) => plan.reserve = each(Reserve { desks: 1 }, Reserve { booths: 1 })
  ) == :equipment_miscounted
  expect fault_in_town((edit election) => election.precincts[1].room_m2 = 8) == :room_overfilled
}

test "a desk without its clerks or its supervisor is caught" {
  expect fault_in_town((edit election) => election.rules.clerks_per_desk = 3) == :desk_without_staff
  expect fault_in_plan((edit plan) => {
    plan.spare_workers.push(plan.assignments[0].supervisors.remove(0))
  }) == :desk_without_staff
}

test "a clerk or a supervisor too many is caught" {
  expect fault_in_plan((edit plan) => plan.assignments[1].clerks.push(plan.spare_workers.remove(0)))
    == :surplus_staff
  var election = town(), plan = allocate(town())
  election.workers.push(worker("zed", [:supervisor]))
  plan.assignments[1].supervisors.push("zed")
  expect fault(election, plan) == :surplus_staff
}

test "a closed precinct that holds anything is caught" {
  // There's no supervisor, so Elm stays closed.
  election = election_of([precinct("Elm", 50, [spanish(20)])], crew(0, 1, 1))
  var plan = allocate(election)
  expect plan.spare_workers == ["c0", "i0"]
  edit elm = plan.assignments[0]
  match each("desk", "booth", "clerk", "interpreter") {
    "desk" => {
      elm.desks += 1
      plan.spare_desks -= 1
    }
    "booth" => {
      elm.booths += 1
      plan.spare_booths -= 1
    }
    "clerk" => elm.clerks.push(plan.spare_workers.remove(0))
    else => elm.interpreters[0].workers.push(plan.spare_workers.remove(1))
  }

  expect fault(election, plan) == :closed_but_supplied
}

test "a precinct has waits if it's open, and only then" {
  expect fault_in_plan((edit plan) => plan.assignments[0].waits = none) == :waits_misreported
  election = Election { ..town(), desks: 1 }
  var plan = allocate(election)
  plan.assignments[1].waits = plan.assignments[0].waits
  expect fault(election, plan) == :waits_misreported
}

test "interpreters for a language that isn't listed, or no mention of one that is, are caught" {
  expect fault_in_town((edit election) => election.precincts[0].languages = []) == :wrong_languages
  expect fault_in_plan((edit plan) => plan.assignments[1].interpreters = []) == :wrong_languages
  expect fault_in_plan((edit plan) => {
    plan.assignments[0].interpreters.push(Interpreters { language: "Spanish", workers: [] })
  }) == :wrong_languages
}

test "a worker who's untrained or too far away is caught" {
  expect fault_in_town((edit election) => election.workers[0].skills = [:clerk])
    == :unsuitable_worker
  expect fault_in_town((edit election) => election.workers[7].speaks = []) == :unsuitable_worker
  expect fault_in_town((edit election) => {
    election.workers[0].home = Place { x: 11, y: 0 }
    election.workers[0].max_travel_m = 10
  }) == :unsuitable_worker
}

test "a clerk or an interpreter who lacks the skill is caught, whatever else they have" {
  expect fault_in_town((edit election) => election.workers[2].skills = [:supervisor, :interpreter])
    == :unsuitable_worker
  expect fault_in_town((edit election) => election.workers[7].skills = [:supervisor, :clerk])
    == :unsuitable_worker
}

test "a language counts however it's typed, and another doesn't" {
  expect fault_in_town((edit election) => election.workers[7].speaks = [" SPANISH"]) is none
  expect fault_in_town((edit election) => election.workers[7].speaks = ["Korean"])
    == :unsuitable_worker
}

test "a worker may go exactly as far as their limit, in a straight line" {
  limit = each(499, 500, u32.max_value())
  found = fault_in_town((edit election) => {
    election.workers[0].home = Place { x: 300, y: -400 }
    election.workers[0].max_travel_m = limit
  })

  expect found == if limit == 499 { :unsuitable_worker } else { none }
}

test "a shortfall that's hidden or made up is caught" {
  expect fault_in_plan((edit plan) => plan.shortfalls.clear()) == :minimum_misreported
  expect fault_in_town((edit election) => election.precincts[0].min_desks = 2)
    == :minimum_misreported
  expect fault_in_plan((edit plan) => {
    plan.shortfalls.push(plan.shortfalls[0])
    plan.shortfalls[1].precinct = "Elm"
  }) == :minimum_misreported
}

test "a shortfall that's repeated, miscounted or for nothing in the election is caught" {
  expect fault_in_plan((edit plan) => {
    plan.shortfalls.push(plan.shortfalls[0])
    edit added = plan.shortfalls[1]
    match each("repeated", "precinct", "language") {
      "precinct" => added.precinct = "Yew"
      "language" => added.need = :interpreter("Korean")
      else => {}
    }
  }) == :minimum_misreported

  expect fault_in_plan((edit plan) => plan.shortfalls[0].missing = each(0, 2))
    == :minimum_misreported
}

fn one_desk_or_booth() -> Reserve { each(Reserve { desks: 1 }, Reserve { booths: 1 }) }

test "a reserve that's hidden, made up or larger than was asked for is caught" {
  expect fault_in_town((edit election) => election.reserve = Reserve {}) == :reserve_misreported
  expect fault_in_plan((edit plan) => plan.reserve = Reserve {}) == :reserve_misreported
  election = Election { ..town(), desks: 3, reserve: one_desk_or_booth() }
  expect fault(Election { ..election, reserve: Reserve {} }, allocate(election))
    == :reserve_misreported
}

test "a reserve that went to an extra, or is called spare, is caught" {
  // Three of each go to a busy Elm, or else are mostly spare.
  hourly = each(u16(300), 0)
  election = Election {
    ..election_of([precinct("Elm", hourly)], crew(1, 6), 3, 3),
    reserve: Reserve {},
  }

  plan = allocate(election)
  expect (plan.spare_desks, plan.spare_booths) == if hourly == 0 { (2, 2) } else { (0, 0) }
  expect fault(Election { ..election, reserve: one_desk_or_booth() }, plan)
    == :reserve_spent_needlessly
}

test "a precinct that stays closed for want of what's in reserve is caught" {
  reserve = one_desk_or_booth()
  election = Election { ..town(), desks: 2, booths: 2, reserve }
  poorer = Election { ..town(), desks: 2 - reserve.desks, booths: 2 - reserve.booths }
  expect fault(election, Plan { ..allocate(poorer), reserve }) == :minimum_lost_to_reserve
}
