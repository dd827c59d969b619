// The library's entry points. Each takes an Election, and uses no ports.
import ./audit
import ./election { Election, Problem }
import ./plan { Plan, Seating }
import ./planner
import ./promises
import ./seat_audit
import ./seat_search

pub fn allocate(election: Election) -> Plan fails Problem uses nothing {
  claim succeeds == promises.is_consistent(election)
  claim if succeeds { audit.fault(election, result) is none }
  claim if succeeds { promises.are_kept(election, result) }

  election.validate()

  // From here on, the order of the input can't affect anything.
  plan = planner.run(election.sorted())
  if audit.fault(election, plan) is some(fault) { panic("the plan failed its audit: {fault.name}") }
  plan
}

// Chooses at most `seat_count` courses that give a better plan. It may not be the best possible.
pub fn choose_training(election: Election, seat_count: u16) -> Seating fails Problem uses nothing {
  claim if succeeds { result.courses.size <= seat_count }
  claim if succeeds { promises.are_allowed(election, result.courses) }
  claim if succeeds { seat_audit.fault(election.sorted(), result) is none }

  // The plans that are shown are those without and with exactly the listed skills.
  claim if succeeds { result.before == allocate(election) }
  claim if succeeds {
    result.after == allocate(election.with_new_skills(result.courses.map(seat => seat.new_skill())))
  }

  before = allocate(election)
  sorted = election.sorted()
  chosen = seat_search.choose(sorted, seat_count)
  after = allocate(election.with_new_skills(chosen))
  seating = Seating {
    courses: chosen.map(taught => seat_search.seat_for(taught, after)),
    before,
    after,
  }

  if seat_audit.fault(sorted, seating) is some(fault) {
    panic("the seats failed their audit: {fault.name}")
  }

  seating
}
