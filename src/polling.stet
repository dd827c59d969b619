// The library's entry point. It takes an Election and returns a Plan, and uses no ports.
import ./audit
import ./election { Election, Problem }
import ./plan { Plan }
import ./planner
import ./promises

pub fn allocate(election: Election) -> Plan fails Problem uses nothing {
  claim succeeds == promises.is_consistent(election)
  claim if succeeds { audit.fault(election, result) is none }
  claim if succeeds { promises.are_kept(election, result) }

  election.validate()

  // From here on, the order of the input can't affect anything.
  plan = planner.run(election.sorted())
  if audit.fault(election, plan) is some(fault) { panic("the plan failed its audit: {fault.name}") }
  plan
}
