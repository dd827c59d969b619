// The library's entry point. It takes an Election and returns a Plan, and uses no ports.
import ./election { Election, Problem }
import ./plan { Plan }
import ./planner

pub fn allocate(election: Election) -> Plan fails Problem uses nothing {
  election.validate()

  // From here on, the order of the input can't affect anything.
  planner.run(election.sorted())
}
