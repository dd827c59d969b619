// Reads the figures that the tests compare out of a plan.
import ../plan { Assignment, Plan }
import ../waits { Waits }

// To a tenth, as in the report.
pub fn minutes(seconds: Int) -> Text { (F64(seconds) / 60.0).to_fixed(1) }

pub fn waits_of(given: Assignment) -> Waits { given.waits else panic("the precinct is open") }

pub fn worst_seconds(given: Assignment) -> Int { waits_of(given).worst }

pub fn worst_minutes(given: Assignment) -> Text { minutes(worst_seconds(given)) }

// The worst wait at any open precinct.
pub fn longest_seconds(plan: Plan) -> Int {
  plan.assignments.filter_map(given => given.waits?.worst).max() else panic("a precinct is open")
}

// Each precinct's desks and booths.
pub fn equipment(plan: Plan) -> List<(Int, Int)> {
  plan.assignments.map(given => (given.desks, given.booths))
}
