// Checks a finished plan against the election as it was given. It reads only what the caller will
// see, and knows nothing of how the plan was made.
import ./election { Election, Name, Precinct, Rules, Worker }
import ./plan { Assignment, Need, Plan }
import ./roles { Role, can_reach, is_qualified }

pub type Fault =
  | precinct_not_listed_once
  | worker_not_listed_once
  | equipment_miscounted
  | desk_without_staff
  | unsuitable_worker
  | room_overfilled
  | minimum_misreported

// Returns the first rule that the plan breaks, if any.
pub fn fault(election: Election, plan: Plan) -> Fault? {
  planned = plan.assignments.map(given => given.precinct)
  if planned.sorted() != election.precincts.map(precinct => precinct.id).sorted() {
    return :precinct_not_listed_once
  }

  listed =
    plan.assignments.flat_map(given => staff(given).map(((id, _)) => id)) + plan.spare_workers
  if listed.sorted() != election.workers.map(worker => worker.id).sorted() {
    return :worker_not_listed_once
  }

  if plan.assignments.sum(given => given.desks) + plan.spare_desks != election.desks
      or plan.assignments.sum(given => given.booths) + plan.spare_booths != election.booths {
    return :equipment_miscounted
  }

  precincts = Map.of(election.precincts, precinct => (precinct.id, precinct))
  workers = Map.of(election.workers, worker => (worker.id, worker))
  reported = Map.of(plan.shortfalls, short => ((short.precinct, short.need), short.missing))
  for given in plan.assignments {
    precinct = precincts[given.precinct]
    if not has_required_staff(given, election.rules) { return :desk_without_staff }
    if not has_suitable_staff(given, precinct, workers) { return :unsuitable_worker }
    if not fits_room(given, precinct, election.rules) { return :room_overfilled }
    for (need, missing) in gaps(given, precinct) {
      if (reported.get((precinct.id, need)) else 0) != max(missing, 0) {
        return :minimum_misreported
      }
    }
  }

  none
}

fn staff(given: Assignment) -> List<(Name, Role)> {
  var staff = List<(Name, Role)>()
  for id in given.supervisors { staff.push((id, :supervisor)) }
  for id in given.clerks { staff.push((id, :clerk)) }
  for team in given.interpreters {
    for id in team.workers { staff.push((id, :interpreter(team.language))) }
  }

  staff
}

fn has_required_staff(given: Assignment, rules: Rules) -> Bool {
  given.clerks.size >= given.desks * rules.clerks_per_desk
    and given.supervisors.size * rules.desks_per_supervisor >= given.desks
}

fn has_suitable_staff(given: Assignment, precinct: Precinct, workers: Map<Name, Worker>) -> Bool {
  staff(given)
    .all(((id, role)) => is_qualified(workers[id], role) and can_reach(workers[id], precinct.place))
}

fn fits_room(given: Assignment, precinct: Precinct, rules: Rules) -> Bool {
  given.desks * rules.desk_m2 + given.booths * rules.booth_m2 <= precinct.room_m2
}

// Returns each minimum, and how far the assignment is below it.
fn gaps(given: Assignment, precinct: Precinct) -> List<(Need, Int)> {
  var gaps = List<(Need, Int)>()
  gaps.push((:desks, precinct.min_desks - given.desks))
  gaps.push((:booths, precinct.min_booths - given.booths))
  for need in precinct.languages {
    teams = given.interpreters.filter(team => team.language == need.language)
    gaps.push((:interpreter(need.language), 1 - teams.sum(team => team.workers.size)))
  }

  gaps
}
