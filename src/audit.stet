// Checks a finished plan against the election as it was given. It reads only what the caller will
// see, and shares no function with the planner, so that one slip can't get past both.
import unicode
import ./election { Election, Name, Place, Precinct, Rules, Worker }
import ./plan { Assignment, Need, Plan }
import ./promises
import ./roles { Role }

pub type Fault =
  | precinct_not_listed_once
  | worker_not_listed_once
  | equipment_miscounted
  | desk_without_staff
  | unsuitable_worker
  | room_overfilled
  | minimum_misreported

// Returns the first rule that the plan breaks, if any.
pub fn fault(election: Election, plan: Plan) -> Fault? {
  planned = plan.assignments.map(given => given.precinct)
  if planned.sorted() != election.precincts.map(precinct => precinct.id).sorted() {
    return :precinct_not_listed_once
  }

  listed =
    plan.assignments.flat_map(given => staff(given).map(((id, _)) => id)) + plan.spare_workers
  if listed.sorted() != election.workers.map(worker => worker.id).sorted() {
    return :worker_not_listed_once
  }

  if plan.assignments.sum(given => given.desks) + plan.spare_desks != election.desks
      or plan.assignments.sum(given => given.booths) + plan.spare_booths != election.booths {
    return :equipment_miscounted
  }

  precincts = Map.of(election.precincts, precinct => (precinct.id, precinct))
  workers = Map.of(election.workers, worker => (worker.id, worker))
  reported = Map.of(plan.shortfalls, short => ((short.precinct, short.need), short.missing))
  for given in plan.assignments {
    precinct = precincts[given.precinct]
    if not has_required_staff(given, election.rules) { return :desk_without_staff }
    if not has_suitable_staff(given, precinct, workers) { return :unsuitable_worker }
    if not fits_room(given, precinct, election.rules) { return :room_overfilled }
    for (need, missing) in gaps(given, precinct) {
      if (reported.get((precinct.id, need)) else 0) != max(missing, 0) {
        return :minimum_misreported
      }
    }
  }

  none
}

fn staff(given: Assignment) -> List<(Name, Role)> {
  var staff = List<(Name, Role)>()
  for id in given.supervisors { staff.push((id, :supervisor)) }
  for id in given.clerks { staff.push((id, :clerk)) }
  for team in given.interpreters {
    for id in team.workers { staff.push((id, :interpreter(team.language))) }
  }

  staff
}

fn has_required_staff(given: Assignment, rules: Rules) -> Bool {
  given.clerks.size >= given.desks * rules.clerks_per_desk
    and given.supervisors.size * rules.desks_per_supervisor >= given.desks
}

fn has_suitable_staff(given: Assignment, precinct: Precinct, workers: Map<Name, Worker>) -> Bool {
  staff(given)
    .all(((id, role)) => may_work_as(workers[id], role) and may_go_to(workers[id], precinct.place))
}

fn may_work_as(worker: Worker, role: Role) -> Bool {
  claim result == promises.is_trained_for(worker, role)

  match role {
    :supervisor => worker.skills.has(:supervisor)
    :clerk => worker.skills.has(:clerk)
    :interpreter(language) => {
      wanted = unicode.name_key(language)
      worker.skills.has(:interpreter)
        and worker.speaks.any(spoken => unicode.name_key(spoken) == wanted)
    }
  }
}

fn may_go_to(worker: Worker, place: Place) -> Bool {
  claim result == promises.is_within_limit(worker, place)

  limit = worker.max_travel_m else return true
  east = i128(place.x - worker.home.x)
  north = i128(place.y - worker.home.y)
  east * east + north * north <= i128(limit) * i128(limit)
}

fn fits_room(given: Assignment, precinct: Precinct, rules: Rules) -> Bool {
  given.desks * rules.desk_m2 + given.booths * rules.booth_m2 <= precinct.room_m2
}

// Returns each minimum, and how far the assignment is below it.
fn gaps(given: Assignment, precinct: Precinct) -> List<(Need, Int)> {
  var gaps = List<(Need, Int)>()
  gaps.push((:desks, precinct.min_desks - given.desks))
  gaps.push((:booths, precinct.min_booths - given.booths))
  for need in precinct.languages {
    teams = given.interpreters.filter(team => team.language == need.language)
    gaps.push((:interpreter(need.language), 1 - teams.sum(team => team.workers.size)))
  }

  gaps
}
