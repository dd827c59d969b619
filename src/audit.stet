// Checks a finished plan against the election as it was given. It reads only what the caller will
// see, and shares no function with the planner, so that one slip can't get past both.
import unicode
import ./election { Election, Name, Place, Precinct, Reserve, Rules, Worker }
import ./plan { Assignment, Need, Plan }
import ./promises
import ./roles { Role }

pub type Fault =
  | precinct_not_listed_once
  | worker_not_listed_once
  | equipment_miscounted
  | closed_but_supplied
  | waits_misreported
  | desk_without_staff
  | surplus_staff
  | wrong_languages
  | unsuitable_worker
  | room_overfilled
  | minimum_misreported
  | reserve_misreported
  | reserve_spent_needlessly
  | minimum_lost_to_reserve

// Finds the election's workers by their ids.
type Directory { all: [Worker], by_id: Map<Name, Worker> }
  claim every id, worker in @by_id { worker.id == id and @all.has(worker) }

fn Directory.new(all: [Worker]) -> Directory {
  Directory { all, by_id: Map.of(all, worker => (worker.id, worker)) }
}

// Returns the first rule that the plan breaks, if any.
pub fn fault(election: Election, plan: Plan) -> Fault? {
  claim if result is none { promises.are_kept(election, plan) }

  planned = plan.assignments.map(given => given.precinct)
  if planned.sorted() != election.precincts.map(precinct => precinct.id).sorted() {
    return :precinct_not_listed_once
  }

  listed = plan.assignments.flat_map(staff) + plan.spare_workers
  if listed.sorted() != election.workers.map(worker => worker.id).sorted() {
    return :worker_not_listed_once
  }

  held = plan.reserve else Reserve {}
  desks = plan.assignments.sum(given => given.desks) + held.desks + plan.spare_desks
  booths = plan.assignments.sum(given => given.booths) + held.booths + plan.spare_booths
  if desks != election.desks or booths != election.booths { return :equipment_miscounted }

  precincts = Map.of(election.precincts, precinct => (precinct.id, precinct))
  workers = Directory(election.workers)
  for at, given in plan.assignments {
    invariant every done in plan.assignments[..at] { promises.are_kept_at(election, done) }

    if fault_at(precincts[given.precinct], given, workers, election.rules) is some(found) {
      return found
    }

    spec precinct = precincts[given.precinct]
    prove promises.suits(given, precinct, election)
    prove precinct.id == given.precinct and election.precincts.has(precinct)
    prove promises.are_kept_at(election, given)
  }

  unmet = plan.assignments.flat_map(given => unmet_minimums(given, precincts[given.precinct]))
  reported = plan.shortfalls.map(short => Gap {
    precinct: short.precinct,
    need: short.need,
    missing: short.missing,
  })

  if reported.size != unmet.size or Set.of(reported) != Set.of(unmet) {
    return :minimum_misreported
  }

  reserve_fault(election, plan)
}

fn reserve_fault(election: Election, plan: Plan) -> Fault? {
  claim if result is none { promises.keeps_reserve(election, plan) }
  claim if result is none { promises.puts_minimums_before_reserve(plan) }

  asked = election.reserve
    else return if plan.reserve is none { none } else { :reserve_misreported }
  held = plan.reserve else return :reserve_misreported
  if held.desks > asked.desks or held.booths > asked.booths { return :reserve_misreported }
  precincts = Map.of(election.precincts, precinct => (precinct.id, precinct))
  has_surplus_desks = plan.spare_desks > 0
    or plan.assignments.any(given => given.desks > precincts[given.precinct].min_desks)
  has_surplus_booths = plan.spare_booths > 0
    or plan.assignments.any(given => given.booths > precincts[given.precinct].min_booths)
  if held.desks < asked.desks and has_surplus_desks { return :reserve_spent_needlessly }
  if held.booths < asked.booths and has_surplus_booths { return :reserve_spent_needlessly }
  for short in plan.shortfalls {
    if short.obstacle is :desks and held.desks > 0 { return :minimum_lost_to_reserve }
    if short.obstacle is :booths and held.booths > 0 { return :minimum_lost_to_reserve }
  }

  none
}

fn fault_at(precinct: Precinct, given: Assignment, workers: Directory, rules: Rules) -> Fault? {
  is_open = given.desks > 0 and given.booths > 0
  if not is_open and (given.desks > 0 or given.booths > 0 or not staff(given).is_empty()) {
    return :closed_but_supplied
  }

  if is_open == (given.waits is none) { return :waits_misreported }
  clerks = given.desks * rules.clerks_per_desk
  supervisors = given.desks.ceil_div(rules.desks_per_supervisor)
  if given.clerks.size < clerks or given.supervisors.size < supervisors {
    return :desk_without_staff
  }

  if given.clerks.size > clerks or given.supervisors.size > supervisors { return :surplus_staff }
  if given.interpreters.map(team => team.language)
      != precinct.languages.map(need => need.language).sorted() {
    return :wrong_languages
  }

  if not has_suitable_staff(given, precinct.place, workers) { return :unsuitable_worker }
  if not fits_room(given, precinct, rules) { return :room_overfilled }
  none
}

fn staff(given: Assignment) -> List<Name> {
  claim result == promises.staff_of(given)

  given.supervisors + given.clerks + given.interpreters.flat_map(team => team.workers)
}

fn has_suitable_staff(given: Assignment, place: Place, workers: Directory) -> Bool {
  are_suitable(given.supervisors, :supervisor, place, workers)
    and are_suitable(given.clerks, :clerk, place, workers)
    and given.interpreters.all(
      team => are_suitable(team.workers, :interpreter(team.language), place, workers)
    )
}

fn are_suitable(ids: [Name], role: Role, place: Place, workers: Directory) -> Bool {
  claim if result { promises.can_all_serve(ids, role, place, workers.all) }

  ids.all(id => may_work_as(workers.by_id[id], role) and may_go_to(workers.by_id[id], place))
}

fn may_work_as(worker: Worker, role: Role) -> Bool {
  claim result == promises.is_trained_for(worker, role)

  match role {
    :supervisor => worker.skills.has(:supervisor)
    :clerk => worker.skills.has(:clerk)
    :interpreter(language) => {
      wanted = unicode.name_key(language)
      worker.skills.has(:interpreter)
        and worker.speaks.any(spoken => unicode.name_key(spoken) == wanted)
    }
  }
}

fn may_go_to(worker: Worker, place: Place) -> Bool {
  claim result == promises.is_within_limit(worker, place)

  limit = worker.max_travel_m else return true
  east = i128(place.x - worker.home.x)
  north = i128(place.y - worker.home.y)
  east * east + north * north <= i128(limit) * i128(limit)
}

fn fits_room(given: Assignment, precinct: Precinct, rules: Rules) -> Bool {
  given.desks * rules.desk_m2 + given.booths * rules.booth_m2 <= precinct.room_m2
}

// How far a precinct is below one of its minimums.
data Gap { precinct: Name, need: Need, missing: Int }

fn unmet_minimums(given: Assignment, precinct: Precinct) -> List<Gap> {
  var gaps: List<Gap> = [
    Gap { precinct: precinct.id, need: :desks, missing: precinct.min_desks - given.desks },
    Gap { precinct: precinct.id, need: :booths, missing: precinct.min_booths - given.booths },
  ]
  for team in given.interpreters {
    gaps.push(Gap {
      precinct: precinct.id,
      need: :interpreter(team.language),
      missing: 1 - team.workers.size,
    })
  }

  gaps.filter(gap => gap.missing > 0)
}
