// The rules that a plan has to keep, as terms for claims. They're written from NOTES.md, and call
// none of the code that they judge.
import unicode
import ./election { Election, Name, Place, Precinct, Reserve, Rules, Skill, Worker }
import ./plan { Assignment, Plan, Seat }
import ./roles { Role }

// No id or language is repeated, however it's typed, everyone who needs an interpreter arrives, and
// the election has the equipment for its reserve.
pub spec fn is_consistent(election: Election) -> Bool {
  asked = election.reserve else Reserve {}
  asked.desks <= election.desks
    and asked.booths <= election.booths
    and are_different(election.precincts.map(precinct => precinct.id))
    and are_different(election.workers.map(worker => worker.id))
    and every precinct in election.precincts { has_consistent_languages(precinct) }
}

pub spec fn has_consistent_languages(precinct: Precinct) -> Bool {
  are_different(precinct.languages.map(need => need.language))
    and precinct.languages.sum(need => need.voters) <= precinct.arrivals.sum()
}

pub spec fn are_different(names: [Name]) -> Bool {
  names.all_distinct(name => unicode.name_key(name))
}

pub spec fn lists_language(precinct: Precinct, language: Name) -> Bool {
  any need in precinct.languages {
    unicode.name_key(need.language) == unicode.name_key(language)
  }
}

pub spec fn is_within_limit(worker: Worker, place: Place) -> Bool {
  limit = worker.max_travel_m else return true
  east = place.x - worker.home.x
  north = place.y - worker.home.y
  east * east + north * north <= limit * limit
}

pub spec fn is_trained_for(worker: Worker, role: Role) -> Bool {
  match role {
    :supervisor => worker.skills.has(:supervisor)
    :clerk => worker.skills.has(:clerk)
    :interpreter(language) => worker.skills.has(:interpreter)
      and any spoken in worker.speaks { unicode.name_key(spoken) == unicode.name_key(language) }
  }
}

pub spec fn staff_of(given: Assignment) -> [Name] {
  given.supervisors + given.clerks + given.interpreters.flat_map(team => team.workers)
}

// Each worker has one job or is spare, and the plan names nobody else.
pub spec fn lists_workers_once(election: Election, plan: Plan) -> Bool {
  listed = plan.assignments.flat_map(given => staff_of(given)) + plan.spare_workers
  is_permutation(listed, election.workers.map(worker => worker.id))
}

pub spec fn lists_precincts_once(election: Election, plan: Plan) -> Bool {
  listed = plan.assignments.map(given => given.precinct)
  is_permutation(listed, election.precincts.map(precinct => precinct.id))
}

pub spec fn uses_equipment_once(election: Election, plan: Plan) -> Bool {
  held = plan.reserve else Reserve {}
  plan.assignments.sum(given => given.desks) + held.desks + plan.spare_desks == election.desks
    and plan.assignments.sum(given => given.booths) + held.booths + plan.spare_booths
      == election.booths
}

// What's held back is what was asked for. It's only less if none is spare, and no precinct has more
// than its minimum.
pub spec fn keeps_reserve(election: Election, plan: Plan) -> Bool {
  asked = election.reserve else return plan.reserve is none
  held = plan.reserve else return false
  held.desks <= asked.desks
    and held.booths <= asked.booths
    and (held.desks == asked.desks or has_only_required_desks(election, plan))
    and (held.booths == asked.booths or has_only_required_booths(election, plan))
}

pub spec fn has_only_required_desks(election: Election, plan: Plan) -> Bool {
  plan.spare_desks == 0 and every given in plan.assignments {
    any precinct in election.precincts {
      precinct.id == given.precinct and given.desks <= precinct.min_desks
    }
  }
}

pub spec fn has_only_required_booths(election: Election, plan: Plan) -> Bool {
  plan.spare_booths == 0 and every given in plan.assignments {
    any precinct in election.precincts {
      precinct.id == given.precinct and given.booths <= precinct.min_booths
    }
  }
}

// No minimum is put down to a lack of something that's sitting in the warehouse.
pub spec fn puts_minimums_before_reserve(plan: Plan) -> Bool {
  held = plan.reserve else return true
  every short in plan.shortfalls {
    (short.obstacle is not :desks or held.desks == 0)
      and (short.obstacle is not :booths or held.booths == 0)
  }
}

// Every desk has its clerks and a supervisor, and nobody could be spared.
pub spec fn has_exact_staff(given: Assignment, rules: Rules) -> Bool {
  supervised = given.supervisors.size * rules.desks_per_supervisor
  given.clerks.size == given.desks * rules.clerks_per_desk
    and given.desks <= supervised < given.desks + rules.desks_per_supervisor
}

pub spec fn is_open_or_empty(given: Assignment) -> Bool {
  if given.waits is none {
    given.desks == 0 and given.booths == 0 and staff_of(given).size == 0
  } else {
    given.desks > 0 and given.booths > 0
  }
}

pub spec fn can_all_serve(ids: [Name], role: Role, place: Place, workers: [Worker]) -> Bool {
  every id in ids {
    any worker in workers {
      worker.id == id and is_trained_for(worker, role) and is_within_limit(worker, place)
    }
  }
}

// The room holds its equipment, and everyone there is trained for their job and can get to it.
pub spec fn suits(given: Assignment, precinct: Precinct, election: Election) -> Bool {
  given.desks * election.rules.desk_m2 + given.booths * election.rules.booth_m2 <= precinct.room_m2
    and can_all_serve(given.supervisors, :supervisor, precinct.place, election.workers)
    and can_all_serve(given.clerks, :clerk, precinct.place, election.workers)
    and every team in given.interpreters {
      can_all_serve(team.workers, :interpreter(team.language), precinct.place, election.workers)
    }
}

pub spec fn are_kept_at(election: Election, given: Assignment) -> Bool {
  has_exact_staff(given, election.rules)
    and is_open_or_empty(given)
    and any precinct in election.precincts {
      precinct.id == given.precinct and suits(given, precinct, election)
    }
}

pub spec fn are_kept(election: Election, plan: Plan) -> Bool {
  lists_precincts_once(election, plan)
    and lists_workers_once(election, plan)
    and uses_equipment_once(election, plan)
    and keeps_reserve(election, plan)
    and puts_minimums_before_reserve(plan)
    and every given in plan.assignments { are_kept_at(election, given) }
}

pub spec fn is_open_to(worker: Worker, skill: Skill) -> Bool {
  not worker.skills.has(skill) and not worker.declines.has(skill)
}

// The worker lacks the skill that the job takes, and hasn't declined it.
pub spec fn may_train_as(worker: Worker, role: Role) -> Bool {
  match role {
    :supervisor => is_open_to(worker, :supervisor)
    :clerk => is_open_to(worker, :clerk)
    :interpreter(_) => is_open_to(worker, :interpreter)
  }
}

// Nobody has two seats, or one for a course that they don't need or want.
pub spec fn are_allowed(election: Election, seats: [Seat]) -> Bool {
  seats.all_distinct(seat => seat.worker) and every seat in seats {
    any worker in election.workers { worker.id == seat.worker and may_train_as(worker, seat.role) }
  }
}
