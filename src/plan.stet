// What the library reports.
import json { Json }
import ./election { Name, NewSkill, Reserve }
import ./roles { Role }
import ./waits { Seconds, Waits }

// What there wasn't enough of.
pub type Obstacle = room | desks | booths | staff(Role)

pub data Interpreters is Json { language: Name, workers: List<Name> }

// The languages are in byte order, here and in `waits`.
pub data Assignment is Json {
  precinct: Name,
  desks: Size,
  booths: Size,
  supervisors: List<Name>,
  clerks: List<Name>,
  interpreters: List<Interpreters>,
  waits: Waits?,                 // This is none for a precinct that can't open.
  held_back_by: List<Obstacle>,  // Why its requests were refused, from the first to the last.
}

// Returns who has each role at the precinct.
pub fn Assignment.teams(self) -> List<(Role, List<Name>)> {
  var teams: List<(Role, List<Name>)> = [(:supervisor, @supervisors), (:clerk, @clerks)]
  for team in @interpreters { teams.push((:interpreter(team.language), team.workers)) }
  teams
}

pub type Need = desks | booths | interpreter(Name)

// A minimum that can't be met.
pub data Shortfall is Json { precinct: Name, need: Need, missing: Size, obstacle: Obstacle }

// Training comes in three shapes, and each says more than the one before it.
// - A NewSkill is only what's taught, such as interpreting. That's all that a new plan needs.
// - A Course, in a training line, names the role that it's for, such as Korean interpreter.
// - A Seat, in a Seating, also names the precinct where the new plan gives the worker that role.
pub data Course is Json { worker: Name, role: Role }

pub data Seat is Json { worker: Name, role: Role, precinct: Name }

pub fn Course.new_skill(self) -> NewSkill { NewSkill { worker: @worker, skill: @role.skill() } }

pub fn Seat.new_skill(self) -> NewSkill { NewSkill { worker: @worker, skill: @role.skill() } }

pub type Gain = opens | meets_minimum | cuts_wait_to(Seconds)

// Something that a precinct was refused only because these workers lack a skill. Each suggestion
// stands alone, so two of them may name the same worker.
pub data Training is Json { precinct: Name, courses: List<Course>, gain: Gain }

// Precincts and workers are in the order of their ids.
pub data Plan is Json {
  assignments: List<Assignment>,
  shortfalls: List<Shortfall>,
  training: List<Training>,  // The most useful comes first.
  spare_workers: List<Name>,
  spare_desks: Size,
  spare_booths: Size,

  // What's held back, if the election has a reserve. It's less than that if the minimums needed
  // some.
  reserve: Reserve?,
}

// Whom to train, in the order of their ids, and the plans without and with that training.
pub data Seating is Json { courses: List<Seat>, before: Plan, after: Plan }
