// The jobs at a polling place: which ones a station needs, and who can do them.
import json { Json }
import unicode
import ./election { Name, Place, Precinct, Rules, Skill, Worker }
import ./promises
import ./setup { Line, Setup }

pub type Role = supervisor | clerk | interpreter(Name)

pub Role is Json

// The precinct is named by its position in the election's list.
pub data Job { precinct: Size, role: Role }

pub fn Role.skill(self) -> Skill {
  match self {
    :supervisor => :supervisor
    :clerk => :clerk
    :interpreter(_) => :interpreter
  }
}

fn has_language_for(worker: Worker, role: Role) -> Bool {
  :interpreter(language) = role else return true
  worker.speaks.any(spoken => unicode.name_key(spoken) == unicode.name_key(language))
}

pub fn is_qualified(worker: Worker, role: Role) -> Bool {
  claim result == promises.is_trained_for(worker, role)

  worker.skills.has(role.skill()) and has_language_for(worker, role)
}

// Whether the worker is qualified, or could be after a course. Training can teach any skill that
// they don't decline, but it can't teach a language.
pub fn could_learn(worker: Worker, role: Role) -> Bool {
  // What a worker declines never costs them a job that they can already do.
  claim if promises.is_trained_for(worker, role) { result }
  claim if result and worker.declines.has(role.skill()) { promises.is_trained_for(worker, role) }

  skill = role.skill()
  (worker.skills.has(skill) or not worker.declines.has(skill)) and has_language_for(worker, role)
}

pub fn squared_distance(a: Place, b: Place) -> Int {
  (a.x - b.x) * (a.x - b.x) + (a.y - b.y) * (a.y - b.y)
}

pub fn can_reach(worker: Worker, place: Place) -> Bool {
  claim result == promises.is_within_limit(worker, place)

  limit = worker.max_travel_m else return true
  u64(squared_distance(worker.home, place)) <= u64(limit) * u64(limit)
}

// Returns the jobs for one more station for each of these lines. No line may be there twice.
pub fn crew_for(precinct: Precinct, setup: Setup, lines: [Line], rules: Rules) -> List<Role> {
  lines.flat_map(line => roles_to_add(precinct, setup, line, rules))
}

// Returns the jobs that have to be filled before a precinct with this setup can open one more
// station for this line.
pub fn roles_to_add(precinct: Precinct, setup: Setup, line: Line, rules: Rules) -> List<Role> {
  // A desk comes with its clerks, and with a supervisor whenever the present ones are fully loaded.
  spec supervisors = setup.desks.ceil_div(rules.desks_per_supervisor)

  claim if line is :check_in {
    result.count(role => role is :clerk) == rules.clerks_per_desk
      and supervisors + result.count(role => role is :supervisor)
        == (setup.desks + 1).ceil_div(rules.desks_per_supervisor)
  }

  match line {
    :check_in => {
      var roles = List<Role>()
      if setup.desks % rules.desks_per_supervisor == 0 { roles.push(:supervisor) }
      for _ in 0..rules.clerks_per_desk { roles.push(:clerk) }
      roles
    }
    :voting => []
    :language(language) => [:interpreter(precinct.languages[language].language)]
  }
}
