// Chooses whom to train for a limited number of seats.
//
// More training can make a plan worse, so a course is only ever judged by planning again with it.
import ./election { Election, Name, Skill }
import ./judge { Panel, panel_size }
import ./plan { Plan, Seat }
import ./planner
import ./score { Score }

// A course that gives a worker a skill. Its role and its precinct are up to the plan.
pub data Enrollment { worker: Name, skill: Skill }

fn Enrollment.sort_key(self) -> (Str, Str) { (@worker[..], @skill.name) }

fn in_order(courses: [Enrollment]) -> List<Enrollment> {
  courses.sorted_by(course => course.sort_key())
}

// Courses to add, and the score of the plan with them, before any withdrawals.
data Step { added: List<Enrollment>, score: Score }

// Returns the courses in order. The election has to be valid and sorted.
pub fn choose(election: Election, seats: u16) -> List<Enrollment> {
  claim result.size <= seats

  var chosen = List<Enrollment>()
  if seats == 0 { return chosen }  // A better plan needs at least one of its courses.
  var panel = Panel(election)
  while after_best_step(election, edit panel, chosen, seats) is some(next) { chosen = next }
  chosen
}

pub fn with_courses(election: Election, courses: [Enrollment]) -> Election {
  var trained = copy election
  for course in courses {
    edit student = trained.workers.first_where(worker => worker.id == course.worker)
      else panic("a course names a worker")
    student.skills.push(course.skill)
  }

  trained
}

// Returns the courses that are left after the best step that qualifies, if there is one.
fn after_best_step(
  election: Election,
  edit panel: Panel,
  chosen: [Enrollment],
  seats: u16,
) -> List<Enrollment>? {
  claim if result is some(courses) { courses.size <= seats }

  trained = with_courses(election, chosen)
  plan = planner.run(trained)
  so_far = score.of(trained, plan)
  var steps = panel.map(additions(trained, plan), (edit judge, added) => {
    Step { added, score: judge.score(chosen + added) }
  })

  steps.retain(step => step.score < so_far)
  steps.sort_by(step => (step.score, step.added.size, step.added.map(course => course.sort_key())))
  for best in steps.chunks(panel_size) {
    left = panel.map(best, (edit judge, step) => {
      after_withdrawals(in_order(chosen + step.added), step.score, courses => judge.score(courses))
    })

    if left.first_where(courses => courses.size <= seats) is some(kept) { return kept }
  }

  none
}

// What a step may add: any one course, or all those of one of the plan's training lines.
fn additions(election: Election, plan: Plan) -> List<List<Enrollment>> {
  var found = Set<List<Enrollment>>()
  for worker in election.workers {
    for skill in Skill.all {
      if worker.skills.has(skill) or worker.declines.has(skill) { continue }
      found.add([Enrollment { worker: worker.id, skill }])
    }
  }

  for line in plan.training {
    courses =
      line.courses.map(course => Enrollment { worker: course.worker, skill: course.role.skill() })
    found.add(in_order(courses))
  }

  found.keys()
}

// Withdraws each course that the plan is no worse without. `with_all` is the score before that.
fn after_withdrawals(
  take courses: List<Enrollment>,
  with_all: Score,
  score_with: fn([Enrollment]) -> Score,
) -> List<Enrollment> {
  var untried = courses.size, so_far = with_all
  while untried > 0 {
    untried -= 1
    others = courses[..untried] + courses[untried + 1..]
    without = score_with(others)
    if without <= so_far {
      courses = others
      so_far = without
      untried = courses.size
    }
  }

  courses
}

// Finds the trainee's job. They have one, and it takes their new skill, since otherwise the same
// people could staff the same stations without the course, which would have been withdrawn.
pub fn Enrollment.seat_in(self, plan: Plan) -> Seat {
  claim result.worker == @worker and result.role.skill() == @skill

  for given in plan.assignments {
    for (role, workers) in given.teams() {
      if workers.has(@worker) and role.skill() == @skill {
        return Seat { worker: @worker, role, precinct: given.precinct }
      }
    }
  }

  panic("a course that isn't used is withdrawn")
}
