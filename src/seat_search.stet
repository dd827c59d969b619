// Chooses whom to train for a limited number of seats.
//
// More training can make a plan worse, so a course is only ever judged by planning again with it.
import ./election { Election, NewSkill, Skill }
import ./judge { Panel, panel_size }
import ./plan { Plan, Seat }
import ./planner
import ./score { Score }

fn sort_key(added: NewSkill) -> (Str, Str) { (added.worker[..], added.skill.name) }

fn in_order(new_skills: [NewSkill]) -> List<NewSkill> {
  new_skills.sorted_by(added => sort_key(added))
}

// Skills to add, and the score of the plan with them, before any withdrawals.
data Step { added: List<NewSkill>, score: Score }

// Returns the skills to teach, in order. The election has to be valid and sorted.
pub fn choose(election: Election, seat_count: u16) -> List<NewSkill> {
  claim result.size <= seat_count

  var chosen = List<NewSkill>()
  if seat_count == 0 { return chosen }  // A better plan needs at least one of its courses.
  var panel = Panel(election)
  while after_best_step(election, edit panel, chosen, seat_count) is some(next) { chosen = next }
  chosen
}

// Returns the skills that are left after the best step that qualifies, if there is one.
fn after_best_step(
  election: Election,
  edit panel: Panel,
  chosen: [NewSkill],
  seat_count: u16,
) -> List<NewSkill>? {
  claim if result is some(kept) { kept.size <= seat_count }

  trained = election.with_new_skills(chosen)
  plan = planner.run(trained)
  so_far = score.of(trained, plan)
  var steps = panel.map(additions(trained, plan), (edit judge, added) => {
    Step { added, score: judge.score(chosen + added) }
  })

  steps.retain(step => step.score < so_far)
  steps.sort_by(step => (step.score, step.added.size, step.added.map(added => sort_key(added))))
  for best in steps.chunks(panel_size) {
    left = panel.map(best, (edit judge, step) => {
      after_withdrawals(in_order(chosen + step.added), step.score, others => judge.score(others))
    })

    if left.first_where(each => each.size <= seat_count) is some(kept) { return kept }
  }

  none
}

// What a step may add: any one skill, or all those of one of the plan's training lines.
fn additions(election: Election, plan: Plan) -> List<List<NewSkill>> {
  var found = Set<List<NewSkill>>()
  for worker in election.workers {
    for skill in Skill.all {
      if worker.skills.has(skill) or worker.declines.has(skill) { continue }
      found.add([NewSkill { worker: worker.id, skill }])
    }
  }

  for line in plan.training {
    found.add(in_order(line.courses.map(course => course.new_skill())))
  }

  found.keys()
}

// Withdraws each skill that the plan is no worse without. `with_all` is the score before that.
fn after_withdrawals(
  take kept: List<NewSkill>,
  with_all: Score,
  score_with: fn([NewSkill]) -> Score,
) -> List<NewSkill> {
  var untried = kept.size, so_far = with_all
  while untried > 0 {
    untried -= 1
    others = kept[..untried] + kept[untried + 1..]
    without = score_with(others)
    if without <= so_far {
      kept = others
      so_far = without
      untried = kept.size
    }
  }

  kept
}

// Finds the trainee's job. They have one, and it takes their new skill, since otherwise the same
// people could staff the same stations without the course, which would have been withdrawn.
pub fn seat_for(taught: NewSkill, plan: Plan) -> Seat {
  claim result.worker == taught.worker and result.role.skill() == taught.skill

  for given in plan.assignments {
    for (role, workers) in given.teams() {
      if workers.has(taught.worker) and role.skill() == taught.skill {
        return Seat { worker: taught.worker, role, precinct: given.precinct }
      }
    }
  }

  panic("a course that isn't used is withdrawn")
}
