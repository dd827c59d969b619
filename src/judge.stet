// Scores one election's plans for many sets of courses, without repeating what they have in common.
import ./election { Election, Skill }
import ./planner { Memory }
import ./score { Score }
import ./seats { Enrollment, with_courses }
import ./setup { Setup }

pub type Judge {
  election: Election,
  memory: Memory = Memory(),
  parts: Map<(Size, Setup), Score> = Map(),  // By precinct, and what it was given.
}

// The election has to be valid and sorted.
pub fn Judge.new(take election: Election) -> Judge {
  // A score doesn't depend on the training lines, and this way no time goes into finding them.
  for edit worker in election.workers { worker.declines = copy Skill.all }
  Judge { election }
}

pub fn Judge.score(edit self, courses: [Enrollment]) -> Score {
  setups = planner.setups(with_courses(@election, courses), edit @memory)
  score.total(List.filled_by(setups.size, precinct => {
    @parts.get_or_insert_by((precinct, setups[precinct]), () => {
      score.at(@election.precincts[precinct], setups[precinct], @election.rules)
    })
  }))
}
