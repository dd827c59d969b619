// Scores one election's plans for many sets of new skills, without repeating the work they share.
import parallel
import ./election { Election, NewSkill, Skill }
import ./planner { Memory }
import ./score { Score }
import ./setup { Setup }

pub type Judge {
  election: Election,
  memory: Memory = Memory(),
  parts: Map<(Size, Setup), Score> = Map(),  // By precinct, and what it was given.
}

// The election has to be valid and sorted.
pub fn Judge.new(take election: Election) -> Judge {
  // A score doesn't depend on the training lines, and this way no time goes into finding them.
  for edit worker in election.workers { worker.declines = copy Skill.all }
  Judge { election }
}

pub fn Judge.score(edit self, new_skills: [NewSkill]) -> Score {
  setups = planner.setups(@election.with_new_skills(new_skills), edit @memory)
  score.total(List.filled_by(setups.size, precinct => {
    @parts.get_or_insert_by((precinct, setups[precinct]), () => {
      score.at(@election.precincts[precinct], setups[precinct], @election.rules)
    })
  }))
}

// Judges who work side by side, since threads can't share what one remembers.
pub type Panel { judges: List<Judge> }

// This only affects the speed. Each judge has to work out the same things once.
pub const panel_size = 8

pub fn Panel.new(election: Election) -> Panel {
  Panel { judges: List.filled(panel_size, Judge(election)) }
}

// Shares the items among the judges, and returns the results in order.
pub fn Panel.map<T, U: Owned + Copy>(
  edit self,
  items: [T],
  f: pure fn(edit Judge, T) -> U,
) -> List<U> {
  one_each = List.filled_by(panel_size + 1, bound => bound)
  shares = parallel.map_parts(edit @judges, one_each, (at, edit judges) => {
    share = items[items.size * at / panel_size..items.size * (at + 1) / panel_size]
    share.map(item => f(edit judges[0], item))
  })

  shares.join([])
}
