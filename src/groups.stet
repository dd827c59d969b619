// A precinct's voters don't all stand in the same lines, so each group has its own worst wait.
import ./election { Precinct, Rules }
import ./setup { Line, Setup }
import ./waits { Seconds }

// Voters whose language has no interpreter have no line for one, so they're with everyone else.
pub type Group = language(Size) | everyone_else

// Returns the groups that have any voters.
pub fn at(precinct: Precinct, setup: Setup) -> List<Group> {
  var groups = List<Group>(), others = precinct.voters()
  for language, need in precinct.languages {
    if need.voters == 0 or setup.interpreters[language] == 0 { continue }
    groups.push(:language(language))
    others -= Int(need.voters)
  }

  if others > 0 { groups.push(:everyone_else) }
  groups
}

pub fn Group.lines(self) -> List<Line> {
  match self {
    :language(language) => [:language(language), :check_in, :voting]
    :everyone_else => [:check_in, :voting]
  }
}

// A line for an interpreter delays only those who are in it, so the other languages' are left out.
pub fn Group.worst_wait(self, precinct: Precinct, setup: Setup, rules: Rules) -> Seconds {
  var own = Setup { ..setup, interpreters: List.filled(setup.interpreters.size, 0) }
  if self is :language(language) { own.interpreters[language] = setup.interpreters[language] }
  waits.for_setup(precinct, own, rules).worst
}
