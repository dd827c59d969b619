// Chooses which suggestions for training to report.
import ./plan { Assignment, Training }
import ./roles { Role }

// Returns the suggestions that meet a minimum, in the order given, and then those that shorten a
// wait, by how much. It leaves out any that the finished plan already beats, and keeps only the
// best of those that need the same roles at one precinct.
pub fn ranked(suggestions: [Training], assignments: [Assignment]) -> List<Training> {
  worst_waits = Map.of(assignments, given => (given.precinct, given.waits?.worst))
  var advice = List<Training>(), savings = List<(Int, Training)>()
  for suggestion in suggestions {
    :cuts_wait_to(shorter) = suggestion.gain else {
      advice.push(suggestion)
      continue
    }

    worst = worst_waits[suggestion.precinct] else panic("only an open precinct asks for extras")
    if shorter < worst { savings.push((worst - shorter, suggestion)) }
  }

  savings.sort_by(((saved, _)) => -saved)
  var covered = Set<(Text, List<Role>)>()
  for (_, suggestion) in savings {
    roles = suggestion.courses.map(course => course.role)
    if covered.add((suggestion.precinct, roles)) { advice.push(suggestion) }
  }

  advice
}
