// Chooses which suggestions for training to report.
import ./plan { Assignment, Training }
import ./roles { Role }

// Returns the suggestions that meet a minimum, in the order given, and then those that shorten a
// wait, by how much. It leaves out any that the finished plan already beats, and any whose
// precinct could do as well with no more training.
pub fn ranked(suggestions: [Training], assignments: [Assignment]) -> List<Training> {
  worst_waits = Map.of(assignments, given => (given.precinct, given.waits?.worst))
  var advice = List<Training>(), savings = List<(Int, Training)>()
  for suggestion in suggestions {
    :cuts_wait_to(shorter) = suggestion.gain else {
      advice.push(suggestion)
      continue
    }

    worst = worst_waits[suggestion.precinct] else panic("only an open precinct asks for extras")
    if shorter < worst { savings.push((worst - shorter, suggestion)) }
  }

  savings.sort_by(((saved, training)) => (-saved, training.courses.size))
  var shown = Map<Text, List<List<Role>>>()
  for (_, training) in savings {
    roles = training.courses.map(course => course.role)
    edit better = shown.get_or_insert(training.precinct, [])
    if better.any(other => includes(roles, other)) { continue }
    better.push(roles)
    advice.push(training)
  }

  advice
}

fn includes(roles: [Role], others: [Role]) -> Bool {
  others.all(role => others.count(each => each == role) <= roles.count(each => each == role))
}
