// Chooses which suggestions for training to report.
import ./election { Election, Precinct, Rules }
import ./plan { Course, Gain, Training }
import ./requests { Stage }
import ./roles { Role }
import ./setup { Setup }
import ./waits

// A request that these courses would have let through, and the setup that it would have made.
pub data Suggestion { stage: Stage, precinct: Size, setup: Setup, courses: List<Course> }

// Returns the suggestions that meet a minimum, in the order given, and then those that shorten a
// wait, by how much. It leaves out any that the finished plan's `setups` already beat, and any
// whose precinct could do as well with no more training.
pub fn ranked(suggestions: [Suggestion], election: Election, setups: [Setup]) -> List<Training> {
  rules = election.rules
  var advice = List<Training>(), savings = List<(Int, Training)>()
  for Suggestion { stage, precinct, setup, courses } in suggestions {
    site = election.precincts[precinct]
    if stage is not :extras {
      gain: Gain = if stage is :opening { :opens } else { :meets_minimum }
      advice.push(Training { precinct: site.id, courses, gain })
      continue
    }

    planned = setups[precinct]
    promised = waits.for_setup(site, with_later_booths(setup, planned, site, rules), rules).worst
    saved = waits.for_setup(site, planned, rules).worst - promised
    if saved > 0 {
      savings.push((saved, Training { precinct: site.id, courses, gain: :cuts_wait_to(promised) }))
    }
  }

  savings.sort_by(((saved, training)) => (-saved, training.courses.size))
  var shown = Map<Text, List<List<Role>>>()
  for (_, training) in savings {
    roles = training.courses.map(course => course.role)
    edit better = shown.get_or_insert(training.precinct, [])
    if better.any(other => includes(roles, other)) { continue }
    better.push(roles)
    advice.push(training)
  }

  advice
}

// A booth needs no staff, so training wouldn't cost a precinct those that it went on to get, unless
// a new desk took their floor space.
fn with_later_booths(wanted: Setup, planned: Setup, site: Precinct, rules: Rules) -> Setup {
  room_for = site.room_for_booths(wanted.desks, rules)
  Setup { ..wanted, booths: max(wanted.booths, min(planned.booths, room_for)) }
}

fn includes(roles: [Role], others: [Role]) -> Bool {
  others.all(role => others.count(each => each == role) <= roles.count(each => each == role))
}
