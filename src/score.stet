// Says which of two plans is better.
import ./election { Election, Precinct, Rules }
import ./groups
import ./plan { Assignment, Plan }
import ./requests
import ./setup { Setup }

// What a plan leaves wrong. The lower score is the better, and the first field that differs
// decides.
pub data Score {
  voters_at_closed: Int = 0,
  closed: Int = 0,

  // The rest count only open precincts.
  voters_without_interpreter: Int = 0,
  missing_desks_and_booths: Int = 0,
  missing_idle_interpreters: Int = 0,

  // The sum of the squares of each group's worst wait, in whole minutes. The input allows a wait
  // of some 2^47 minutes, whose square doesn't fit an Int.
  squared_waits: i128 = 0,
}

pub Score is Ordered

// The election has to be sorted, as its plan is.
pub fn of(election: Election, plan: Plan) -> Score {
  total(List.filled_by(plan.assignments.size, precinct => {
    at(election.precincts[precinct], setup_of(plan.assignments[precinct]), election.rules)
  }))
}

fn setup_of(given: Assignment) -> Setup {
  interpreters: List<Size> = given.interpreters.map(team => team.workers.size)
  Setup { desks: given.desks, booths: given.booths, interpreters }
}

// One precinct's part of the score.
pub fn at(site: Precinct, setup: Setup, rules: Rules) -> Score {
  if not setup.is_open() { return Score { voters_at_closed: site.voters(), closed: 1 } }
  var score = Score {}
  for language, need in site.languages {
    if setup.interpreters[language] > 0 { continue }
    score.voters_without_interpreter += need.voters
    if need.voters == 0 { score.missing_idle_interpreters += 1 }
  }

  score.missing_desks_and_booths =
    requests.missing(site, setup, :check_in) + requests.missing(site, setup, :voting)
  for group in groups.at(site, setup) {
    wait = group.worst_wait(site, setup, rules)
    minutes = i128(wait / 60)
    if wait > rules.target_wait_seconds { score.squared_waits += minutes * minutes }
  }

  score
}

pub fn total(parts: [Score]) -> Score {
  Score {
    voters_at_closed: parts.sum(part => part.voters_at_closed),
    closed: parts.sum(part => part.closed),
    voters_without_interpreter: parts.sum(part => part.voters_without_interpreter),
    missing_desks_and_booths: parts.sum(part => part.missing_desks_and_booths),
    missing_idle_interpreters: parts.sum(part => part.missing_idle_interpreters),
    squared_waits: parts.sum(part => part.squared_waits),
  }
}
