// Says which of two plans is better.
import ./election { Election, Precinct, Rules }
import ./groups
import ./plan { Assignment, Plan }
import ./requests
import ./setup { Setup }

// What a plan leaves wrong. The lower score is the better, and the first field that differs
// decides.
pub data Score {
  voters_at_closed: Int = 0,
  closed: Int = 0,

  // The rest count only open precincts.
  voters_without_interpreter: Int = 0,
  missing_desks_and_booths: Int = 0,
  missing_idle_interpreters: Int = 0,

  // Each group's worst wait in minutes, the longest first. Zeros are left out, so a shorter list
  // compares as if it were filled with them.
  waits: List<Int> = [],
}

pub Score is Ordered

// The election has to be sorted, as its plan is.
pub fn of(election: Election, plan: Plan) -> Score {
  var score = Score {}
  for at, given in plan.assignments {
    score.add(election.precincts[at], setup_of(given), election.rules)
  }

  score.waits.sort_by(minutes => -minutes)
  score
}

fn setup_of(given: Assignment) -> Setup {
  interpreters: List<Size> = given.interpreters.map(team => team.workers.size)
  Setup { desks: given.desks, booths: given.booths, interpreters }
}

fn Score.add(edit self, site: Precinct, setup: Setup, rules: Rules) {
  if not setup.is_open() {
    @voters_at_closed += site.voters()
    @closed += 1
    return
  }

  for language, need in site.languages {
    if setup.interpreters[language] > 0 { continue }
    @voters_without_interpreter += need.voters
    if need.voters == 0 { @missing_idle_interpreters += 1 }
  }

  @missing_desks_and_booths += requests.missing(site, setup, :check_in)
  @missing_desks_and_booths += requests.missing(site, setup, :voting)
  for group in groups.at(site, setup) {
    wait = group.worst_wait(site, setup, rules)
    if wait > rules.target_wait_seconds and wait >= 60 { @waits.push(wait / 60) }
  }
}
