// A slow model of the whole plan, written from README.md and NOTES.md. It starts from nothing, and
// shares only the estimate of waits with the planner. Precincts have to be in the order of their
// ids.
import ../election { Election, LanguageNeed, Precinct, Rules }
import ../plan { Assignment, Shortfall }
import ../requests { Stage }
import ../roles { Job }
import ../samples { can_all_be_filled }
import ../setup { Line, Setup }
import ../waits

pub fn setup_of(given: Assignment) -> Setup {
  interpreters: List<Size> = given.interpreters.map(team => team.workers.size)
  Setup { desks: given.desks, booths: given.booths, interpreters }
}

// Whether what's missing is an interpreter whom no voter is expected to need.
pub fn is_for_nobody(short: Shortfall, election: Election) -> Bool {
  :interpreter(language) = short.need else return false
  election.precincts.any(
    site => site.id == short.precinct and site.languages.has(LanguageNeed { language, voters: 0 })
  )
}

pub fn jobs_for(election: Election, setups: [Setup]) -> List<Job> {
  rules = election.rules
  var jobs = List<Job>()
  for precinct, setup in setups {
    for _ in 0..setup.desks * rules.clerks_per_desk { jobs.push(Job { precinct, role: :clerk }) }
    for _ in 0..setup.desks.ceil_div(rules.desks_per_supervisor) {
      jobs.push(Job { precinct, role: :supervisor })
    }

    for at, need in election.precincts[precinct].languages {
      for _ in 0..setup.interpreters[at] {
        jobs.push(Job { precinct, role: :interpreter(need.language) })
      }
    }
  }

  jobs
}

pub fn fits(site: Precinct, setup: Setup, rules: Rules) -> Bool {
  setup.desks * rules.desk_m2 + setup.booths * rules.booth_m2 <= site.room_m2
}

// The reserve is out of reach as soon as any precinct has more than its minimum.
pub fn has_desks_for(election: Election, setups: [Setup]) -> Bool {
  has_extra = any at, setup in setups { setup.desks > election.precincts[at].min_desks }
  held = if has_extra { election.reserve?.desks else 0 } else { 0 }
  setups.sum(setup => setup.desks) + held <= election.desks
}

pub fn has_booths_for(election: Election, setups: [Setup]) -> Bool {
  has_extra = any at, setup in setups { setup.booths > election.precincts[at].min_booths }
  held = if has_extra { election.reserve?.booths else 0 } else { 0 }
  setups.sum(setup => setup.booths) + held <= election.booths
}

// Whether every precinct could have its setup at once, worked out from the rules alone.
pub fn is_possible(election: Election, setups: [Setup]) -> Bool {
  (every at, setup in setups { fits(election.precincts[at], setup, election.rules) })
    and has_desks_for(election, setups)
    and has_booths_for(election, setups)
    and can_all_be_filled(election, jobs_for(election, setups))
}

fn voters_at(site: Precinct) -> Int { site.arrivals.sum(voters => Int(voters)) }

// The worst wait of each group that has voters: those of each language with an interpreter, and
// then everyone else. A group's voters wait as if the other languages weren't there.
pub fn group_waits(site: Precinct, setup: Setup, rules: Rules) -> List<Int> {
  var worst_waits = List<Int>(), others = voters_at(site)
  for at, need in site.languages {
    if setup.interpreters[at] == 0 or need.voters == 0 { continue }
    others -= Int(need.voters)
    alone = Setup { ..setup, interpreters: [setup.interpreters[at]] }
    worst_waits.push(waits.for_setup(Precinct { ..site, languages: [need] }, alone, rules).worst)
  }

  if others > 0 {
    plain = Setup { ..setup, interpreters: [] }
    worst_waits.push(waits.for_setup(Precinct { ..site, languages: [] }, plain, rules).worst)
  }

  worst_waits
}

// The lines that an extra could go to. A language that's still without an interpreter can't have
// one, as minimums.tests checks.
pub fn staffed_lines(setup: Setup) -> List<Line> {
  lines = List.filled_by(setup.interpreters.size, language => Line.language(language))
  (lines + [:check_in, :voting]).filter(line => setup.stations(line) > 0)
}

pub fn subsets(lines: [Line]) -> List<List<Line>> {
  List.filled_by(1 << lines.size, bits => {
    lines.filter(line => (bits >> (lines.find(line) else panic("it's one of them"))) & 1 == 1)
  })
}

// Stations that a precinct could use. The most urgent go first, then those of the first id, and
// then those that the precinct itself ranks lowest.
data Offer {
  lines: List<Line>,
  urgency: Int,
  precinct: Size,
  rank: (Int, Int, Int) = (0, 0, 0),
  needs_refused_booth: Bool = false,  // It isn't asked for until the precinct is refused a booth.
}

fn to_open(site: Precinct, precinct: Size) -> List<Offer> {
  [Offer { lines: [:check_in, :voting], urgency: voters_at(site), precinct }]
}

fn first_interpreters(site: Precinct, precinct: Size, setup: Setup) -> List<Offer> {
  var found = List<Offer>()
  for at, need in site.languages {
    if setup.interpreters[at] > 0 or need.voters == 0 { continue }
    found.push(Offer { lines: [:language(at)], urgency: need.voters, precinct, rank: (at, 0, 0) })
  }

  found
}

fn other_minimums(site: Precinct, precinct: Size, setup: Setup, rules: Rules) -> List<Offer> {
  now = waits.for_setup(site, setup, rules)
  var found = List<Offer>()
  if setup.desks < site.min_desks {
    found.push(Offer {
      lines: [:check_in],
      urgency: now.worst,
      precinct,
      rank: (-now.check_in, 0, 0),
    })
  }

  if setup.booths < site.min_booths {
    found.push(Offer { lines: [:voting], urgency: now.worst, precinct, rank: (-now.voting, 1, 0) })
  }

  found
}

// These go by the precinct's id and then by the language, however busy the precinct is.
fn idle_interpreters(site: Precinct, precinct: Size, setup: Setup) -> List<Offer> {
  var found = List<Offer>()
  for at, need in site.languages {
    if setup.interpreters[at] > 0 or need.voters > 0 { continue }
    found.push(Offer { lines: [:language(at)], urgency: 0, precinct, rank: (at, 0, 0) })
  }

  found
}

fn filled_with_booths(site: Precinct, setup: Setup, rules: Rules) -> Setup {
  var full = copy setup
  while fits(site, full.extended([:voting]), rules) { full.booths += 1 }
  full
}

fn is_next_desk_costly(site: Precinct, setup: Setup, rules: Rules) -> Bool {
  larger = setup.extended([:check_in])
  if not fits(site, larger, rules) { return false }
  without = group_waits(site, filled_with_booths(site, setup, rules), rules)
  with_desk = group_waits(site, filled_with_booths(site, larger, rules), rules)
  any loser, wait in with_desk {
    lost = wait - without[loser]
    lost > 300 and every other, now in without { lost > 300 + now - with_desk[other] }
  }
}

// Tries every set of stations for every group.
fn extras(site: Precinct, precinct: Size, setup: Setup, rules: Rules) -> List<Offer> {
  var found = List<Offer>()
  before = group_waits(site, setup, rules)
  for lines in subsets(staffed_lines(setup)) {
    for group, later in group_waits(site, setup.extended(lines), rules) {
      now = before[group]
      if now <= rules.target_wait_seconds or later >= now { continue }
      fifty_savings = 50 * (now - later) / lines.size
      urgency = min(now, fifty_savings)
      found.push(Offer { lines, urgency, precinct, rank: (-fifty_savings, Int(lines.size), group) })
    }
  }

  if found.any(offer => offer.lines == [:voting]) and is_next_desk_costly(site, setup, rules) {
    for edit offer in found { offer.needs_refused_booth = offer.lines.has(:check_in) }
  }

  found
}

fn offers(election: Election, stage: Stage, precinct: Size, setup: Setup) -> List<Offer> {
  site = election.precincts[precinct]
  if setup.desks == 0 {
    return if stage is :opening { to_open(site, precinct) } else { [] }
  }

  match stage {
    :opening => []
    :first_interpreters => first_interpreters(site, precinct, setup)
    :other_minimums => other_minimums(site, precinct, setup, election.rules)
    :idle_interpreters => idle_interpreters(site, precinct, setup)
    :extras => extras(site, precinct, setup, election.rules)
  }
}

// `wanted` is what every precinct would have had just then, if these lines had been granted.
pub data Refusal { stage: Stage, precinct: Size, lines: List<Line>, wanted: List<Setup> }

pub data Outcome { setups: List<Setup>, refusals: List<Refusal> }

fn best_offer(open: [Offer], refusals: [Refusal]) -> Size? {
  asked = open.filter(offer => {
    not offer.needs_refused_booth
      or refusals.any(refusal => refusal.precinct == offer.precinct and refusal.lines == [:voting])
  })

  open.find(try asked.min_by(offer => (-offer.urgency, offer.precinct, offer.rank)))
}

// In each stage, takes the best offer that's possible until there are none.
pub fn run(election: Election) -> Outcome {
  var setups = election.precincts.map(site => Setup.empty(site.languages.size))
  var refusals = List<Refusal>()
  for stage in [Stage.opening, :first_interpreters, :other_minimums, :idle_interpreters, :extras] {
    var open = List.filled_by(setups.size, at => offers(election, stage, at, setups[at])).join([])
    while best_offer(open, refusals) is some(best) {
      Offer { lines, precinct, .. } = open.remove(best)
      var wanted = copy setups
      wanted[precinct] = setups[precinct].extended(lines)
      if not is_possible(election, wanted) {
        refusals.push(Refusal { stage, precinct, lines, wanted })
        continue
      }

      setups = wanted
      open.retain(offer => offer.precinct != precinct)
      open.append(offers(election, stage, precinct, setups[precinct]))
    }
  }

  Outcome { setups, refusals }
}
