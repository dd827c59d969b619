// What each precinct asks for, and whose turn comes first.
import ./election { Precinct, Rules }
import ./groups
import ./setup { Line, Setup }
import ./waits { Seconds }

// Each stage is finished at every precinct before the next one starts. An idle interpreter is the
// first for a listed language that no voter is expected to need.
pub type Stage = opening | first_interpreters | other_minimums | idle_interpreters | extras

// One more station for each of these lines, all or nothing. Urgencies are only compared within a
// stage.
pub data Request { lines: List<Line>, urgency: Int }

fn Request.has_desk(self) -> Bool { @lines.has(:check_in) }

// All that a precinct's requests depend on, apart from the election. `askable` has the lines that
// may still be able to grow.
pub data Situation { stage: Stage, precinct: Size, setup: Setup, askable: List<Line> }

pub data Turn { urgency: Int, precinct: Size }

// Precincts are numbered in the order of their ids, so this is the published tie-break.
pub fn goes_before(a: Turn, b: Turn) -> Bool {
  claim if a.urgency != b.urgency { result == (a.urgency > b.urgency) }
  claim if a.urgency == b.urgency { result == (a.precinct < b.precinct) }

  (b.urgency, a.precinct) < (a.urgency, b.precinct)
}

pub fn lines_of(precinct: Precinct) -> List<Line> {
  var lines: List<Line> = [:check_in, :voting]
  for language in 0..precinct.languages.size { lines.push(:language(language)) }
  lines
}

// How many stations a line is short of its minimum.
pub fn missing(precinct: Precinct, setup: Setup, line: Line) -> Size {
  minimum = match line {
    :check_in => precinct.min_desks
    :voting => precinct.min_booths
    :language(_) => 1
  }

  max(minimum - setup.stations(line), 0)
}

fn is_idle(precinct: Precinct, line: Line) -> Bool {
  :language(language) = line else return false
  precinct.languages[language].voters == 0
}

spec fn is_below_minimum(precinct: Precinct, setup: Setup, line: Line) -> Bool {
  match line {
    :check_in => setup.desks < precinct.min_desks
    :voting => setup.booths < precinct.min_booths
    :language(language) => setup.interpreters.get(language) == 0
  }
}

spec fn serves_nobody(precinct: Precinct, line: Line) -> Bool {
  line is :language(language) and precinct.languages[language].voters == 0
}

// Whether this stage is one that meets the line's minimum, at an open precinct.
spec fn is_due(stage: Stage, precinct: Precinct, line: Line) -> Bool {
  match stage {
    :first_interpreters => line is :language(_) and not serves_nobody(precinct, line)
    :other_minimums => not serves_nobody(precinct, line)
    :idle_interpreters => serves_nobody(precinct, line)
    :opening | :extras => false
  }
}

// Whether these stations would shorten the wait of some group that's above the target.
spec fn shortens_a_wait(precinct: Precinct, setup: Setup, rules: Rules, added: [Line]) -> Bool {
  any group in groups.at(precinct, setup) {
    now = group.worst_wait(precinct, setup, rules)
    now > rules.target_wait_seconds
      and group.worst_wait(precinct, setup.extended(added), rules) < now
  }
}

// Returns what the precinct would like next, with its first choice first. `lines` are those that
// may still be able to grow.
pub fn for_stage(
  stage: Stage,
  precinct: Precinct,
  setup: Setup,
  rules: Rules,
  lines: [Line],
) -> List<Request> {
  // A closed precinct asks only to open, as urgently as it has voters.
  claim if not setup.is_open() {
    if stage is :opening {
      result is [request]
        and request.lines == [:check_in, :voting]
        and request.urgency == precinct.arrivals.sum()
    } else {
      result.is_empty()
    }
  }

  // Until the extras, an open precinct asks only for one station at a time that it's short of.
  claim if setup.is_open() and stage is not :extras {
    every request in result {
      request.lines is [line] and is_below_minimum(precinct, setup, line)
    }
  }

  // It asks for each of those that may still be had, once its stage has come.
  claim every line in lines {
    if setup.is_open()
        and is_below_minimum(precinct, setup, line)
        and is_due(stage, precinct, line) {
      any request in result { request.lines == [line] }
    }
  }

  // A first interpreter is as urgent as the number of voters who need one.
  claim if stage is :first_interpreters {
    every request in result {
      request.lines is [:language(language)]
        and request.urgency == precinct.languages[language].voters
    }
  }

  // The other minimums are as urgent as the precinct's worst wait.
  claim if stage is :other_minimums {
    every request in result {
      request.urgency == waits.for_setup(precinct, setup, rules).worst
    }
  }

  // An interpreter whom no voter needs never competes with the other minimums.
  claim if stage is :opening | :first_interpreters | :other_minimums {
    every request in result { not request.lines.any(line => serves_nobody(precinct, line)) }
  }

  // Idle interpreters are all equally urgent, so only the tie-break separates them.
  claim if stage is :idle_interpreters {
    every request in result {
      request.lines is [line] and serves_nobody(precinct, line) and request.urgency == 0
    }
  }

  // An extra is never asked for in vain.
  claim if stage is :extras {
    every request in result { shortens_a_wait(precinct, setup, rules, request.lines) }
  }

  if not setup.is_open() {
    return if stage is :opening { [to_open(precinct)] } else { [] }
  }

  short = lines.filter(line => missing(precinct, setup, line) > 0)
  needed = short.filter(line => not is_idle(precinct, line))
  match stage {
    :opening => []
    :first_interpreters => for_first_interpreters(precinct, needed)
    :other_minimums => for_other_minimums(precinct, setup, rules, needed)
    :idle_interpreters => for_idle_interpreters(precinct, short)
    :extras => with_booth_before_costly_desk(
      for_extras(precinct, setup, rules, lines),
      precinct,
      setup,
      rules,
    )
  }
}

// A desk is no use without a booth, nor a booth without a desk.
fn to_open(precinct: Precinct) -> Request {
  Request { lines: [:check_in, :voting], urgency: precinct.voters() }
}

fn for_first_interpreters(precinct: Precinct, short: [Line]) -> List<Request> {
  requests = short.filter_map(line => {
    :language(language) = line else return none
    Request { lines: [line], urgency: precinct.languages[language].voters }
  })

  requests.sorted_by(request => -request.urgency)
}

fn for_other_minimums(
  precinct: Precinct,
  setup: Setup,
  rules: Rules,
  short: [Line],
) -> List<Request> {
  now = waits.for_setup(precinct, setup, rules)
  short.sorted_by(line => -now.at(line)).map(line => Request { lines: [line], urgency: now.worst })
}

fn for_idle_interpreters(precinct: Precinct, short: [Line]) -> List<Request> {
  short.filter(line => is_idle(precinct, line)).map(line => Request { lines: [line], urgency: 0 })
}

// Asks only for what would shorten some group's wait, starting with the most urgent, and then with
// the most relief for each station.
fn for_extras(precinct: Precinct, setup: Setup, rules: Rules, lines: [Line]) -> List<Request> {
  claim every request in result { shortens_a_wait(precinct, setup, rules, request.lines) }

  var helpful = List<Extra>()
  for group in groups.at(precinct, setup) {
    invariant every extra in helpful { shortens_a_wait(precinct, setup, rules, extra.lines) }

    wait = group.worst_wait(precinct, setup, rules)
    if wait <= rules.target_wait_seconds { continue }
    for added in combinations(group.lines().filter(line => lines.has(line))) {
      relief = wait - group.worst_wait(precinct, setup.extended(added), rules)
      if relief > 0 { helpful.push(Extra { lines: added, wait, relief }) }
    }
  }

  helpful.sort_by(extra => (-extra.urgency(), -extra.worth(), extra.lines.size))
  helpful.map(extra => Request { lines: extra.lines, urgency: extra.urgency() })
}

// Moves each request for a costly desk behind the one for a booth alone, if there is one. A
// precinct that's granted anything asks afresh, so it only gets that far once it's been refused the
// booth.
fn with_booth_before_costly_desk(
  take wanted: List<Request>,
  precinct: Precinct,
  setup: Setup,
  rules: Rules,
) -> List<Request> {
  // Nothing is dropped, so not even a costly desk stays spare for want of asking.
  claim is_permutation(result, old wanted)

  claim if is_next_desk_costly(precinct, setup, rules)
      and (old wanted).any(request => request.lines == [:voting]) {
    every at, request in result {
      if request.has_desk() { result[..at].any(earlier => earlier.lines == [:voting]) }
    }
  }

  booth = wanted.find_where(request => request.lines == [:voting]) else return wanted
  desks = wanted[..booth].filter(request => request.has_desk())
  if desks.is_empty() or not is_next_desk_costly(precinct, setup, rules) { return wanted }
  wanted[..=booth].filter(request => not request.has_desk()) + desks + wanted[booth + 1..]
}

// A desk is costly if it lengthens one group's wait by over this much more than it shortens any.
const costly_seconds = 300

// A desk takes floor space for good, so this compares rooms that are otherwise full of booths.
fn is_next_desk_costly(precinct: Precinct, setup: Setup, rules: Rules) -> Bool {
  without = Setup { ..setup, booths: precinct.room_for_booths(setup.desks, rules) }
  desks = setup.desks + 1
  with_desk = Setup { ..setup, desks, booths: precinct.room_for_booths(desks, rules) }
  if with_desk.booths < setup.booths { return false }  // It doesn't fit.
  var most_lost = 0, most_saved = 0
  for group in groups.at(precinct, setup) {
    change =
      group.worst_wait(precinct, with_desk, rules) - group.worst_wait(precinct, without, rules)
    most_lost = max(most_lost, change)
    most_saved = max(most_saved, -change)
  }

  most_lost - most_saved > costly_seconds
}

// `relief` is how much these stations would take off one group's `wait`.
data Extra { lines: List<Line>, wait: Seconds, relief: Seconds }

// A request is as urgent as the wait that it shortens, but at most this many times the relief from
// each of its stations. So a precinct that's stuck at check-in can't drain the supply of booths.
const relief_weight = 50

fn Extra.worth(self) -> Int { @relief * relief_weight / @lines.size }

fn Extra.urgency(self) -> Int { min(@wait, @worth()) }

// Returns every set of one or more of these lines. One station at a time isn't enough, since a new
// desk may only move the line to the booths.
fn combinations(lines: [Line]) -> List<List<Line>> {
  var sets = List<List<Line>>()
  for line in lines {
    alone: List<Line> = [line]
    together = sets.map(others => others + alone)
    sets.push(alone)
    sets.append(together)
  }

  sets
}
