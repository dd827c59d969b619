// What each precinct asks for, and whose turn comes first.
import ./election { Precinct, Rules }
import ./extras { shortens_a_wait }
import ./setup { Line, Setup }
import ./waits

// Each stage is finished at every precinct before the next one starts. An idle interpreter is the
// first for a listed language that no voter is expected to need.
pub type Stage = opening | first_interpreters | other_minimums | idle_interpreters | extras

// One more station for each of these lines, all or nothing. Urgencies are only compared within a
// stage.
pub data Request { lines: List<Line>, urgency: Int }

// All that a precinct's requests depend on, apart from the election. `askable` has the lines that
// may still be able to grow.
pub data Situation { stage: Stage, precinct: Size, setup: Setup, askable: List<Line> }

pub data Turn { urgency: Int, precinct: Size }

// Precincts are numbered in the order of their ids, so this is the published tie-break.
pub fn goes_before(a: Turn, b: Turn) -> Bool {
  claim if a.urgency != b.urgency { result == (a.urgency > b.urgency) }
  claim if a.urgency == b.urgency { result == (a.precinct < b.precinct) }

  (b.urgency, a.precinct) < (a.urgency, b.precinct)
}

pub fn lines_of(precinct: Precinct) -> List<Line> {
  var lines: List<Line> = [:check_in, :voting]
  for language in 0..precinct.languages.size { lines.push(:language(language)) }
  lines
}

// How many stations a line is short of its minimum.
pub fn missing(precinct: Precinct, setup: Setup, line: Line) -> Size {
  minimum = match line {
    :check_in => precinct.min_desks
    :voting => precinct.min_booths
    :language(_) => 1
  }

  max(minimum - setup.stations(line), 0)
}

fn is_idle(precinct: Precinct, line: Line) -> Bool {
  :language(language) = line else return false
  precinct.languages[language].voters == 0
}

spec fn is_below_minimum(precinct: Precinct, setup: Setup, line: Line) -> Bool {
  match line {
    :check_in => setup.desks < precinct.min_desks
    :voting => setup.booths < precinct.min_booths
    :language(language) => setup.interpreters.get(language) == 0
  }
}

spec fn serves_nobody(precinct: Precinct, line: Line) -> Bool {
  line is :language(language) and precinct.languages[language].voters == 0
}

// Whether this stage is one that meets the line's minimum, at an open precinct.
spec fn is_due(stage: Stage, precinct: Precinct, line: Line) -> Bool {
  match stage {
    :first_interpreters => line is :language(_) and not serves_nobody(precinct, line)
    :other_minimums => not serves_nobody(precinct, line)
    :idle_interpreters => serves_nobody(precinct, line)
    :opening | :extras => false
  }
}

// Returns what the precinct would like next, with its first choice first. `lines` are those that
// may still be able to grow.
pub fn for_stage(
  stage: Stage,
  precinct: Precinct,
  setup: Setup,
  rules: Rules,
  lines: [Line],
) -> List<Request> {
  // A closed precinct asks only to open, as urgently as it has voters.
  claim if not setup.is_open() {
    if stage is :opening {
      result is [request]
        and request.lines == [:check_in, :voting]
        and request.urgency == precinct.arrivals.sum()
    } else {
      result.is_empty()
    }
  }

  // Until the extras, an open precinct asks only for one station at a time that it's short of.
  claim if setup.is_open() and stage is not :extras {
    every request in result {
      request.lines is [line] and is_below_minimum(precinct, setup, line)
    }
  }

  // It asks for each of those that may still be had, once its stage has come.
  claim every line in lines {
    if setup.is_open()
        and is_below_minimum(precinct, setup, line)
        and is_due(stage, precinct, line) {
      any request in result { request.lines == [line] }
    }
  }

  // A first interpreter is as urgent as the number of voters who need one.
  claim if stage is :first_interpreters {
    every request in result {
      request.lines is [:language(language)]
        and request.urgency == precinct.languages[language].voters
    }
  }

  // The other minimums are as urgent as the precinct's worst wait.
  claim if stage is :other_minimums {
    every request in result {
      request.urgency == waits.for_setup(precinct, setup, rules).worst
    }
  }

  // An interpreter whom no voter needs never competes with the other minimums.
  claim if stage is :opening | :first_interpreters | :other_minimums {
    every request in result { not request.lines.any(line => serves_nobody(precinct, line)) }
  }

  // Idle interpreters are all equally urgent, so only the tie-break separates them.
  claim if stage is :idle_interpreters {
    every request in result {
      request.lines is [line] and serves_nobody(precinct, line) and request.urgency == 0
    }
  }

  // An extra is never asked for in vain.
  claim if stage is :extras {
    every request in result { shortens_a_wait(precinct, setup, rules, request.lines) }
  }

  if not setup.is_open() {
    return if stage is :opening { [to_open(precinct)] } else { [] }
  }

  short = lines.filter(line => missing(precinct, setup, line) > 0)
  needed = short.filter(line => not is_idle(precinct, line))
  match stage {
    :opening => []
    :first_interpreters => for_first_interpreters(precinct, needed)
    :other_minimums => for_other_minimums(precinct, setup, rules, needed)
    :idle_interpreters => for_idle_interpreters(precinct, short)
    :extras => for_extras(precinct, setup, rules, lines)
  }
}

// A desk is no use without a booth, nor a booth without a desk.
fn to_open(precinct: Precinct) -> Request {
  Request { lines: [:check_in, :voting], urgency: precinct.voters() }
}

fn for_first_interpreters(precinct: Precinct, short: [Line]) -> List<Request> {
  requests = short.filter_map(line => {
    :language(language) = line else return none
    Request { lines: [line], urgency: precinct.languages[language].voters }
  })

  requests.sorted_by(request => -request.urgency)
}

fn for_other_minimums(
  precinct: Precinct,
  setup: Setup,
  rules: Rules,
  short: [Line],
) -> List<Request> {
  now = waits.for_setup(precinct, setup, rules)
  short.sorted_by(line => -now.at(line)).map(line => Request { lines: [line], urgency: now.worst })
}

fn for_idle_interpreters(precinct: Precinct, short: [Line]) -> List<Request> {
  short.filter(line => is_idle(precinct, line)).map(line => Request { lines: [line], urgency: 0 })
}

fn for_extras(precinct: Precinct, setup: Setup, rules: Rules, lines: [Line]) -> List<Request> {
  wanted = extras.ranked(precinct, setup, rules, lines)
  wanted.map(extra => Request { lines: extra.lines, urgency: extra.urgency })
}
