// What each precinct asks for, and whose turn comes first.
import ./election { Precinct, Rules }
import ./setup { Line, Setup }
import ./waits

// Each stage is finished at every precinct before the next one starts.
pub type Stage = opening | first_interpreters | other_minimums

// One more station for each of these lines, all or nothing. Urgencies are only compared within a
// stage.
pub data Request { lines: List<Line>, urgency: Int }

pub data Turn { urgency: Int, precinct: Size }

// Precincts are numbered in the order of their ids, so this is the published tie-break.
pub fn goes_before(a: Turn, b: Turn) -> Bool {
  claim if a.urgency != b.urgency { result == (a.urgency > b.urgency) }
  claim if a.urgency == b.urgency { result == (a.precinct < b.precinct) }

  (b.urgency, a.precinct) < (a.urgency, b.precinct)
}

pub fn lines_of(precinct: Precinct) -> List<Line> {
  var lines: List<Line> = [:check_in, :voting]
  for language in 0..precinct.languages.size { lines.push(:language(language)) }
  lines
}

// How many stations a line is short of its minimum.
pub fn missing(precinct: Precinct, setup: Setup, line: Line) -> Size {
  minimum = match line {
    :check_in => precinct.min_desks
    :voting => precinct.min_booths
    :language(_) => 1
  }

  max(minimum - setup.stations(line), 0)
}

// Returns what the precinct would like next, with its first choice first. `lines` are those that
// may still be able to grow.
pub fn for_stage(
  stage: Stage,
  precinct: Precinct,
  setup: Setup,
  rules: Rules,
  lines: [Line],
) -> List<Request> {
  if not setup.is_open() {
    return if stage is :opening { [to_open(precinct)] } else { [] }
  }

  short = lines.filter(line => missing(precinct, setup, line) > 0)
  match stage {
    :opening => []
    :first_interpreters => for_first_interpreters(precinct, short)
    :other_minimums => for_other_minimums(precinct, setup, rules, short)
  }
}

// A desk is no use without a booth, nor a booth without a desk.
fn to_open(precinct: Precinct) -> Request {
  Request { lines: [:check_in, :voting], urgency: precinct.voters() }
}

fn for_first_interpreters(precinct: Precinct, short: [Line]) -> List<Request> {
  requests = short.filter_map(line => {
    :language(language) = line else return none
    Request { lines: [line], urgency: precinct.languages[language].voters }
  })

  requests.sorted_by(request => -request.urgency)
}

fn for_other_minimums(
  precinct: Precinct,
  setup: Setup,
  rules: Rules,
  short: [Line],
) -> List<Request> {
  now = waits.estimate(precinct, setup, rules)
  short.sorted_by(line => -now.at(line)).map(line => Request { lines: [line], urgency: now.worst })
}
