// Works out a plan's training lines, from the requests that were refused only for want of a skill.
import ./election { Election, Precinct, Rules }
import ./plan { Course, Gain, Training }
import ./requests { Situation, Stage }
import ./roles { Role, crew_for }
import ./roster { Roster }
import ./setup { Line, Setup }
import ./waits

pub type Adviser {
  election: read Election,
  suggestions: List<Suggestion> = [],
  to_retry: List<List<Line>>,  // For each precinct, the extras that training could staff.
}

// A request that these courses would have let through, and the setup that it would have made.
data Suggestion { stage: Stage, precinct: Size, setup: Setup, courses: List<Course> }

pub fn Adviser.new(election: Election) -> Adviser {
  Adviser { election, to_retry: List.filled(election.precincts.size, []) }
}

// Notes that these courses would have let a refused request through. It may ask the roster about
// larger requests too, which changes nobody's job.
pub fn Adviser.suggest(
  edit self,
  situation: Situation,
  refused: [Line],
  take courses: List<Course>,
  edit roster: Roster,
) {
  @add(situation, refused, courses)
  if situation.stage is not :extras { return }
  if refused is [line] { @to_retry[situation.precinct].push(line) }
  @suggest_other_languages(situation, refused, edit roster)
}

// Returns the extras that the precinct should ask for again, now that it has more staff. They'll be
// refused again, but training for them may be worth more than it was.
pub fn Adviser.take_lines_to_retry(edit self, precinct: Size) -> List<Line> {
  replace(edit @to_retry[precinct], [])
}

fn Adviser.add(edit self, situation: Situation, lines: [Line], take courses: List<Course>) {
  Situation { stage, precinct, setup, .. } = situation
  @suggestions.push(Suggestion { stage, precinct, setup: setup.extended(lines), courses })
}

// An extra is for one group, but training is for the precinct's worst wait, which may take
// interpreters for several languages at once. They need no space or equipment, so only the roster
// has to be asked.
fn Adviser.suggest_other_languages(
  edit self,
  situation: Situation,
  refused: [Line],
  edit roster: Roster,
) {
  site = @election.precincts[situation.precinct]
  rules = @election.rules
  for lines in with_other_languages(situation, refused, site, rules) {
    courses = roster.courses_for(situation.precinct, crew_for(site, situation.setup, lines, rules))
    if courses.is_empty() { return }  // Each set includes the one before it.
    @add(situation, lines, courses)
  }
}

// Where other languages have lines about as long, one more interpreter does little for the
// precinct's worst wait. Returns the request with more and more of the askable languages added, the
// longest line first. There are none if the request has no interpreter.
fn with_other_languages(
  situation: Situation,
  request: [Line],
  site: Precinct,
  rules: Rules,
) -> List<List<Line>> {
  now = waits.for_setup(site, situation.setup, rules)
  languages =
    situation.askable.filter(line => line is :language(_)).sorted_by(line => -now.at(line))
  own = languages.find_where(line => request.has(line)) else return []
  equipment = request.filter(line => line is :check_in | :voting)
  List.filled_by(languages.size - own, more => languages[..=own + more] + equipment)
}

// Returns the suggestions that meet a minimum, in the order they were made, and then those that
// shorten a wait, by how much. It leaves out any that the finished plan's `setups` already beat,
// and any whose precinct could do as well with no more training.
pub fn Adviser.ranked(self, setups: [Setup]) -> List<Training> {
  rules = @election.rules
  var advice = List<Training>(), savings = List<(Int, Training)>()
  for Suggestion { stage, precinct, setup, courses } in @suggestions {
    site = @election.precincts[precinct]
    if stage is not :extras {
      gain: Gain = if stage is :opening { :opens } else { :meets_minimum }
      advice.push(Training { precinct: site.id, courses, gain })
      continue
    }

    planned = setups[precinct]
    promised = waits.for_setup(site, with_later_booths(setup, planned, site, rules), rules).worst
    saved = waits.for_setup(site, planned, rules).worst - promised
    if saved > 0 {
      savings.push((saved, Training { precinct: site.id, courses, gain: :cuts_wait_to(promised) }))
    }
  }

  savings.sort_by(((saved, training)) => (-saved, training.courses.size))
  var shown = Map<Text, List<List<Role>>>()
  for (_, training) in savings {
    roles = training.courses.map(course => course.role)
    edit better = shown.get_or_insert(training.precinct, [])
    if better.any(other => includes(roles, other)) { continue }
    better.push(roles)
    advice.push(training)
  }

  advice
}

// A booth needs no staff, so training wouldn't cost a precinct those that it went on to get, unless
// a new desk took their floor space.
fn with_later_booths(wanted: Setup, planned: Setup, site: Precinct, rules: Rules) -> Setup {
  room_for = site.room_for_booths(wanted.desks, rules)
  Setup { ..wanted, booths: max(wanted.booths, min(planned.booths, room_for)) }
}

fn includes(roles: [Role], others: [Role]) -> Bool {
  others.all(role => others.count(each => each == role) <= roles.count(each => each == role))
}
