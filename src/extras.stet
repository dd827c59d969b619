// Which extras would help a precinct, and in what order it asks for them.
import ./election { Precinct, Rules }
import ./groups
import ./setup { Line, Setup }
import ./waits { Seconds }

// One more station for each of these lines, to shorten one group's wait. `found` is how many of the
// precinct's extras were found before it.
pub data Extra { lines: List<Line>, urgency: Seconds, worth: Seconds, found: Size }

// An extra is as urgent as the wait that it shortens, but at most this many times the relief from
// each of its stations. So a precinct that's stuck at check-in can't drain the supply of booths.
const relief_weight = 50

// `relief` is how much these stations would take off the group's `wait`.
fn Extra.new(take lines: List<Line>, wait: Seconds, relief: Seconds, found: Size) -> Extra {
  worth = relief * relief_weight / lines.size
  Extra { lines, urgency: min(wait, worth), worth, found }
}

fn Extra.has_desk(self) -> Bool { @lines.has(:check_in) }

// The lowest goes first: the most urgent, then the most relief for each station, then the smallest.
type Rank = (Int, Int, Size, Size)

fn Extra.rank(self) -> Rank { (-@urgency, -@worth, @lines.size, @found) }

// Whether these stations would shorten the wait of some group that's above the target.
pub spec fn shortens_a_wait(precinct: Precinct, setup: Setup, rules: Rules, added: [Line]) -> Bool {
  any group in groups.at(precinct, setup) {
    now = group.worst_wait(precinct, setup, rules)
    now > rules.target_wait_seconds
      and group.worst_wait(precinct, setup.extended(added), rules) < now
  }
}

// Returns the extras that the precinct would like for these lines, with its first choice first.
pub fn ranked(precinct: Precinct, setup: Setup, rules: Rules, lines: [Line]) -> List<Extra> {
  claim every extra in result { shortens_a_wait(precinct, setup, rules, extra.lines) }

  in_order(helpful(precinct, setup, rules, lines), precinct, setup, rules)
}

fn helpful(precinct: Precinct, setup: Setup, rules: Rules, lines: [Line]) -> List<Extra> {
  claim every extra in result { shortens_a_wait(precinct, setup, rules, extra.lines) }

  var extras = List<Extra>()
  for group in groups.at(precinct, setup) {
    invariant every extra in extras { shortens_a_wait(precinct, setup, rules, extra.lines) }

    wait = group.worst_wait(precinct, setup, rules)
    if wait <= rules.target_wait_seconds { continue }
    for added in combinations(group.lines().filter(line => lines.has(line))) {
      relief = wait - group.worst_wait(precinct, setup.extended(added), rules)
      if relief > 0 { extras.push(Extra(added, wait, relief, found: extras.size)) }
    }
  }

  extras
}

// Returns every set of one or more of these lines. One station at a time isn't enough, since a new
// desk may only move the line to the booths.
fn combinations(lines: [Line]) -> List<List<Line>> {
  var sets = List<List<Line>>()
  for line in lines {
    alone: List<Line> = [line]
    together = sets.map(others => others + alone)
    sets.push(alone)
    sets.append(together)
  }

  sets
}

// Extras go by rank, except that a costly desk never goes before a booth alone. A precinct that's
// granted anything asks afresh, so it only gets to the desk once it's been refused that booth.
fn in_order(
  take extras: List<Extra>,
  precinct: Precinct,
  setup: Setup,
  rules: Rules,
) -> List<Extra> {
  // Nothing is dropped, so not even a costly desk stays spare for want of asking.
  claim is_permutation(result, old extras)

  claim if is_next_desk_costly(precinct, setup, rules)
      and (old extras).any(extra => extra.lines == [:voting]) {
    every at, extra in result {
      if extra.has_desk() { result[..at].any(earlier => earlier.lines == [:voting]) }
    }
  }

  booth = booth_to_wait_for(extras, precinct, setup, rules)
  extras.sort_by(extra => extra.turn(booth))
  extras
}

// A desk that waits for a booth ranks no better than that booth, and goes after it.
fn Extra.turn(self, booth: Rank?) -> (Rank, Bool, Rank) {
  rank = @rank()
  if booth is some(awaited) and @has_desk() and rank <= awaited { return (awaited, true, rank) }
  (rank, false, rank)
}

// Returns the rank of the best booth alone, if a costly desk would otherwise go before it.
fn booth_to_wait_for(extras: [Extra], precinct: Precinct, setup: Setup, rules: Rules) -> Rank? {
  claim if is_next_desk_costly(precinct, setup, rules)
      and extras.any(extra => extra.lines == [:voting]) {
    any alone in extras {
      alone.lines == [:voting] and every extra in extras {
        if extra.has_desk() { alone.turn(result) < extra.turn(result) }
      }
    }
  }

  booth = try extras.filter(extra => extra.lines == [:voting]).map(extra => extra.rank()).min()
  is_desk_first = extras.any(extra => extra.has_desk() and extra.rank() <= booth)
  if is_desk_first and is_next_desk_costly(precinct, setup, rules) { booth } else { none }
}

// A desk is costly if it lengthens one group's wait by over this much more than it shortens any.
const costly_seconds = 300

// A desk takes floor space for good, so this compares rooms that are otherwise full of booths.
fn is_next_desk_costly(precinct: Precinct, setup: Setup, rules: Rules) -> Bool {
  without = Setup { ..setup, booths: precinct.room_for_booths(setup.desks, rules) }
  desks = setup.desks + 1
  with_desk = Setup { ..setup, desks, booths: precinct.room_for_booths(desks, rules) }
  if with_desk.booths < setup.booths { return false }  // It doesn't fit.
  var most_lost = 0, most_saved = 0
  for group in groups.at(precinct, setup) {
    change =
      group.worst_wait(precinct, with_desk, rules) - group.worst_wait(precinct, without, rules)
    most_lost = max(most_lost, change)
    most_saved = max(most_saved, -change)
  }

  most_lost - most_saved > costly_seconds
}
