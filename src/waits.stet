// Estimates how long voters stand in line.
//
// The day's voters are followed in batches, one for each five minutes of arrivals. A batch waits at
// check-in and then for a booth. Those who need an interpreter keep their place in the line for the
// booths while they wait for one. Each line is a pointwise stationary fluid queue, which covers
// both the backlog of a rush and the lines that form by chance when there's capacity to spare.
//
// The library's `estimate` is in waits_by_hand.stet.
part waits_by_hand

import json { Json }
import unicode
import ./election { Name, Precinct, Rules, first_repeat }
import ./promises
import ./setup { Line, Setup }

pub type Seconds = Int where it >= 0

// Each of these is the longest expected wait of the day. Time that's spent being served isn't
// counted. The lines may peak at different times, so they needn't add up to `worst`.
pub data Waits is Json {
  worst: Seconds,          // All of one voter's lines together, for whoever waits longest.
  by_hour: List<Seconds>,  // The same, for the voters who arrive in each hour.
  check_in: Seconds,
  voting: Seconds,
  interpreters: List<Seconds>,  // For each of the precinct's languages.
}

pub fn Waits.at(self, line: Line) -> Seconds {
  match line {
    :check_in => @check_in
    :voting => @voting
    :language(language) => @interpreters[language]
  }
}

const batches_per_hour = 12
const batch_seconds = 3600.0 / F64(batches_per_hour)

// `gap` is the time between two voters leaving while every station is busy.
type Queue { gap: F64, wait: F64 = 0.0, longest: F64 = 0.0 }

fn Queue.new(service_seconds: Int, stations: Int) -> Queue {
  Queue { gap: F64(service_seconds) / F64(stations) }
}

// Takes in a batch that joins over `span` seconds, and returns how long its last voter waits.
//
// With a wait of w, the stations are busy for w / (gap + w) of the time. So the new wait solves
// w = backlog - span * w / (gap + w), which is a quadratic.
fn Queue.join(edit self, voters: F64, span: F64) -> F64 {
  backlog = @wait + voters * @gap
  slack = @gap + span - backlog
  root = (slack * slack + 4.0 * backlog * @gap).sqrt()

  // These are equal, but each avoids subtracting two numbers that are almost the same.
  @wait = if slack > 0.0 { 2.0 * backlog * @gap / (root + slack) } else { (root - slack) / 2.0 }
  if voters == 0.0 { return 0.0 }
  @longest = max(@longest, @wait)
  @wait
}

// `share` is the part of the precinct's voters who join this line.
type LanguageQueue { share: F64, queue: Queue }

// A language with no interpreter has no line to join. That's a shortfall and not a wait.
fn language_queues(precinct: Precinct, setup: Setup, rules: Rules) -> List<LanguageQueue?> {
  List.filled_by(precinct.languages.size, language => {
    voters = precinct.languages[language].voters
    interpreters = setup.interpreters[language]
    if voters == 0 or interpreters == 0 { return none }
    LanguageQueue {
      share: F64(voters) / F64(precinct.voters()),
      queue: Queue(rules.interpreting_seconds, interpreters),
    }
  })
}

fn whole_seconds(seconds: F64) -> Seconds {
  seconds.round().to_int() else panic("the input's ranges keep a wait far below 2^63 seconds")
}

// The setup's languages, and the result's, are in the precinct's own order.
pub fn for_setup(precinct: Precinct, setup: Setup, rules: Rules) -> Waits {
  require setup.is_open(), setup.interpreters.size == precinct.languages.size
  require precinct.languages.all(need => need.voters <= precinct.voters())

  ballot_seconds = rules.booth_seconds + rules.contest_seconds * precinct.contests
  var check_in = Queue(rules.check_in_seconds, setup.desks)
  var voting = Queue(ballot_seconds, setup.booths)
  var languages = language_queues(precinct, setup, rules)
  var by_hour = List<Seconds>(), worst: Seconds = 0
  for hourly in precinct.arrivals {
    voters = F64(hourly) / F64(batches_per_hour)
    var longest = 0.0
    for _ in 0..batches_per_hour {
      wait_before = check_in.wait
      at_desk = check_in.join(voters, batch_seconds)

      // A growing line at check-in spreads the batch out, and a shrinking one bunches it up.
      span = batch_seconds + check_in.wait - wait_before
      var inside = voting.join(voters, span)
      for edit language in languages {
        if edit language is some(line) {
          inside = max(inside, line.queue.join(voters * line.share, span))
        }
      }

      longest = max(longest, at_desk + inside)
    }

    by_hour.push(whole_seconds(longest))
    worst = max(worst, whole_seconds(longest))
  }

  Waits {
    worst,
    by_hour,
    check_in: whole_seconds(check_in.longest),
    voting: whole_seconds(voting.longest),
    interpreters: languages.map(line => whole_seconds(line?.queue.longest else 0.0)),
  }
}
