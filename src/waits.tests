import random
import ./samples { precinct, spanish }

fn setup_of(desks: Size, booths: Size, take interpreters: List<Size> = []) -> Setup {
  Setup { desks, booths, interpreters }
}

test "a steady line has the wait that queueing theory gives" {
  // One server that's busy half of the time keeps people waiting for one service time.
  waits = estimate(precinct("Elm", 30), setup_of(1, 1000), Rules {})
  expect waits.check_in == 60 and waits.voting == 0 and waits.worst == 60
}

test "an overloaded line grows by its backlog each hour" {
  // 6,000 voters an hour come to desks that take 3,000, so each hour adds an hour of waiting.
  waits = estimate(precinct("Elm", 6000), setup_of(50, 1000), Rules {})
  expect waits.by_hour.map(seconds => seconds / 60) == [60, 120, 180, 240]
}

test "another desk only moves the line when the booths are the bottleneck" {
  before = estimate(precinct("Elm", 1200), setup_of(10, 15), Rules {})
  after = estimate(precinct("Elm", 1200), setup_of(11, 15), Rules {})
  expect after.check_in < before.check_in and after.voting > before.voting
  expect after.worst / 60 == 720 and before.worst / 60 == 720
}

test "a longer ballot makes a longer wait" {
  short = precinct("Elm", 100)
  long = Precinct { ..short, contests: 20 }
  expect estimate(long, setup_of(3, 6), Rules {}).voting
    > estimate(short, setup_of(3, 6), Rules {}).voting
}

test "the worst wait is that of a voter who needs an interpreter" {
  elm = precinct("Elm", 30, [spanish(24)])  // One interpreter is busy half of the time.
  waits = estimate(elm, setup_of(100, 1000, [1]), Rules {})
  expect waits.interpreters == [300] and waits.worst == 300
  expect estimate(elm, setup_of(100, 1000, [0]), Rules {}).worst == 0
}

test "nobody waits in an hour when nobody arrives" {
  elm = Precinct { ..precinct("Elm", 0), arrivals: [0, 600, 0] }
  waits = estimate(elm, setup_of(1, 3), Rules {})
  expect waits.by_hour == [0, waits.worst, 0] and waits.worst > 9 * 3600
  expect estimate(precinct("Oak", 0, [spanish(0)]), setup_of(1, 1, [1]), Rules {}).worst == 0
}

test "the largest numbers that can be given don't overflow" {
  elm = Precinct { ..precinct("Elm", 0), arrivals: List.filled(24, 65_535), contests: 65_535 }
  rules = Rules { check_in_seconds: 65_535, booth_seconds: 65_535, contest_seconds: 65_535 }
  expect estimate(elm, setup_of(1, 1), rules).worst / 1_000_000_000_000 == 6755
}

type Few = Int where 1 <= it <= 12
type Hourly = u16 where it <= 500

test "another station never makes the worst wait longer" (
  arrivals: [Hourly; 5],
  desks: Few,
  booths: Few,
  interpreters: Few,
) {
  var elm = Precinct { ..precinct("Elm", 0), arrivals: arrivals.map(voters => u16(voters)) }
  elm.languages.push(spanish(u32(elm.voters() / 5)))
  setup = setup_of(desks, booths, [interpreters])
  larger = setup.extended([each(:check_in, :voting, :language(0))])
  expect estimate(elm, larger, Rules {}).worst <= estimate(elm, setup, Rules {}).worst
}

test "a rush that's let through check-in sooner isn't counted in two lines at once" {
  elm = Precinct { ..precinct("Elm", 0, [spanish(10)]), arrivals: [0, 0, 0, 51, 0] }
  expect estimate(elm, setup_of(2, 1, [1]), Rules {}).worst
    <= estimate(elm, setup_of(1, 1, [1]), Rules {}).worst
}

fn exponential(edit rng: random.Rng, mean: F64) -> F64 { -mean * (1.0 - rng.float()).ln() }

// Gives a voter who's ready at `ready` the next free station, and returns when that is.
fn take_turn(edit free_at: List<F64>, ready: F64, service: F64) -> F64 {
  station = free_at.find_min_by(time => time) else panic("there's a station")
  start = max(ready, free_at[station])
  free_at[station] = start + service
  start
}

// Plays out many days voter by voter, with random arrivals and service times, and returns the mean
// wait in the worst five minutes.
fn simulated_worst(arrivals: [u16], desk_count: Size, booth_count: Size) -> F64 {
  var rng = random.new(1)
  var totals = List.filled(arrivals.size * 12, 0.0), counts = copy totals
  for _ in 0..300 {
    var desks = List.filled(desk_count, 0.0), booths = List.filled(booth_count, 0.0)
    var checked_in = List<(F64, Int, F64)>()
    for period in 0..totals.size {
      mean_gap = 3600.0 / F64(arrivals[period / 12])
      var now = F64(period * 300) + exponential(edit rng, mean_gap)
      while now < F64(period * 300 + 300) {
        service = exponential(edit rng, 60.0)
        start = take_turn(edit desks, now, service)
        checked_in.push((start + service, period, start - now))
        now += exponential(edit rng, mean_gap)
      }
    }

    checked_in.sort_by(voter => voter.0)
    for (ready, period, waited) in checked_in {
      totals[period] += waited + take_turn(edit booths, ready, exponential(edit rng, 180.0)) - ready
      counts[period] += 1.0
    }
  }

  var worst = 0.0
  for period, total in totals { worst = max(worst, total / counts[period]) }
  worst
}

test "the estimate is within two minutes and a tenth of a voter-by-voter simulation" {
  elm = Precinct { ..precinct("Elm", 0), arrivals: [150, 90, 60, 180, 120] }
  desks = each(1, 2, 3, 5)
  booths = each(4, 7, 9, 14)
  simulated = simulated_worst(elm.arrivals, desks, booths)
  estimated = F64(estimate(elm, setup_of(desks, booths), Rules {}).worst)
  expect (estimated - simulated).abs() <= 120.0 + simulated / 10.0
}
