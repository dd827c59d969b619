import random
import ./election { LanguageNeed }
import ./samples { precinct, spanish }

fn setup_of(desks: Size, booths: Size, take interpreters: List<Size> = []) -> Setup {
  Setup { desks, booths, interpreters }
}

test "a steady line has the wait that queueing theory gives" {
  // One server that's busy half of the time keeps people waiting for one service time.
  waits = for_setup(precinct("Elm", 30), setup_of(1, 1000), Rules {})
  expect waits.check_in == 60 and waits.voting == 0 and waits.worst == 60
}

test "an overloaded line grows by its backlog each hour" {
  // 6,000 voters an hour come to desks that take 3,000, so each hour adds an hour of waiting.
  waits = for_setup(precinct("Elm", 6000), setup_of(50, 1000), Rules {})
  expect waits.by_hour.map(seconds => seconds / 60) == [60, 120, 180, 240]
}

test "another desk only moves the line when the booths are the bottleneck" {
  before = for_setup(precinct("Elm", 1200), setup_of(10, 15), Rules {})
  after = for_setup(precinct("Elm", 1200), setup_of(11, 15), Rules {})
  expect after.check_in < before.check_in and after.voting > before.voting
  expect after.worst / 60 == 720 and before.worst / 60 == 720
}

test "a longer ballot makes a longer wait" {
  short = precinct("Elm", 100)
  long = Precinct { ..short, contests: 20 }
  expect for_setup(long, setup_of(3, 6), Rules {}).voting
    > for_setup(short, setup_of(3, 6), Rules {}).voting
}

test "the worst wait is that of a voter who needs an interpreter" {
  elm = precinct("Elm", 30, [spanish(24)])  // One interpreter is busy half of the time.
  waits = for_setup(elm, setup_of(100, 1000, [1]), Rules {})
  expect waits.interpreters == [300] and waits.worst == 300
  expect for_setup(elm, setup_of(100, 1000, [0]), Rules {}).worst == 0
}

test "nobody waits in an hour when nobody arrives" {
  elm = Precinct { ..precinct("Elm", 0), arrivals: [0, 600, 0] }
  waits = for_setup(elm, setup_of(1, 3), Rules {})
  expect waits.by_hour == [0, waits.worst, 0] and waits.worst > 9 * 3600
  expect for_setup(precinct("Oak", 0, [spanish(0)]), setup_of(1, 1, [1]), Rules {}).worst == 0
}

test "the largest numbers that can be given don't overflow" {
  elm = Precinct { ..precinct("Elm", 0), arrivals: List.filled(24, 65_535), contests: 65_535 }
  rules = Rules { check_in_seconds: 65_535, booth_seconds: 65_535, contest_seconds: 65_535 }
  expect for_setup(elm, setup_of(1, 1), rules).worst / 1_000_000_000_000 == 6755
}

type Few = Int where 1 <= it <= 12
type Hourly = u16 where it <= 500

test "another station never makes the worst wait longer" (
  arrivals: [Hourly; 5],
  desks: Few,
  booths: Few,
  interpreters: Few,
) {
  var elm = Precinct { ..precinct("Elm", 0), arrivals: arrivals.map(voters => u16(voters)) }
  elm.languages.push(spanish(u32(elm.voters() / 5)))
  setup = setup_of(desks, booths, [interpreters])
  larger = setup.extended([each(:check_in, :voting, :language(0))])
  expect for_setup(elm, larger, Rules {}).worst <= for_setup(elm, setup, Rules {}).worst
}

test "a rush that's let through check-in sooner isn't counted in two lines at once" {
  elm = Precinct { ..precinct("Elm", 0, [spanish(10)]), arrivals: [0, 0, 0, 51, 0] }
  expect for_setup(elm, setup_of(2, 1, [1]), Rules {}).worst
    <= for_setup(elm, setup_of(1, 1, [1]), Rules {}).worst
}

fn exponential(edit rng: random.Rng, mean: F64) -> F64 { -mean * (1.0 - rng.float()).ln() }

// Gives a voter who's ready at `ready` the next free station, and returns when that is.
fn take_turn(edit free_at: List<F64>, ready: F64, service: F64) -> F64 {
  station = free_at.find_min_by(time => time) else panic("there's a station")
  start = max(ready, free_at[station])
  free_at[station] = start + service
  start
}

// The waits of many days' voters, by the five minutes in which they arrived.
type Tally { totals: List<F64>, counts: List<F64> }

fn Tally.new(periods: Size) -> Tally {
  Tally { totals: List.filled(periods, 0.0), counts: List.filled(periods, 0.0) }
}

fn Tally.add(edit self, period: Int, wait: F64) {
  @totals[period] += wait
  @counts[period] += 1.0
}

fn Tally.worst_mean(self) -> F64 {
  var worst = 0.0
  for period, total in @totals {
    if @counts[period] > 0.0 { worst = max(worst, total / @counts[period]) }
  }

  worst
}

data CheckedIn { ready: F64, period: Int, waited: F64 }

// Returns one day's voters, in the order that they leave the desks.
fn check_in_day(
  edit rng: random.Rng,
  site: Precinct,
  desk_count: Size,
  rules: Rules,
) -> List<CheckedIn> {
  var desks = List.filled(desk_count, 0.0), voters = List<CheckedIn>()
  for period in 0..site.arrivals.size * 12 {
    if site.arrivals[period / 12] == 0 { continue }
    mean_gap = 3600.0 / F64(site.arrivals[period / 12])
    var now = F64(period * 300) + exponential(edit rng, mean_gap)
    while now < F64(period * 300 + 300) {
      service = exponential(edit rng, F64(rules.check_in_seconds))
      start = take_turn(edit desks, now, service)
      voters.push(CheckedIn { ready: start + service, period, waited: start - now })
      now += exponential(edit rng, mean_gap)
    }
  }

  voters.sorted_by(voter => voter.ready)
}

// Each is the mean wait in the worst five minutes.
data Simulated { worst: F64, check_in: F64, voting: F64, interpreters: List<F64> }

// Plays out many days voter by voter, with random arrivals and service times. Every language has to
// have an interpreter.
fn play_out(site: Precinct, setup: Setup, rules: Rules) -> Simulated {
  var rng = random.new(1)
  periods = site.arrivals.size * 12
  var check_in = Tally(periods), voting = Tally(periods)
  var interpreting = List.filled(site.languages.size, Tally(periods))

  // The last group is those who need no interpreter.
  var groups = List.filled(site.languages.size + 1, Tally(periods))
  needs = site.languages.map(need => F64(need.voters))
  shares = needs + [F64(site.voters()) - needs.sum()]
  ballot_seconds = F64(rules.booth_seconds + rules.contest_seconds * site.contests)
  for _ in 0..300 {
    var booths = List.filled(setup.booths, 0.0)
    var teams = setup.interpreters.map(count => List.filled(count, 0.0))
    for CheckedIn { ready, period, waited } in check_in_day(edit rng, site, setup.desks, rules) {
      var inside = take_turn(edit booths, ready, exponential(edit rng, ballot_seconds)) - ready
      check_in.add(period, waited)
      voting.add(period, inside)
      group = if needs.is_empty() { 0 } else { rng.weighted(shares) else panic("someone arrived") }
      if group < teams.size {
        service = exponential(edit rng, F64(rules.interpreting_seconds))
        for_interpreter = take_turn(edit teams[group], ready, service) - ready
        interpreting[group].add(period, for_interpreter)
        inside = max(inside, for_interpreter)
      }

      groups[group].add(period, waited + inside)
    }
  }

  Simulated {
    worst: groups.map(tally => tally.worst_mean()).max() else panic("there's a group"),
    check_in: check_in.worst_mean(),
    voting: voting.worst_mean(),
    interpreters: interpreting.map(tally => tally.worst_mean()),
  }
}

test "the estimate is within two minutes and a tenth of a voter-by-voter simulation" {
  elm = Precinct { ..precinct("Elm", 0), arrivals: [150, 90, 60, 180, 120] }
  desks = each(1, 2, 3, 5)
  booths = each(4, 7, 9, 14)
  simulated = play_out(elm, setup_of(desks, booths), Rules {}).worst
  estimated = F64(for_setup(elm, setup_of(desks, booths), Rules {}).worst)
  expect (estimated - simulated).abs() <= 120.0 + simulated / 10.0
}

data Site { precinct: Precinct, setup: Setup, rules: Rules }

// Enough stations for the mean hour to keep them between a third busy and twice overloaded.
fn stations_for(edit rng: random.Rng, hourly: Int, seconds: Int) -> Size {
  max((hourly * seconds * rng.between(50, 300)).ceil_div(3600 * 100), 1)
}

fn random_site(seed: Int) -> Site {
  var rng = random.new(seed)
  rules = Rules {
    check_in_seconds: rng.between(30, 120),
    interpreting_seconds: rng.between(120, 400),
    booth_seconds: rng.between(30, 120),
    contest_seconds: rng.between(5, 20),
  }

  busiest = rng.between(40, 200)
  arrivals = List.filled_by(
    rng.between(1, 6),
    _ => u16(if rng.chance(0.1) { 0 } else { rng.between(20, busiest) }),
  )
  var site = Precinct { ..precinct("Elm", 0), arrivals, contests: u16(rng.below(20)) }
  hourly = site.voters() / arrivals.size
  var setup = setup_of(
    stations_for(edit rng, hourly, rules.check_in_seconds),
    stations_for(edit rng, hourly, rules.booth_seconds + rules.contest_seconds * site.contests),
  )

  for language in ["Korean", "Spanish"] {
    if rng.chance(0.5) { continue }
    voters = site.voters() * rng.between(10, 40) / 100
    site.languages.push(LanguageNeed { language, voters: u32(voters) })
    setup.interpreters.push(
      stations_for(edit rng, voters / arrivals.size, rules.interpreting_seconds)
    )
  }

  Site { precinct: site, setup, rules }
}

// The model is an approximation, so no tight bound holds everywhere. It treats many stations as one
// fast one, and overstates a line that's barely keeping up. It understates the wait of someone who
// stands in two lines at once, by taking the longer of two means.
fn is_near(estimated: Seconds, simulated: F64) -> Bool {
  simulated * 2.0 / 3.0 - 60.0 <= F64(estimated) <= simulated * 2.0 + 60.0
}

test "on varied precincts, each line is near a simulation, and the worst is usually a little long" {
  set_time_limit(120s)
  var ratios = List<F64>()
  for seed in 0..100 {
    Site { precinct, setup, rules } = random_site(seed)
    waits = for_setup(precinct, setup, rules)
    simulated = play_out(precinct, setup, rules)
    expect is_near(waits.worst, simulated.worst)
    expect is_near(waits.check_in, simulated.check_in) and is_near(waits.voting, simulated.voting)
    for at, wait in waits.interpreters { expect is_near(wait, simulated.interpreters[at]) }
    if simulated.worst > 0.0 { ratios.push(F64(waits.worst) / simulated.worst) }
  }

  expect 1.1 <= ratios.sorted_by(ratio => ratio)[ratios.size / 2] <= 1.25
}

// Those bounds are too wide to notice a small slip, so the tests below are exact to the second.

// How long one station takes for a voter in each line: check-in, the booths, and then each
// language.
fn service_times(site: Site) -> List<Int> {
  rules = site.rules
  ballot = rules.booth_seconds + rules.contest_seconds * site.precinct.contests
  [Int(rules.check_in_seconds), ballot]
    + site.precinct.languages.map(_ => Int(rules.interpreting_seconds))
}

// What part of the voters a line has, and the time between two leaving it while it's busy.
data Flow { share: F64, gap: F64 }

fn flows(site: Site) -> List<Flow> {
  voters = F64(max(site.precinct.voters(), 1))
  shares = [1.0, 1.0] + site.precinct.languages.map(need => F64(need.voters) / voters)
  stations = [site.setup.desks, site.setup.booths] + site.setup.interpreters
  times = service_times(site)
  List.filled_by(times.size, line => Flow {
    share: shares[line],
    gap: F64(times[line]) / F64(stations[line]),
  })
}

fn line_waits(waits: Waits) -> List<Seconds> { [waits.check_in, waits.voting] + waits.interpreters }

fn is_within_a_second(seconds: Seconds, exact: F64) -> Bool { (F64(seconds) - exact).abs() <= 1.0 }

test "on a long, steady day, every line settles at the wait that queueing theory gives" (
  seed: u32,
) {
  var site = random_site(seed)
  hourly = 10 + seed % 200
  site.precinct.arrivals = List.filled(24, u16(hourly))
  for at, edit need in site.precinct.languages { need.voters = u32(24 * hourly / (3 + at)) }

  // With three times the stations that it needs, no line takes long to settle.
  times = service_times(site)
  stations: List<Size> = times.map(seconds => (hourly * seconds * 3).ceil_div(3600))
  site.setup = setup_of(stations[0], stations[1], copy stations[2..])
  expected = flows(site).map(flow => {
    busy = F64(hourly) * flow.share * flow.gap / 3600.0
    flow.gap * busy / (1.0 - busy)
  })

  waits = for_setup(site.precinct, site.setup, site.rules)
  for line, wait in line_waits(waits) { expect is_within_a_second(wait, expected[line]) }
  inside = expected[1..].max_by(wait => wait) else panic("there's a line for the booths")
  expect is_within_a_second(waits.worst, expected[0] + inside)
}

test "no hour's wait is less than the work that has piled up, however evenly voters come" (
  seed: u32,
) {
  site = random_site(seed)
  waits = for_setup(site.precinct, site.setup, site.rules)
  for flow in flows(site) {
    var backlog = 0.0
    for hour, voters in site.precinct.arrivals {
      backlog = max(backlog + F64(voters) * flow.share * flow.gap - 3600.0, 0.0)
      if voters > 0 { expect F64(waits.by_hour[hour]) >= backlog - 1.0 }
    }
  }
}

// Finds the wait after a batch by halving, from the equation that waits.stet solves as a quadratic.
fn settled_wait(backlog: F64, span: F64, gap: F64) -> F64 {
  var low = 0.0, high = backlog
  for _ in 0..60 {
    wait = (low + high) / 2.0
    if wait + span * wait / (gap + wait) < backlog { low = wait } else { high = wait }
  }

  low
}

// A plain version of the model. Returns the wait in each line, for each five minutes' voters.
fn modeled_batches(site: Site) -> List<List<F64>> {
  lines = flows(site)
  var batches = List<List<F64>>(), before = List.filled(lines.size, 0.0)
  for batch in 0..site.precinct.arrivals.size * 12 {
    voters = F64(site.precinct.arrivals[batch / 12]) / 12.0
    var after = List<F64>()
    for line, flow in lines {
      span = if line == 0 { 300.0 } else { 300.0 + after[0] - before[0] }
      after.push(settled_wait(before[line] + voters * flow.share * flow.gap, span, flow.gap))
    }

    batches.push(after.map(wait => if voters > 0.0 { wait } else { 0.0 }))
    before = after
  }

  batches
}

fn longest(waits: [F64]) -> F64 { waits.max_by(wait => wait) else panic("there's a wait") }

test "every wait agrees with a plain version of the model" (seed: u32) {
  site = random_site(seed)
  waits = for_setup(site.precinct, site.setup, site.rules)
  batches = modeled_batches(site)
  for line, wait in line_waits(waits) {
    expect is_within_a_second(wait, longest(batches.map(batch => batch[line])))
  }

  totals = batches.map(batch => batch[0] + longest(batch[1..]))
  expect is_within_a_second(waits.worst, longest(totals))
  expect waits.by_hour.size == site.precinct.arrivals.size
  for hour, wait in waits.by_hour {
    expect is_within_a_second(wait, longest(totals[12 * hour..12 * hour + 12]))
  }
}

test "another station never makes any hour's wait longer, under any rules" (seed: u32) {
  Site { precinct, setup, rules } = random_site(seed)
  now = for_setup(precinct, setup, rules)
  languages = List.filled_by(setup.interpreters.size, language => Line.language(language))
  for line in languages + [:check_in, :voting] {
    for hour, wait in for_setup(precinct, setup.extended([line]), rules).by_hour {
      expect wait <= now.by_hour[hour]
    }
  }
}
