import ../election { Election, Precinct, Rules }
import ../polling { allocate }
import ../samples {
  cramped_town, crew, election_of, korean, precinct, random_election, spanish, varied_town,
  with_reserve, worker,
}
import ../setup { Line, Setup }
import ../waits
import ./figures { worst_seconds }
import ./model { group_waits, is_possible, setup_of, staffed_lines }

test "booths are shared in the way that makes the worst wait shortest" {
  precincts = [
    precinct("Elm", 50),
    precinct("Oak", 25),
    Precinct { ..precinct("Yew", 25), contests: 30 },
  ]
  booths = each(3..14)
  plan = allocate(election_of(precincts, crew(3, 6), desks: 3, booths: u32(booths)))
  var best = Int.max_value()
  for elm in 1..booths {
    for oak in 1..booths - elm {
      var longest = 0
      for at, share in [elm, oak, booths - elm - oak] {
        setup = Setup { desks: 1, booths: share, interpreters: [] }
        longest = max(longest, waits.for_setup(precincts[at], setup, Rules {}).worst)
      }

      best = min(best, longest)
    }
  }

  expect plan.assignments.map(worst_seconds).max() == best
}

test "a quiet precinct's minimum comes before a busy one's extras" {
  quiet = Precinct { ..precinct("Oak", 1), min_booths: 4 }
  plan = allocate(election_of([precinct("Elm", 500), quiet], crew(2, 4), booths: 6))
  expect plan.assignments.map(given => given.booths) == [2, 4]
}

test "extras still go out when a minimum is impossible" {
  plan = allocate(election_of([precinct("Elm", 100, [spanish(9)])], crew(1, 4)))
  expect plan.shortfalls.size == 1 and plan.assignments[0].desks == 2
}

test "a desk and a booth are added together when neither helps alone" {
  // A desk and a booth each take a minute, and the room has space for two of each.
  elm = Precinct { ..precinct("Elm", 6000), contests: 0, room_m2: 18 }
  given = allocate(election_of([elm], crew(1, 8))).assignments[0]
  expect given.desks == 2 and given.booths == 2 and given.held_back_by == [:room]
}

test "two languages with equal lines both get another interpreter" {
  elm = precinct("Elm", 50, [spanish(90), korean(90)])
  speakers = ["k0", "k1"].map(id => worker(id, [:interpreter], ["Korean"]))
  given = allocate(election_of([elm], crew(1, 2, 2) + speakers)).assignments[0]
  expect given.interpreters.map(team => team.workers.size) == [2, 2]
}

test "a spare interpreter goes to the longer wait" {
  precincts = [precinct("Elm", 50, [spanish(30)]), precinct("Oak", 50, [spanish(80)])]
  plan = allocate(election_of(precincts, crew(2, 4, 3)))
  expect plan.assignments.map(given => given.interpreters[0].workers.size) == [1, 2]
}

test "a fifth desk waits for a second supervisor, who goes to the worst wait" {
  plan = allocate(election_of([precinct("Elm", 300), precinct("Oak", 450)], crew(3, 40)))
  expect plan.assignments.map(given => given.desks) == [4, 8]
  expect plan.assignments[0].held_back_by[0] == :staff(:supervisor)
}

test "a precinct that's stuck at check-in doesn't drain the booths" {
  // This takes ten booths to keep up.
  slow_ballot = Precinct { ..precinct("Oak", 40), contests: 56 }
  plan = allocate(election_of([precinct("Elm", 200), slow_ballot], crew(2, 4), booths: 17))
  expect worst_seconds(plan.assignments[0]) > 9 * 3600
    and worst_seconds(plan.assignments[1]) < 20 * 60
}

test "extras stop at the target wait" {
  election = election_of([precinct("Elm", 100)], crew(9, 40))
  plan = allocate(Election { ..election, rules: Rules { target_wait_seconds: 600 } })
  expect 200 < worst_seconds(plan.assignments[0]) <= 600
    and plan.assignments[0].held_back_by.is_empty()
  expect plan.spare_booths > allocate(election).spare_booths
}

test "nothing is left spare that could shorten a wait" (seed: u32) {
  election = random_election(seed)
  plan = allocate(election)
  setups = plan.assignments.map(setup_of)
  expect is_possible(election, setups)
  for at, site in election.precincts {
    if plan.assignments[at].waits is none { continue }
    expect plan.assignments[at].waits == waits.for_setup(site, setups[at], election.rules)
    lines: List<Line> = [:check_in, :voting]
    for line in lines + List.filled_by(site.languages.size, language => Line.language(language)) {
      var larger = copy setups
      larger[at] = setups[at].extended([line])
      if waits.for_setup(site, larger[at], election.rules).worst
          < worst_seconds(plan.assignments[at]) {
        expect not is_possible(election, larger)
      }
    }
  }
}

fn with_target(election: Election, target_wait_seconds: u32) -> Election {
  Election { ..election, rules: Rules { ..election.rules, target_wait_seconds } }
}

// A random town, often with a target, and with a precinct where everyone needs an interpreter.
fn town_with_target(seed: Int) -> Election {
  targets: List<u32> = [0, 0, 60, 600, 3600]
  var election = with_target(random_election(seed), targets[seed % targets.size])
  edit site = election.precincts[0]
  if seed % 3 == 0 and site.languages.size > 0 {
    site.languages[0].voters += u32(site.voters() - site.languages.sum(need => Int(need.voters)))
  }

  election
}

test "nothing is left spare that could shorten any group's wait above the target" (seed: u32) {
  election =
    each(town_with_target(seed), with_reserve(town_with_target(seed), seed), cramped_town(seed))
  setups = allocate(election).assignments.map(setup_of)
  for at, site in election.precincts {
    if not setups[at].is_open() { continue }
    now = group_waits(site, setups[at], election.rules)
    for line in staffed_lines(setups[at]) {
      var larger = copy setups
      larger[at] = setups[at].extended([line])
      for group, later in group_waits(site, larger[at], election.rules) {
        if now[group] > election.rules.target_wait_seconds and later < now[group] {
          expect not is_possible(election, larger)
        }
      }
    }
  }
}

test "each extra goes to the worst wait that it can shorten, of any group anywhere" (seed: u32) {
  election = each(
    town_with_target(seed),
    varied_town(seed),
    with_reserve(town_with_target(seed), seed),
    with_reserve(varied_town(seed), seed),
    cramped_town(seed),
  )
  expect allocate(election).assignments.map(setup_of) == model.run(election).setups
}
