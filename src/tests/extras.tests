import ../election { Election, LanguageNeed, Precinct, Rules }
import ../plan { Assignment, Plan }
import ../polling { allocate }
import ../roster { Job }
import ../samples {
  can_all_be_filled, crew, election_of, precinct, random_election, spanish, worker,
}
import ../setup { Line, Setup }
import ../waits

fn worst(given: Assignment) -> Int { given.waits?.worst else panic("the precinct is open") }

test "booths are shared in the way that makes the worst wait shortest" {
  precincts = [
    precinct("Elm", 50),
    precinct("Oak", 25),
    Precinct { ..precinct("Yew", 25), contests: 30 },
  ]
  booths = each(3..14)
  plan = allocate(election_of(precincts, crew(3, 6), desks: 3, booths: u32(booths)))
  var best = Int.max_value()
  for elm in 1..booths {
    for oak in 1..booths - elm {
      var longest = 0
      for at, share in [elm, oak, booths - elm - oak] {
        setup = Setup { desks: 1, booths: share, interpreters: [] }
        longest = max(longest, waits.estimate(precincts[at], setup, Rules {}).worst)
      }

      best = min(best, longest)
    }
  }

  expect plan.assignments.map(worst).max() == best
}

test "a quiet precinct's minimum comes before a busy one's extras" {
  quiet = Precinct { ..precinct("Oak", 1), min_booths: 4 }
  plan = allocate(election_of([precinct("Elm", 500), quiet], crew(2, 4), booths: 6))
  expect plan.assignments.map(given => given.booths) == [2, 4]
}

test "extras still go out when a minimum is impossible" {
  plan = allocate(election_of([precinct("Elm", 100, [spanish(9)])], crew(1, 4)))
  expect plan.shortfalls.size == 1 and plan.assignments[0].desks == 2
}

test "a desk and a booth are added together when neither helps alone" {
  // A desk and a booth each take a minute, and the room has space for two of each.
  elm = Precinct { ..precinct("Elm", 6000), contests: 0, room_m2: 18 }
  given = allocate(election_of([elm], crew(1, 8))).assignments[0]
  expect given.desks == 2 and given.booths == 2 and given.held_back_by == [:room]
}

test "two languages with equal lines both get another interpreter" {
  elm = precinct("Elm", 50, [spanish(90), LanguageNeed { language: "Korean", voters: 90 }])
  korean = ["k0", "k1"].map(id => worker(id, [:interpreter], ["Korean"]))
  given = allocate(election_of([elm], crew(1, 2, 2) + korean)).assignments[0]
  expect given.interpreters.map(team => team.workers.size) == [2, 2]
}

test "a spare interpreter goes to the longer wait" {
  precincts = [precinct("Elm", 50, [spanish(30)]), precinct("Oak", 50, [spanish(80)])]
  plan = allocate(election_of(precincts, crew(2, 4, 3)))
  expect plan.assignments.map(given => given.interpreters[0].workers.size) == [1, 2]
}

test "a fifth desk waits for a second supervisor, who goes to the worst wait" {
  plan = allocate(election_of([precinct("Elm", 300), precinct("Oak", 450)], crew(3, 40)))
  expect plan.assignments.map(given => given.desks) == [4, 8]
  expect plan.assignments[0].held_back_by[0] == :staff(:supervisor)
}

test "a precinct that's stuck at check-in doesn't drain the booths" {
  // This takes ten booths to keep up.
  slow_ballot = Precinct { ..precinct("Oak", 40), contests: 56 }
  plan = allocate(election_of([precinct("Elm", 200), slow_ballot], crew(2, 4), booths: 17))
  expect worst(plan.assignments[0]) > 9 * 3600 and worst(plan.assignments[1]) < 20 * 60
}

test "extras stop at the target wait" {
  election = election_of([precinct("Elm", 100)], crew(9, 40))
  plan = allocate(Election { ..election, rules: Rules { target_wait_seconds: 600 } })
  expect 200 < worst(plan.assignments[0]) <= 600 and plan.assignments[0].held_back_by.is_empty()
  expect plan.spare_booths > allocate(election).spare_booths
}

fn setup_of(given: Assignment) -> Setup {
  interpreters: List<Size> = given.interpreters.map(team => team.workers.size)
  Setup { desks: given.desks, booths: given.booths, interpreters }
}

// Whether every precinct could have its setup at once, worked out from the rules alone.
fn is_possible(election: Election, setups: [Setup]) -> Bool {
  rules = election.rules
  var jobs = List<Job>()
  for precinct, setup in setups {
    site = election.precincts[precinct]
    if setup.desks * rules.desk_m2 + setup.booths * rules.booth_m2 > site.room_m2 { return false }
    for _ in 0..setup.desks * rules.clerks_per_desk { jobs.push(Job { precinct, role: :clerk }) }
    for _ in 0..setup.desks.ceil_div(rules.desks_per_supervisor) {
      jobs.push(Job { precinct, role: :supervisor })
    }

    for at, need in site.languages {
      for _ in 0..setup.interpreters[at] {
        jobs.push(Job { precinct, role: :interpreter(need.language) })
      }
    }
  }

  setups.sum(setup => setup.desks) <= election.desks
    and setups.sum(setup => setup.booths) <= election.booths
    and can_all_be_filled(election, jobs)
}

test "nothing is left spare that could shorten a wait" (seed: u32) {
  election = random_election(seed)
  plan = allocate(election)
  setups = plan.assignments.map(setup_of)
  expect is_possible(election, setups)
  for at, site in election.precincts {
    if plan.assignments[at].waits is none { continue }
    expect plan.assignments[at].waits == waits.estimate(site, setups[at], election.rules)
    lines: List<Line> = [:check_in, :voting]
    for line in lines + List.filled_by(site.languages.size, language => Line.language(language)) {
      var larger = copy setups
      larger[at] = setups[at].extended([line])
      if waits.estimate(site, larger[at], election.rules).worst < worst(plan.assignments[at]) {
        expect not is_possible(election, larger)
      }
    }
  }
}
