import ../election { Election, Place, Precinct, Rules, Worker }
import ../plan { Obstacle, Plan, Shortfall }
import ../polling { allocate }
import ../roles { Job }
import ../samples {
  all_day, blanket_town, crew, election_of, precinct, random_election, small_town, spanish,
  unfilled, varied_town, with_reserve, worker,
}
import ../setup { Line, Setup }
import ./figures { equipment, worst_minutes }
import ./model { Refusal, is_for_nobody, is_possible, setup_of }

test "an election with no precincts leaves everything spare" {
  plan = allocate(election_of([], crew(1, 1), 3, 4))
  expect plan.spare_workers == ["c0", "s0"] and plan.spare_desks == 3 and plan.spare_booths == 4
}

test "a precinct gets its minimums even if nobody is expected" {
  elm = Precinct { ..precinct("Elm", 0, [spanish(0)]), min_desks: 5, min_booths: 3 }
  plan = allocate(election_of([elm], crew(3, 11, 2)))
  [given] = plan.assignments else panic("there's one precinct")
  expect given.desks == 5 and given.booths == 3 and plan.shortfalls.is_empty()
  expect given.supervisors.size == 2 and given.clerks.size == 10
  expect given.interpreters[0].workers == ["i0"]
}

test "the only supervisor opens the busier precinct, and the other is given nothing" {
  plan =
    allocate(election_of([precinct("Elm", 10, [spanish(5)]), precinct("Oak", 20)], crew(1, 4, 1)))
  elm = plan.assignments[0]
  expect elm.desks == 0 and elm.booths == 0 and elm.clerks.is_empty() and elm.waits is none
  expect plan.shortfalls.map(short => short.need) == [:desks, :booths, :interpreter("Spanish")]
  expect plan.shortfalls.all(
    short => short.precinct == "Elm" and short.obstacle == :staff(:supervisor)
  )
}

test "every precinct opens before any gets a second required desk" {
  large = Precinct { ..precinct("Elm", 500), min_desks: 3 }
  plan = allocate(election_of([large, precinct("Oak", 1)], crew(2, 8), desks: 2))
  expect plan.assignments.map(given => given.desks) == [1, 1]
  expect plan.shortfalls
    == [Shortfall { precinct: "Elm", need: :desks, missing: 2, obstacle: :desks }]
}

test "the only interpreter goes where the most voters need one" {
  precincts = [precinct("Elm", 200, [spanish(10)]), precinct("Oak", 20, [spanish(30)])]
  plan = allocate(election_of(precincts, crew(2, 4, 1)))
  expect plan.assignments.map(given => given.interpreters[0].workers.size) == [0, 1]
  expect plan.shortfalls[0].obstacle == :staff(:interpreter("Spanish"))
}

test "the last required booth goes to the worse wait" {
  precincts =
    [precinct("Elm", 30), precinct("Oak", 50)].map(site => Precinct { ..site, min_booths: 2 })
  plan = allocate(election_of(precincts, crew(2, 4), booths: 3))
  expect plan.assignments.map(given => given.booths) == [1, 2]
}

test "a minimum that doesn't fit the room is reported" {
  elm = Precinct { ..precinct("Elm", 10), room_m2: 14, min_booths: 5 }
  expect allocate(election_of([elm], crew(1, 2))).shortfalls
    == [Shortfall { precinct: "Elm", need: :booths, missing: 3, obstacle: :room }]
}

test "a supervisor who could go anywhere is kept for the remote precinct" {
  remote = Precinct { ..precinct("Oak", 10), place: Place { x: 9000, y: 0 } }
  local = Worker { ..worker("zed", [:supervisor]), max_travel_m: 1000 }
  plan = allocate(election_of([precinct("Elm", 100), remote], crew(1, 4) + [local]))
  expect plan.assignments.map(given => given.supervisors) == [["zed"], ["s0"]]
}

// Why Elm stays closed, when it has two clerks and no supervisor.
fn reasons_for_closing(room_m2: u16, desks: u32, booths: u32) -> List<Obstacle> {
  elm = Precinct { ..all_day("Elm", 100), room_m2 }
  plan = allocate(election_of([elm], crew(0, 2), desks, booths))
  expect equipment(plan) == [(0, 0)]
  plan.shortfalls.map(short => short.obstacle)
}

test "the reason that's given is floor space, then desks, then booths, and then staff" {
  expect reasons_for_closing(8, 0, 0) == [:room, :room]
  expect reasons_for_closing(9, 0, 0) == [:desks, :desks]
  expect reasons_for_closing(9, 1, 0) == [:booths, :booths]
  expect reasons_for_closing(9, 1, 1) == [:staff(:supervisor), :staff(:supervisor)]
}

test "the busiest precinct opens, though its clerks could have opened two others" {
  precincts = [
    all_day("A", 100),
    Precinct { ..all_day("B", 99), place: Place { x: 1000, y: 0 } },
    Precinct { ..all_day("C", 99), place: Place { x: -1000, y: 0 } },
  ]
  clerks = [500, 1200, -500, -1200].map(x => Worker {
    ..worker("c{x}", [:clerk]),
    home: Place { x, y: 0 },
    max_travel_m: 600,
  })

  plan = allocate(small_town(precincts, crew(3, 0) + clerks))
  expect equipment(plan) == [(1, 17), (0, 0), (0, 0)]
  expect plan.shortfalls.map(short => short.precinct) == ["B", "B", "C", "C"]
  expect plan.shortfalls.all(short => short.obstacle == :staff(:clerk))
}

test "a precinct that expects no voters opens with the clerks of another's required desk" {
  elm = Precinct { ..all_day("Elm", 100), min_desks: 2 }
  plan = allocate(small_town([elm, all_day("Ash", 0)], crew(2, 4)))
  expect equipment(plan) == [(1, 1), (1, 17)] and worst_minutes(plan.assignments[1]) == "406.8"
  expect plan.shortfalls
    == [Shortfall { precinct: "Elm", need: :desks, missing: 1, obstacle: :staff(:clerk) }]
}

// The setup that has just the precinct's minimums.
fn minimum_of(site: Precinct) -> Setup {
  interpreters: List<Size> = List.filled(site.languages.size, 1)
  Setup { desks: site.min_desks, booths: site.min_booths, interpreters }
}

// What the plan gives toward the minimums, leaving out any extras.
fn minimums_met(election: Election, plan: Plan) -> List<Setup> {
  List.filled_by(election.precincts.size, at => {
    given = plan.assignments[at]
    Setup {
      desks: min(given.desks, election.precincts[at].min_desks),
      booths: min(given.booths, election.precincts[at].min_booths),
      interpreters: given.interpreters.map(team => min(team.workers.size, 1)),
    }
  })
}

// The position of a shortfall's precinct, and the line there that's short.
fn locate(shortfall: Shortfall, election: Election) -> (Size, Line) {
  at = election.precincts.find_where(site => site.id == shortfall.precinct)
    else panic("a shortfall names a precinct")
  line: Line = match shortfall.need {
    :desks => :check_in
    :booths => :voting
    :interpreter(language) => :language(
      election.precincts[at].languages.find_where(need => need.language == language)
        else panic("it's listed")
    )
  }

  (at, line)
}

test "there's a shortfall only if the minimums can't all be met" (seed: u32) {
  election = random_election(seed)
  everything = election.precincts.map(minimum_of)
  expect allocate(election).shortfalls.is_empty() == is_possible(election, everything)
}

test "no shortfall could be eased by taking back every extra" (seed: u32) {
  election = random_election(seed)
  plan = allocate(election)
  for shortfall in plan.shortfalls {
    (at, line) = locate(shortfall, election)
    var wanted = minimums_met(election, plan)
    wanted[at] = wanted[at].extended([line])

    // Anything at a closed precinct needs it to open.
    wanted[at].desks = max(wanted[at].desks, 1)
    wanted[at].booths = max(wanted[at].booths, 1)
    expect not is_possible(election, wanted)
  }
}

// With a target that no wait could pass, there are no extras to hide a wrong turn.
fn without_extras(election: Election) -> Election {
  Election { ..election, rules: Rules { ..election.rules, target_wait_seconds: u32.max_value() } }
}

test "the minimums are met in the published order" (seed: u32) {
  election = without_extras(each(random_election(seed), varied_town(seed), blanket_town(seed)))
  expect allocate(election).assignments.map(setup_of) == model.run(election).setups
}

test "no extra costs anyone a minimum" (seed: u32) {
  election = each(varied_town(seed), blanket_town(seed))
  expect allocate(election).shortfalls == allocate(without_extras(election)).shortfalls
}

test "asking for interpreters or higher minimums never closes a precinct" (seed: u32) {
  election = varied_town(seed)
  var modest = copy election
  for edit site in modest.precincts {
    site = Precinct { ..site, languages: [], min_desks: 1, min_booths: 1 }
  }

  expect allocate(election).assignments.map(given => given.waits is none)
    == allocate(modest).assignments.map(given => given.waits is none)
}

fn unserved_languages(election: Election) -> List<Shortfall> {
  allocate(election).shortfalls
    .filter(short => short.need is :interpreter(_) and not is_for_nobody(short, election))
}

test "asking for higher minimums never costs a language with voters its first interpreter" (
  seed: u32,
) {
  election = varied_town(seed)
  var modest = copy election
  for edit site in modest.precincts { site = Precinct { ..site, min_desks: 1, min_booths: 1 } }
  expect unserved_languages(election) == unserved_languages(modest)
}

// Whether this is something that there wasn't enough of, when the request was refused.
fn explains(obstacle: Obstacle, refusal: Refusal, election: Election) -> Bool {
  Refusal { precinct, wanted, .. } = refusal
  match obstacle {
    :room => not model.fits(election.precincts[precinct], wanted[precinct], election.rules)
    :desks => not model.has_desks_for(election, wanted)
    :booths => not model.has_booths_for(election, wanted)
    :staff(role) => {
      // Enough such people would have left fewer jobs unfilled.
      jobs = model.jobs_for(election, wanted)
      unfilled(election, jobs)
        > unfilled(election, jobs.filter(job => job != Job { precinct, role }))
    }
  }
}

fn expect_true_reasons(town: Election) {
  election = without_extras(town)
  refusals = model.run(election).refusals
  for shortfall in allocate(election).shortfalls {
    (at, line) = locate(shortfall, election)
    refusal = refusals.first_where(
      refusal => refusal.precinct == at and (refusal.stage is :opening or refusal.lines == [line])
    ) else panic("the model met this minimum")
    expect explains(shortfall.obstacle, refusal, election)
  }
}

test "the reason for each shortfall is true" (seed: u32) {
  expect_true_reasons(each(random_election(seed), varied_town(seed), blanket_town(seed)))
}

test "a desk that lacks a supervisor isn't put down to an earlier shortage of clerks" {
  expect_true_reasons(random_election(3846486))
}

test "a precinct is short of something if it was refused, and only of what ran out" (seed: u32) {
  election =
    each(random_election(seed), varied_town(seed), with_reserve(random_election(seed), seed))
  refusals = model.run(election).refusals
  for at, given in allocate(election).assignments {
    own = refusals.filter(refusal => refusal.precinct == at)
    expect given.held_back_by.is_empty() == own.is_empty()
    expect given.held_back_by.all(
      obstacle => own.any(refusal => explains(obstacle, refusal, election))
    )
  }
}
