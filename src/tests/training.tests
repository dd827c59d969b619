import ../election { Election, Place, Precinct, Worker }
import ../plan { Assignment, Course, Gain, Plan, Training }
import ../polling { allocate }
import ../roles { Role }
import ../samples {
  all_trained, blanket_town, busy_town, cramped_town, crew, election_of, korean, multilingual_town,
  precinct, random_election, spanish, varied_town, with_declines, with_reserve, worker,
}
import ../setup { Line, Setup }
import ../waits
import ./model { Refusal, is_possible, setup_of }

fn after(training: Training, election: Election) -> Election {
  var trained = copy election
  for course in training.courses {
    edit student = trained.workers.first_where(person => person.id == course.worker)
      else panic("a course names a worker")
    expect not student.skills.has(course.role.skill())
    expect not student.declines.has(course.role.skill())
    student.skills.push(course.role.skill())
  }

  trained
}

test "training a clerk would open a precinct, though the extras have since used every desk" {
  election = election_of([precinct("Elm", 300), precinct("Oak", 20)], crew(1, 6), desks: 2)
  plan = allocate(election)
  expect plan.spare_desks == 0
  expect plan.training == [
    Training {
      precinct: "Oak",
      courses: [Course { worker: "c4", role: :supervisor }],
      gain: :opens,
    },
  ]
  expect allocate(after(plan.training[0], election)).shortfalls.is_empty()
}

test "only someone who speaks the language is suggested as an interpreter" {
  elm = precinct("Elm", 10, [spanish(9)])
  workers = crew(1, 2) + [worker("ann", [])]
  expect allocate(election_of([elm], workers, desks: 1)).training.is_empty()
  plan = allocate(election_of([elm], workers + [worker("bo", [], ["Spanish"])], desks: 1))
  courses: List<Course> = [Course { worker: "bo", role: :interpreter("Spanish") }]
  expect plan.training == [Training { precinct: "Elm", courses, gain: :meets_minimum }]
}

test "nobody is suggested who couldn't travel there" {
  far = Worker { ..worker("ann", []), home: Place { x: 9000, y: 0 }, max_travel_m: 100 }
  expect allocate(election_of([precinct("Elm", 10)], crew(0, 2) + [far])).training.is_empty()
}

test "a line passes over someone who declines the course, for someone who's willing" {
  ann = Worker { ..worker("ann", []), declines: [:supervisor] }
  elm = precinct("Elm", 10)
  expect allocate(election_of([elm], crew(0, 2) + [ann, worker("bo", [])])).training[0].courses
    == [Course { worker: "bo", role: :supervisor }]

  // She's still willing to take over from a clerk who becomes the supervisor.
  courses = allocate(election_of([elm], crew(0, 2) + [ann])).training[0].courses
  expect courses.sorted_by(course => course.worker[..])
    == [Course { worker: "ann", role: :clerk }, Course { worker: "c0", role: :supervisor }]
  unwilling = Worker { ..ann, declines: [:clerk, :supervisor] }
  expect allocate(election_of([elm], crew(0, 2) + [unwilling])).training.is_empty()
}

test "training isn't suggested when there's no desk to staff" {
  election = election_of([precinct("Elm", 300)], crew(1, 9), desks: 4)
  expect allocate(election).training.is_empty()
}

test "a second supervisor would cut the wait at least as far as promised" {
  election = election_of([precinct("Elm", 300)], crew(1, 11))
  plan = allocate(election)
  [training] = plan.training else panic("there's one suggestion")
  :cuts_wait_to(promised) = training.gain else panic("the minimums are met")
  expect training.courses.map(course => course.role) == [:supervisor]
  expect plan.assignments[0].waits is some(now) and now.worst > promised
  expect allocate(after(training, election)).assignments[0].waits is some(then)
    and then.worst <= promised
}

test "a supervisor is suggested for a desk that was refused while booths were still short" {
  arrivals: List<u16> = [265, 324, 236, 177, 177, 236, 177, 177, 206, 265, 354, 236, 118]
  elm = Precinct { ..precinct("Elm", 0), arrivals, contests: 17, room_m2: 150 }
  election = election_of([elm], crew(1, 11), desks: 5)
  plan = allocate(election)
  expect plan.assignments[0].waits is some(now) and now.worst / 60 == 39
  expect plan.training.size == 1
  expect plan.training[0].courses == [Course { worker: "c9", role: :supervisor }]
  expect plan.training[0].gain is :cuts_wait_to(promised) and promised / 60 == 14
  expect allocate(after(plan.training[0], election)).assignments[0].waits is some(then)
    and then.worst / 60 == 14
}

test "the training that saves the most time comes first" {
  plan = allocate(election_of([precinct("Elm", 250), precinct("Oak", 400)], crew(2, 19)))
  expect plan.training.map(training => training.precinct) == ["Oak", "Elm"]
}

fn two_languages(korean_voters: u32, spanish_voters: u32, others: [Worker]) -> Election {
  workers = crew(1, 8, 1) + [worker("k0", [:interpreter], ["Korean"])] + others
  election_of([precinct("Elm", 50, [korean(korean_voters), spanish(spanish_voters)])], workers)
}

test "two languages with long lines are both in the suggestion that cuts the worst wait most" {
  speakers = [worker("ann", [], ["Korean"]), worker("bo", [], ["Spanish"])]
  election = two_languages(90, each(89, 90, 91), speakers)
  plan = allocate(election)
  training = plan.training.first() else panic("there's a suggestion")
  :cuts_wait_to(promised) = training.gain else panic("the minimums are met")
  expect training.courses.map(course => course.worker).sorted() == ["ann", "bo"]
  expect plan.training.count(other => other.courses.size == 2) == 1
  expect plan.assignments[0].waits is some(now) and now.worst > promised
  expect allocate(after(training, election)).assignments[0].waits is some(then)
    and then.worst <= promised
}

test "the same two courses aren't suggested twice, in a different order" {
  arrivals: List<u16> = [126, 155, 112, 84, 84, 112, 84, 84, 98, 126, 169, 112, 56]
  elm = Precinct { ..precinct("Elm", 0, [spanish(236)]), arrivals, contests: 7, room_m2: 60 }
  workers = crew(1, 3, 1) + [worker("dee", [:clerk], ["Spanish"]), worker("eve", [])]
  advice = allocate(election_of([elm], workers)).training
  expect advice.map(training => training.courses.map(course => course.worker).sorted())
    == [["dee", "eve"]]
}

test "training that wouldn't cut the precinct's worst wait isn't suggested" {
  plan = allocate(two_languages(110, 80, [worker("bo", [], ["Spanish"])]))
  expect plan.assignments[0].held_back_by.has(:staff(:interpreter("Spanish")))
  expect plan.training.is_empty()
}

fn follow_first_suggestion(seed: Int) {
  election = random_election(seed)
  plan = allocate(election)
  training = plan.training.first() else return
  if training.gain is :cuts_wait_to(_) { return }
  later = allocate(after(training, election))
  expect later.shortfalls.filter(short => short.precinct == training.precinct)
    != plan.shortfalls.filter(short => short.precinct == training.precinct)
}

test "following the first suggestion for a minimum changes that precinct's shortfall" (seed: u32) {
  follow_first_suggestion(seed)
}

test "a more urgent minimum isn't overlooked when it takes training elsewhere" {
  follow_first_suggestion(1166342876)
}

// Between them, these call for every kind of training line, with and without declines or a reserve.
fn town_for_advice(seed: Int) -> Election {
  each(
    random_election(seed),
    varied_town(seed),
    blanket_town(seed),
    multilingual_town(seed),
    busy_town(seed),
    cramped_town(seed),
    with_declines(varied_town(seed), seed),
    with_declines(busy_town(seed), seed),
    with_reserve(varied_town(seed), seed),
    with_reserve(busy_town(seed), seed),
  )
}

test "declining a skill that the worker has changes nothing" (seed: u32) {
  election = town_for_advice(seed)
  var declining = copy election
  for edit person in declining.workers { person.declines += person.skills }
  expect allocate(declining) == allocate(election)
}

test "declining courses changes nobody's job" (seed: u32) {
  election = each(varied_town(seed), busy_town(seed))
  jobs = [election, with_declines(election, seed)].map(town => {
    allocate(town).assignments.map(given => Assignment { ..given, held_back_by: [] })
  })

  expect jobs[0] == jobs[1]
}

fn position_of(training: Training, election: Election) -> Size {
  election.precincts.find_where(site => site.id == training.precinct)
    else panic("a suggestion names a precinct")
}

// What a precinct would have gained if a refused request had been granted, and then as many of the
// plan's booths as still fit.
fn gain_from(refusal: Refusal, election: Election, plan: Plan) -> Gain {
  if refusal.stage is :opening { return :opens }
  if refusal.stage is not :extras { return :meets_minimum }
  site = election.precincts[refusal.precinct]
  var setup = refusal.wanted[refusal.precinct]
  while setup.booths < plan.assignments[refusal.precinct].booths
      and model.fits(site, setup.extended([:voting]), election.rules) {
    setup.booths += 1
  }

  :cuts_wait_to(waits.for_setup(site, setup, election.rules).worst)
}

// The request itself and, if it's for an extra interpreter, the same with each set of the languages
// that haven't been ruled out.
fn with_other_languages(refusal: Refusal, ruled_out: [Line]) -> List<Refusal> {
  if refusal.stage is not :extras or not refusal.lines.any(line => line is :language(_)) {
    return [refusal]
  }

  setup = refusal.wanted[refusal.precinct]
  others = model.staffed_lines(setup).filter(
    line => line is :language(_) and not refusal.lines.has(line) and not ruled_out.has(line)
  )
  model.subsets(others).map(added => {
    var larger = copy refusal
    larger.wanted[refusal.precinct] = setup.extended(added)
    larger
  })
}

// How many desks and interpreters the precinct had when it was refused.
fn staffed_stations(refusal: Refusal) -> Int {
  wanted = refusal.wanted[refusal.precinct]
  wanted.desks + wanted.interpreters.sum() - refusal.lines.count(line => line is not :voting)
}

// The model's refused requests that training could have let through. The model asks again after
// each grant, but there's only new advice for an extra, and only once the precinct has more staff.
fn teachable(election: Election) -> List<Refusal> {
  var found = List<Refusal>(), alone = List<Refusal>()
  for refusal in model.run(election).refusals {
    ruled_out = alone
      .filter(earlier => earlier.precinct == refusal.precinct)
      .filter(earlier => {
        earlier.stage is not :extras or staffed_stations(earlier) == staffed_stations(refusal)
      })
      .flat_map(earlier => earlier.lines)
    if refusal.lines.any(line => ruled_out.has(line)) { continue }
    found.append(with_other_languages(refusal, ruled_out))
    if refusal.lines.size == 1 { alone.push(refusal) }
  }

  best_case = all_trained(election)
  found.filter(refusal => is_possible(best_case, refusal.wanted))
}

test "each suggestion would have let a refused request through, for the gain that it promises" (
  seed: u32,
) {
  election = town_for_advice(seed)
  plan = allocate(election)
  refusals = teachable(election)
  for training in plan.training {
    trained = after(training, election)
    expect refusals.any(refusal => {
      refusal.precinct == position_of(training, election)
        and gain_from(refusal, election, plan) == training.gain
        and is_possible(trained, refusal.wanted)
    })
  }
}

test "each minimum that training could have met has one suggestion, the most urgent first" (
  seed: u32,
) {
  election = town_for_advice(seed)
  expected = teachable(election).filter(refusal => refusal.stage is not :extras)
  plan = allocate(election)
  advice = plan.training
  expect advice.count(training => training.gain is not :cuts_wait_to(_)) == expected.size
  for at, refusal in expected {
    expect position_of(advice[at], election) == refusal.precinct
    expect advice[at].gain == gain_from(refusal, election, plan)
  }
}

fn promised_wait(gain: Gain) -> Int? {
  :cuts_wait_to(seconds) = gain else return none
  seconds
}

test "a promised wait is shorter than the plan's, and the largest saving comes first" (seed: u32) {
  election = town_for_advice(seed)
  plan = allocate(election)
  savings = plan.training.filter_map(training => {
    promised = try promised_wait(training.gain)
    now = plan.assignments[position_of(training, election)].waits else panic("the precinct is open")
    now.worst - promised
  })

  expect savings.all(saved => saved > 0) and savings.reversed().is_sorted()
}

fn courses_in(training: Training, role: Role) -> Int {
  training.courses.count(course => course.role == role)
}

test "a line that takes all the training of another at its precinct promises a shorter wait" (
  seed: u32,
) {
  advice = allocate(town_for_advice(seed)).training
  for at, training in advice {
    promised = promised_wait(training.gain) else continue
    for other_at, other in advice {
      if other_at == at or other.precinct != training.precinct { continue }
      rival = promised_wait(other.gain) else continue
      if other.courses.all(
        course => courses_in(other, course.role) <= courses_in(training, course.role)
      ) {
        expect promised < rival
      }
    }
  }
}

fn expect_shortest_promised(election: Election) {
  plan = allocate(election)
  refusals = teachable(election)
  for at, given in plan.assignments {
    now = given.waits else continue
    possible = refusals
      .filter(refusal => refusal.precinct == at)
      .filter_map(refusal => promised_wait(gain_from(refusal, election, plan)))
      .filter(wait => wait < now.worst)
    promised = plan.training
      .filter(training => training.precinct == given.precinct)
      .filter_map(training => promised_wait(training.gain))
    expect promised.min() == possible.min()
  }
}

test "the shortest wait that training could have given a precinct is promised" (seed: u32) {
  expect_shortest_promised(town_for_advice(seed))
}

test "several languages are suggested together, though that only helps once there are booths" {
  expect_shortest_promised(multilingual_town(80851290))
}

// This looks only at the finished plan, and not at when anything was refused.
test "if training could staff a station that cuts a worst wait, at least that much is promised" (
  seed: u32,
) {
  election = town_for_advice(seed)
  plan = allocate(election)
  setups = plan.assignments.map(setup_of)
  for at, site in election.precincts {
    now = plan.assignments[at].waits else continue
    if now.worst <= election.rules.target_wait_seconds { continue }
    advice = plan.training.filter(training => training.precinct == site.id)
    for line in model.staffed_lines(setups[at]) {
      // A desk that's a minimum has a line of its own, which promises no wait.
      if line is :check_in and setups[at].desks < site.min_desks { continue }
      var larger = copy setups
      larger[at] = setups[at].extended([line])
      later = waits.for_setup(site, larger[at], election.rules).worst
      if later < now.worst and is_possible(all_trained(election), larger) {
        expect advice.any(training => training.gain is :cuts_wait_to(wait) and wait <= later)
      }
    }
  }
}

fn has_at_least(given: Setup, wanted: Setup) -> Bool {
  model.staffed_lines(wanted).all(line => given.stations(line) >= wanted.stations(line))
}

// That needn't be the suggestion's own request, since a new plan puts the most urgent first again.
test "following any suggestion gets the most urgent request that it makes possible" (seed: u32) {
  election = town_for_advice(seed)
  refusals = model.run(election).refusals
  for line, training in allocate(election).training {
    trained = after(training, election)
    first = refusals.first_where(refusal => is_possible(trained, refusal.wanted))
      else panic("this training makes nothing possible")
    for at, given in allocate(trained).assignments {
      expect has_at_least(setup_of(given), first.wanted[at])
    }

    if line == 0 and training.gain is not :cuts_wait_to(_) {
      expect first.precinct == position_of(training, election)
    }
  }
}

test "a supervisor who's trained for the second line opens the first line's precinct instead" {
  precincts = [precinct("Elm", 30), precinct("Oak", 20)]
  election = election_of(precincts, crew(0, 4) + [worker("ann", [])])
  plan = allocate(election)
  expect plan.training.map(training => training.precinct) == ["Elm", "Oak"]
  later = allocate(after(plan.training[1], election))
  expect later.assignments.map(given => given.waits is not none) == [true, false]
}

test "the random towns call for every kind of advice" {
  advice = List
    .filled_by(
      20,
      seed => allocate(varied_town(seed)).training + allocate(multilingual_town(seed)).training,
    )
    .join([])
  expect advice.any(training => training.gain is :opens)
  expect advice.any(training => training.gain is :meets_minimum)
  expect advice.any(
    training => training.gain is :cuts_wait_to(_) and training.courses[0].role is :clerk
  )
  languages = each(1, 2, 3)
  expect advice.any(training => {
    roles = training.courses.map(course => course.role).filter(role => role is :interpreter(_))
    training.gain is :cuts_wait_to(_) and Set.of(roles).size == languages
  })
}
