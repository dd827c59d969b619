import ../election { Election, LanguageNeed, Place, Worker }
import ../plan { Course, Training }
import ../polling { allocate }
import ../samples { crew, election_of, precinct, random_election, spanish, worker }

fn after(training: Training, election: Election) -> Election {
  var trained = copy election
  for course in training.courses {
    edit student = trained.workers.first_where(person => person.id == course.worker)
      else panic("a course names a worker")
    expect not student.skills.has(course.role.skill())
    student.skills.push(course.role.skill())
  }

  trained
}

test "training a clerk would open a precinct, though the extras have since used every desk" {
  election = election_of([precinct("Elm", 300), precinct("Oak", 20)], crew(1, 6), desks: 2)
  plan = allocate(election)
  expect plan.spare_desks == 0
  expect plan.training == [
    Training {
      precinct: "Oak",
      courses: [Course { worker: "c4", role: :supervisor }],
      gain: :opens,
    },
  ]
  expect allocate(after(plan.training[0], election)).shortfalls.is_empty()
}

test "only someone who speaks the language is suggested as an interpreter" {
  elm = precinct("Elm", 10, [spanish(9)])
  workers = crew(1, 2) + [worker("ann", [])]
  expect allocate(election_of([elm], workers, desks: 1)).training.is_empty()
  plan = allocate(election_of([elm], workers + [worker("bo", [], ["Spanish"])], desks: 1))
  courses: List<Course> = [Course { worker: "bo", role: :interpreter("Spanish") }]
  expect plan.training == [Training { precinct: "Elm", courses, gain: :meets_minimum }]
}

test "nobody is suggested who couldn't travel there" {
  far = Worker { ..worker("ann", []), home: Place { x: 9000, y: 0 }, max_travel_m: 100 }
  expect allocate(election_of([precinct("Elm", 10)], crew(0, 2) + [far])).training.is_empty()
}

test "training isn't suggested when there's no desk to staff" {
  election = election_of([precinct("Elm", 300)], crew(1, 9), desks: 4)
  expect allocate(election).training.is_empty()
}

test "a second supervisor would cut the wait at least as far as promised" {
  election = election_of([precinct("Elm", 300)], crew(1, 11))
  plan = allocate(election)
  [training] = plan.training else panic("there's one suggestion")
  :cuts_wait_to(promised) = training.gain else panic("the minimums are met")
  expect training.courses.map(course => course.role) == [:supervisor]
  expect plan.assignments[0].waits is some(now) and now.worst > promised
  expect allocate(after(training, election)).assignments[0].waits is some(then)
    and then.worst <= promised
}

test "the training that saves the most time comes first" {
  plan = allocate(election_of([precinct("Elm", 250), precinct("Oak", 400)], crew(2, 19)))
  expect plan.training.map(training => training.precinct) == ["Oak", "Elm"]
}

fn two_languages(korean_voters: u32, spanish_voters: u32, others: [Worker]) -> Election {
  korean = LanguageNeed { language: "Korean", voters: korean_voters }
  workers = crew(1, 8, 1) + [worker("k0", [:interpreter], ["Korean"])] + others
  election_of([precinct("Elm", 50, [korean, spanish(spanish_voters)])], workers)
}

test "two languages with long lines are both in the suggestion that cuts the worst wait most" {
  speakers = [worker("ann", [], ["Korean"]), worker("bo", [], ["Spanish"])]
  election = two_languages(90, each(89, 90, 91), speakers)
  plan = allocate(election)
  training = plan.training.first() else panic("there's a suggestion")
  :cuts_wait_to(promised) = training.gain else panic("the minimums are met")
  expect training.courses.map(course => course.worker).sorted() == ["ann", "bo"]
  expect plan.training.count(other => other.courses.size == 2) == 1
  expect plan.assignments[0].waits is some(now) and now.worst > promised
  expect allocate(after(training, election)).assignments[0].waits is some(then)
    and then.worst <= promised
}

test "training that wouldn't cut the precinct's worst wait isn't suggested" {
  plan = allocate(two_languages(110, 80, [worker("bo", [], ["Spanish"])]))
  expect plan.assignments[0].held_back_by.has(:staff(:interpreter("Spanish")))
  expect plan.training.is_empty()
}

fn follow_first_suggestion(seed: Int) {
  election = random_election(seed)
  plan = allocate(election)
  training = plan.training.first() else return
  if training.gain is :cuts_wait_to(_) { return }
  later = allocate(after(training, election))
  expect later.shortfalls.filter(short => short.precinct == training.precinct)
    != plan.shortfalls.filter(short => short.precinct == training.precinct)
}

test "following the first suggestion for a minimum changes that precinct's shortfall" (seed: u32) {
  follow_first_suggestion(seed)
}

test "a more urgent minimum isn't overlooked when it takes training elsewhere" {
  follow_first_suggestion(1166342876)
}
