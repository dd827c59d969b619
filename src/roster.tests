import random
import ./election { Place, Precinct, Skill, Worker }
import ./roster/trainees { Effort }
import ./samples {
  all_trained, can_all_be_filled, can_do, election_of, precinct, random_election, unfilled,
  with_declines, worker,
}

fn Roster.jobs(self) -> List<Job?> {
  List.filled_by(@staffing.election.workers.size, worker => @job_of(worker))
}

test "the nearest free worker is hired" {
  far = Worker { ..worker("ann", [:clerk]), home: Place { x: 900, y: 0 } }
  election = election_of([precinct("Elm", 10)], [far, worker("bo", [:clerk])])
  var roster = Roster(election)
  expect roster.hire(0, [:clerk]) is none
  expect roster.jobs() == [none, Job { precinct: 0, role: :clerk }]
}

test "a clerk who's the only interpreter is replaced at the desk" {
  workers = [worker("ann", [:clerk, :interpreter], ["Spanish"]), worker("bo", [:clerk])]
  election = election_of([precinct("Elm", 10)], workers)
  var roster = Roster(election)
  expect roster.hire(0, [:clerk]) is none
  expect roster.job_of(0)?.role == :clerk
  expect roster.hire(0, [:interpreter("Spanish")]) is none
  expect roster.job_of(0)?.role == :interpreter("Spanish") and roster.job_of(1)?.role == :clerk
}

test "a worker is moved to the precinct that nobody else can reach" {
  remote = Precinct { ..precinct("Oak", 10), place: Place { x: 5000, y: 0 } }
  workers = [worker("ann", [:clerk]), Worker { ..worker("bo", [:clerk]), max_travel_m: 100 }]
  election = election_of([precinct("Elm", 10), remote], workers)
  var roster = Roster(election)
  expect roster.hire(0, [:clerk]) is none and roster.hire(1, [:clerk]) is none
  expect roster.job_of(0)?.precinct == 1 and roster.job_of(1)?.precinct == 0
}

test "a crew that can't be completed leaves its workers free" {
  election = election_of([precinct("Elm", 10)], [worker("ann", [:clerk])])
  var roster = Roster(election)
  expect roster.hire(0, [:clerk, :clerk]) == Refusal { role: :clerk, courses: [] }
  expect roster.jobs() == [none]
  expect roster.hire(0, [:clerk]) is none
}

test "a clerk is a trainee for supervisor only if someone can take their desk" {
  remote = Precinct { ..precinct("Oak", 10), place: Place { x: 5000, y: 0 } }
  workers = [worker("ann", [:clerk]), Worker { ..worker("bo", [:clerk]), max_travel_m: 100 }]
  election = election_of([precinct("Elm", 10), remote], workers)
  var roster = Roster(election)
  expect roster.hire(0, [:clerk]) is none
  expect roster.hire(1, [:supervisor])?.courses == [Course { worker: "ann", role: :supervisor }]
  expect roster.hire(0, [:clerk]) is none
  expect roster.hire(1, [:supervisor]) == Refusal { role: :supervisor, courses: [] }
}

test "asking only for the courses hires nobody, even where no course is needed" {
  election = election_of([precinct("Elm", 10)], [worker("ann", [:clerk]), worker("bo", [])])
  var roster = Roster(election)
  expect roster.courses_for(0, [:clerk, :clerk]) == [Course { worker: "bo", role: :clerk }]
  expect roster.courses_for(0, [:clerk]).is_empty()
  expect roster.jobs() == [none, none]
}

test "training a clerk would release the only interpreter from a desk" {
  workers = [worker("ann", [:clerk, :interpreter], ["Spanish"]), worker("bo", [])]
  election = election_of([precinct("Elm", 10)], workers)
  var roster = Roster(election)
  expect roster.hire(0, [:clerk]) is none
  expect roster.hire(0, [:interpreter("Spanish")])?.courses
    == [Course { worker: "bo", role: :clerk }]
}

fn along_the_road(km: Int) -> Place { Place { x: 1000 * km, y: 0 } }

fn walker(id: Str, skills: [Skill], km: Int) -> Worker {
  Worker { ..worker(id, skills), home: along_the_road(km), max_travel_m: 1000 }
}

test "a trainee at the far end of a long chain is found, though a nearer one is no use" {
  // Each clerk lives between two precincts. No clerk can cross the gap to the one behind the first.
  precincts =
    [0, 2, 4, 6, 8, -4].map(km => Precinct { ..precinct("p{km}", 10), place: along_the_road(km) })

  clerks = [1, 3, 5, 7, -5].map(km => walker("c{km}", [:clerk], km))
  election = election_of(precincts, [walker("ann", [], -5), walker("bo", [], 9)] + clerks)
  var roster = Roster(election)
  for at in 1..precincts.size { expect roster.hire(at, [:clerk]) is none }
  expect roster.hire(0, [:clerk])?.courses == [Course { worker: "bo", role: :clerk }]
}

fn one_supervisor() -> Election {
  election_of([precinct("Elm", 10)], [worker("ann", [:clerk, :supervisor]), worker("bo", [:clerk])])
}

test "a crew that lacks only a supervisor isn't said to lack a clerk" {
  election = one_supervisor()
  var roster = Roster(election)
  expect roster.hire(0, [:supervisor]) is none
  expect roster.hire(0, [:clerk, :clerk])?.role == :clerk
  expect roster.hire(0, [:supervisor, :clerk])?.role == :supervisor
}

test "a supervisor who was free at the last refusal may have been hired since" {
  election = one_supervisor()
  var roster = Roster(election)
  for _ in 0..2 {
    expect roster.hire(0, [:supervisor, :clerk, :clerk])?.role == :clerk
  }

  expect roster.hire(0, [:supervisor]) is none
  expect roster.hire(0, [:supervisor, :clerk, :clerk])?.role == :supervisor
}

const some_roles: List<Role> = [:clerk, :clerk, :supervisor, :interpreter("Spanish")]

// Asks for random crews, and checks each answer against a general matching.
fn expect_exact_answers(edit roster: Roster, crews: Size, seed: Int) {
  election = copy roster.staffing.election
  var filled = List<Job>(), rng = random.new(seed)
  for _ in 0..crews {
    precinct = rng.below(election.precincts.size)
    crew = rng.sample(some_roles, 1 + rng.below(3))
    wanted = filled + crew.map(role => Job { precinct, role })
    before = roster.jobs()
    refusal = roster.hire(precinct, crew)
    if refusal is some(Refusal { courses, .. }) and not courses.is_empty() {
      trained = election.with_new_skills(courses.map(course => course.new_skill()))
      expect can_all_be_filled(trained, wanted)
    }

    if refusal is some(Refusal { courses: [], .. }) {
      expect not can_all_be_filled(all_trained(election), wanted)
    }

    // With enough people for the role that's named, fewer jobs would be unfilled.
    if refusal is some(Refusal { role, .. }) {
      others =
        filled + crew.filter(other => other != role).map(other => Job { precinct, role: other })
      expect unfilled(election, others) < unfilled(election, wanted)
    }

    is_hired = refusal is none
    expect is_hired == can_all_be_filled(election, wanted)
    if is_hired { filled = wanted } else { expect roster.jobs() == before }
  }

  jobs = roster.jobs()
  expect jobs.count(job => job is not none) == filled.size
  for number, held in jobs {
    job = held else continue
    expect can_do(election.workers[number], election.precincts[job.precinct].place, job.role)
    expect jobs.count(other => other == job) == filled.count(other => other == job)
  }
}

test "a crew is refused only when no arrangement could fill it" (seed: u32) {
  election = each(random_election(seed), with_declines(random_election(seed), seed))
  var roster = Roster(election)
  expect_exact_answers(edit roster, 25, seed)
}

// Nobody can go beyond the next precinct, and those with no skills live at the ends, so the chains
// that lead to them are long.
fn long_road(seed: Int) -> Election {
  var rng = random.new(seed)
  precincts =
    List.filled_by(10, km => Precinct { ..precinct("p{km}", 10), place: along_the_road(km) })
  skilled = List.filled_by(30, at => Worker {
    ..walker("w{at}", Skill.all.filter(skill => skill is :clerk or rng.chance(0.4)), at / 3),
    speaks: ["Spanish"],
    declines: Skill.all.filter(_ => rng.chance(0.2)),
  })

  election_of(precincts, skilled + List.filled_by(4, at => walker("u{at}", [], 9 * rng.below(2))))
}

// Only a large county would leave any with the usual effort.
fn leaving_trails(election: Election, tried: Size) -> Roster {
  Roster { ..Roster(election), trainees: TraineeFinder(Effort { reached: 0, tried }) }
}

test "trails, however stale, never give a false list of trainees or hide a true one" (seed: u32) {
  election = long_road(seed)
  var roster = leaving_trails(election, each(0, 1000))
  expect_exact_answers(edit roster, 60, seed)
}

test "the long road leaves trails" {
  election = long_road(1)
  var roster = leaving_trails(election, 0)
  expect_exact_answers(edit roster, 60, 1)
  expect roster.trainees.trails.size > 5
}
