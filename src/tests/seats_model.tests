// A slow model of how training seats are filled, written from the rules in README.md. It gets each
// plan from `allocate`, and shares nothing with the search or with its scores.
import ../election { Election, Skill }
import ../plan { Seating }
import ../polling { allocate, choose_training }
import ../samples {
  all_trained, busy_town, short_of_clerks, shuffled, understaffed_town, with_declines, with_reserve,
}
import ./figures { longest_seconds }
import ./model

// A worker's id and the name of a skill, so these sort as courses do.
type Pair = (Text, Text)

fn trained_in(election: Election, courses: [Pair]) -> Election {
  var trained = copy election
  for edit person in trained.workers {
    person.skills += Skill.all.filter(skill => courses.has((person.id, skill.name)))
  }

  trained
}

// What's wrong with the plan for these courses, from the most serious. Less is better.
fn faults(election: Election, courses: [Pair]) -> List<Int> {
  plan = allocate(trained_in(election, courses))
  var counts: List<Int> = [0, 0, 0, 0, 0, 0]
  for at, site in election.precincts {
    given = plan.assignments[at]
    if given.waits is none {
      counts[0] += site.arrivals.sum(voters => Int(voters))
      counts[1] += 1
      continue
    }

    for short in plan.shortfalls.filter(short => short.precinct == site.id) {
      if short.need is not :interpreter(_) { counts[3] += short.missing }
      for need in site.languages.filter(need => short.need == :interpreter(need.language)) {
        if need.voters > 0 { counts[2] += need.voters } else { counts[4] += 1 }
      }
    }

    for wait in model.group_waits(site, model.setup_of(given), election.rules) {
      if wait > election.rules.target_wait_seconds { counts[5] += (wait / 60).pow(2) }
    }
  }

  counts
}

fn after_withdrawals(election: Election, courses: [Pair]) -> List<Pair> {
  for course in reverse courses {
    others = courses.filter(other => other != course)
    if faults(election, others) <= faults(election, courses) {
      return after_withdrawals(election, others)
    }
  }

  copy courses
}

fn steps_from(election: Election, chosen: [Pair]) -> List<List<Pair>> {
  trained = trained_in(election, chosen)
  var steps: List<List<Pair>> = allocate(trained).training.map(line => {
    line.courses.map(course => ("{course.worker}", "{course.role.skill().name}")).sorted()
  })

  for person in trained.workers {
    for skill in Skill.all.filter(skill => not (person.skills + person.declines).has(skill)) {
      steps.push([(person.id, skill.name)])
    }
  }

  steps
}

// The courses that are chosen after each step, beginning with none.
fn history(election: Election, seat_count: u16) -> List<List<Pair>> {
  var lists: List<List<Pair>> = [[]]
  loop {
    chosen = lists[lists.size - 1]
    so_far = faults(election, chosen)
    qualifying = steps_from(election, chosen).filter_map(step => {
      courses = (chosen + step).sorted()
      left_wrong = faults(election, courses)
      if left_wrong >= so_far { return none }
      kept = after_withdrawals(election, courses)
      if kept.size > seat_count { return none }
      (left_wrong, step.size, step, kept)
    })

    (_, _, _, kept) = qualifying.min() else return lists
    lists.push(kept)
  }
}

fn listed(seating: Seating) -> List<Pair> {
  seating.courses.map(seat => ("{seat.worker}", "{seat.role.skill().name}"))
}

type FewSeats = u16 where it <= 6

// Desks are scarce here, so that the reserve decides whether there's one for trainees to staff.
fn reserving_town(seed: Int) -> Election {
  town = understaffed_town(seed)
  with_reserve(Election { ..town, desks: u32(2 * town.precincts.size) }, seed)
}

fn town_with_trainees(seed: Int) -> Election {
  each(understaffed_town(seed), with_declines(busy_town(seed), seed), reserving_town(seed))
}

fn expect_published_steps(seed: Int, seat_count: u16) {
  election = understaffed_town(seed)
  expect listed(choose_training(election, seat_count)) == history(election, seat_count).last()
}

test "the seats go to exactly the courses that the published steps give" (
  seed: u32,
  seat_count: FewSeats,
) {
  expect_published_steps(seed, seat_count)
}

test "with a reserve, the seats still go by the published steps" (seed: u32, seat_count: FewSeats) {
  election = reserving_town(seed)
  expect listed(choose_training(election, seat_count)) == history(election, seat_count).last()
}

test "where a desk draws booths from other precincts, the seats still go by the published steps" (
  seed: u32,
) {
  election = short_of_clerks(seed)
  expect listed(choose_training(election, 2)) == history(election, 2).last()
}

test "of two steps that are as good, the one with fewer courses is taken" {
  expect_published_steps(each(1182, 1379), 6)
}

test "the best step is passed over if it leaves too many courses" { expect_published_steps(938, 1) }

// These look only at the answer, and not at how it was found.
test "the listed skills give the plan shown, which is better, and needs every one" (
  seed: u32,
  seat_count: FewSeats,
) {
  election = town_with_trainees(seed)
  seating = choose_training(election, seat_count)
  courses = listed(seating)
  expect seating.before == allocate(election)
  expect seating.after == allocate(trained_in(election, courses))
  expect courses.is_empty() or faults(election, courses) < faults(election, [])
  for course in courses {
    expect faults(election, courses.filter(other => other != course)) > faults(election, courses)
  }
}

test "with seats for all, equal precincts don't wait an hour longer than they have to" (seed: u32) {
  election = short_of_clerks(seed)
  seating = choose_training(election, u16(election.workers.size))
  expect longest_seconds(seating.after) < longest_seconds(allocate(all_trained(election))) + 3600
}

test "each trainee is listed once, for a new skill that they're willing to learn and will use" (
  seed: u32,
  seat_count: FewSeats,
) {
  election = town_with_trainees(seed)
  Seating { courses, after, .. } = choose_training(election, seat_count)
  expect courses.size <= seat_count
  for at, seat in courses {
    if at > 0 { expect courses[at - 1].worker < seat.worker }
    person = election.workers.first_where(person => person.id == seat.worker)
      else panic("they're a worker")
    expect not (person.skills + person.declines).has(seat.role.skill())
    given = after.assignments.first_where(given => given.precinct == seat.precinct)
      else panic("it's a precinct")
    expect match seat.role {
      :supervisor => given.supervisors.has(seat.worker)
      :clerk => given.clerks.has(seat.worker)
      :interpreter(language) =>
        given.interpreters.any(team => team.language == language and team.workers.has(seat.worker))
    }
  }
}

test "the order of the input never changes who is trained" (seed: u32, seat_count: FewSeats) {
  election = understaffed_town(seed)
  expect choose_training(shuffled(election, seed), seat_count)
    == choose_training(election, seat_count)
}

test "the random towns call for whole training lines, and for withdrawals when the seats are full" {
  var has_line = false, has_exchange = false
  for seed in 0..200 {
    lists = history(understaffed_town(seed), 2)
    for at in 1..lists.size {
      if lists[at].size > lists[at - 1].size + 1 { has_line = true }
      if lists[at - 1].size == 2 { has_exchange = true }
    }
  }

  expect has_line and has_exchange
}
