// Who gets the training seats in some fixed towns. seats_model.tests tries random ones.
import ../election { Precinct, Worker }
import ../plan { Plan, Seat, Seating }
import ../polling { allocate, choose_training }
import ../report
import ../roles { Role }
import ../samples { all_day, ann_and_bob, crew, election_of, riverton, small_town, spanish, worker }
import ./figures { longest_seconds, minutes, worst_minutes }

fn seat(id: Str, role: Role, at: Str) -> Seat { Seat { worker: id, role, precinct: at } }

// The worst waits before and after, in minutes.
fn worst_waits(seating: Seating) -> Text {
  "{minutes(longest_seconds(seating.before))} to {minutes(longest_seconds(seating.after))}"
}

fn unmet(seating: Seating) -> (Int, Int) {
  (seating.before.shortfalls.size, seating.after.shortfalls.size)
}

test "Riverton has a use for two of eight seats" {
  seating = choose_training(riverton(), 8)
  expect seating.courses == [
    seat("bea", :interpreter("Spanish"), "Harbor"),
    seat("jin", :interpreter("Korean"), "Campus"),
  ]
  expect unmet(seating) == (1, 0) and worst_waits(seating) == "44.4 to 26.6"
}

test "Riverton's one seat goes to a minimum, and not to the worst wait" {
  seating = choose_training(riverton(), 1)
  expect seating.courses == [seat("jin", :interpreter("Korean"), "Campus")]
  expect unmet(seating) == (1, 0) and worst_waits(seating) == "44.4 to 44.4"
}

test "if jin declines, Riverton's one seat goes to the worst wait" {
  var election = riverton()
  for edit person in election.workers {
    if person.id == "jin" { person.declines = [:interpreter] }
  }

  seating = choose_training(election, 1)
  expect seating.courses == [seat("bea", :interpreter("Spanish"), "Harbor")]
  expect unmet(seating) == (1, 1) and worst_waits(seating) == "44.4 to 26.6"
}

test "with no seats, the plan stays as it is" {
  plan = allocate(riverton())
  expect choose_training(riverton(), 0) == Seating { courses: [], before: plan, after: plan }
}

test "a desk's two clerks are trained together or not at all" {
  election = small_town([all_day("Elm", 100)], crew(1, 2) + ann_and_bob())
  one = choose_training(election, 1)
  expect one.courses.is_empty() and worst_waits(one) == "406.8 to 406.8"
  two = choose_training(election, each(2, 65_535))
  expect two.courses == [seat("ann", :clerk, "Elm"), seat("bob", :clerk, "Elm")]
  expect worst_waits(two) == "406.8 to 2.6"
}

test "the seats and the training line both pass over someone who declines" {
  ann = Worker { ..worker("ann", []), declines: [:clerk] }
  election =
    small_town([all_day("Elm", 100)], crew(1, 2) + [ann, worker("bob", []), worker("cy", [])])
  expect choose_training(election, 3).courses
    == [seat("bob", :clerk, "Elm"), seat("cy", :clerk, "Elm")]
  expect report.text(allocate(election)).contains(
    "whom to train.\n  Elm: train bob as clerk and cy as clerk, to cut its worst wait to 2.6 minutes\n\n"
  )
}

test "nobody is trained for a wait that's within the target, or under a minute" {
  var election = small_town([all_day("Elm", 50)], crew(1, 2) + ann_and_bob())
  seating = choose_training(election, 2)
  expect seating.courses == [seat("ann", :clerk, "Elm"), seat("bob", :clerk, "Elm")]
  expect worst_waits(seating) == "5.1 to 0.4"
  election.rules.target_wait_seconds = 600
  expect choose_training(election, 2).courses.is_empty()
  quiet = choose_training(small_town([all_day("Elm", 20)], crew(1, 2) + ann_and_bob()), 2)
  expect quiet.courses.is_empty() and worst_waits(quiet) == "0.6 to 0.6"
}

test "opening a precinct comes before any wait" {
  election = small_town([all_day("Elm", 100), all_day("Ash", 5)], crew(1, 5) + ann_and_bob())
  one = choose_training(election, 1)
  expect one.before.assignments[0].waits is none and one.after.assignments[0].waits is not none
  expect one.courses == [seat("ann", :supervisor, "Elm")] and worst_waits(one) == "2.6 to 406.8"
  two = choose_training(election, 2)
  expect two.courses == [seat("ann", :supervisor, "Elm"), seat("bob", :clerk, "Elm")]
  expect two.after.shortfalls.is_empty() and worst_waits(two) == "2.6 to 2.6"
}

test "a second seat lets the only Spanish speaker change courses" {
  precincts = [all_day("Elm", 20, [spanish(20)]), all_day("Ash", 5)]
  election = small_town(precincts, crew(1, 4) + [worker("ann", [], ["Spanish"]), worker("bob", [])])
  one = choose_training(election, 1)
  expect one.courses == [seat("ann", :supervisor, "Elm")] and unmet(one) == (3, 1)
  two = choose_training(election, 2)
  expect two.courses
    == [seat("ann", :interpreter("Spanish"), "Elm"), seat("bob", :supervisor, "Elm")]
  expect unmet(two) == (3, 0)
}

// Each precinct's desks, booths and worst wait.
fn outcomes(plan: Plan) -> List<Text> {
  plan.assignments.map(given => {
    "{given.precinct} {given.desks} {given.booths} {worst_minutes(given)}"
  })
}

test "seconds lost at one precinct don't outweigh hours saved at another" {
  untrained = ["ann", "bob", "cy", "di"].map(id => worker(id, []))
  precincts = [all_day("Elm", 100), all_day("Ash", 100)]
  election = election_of(precincts, crew(2, 4) + untrained, desks: 5, booths: 24)
  ten = choose_training(election, 10)
  expect outcomes(ten.before) == ["Ash 1 12 406.9", "Elm 1 12 406.9"]
  expect ten.courses.map(listed => listed.role) == [:clerk, :clerk, :clerk, :clerk]
  expect outcomes(ten.after) == ["Ash 2 12 2.9", "Elm 2 12 2.9"]
  two = choose_training(election, 2)
  expect two.courses.map(listed => listed.worker) == ["ann", "bob"]
  expect outcomes(two.after) == ["Ash 2 14 2.8", "Elm 1 10 407.0"]
  expect choose_training(election, 1).courses.is_empty()
}

test "the longest waits that the input allows can still be compared" {
  elm = Precinct { ..all_day("Elm", 0), arrivals: List.filled(24, 65_535), contests: 65_535 }
  var election = small_town([elm], crew(1, 2) + ann_and_bob())
  election.rules.check_in_seconds = 65_535
  election.rules.contest_seconds = 65_535
  expect choose_training(election, 2).courses
    == [seat("ann", :clerk, "Elm"), seat("bob", :clerk, "Elm")]
}

test "an election that contradicts itself is refused" {
  election = small_town([all_day("Elm", 20)], crew(1, 2) + [worker("ann", []), worker("Ann", [])])
  expect choose_training(election, each(0, 1)) fails :repeated_worker("Ann")
}
