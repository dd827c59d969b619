// Equipment is held back for breakdowns, ahead of any extra but never at the cost of a minimum.
import ../election { Election, Precinct, Reserve }
import ../plan { Plan, Seat, Seating, Shortfall }
import ../polling { allocate, choose_training }
import ../samples {
  all_day, ann_and_bob, busy_town, crew, random_election, riverton, small_town, varied_town,
  with_reserve,
}
import ./figures { equipment, worst_minutes }

fn elm(reserve: Reserve?) -> Election { small_town([all_day("Elm", 100)], crew(1, 4), reserve) }

fn spares(plan: Plan) -> (Int, Int) { (plan.spare_desks, plan.spare_booths) }

test "Riverton's reserve takes its spare desks, and booths from three precincts" {
  reserve = Reserve { desks: 2, booths: 4 }
  plan = allocate(Election { ..riverton(), reserve })
  expect equipment(plan) == [(4, 11), (4, 30), (2, 12), (1, 3), (1, 2)]
  expect plan.assignments.map(worst_minutes) == ["20.0", "26.6", "44.4", "20.9", "2.2"]
  expect spares(plan) == (0, 0) and plan.reserve == reserve
}

test "a reserve that nobody could use only comes out of the spares" {
  plain = allocate(elm(none))
  expect equipment(plain) == [(2, 21)] and spares(plain) == (3, 9) and plain.reserve is none
  expect allocate(elm(Reserve {})) == Plan { ..plain, reserve: Reserve {} }
  reserve = Reserve { desks: 1, booths: 5 }
  expect allocate(elm(reserve)) == Plan { ..plain, spare_desks: 2, spare_booths: 4, reserve }
}

test "booths are held back though they'd shorten a wait" {
  plan = allocate(elm(Reserve { booths: 23 }))
  expect equipment(plan) == [(2, 7)] and worst_minutes(plan.assignments[0]) == "13.4"
  expect plan.assignments[0].held_back_by == [:booths, :staff(:clerk)]
  expect spares(plan) == (3, 0) and plan.reserve == Reserve { booths: 23 }
}

test "desks are held back though they'd shorten a wait" {
  plan = allocate(elm(Reserve { desks: 4 }))
  expect equipment(plan) == [(1, 17)] and worst_minutes(plan.assignments[0]) == "406.8"
  expect plan.assignments[0].held_back_by == [:desks]
  expect spares(plan) == (0, 13) and plan.reserve == Reserve { desks: 4 }
  expect plan.spare_workers.size == 2
}

test "the first id gets the odd booth that the reserve leaves" {
  plan = allocate(small_town([all_day("Elm", 100), all_day("Ash", 100)], crew(2, 8), Reserve {
    booths: 15,
  }))

  expect plan.assignments.map(given => given.precinct) == ["Ash", "Elm"]
  expect equipment(plan) == [(2, 8), (2, 7)]
  expect plan.assignments.map(worst_minutes) == ["5.0", "13.4"]
}

test "clerks are trained for an extra desk only if it isn't in reserve" {
  workers = crew(1, 2) + ann_and_bob()
  three = choose_training(small_town([all_day("Elm", 100)], workers, Reserve { desks: 3 }), 2)
  expect three.courses
    == ["ann", "bob"].map(id => Seat { worker: id, role: :clerk, precinct: "Elm" })
  expect worst_minutes(three.before.assignments[0]) == "406.8"
  expect worst_minutes(three.after.assignments[0]) == "2.6"
  expect [three.before, three.after].all(plan => plan.reserve == Reserve { desks: 3 })

  four = choose_training(small_town([all_day("Elm", 100)], workers, Reserve { desks: 4 }), 2)
  expect four.courses.is_empty() and four.after == four.before and four.before.training.is_empty()
}

test "a reserve of more than the election has is refused" {
  expect allocate(elm(Reserve { desks: 6 })) fails :too_many_desks_in_reserve
  expect allocate(elm(Reserve { booths: 31 })) fails :too_many_booths_in_reserve
  expect choose_training(
    elm(Reserve { desks: 6, booths: 31 }),
    each(0, 1),
  ) fails :too_many_desks_in_reserve
}

test "a precinct opens even if everything was asked for in reserve" {
  plan = allocate(elm(Reserve { desks: 5, booths: 30 }))
  expect equipment(plan) == [(1, 1)] and plan.shortfalls.is_empty()
  expect spares(plan) == (0, 0) and plan.reserve == Reserve { desks: 4, booths: 29 }
}

test "higher minimums take what they need from the reserve, and no more" {
  required = Precinct { ..all_day("Elm", 100), min_desks: 2, min_booths: 6 }
  plan = allocate(small_town([required], crew(1, 8), Reserve { desks: 4, booths: 26 }))
  expect equipment(plan) == [(2, 6)] and plan.shortfalls.is_empty()
  expect spares(plan) == (0, 0) and plan.reserve == Reserve { desks: 3, booths: 24 }
}

test "a minimum is only short of desks once the reserve has none" {
  required = Precinct { ..all_day("Elm", 100), min_desks: 6 }
  plan = allocate(small_town([required], crew(2, 12), Reserve { desks: 2, booths: 3 }))
  expect plan.shortfalls
    == [Shortfall { precinct: "Elm", need: :desks, missing: 1, obstacle: :desks }]
  expect plan.reserve == Reserve { booths: 3 }
}

test "training may count on the reserve to open a precinct" {
  election = small_town([all_day("Elm", 100)], crew(1, 0) + ann_and_bob(), Reserve { desks: 5 })
  seating = choose_training(election, 2)
  expect seating.before.shortfalls.map(short => short.obstacle) == [:staff(:clerk), :staff(:clerk)]
  expect seating.before.training.map(line => line.gain) == [:opens]
  expect seating.before.reserve == Reserve { desks: 5 }
  expect seating.after.shortfalls.is_empty() and seating.after.reserve == Reserve { desks: 4 }
}

test "seats may spend the reserve on one minimum, though that costs another" {
  site = Precinct { ..all_day("Elm", 100), contests: 0, room_m2: 15, min_desks: 2, min_booths: 2 }
  var election = small_town([site], crew(1, 2) + ann_and_bob(), Reserve { desks: 1 })
  election.desks = 2
  election.rules.booth_seconds = 30
  Seating { courses, before, after } = choose_training(election, 2)
  expect courses == ["ann", "bob"].map(id => Seat { worker: id, role: :clerk, precinct: "Elm" })

  expect equipment(before) == [(1, 3)] and worst_minutes(before.assignments[0]) == "406.8"
  expect before.shortfalls.map(short => (short.need, short.missing)) == [(:desks, 1)]
  expect before.reserve == Reserve { desks: 1 }

  expect equipment(after) == [(2, 1)] and worst_minutes(after.assignments[0]) == "5.0"
  expect after.shortfalls
    == [Shortfall { precinct: "Elm", need: :booths, missing: 1, obstacle: :room }]
  expect after.reserve == Reserve {}
}

fn town_with_reserve(seed: Int) -> Election {
  with_reserve(each(random_election(seed), varied_town(seed), busy_town(seed)), seed)
}

// The town as it would be if it didn't own its reserve.
fn without_owning_reserve(election: Election) -> Election {
  Reserve { desks, booths } = election.reserve else panic("the town has a reserve")
  Election {
    ..election,
    desks: election.desks - desks,
    booths: election.booths - booths,
    reserve: none,
  }
}

fn lacks_equipment(plan: Plan) -> Bool {
  plan.shortfalls.any(short => short.obstacle is :desks | :booths)
}

test "if the rest covers the minimums, it's shared out as if there were nothing more" (seed: u32) {
  election = town_with_reserve(seed)
  poorer = allocate(without_owning_reserve(election))
  if not lacks_equipment(poorer) {
    expect allocate(election) == Plan { ..poorer, reserve: election.reserve }
  }
}

test "a reserve never changes which minimums are met, or why one isn't" (seed: u32) {
  election = town_with_reserve(seed)
  expect allocate(election).shortfalls
    == allocate(Election { ..election, reserve: none }).shortfalls
}

test "in the random towns, a reserve often costs extras, and often gives way to a minimum" {
  var costs_extras = 0, gives_way = 0
  for seed in 0..100 {
    election = with_reserve(random_election(seed), seed)
    plan = allocate(election)
    if plan.reserve != election.reserve {
      gives_way += 1
    } else if equipment(plan) != equipment(allocate(random_election(seed))) {
      costs_extras += 1
    }
  }

  expect costs_extras >= 10 and gives_way >= 10
}
