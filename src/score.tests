import ./polling { allocate }
import ./samples { crew, election_of, korean, precinct, spanish }

fn planned(election: Election) -> Score { of(election, allocate(election)) }

test "the first difference decides, however large the later ones are" {
  worst_first: List<Score> = [
    Score { voters_at_closed: 1 },
    Score { closed: 9 },
    Score { voters_without_interpreter: 99 },
    Score { missing_desks_and_booths: 999 },
    Score { missing_idle_interpreters: 9999 },
    Score { squared_waits: 100_000 },
    Score { squared_waits: 99_999 },
    Score {},
  ]
  for at in 1..worst_first.size { expect worst_first[at] < worst_first[at - 1] }
}

test "equal sums of squares tie, whichever has the longest wait" {
  expect total([Score { squared_waits: 3 * 3 }, Score { squared_waits: 4 * 4 }])
    == total([Score { squared_waits: 5 * 5 }, Score {}])
}

test "a closed precinct counts for its voters, and not for its minimums" {
  elm = Precinct { ..precinct("Elm", 10, [spanish(9)]), min_desks: 3 }
  expect planned(election_of([elm, precinct("Oak", 0)], []))
    == Score { voters_at_closed: 40, closed: 2 }
}

test "an open precinct counts each kind of minimum that it lacks" {
  languages = [korean(0), spanish(7)]
  elm = Precinct { ..precinct("Elm", 2, languages), min_desks: 3, min_booths: 5 }
  expect planned(election_of([elm], crew(1, 2), booths: 2)) == Score {
    voters_without_interpreter: 7,
    missing_desks_and_booths: 5,
    missing_idle_interpreters: 1,
  }
}

test "every group's wait counts, and not just the precinct's worst" {
  precincts = [precinct("Elm", 50, [spanish(40)]), precinct("Oak", 55), precinct("Yew", 1)]

  // These are Elm's Spanish speakers, Oak, and Elm's other voters. Yew's wait is under a minute.
  expect planned(election_of(precincts, crew(3, 6, 1)))
    == Score { squared_waits: 26 * 26 + 10 * 10 + 5 * 5 }
}

test "a wait is rounded down, but only after it's compared with the target" {
  var election = election_of([precinct("Elm", 55)], crew(1, 2), booths: 1)
  waits = allocate(election).assignments[0].waits else panic("Elm is open")
  expect waits.worst % 60 > 30
  election.rules.target_wait_seconds = u32(waits.worst - 1)
  expect planned(election) == Score { squared_waits: (waits.worst / 60).pow(2) }
  election.rules.target_wait_seconds += 1
  expect planned(election) == Score {}
}
