import json
import ./election { Election, LanguageNeed, Precinct, Skill, Worker }
import ./polling { allocate, choose_training }
import ./samples {
  all_day, ann_and_bob, crew, election_of, korean, precinct, small_town, spanish, understaffed_town,
  worker,
}

test "a closed precinct and a missing interpreter stand out" {
  precincts = [precinct("Elm", 30, [spanish(9)]), precinct("Oak", 10)]
  plan = allocate(election_of(precincts, crew(1, 5), desks: 2, booths: 2))
  expect text(plan) == """
    Longest expected waits, in minutes
    Precinct  Desks  Booths  Check-in  Voting  Interpreter   Worst  Short of
    Elm           2       2       0.2     4.5      missing     4.7  Spanish interpreters, booths, desks
    Oak           0       0         -       -            -  closed  supervisors

    Minimums that can't be met
      Elm lacks 1 Spanish interpreter: not enough Spanish interpreters
      Oak lacks 1 desk: not enough supervisors
      Oak lacks 1 booth: not enough supervisors

    Training that would help (each line stands alone)
      These aren't promises: a new plan may differ. Use --seats to choose whom to train.
      Oak: train c4 as supervisor, so that it can open

    Staff
      Elm supervisors: s0
      Elm clerks: c0, c1, c2, c3

    Spare
      0 desks and 0 booths
      workers: c4

    Ties go to the precinct whose id comes first in byte order.

    """
}

test "an id can't add a line to the report" {
  plan = allocate(election_of([], [worker("ann\nStaff\u{1b}", [])]))
  expect text(plan).contains("workers: ann\u{fffd}Staff\u{fffd}\n")
}

test "the wait for an interpreter is that of the language with the longest line" {
  (korean_voters, spanish_voters) = each((u32(24), u32(8)), (u32(8), u32(24)))
  elm = precinct("Elm", 30, [korean(korean_voters), spanish(spanish_voters)])
  plan = allocate(election_of([elm], crew(1, 8, 1) + [worker("k0", [:interpreter], ["Korean"])]))
  expect wait_cells(plan.assignments[0])[2] == "5.0"
}

// Elm's Interpreter and Worst columns.
fn last_waits(take languages: List<LanguageNeed>, spanish_interpreters: Size) -> List<Text> {
  town = small_town([all_day("Elm", 100, languages)], crew(1, 4, spanish_interpreters))
  given = allocate(town).assignments[0]
  expect given.desks == 2 and given.booths == 21
  copy wait_cells(given)[2..]
}

test "a missing interpreter adds nothing to the worst wait, and hides another language's line" {
  expect last_waits([spanish(300)], 0) == ["missing", "2.6"]
  expect last_waits([spanish(300)], 1) == ["912.6", "915.1"]
  expect last_waits([spanish(300), korean(0)], 1) == ["missing", "915.1"]
}

test "ids with commas run together in the report, but not in the JSON" {
  clerks = ["Kim, Bo", "Ng, Cy", "Ann", "Bo"].map(id => worker(id, [:clerk]))
  plan = allocate(small_town([all_day("Elm", 100)], crew(1, 0) + clerks))
  expect text(plan).contains("\n  Elm clerks: Ann, Bo, Kim, Bo, Ng, Cy\n")
  expect json.encode(plan).contains(`"clerks":["Ann","Bo","Kim, Bo","Ng, Cy"]`)
}

test "there's no worst wait until a precinct opens, and a trainee's id can't add a line" {
  election = election_of([precinct("Elm", 10)], crew(0, 2) + [worker("ann\nbo", [])])
  expect with_seats(choose_training(election, 3), 3).starts_with("""
    Training seats: 1 of 3 used
      ann\u{fffd}bo as supervisor, at Elm
      Closed precincts: 1 before, 0 after
      Unmet minimums: 2 before, 0 after
      Worst wait in minutes: - before, 0.2 after

    Longest
    """)
}

// Training both would not give the wait in the second line, since ann would meet the minimum first.
fn short_of_an_interpreter(declines: [Skill]) -> Election {
  untrained = ann_and_bob().map(person => Worker { ..person, declines: copy declines })
  both = worker("cy", [:clerk, :interpreter], ["Spanish"])
  small_town([all_day("Elm", 80, [spanish(40)])], crew(1, 1) + [both] + untrained)
}

test "the training section begins by saying that its lines aren't promises" {
  expect text(allocate(short_of_an_interpreter([]))).contains("""

    Training that would help (each line stands alone)
      These aren't promises: a new plan may differ. Use --seats to choose whom to train.
      Elm: train ann as clerk, toward a minimum
      Elm: train ann as clerk and bob as clerk, to cut its worst wait to 1.1 minutes

    Staff
    """)

  unwilling = text(allocate(short_of_an_interpreter(Skill.all)))
  expect not unwilling.contains("Training") and not unwilling.contains("promises")
}

test "no report offers training without that warning, with or without seats" (seed: u32) {
  election = understaffed_town(seed)
  seating = choose_training(election, 1)
  (report, plan) =
    each((text(seating.before), seating.before), (with_seats(seating, 1), seating.after))
  lines = report.lines()
  warning = lines.find_where(line => line.contains("These aren't promises"))
  first_offer = lines.find_where(line => line.contains(": train "))
  expect (first_offer is none) == plan.training.is_empty()
  expect warning == first_offer.map(at => at - 1)
}
