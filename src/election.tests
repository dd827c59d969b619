import ./samples { election_of, korean, precinct, spanish, worker }

test "an election with nothing in it is valid" { election_of([], []).validate() }

test "an id can't be used twice, however it's typed" {
  twins = [precinct("Elm", 10), precinct("elm ", 20)]
  expect election_of(twins, []).validate() fails :repeated_precinct("elm ")
  namesakes = [worker("ann", [:clerk]), worker("Ann", [])]
  expect election_of([], namesakes).validate() fails :repeated_worker("Ann")
}

test "a precinct lists a language once" {
  elm = precinct("Elm", 10, [spanish(1), LanguageNeed { language: "spanish", voters: 2 }])
  expect election_of([elm], []).validate() fails :repeated_language("Elm", "spanish")
}

test "the voters who need an interpreter are among those who arrive" {
  election_of([precinct("Elm", 10, [spanish(40)])], []).validate()
  crowded = precinct("Elm", 10, [spanish(40), korean(1)])
  expect election_of([crowded], []).validate() fails :too_many_need_interpreters("Elm")
}

test "each problem says where it is" {
  expect "{Problem.repeated_precinct("Elm")}" == "two precincts have the id Elm"
  expect "{Problem.repeated_language("Elm", "Korean")}" == "precinct Elm lists Korean twice"
  expect "{Problem.too_many_need_interpreters("Elm")}"
    == "more voters need an interpreter at precinct Elm than are expected to arrive"
}
