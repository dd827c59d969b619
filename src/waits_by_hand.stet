// Lets a caller try a setup by hand.
part of waits

// A Setup gives each language by its position in the precinct's list, and this gives it by name. So
// they may be in any order, and one that's left out has no interpreter.
pub data SetupByName { desks: Size, booths: Size, interpreters: List<InterpreterCount> = [] }

// Callers know it by this name.
pub type Stations = SetupByName

pub data InterpreterCount { language: Name, count: Size }

// Each has the language as the caller wrote it.
pub type BadLanguage = given_twice(Text) | not_listed(Text)

pub BadLanguage is Shown {
  fn text(self) -> Text {
    match self {
      :given_twice(language) => "the interpreters for {language} are given twice"
      :not_listed(language) => "the precinct doesn't list {language}"
    }
  }
}

// The waits for the languages are in byte order, as in a plan. It panics without a desk and a
// booth. That isn't a `require`, so that a bad language is still refused by name.
pub fn estimate(precinct: Precinct, stations: SetupByName, rules: Rules) -> Waits
    fails BadLanguage {
  require first_repeat(precinct.languages.map(need => need.language)) is none

  claim succeeds
    == (promises.are_different(stations.interpreters.map(given => given.language))
      and every given in stations.interpreters {
        promises.lists_language(precinct, given.language)
      })

  if first_repeat(stations.interpreters.map(given => given.language)) is some(language) {
    fail :given_twice(language)
  }

  for given in stations.interpreters {
    if not precinct.languages.any(need => given.is_for(need.language)) {
      fail :not_listed(given.language)
    }
  }

  if stations.desks == 0 or stations.booths == 0 { panic("an estimate needs a desk and a booth") }
  var sorted = copy precinct
  sorted.sort_languages()
  interpreters: List<Size> = sorted.languages.map(need => {
    stations.interpreters.first_where(given => given.is_for(need.language))?.count else 0
  })

  for_setup(sorted, Setup { desks: stations.desks, booths: stations.booths, interpreters }, rules)
}

fn InterpreterCount.is_for(self, language: Name) -> Bool {
  unicode.name_key(@language) == unicode.name_key(language)
}
