// What the election office knows: its precincts, its workers, its equipment and its rules.
import json { Json }
import unicode
import ./promises

pub type Name = Text where not it.is_blank(), "can't be blank"
pub type Positive = Int where 1 <= it <= 65_535

// Metres on a flat map. No two places are further apart than the way around the Earth.
pub type Coordinate = Int where -40_000_000 <= it <= 40_000_000

// The voters who are expected in each hour of one polling day.
pub type Arrivals = List<u16> where 1 <= it.size <= 24, "must have 1 to 24 hours"

pub data Place is Json { x: Coordinate, y: Coordinate }

pub data Rules is Json {
  clerks_per_desk: Positive = 2,
  desks_per_supervisor: Positive = 4,
  check_in_seconds: Positive = 60,
  interpreting_seconds: Positive = 300,
  booth_seconds: Positive = 60,  // The time in a booth, apart from marking the contests.
  contest_seconds: Positive = 15,
  desk_m2: Positive = 6,
  booth_m2: Positive = 3,
  target_wait_seconds: u32 = 0,  // A group whose worst wait is within this asks for no more extras.
}

// `voters` is how many of the day's voters need an interpreter for this language.
pub data LanguageNeed is Json { language: Name, voters: u32 }

pub data Precinct is Json {
  id: Name,
  place: Place,
  arrivals: Arrivals,
  contests: u16,  // The length of the ballot.
  room_m2: u16,
  languages: List<LanguageNeed> = [],
  min_desks: Positive = 1,
  min_booths: Positive = 1,
}

pub type Skill = clerk | supervisor | interpreter

pub data Worker is Json {
  id: Name,
  home: Place,
  max_travel_m: u32? = none,  // A worker who has no limit can go anywhere.
  skills: List<Skill>,
  speaks: List<Name> = [],
  declines: List<Skill> = [],  // The skills that they won't be trained in.
}

// What a course adds to an election. Which job the worker then gets, and where, is up to the plan.
pub data NewSkill { worker: Name, skill: Skill }

// Equipment that's kept at the warehouse, to replace what breaks.
pub data Reserve is Json { desks: u32 = 0, booths: u32 = 0 }

pub data Election is Json {
  desks: u32,
  booths: u32,
  precincts: List<Precinct>,
  workers: List<Worker>,
  rules: Rules = Rules {},
  reserve: Reserve? = none,  // This comes out of `desks` and `booths`.
}

pub type Problem =
  | repeated_precinct(Text)
  | repeated_worker(Text)
  | repeated_language(precinct: Text, language: Text)
  | too_many_need_interpreters(precinct: Text)
  | too_many_desks_in_reserve
  | too_many_booths_in_reserve

pub Problem is Shown {
  fn text(self) -> Text {
    match self {
      :repeated_precinct(id) => "two precincts have the id {id}"
      :repeated_worker(id) => "two workers have the id {id}"
      :repeated_language(id, language) => "precinct {id} lists {language} twice"
      :too_many_need_interpreters(id) =>
        "more voters need an interpreter at precinct {id} than are expected to arrive"
      :too_many_desks_in_reserve => "the reserve has more desks than the election has"
      :too_many_booths_in_reserve => "the reserve has more booths than the election has"
    }
  }
}

pub fn Precinct.voters(self) -> Int { @arrivals.sum(voters => Int(voters)) }

// Puts the languages in byte order, as a plan lists them.
pub fn Precinct.sort_languages(edit self) { @languages.sort_by(need => need.language[..]) }

// How many booths the room would hold beside these desks. It's 0 if they don't fit themselves.
pub fn Precinct.room_for_booths(self, desks: Size, rules: Rules) -> Size {
  max(@room_m2 - desks * rules.desk_m2, 0) / rules.booth_m2
}

// Fails if the election contradicts itself. Names that differ only in case or in the space around
// them count as the same, since that's most likely one person or place entered twice.
pub fn Election.validate(self) fails Problem {
  claim succeeds == promises.is_consistent(self)

  if first_repeat(@precincts.map(precinct => precinct.id)) is some(id) {
    fail :repeated_precinct(id)
  }

  if first_repeat(@workers.map(worker => worker.id)) is some(id) { fail :repeated_worker(id) }
  for precinct in @precincts {
    if first_repeat(precinct.languages.map(need => need.language)) is some(language) {
      fail :repeated_language(precinct.id, language)
    }

    if precinct.languages.sum(need => Int(need.voters)) > precinct.voters() {
      fail :too_many_need_interpreters(precinct.id)
    }
  }

  if @reserve is some(reserve) {
    if reserve.desks > @desks { fail :too_many_desks_in_reserve }
    if reserve.booths > @booths { fail :too_many_booths_in_reserve }
  }
}

// Returns the same election with its precincts, languages and workers in byte order.
pub fn Election.sorted(self) -> Election {
  // The tie-break goes by position from here on.
  claim result.precincts.map(precinct => precinct.id)
    == @precincts.map(precinct => precinct.id).sorted()

  var sorted = copy self
  sorted.precincts.sort_by(precinct => precinct.id[..])
  for edit precinct in sorted.precincts { precinct.sort_languages() }
  sorted.workers.sort_by(worker => worker.id[..])
  sorted
}

// Returns the same election once these skills have been taught.
pub fn Election.with_new_skills(self, new_skills: [NewSkill]) -> Election {
  var trained = copy self
  for NewSkill { worker: id, skill } in new_skills {
    edit student = trained.workers.first_where(worker => worker.id == id)
      else panic("a new skill is for one of the workers")
    student.skills.push(skill)
  }

  trained
}

// Returns the first name that's the same as an earlier one, apart from case and surrounding space.
pub fn first_repeat(names: [Name]) -> Text? {
  claim (result is none) == promises.are_different(names)

  var seen = Set<Text>()
  for name in names {
    if not seen.add(unicode.name_key(name)) { return name }
  }

  none
}
