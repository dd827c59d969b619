// Builds the small elections that the tests share.
import ./election { Election, LanguageNeed, Place, Precinct, Skill, Worker }

pub const center = Place { x: 0, y: 0 }

// A precinct with a large room and four equally busy hours. A desk checks in 60 voters an hour, and
// with this ballot a booth takes 20.
pub fn precinct(id: Str, hourly: u16, take languages: List<LanguageNeed> = []) -> Precinct {
  Precinct {
    id,
    place: center,
    arrivals: List.filled(4, hourly),
    contests: 8,
    room_m2: 1000,
    languages,
  }
}

pub fn spanish(voters: u32) -> LanguageNeed { LanguageNeed { language: "Spanish", voters } }

pub fn worker(id: Str, skills: [Skill], speaks: [Str] = []) -> Worker {
  Worker { id, home: center, skills: copy skills, speaks: speaks.map(language => "{language}") }
}

pub fn election_of(
  precincts: [Precinct],
  workers: [Worker],
  desks: u32 = 100,
  booths: u32 = 100,
) -> Election {
  Election { desks, booths, precincts: copy precincts, workers: copy workers }
}
