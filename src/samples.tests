// Builds the small elections that the tests share.
import graph
import json
import random
import ./election { Election, LanguageNeed, Name, Place, Precinct, Reserve, Rules, Skill, Worker }
import ./roles { Job, Role }

pub const center = Place { x: 0, y: 0 }

// A precinct with a large room and four equally busy hours. A desk checks in 60 voters an hour, and
// with this ballot a booth takes 20.
pub fn precinct(id: Str, hourly: u16, take languages: List<LanguageNeed> = []) -> Precinct {
  Precinct {
    id,
    place: center,
    arrivals: List.filled(4, hourly),
    contests: 8,
    room_m2: 1000,
    languages,
  }
}

// A precinct of 200 square metres that's equally busy all day. With this ballot a booth takes 15
// voters an hour.
pub fn all_day(
  id: Str,
  hourly: u16,
  take languages: List<LanguageNeed> = [],
  hours: Size = 10,
) -> Precinct {
  Precinct {
    ..precinct(id, hourly, languages),
    arrivals: List.filled(hours, hourly),
    contests: 12,
    room_m2: 200,
  }
}

pub fn korean(voters: u32) -> LanguageNeed { LanguageNeed { language: "Korean", voters } }

pub fn spanish(voters: u32) -> LanguageNeed { LanguageNeed { language: "Spanish", voters } }

pub fn worker(id: Str, skills: [Skill], speaks: [Str] = []) -> Worker {
  Worker { id, home: center, skills: copy skills, speaks: speaks.map(language => "{language}") }
}

pub fn crew(supervisors: Size, clerks: Size, spanish_interpreters: Size = 0) -> List<Worker> {
  List.filled_by(supervisors, at => worker("s{at}", [:supervisor]))
    + List.filled_by(clerks, at => worker("c{at}", [:clerk]))
    + List.filled_by(spanish_interpreters, at => worker("i{at}", [:interpreter], ["Spanish"]))
}

// Two workers who have no skills.
pub fn ann_and_bob() -> List<Worker> { [worker("ann", []), worker("bob", [])] }

pub fn election_of(
  precincts: [Precinct],
  workers: [Worker],
  desks: u32 = 100,
  booths: u32 = 100,
) -> Election {
  Election { desks, booths, precincts: copy precincts, workers: copy workers }
}

// An election with 5 desks and 30 booths.
pub fn small_town(precincts: [Precinct], workers: [Worker], reserve: Reserve? = none) -> Election {
  Election { ..election_of(precincts, workers, desks: 5, booths: 30), reserve }
}

pub const riverton_json: [u8] = embed "../examples/riverton.json"

pub fn riverton() -> Election { json.decode<Election>(riverton_json) }

// The same town, where some of the workers decline some skills, even ones that they have.
pub fn with_declines(town: Election, seed: Int) -> Election {
  var reluctant = copy town, rng = random.new(seed + 1)
  for edit person in reluctant.workers { person.declines = Skill.all.filter(_ => rng.chance(0.3)) }
  reluctant
}

// The same town, with anything from none to all of its equipment asked for in reserve. Less is
// likelier, so that there are often extras too.
pub fn with_reserve(town: Election, seed: Int) -> Election {
  var rng = random.new(seed + 2)
  desks = rng.between(0, rng.between(0, town.desks))
  booths = rng.between(0, rng.between(0, town.booths))
  Election { ..town, reserve: Reserve { desks: u32(desks), booths: u32(booths) } }
}

// The same town, once everyone has taken every course that they're willing to.
pub fn all_trained(town: Election) -> Election {
  var trained = copy town
  for edit person in trained.workers {
    person.skills =
      Skill.all.filter(skill => person.skills.has(skill) or not person.declines.has(skill))
  }

  trained
}

pub fn shuffled(election: Election, seed: Int) -> Election {
  var mixed = copy election, rng = random.new(seed)
  rng.shuffle(edit mixed.precincts)
  rng.shuffle(edit mixed.workers)
  for edit site in mixed.precincts { rng.shuffle(edit site.languages) }
  for edit person in mixed.workers {
    rng.shuffle(edit person.skills)
    rng.shuffle(edit person.speaks)
    rng.shuffle(edit person.declines)
  }

  mixed
}

pub fn can_all_be_filled(election: Election, jobs: [Job]) -> Bool { unfilled(election, jobs) == 0 }

// The fewest of these jobs that have to stay empty, by a general matching that shares no code with
// the roster.
pub fn unfilled(election: Election, jobs: [Job]) -> Size {
  var edges = List<(Int, Int)>()
  for at, job in jobs {
    for number, person in election.workers {
      if can_do(person, election.precincts[job.precinct].place, job.role) {
        edges.push((at, jobs.size + number))
      }
    }
  }

  network = graph.Network.from_edges(jobs.size + election.workers.size, edges)
    else panic("every edge is between two nodes")
  network.maximum_matching()[..jobs.size].count(partner => partner is none)
}

pub fn can_do(person: Worker, place: Place, role: Role) -> Bool {
  distance = F64(person.home.x - place.x).hypot(F64(person.home.y - place.y))
  if person.max_travel_m is some(limit) and distance > F64(limit) { return false }
  match role {
    :clerk => person.skills.has(:clerk)
    :supervisor => person.skills.has(:supervisor)
    :interpreter(language) => person.skills.has(:interpreter) and speaks(person, language)
  }
}

fn speaks(person: Worker, language: Str) -> Bool {
  person.speaks.any(spoken => spoken.trim().equals_no_case_ascii(language))
}

const town_languages: List<Name> = ["Korean", "Spanish"]

fn random_place(edit rng: random.Rng) -> Place {
  Place { x: 1000 * rng.below(4), y: 1000 * rng.below(2) }
}

fn random_precinct(edit rng: random.Rng, id: Str) -> Precinct {
  busiest = 1 + rng.below(300)
  var site = Precinct {
    id,
    place: random_place(edit rng),
    arrivals: List.filled_by(3, _ => u16(rng.below(busiest))),
    contests: u16(rng.below(20)),
    room_m2: u16(7 + rng.below(70)),
    min_desks: 1 + rng.below(2),
    min_booths: 1 + rng.below(3),
  }

  for language in town_languages {
    voters = u32(site.voters() * rng.below(4) / 10)
    if rng.chance(0.4) { site.languages.push(LanguageNeed { language, voters }) }
  }

  site
}

fn random_worker(edit rng: random.Rng, id: Str) -> Worker {
  Worker {
    id,
    home: random_place(edit rng),
    max_travel_m: if rng.chance(0.2) { none } else { u32(500 + 1000 * rng.below(3)) },
    skills: Skill.all.filter(skill => rng.chance(if skill is :clerk { 0.7 } else { 0.35 })),
    speaks: town_languages.filter(_ => rng.chance(0.4)),
  }
}

// A small town in which any of the workers, desks, booths and floor space may run out.
pub fn random_election(seed: Int) -> Election {
  var rng = random.new(seed)
  Election {
    desks: u32(rng.below(16)),
    booths: u32(rng.below(40)),
    precincts: List.filled_by(1 + rng.below(5), at => random_precinct(edit rng, "p{at}")),
    workers: List.filled_by(rng.below(40), at => random_worker(edit rng, "w{at.zero_pad(2)}")),
    rules: Rules { clerks_per_desk: 1 + rng.below(2), desks_per_supervisor: 1 + rng.below(3) },
  }
}

// In byte order, which is neither the order of their numbers nor that of a dictionary.
const awkward_ids: List<Name> = ["10", "9", "Zed", "ash", "elm", "Éclair"]
const varied_languages: List<Name> = ["Korean", "Spanish", "arabic"]

fn pick<T: Copy>(edit rng: random.Rng, choices: [T]) -> T { choices[rng.below(choices.size)] }

// Most numbers have only a few values, so that precincts and languages often tie.
fn varied_precinct(edit rng: random.Rng, id: Str) -> Precinct {
  var site = Precinct {
    id,
    place: random_place(edit rng),
    arrivals: List.filled_by(2, _ => pick<u16>(edit rng, [0, 40, 80, 200])),
    contests: pick<u16>(edit rng, [0, 4, 12]),
    room_m2: u16(6 + rng.below(60)),
    min_desks: 1 + rng.below(3),
    min_booths: 1 + rng.below(4),
  }

  for language in varied_languages {
    voters = u32(min(pick(edit rng, [0, 12, 24, 24, 60]), site.voters() / 3))
    if rng.chance(0.4) { site.languages.push(LanguageNeed { language, voters }) }
  }

  site
}

// A town with ties and rules of its own, where the supply often runs out during the minimums. Its
// precincts and languages are in byte order.
pub fn varied_town(seed: Int) -> Election {
  var rng = random.new(seed)
  precincts = awkward_ids[rng.below(awkward_ids.size)..].map(id => varied_precinct(edit rng, id))
  trained = pick(edit rng, [0.2, 0.5, 0.8])
  workers = List.filled_by(rng.below(12 * precincts.size), at => Worker {
    ..random_worker(edit rng, "w{at.zero_pad(2)}"),
    skills: Skill.all.filter(_ => rng.chance(trained)),
    speaks: ["korean ", "Spanish", "ARABIC"].filter(_ => rng.chance(0.3)).map(name => "{name}"),
  })

  Election {
    desks: u32(1 + rng.below(4 * precincts.size)),
    booths: u32(1 + rng.below(6 * precincts.size)),
    precincts,
    workers,
    rules: Rules {
      clerks_per_desk: 1 + rng.below(3),
      desks_per_supervisor: 1 + rng.below(4),
      check_in_seconds: pick(edit rng, [30, 60, 120]),
      interpreting_seconds: pick(edit rng, [120, 300, 600]),
      desk_m2: 2 + rng.below(5),
      booth_m2: 1 + rng.below(4),
      target_wait_seconds: pick<u32>(edit rng, [0, 0, 60, 900]),
    },
  }
}

// The same, where the office lists every language at every precinct, whether it's needed or not.
pub fn blanket_town(seed: Int) -> Election {
  var town = varied_town(seed)
  for edit site in town.precincts {
    site.languages = varied_languages.map(language => {
      voters = site.languages.first_where(need => need.language == language)?.voters else 0
      LanguageNeed { language, voters }
    })
  }

  town
}

// A town where each language has about one interpreter for each precinct, a long line for them, and
// speakers who could be trained.
pub fn multilingual_town(seed: Int) -> Election {
  var rng = random.new(seed)
  precincts = List.filled_by(1 + rng.below(2), at => Precinct {
    ..precinct("p{at}", pick<u16>(edit rng, [50, 80])),
    room_m2: u16(20 + rng.below(30)),
    languages: varied_languages.map(language => {
      LanguageNeed { language, voters: pick<u32>(edit rng, [40, 59, 60, 60, 61]) }
    }),
  })

  var workers = crew(precincts.size, 2 * precincts.size + rng.below(4))
  for language in varied_languages {
    for at in 0..precincts.size + rng.below(4) {
      is_trained = at < precincts.size or rng.chance(0.2)
      workers.push(
        worker("{language}{at}", Skill.all.filter(skill => skill is :interpreter and is_trained), [
          language,
        ])
      )
    }
  }

  election_of(precincts, workers)
}

// A town with a long day, where each line is near its capacity at the peaks. There are people to
// train, and a precinct goes on getting other stations long after one has been refused.
pub fn busy_town(seed: Int) -> Election {
  var rng = random.new(seed)
  precincts = List.filled_by(1 + rng.below(2), at => {
    busiest = rng.between(60, 180)
    Precinct {
      id: "p{at}",
      place: center,
      arrivals: List.filled_by(8, _ => u16(rng.between(busiest / 2, busiest))),
      contests: u16(rng.between(4, 24)),
      room_m2: pick<u16>(edit rng, [45, 60, 90]),
      languages: town_languages.filter(_ => rng.chance(0.5)).map(language => {
        LanguageNeed { language, voters: u32(rng.between(busiest / 4, busiest)) }
      }),
    }
  })

  var workers = crew(precincts.size, precincts.size * rng.between(3, 7), rng.below(5))
  for at in 0..precincts.size { workers.push(worker("k{at}", [:interpreter], ["Korean"])) }
  for at in 0..rng.between(1, 4) {
    workers.push(Worker {
      ..worker("u{at}", []),
      speaks: town_languages.filter(_ => rng.chance(0.5)),
    })
  }

  Election {
    ..election_of(precincts, workers, booths: u32(precincts.size * rng.between(10, 25))),
    rules: Rules {
      desks_per_supervisor: rng.between(2, 4),
      target_wait_seconds: pick<u32>(edit rng, [0, 300]),
    },
  }
}

// A town with few workers, many of them untrained, so that courses compete for the same people.
// Its precincts and languages are in byte order.
pub fn understaffed_town(seed: Int) -> Election {
  var rng = random.new(seed)
  precincts = awkward_ids[..1 + rng.below(3)].map(id => varied_precinct(edit rng, id))
  trained = pick(edit rng, [0.1, 0.3, 0.5])
  workers = List.filled_by(rng.between(3, 4 + 3 * precincts.size), at => Worker {
    ..random_worker(edit rng, "w{at}"),
    max_travel_m: if rng.chance(0.6) { none } else { 2000 },
    skills: Skill.all.filter(_ => rng.chance(trained)),
    declines: Skill.all.filter(_ => rng.chance(0.15)),
  })

  Election {
    ..election_of(precincts, workers, booths: u32(precincts.size * rng.between(2, 6))),
    rules: Rules {
      clerks_per_desk: 1 + rng.below(2),
      desks_per_supervisor: 1 + rng.below(3),
      desk_m2: 3,
      booth_m2: 2,
      target_wait_seconds: pick<u32>(edit rng, [0, 0, 90, 900]),
    },
  }
}

// A town of equal precincts that each need a second desk, and compete for booths. There are
// untrained workers for exactly those desks.
pub fn short_of_clerks(seed: Int) -> Election {
  var rng = random.new(seed)
  count = rng.between(2, 5)
  arrivals = List.filled(rng.between(4, 10), u16(rng.between(85, 110)))
  contests = u16(rng.between(12, 20))
  precincts = List.filled_by(count, at => Precinct { ..precinct("p{at}", 0), arrivals, contests })
  untrained = List.filled_by(2 * count, at => worker("u{at}", []))
  booths = u32(rng.between(6 * count, 10 * count))
  election_of(precincts, crew(count, 2 * count) + untrained, booths: booths)
}

// A town of small rooms, where a desk may take the space of booths. A long line for an interpreter
// often makes that desk the most urgent request. Booths and clerks may run out first.
pub fn cramped_town(seed: Int) -> Election {
  var rng = random.new(seed)
  precincts = List.filled_by(rng.between(1, 3), at => Precinct {
    id: "p{at}",
    place: center,
    arrivals: List.filled(6, u16(rng.between(105, 135))),
    contests: u16(rng.between(16, 22)),
    room_m2: u16(rng.between(42, 56)),
    languages: town_languages
      .filter(_ => rng.chance(0.7))
      .map(language => { LanguageNeed { language, voters: u32(rng.between(60, 180)) } }),
  })

  count = precincts.size
  workers = crew(count, count * rng.between(4, 8), rng.between(count, count + 1))
    + List.filled_by(count, at => worker("k{at}", [:interpreter], ["Korean"]))
    + List.filled_by(rng.below(4), at => worker("u{at}", [], ["Spanish"]))
  Election {
    ..election_of(precincts, workers, booths: u32(count * rng.between(8, 14))),
    rules: Rules { target_wait_seconds: pick<u32>(edit rng, [0, 0, 300, 7200]) },
  }
}
