// Builds the small elections that the tests share.
import graph
import random
import ./election { Election, LanguageNeed, Name, Place, Precinct, Rules, Skill, Worker }
import ./roles { Role }
import ./roster { Job }

pub const center = Place { x: 0, y: 0 }

// A precinct with a large room and four equally busy hours. A desk checks in 60 voters an hour, and
// with this ballot a booth takes 20.
pub fn precinct(id: Str, hourly: u16, take languages: List<LanguageNeed> = []) -> Precinct {
  Precinct {
    id,
    place: center,
    arrivals: List.filled(4, hourly),
    contests: 8,
    room_m2: 1000,
    languages,
  }
}

pub fn spanish(voters: u32) -> LanguageNeed { LanguageNeed { language: "Spanish", voters } }

pub fn worker(id: Str, skills: [Skill], speaks: [Str] = []) -> Worker {
  Worker { id, home: center, skills: copy skills, speaks: speaks.map(language => "{language}") }
}

pub fn crew(supervisors: Size, clerks: Size, spanish_interpreters: Size = 0) -> List<Worker> {
  List.filled_by(supervisors, at => worker("s{at}", [:supervisor]))
    + List.filled_by(clerks, at => worker("c{at}", [:clerk]))
    + List.filled_by(spanish_interpreters, at => worker("i{at}", [:interpreter], ["Spanish"]))
}

pub fn election_of(
  precincts: [Precinct],
  workers: [Worker],
  desks: u32 = 100,
  booths: u32 = 100,
) -> Election {
  Election { desks, booths, precincts: copy precincts, workers: copy workers }
}

// Whether these jobs can all be filled at once, by a general matching that shares no code with the
// roster.
pub fn can_all_be_filled(election: Election, jobs: [Job]) -> Bool {
  var edges = List<(Int, Int)>()
  for at, job in jobs {
    for number, person in election.workers {
      if can_do(person, election.precincts[job.precinct].place, job.role) {
        edges.push((at, jobs.size + number))
      }
    }
  }

  network = graph.Network.from_edges(jobs.size + election.workers.size, edges)
    else panic("every edge is between two nodes")
  network.maximum_matching()[..jobs.size].all(partner => partner is not none)
}

pub fn can_do(person: Worker, place: Place, role: Role) -> Bool {
  distance = F64(person.home.x - place.x).hypot(F64(person.home.y - place.y))
  if person.max_travel_m is some(limit) and distance > F64(limit) { return false }
  match role {
    :clerk => person.skills.has(:clerk)
    :supervisor => person.skills.has(:supervisor)
    :interpreter(language) => person.skills.has(:interpreter) and person.speaks.has(language)
  }
}

const town_languages: List<Name> = ["Korean", "Spanish"]

fn random_place(edit rng: random.Rng) -> Place {
  Place { x: 1000 * rng.below(4), y: 1000 * rng.below(2) }
}

fn random_precinct(edit rng: random.Rng, id: Str) -> Precinct {
  busiest = 1 + rng.below(300)
  var site = Precinct {
    id,
    place: random_place(edit rng),
    arrivals: List.filled_by(3, _ => u16(rng.below(busiest))),
    contests: u16(rng.below(20)),
    room_m2: u16(7 + rng.below(70)),
    min_desks: 1 + rng.below(2),
    min_booths: 1 + rng.below(3),
  }

  for language in town_languages {
    voters = u32(site.voters() * rng.below(4) / 10)
    if rng.chance(0.4) { site.languages.push(LanguageNeed { language, voters }) }
  }

  site
}

fn random_worker(edit rng: random.Rng, id: Str) -> Worker {
  Worker {
    id,
    home: random_place(edit rng),
    max_travel_m: if rng.chance(0.2) { none } else { u32(500 + 1000 * rng.below(3)) },
    skills: Skill.all.filter(skill => rng.chance(if skill is :clerk { 0.7 } else { 0.35 })),
    speaks: town_languages.filter(_ => rng.chance(0.4)),
  }
}

// A small town in which any of the workers, desks, booths and floor space may run out.
pub fn random_election(seed: Int) -> Election {
  var rng = random.new(seed)
  Election {
    desks: u32(rng.below(16)),
    booths: u32(rng.below(40)),
    precincts: List.filled_by(1 + rng.below(5), at => random_precinct(edit rng, "p{at}")),
    workers: List.filled_by(rng.below(40), at => random_worker(edit rng, "w{at.zero_pad(2)}")),
    rules: Rules { clerks_per_desk: 1 + rng.below(2), desks_per_supervisor: 1 + rng.below(3) },
  }
}
