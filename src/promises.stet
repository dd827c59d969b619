// The rules that a plan has to keep, as terms for claims. They're written from NOTES.md, and call
// none of the code that they judge.
import unicode
import ./election { Place, Worker }
import ./roles { Role }

pub spec fn is_within_limit(worker: Worker, place: Place) -> Bool {
  limit = worker.max_travel_m else return true
  east = place.x - worker.home.x
  north = place.y - worker.home.y
  east * east + north * north <= limit * limit
}

pub spec fn is_trained_for(worker: Worker, role: Role) -> Bool {
  match role {
    :supervisor => worker.skills.has(:supervisor)
    :clerk => worker.skills.has(:clerk)
    :interpreter(language) => worker.skills.has(:interpreter)
      and any spoken in worker.speaks { unicode.name_key(spoken) == unicode.name_key(language) }
  }
}
