// Matches workers to jobs.
//
// A job that's been filled stays filled, but not always by the same person. When nobody is free for
// a new job, workers are moved along a chain that ends at someone who is. So a job is refused only
// if no arrangement at all could fill it together with the earlier ones.
//
// This file has the real hiring. Whom to train after a refusal is in roster/trainees.stet.
import bitset { BitSet }
import ./election { Election }
import ./plan { Course }
import ./roles { Job, Role }
import ./roster/chains { Chains, Link }
import ./roster/dead_ends { DeadEnds }
import ./roster/staffing { Attempt, Staffing }
import ./roster/trainees { TraineeFinder }

// `role` is one that couldn't be filled. After these courses, the whole crew could be. There are
// none if no training would be enough.
pub data Refusal { role: Role, courses: List<Course> }

pub type Roster {
  staffing: Staffing,
  dead_ends: DeadEnds = DeadEnds(),
  trainees: TraineeFinder = TraineeFinder(),

  // Some of the workers who are free, or whom a chain could release, as of the latest hiring.
  releasable: BitSet = BitSet(),
}

pub fn Roster.new(election: Election) -> Roster { Roster { staffing: Staffing(election) } }

pub fn Roster.job_of(self, worker: Size) -> Job? { @staffing.job_of(worker) }

// Fills all of these jobs at a precinct. If it can't, it changes nobody's job, and says why.
pub fn Roster.hire(edit self, precinct: Size, roles: [Role]) -> Refusal? {
  var attempt = @staffing.attempt(precinct, roles)
  if @try_to_fill(edit attempt) is some(short) {
    courses = @abandon(attempt)
    return Refusal { role: @staffing.posts[short].job.role, courses }
  }

  if not roles.is_empty() { @releasable = BitSet() }
  @trainees.note_hiring(attempt.crew, @staffing)
  none
}

// Returns the courses that `hire` would name for these jobs, but never changes anyone's job.
pub fn Roster.courses_for(edit self, precinct: Size, roles: [Role]) -> List<Course> {
  var attempt = @staffing.attempt(precinct, roles)
  _ = @try_to_fill(edit attempt)
  @abandon(attempt)
}

// Fills a crew with trained workers, or returns a post that more of them are needed for.
fn Roster.try_to_fill(edit self, edit attempt: Attempt) -> Size? {
  match @dead_ends.known_shortage(:trained, attempt.crew, @staffing.posts) {
    some(competing) => @post_to_blame(competing)
    none => @fill_crew(edit attempt)
  }
}

// Fills as much of a crew as it can, and returns the first post that it couldn't fill.
fn Roster.fill_crew(edit self, edit attempt: Attempt) -> Size? {
  attempt.fill_rest((post, edit so_far) => @fill(post, edit so_far))
}

// Adds one trained worker to a post by the shortest chain of moves, and returns whether there was
// one. Vacancies are tried in the order that they're found, which is what makes it the shortest.
fn Roster.fill(edit self, post: Size, edit attempt: Attempt) -> Bool {
  var chains = Chains(post, @dead_ends.tied_up.trained), tried = 0
  while tried < chains.vacancies.size {
    current = tried
    tried += 1
    vacant = @staffing.posts[chains.vacancies[current].post]
    if chains.seen.has_all(vacant.candidates.trained) { continue }
    if @staffing.nearest_free(vacant.candidates.trained, vacant.place) is some(worker) {
      @staffing.move_along(chains, current, worker, edit attempt)
      return true
    }

    busy = chains.see(vacant.candidates.trained)
    for holder in busy.iter() {
      _ = chains.extend(Link { holder, earlier: current }, @staffing.post_held_by(holder))
    }
  }

  @dead_ends.note(:trained, chains.seen, attempt, @staffing.posts)
  false
}

// Puts everyone back, and returns the courses that would have let the attempt succeed.
fn Roster.abandon(edit self, take attempt: Attempt) -> List<Course> {
  courses = @trainees.courses(edit attempt, edit @staffing, edit @dead_ends)
  @staffing.undo(attempt)
  courses
}

// Of posts that can't all be filled, returns one that more workers are needed for. That's the last
// only if the others can be filled: a spare clerk is no use to a desk that has no supervisor.
fn Roster.post_to_blame(edit self, competing: [Size]) -> Size {
  last = competing[competing.size - 1]
  others = competing.filter(post => post != last)

  // One job can be filled if any of its candidates can be released, so that takes no search, which
  // might cross the county for every precinct. Two jobs might both be counting on the same worker.
  if others is [other] and @staffing.posts[other].candidates.trained.has_any(@releasable) {
    return last
  }

  var attempt = Attempt { crew: others }
  short = @fill_crew(edit attempt)
  @staffing.undo(attempt)

  // Everyone who moved was free or was released, and could be again until somebody is hired.
  for move in attempt.moves { @releasable.add(move.worker) }
  short else last
}
