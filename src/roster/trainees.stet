// Asks "what if?" of a crew that was refused: could it be filled if people were trained?
//
// It looks for chains as a real hiring does, but among everyone who's willing to learn. It hires
// nobody, so every precinct may go on to look for the same few free workers. Two shortcuts keep
// that from taking a search of the whole county each time: heading for a goal, and following
// trails. They only change which chains are tried first, and all are tried before it gives up. So
// they can change who is named, but never whether anyone is.
import bitset { BitSet }
import ../plan { Course }
import ./chains { Chains, Link }
import ./dead_ends { DeadEnds }
import ./staffing { Attempt, Move, Pool, Staffing }

pub type TraineeFinder {
  // Workers who could learn a job that someone has been hired for. Only they are worth heading for.
  near_a_job: BitSet = BitSet(),

  // By how many of the crew had been found already, since each needs a different free worker, and
  // then by post.
  pub readonly trails: Map<(Size, Size), Trail> = Map(),
  effort: Effort,
}

// An earlier search got past a post by giving it to `worker`, on a chain that ended at the free
// worker `end`. It's only a hint, since anyone may have moved.
pub type Trail { worker: Size, end: Size }

// What a search must have cost to leave a trail, and to leave one through someone who'd have to be
// trained. Lower figures save time, but the training lines then name more people.
pub data Effort { reached: Size = 300, tried: Size = 1000 }

// Of a post's candidates, the trained are tried first, since they need no course.
const by_preference: [Pool; 2] = [:trained, :trainable]

pub fn TraineeFinder.new(effort: Effort = Effort {}) -> TraineeFinder { TraineeFinder { effort } }

pub fn TraineeFinder.note_hiring(edit self, crew: [Size], staffing: Staffing) {
  for post in crew {
    @near_a_job.add_all(staffing.posts[post].candidates.trainable)
  }
}

// Fills the rest of a crew as if everyone were trained, and returns the courses that it would take,
// or none at all if it can't. They may be anywhere along a chain, as when a new clerk releases an
// interpreter from a desk. The caller has to undo the attempt.
pub fn TraineeFinder.courses(
  edit self,
  edit attempt: Attempt,
  edit staffing: Staffing,
  edit dead_ends: DeadEnds,
) -> List<Course> {
  if dead_ends.known_shortage(:trainable, attempt.crew, staffing.posts) is not none { return [] }
  short = attempt.fill_rest((post, edit so_far) => {
    @fill(post, edit so_far, edit staffing, edit dead_ends)
  })

  if short is not none { return [] }
  var courses = List<Course>()
  for Move { worker, .. } in attempt.moves {
    post = staffing.post_held_by(worker)
    if staffing.is_trained(worker, post) { continue }
    id = staffing.election.workers[worker].id
    courses.push_unique(Course { worker: id, role: staffing.posts[post].job.role })
  }

  courses
}

// Adds one worker to a post by a chain of moves, and returns whether there was one.
fn TraineeFinder.fill(
  edit self,
  post: Size,
  edit attempt: Attempt,
  edit staffing: Staffing,
  edit dead_ends: DeadEnds,
) -> Bool {
  found = attempt.filled.size
  var search = Search(post, dead_ends.tied_up.trainable)
  (last, end) = @find_chain(edit search, found, staffing) else {
    dead_ends.note(:trainable, search.chains.seen, attempt, staffing.posts)
    return false
  }

  first_move = attempt.moves.size
  staffing.move_along(search.chains, last, end, edit attempt)
  @leave_trail(search, found, attempt.moves[first_move..], staffing)
  true
}

// Returns a vacancy, and a free worker who could take it. `found` is how many of the crew have been
// found already.
fn TraineeFinder.find_chain(
  self,
  edit search: Search,
  found: Size,
  staffing: Staffing,
) -> (Size, Size)? {
  while search.leads.pop(is_better) is some(Lead { vacancy: current, .. }) {
    vacant = staffing.posts[search.chains.vacancies[current].post]
    if search.chains.seen.has_all(vacant.candidates.trainable) { continue }
    for pool in by_preference {
      worker = staffing.nearest_free(vacant.candidates.of(pool), vacant.place) else continue
      return (current, worker)
    }

    // Past its first link, it heads for the nearest free worker rather than spreading out.
    if current > 0 and search.goal is none {
      start = staffing.posts[search.chains.vacancies[0].post].place
      search.goal = staffing.nearest_free(@near_a_job, start)
    }

    for pool in by_preference {
      busy = search.chains.see(vacant.candidates.of(pool))
      for holder in busy.iter() {
        if not search.extend(Link { holder, earlier: current }, staffing) { continue }
        worker = @follow_trail(edit search, found, staffing) else continue
        return (search.chains.newest(), worker)
      }
    }
  }

  none
}

// Goes on from the newest vacancy for as long as there's a trail. If that leads to a free worker,
// it returns them, for what's then the newest vacancy.
//
// A stale trail is harmless. Its worker is still a candidate for the post, and each step looks up
// where they are now, so it only makes links that the search could have made by itself.
fn TraineeFinder.follow_trail(self, edit search: Search, found: Size, staffing: Staffing) -> Size? {
  loop {
    newest = search.chains.newest()
    post = search.chains.vacancies[newest].post
    Trail { worker, end } = try @trails.get((found, post))

    // A trainee was only worth it to get to `end`.
    if not staffing.free.has(end) and not staffing.is_trained(worker, post) { return none }
    if staffing.free.has(worker) { return worker }
    if not search.extend(Link { holder: worker, earlier: newest }, staffing) { return none }
  }
}

// Remembers a chain that took a long search. Its moves begin with the free worker's.
fn TraineeFinder.leave_trail(
  edit self,
  search: Search,
  found: Size,
  moves: [Move],
  staffing: Staffing,
) {
  reached = search.chains.vacancies.size
  if reached <= @effort.reached { return }
  was_hard = reached - search.leads.size > @effort.tried
  end = moves[0].worker

  // The last move is into the new job, which is no use to another search.
  for Move { worker, .. } in moves[..moves.size - 1] {
    post = staffing.post_held_by(worker)
    if was_hard or worker == end or staffing.is_trained(worker, post) {
      @trails[(found, post)] = Trail { worker, end }
    }
  }
}

type Search {
  chains: Chains,
  leads: Heap<Lead>,
  goal: Size? = none,  // A free worker to head for.

  // For each vacancy, how many people its chain would train, of those added since it had a goal.
  trainees: List<Int> = [0],
}

// A vacancy that the search has yet to try. Until the search has a goal, they're tried in the order
// that they were found. Then chains that train fewer people go first, and then those that end
// nearest to the goal.
type Lead { vacancy: Size, trainees: Int = 0, squared_distance: Int = 0 }

fn is_better(a: Lead, b: Lead) -> Bool {
  (a.trainees, a.squared_distance, a.vacancy) < (b.trainees, b.squared_distance, b.vacancy)
}

fn Search.new(post: Size, take tied_up: BitSet) -> Search {
  Search { chains: Chains(post, tied_up), leads: Heap.of([Lead { vacancy: 0 }], is_better) }
}

// Adds the vacancy that the link's holder would leave, as a lead. Returns false if it's been
// reached already.
fn Search.extend(edit self, link: Link, staffing: Staffing) -> Bool {
  held = staffing.post_held_by(link.holder)
  if not @chains.extend(link, held) { return false }
  var lead = Lead { vacancy: @chains.newest() }
  if @goal is some(worker) {
    is_trained = staffing.is_trained(link.holder, @chains.vacancies[link.earlier].post)
    lead.trainees = @trainees[link.earlier] + if is_trained { 0 } else { 1 }
    lead.squared_distance = staffing.squared_trip(worker, staffing.posts[held].place)
  }

  @leads.push(lead, is_better)
  @trainees.push(lead.trainees)
  true
}
