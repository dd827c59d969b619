// Matches workers to jobs.
//
// A job that's been filled stays filled, but not always by the same person. When nobody is free for
// a new job, workers are moved along a chain that ends at someone who is. So a job is refused only
// if no arrangement at all could fill it together with the earlier ones.
import bitset { BitSet }
import ./election { Election, Place }
import ./plan { Course }
import ./roles { Role, can_reach, could_learn, is_qualified, squared_distance }

// Precincts and workers are named by their positions in the election's lists.
pub data Job { precinct: Size, role: Role }

// `role` is one that couldn't be filled. After these courses, the whole crew could be. There are
// none if no training would be enough.
pub data Refusal { role: Role, courses: List<Course> }

// Whom a search may use. Those who aren't trained are only used for a moment, to ask "what if?".
type Pool = trained | trainable

// The trainable include the trained.
type Pools { trained: BitSet = BitSet(), trainable: BitSet = BitSet() }

fn Pools.of(self, pool: Pool) -> edit BitSet {
  if pool is :trained { @trained } else { @trainable }
}

// Everyone who has the same role at the same precinct shares one of these.
type Post { job: Job, place: Place, candidates: Pools }

pub type Roster {
  election: read Election,
  within_reach: List<BitSet>,  // For each precinct.
  by_role: Map<Role, Pools> = Map(),
  posts: List<Post> = [],
  post_ids: Map<Job, Size> = Map(),
  post_of: List<Size?>,  // For each worker, so nobody can have two.
  free: BitSet,
  near_a_job: BitSet = BitSet(),  // Workers who could learn a job that someone has been hired for.

  // Workers whom no chain can release, now or later. Skipping them keeps refusals quick.
  tied_up: Pools = Pools {},
  bottlenecks: Deque<Bottleneck> = Deque(),  // The newest comes first.

  // Some of the workers who are free, or whom a chain could release. Each hiring makes this stale.
  releasable: BitSet = BitSet(),

  // By how many of the crew had been found already, since each needs a different free worker, and
  // then by post.
  trails: Map<(Size, Size), Trail> = Map(),
  effort: Effort = Effort {},
}

// An earlier "what if?" got past a post by giving it to `worker`, on a chain that ended at the free
// worker `end`. It's only a hint, since anyone may have moved.
type Trail { worker: Size, end: Size }

// What a search must have cost to leave a trail, and to leave one through someone who'd have to be
// trained. Lower figures save time, but the training lines then name more people.
type Effort { reached: Size = 300, tried: Size = 1000 }

// No more than `spare` of these workers can ever be found for new posts that draw only on them.
// Without this, one leftover clerk would send every precinct that needs two on a long search.
type Bottleneck { pool: Pool, workers: BitSet, spare: Size }

// Every crew is compared with each of these. Forgetting one only costs another search.
const bottlenecks_kept = 32

// The posts that have been filled for a crew so far, and the moves that it took.
type Attempt { filled: List<Size> = [], moves: List<Move> = [] }

// The post that a worker had before a move, so that it can be undone.
type Move { worker: Size, from: Size? }

// A post that the search has reached. Filling it would release `holder` for an earlier vacancy.
type Vacancy { post: Size, link: Link?, trainees: Int = 0 }
type Link { holder: Size, earlier: Size }

// A vacancy that the search has yet to try. Unless the search has a goal, they're tried in the
// order that they were found. With one, chains that train fewer people go first, and then the
// nearest.
type Lead { vacancy: Size, trainees: Int = 0, squared_distance: Int = 0 }

fn is_better(a: Lead, b: Lead) -> Bool {
  (a.trainees, a.squared_distance, a.vacancy) < (b.trainees, b.squared_distance, b.vacancy)
}

// `reached` has the posts of all the vacancies, and `goal` is a free worker to head for.
type Search { vacancies: List<Vacancy>, reached: BitSet, leads: Heap<Lead>, goal: Size? = none }

fn Search.new(post: Size) -> Search {
  Search {
    vacancies: [Vacancy { post, link: none }],
    reached: BitSet.of([post]),
    leads: Heap.of([Lead { vacancy: 0 }], is_better),
  }
}

pub fn Roster.new(election: Election) -> Roster {
  workers = election.workers
  Roster {
    election,
    within_reach: election.precincts.map(precinct => {
      workers_where(workers.size, worker => can_reach(workers[worker], precinct.place))
    }),
    post_of: List.filled(workers.size, none),
    free: workers_where(workers.size, _ => true),
  }
}

fn workers_where(count: Size, is_wanted: fn(Int) -> Bool) -> BitSet {
  var workers = BitSet()
  for worker in 0..count {
    if is_wanted(worker) { workers.add(worker) }
  }

  workers
}

pub fn Roster.job_of(self, worker: Size) -> Job? { @posts[try @post_of[worker]].job }

// Fills all of these jobs at a precinct. If it can't, it changes nobody's job, and says why.
pub fn Roster.hire(edit self, precinct: Size, roles: [Role]) -> Refusal? {
  crew = @posts_for(precinct, roles)
  var attempt = Attempt {}
  short = @try_to_fill(crew, edit attempt) else {
    if not crew.is_empty() { @releasable = BitSet() }
    for post in crew { @near_a_job.add_all(@posts[post].candidates.trainable) }
    return none
  }

  courses = @find_trainees(crew, edit attempt)
  @undo(attempt.moves)
  Refusal { role: @posts[short].job.role, courses }
}

// Returns the courses that `hire` would name for these jobs, but never changes anyone's job.
pub fn Roster.courses_for(edit self, precinct: Size, roles: [Role]) -> List<Course> {
  crew = @posts_for(precinct, roles)
  var attempt = Attempt {}
  _ = @try_to_fill(crew, edit attempt)
  courses = @find_trainees(crew, edit attempt)
  @undo(attempt.moves)
  courses
}

fn Roster.posts_for(edit self, precinct: Size, roles: [Role]) -> List<Size> {
  roles.map(role => @post_for(Job { precinct, role }))
}

// Fills a crew with trained workers, or returns a post that more of them are needed for.
fn Roster.try_to_fill(edit self, crew: [Size], edit attempt: Attempt) -> Size? {
  if @known_shortage(crew, :trained) is some(competing) { return @post_to_blame(competing) }
  @fill_all(crew, :trained, edit attempt)
}

// Fills as much of the rest of a crew as it can, and returns the first post that it couldn't fill.
fn Roster.fill_all(edit self, crew: [Size], pool: Pool, edit attempt: Attempt) -> Size? {
  var short: Size? = none
  for post in Set.of(crew) {
    for _ in attempt.filled.count(each => each == post)..crew.count(each => each == post) {
      if @fill(post, pool, edit attempt) { continue }
      short = short else post
      break
    }
  }

  short
}

// Returns posts that can't all be filled, if the crew needs too many workers from a known
// bottleneck.
fn Roster.known_shortage(self, crew: [Size], pool: Pool) -> List<Size>? {
  for bottleneck in @bottlenecks {
    if bottleneck.pool != pool { continue }
    inside = crew.filter(post => @draws_only_on(post, pool, bottleneck.workers))
    if inside.size > bottleneck.spare { return copy inside[..=bottleneck.spare] }
  }

  none
}

// Of posts that can't all be filled, returns one that more workers are needed for. That's the last
// only if the others can be filled: a spare clerk is no use to a desk that has no supervisor.
fn Roster.post_to_blame(edit self, competing: [Size]) -> Size {
  last = competing[competing.size - 1]
  others = competing.filter(post => post != last)
  if others is [other] and @posts[other].candidates.trained.has_any(@releasable) { return last }
  var attempt = Attempt {}
  short = @fill_all(others, :trained, edit attempt)
  @undo(attempt.moves)
  for move in attempt.moves { @releasable.add(move.worker) }
  short else last
}

fn Roster.draws_only_on(self, post: Size, pool: Pool, workers: BitSet) -> Bool {
  workers.has_all(@posts[post].candidates.of(pool))
}

// Notes that a search found all of these workers busy at posts that nobody else could take. Undoing
// the attempt can only release as many of them as it added to those posts.
fn Roster.note_dead_end(edit self, pool: Pool, take workers: BitSet, attempt: Attempt) {
  spare = attempt.filled.count(post => @draws_only_on(post, pool, workers))
  if spare == 0 {
    @tied_up.of(pool) = workers
    return
  }

  @bottlenecks.push_front(Bottleneck { pool, workers, spare })
  if @bottlenecks.size > bottlenecks_kept { _ = @bottlenecks.pop_back() }
}

// Fills the rest of a crew as if everyone were trained, and returns those who would have to be.
// They may be anywhere along a chain, as when a new clerk releases an interpreter from a desk.
fn Roster.find_trainees(edit self, crew: [Size], edit attempt: Attempt) -> List<Course> {
  if @known_shortage(crew, :trainable) is not none { return [] }
  if @fill_all(crew, :trainable, edit attempt) is not none { return [] }
  var courses = List<Course>()
  for Move { worker, .. } in attempt.moves {
    post = @posts[@post_of[worker] else panic("a worker who was moved has a post")]
    if not post.candidates.trained.has(worker) {
      courses.push_unique(Course { worker: @election.workers[worker].id, role: post.job.role })
    }
  }

  courses
}

fn Roster.post_for(edit self, job: Job) -> Size {
  if @post_ids.get(job) is some(known) { return known }
  workers = @election.workers
  var candidates = copy @by_role.get_or_insert_by(job.role, () => Pools {
    trained: workers_where(workers.size, worker => is_qualified(workers[worker], job.role)),
    trainable: workers_where(workers.size, worker => could_learn(workers[worker], job.role)),
  })

  candidates.trained.retain_all(@within_reach[job.precinct])
  candidates.trainable.retain_all(@within_reach[job.precinct])
  @post_ids[job] = @posts.size
  @posts.push(Post { job, place: @election.precincts[job.precinct].place, candidates })
  @posts.size - 1
}

// Adds one worker to a post by a chain of moves, and returns whether there was one. At each link,
// it prefers someone who's trained.
//
// A real hiring takes the shortest chain. A "what if?" hires nobody, so every precinct may go on to
// look for the same few free workers. So past its first link it heads for the nearest of them,
// rather than spreading out over the whole county, and it follows the trails of earlier searches.
// Neither keeps it from trying every chain before it gives up.
fn Roster.fill(edit self, post: Size, pool: Pool, edit attempt: Attempt) -> Bool {
  pools = Pool.all[..=Int(pool)]
  var search = Search(post), seen = copy @tied_up.of(pool)
  while search.leads.pop(is_better) is some(Lead { vacancy: current, .. }) {
    vacant = @posts[search.vacancies[current].post]
    if seen.has_all(vacant.candidates.of(pool)) { continue }
    for source in pools {
      worker = @nearest_free(vacant.candidates.of(source), vacant.place) else continue
      @complete(search, current, worker, pool, edit attempt)
      return true
    }

    if pool is :trainable and current > 0 and search.goal is none {
      search.goal = @nearest_free(@near_a_job, @posts[post].place)
    }

    for source in pools {
      var unseen = copy vacant.candidates.of(source)
      unseen.remove_all(seen)
      seen.add_all(unseen)
      for holder in unseen.iter() {
        if not @reach(edit search, Link { holder, earlier: current }) or pool is :trained {
          continue
        }

        worker = @follow_trail(edit search, attempt.filled.size) else continue
        @complete(search, search.vacancies.size - 1, worker, pool, edit attempt)
        return true
      }
    }
  }

  @note_dead_end(pool, seen, attempt)
  false
}

// Adds the vacancy that this holder would leave, and returns true, unless it's been reached
// already.
fn Roster.reach(self, edit search: Search, link: Link) -> Bool {
  held = @post_of[link.holder] else panic("a chain ends at the first worker who's free")
  if not search.reached.add(held) { return false }
  var lead = Lead { vacancy: search.vacancies.size }
  if search.goal is some(worker) {
    earlier = search.vacancies[link.earlier]
    lead.trainees = earlier.trainees + if @is_trained(link.holder, earlier.post) { 0 } else { 1 }
    lead.squared_distance = @squared_trip(worker, @posts[held].place)
  }

  search.leads.push(lead, is_better)
  search.vacancies.push(Vacancy { post: held, link, trainees: lead.trainees })
  true
}

fn Roster.is_trained(self, worker: Size, post: Size) -> Bool {
  @posts[post].candidates.trained.has(worker)
}

// Goes on from the newest vacancy for as long as there's a trail. If that leads to a free worker,
// it returns them, for what's then the newest vacancy.
fn Roster.follow_trail(self, edit search: Search, found: Size) -> Size? {
  loop {
    newest = search.vacancies.size - 1
    post = search.vacancies[newest].post
    Trail { worker, end } = try @trails.get((found, post))

    // A trainee was only worth it to get to `end`.
    if not @free.has(end) and not @is_trained(worker, post) { return none }
    if @free.has(worker) { return worker }
    if not @reach(edit search, Link { holder: worker, earlier: newest }) { return none }
  }
}

// Makes the moves of a chain that ends by giving the vacancy `last` to the free worker `end`.
fn Roster.complete(
  edit self,
  search: Search,
  last: Size,
  end: Size,
  pool: Pool,
  edit attempt: Attempt,
) {
  first_move = attempt.moves.size
  @move_along(search.vacancies, last, end, edit attempt.moves)
  if pool is :trainable and search.vacancies.size > @effort.reached {
    was_hard = search.vacancies.size - search.leads.size > @effort.tried

    // The last move is into the new job, which is no use to another search.
    for Move { worker, .. } in attempt.moves[first_move..attempt.moves.size - 1] {
      post = @post_of[worker] else panic("a worker who was moved has a post")
      if was_hard or worker == end or @is_trained(worker, post) {
        @trails[(attempt.filled.size, post)] = Trail { worker, end }
      }
    }
  }

  attempt.filled.push(search.vacancies[0].post)
}

fn Roster.nearest_free(self, candidates: BitSet, place: Place) -> Size? {
  if not candidates.has_any(@free) { return none }
  var available = copy candidates
  available.retain_all(@free)
  available.list().min_by(worker => @squared_trip(worker, place))
}

fn Roster.squared_trip(self, worker: Size, place: Place) -> Int {
  squared_distance(@election.workers[worker].home, place)
}

// Gives the last vacancy to a free worker, and each earlier one to the worker whom that releases.
fn Roster.move_along(
  edit self,
  vacancies: [Vacancy],
  last: Size,
  free_worker: Size,
  edit moves: List<Move>,
) {
  var vacancy = vacancies[last], worker = free_worker
  loop {
    moves.push(Move { worker, from: @post_of[worker] })
    @place(worker, vacancy.post)
    link = vacancy.link else return
    worker = link.holder
    vacancy = vacancies[link.earlier]
  }
}

fn Roster.undo(edit self, moves: [Move]) {
  for move in reverse moves { @place(move.worker, move.from) }
}

fn Roster.place(edit self, worker: Size, post: Size?) {
  @post_of[worker] = post
  if post is none { @free.add(worker) } else { @free.remove(worker) }
}
