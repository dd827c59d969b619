// Who holds which post, who else could, and how to move them and move them back.
import bitset { BitSet }
import ../election { Election, Place, Worker }
import ../roles { Job, Role, can_reach, could_learn, is_qualified, squared_distance }
import ./chains { Chains }

// The trainable are those who'd be willing to learn a role, and include the trained.
pub type Pool = trained | trainable

pub data Pools { trained: BitSet = BitSet(), trainable: BitSet = BitSet() }

pub fn Pools.of(self, pool: Pool) -> edit BitSet {
  if pool is :trained { @trained } else { @trainable }
}

// Everyone who has the same role at the same precinct shares a post. Its candidates never change.
pub data Post { job: Job, place: Place, candidates: Pools }

// Workers are named by their positions in the election's list, and posts by theirs in `posts`.
pub type Staffing {
  pub readonly election: read Election,
  pub readonly posts: List<Post> = [],
  pub readonly free: BitSet,
  post_of: List<Size?>,  // For each worker, so nobody can have two.
  post_ids: Map<Job, Size> = Map(),
  within_reach: List<BitSet>,  // For each precinct.
  by_role: Map<Role, Pools> = Map(),
}

// A crew is the jobs that a request needs, as a post for each. An attempt has those that have been
// filled so far, and the moves that it took.
pub data Attempt { crew: List<Size>, filled: List<Size> = [], moves: List<Move> = [] }

// The post that a worker had before a move, so that it can be undone.
pub data Move { worker: Size, from: Size? }

// Fills as much of the rest of the crew as `fill_one` can, and returns the first post that it
// couldn't fill.
pub fn Attempt.fill_rest(edit self, fill_one: fn(Size, edit Attempt) -> Bool) -> Size? {
  var short: Size? = none
  for post in Set.of(@crew) {
    for _ in @filled.count(each => each == post)..@crew.count(each => each == post) {
      if fill_one(post, edit self) { continue }
      short = short else post
      break
    }
  }

  short
}

pub fn Staffing.new(election: Election) -> Staffing {
  workers = election.workers
  Staffing {
    election,
    within_reach: election.precincts.map(precinct => {
      workers_where(workers, worker => can_reach(worker, precinct.place))
    }),
    post_of: List.filled(workers.size, none),
    free: workers_where(workers, _ => true),
  }
}

fn workers_where(workers: [Worker], is_wanted: fn(Worker) -> Bool) -> BitSet {
  var wanted = BitSet()
  for at, worker in workers {
    if is_wanted(worker) { wanted.add(at) }
  }

  wanted
}

// Begins an attempt to fill these jobs at a precinct.
pub fn Staffing.attempt(edit self, precinct: Size, roles: [Role]) -> Attempt {
  Attempt { crew: roles.map(role => @post_for(Job { precinct, role })) }
}

fn Staffing.post_for(edit self, job: Job) -> Size {
  if @post_ids.get(job) is some(known) { return known }
  workers = @election.workers
  var candidates = copy @by_role.get_or_insert_by(job.role, () => Pools {
    trained: workers_where(workers, worker => is_qualified(worker, job.role)),
    trainable: workers_where(workers, worker => could_learn(worker, job.role)),
  })

  candidates.trained.retain_all(@within_reach[job.precinct])
  candidates.trainable.retain_all(@within_reach[job.precinct])
  @post_ids[job] = @posts.size
  @posts.push(Post { job, place: @election.precincts[job.precinct].place, candidates })
  @posts.size - 1
}

pub fn Staffing.job_of(self, worker: Size) -> Job? { @posts[try @post_of[worker]].job }

pub fn Staffing.post_held_by(self, worker: Size) -> Size {
  @post_of[worker] else panic("this worker is known to be busy")
}

pub fn Staffing.is_trained(self, worker: Size, post: Size) -> Bool {
  @posts[post].candidates.trained.has(worker)
}

pub fn Staffing.nearest_free(self, candidates: BitSet, place: Place) -> Size? {
  if not candidates.has_any(@free) { return none }
  var available = copy candidates
  available.retain_all(@free)
  available.list().min_by(worker => @squared_trip(worker, place))
}

pub fn Staffing.squared_trip(self, worker: Size, place: Place) -> Int {
  squared_distance(@election.workers[worker].home, place)
}

// Gives the vacancy `last` to a free worker, and each earlier one on its chain to the worker whom
// that releases. So the chain's first post gains a worker, and no other loses one.
pub fn Staffing.move_along(
  edit self,
  chains: Chains,
  last: Size,
  free_worker: Size,
  edit attempt: Attempt,
) {
  attempt.filled.push(chains.vacancies[0].post)
  var vacancy = chains.vacancies[last], worker = free_worker
  loop {
    attempt.moves.push(Move { worker, from: @post_of[worker] })
    @place(worker, vacancy.post)
    link = vacancy.link else return
    worker = link.holder
    vacancy = chains.vacancies[link.earlier]
  }
}

pub fn Staffing.undo(edit self, attempt: Attempt) {
  for move in reverse attempt.moves { @place(move.worker, move.from) }
}

fn Staffing.place(edit self, worker: Size, post: Size?) {
  @post_of[worker] = post
  if post is none { @free.add(worker) } else { @free.remove(worker) }
}
