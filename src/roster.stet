// Matches workers to jobs.
//
// A job that's been filled stays filled, but not always by the same person. When nobody is free for
// a new job, workers are moved along a chain that ends at someone who is. So a job is refused only
// if no arrangement at all could fill it together with the earlier ones.
import bitset { BitSet }
import ./election { Election, Place }
import ./roles { Role, can_reach, could_learn, is_qualified, squared_distance }

// Precincts and workers are named by their positions in the election's lists.
pub data Job { precinct: Size, role: Role }

pub data Trainee { worker: Size, role: Role }

// `role` is the first that couldn't be filled. If the trainees learned their roles, the whole crew
// could be. There are none if no training would be enough.
pub data Refusal { role: Role, trainees: List<Trainee> }

// Whom a search may use. Those who aren't trained are only used for a moment, to ask "what if?".
type Pool = trained | trainable

// The trainable include the trained.
type Pools { trained: BitSet = BitSet(), trainable: BitSet = BitSet() }

fn Pools.of(self, pool: Pool) -> edit BitSet {
  if pool is :trained { @trained } else { @trainable }
}

// Everyone who has the same role at the same precinct shares one of these.
type Post { job: Job, place: Place, candidates: Pools }

pub type Roster {
  election: read Election,
  within_reach: List<BitSet>,  // For each precinct.
  by_role: Map<Role, Pools> = Map(),
  posts: List<Post> = [],
  post_ids: Map<Job, Size> = Map(),
  post_of: List<Size?>,  // For each worker, so nobody can have two.
  free: BitSet,

  // Workers whom no chain can release, now or later. Skipping them keeps refusals quick.
  tied_up: Pools = Pools {},
}

// The post that a worker had before a move, so that it can be undone.
type Move { worker: Size, from: Size? }

// A post that the search has reached. Filling it would release `holder` for an earlier vacancy.
type Vacancy { post: Size, link: Link? }
type Link { holder: Size, earlier: Size }

pub fn Roster.new(election: Election) -> Roster {
  workers = election.workers
  Roster {
    election,
    within_reach: election.precincts.map(precinct => {
      workers_where(workers.size, worker => can_reach(workers[worker], precinct.place))
    }),
    post_of: List.filled(workers.size, none),
    free: workers_where(workers.size, _ => true),
  }
}

fn workers_where(count: Size, is_wanted: fn(Int) -> Bool) -> BitSet {
  var workers = BitSet()
  for worker in 0..count {
    if is_wanted(worker) { workers.add(worker) }
  }

  workers
}

pub fn Roster.job_of(self, worker: Size) -> Job? { @posts[try @post_of[worker]].job }

// Fills all of these jobs at a precinct. If it can't, it changes nobody's job, and says why.
pub fn Roster.hire(edit self, precinct: Size, roles: [Role]) -> Refusal? {
  var moves = List<Move>(), unfilled = List<Size>()
  for role in roles {
    post = @post_for(Job { precinct, role })
    if unfilled.last() == post or not @fill(post, :trained, edit moves) { unfilled.push(post) }
  }

  if unfilled.is_empty() { return none }
  trainees = @find_trainees(unfilled, edit moves)
  @undo(moves)
  Refusal { role: @posts[unfilled[0]].job.role, trainees }
}

// Fills the rest of a crew as if everyone were trained, and returns those who would have to be.
// They may be anywhere along a chain, as when a new clerk releases an interpreter from a desk.
fn Roster.find_trainees(edit self, unfilled: [Size], edit moves: List<Move>) -> List<Trainee> {
  for post in unfilled {
    if not @fill(post, :trainable, edit moves) { return [] }
  }

  var trainees = List<Trainee>()
  for Move { worker, .. } in moves {
    post = @posts[@post_of[worker] else panic("a worker who was moved has a post")]
    if not post.candidates.trained.has(worker) {
      trainees.push_unique(Trainee { worker, role: post.job.role })
    }
  }

  trainees
}

fn Roster.post_for(edit self, job: Job) -> Size {
  if @post_ids.get(job) is some(known) { return known }
  workers = @election.workers
  var candidates = copy @by_role.get_or_insert_by(job.role, () => Pools {
    trained: workers_where(workers.size, worker => is_qualified(workers[worker], job.role)),
    trainable: workers_where(workers.size, worker => could_learn(workers[worker], job.role)),
  })

  candidates.trained.retain_all(@within_reach[job.precinct])
  candidates.trainable.retain_all(@within_reach[job.precinct])
  @post_ids[job] = @posts.size
  @posts.push(Post { job, place: @election.precincts[job.precinct].place, candidates })
  @posts.size - 1
}

// Adds one worker to a post, by the shortest chain of moves, and returns whether there was one. At
// each link, it prefers someone who's trained.
fn Roster.fill(edit self, post: Size, pool: Pool, edit moves: List<Move>) -> Bool {
  pools = Pool.all[..=Int(pool)]
  var vacancies: List<Vacancy> = [Vacancy { post, link: none }]
  var reached = BitSet.of([post]), seen = copy @tied_up.of(pool), next = 0
  while next < vacancies.size {
    vacant = @posts[vacancies[next].post]
    for source in pools {
      if @nearest_free(vacant.candidates.of(source), vacant.place) is some(worker) {
        @move_along(vacancies, next, worker, edit moves)
        return true
      }

      var unseen = copy vacant.candidates.of(source)
      unseen.remove_all(seen)
      seen.add_all(unseen)
      for holder in unseen.iter() {
        held = @post_of[holder] else panic("none of these candidates is free")
        if reached.add(held) {
          vacancies.push(Vacancy { post: held, link: Link { holder, earlier: next } })
        }
      }
    }

    next += 1
  }

  // After a move, some of these workers may be released when it's undone.
  if moves.is_empty() { @tied_up.of(pool) = seen }
  false
}

fn Roster.nearest_free(self, candidates: BitSet, place: Place) -> Size? {
  if not candidates.has_any(@free) { return none }
  var available = copy candidates
  available.retain_all(@free)
  available.list().min_by(worker => squared_distance(@election.workers[worker].home, place))
}

// Gives the last vacancy to a free worker, and each earlier one to the worker whom that releases.
fn Roster.move_along(
  edit self,
  vacancies: [Vacancy],
  last: Size,
  free_worker: Size,
  edit moves: List<Move>,
) {
  var vacancy = vacancies[last], worker = free_worker
  loop {
    moves.push(Move { worker, from: @post_of[worker] })
    @place(worker, vacancy.post)
    link = vacancy.link else return
    worker = link.holder
    vacancy = vacancies[link.earlier]
  }
}

fn Roster.undo(edit self, moves: [Move]) {
  for move in reverse moves { @place(move.worker, move.from) }
}

fn Roster.place(edit self, worker: Size, post: Size?) {
  @post_of[worker] = post
  if post is none { @free.add(worker) } else { @free.remove(worker) }
}
