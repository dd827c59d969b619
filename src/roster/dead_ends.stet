// Remembers where searches failed, so that later refusals are quick.
//
// A search fails when it has seen a set of workers who are all busy, at posts that nobody outside
// the set could take. Jobs that have been hired for stay filled, and a post's candidates never
// change, so those jobs will always need that many of the set. Only the jobs of the attempt that
// failed may be undone. So what's noted here stays true for good.
import bitset { BitSet }
import ./staffing { Attempt, Pool, Pools, Post }

pub type DeadEnds {
  // Workers whom no chain can release, now or later, so a search can pass over them.
  pub readonly tied_up: Pools = Pools {},
  bottlenecks: Deque<Bottleneck> = Deque(),  // The newest comes first.
}

// No more than `spare` of these workers can ever be found for new jobs that draw only on them.
// Without this, one leftover clerk would send every precinct that needs two on a long search.
type Bottleneck { pool: Pool, workers: BitSet, spare: Size }

// Every crew is compared with each of these. Forgetting one only costs another search.
const bottlenecks_kept = 32

pub fn DeadEnds.new() -> DeadEnds { DeadEnds {} }

// Notes the workers whom a failed search saw, which include those who were tied up already. Undoing
// the attempt can only release as many of them as it added to posts that draw on nobody else.
pub fn DeadEnds.note(edit self, pool: Pool, take workers: BitSet, attempt: Attempt, posts: [Post]) {
  spare = attempt.filled.count(post => draws_only_on(posts[post], pool, workers))
  if spare == 0 {
    @tied_up.of(pool) = workers
    return
  }

  @bottlenecks.push_front(Bottleneck { pool, workers, spare })
  if @bottlenecks.size > bottlenecks_kept { _ = @bottlenecks.pop_back() }
}

// Returns a part of the crew that can't all be filled, if it needs too many workers from a
// bottleneck. If it returns none, the crew may still be impossible.
pub fn DeadEnds.known_shortage(self, pool: Pool, crew: [Size], posts: [Post]) -> List<Size>? {
  for bottleneck in @bottlenecks {
    if bottleneck.pool != pool { continue }
    inside = crew.filter(post => draws_only_on(posts[post], pool, bottleneck.workers))
    if inside.size > bottleneck.spare { return copy inside[..=bottleneck.spare] }
  }

  none
}

fn draws_only_on(post: Post, pool: Pool, workers: BitSet) -> Bool {
  workers.has_all(post.candidates.of(pool))
}
