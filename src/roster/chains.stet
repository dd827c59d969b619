// The chains of moves that a search has found so far. Each begins at the post that's to be filled.
// Someone who's busy could take that, which leaves their own post vacant, and so on.
import bitset { BitSet }

// Filling `post` would release a worker for an earlier vacancy. Only the first has no link.
pub data Vacancy { post: Size, link: Link? }
pub data Link { holder: Size, earlier: Size }

pub type Chains {
  pub readonly vacancies: List<Vacancy>,  // In the order that they were found.
  reached: BitSet,                        // The posts of those vacancies.
  pub readonly seen: BitSet,              // Workers who are busy, and needn't be tried again.
}

// The search will pass over the workers in `tied_up`.
pub fn Chains.new(post: Size, take tied_up: BitSet) -> Chains {
  Chains { vacancies: [Vacancy { post, link: none }], reached: BitSet.of([post]), seen: tied_up }
}

pub fn Chains.newest(self) -> Size { @vacancies.size - 1 }

// Notes that all of these workers are busy, and returns those who hadn't been seen yet.
pub fn Chains.see(edit self, busy: BitSet) -> BitSet {
  var unseen = copy busy
  unseen.remove_all(@seen)
  @seen.add_all(unseen)
  unseen
}

// Adds the vacancy that the link's holder would leave at the post `held`. Returns false if another
// chain has reached that post already.
pub fn Chains.extend(edit self, link: Link, held: Size) -> Bool {
  if not @reached.add(held) { return false }
  @vacancies.push(Vacancy { post: held, link })
  true
}
