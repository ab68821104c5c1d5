// The ways to pool a batch of samples.
import ./assay { Count }

pub type Side = Size where it >= 2

pub type Layout =
  // The pool size in each round, largest first. Only a positive pool goes on to the next round, and
  // after the last its samples are tested alone. With no sizes, every sample is tested alone.
  | pools(sizes: List<Count>)
  // Each row and each column is a pool. The samples that they point to are tested alone.
  | grid(rows: Side, columns: Side)

// How many portions a sample gives if every test is positive.
pub fn Layout.portions(self) -> Int {
  match self {
    :pools(sizes) => sizes.size + 1
    :grid(_, _) => 3
  }
}

// No pool that the layout names has more than `largest` samples.
pub spec fn Layout.fits(self, largest: Int) -> Bool {
  match self {
    :pools(sizes) => every size in sizes { size <= largest }
    :grid(rows, columns) => rows <= largest and columns <= largest
  }
}

// The sizes that a positive pool is split into, round by round. A leftover pool skips those that
// wouldn't split it.
pub fn splits_of(pool_size: Count, later_sizes: [Count]) -> List<Count> {
  later_sizes.filter(size => size < pool_size)
}
