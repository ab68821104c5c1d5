// The ways to pool a batch of samples.
import ./assay { Count }

pub type Side = Count where it >= 2

pub type Layout =
  // The pool size in each round, largest first. Only a positive pool goes on to the next round, and
  // after the last its samples are tested alone. With no sizes, every sample is tested alone.
  | pools(sizes: List<Count>)
  // Each row and each column is a pool. The samples that they point to are tested alone.
  | grid(rows: Side, columns: Side)

// How many portions a sample gives if every test is positive.
pub fn Layout.portions(self) -> Int {
  match self {
    :pools(sizes) => sizes.size + 1
    :grid(_, _) => 3
  }
}

// No pool that the layout names has more than `largest` samples.
pub spec fn Layout.fits(self, largest: Int) -> Bool {
  match self {
    :pools(sizes) => every size in sizes { size <= largest }
    :grid(rows, columns) => rows <= largest and columns <= largest
  }
}

// The sizes that a positive pool is split into, round by round. A leftover pool skips those that
// wouldn't split it.
pub fn splits_of(pool_size: Count, later_sizes: [Count]) -> List<Count> {
  later_sizes.filter(size => size < pool_size)
}

// One use of a sample's material.
pub spec type Use = pooled(round: Int, pool: [Int]) | alone(round: Int) | alone_by_grid_rule

// What the layout does with one sample in a batch of `samples`, if every test is positive. This is
// what a layout means, said for each sample by itself.
pub spec fn Layout.uses_of(self, sample: Int, samples: Int) -> [Use] {
  match self {
    :pools(sizes) => uses_in_pools(sample, 1, samples + 1, sizes, 1)
    :grid(rows, columns) => uses_in_grids(sample, samples + 1, rows, columns)
  }
}

// Where the sample's block starts, if those from `first` on are cut into blocks of this size.
pub spec fn block_start(sample: Int, first: Int, size: Int) -> Int {
  require size > 0

  sample - (sample - first) % size
}

pub spec fn uses_in_pools(sample: Int, first: Int, end: Int, sizes: [Count], round: Int) -> [Use] {
  decreases sizes.size

  if sizes.is_empty() { return [:alone(round)] }
  start = block_start(sample, first, sizes[0])
  stop = min(start + sizes[0], end)
  if stop - start == 1 { return [:alone(round)] }
  smaller = sizes[1..].filter(size => size < stop - start)
  [Use.pooled(round, range_list(start, stop))]
    + uses_in_pools(sample, start, stop, smaller, round + 1)
}

pub spec fn uses_in_grids(sample: Int, end: Int, rows: Side, columns: Side) -> [Use] {
  start = block_start(sample, 1, rows * columns)
  stop = min(start + rows * columns, end)
  if stop - start <= columns {
    uses_in_pools(sample, start, stop, [columns], 1)
  } else {
    uses_in_grid(sample, start, stop, columns)
  }
}

pub spec fn uses_in_grid(sample: Int, first: Int, end: Int, columns: Side) -> [Use] {
  [
    :pooled(1, grid_row(first, end, columns, (sample - first) / columns)),
    :pooled(1, grid_column(first, end, columns, (sample - first) % columns)),
    :alone_by_grid_rule,
  ]
}

pub spec fn grid_row(first: Int, end: Int, columns: Side, row: Int) -> [Int] {
  range_list(first, end).filter(sample => (sample - first) / columns == row)
}

pub spec fn grid_column(first: Int, end: Int, columns: Side, column: Int) -> [Int] {
  range_list(first, end).filter(sample => (sample - first) % columns == column)
}
