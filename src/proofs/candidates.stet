// What each of candidates.stet's loops lists.
part of candidates

spec fn is_pair(layout: Layout, largest: Int) -> Bool {
  layout is :pools(sizes) and sizes.size == 2 and 2 <= sizes[1] < sizes[0] <= largest
}

spec fn is_long_chain(layout: Layout, largest: Int) -> Bool {
  layout is :pools(sizes) and sizes.size > 2 and sizes[0] <= largest and splits_evenly(sizes)
}

spec fn is_chain_from(chain: [Count], first: Int) -> Bool {
  chain.size > 0 and chain[0] == first and splits_evenly(chain)
}

proof fn chains_only_shrink(sizes: [Count]) {
  about splits_evenly(sizes)
  claim if splits_evenly(sizes) {
    every i in 0..sizes.size { sizes[i] <= sizes[0] }
  }
}

// The layout is a grid for this batch, and is listed before the one of that shape.
spec fn is_grid_before(
  layout: Layout,
  largest: Int,
  samples: Int,
  at_rows: Int,
  at_columns: Int,
) -> Bool {
  layout is :grid(rows, columns)
    and layout.fits(largest)
    and (rows - 1) * columns < samples
    and (rows < at_rows or (rows == at_rows and columns < at_columns))
}
