// The layouts that are worth comparing for a batch.
part proofs/candidates

import ./assay { Count }
import ./batch { Batch }
import ./layout { Layout }

// The simpler kinds come first, and so win ties.
pub type Kind = individual | simple | nested | grid

pub spec fn kind_of(layout: Layout) -> Kind {
  :pools(sizes) = layout else return :grid
  if sizes.size == 0 { :individual } else if sizes.size == 1 { :simple } else { :nested }
}

// The candidates, as README.md describes them. None needs more than `portions` from a sample, or a
// pool that's larger than the batch or than the error rates go.
pub spec fn is_candidate(layout: Layout, batch: Batch, portions: Int) -> Bool {
  opaque
  layout.fits(batch.assay.largest_pool()) and match layout {
    :pools(sizes) => sizes.size + 1 <= portions
      and (every size in sizes { 2 <= size <= batch.samples })
      and if sizes.size == 2 { sizes[0] > sizes[1] } else { splits_evenly(sizes) }
    :grid(rows, columns) => 3 <= portions and (rows - 1) * columns < batch.samples
  }
}

// Each size is smaller than the one before, and divides it.
spec fn splits_evenly(sizes: [Count]) -> Bool {
  every i in 1..sizes.size {
    2 <= sizes[i] < sizes[i - 1] and sizes[i - 1] % sizes[i] == 0
  }
}

pub fn candidates(kind: Kind, batch: Batch, portions: Int) -> List<Layout> {
  claim every layout in result { layout.portions() <= portions }
  claim every layout in result { layout.fits(batch.assay.largest_pool()) }

  // Every candidate of this kind is listed, and nothing else is.
  claim every layout in result {
    kind_of(layout) == kind and is_candidate(layout, batch, portions)
  }

  claim every layout: Layout {
    if kind_of(layout) == kind and is_candidate(layout, batch, portions) { result.has(layout) }
  }

  largest = min(batch.assay.largest_pool(), batch.samples)
  layouts: List<Layout> = match kind {
    :individual => [:pools([])]
    :simple => List.filled_by(largest - 1, i => Layout.pools([i + 2]))
    :nested | :grid if portions < 3 => []  // There may be millions, and none would be kept.
    :nested => pairs(largest) + long_chains(largest)
    :grid => grids(largest, batch.samples)
  }

  prove every layout: Layout {
    if kind is :simple
        and layout is :pools(sizes)
        and sizes.size == 1
        and 2 <= sizes[0] <= largest {
      layouts[sizes[0] - 2] == layout
    }
  }

  layouts.filter(layout => layout.portions() <= portions)
}

// Any two sizes.
fn pairs(largest: Count) -> List<Layout> {
  claim every layout: Layout { result.has(layout) == is_pair(layout, largest) }

  var layouts = List<Layout>()
  for first in 3..=largest {
    for second in 2..first {
      invariant every layout: Layout {
        layouts.has(layout)
          == (is_pair(layout, first)
            and layout is :pools(sizes)
            and (sizes[0] < first or sizes[1] < second))
      }

      layouts.push(:pools([first, second]))
    }
  }

  layouts
}

// Three sizes or more, of which each divides the one before.
fn long_chains(largest: Count) -> List<Layout> {
  claim every layout: Layout { result.has(layout) == is_long_chain(layout, largest) }

  var layouts = List<Layout>()
  for first in 2..=largest {
    chains = even_splits(first)
    for at, sizes in chains {
      invariant every layout: Layout {
        layouts.has(layout)
          == (is_long_chain(layout, first - 1)
            or (layout is :pools(chain) and chain.size > 2 and chains[..at].has(chain)))
      }

      if sizes.size > 2 { layouts.push(:pools(sizes)) }
    }
  }

  layouts
}

// Every chain of pool sizes that starts with `first`, and in which each divides the one before.
fn even_splits(first: Count) -> List<List<Count>> {
  claim every chain: List<Count> { result.has(chain) == is_chain_from(chain, first) }

  var chains: List<List<Count>> = [[first]]
  for second in 2..=first / 2 {
    invariant every chain: List<Count> {
      chains.has(chain) == (is_chain_from(chain, first) and (chain.size == 1 or chain[1] < second))
    }

    if first % second != 0 { continue }
    rests = even_splits(second)
    spec earlier = chains
    for at, rest in rests {
      invariant every chain: List<Count> {
        chains.has(chain)
          == (earlier.has(chain)
            or (chain.size > 1 and chain[0] == first and rests[..at].has(chain[1..])))
      }

      chains.push(chains[0] + rest)
    }

    prove every chain: List<Count> {
      if chain.size > 1 and chain[0] == first {
        (is_chain_from(chain, first) and chain[1] == second) == is_chain_from(chain[1..], second)
      }
    }
  }

  chains
}

// Every shape whose last row the batch reaches. A shape and its transpose are both here, since they
// hold the leftovers differently.
fn grids(largest: Count, samples: Count) -> List<Layout> {
  claim every layout: Layout {
    result.has(layout) == is_grid_before(layout, largest, samples, largest + 1, 2)
  }

  var layouts = List<Layout>()
  for rows in 2..=largest {
    for columns in 2..=min(largest, (samples - 1) / (rows - 1)) {
      invariant every layout: Layout {
        layouts.has(layout) == is_grid_before(layout, largest, samples, rows, columns)
      }

      layouts.push(:grid(rows, columns))
    }
  }

  layouts
}
