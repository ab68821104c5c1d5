// The layouts that are worth comparing for a batch.
import ./assay { Count }
import ./batch { Batch }
import ./layout { Layout }

// The simpler kinds come first, and so win ties.
pub type Kind = individual | simple | nested | grid

// The layouts of this kind that need no more than `portions` from any sample, and no pool that's
// larger than the batch or than the error rates go.
pub fn candidates(kind: Kind, batch: Batch, portions: Int) -> List<Layout> {
  claim every layout in result { layout.portions() <= portions }
  claim every layout in result { layout.fits(batch.assay.largest_pool()) }

  largest = min(batch.assay.largest_pool(), batch.samples)
  layouts: List<Layout> = match kind {
    :individual => [:pools([])]
    :simple => List.filled_by(largest - 1, i => Layout.pools([i + 2]))
    :nested => nested(largest)
    :grid => grids(largest, batch.samples)
  }

  layouts.filter(layout => layout.portions() <= portions)
}

// Any two sizes, and any longer run in which each size divides the one before.
fn nested(largest: Count) -> List<Layout> {
  claim every layout in result { layout.fits(largest) }

  var layouts = List<Layout>()
  for first in 3..=largest {
    for second in 2..first { layouts.push(:pools([first, second])) }
  }

  for first in 2..=largest {
    for sizes in even_splits(first) {
      if sizes.size > 2 { layouts.push(:pools(sizes)) }
    }
  }

  layouts
}

// Every run of pool sizes that starts with `first`, and in which each divides the one before.
fn even_splits(first: Count) -> List<List<Count>> {
  claim every run in result {
    every size in run { size <= first }
  }

  var runs: List<List<Count>> = [[first]]
  for second in 2..=first / 2 {
    if first % second != 0 { continue }
    for rest in even_splits(second) { runs.push(runs[0] + rest) }
  }

  runs
}

// Every shape whose last row the batch reaches. A shape and its transpose are both here, since they
// hold the leftovers differently.
fn grids(largest: Count, samples: Count) -> List<Layout> {
  claim every layout in result { layout.fits(largest) }

  var layouts = List<Layout>()
  for rows in 2..=largest {
    for columns in 2..=min(largest, (samples - 1) / (rows - 1)) {
      layouts.push(:grid(rows, columns))
    }
  }

  layouts
}
