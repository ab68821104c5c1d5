// The forecast for simple and nested pools.
import ./assay { Count }
import ./batch { Batch, Forecast }
import ./exact { Exact, whole }
import ./layout { splits_of }

// What the earlier rounds mean for a group of samples. The group is reached if every pool that it
// was in tested positive.
data Reach {
  if_carrier: Exact,  // the chance that it's reached, given that it has a carrier
  and_clear: Exact,   // the chance that it's reached and is clear
}

// The forecast for `count` samples in pools of the first size, which are split by the later sizes.
pub fn forecast(batch: Batch, count: Count, sizes: [Count]) -> Forecast {
  divide(batch, count, sizes, none)
}

// A pool that's divided if it tests positive.
data Parent { size: Count, reach: Reach }

fn divide(batch: Batch, count: Count, sizes: [Count], parent: Parent?) -> Forecast {
  if sizes.is_empty() { return group(batch, 1, [], parent).times_int(count) }

  size = min(sizes[0], count)
  full = group(batch, size, sizes[1..], parent).times_int(count / size)
  leftover = count % size
  if leftover == 0 { full } else { full.plus(group(batch, leftover, sizes[1..], parent)) }
}

// The forecast for one pool or single sample, and for all that follows from its test.
fn group(batch: Batch, size: Count, later_sizes: [Count], parent: Parent?) -> Forecast {
  reach = reach_of(batch, size, parent)
  and_carrier = reach.if_carrier.times(batch.all_clear(size).complement())
  if size == 1 { return batch.test_alone(and_carrier, reach.and_clear) }

  later = divide(batch, size, splits_of(size, later_sizes), Parent { size, reach })
  Forecast { ..later, tests: later.tests.plus(and_carrier).plus(reach.and_clear) }
}

fn reach_of(batch: Batch, size: Count, parent: Parent?) -> Reach {
  clear = batch.all_clear(size)
  pool = parent else return Reach { if_carrier: whole(1), and_clear: clear }
  if_carrier = pool.reach.if_carrier.times(batch.sensitivity(pool.size))

  // A clear group is reached when its pool is wrongly positive, or has a carrier somewhere else.
  by_error = pool.reach.and_clear.times(batch.false_positive(pool.size))
  by_neighbor = if_carrier.times(clear.minus(batch.all_clear(pool.size)))
  Reach { if_carrier, and_clear: by_error.plus(by_neighbor) }
}
