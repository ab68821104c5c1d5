// What schedule.stet's loop knows of the pools that it has listed so far.
part of schedule

// The step's tests will read the pool at this position.
spec fn looks_up(
  step: Step,
  pool: Position,
  pools: Map<Text, Position>,
  first_pools: FirstPools,
) -> Bool {
  step.samples.size > 0 and match step.trigger {
    :always => false
    :positive(tube) => pools.get(tube) == pool
    :pointed_to(_) => any sample in step.samples { starts_in(sample, pool, first_pools) }
  }
}

spec fn starts_in(sample: Int, pool: Position, first_pools: FirstPools) -> Bool {
  first_pools.get(sample) is some(firsts) and firsts.has(pool)
}
