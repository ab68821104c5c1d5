// What the claims say about a list of steps. None of this runs.
import ./layout { Layout, Use }
import ./sheet { Step }

// How many portions the sample gives if every step is carried out.
pub spec fn portions_taken(steps: [Step], sample: Int) -> Int {
  steps.sum(step => step.samples.count_of(sample))
}

// How many of the steps that are always carried out have the sample.
pub spec fn first_tests(steps: [Step], sample: Int) -> Int {
  steps.count(step => step.trigger is :always and step.samples.has(sample))
}

// How many times the steps may test the sample alone, and so call it a carrier.
pub spec fn own_tests(steps: [Step], sample: Int) -> Int {
  steps.sum(step => if step.action is :each_alone { step.samples.count_of(sample) } else { 0 })
}

// The steps have the samples in `first..end` and no others. Each has one test of its own, and gives
// no more than `portions`.
pub spec fn covers(steps: [Step], first: Int, end: Int, portions: Int) -> Bool {
  every sample: Int {
    if first <= sample < end {
      own_tests(steps, sample) == 1 and portions_taken(steps, sample) <= portions
    } else {
      own_tests(steps, sample) == 0 and portions_taken(steps, sample) == 0
    }
  }
}

// Each sample in `first..end` is tested, whatever the results are.
pub spec fn starts(steps: [Step], first: Int, end: Int) -> Bool {
  every sample in first..end { first_tests(steps, sample) >= 1 }
}

// No pool has more than `largest` samples.
pub spec fn pools_fit(steps: [Step], largest: Int) -> Bool {
  every step in steps {
    if step.action is :mix(_) { step.samples.size <= largest }
  }
}

// The step waits on this pool, which is tested in the round before and has all of its samples.
pub spec fn waits_on(step: Step, pool: Step) -> Bool {
  pool.action is :mix(tube)
    and step.trigger is :positive(awaited)
    and awaited == tube
    and step.round == pool.round + 1
    and every sample in step.samples { pool.samples.has(sample) }
}

// The step is a row or a column of this grid, as `side` says, and is always tested in round 1.
pub spec fn is_line(step: Step, grid: [u8], side: u8) -> Bool {
  step.round == 1
    and step.trigger is :always
    and step.action is :mix(tube)
    and (grid + ['.', side]).is_prefix_of(tube)
}

pub spec fn is_in_line(sample: Int, steps: [Step], grid: [u8], side: u8) -> Bool {
  any line in steps { is_line(line, grid, side) and line.samples.has(sample) }
}

// All that the step waits for is among these steps, and is known by the time that its round starts.
spec fn can_be_reached(step: Step, steps: [Step]) -> Bool {
  match step.trigger {
    :always => step.round == 1
    :positive(_) => any pool in steps { waits_on(step, pool) }
    :pointed_to(grid) => step.round == 2 and every sample in step.samples {
      is_in_line(sample, steps, grid, 'R') and is_in_line(sample, steps, grid, 'C')
    }
  }
}

pub spec fn can_be_followed(steps: [Step]) -> Bool {
  every step in steps { can_be_reached(step, steps) }
}

// Whether the step is carried out depends on this pool's result.
pub spec fn follows_up(step: Step, pool: Step) -> Bool {
  step.round > pool.round and step.samples.size > 0 and match step.trigger {
    :always => false
    :positive(tube) => pool.action is :mix(name) and name == tube
    :pointed_to(_) =>
      pool.trigger is :always and pool.samples.size > 0 and step.samples.has(pool.samples[0])
  }
}

// No pool is tested for nothing.
pub spec fn pools_are_followed_up(steps: [Step]) -> Bool {
  every pool in steps {
    if pool.action is :mix(_) {
      any step in steps { follows_up(step, pool) }
    }
  }
}

// No two pools have the same name.
pub spec fn names_differ(steps: [Step]) -> Bool {
  every j in 0..steps.size {
    every i in 0..j {
      if steps[i].action is :mix(_) { steps[i].action != steps[j].action }
    }
  }
}

// The rule on a grid reads no row or column that has a sample from outside that grid.
pub spec fn grids_are_apart(steps: [Step]) -> Bool {
  every step in steps {
    every line in steps {
      if step.trigger is :pointed_to(grid)
          and (is_line(line, grid, 'R') or is_line(line, grid, 'C')) {
        every sample in line.samples { step.samples.has(sample) }
      }
    }
  }
}

spec fn use_in(step: Step) -> Use {
  match step.action {
    :mix(_) => :pooled(step.round, step.samples)
    :each_alone => if step.trigger is :pointed_to(_) {
      :alone_by_grid_rule
    } else {
      :alone(step.round)
    }
  }
}

// What the steps do with the sample, in order.
pub spec fn uses_of(steps: [Step], sample: Int) -> [Use] {
  steps.filter(step => step.samples.has(sample)).map(step => use_in(step))
}

pub spec fn none_is_empty(steps: [Step]) -> Bool {
  every step in steps { step.samples.size > 0 }
}

// The steps do with each sample just what the layout does, and they do nothing else.
pub spec fn carry_out(steps: [Step], layout: Layout, samples: Int) -> Bool {
  none_is_empty(steps) and every sample: Int {
    uses_of(steps, sample)
      == if 1 <= sample <= samples { layout.uses_of(sample, samples) } else { [] }
  }
}
