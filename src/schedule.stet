// Turns the sheet's steps into separate tests, each of which takes one result.
part proofs/schedule

import ./screening_rules { are_in_order, is_awaited, is_own, pools_are_awaited, reads }
import ./sheet { Step }
import ./sheet_rules { follows_up, names_differ, own_tests, pools_are_followed_up, portions_taken }

// A test's place in the schedule.
pub type Position = Size

// What gets tested. A pool of one sample isn't that sample's own test.
pub type Subject = pool(name: Text, samples: List<Int>) | own(sample: Int)

pub data Grid { rows: Set<Position>, columns: Set<Position> }

// A step's trigger, with the pools that it reads looked up.
pub type When = always | positive(pool: Position) | pointed_to(grid: Frozen<Grid>)

pub data Test { subject: Subject, when: When }

pub spec fn Test.is_named(self, name: [u8]) -> Bool {
  match @subject {
    :pool(tube, _) => name == tube.bytes
    :own(sample) => name == "S".bytes + signed_decimal(sample)
  }
}

pub fn Test.name(self) -> Text {
  claim @is_named(result)

  match @subject {
    :pool(name, _) => name
    :own(sample) => "S{sample}"
  }
}

pub fn Test.samples(self) -> List<Int> {
  match @subject {
    :pool(_, samples) => samples
    :own(sample) => [sample]
  }
}

pub fn Test.has(self, sample: Int) -> Bool {
  match @subject {
    :pool(_, samples) => samples.has(sample)
    :own(only) => only == sample
  }
}

// The pools that each sample goes into in the first round.
type FirstPools = Map<Int, List<Position>>

// Every test that the steps may ask for, in the printed sheet's order.
pub fn tests_in(steps: [Step]) -> List<Test> {
  proved require names_differ(steps), pools_are_followed_up(steps)
  claim are_in_order(result) and pools_are_awaited(result)
  claim every sample: Int {
    result.count(test => is_own(test, sample)) == own_tests(steps, sample)
  }

  claim every sample: Int {
    result.count(test => test.has(sample)) <= portions_taken(steps, sample)
  }

  in_order = sheet.by_round(steps)
  prove names_differ(in_order)
  prove every at, pool in in_order {
    if pool.action is :mix(_) {
      any later in at + 1..in_order.size { follows_up(in_order[later], pool) }
    }
  }

  var tests = List<Test>(), pools = Map<Text, Position>(), first_pools: FirstPools = Map()
  for done, step in in_order {
    invariant are_in_order(tests)
    invariant every _, pool in pools { pool < tests.size }
    invariant every sample: Int {
      every pool: Position {
        if starts_in(sample, pool, first_pools) {
          pool < tests.size and tests[pool].when is :always
        }
      }
    }

    invariant every sample: Int {
      tests.count(test => is_own(test, sample)) == own_tests(in_order[..done], sample)
    }

    invariant every sample: Int {
      tests.count(test => test.has(sample)) <= portions_taken(in_order[..done], sample)
    }

    // Each pool so far is read by a test, or will be by one of the steps that are left.
    invariant every at: Position {
      if at < tests.size and tests[at].subject is :pool(_, _) {
        is_awaited(at, tests)
          or any later in done..in_order.size { looks_up(in_order[later], at, pools, first_pools) }
      }
    }

    invariant every later in done..in_order.size {
      if in_order[later].action is :mix(tube) { not pools.has(tube) }
    }

    when: When = match step.trigger {
      :always => :always
      :positive(tube) => :positive(pools[tube])
      :pointed_to(_) => :pointed_to(Frozen.of(grid_of(step.samples, first_pools)))
    }

    spec (tests_before, pools_before, firsts_before) = (tests, pools, first_pools)
    match step.action {
      :mix(tube) => {
        pools[tube] = tests.size
        if when is :always { add_first_pool(edit first_pools, tests.size, step.samples) }

        tests.push(Test { subject: :pool(tube, step.samples), when })
      }
      :each_alone => tests.append(step.samples.map(sample => Test { subject: :own(sample), when }))
    }

    prove every at: Position {
      if is_awaited(at, tests_before) { is_awaited(at, tests) }
    }

    prove every at: Position {
      if looks_up(step, at, pools_before, firsts_before) {
        tests_before.size < tests.size and reads(tests[tests_before.size], at)
      }
    }

    prove every later in in_order {
      every at: Position {
        if looks_up(later, at, pools_before, firsts_before) {
          looks_up(later, at, pools, first_pools)
        }
      }
    }

    prove every later in in_order {
      if step.action is :mix(_) and follows_up(later, step) {
        looks_up(later, tests_before.size, pools, first_pools)
      }
    }
  }

  tests
}

fn add_first_pool(edit first_pools: FirstPools, pool: Position, samples: [Int]) {
  claim every sample: Int {
    every at: Position {
      starts_in(sample, at, first_pools)
        == (starts_in(sample, at, old first_pools) or (at == pool and samples.has(sample)))
    }
  }

  for done, added in samples {
    invariant every sample: Int {
      every at: Position {
        starts_in(sample, at, first_pools)
          == (starts_in(sample, at, old first_pools)
            or (at == pool and samples[..done].has(sample)))
      }
    }

    first_pools.get_or_insert(added, []).push(pool)
  }
}

fn grid_of(samples: [Int], first_pools: FirstPools) -> Grid {
  claim every line: Position {
    (result.rows.has(line) or result.columns.has(line))
      == any sample in samples { starts_in(sample, line, first_pools) }
  }

  var grid = Grid { rows: Set(), columns: Set() }
  for sample in samples {
    [row, column] = first_pools[sample] else panic("a grid's sample has one row and one column")
    grid.rows.add(row)
    grid.columns.add(column)
  }

  grid
}
