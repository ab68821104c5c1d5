// Turns the sheet's steps into separate tests, each of which takes one result.
import ./screening_rules { are_in_order, is_own }
import ./sheet { Step }
import ./sheet_rules { own_tests }

// A test's place in the schedule.
pub type Position = Size

// What gets tested. A pool of one sample isn't that sample's own test.
pub type Subject = pool(name: Text, samples: List<Int>) | own(sample: Int)

pub data Grid { rows: Set<Position>, columns: Set<Position> }

// A step's trigger, with the pools that it reads looked up.
pub type When = always | positive(pool: Position) | pointed_to(grid: Frozen<Grid>)

pub data Test { subject: Subject, when: When }

pub spec fn Test.is_named(self, name: [u8]) -> Bool {
  match @subject {
    :pool(tube, _) => name == tube.bytes
    :own(sample) => name == "S".bytes + signed_decimal(sample)
  }
}

pub fn Test.name(self) -> Text {
  claim @is_named(result)

  match @subject {
    :pool(name, _) => name
    :own(sample) => "S{sample}"
  }
}

pub fn Test.samples(self) -> List<Int> {
  match @subject {
    :pool(_, samples) => samples
    :own(sample) => [sample]
  }
}

pub fn Test.has(self, sample: Int) -> Bool {
  match @subject {
    :pool(_, samples) => samples.has(sample)
    :own(only) => only == sample
  }
}

// Every test that the steps may ask for, in the printed sheet's order.
pub fn tests_in(steps: [Step]) -> List<Test> {
  claim are_in_order(result)
  claim every sample: Int {
    result.count(test => is_own(test, sample)) == own_tests(steps, sample)
  }

  in_order = sheet.by_round(steps)
  var tests = List<Test>(), pools = Map<Text, Position>(), first_pools = Map<Int, List<Position>>()
  for done, step in in_order {
    invariant are_in_order(tests)
    invariant every _, pool in pools { pool < tests.size }
    invariant every _, firsts in first_pools {
      every pool in firsts { pool < tests.size and tests[pool].when is :always }
    }

    invariant every sample: Int {
      tests.count(test => is_own(test, sample)) == own_tests(in_order[..done], sample)
    }

    when: When = match step.trigger {
      :always => :always
      :positive(tube) => :positive(pools[tube])
      :pointed_to(_) => :pointed_to(Frozen.of(grid_of(step.samples, first_pools)))
    }

    match step.action {
      :mix(tube) => {
        pools[tube] = tests.size
        if when is :always {
          for sample in step.samples { first_pools.get_or_insert(sample, []).push(tests.size) }
        }

        tests.push(Test { subject: :pool(tube, step.samples), when })
      }
      :each_alone => tests.append(step.samples.map(sample => Test { subject: :own(sample), when }))
    }
  }

  tests
}

// `first_pools` has the pools that each sample goes into in the first round.
fn grid_of(samples: [Int], first_pools: Map<Int, List<Position>>) -> Grid {
  claim every line: Position {
    (result.rows.has(line) or result.columns.has(line))
      == any sample in samples { first_pools.get(sample) is some(firsts) and firsts.has(line) }
  }

  var grid = Grid { rows: Set(), columns: Set() }
  for sample in samples {
    [row, column] = first_pools[sample] else panic("a grid's sample has one row and one column")
    grid.rows.add(row)
    grid.columns.add(column)
  }

  grid
}
