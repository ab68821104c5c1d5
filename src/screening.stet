// Follows the sheet as far as the results go.
import ./schedule { Grid, Position, Test }

pub type Outcome = positive | negative

// Whether the sheet asks for a test. It's undecided while that depends on results that aren't in.
pub type Need = called_for | ruled_out | undecided

pub type Call = carrier | clear | waiting

// Each test has its result at the same position, or none if it isn't done.
pub type Screening { pub readonly tests: List<Test>, pub readonly results: List<Outcome?> }
  where results.size == tests.size

pub data NotCalledFor { test: Text }

pub NotCalledFor is Shown {
  fn text(self) -> Text {
    "{@test} has a result, but the other results don't call for it"
  }
}

pub fn Screening.start(take tests: List<Test>) -> Screening {
  results: List<Outcome?> = List.filled(tests.size, none)
  Screening { tests, results }
}

// Of the results that aren't called for, this fails with the first on the sheet, since the later
// ones may only follow from it.
pub fn Screening.new(take tests: List<Test>, take results: List<Outcome?>) -> Screening {
  require results.size == tests.size

  for at, test in tests {
    if results[at] is not none and need_of(at, tests, results) is not :called_for {
      fail NotCalledFor { test: test.name() }
    }
  }

  Screening { tests, results }
}

pub fn Screening.is_called_for(self, at: Position) -> Bool {
  need_of(at, @tests, @results) is :called_for
}

// The tests that are called for and have no result, in the sheet's order.
pub fn Screening.due(self) -> List<Test> {
  var due = List<Test>()
  for at, test in @tests {
    if @results[at] is none and @is_called_for(at) { due.push(test) }
  }

  due
}

// In ascending order.
pub fn Screening.samples_called(self, call: Call) -> List<Int> {
  var samples = List<Int>()
  for at, test in @tests {
    :own(sample) = test.subject else continue
    if call_for(@results[at], need_of(at, @tests, @results)) == call { samples.push(sample) }
  }

  samples.sorted()
}

// A sample is called by its own test.
table call_for(outcome: Outcome?, need: Need) -> Call {
  some(:positive) | _          => :carrier
  some(:negative) | _          => :clear
  none            | :ruled_out => :clear
  none            | _          => :waiting
}

// The names of the positive pools whose samples are all clear. Each may hide a missed carrier.
pub fn Screening.unexplained(self) -> List<Text> {
  clear = Set.of(@samples_called(:clear))
  var names = List<Text>()
  for at, test in @tests {
    :pool(name, samples) = test.subject else continue
    if @results[at] == :positive and samples.all(sample => clear.has(sample)) { names.push(name) }
  }

  names
}

fn need_of(at: Position, tests: [Test], results: [Outcome?]) -> Need {
  match tests[at].when {
    :always => :called_for
    :positive(pool) => need_after(need_of(pool, tests, results), results[pool])
    :pointed_to(grid) => {
      :own(sample) = tests[at].subject else panic("a grid's rule calls for no pools")
      need_in_grid(sample, grid, tests, results)
    }
  }
}

// The need for a test that waits on one pool.
table need_after(pool_need: Need, pool_result: Outcome?) -> Need {
  :ruled_out | _               => :ruled_out
  _          | some(:negative) => :ruled_out
  _          | some(:positive) => :called_for
  _          | none            => :undecided
}

fn need_in_grid(sample: Int, grid: Grid, tests: [Test], results: [Outcome?]) -> Need {
  rows = signal_from(grid.rows, sample, tests, results)
  columns = signal_from(grid.columns, sample, tests, results)
  grid_rule(rows, columns)
}

// What a grid's rows, or its columns, say about one sample: a result is missing, the sample's own
// line is positive, only other lines are, or no line is.
type Signal = incomplete | here | elsewhere | nowhere

fn signal_from(lines: Set<Position>, sample: Int, tests: [Test], results: [Outcome?]) -> Signal {
  if lines.any(line => results[line] is none) { return :incomplete }
  if lines.any(line => results[line] == :positive and tests[line].has(sample)) { return :here }
  if lines.any(line => results[line] == :positive) { :elsewhere } else { :nowhere }
}

table grid_rule(rows: Signal, columns: Signal) -> Need {
  :incomplete | _           => :undecided
  _           | :incomplete => :undecided
  :here       | :here       => :called_for
  :here       | :nowhere    => :called_for
  :nowhere    | :here       => :called_for
  _           | _           => :ruled_out
}
