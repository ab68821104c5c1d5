// Follows the sheet as far as the results go.
part proofs/screening

import ./rationing
import ./schedule { Grid, Position, Test }
import ./screening_rules {
  any_positive, are_called_for, are_in_order, are_rationed, are_served_in_turn, earns, fit_material,
  follow_runs, follow_sheet, is_in_positive, is_own, is_read, is_ruled_out, meets_when,
  needed_before, points_to, pools_are_awaited, portions_needed, reads, portions_for, turn_of,
}

pub type Outcome = positive | negative

// Whether the sheet asks for a test. It's undecided while that depends on results that aren't in.
pub type Need = called_for | ruled_out | undecided

pub type Call = carrier | clear | waiting

// A test that fails is repeated once.
pub const max_runs = 2

// How many of a test's runs gave no reading.
pub type Failures = Int where 0 <= it <= max_runs

// A stuck test is called for and has no result, but is left to be dealt with by hand. Either it
// has failed twice, or there's too little material for it.
pub type Status = not_called_for | done | due | stuck

// The lists have an item for each test, at the same position.
pub type Screening {
  pub readonly tests: List<Test>,
  pub readonly results: List<Outcome?>,  // none if the test isn't done
  pub readonly failures: List<Failures>,
  pub readonly has_empty_row: List<Bool>,  // it's on the worklist, so it may be under way
  pub readonly statuses: List<Status>,
  pub readonly portions: Int,  // how many runs each sample had material for at the start
}
  where results.size == tests.size,
    failures.size == tests.size,
    has_empty_row.size == tests.size,
    statuses.size == tests.size
  claim are_in_order(@tests) and follow_sheet(@tests, @results)
  claim are_called_for(@failures, @tests, @results)
  claim follow_runs(@statuses, @tests, @results, @failures)
  claim are_rationed(@statuses, @tests, @failures, @portions)
  claim are_served_in_turn(@statuses, @tests, @failures, @has_empty_row, @portions)
  claim if @statuses.has(:stuck) { @failures.any(count => count > 0) }

pub spec fn Screening.gives(self, call: Call, sample: Int) -> Bool {
  any at, test in @tests { is_own(test, sample) and earns(call, at, @tests, @results) }
}

pub spec fn Screening.has_open_test(self) -> Bool { @statuses.has(:due) or @statuses.has(:stuck) }

// It has the same tests as the earlier screening, and all of its results.
pub spec fn Screening.continues(self, earlier: Screening) -> Bool {
  identical(@tests, earlier.tests)
    and every at, outcome in earlier.results { outcome is none or @results[at] == outcome }
}

// It has the same tests, material and runs as the other, and an empty row for just its due tests.
pub spec fn Screening.is_next_worklist_of(self, other: Screening) -> Bool {
  identical(@tests, other.tests)
    and @portions == other.portions
    and @results == other.results
    and @failures == other.failures
    and every at, status in other.statuses { @has_empty_row[at] == (status is :due) }
}

pub type NotCalledFor = has_result(test: Text) | has_failed(test: Text)

pub NotCalledFor is Shown {
  fn text(self) -> Text {
    match self {
      :has_result(test) => "{test} has a result, but the other results don't call for it"
      :has_failed(test) => "{test} has a failed run, but the results don't call for it"
    }
  }
}

pub fn Screening.start(take tests: List<Test>, portions: Int) -> Screening {
  proved require are_in_order(tests), fit_material(tests, portions)
  claim identical(result.tests, old tests) and result.results.all(outcome => outcome is none)
  claim result.failures.all(count => count == 0) and result.portions == portions

  results: List<Outcome?> = List.filled(tests.size, none)
  failures: List<Failures> = List.filled(tests.size, 0)
  has_empty_row = List.filled(tests.size, false)
  statuses = statuses_of(tests, results, failures, has_empty_row, portions)
  Screening { tests, results, failures, has_empty_row, statuses, portions }
}

// Of the runs that aren't called for, this fails with the first on the sheet, since the later ones
// may only follow from it.
pub fn Screening.new(
  take tests: List<Test>,
  take results: List<Outcome?>,
  take failures: List<Failures>,
  take has_empty_row: List<Bool>,
  portions: Int,
) -> Screening {
  require results.size == tests.size, failures.size == tests.size, has_empty_row.size == tests.size
  proved require are_in_order(tests), fit_material(tests, portions)
  claim succeeds
    == (follow_sheet(old tests, old results)
      and are_called_for(old failures, old tests, old results))
  claim if succeeds {
    identical(result.tests, old tests)
      and result.results == old results
      and result.failures == old failures
      and result.has_empty_row == old has_empty_row
      and result.portions == portions
  }

  for at, test in tests {
    if results[at] is none and failures[at] == 0 { continue }
    if need_of(at, tests, results) is :called_for { continue }
    if results[at] is none { fail NotCalledFor.has_failed(test.name()) }
    fail NotCalledFor.has_result(test.name())
  }

  statuses = statuses_of(tests, results, failures, has_empty_row, portions)
  Screening { tests, results, failures, has_empty_row, statuses, portions }
}

fn statuses_of(
  tests: [Test],
  results: [Outcome?],
  failures: [Failures],
  has_empty_row: [Bool],
  portions: Int,
) -> List<Status> {
  proved require are_in_order(tests), follow_sheet(tests, results), failures.size == tests.size
  proved require has_empty_row.size == tests.size, fit_material(tests, portions)
  claim follow_runs(result, tests, results, failures)
  claim are_rationed(result, tests, failures, portions)
  claim are_served_in_turn(result, tests, failures, has_empty_row, portions)
  claim if result.has(:stuck) { failures.any(count => count > 0) }

  var statuses = List.filled_by(tests.size, at => status_of(at, tests, results, failures[at]))

  // The layout was chosen to fit the material, so only a failed run can leave a sample short.
  if failures.any(count => count > 0) {
    rationing.hold_back(edit statuses, tests, failures, has_empty_row, portions)
  }

  statuses
}

// What a test's status would be if material were no object.
fn status_of(at: Position, tests: [Test], results: [Outcome?], failures: Failures) -> Status {
  proved require are_in_order(tests), follow_sheet(tests, results), at < tests.size
  claim (result is :not_called_for) == not meets_when(tests[at], tests, results)

  proof ruled_out_is_not_done(at, tests, results)
  if results[at] is not none { return :done }
  if need_of(at, tests, results) is not :called_for { return :not_called_for }
  if failures < max_runs { :due } else { :stuck }
}

// In the sheet's order.
pub fn Screening.positions_of(self, status: Status) -> List<Position> {
  claim result == range_list(0, @tests.size).filter(at => @statuses[at] == status)

  var found = List<Position>()
  for at in 0..@tests.size {
    if @statuses[at] == status { found.push(at) }
  }

  found
}

// In ascending order.
pub fn Screening.samples_called(self, call: Call) -> List<Int> {
  claim every sample: Int { result.has(sample) == @gives(call, sample) }

  var samples = List<Int>()
  for at, test in @tests {
    proof ruled_out_is_not_done(at, @tests, @results)
    :own(sample) = test.subject else continue
    if call_for(@results[at], need_of(at, @tests, @results)) == call { samples.push(sample) }
  }

  samples.sorted()
}

// A sample is called by its own test.
table call_for(outcome: Outcome?, need: Need) -> Call {
  some(:positive) | _          => :carrier
  some(:negative) | _          => :clear
  none            | :ruled_out => :clear
  none            | _          => :waiting
}

// The names of the positive pools whose samples are all clear. Each may hide a missed carrier.
pub fn Screening.unexplained(self) -> List<Text> {
  clear = Set.of(@samples_called(:clear))
  var names = List<Text>()
  for at, test in @tests {
    :pool(name, samples) = test.subject else continue
    if @results[at] == :positive and samples.all(sample => clear.has(sample)) { names.push(name) }
  }

  names
}

fn need_of(at: Position, tests: [Test], results: [Outcome?]) -> Need {
  proved require are_in_order(tests), results.size == tests.size, at < tests.size
  claim (result is :ruled_out) == is_ruled_out(at, tests, results)
  claim result is :ruled_out or (result is :called_for) == meets_when(tests[at], tests, results)

  match tests[at].when {
    :always => :called_for
    :positive(pool) => need_after(need_of(pool, tests, results), results[pool])
    :pointed_to(grid) => {
      :own(sample) = tests[at].subject else panic("a grid's rule calls for no pools")
      need_in_grid(sample, grid, tests, results)
    }
  }
}

// The need for a test that waits on one pool.
table need_after(pool_need: Need, pool_result: Outcome?) -> Need {
  :ruled_out | _               => :ruled_out
  _          | some(:negative) => :ruled_out
  _          | some(:positive) => :called_for
  _          | none            => :undecided
}

fn need_in_grid(sample: Int, grid: Grid, tests: [Test], results: [Outcome?]) -> Need {
  proved require results.size == tests.size
  claim (result is :undecided) == not is_read(grid, results)
  claim result is :undecided or (result is :called_for) == points_to(grid, sample, tests, results)

  rows = signal_from(grid.rows, sample, tests, results)
  columns = signal_from(grid.columns, sample, tests, results)
  grid_rule(rows, columns)
}

// What a grid's rows, or its columns, say about one sample: a result is missing, the sample's own
// line is positive, only other lines are, or no line is.
type Signal = incomplete | here | elsewhere | nowhere

fn signal_from(lines: Set<Position>, sample: Int, tests: [Test], results: [Outcome?]) -> Signal {
  if lines.any(line => results[line] is none) { return :incomplete }
  if lines.any(line => results[line] == :positive and tests[line].has(sample)) { return :here }
  if lines.any(line => results[line] == :positive) { :elsewhere } else { :nowhere }
}

table grid_rule(rows: Signal, columns: Signal) -> Need {
  :incomplete | _           => :undecided
  _           | :incomplete => :undecided
  :here       | :here       => :called_for
  :here       | :nowhere    => :called_for
  :nowhere    | :here       => :called_for
  _           | _           => :ruled_out
}

// A sample that's listed once to be tested alone is just one of carrier, clear and waiting.
pub proof fn has_one_call(screening: Screening, sample: Int) {
  require screening.tests.count(test => is_own(test, sample)) == 1
  claim Int(screening.gives(:carrier, sample))
      + Int(screening.gives(:clear, sample))
      + Int(screening.gives(:waiting, sample))
    == 1

  if screening.tests.find_where(test => is_own(test, sample)) is some(at) {
    ruled_out_is_not_done(at, screening.tests, screening.results)
  }
}

pub proof fn further_results_keep_calls(earlier: Screening, later: Screening, call: Call) {
  require later.continues(earlier), call is not :waiting
  claim every sample: Int {
    if earlier.gives(call, sample) { later.gives(call, sample) }
  }

  prove every at in 0..earlier.tests.size {
    if earns(call, at, earlier.tests, earlier.results) {
      earns(call, at, later.tests, later.results)
    }
  } by {
    stays_ruled_out(at, earlier.tests, earlier.results, later.results)
  }
}

// The two screenings may differ in their failed runs, and in nothing else that was recorded.
pub proof fn failed_runs_change_no_call(one: Screening, other: Screening, call: Call, sample: Int) {
  require identical(one.tests, other.tests), one.results == other.results
  claim one.samples_called(call).has(sample) == other.samples_called(call).has(sample)
}

// So the order in which the due tests are done makes no difference to which are called for.
pub proof fn further_results_cancel_no_test(earlier: Screening, later: Screening, test: Test) {
  require later.continues(earlier), meets_when(test, earlier.tests, earlier.results)
  claim meets_when(test, later.tests, later.results)
}

// So reading the next worklist back changes nothing, though it has other empty rows than the file.
pub proof fn next_worklist_keeps_statuses(now: Screening, next: Screening) {
  require next.is_next_worklist_of(now)
  claim next.statuses == now.statuses

  prove every at, status in now.statuses {
    if status is :due { next.statuses[at] is :due }
  } by {
    listed_test_stays_due(now, next, at)
  }

  prove every at, status in now.statuses {
    if status is :stuck { next.statuses[at] is :stuck }
  } by {
    stuck_test_stays_stuck(now, next, at)
  }
}

// This and the next say that nothing is due or stuck exactly when no sample is waiting.
pub proof fn no_sample_is_stranded(screening: Screening, sample: Int) {
  require screening.gives(:waiting, sample)
  claim screening.has_open_test()

  prove every at in 0..screening.tests.size {
    if earns(:waiting, at, screening.tests, screening.results) { screening.has_open_test() }
  }
}

pub proof fn no_test_is_needless(screening: Screening) {
  require pools_are_awaited(screening.tests), screening.has_open_test()
  claim any sample: Int { screening.gives(:waiting, sample) }

  prove every at, test in screening.tests {
    if screening.results[at] is none and meets_when(test, screening.tests, screening.results) {
      any sample: Int { screening.gives(:waiting, sample) }
    }
  } by {
    ruled_out_is_not_done(at, screening.tests, screening.results)
    keeps_sample_waiting(at, screening)
  }
}
