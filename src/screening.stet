// Follows the sheet as far as the results go.
part proofs/screening

import ./logbook { Logbook, Outcome, Record, max_runs }
import ./rationing
import ./rationing_rules {
  are_rationed, are_served_in_turn, goes_before, needed_before, portions_for, portions_needed,
}
import ./schedule { Grid, Position, Test }
import ./screening_rules {
  any_positive, are_in_order, earns, fit_material, follow_runs, follows_sheet, is_in_positive,
  is_own, is_read, is_ruled_out, meets_when, points_to, pools_are_awaited, reads,
}

// Whether the sheet asks for a test. It's undecided while that depends on results that aren't in.
pub type Need = called_for | ruled_out | undecided

pub type Call = carrier | clear | waiting

// A stuck test is called for and has no result, but is left to be dealt with by hand.
pub type Status = not_called_for | done | due | stuck(Cause)

pub type Cause = failed_twice | too_little_material

pub type Screening {
  pub readonly logbook: Logbook,
  pub readonly statuses: List<Status>,  // one for each test, at the same position
} where statuses.size == logbook.tests.size
  claim follows_sheet(@logbook)
  claim follow_runs(@statuses, @logbook)
  claim are_rationed(@statuses, @logbook)
  claim are_served_in_turn(@statuses, @logbook)
  claim if @statuses.any(status => status is :stuck(_)) {
    @logbook.records.any(record => record.failures > 0)
  }

pub spec fn Screening.gives(self, call: Call, sample: Int) -> Bool {
  any at, test in @logbook.tests { is_own(test, sample) and earns(call, at, @logbook) }
}

pub spec fn Screening.has_open_test(self) -> Bool {
  @statuses.has(:due) or @statuses.any(status => status is :stuck(_))
}

// It has the same tests as the earlier screening, and all of its results.
pub spec fn Screening.continues(self, earlier: Screening) -> Bool {
  identical(@logbook.tests, earlier.logbook.tests) and every at, record in earlier.logbook.records {
    record.outcome is none or @logbook.records[at].outcome == record.outcome
  }
}

// It has the same tests, material and runs as the other, and an empty row for just its due tests.
pub spec fn Screening.is_next_worklist_of(self, other: Screening) -> Bool {
  @logbook.is_for(other.logbook.tests, other.logbook.portions)
    and every at, status in other.statuses {
      @logbook.records[at] == Record { ..other.logbook.records[at], has_empty_row: status is :due }
    }
}

pub type NotCalledFor = has_result(test: Text) | has_failed(test: Text)

pub NotCalledFor is Shown {
  fn text(self) -> Text {
    match self {
      :has_result(test) => "{test} has a result, but the other results don't call for it"
      :has_failed(test) => "{test} has a failed run, but the results don't call for it"
    }
  }
}

pub fn Screening.start(take tests: List<Test>, portions: Int) -> Screening {
  proved require are_in_order(tests), fit_material(tests, portions)
  claim result.logbook.is_for(old tests, portions) and result.logbook.is_blank()

  logbook = Logbook.blank(tests, portions)
  statuses = statuses_of(logbook)
  Screening { logbook, statuses }
}

// Of the runs that aren't called for, this fails with the first on the sheet, since the later ones
// may only follow from it.
pub fn Screening.new(take logbook: Logbook) -> Screening {
  claim succeeds == follows_sheet(old logbook)
  claim if succeeds { identical(result.logbook, old logbook) }

  for at, record in logbook.records {
    if record.runs() == 0 or need_of(at, logbook) is :called_for { continue }
    name = logbook.tests[at].name()
    if record.outcome is none { fail NotCalledFor.has_failed(name) }
    fail NotCalledFor.has_result(name)
  }

  statuses = statuses_of(logbook)
  Screening { logbook, statuses }
}

fn statuses_of(logbook: Logbook) -> List<Status> {
  proved require follows_sheet(logbook)
  claim follow_runs(result, logbook)
  claim are_rationed(result, logbook)
  claim are_served_in_turn(result, logbook)
  claim if result.any(status => status is :stuck(_)) {
    logbook.records.any(record => record.failures > 0)
  }

  var statuses = List.filled_by(logbook.tests.size, at => status_of(at, logbook))

  // The layout was chosen to fit the material, so only a failed run can leave a sample short.
  if logbook.records.any(record => record.failures > 0) {
    rationing.hold_back(edit statuses, logbook)
  }

  statuses
}

// What a test's status would be if material were no object.
fn status_of(at: Position, logbook: Logbook) -> Status {
  proved require follows_sheet(logbook), at < logbook.tests.size
  claim (result is :not_called_for) == not meets_when(logbook.tests[at], logbook)

  proof ruled_out_is_not_done(at, logbook)
  if logbook.records[at].outcome is not none { return :done }
  if need_of(at, logbook) is not :called_for { return :not_called_for }
  if logbook.records[at].failures < max_runs { :due } else { :stuck(:failed_twice) }
}

// In the sheet's order.
pub fn Screening.positions_where(self, matches: pure fn(Status) -> Bool) -> List<Position> {
  claim result == range_list(0, @logbook.tests.size).filter(at => matches(@statuses[at]))

  var found = List<Position>()
  for at in 0..@logbook.tests.size {
    if matches(@statuses[at]) { found.push(at) }
  }

  found
}

// In ascending order.
pub fn Screening.samples_called(self, call: Call) -> List<Int> {
  claim every sample: Int { result.has(sample) == @gives(call, sample) }

  var samples = List<Int>()
  for at, test in @logbook.tests {
    proof ruled_out_is_not_done(at, @logbook)
    :own(sample) = test.subject else continue
    if call_for(@logbook.records[at].outcome, need_of(at, @logbook)) == call {
      samples.push(sample)
    }
  }

  samples.sorted()
}

// A sample is called by its own test.
table call_for(outcome: Outcome?, need: Need) -> Call {
  some(:positive) | _          => :carrier
  some(:negative) | _          => :clear
  none            | :ruled_out => :clear
  none            | _          => :waiting
}

// The names of the positive pools whose samples are all clear. Each may hide a missed carrier.
pub fn Screening.unexplained(self) -> List<Text> {
  clear = Set.of(@samples_called(:clear))
  var names = List<Text>()
  for at, test in @logbook.tests {
    :pool(name, samples) = test.subject else continue
    if @logbook.records[at].outcome == :positive and samples.all(sample => clear.has(sample)) {
      names.push(name)
    }
  }

  names
}

fn need_of(at: Position, logbook: Logbook) -> Need {
  proved require at < logbook.tests.size
  claim (result is :ruled_out) == is_ruled_out(at, logbook)
  claim result is :ruled_out or (result is :called_for) == meets_when(logbook.tests[at], logbook)

  match logbook.tests[at].when {
    :always => :called_for
    :positive(pool) => need_after(need_of(pool, logbook), logbook.records[pool].outcome)
    :pointed_to(grid) => {
      :own(sample) = logbook.tests[at].subject else panic("a grid's rule calls for no pools")
      need_in_grid(sample, grid, logbook)
    }
  }
}

// The need for a test that waits on one pool.
table need_after(pool_need: Need, pool_result: Outcome?) -> Need {
  :ruled_out | _               => :ruled_out
  _          | some(:negative) => :ruled_out
  _          | some(:positive) => :called_for
  _          | none            => :undecided
}

fn need_in_grid(sample: Int, grid: Grid, logbook: Logbook) -> Need {
  claim (result is :undecided) == not is_read(grid, logbook)
  claim result is :undecided or (result is :called_for) == points_to(grid, sample, logbook)

  rows = signal_from(grid.rows, sample, logbook)
  columns = signal_from(grid.columns, sample, logbook)
  grid_rule(rows, columns)
}

// What a grid's rows, or its columns, say about one sample: a result is missing, the sample's own
// line is positive, only other lines are, or no line is.
type Signal = incomplete | here | elsewhere | nowhere

fn signal_from(lines: Set<Position>, sample: Int, logbook: Logbook) -> Signal {
  Logbook { tests, records, .. } = logbook
  if lines.any(at => records[at].outcome is none) { return :incomplete }
  if lines.any(at => records[at].outcome == :positive and tests[at].has(sample)) { return :here }
  if lines.any(at => records[at].outcome == :positive) { :elsewhere } else { :nowhere }
}

table grid_rule(rows: Signal, columns: Signal) -> Need {
  :incomplete | _           => :undecided
  _           | :incomplete => :undecided
  :here       | :here       => :called_for
  :here       | :nowhere    => :called_for
  :nowhere    | :here       => :called_for
  _           | _           => :ruled_out
}

// A sample that's listed once to be tested alone is just one of carrier, clear and waiting.
pub proof fn has_one_call(screening: Screening, sample: Int) {
  require screening.logbook.tests.count(test => is_own(test, sample)) == 1
  claim Int(screening.gives(:carrier, sample))
      + Int(screening.gives(:clear, sample))
      + Int(screening.gives(:waiting, sample))
    == 1

  if screening.logbook.tests.find_where(test => is_own(test, sample)) is some(at) {
    ruled_out_is_not_done(at, screening.logbook)
  }
}

pub proof fn further_results_keep_calls(earlier: Screening, later: Screening, call: Call) {
  require later.continues(earlier), call is not :waiting
  claim every sample: Int {
    if earlier.gives(call, sample) { later.gives(call, sample) }
  }

  prove every at in 0..earlier.logbook.tests.size {
    if earns(call, at, earlier.logbook) { earns(call, at, later.logbook) }
  } by {
    stays_ruled_out(at, earlier, later)
  }
}

// The two screenings may differ in their failed runs, but have the same results.
pub proof fn failed_runs_change_no_call(one: Screening, other: Screening, call: Call, sample: Int) {
  require one.continues(other), other.continues(one)
  claim if one.samples_called(call) returns ours and other.samples_called(call) returns theirs {
    ours.has(sample) == theirs.has(sample)
  }

  prove every at in 0..one.logbook.tests.size {
    is_ruled_out(at, one.logbook) == is_ruled_out(at, other.logbook)
  } by {
    stays_ruled_out(at, one, other)
    stays_ruled_out(at, other, one)  // Each continues the other, so this holds both ways.
  }
}

// So the order in which the due tests are done makes no difference to which are called for.
pub proof fn further_results_cancel_no_test(earlier: Screening, later: Screening, test: Test) {
  require later.continues(earlier), meets_when(test, earlier.logbook)
  claim meets_when(test, later.logbook)
}

// So reading the next worklist back changes nothing, though it has other empty rows than the file.
pub proof fn next_worklist_keeps_statuses(now: Screening, next: Screening) {
  require next.is_next_worklist_of(now)
  claim next.statuses == now.statuses

  prove every at, status in now.statuses {
    if status is :due { next.statuses[at] is :due }
  } by {
    listed_test_stays_due(now, next, at)
  }

  prove every at, status in now.statuses {
    if status is :stuck(_) { next.statuses[at] is :stuck(_) }
  } by {
    stuck_test_stays_stuck(now, next, at)
  }
}

// This and the next say that nothing is due or stuck exactly when no sample is waiting.
pub proof fn no_sample_is_stranded(screening: Screening, sample: Int) {
  require screening.gives(:waiting, sample)
  claim screening.has_open_test()

  prove every at in 0..screening.logbook.tests.size {
    if earns(:waiting, at, screening.logbook) { screening.has_open_test() }
  }
}

pub proof fn no_test_is_needless(screening: Screening) {
  require pools_are_awaited(screening.logbook.tests), screening.has_open_test()
  claim any sample: Int { screening.gives(:waiting, sample) }

  prove every at, test in screening.logbook.tests {
    if screening.logbook.records[at].outcome is none and meets_when(test, screening.logbook) {
      any sample: Int { screening.gives(:waiting, sample) }
    }
  } by {
    ruled_out_is_not_done(at, screening.logbook)
    keeps_sample_waiting(at, screening)
  }
}
