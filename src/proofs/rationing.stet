// What rationing.stet's loops know of the portions that they've booked so far.
part of rationing

// The only change is that some due tests before `end` have become stuck.
pub spec fn only_holds_back(before: [Status], after: [Status], end: Int) -> Bool {
  after.size == before.size and every at, status in before {
    after[at] == status or (at < end and status is :due and after[at] is :stuck)
  }
}

// What's booked of the sample for one test. A repeat isn't booked until it has had its turn.
spec fn share_of(sample: Int, test: Test, status: Status, failures: Int, had_turn: Bool) -> Int {
  if not test.has(sample) { return 0 }
  if status is :due and not had_turn { 1 } else { runs_needed(status, failures) }
}

spec fn total_for(
  sample: Int,
  statuses: [Status],
  tests: [Test],
  failures: [Failures],
  turns: Int,
) -> Int {
  require statuses.size == tests.size, failures.size == tests.size

  range_list(0, tests.size)
    .sum(i => share_of(sample, tests[i], statuses[i], failures[i], i < turns))
}

spec fn Bookings.justify(self, status: Status, test: Test, failures: Int, portions: Int) -> Bool {
  match status {
    :due => every sample: Int {
      if test.has(sample) { @of(sample) <= portions }
    }
    :stuck => failures == max_runs
      or any sample: Int { test.has(sample) and @of(sample) + failures > portions }
    :not_called_for | :done => true
  }
}

proof fn turn_changes_one_share(
  before: [Status],
  after: [Status],
  tests: [Test],
  failures: [Failures],
  at: Int,
) {
  require before.size == tests.size, after.size == tests.size, failures.size == tests.size
  require 0 <= at < tests.size, every i, status in before { i == at or after[i] == status }
  claim every sample: Int {
    total_for(sample, after, tests, failures, at + 1)
      == total_for(sample, before, tests, failures, at)
        - share_of(sample, tests[at], before[at], failures[at], false)
        + share_of(sample, tests[at], after[at], failures[at], true)
  } by {
    sum_differs_at(
      range_list(0, tests.size),
      at,
      i => share_of(sample, tests[i], before[i], failures[i], i < at),
      i => share_of(sample, tests[i], after[i], failures[i], i < at + 1),
    )
  }
}
