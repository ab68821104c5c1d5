// The lemmas behind screening.stet's claims. Each induction follows a chain of pools.
part of screening

proof fn ruled_out_is_not_done(at: Int, tests: [Test], results: [Outcome?]) {
  require follow_sheet(tests, results), 0 <= at < tests.size
  claim if is_ruled_out(at, tests, results) {
    results[at] is none and not meets_when(tests[at], tests, results)
  }

  decreases at

  if tests[at].when is :positive(pool) and pool < at { ruled_out_is_not_done(pool, tests, results) }
}

proof fn stays_ruled_out(at: Int, tests: [Test], earlier: [Outcome?], later: [Outcome?]) {
  require 0 <= at < tests.size, earlier.size == tests.size, later.size == tests.size
  require every i in 0..tests.size { earlier[i] is none or later[i] == earlier[i] }
  claim if is_ruled_out(at, tests, earlier) { is_ruled_out(at, tests, later) }
  decreases at

  if tests[at].when is :positive(pool) and pool < at {
    stays_ruled_out(pool, tests, earlier, later)
  }
}

proof fn keeps_sample_waiting(at: Int, screening: Screening) {
  require pools_are_awaited(screening.tests), 0 <= at < screening.tests.size
  require earns(:waiting, at, screening.tests, screening.results)
  claim any sample: Int { screening.gives(:waiting, sample) }
  decreases screening.tests.size - at

  if screening.tests[at].subject is :own(sample) {
    prove screening.gives(:waiting, sample)
  } else if screening.tests.find_where(test => reads(test, at)) is some(next) {
    keeps_sample_waiting(next, screening)
  }
}

proof fn listed_test_stays_due(now: Screening, next: Screening, at: Int) {
  require next.is_next_worklist_of(now), 0 <= at < now.tests.size, now.statuses[at] is :due
  claim next.statuses[at] is :due

  prove next.statuses[at] is :due | :stuck

  last_turn = 2 * now.tests.size
  prove every sample: Int {
    if now.tests[at].has(sample) {
      needed_before(at, sample, next.statuses, next.tests, next.failures, next.has_empty_row)
          + now.failures[at]
        <= portions_needed(sample, now.statuses, now.tests, now.failures)
    }
  } by {
    sum_is_ahead(next.portions_by_test(sample, at), now.portions_by_test(sample, last_turn), at)
  }
}

proof fn stuck_test_stays_stuck(now: Screening, next: Screening, at: Int) {
  require next.is_next_worklist_of(now), 0 <= at < now.tests.size, now.statuses[at] is :stuck
  require every i, status in now.statuses {
    if status is :due { next.statuses[i] is :due }
  }

  claim next.statuses[at] is :stuck

  prove next.statuses[at] is :due | :stuck

  last_turn = 2 * now.tests.size
  prove every sample: Int {
    if now.tests[at].has(sample) and next.statuses[at] is :due {
      portions_needed(sample, now.statuses, now.tests, now.failures) + now.failures[at]
        <= portions_needed(sample, next.statuses, next.tests, next.failures)
    }
  } by {
    sum_is_ahead(
      now.portions_by_test(sample, last_turn),
      next.portions_by_test(sample, last_turn),
      at,
    )
  }
}

// The terms that `needed_before` adds up.
spec fn Screening.portions_by_test(self, sample: Int, turn: Int) -> [Int] {
  range_list(0, @tests.size).map(
    i => portions_for(
      sample,
      @tests[i],
      @statuses[i],
      @failures[i],
      turn_of(i, @has_empty_row) < turn,
    )
  )
}

proof fn sum_is_ahead(low: [Int], high: [Int], at: Int) {
  require high.size == low.size, 0 <= at < low.size, every i, term in low { term <= high[i] }
  claim high.sum() - low.sum() >= high[at] - low[at]
}
