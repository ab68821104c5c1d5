// The lemmas behind screening.stet's claims. Each induction follows a chain of pools.
part of screening

proof fn ruled_out_is_not_done(at: Int, logbook: Logbook) {
  require follows_sheet(logbook), 0 <= at < logbook.tests.size
  claim if is_ruled_out(at, logbook) {
    logbook.records[at].outcome is none and not meets_when(logbook.tests[at], logbook)
  }

  decreases at

  if logbook.tests[at].when is :positive(pool) and pool < at {
    ruled_out_is_not_done(pool, logbook)
  }
}

proof fn stays_ruled_out(at: Int, earlier: Screening, later: Screening) {
  require later.continues(earlier), 0 <= at < earlier.logbook.tests.size
  claim if is_ruled_out(at, earlier.logbook) { is_ruled_out(at, later.logbook) }
  decreases at

  if earlier.logbook.tests[at].when is :positive(pool) and pool < at {
    stays_ruled_out(pool, earlier, later)
  }
}

proof fn keeps_sample_waiting(at: Int, screening: Screening) {
  require pools_are_awaited(screening.logbook.tests), 0 <= at < screening.logbook.tests.size
  require earns(:waiting, at, screening.logbook)
  claim any sample: Int { screening.gives(:waiting, sample) }
  decreases screening.logbook.tests.size - at

  if screening.logbook.tests[at].subject is :own(sample) {
    prove screening.gives(:waiting, sample)
  } else if screening.logbook.tests.find_where(test => reads(test, at)) is some(next) {
    keeps_sample_waiting(next, screening)
  }
}

proof fn listed_test_stays_due(now: Screening, next: Screening, at: Int) {
  require next.is_next_worklist_of(now), 0 <= at < now.logbook.tests.size, now.statuses[at] is :due
  claim next.statuses[at] is :due

  prove next.statuses[at] is :due | :stuck(_)

  prove every sample: Int {
    if now.logbook.tests[at].has(sample) {
      needed_before(at, sample, next.statuses, next.logbook) + now.logbook.records[at].failures
        <= portions_needed(sample, now.statuses, now.logbook)
    }
  } by {
    sum_is_ahead(next.terms_before(at, sample), now.terms_needed(sample), at)
  }
}

proof fn stuck_test_stays_stuck(now: Screening, next: Screening, at: Int) {
  require next.is_next_worklist_of(now),
    0 <= at < now.logbook.tests.size,
    now.statuses[at] is :stuck(_)
  require every i, status in now.statuses {
    if status is :due { next.statuses[i] is :due }
  }

  claim next.statuses[at] is :stuck(_)

  prove next.statuses[at] is :due | :stuck(_)

  prove every sample: Int {
    if now.logbook.tests[at].has(sample) and next.statuses[at] is :due {
      portions_needed(sample, now.statuses, now.logbook) + now.logbook.records[at].failures
        <= portions_needed(sample, next.statuses, next.logbook)
    }
  } by {
    sum_is_ahead(now.terms_needed(sample), next.terms_needed(sample), at)
  }
}

// The terms that `portions_needed` adds up.
spec fn Screening.terms_needed(self, sample: Int) -> [Int] {
  range_list(0, @statuses.size).map(at => portions_for(at, sample, @statuses[at], true, @logbook))
}

// The terms that `needed_before` adds up.
spec fn Screening.terms_before(self, next: Int, sample: Int) -> [Int] {
  require 0 <= next < @statuses.size

  range_list(0, @statuses.size)
    .map(at => portions_for(at, sample, @statuses[at], goes_before(at, next, @logbook), @logbook))
}

proof fn sum_is_ahead(low: [Int], high: [Int], at: Int) {
  require high.size == low.size, 0 <= at < low.size, every i, term in low { term <= high[i] }
  claim high.sum() - low.sum() >= high[at] - low[at]
}
