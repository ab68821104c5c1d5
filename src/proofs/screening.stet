// The inductions behind screening.stet's claims. Each follows a chain of pools.
part of screening

proof fn ruled_out_is_not_done(at: Int, tests: [Test], results: [Outcome?]) {
  require follow_sheet(tests, results), 0 <= at < tests.size
  claim if is_ruled_out(at, tests, results) {
    results[at] is none and not meets_when(tests[at], tests, results)
  }

  decreases at

  if tests[at].when is :positive(pool) and pool < at { ruled_out_is_not_done(pool, tests, results) }
}

proof fn stays_ruled_out(at: Int, tests: [Test], earlier: [Outcome?], later: [Outcome?]) {
  require 0 <= at < tests.size, earlier.size == tests.size, later.size == tests.size
  require every i in 0..tests.size { earlier[i] is none or later[i] == earlier[i] }
  claim if is_ruled_out(at, tests, earlier) { is_ruled_out(at, tests, later) }
  decreases at

  if tests[at].when is :positive(pool) and pool < at {
    stays_ruled_out(pool, tests, earlier, later)
  }
}

proof fn keeps_sample_waiting(at: Int, screening: Screening) {
  require pools_are_awaited(screening.tests), 0 <= at < screening.tests.size
  require earns(:waiting, at, screening.tests, screening.results)
  claim any sample: Int { screening.gives(:waiting, sample) }
  decreases screening.tests.size - at

  if screening.tests[at].subject is :own(sample) {
    prove screening.gives(:waiting, sample)
  } else if screening.tests.find_where(test => reads(test, at)) is some(next) {
    keeps_sample_waiting(next, screening)
  }
}
