// What the claims say about who gets a sample's spare portions. None of this runs.
import ./logbook { Logbook }
import ./screening { Status }

// A due test leaves each of its samples enough to finish the sheet. A test is only stuck for too
// little material if it wouldn't leave enough.
pub spec fn are_rationed(statuses: [Status], logbook: Logbook) -> Bool {
  statuses.size == logbook.tests.size and every at, test in logbook.tests {
    repeats = logbook.records[at].failures
    match statuses[at] {
      :due => every sample: Int {
        if test.has(sample) {
          portions_needed(sample, statuses, logbook) <= logbook.portions
        }
      }
      :stuck(:too_little_material) => any sample: Int {
        test.has(sample) and portions_needed(sample, statuses, logbook) + repeats > logbook.portions
      }
      :not_called_for | :done | :stuck(:failed_twice) => true
    }
  }
}

// No test is stuck because of a portion that went to a repeat that goes after it.
pub spec fn are_served_in_turn(statuses: [Status], logbook: Logbook) -> Bool {
  statuses.size == logbook.tests.size and every at, test in logbook.tests {
    repeats = logbook.records[at].failures
    if statuses[at] is :stuck(:too_little_material) {
      any sample: Int {
        test.has(sample)
          and needed_before(at, sample, statuses, logbook) + repeats > logbook.portions
      }
    }
  }
}

// Spare portions go first to the tests that have an empty row and then to the others, each group
// in the sheet's order.
pub spec fn goes_before(one: Int, other: Int, logbook: Logbook) -> Bool {
  require 0 <= one < logbook.tests.size, 0 <= other < logbook.tests.size

  has_empty_row = logbook.records[one].has_empty_row
  if has_empty_row == logbook.records[other].has_empty_row { one < other } else { has_empty_row }
}

// How many portions the sample gives in all, if every test is positive and no more of them fail.
pub spec fn portions_needed(sample: Int, statuses: [Status], logbook: Logbook) -> Int {
  require statuses.size == logbook.tests.size

  range_list(0, statuses.size).sum(at => portions_for(at, sample, statuses[at], true, logbook))
}

// Like portions_needed, but of the due repeats it counts only those that go before the test at
// `next`.
pub spec fn needed_before(next: Int, sample: Int, statuses: [Status], logbook: Logbook) -> Int {
  require statuses.size == logbook.tests.size, 0 <= next < statuses.size

  range_list(0, statuses.size)
    .sum(at => portions_for(at, sample, statuses[at], goes_before(at, next, logbook), logbook))
}

// How many portions of the sample one test takes. A test that hasn't been run may still be run
// once, and a due repeat doesn't count until it has been served.
pub spec fn portions_for(
  at: Int,
  sample: Int,
  status: Status,
  is_served: Bool,
  logbook: Logbook,
) -> Int {
  require 0 <= at < logbook.tests.size

  if not logbook.tests[at].has(sample) { return 0 }
  failures = logbook.records[at].failures
  match status {
    :due if not is_served => 1
    :done | :due => failures + 1
    :not_called_for | :stuck(_) => max(failures, 1)
  }
}
