// Keeps repeats from taking the portions that the rest of the sheet may need.
part proofs/rationing

import ./schedule { Test }
import ./screening { Failures, Status, max_runs }
import ./screening_rules { are_rationed, runs_needed }

// How many portions are spoken for, by sample.
type Bookings { portions: Map<Int, Int> = Map() }

fn Bookings.of(self, sample: Int) -> Int { @portions.get(sample) else 0 }

fn Bookings.add(edit self, test: Test, runs: Int) {
  claim every sample: Int {
    @of(sample) == (old self).of(sample) + if test.has(sample) { runs } else { 0 }
  }

  for sample in Set.of(test.samples()) { @portions[sample] = @of(sample) + runs }
}

// Makes a due test stuck if one of its samples might then need more than it has. Spare portions go
// to the repeats in the sheet's order.
pub fn hold_back(edit statuses: List<Status>, tests: [Test], failures: [Failures], portions: Int) {
  require statuses.size == tests.size, failures.size == tests.size
  proved require every at, status in statuses {
    if status is :due | :stuck { (status is :stuck) == (failures[at] == max_runs) }
  }

  claim are_rationed(statuses, tests, failures, portions)
  claim only_holds_back(old statuses, statuses, tests.size)

  var booked = Bookings {}
  for at, test in tests {
    invariant every sample: Int {
      booked.of(sample)
        == range_list(0, at).sum(i => share_of(sample, tests[i], statuses[i], failures[i], false))
    }

    // A test that hasn't been run keeps a portion, in case it's called for.
    booked.add(test, max(failures[at] + Int(statuses[at] is :done), 1))
  }

  for at, test in tests {
    invariant only_holds_back(old statuses, statuses, at)
    invariant every sample: Int {
      booked.of(sample) == total_for(sample, statuses, tests, failures, at)
    }

    invariant every i in 0..at { booked.justify(statuses[i], tests[i], failures[i], portions) }

    spec before = statuses
    if statuses[at] is :due {
      repeats = Int(failures[at] > 0)
      if test.samples().all(sample => booked.of(sample) + repeats <= portions) {
        booked.add(test, repeats)
      } else {
        statuses[at] = :stuck
      }
    }

    proof turn_changes_one_share(before, statuses, tests, failures, at)
  }
}
