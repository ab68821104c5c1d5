// Keeps repeats from taking the portions that the rest of the sheet may need.
part proofs/rationing

import ./schedule { Test }
import ./screening { Failures, Status, max_runs }
import ./screening_rules { are_rationed, are_served_in_turn, needed_before, portions_for, turn_of }

// How many portions are spoken for, by sample.
type Bookings { portions: Map<Int, Int> = Map() }

fn Bookings.of(self, sample: Int) -> Int { @portions.get(sample) else 0 }

fn Bookings.add(edit self, test: Test, runs: Int) {
  claim every sample: Int {
    @of(sample) == (old self).of(sample) + if test.has(sample) { runs } else { 0 }
  }

  for sample in Set.of(test.samples()) { @portions[sample] = @of(sample) + runs }
}

// Makes a due test stuck if one of its samples might then need more than it has. Spare portions go
// first to the repeats that have an empty row, since those may be under way.
pub fn hold_back(
  edit statuses: List<Status>,
  tests: [Test],
  failures: [Failures],
  has_empty_row: [Bool],
  portions: Int,
) {
  require statuses.size == tests.size, failures.size == tests.size, has_empty_row.size == tests.size
  proved require every at, status in statuses {
    if status is :due | :stuck { (status is :stuck) == (failures[at] == max_runs) }
  }

  claim are_rationed(statuses, tests, failures, portions)
  claim are_served_in_turn(statuses, tests, failures, has_empty_row, portions)
  claim only_holds_back(old statuses, statuses, has_empty_row, 2 * tests.size)

  var booked = Bookings {}
  for at, test in tests {
    invariant every sample: Int {
      booked.of(sample) == range_list(0, at)
        .sum(i => portions_for(sample, tests[i], statuses[i], failures[i], false))
    }

    // A test that hasn't been run keeps a portion, in case it's called for.
    booked.add(test, max(failures[at] + Int(statuses[at] is :done), 1))
  }

  spec var turn = 0
  for pass, with_empty_row in [true, false] {
    invariant turn == pass * tests.size
    invariant only_holds_back(old statuses, statuses, has_empty_row, turn)
    invariant booked.are_settled_before(turn, statuses, tests, failures, has_empty_row, portions)

    for at, test in tests {
      invariant turn == pass * tests.size + at
      invariant only_holds_back(old statuses, statuses, has_empty_row, turn)
      invariant booked.are_settled_before(turn, statuses, tests, failures, has_empty_row, portions)

      spec before = statuses
      if statuses[at] is :due and has_empty_row[at] == with_empty_row {
        repeats = Int(failures[at] > 0)
        if test.samples().all(sample => booked.of(sample) + repeats <= portions) {
          booked.add(test, repeats)
        } else {
          statuses[at] = :stuck
        }
      }

      proof turn_changes_one_booking(before, statuses, tests, failures, has_empty_row, at, turn)
      spec turn += 1
    }
  }
}
