// Keeps repeats from taking the portions that the rest of the sheet may need.
part proofs/rationing

import ./logbook { Logbook, max_runs }
import ./schedule { Test }
import ./screening { Status }
import ./screening_rules { are_rationed, are_served_in_turn, needed_before, portions_for, turn_of }

// How many portions are spoken for, by sample.
type Bookings { portions: Map<Int, Int> = Map() }

fn Bookings.of(self, sample: Int) -> Int { @portions.get(sample) else 0 }

fn Bookings.add(edit self, test: Test, runs: Int) {
  claim every sample: Int {
    @of(sample) == (old self).of(sample) + if test.has(sample) { runs } else { 0 }
  }

  for sample in Set.of(test.samples()) { @portions[sample] = @of(sample) + runs }
}

// Makes a due test stuck if one of its samples might then need more than it has. Spare portions go
// first to the repeats that have an empty row, since those may be under way.
pub fn hold_back(edit statuses: List<Status>, logbook: Logbook) {
  require statuses.size == logbook.tests.size
  proved require every at, status in statuses {
    status is not :stuck(:too_little_material)
      and if status is :due { logbook.records[at].failures < max_runs }
  }

  claim are_rationed(statuses, logbook)
  claim are_served_in_turn(statuses, logbook)
  claim only_holds_back(old statuses, statuses, logbook, 2 * logbook.tests.size)

  var booked = Bookings {}
  for at, test in logbook.tests {
    invariant every sample: Int {
      booked.of(sample) == range_list(0, at).sum(
        i => portions_for(sample, logbook.tests[i], statuses[i], logbook.records[i].failures, false)
      )
    }

    // A test that hasn't been run keeps a portion, in case it's called for.
    booked.add(test, max(logbook.records[at].failures + Int(statuses[at] is :done), 1))
  }

  spec var turn = 0
  for pass, with_empty_row in [true, false] {
    invariant turn == pass * logbook.tests.size
    invariant only_holds_back(old statuses, statuses, logbook, turn)
    invariant booked.are_settled_before(turn, statuses, logbook)

    for at, test in logbook.tests {
      invariant turn == pass * logbook.tests.size + at
      invariant only_holds_back(old statuses, statuses, logbook, turn)
      invariant booked.are_settled_before(turn, statuses, logbook)

      spec before = statuses
      if statuses[at] is :due and logbook.records[at].has_empty_row == with_empty_row {
        repeats = Int(logbook.records[at].failures > 0)
        if test.samples().all(sample => booked.of(sample) + repeats <= logbook.portions) {
          booked.add(test, repeats)
        } else {
          statuses[at] = :stuck(:too_little_material)
        }
      }

      proof turn_changes_one_booking(before, statuses, logbook, at, turn)
      spec turn += 1
    }
  }
}
