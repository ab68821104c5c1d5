// Keeps repeats from taking the portions that the rest of the sheet may need.
part proofs/rationing

import ./logbook { Logbook, max_runs }
import ./rationing_rules {
  are_rationed, are_served_in_turn, goes_before, needed_before, portions_for, portions_needed,
}
import ./schedule { Position, Test }
import ./screening { Status }

// Makes a due test stuck if one of its samples might then need more than it has.
pub fn hold_back(edit statuses: List<Status>, logbook: Logbook) {
  require statuses.size == logbook.tests.size
  proved require every at, status in statuses {
    status is not :stuck(:too_little_material)
      and if status is :due { logbook.records[at].failures < max_runs }
      and (status is :done) == (logbook.records[at].outcome is not none)
  }

  claim are_rationed(statuses, logbook)
  claim are_served_in_turn(statuses, logbook)
  claim only_holds_back(old statuses, statuses)

  var booked = book_sheet(logbook)
  queue = queue_of(statuses, logbook)
  for turn, at in queue {
    invariant only_holds_back(old statuses, statuses)
    invariant every waiting in queue[turn..] { statuses[waiting] is :due }
    invariant booked.are_settled(queue[..turn], statuses, logbook)

    spec before = statuses
    test = logbook.tests[at]
    repeats = Int(logbook.records[at].failures > 0)
    if test.samples().all(sample => booked.of(sample) + repeats <= logbook.portions) {
      booked.add(test, repeats)
    } else {
      statuses[at] = :stuck(:too_little_material)
    }

    proof serving_changes_one_booking(at, queue[..turn], before, statuses, logbook)
  }

  prove every sample: Int {
    booked.of(sample) == portions_needed(sample, statuses, logbook)
  }
}

// Books every run so far. A test that hasn't been run keeps a portion, in case it's called for.
fn book_sheet(logbook: Logbook) -> Bookings {
  claim every sample: Int {
    result.of(sample) == booked_for_sheet(logbook.tests.size, sample, logbook)
  }

  var booked = Bookings {}
  for at, test in logbook.tests {
    invariant every sample: Int { booked.of(sample) == booked_for_sheet(at, sample, logbook) }

    booked.add(test, max(logbook.records[at].runs(), 1))
  }

  booked
}

// The due tests, in the order that they're served. Those with an empty row go first, since they
// may be under way.
fn queue_of(statuses: [Status], logbook: Logbook) -> List<Position> {
  proved require statuses.size == logbook.tests.size
  claim is_queue(result, statuses, logbook)

  var with_empty_row = List<Position>(), others = List<Position>()
  for at, record in logbook.records {
    if statuses[at] is not :due { continue }
    if record.has_empty_row { with_empty_row.push(at) } else { others.push(at) }
  }

  with_empty_row + others
}

// How many portions are spoken for, by sample.
type Bookings { portions: Map<Int, Int> = Map() }

fn Bookings.of(self, sample: Int) -> Int { @portions.get(sample) else 0 }

fn Bookings.add(edit self, test: Test, runs: Int) {
  claim every sample: Int {
    @of(sample) == (old self).of(sample) + if test.has(sample) { runs } else { 0 }
  }

  for sample in Set.of(test.samples()) { @portions[sample] = @of(sample) + runs }
}
