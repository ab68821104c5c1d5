// Keeps repeats from taking the portions that the rest of the sheet may need.
import ./schedule { Test }
import ./screening { Failures, Status }

// How many portions are spoken for, by sample.
type Bookings { portions: Map<Int, Int> = Map() }

fn Bookings.of(self, sample: Int) -> Int { @portions.get(sample) else 0 }

fn Bookings.add(edit self, test: Test, runs: Int) {
  for sample in Set.of(test.samples()) { @portions[sample] = @of(sample) + runs }
}

// Makes a due test stuck if one of its samples might then need more than it has. Spare portions go
// to the repeats in the sheet's order.
pub fn hold_back(edit statuses: List<Status>, tests: [Test], failures: [Failures], portions: Int) {
  require statuses.size == tests.size, failures.size == tests.size

  var booked = Bookings {}
  for at, test in tests {
    // A test that hasn't been run keeps a portion, in case it's called for.
    booked.add(test, max(failures[at] + Int(statuses[at] is :done), 1))
  }

  for at, test in tests {
    if statuses[at] is not :due { continue }
    repeats = Int(failures[at] > 0)
    if test.samples().all(sample => booked.of(sample) + repeats <= portions) {
      booked.add(test, repeats)
    } else {
      statuses[at] = :stuck
    }
  }
}
