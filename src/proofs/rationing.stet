// What rationing.stet's loops know of the portions that they've booked so far.
part of rationing

// The only change is that some due tests have become stuck.
pub spec fn only_holds_back(before: [Status], after: [Status]) -> Bool {
  after.size == before.size and every at, status in before {
    after[at] == status or (status is :due and after[at] is :stuck(:too_little_material))
  }
}

// It has just the due tests, and each goes before the later ones.
spec fn is_queue(queue: [Position], statuses: [Status], logbook: Logbook) -> Bool {
  require statuses.size == logbook.tests.size

  (every at in queue { at < statuses.size and statuses[at] is :due })
    and (every at, status in statuses { status is not :due or queue.has(at) })
    and every later in 0..queue.size {
      every earlier in 0..later { goes_before(queue[earlier], queue[later], logbook) }
    }
}

// What the tests before `end` take of the sample, without their due repeats.
spec fn booked_for_sheet(end: Int, sample: Int, logbook: Logbook) -> Int {
  require end <= logbook.tests.size

  range_list(0, end)
    .sum(at => if logbook.tests[at].has(sample) { max(logbook.records[at].runs(), 1) } else { 0 })
}

// Like portions_needed, but of the due repeats it counts only those that have been served.
spec fn needed_with(served: [Position], sample: Int, statuses: [Status], logbook: Logbook) -> Int {
  require statuses.size == logbook.tests.size

  range_list(0, statuses.size)
    .sum(at => portions_for(at, sample, statuses[at], served.has(at), logbook))
}

// The tests that have been served are booked, and each is due or stuck with good cause.
spec fn Bookings.are_settled(
  self,
  served: [Position],
  statuses: [Status],
  logbook: Logbook,
) -> Bool {
  require statuses.size == logbook.tests.size

  (every sample: Int {
    @of(sample) == needed_with(served, sample, statuses, logbook)
  })
    and every at, test in logbook.tests {
      repeats = logbook.records[at].failures
      match statuses[at] {
        :due if served.has(at) => every sample: Int {
          if test.has(sample) { @of(sample) <= logbook.portions }
        }
        :stuck(:too_little_material) => served.has(at) and any sample: Int {
          test.has(sample)
            and needed_before(at, sample, statuses, logbook) + repeats > logbook.portions
        }
        else => true
      }
    }
}

proof fn serving_changes_one_booking(
  next: Position,
  served: [Position],
  before: [Status],
  after: [Status],
  logbook: Logbook,
) {
  require before.size == logbook.tests.size, only_holds_back(before, after)
  require next < before.size, before[next] is :due, logbook.records[next].failures < max_runs
  require every at, status in before { at == next or after[at] == status }
  require every at, status in before {
    if status is :due { served.has(at) == goes_before(at, next, logbook) }
  }

  claim every sample: Int {
    needed_before(next, sample, after, logbook) == needed_with(served, sample, before, logbook)
  }

  claim every sample: Int {
    every earlier in 0..before.size {
      if goes_before(earlier, next, logbook) {
        needed_before(earlier, sample, after, logbook)
          == needed_before(earlier, sample, before, logbook)
      }
    }
  } by {
    sum_same(
      range_list(0, before.size),
      at => portions_for(at, sample, before[at], goes_before(at, earlier, logbook), logbook),
      at => portions_for(at, sample, after[at], goes_before(at, earlier, logbook), logbook),
    )
  }

  claim every sample: Int {
    needed_with(served + [next], sample, after, logbook)
      == needed_with(served, sample, before, logbook)
        + if after[next] is :due and logbook.tests[next].has(sample) {
          logbook.records[next].failures
        } else {
          0
        }
  } by {
    sum_differs_at(
      range_list(0, before.size),
      next,
      at => portions_for(at, sample, before[at], served.has(at), logbook),
      at => portions_for(at, sample, after[at], (served + [next]).has(at), logbook),
    )
  }
}
