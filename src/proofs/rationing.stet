// What rationing.stet's loops know of the portions that they've booked so far.
part of rationing

// The only change is that some due tests, whose turns are before this one, have become stuck.
pub spec fn only_holds_back(
  before: [Status],
  after: [Status],
  logbook: Logbook,
  turn: Int,
) -> Bool {
  after.size == before.size and logbook.tests.size == before.size and every at, status in before {
    after[at] == status
      or (turn_of(at, logbook) < turn and status is :due and after[at] is :stuck(_))
  }
}

// The tests whose turns are before this one are booked, and each is due or stuck with good cause.
spec fn Bookings.are_settled_before(self, turn: Int, statuses: [Status], logbook: Logbook) -> Bool {
  require statuses.size == logbook.tests.size

  (every sample: Int {
    @of(sample) == needed_before(turn, sample, statuses, logbook)
  })
    and every at, test in logbook.tests {
      own_turn = turn_of(at, logbook)
      own_turn >= turn or match statuses[at] {
        :due => every sample: Int {
          if test.has(sample) { @of(sample) <= logbook.portions }
        }
        :stuck(_) => logbook.records[at].failures == max_runs or any sample: Int {
          test.has(sample)
            and needed_before(own_turn, sample, statuses, logbook) + logbook.records[at].failures
              > logbook.portions
        }
        :not_called_for | :done => true
      }
    }
}

proof fn turn_changes_one_booking(
  before: [Status],
  after: [Status],
  logbook: Logbook,
  at: Int,
  turn: Int,
) {
  require before.size == logbook.tests.size, after.size == logbook.tests.size
  require 0 <= at < logbook.tests.size, turn == at or turn == logbook.tests.size + at
  require every i, status in before {
    after[i] == status
      or (i == at
        and turn_of(at, logbook) == turn
        and status is :due
        and after[i] is :stuck(_)
        and logbook.records[i].failures < max_runs)
  }

  claim every sample: Int {
    every earlier in 0..=turn {
      needed_before(earlier, sample, after, logbook)
        == needed_before(earlier, sample, before, logbook)
    }
  } by {
    sum_same(
      range_list(0, logbook.tests.size),
      i => portions_for(
        sample,
        logbook.tests[i],
        before[i],
        logbook.records[i].failures,
        turn_of(i, logbook) < earlier,
      ),
      i => portions_for(
        sample,
        logbook.tests[i],
        after[i],
        logbook.records[i].failures,
        turn_of(i, logbook) < earlier,
      ),
    )
  }

  claim every sample: Int {
    needed_before(turn + 1, sample, after, logbook)
      == needed_before(turn, sample, before, logbook)
        + if turn_of(at, logbook) == turn and after[at] is :due and logbook.tests[at].has(sample) {
          logbook.records[at].failures
        } else {
          0
        }
  } by {
    sum_differs_at(
      range_list(0, logbook.tests.size),
      at,
      i => portions_for(
        sample,
        logbook.tests[i],
        before[i],
        logbook.records[i].failures,
        turn_of(i, logbook) < turn,
      ),
      i => portions_for(
        sample,
        logbook.tests[i],
        after[i],
        logbook.records[i].failures,
        turn_of(i, logbook) < turn + 1,
      ),
    )
  }
}
