// What rationing.stet's loops know of the portions that they've booked so far.
part of rationing

// The only change is that some due tests, whose turns are before this one, have become stuck.
pub spec fn only_holds_back(
  before: [Status],
  after: [Status],
  has_empty_row: [Bool],
  turn: Int,
) -> Bool {
  after.size == before.size and has_empty_row.size == before.size and every at, status in before {
    after[at] == status
      or (turn_of(at, has_empty_row) < turn and status is :due and after[at] is :stuck)
  }
}

// The tests whose turns are before this one are booked, and each is due or stuck with good cause.
spec fn Bookings.are_settled_before(
  self,
  turn: Int,
  statuses: [Status],
  tests: [Test],
  failures: [Failures],
  has_empty_row: [Bool],
  portions: Int,
) -> Bool {
  require statuses.size == tests.size, failures.size == tests.size, has_empty_row.size == tests.size

  (every sample: Int {
    @of(sample) == needed_before(turn, sample, statuses, tests, failures, has_empty_row)
  })
    and every at, test in tests {
      own_turn = turn_of(at, has_empty_row)
      own_turn >= turn or match statuses[at] {
        :due => every sample: Int {
          if test.has(sample) { @of(sample) <= portions }
        }
        :stuck => failures[at] == max_runs or any sample: Int {
          test.has(sample)
            and needed_before(own_turn, sample, statuses, tests, failures, has_empty_row)
                + failures[at]
              > portions
        }
        :not_called_for | :done => true
      }
    }
}

proof fn turn_changes_one_booking(
  before: [Status],
  after: [Status],
  tests: [Test],
  failures: [Failures],
  has_empty_row: [Bool],
  at: Int,
  turn: Int,
) {
  require before.size == tests.size, after.size == tests.size, failures.size == tests.size
  require has_empty_row.size == tests.size,
    0 <= at < tests.size,
    turn == at or turn == tests.size + at
  require every i, status in before {
    after[i] == status
      or (i == at
        and turn_of(at, has_empty_row) == turn
        and status is :due
        and after[i] is :stuck
        and failures[i] < max_runs)
  }

  claim every sample: Int {
    every earlier in 0..=turn {
      needed_before(earlier, sample, after, tests, failures, has_empty_row)
        == needed_before(earlier, sample, before, tests, failures, has_empty_row)
    }
  } by {
    sum_same(
      range_list(0, tests.size),
      i => portions_for(
        sample,
        tests[i],
        before[i],
        failures[i],
        turn_of(i, has_empty_row) < earlier,
      ),
      i => portions_for(
        sample,
        tests[i],
        after[i],
        failures[i],
        turn_of(i, has_empty_row) < earlier,
      ),
    )
  }

  claim every sample: Int {
    needed_before(turn + 1, sample, after, tests, failures, has_empty_row)
      == needed_before(turn, sample, before, tests, failures, has_empty_row)
        + if turn_of(at, has_empty_row) == turn and after[at] is :due and tests[at].has(sample) {
          failures[at]
        } else {
          0
        }
  } by {
    sum_differs_at(
      range_list(0, tests.size),
      at,
      i => portions_for(sample, tests[i], before[i], failures[i], turn_of(i, has_empty_row) < turn),
      i => portions_for(
        sample,
        tests[i],
        after[i],
        failures[i],
        turn_of(i, has_empty_row) < turn + 1,
      ),
    )
  }
}
