// A screening's tests, and what has been recorded of each.
import ./schedule { Position, Test }
import ./screening_rules { are_in_order, fit_material }

pub type Outcome = positive | negative

// A test that fails is repeated once.
pub const max_runs = 2

// How many of a test's runs gave no reading.
pub type Failures = Int where 0 <= it <= max_runs

// What the worklist says of one test.
pub data Record {
  outcome: Outcome? = none,  // none if the test isn't done
  failures: Failures = 0,
  has_empty_row: Bool = false,  // it's on the worklist, so it may be under way
}

pub fn Record.runs(self) -> Int { @failures + Int(@outcome is not none) }

pub type Logbook {
  pub readonly tests: List<Test>,
  pub readonly records: List<Record>,  // one for each test, at the same position
  pub readonly portions: Int,          // how many runs each sample had material for at the start
} where records.size == tests.size
  claim are_in_order(@tests) and fit_material(@tests, @portions)

pub fn Logbook.blank(take tests: List<Test>, portions: Int) -> Logbook {
  proved require are_in_order(tests), fit_material(tests, portions)
  claim result.is_for(old tests, portions) and result.is_blank()

  records = List.filled(tests.size, Record {})
  Logbook { tests, records, portions }
}

pub fn Logbook.set_record(edit self, at: Position, record: Record) { @records[at] = record }

pub spec fn Logbook.is_for(self, tests: [Test], portions: Int) -> Bool {
  identical(@tests, tests) and @portions == portions
}

pub spec fn Logbook.is_blank(self) -> Bool {
  every record in @records {
    record.outcome is none and record.failures == 0 and not record.has_empty_row
  }
}
