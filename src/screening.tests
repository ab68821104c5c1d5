import ./assay { Count }
import ./layout { Layout }
import ./sheet

// Enough portions to repeat every test of three rounds.
const plenty = 6

// `positive` and `negative` name the tests that are done, with a space between. `failed` names a
// test once for each run that failed.
fn screening_of(
  layout: Layout,
  samples: Count,
  positive: Str,
  negative: Str,
  failed: Str = "",
  portions: Int = plenty,
) -> Screening {
  tests = schedule.tests_in(sheet.steps_for(layout, samples))
  var logbook = Logbook.blank(tests, portions)
  for at, test in tests {
    outcome = result_among(test.name(), positive, negative)
    failures = failed.words().list().count(name => name == test.name())
    logbook.set_record(at, Record { outcome, failures })
  }

  Screening.new(logbook)
}

fn result_among(name: Str, positive: Str, negative: Str) -> Outcome? {
  if positive.words().has(name) { return :positive }
  if negative.words().has(name) { :negative } else { none }
}

fn Screening.names_where(self, matches: pure fn(Status) -> Bool) -> Text {
  @positions_where(matches).map(at => @logbook.tests[at].name()).join(" ")
}

fn Screening.due_names(self) -> Text { @names_where(status => status is :due) }

fn Screening.stuck_names(self) -> Text { @names_where(status => status is :stuck(_)) }

fn nested(positive: Str, negative: Str, failed: Str = "", portions: Int = plenty) -> Screening {
  screening_of(:pools([5, 2]), 7, positive, negative, failed, portions)
}

// G1 has the rows 1-3 and 4-6, G2 has 7-9 and 10-12, and P1 has 13-14.
fn grids(positive: Str, negative: Str, failed: Str = "", portions: Int = plenty) -> Screening {
  screening_of(:grid(2, 3), 14, positive, negative, failed, portions)
}

test "a positive pool is followed up before its round is finished" {
  expect nested("", "").due_names() == "P1 P2"
  expect nested("P1", "").due_names() == "P2 P1.1 P1.2 S5"
  expect nested("P1 P1.2", "").due_names() == "P2 P1.1 S5 S3 S4"
  expect nested("", "P1").due_names() == "P2"
}

test "a grid's rule waits for all of its own rows and columns, and for nothing else" {
  others = "G2.R1 G2.R2 G2.C1 G2.C2 G2.C3"
  expect grids("G1.R1 G1.C2 P1", "G1.R2 G1.C1").due_names() == "G1.C3 {others} S13 S14"
  expect grids("G1.R1 G1.C2", "G1.C1 G1.C3").due_names() == "G1.R2 {others} P1"
  expect grids("G1.R1 G1.C2", "G1.R2 G1.C1 G1.C3").due_names() == "{others} P1 S2"
}

test "a grid's rule retests the crossings, or else whole rows or columns" {
  rest = "G1.R1 G1.R2 G1.C1 G1.C2 G1.C3 G2.R1 G2.R2 G2.C1 G2.C2 G2.C3 P1"
  expect grids("G1.R1 G1.R2 G1.C1 G1.C3", rest).due_names() == "S1 S3 S4 S6"
  expect grids("G1.R2 G2.C2", rest).due_names() == "S4 S5 S6 S8 S11"
  expect grids("", rest).due_names() == ""
}

test "a result that isn't called for is refused" {
  expect nested("P1.1", "P1") fails NotCalledFor.has_result("P1.1")
  expect nested("P1.1 S1", "") fails NotCalledFor.has_result("P1.1")
  expect nested("P1", "S1") fails NotCalledFor.has_result("S1")
  expect grids("G1.R1 G1.C2 S2", "G1.R2 G1.C1") fails NotCalledFor.has_result("S2")
  expect grids("G1.R1 G1.C2", "G1.R2 G1.C1 G1.C3 S1") fails NotCalledFor.has_result("S1")
}

// A character for each sample: + for a carrier, - if it's clear and ? if it's waiting.
fn Screening.calls(self) -> Text {
  var marks = List<(Int, Str)>()
  for (call, mark) in [(Call.carrier, "+"), (:clear, "-"), (:waiting, "?")] {
    for sample in @samples_called(call) { marks.push((sample, mark)) }
  }

  marks.sorted().map(((_, mark)) => mark).join("")
}

test "a negative pool clears its samples, however many rounds are left" {
  expect nested("", "").calls() == "???????"
  expect nested("", "P1").calls() == "-----??"
  expect nested("P1", "P1.2").calls() == "??--???"
}

test "only its own test makes a sample a carrier, even if it's the last one left in a pool" {
  expect nested("P2", "S6").calls() == "?????-?"
  expect nested("P2 S7", "S6").calls() == "?????-+"
  expect screening_of(:grid(2, 2), 3, "G1.R2 G1.C1", "G1.R1 G1.C2").calls() == "--?"
}

test "a grid clears no sample while one of its results is missing" {
  expect grids("", "G1.R1 G1.R2 G1.C1 G1.C2 P1").calls() == "????????????--"
  expect grids("G1.C3", "G1.R1 G1.R2 G1.C1 G1.C2").calls() == "--?--?????????"
}

test "a positive pool is unexplained once all of its samples are clear" {
  expect nested("P1 P1.1", "P1.2 S1 S2").unexplained() == ["P1.1"]
  expect nested("P1 P1.1", "P1.2 S1 S2 S5 P2").unexplained() == ["P1", "P1.1"]
  expect nested("P1 P1.1 S5", "P1.2 S1 S2").unexplained() == ["P1.1"]
  expect screening_of(:grid(2, 2), 3, "G1.R2", "G1.R1 G1.C1 G1.C2 S3").unexplained() == ["G1.R2"]
}

fn Screening.due_and_stuck(self) -> (Text, Text) { (@due_names(), @stuck_names()) }

test "a test that fails is due again, and is stuck if it fails twice" {
  expect nested("", "", failed: "P1").due_and_stuck() == ("P1 P2", "")
  expect nested("", "", failed: "P1 P1").due_and_stuck() == ("P2", "P1")
  expect nested("P2", "P1", failed: "P1 P2 S7 S7").due_and_stuck() == ("S6", "S7")
}

test "a failed run leaves its samples waiting, and all of its grid's" {
  expect nested("", "P2", failed: each("P1", "P1 P1")).calls() == "?????--"
  expect nested("P2", "P1 S6", failed: "S7 S7").calls() == "------?"
  expect grids("", "G1.R1 G1.R2 G1.C1 G1.C2 P1", failed: "G1.C3 G1.C3").calls() == "????????????--"
}

test "a failed run has to be called for, and calls for nothing" {
  expect nested("", "P1", failed: "P1.1") fails NotCalledFor.has_failed("P1.1")
  expect nested("S1", "", failed: "P1 P1.1") fails NotCalledFor.has_failed("P1.1")
  expect nested("", "P1.1", failed: "P1") fails NotCalledFor.has_result("P1.1")
}

test "a repeat doesn't take a portion that a later round may need" {
  expect nested("", "", failed: "P1", portions: 3).due_and_stuck() == ("P2", "P1")
  expect nested("", "", failed: "P1", portions: 4).due_and_stuck() == ("P1 P2", "")
}

test "leftovers that skip a round have a portion to spare" {
  expect nested("", "", failed: "P1 P2", portions: 3).due_and_stuck() == ("P2", "P1")
  expect nested("P1 P1.1", "P2 P1.2", failed: "S5 S1", portions: 3).due_and_stuck()
    == ("S5 S2", "S1")
}

test "an earlier repeat has used up its samples' spare portion" {
  expect nested("P1", "P2", failed: "P1 P1.1", portions: 4).due_and_stuck() == ("P1.2 S5", "P1.1")
  expect nested("P1", "P2", failed: "P1 P1.1", portions: 5).due_and_stuck() == ("P1.1 P1.2 S5", "")
}

test "a row and a column can't both have a sample's one spare portion" {
  expect grids("", "", failed: "G1.R1 G1.C2", portions: 3).stuck_names() == "G1.R1 G1.C2"
  expect grids("", "", failed: "G1.R1 G1.C2", portions: 4).stuck_names() == "G1.C2"
  expect grids("", "", failed: "G1.R1 G1.C2", portions: 5).stuck_names() == ""
  expect grids("", "G1.C2", failed: "G1.R1 G1.C2", portions: 4).stuck_names() == "G1.R1"
  expect grids("", "", failed: "G1.R1 G1.R2 G2.C2", portions: 4).stuck_names() == ""
}

test "a repeat that had no portion to spare still counts, and leaves the later tests short" {
  expect nested("", "P1", failed: "P1", portions: 3).calls() == "-----??"
  expect nested("P1", "", failed: "P1", portions: 3).due_and_stuck() == ("P2 S5", "P1.1 P1.2")
}
