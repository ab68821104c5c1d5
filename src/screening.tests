import ./assay { Count }
import ./layout { Layout }
import ./sheet

// `positive` and `negative` name the tests that are done, with a space between. `failed` names a
// test once for each run that failed.
fn screening_of(
  layout: Layout,
  samples: Count,
  positive: Str,
  negative: Str,
  failed: Str = "",
) -> Screening {
  tests = schedule.tests_in(sheet.steps_for(layout, samples))
  results = tests.map(test => result_among(test.name(), positive, negative))
  failures = tests.map(test => Failures(failed.words().list().count(name => name == test.name())))
  Screening.new(tests, results, failures)
}

fn result_among(name: Str, positive: Str, negative: Str) -> Outcome? {
  if positive.words().has(name) { return :positive }
  if negative.words().has(name) { :negative } else { none }
}

fn Screening.names(self, status: Status) -> Text {
  @tests_that_are(status).map(test => test.name()).join(" ")
}

fn Screening.due_names(self) -> Text { @names(:due) }

fn nested(positive: Str, negative: Str, failed: Str = "") -> Screening {
  screening_of(:pools([5, 2]), 7, positive, negative, failed)
}

// G1 has the rows 1-3 and 4-6, G2 has 7-9 and 10-12, and P1 has 13-14.
fn grids(positive: Str, negative: Str, failed: Str = "") -> Screening {
  screening_of(:grid(2, 3), 14, positive, negative, failed)
}

test "a positive pool is followed up before its round is finished" {
  expect nested("", "").due_names() == "P1 P2"
  expect nested("P1", "").due_names() == "P2 P1.1 P1.2 S5"
  expect nested("P1 P1.2", "").due_names() == "P2 P1.1 S5 S3 S4"
  expect nested("", "P1").due_names() == "P2"
}

test "a grid's rule waits for all of its own rows and columns, and for nothing else" {
  others = "G2.R1 G2.R2 G2.C1 G2.C2 G2.C3"
  expect grids("G1.R1 G1.C2 P1", "G1.R2 G1.C1").due_names() == "G1.C3 {others} S13 S14"
  expect grids("G1.R1 G1.C2", "G1.C1 G1.C3").due_names() == "G1.R2 {others} P1"
  expect grids("G1.R1 G1.C2", "G1.R2 G1.C1 G1.C3").due_names() == "{others} P1 S2"
}

test "a grid's rule retests the crossings, or else whole rows or columns" {
  rest = "G1.R1 G1.R2 G1.C1 G1.C2 G1.C3 G2.R1 G2.R2 G2.C1 G2.C2 G2.C3 P1"
  expect grids("G1.R1 G1.R2 G1.C1 G1.C3", rest).due_names() == "S1 S3 S4 S6"
  expect grids("G1.R2 G2.C2", rest).due_names() == "S4 S5 S6 S8 S11"
  expect grids("", rest).due_names() == ""
}

test "a result that isn't called for is refused" {
  expect nested("P1.1", "P1") fails NotCalledFor.has_result("P1.1")
  expect nested("P1.1 S1", "") fails NotCalledFor.has_result("P1.1")
  expect nested("P1", "S1") fails NotCalledFor.has_result("S1")
  expect grids("G1.R1 G1.C2 S2", "G1.R2 G1.C1") fails NotCalledFor.has_result("S2")
  expect grids("G1.R1 G1.C2", "G1.R2 G1.C1 G1.C3 S1") fails NotCalledFor.has_result("S1")
}

// A character for each sample: + for a carrier, - if it's clear and ? if it's waiting.
fn Screening.calls(self) -> Text {
  var marks = List<(Int, Str)>()
  for (call, mark) in [(Call.carrier, "+"), (:clear, "-"), (:waiting, "?")] {
    for sample in @samples_called(call) { marks.push((sample, mark)) }
  }

  marks.sorted().map(((_, mark)) => mark).join("")
}

test "a negative pool clears its samples, however many rounds are left" {
  expect nested("", "").calls() == "???????"
  expect nested("", "P1").calls() == "-----??"
  expect nested("P1", "P1.2").calls() == "??--???"
}

test "only its own test makes a sample a carrier, even if it's the last one left in a pool" {
  expect nested("P2", "S6").calls() == "?????-?"
  expect nested("P2 S7", "S6").calls() == "?????-+"
  expect screening_of(:grid(2, 2), 3, "G1.R2 G1.C1", "G1.R1 G1.C2").calls() == "--?"
}

test "a grid clears no sample while one of its results is missing" {
  expect grids("", "G1.R1 G1.R2 G1.C1 G1.C2 P1").calls() == "????????????--"
  expect grids("G1.C3", "G1.R1 G1.R2 G1.C1 G1.C2").calls() == "--?--?????????"
}

test "a positive pool is unexplained once all of its samples are clear" {
  expect nested("P1 P1.1", "P1.2 S1 S2").unexplained() == ["P1.1"]
  expect nested("P1 P1.1", "P1.2 S1 S2 S5 P2").unexplained() == ["P1", "P1.1"]
  expect nested("P1 P1.1 S5", "P1.2 S1 S2").unexplained() == ["P1.1"]
  expect screening_of(:grid(2, 2), 3, "G1.R2", "G1.R1 G1.C1 G1.C2 S3").unexplained() == ["G1.R2"]
}

fn Screening.due_and_stuck(self) -> (Text, Text) { (@names(:due), @names(:stuck)) }

test "a test that fails is due again, and is stuck if it fails twice" {
  expect nested("", "", failed: "P1").due_and_stuck() == ("P1 P2", "")
  expect nested("", "", failed: "P1 P1").due_and_stuck() == ("P2", "P1")
  expect nested("P2", "P1", failed: "P1 P2 S7 S7").due_and_stuck() == ("S6", "S7")
}

test "a failed run leaves its samples waiting, and all of its grid's" {
  expect nested("", "P2", failed: each("P1", "P1 P1")).calls() == "?????--"
  expect nested("P2", "P1 S6", failed: "S7 S7").calls() == "------?"
  expect grids("", "G1.R1 G1.R2 G1.C1 G1.C2 P1", failed: "G1.C3 G1.C3").calls() == "????????????--"
}

test "a failed run has to be called for, and calls for nothing" {
  expect nested("", "P1", failed: "P1.1") fails NotCalledFor.has_failed("P1.1")
  expect nested("S1", "", failed: "P1 P1.1") fails NotCalledFor.has_failed("P1.1")
  expect nested("", "P1.1", failed: "P1") fails NotCalledFor.has_result("P1.1")
}
