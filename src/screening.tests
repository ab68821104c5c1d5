import ./assay { Count }
import ./layout { Layout }
import ./sheet

// `positive` and `negative` name the tests that are done, with a space between.
fn screening_of(layout: Layout, samples: Count, positive: Str, negative: Str) -> Screening {
  tests = schedule.tests_in(sheet.steps_for(layout, samples))
  Screening.new(tests, tests.map(test => result_among(test.name(), positive, negative)))
}

fn result_among(name: Str, positive: Str, negative: Str) -> Outcome? {
  if positive.words().has(name) { return :positive }
  if negative.words().has(name) { :negative } else { none }
}

fn Screening.due_names(self) -> Text {
  var names = List<Text>()
  for at, test in @tests {
    if @is_called_for(at) and @results[at] is none { names.push(test.name()) }
  }

  names.join(" ")
}

fn nested(positive: Str, negative: Str) -> Screening {
  screening_of(:pools([5, 2]), 7, positive, negative)
}

// G1 has the rows 1-3 and 4-6, G2 has 7-9 and 10-12, and P1 has 13-14.
fn grids(positive: Str, negative: Str) -> Screening {
  screening_of(:grid(2, 3), 14, positive, negative)
}

test "a positive pool is followed up before its round is finished" {
  expect nested("", "").due_names() == "P1 P2"
  expect nested("P1", "").due_names() == "P2 P1.1 P1.2 S5"
  expect nested("P1 P1.2", "").due_names() == "P2 P1.1 S5 S3 S4"
  expect nested("", "P1").due_names() == "P2"
}

test "a grid's rule waits for all of its own rows and columns, and for nothing else" {
  others = "G2.R1 G2.R2 G2.C1 G2.C2 G2.C3"
  expect grids("G1.R1 G1.C2 P1", "G1.R2 G1.C1").due_names() == "G1.C3 {others} S13 S14"
  expect grids("G1.R1 G1.C2", "G1.C1 G1.C3").due_names() == "G1.R2 {others} P1"
  expect grids("G1.R1 G1.C2", "G1.R2 G1.C1 G1.C3").due_names() == "{others} P1 S2"
}

test "a grid's rule retests the crossings, or else whole rows or columns" {
  rest = "G1.R1 G1.R2 G1.C1 G1.C2 G1.C3 G2.R1 G2.R2 G2.C1 G2.C2 G2.C3 P1"
  expect grids("G1.R1 G1.R2 G1.C1 G1.C3", rest).due_names() == "S1 S3 S4 S6"
  expect grids("G1.R2 G2.C2", rest).due_names() == "S4 S5 S6 S8 S11"
  expect grids("", rest).due_names() == ""
}

test "a result that isn't called for is refused" {
  expect nested("P1.1", "P1") fails NotCalledFor { test: "P1.1" }
  expect nested("P1.1 S1", "") fails NotCalledFor { test: "P1.1" }
  expect nested("P1", "S1") fails NotCalledFor { test: "S1" }
  expect grids("G1.R1 G1.C2 S2", "G1.R2 G1.C1") fails NotCalledFor { test: "S2" }
  expect grids("G1.R1 G1.C2", "G1.R2 G1.C1 G1.C3 S1") fails NotCalledFor { test: "S1" }
}
