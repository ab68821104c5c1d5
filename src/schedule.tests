import ./assay { Count }
import ./layout { Layout }

fn names_at(positions: Set<Position>, tests: [Test]) -> Text {
  positions.keys().map(at => tests[at].name()).join(" ")
}

fn outline(layout: Layout, samples: Count) -> List<Text> {
  tests = tests_in(sheet.steps_for(layout, samples))
  tests.map(test => {
    when = match test.when {
      :always => ""
      :positive(pool) => " if {tests[pool].name()}"
      :pointed_to(grid) => " by {names_at(grid.rows, tests)} and {names_at(grid.columns, tests)}"
    }

    "{test.name()} {test.samples()}{when}"
  })
}

test "each sample's own test is listed where the printed sheet has it" {
  expect outline(:pools([3, 2]), 7) == [
    "P1 [1, 2, 3]",
    "P2 [4, 5, 6]",
    "S7 [7]",
    "P1.1 [1, 2] if P1",
    "S3 [3] if P1",
    "P2.1 [4, 5] if P2",
    "S6 [6] if P2",
    "S1 [1] if P1.1",
    "S2 [2] if P1.1",
    "S4 [4] if P2.1",
    "S5 [5] if P2.1",
  ]
}

test "a retest reads just its own grid, where a pool of one keeps its name" {
  expect outline(:grid(2, 2), 7)[4..] == [
    "G2.R1 [5, 6]",
    "G2.R2 [7]",
    "G2.C1 [5, 7]",
    "G2.C2 [6]",
    "S1 [1] by G1.R1 G1.R2 and G1.C1 G1.C2",
    "S2 [2] by G1.R1 G1.R2 and G1.C1 G1.C2",
    "S3 [3] by G1.R1 G1.R2 and G1.C1 G1.C2",
    "S4 [4] by G1.R1 G1.R2 and G1.C1 G1.C2",
    "S5 [5] by G2.R1 G2.R2 and G2.C1 G2.C2",
    "S6 [6] by G2.R1 G2.R2 and G2.C1 G2.C2",
    "S7 [7] by G2.R1 G2.R2 and G2.C1 G2.C2",
  ]
}
