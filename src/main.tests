// These tests run the real main on a simulated machine.
import server/scenarios { CommandResult, run_command, write_file }

pub const example_rates: [u8] = embed "../examples/rates.csv"

pub fn with_tool(scene: fn()) {
  files: List<(Str, [u8])> = [
    ("rates.csv", example_rates),
    ("sparse.csv", "pool_size,false_negative,false_positive\n1,0.5%,0.2%\n7,1%,0.3%\n"),
    ("twice.csv", "pool_size,false_negative,false_positive\n4,1%,1%\n4,2%,1%\n"),
    ("typo.csv", "pool_size,false_negative,false_positive\n1,1%,1%\n4,5,1%\n"),
  ]
  scenarios.run(main, autostart: false, files: files, scene)
}

pub const batch_of_380 = "--samples 380 --frequency 1.5% --rates rates.csv"

// The name of the layout that a printed plan chooses.
pub fn chosen_in(output: Str) -> Text {
  output.lines().filter_map(line => line.strip_prefix("Chosen: ")).join("")
}

// Returns the first line of the complaint.
pub fn refusal(arguments: Str) -> Text {
  run = run_command(arguments)
  expect (run.exit_code, run.stdout) == (2, "")
  run.stderr.lines()[0]
}

// The choice for these is nested pools of 9 > 3.
pub const nested_26 =
  "--samples 26 --frequency 1.5% --rates rates.csv --material 120 --portion 40 --max-miss-rate 4%"

// What a run that succeeds prints, without the last line's ending.
pub fn output_of(arguments: Str) -> Text {
  run = run_command(arguments)
  expect (run.exit_code, run.stderr) == (0, "")
  expect run.stdout.ends_with("\n")
  run.stdout.trim_suffix("\n")
}

test "the first worklist has the tests that are always done" with scenarios {
  with_tool(() => {
    expect output_of("{nested_26} --worklist") == """
      test,samples,result
      P1,1 2 3 4 5 6 7 8 9,
      P2,10 11 12 13 14 15 16 17 18,
      P3,19 20 21 22 23 24 25 26,
      """
  })
}

test "with no acceptable layout, there's no screening to print" with scenarios {
  option = each("--worklist", "--results absent.csv")
  with_tool(() => {
    expect run_command("{batch_of_380} --material 3 --max-miss-rate 0.49% {option}")
      == CommandResult { exit_code: 1, stderr: "poolplan: no layout meets the limit on misses\n" }
    expect run_command("{batch_of_380} --material 0.5 --max-missed 9 {option}") == CommandResult {
      exit_code: 1,
      stderr: "poolplan: --material isn't enough for one --portion\n",
    }
  })
}

pub fn with_results(results: Str, scene: fn()) {
  with_tool(() => {
    write_file("results.csv", results)
    scene()
  })
}

test "the results so far give the calls and the due tests" with scenarios {
  results = """
    test,samples,result
    P1,1 2 3 4 5 6 7 8 9,negative
    P2,10 11 12 13 14 15 16 17 18,positive
    P3,19 20 21 22 23 24 25 26,
    P2.1,10 11 12,negative
    P2.3,16 17 18,negative
    """
  with_results(results, () => {
    expect output_of("{nested_26} --results results.csv") == """
      Layout: nested pools of 9 > 3
      Tests: 4 done, 2 due
      Carriers: none
      Clear: 1-12, 16-18
      Waiting: 13-15, 19-26
      Unexplained: none
      Due P3: 19-26
      Due P2.2: 13-15
      """
  })
}

test "the next worklist keeps the results, and adds the tests that they call for" with scenarios {
  results = """
    result,test,note,samples
    POSITIVE,P3.3,faint,26 25
     Positive ,P3,,19 20 21 22 23 24 25 26
    negative,P1,,1 2 3 4 5 6 7 8 9
    ,P1.1,,1 2 3
    Negative,S26,,26
    """
  with_results(results, () => {
    expect output_of("{nested_26} --results results.csv --worklist") == """
      test,samples,result
      P1,1 2 3 4 5 6 7 8 9,negative
      P2,10 11 12 13 14 15 16 17 18,
      P3,19 20 21 22 23 24 25 26,positive
      P3.1,19 20 21,
      P3.2,22 23 24,
      P3.3,25 26,positive
      S25,25,
      S26,26,negative
      """
  })
}

test "a finished screening names the positive pools that have no carrier" with scenarios {
  results = """
    test,samples,result
    P1,1 2 3 4 5 6 7 8 9,positive
    P2,10 11 12 13 14 15 16 17 18,positive
    P3,19 20 21 22 23 24 25 26,positive
    P1.1,1 2 3,negative
    P1.2,4 5 6,negative
    P1.3,7 8 9,negative
    P2.1,10 11 12,negative
    P2.2,13 14 15,positive
    P2.3,16 17 18,negative
    P3.1,19 20 21,negative
    P3.2,22 23 24,negative
    P3.3,25 26,positive
    S13,13,positive
    S14,14,positive
    S15,15,negative
    S25,25,negative
    S26,26,negative
    """
  with_results(results, () => {
    expect output_of("{nested_26} --results results.csv") == """
      Layout: nested pools of 9 > 3
      Tests: 17 done, 0 due
      Carriers: 13-14
      Clear: 1-12, 15-26
      Waiting: none
      Unexplained: P1, P3, P3.3
      """
  })
}

test "a grid's samples wait for its last result, and a pool of one calls no carrier"
    with scenarios {
  lines = "G1.R2=positive G1.R5=positive G1.C1=positive G1.C4=positive G2.R7=positive"
  options = "{grids_92} --material 3"
  results = grid_results(92, "{lines} G2.C7=")
  with_results(results, () => {
    expect output_of("{options} --results results.csv") == """
      Layout: grids of 7 x 7
      Tests: 27 done, 5 due
      Carriers: none
      Clear: 1-7, 9-10, 12-28, 30-31, 33-49
      Waiting: 8, 11, 29, 32, 50-92
      Unexplained: none
      Due G2.C7: 56, 63, 70, 77, 84, 91
      Due S8: 8
      Due S11: 11
      Due S29: 29
      Due S32: 32
      """

    retests = "S8=positive S11=negative S29=positive S32=negative"
    write_file("results.csv", grid_results(92, "{lines} {retests}"))
    expect output_of("{options} --results results.csv") == """
      Layout: grids of 7 x 7
      Tests: 32 done, 1 due
      Carriers: 8, 29
      Clear: 1-7, 9-28, 30-91
      Waiting: 92
      Unexplained: G1.C4
      Due S92: 92
      """
  })
}

// The choice is the same as for nested_26, and each sample has four portions to spare.
const spare_26 =
  "--samples 26 --frequency 1.5% --rates rates.csv --material 300 --portion 40 --max-miss-rate 4%"

test "the next worklist keeps the failed runs, and adds their repeats" with scenarios {
  results = """
    test,samples,result
    P3,19 20 21 22 23 24 25 26,positive
    P1,1 2 3 4 5 6 7 8 9, FAILED 
    P3.2,22 23 24,Failed
    P2,10 11 12 13 14 15 16 17 18,negative
    P3,19 20 21 22 23 24 25 26,failed
    P1,1 2 3 4 5 6 7 8 9,failed
    P3.1,19 20 21,negative
    """
  with_results(results, () => {
    expect output_of("{spare_26} --results results.csv --worklist") == """
      test,samples,result
      P1,1 2 3 4 5 6 7 8 9,failed
      P1,1 2 3 4 5 6 7 8 9,failed
      P2,10 11 12 13 14 15 16 17 18,negative
      P3,19 20 21 22 23 24 25 26,failed
      P3,19 20 21 22 23 24 25 26,positive
      P3.1,19 20 21,negative
      P3.2,22 23 24,failed
      P3.2,22 23 24,
      P3.3,25 26,
      """
  })
}

test "a failed run is counted, and its test is due again" with scenarios {
  results = """
    test,samples,result
    P1,1 2 3 4 5 6 7 8 9,negative
    P2,10 11 12 13 14 15 16 17 18,failed
    P3,19 20 21 22 23 24 25 26,negative
    """
  with_results(results, () => {
    expect output_of("{spare_26} --results results.csv") == """
      Layout: nested pools of 9 > 3
      Tests: 2 done, 1 due, 1 failed
      Carriers: none
      Clear: 1-9, 19-26
      Waiting: 10-18
      Unexplained: none
      Due P2: 10-18
      """
  })
}

test "a test that fails twice is listed as stuck, after the due ones" with scenarios {
  results = """
    test,samples,result
    P1,1 2 3 4 5 6 7 8 9,negative
    P2,10 11 12 13 14 15 16 17 18,failed
    P2,10 11 12 13 14 15 16 17 18,failed
    P3,19 20 21 22 23 24 25 26,failed
    P3,19 20 21 22 23 24 25 26,
    """
  with_results(results, () => {
    expect output_of("{spare_26} --results results.csv") == """
      Layout: nested pools of 9 > 3
      Tests: 1 done, 1 due, 3 failed
      Carriers: none
      Clear: 1-9
      Waiting: 10-26
      Unexplained: none
      Due P3: 19-26
      Stuck P2: 10-18
      """
  })
}

test "a repeat's result counts as any other does" with scenarios {
  results = """
    test,samples,result
    P1,1 2 3 4 5 6 7 8 9,negative
    P2,10 11 12 13 14 15 16 17 18,failed
    P2,10 11 12 13 14 15 16 17 18,positive
    P3,19 20 21 22 23 24 25 26,failed
    P3,19 20 21 22 23 24 25 26,negative
    P2.1,10 11 12,negative
    P2.2,13 14 15,positive
    P2.3,16 17 18,negative
    S13,13,negative
    S14,14,failed
    S14,14,positive
    S15,15,negative
    """
  with_results(results, () => {
    expect output_of("{spare_26} --results results.csv") == """
      Layout: nested pools of 9 > 3
      Tests: 9 done, 0 due, 3 failed
      Carriers: 14
      Clear: 1-13, 15-26
      Waiting: none
      Unexplained: none
      """
  })
}

test "a grid waits for a failed column, and a sample for its stuck test" with scenarios {
  options = "{grids_92} --material 300 --portion 40"
  lines = "G1.R2=positive G1.C1=positive G1.C3=failed G2.R1=positive G2.C2=positive"
  results = grid_results(92, "{lines} S51=failed S51=failed")
  with_results(results, () => {
    expect output_of("{options} --results results.csv") == """
      Layout: grids of 7 x 7
      Tests: 27 done, 1 due, 3 failed
      Carriers: none
      Clear: 50, 52-92
      Waiting: 1-49, 51
      Unexplained: none
      Due G1.C3: 3, 10, 17, 24, 31, 38, 45
      Stuck S51: 51
      """
  })
}

test "a failed test is stuck if the material doesn't allow a repeat" with scenarios {
  with_results("test,samples,result\nP2,10 11 12 13 14 15 16 17 18,failed", () => {
    expect output_of("{nested_26} --results results.csv") == """
      Layout: nested pools of 9 > 3
      Tests: 0 done, 2 due, 1 failed
      Carriers: none
      Clear: none
      Waiting: 1-26
      Unexplained: none
      Due P1: 1-9
      Due P3: 19-26
      Stuck P2: 10-18 (too little material)
      """
    expect output_of("{nested_26} --results results.csv --worklist") == """
      test,samples,result
      P1,1 2 3 4 5 6 7 8 9,
      P2,10 11 12 13 14 15 16 17 18,failed
      P3,19 20 21 22 23 24 25 26,
      """
  })
}

test "a stuck test says if it has too little material, unless it has failed twice" with scenarios {
  results = [
    "test,samples,result,note",
    `P1,1 2 3 4 5 6 7 8 9,failed,"dry, 5"" tray"`,
    `P1,1 2 3 4 5 6 7 8 9,failed,""""`,
    `P2,10 11 12 13 14 15 16 17 18,failed,""""`,
    "P2,10 11 12 13 14 15 16 17 18,positive,",
    "P3,19 20 21 22 23 24 25 26,failed,",
    "P3,19 20 21 22 23 24 25 26,,",
  ]
  with_results(results.join("\n"), () => {
    expect output_of("{nested_26} --results results.csv") == """
      Layout: nested pools of 9 > 3
      Tests: 1 done, 0 due, 4 failed
      Carriers: none
      Clear: none
      Waiting: 1-26
      Unexplained: none
      Stuck P1: 1-9
      Stuck P3: 19-26 (too little material)
      Stuck P2.1: 10-12 (too little material)
      Stuck P2.2: 13-15 (too little material)
      Stuck P2.3: 16-18 (too little material)
      """
  })
}

// The choice is one grid of 7 x 7, and each sample has one portion to spare.
const grid_49 = "--samples 49 --frequency 8% --rates sparse.csv --material 4 --max-miss-rate 5%"

// With three portions or more, the choice is two grids of 7 x 7. The last row has only sample 92.
const grids_92 = "--samples 92 --frequency 8% --rates sparse.csv --max-miss-rate 5%"

// A file of results for a batch in grids of 7 x 7. `rows` has a word for each of its first rows,
// such as G1.R2=failed, S8=positive or G2.C7= for an empty one. The grids' other lines are
// negative.
fn grid_results(samples: Count, rows: Str) -> Text {
  var lines = Map<Text, List<Text>>()
  for at in 0..samples {
    for line in ["R{at % 49 / 7 + 1}", "C{at % 7 + 1}"] {
      lines.get_or_insert("G{at / 49 + 1}.{line}", []).push("{at + 1}")
    }
  }

  others = lines.keys().filter(line => not rows.contains("{line}=")).map(line => " {line}=negative")
  var text: Text = "test,samples,result\n"
  for row in (rows + others.join("")).words() {
    (name, some(outcome)) = row.cut('=') else panic("{row} has no =")
    listed: Text = name.strip_prefix("S") else lines[name].join(" ")
    text.add("{name},{listed},{outcome}\n")
  }

  text
}

test "a repeat that's on the worklist keeps its portion when another test fails" with scenarios {
  with_results(grid_results(49, "G1.R1=failed G1.C1=failed G1.C1="), () => {
    expect output_of("{grid_49} --results results.csv") == """
      Layout: grids of 7 x 7
      Tests: 12 done, 1 due, 2 failed
      Carriers: none
      Clear: none
      Waiting: 1-49
      Unexplained: none
      Due G1.C1: 1, 8, 15, 22, 29, 36, 43
      Stuck G1.R1: 1-7 (too little material)
      """
  })
}

test "the other repeats share what's left, and the rows stay in the sheet's order" with scenarios {
  results = grid_results(49, "G1.C3= G1.R1=failed G1.C2=failed G1.C3=failed")
  with_results(results, () => {
    expect output_of("{grid_49} --results results.csv --worklist") == """
      test,samples,result
      G1.R1,1 2 3 4 5 6 7,failed
      G1.R2,8 9 10 11 12 13 14,negative
      G1.R3,15 16 17 18 19 20 21,negative
      G1.R4,22 23 24 25 26 27 28,negative
      G1.R5,29 30 31 32 33 34 35,negative
      G1.R6,36 37 38 39 40 41 42,negative
      G1.R7,43 44 45 46 47 48 49,negative
      G1.C1,1 8 15 22 29 36 43,negative
      G1.C2,2 9 16 23 30 37 44,failed
      G1.C2,2 9 16 23 30 37 44,
      G1.C3,3 10 17 24 31 38 45,failed
      G1.C3,3 10 17 24 31 38 45,
      G1.C4,4 11 18 25 32 39 46,negative
      G1.C5,5 12 19 26 33 40 47,negative
      G1.C6,6 13 20 27 34 41 48,negative
      G1.C7,7 14 21 28 35 42 49,negative
      """
  })
}

test "of two repeats on the worklist, the first on the sheet gets the portion" with scenarios {
  with_results(grid_results(49, "G1.C1=failed G1.C1= G1.R1=failed G1.R1="), () => {
    expect output_of("{grid_49} --results results.csv") == """
      Layout: grids of 7 x 7
      Tests: 12 done, 1 due, 2 failed
      Carriers: none
      Clear: none
      Waiting: 1-49
      Unexplained: none
      Due G1.R1: 1-7
      Stuck G1.C1: 1, 8, 15, 22, 29, 36, 43 (too little material)
      """
    next = output_of("{grid_49} --results results.csv --worklist")
    expect next.lines().filter(row => row.ends_with(",")) == ["G1.R1,1 2 3 4 5 6 7,"]
  })
}
