// Failed runs, their repeats, and which of those get the spare material.
import server/scenarios
import ../main { grid_results, grids_92, nested_26, output_of, with_results }

// The choice is the same as for nested_26, and each sample has four portions to spare.
const spare_26 =
  "--samples 26 --frequency 1.5% --rates rates.csv --material 300 --portion 40 --max-miss-rate 4%"

// The choice is one grid of 7 x 7, and each sample has one portion to spare.
const grid_49 = "--samples 49 --frequency 8% --rates sparse.csv --material 4 --max-miss-rate 5%"

test "the next worklist keeps the failed runs, and adds their repeats" with scenarios {
  results = """
    test,samples,result
    P3,19 20 21 22 23 24 25 26,positive
    P1,1 2 3 4 5 6 7 8 9, FAILED 
    P3.2,22 23 24,Failed
    P2,10 11 12 13 14 15 16 17 18,negative
    P3,19 20 21 22 23 24 25 26,failed
    P1,1 2 3 4 5 6 7 8 9,failed
    P3.1,19 20 21,negative
    """
  with_results(results, () => {
    expect output_of("{spare_26} --results results.csv --worklist") == """
      test,samples,result
      P1,1 2 3 4 5 6 7 8 9,failed
      P1,1 2 3 4 5 6 7 8 9,failed
      P2,10 11 12 13 14 15 16 17 18,negative
      P3,19 20 21 22 23 24 25 26,failed
      P3,19 20 21 22 23 24 25 26,positive
      P3.1,19 20 21,negative
      P3.2,22 23 24,failed
      P3.2,22 23 24,
      P3.3,25 26,
      """
  })
}

test "a failed run is counted, and its test is due again" with scenarios {
  results = """
    test,samples,result
    P1,1 2 3 4 5 6 7 8 9,negative
    P2,10 11 12 13 14 15 16 17 18,failed
    P3,19 20 21 22 23 24 25 26,negative
    """
  with_results(results, () => {
    expect output_of("{spare_26} --results results.csv") == """
      Layout: nested pools of 9 > 3
      Tests: 2 done, 1 due, 1 failed
      Carriers: none
      Clear: 1-9, 19-26
      Waiting: 10-18
      Unexplained: none
      Due P2: 10-18
      """
  })
}

test "a test that fails twice is listed as stuck, after the due ones" with scenarios {
  results = """
    test,samples,result
    P1,1 2 3 4 5 6 7 8 9,negative
    P2,10 11 12 13 14 15 16 17 18,failed
    P2,10 11 12 13 14 15 16 17 18,failed
    P3,19 20 21 22 23 24 25 26,failed
    P3,19 20 21 22 23 24 25 26,
    """
  with_results(results, () => {
    expect output_of("{spare_26} --results results.csv") == """
      Layout: nested pools of 9 > 3
      Tests: 1 done, 1 due, 3 failed
      Carriers: none
      Clear: 1-9
      Waiting: 10-26
      Unexplained: none
      Due P3: 19-26
      Stuck P2: 10-18
      """
  })
}

test "a repeat's result counts as any other does" with scenarios {
  results = """
    test,samples,result
    P1,1 2 3 4 5 6 7 8 9,negative
    P2,10 11 12 13 14 15 16 17 18,failed
    P2,10 11 12 13 14 15 16 17 18,positive
    P3,19 20 21 22 23 24 25 26,failed
    P3,19 20 21 22 23 24 25 26,negative
    P2.1,10 11 12,negative
    P2.2,13 14 15,positive
    P2.3,16 17 18,negative
    S13,13,negative
    S14,14,failed
    S14,14,positive
    S15,15,negative
    """
  with_results(results, () => {
    expect output_of("{spare_26} --results results.csv") == """
      Layout: nested pools of 9 > 3
      Tests: 9 done, 0 due, 3 failed
      Carriers: 14
      Clear: 1-13, 15-26
      Waiting: none
      Unexplained: none
      """
  })
}

test "a grid waits for a failed column, and a sample for its stuck test" with scenarios {
  options = "{grids_92} --material 300 --portion 40"
  lines = "G1.R2=positive G1.C1=positive G1.C3=failed G2.R1=positive G2.C2=positive"
  results = grid_results(92, "{lines} S51=failed S51=failed")
  with_results(results, () => {
    expect output_of("{options} --results results.csv") == """
      Layout: grids of 7 x 7
      Tests: 27 done, 1 due, 3 failed
      Carriers: none
      Clear: 50, 52-92
      Waiting: 1-49, 51
      Unexplained: none
      Due G1.C3: 3, 10, 17, 24, 31, 38, 45
      Stuck S51: 51
      """
  })
}

test "a failed test is stuck if the material doesn't allow a repeat" with scenarios {
  with_results("test,samples,result\nP2,10 11 12 13 14 15 16 17 18,failed", () => {
    expect output_of("{nested_26} --results results.csv") == """
      Layout: nested pools of 9 > 3
      Tests: 0 done, 2 due, 1 failed
      Carriers: none
      Clear: none
      Waiting: 1-26
      Unexplained: none
      Due P1: 1-9
      Due P3: 19-26
      Stuck P2: 10-18 (too little material)
      """
    expect output_of("{nested_26} --results results.csv --worklist") == """
      test,samples,result
      P1,1 2 3 4 5 6 7 8 9,
      P2,10 11 12 13 14 15 16 17 18,failed
      P3,19 20 21 22 23 24 25 26,
      """
  })
}

test "a stuck test says if it has too little material, unless it has failed twice" with scenarios {
  results = [
    "test,samples,result,note",
    `P1,1 2 3 4 5 6 7 8 9,failed,"dry, 5"" tray"`,
    `P1,1 2 3 4 5 6 7 8 9,failed,""""`,
    `P2,10 11 12 13 14 15 16 17 18,failed,""""`,
    "P2,10 11 12 13 14 15 16 17 18,positive,",
    "P3,19 20 21 22 23 24 25 26,failed,",
    "P3,19 20 21 22 23 24 25 26,,",
  ]
  with_results(results.join("\n"), () => {
    expect output_of("{nested_26} --results results.csv") == """
      Layout: nested pools of 9 > 3
      Tests: 1 done, 0 due, 4 failed
      Carriers: none
      Clear: none
      Waiting: 1-26
      Unexplained: none
      Stuck P1: 1-9
      Stuck P3: 19-26 (too little material)
      Stuck P2.1: 10-12 (too little material)
      Stuck P2.2: 13-15 (too little material)
      Stuck P2.3: 16-18 (too little material)
      """
  })
}

test "a repeat that's on the worklist keeps its portion when another test fails" with scenarios {
  with_results(grid_results(49, "G1.R1=failed G1.C1=failed G1.C1="), () => {
    expect output_of("{grid_49} --results results.csv") == """
      Layout: grids of 7 x 7
      Tests: 12 done, 1 due, 2 failed
      Carriers: none
      Clear: none
      Waiting: 1-49
      Unexplained: none
      Due G1.C1: 1, 8, 15, 22, 29, 36, 43
      Stuck G1.R1: 1-7 (too little material)
      """
  })
}

test "the other repeats share what's left, and the rows stay in the sheet's order" with scenarios {
  results = grid_results(49, "G1.C3= G1.R1=failed G1.C2=failed G1.C3=failed")
  with_results(results, () => {
    expect output_of("{grid_49} --results results.csv --worklist") == """
      test,samples,result
      G1.R1,1 2 3 4 5 6 7,failed
      G1.R2,8 9 10 11 12 13 14,negative
      G1.R3,15 16 17 18 19 20 21,negative
      G1.R4,22 23 24 25 26 27 28,negative
      G1.R5,29 30 31 32 33 34 35,negative
      G1.R6,36 37 38 39 40 41 42,negative
      G1.R7,43 44 45 46 47 48 49,negative
      G1.C1,1 8 15 22 29 36 43,negative
      G1.C2,2 9 16 23 30 37 44,failed
      G1.C2,2 9 16 23 30 37 44,
      G1.C3,3 10 17 24 31 38 45,failed
      G1.C3,3 10 17 24 31 38 45,
      G1.C4,4 11 18 25 32 39 46,negative
      G1.C5,5 12 19 26 33 40 47,negative
      G1.C6,6 13 20 27 34 41 48,negative
      G1.C7,7 14 21 28 35 42 49,negative
      """
  })
}

test "of two repeats on the worklist, the first on the sheet gets the portion" with scenarios {
  with_results(grid_results(49, "G1.C1=failed G1.C1= G1.R1=failed G1.R1="), () => {
    expect output_of("{grid_49} --results results.csv") == """
      Layout: grids of 7 x 7
      Tests: 12 done, 1 due, 2 failed
      Carriers: none
      Clear: none
      Waiting: 1-49
      Unexplained: none
      Due G1.R1: 1-7
      Stuck G1.C1: 1, 8, 15, 22, 29, 36, 43 (too little material)
      """
    next = output_of("{grid_49} --results results.csv --worklist")
    expect next.lines().filter(row => row.ends_with(",")) == ["G1.R1,1 2 3 4 5 6 7,"]
  })
}

test "a repeat that has been run has used the portion of one on the worklist" with scenarios {
  with_results(grid_results(49, "G1.R1=failed G1.R1= G1.C1=failed G1.C1=negative"), () => {
    expect output_of("{grid_49} --results results.csv") == """
      Layout: grids of 7 x 7
      Tests: 13 done, 0 due, 2 failed
      Carriers: none
      Clear: none
      Waiting: 1-49
      Unexplained: none
      Stuck G1.R1: 1-7 (too little material)
      """
  })
}
