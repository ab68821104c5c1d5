// Worklists and calls, in screenings where no run fails.
import server/scenarios { CommandResult, run_command, write_file }
import ../main {
  batch_of_380, grid_results, grids_92, nested_26, output_of, with_results, with_tool,
}

test "the first worklist has the tests that are always done" with scenarios {
  with_tool(() => {
    expect output_of("{nested_26} --worklist") == """
      test,samples,result
      P1,1 2 3 4 5 6 7 8 9,
      P2,10 11 12 13 14 15 16 17 18,
      P3,19 20 21 22 23 24 25 26,
      """
  })
}

test "with no acceptable layout, there's no screening to print" with scenarios {
  option = each("--worklist", "--results absent.csv")
  with_tool(() => {
    expect run_command("{batch_of_380} --material 3 --max-miss-rate 0.49% {option}")
      == CommandResult { exit_code: 1, stderr: "poolplan: no layout meets the limit on misses\n" }
    expect run_command("{batch_of_380} --material 0.5 --max-missed 9 {option}") == CommandResult {
      exit_code: 1,
      stderr: "poolplan: --material isn't enough for one --portion\n",
    }
  })
}

test "the results so far give the calls and the due tests" with scenarios {
  results = """
    test,samples,result
    P1,1 2 3 4 5 6 7 8 9,negative
    P2,10 11 12 13 14 15 16 17 18,positive
    P3,19 20 21 22 23 24 25 26,
    P2.1,10 11 12,negative
    P2.3,16 17 18,negative
    """
  with_results(results, () => {
    expect output_of("{nested_26} --results results.csv") == """
      Layout: nested pools of 9 > 3
      Tests: 4 done, 2 due
      Carriers: none
      Clear: 1-12, 16-18
      Waiting: 13-15, 19-26
      Unexplained: none
      Due P3: 19-26
      Due P2.2: 13-15
      """
  })
}

test "the next worklist keeps the results, and adds the tests that they call for" with scenarios {
  results = """
    result,test,note,samples
    POSITIVE,P3.3,faint,26 25
     Positive ,P3,,19 20 21 22 23 24 25 26
    negative,P1,,1 2 3 4 5 6 7 8 9
    ,P1.1,,1 2 3
    Negative,S26,,26
    """
  with_results(results, () => {
    expect output_of("{nested_26} --results results.csv --worklist") == """
      test,samples,result
      P1,1 2 3 4 5 6 7 8 9,negative
      P2,10 11 12 13 14 15 16 17 18,
      P3,19 20 21 22 23 24 25 26,positive
      P3.1,19 20 21,
      P3.2,22 23 24,
      P3.3,25 26,positive
      S25,25,
      S26,26,negative
      """
  })
}

test "a spreadsheet's blank rows are skipped, even one with a note" with scenarios {
  results = "\u{feff}test,samples,result,note\r\n"
    + "P1,1 2 3 4 5 6 7 8 9,negative,\r\n"
    + ",,,\r\n,,,second plate\r\n\r\n"
    + "P3,19 20 21 22 23 24 25 26,positive,\r\n"
  with_results(results, () => {
    expect output_of("{nested_26} --results results.csv --worklist") == """
      test,samples,result
      P1,1 2 3 4 5 6 7 8 9,negative
      P2,10 11 12 13 14 15 16 17 18,
      P3,19 20 21 22 23 24 25 26,positive
      P3.1,19 20 21,
      P3.2,22 23 24,
      P3.3,25 26,
      """
  })
}

test "a finished screening names the positive pools that have no carrier" with scenarios {
  results = """
    test,samples,result
    P1,1 2 3 4 5 6 7 8 9,positive
    P2,10 11 12 13 14 15 16 17 18,positive
    P3,19 20 21 22 23 24 25 26,positive
    P1.1,1 2 3,negative
    P1.2,4 5 6,negative
    P1.3,7 8 9,negative
    P2.1,10 11 12,negative
    P2.2,13 14 15,positive
    P2.3,16 17 18,negative
    P3.1,19 20 21,negative
    P3.2,22 23 24,negative
    P3.3,25 26,positive
    S13,13,positive
    S14,14,positive
    S15,15,negative
    S25,25,negative
    S26,26,negative
    """
  with_results(results, () => {
    expect output_of("{nested_26} --results results.csv") == """
      Layout: nested pools of 9 > 3
      Tests: 17 done, 0 due
      Carriers: 13-14
      Clear: 1-12, 15-26
      Waiting: none
      Unexplained: P1, P3, P3.3
      """
  })
}

test "a grid's samples wait for its last result, and a pool of one calls no carrier"
    with scenarios {
  lines = "G1.R2=positive G1.R5=positive G1.C1=positive G1.C4=positive G2.R7=positive"
  options = "{grids_92} --material 3"
  results = grid_results(92, "{lines} G2.C7=")
  with_results(results, () => {
    expect output_of("{options} --results results.csv") == """
      Layout: grids of 7 x 7
      Tests: 27 done, 5 due
      Carriers: none
      Clear: 1-7, 9-10, 12-28, 30-31, 33-49
      Waiting: 8, 11, 29, 32, 50-92
      Unexplained: none
      Due G2.C7: 56, 63, 70, 77, 84, 91
      Due S8: 8
      Due S11: 11
      Due S29: 29
      Due S32: 32
      """

    retests = "S8=positive S11=negative S29=positive S32=negative"
    write_file("results.csv", grid_results(92, "{lines} {retests}"))
    expect output_of("{options} --results results.csv") == """
      Layout: grids of 7 x 7
      Tests: 32 done, 1 due
      Carriers: 8, 29
      Clear: 1-7, 9-28, 30-91
      Waiting: 92
      Unexplained: G1.C4
      Due S92: 92
      """
  })
}
