// All that the command prints for a plan, from the first line to the end of the sheet.
import server/scenarios { run_command }
import ../main { grids_92, nested_26, output_of, with_tool }

test "a plan of nested pools" with scenarios {
  with_tool(() => {
    expect output_of(nested_26) == """
      Samples:   26, at a frequency of 1.5%
      Carriers:  0.39 expected, of which at most 0.0156 may be missed
      Material:  enough for 3 tests of each sample

      Layout                 Portions    Tests  Missed  Miss rate  False alarms  Alarm rate
      individual tests              1  26.0000  0.0020    0.5000%        0.0512     0.2000%
      simple pools of 9             2   6.1978  0.0105    2.6813%        0.0056     0.0220%
      nested pools of 9 > 3         3   5.1960  0.0143    3.6545%        0.0014     0.0056%  chosen
      grids of 4 x 7                3  11.5911  0.0046    1.1805%        0.0004     0.0016%

      Chosen: nested pools of 9 > 3
        expected tests:         5.1960
        expected misses:        0.0143
        expected false alarms:  0.0014

      Pipetting sheet
        Take one portion of each sample listed, from the sample itself and never from a pool.
        A sample is a carrier only if it's tested alone and that test is positive.

      Round 1
        When    Test     Samples
        always  pool P1  1-9
        always  pool P2  10-18
        always  pool P3  19-26

      Round 2
        When               Test       Samples
        if P1 is positive  pool P1.1  1-3
        if P1 is positive  pool P1.2  4-6
        if P1 is positive  pool P1.3  7-9
        if P2 is positive  pool P2.1  10-12
        if P2 is positive  pool P2.2  13-15
        if P2 is positive  pool P2.3  16-18
        if P3 is positive  pool P3.1  19-21
        if P3 is positive  pool P3.2  22-24
        if P3 is positive  pool P3.3  25-26

      Round 3
        When                 Test        Samples
        if P1.1 is positive  each alone  1-3
        if P1.2 is positive  each alone  4-6
        if P1.3 is positive  each alone  7-9
        if P2.1 is positive  each alone  10-12
        if P2.2 is positive  each alone  13-15
        if P2.3 is positive  each alone  16-18
        if P3.1 is positive  each alone  19-21
        if P3.2 is positive  each alone  22-24
        if P3.3 is positive  each alone  25-26
      """
  })
}

test "a plan of grids, with a row of one sample" with scenarios {
  with_tool(() => {
    expect output_of("{grids_92} --material 3") == """
      Samples:   92, at a frequency of 8%
      Carriers:  7.36 expected, of which at most 0.368 may be missed
      Material:  enough for 3 tests of each sample

      Layout                 Portions    Tests  Missed  Miss rate  False alarms  Alarm rate
      individual tests              1  92.0000  0.0368    0.5000%        0.1693     0.2000%
      simple pools of 4             2  49.0287  0.1100    1.4950%        0.0375     0.0443%
      nested pools of 6 > 2         3  47.5415  0.1810    2.4586%        0.0134     0.0158%
      grids of 7 x 7                3  47.4241  0.1764    2.3973%        0.0244     0.0288%  chosen

      Chosen: grids of 7 x 7
        expected tests:         47.4241
        expected misses:        0.1764
        expected false alarms:  0.0244

      Pipetting sheet
        Take one portion of each sample listed, from the sample itself and never from a pool.
        A sample is a carrier only if it's tested alone and that test is positive.
        A pool of one sample doesn't count as testing it alone.

      Round 1
        When    Test        Samples
        always  pool G1.R1  1-7
        always  pool G1.R2  8-14
        always  pool G1.R3  15-21
        always  pool G1.R4  22-28
        always  pool G1.R5  29-35
        always  pool G1.R6  36-42
        always  pool G1.R7  43-49
        always  pool G1.C1  1, 8, 15, 22, 29, 36, 43
        always  pool G1.C2  2, 9, 16, 23, 30, 37, 44
        always  pool G1.C3  3, 10, 17, 24, 31, 38, 45
        always  pool G1.C4  4, 11, 18, 25, 32, 39, 46
        always  pool G1.C5  5, 12, 19, 26, 33, 40, 47
        always  pool G1.C6  6, 13, 20, 27, 34, 41, 48
        always  pool G1.C7  7, 14, 21, 28, 35, 42, 49
        always  pool G2.R1  50-56
        always  pool G2.R2  57-63
        always  pool G2.R3  64-70
        always  pool G2.R4  71-77
        always  pool G2.R5  78-84
        always  pool G2.R6  85-91
        always  pool G2.R7  92
        always  pool G2.C1  50, 57, 64, 71, 78, 85, 92
        always  pool G2.C2  51, 58, 65, 72, 79, 86
        always  pool G2.C3  52, 59, 66, 73, 80, 87
        always  pool G2.C4  53, 60, 67, 74, 81, 88
        always  pool G2.C5  54, 61, 68, 75, 82, 89
        always  pool G2.C6  55, 62, 69, 76, 83, 90
        always  pool G2.C7  56, 63, 70, 77, 84, 91

      Round 2
        In each grid, retest just the samples whose row (R) and column (C) are both positive.
        If a grid has positive rows but no positive column, retest all of those rows' samples.
        If it has positive columns but no positive row, retest all of those columns' samples.
        When               Test        Samples
        by the rule on G1  each alone  1-49
        by the rule on G2  each alone  50-92
      """
  })
}

test "a plan with --all and --exact" with scenarios {
  options = "--samples 5 --frequency 10% --rates rates.csv --material 3"
    + " --max-miss-rate 4% --max-missed 0.009 --all --exact"
  with_tool(() => {
    expect output_of(options) == """
      Samples:   5, at a frequency of 10%
      Carriers:  0.5 expected, of which at most 0.009 may be missed
      Material:  enough for 3 tests of each sample

      Layout                 Portions   Tests  Missed  Miss rate  False alarms  Alarm rate
      individual tests              1  5.0000  0.0025    0.5000%        0.0090     0.2000%
      simple pools of 2             2  3.7589  0.0065    1.2960%        0.0025     0.0561%
      simple pools of 3             2  3.1887  0.0075    1.4950%        0.0014     0.0308%  chosen
      simple pools of 4             2  3.3671  0.0065    1.2960%        0.0037     0.0832%
      simple pools of 5             2  3.0257  0.0100    1.9925%        0.0031     0.0681%  misses too many
      nested pools of 3 > 2         3  3.2917  0.0094    1.8890%        0.0011     0.0235%  misses too many
      nested pools of 4 > 2         3  3.4297  0.0104    2.0840%        0.0025     0.0557%  misses too many
      nested pools of 4 > 3         3  3.4808  0.0094    1.8870%        0.0033     0.0732%  misses too many
      nested pools of 5 > 2         3  2.9583  0.0139    2.7766%        0.0013     0.0293%  misses too many
      nested pools of 5 > 3         3  2.9753  0.0149    2.9726%        0.0014     0.0301%  misses too many
      nested pools of 5 > 4         3  3.1522  0.0139    2.7766%        0.0025     0.0559%  misses too many
      grids of 2 x 2                3  5.4519  0.0040    0.8070%        0.0019     0.0424%
      grids of 2 x 3                3  5.5705  0.0049    0.9756%        0.0001     0.0032%
      grids of 2 x 4                3  6.5425  0.0042    0.8302%        0.0001     0.0020%
      grids of 3 x 2                3  5.5705  0.0049    0.9756%        0.0001     0.0032%

      Chosen: simple pools of 3
        expected tests:         3.188684
        expected misses:        0.007475
        expected false alarms:  0.001387368

      Pipetting sheet
        Take one portion of each sample listed, from the sample itself and never from a pool.
        A sample is a carrier only if it's tested alone and that test is positive.

      Round 1
        When    Test     Samples
        always  pool P1  1-3
        always  pool P2  4-5

      Round 2
        When               Test        Samples
        if P1 is positive  each alone  1-3
        if P2 is positive  each alone  4-5
      """
  })
}

test "a plan for a frequency of 0" with scenarios {
  options = "--samples 8 --frequency 0 --rates sparse.csv --material 2 --max-missed 0"
  with_tool(() => {
    expect output_of(options) == """
      Samples:   8, at a frequency of 0%
      Carriers:  0 expected, of which at most 0 may be missed
      Material:  enough for 2 tests of each sample

      Layout             Portions   Tests  Missed  Miss rate  False alarms  Alarm rate
      individual tests          1  8.0000  0.0000          -        0.0160     0.2000%
      simple pools of 7         2  2.0210  0.0000          -        0.0020     0.0255%  chosen
      There isn't enough material for nested pools or grids, which take 3 portions.

      Chosen: simple pools of 7
        expected tests:         2.0210
        expected misses:        0.0000
        expected false alarms:  0.0020

      Pipetting sheet
        Take one portion of each sample listed, from the sample itself and never from a pool.
        A sample is a carrier only if it's tested alone and that test is positive.

      Round 1
        When    Test     Samples
        always  pool P1  1-7
        always  alone    8

      Round 2
        When               Test        Samples
        if P1 is positive  each alone  1-7
      """
  })
}

test "a plan with no acceptable layout ends after its table" with scenarios {
  options = "--samples 96 --frequency 2% --rates rates.csv --material 119.9 --portion 40"
    + " --max-miss-rate 0.4%"
  with_tool(() => {
    command = run_command(options)
    expect (command.exit_code, command.stderr)
      == (1, "poolplan: no layout meets the limit on misses\n")
    expect command.stdout == """
      Samples:   96, at a frequency of 2%
      Carriers:  1.92 expected, of which at most 0.00768 may be missed
      Material:  enough for 2 tests of each sample

      Layout             Portions    Tests  Missed  Miss rate  False alarms  Alarm rate
      individual tests          1  96.0000  0.0096    0.5000%        0.1882     0.2000%  misses too many
      simple pools of 4         2  31.5552  0.0287    1.4950%        0.0113     0.0120%  misses too many
      There isn't enough material for nested pools or grids, which take 3 portions.

      """
  })
}
