import ./helpers { steps_in }
import ./layout { Layout }

test "nested pools are listed round by round" {
  expect sheet_text(sheet.steps_for(:pools([5, 2]), 7)) == """
    Pipetting sheet
      Take one portion of each sample listed, from the sample itself and never from a pool.
      A sample is a carrier only if it's tested alone and that test is positive.

    Round 1
      When    Test     Samples
      always  pool P1  1-5
      always  pool P2  6-7

    Round 2
      When               Test        Samples
      if P1 is positive  pool P1.1   1-2
      if P1 is positive  pool P1.2   3-4
      if P1 is positive  alone       5
      if P2 is positive  each alone  6-7

    Round 3
      When                 Test        Samples
      if P1.1 is positive  each alone  1-2
      if P1.2 is positive  each alone  3-4

    """
}

test "a grid comes with the rule for its retests" {
  expect sheet_text(sheet.steps_for(:grid(2, 3), 8)).trim_prefix(instructions) == """

    Round 1
      When    Test        Samples
      always  pool G1.R1  1-3
      always  pool G1.R2  4-6
      always  pool G1.C1  1, 4
      always  pool G1.C2  2, 5
      always  pool G1.C3  3, 6
      always  pool P1     7-8

    Round 2
      In each grid, retest just the samples whose row (R) and column (C) are both positive.
      If a grid has positive rows but no positive column, retest all of those rows' samples.
      If it has positive columns but no positive row, retest all of those columns' samples.
      When               Test        Samples
      by the rule on G1  each alone  1-6
      if P1 is positive  each alone  7-8

    """
}

test "a row or a column of one sample can't be mistaken for that sample's own test" {
  printed = sheet_text(sheet.steps_for(:grid(4, 4), 85))
  expect printed.contains("always  pool G6.C2  82\n")
  expect printed.contains("A pool of one sample doesn't count as testing it alone.")
}

test "the printed sheet reads back as the same steps, round by round" {
  (samples, a, b) = (each(1, 2, 7, 11, 24, 25, 131), each(2, 3, 5, 11), each(2, 4, 12))
  layout = each(
    Layout.pools([]),
    :pools([a]),
    :pools([a + b, a]),
    :pools([2 * a * b, a * b, a]),
    :grid(a, b),
  )
  steps = sheet.steps_for(layout, samples)
  printed = sheet_text(steps)
  expect steps_in(printed) == steps.sorted_by(step => step.round)
  expect printed.count("In each grid") == Int(printed.contains("by the rule"))
}
