// Words a layout's steps as the sheet that goes to the bench.
import unicode
import ./sheet { Step, Trigger }

const instructions = """
  Pipetting sheet
    Take one portion of each sample listed, from the sample itself and never from a pool.
    A sample is a carrier only if it's tested alone and that test is positive.

  """

// A leftover grid can have a row or a column of just one sample.
const pool_of_one_rule = "  A pool of one sample doesn't count as testing it alone.\n"

const grid_rule = """
  In each grid, retest just the samples whose row (R) and column (C) are both positive.
  If a grid has positive rows but no positive column, retest all of those rows' samples.
  If it has positive columns but no positive row, retest all of those columns' samples.
  """

pub fn sheet_text(steps: [Step]) -> Text {
  var sections: List<Text> = [instructions]
  if steps.any(step => step.action is :mix(_) and step.samples.size == 1) {
    sections[0].add(pool_of_one_rule)
  }

  in_order = sheet.by_round(steps)
  for round in in_order.chunks_by(step => step.round) { sections.push(round_text(round)) }
  sections.join("\n")
}

fn round_text(steps: [Step]) -> Text {
  var lines: List<Text> = ["Round {steps[0].round}"]
  if steps.any(step => step.trigger is :pointed_to(_)) {
    for line in grid_rule.lines() { lines.push(line) }
  }

  var rows: List<List<Text>> = [["When", "Test", "Samples"]]
  for step in steps {
    rows.push([when(step.trigger), what(step), ranges_in(step.samples).join(", ")])
  }

  for line in unicode.format_table(rows, []).lines() { lines.push(line) }
  lines.join("\n  ") + "\n"
}

fn when(trigger: Trigger) -> Text {
  match trigger {
    :always => "always"
    :positive(tube) => "if {tube} is positive"
    :pointed_to(grid) => "by the rule on {grid}"
  }
}

fn what(step: Step) -> Text {
  match step.action {
    :mix(tube) => "pool {tube}"
    :each_alone => if step.samples.size == 1 { "alone" } else { "each alone" }
  }
}

// Writes two or more consecutive samples as a range, and the others one by one.
pub fn ranges_in(samples: [Int]) -> List<Text> {
  var ranges = List<Text>(), start = 0
  for at, sample in samples {
    if samples.get(at + 1) == sample + 1 { continue }
    ranges.push(if at == start { "{sample}" } else { "{samples[start]}-{sample}" })
    start = at + 1
  }

  ranges
}
