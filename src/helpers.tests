import ./assay { Count }
import ./batch { Batch }
import ./probability { Probability }
import ./sheet { Action, Step, Trigger }

pub fn probability(text: Str) -> Probability {
  Probability.read(text) else panic("that's a probability")
}

// `rows` has the pool size, the false negative rate and the false positive rate on each line.
pub fn batch_of(samples: Count, frequency: Str, rows: Str) -> Batch {
  rates = assay.parse("pool_size,false_negative,false_positive\n{rows}") catch e { panic("{e}") }
  Batch { samples, frequency: probability(frequency), assay: rates }
}

// The cells in one line of a printed table.
pub fn cells_in(line: Str) -> List<Text> {
  line.split_text("  ").list().map(cell => copy cell.trim()).filter(cell => cell != "")
}

// Reads the steps back from a printed sheet, as a technician would. To them, a sample that's in a
// tube by itself is tested alone, unless the sheet says otherwise.
pub fn steps_in(output: Str) -> List<Step> {
  has_pools_of_one = output.contains("A pool of one sample doesn't count as testing it alone.")
  var steps = List<Step>(), round = 0, is_in_table = false
  for line in output.lines() {
    cells = cells_in(line)
    if line.strip_prefix("Round ") is some(digits) {
      round = number(digits)
    } else if cells.is_empty() or cells[0] == "When" {
      is_in_table = not cells.is_empty()
    } else if is_in_table {
      [when, what, listed] = cells else panic("a step has three cells: {line}")
      samples = listed.split(',').list().flat_map(item => samples_in(item.trim()))
      labeled = action_in(what)
      action = if samples.size > 1 or has_pools_of_one { labeled } else { Action.each_alone }
      steps.push(Step { round, trigger: trigger_in(when), action, samples })
    }
  }

  steps
}

// How often these steps list each sample.
pub fn times_listed(steps: [Step]) -> Map<Int, Int> {
  var counts = Map<Int, Int>()
  for sample in steps.flat_map(step => step.samples) { counts.increment(sample) }
  counts
}

fn trigger_in(cell: Str) -> Trigger {
  match cell.words().list() {
    ["always"] => :always
    ["if", tube, "is", "positive"] => :positive(tube)
    ["by", "the", "rule", "on", grid] => :pointed_to(grid)
    else => panic("{cell} doesn't say when")
  }
}

fn action_in(cell: Str) -> Action {
  match cell.words().list() {
    ["pool", tube] => :mix(tube)
    ["alone"] | ["each", "alone"] => :each_alone
    else => panic("{cell} isn't a test")
  }
}

fn samples_in(item: Str) -> List<Int> {
  (first, last) = item.cut('-')
  List.filled_by(number(last else first) - number(first) + 1, i => number(first) + i)
}

fn number(digits: Str) -> Int { digits.to_int() else panic("{digits} isn't a number") }
