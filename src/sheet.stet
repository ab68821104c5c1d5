// Turns a layout into the steps that the technician follows. Samples are numbered from 1.
import ./assay { Count }
import ./layout { Layout, splits_of }

// When a step is carried out.
pub type Trigger = always | positive(tube: Text)

// A sample is called a carrier only if it's tested alone, and that test is positive.
pub type Action = mix(tube: Text) | each_alone

// A step takes at most one portion from each of its samples.
pub data Step { round: Int, trigger: Trigger, action: Action, samples: List<Int> }

// Lists each pool before the steps that depend on it.
pub fn steps_for(layout: Layout, samples: Count) -> List<Step> {
  match layout {
    :pools(sizes) => pool_steps(1, samples + 1, sizes, 1, :always)
  }
}

// Divides the samples in `first..end` into pools of the first size, and those by the later sizes.
fn pool_steps(first: Int, end: Int, sizes: [Count], round: Int, trigger: Trigger) -> List<Step> {
  if sizes.is_empty() {
    return [Step { round, trigger, action: :each_alone, samples: numbers(first, end) }]
  }

  var steps = List<Step>(), start = first, position = 1
  while start < end {
    size = min(sizes[0], end - start)
    samples = numbers(start, start + size)
    if size == 1 {
      steps.push(Step { round, trigger, action: :each_alone, samples })
    } else {
      tube = if trigger is :positive(parent) { "{parent}.{position}" } else { "P{position}" }
      steps.push(Step { round, trigger, action: :mix(tube), samples })
      splits = splits_of(size, sizes[1..])
      steps.append(pool_steps(start, start + size, splits, round + 1, :positive(tube)))
    }

    start += size
    position += 1
  }

  steps
}

fn numbers(first: Int, end: Int) -> List<Int> { List.filled_by(end - first, i => first + i) }
