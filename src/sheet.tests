fn outline(layout: Layout, samples: Count) -> List<Text> {
  steps_for(layout, samples).map(step => {
    trigger = match step.trigger {
      :always => ""
      :positive(tube) => " if {tube}"
      :pointed_to(grid) => " as {grid} shows"
    }

    action: Text = if step.action is :mix(tube) { tube } else { "alone" }
    "{step.round}: {action} {step.samples}{trigger}"
  })
}

test "with no pools, every sample is tested alone" {
  expect outline(:pools([]), 3) == ["1: alone [1, 2, 3]"]
}

test "leftovers make a smaller pool" {
  expect outline(:pools([3]), 5)
    == ["1: P1 [1, 2, 3]", "2: alone [1, 2, 3] if P1", "1: P2 [4, 5]", "2: alone [4, 5] if P2"]
}

test "a single leftover is tested only once" {
  expect outline(:pools([2]), 3) == ["1: P1 [1, 2]", "2: alone [1, 2] if P1", "1: alone [3]"]
}

test "a positive pool is split, but a leftover isn't mixed again at the same size" {
  expect outline(:pools([5, 2]), 7) == [
    "1: P1 [1, 2, 3, 4, 5]",
    "2: P1.1 [1, 2] if P1",
    "3: alone [1, 2] if P1.1",
    "2: P1.2 [3, 4] if P1",
    "3: alone [3, 4] if P1.2",
    "2: alone [5] if P1",
    "1: P2 [6, 7]",
    "2: alone [6, 7] if P2",
  ]
}

test "leftovers make a smaller grid" {
  expect outline(:grid(2, 3), 11) == [
    "1: G1.R1 [1, 2, 3]",
    "1: G1.R2 [4, 5, 6]",
    "1: G1.C1 [1, 4]",
    "1: G1.C2 [2, 5]",
    "1: G1.C3 [3, 6]",
    "2: alone [1, 2, 3, 4, 5, 6] as G1 shows",
    "1: G2.R1 [7, 8, 9]",
    "1: G2.R2 [10, 11]",
    "1: G2.C1 [7, 10]",
    "1: G2.C2 [8, 11]",
    "1: G2.C3 [9]",
    "2: alone [7, 8, 9, 10, 11] as G2 shows",
  ]
}

test "leftovers that fit in one row make a simple pool" {
  expect outline(:grid(2, 3), 9)[6..] == ["1: P1 [7, 8, 9]", "2: alone [7, 8, 9] if P1"]
  expect outline(:grid(2, 3), 7)[6..] == ["1: alone [7]"]
}

test "no pool is larger than the layout says, or has a sample twice" {
  (samples, a, b) = (each(1..=40), each(2..=6), each(2..=6))
  layout = each(Layout.pools([a]), Layout.pools([a + b, a]), Layout.grid(a, b))
  largest = match layout {
    :pools(sizes) => sizes[0]
    :grid(rows, columns) => max(rows, columns)
  }

  for step in steps_for(layout, samples) {
    expect Set.of(step.samples).size == step.samples.size > 0
    if step.action is :mix(_) { expect step.samples.size <= largest }
  }
}
