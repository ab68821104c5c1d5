import tasks
import ./helpers { batch_of }

fn listed(kind: Kind, samples: Count, largest: Count, portions: Size) -> List<Layout> {
  candidates(kind, batch_of(samples, "1%", "{largest},0,0"), portions)
}

test "simple pools go up to the largest measured size, or to the whole batch" {
  expected: List<Layout> = [:pools([2]), :pools([3]), :pools([4])]
  expect listed(:simple, 100, 4, 2) == expected
  expect listed(:simple, 4, 100, 2) == expected
}

test "each kind needs enough material" {
  portions = each(0..=3)
  expect listed(:individual, 20, 8, portions).is_empty() == (portions < 1)
  expect listed(:simple, 20, 8, portions).is_empty() == (portions < 2)
  expect listed(each(:nested, :grid), 20, 8, portions).is_empty() == (portions < 3)
}

test "one sample can only be tested alone" {
  expect listed(:individual, 1, 8, 9) == [:pools([])]
  expect listed(each(:simple, :nested, :grid), 1, 8, 9).is_empty()
}

test "nested layouts are the pairs of sizes, and the longer chains that divide evenly" {
  portions = each(3, 4, 5)
  var expected = List<Layout>()
  for bits in 0..(1 << 15) {
    sizes = List.filled_by(15, i => Count(16 - i)).filter(size => ((bits >> (size - 2)) & 1) == 1)
    is_even = every i in 1..sizes.size { sizes[i - 1] % sizes[i] == 0 }
    if 2 <= sizes.size < portions and (sizes.size == 2 or is_even) { expected.push(:pools(sizes)) }
  }

  found = listed(:nested, 100, 16, portions)
  expect found.size == expected.size
  expect expected.all(layout => found.has(layout))
}

test "a grid has no empty row, and no line that's too long" {
  expect listed(:grid, 7, 4, 3)
    == [:grid(2, 2), :grid(2, 3), :grid(2, 4), :grid(3, 2), :grid(3, 3), :grid(4, 2)]
}

test "no kind takes memory for layouts that there's too little material for" {
  (kind, portions) = (each(Kind.all), each(0..=2))
  limits = tasks.Limits { memory: 8 << 20 }
  count = tasks.isolated(limits: limits, () => listed(kind, 50_000, 50_000, portions).size)
  expect count == match kind {
    :individual if portions >= 1 => 1
    :simple if portions >= 2 => 49_999
    else => 0
  }
}
