import tasks
import ./helpers { batch_of }

fn request_for(batch: Batch, portions: Size, max_missed: Str) -> Request {
  Request { batch, portions, max_missed: exact.parse(max_missed) else panic("that's a number") }
}

fn choice(batch: Batch, portions: Size, max_missed: Str) -> Layout? {
  make(request_for(batch, portions, max_missed)).chosen?.layout
}

test "a perfect test gives Dorfman's best pool sizes" {
  expect choice(batch_of(1320, "1%", "40,0,0"), 2, "0") == :pools([11])
  expect choice(batch_of(1320, "5%", "40,0,0"), 2, "0") == :pools([5])
  expect choice(batch_of(1320, "30%", "40,0,0"), 2, "0") == :pools([3])
  expect choice(batch_of(1320, "31%", "40,0,0"), 2, "0") == :pools([])
}

test "a limit that's met exactly is met" {
  // There's one carrier to expect. Pools of up to 4 miss 1 - 0.9 * 0.9 of it.
  batch = batch_of(100, "1%", "4,10%,0\n20,30%,0")
  expect choice(batch, 2, "0.19") == :pools([4])

  // Pools of 3 miss a little less, since their one leftover sample takes a single test.
  expect choice(batch, 2, "0.18999999999999999999999") == :pools([3])
  expect choice(batch, 2, "0.1") == :pools([])
  expect choice(batch, 2, "0.09999999999999999999999") is none
}

test "a tie in tests goes to fewer misses, and then to the simpler layout" {
  // Two samples take two tests alone. Their pool is positive half the time, which makes two as
  // well.
  tie = request_for(batch_of(2, "100%", "1,0,0\n2,50%,0"), 2, "2")
  (alone, pooled) = (tie.rate(:pools([])), tie.rate(:pools([2])))
  expect alone.forecast.tests.equals(pooled.forecast.tests)
  expect beats(alone, pooled, tie) and not beats(pooled, alone, tie)

  // With no carriers, every layout that starts with one pool takes one test.
  expect choice(batch_of(8, "0", "8,0,0"), 9, "0") == :pools([8])
}

test "a kind with no acceptable layout is shown by the one that misses fewest" {
  plan = make(request_for(batch_of(100, "1%", "1,1%,0\n4,10%,0\n20,30%,0"), 2, "0"))
  expect plan.chosen is none
  expect plan.finalists.map(finalist => finalist.layout) == [:pools([]), :pools([3])]
}

test "thousands of samples with little material are planned in little memory" {
  limits = tasks.Limits { memory: 32 << 20 }
  chosen = tasks.isolated(limits: limits, () => choice(batch_of(3000, "1%", "3000,0,0"), 1, "0"))
  expect chosen == :pools([])
}

type Few = Int where 1 <= it <= 30
type Percent = Int where 0 <= it <= 100
type Portions = Int where 0 <= it <= 5

test "no acceptable candidate is cheaper than the choice, whatever the rates" (
  samples: Few,
  frequency: Percent,
  rates: [(Percent, Percent); 3],
  portions: Portions,
  limit: Percent,
) {
  rows = List.filled_by(3, i => "{3.pow(i)},{rates[i].0}%,{rates[i].1}%").join("\n")
  batch = batch_of(samples, "{frequency}%", rows)
  max_missed = batch.expected_carriers().times_int(limit).hundredth()
  request = Request { batch, portions, max_missed }
  acceptable = Kind.all
    .flat_map(kind => request.candidates(kind))
    .map(layout => request.rate(layout))
    .filter(rated => rated.forecast.missed.is_at_most(max_missed))
  if make(request).chosen is some(chosen) {
    expect acceptable.has(chosen)
    expect acceptable.all(rated => chosen.forecast.tests.is_at_most(rated.forecast.tests))

    // Of those that tie in tests, it's the first that misses fewest.
    tied = acceptable.filter(rated => rated.forecast.tests.equals(chosen.forecast.tests))
    expect tied.all(rated => chosen.forecast.missed.is_at_most(rated.forecast.missed))
    expect tied.first_where(rated => rated.forecast.missed.equals(chosen.forecast.missed)) == chosen
  } else {
    expect acceptable.is_empty()
  }
}
