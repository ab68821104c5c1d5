// The samples to screen, and the chances that every layout's figures are built from.
//
// Each sample carries the marker independently of the others. A sample or a pool with no carrier is
// called clear. Each test errs independently, at a rate that depends on the pool's size and on
// whether it's clear.
import ./assay { Assay, Count }
import ./exact { Exact, at_most, whole }
import ./probability { Probability }

pub data Batch { samples: Count, frequency: Probability, assay: Assay }

// The expected numbers of tests, of carriers that aren't called, and of clear samples that are.
pub data Forecast { tests: Exact, missed: Exact, false_alarms: Exact }

pub fn Forecast.zero() -> Forecast {
  Forecast { tests: whole(0), missed: whole(0), false_alarms: whole(0) }
}

pub fn Forecast.plus(self, other: Forecast) -> Forecast {
  Forecast {
    tests: @tests.plus(other.tests),
    missed: @missed.plus(other.missed),
    false_alarms: @false_alarms.plus(other.false_alarms),
  }
}

pub fn Forecast.times_int(self, copies: Int) -> Forecast {
  Forecast {
    tests: @tests.times_int(copies),
    missed: @missed.times_int(copies),
    false_alarms: @false_alarms.times_int(copies),
  }
}

pub fn Batch.expected_carriers(self) -> Exact {
  claim result.is_fraction(@frequency.value.numerator() * @samples, @frequency.value.denominator())

  @frequency.value.times_int(@samples)
}

// Whether `count` <= `share` * `frequency` * `samples`.
pub spec fn is_within_share(count: Exact, share: Exact, frequency: Exact, samples: Int) -> Bool {
  count.is_at_most_fraction(
    share.numerator() * frequency.numerator() * samples,
    share.denominator() * frequency.denominator(),
  )
}

// The number of carriers that's this share of those expected.
pub fn Batch.share_of_carriers(self, share: Exact) -> Exact {
  // If any carriers are expected, it's within just those shares that are no smaller.
  claim every other: Exact {
    if @frequency.value.numerator() > 0 {
      is_within_share(result, other, @frequency.value, @samples) == at_most(share, other)
    }
  } by {
    exact.scaling_keeps_order(
      result,
      share,
      other,
      @frequency.value.numerator() * @samples,
      @frequency.value.denominator(),
    )
  }

  claim every count: Exact {
    at_most(count, result) == is_within_share(count, share, @frequency.value, @samples)
  }

  carriers = share.times(@expected_carriers())
  proof exact.orders_as_fraction(
    carriers,
    share.numerator() * @frequency.value.numerator() * @samples,
    share.denominator() * @frequency.value.denominator(),
  )
  carriers
}

// The chance that none of this many samples is a carrier.
pub fn Batch.all_clear(self, count: Size) -> Exact { @frequency.value.complement().pow(count) }

// The chance that a pool with a carrier tests positive.
pub fn Batch.sensitivity(self, pool_size: Count) -> Exact {
  @assay.rates_at(pool_size).false_negative.value.complement()
}

// The chance that a clear pool tests positive.
pub fn Batch.false_positive(self, pool_size: Count) -> Exact {
  @assay.rates_at(pool_size).false_positive.value
}

// The forecast for one sample's own test. `as_carrier` is the chance that the sample is a carrier
// and gets that test, and `as_clear` is the chance that it's clear and gets it.
pub fn Batch.test_alone(self, as_carrier: Exact, as_clear: Exact) -> Forecast {
  Forecast {
    tests: as_carrier.plus(as_clear),
    missed: @frequency.value.minus(as_carrier.times(@sensitivity(1))),
    false_alarms: as_clear.times(@false_positive(1)),
  }
}
