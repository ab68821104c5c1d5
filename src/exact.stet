// Decimal numbers of any length. The inputs are decimals, and expected values only add, subtract
// and multiply them, so nothing has to be rounded until it's printed.
import big { Integer }
import system

// The number `units` / 10^`places`. One number has many forms, such as 0.5 and 0.50, so use
// `is_at_most` and `equals` in place of `==`.
pub type Exact { units: Integer, places: Size }

pub spec fn Exact.numerator(self) -> Int { @units.value() }

pub spec fn Exact.denominator(self) -> Int {
  claim result > 0

  big.power(10, @places)
}

// Whether the number equals `numerator` / `denominator`, by cross-multiplying.
pub spec fn Exact.is_fraction(self, numerator: Int, denominator: Int) -> Bool {
  opaque
  denominator != 0 and @numerator() * denominator == numerator * @denominator()
}

pub fn whole(number: Int) -> Exact {
  claim result.is_fraction(number, 1)

  Exact { units: Integer.from_int(number), places: 0 }
}

// Whether the number is what this text's digits come to, with the point where it's written.
pub spec fn Exact.is_written_as(self, text: [u8]) -> Bool {
  opaque
  (before_point, after_point) = text.cut('.')
  fraction = after_point else []
  @is_fraction(value_of_digits(before_point + fraction, 10), big.power(10, fraction.size))
}

// Reads digits with an optional point, such as 12, 0.25 or .5.
pub fn parse(text: Str) -> Exact? {
  claim if result is some(number) { number.is_written_as(text) and number.numerator() >= 0 }

  (before_point, after_point) = text.cut('.')
  var fraction = after_point else ""
  if before_point.is_empty() and fraction.is_empty() { return none }

  // Trailing zeros would only make every product longer.
  spec written = fraction.bytes
  while fraction.strip_suffix("0") is some(shorter) {
    invariant fraction.size <= written.size
    invariant value_of_digits(before_point.bytes + written, 10)
      == value_of_digits(before_point.bytes + fraction.bytes, 10)
        * big.power(10, written.size - fraction.size)

    prove (before_point.bytes + fraction.bytes)[..before_point.size + shorter.size]
      == before_point.bytes + shorter.bytes
    fraction = shorter
  }

  proof big.exponents_add(10, written.size - fraction.size, fraction.size)
  proof leading_zero_adds_nothing(before_point.bytes + fraction.bytes)
  digits = try big.Nat.parse_decimal("0{before_point}{fraction}", system.no_limit)
  Exact { units: digits.to_integer(), places: fraction.size }
}

proof fn leading_zero_adds_nothing(digits: [u8]) {
  claim value_of_digits(['0'] + digits, 10) == value_of_digits(digits, 10)
}

fn power_of_ten(exponent: Size) -> Integer {
  claim result.value() == big.power(10, exponent)

  Integer.from_int(10).pow(exponent)
}

fn Exact.units_at(self, places: Size) -> Integer {
  require places >= @places
  claim result.value() == @units.value() * big.power(10, places - @places)
  claim result.value() * @denominator() == @numerator() * big.power(10, places)

  proof big.exponents_add(10, places - @places, @places)
  if places == @places { @units } else { @units.mul(power_of_ten(places - @places)) }
}

pub fn Exact.plus(self, other: Exact) -> Exact {
  claim result.is_fraction(
    @numerator() * other.denominator() + other.numerator() * @denominator(),
    @denominator() * other.denominator(),
  )

  places = max(@places, other.places)
  Exact { units: @units_at(places).add(other.units_at(places)), places }
}

pub fn Exact.minus(self, other: Exact) -> Exact {
  claim result.is_fraction(
    @numerator() * other.denominator() - other.numerator() * @denominator(),
    @denominator() * other.denominator(),
  )

  places = max(@places, other.places)
  Exact { units: @units_at(places).sub(other.units_at(places)), places }
}

pub fn Exact.times(self, other: Exact) -> Exact {
  claim result.is_fraction(@numerator() * other.numerator(), @denominator() * other.denominator())

  proof big.exponents_add(10, @places, other.places)
  Exact { units: @units.mul(other.units), places: @places + other.places }
}

pub fn Exact.times_int(self, factor: Int) -> Exact {
  claim result.is_fraction(@numerator() * factor, @denominator())

  Exact { units: @units.mul_int(factor), places: @places }
}

pub fn Exact.pow(self, exponent: Size) -> Exact {
  claim result.is_fraction(big.power(@numerator(), exponent), big.power(@denominator(), exponent))

  proof exponents_multiply(10, @places, exponent)
  Exact { units: @units.pow(exponent), places: @places * exponent }
}

proof fn exponents_multiply(base: Int, inner: Int, outer: Int) {
  require inner >= 0, outer >= 0
  claim big.power(big.power(base, inner), outer) == big.power(base, inner * outer)

  if outer > 0 {
    exponents_multiply(base, inner, outer - 1)
    big.exponents_add(base, inner, inner * (outer - 1))
  }
}

pub fn Exact.hundredth(self) -> Exact {
  claim result.is_fraction(@numerator(), @denominator() * 100)

  Exact { units: @units, places: @places + 2 }
}

// The chance that something doesn't happen, if this is the chance that it does.
pub fn Exact.complement(self) -> Exact {
  claim result.is_fraction(@denominator() - @numerator(), @denominator())

  whole(1).minus(self)
}

// Whether `a` <= `b` as fractions, by cross-multiplying.
pub spec fn at_most(a: Exact, b: Exact) -> Bool {
  opaque
  a.numerator() * b.denominator() <= b.numerator() * a.denominator()
}

// Whether the number is at most `numerator` / `denominator`, where that divisor is positive.
pub spec fn Exact.is_at_most_fraction(self, numerator: Int, denominator: Int) -> Bool {
  opaque
  @numerator() * denominator <= numerator * @denominator()
}

// A number orders the others just as the fraction that it equals does.
pub proof fn orders_as_fraction(limit: Exact, numerator: Int, denominator: Int) {
  require denominator > 0, limit.is_fraction(numerator, denominator)
  claim every other: Exact {
    at_most(other, limit) == other.is_at_most_fraction(numerator, denominator)
  }
}

// Two numbers stay in the same order if both are multiplied by a positive `top` / `bottom`.
pub proof fn scaling_keeps_order(scaled: Exact, a: Exact, b: Exact, top: Int, bottom: Int) {
  require top > 0, bottom > 0, scaled.is_fraction(a.numerator() * top, a.denominator() * bottom)
  claim scaled.is_at_most_fraction(b.numerator() * top, b.denominator() * bottom) == at_most(a, b)

  // Cross-multiplied, the two differences are positive multiples of each other.
  gap = b.numerator() * a.denominator() - a.numerator() * b.denominator()
  scaled_gap =
    b.numerator() * top * scaled.denominator() - scaled.numerator() * b.denominator() * bottom
  have_same_sign(gap, top * scaled.denominator(), scaled_gap, a.denominator())
}

proof fn have_same_sign(a: Int, a_factor: Int, b: Int, b_factor: Int) {
  require a_factor > 0, b_factor > 0, a * a_factor == b * b_factor
  claim (a >= 0) == (b >= 0)
}

pub proof fn order_is_transitive(a: Exact, b: Exact, c: Exact) {
  about at_most(a, b), at_most(b, c)
  claim if at_most(a, b) and at_most(b, c) { at_most(a, c) }
}

pub proof fn order_is_total(a: Exact, b: Exact) {
  about at_most(a, b)
  claim at_most(a, b) or at_most(b, a)
}

pub fn Exact.is_at_most(self, other: Exact) -> Bool {
  claim result == at_most(self, other)

  places = max(@places, other.places)
  proof big.exponents_add(10, places - @places, @places)
  proof big.exponents_add(10, places - other.places, other.places)
  @units_at(places).compare(other.units_at(places)) <= 0
}

pub fn Exact.equals(self, other: Exact) -> Bool {
  claim result == @is_fraction(other.numerator(), other.denominator())

  @is_at_most(other) and other.is_at_most(self)
}

// Rounds the quotient to the nearest number with that many places, and a half away from zero.
// Returns none if the divisor is zero.
pub fn Exact.divided_by(self, divisor: Exact, places: Size) -> Exact? {
  claim (result is none) == (divisor.numerator() == 0)
  claim if result is some(quotient) and divisor.numerator() > 0 {
    quotient.places == places
      and big.is_rounded_quotient(
        quotient.numerator(),
        @numerator() * divisor.denominator() * quotient.denominator(),
        @denominator() * divisor.numerator(),
        :half_up,
      )
  }

  proof big.exponents_add(10, divisor.places, places)
  numerator = @units.mul(power_of_ten(divisor.places + places))
  denominator = divisor.units.mul(power_of_ten(@places))
  Exact { units: try numerator.div_rounded(denominator, :half_up), places }
}

// Writes the number with exactly that many places, rounding a half away from zero.
pub fn Exact.to_fixed(self, places: Size) -> Text {
  rounded = @divided_by(whole(1), places) else panic("1 isn't zero")
  sign = if rounded.units.negative { "-" } else { "" }
  digits = rounded.units.magnitude.decimal().pad_start(places + 1, '0')
  point = digits.size - places
  if places == 0 { "{sign}{digits}" } else { "{sign}{digits[..point]}.{digits[point..]}" }
}

pub Exact is Shown {
  // Writes every digit, without trailing zeros.
  fn text(self) -> Text {
    var text = @to_fixed(@places)
    if @places == 0 { return text }
    while text.ends_with("0") { _ = text.pop() }
    text.trim_suffix(".")
  }
}

pub Exact is FromText {
  misfit = "must be a number that isn't negative, such as 0.5"

  fn read(text: Str) -> Exact? {
    claim if result is some(number) { number.is_written_as(text) }

    parse(text)
  }
}
