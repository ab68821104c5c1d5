// A probability as a person writes it, on the command line or in the file of error rates.
import ./exact { Exact }

pub type Probability { pub readonly value: Exact }
  // It's from 0 to 1.
  claim 0 <= @value.numerator() <= @value.denominator()

pub Probability is Shown {
  fn text(self) -> Text { "{@value.times_int(100)}%" }
}

pub Probability is FromText {
  misfit = "must be from 0 to 1, such as 0.02, or a percentage, such as 2%"

  fn read(text: Str) -> Probability? {
    // It's the number that's written, or a hundredth of it if a percent sign follows.
    claim if result is some(probability) {
      if text.ends_with("%") {
        any percent: Exact {
          percent.is_written_as(text.bytes[..text.size - 1])
            and probability.value.is_fraction(percent.numerator(), 100 * percent.denominator())
        }
      } else {
        probability.value.is_written_as(text)
      }
    }

    number = try exact.parse(text.trim_suffix("%"))
    value = if text.ends_with("%") { number.hundredth() } else { number }
    if value.is_at_most(exact.whole(1)) { Probability { value } } else { none }
  }
}

test "a probability is a fraction or a percentage" {
  expect Probability.read(each("0.025", ".025", "2.5%", "2.50%"))?.text() == "2.5%"
  expect Probability.read(each("1", "100%"))?.text() == "100%"
  expect Probability.read(each("0", "0%"))?.text() == "0%"
  expect Probability.read(each("2", "1.0001", "100.1%", "-1%", "%", "2%%", "")) is none
}
