fn number(text: Str) -> Exact { parse(text) else panic("that's a number") }

test "a decimal is read and written with all of its digits" {
  expect number("0.250").text() == "0.25"
  expect number(".5").text() == "0.5"
  expect number("100").text() == "100"
  expect number("100.").text() == "100"
  expect number(".0").text() == "0"
  expect number("0.1234567890123456789012345").text() == "0.1234567890123456789012345"
}

test "anything else isn't a number" {
  expect parse(each("", ".", "-1", "+1", "1e3", "1.2.3", "1.0.0", "0,5", " 1", "1 ")) is none
}

test "arithmetic loses nothing" {
  expect number("0.1").plus(number("0.2")).text() == "0.3"
  expect number("0.1").minus(number("0.25")).text() == "-0.15"
  expect number("0.5").times_int(20).text() == "10"
  expect number("0.99").pow(12).text() == "0.886384871716129280658801"
  expect number("0").pow(0).text() == "1"
  expect number("2.5").hundredth().complement().text() == "0.975"
}

test "rounding goes to the nearest, and a half goes up" {
  expect number("0.125").to_fixed(2) == "0.13"
  expect number("0.12499").to_fixed(2) == "0.12"
  expect number("9.9996").to_fixed(3) == "10.000"
  expect number("7").to_fixed(2) == "7.00"
  expect number("0.2").divided_by(number("0.03"), 3)?.text() == "6.667"
  expect number("1").divided_by(number("0.0"), 3) is none
}

test "hundredths and ten-thousandths agree with whole numbers" (a: i16, b: i16) {
  x = whole(a).hundredth()
  y = whole(b).hundredth().hundredth()
  expect x.plus(y).times_int(10_000).text() == "{Int(a) * 100 + b}"
  expect y.minus(x).times_int(10_000).text() == "{b - Int(a) * 100}"
  expect x.times(y).times_int(1_000_000).text() == "{Int(a) * b}"
  expect x.is_at_most(y) == (Int(a) * 100 <= b)
  expect y.is_at_most(x) == (b <= Int(a) * 100)
  expect x.equals(whole(Int(a) * 100).hundredth().hundredth())
}

test "a number is printed as whole-number arithmetic rounds it" (millionths: u32) {
  exact = whole(millionths).hundredth().hundredth().hundredth()
  rounded = (Int(millionths) + 50) / 100
  expect exact.to_fixed(4) == "{rounded / 10_000}.{(rounded % 10_000).zero_pad(4)}"
  expect number(exact.text()).equals(exact)
}
