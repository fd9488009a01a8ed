import big { Integer }
import ./exact { Exact }

fn read(text: Str) -> Wide { (parse(text) else panic("{text} wasn't read")).wide() }

test "a decimal is rounded once, from all of its digits" (digits: Int, copies: u8, power: i8) {
  if digits == 0 { return }
  tail = "142857".repeat(copies)
  top = Integer.parse_decimal("{digits}{tail}") else panic("these are digits")
  exponent = Int(power) - tail.size
  ten = Integer.from_int(10)
  expected = Exact { digits: top.mul(ten.pow(max(exponent, 0))), exponent: 0 }.rounded_quotient(
    Exact { digits: ten.pow(max(-exponent, 0)), exponent: 0 }
  )
  expect read("{digits}.{tail}e{power}") == expected
}

test "a tenth isn't the double 0.1, but a half is 0.5" {
  expect read("0.1") == wide.from_float(1.0).divide(wide.from_float(10.0))
  expect read("0.1") != wide.from_float(0.1) and read("0.1").to_float() == 0.1
  expect read("-50E-2") == wide.from_float(-0.5) and read("0.5e+0") == wide.from_float(0.5)
  expect read("0e99999999999999999999") == wide.zero
}

test "a number that a double can't hold is refused" {
  expect parse(each("1e309", "1e-400", "1e-99999999999999999999", "", "nan")) is none
}

test "a short decimal is rounded as a long one is" (digits: u64, power: u16) {
  exponent = Int(power) % (309 - least_power) + least_power
  if digits == 0 { return }
  expect decimal(true, digits, exponent) == long_decimal(true, Nat.from_u64(digits), exponent)
}

test "the table of powers reaches both ends of a double's range" {
  for text in ["18446744073709551615e-342", "5e-324", "1e308", "0.00000000000000000000000001e334"] {
    expect read(text).to_float() == text.to_float()
  }
}
