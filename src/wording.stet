// Numbers and pieces of formulas, as reports show them.
import ./program { Site }
import ./wide { Wide }

// Writes size × 10^power with two digits, as in 3.1e-8.
fn two_digits(is_negative: Bool, log10: F64) -> Text {
  var power = log10.floor(), lead = (10.0).pow(log10 - power).to_fixed(1)
  if lead == "10.0" { (lead, power) = ("1.0", power + 1.0) }
  "{if is_negative { "-" } else { "" }}{lead}e{power}"
}

pub fn rough(x: F64) -> Text {
  if x == 0.0 or not x.is_finite() { "{x}" } else { two_digits(x < 0.0, x.abs().log10()) }
}

// Writes the nearest double, or two digits of a number that's outside a double's normal range.
pub fn wide_number(x: Wide) -> Text {
  near = x.to_float()
  if x.kind is not :finite or F64.smallest_normal() <= near.abs() <= F64.max_value() {
    return "{near}"
  }

  log2 = F64(x.significand[7]).log2() + F64(x.exponent + wide.precision - 64)
  "about {two_digits(x.is_negative, log2 * (2.0).log10())}"
}

pub fn percent(fraction: F64) -> Text {
  size = 100.0 * fraction.abs()
  "{if fraction < 0.0 { "-" } else { "+" }}{if size < 1e6 { size.to_fixed(0) } else { rough(size) }}%"
}

// Leaves out the middle of a long expression.
pub fn quoted(source: Str) -> Text {
  if source.size <= 72 {
    "`{source}`"
  } else {
    "`{source.first_bytes(42)} ... {source.last_bytes(25)}`"
  }
}

pub fn close_call(site: Site) -> Text {
  "Line {site.line}: {quoted(site.source())} is too close for the shadow to call.\n"
}

test rough {
  3.14e-8 => "3.1e-8"
  -0.999  => "-1.0e0"
  1e21    => "1.0e21"
  0.0     => "0"
}

test "a wide float may be too large or too small for a double" {
  large = wide.from_float(-3e200)
  expect wide_number(large) == "-3e+200"
  expect wide_number(large.multiply(large)) == "about 9.0e400"
  expect wide_number(wide.from_float(1e-200).divide(large)) == "about -3.3e-401"
}
