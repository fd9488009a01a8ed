// How many of a double's digits are right, taking a wide float as the truth.
import ./wide { Wide }

// A double's 53 bits, in decimal digits.
pub const full_digits = 15.954589770191003

// An infinity or a NaN is right if the truth is the same, and infinitely wrong if it isn't.
pub fn relative_error(ordinary: F64, truth: Wide) -> F64 {
  found = wide.from_float(ordinary)
  if found == truth or found.compare(truth) == 0 { return 0.0 }
  error = found.subtract(truth).divide(truth).abs().to_float()
  if error.is_nan() { F64.infinity() } else { error }
}

pub fn digits(ordinary: F64, truth: Wide) -> F64 {
  error = relative_error(ordinary, truth)
  if error >= 1.0 { 0.0 } else { min(-error.log10(), full_digits) }
}

fn rounded_digits(ordinary: F64, truth: F64) -> Text {
  digits(ordinary, wide.from_float(truth)).to_fixed(1)
}

test rounded_digits {
  1.001, 1.0                     => "3.0"
  -2e-300, -2e-300               => "16.0"
  -0.0, 0.0                      => "16.0"
  1e-20, 0.0                     => "0.0"
  0.0, 1e-20                     => "0.0"
  F64.nan(), 1.0                 => "0.0"
  1.0, F64.infinity()            => "0.0"
  F64.infinity(), F64.infinity() => "16.0"
}
