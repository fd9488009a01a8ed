// The numbers of a table, in eight bytes each. A decimal of up to 15 digits is just what its double
// prints as, so the double is enough to find its wide value again.
import ./numeral { Numeral }
import ./rounding
import ./wide { Wide }

// Each number is unscaled[at] × scale + zero, so a rescaled table shares its model's memory. Adding
// -0 changes nothing, and adding 0 drops the sign of a zero, as printing it would.
pub type Numbers {
  pub readonly unscaled: Frozen<List<F64>>,
  pub readonly scale: F64 = 1.0,
  pub readonly zero: F64 = -0.0,
  pub readonly is_whole: Bool,  // if they're all written as whole numbers
  largest: F64,
  long: Frozen<Map<Size, Wide>>?,  // those that aren't what their doubles print as
}

pub inline fn Numbers.size(self) -> Size { @unscaled.size }

pub inline fn Numbers.ordinary(self, at: Size) -> F64 { @unscaled[at] * @scale + @zero }

// Returns the nearest double to the value that it sets.
pub inline fn Numbers.read_into(self, edit value: Wide, at: Size) -> F64 {
  claim identical(result, rounding.double_of(value))

  if @long is some(long) and long.get(at) is some(found) { return value.set(found) }
  numeral.set_as_printed(edit value, @ordinary(at))
}

pub simd fn Numbers.wide(self, at: Size) -> Wide {
  var value = wide.zero
  _ = @read_into(edit value, at)
  value
}

// Returns the number if it's exactly a whole one, other than -0, and less than 2^29 in size.
pub inline fn Numbers.small_whole(self, at: Size) -> Int? {
  value = @ordinary(at)
  if value != value.trunc() { return none }
  whole = try value.to_int(-max_small_whole, max_small_whole)
  is_long = @long is some(long) and long.has(at)
  if F64(whole).bits() == value.bits() and not is_long { whole } else { none }
}

pub const max_small_whole = (1 << 29) - 1

// Returns true if the two only differ in scale.
pub simd fn Numbers.has_model_of(self, other: Numbers) -> Bool {
  (own, others) = (@unscaled.value, other.unscaled.value)
  if own.size != others.size { return false }
  var differences: u64 = 0
  for at in 0..own.size { differences |= own[at].bits() ^ others[at].bits() }
  differences == 0
}

pub fn Numbers.list(self) -> List<F64> { List.filled_by(@size(), at => @ordinary(at)) }

// Returns the numbers that the products print as. One at the very top of a double's range can't
// grow, and stays as it is. The factor is near 1, so none is too small.
pub fn Numbers.scaled(self, factor: F64) -> Numbers {
  if @scale == 1.0 and (@largest * factor).is_finite() {
    return Numbers { ..self, scale: factor, zero: 0.0, is_whole: false, long: none }
  }

  var builder = Builder.new()
  for at in 0..@size() {
    product = @ordinary(at) * factor + 0.0
    if product.is_finite() {
      builder.push(product)
    } else {
      builder.push_long(@ordinary(at), @wide(at))
    }
  }

  builder.is_whole = false
  builder.finished()
}

pub type Builder {
  values: List<F64> = [],
  is_whole: Bool = true,
  largest: F64 = 0.0,
  long: Map<Size, Wide> = Map(),
}

pub fn Builder.new() -> Builder { Builder {} }

// `ordinary` is the double that's nearest to the text.
pub fn Builder.add(edit self, text: Str, ordinary: F64) {
  @is_whole = @is_whole and text.to_int() is not none
  is_short = text.size <= 15 and ordinary.abs() >= F64.smallest_normal()
  if is_short or ordinary == 0.0 or text == "{ordinary}" { return @push(ordinary) }
  @push_long(ordinary, (numeral.parse(text) else panic("it has a nearest double")).wide())
}

inline fn Builder.push(edit self, ordinary: F64) {
  @values.push(ordinary)
  if ordinary.abs() > @largest { @largest = ordinary.abs() }
}

fn Builder.push_long(edit self, ordinary: F64, value: Wide) {
  var printed = wide.zero
  _ = numeral.set_as_printed(edit printed, ordinary)
  if value != printed { @long[@values.size] = value }
  @push(ordinary)
}

pub fn Builder.finished(take self) -> Numbers {
  Builder { values, is_whole, largest, long } = take self
  Numbers {
    unscaled: Frozen.of(values),
    is_whole,
    largest,
    long: if long.is_empty() { none } else { Frozen.of(long) },
  }
}

pub fn single(number: Numeral) -> Numbers {
  var builder = Builder.new()
  builder.add(number.text, number.ordinary())
  builder.finished()
}

// A number that no digits can give, from the wide float that's nearest to it.
pub fn irrational(value: Wide) -> Numbers {
  var builder = Builder { is_whole: false }
  builder.push_long(value.to_float(), value)
  builder.finished()
}
