// How the shadow decides an `if` or a `while`. It rounds too, so sides that are truly equal may
// differ a little in it, either way.
import ./numeral
import ./wide { Wide }

// A wide float holds this exactly.
const closeness = (numeral.parse("1e120") else panic("it's a number")).wide()
const tiny = (numeral.parse("1e-120") else panic("it's a number")).wide()

// Says if the nearest doubles to two sides show that neither rule below applies. Sides that count
// as equal may round to neighboring doubles, of which one may be 0 or infinite.
pub inline fn are_far_apart(left: F64, right: F64) -> Bool {
  (left - right).abs() > 1e-15 * (left.abs() + right.abs()) + 1e-119
}

// Finite sides count as equal if they differ by less than 1e-120 times the size of the larger.
// Near that limit, neither the gap nor its product is rounded.
pub fn count_as_equal(left: Wide, right: Wide) -> Bool {
  claim if are_far_apart(left.to_float(), right.to_float()) { not result }

  if left.kind is not :finite or right.kind is not :finite { return false }
  if are_far_apart(left.to_float(), right.to_float()) { return false }
  scaled_gap = left.subtract(right).abs().multiply(closeness)
  scaled_gap.compare(left.abs()) == -1 or scaled_gap.compare(right.abs()) == -1
}

// A side of 0 gives no size to go by. If the other is this small, it may truly be 0 too.
pub fn are_too_close_to_call(left: Wide, right: Wide) -> Bool {
  claim if are_far_apart(left.to_float(), right.to_float()) { not result }

  if (left.kind is :zero) == (right.kind is :zero) { return false }
  if are_far_apart(left.to_float(), right.to_float()) { return false }
  left.abs().compare(tiny) == -1 and right.abs().compare(tiny) == -1
}
