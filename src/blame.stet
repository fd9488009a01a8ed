// Splits a value's error among the roundings that caused it.
//
// An operation's error is its own rounding plus a multiple of each operand's error. So each value
// carries a list of signed shares, one for each place in the formula whose rounding has reached it,
// and the shares add up to its error. All passes of a loop add to the same share.
import ./program { Arithmetic, SiteId }

// When a value has more shares than this, the smallest are pooled into one that has no single
// origin.
pub const max_shares = 32
pub const pooled: SiteId = u32.max_value()

// The latest places in the formula are never pooled, however small their shares. The older shares
// are often common to both sides of a coming subtraction, which leaves only these.
const spared_shares = 8

// The most that one rounding to a double can change a number by, relative to its size.
pub const unit_roundoff = F64.epsilon() / 2.0

// A sum, left + right, that was `gain` times smaller than its operands, and so made their relative
// errors that much larger. A gain of 1 stands for no cancellation.
pub data Cancellation { site: SiteId = 0, gain: F64 = 1.0, left: F64 = 0.0, right: F64 = 0.0 }

// `culprit` is the cancellation that did the most to magnify the share.
pub data Share { origin: SiteId, amount: F64, culprit: Cancellation = Cancellation {} }

// The shares are in order of their origins, so that two lists can be merged in one pass.
pub type Blame { pub readonly shares: List<Share> = [] }
  // However long a loop runs, what's kept about a value has a fixed limit.
  claim @shares.size <= max_shares

pub fn empty() -> Blame { Blame {} }

pub fn Blame.clear(edit self) { @shares.clear() }

// Like an assignment, but it reuses the list's memory.
pub fn Blame.copy_from(edit self, other: Blame) {
  @shares.clear()
  @shares.extend(other.shares)
}

// Sets this to left × left_weight + right × right_weight.
pub fn Blame.combine(edit self, left: Blame, left_weight: F64, right: Blame, right_weight: F64) {
  @shares.clear()
  var at = 0
  for share in left.shares {
    while at < right.shares.size and right.shares[at].origin < share.origin {
      push_scaled(edit @shares, right.shares[at], right_weight)
      at += 1
    }

    if at < right.shares.size and right.shares[at].origin == share.origin {
      other = right.shares[at]
      (first, second) = (share.amount * left_weight, other.amount * right_weight)
      larger = if first.abs() >= second.abs() { share } else { other }
      push_scaled(edit @shares, Share { ..larger, amount: first + second }, 1.0)
      at += 1
    } else {
      push_scaled(edit @shares, share, left_weight)
    }
  }

  for share in right.shares[at..] { push_scaled(edit @shares, share, right_weight) }
  pool_smallest(edit @shares)
}

// A share that's too large for a double can't be followed any further, and becomes untraced.
inline fn push_scaled(edit shares: List<Share>, share: Share, weight: F64) {
  amount = share.amount * weight
  if amount != 0.0 and amount.is_finite() { shares.push(Share { ..share, amount }) }
}

inline fn pool_smallest(edit shares: List<Share>) {
  if shares.size <= max_shares { return }
  if shares[shares.size - 1].origin != pooled { shares.push(Share { origin: pooled, amount: 0.0 }) }
  while shares.size > max_shares {
    var smallest = 0, least = F64.infinity()
    for at in 0..shares.size - 1 - spared_shares {
      if shares[at].amount.abs() < least { (smallest, least) = (at, shares[at].amount.abs()) }
    }

    share = shares.remove(smallest)
    edit pool = shares[shares.size - 1]
    if share.amount.abs() > pool.amount.abs() { pool.culprit = share.culprit }
    pool.amount += share.amount
  }
}

pub fn Blame.add_rounding(edit self, origin: SiteId, amount: F64) {
  if amount == 0.0 or not amount.is_finite() { return }
  at = @shares.partition_point(share => share.origin < origin)
  if at < @shares.size and @shares[at].origin == origin {
    @shares[at].amount += amount
  } else {
    @shares.insert(at, Share { origin, amount })
    pool_smallest(edit @shares)
  }
}

// Records that these shares have just been through a sum, whose true value is `total`.
pub fn Blame.pass_through(edit self, step: Cancellation, total: F64) {
  per_rounding = 1.0 / (total.abs() * unit_roundoff)
  for edit share in @shares {
    // A running total may cancel a little in each pass, so one site's gains are multiplied.
    if share.culprit.site == step.site {
      gain = share.culprit.gain * step.gain
      if step.gain > 1.0 { share.culprit = step }
      share.culprit.gain = gain
    } else if step.gain > share.culprit.gain {
      share.culprit = step
    }

    // A cancellation is forgiven once the value has grown enough to make the share small again.
    magnified = share.amount.abs() * per_rounding
    if magnified < share.culprit.gain { share.culprit.gain = magnified }
    if not share.culprit.gain > 1.0 { share.culprit.gain = 1.0 }
  }
}

// One value, and the double that's nearest to its shadow.
pub data Pair { ordinary: F64, shadow: F64 }

// Returns how much of each operand's error reaches the result c. These are slopes between the two
// values, and not derivatives at one of them, so they hold even when an operand has no digits left.
inline fn weights(kind: Arithmetic, a: Pair, b: Pair, c: Pair) -> (F64, F64) {
  match kind {
    :add => (1.0, 1.0)
    :subtract => (1.0, -1.0)
    :multiply => (b.ordinary / 2.0 + b.shadow / 2.0, a.ordinary / 2.0 + a.shadow / 2.0)
    :divide => (1.0 / b.ordinary, -c.shadow / b.ordinary)
    :negate => (-1.0, 0.0)
    :sqrt => (1.0 / (c.ordinary + c.shadow), 0.0)
    :abs => ((a.ordinary + a.shadow) / (c.ordinary + c.shadow), 0.0)
  }
}

// Returns how far the ordinary result c is from the exact result for its own operands.
inline fn rounding(kind: Arithmetic, a: F64, b: F64, c: F64) -> F64 {
  match kind {
    :add => rounding_of_sum(a, b, c)
    :subtract => rounding_of_sum(a, -b, c)
    :multiply => (-a).mul_add(b, c)
    :divide => c.mul_add(b, -a) / b
    :sqrt => if c == 0.0 { 0.0 } else { c.mul_add(c, -a) / (2.0 * c) }
    :negate | :abs => 0.0
  }
}

inline fn rounding_of_sum(a: F64, b: F64, c: F64) -> F64 {
  if a.abs() >= b.abs() { (c - a) - b } else { (c - b) - a }
}

// Sets this to the blame for an operation's result. The pairs are its two operands and its result.
pub inline fn Blame.set_to_result(
  edit self,
  kind: Arithmetic,
  site: SiteId,
  pairs: [Pair; 3],
  left: Blame,
  right: Blame,
) {
  (a, b, c) = (pairs[0], pairs[1], pairs[2])
  (left_weight, right_weight) = weights(kind, a, b, c)
  @combine(left, left_weight, right, right_weight)
  if kind is :add | :subtract {
    gain = max(a.shadow.abs(), b.shadow.abs()) / c.shadow.abs()
    @pass_through(
      Cancellation { site, gain, left: a.ordinary, right: b.ordinary * right_weight },
      c.shadow,
    )
  }

  @add_rounding(site, rounding(kind, a.ordinary, b.ordinary, c.ordinary))
}
