// Splits a value's error among the roundings that caused it.
//
// An operation's error is its own rounding plus a multiple of each operand's error. So each value
// carries a list of signed shares, one for each place in the formula whose rounding has reached it,
// and the shares add up to its error. All passes of a loop add to the same share.
import ./culprits { Addend, Cancellation, History, Suspect, max_suspects }
import ./program { Arithmetic, SiteId }
import ./quick_trig
import ./trig { Function, Unit }
import ./wide { Wide }

// When a value has more shares than this, the smallest are pooled into one that has no single
// origin.
pub const max_shares = 32
pub const pooled: SiteId = u32.max_value()

// The latest places in the formula are never pooled, however small their shares. The older shares
// are often common to both sides of a coming subtraction, which leaves only these.
const spared_shares = 8

pub data Share { origin: SiteId, amount: F64, history: History }

// The shares are in order of their origins, so that two lists can be merged in one pass.
pub type Blame {
  pub readonly shares: List<Share> = [],
  suspects: List<Suspect> = [],
  scale: F64 = 1.0,  // 1 over the size of the true value
}
  // However long a loop runs, what's kept about a value has a fixed limit.
  claim @shares.size <= max_shares and @suspects.size <= 2 * max_shares * max_suspects
  // No place has two shares, and no share is infinite or undefined.
  claim is_in_order(@shares)
  claim every share in @shares { share.amount.is_finite() }

spec fn is_in_order(shares: [Share]) -> Bool {
  every later in 0..shares.size {
    every earlier in 0..later { shares[earlier].origin < shares[later].origin }
  }
}

pub fn empty() -> Blame { Blame {} }

// Makes this the blame for a value that has no error yet.
pub fn Blame.reset(edit self, value: F64) {
  @shares.clear()
  @suspects.clear()
  @scale = 1.0 / value.abs()
}

// Like an assignment, but it reuses the list's memory.
pub fn Blame.copy_from(edit self, other: Blame) {
  @shares.clear()
  @shares.extend(other.shares)
  @suspects.clear()
  @suspects.extend(other.suspects)
  @scale = other.scale
}

inline fn Blame.relative(self, amount: F64) -> F64 { amount.abs() * @scale }

// Returns how many roundings of the value it would take to make one of its shares.
pub fn Blame.roundings_in(self, share: Share) -> F64 {
  @relative(share.amount) / culprits.unit_roundoff
}

// Returns the subtraction or call that did the most to magnify one of its shares.
pub fn Blame.culprit(self, share: Share) -> Cancellation? {
  share.history.culprit(@suspects, @relative(share.amount))
}

// Sets this to left × left_weight + right × right_weight, for a step whose true result is `value`.
pub inline fn Blame.combine(
  edit self,
  left: Blame,
  left_weight: F64,
  right: Blame,
  right_weight: F64,
  value: F64 = 1.0,
  step: Cancellation = Cancellation {},
) {
  @scale = 1.0 / value.abs()
  passage = Passage { step, scale: @scale }
  merge(edit @shares, edit @suspects, passage, left, left_weight, right, right_weight)
  pool_smallest(edit @shares)
}

// A step, and the scale of its result.
data Passage { step: Cancellation, scale: F64 }

// The amount of a place's share, if it has one.
spec fn amount_in(shares: [Share], origin: SiteId) -> F64? {
  opaque

  shares.first_where(share => share.origin == origin)?.amount
}

spec fn weighted(left: F64?, left_weight: F64, right: F64?, right_weight: F64) -> F64? {
  amount = match (left, right) {
    (some(first), some(second)) => first * left_weight + second * right_weight
    (some(first), none) => first * left_weight
    (none, some(second)) => second * right_weight
    (none, none) => 0.0
  }

  if amount != 0.0 and amount.is_finite() { amount } else { none }
}

inline fn merge(
  edit shares: List<Share>,
  edit suspects: List<Suspect>,
  passage: Passage,
  left: Blame,
  left_weight: F64,
  right: Blame,
  right_weight: F64,
) {
  // Each place's share is the weighted total of what it had, so none is lost or counted twice.
  claim every origin: SiteId {
    identical(
      amount_in(shares, origin),
      weighted(
        amount_in(left.shares, origin),
        left_weight,
        amount_in(right.shares, origin),
        right_weight,
      ),
    )
  }

  claim is_in_order(shares) and every share in shares { share.amount.is_finite() }
  claim suspects.size <= (left.shares.size + right.shares.size) * max_suspects

  shares.clear()
  suspects.clear()
  proof no_amounts()
  var at = 0, other_at = 0
  while at < left.shares.size or other_at < right.shares.size {
    spec next = min(origin_at(left.shares, at), origin_at(right.shares, other_at))

    invariant 0 <= at <= left.shares.size and 0 <= other_at <= right.shares.size
    invariant suspects.size <= (at + other_at) * max_suspects
    invariant origin_at(left.shares, at - 1) < next and origin_at(right.shares, other_at - 1) < next
    invariant is_in_order(shares)
      and every share in shares { share.amount.is_finite() and share.origin < next }
    invariant every origin: SiteId {
      identical(
        amount_in(shares, origin),
        if origin >= next {
          none
        } else {
          weighted(
            amount_in(left.shares, origin),
            left_weight,
            amount_in(right.shares, origin),
            right_weight,
          )
        },
      )
    }

    proof {
      amounts_near(left.shares, at)
      amounts_near(right.shares, other_at)
    }

    (first, second) = (origin_at(left.shares, at), origin_at(right.shares, other_at))
    if first < second {
      share = left.shares[at]
      push_share(edit shares, edit suspects, passage, left, share, share.amount * left_weight)
      at += 1
    } else if second < first {
      share = right.shares[other_at]
      push_share(edit shares, edit suspects, passage, right, share, share.amount * right_weight)
      other_at += 1
    } else {
      (share, other) = (left.shares[at], right.shares[other_at])
      (own, others) = (share.addend(left_weight), other.addend(right_weight))
      amount = own.amount + others.amount
      if others.outweighs(own) {
        joined = Share { ..other, history: others.joined_by(own) }
        push_share(edit shares, edit suspects, passage, right, joined, amount)
      } else {
        joined = Share { ..share, history: own.joined_by(others) }
        push_share(edit shares, edit suspects, passage, left, joined, amount)
      }

      (at, other_at) = (at + 1, other_at + 1)
    }

    proof {
      amounts_near(left.shares, at)
      amounts_near(right.shares, other_at)
    }
  }
}

inline fn Share.addend(self, weight: F64) -> Addend {
  Addend { amount: @amount * weight, history: @history }
}

// Beyond either end of the list, it's beyond any origin.
inline fn origin_at(shares: [Share], at: Int) -> Int {
  if at < 0 { -1 } else if at < shares.size { shares[at].origin } else { 1 << 32 }
}

proof fn no_amounts() {
  claim every origin: SiteId { amount_in([], origin) is none }
}

proof fn amounts_near(shares: [Share], at: Size) {
  require is_in_order(shares), at <= shares.size

  claim if at < shares.size {
    identical(amount_in(shares, shares[at].origin), shares[at].amount)
  }

  claim every origin: SiteId {
    if origin_at(shares, at - 1) < origin < origin_at(shares, at) {
      amount_in(shares, origin) is none
    }
  }
}

// Takes an operand's share through a step, which leaves it this amount. One that's too large for a
// double can't be followed any further, and becomes untraced.
inline fn push_share(
  edit shares: List<Share>,
  edit suspects: List<Suspect>,
  passage: Passage,
  operand: Blame,
  share: Share,
  amount: F64,
) {
  proved require is_in_order(shares)
    and every earlier in shares { earlier.origin < share.origin and earlier.amount.is_finite() }
  claim is_in_order(shares)
    and every each in shares { each.origin <= share.origin and each.amount.is_finite() }
  claim every origin: SiteId {
    identical(
      amount_in(shares, origin),
      if origin == share.origin and amount != 0.0 and amount.is_finite() {
        amount
      } else {
        amount_in(old shares, origin)
      },
    )
  }

  if amount == 0.0 or not amount.is_finite() { return }
  (before, after) = (operand.relative(share.amount), amount.abs() * passage.scale)
  history = share.history.passed(operand.suspects, edit suspects, passage.step, before, after)
  shares.push(Share { origin: share.origin, amount, history })
}

// So does one that would make a total too large.
inline fn Share.add(edit self, amount: F64) {
  if (@amount + amount).is_finite() { @amount += amount }
}

inline fn pool_smallest(edit shares: List<Share>) {
  proved require is_in_order(shares) and every share in shares { share.amount.is_finite() }
  claim shares.size <= max_shares
    and is_in_order(shares)
    and every share in shares { share.amount.is_finite() }
  claim if old shares.size <= max_shares { identical(shares, old shares) }

  if shares.size <= max_shares { return }
  if shares[shares.size - 1].origin != pooled {
    shares.push(Share { origin: pooled, amount: 0.0, history: History { peak: 0.0 } })
  }

  while shares.size > max_shares {
    invariant is_in_order(shares) and every each in shares { each.amount.is_finite() }

    var smallest = 0, least = F64.infinity()
    for at in 0..shares.size - 1 - spared_shares {
      if shares[at].amount.abs() < least { (smallest, least) = (at, shares[at].amount.abs()) }
    }

    share = shares.remove(smallest)
    edit pool = shares[shares.size - 1]
    if share.amount.abs() > pool.amount.abs() { pool.history = share.history }
    pool.add(share.amount)
  }
}

pub fn Blame.add_rounding(edit self, origin: SiteId, amount: F64) {
  if amount == 0.0 or not amount.is_finite() { return }
  new = Share { origin, amount, history: History { peak: @relative(amount) } }
  at = @shares.partition_point(share => share.origin < origin)
  if at < @shares.size and @shares[at].origin == origin {
    edit share = @shares[at]
    share.history = share.addend(1.0).rounded_again(new.addend(1.0))
    share.add(amount)
  } else {
    @shares.insert(at, new)
    pool_smallest(edit @shares)
  }
}

// One value, and the double that's nearest to its shadow.
pub data Pair { ordinary: F64, shadow: F64 }

// Returns how much of each operand's error reaches the result c. These are slopes between the two
// values, and not derivatives at one of them, so they hold even when an operand has no digits left.
inline fn weights(kind: Arithmetic, a: Pair, b: Pair, c: Pair) -> (F64, F64) {
  match kind {
    :add => (1.0, 1.0)
    :subtract => (1.0, -1.0)
    :multiply => (b.ordinary / 2.0 + b.shadow / 2.0, a.ordinary / 2.0 + a.shadow / 2.0)
    :divide => (1.0 / b.ordinary, -c.shadow / b.ordinary)
    :negate => (-1.0, 0.0)
    :sqrt => (1.0 / (c.ordinary + c.shadow), 0.0)
    :abs => ((a.ordinary + a.shadow) / (c.ordinary + c.shadow), 0.0)
    :call(_, _) => panic("it takes `set_to_call`")
  }
}

// Returns how far the ordinary result c is from the exact result for its own operands.
inline fn rounding(kind: Arithmetic, a: F64, b: F64, c: F64) -> F64 {
  match kind {
    :add => rounding_of_sum(a, b, c)
    :subtract => rounding_of_sum(a, -b, c)
    :multiply => (-a).mul_add(b, c)
    :divide => c.mul_add(b, -a) / b
    :sqrt => if c == 0.0 { 0.0 } else { c.mul_add(c, -a) / (2.0 * c) }
    :negate | :abs => 0.0
    :call(_, _) => panic("it takes `set_to_call`")
  }
}

inline fn rounding_of_sum(a: F64, b: F64, c: F64) -> F64 {
  if a.abs() >= b.abs() { (c - a) - b } else { (c - b) - a }
}

// Sets this to the blame for an operation's result. The pairs are its two operands and its result.
pub inline fn Blame.set_to_result(
  edit self,
  kind: Arithmetic,
  site: SiteId,
  pairs: [Pair; 3],
  left: Blame,
  right: Blame,
) {
  (a, b, c) = (pairs[0], pairs[1], pairs[2])
  (left_weight, right_weight) = weights(kind, a, b, c)
  var step = Cancellation { site, left: a.ordinary, right: b.ordinary * right_weight }
  if kind is :add | :subtract {
    step.gain = max(a.shadow.abs(), b.shadow.abs()) / c.shadow.abs()
  }

  @combine(left, left_weight, right, right_weight, c.shadow, step)
  @add_rounding(site, rounding(kind, a.ordinary, b.ordinary, c.ordinary))
}

// One value, and the whole of its shadow.
pub data WidePair { ordinary: F64, shadow: Wide }

// Sets this to the blame for a call's result c, from that for its operand a.
pub fn Blame.set_to_call(
  edit self,
  function: Function,
  unit: Unit,
  site: SiteId,
  a: WidePair,
  c: WidePair,
  earlier: Blame,
) {
  given = wide.from_float(a.ordinary)
  unrounded = if given == a.shadow { c.shadow } else { trig.in_wide(function, unit, given) }
  (rise, run) = (unrounded.subtract(c.shadow), given.subtract(a.shadow))

  // The slope between the two values passes on the whole error, however large. If they're so close
  // that it would be lost in the shadow's rounding, the derivative halfway between is as good.
  weight = if is_slight(rise, c.shadow, 400) and is_slight(run, wide.from_float(1.0), 200) {
    derivative_below(function, unit, a.ordinary, run.to_float() / 2.0)
  } else {
    rise.divide(run).to_float()
  }

  gain = (weight * a.shadow.divide(c.shadow).to_float()).abs()
  step = Cancellation { site, gain, left: a.ordinary }
  @combine(earlier, weight, earlier, 0.0, c.shadow.to_float(), step)
  @add_rounding(site, unrounded.shortfall(c.ordinary))
}

fn is_slight(part: Wide, whole: Wide, bits: Int) -> Bool {
  part.kind is :zero or part.divide(whole).to_float().abs() < (1.0).ldexp(-bits)
}

// Returns how many times larger a call makes a slight relative error in its operand.
pub fn gain_of_call(function: Function, unit: Unit, a: F64) -> F64 {
  (derivative(function, unit, a) * a / quick_trig.in_double(function, unit, a)).abs()
}

// In degrees, `a` can be the very crest of a wave. A gap that's too slight to change a double then
// makes all of the slope.
fn derivative_below(function: Function, unit: Unit, a: F64, gap: F64) -> F64 {
  slope = derivative(function, unit, a - gap)
  is_on_crest = function is :sin | :cos and slope == 0.0 and a - gap == a
  if not is_on_crest { return slope }
  quick_trig.in_double(function, unit, a) * unit.in_radians.powi(2) * gap
}

fn derivative(function: Function, unit: Unit, a: F64) -> F64 {
  size = unit.in_radians
  match function {
    :sin => quick_trig.in_double(:cos, unit, a) * size
    :cos => -quick_trig.in_double(:sin, unit, a) * size
    :tan => (1.0 + quick_trig.in_double(:tan, unit, a).powi(2)) * size
    :asin => 1.0 / ((1.0 - a) * (1.0 + a)).sqrt() / size
    :acos => -1.0 / ((1.0 - a) * (1.0 + a)).sqrt() / size
    :atan => 1.0 / (1.0 + a * a) / size
  }
}
