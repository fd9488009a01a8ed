// Splits a value's error among the roundings that caused it.
//
// An operation's error is its own rounding plus a multiple of each operand's error. So each value
// carries a list of signed shares, one for each place in the formula whose rounding has reached it,
// and the shares add up to its error. All passes of a loop add to the same share.
import ./culprits { Magnification, Share, Suspect, max_suspects }
import ./effects { Effect }
import ./program { SiteId }

// When a value has more shares than this, the smallest are pooled into one that has no single
// origin.
pub const max_shares = 32
pub const pooled: SiteId = u32.max_value()

// The latest places in the formula are never pooled, however small their shares. The older shares
// are often common to both sides of a coming subtraction, which leaves only these.
const spared_shares = 8

// The shares are in order of their origins, so that two lists can be merged in one pass.
pub type Blame {
  pub readonly shares: List<Share> = [],
  suspects: List<Suspect> = [],
  scale: F64 = 1.0,  // 1 over the size of the true value
}
  // However long a loop runs, what's kept about a value has a fixed limit.
  claim @shares.size <= max_shares and @suspects.size <= 2 * max_shares * max_suspects
  // No place has two shares, and no share is infinite or undefined.
  claim is_in_order(@shares)
  claim every share in @shares { share.amount.is_finite() }

spec fn is_in_order(shares: [Share]) -> Bool {
  every later in 0..shares.size {
    every earlier in 0..later { shares[earlier].origin < shares[later].origin }
  }
}

pub fn empty() -> Blame { Blame {} }

// Makes this the blame for a value that has no error yet.
pub fn Blame.reset(edit self, value: F64) {
  @shares.clear()
  @suspects.clear()
  @scale = 1.0 / value.abs()
}

// Like an assignment, but it reuses the list's memory.
pub fn Blame.copy_from(edit self, other: Blame) {
  @shares.clear()
  @shares.extend(other.shares)
  @suspects.clear()
  @suspects.extend(other.suspects)
  @scale = other.scale
}

inline fn Blame.relative(self, amount: F64) -> F64 { amount.abs() * @scale }

// Returns how many roundings of the value it would take to make one of its shares.
pub fn Blame.roundings_in(self, share: Share) -> F64 {
  @relative(share.amount) / culprits.unit_roundoff
}

// Returns the subtraction or call that did the most to magnify one of its shares.
pub fn Blame.culprit(self, share: Share) -> Magnification? {
  share.culprit(@suspects, @relative(share.amount))
}

// Sets this to left × left_weight + right × right_weight, for a step whose true result is `value`.
pub inline fn Blame.combine(
  edit self,
  left: Blame,
  left_weight: F64,
  right: Blame,
  right_weight: F64,
  value: F64 = 1.0,
  magnification: Magnification? = none,
) {
  @scale = 1.0 / value.abs()
  passage = Passage { magnification, scale: @scale }
  merge(edit @shares, edit @suspects, passage, left, left_weight, right, right_weight)
  pool_smallest(edit @shares)
}

// What a step may do to the size of a share, and the scale of its result.
data Passage { magnification: Magnification?, scale: F64 }

// The amount of a place's share, if it has one.
spec fn amount_in(shares: [Share], origin: SiteId) -> F64? {
  opaque

  shares.first_where(share => share.origin == origin)?.amount
}

spec fn weighted(left: F64?, left_weight: F64, right: F64?, right_weight: F64) -> F64? {
  amount = match (left, right) {
    (some(first), some(second)) => first * left_weight + second * right_weight
    (some(first), none) => first * left_weight
    (none, some(second)) => second * right_weight
    (none, none) => 0.0
  }

  if amount != 0.0 and amount.is_finite() { amount } else { none }
}

inline fn merge(
  edit shares: List<Share>,
  edit suspects: List<Suspect>,
  passage: Passage,
  left: Blame,
  left_weight: F64,
  right: Blame,
  right_weight: F64,
) {
  // Each place's share is the weighted total of what it had, so none is lost or counted twice.
  claim every origin: SiteId {
    identical(
      amount_in(shares, origin),
      weighted(
        amount_in(left.shares, origin),
        left_weight,
        amount_in(right.shares, origin),
        right_weight,
      ),
    )
  }

  claim is_in_order(shares) and every share in shares { share.amount.is_finite() }
  claim suspects.size <= (left.shares.size + right.shares.size) * max_suspects

  shares.clear()
  suspects.clear()
  proof no_amounts()
  var at = 0, other_at = 0
  while at < left.shares.size or other_at < right.shares.size {
    spec next = min(origin_at(left.shares, at), origin_at(right.shares, other_at))

    invariant 0 <= at <= left.shares.size and 0 <= other_at <= right.shares.size
    invariant suspects.size <= (at + other_at) * max_suspects
    invariant origin_at(left.shares, at - 1) < next and origin_at(right.shares, other_at - 1) < next
    invariant is_in_order(shares)
      and every share in shares { share.amount.is_finite() and share.origin < next }
    invariant every origin: SiteId {
      identical(
        amount_in(shares, origin),
        if origin >= next {
          none
        } else {
          weighted(
            amount_in(left.shares, origin),
            left_weight,
            amount_in(right.shares, origin),
            right_weight,
          )
        },
      )
    }

    proof {
      amounts_near(left.shares, at)
      amounts_near(right.shares, other_at)
    }

    (first, second) = (origin_at(left.shares, at), origin_at(right.shares, other_at))
    if first < second {
      (share, had) = (left.shares[at].times(left_weight), left.shares[at].amount)
      push_share(edit shares, edit suspects, passage, left, had, share)
      at += 1
    } else if second < first {
      (share, had) = (right.shares[other_at].times(right_weight), right.shares[other_at].amount)
      push_share(edit shares, edit suspects, passage, right, had, share)
      other_at += 1
    } else {
      (share, other) = (left.shares[at], right.shares[other_at])
      (own, others) = (share.times(left_weight), other.times(right_weight))
      if others.outweighs(own) {
        push_share(edit shares, edit suspects, passage, right, other.amount, own.plus(others))
      } else {
        push_share(edit shares, edit suspects, passage, left, share.amount, own.plus(others))
      }

      (at, other_at) = (at + 1, other_at + 1)
    }

    proof {
      amounts_near(left.shares, at)
      amounts_near(right.shares, other_at)
    }
  }
}

// Beyond either end of the list, it's beyond any origin.
inline fn origin_at(shares: [Share], at: Int) -> Int {
  if at < 0 { -1 } else if at < shares.size { shares[at].origin } else { 1 << 32 }
}

proof fn no_amounts() {
  claim every origin: SiteId { amount_in([], origin) is none }
}

proof fn amounts_near(shares: [Share], at: Size) {
  require is_in_order(shares), at <= shares.size

  claim if at < shares.size {
    identical(amount_in(shares, shares[at].origin), shares[at].amount)
  }

  claim every origin: SiteId {
    if origin_at(shares, at - 1) < origin < origin_at(shares, at) {
      amount_in(shares, origin) is none
    }
  }
}

// Takes a share through a step, before which its amount in the operand was `had`. One that's now
// too large for a double can't be followed any further, and becomes untraced.
inline fn push_share(
  edit shares: List<Share>,
  edit suspects: List<Suspect>,
  passage: Passage,
  operand: Blame,
  had: F64,
  share: Share,
) {
  proved require is_in_order(shares)
    and every earlier in shares { earlier.origin < share.origin and earlier.amount.is_finite() }
  claim is_in_order(shares)
    and every each in shares { each.origin <= share.origin and each.amount.is_finite() }
  claim every origin: SiteId {
    identical(
      amount_in(shares, origin),
      if origin == share.origin and share.amount != 0.0 and share.amount.is_finite() {
        share.amount
      } else {
        amount_in(old shares, origin)
      },
    )
  }

  if share.amount == 0.0 or not share.amount.is_finite() { return }
  (before, after) = (operand.relative(had), share.amount.abs() * passage.scale)
  shares.push(share.passed(operand.suspects, edit suspects, passage.magnification, before, after))
}

inline fn pool_smallest(edit shares: List<Share>) {
  proved require is_in_order(shares) and every share in shares { share.amount.is_finite() }
  claim shares.size <= max_shares
    and is_in_order(shares)
    and every share in shares { share.amount.is_finite() }
  claim if old shares.size <= max_shares { identical(shares, old shares) }

  if shares.size <= max_shares { return }
  if shares[shares.size - 1].origin != pooled {
    shares.push(Share { origin: pooled, amount: 0.0, peak: 0.0 })
  }

  while shares.size > max_shares {
    invariant is_in_order(shares) and every each in shares { each.amount.is_finite() }

    var smallest = 0, least = F64.infinity()
    for at in 0..shares.size - 1 - spared_shares {
      if shares[at].amount.abs() < least { (smallest, least) = (at, shares[at].amount.abs()) }
    }

    share = shares.remove(smallest)
    edit pool = shares[shares.size - 1]
    pool = pool.pooling(share)
  }
}

pub fn Blame.add_rounding(edit self, origin: SiteId, amount: F64) {
  if amount == 0.0 or not amount.is_finite() { return }
  new = Share { origin, amount, peak: @relative(amount) }
  at = @shares.partition_point(share => share.origin < origin)
  if at < @shares.size and @shares[at].origin == origin {
    edit share = @shares[at]
    share = share.rounded_again(new)
  } else {
    @shares.insert(at, new)
    pool_smallest(edit @shares)
  }
}

// Sets this to the blame for the result of the operation at `site`, from that for its operands.
pub inline fn Blame.set_to_result(
  edit self,
  site: SiteId,
  effect: Effect,
  left: Blame,
  right: Blame,
) {
  (left_weight, right_weight) = effect.weights
  @combine(left, left_weight, right, right_weight, effect.value, effect.magnification)
  @add_rounding(site, effect.rounding)
}
