// Finds the subtraction or call that did the most to magnify a share of an error.
//
// A share's size is its amount over that of the value which has it, and a step's gain is how many
// times larger it makes that. So `x * 1.0001 - x` has none for an error that x already had. A step
// is only charged if it takes the size past its peak, which is the most that it has been. Say that
// x is 1, with a share of 1e-16:
//
//   Step            Value    Size     Peak     What becomes of the share's suspects
//   a = x - 0.999   0.001    1e-13    1e-13    This step is one, with a gain of 1,000.
//   b = a + 0.099   0.1      1e-15    1e-13    The share is diluted, but is still large.
//   c = b - 0.099   0.001    1e-13    1e-13    It only gets back to its peak, so this isn't one.
//   d = c + 5       5.001    2e-17    1e-16    It's as small as it began, so the first is forgiven.
import ./program { SiteId }
import ./trig { Function, Unit }

// The most that one rounding to a double can change a number by, relative to its size.
pub const unit_roundoff = F64.epsilon() / 2.0

// A cancellation or a call isn't named unless it made a share this many times larger.
pub const notable_factor = 4.0

// A sum or a call, with the numbers that the ordinary run gave it. A subtraction is a sum with its
// right side negated.
pub type Step =
  | sum(site: SiteId, left: F64, right: F64)
  | call(site: SiteId, Function, Unit, operand: F64)

pub inline fn Step.site(self) -> SiteId {
  match self {
    :sum(site, _, _) | :call(site, _, _, _) => site
  }
}

// A step that made a relative error `gain` times larger.
pub data Magnification { step: Step, gain: F64 }

pub inline fn magnification(step: Step, gain: F64) -> Magnification? {
  if gain > 1.0 { Magnification { step, gain } } else { none }
}

// A place that has magnified a share. A running total may cancel a little in each pass.
pub data Suspect {
  strongest_pass: Magnification,
  gain: F64,   // the product of all its passes' gains
  start: F64,  // the share's peak before the first of them
}

// This leaves room for the strongest so far, and for a loop in which seven take turns.
pub const max_suspects = 8

// The part of a value's error that one place in the formula has caused, and what has happened to
// it. All the passes of a loop add to the same share, so it may be made of many parts, and two
// fractions of its amount allow for that:
//
// - A place that rounds a total by 1e-16 in each of 1,000 passes has a share of 1e-13, though
//   nothing has magnified it. Only the largest rounding is `counted` toward its size, so that's
//   0.001.
// - A sum of terms with shares of 60, 30 and 10 can keep the suspects of just one. It keeps those
//   of the largest, so `leading` is 0.6. A fourth term takes over if it has more than 60, and
//   doesn't have to outweigh the whole 100.
//
// Most shares have few suspects or none, so a value keeps those of all its shares in one list. This
// share's are from `first` to `end`, with the earliest first. They fill the gap after `origin`,
// which keeps a share to 32 bytes.
pub data Share {
  origin: SiteId,
  first: u16 = 0,
  end: u16 = 0,
  amount: F64,
  peak: F64,
  counted: F32 = 1.0,
  leading: F32 = 1.0,
} where first <= end <= first + max_suspects

pub inline fn Share.times(self, weight: F64) -> Share { Share { ..self, amount: @amount * weight } }

inline fn Share.counted_amount(self) -> F64 { @amount.abs() * @counted }
inline fn Share.leading_amount(self) -> F64 { @amount.abs() * @leading }

// The fractions are rounded, so parts that are this near are a tie, which the earlier wins.
pub inline fn Share.outweighs(self, earlier: Share) -> Bool {
  @leading_amount() > 1.001 * earlier.leading_amount()
}

inline fn fraction(part: F64, whole: F64) -> F32 { F32(min(part / whole.abs(), 1.0)) }

// Adds the same place's share of the other operand. The total has the history of the one that
// leads.
pub inline fn Share.plus(self, later: Share) -> Share {
  (leader, total) = (if later.outweighs(self) { later } else { self }, @amount + later.amount)
  gross = @amount.abs() + later.amount.abs()
  Share {
    ..leader,
    amount: total,
    counted: fraction(@counted_amount() + later.counted_amount(), gross),
    leading: fraction(leader.leading_amount(), total),
  }
}

// Adds a new rounding at the same place.
pub inline fn Share.rounded_again(self, later: Share) -> Share {
  (leader, total) = (if later.outweighs(self) { later } else { self }, @amount + later.amount)
  Share {
    ..leader,
    amount: @grown_by(later.amount),
    counted: fraction(max(@counted_amount(), later.counted_amount()), total),
    leading: fraction(leader.leading_amount(), total),
  }
}

// Adds another place's share to a pool, which takes on its history if that's the larger.
pub inline fn Share.pooling(self, other: Share) -> Share {
  larger = if other.amount.abs() > @amount.abs() { other } else { self }
  Share { ..larger, origin: @origin, amount: @grown_by(other.amount) }
}

// An amount that would make the share too large for a double is left out, and becomes untraced.
inline fn Share.grown_by(self, amount: F64) -> F64 {
  if (@amount + amount).is_finite() { @amount + amount } else { @amount }
}

// Returns the share after a step that takes its amount from `before` to `after` times its value's,
// and adds its suspects to the result's list. `most` is the most that the step can have magnified
// any share by.
pub inline fn Share.passed(
  self,
  earlier: [Suspect],
  edit suspects: List<Suspect>,
  most: Magnification?,
  before: F64,
  after: F64,
) -> Share {
  claim suspects.size <= old suspects.size + max_suspects

  (old_size, new_size, first) = (before * @counted, after * @counted, u16(suspects.size))
  var peak = @peak, kept = earlier[@first..@end]
  if @is_forgiven(kept, old_size) { (peak, kept) = (kept[0].start, kept[..0]) }
  for suspect in kept { suspects.push(suspect) }
  if old_size > peak { peak = old_size }
  if most is some(whole) and new_size > peak {
    gain = min(whole.gain, gain_past(peak, old_size, new_size))
    charge(edit suspects, kept, Magnification { ..whole, gain }, peak)
    peak = new_size
  }

  Share { ..self, peak, first, end: u16(suspects.size) }
}

// The gain of a step that takes a share past its peak. If it does little more than undo a dilution,
// only the rest counts. With a peak of 100, going from 1 to 200 is a gain of 2, but going from 1 to
// 500 is one of 500.
inline fn gain_past(peak: F64, old_size: F64, new_size: F64) -> F64 {
  new_size / if new_size < notable_factor * peak { peak } else { old_size }
}

// A share's suspects are forgiven once the value has grown enough to make it small again. That's
// not notably larger than it was before the first of them, or than one rounding.
//
// It also has to have fallen to under half its peak. A loop that gains 1% in each pass leaves it
// small for over a hundred passes, and would otherwise be forgiven after every one.
inline fn Share.is_forgiven(self, own: [Suspect], size: F64) -> Bool {
  earliest = own.first() else return false
  has_fallen = 2.0 * size < @peak
  has_fallen and size < notable_factor * max(earliest.start, unit_roundoff)
}

// Charges a pass to its place. The list ends with a copy of the share's `own` suspects.
inline fn charge(edit suspects: List<Suspect>, own: [Suspect], pass: Magnification, peak: F64) {
  (first, site) = (suspects.size - own.size, pass.step.site())
  if own.find_where(each => each.strongest_pass.step.site() == site) is some(at) {
    edit suspect = suspects[first + at]
    suspect.gain = own[at].gain * pass.gain
    if pass.gain > own[at].strongest_pass.gain { suspect.strongest_pass = pass }
    return
  }

  // To make room, the earliest goes, unless it's the strongest.
  if own.size >= max_suspects {
    _ = suspects.remove(first + Int(own.find_max_by(each => each.gain) == 0))
  }

  suspects.push(Suspect { strongest_pass: pass, gain: pass.gain, start: peak })
}

// Returns the strongest suspect, for a share whose amount is now `relative` times its value's. One
// comes last if the value's growth has since undone its work. The gain is what's left of it.
pub fn Share.culprit(self, suspects: [Suspect], relative: F64) -> Magnification? {
  (own, size) = (suspects[@first..@end], relative * @counted)
  if @is_forgiven(own, size) { return none }
  strongest = try own.max_by(each => (size >= notable_factor * each.start, each.gain))
  Magnification { ..strongest.strongest_pass, gain: min(strongest.gain, size / strongest.start) }
}
