// Sums as flat lists of signed terms, which can be reordered or canceled.
import ./expr { Expr }

pub data Term { is_negative: Bool, value: Expr }

pub fn is_sum(expression: Expr) -> Bool { expression.head is :apply(:add | :subtract | :negate) }

// Zeros are left out.
pub fn split(sum: Expr, is_negative: Bool = false) -> List<Term> {
  match sum.head {
    :apply(:add) => split(sum.parts[0], is_negative) + split(sum.parts[1], is_negative)
    :apply(:subtract) => split(sum.parts[0], is_negative) + split(sum.parts[1], not is_negative)
    :apply(:negate) => split(sum.parts[0], not is_negative)
    else => if sum == expr.zero() { [] } else { [Term { is_negative, value: sum }] }
  }
}

// Adds the terms from left to right.
pub fn join(terms: [Term]) -> Expr {
  [first, ..] = terms else return expr.zero()
  var sum = if first.is_negative { expr.unary(:negate, first.value) } else { first.value }
  for term in terms[1..] {
    sum = expr.binary(if term.is_negative { :subtract } else { :add }, sum, term.value)
  }

  sum
}

// Removes each pair of terms that are equal and opposite.
pub fn canceled(terms: [Term]) -> List<Term> {
  var kept = List<Term>()
  for term in terms {
    opposite =
      kept.find_where(other => other.is_negative != term.is_negative and other.value == term.value)
    if opposite is some(at) { _ = kept.remove(at) } else { kept.push(term) }
  }

  kept
}

// Moves two terms to the front, so that they meet before anything else is added. A positive one
// goes first, which makes the pair a plain difference that other rules can match.
fn paired(terms: [Term], first: Size, second: Size) -> List<Term> {
  require first < second < terms.size

  pair: List<Term> = if terms[first].is_negative {
    [terms[second], terms[first]]
  } else {
    [terms[first], terms[second]]
  }

  pair + terms[..first] + terms[first + 1..second] + terms[second + 1..]
}

// A longer sum has too many pairs to try each.
const max_paired_terms = 10

// Returns other orders in which to add up a sum.
pub fn reorderings(sum: Expr) -> List<Expr> {
  terms = split(sum)
  if terms.size < 3 { return [] }

  half = terms.size / 2
  var orders: List<Expr> = [
    join(terms.reversed()),
    expr.binary(:add, join(terms[..half]), join(terms[half..])),
  ]

  if terms.size <= max_paired_terms {
    for second in 1..terms.size {
      for first in 0..second { orders.push(join(paired(terms, first, second))) }
    }
  }

  orders
}
