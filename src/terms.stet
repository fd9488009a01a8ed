// Sums as flat lists of signed terms, which can be reordered or canceled.
import ./expr { Expr }

pub data Term { is_negative: Bool, value: Expr }

pub fn is_sum(expression: Expr) -> Bool { expression.head is :apply(:add | :subtract | :negate) }

// How many more times a sum adds `part` than it subtracts it. Two sums are algebraically equal if
// this is the same for every part other than 0.
pub spec fn net_count(sum: Expr, part: Expr) -> Int {
  match sum.head {
    :apply(:add) => net_count(sum.parts[0], part) + net_count(sum.parts[1], part)
    :apply(:subtract) => net_count(sum.parts[0], part) - net_count(sum.parts[1], part)
    :apply(:negate) => -net_count(sum.parts[0], part)
    :number(number) if number.text == "0" => 0
    else => if identical(sum, part) { 1 } else { 0 }
  }
}

pub spec fn net_count_in(terms: [Term], part: Expr) -> Int {
  terms.sum(term => if term.is_negative {
    -net_count(term.value, part)
  } else {
    net_count(term.value, part)
  })
}

// Zeros are left out.
pub fn split(sum: Expr, is_negative: Bool = false) -> List<Term> {
  claim every part: Expr {
    net_count_in(result, part)
      == if is_negative { -net_count(sum, part) } else { net_count(sum, part) }
  }

  match sum.head {
    :apply(:add) => split(sum.parts[0], is_negative) + split(sum.parts[1], is_negative)
    :apply(:subtract) => split(sum.parts[0], is_negative) + split(sum.parts[1], not is_negative)
    :apply(:negate) => split(sum.parts[0], not is_negative)
    :number(number) if number.text == "0" => []
    else => [Term { is_negative, value: sum }]
  }
}

// Adds the terms from left to right.
pub fn join(terms: [Term]) -> Expr {
  claim every part: Expr { net_count(result, part) == net_count_in(terms, part) }

  [first, ..] = terms else return expr.zero()
  var sum = if first.is_negative { expr.unary(:negate, first.value) } else { first.value }
  for at in 1..terms.size {
    term = terms[at]
    sum = expr.binary(if term.is_negative { :subtract } else { :add }, sum, term.value)
  }

  sum
}

// Removes each pair of terms that are equal and opposite.
pub fn canceled(terms: [Term]) -> List<Term> {
  claim every part: Expr { net_count_in(result, part) == net_count_in(terms, part) }

  var kept = List<Term>()
  for done, term in terms {
    invariant every part: Expr {
      net_count_in(kept, part) == net_count_in(terms[..done], part)
    }

    opposite =
      kept.find_where(other => other.is_negative != term.is_negative and other.value == term.value)
    if opposite is some(at) { _ = kept.remove(at) } else { kept.push(term) }
  }

  kept
}

// Moves two terms to the front, so that they meet before anything else is added. A positive one
// goes first, which makes the pair a plain difference that other rules can match.
fn paired(terms: [Term], first: Size, second: Size) -> List<Term> {
  require first < second < terms.size

  claim every part: Expr { net_count_in(result, part) == net_count_in(terms, part) }

  pair: List<Term> = if terms[first].is_negative {
    [terms[second], terms[first]]
  } else {
    [terms[first], terms[second]]
  }

  pair + terms[..first] + terms[first + 1..second] + terms[second + 1..]
}

// A longer sum has too many pairs to try each.
const max_paired_terms = 10

// Returns other orders in which to add up a sum.
pub fn reorderings(sum: Expr) -> List<Expr> {
  claim every order in result {
    every part: Expr { net_count(order, part) == net_count(sum, part) }
  }

  terms = split(sum)
  if terms.size < 3 { return [] }

  half = terms.size / 2
  var orders: List<Expr> = [
    join(terms.reversed()),
    expr.binary(:add, join(terms[..half]), join(terms[half..])),
  ]

  if terms.size <= max_paired_terms {
    for second in 1..terms.size {
      for first in 0..second { orders.push(join(paired(terms, first, second))) }
    }
  }

  orders
}
