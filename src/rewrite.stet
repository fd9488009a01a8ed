// Applies the rules to expressions. Everything that's returned is algebraically equal to what was
// given, wherever both are defined.
import ./expr { Expr, Series }
import ./numeral
import ./rules { Rule, Rulebook }
import ./terms

type Bindings = Map<Text, Expr>

// Returns each way that the pattern fits. Sums and products are matched in both orders.
fn fits(pattern: Expr, subject: Expr, known: Bindings) -> List<Bindings> {
  if pattern.head is :name(name) { return bind(name, subject, known) }
  if pattern.head is :series(series) { return series_fits(series.counter, pattern, subject, known) }
  if pattern.head != subject.head { return [] }

  var found = parts_fit(pattern.parts, subject.parts, known)
  if pattern.head is :apply(:add | :multiply) {
    found.append(parts_fit(pattern.parts, subject.parts.reversed(), known))
  }

  found
}

// A quick test that rules out most patterns, without making any bindings.
fn may_fit(pattern: Expr, subject: Expr) -> Bool {
  if pattern.head is :name(_) { return true }
  if pattern.head is :series(_) { return subject.head is :series(_) }
  if pattern.head != subject.head { return false }
  (patterns, subjects) = (pattern.parts, subject.parts)
  (every at, part in patterns { may_fit(part, subjects[at]) })
    or (pattern.head is :apply(:add | :multiply)
      and may_fit(patterns[0], subjects[1])
      and may_fit(patterns[1], subjects[0]))
}

fn bind(name: Str, subject: Expr, known: Bindings) -> List<Bindings> {
  if known.get(name) is some(earlier) and earlier != subject { return [] }
  var extended = copy known
  extended[name] = copy subject
  [extended]
}

fn parts_fit(
  patterns: [Frozen<Expr>],
  subjects: [Frozen<Expr>],
  known: Bindings,
) -> List<Bindings> {
  var found: List<Bindings> = [copy known]
  for at, pattern in patterns {
    found = found.flat_map(so_far => fits(pattern, subjects[at], so_far))
  }

  found
}

// All the sums that a rule matches are given the counter of the first.
fn series_fits(counter: Str, pattern: Expr, subject: Expr, known: Bindings) -> List<Bindings> {
  :series(series) = subject.head else return []
  own = expr.named(series.counter)
  shared = known.get(counter) else own
  if shared != own and subject.parts[2].mentions(shared.source()) { return [] }

  var parts = copy subject.parts
  parts[2] = Frozen.of(parts[2].substituted(series.counter, shared))
  bind(counter, shared, known).flat_map(so_far => parts_fit(pattern.parts, parts, so_far))
}

fn filled(template: Expr, known: Bindings) -> Expr {
  if template.head is :name("x_first") {
    return known["x"].substituted(known["i"].source(), known["p"])
  }

  if template.head is :name(name) { return copy known[name] }
  with_counter(template.with_parts(part => filled(part, known)), known)
}

fn with_counter(take expression: Expr, known: Bindings) -> Expr {
  :series(series) = expression.head else return expression
  Expr {
    head: :series(Series { counter: known[series.counter].source() }),
    parts: expression.parts,
  }
}

fn first_fit(choices: [Rule], subject: Expr) -> (Rule, Bindings)? {
  for rule in choices {
    if not may_fit(rule.before, subject) { continue }
    if fits(rule.before, subject, Bindings()).first() is some(known) { return (rule, known) }
  }

  none
}

// Removes what cancels or does nothing. A sum in which nothing cancels keeps its order.
pub fn tidied(expression: Expr, book: Rulebook) -> Expr {
  if terms.is_sum(expression) {
    inner = with_terms_tidied(expression, book)
    kept = terms.canceled(terms.split(inner))
    return if kept.size < written_terms(inner) { terms.join(kept) } else { inner }
  }

  inner = expression.with_parts(part => tidied(part, book))
  (rule, known) = first_fit(book.tidying, inner) else return inner
  tidied(filled(rule.after, known), book)
}

fn with_terms_tidied(sum: Expr, book: Rulebook) -> Expr {
  if terms.is_sum(sum) {
    sum.with_parts(part => with_terms_tidied(part, book))
  } else {
    tidied(sum, book)
  }
}

fn written_terms(sum: Expr) -> Int {
  if terms.is_sum(sum) { sum.parts.sum(part => written_terms(part)) } else { 1 }
}

// Follows a difference down through what its two sides share, until only what differs is
// subtracted. In f(x + h) - f(x) that leaves x + h - x, which tidying turns into h.
fn narrowed(left: Expr, right: Expr, book: Rulebook) -> Expr {
  if left == right { return expr.zero() }
  difference = expr.binary(:subtract, copy left, copy right)
  kept = terms.canceled(terms.split(difference))
  if kept.size < written_terms(difference) {
    // Tidying will cancel the shared terms. That's usually a gain by itself, so it's left as a form
    // to measure, and the search can take the next step from there. But a difference of calls, as
    // in a curve's slope, gains nothing until its last difference of angles is gone. The search
    // would drop the form halfway, so this goes on.
    if kept is [first, second]
        and not first.is_negative
        and second.is_negative
        and difference.has_call() {
      return narrowed(first.value, second.value, book)
    }

    return difference
  }

  (rule, known) = first_fit(book.differences, difference) else return difference
  filled_and_narrowed(rule.after, known, book)
}

fn filled_and_narrowed(template: Expr, known: Bindings, book: Rulebook) -> Expr {
  if template.head is :name(name) { return copy known[name] }
  if template.head is :apply(:subtract)
      and template.parts[0].head is :name(a)
      and template.parts[1].head is :name(b) {
    return narrowed(known[a], known[b], book)
  }

  with_counter(template.with_parts(part => filled_and_narrowed(part, known, book)), known)
}

// Narrowing at every link of a long sum would take time in proportion to the cube of its length.
const max_narrowed_terms = 32

pub data Step { result: Expr, purpose: Text }

fn steps_at_top(expression: Expr, book: Rulebook) -> List<Step> {
  var steps = List<Step>()
  if expression.head is :apply(:subtract) and written_terms(expression) <= max_narrowed_terms {
    result = narrowed(expression.parts[0], expression.parts[1], book)
    steps.push(Step { result, purpose: "subtract only what differs" })
  }

  for rule in book.moves {
    if not may_fit(rule.before, expression) { continue }
    for known in fits(rule.before, expression, Bindings()) {
      steps.push(Step { result: filled(rule.after, known), purpose: copy rule.purpose })
    }
  }

  if expression.head is :series(series) and not series.is_careful {
    careful = Series { ..series, is_careful: true }
    turned = Series { ..series, is_reversed: not series.is_reversed }
    steps.push(Step {
      result: Expr { ..expression, head: :series(careful) },
      purpose: "carry a sum's roundings along",
    })

    steps.push(Step {
      result: Expr { ..expression, head: :series(turned) },
      purpose: "reverse a sum",
    })
  }

  steps
}

// A cell's indexes and a sum's counts have to stay whole, so no step changes them. Returns where
// the parts that may be changed begin.
fn first_free_part(expression: Expr) -> Size {
  match expression.head {
    :cell(_) => expression.parts.size
    :series(_) => 2
    :number(_) | :name(_) | :apply(_) | :call(_) | :power(_) => 0
  }
}

inline fn with_free_parts(expression: Expr, change: fn(Expr) -> Expr) -> Expr {
  var changed = copy expression
  for at in first_free_part(expression)..expression.parts.size {
    changed.parts[at] = Frozen.of(change(expression.parts[at]))
  }

  changed
}

// Writes 1.0 as 1, and so on, since a number in a rule only fits one that's written the same way.
fn without_point_zeros(expression: Expr) -> Expr {
  if expression.head is :number(number) and number.text.strip_suffix(".0") is some(whole) {
    return Expr { head: :number(numeral.parse(whole) else panic("it's the same number")) }
  }

  with_free_parts(expression, without_point_zeros)
}

// Applies the rules for angles wherever they fit, and lists their purposes. A curve often loses as
// much in each of several terms, and then no one change gains anything.
fn with_angle_rules(
  expression: Expr,
  book: Rulebook,
  edit purposes: List<Text>,
  is_in_sum: Bool = false,
) -> Expr {
  is_sum = terms.is_sum(expression)
  inner = with_free_parts(expression, part => with_angle_rules(part, book, edit purposes, is_sum))
  for order in [inner] + if is_sum and not is_in_sum { terms.reorderings(inner) } else { [] } {
    (rule, known) = first_fit(book.angles, order) else continue
    _ = purposes.push_unique(rule.purpose)
    return filled(rule.after, known)
  }

  inner
}

// Returns the expressions that are one change away, not yet tidied, up to `most` of them. Changes
// to the whole are first, and then those near the top.
pub fn steps_from(expression: Expr, book: Rulebook, most: Size = Size.largest()) -> List<Step> {
  var steps = steps_within(expression, book, most, false), purposes = List<Text>()
  if not expression.has_call() { return steps }
  result = with_angle_rules(without_point_zeros(expression), book, edit purposes)
  if not purposes.is_empty() {
    steps.insert(0, Step { result, purpose: purposes.join(" and ") })
  }

  steps.truncate(most)
  steps
}

fn steps_within(expression: Expr, book: Rulebook, most: Size, is_in_sum: Bool) -> List<Step> {
  var steps = steps_at_top(expression, book)
  is_sum = terms.is_sum(expression)
  if is_sum and not is_in_sum and steps.size < most {
    for result in terms.reorderings(expression) {
      steps.push(Step { result, purpose: "reorder a sum" })
    }
  }

  for at in first_free_part(expression)..expression.parts.size {
    if steps.size >= most { break }
    for step in steps_within(expression.parts[at], book, most - steps.size, is_sum) {
      var parts = copy expression.parts
      parts[at] = Frozen.of(step.result)
      steps.push(Step { result: Expr { head: expression.head, parts }, purpose: step.purpose })
    }
  }

  steps.truncate(most)
  steps
}
