import random
import tasks
import ./accuracy
import ./improve_report
import ./layout
import ./machine
import ./mistake { Mistake }
import ./parser
import ./samples { wide_figures }
import ./shipyard
import ./targets

fn ranked(text: Str, tries: Size = 40) -> Ranking {
  rank(text, Request { model: none, hulls: 3, tries, figure: none })
}

fn numbered_hull(model: Hull?, number: Int) -> Hull { fleets.candidate(model, number).hull }

test "suggestions on different lines are in order of their measured error" {
  ranking = ranked("""
    input beam, length
    small = (beam + 1e-5)^2 - beam^2
    large = length * 1e8 + 1e-5 - length * 1e8
    r = 1e-3 * large + small
    show r
    """)
  means = ranking.suggestions.map(each => average(each.digits, 0))
  expect means.size >= 2 and means == means.sorted_by(mean => -mean)
  expect means.all(mean => mean >= average(ranking.original, 0) + least_digits_gained)
}

test "a formula whose true figures can't be found is refused" {
  expect ranked(`r = 1 while 1e16 + r > 1e16 {} show r`) fails Refusal.no_truth
}

// The inputs here aren't the ones that the suggestion was confirmed on.
test "a suggestion is still equal to the original when the inputs change" (seed: u64) {
  set_time_limit(120s)
  var rng = random.new(seed)
  tree = samples.expression(edit rng, 3)
  nudged = tree.substituted("a", parser.parse_expression("a + h"))
  text = "input a, b, c, h, t[n]\nfirst = {tree.source()}\nr = {nudged.source()} - first\nshow r"
  request = Request {
    model: hull.parse("{samples.values} h = 1e-9"),
    hulls: 2,
    tries: 20,
    figure: none,
  }

  others = "a = 0.83  b = 2.19  c = 1.41  h = 0.57  table t = [1.7, 0.61, 2.3]"
  before = wide_figures(text.replace("input a, b, c, h, t[n]", others))[0].to_float()
  for each in rank(text, request).suggestions {
    after =
      wide_figures(each.form.formula(text).replace("input a, b, c, h, t[n]", others))[0].to_float()
    if before.is_finite() and after.is_finite() {
      expect after.is_near(before, 1e-15 * max(before.abs(), 1.0))
    }
  }
}

test "a formula with no inputs is measured once, even if its ordinary result is infinite" {
  ranking = ranked("gap = 1e16 + 1 - 1e16\nr = 1 / gap\nshow r")
  expect ranking.original == [[0.0]]
  expect ranking.suggestions[0].form.written().source() == "1"
}

// No rule is known to be wrong, so unequal forms are planted. Doubles can't tell them from the
// rest.
test "only forms that pass the last check are kept, in order, and up to five" {
  text = "input beam  r = beam / 3  show r"
  fleet = fleets.ranking_on(compiler.compile(text), [shipyard.made_up(1), shipyard.made_up(2)])
  target = targets.find(parser.parse(text), Set.of([1]))[0]
  forms = ["1e-40", "0", "0 * 1", "2e-40", "0 * 2", "0 * 3", "0 * 4", "3e-40", "0 * 5"].map(
    extra => {
      search.Form {
        target: Frozen.of(target),
        start: target.value,
        current: parser.parse_expression("beam / 3 + {extra}"),
      }
    }
  )

  var results = search.Results()
  (kept, refused) = confirmed(search.measure(forms, text, fleet, edit results), text, fleet)
  expect kept.map(each => each.form) == [1, 2, 4, 5, 6].map(at => forms[at]) and refused == 2
}

// The true value is 0, and so is the ordinary one. The shadow's own rounding takes it below 0.
test "a form that turns a figure into NaN isn't suggested" {
  text = "r = sqrt(0.7 - 0.1 - 0.6)  show r"
  expect ranked(text).suggestions.map(each => each.form.formula(text)) == []
}

// Each figure is at the edge of being defined, where a rounding decides it at either precision.
test "a result that isn't a number is never said to have right digits" (seed: u64) {
  set_time_limit(120s)
  var rng = random.new(seed)
  (a, b) = (rng.between(1, 4), rng.between(1, 4))
  gap = [
    "0.{a + b} - 0.{a} - 0.{b}",
    "beam + 0.{a} - beam - 0.{a}",
    "beam / 7 * 7 - beam",
  ][rng.below(3)]
  edge = ["sqrt(gap)", "1 / gap", "gap / gap"][rng.below(3)]
  text = "input beam  gap = {gap}  r = {edge}  s = beam + 1e-9 - beam  show r, s"
  ranking =
    rank(text, Request { model: none, hulls: 3, tries: 10, figure: ["r", "s"][rng.below(2)] })
  forms = ranking.suggestions.map(each => (each.form.formula(text), each.digits))
  for (formula, digits) in forms + [(text, ranking.original)] {
    program = compiler.compile(formula)
    for at, row in digits {
      values =
        machine.run<F64>(program, layout.of(program, shipyard.made_up(at + 1))).figures(program)
      expect every figure, value in values { value.is_finite() or row[figure] == 0.0 }
    }
  }
}

// The loop never ends if `a` is between the two numbers. Hull 1 has 1, and the others have from
// 0.95 to 1.05.
test "a hull that the formula doesn't end on is left out, wherever it comes" {
  (low, high) = each((0.9, 0.96), (0.97, 0.99), (1.0, 1.02), (1.04, 1.1), (1.0, 1.1))
  model = hull.parse("a = 1.0")
  text = "input a  while a > {low} and a < {high} \{}  r = a + 1e-9 - a  show r"
  ranking = rank(text, Request { model, hulls: 10, tries: 5, figure: none, least_steps: 0 })
  values =
    List.filled_by(10, at => numbered_hull(model, at + 1).quantities["a"].numbers.ordinary(0))
  endless = values.count(a => low < a < high)
  expect ranking.left_out.unfinished == endless and ranking.original.size == 10 - endless
  expect ranking.suggestions.map(each => each.form.written().source()) == ["1e-9"]
}

test "a formula is improved even if it only ends on the given hull" {
  text = "input a  while a != 1 \{}  r = a + 1e-9 - a  show r"
  ranking = rank(text, Request {
    model: hull.parse("a = 1.0"),
    hulls: 2,
    tries: 5,
    figure: none,
    least_steps: 0,
  })

  expect ranking.left_out.unfinished == 1 and ranking.suggestions.size == 1
}

// k is 0 in doubles and 3 in wide floats, and either gives one cell. Other orders make it 2 or 4.
test "a form that would make an enormous table doesn't stop the search" {
  text = """
    a = 1e16
    b = 1e16
    k = a + 1 + 1 + 1 - b
    table t[1 + 4e9 * min(1, abs((k - 3) * k))]
    show k
    """
  best = tasks.isolated(
    limits: tasks.Limits { memory: 16 << 20 },
    () => ranked(text).suggestions[0].digits,
  )
  expect best[0][0] > 15.0
}

test "the hulls that are counted all differ in something that the formula reads" {
  numbers = ["7", "7.0", "0.0"]
  model = hull.parse("a = {each(numbers)}  table t = [0, {each(numbers)}]  unread = 1.5")
  text = "input a, t[n]  r = a + t[2] + 1e-9 - a  show r"
  ranking = rank(text, Request { model, hulls: 4, tries: 5, figure: none })
  inputs = List.filled_by(4, at => {
    quantities = numbered_hull(model, at + 1).quantities
    "{quantities["a"].numbers.list()} {quantities["t"].numbers.list()}"
  })

  expect ranking.original.size == Set.of(inputs).size
}

// Returns a formula that leaves `layer` with about ten digits, and then sets `check` to something
// that's truly 0. Each precision may give that exactly, or leave a rounding.
fn with_balance_check(edit rng: random.Rng) -> Text {
  imbalance = each(
    "before + layer - after",
    "after - before - layer",
    "layer / area - sinkage",
    "(after - layer) / before - 1",
    "(before + layer)^2 - after^2",
    "sum(i in 1..7: layer / 7) + before - after",
    "layer + beam - beam - layer",
    "sqrt(layer)^2 - layer",
  )
  """
    input length, beam, draught
    area = length * beam * 0.{rng.between(1, 9)}
    sinkage = {rng.between(1, 9)}e-6
    before = area * draught
    after = area * (draught + sinkage)
    layer = after - before
    check = ({imbalance}) * 1e{rng.between(-30, 30)}
    """
}

test "showing a balance check costs another figure none of its suggestions" (seed: u64) {
  set_time_limit(120s)
  var rng = random.new(seed)
  body = with_balance_check(edit rng)
  request = Request { model: none, hulls: 4, tries: 10, figure: "layer" }
  alone = rank("{body}\nshow layer", request).suggestions.map(each => each.form)
  beside = rank("{body}\nshow check, layer", request).suggestions.map(each => each.form)
  expect beside == alone and not alone.is_empty()
}

test "a balance check is right just where it's exactly 0, and never takes over" (seed: u64) {
  set_time_limit(120s)
  var rng = random.new(seed)
  text = "{with_balance_check(edit rng)}\nshow check, layer"
  ranking = rank(text, Request { model: none, hulls: 4, tries: 10, figure: none })
  expect ranking.figure_names[ranking.figure] == "layer"

  forms = ranking.suggestions.map(each => (each.form.formula(text), each.digits))
  for (formula, digits) in forms + [(text, ranking.original)] {
    program = compiler.compile(formula)
    for at, row in digits {
      values =
        machine.run<F64>(program, layout.of(program, shipyard.made_up(at + 1))).figures(program)
      expect row[0] == if values[0] == 0.0 { accuracy.full_digits } else { 0.0 }
    }
  }
}

// `zero` is truly 0, which doubles miss. `partly` is only so on hull 1, and elsewhere has lost
// digits.
fn chosen(shown: Str, figure: Text?) -> Text {
  text = """
    input beam
    exact = 2
    zero = beam + 0.1 - beam - 0.1
    other_zero = 0.1 + 0.2 - 0.3
    partly = zero
    if beam != {shipyard.made_up(1).quantities["beam"].numbers.ordinary(0)} \{ partly = zero + 1e-6 }
    layer = beam + 1e-9 - beam
    tiny = layer * 1e-150
    show {shown}
    """
  ranking = rank(text, Request { model: none, hulls: 2, tries: 0, figure })
  ranking.figure_names[ranking.figure]
}

test chosen {
  "zero, layer", none      => "layer"
  "zero, layer", "zero"    => "zero"
  "zero, tiny", none       => "tiny"
  "zero, partly", none     => "partly"
  "partly, layer", none    => "layer"
  // A tie goes to the first.
  "zero, other_zero", none => "zero"
  "other_zero, zero", none => "other_zero"
  "exact, zero", none      => "exact"
  "zero, exact", none      => "zero"
}

// Each statement goes wrong on the copies in a band of scales, which may hold none of them or all.
fn with_troubled_copies(edit rng: random.Rng) -> Text {
  troubles = [
    "j = t[3]",
    "t[0] = 1",
    "j = sum(i in 1..a: i)",
    "size = -1",
    "size = 1e10",
    "while a > 0 \{}",
  ]
  bands = List.filled_by(3, _ => {
    low = rng.between(900, 1050)
    high = low + rng.between(0, [30, 200][rng.below(2)])
    "if a != 1 and a > {low}e-3 and a < {high}e-3 \{ {troubles[rng.below(troubles.size)]} }"
  })

  """
    input a  table t[2]  size = 1
    {bands.join("\n")}
    table u[size]
    r = a + 1e-9 - a
    show r
    """
}

test "every copy is measured, or is counted with the reason that a plain run gives" (seed: u64) {
  set_time_limit(120s)
  var rng = random.new(seed)
  (text, model, hulls) = (with_troubled_copies(edit rng), hull.parse("a = 1.0"), rng.between(1, 20))
  program = compiler.compile(text)
  var measured = 0, unfinished = 0, mistakes = List<Mistake>()
  for number in 1..=hulls {
    plain = machine.run<F64>(
      program,
      layout.of(program, numbered_hull(model, number)),
      1000,
    ) catch e {
      mistakes.push(e)
      continue
    }

    if plain.is_finished(program) { measured += 1 } else { unfinished += 1 }
  }

  var expected = List<Text>()
  if unfinished > 0 {
    expected.push(
      "On {unfinished.with_noun("other hull", "other hulls")}, the ordinary run or the shadow's own path didn't finish."
    )
  }

  if mistakes.first() is some(first) {
    expected.push(
      "{mistakes.size.with_noun("rescaled copy was", "rescaled copies were")} left out because the formula made a mistake there."
    )
    expected.push("The first mistake was on line {first.line}: {first.message}.")
  }

  ranking = rank(text, Request { model, hulls, tries: 5, figure: none, least_steps: 0 })
  expect ranking.original.size == measured
  expect ranking.suggestions.map(each => each.form.written().source()) == ["1e-9"]
  expect improve_report.write(ranking)
      .lines()
      .filter(line => line.contains("finish") or line.contains("mistake"))
      .join("\n")
    == expected.join("\n")
}

test "a copy that would make an enormous table is left out" {
  text = "input a  size = 1  if a != 1 \{ size = 4e9 }  table t[size]  r = a + 1e-9 - a  show r"
  request = Request { model: hull.parse("a = 1.0"), hulls: 3, tries: 5, figure: none }
  ranking = tasks.isolated(limits: tasks.Limits { memory: 64 << 20 }, () => rank(text, request))
  expect ranking.left_out.unfinished == 2 and ranking.suggestions.size == 1
}

// The given hull's table has 10 cells. Of the first 16 hulls, some or all of the copies have
// another.
test "a copy is measured unless it makes a far larger table than the given hull" {
  set_time_limit(120s)
  (rows, columns, condition, fate) = each(
    ("1000020", "1", "a > 1.04", "measured"),
    ("1000021", "1", "a > 1.04", "unfinished"),
    ("2000", "2000", "a != 1", "unfinished"),
    ("1", "4e9", "a < 1", "unfinished"),
    ("-2000", "-2000", "a < 1", "mistaken"),
    ("2", "4e9", "a != 1", "mistaken"),
  )
  start = "input a  rows = 10  columns = 1  odd = 0  if {condition} \{ rows = {rows}  columns = {columns}  odd = 1 }"
  model = hull.parse("a = 1.0")
  marker = compiler.compile("{start}  show odd")
  odd = List
    .filled_by(16, at => numbered_hull(model, at + 1))
    .count(each => machine.run<F64>(marker, layout.of(marker, each)).figures(marker) == [1.0])
  request = Request { model, hulls: 16, tries: 0, figure: none }
  ranking = tasks.isolated(
    limits: tasks.Limits { memory: 2 << 30 },
    () => rank("{start}  table t[rows, columns]  show a", request),
  )

  expect odd > 0 and ranking.original.size == if fate == "measured" { 16 } else { 16 - odd }
  expect ranking.left_out.unfinished == if fate == "unfinished" { odd } else { 0 }
  expect ranking.left_out.mistakes.size == if fate == "mistaken" { odd } else { 0 }
}

// The shadow's own path never ends on the given hull, and all copies but one run into the trouble.
fn only_measurable_on(number: Int, trouble: Str) -> Text {
  a = numbered_hull(hull.parse("a = 1.0"), number).quantities["a"].numbers.ordinary(0)
  """
    input a  table t[2]
    if a == 1 \{ while 1e16 + a > 1e16 \{} } else if a != {a} \{ {trouble} }
    r = a + 1e-9 - a
    show r
    """
}

test "a formula isn't refused for want of a copy to search on" {
  request = Request { model: hull.parse("a = 1.0"), hulls: 2, tries: 5, figure: none }
  expect rank(only_measurable_on(2, "t[3] = 1"), request).suggestions.size == 1
}

test "a formula is improved if any one hull of the ranking can be measured on" {
  set_time_limit(120s)
  (number, trouble) =
    (each(2, 8, 9), each("t[3] = 1", "while a > 0 \{}", "while 1e16 + a / 2 > 1e16 \{}"))
  model = hull.parse("a = 1.0")
  request = Request { model, hulls: 9, tries: 5, figure: none, least_steps: 0 }
  ranking = rank(only_measurable_on(number, trouble), request)
  expect ranking.original.size == 1
    and ranking.left_out.unfinished + ranking.left_out.mistakes.size == 8
  expect ranking.suggestions.map(each => each.form.written().source()) == ["1e-9"]
}
