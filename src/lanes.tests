import random
import ./compiler
import ./hull { Hull }
import ./samples
import ./shipyard

fn plain(program: Program, hulls: [Hull], max_steps: [Int]) -> List<Outcome>? {
  var outcomes = List<Outcome>()
  for at, each_hull in hulls {
    last = machine.run<F64>(program, layout.of(program, each_hull), max_steps[at]) catch _ {
      return none
    }

    if not last.is_finished(program) { return none }
    outcomes.push(Outcome {
      figures: last.figures(program),
      shapes: last.shapes(program),
      effort: last.effort(),
    })
  }

  outcomes
}

fn exactly(outcomes: List<Outcome>?) -> List<(List<u64>, List<Shape>, Effort)>? {
  (try outcomes).map(
    outcome => (outcome.figures.map(x => x.bits()), outcome.shapes, outcome.effort)
  )
}

// Also tries a limit of just the steps that are needed, and one fewer on the last hull.
fn expect_same(text: Str, hulls: [Hull], notes: Notes = notebook.empty<Row, Cost>()) {
  program = compiler.compile(text)
  crew = squad.of(hulls)
  var limits = List.filled(hulls.size, 200_000)
  expected = plain(program, hulls, limits)
  expect exactly(run(program, crew, limits, notes)) == exactly(expected)

  limits = (expected else return).map(outcome => outcome.effort.steps)
  expect run(program, crew, limits, notes) is not none
  limits[hulls.size - 1] -= 1
  expect run(program, crew, limits, notes) is none
}

test "each lane gets the figures and the steps of a plain run" (seed: u64) {
  (text, hulls) = samples.with_hulls(seed, :tangle, width)
  expect_same(text, hulls)
}

test "lanes agree with plain runs at the edges of the language" {
  text = each(
    `for i in -0..0 { for j in i..1 { r = min(r, 1 / j) } }`,
    `for i in 9007199254740990..9007199254740991 { for j in i - 1..i + p - 2 { r = r + 1 } }`,
    `for i in 9007199254740991..9007199254740991 { for j in 1..i + 1 { r = 1 } }`,
    `for i in 9007199254740991..9007199254740991 { for j in i + 1..i + 1 { r = 1 } }`,
    `for i in 1e15 * p..1e15 * p + 2 { r = r + i }`,
    `for i in 1..9000 * p { r = r + i } for i in reverse 1..9000 { r = r / 2 + i }`,
    `table t[1] for i in 1..9000 { t[1] = t[1] / 2 + i * p } r = t[1]`,
    `while r < 9000 * p { r = r + 1 }`,
    `while p == 2 {}`,
    `for i in 1..30 { if i > 5 * p { r = r + sin(p) + cos(i) * tan(i / p) } }`,
    `r = p for i in 1..30 { if i > 5 * p { r = cos(r) } }`,
    `table t[1] for i in 1..1e15 { t[1] = i }`,
    `table t[0, 2] table u[0]`,
    `table t[1e15, 0]`,
    `table t[1e15, 0] r = t[1, 1]`,
    `table t[65536, 65536]`,
    `table t[p - 2]`,
    `table t[1e15, 0] table u[0, 1e15] show t, u`,
    `table t[p, 3 - p] t[p, 1] = p show t`,
    `table t[9999 + p] show t`,
    `input keel`,
  )
  expect_same("input p  r = 0  {text}  show r", [hull.parse("p = 1"), hull.parse("p = 2")])
}

test "sisters read a large table from their model's" {
  rows = List.filled_by(least_shared, at => "{at}.3").join(", ")
  model = hull.parse("p = 3  table x = [-0.0, {rows}, {each("1", "1.79e308")}]")
  hulls = [model] + List.filled_by(6, at => shipyard.sister(model, at))
  change = each("", "x[2] = 5")
  expect_same(
    "input p, x[n] {change} r = sum(i in 1..n - 1: x[i] * x[p])  s = x[1]  u = x[n]  show r, s, u, x",
    hulls,
  )
}

// The small table comes first, so that the large one doesn't start at the first cell.
test "sisters read a large table from their model's in batches too" {
  rows = List.filled_by(least_shared / 32, i => {
    "[{List.filled_by(32, j => "{i + 1}.{j + 1}").join(", ")}]"
  })

  model = hull.parse("table w = [0.3, 0.7]  table y = [{rows.join(", ")}]")
  hulls = [model] + List.filled_by(6, at => shipyard.sister(model, at))
  value = each(
    "sum(i in 1..n: sum(j in 2..m: (y[i, j] - y[i, j - 1]) * w[1]))",
    "sum(j in reverse 1..m: sum(i in reverse 1..n: y[i, j] / y[2, j]))",
    "sum(i in 1..n: min(y[i, i], y[n, m] * w[2]))",
    "sum(j in 1..m + 1: y[1, j])",
  )
  expect_same("input w[k], y[n, m]  r = {value}  show r", hulls)
}

test "a form that skips the original's loops gets what a plain run does" (seed: u64) {
  var rng = random.new(seed)
  (original, form) = samples.tangle_and_form(edit rng)
  hulls = samples.tangle_hulls(edit rng, 3)
  program = compiler.compile(original)
  noted = run_noting(program, squad.of(hulls))
  expect exactly(noted?.0)
    == exactly(plain(program, hulls, List.filled(hulls.size, Int.max_value())))
  if noted is some((_, notes)) { expect_same(form, hulls, notes) }
}

test "a loop is skipped if it starts from the same values, whatever else has changed" {
  body = "for i in 1..20000 \{ spare = i * p  r = r + spare }"
  crew = squad.of([hull.parse("p = 0.1"), hull.parse("p = 0.3")])
  (outcomes, notes) = run_noting(
    compiler.compile("input p  spare = 1  r = 0  {body}  show r"),
    crew,
  ) else panic("it runs")
  form = compiler.compile("input p  spare = 2 / p  r = 1 - 1  {body}  show r")
  [found] = notes.known_loops(form) else panic("it has the loop")
  var state = start(form, plan.of(form, [found]), crew, Int.max_value())
  advance(
    plan.of(form, [found]),
    state.grids,
    state.shared,
    edit state.cells,
    edit state.registers,
    edit state.progress,
    edit state.workspace,
  )
  expect state.recall(form, found, notes)
  expect run(form, crew, [1 << 30, 1 << 30], notes)?.map(each => each.figures)
    == outcomes.map(each => each.figures)
}

test "batches of passes give what plain runs do" (seed: u64) {
  (text, hulls) = samples.with_hulls(seed, :batchable, width)
  expect_same(text, hulls)
}

test "lanes agree with plain runs on zeros and poles in degrees" {
  text = samples.right_angles(each(:sin, :cos, :tan), each(false, true))
  expect_same(text, [1, 1, 2, 3].map(p => hull.parse("p = {p}")))
}

test "lanes read a table at their own indexes, and only an active lane's can be out of range" {
  read = each("t[p, 4 - p]", "t[p + 1, 1]", "t[p - 1, 1]", "t[1, p + 2]", "t[1, p - 1]")
  guard = each("p > 0", "p == 1", "p == 2")
  expect_same(
    "input p  table t = [[1, 2, 3], [4, 5, 6]]  r = 0  if {guard} \{ r = {read} }  show r",
    [hull.parse("p = 1"), hull.parse("p = 2")],
  )
}
