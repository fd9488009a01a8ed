import random
import tasks
import ./compiler
import ./evidence { CloseCalls }
import ./hull { Hull }
import ./machine { Precision }
import ./plain_shadow
import ./program { SiteId }
import ./samples
import ./shipyard
import ./syntax { Relation }
import ./ties

fn traced(text: Str) -> (Program, Trace) {
  program = compiler.compile(text)
  (program, follow(program, layout.of(program, Hull {})).0)
}

// Returns the rounding with the largest share of the first figure's error, and what magnified it.
fn verdict(text: Str) -> Text {
  (program, found) = traced(text)
  share = found.figures[0].blame.shares.max_by(share => share.amount.abs()) else return "exact"
  origin = program.sites[share.origin].source()
  culprit = found.figures[0].blame.culprit(share) else return origin
  if culprit.gain < 4.0 {
    origin
  } else {
    "{origin}, by {program.sites[culprit.step.site()].source()}"
  }
}

test verdict {
  `r = 1024 * 0.25 - 255 show r`                        => "exact"
  `r = pi - 3.140625 show r`                            => "pi, by pi - 3.140625"
  `r = 2 * 0.1 show r`                                  => "0.1"
  `a = 1e9 + 1 / 3  r = 5 * (a - 1e9) + 1 - 0.5 show r` => "1e9 + 1 / 3, by a - 1e9"
  `a = 100000001 table t[2] t[2] = a * a  r = sqrt(t[2] + -1e16) show r` => "a * a, by t[2] + -1e16"
  `r = 1000.1 - 1000 show r`                            => "1000.1, by 1000.1 - 1000"
  // The cancellation does no harm, since its result is then added to something much larger.
  `r = (1000.1 - 1000) + 1048576 / 3 show r`            => "1000.1 - 1000 + 1048576 / 3"
  // No one pass cancels much.
  `r = 1024.1 d = 512 for i in 1..10 { r = r - d  d = d / 2 } show r` => "1024.1, by r - d"
  `r = sin(1) show r`                                   => "sin(1)"
  `r = 1 - cos(1 / 1024) show r`                        => "cos(1 / 1024), by 1 - cos(1 / 1024)"
  `r = cos(1.57) show r`                                => "1.57, by cos(1.57)"
  `r = acos(0.9999999) show r`                          => "0.9999999, by acos(0.9999999)"
  `r = tan(pi / 2) show r`                              => "pi, by tan(pi / 2)"
  `r = acos(1 - 1e-20) show r`                          => "1 - 1e-20, by acos(1 - 1e-20)"
  // The call hides what the cancellation magnified, or magnifies it far less.
  `r = cos((1000.1 - 1000) / 1024) show r`              => "cos((1000.1 - 1000) / 1024)"
  `r = cos((1000.1 - 1000) * 15) show r`                => "1000.1, by 1000.1 - 1000"
  // The error in `a` cancels itself.
  `a = 1000.1 r = (a - a) + 1 / 3 show r`               => "1 / 3"
}

test "shadowing never changes the ordinary result" (seed: u64) {
  var rng = random.new(seed)
  (program, found) = traced(samples.formula(edit rng))
  plain = machine.run<F64>(program, layout.of(program, Hull {})).figures(program)
  expect found.figures.map(figure => figure.ordinary.bits()) == plain.map(x => x.bits())
}

// Each operation is tried on operands whose errors are small, large or larger than themselves.
test "the shares add up to the error" {
  operands = [
    "0.7",
    "1e6 + 0.1 - 1e6",
    "1e16 + 2.9 - 1e16",
    "1e16 + 2.9 - 1e16 - 2.5",
    "2.5 - (1e16 + 2.9 - 1e16)",
  ]
  result = each(
    "a + b",
    "a - b",
    "a * b",
    "a / b",
    "a * a",
    "-a",
    "abs(a)",
    "sqrt(abs(a))",
    "a^5",
    "sin(a) * cos(9 * b)",
    "tan(a) + atan(1e9 * b)",
    "asin(a / 3) - acos(b / 3)",
    "sin(1e30 * a)",
    "(cos(1e-62 * a) - 1) * 1e124",
    "a * (sin(1 / 2^70) - 1 / 2^70)",
    "careful_sum(i in 1..9: a / i + b)",
  )
  for a in operands {
    for b in operands {
      figure = traced("a = {a}  b = {b}  r = {result}  show r").1.figures[0]
      gross = figure.blame.shares.sum(share => share.amount.abs())
      expect figure.untraced().abs() <= 1e-13 * gross + 1e-150
    }
  }
}

test "a long loop's roundings are all in one share" {
  (_, found) = traced(`r = 0 for i in 1..5000 { r = r + 0.1 } show r`)
  figure = found.figures[0]
  expect found.operations == 5000 and figure.blame.shares.size == 2
  expect figure.shadow.to_float() == 500.0
    and figure.untraced().abs() < 1e-12 * figure.error().abs()
}

fn incidents(text: Str) -> Text {
  (program, found) = traced(text + " r = 0 show r")
  found.incidents
    .map((site, incident) => {
      kind = match incident.parting {
        :branch(outcome) => "was {outcome}"
        :count => "counted"
        :range(ordinary, _) => "gave {ordinary}"
      }

      "{program.sites[site].source()} {kind} x{incident.times}"
    })
    .join("; ")
}

test incidents {
  `if 1e16 + 1 > 1e16 {}`                              => "1e16 + 1 > 1e16 was false x1"
  `if 1e15 + 1 > 1e15 {}`                              => ""
  `for i in 1..9 { if i > 2 and 1e17 + i == 1e17 {} }` => "1e17 + i == 1e17 was true x6"
  `e = 1 while 1 + e > 1 { e = e / 2 }`                => "1 + e > 1 was false x1"
  `a = max(1e16, 1e16 + 1)`                            => "max(1e16, 1e16 + 1) was true x1"
  `table t[2] a = t[1e16 + 1 - 1e16 + 1]`              => "1e16 + 1 - 1e16 + 1 counted x1"
  `table t[2] a = t[0.1 * 10]`                         => ""
  `a = 2 * (1 / (1e16 + 1 - 1e16))`                    => "1 / (1e16 + 1 - 1e16) gave Infinity x1"
  `a = 2 * acos(0.1 * 3 / 0.3)`                        => "acos(0.1 * 3 / 0.3) gave NaN x1"
  `for i in 1..9 { a = sin(i / (1e16 + 1 - 1e16)) }`   => "i / (1e16 + 1 - 1e16) gave Infinity x9; sin(i / (1e16 + 1 - 1e16)) gave NaN x9"
  `a = sin(1 / 0)`                                     => "1 / 0 gave Infinity x1"
  `a = 1e-200 * 1e-200 * 2`                            => "1e-200 * 1e-200 gave 0 x1"
}

// A run in wide floats alone picks its own branches. Unless it was told of, there's no difference.
test "with no incident, the shadow is what wide floats give on their own" (seed: u64) {
  var rng = random.new(seed)
  (program, found) = traced(samples.formula(edit rng))
  alone = machine.run<Wide>(program, layout.of(program, Hull {})).figures(program)
  has_parted = found.has_parted()
  expect has_parted or found.figures.map(figure => figure.shadow) == alone
}

// In a whole formula, shares that are far larger than the error may have canceled along the way,
// and left their own rounding behind. These numbers are kept near 1, so that this stays small.
test "the shares add up to the error when many are pooled" (seed: u64) {
  var rng = random.new(seed), text = "v0 = 0.7  v1 = 1.3"
  for at in 2..80 {
    (a, b) = ("v{rng.below(at)}", "v{at - 1}")
    value = [
      "({a} + {b}) / 2.1",
      "sqrt({a} * {b})",
      "abs({a} - {b}) + 0.9",
      "{a} / ({b} + 0.3) + 0.1",
    ][rng.below(4)]
    text.add(" v{at} = {value}")
  }

  figure = traced("{text} show v79").1.figures[0]
  expect figure.untraced().abs() < 1e-26
}

// Keeping even 8 bytes for each operation would pass this limit.
test "a long loop is traced in little memory" {
  set_time_limit(120s)
  text = `r = 0 for i in 1..30000 { d = (i + 0.1) - i  if d != 0.1 { r = r + d * d } } show r`
  operations =
    tasks.isolated(limits: tasks.Limits { memory: 1 << 19 }, () => traced(text).1.operations)
  expect operations == 120_000
}

// Each outer pass sweeps the table at a new level, so the passing book fills. The total and the
// stored cells outlast several settlings, so the lasting book fills too, and is renewed.
fn sweeps(passes: Int, start: Str) -> Text {
  rows = List.filled_by(6, i => "[{List.filled_by(5, j => "{i}.{j + 1}").join(", ")}]")
  """
    table y = [{rows.join(", ")}]  table past[64]  r = 0  k = 1  {start}
    for pass in 1..{passes} \{
      level = 0.37 + pass / 70001
      volume = 0
      for i in 1..6 \{ for j in 1..5 \{ volume = volume + y[i, j] * 0.3 * min(level, y[i, j]) } }
      past[k] = past[k] + volume
      if k < 64 \{ k = k + 1 } else \{ k = 1 }
      r = r + past[k] / 7
    }
    show r
    """
}

// Memory levels off within 2,000 passes, at 990 KB, or 1,310 KB if the runs part. So a leak of 40
// bytes a pass would show.
test "repeated sweeps are traced in the same memory, however many there are" {
  set_time_limit(120s)
  (start, memory) = each(("", 1100 << 10), ("if 1e16 + 1 > 1e16 \{ r = 1 }", 1450 << 10))
  text = sweeps(4000, start)
  operations = tasks.isolated(limits: tasks.Limits { memory }, () => traced(text).1.operations)
  expect operations > 360_000
}

// The sweep gives the lasting book much room, which it doesn't use. Each cell of `past` then stays
// long enough to be moved there, with over 20 shares, and soon after that it's overwritten.
// Keeping all that blame until the book is full would take over 6 MB.
test "the blame for values that are no longer in use doesn't pile up" {
  set_time_limit(120s)
  steps = List.filled_by(6, at => "v = v * 1.0{at + 1} + 0.{at + 1}1").join("  ")
  program = compiler.compile("""
    table y[20, 20]  table past[200]  r = 0.1  k = 1
    for again in 1..2 \{ for i in 1..2 \{ for j in 1..2 \{ r = sqrt(y[i, j] * 0.3 + r) / 7 } } }
    for pass in 1..4000 \{
      v = r / pass
      for i in 1..6 \{ {steps} }
      past[k] = v
      if k < 200 \{ k = k + 1 } else \{ k = 1 }
    }
    show r
    """)
  memory = layout.of(program, Hull {})
  operations = tasks.isolated(
    limits: tasks.Limits { memory: 4 << 20 },
    () => follow(program, memory, least_room: 0).0.operations,
  )
  expect operations > 290_000
}

// Room for this sweep would take hundreds of MB. The table's cells take 1 MB.
test "a sweep that's too large to keep gets no room, and is traced all the same" {
  text = """
    table y[500, 500]  r = 0.1
    for again in 1..3 \{ for i in 1..4 \{ for j in 1..4 \{ r = sqrt(y[i, j] * 0.3 + r) / 7 } } }
    show r
    """
  _ = tasks.isolated(limits: tasks.Limits { memory: 4 << 20 }, () => traced(text).1.operations)
  expect_same_as_plain(text, Hull {})
}

// Every double is compared by its bits.
fn spelled_out(found: Trace) -> List<Text> {
  incidents = found.incidents.map((site, incident) => {
    parting = match incident.parting {
      :branch(outcome) => "{outcome}"
      :count => "count"
      :range(ordinary, value) => "{ordinary.bits()} {value}"
    }

    "{site} {incident.times} {parting} {evidence_text(incident.evidence)}"
  })

  found.figures.map(figure => evidence_text(figure))
    + incidents
    + ["{found.shapes} {found.operations} {found.effort}"]
}

fn evidence_text(found: evidence.Evidence) -> Text {
  culprits = found.blame.shares.filter_map(share => found.blame.culprit(share))
  "{found.ordinary.bits()} {found.shadow} {found.blame.shares} {culprits}"
}

fn plain_ending(program: Program, memory: Layout, ordinary: Effort) -> Ending {
  alone = machine.run<Wide>(program, memory, ordinary.step_allowance()) catch e {
    return :failed(e)
  }

  if not alone.is_finished(program) { return :too_long }
  :finished(alone.figures(program), alone.shapes(program))
}

fn plain_close_calls(program: Program, memory: Layout) -> CloseCalls {
  var sites = CloseCalls()
  _ = machine.run_watched<Wide>(program, memory, Int.max_value(), (event, cells) => {
    :tested(choice, _) = event else return
    if choice.is_condition and ties.are_too_close_to_call(cells[choice.left], cells[choice.right]) {
      _ = sites.add(choice.site)
    }
  })

  sites
}

fn expect_same_as_plain(text: Str, inputs: Hull, room: Size = tracer.usual_room) {
  program = compiler.compile(text)
  memory = layout.of(program, inputs)

  // A cramped run also has short stretches, so that it stops and starts inside its loops.
  stretch = if room < tracer.usual_room { 37 } else { usual_stretch }
  expected = plain_shadow.follow(program, memory) catch mistake {
    _ = follow(program, memory, room, stretch) catch e {
      expect e == mistake
      return
    }

    panic("only the plain shadow failed")
  }

  (found, path) = follow(program, memory, room, stretch)
  expect spelled_out(found) == spelled_out(expected) and found.close_calls == expected.close_calls
  expected_ending = plain_ending(program, memory, expected.effort)
  expect own_ending(program, memory, expected.effort, no_notes()) == expected_ending
  if expected.has_parted() { expect path?.ending == expected_ending } else { expect path is none }
  if expected_ending is :finished(_, _) {
    expect (path?.close_calls else found.close_calls) == plain_close_calls(program, memory)
  }
}

// With no room to spare, the ledger is settled on most passes of a loop.
test "the tracer finds just what the plain shadow does" (seed: u64, is_cramped: Bool) {
  (text, inputs) = samples.with_hull(seed, :tangle)
  expect_same_as_plain(text, inputs, if is_cramped { 0 } else { tracer.usual_room })
}

test "the tracer agrees with the plain shadow at the edges of the language" {
  text = each(
    `for i in -0..0 { for j in i..1 { r = min(r, 1 / j) } }`,
    `for i in 9007199254740990..9007199254740991 { for j in i - 1..i { r = r + j * 3 } }`,
    `for i in 9007199254740991..9007199254740991 { for j in 1..i + 1 { r = 1 } }`,
    `for i in 536870909..536870913 { r = r + (i + 1) * i }`,
    `r = 1 / (0 * (0 - 3))`,
    `for i in 1..5 { r = 1e200 * 1e200 }`,
    `r = 0 / 0 if r == r { r = 1 } r = max(r, r)`,
    `table t[1e15, 0] r = t[1, 1]`,
    `table t[2, 0] table u[0, 2] table v[0]`,
    `table t[65536, 65536]`,
    `table t[1e15, 0] table u[0, 1e15] table v[-0] show t, u, v`,
    `table t[73, 137] show t`,
    `table t[2 + (1e16 + 1 - 1e16), 3] t[2, 1] = 0.1 show t`,
    `table t[1 + 10000 * (1e16 + 1 - 1e16)] show t`,
    `for i in 1..2 { for j in i + 3e9..i + 3e9 { r = r + j } }`,
    `for i in 1..2 { for j in (i + 500000000) * 8..(i + 500000000) * 8 { r = r + j } }`,
    `for i in -1..-1 { for j in i * 0..0 { r = 1 / j } }`,
    `table t[1e16 + 1 - 1e16 + 1] t[1] = 0.1 r = t[1]`,
    // The runs part early, and then the shadow's own path is longer, endless or a mistake.
    `k = 1e16 + 1 - 1e16  for i in 1..15000 * (1 + k) { r = r + 0.1 }`,
    `k = 1e16 + 1 - 1e16  table t[1]  r = t[1 + k]  for i in 1..15000 { r = r + 0.1 }`,
    `while 1e16 + 1 > 1e16 { r = r + 0.1 }`,
  )
  expect_same_as_plain("r = 0  {text}  show r", Hull {})
}

// An unchanging table's cells are forgotten at each settling, and read again.
test "a given table that's read and then changed keeps its new values" {
  text = """
    input x[n]  r = 0
    for pass in 1..40 \{ for i in 1..n \{ x[i] = x[i] / 3 + 0.1  r = r + x[i] } }
    show r
    """
  expect_same_as_plain(text, hull.parse("table x = [0.1, 7, 0.3]"), each(0, 100))
}

const hydrostatics: [u8] = embed "../bench/hydrostatics.calc"

test "the tracer agrees with the plain shadow on a bisection" {
  set_time_limit(120s)
  text =
    (hydrostatics.utf8() else panic("it's text")).replace("1..12", "2..4").replace("1..26", "1..5")
  expect_same_as_plain(text, shipyard.made_up(1))
}

// Each pass of the outer loop sweeps the table, and some of what it makes is used by the next.
test "sweeps are traced as the plain shadow traces them" (seed: u64, is_cramped: Bool) {
  var rng = random.new(seed)
  parts = List.filled_by(3, _ => samples.tangled_statement(edit rng, 1, 1))
  inner = samples.tangled_statement(edit rng, 1, 3)
  text = """
    {samples.tangle(edit rng)[0]}
    for again in 1..3 \{ for i0 in 1..3 \{
      {parts[0]}
      total = 0
      for i1 in 1..3 \{ for i2 in 1..m \{ total = total + y[i1, i2] * min(b, 0.3)  {inner} } }
      {parts[1]}
      if total > a \{ a = a + total / 7 } else \{ {parts[2]} }
    } }
    show a, b, c
    """
  expect_same_as_plain(text, samples.tangle_hull(edit rng), if is_cramped { 0 } else { 100 })
}

test "a form that skips the original's loops gets what plain wide floats do" (seed: u64) {
  var rng = random.new(seed)
  (original, form) = samples.tangle_and_form(edit rng)
  inputs = samples.tangle_hull(edit rng)
  (first, second) = (compiler.compile(original), compiler.compile(form))
  (path, notes) = own_path_noting(first, layout.of(first, inputs), Effort {})
  expect path.ending == plain_ending(first, layout.of(first, inputs), Effort {})
  memory = layout.of(second, inputs)
  expect own_ending(second, memory, Effort {}, notes) == plain_ending(second, memory, Effort {})
}

// Each pass recalls 100 values, which is more than the ledger's margin. Without settling, 600
// passes would keep 7 MB of them. The allowance has room for two ledgers, as in a renewal.
test "a loop that's skipped again and again takes no more memory" {
  set_time_limit(120s)
  text = """
    table t[100]  r = 0
    for pass in 1..3 \{
      for i in 1..100 \{ t[i] = 0 }
      for i in 1..100 \{ for j in 1..20 \{ t[i] = t[i] + 1 / j } }
    }
    r = t[1] + t[100]  show r
    """
  (first, form) = (compiler.compile(text), compiler.compile(text.replace("1..3 ", "1..600 ")))
  (expected, notes) = own_path_noting(first, layout.of(first, Hull {}), Effort {})
  expect expected.ending is :finished(_, _) and notes.known_loops(form).size == 2
  found = tasks.isolated(
    limits: tasks.Limits { memory: 1 << 20 },
    () => own_ending(form, layout.of(form, Hull {}), Effort { steps: 1 << 20 }, notes),
  )
  expect found == expected.ending
}

// The loop takes three steps a pass, and the rest of the formula takes seven.
test "a run that's alone is stopped at just the step that a plain one is" {
  extra = each("", "s = s")
  program =
    compiler.compile("r = 0  for i in 1..33331 \{ r = r + 1 }  s = r  s = s  {extra}  show s")
  memory = layout.of(program, Hull {})
  (path, notes) = own_path_noting(program, memory, Effort {})
  expect (path.ending is :too_long) == (extra != "")
    and path.ending == plain_ending(program, memory, Effort {})
  expect own_ending(program, memory, Effort {}, notes) == path.ending
}

test "batches of passes are traced as the plain shadow traces them" (seed: u64, is_cramped: Bool) {
  (text, inputs) = samples.with_hull(seed, :batchable)
  expect_same_as_plain(text, inputs, if is_cramped { 100 } else { tracer.usual_room })
}

test "zeros and poles in degrees are traced as the plain shadow traces them" {
  text = samples.right_angles(each(:sin, :cos, :tan), each(false, true))
  expect_same_as_plain(text, hull.parse("p = {each(1, 2)}"), tracer.usual_room)
}

test "a shadow that has failed doesn't count as agreeing" {
  program = compiler.compile("r = 1  show r")
  memory = layout.of(program, Hull {})
  var escort = Escort.new(program, memory, 100)
  escort.catch_up(program, Effort { steps: 100 })
  escort.has_shadow_failed = each(false, true)
  agreed = escort.figures_if_agreed(program, [1.0], machine.run<F64>(program, memory).steps)
  expect (agreed is none) == escort.has_shadow_failed
}

fn agrees_with_run_on(inputs: Str) -> Bool {
  program = compiler.compile("input a, n  r = 0  for i in 1..n \{ r = a }  show r")
  var escort = Escort.new(program, layout.of(program, hull.parse("a = 0.1  n = 2")), 100)
  escort.catch_up(program, Effort { steps: 100 })
  ordinary = machine.run<F64>(program, layout.of(program, hull.parse(inputs)))
  escort.figures_if_agreed(program, ordinary.figures(program), ordinary.steps) is not none
}

test agrees_with_run_on {
  "a = 0.1  n = 2"                 => true
  "a = 0.10000000000000002  n = 2" => false
  "a = 0.1  n = 3"                 => false
}

// Counts the times that wide floats disagree with each comparison. It has no ledger and no blame,
// and shares none of the bookkeeping that the tracer and the plain shadow have in common.
fn differing_branches(program: Program, memory: Layout) -> Map<SiteId, Int> {
  var cells = machine.start<Wide>(memory).cells, times = Map<SiteId, Int>()
  _ = machine.run_watched<F64>(program, memory, Int.max_value(), (event, ordinary) => match event {
    :computed(step) => cells[step.to] = cells[step.left].apply(step.kind, cells[step.right])
    :moved(to, from) => cells[to] = cells[from]
    :counted(count) => cells[count.to] = wide.from_float(ordinary[count.to])
    :advanced(counter) => cells[counter] = wide.from_float(ordinary[counter])
    :tested(choice, outcome) => {
      order = cells[choice.left].order(cells[choice.right], choice)
      if machine.holds(choice.relation, order) != outcome { times.increment(choice.site) }
    }
    :grew => cells.grow_to(ordinary.size, wide.zero)
    :jumped => {}
  })

  times
}

fn expect_every_branch_told(text: Str, inputs: Hull) -> Int {
  program = compiler.compile(text)
  memory = layout.of(program, inputs)
  expected = differing_branches(program, memory) catch _ { return 0 }
  var told = Map<SiteId, Int>()
  for site, incident in follow(program, memory).0.incidents {
    if incident.parting is :branch(_) { told[site] = incident.times }
  }

  expect told == expected
  expected.values().sum()
}

test "each branch that differs is told of, as many times as it differs" (
  seed: u64,
  kind: samples.Kind,
) {
  (text, inputs) = samples.with_hull(seed, kind)
  _ = expect_every_branch_told(text, inputs)
}

// Random sides are seldom close. These are equal or nearly so on every pass, at one precision or
// both, and some are beyond a double's range, where the shadow's nearest doubles tie.
test "close branches are told of, in batches and singly" {
  (left, right) = each(
    ("i * 0.1", "i / 10"),
    ("1e16 + i / 16", "1e16 + 2"),
    ("1 + (i - 40) * 1e-30", "1"),
    ("(i - 40) * 1e-200 * 1e-200", "0"),
    ("i * 1e200 * 1e200", "40 * 1e200 * 1e200"),
    ("sqrt(1e16 + i / 100 - 1e16 - 0.3)", "0.5"),
  )
  store = each("", "t[1] = r")  // A loop that stores isn't batched.
  var body = "r = r + min({left}, {right}) + max({left}, {right})"
  for relation in ["<", "<=", ">", ">=", "==", "!="] {
    body.add("  if {left} {relation} {right} \{ r = r + 1 }")
  }

  text = "table t[1]  r = 0  for i in 1..80 \{ {body}  {store} }  show r"
  expect expect_every_branch_told(text, Hull {}) > 20
}

// k is 0 in doubles and 1 in wide floats. The loop gives the shadow's own path time to get ahead.
fn own_path_with(tables: Str) -> Text {
  program = compiler.compile("k = 1e16 + 1 - 1e16  for i in 1..500 * (1 - k) \{}  {tables}  show k")
  memory = layout.of(program, Hull {})
  (found, path) = follow(program, memory, stretch: 37)
  effort = found.effort
  expect path == own_path_noting(program, memory, effort).0
  expect path?.ending == own_ending(program, memory, effort, no_notes())
  match path?.ending {
    some(:finished(_, _)) => "finished"
    some(:too_large) => "too large"
    else => "neither"
  }
}

test "the shadow's own path can't take far more memory than the ordinary run" {
  set_time_limit(120s)
  for (tables, expected) in [
    ("table t[4e9 * k]", "too large"),
    ("table t[1 + 4e9 * k]  r = t[1 - k]", "too large"),
    ("table t[1000001 * k]", "too large"),
    ("table t[1000 * k, 1000]", "finished"),
    // It waits until the ordinary run has made its own tables.
    ("table t[1000020 * k]  table u[10]", "finished"),
    ("table t[1000021 * k]  table u[10]", "too large"),
  ] {
    expect own_path_with(tables) == expected
  }
}

// Returns the first figure, from each kind of run in which the shadow takes its own branches.
fn on_own_paths(text: Str) -> List<F64> {
  program = compiler.compile(text)
  memory = layout.of(program, Hull {})
  (found, parted) = follow(program, memory)
  endings = [
    parted?.ending else Ending.finished([found.figures[0].shadow], []),
    own_path_noting(program, memory, Effort {}).0.ending,
    own_ending(program, memory, Effort {}, no_notes()),
    plain_ending(program, memory, Effort {}),
  ]
  endings.map(ending => {
    :finished(figures, _) = ending else panic("it ends")
    figures[0].to_float()
  })
}

// Returns an expression that's exactly 1, which wide floats may miss on either side.
fn roughly_one(edit rng: random.Rng) -> Text {
  tenths = List.filled_by(rng.between(2, 9), _ => rng.between(1, 999))
  "({tenths.map(n => "{n}e-1").join(" + ")}) / {tenths.sum()}e-1"
}

// From the fourth, the sizes are beyond a double's range, or just halfway between two doubles.
test "a condition goes as in exact arithmetic, but for gaps under 1e-120 of its sides" (
  seed: u64,
  relation: Relation,
) {
  var rng = random.new(seed)
  for size in [
    "14.4",
    "1e-130",
    "1e130",
    "1e-200 * 1e-200",
    "1e200 * 1e200",
    "(1 + 1 / 2^53)",
    "(1 + 3 / 2^53)",
    "(1 - 1 / 2^54)",
    "(2^1024 - 2^970)",
    "(1 / 2^1075)",
  ] {
    (gap, order) = [
      ("0", 0),
      ("0", 0),
      ("9.9e-121", 0),
      ("-9.9e-121", 0),
      ("1.01e-120", 1),
      ("-1.01e-120", -1),
    ][rng.below(6)]
    sign = [1, -1][rng.below(2)]
    (left, right) = ("{sign} * ({roughly_one(edit rng)} + {gap}) * {size}", "{sign} * {size}")
    condition = "{left} {relation.symbol} {right}"
    formula = [
      "for i in 1..5 \{ if {condition} \{ r = r + 1 } }",
      "for i in 1..5 \{ if {condition} \{ r = r + 1 }  t[1] = r }",
      "while r < 5 and {condition} \{ r = r + 1 }",
    ][rng.below(3)]
    expected = if machine.holds(relation, sign * order) { 5.0 } else { 0.0 }
    expect on_own_paths("table t[1]  r = 0  {formula}  show r") == List.filled(4, expected)
  }
}

test "min and max tell apart sides that a condition takes as equal" {
  body = "r = r + max(1, 1 + 1e-130) - min(1 + 1e-130, 1)  {each("", "t[1] = r")}"
  gaps = on_own_paths("table t[1]  r = 0  for i in 1..5 \{ {body} }  show r")
  expect gaps == List.filled(4, 5e-130)
}
