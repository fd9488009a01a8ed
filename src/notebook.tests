import ./compiler
import ./evidence
import ./hull
import ./lanes
import ./layout
import ./machine { Effort }
import ./shadow
import ./squad
import ./wide { Wide }

const original = """
  input p, q, x[n], y[n]
  table t = [0.3, 0.7, 1.9]  table u[2]  table v[1, 2]
  r = 0.1  s = 0.2  held = 0.4  spare = 0.6  total = 0  # before
  for i in 1..150 \{ for j in 1..n \{
    spare = x[j] * t[j]
    if j < 2 \{ r = r / 1.5 + spare } else \{ s = sqrt(s + r) - p / i }
    if p > 5 \{ held = j }
    u[1] = u[2] + min(r, s)
    u[2] = v[1, 1] + u[1] / 3
    if j > 2 \{ total = total / 2 } else \{ total = total + 1 } total = total + spare * s
  } }
  first = u[1]
  show total, held, first
  """

const inputs = "p = 0.01  q = 0.02  table x = [0.1, 0.2, 0.3]  table y = [0.7, 0.8, 0.9]"

fn finished_in_wide(form: Program, memory: layout.Layout) -> evidence.Ending {
  last = machine.run<Wide>(form, memory)
  :finished(last.figures(form), last.shapes(form))
}

// Changes the original, and says if that changes its figures. Whether it does or not, each
// precision has to get just what a plain run does, though it has the original's notes.
fn is_changed_by(before: Str, after: Str) -> Bool {
  (first, form) = (compiler.compile(original), compiler.compile(original.replace(before, after)))
  given = hull.parse(inputs)
  (crew, memory) = (squad.of([given]), layout.of(form, given))
  ([unchanged], notes) = lanes.run_noting(first, crew) else panic("it runs")
  (_, wide_notes) = shadow.own_path_noting(first, layout.of(first, given), Effort {})
  expect original.contains(before)
  expect notes.known_loops(first).size == 1 and wide_notes.known_loops(first).size == 1

  plain = machine.run<F64>(form, memory)
  expect lanes.run(form, crew, [100_000], notes) == [
    lanes.Outcome {
      figures: plain.figures(form),
      shapes: plain.shapes(form),
      effort: plain.effort(),
    },
  ]
  expect shadow.own_ending(form, memory, Effort {}, wide_notes) == finished_in_wide(form, memory)
  plain.figures(form) != unchanged.figures
}

test is_changed_by {
  // The loop is nearly the original's.
  "r / 1.5", "r * 1.5"                    => true
  "r / 1.5", "1.5 / r"                    => true
  "r / 1.5", "s / 1.5"                    => true
  "r / 1.5", "r / 1.6"                    => true
  "sqrt(s + r)", "abs(s + r)"             => true
  "j < 2", "j <= 2"                       => true
  "min(r, s)", "max(r, s)"                => true
  "p / i", "q / i"                        => true
  "p / i", "p / j"                        => true
  "x[j]", "y[j]"                          => true
  "x[j] * t[j]", "t[j] * t[j]"            => true
  "u[2] + min", "u[1] + min"              => true
  "u[1] / 3", "t[1] / 3"                  => true
  "i in 1..150", "i in reverse 1..150"    => true
  "j in 1..n", "j in reverse 1..n"        => true
  "1..150", "1..149"                      => true
  "held = j }\n  u[1] = u[2] + min(r, s)", "held = j\n  u[1] = u[2] + min(r, s) }" => true
  "} total = total + spare * s", "total = total + spare * s }" => true
  // It's the same loop, but it starts from other values.
  "1.9]", "1.8]"                          => true
  "# before", "x[2] = 0.25"               => true
  "# before", "t[2] = 0.25"               => true
  "# before", "v[1, 1] = 1"               => true
  "held = 0.4", "held = 0.5"              => true
  // Its tables hold the same values, but have other sizes.
  "table v[1, 2]", "table v[2, 1]"        => false
  "table u[2]", "table u[3]"              => false
  // These can't be seen in doubles, and the last can't be seen at all.
  "r / 1.5", "r / 1.50000000000000000001" => false
  "1.9]", "1.90000000000000000001]"       => false
  "spare = 0.6", "spare = 7"              => false
}

// Whole numbers are kept another way, so the term is the only value here that's compared in full.
test "wide floats don't skip a loop whose one fraction differs, however slightly" {
  text = "r = 0  for i in 1..900 \{ r = r + term }  show r"
  first = compiler.compile("term = 0.1  {text}")
  (_, notes) = shadow.own_path_noting(first, layout.of(first, hull.Hull {}), Effort {})
  form = compiler.compile("term = {each("0.3", "0.1 + 1e-150")}  {text}")
  memory = layout.of(form, hull.Hull {})
  expect notes.known_loops(form).size == 1
  expect shadow.own_ending(form, memory, Effort {}, notes) == finished_in_wide(form, memory)
}

test "a loop that's run too often to keep its notes loses them, and the others keep theirs" {
  all = [1, 2].map(code => Footprint { start: 0, end: 0, shape: Shape { code: [code] } })
  runs = each(100, 1000)
  var taking = writer<Int, Int>(2)
  for id in [0] + List.filled(runs, 1) {
    if not taking.wants(id, all[id], []) { continue }
    taking.begin([7])
    taking.end(id, all[id], [], [8], 1000, 1000)
  }

  kept = taking.finished(all).pages.values().map(page => page.size)
  expect if runs == 100 { kept == [1, 100] } else { kept == [1] }
}
