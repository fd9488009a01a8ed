import tasks
import ./compiler
import ./fleets

fn trial_of(text: Str) -> Trial {
  traced(compiler.compile(text), hull.parse("a = 1e8  h = 0.001"))
}

fn form(value: Str) -> Program { compiler.compile("input a, h\nr = {value}\nshow r") }

const original = "input a, h\nunused = a / 3\nsum_ = a + h\nr = sum_^2 - a^2\nshow r"

test "forms are measured against the original in wide floats" {
  found = trial_of(original)
  fleet = Fleet.new(compiler.compile(original), [found])
  expect found.figures[0].cells[0].truth.to_float() == 200000.000001
  expect fleet.digits(form("(a + h)^2 - a^2")) is some([[digits]]) and digits.is_near(11.3, 0.01)
  expect fleet.digits(form("h * (2 * a + h)")) is some([[better]]) and better > 15.5
  expect fleet.digits(form("sum(i in 1..a: h)")) is none
  expect found.figures[0].suspect_lines == Set.of([1, 3, 4])
}

test "a form that isn't equal is caught, however slight the difference" {
  found = trial_of(original)
  expect found.confirms(form("h * (2 * a + h)"))
  expect not found.confirms(
    form(each("h * 2 * a", "h * (2 * a + h) + 1e-50", "0 / 0", "sum(i in 1..h: a)"))
  )
}

test "the truth follows the shadow's own branches" {
  expect trial_of(`r = 1 if 1e16 + 1 > 1e16 { r = 2 } show r`).figures[0].cells[0].truth.to_float()
    == 2.0
  expect traced(
    compiler.compile(`r = 1 while 1e16 + r > 1e16 {} show r`),
    Hull {},
  ) fails Unusable.unfinished
}

fn fleet_of(program: Program, hulls: [Text]) -> Fleet {
  fleets.ranking_on(program, hulls.map(text => hull.parse(text)))
}

test "a loop that's wrongly skipped can't get a form past the last check" {
  // The second pair differs by too little for doubles to show.
  (other_term, change) = each(("0.25", "2 * r"), ("0.50000000000000000001", "r - 3e-17"))
  loops = "input t[n]  r = 0  for i in 1..3000 \{ r = r + t[1] }"
  program = compiler.compile("{loops}  show r")
  right = fleet_of(program, ["table t = [0.5]"])
  other = fleet_of(program, ["table t = [{other_term}]"])
  expect right.confirms(program, right.original_digits())

  // With another hull's notes, skipping gives another total, so an unequal form seems exact.
  unequal = compiler.compile("{loops}  r = {change}  show r")
  misled = Fleet {
    trials: [Trial { ..right.trials[0], notes: other.trials[0].notes }],
    squads: [(right.squads[0].0, other.squads[0].1)],
  }

  ranked = misled.digits(unequal) else panic("it runs")
  expect ranked == right.original_digits() and misled.trials[0].confirms(unequal)
  expect not misled.confirms(unequal, ranked)
}

test "a form is refused if any one figure differs on any one hull" {
  (odd_hull, odd_figure) = (each(0, 4, 8), each("r", "s"))
  text = "input a  r = 1 / 3  s = 1 / 7"
  hulls = List.filled_by(9, at => "a = {Int(at == odd_hull)}")
  fleet = fleet_of(compiler.compile("{text}  show r, s"), hulls)
  for (extra, is_equal) in [("0", true), ("1e-40", false)] {
    changed = compiler.compile("{text}  {odd_figure} = {odd_figure} + a * {extra}  show r, s")
    expect fleet.digits(changed) == fleet.original_digits()
    expect fleet.confirms(changed, fleet.original_digits()) == is_equal
  }
}

test "a figure that the original leaves undefined is passed over, and the others aren't" {
  text = "r = 1 / 3  s = {each("0 / 0", "1 / 0")}"
  found = trial_of("{text}  show s, r")
  expect found.confirms(compiler.compile("{text}  s = 2  show s, r"))
  expect not found.confirms(compiler.compile("{text}  r = r + 1e-40  show s, r"))
}

// The original's largest table has 10 cells. Sizes that differ among the hulls are run one by one.
test "a form is measured unless it makes a far larger table than the original, on any hull" {
  set_time_limit(120s)
  (tables, is_measured) = each(
    ("table t[1000020]", true),
    ("table t[1000021]", false),
    ("table t[2000, 2000]", false),
    ("table t[4e9]", false),
    ("table t[5 + a]", true),
    ("table t[5 + 4e9 * a]", false),
  )
  fleet = fleet_of(compiler.compile("input a  table t[10]  show a"), ["a = 0", "a = 1"])
  changed = compiler.compile("input a  {tables}  show a")
  digits = tasks.isolated(limits: tasks.Limits { memory: 200 << 20 }, () => fleet.digits(changed))
  expect (digits is not none) == is_measured
}

// The original's shadow gives `truth`. Its doubles give `ordinary`, since they lose the 1.
fn figure_of(truth: Str, ordinary: Str) -> Trial {
  trial_of("kept = 1e16 + 1 - 1e16  r = kept * {truth} + (1 - kept) * {ordinary}  show r")
}

fn allows(truth: Str, ordinary: Str, value: Str) -> Bool {
  figure_of(truth, ordinary).confirms(form(value))
}

test allows {
  // Where a figure counts as 0, so does any wide value below 1e-100.
  "0", "0", "1e-150"                   => true
  "0", "0", "-9.9e-101"                => true
  "-1e-150", "0", "0"                  => true
  "9.9e-101", "-1e-120", "-9.9e-101"   => true
  "1e-150", "1e-149", "1e-120"         => true
  // Any other has to be within 200 bits.
  "0", "0", "1e-100"                   => false
  "0", "0", "-1e-30"                   => false
  "0", "0", "0 / 0"                    => false
  "1e-150", "1e-12", "1e-30"           => false
  "1e-150", "1e-12", "1e-70"           => false
  "1e-150", "1e-12", "1e-75"           => true
  // These don't count as 0.
  "1e-100", "0", "0"                   => false
  "1e-150", "1.1e-150", "0"            => false
  "1e-150", "1.1e-150", "1.00001e-150" => false
  "1e-150", "1.1e-150", "1e-150"       => true
}

// The check is exactly 0 in wide floats, and doubles are out by 3e34.
test "a change to a balance check of huge quantities is caught" {
  check = "big = 1e50  r = big + 1e34 + 1e34 + 1e34 - big - 3 * 1e34"
  found = trial_of("{check}  show r")
  expect not found.confirms(compiler.compile("{check}  r = r + 1e-30  show r"))
}

test "a change of 1e-30 to a figure that's about 0 is caught, whatever doubles give" {
  (truth, power) = (each("0", "1e-150", "-1e-150", "1e-90"), each(-300, -12, 29, 30, 31, 60, 300))
  found = figure_of(truth, "1e{power}")
  expect found.confirms(form(truth))
  expect not found.confirms(form("{truth} + {each("1e-30", "-1e-30", "1")}"))
}

// `rough` has 3.6 digits right, `fair` has 9.6, and `zero` is truly 0, which doubles miss.
fn table_digits(cells: Str) -> Text {
  values = cells.split(',').filter(cell => cell != "")
  stores = List.filled_by(values.size, at => "t[{at + 1}] = {values[at]}").join("  ")
  text = """
    rough = 1e12 + 0.1 - 1e12  fair = 1e6 + 0.1 - 1e6  zero = 0.1 + 0.2 - 0.3
    table t[{values.size}]  {stores}  show rough, t, fair
    """
  program = compiler.compile(text)
  fleet = fleet_of(program, [""])
  expect fleet.digits(program) == fleet.original_digits()
    and trial_of(text).original_digits() == fleet.original_digits()[0]
  digits = fleet.original_digits()[0].map(each => each.to_fixed(1))
  expect digits[0] == "3.6" and digits[2] == "9.6"
  "{digits[1]}, zero on {fleet.hulls_at_zero(1)}, undefined on {fleet.hulls_undefined(1)}"
}

test table_digits {
  "1,rough,fair"                  => "3.6, zero on 0, undefined on 0"
  "zero,fair,0"                   => "9.6, zero on 1, undefined on 0"
  "1 / 0,0 / 0,fair"              => "9.6, zero on 0, undefined on 0"
  // Doubles give NaN, but the shadow doesn't.
  "1,acos(0.1 * 3 / 0.3 - 1e-30)" => "0.0, zero on 0, undefined on 0"
  // None is passed over if all would be.
  "0,0"                           => "16.0, zero on 1, undefined on 0"
  "0,zero"                        => "0.0, zero on 1, undefined on 0"
  "0,1 / 0"                       => "0.0, zero on 1, undefined on 1"
  ""                              => "16.0, zero on 0, undefined on 0"
}

test "a form is refused if any one cell differs, even one that's passed over" {
  text = "table t[2, 2]  t[1, 2] = 1 / 3  t[2, 1] = 0.1 + 0.2 - 0.3  t[2, 2] = 1e12 + 0.1 - 1e12"
  found = trial_of("{text}  show t")
  cell = "t[{each(1, 2)}, {each(1, 2)}]"
  expect found.confirms(compiler.compile("{text}  show t  {cell} = 1"))
  expect not found.confirms(compiler.compile("{text}  {cell} = {cell} + 1e-40  show t"))
}

test "a form that shows a table of another size is neither measured nor confirmed" {
  fleet = fleet_of(compiler.compile("table t[2, 3]  show t"), [""])
  changed = compiler.compile("table t[{each("3, 2", "2, 2", "2, 4", "0, 3")}]  show t")
  expect fleet.digits(changed) is none and not fleet.trials[0].confirms(changed)
}
