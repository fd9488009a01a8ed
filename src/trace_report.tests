import random
import ./compiler
import ./hull { Hull }
import ./samples

fn report(text: Str) -> Text {
  program = compiler.compile(text)
  write(program, layout.of(program, Hull {}))
}

test "the report points to the subtraction, and to the rounding that it magnified" {
  expect report("big = 100000001\nsquare = big * big\nr = square - 1e16\nshow big, r") == """
    big = 100000001
      The shadow gives 100000001: 16.0 of 16 digits agree (relative error 0).

    r = 200000000
      The shadow gives 200000001: 8.3 of 16 digits agree (relative error 5.0e-9).
      Line 3: `square - 1e16` cancels about 7.7 digits, in
          10000000200000000 - 10000000000000000
        It magnified these shares of the error:
          +100%  line 2, rounding `big * big`

    The shadow would have taken every branch the same way.
    2 operations were shadowed. The shadow rounds too, so this is evidence about these inputs only.

    """
}

test "the report points to a call that magnified a share, as it does to a subtraction" {
  expect report("phi = 1.57\nr = cos(phi)\nshow r").starts_with("""
    r = 0.0007963267107332633
      The shadow gives 0.0007963267107333255: 13.1 of 16 digits agree (relative error 7.8e-14).
      Line 2: `cos(phi)` loses about 3.3 digits, in
          cos(1.57)
        It magnified these shares of the error:
          +100%  line 1, reading `1.57`

    """)
}

test "a call's own rounding can be blamed, and so can that of pi" {
  expect report("c = cos(1 / 1024)\nr = 1 - c\nshow r")
    .contains("+100%  line 1, rounding `cos(1 / 1024)`")
  expect report("r = sin(pi) show r").contains("+100%  line 1, reading `pi`")
}

test "a call that gives NaN where the shadow doesn't is named" {
  expect report("c = 0.1 * 3 / 0.3 - 1e-30\nr = asin(c)\nshow r").contains(
    "Line 2: `asin(c)` leaves the range of ordinary numbers, giving NaN where the shadow has 1.57"
  )
}

test "a branch that parts is explained, and the figure is judged on both paths" {
  text = report("margin = 1e16 + 1 - 1e16\nif margin > 0.5 \{ r = 1 } else \{ r = 2 }\nshow r")
  expect text.contains("Taking its own branches, the shadow gives 1: 0.0 of 16 digits agree")
  expect text.contains("Kept to the ordinary branches, the shadow gives 2: 16.0 of 16")
  expect text.contains("Line 2: `margin > 0.5` is false, but the shadow finds it true.")
  expect text.contains("once, when left minus right was -0.5, and the shadow's was 0.5.")
  expect text.contains("+100%  line 1, rounding `1e16 + 1`")
  expect not text.contains("every branch the same way")
}

test "a min or a max that parts is told of as a choice of values" {
  expect report("r = max(1e16, 1e16 + 1) show r")
    .contains("Line 1: `max(1e16, 1e16 + 1)` picks the other value in the shadow.")
}

test "the shadow's own path may fail, or never end" {
  expect report(`table t[1] r = t[1e16 + 1 - 1e16 + 1] show r`)
    .contains("the shadow stops at line 1: `t[1e16 + 1 - 1e16 + 1]` has the index 2")
  expect report(`r = 1 while 1e16 + r > 1e16 {} show r`).contains("and was stopped")
  expect report(`r = 1e16 + 1 - 1e16 table t[4e9 * r] show r`).contains("needs a far larger table")
}

test "a division by a difference that vanished blames that difference" {
  text = report("d = 1e16 + 1 - 1e16\nr = 1 / d\nshow r")
  expect text.contains("Line 2: `1 / d` leaves the range of ordinary numbers, giving Infinity")
  expect text.contains("Line 1: `1e16 + 1 - 1e16` cancels every digit")
}

test "the shadow owns up to its own rounding" {
  text = report("r = sum(i in 1..10: 0.1) - 1 show r")
  expect text.contains("the true value may be 0")
  expect text.contains("-50%  line 1, reading `0.1`") and text.contains("+150%  line 1, rounding")
}

// Doubles happen to do this exactly, and wide floats don't.
test "the shadow owns up to its own rounding when no ordinary one is left" {
  text = report("x = 0.7  r = 0  if 0.5 + x - 0.5 - x == 0 \{ r = 1 }  show r")
  expect text.contains("is true, but the shadow finds it false")
    and text.contains("shadow's own rounding")
}

// The shadow's rounding of numbers near 1 is from 1e-150 to 1e-159.
test "wherever the shadow misses a true 0, the report says that its rounding may be why" {
  (left, right) = each(
    ("a + b - a", "b"),
    ("a * b / a", "b"),
    ("(a + b) * (a - b)", "a^2 - b^2"),
    ("sqrt(b)^2", "b"),
    ("sum(i in 1..7: b)", "7 * b"),
  )
  given = "a = 0.{each(1..10)}  b = 0.{each(1..10)}"
  text = report("{given}  r = {left} - ({right})  if {left} == {right} \{}  show r")
  for paragraph in text.split_text("\n\n") {
    expect not paragraph.contains("e-15") or paragraph.contains("shadow's own rounding")
  }
}

test "a small true value isn't taken for the shadow's own rounding" {
  text = report("r = (1 / 3 - 1 / 3) + (1 + 1e-120 - 1) show r")
  expect text.contains("The shadow gives 1e-120") and not text.contains("the true value may be 0")
}

test "an error that no share can be a percentage of has no shares" {
  (formula, remark) = each(
    ("r = 1e308 * 1.1 * 2 / 4", "r = Infinity"),
    ("r = sqrt(0.3 - 0.1 * 3)", "r = NaN"),
    ("r = 1e-200 * 1e-200", "r = 0"),
    ("r = 0.1 + 0.6 - 0.7", "the true value may be 0"),
  )
  figure = report("{formula} show r").cut_text("\n\n").0
  expect figure.contains(remark) and not figure.contains("%")
}

test "pooled shares still point to the cancellation" {
  text = report("r = {List.filled(100, "1000.1").join(" + ")} - 100000 show r")
  expect text.contains("cancels about 4.0 digits") and text.contains("many small roundings")
  expect not text.contains("untraced")
}

test "errors that both sides share don't crowd out the roundings that are left" {
  steps = List.filled_by(100, i => "v{i + 1} = v{i} * 1.0001").join("\n")
  text = report("v0 = 0.7\n{steps}\nlast = v100 + 1e-9\nr = last - v100\nshow r")
  expect text.contains("+100%  line 102, rounding `v100 + 1e-9`")
}

test "an error that has been out of a double's range is shown as untraced" {
  expect report("r = 1e-200 * 1e-200 * 1e300 + 1e-100 show r").contains("+100%  untraced")
}

// Reads the percentages back from a paragraph, or returns none if one is too large to be in full.
fn percentages(paragraph: Str) -> List<Int>? {
  var found = List<Int>()
  for line in paragraph.lines() {
    (number, some(_)) = line.trim_start().cut_text("%  ") else continue
    found.push(try number.to_int())
  }

  found
}

// Each line is rounded to a whole percent, and two remainders of under 1% may be left out.
test "the percentages that are printed add up to 100" (seed: u64, kind: samples.Kind) {
  (text, inputs) = samples.with_hull(seed, kind)
  program = compiler.compile(text)
  memory = layout.of(program, inputs)
  printed = write(program, memory) catch _ { return }
  found = shadow.follow(program, memory).0
  (figures, labels) = (found.figures, shown.labels(program, found.shapes))
  for at, paragraph in printed.split_text("\n\n").list() {
    shares = percentages(paragraph) else continue
    expect shares.is_empty() or 2 * (shares.sum() - 100).abs() <= shares.size + 4
    if figures.get(at) is some(figure)
        and not labels[at].contains("[")
        and figure.digits() < 15.0
        and figure.error().is_finite()
        and figure.error() != 0.0 {
      expect not shares.is_empty() or paragraph.contains("the true value may be 0")
    }
  }
}

test "shares too small to list are totaled" {
  terms = List.filled(15, "(1000.1 - 1000)").join(" + ")
  shares = percentages(report("r = {terms} show r")) else panic("they're small")
  expect shares == List.filled(10, 7) + [33]
}

// Each cell is 0.1 with as many of its digits lost as the power has.
fn explained_cells(powers: Str) -> Text {
  text = report("""
    table big = [{powers}]  table t[5]  table u[2, 2]
    for i in 1..5 \{ t[i] = big[i] + 0.1 - big[i] }
    u[2, 1] = 1e3 + 0.1 - 1e3
    show t, u
    """)
  cells = text.split_text("\n\n").filter(paragraph => paragraph.contains("] = "))
  expect cells.size == 9 and cells.all(cell => cell.contains("of 16 digits agree"))
  cells.filter(cell => cell.contains("%")).map(cell => cell.cut_text(" = ").0).join("; ")
}

test explained_cells {
  "1e4, 1e12, 1e6, 1e14, 1e9"    => "t[2]; t[4]; t[5]; u[2, 1]"
  "1e6, 1e6, 1e6, 1e6, 1e9"      => "t[1]; t[2]; t[5]; u[2, 1]"
  "1e20, 1e20, 1e20, 1e20, 1e20" => "t[1]; t[2]; t[3]; u[2, 1]"
  "0, 0, 0, 1e6, 0"              => "t[4]; u[2, 1]"
}

// k is 0 in doubles and 1 in wide floats.
test "the report says when the shadow's own path gives a shown table another size" {
  (size, remark) = each(
    ("2 + k", "gives `t` another size: 3 cells, where the ordinary run has 2 cells."),
    ("2 - 2 * k", "gives `t` another size: 0 cells, where the ordinary run has 2 cells."),
    ("k", "gives `t` another size: 1 cell, where the ordinary run has 0 cells."),
    ("2 + k, 3 - k", "gives `t` another size: 3 by 2, where the ordinary run has 2 by 3."),
  )
  text = report("k = 1e16 + 1 - 1e16  table t[{size}]  table u = [5, 7]  show t, u")
  expect text.lines().filter(line => line.contains("Taking its own branches")) == [
    "  Taking its own branches, the shadow gives 5: 16.0 of 16 digits agree (relative error 0).",
    "  Taking its own branches, the shadow gives 7: 16.0 of 16 digits agree (relative error 0).",
    "Taking its own branches, the shadow {remark}",
  ]
}

test "the report says when only the shadow's own table is too large to show" {
  expect report("k = 1e16 + 1 - 1e16  table t[{each(0, 1)} + 20000 * k]  show t")
    .contains("Taking its own branches, the shadow stops at line 1: `t` has 20,00")
}

// Each term has two pairs of equal and opposite shares, and one that's all of its error. With three
// terms or more, some of the pairs are among the smaller roundings.
test "huge shares that offset each other take nothing from the rest" {
  (large, small) = each(("32.2", "1e-20"), ("32.2", "1e-100"), ("3.3e300", "1e250"))
  count = each(1, 2, 3, 5)
  terms = List.filled(count, "((beam + {small}) * 1.1 - beam * 1.1)").join(" + ")
  text = report("beam = {large}  r = {terms}  show r")
  expect not text.contains("untraced")
  expect text.contains(
    if count < 3 { "+{100 / count}%  line 1" } else { "+100%  smaller roundings" }
  )
}

// Returns the heading that the first figure's share is listed under, and the line below that.
fn heading_over(text: Str, cause: Str) -> (Text, Text) {
  printed = report(text)
  lines = printed.lines()
  share = lines.find_where(line => line.ends_with("%  {cause}")) else panic("it's listed")
  at = lines[..share].find_last_where(line => not line.starts_with("   ")) else panic("it has one")
  (lines[at].trim(), lines[at + 1].trim())
}

// Returns lines that take v from 1 to 1, each with how many bits it magnifies v's error by.
fn magnifying(edit rng: random.Rng, bits: Int) -> List<(Text, Int)> {
  angle = "(90 - 90 / 2^{bits})"
  match rng.below(4) {
    0 => [("v = (v - (1 - 1 / 2^{bits})) * 2^{bits}", bits)]
    1 => [("v = cos(v * {angle}) / sin(90 / 2^{bits})", bits)]
    2 => [("for i in 1..{bits} \{ v = (v - 0.5) * 2 }", bits)]
    // Two subtractions take turns, and neither does much in one pass.
    else => [
      ("for i in 1..{bits / 2} \{ v = (v - 0.5) * 2", bits / 2),
      ("v = (v - 0.75) * 4 }", bits),
    ]
  }
}

// Returns a line that cancels, but leaves the relative error of v much as it was.
fn idle_line(edit rng: random.Rng, bits_so_far: Int) -> Text {
  (step, large) = ("2^{rng.between(3, 20)}", "2^{max(bits_so_far - 5, 0)}")
  [
    "v = (v * (1 + 1 / {step}) - v) * {step}",
    "v = (v - v * (1 - 1 / {step})) * {step}",
    "v = v + {large} - {large}",
  ][rng.below(3)]
}

test "a subtraction that does more than undo a dilution is charged in full" {
  lines = "v = 1 + 1e-16\nv = v - (1 - 1 / 2^12)\nv = v + 1 / 2^4\nr = v - (1 / 2^4 + 1 / 2^12 - 1 / 2^18)"
  expect heading_over("{lines} show r", "line 1, rounding `1 + 1e-16`").0.starts_with("Line 4:")
}

// The first line's rounding is nearly all of the error, and each later line's gain is known.
test "a share is listed under the line that magnified it most" (seed: u64) {
  var rng = random.new(seed), lines: List<(Text, Int)> = [("angles in degrees  v = 1 + 1e-16", 0)]
  var strengths: List<Int> = [4, 8, 12, 6]
  rng.shuffle(edit strengths)
  for bits in strengths[..rng.between(2, 4)] {
    lines.append(magnifying(edit rng, bits))
    if rng.chance(0.6) {
      lines.push((idle_line(edit rng, lines.sum(line => line.1)), 0))
    }
  }

  // The first of these only undoes a dilution of v^8. What the second does is undone at once.
  if rng.chance(0.3) { lines.push(("v = v^8 + 2^5 - 2^5", 0)) }
  if rng.chance(0.3) { lines.push(("v = v - (1 - 1 / 2^14) + (1 - 1 / 2^14)", 0)) }
  text = lines.map(line => line.0).join("\n") + "\nshow v"
  worst = lines.map(line => line.1).max()
  (heading, _) = heading_over(text, "line 1, rounding `1 + 1e-16`")
  named = heading.trim_prefix("Line ").cut(':').0.to_int() else panic("{heading} names no line")
  expect lines[named - 1].1 == worst
}

test "the strongest subtraction is remembered, however many weaker ones there are" {
  at = each(0, 1, 7, 8, 12)
  lines = List.filled_by(13, line => if line == at {
    "v = (v - 0.9375) * 16"
  } else {
    "v = (v - 0.75) * 4"
  })

  text = "v = 1 + 1e-16  {lines.join("\n")}  show v"
  expect heading_over(text, "line 1, rounding `1 + 1e-16`").0.starts_with("Line {at + 1}:")
}

test "a cancellation isn't blamed for roundings that pile up in a loop" {
  body = each(
    "r = 0  for i in 1..20000 \{ r = r + 0.3  r = r - 0.1 }",
    "r = -0.3000001  for i in 1..9000 \{ r = r + 0.1 }",
    "t = 0  for i in 1..9000 \{ t = t + 0.1 }  r = t * (1 + 1 / 2^4) - t",
  )
  text = report("{body}  show r")
  expect text.lines()[2] == "  No cancellation magnified these shares of the error:"
}

// Each weight takes most of what's left, or a tenth of it. One is put on and taken off again.
test "the numbers shown for a running total are those of the pass that cancels most" (
  seed: u64,
  is_sum: Bool,
) {
  var rng = random.new(seed), left = 1.0, weights = List<F64>(), shown = ""
  var powers: List<Int> = [0, 0, 1, 4, 7, 11]
  rng.shuffle(edit powers)
  for power in powers {
    weight = if power == 0 { left / 8.0 } else { left - left.ldexp(-power) }
    if power == 11 { shown = "{left} - {weight}" }
    left -= weight
    weights.push(-weight)
  }

  weights.extend([left.ldexp(14), -left.ldexp(14)])
  total = if is_sum {
    "r = sum(i in 1..9: w[i])"
  } else {
    "r = w[1]  for i in 2..9 \{ r = r + w[i] }"
  }

  cells = weights.map(weight => weight.to_fixed(40)).join(", ")
  text = "table w = [1.0000000000000001, {cells}]  {total}  show r"
  expect heading_over(text, "line 1, reading `w`").1 == shown
}

// The 100 terms that hardly cancel have more error in all than the one that does.
test "the numbers shown for a sum of differences are those of the term with the most error" {
  odd = each(1, 2, 50, 101)
  cells = List.filled_by(101, at => if at + 1 == odd { "64" } else { "2" }).join(", ")
  text = "table w = [{cells}]  r = sum(i in 1..101: w[i] + 0.7 - w[i] - 0.65)  show r"
  expect heading_over(text, "line 1, rounding `w[i] + 0.7`").1 == "64.7 - 64"
}
