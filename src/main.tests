// These tests run the real main on a simulated machine. This file has the helpers that they share,
// and the tests of `run` and of mistakes. Each main_*.tests beside it has another subject.
import random
import server/scenarios { CommandResult, run_command, start_command, write_file }
import ./samples

const stability: [u8] = embed "../examples/stability.calc"
const layer: [u8] = embed "../examples/layer.calc"

const barge = "beam = 12.0  draught = 4.5  kg = 4.1"

// Runs a scene on a machine that has the tool, and two of the examples.
pub fn with_tool(scene: fn()) {
  scenarios.run(main, autostart: false, () => {
    write_file("stability.calc", stability)
    write_file("layer.calc", layer)
    scene()
  })
}

// Reads a number from what `run` or `hull` printed.
pub fn figure(output: Str, name: Str) -> F64 {
  line = output.lines().first_where(line => line.starts_with("{name} = ")) else panic("no {name}")
  line.trim_prefix("{name} = ").to_float() else panic("{name} isn't a number")
}

// Checks that `run` prints these lines, and that `trace` has the same ones in the same order.
pub fn expect_printed(formula: Str, lines: Str, hull: Str = barge) {
  with_tool(() => {
    write_file("barge", hull)
    write_file("f", formula)
    expect run_command("run f --hull barge") == CommandResult { exit_code: 0, stdout: lines }
    traced = run_command("trace f --hull barge").stdout
    expect traced.lines().filter(line => line.contains(" = ")) == lines.lines()
  })
}

// Checks the whole of the report that `trace` prints.
pub fn expect_traced(formula: Str, report: Str) {
  with_tool(() => {
    write_file("f", formula)
    expect run_command("trace f") == CommandResult { exit_code: 0, stdout: report }
  })
}

// Checks that the first suggestion changes `before` in the formula to `after`, and nothing else.
pub fn expect_applied(formula: Str, before: Str, after: Str, options: Str = "") {
  write_file("f", formula)
  expect run_command("improve f --apply 1 {options}".trim())
    == CommandResult { exit_code: 0, stdout: formula.replace(before, after) }
}

// A box has GM = T/2 + B²/12T - KG across, and the same with its length for B along.
test "a box barge has the textbook's metacentric heights" with scenarios {
  with_tool(() => {
    write_file(
      "box",
      """
        length = 60  draught = 4  kg = 3.5
        table x = [0, 30, 60]  table z = [0, 2, 4]
        table y = [[6, 6, 6], [6, 6, 6], [6, 6, 6]]
        """,
    )
    output = run_command("run stability.calc --hull box").stdout
    expect figure(output, "gm").is_near(1.5, 1e-12)
    expect figure(output, "gm_long").is_near(73.5, 1e-4)
  })
}

test "a printed hull gives the same figures as the made-up one" with scenarios {
  with_tool(() => {
    write_file("first", run_command("hull 1").stdout)
    expect run_command("run stability.calc --hull first") == run_command("run stability.calc")
  })
}

test "a mistake names its file and its line" with scenarios {
  with_tool(() => {
    write_file("bad", "a = 1\nb = c")
    expect run_command("run bad")
      == CommandResult { exit_code: 1, stderr: "detective: bad, line 2: `c` hasn't been set\n" }
    expect run_command("run stability.calc --hull bad").stderr
      .starts_with("detective: bad, line 2:")
    expect run_command("run x")
      == CommandResult { exit_code: 2, stderr: "detective: \"x\": no such file or folder\n" }
    expect run_command("frobnicate").exit_code == 2
  })
}

test "a reader that goes away ends the tool with 141" with scenarios {
  with_tool(() => {
    process = start_command("hull 1")
    process.close_output()
    expect process.wait_for_exit(1m) == 141
  })
}

test "trace finds the subtraction that spoils the longitudinal height" with scenarios {
  with_tool(() => {
    report = run_command("trace stability.calc").stdout
    plain = run_command("run stability.calc").stdout
    expect plain.lines().all(line => report.lines().has(line))
    expect report.contains("Line 37: `inertia - moment^2 / area` cancels about 7.9 digits")
    expect report.contains("line 34, rounding `inertia + strip * east^2`")
  })
}

test "improve ranks a rearrangement, and its digits are those of the formula it prints"
    with scenarios {
  with_tool(() => {
    report = run_command("improve layer.calc --hulls 1 --tries 60").stdout
    expect report.starts_with("weight, over 1 hull: as written, 8.8 of 16 digits are right")
    expect report.contains(
      "1. Change line 10 to\n     weight = density * (dx * sum(i in 1..n: 2 * y[i, m] * sinkage))\n"
    )

    write_file("better", run_command("improve layer.calc --hulls 1 --tries 60 --apply 1").stdout)
    agreement = run_command("trace better").stdout.cut_text(": ").1 else panic("it has digits")
    expect report.contains("   {agreement.first_bytes(4)} of 16 digits are right on average")
  })
}

test "improve works on sisters of a given hull, and on the figure that's asked for" with scenarios {
  with_tool(() => {
    write_file("hull", "outer = 5.0  plate = 1e-9")
    write_file(
      "f",
      "input outer, plate\na = 1 / outer - 1 / (outer + plate)\nb = outer / 4\nshow b, a",
    )
    report = run_command("improve f --hull hull --hulls 4 --tries 20").stdout
    expect report.starts_with("a, over 4 hulls")
      and report.contains("Better on 4 hulls, worse on 0")
    expect report.contains("It needs `outer * (outer + plate)` not to be 0.")
    expect run_command("improve f --hull hull --hulls 4 --figure b").stdout
      .contains("none was shown to halve")
    expect run_command("improve f --hull hull --figure c")
      == CommandResult { exit_code: 2, stderr: "detective: the formula doesn't show `c`\n" }
    expect run_command("improve f --hull hull --hulls 1 --tries 0 --apply 1")
      == CommandResult { exit_code: 1, stderr: "detective: there's no suggestion 1\n" }
    expect run_command("improve f --hulls 1").stderr
      == "detective: f, line 1: the hull has no `outer`, on made-up hull 1\n"
  })
}

test "improve says when it couldn't measure on some hulls, or on any" with scenarios {
  set_time_limit(120s)
  with_tool(() => {
    write_file("hull", "a = 1.0")
    write_file("some", "input a\nr = a / 3\nif a == 1 \{ while 1e16 + a > 1e16 \{} }\nshow r")
    report = run_command("improve some --hull hull --hulls 3 --tries 5").stdout
    expect report.starts_with("r, over 2 hulls")
      and report.contains(
        "On 1 other hull, the ordinary run or the shadow's own path didn't finish."
      )

    refusal = run_command("improve some --hull hull --hulls 1")
    expect refusal.exit_code == 1 and refusal.stderr.contains("so errors can't be measured")
  })
}

// The second figure is only accurate because it has the very same rounding on both sides. If it's 0
// at both precisions, the last check allows it no wide value of 1e-100 or more.
test "improve says what a suggestion costs another figure, and when one was left out"
    with scenarios {
  formula = "input beam\nr = beam + 1e-9 - beam\ngap = r - (beam + 1e-9 - beam)"
  with_tool(() => {
    write_file("costly", "{formula} + 1e-9\nshow r, gap")
    costly = run_command("improve costly --figure r --hulls 2 --tries 20").stdout
    expect costly.contains("1. Change line 2 to\n     r = 1e-9\n")
      and costly.contains("It costs gap 9.7 digits.")

    write_file("refused", "{formula}\ngap = gap * 1e80\nshow r, gap")
    refused = run_command("improve refused --figure r --hulls 2 --tries 20").stdout
    expect refused.contains("1 that looked better gave other figures when checked")
      and not refused.contains("Change line")
  })
}

test "each suggestion that's typed in as it's shown gets the digits that it was ranked by"
    with scenarios {
  set_time_limit(120s)
  (body, count) = each(
    ("wide = beam * 1.1\nr = (wide + 1e-7)^2 - wide^2", 1),
    ("wide = beam * 1.1\nwider = wide + 1e-7\nr = wider^2 - (beam * 1.1)^2", 1),
    ("r = 0\nfor i in 1..400 \{ r = r + 0.1 }", 1),
    (
      "small = (beam + 1e-5)^2 - beam^2\nlarge = length * 1e8 + 1e-5 - length * 1e8\nr = 1e-3 * large + small",
      3,
    ),
  )
  formula = "input beam, length\n{body}\nshow r"
  with_tool(() => {
    write_file("f", formula)
    command = "improve f --hulls 1 --tries 40"
    report = run_command(command).stdout
    paragraphs = report.split_text("\n\n").list()
    expect paragraphs.size == count + 2
    for rank in 1..=count {
      [_, _, _, digits, ..] = paragraphs[rank].lines() else panic("it's a suggestion")
      edited = samples.edited_by_hand(formula, paragraphs[rank])
      expect run_command("{command} --apply {rank}").stdout == edited

      write_file("edited", edited)
      traced = run_command("trace edited").stdout
      expect traced.contains(": {digits.trim().cut(' ').0} of 16 digits agree")
    }
  })
}

// Line breaks mean no more than spaces, so an assignment needn't have a line to itself.
test "a suggestion can be typed in when its assignment shares a line, or takes two" with scenarios {
  (body, expected) = each(
    (
      "if beam > 1 \{ r = beam + 1e-9 - beam } else \{ r = 0 }",
      "1. Change line 2 to\n     if beam > 1 \{ r = 1e-9 } else \{ r = 0 }\n",
    ),
    ("r = beam + 1e-9\n  - beam", "1. Replace lines 2 to 3 with\n     r = 1e-9\n"),
  )
  with_tool(() => {
    write_file("f", "input beam\n{body}\nshow r")
    expect run_command("improve f --hulls 1 --tries 5").stdout.contains(expected)
  })
}

test "improve says where a figure is undefined, and would rather work on one that isn't"
    with scenarios {
  with_tool(() => {
    write_file("f", "input beam\nr = sqrt(-beam)\ns = beam + 1e-9 - beam\nshow r, s")
    chosen = run_command("improve f --hulls 2 --tries 5").stdout
    expect chosen.starts_with("s, over 2 hulls") and not chosen.contains("undefined")
    expect run_command("improve f --hulls 2 --tries 5 --figure r").stdout
      .contains("On 2 hulls, the shadow's r is infinite or undefined")
  })
}

test "improve says so when a given hull's whole numbers leave it nothing to vary" with scenarios {
  with_tool(() => {
    write_file("hull", "beam = 7  kg = 3.5")
    write_file("f", "input beam\nr = beam + 1e-9 - beam\nshow r")
    report = run_command("improve f --hull hull --tries 5").stdout
    expect report.starts_with("r, with no inputs to vary") and not report.contains("Better on")
    expect report.contains("Whole numbers aren't rescaled, so no other value was tried for beam.")
  })
}

test "more than 10,000 hulls is a wrong option, and the help says so" with scenarios {
  with_tool(() => {
    refusal = run_command("improve layer.calc --hulls 10001")
    expect refusal.exit_code == 2 and refusal.stdout == "" and refusal.stderr.contains("--hulls")
    expect run_command("improve --help").stdout.contains("rank on N hulls (1 to 10000)")
  })
}

const balanced_layer = """
  input length, beam, draught
  area = length * beam * 0.8
  sinkage = 0.000001
  before = area * draught
  after = area * (draught + sinkage)
  layer = after - before
  check = before + layer - after
  show layer, check

  """

test "a balance check doesn't throw out a right suggestion" with scenarios {
  with_tool(() => expect_applied(balanced_layer, "after - before", "area * sinkage"))
}

// The moment about the centroid is truly 0.
test "a balance check isn't the figure that improve works on" with scenarios {
  formula = """
    input draught, x[n], y[n, m]
    area = sum(i in 1..n: y[i, m])
    lcf = sum(i in 1..n: y[i, m] * x[i]) / area
    check = sum(i in 1..n: y[i, m] * (x[i] - lcf))
    sinkage = 0.000001
    layer = area * (draught + sinkage) - area * draught
    show layer, check

    """
  with_tool(() => {
    expect_applied(formula, "area * (draught + sinkage) - area * draught", "area * sinkage")
  })
}

test "exactly 0 is suggested for a figure that's truly 0" with scenarios {
  formula = "input beam\nr = beam + 0.1 - beam - 0.1\nshow r\n"
  with_tool(() => expect_applied(formula, "beam + 0.1 - beam - 0.1", "0"))
}

test "a tiny figure that has some digits right is still worked on" with scenarios {
  formula = """
    input length, beam, draught
    area = length * beam
    sinkage = 0.000001
    layer = area * (draught + sinkage) - area * draught
    tiny = layer * 1e-150
    show area, tiny

    """
  with_tool(() => {
    expect_applied(formula, "area * (draught + sinkage) - area * draught", "area * sinkage")
  })
}

test "improve names each figure that counted as 0, and on how many hulls" with scenarios {
  with_tool(() => {
    write_file("hull", "a = 1.0")
    write_file(
      "f",
      """
        input a
        always = a + 0.1 - a - 0.1
        layer = a + 1e-9 - a
        once = a - 1
        tiny = layer * 1e-150
        show always, layer, once, tiny
        """,
    )
    report = run_command("improve f --hull hull --hulls 5 --tries 5").stdout
    expect report.lines().filter(line => line.contains("counted as 0")) == [
      "always counted as 0 on 5 hulls, where only a result of exactly 0 is right.",
      "once counted as 0 on 1 hull, where only a result of exactly 0 is right.",
    ]
  })
}

const top_layer = """
  input draught, z[m], aw[m]
  j = 1
  while z[j] < draught \{ j = j + 1 }
  sinkage = 0.000001
  layer = aw[j] * (draught + sinkage) - aw[j] * draught
  show layer

  """

fn write_box(draught: Int) {
  write_file(
    "box",
    """
      length = 60
      draught = {draught}
      table z = [0, 0.5, 1, 2, 3, 4]
      table aw = [410.5, 455.25, 480.1, 510.7, 531.3, 545.9]
      """,
  )
}

// A smaller copy keeps the whole-number draught, which is then above its top waterline.
test "a mistake on a rescaled copy doesn't stop improve" with scenarios {
  with_tool(() => {
    write_box(4)
    expect_applied(
      top_layer,
      "aw[j] * (draught + sinkage) - aw[j] * draught",
      "aw[j] * sinkage",
      each("--hull box", "--hull box --hulls 1"),
    )
  })
}

test "a mistake on the given hull, or on a made-up one, stops improve" with scenarios {
  with_tool(() => {
    write_box(5)
    write_file("f", top_layer)
    expect run_command("improve f --hull box") == CommandResult {
      exit_code: 1,
      stderr: "detective: f, line 3: `z[j]` has the index 7, which is outside 1..6, on the given hull\n",
    }

    // Only made-up hull 1 gets through. With one hull to rank on, it's the search that stops.
    beam = figure(run_command("hull 1").stdout, "beam")
    write_file("g", "input beam, x[n]\nr = 1\nif beam != {beam} \{ r = x[0] }\nshow r")
    (hulls, number) = each((2, 2), (1, 0))
    expect run_command("improve g --hulls {hulls}") == CommandResult {
      exit_code: 1,
      stderr: "detective: g, line 3: `x[0]` has the index 0, which is outside 1..21, on made-up hull {number}\n",
    }
  })
}

test "a table is shown cell by cell, as it was at that point" with scenarios {
  expect_printed(
    """
      input beam, draught, kg
      bm = beam^2 / (12 * draught)
      gm = draught / 2 + bm - kg
      table gz[4]
      table kn[2, 2]
      table spare[0]
      for k in 1..4 \{
        phi = (k - 1) * 10 * pi / 180
        gz[k] = sin(phi) * (gm + bm / 2 * tan(phi)^2)
      }
      for i in 1..2 \{ for j in 1..2 \{ kn[i, j] = i * cos(j) } }
      loll = atan(sqrt(2 * 0.1 / bm)) * 180 / pi
      show gm, gz, spare, kn, loll
      gz[2] = 99
      """,
    """
      gm = 0.8166666666666664
      gz[1] = 0
      gz[2] = 0.1490112530118722
      gz[3] = 0.33972830348032856
      gz[4] = 0.6305555555555553
      kn[1, 1] = 0.5403023058681398
      kn[1, 2] = -0.4161468365471424
      kn[2, 1] = 1.0806046117362795
      kn[2, 2] = -0.8322936730942848
      loll = 15.315576852808087

      """,
  )
}

test "pi before the formula's own, or showing over 10,000 cells, is a mistake" with scenarios {
  (formula, message) = each(
    (
      "half = pi / 2\npi = 3.14\nshow half",
      "line 1: `pi` hasn't been set, since line 2 names the formula's own",
    ),
    (
      "table kn[73, 137]\nshow kn",
      "line 2: `kn` has 10,001 cells, but at most 10,000 can be shown",
    ),
  )
  with_tool(() => {
    write_file("f", formula)
    expect run_command("{each("run", "trace")} f")
      == CommandResult { exit_code: 1, stderr: "detective: f, {message}\n" }
  })
}

test "improve works on a table as one figure, and its cell at 0 doesn't hide the rest"
    with scenarios {
  formula = """
    input beam
    table gz[3]
    table spare[2]
    for k in 1..3 \{ gz[k] = beam + (k - 1) * 1e-9 - beam }
    third = beam / 3
    show third, spare, gz

    """
  with_tool(() => {
    options = "--hulls 4 --tries 10{each("", " --figure gz")}"
    expect_applied(formula, "beam + (k - 1) * 1e-9 - beam", "(k - 1) * 1e-9", options)
    report = run_command("improve f {options}").stdout
    expect report.starts_with("gz, over 4 hulls: as written, 6.")
    expect report.lines().filter(line => line.contains("counted as 0")) == [
      "Some cell of spare counted as 0 on 4 hulls. Such cells are passed over, unless all are.",
      "Some cell of gz counted as 0 on 4 hulls. Such cells are passed over, unless all are.",
    ]
  })
}

// On the given hull, only the shadow takes the branch.
test "improve leaves out and counts a hull where the shadow resizes a shown table" with scenarios {
  formula = """
    input a
    n = 2
    if a == 1 and 1e17 + a > 1e17 \{ n = 3 }
    table t[n]
    t[2] = a + 1e-9 - a
    r = t[2]
    """
  with_tool(() => {
    write_file("hull", "a = 1.0")
    write_file("f", "{formula}\nshow t, r")
    report =
      run_command("improve f --hull hull --hulls 4 --tries 5 --figure {each("t", "r")}").stdout
    expect report.contains(", over 3 hulls") and report.contains("t[2] = 1e-9")
    expect report.lines().filter(line => line.contains("other hull"))
      == ["On 1 other hull, the shadow's own path gave a shown table another size."]

    refusal = run_command("improve f --hull hull --hulls 1")
    expect refusal.exit_code == 1 and refusal.stderr.contains("gives a shown table another size")

    write_file("f", "{formula}\nshow r")
    expect run_command("improve f --hull hull --hulls 4 --tries 5").stdout.starts_with("r, over 4")
  })
}

test "improve leaves alone a figure that an exact tie makes right" with scenarios {
  with_tool(() => {
    write_file(
      "f",
      """
        input length, beam
        depth = 4.3 + 5.4 + 4.7
        if depth <= 14.4 \{ area = length * beam } else \{ area = length * beam / 2 }
        show area
        """,
    )
    expect run_command("improve f --apply 1")
      == CommandResult { exit_code: 1, stderr: "detective: there's no suggestion 1\n" }
  })
}

test "trace finds a loop that steps past an exact tie" with scenarios {
  expect_traced(
    """
      depth = 0
      volume = 0
      while depth < 5 \{
        volume = volume + 200 * 0.1
        depth = depth + 0.1
      }
      show volume
      """,
    """
      volume = 1020
        Taking its own branches, the shadow gives 1000: 1.7 of 16 digits agree (relative error 2.0e-2).
        Kept to the ordinary branches, the shadow gives 1020: 16.0 of 16 digits agree (relative error 0).

      Line 3: `depth < 5` is true, but the shadow finds it false.
        That happened once, when left minus right was -1.7763568394002505e-15, and the shadow's was -2.9833362924800827e-153.
        That's within the shadow's own rounding of zero, so the true value may be 0.
        No cancellation magnified these shares of the error:
            +116%  line 5, rounding `depth + 0.1`
             -16%  line 5, reading `0.1`

      153 operations were shadowed. The shadow rounds too, so this is evidence about these inputs only.

      """,
  )
}

test "sides that tie are equal in the shadow, and sides 1e-110 apart aren't" with scenarios {
  expect_traced(
    """
      depth = 4.3 + 5.4 + 4.7
      a = 0
      if depth <= 14.4 \{ a = a + 1 }
      if 1 + 1e-110 > 1 \{ a = a + 10 }
      show a
      """,
    """
      a = 1
        Taking its own branches, the shadow gives 11: 0.0 of 16 digits agree (relative error 9.1e-1).
        Kept to the ordinary branches, the shadow gives 1: 16.0 of 16 digits agree (relative error 0).

      Line 4: `1 + 1e-110 > 1` is false, but the shadow finds it true.
        That happened once, when left minus right was 0, and the shadow's was 1e-110.
        No cancellation magnified these shares of the error:
            +100%  line 4, rounding `1 + 1e-110`

      4 operations were shadowed. The shadow rounds too, so this is evidence about these inputs only.

      """,
  )
}

test "trace warns of a comparison with 0 that's too close to call" with scenarios {
  expect_traced(
    """
      left = 5
      passes = 0
      while left > 0 \{
        left = left - 0.1
        passes = passes + 1
      }
      show passes
      """,
    """
      passes = 51
        The shadow gives 51: 16.0 of 16 digits agree (relative error 0).

      Line 3: `left > 0` is too close for the shadow to call.
      102 operations were shadowed. The shadow rounds too, so this is evidence about these inputs only.

      """,
  )
}

// Checks that the report warns of just these comparisons, in the lines before its last.
fn expect_too_close(command: Str, comparisons: [Text]) {
  report = run_command(command).stdout
  lines = report.lines()
  warnings = comparisons.map(each => "{each} is too close for the shadow to call.")
  expect lines.filter(line => line.contains("too close")).join("\n") == warnings.join("\n")
  expect lines[..lines.size - 1].last_items(warnings.size).join("\n") == warnings.join("\n")
  expect warnings.is_empty() or not report.contains("every branch")
}

// Each line is reached on both paths, on the shadow's own or on neither. With an input, `improve`
// runs the shadow in another way.
test "each comparison of 0 with a tiny side is warned of once, and nothing else is" (seed: u64)
    with scenarios {
  set_time_limit(120s)
  var rng = random.new(seed), expected = List<Text>()
  var lines: List<Text> = ["{["", "input beam"][rng.below(2)]}  table t[1]  r = 0  zero = 0"]
  for _ in 0..6 {
    (side, is_tiny) = [
      ("9.9e-121", true),
      ("-1e-150", true),
      ("1e-200 * 1e-200", true),
      ("1 + 1e-140 - 1", true),
      ("(i - 1) * (i - 2) * 1e-130", true),
      ("1e-120", false),
      ("-1e-120", false),
      ("1e-119", false),
      ("0", false),
    ][rng.below(9)]
    other = ["0", "zero", "-0", "1e-200"][rng.below(4)]
    (left, right) = if rng.chance(0.5) { (side, other) } else { (other, side) }
    comparison = "{left} {["<", "<=", ">", ">=", "==", "!="][rng.below(6)]} {right}"
    (guard, is_reached) =
      [("1 < 2", true), ("1e16 + 1 > 1e16", true), ("1 > 2", false)][rng.below(3)]
    body = "r = r + min({left}, {right})  if {comparison} \{ r = r + 1 }  {["", "t[1] = r"][rng.below(2)]}"
    lines.push("if {guard} \{ for i in 1..9 \{ {body} } }")

    is_zero = side == "0" or side.starts_with("(i")
    if is_reached and if other == "1e-200" { is_zero } else { is_tiny } {
      expected.push("Line {lines.size}: `{comparison}`")
    }
  }

  with_tool(() => {
    write_file("f", lines.join("\n") + "\nshow r")
    expect_too_close("trace f", expected)
    expect_too_close("improve f --hulls 2 --tries 2", expected)
  })
}

test "trace warns of close calls on either path, even one that's stopped" with scenarios {
  with_tool(() => {
    write_file(
      "f",
      """
        table t[1]  r = 0
        if 1e16 + 1 > 1e16 \{
          if 1e-130 > 0 \{ {each("r = 1", "t[2] = 1", "while r < 1 \{}")} }
        } else if 2e-130 > 0 \{ r = 2 }
        show r
        """,
    )
    expect_too_close("trace f", ["Line 3: `1e-130 > 0`", "Line 4: `2e-130 > 0`"])
  })
}

// Only the given hull has an `a` of 1. A copy that makes a mistake has the others run another way.
test "improve warns of a close call on any hull that it measured, and on no other" with scenarios {
  mistake = each("", "if a > 1.03 \{ t[2] = 1 }")
  with_tool(() => {
    write_file("hull", "a = 1.0")
    write_file(
      "f",
      """
        input a  table t[1]  {mistake}
        if a < 1 and 1e-130 > 0 \{}
        if a == 1 and 2e-130 > 0 \{}
        if a > 1 and 3e-130 > 0 \{ while 1e16 + a / 2 > 1e16 \{} }
        r = a + 1e-9 - a
        show r
        """,
    )
    command = "improve f --hull hull --tries 2 --hulls"
    expect_too_close("{command} 1", ["Line 3: `2e-130 > 0`"])
    expect_too_close("{command} 12", ["Line 2: `1e-130 > 0`", "Line 3: `2e-130 > 0`"])
  })
}

test "nothing is untraced just because some shares are huge" with scenarios {
  expect_traced(
    """
      beam = 32.2
      a = (beam + 1e-40) * 1.1 - beam * 1.1
      b = atan(1e18 + 0.001) - atan(1e18)
      show a, b
      """,
    """
      a = 0
        The shadow gives 1.1e-40: 0.0 of 16 digits agree (relative error 1.0e0).
        Line 2: `(beam + 1e-40) * 1.1 - beam * 1.1` cancels every digit, in
            35.42000000000001 - 35.42000000000001
          It magnified these shares of the error:
          -2.6e27%  line 2, reading `1.1`
          +2.6e27%  line 2, reading `1.1`
          -2.6e27%  line 2, rounding `(beam + 1e-40) * 1.1`
          +2.6e27%  line 2, rounding `beam * 1.1`
            +100%  line 2, rounding `beam + 1e-40`

      b = 0
        The shadow gives 1e-39: 0.0 of 16 digits agree (relative error 1.0e0).
        Line 3: `atan(1e18 + 0.001) - atan(1e18)` cancels every digit, in
            1.5707963267948966 - 1.5707963267948966
          It magnified these shares of the error:
          +6.0e24%  line 3, rounding `atan(1e18 + 0.001)`
          -6.0e24%  line 3, rounding `atan(1e18)`
            +100%  line 3, rounding `1e18 + 0.001`

      The shadow would have taken every branch the same way.
      8 operations were shadowed. The shadow rounds too, so this is evidence about these inputs only.

      """,
  )
}

test "trace names the subtraction that magnified the error, and not a later one" with scenarios {
  expect_traced(
    """
      draught = 11.26
      rise = draught + 1e-6 - draught
      gap = rise - 0.99999e-6
      r = gap * 1.00000001 - gap
      show r
      """,
    """
      r = 9.99925150425352e-20
        The shadow gives 1e-19: 4.1 of 16 digits agree (relative error 7.5e-5).
        Line 2: `draught + 1e-6 - draught` cancels about 7.1 digits, in
            11.260000999999999 - 11.26
          It magnified these shares of the error:
            +100%  line 2, rounding `draught + 1e-6`

      The shadow would have taken every branch the same way.
      5 operations were shadowed. The shadow rounds too, so this is evidence about these inputs only.

      """,
  )
}

test "trace names each of two subtractions, with the shares that it magnified" with scenarios {
  expect_traced(
    """
      draught = 11.26
      rise = draught + 1e-6 - draught
      r = rise * 1.00000001 - rise
      show r
      """,
    """
      r = 1.0000000036274937e-14
        The shadow gives 1e-14: 8.4 of 16 digits agree (relative error 3.6e-9).
        Line 3: `rise * 1.00000001 - rise` cancels about 8.0 digits, in
            0.0000010000000092515996 - 9.999999992515995e-7
          It magnified these shares of the error:
            +288%  line 3, rounding `rise * 1.00000001`
            -168%  line 3, reading `1.00000001`
        Line 2: `draught + 1e-6 - draught` cancels about 7.1 digits, in
            11.260000999999999 - 11.26
          It magnified these shares of the error:
             -21%  line 2, rounding `draught + 1e-6`

      The shadow would have taken every branch the same way.
      4 operations were shadowed. The shadow rounds too, so this is evidence about these inputs only.

      """,
  )
}

test "the numbers shown for a loop or a sum are those that cancelled" with scenarios {
  expect_traced(
    """
      table w = [8200.3, 0.00002, 0.00001]
      spare = 8200.31
      for i in 1..3 \{ spare = spare - w[i] }
      table m = [482315.7, -482315.6, -0.0001]
      net = sum(i in 1..3: m[i])
      show spare, net
      """,
    """
      spare = 0.00997000000021828
        The shadow gives 0.00997: 10.7 of 16 digits agree (relative error 2.2e-11).
        Line 3: `spare - w[i]` cancels about 5.9 digits, in
            8200.31 - 8200.3
          It magnified these shares of the error:
            +333%  line 1, reading `w`
            -233%  line 2, reading `8200.31`

      net = 0.0999000000349246
        The shadow gives 0.0999: 9.5 of 16 digits agree (relative error 3.5e-10).
        Line 5: `sum(i in 1..3: m[i])` cancels about 6.7 digits, in
            482315.7 - 482315.6
          It magnified these shares of the error:
            +100%  line 4, reading `m`

      The shadow would have taken every branch the same way.
      6 operations were shadowed. The shadow rounds too, so this is evidence about these inputs only.

      """,
  )
}
