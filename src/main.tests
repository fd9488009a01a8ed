// These tests run the real main on a simulated machine. This file has the helpers that they share,
// and the tests of `run` and of mistakes. Each main_*.tests beside it has another subject.
import server/scenarios { CommandResult, run_command, start_command, write_file }
import ./samples

const stability: [u8] = embed "../examples/stability.calc"
const layer: [u8] = embed "../examples/layer.calc"

const barge = "beam = 12.0  draught = 4.5  kg = 4.1"

// Runs a scene on a machine that has the tool, and two of the examples.
pub fn with_tool(scene: fn()) {
  scenarios.run(main, autostart: false, () => {
    write_file("stability.calc", stability)
    write_file("layer.calc", layer)
    scene()
  })
}

// Reads a number from what `run` or `hull` printed.
pub fn figure(output: Str, name: Str) -> F64 {
  line = output.lines().first_where(line => line.starts_with("{name} = ")) else panic("no {name}")
  line.trim_prefix("{name} = ").to_float() else panic("{name} isn't a number")
}

// Checks that `run` prints these lines, and that `trace` has the same ones in the same order.
pub fn expect_printed(formula: Str, lines: Str, hull: Str = barge) {
  with_tool(() => {
    write_file("barge", hull)
    write_file("f", formula)
    expect run_command("run f --hull barge") == CommandResult { exit_code: 0, stdout: lines }
    traced = run_command("trace f --hull barge").stdout
    expect traced.lines().filter(line => line.contains(" = ")) == lines.lines()
  })
}

// Checks the whole of the report that `trace` prints.
pub fn expect_traced(formula: Str, report: Str) {
  with_tool(() => {
    write_file("f", formula)
    expect run_command("trace f") == CommandResult { exit_code: 0, stdout: report }
  })
}

// Checks that the first suggestion changes `before` in the formula to `after`, and nothing else.
pub fn expect_applied(formula: Str, before: Str, after: Str, options: Str = "") {
  write_file("f", formula)
  expect run_command("improve f --apply 1 {options}".trim())
    == CommandResult { exit_code: 0, stdout: formula.replace(before, after) }
}

// A box has GM = T/2 + B²/12T - KG across, and the same with its length for B along.
test "a box barge has the textbook's metacentric heights" with scenarios {
  with_tool(() => {
    write_file(
      "box",
      """
        length = 60  draught = 4  kg = 3.5
        table x = [0, 30, 60]  table z = [0, 2, 4]
        table y = [[6, 6, 6], [6, 6, 6], [6, 6, 6]]
        """,
    )
    output = run_command("run stability.calc --hull box").stdout
    expect figure(output, "gm").is_near(1.5, 1e-12)
    expect figure(output, "gm_long").is_near(73.5, 1e-4)
  })
}

test "a printed hull gives the same figures as the made-up one" with scenarios {
  with_tool(() => {
    write_file("first", run_command("hull 1").stdout)
    expect run_command("run stability.calc --hull first") == run_command("run stability.calc")
  })
}

test "a mistake names its file and its line" with scenarios {
  with_tool(() => {
    write_file("bad", "a = 1\nb = c")
    expect run_command("run bad")
      == CommandResult { exit_code: 1, stderr: "detective: bad, line 2: `c` hasn't been set\n" }
    expect run_command("run stability.calc --hull bad").stderr
      .starts_with("detective: bad, line 2:")
    expect run_command("run x")
      == CommandResult { exit_code: 2, stderr: "detective: \"x\": no such file or folder\n" }
    expect run_command("frobnicate").exit_code == 2
  })
}

test "a reader that goes away ends the tool with 141" with scenarios {
  with_tool(() => {
    process = start_command("hull 1")
    process.close_output()
    expect process.wait_for_exit(1m) == 141
  })
}

test "improve ranks a rearrangement, and its digits are those of the formula it prints"
    with scenarios {
  with_tool(() => {
    report = run_command("improve layer.calc --hulls 1 --tries 60").stdout
    expect report.starts_with("weight, over 1 hull: as written, 8.8 of 16 digits are right")
    expect report.contains(
      "1. Change line 10 to\n     weight = density * (dx * sum(i in 1..n: 2 * y[i, m] * sinkage))\n"
    )

    write_file("better", run_command("improve layer.calc --hulls 1 --tries 60 --apply 1").stdout)
    agreement = run_command("trace better").stdout.cut_text(": ").1 else panic("it has digits")
    expect report.contains("   {agreement.first_bytes(4)} of 16 digits are right on average")
  })
}

test "improve works on sisters of a given hull, and on the figure that's asked for" with scenarios {
  with_tool(() => {
    write_file("hull", "outer = 5.0  plate = 1e-9")
    write_file(
      "f",
      "input outer, plate\na = 1 / outer - 1 / (outer + plate)\nb = outer / 4\nshow b, a",
    )
    report = run_command("improve f --hull hull --hulls 4 --tries 20").stdout
    expect report.starts_with("a, over 4 hulls")
      and report.contains("Better on 4 hulls, worse on 0")
    expect report.contains("It needs `outer * (outer + plate)` not to be 0.")
    expect run_command("improve f --hull hull --hulls 4 --figure b").stdout
      .contains("none was shown to halve")
    expect run_command("improve f --hull hull --figure c")
      == CommandResult { exit_code: 2, stderr: "detective: the formula doesn't show `c`\n" }
    expect run_command("improve f --hull hull --hulls 1 --tries 0 --apply 1")
      == CommandResult { exit_code: 1, stderr: "detective: there's no suggestion 1\n" }
    expect run_command("improve f --hulls 1").stderr
      == "detective: f, line 1: the hull has no `outer`, on made-up hull 1\n"
  })
}

test "improve says when it couldn't measure on some hulls, or on any" with scenarios {
  set_time_limit(120s)
  with_tool(() => {
    write_file("hull", "a = 1.0")
    write_file("some", "input a\nr = a / 3\nif a == 1 \{ while 1e16 + a > 1e16 \{} }\nshow r")
    report = run_command("improve some --hull hull --hulls 3 --tries 5").stdout
    expect report.starts_with("r, over 2 hulls")
      and report.contains(
        "On 1 other hull, the ordinary run or the shadow's own path didn't finish."
      )

    refusal = run_command("improve some --hull hull --hulls 1")
    expect refusal.exit_code == 1 and refusal.stderr.contains("so errors can't be measured")
  })
}

// The second figure is only accurate because it has the very same rounding on both sides. If it's 0
// at both precisions, the last check allows it no wide value of 1e-100 or more.
test "improve says what a suggestion costs another figure, and when one was left out"
    with scenarios {
  formula = "input beam\nr = beam + 1e-9 - beam\ngap = r - (beam + 1e-9 - beam)"
  with_tool(() => {
    write_file("costly", "{formula} + 1e-9\nshow r, gap")
    costly = run_command("improve costly --figure r --hulls 2 --tries 20").stdout
    expect costly.contains("1. Change line 2 to\n     r = 1e-9\n")
      and costly.contains("It costs gap 9.7 digits.")

    write_file("refused", "{formula}\ngap = gap * 1e80\nshow r, gap")
    refused = run_command("improve refused --figure r --hulls 2 --tries 20").stdout
    expect refused.contains("1 that looked better gave other figures when checked")
      and not refused.contains("Change line")
  })
}

test "each suggestion that's typed in as it's shown gets the digits that it was ranked by"
    with scenarios {
  set_time_limit(120s)
  (body, count) = each(
    ("wide = beam * 1.1\nr = (wide + 1e-7)^2 - wide^2", 1),
    ("wide = beam * 1.1\nwider = wide + 1e-7\nr = wider^2 - (beam * 1.1)^2", 1),
    ("r = 0\nfor i in 1..400 \{ r = r + 0.1 }", 1),
    (
      "small = (beam + 1e-5)^2 - beam^2\nlarge = length * 1e8 + 1e-5 - length * 1e8\nr = 1e-3 * large + small",
      3,
    ),
  )
  formula = "input beam, length\n{body}\nshow r"
  with_tool(() => {
    write_file("f", formula)
    command = "improve f --hulls 1 --tries 40"
    report = run_command(command).stdout
    paragraphs = report.split_text("\n\n").list()
    expect paragraphs.size == count + 2
    for rank in 1..=count {
      [_, _, _, digits, ..] = paragraphs[rank].lines() else panic("it's a suggestion")
      edited = samples.edited_by_hand(formula, paragraphs[rank])
      expect run_command("{command} --apply {rank}").stdout == edited

      write_file("edited", edited)
      traced = run_command("trace edited").stdout
      expect traced.contains(": {digits.trim().cut(' ').0} of 16 digits agree")
    }
  })
}

// Line breaks mean no more than spaces, so an assignment needn't have a line to itself.
test "a suggestion can be typed in when its assignment shares a line, or takes two" with scenarios {
  (body, expected) = each(
    (
      "if beam > 1 \{ r = beam + 1e-9 - beam } else \{ r = 0 }",
      "1. Change line 2 to\n     if beam > 1 \{ r = 1e-9 } else \{ r = 0 }\n",
    ),
    ("r = beam + 1e-9\n  - beam", "1. Replace lines 2 to 3 with\n     r = 1e-9\n"),
  )
  with_tool(() => {
    write_file("f", "input beam\n{body}\nshow r")
    expect run_command("improve f --hulls 1 --tries 5").stdout.contains(expected)
  })
}

test "improve says where a figure is undefined, and would rather work on one that isn't"
    with scenarios {
  with_tool(() => {
    write_file("f", "input beam\nr = sqrt(-beam)\ns = beam + 1e-9 - beam\nshow r, s")
    chosen = run_command("improve f --hulls 2 --tries 5").stdout
    expect chosen.starts_with("s, over 2 hulls") and not chosen.contains("undefined")
    expect run_command("improve f --hulls 2 --tries 5 --figure r").stdout
      .contains("On 2 hulls, the shadow's r is infinite or undefined")
  })
}

test "improve says so when a given hull's whole numbers leave it nothing to vary" with scenarios {
  with_tool(() => {
    write_file("hull", "beam = 7  kg = 3.5")
    write_file("f", "input beam\nr = beam + 1e-9 - beam\nshow r")
    report = run_command("improve f --hull hull --tries 5").stdout
    expect report.starts_with("r, with no inputs to vary") and not report.contains("Better on")
    expect report.contains("Whole numbers aren't rescaled, so no other value was tried for beam.")
  })
}

test "more than 10,000 hulls is a wrong option, and the help says so" with scenarios {
  with_tool(() => {
    refusal = run_command("improve layer.calc --hulls 10001")
    expect refusal.exit_code == 2 and refusal.stdout == "" and refusal.stderr.contains("--hulls")
    expect run_command("improve --help").stdout.contains("rank on N hulls (1 to 10000)")
  })
}

const balanced_layer = """
  input length, beam, draught
  area = length * beam * 0.8
  sinkage = 0.000001
  before = area * draught
  after = area * (draught + sinkage)
  layer = after - before
  check = before + layer - after
  show layer, check

  """

test "a balance check doesn't throw out a right suggestion" with scenarios {
  with_tool(() => expect_applied(balanced_layer, "after - before", "area * sinkage"))
}

// The moment about the centroid is truly 0.
test "a balance check isn't the figure that improve works on" with scenarios {
  formula = """
    input draught, x[n], y[n, m]
    area = sum(i in 1..n: y[i, m])
    lcf = sum(i in 1..n: y[i, m] * x[i]) / area
    check = sum(i in 1..n: y[i, m] * (x[i] - lcf))
    sinkage = 0.000001
    layer = area * (draught + sinkage) - area * draught
    show layer, check

    """
  with_tool(() => {
    expect_applied(formula, "area * (draught + sinkage) - area * draught", "area * sinkage")
  })
}

test "exactly 0 is suggested for a figure that's truly 0" with scenarios {
  formula = "input beam\nr = beam + 0.1 - beam - 0.1\nshow r\n"
  with_tool(() => expect_applied(formula, "beam + 0.1 - beam - 0.1", "0"))
}

test "a tiny figure that has some digits right is still worked on" with scenarios {
  formula = """
    input length, beam, draught
    area = length * beam
    sinkage = 0.000001
    layer = area * (draught + sinkage) - area * draught
    tiny = layer * 1e-150
    show area, tiny

    """
  with_tool(() => {
    expect_applied(formula, "area * (draught + sinkage) - area * draught", "area * sinkage")
  })
}

test "improve names each figure that counted as 0, and on how many hulls" with scenarios {
  with_tool(() => {
    write_file("hull", "a = 1.0")
    write_file(
      "f",
      """
        input a
        always = a + 0.1 - a - 0.1
        layer = a + 1e-9 - a
        once = a - 1
        tiny = layer * 1e-150
        show always, layer, once, tiny
        """,
    )
    report = run_command("improve f --hull hull --hulls 5 --tries 5").stdout
    expect report.lines().filter(line => line.contains("counted as 0")) == [
      "always counted as 0 on 5 hulls, where only a result of exactly 0 is right.",
      "once counted as 0 on 1 hull, where only a result of exactly 0 is right.",
    ]
  })
}

const top_layer = """
  input draught, z[m], aw[m]
  j = 1
  while z[j] < draught \{ j = j + 1 }
  sinkage = 0.000001
  layer = aw[j] * (draught + sinkage) - aw[j] * draught
  show layer

  """

fn write_box(draught: Int) {
  write_file(
    "box",
    """
      length = 60
      draught = {draught}
      table z = [0, 0.5, 1, 2, 3, 4]
      table aw = [410.5, 455.25, 480.1, 510.7, 531.3, 545.9]
      """,
  )
}

// A smaller copy keeps the whole-number draught, which is then above its top waterline.
test "a mistake on a rescaled copy doesn't stop improve" with scenarios {
  with_tool(() => {
    write_box(4)
    expect_applied(
      top_layer,
      "aw[j] * (draught + sinkage) - aw[j] * draught",
      "aw[j] * sinkage",
      each("--hull box", "--hull box --hulls 1"),
    )
  })
}

test "a mistake on the given hull, or on a made-up one, stops improve" with scenarios {
  with_tool(() => {
    write_box(5)
    write_file("f", top_layer)
    expect run_command("improve f --hull box") == CommandResult {
      exit_code: 1,
      stderr: "detective: f, line 3: `z[j]` has the index 7, which is outside 1..6, on the given hull\n",
    }

    // Only made-up hull 1 gets through. With one hull to rank on, it's the search that stops.
    beam = figure(run_command("hull 1").stdout, "beam")
    write_file("g", "input beam, x[n]\nr = 1\nif beam != {beam} \{ r = x[0] }\nshow r")
    (hulls, number) = each((2, 2), (1, 0))
    expect run_command("improve g --hulls {hulls}") == CommandResult {
      exit_code: 1,
      stderr: "detective: g, line 3: `x[0]` has the index 0, which is outside 1..21, on made-up hull {number}\n",
    }
  })
}

test "a table is shown cell by cell, as it was at that point" with scenarios {
  expect_printed(
    """
      input beam, draught, kg
      bm = beam^2 / (12 * draught)
      gm = draught / 2 + bm - kg
      table gz[4]
      table kn[2, 2]
      table spare[0]
      for k in 1..4 \{
        phi = (k - 1) * 10 * pi / 180
        gz[k] = sin(phi) * (gm + bm / 2 * tan(phi)^2)
      }
      for i in 1..2 \{ for j in 1..2 \{ kn[i, j] = i * cos(j) } }
      loll = atan(sqrt(2 * 0.1 / bm)) * 180 / pi
      show gm, gz, spare, kn, loll
      gz[2] = 99
      """,
    """
      gm = 0.8166666666666664
      gz[1] = 0
      gz[2] = 0.1490112530118722
      gz[3] = 0.33972830348032856
      gz[4] = 0.6305555555555553
      kn[1, 1] = 0.5403023058681398
      kn[1, 2] = -0.4161468365471424
      kn[2, 1] = 1.0806046117362795
      kn[2, 2] = -0.8322936730942848
      loll = 15.315576852808087

      """,
  )
}

test "pi before the formula's own, or showing over 10,000 cells, is a mistake" with scenarios {
  (formula, message) = each(
    (
      "half = pi / 2\npi = 3.14\nshow half",
      "line 1: `pi` hasn't been set, since line 2 names the formula's own",
    ),
    (
      "table kn[73, 137]\nshow kn",
      "line 2: `kn` has 10,001 cells, but at most 10,000 can be shown",
    ),
  )
  with_tool(() => {
    write_file("f", formula)
    expect run_command("{each("run", "trace")} f")
      == CommandResult { exit_code: 1, stderr: "detective: f, {message}\n" }
  })
}

test "improve works on a table as one figure, and its cell at 0 doesn't hide the rest"
    with scenarios {
  formula = """
    input beam
    table gz[3]
    table spare[2]
    for k in 1..3 \{ gz[k] = beam + (k - 1) * 1e-9 - beam }
    third = beam / 3
    show third, spare, gz

    """
  with_tool(() => {
    options = "--hulls 4 --tries 10{each("", " --figure gz")}"
    expect_applied(formula, "beam + (k - 1) * 1e-9 - beam", "(k - 1) * 1e-9", options)
    report = run_command("improve f {options}").stdout
    expect report.starts_with("gz, over 4 hulls: as written, 6.")
    expect report.lines().filter(line => line.contains("counted as 0")) == [
      "Some cell of spare counted as 0 on 4 hulls. Such cells are passed over, unless all are.",
      "Some cell of gz counted as 0 on 4 hulls. Such cells are passed over, unless all are.",
    ]
  })
}

// On the given hull, only the shadow takes the branch.
test "improve leaves out and counts a hull where the shadow resizes a shown table" with scenarios {
  formula = """
    input a
    n = 2
    if a == 1 and 1e17 + a > 1e17 \{ n = 3 }
    table t[n]
    t[2] = a + 1e-9 - a
    r = t[2]
    """
  with_tool(() => {
    write_file("hull", "a = 1.0")
    write_file("f", "{formula}\nshow t, r")
    report =
      run_command("improve f --hull hull --hulls 4 --tries 5 --figure {each("t", "r")}").stdout
    expect report.contains(", over 3 hulls") and report.contains("t[2] = 1e-9")
    expect report.lines().filter(line => line.contains("other hull"))
      == ["On 1 other hull, the shadow's own path gave a shown table another size."]

    refusal = run_command("improve f --hull hull --hulls 1")
    expect refusal.exit_code == 1 and refusal.stderr.contains("gives a shown table another size")

    write_file("f", "{formula}\nshow r")
    expect run_command("improve f --hull hull --hulls 4 --tries 5").stdout.starts_with("r, over 4")
  })
}
