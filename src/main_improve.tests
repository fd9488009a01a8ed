// The suggestions of `improve`, and the figure that it chooses to work on.
import server/scenarios { CommandResult, run_command, write_file }
import ./main { expect_applied, with_tool }
import ./samples

const balanced_layer = """
  input length, beam, draught
  area = length * beam * 0.8
  sinkage = 0.000001
  before = area * draught
  after = area * (draught + sinkage)
  layer = after - before
  check = before + layer - after
  show layer, check

  """

test "improve ranks a rearrangement, and its digits are those of the formula it prints"
    with scenarios {
  with_tool(() => {
    report = run_command("improve layer.calc --hulls 1 --tries 60").stdout
    expect report.starts_with("weight, over 1 hull: as written, 8.8 of 16 digits are right")
    expect report.contains(
      "1. Change line 10 to\n     weight = density * (dx * sum(i in 1..n: 2 * y[i, m] * sinkage))\n"
    )

    write_file("better", run_command("improve layer.calc --hulls 1 --tries 60 --apply 1").stdout)
    agreement = run_command("trace better").stdout.cut_text(": ").1 else panic("it has digits")
    expect report.contains("   {agreement.first_bytes(4)} of 16 digits are right on average")
  })
}

test "each suggestion that's typed in as it's shown gets the digits that it was ranked by"
    with scenarios {
  set_time_limit(120s)
  (body, count) = each(
    ("wide = beam * 1.1\nr = (wide + 1e-7)^2 - wide^2", 1),
    ("wide = beam * 1.1\nwider = wide + 1e-7\nr = wider^2 - (beam * 1.1)^2", 1),
    ("r = 0\nfor i in 1..400 \{ r = r + 0.1 }", 1),
    (
      "small = (beam + 1e-5)^2 - beam^2\nlarge = length * 1e8 + 1e-5 - length * 1e8\nr = 1e-3 * large + small",
      3,
    ),
  )
  formula = "input beam, length\n{body}\nshow r"
  with_tool(() => {
    write_file("f", formula)
    command = "improve f --hulls 1 --tries 40"
    report = run_command(command).stdout
    paragraphs = report.split_text("\n\n").list()
    expect paragraphs.size == count + 2
    for rank in 1..=count {
      [_, _, _, digits, ..] = paragraphs[rank].lines() else panic("it's a suggestion")
      edited = samples.edited_by_hand(formula, paragraphs[rank])
      expect run_command("{command} --apply {rank}").stdout == edited

      write_file("edited", edited)
      traced = run_command("trace edited").stdout
      expect traced.contains(": {digits.trim().cut(' ').0} of 16 digits agree")
    }
  })
}

// Line breaks mean no more than spaces, so an assignment needn't have a line to itself.
test "a suggestion can be typed in when its assignment shares a line, or takes two" with scenarios {
  (body, expected) = each(
    (
      "if beam > 1 \{ r = beam + 1e-9 - beam } else \{ r = 0 }",
      "1. Change line 2 to\n     if beam > 1 \{ r = 1e-9 } else \{ r = 0 }\n",
    ),
    ("r = beam + 1e-9\n  - beam", "1. Replace lines 2 to 3 with\n     r = 1e-9\n"),
  )
  with_tool(() => {
    write_file("f", "input beam\n{body}\nshow r")
    expect run_command("improve f --hulls 1 --tries 5").stdout.contains(expected)
  })
}

// The second figure is only accurate because it has the very same rounding on both sides. If it's 0
// at both precisions, the last check allows it no wide value of 1e-100 or more.
test "improve says what a suggestion costs another figure, and when one was left out"
    with scenarios {
  formula = "input beam\nr = beam + 1e-9 - beam\ngap = r - (beam + 1e-9 - beam)"
  with_tool(() => {
    write_file("costly", "{formula} + 1e-9\nshow r, gap")
    costly = run_command("improve costly --figure r --hulls 2 --tries 20").stdout
    expect costly.contains("1. Change line 2 to\n     r = 1e-9\n")
      and costly.contains("It costs gap 9.7 digits.")

    write_file("refused", "{formula}\ngap = gap * 1e80\nshow r, gap")
    refused = run_command("improve refused --figure r --hulls 2 --tries 20").stdout
    expect refused.contains("1 that looked better gave other figures when checked")
      and not refused.contains("Change line")
  })
}

test "improve says where a figure is undefined, and would rather work on one that isn't"
    with scenarios {
  with_tool(() => {
    write_file("f", "input beam\nr = sqrt(-beam)\ns = beam + 1e-9 - beam\nshow r, s")
    chosen = run_command("improve f --hulls 2 --tries 5").stdout
    expect chosen.starts_with("s, over 2 hulls") and not chosen.contains("undefined")
    expect run_command("improve f --hulls 2 --tries 5 --figure r").stdout
      .contains("On 2 hulls, the shadow's r is infinite or undefined")
  })
}

test "improve works on a table as one figure, and its cell at 0 doesn't hide the rest"
    with scenarios {
  formula = """
    input beam
    table gz[3]
    table spare[2]
    for k in 1..3 \{ gz[k] = beam + (k - 1) * 1e-9 - beam }
    third = beam / 3
    show third, spare, gz

    """
  with_tool(() => {
    options = "--hulls 4 --tries 10{each("", " --figure gz")}"
    expect_applied(formula, "beam + (k - 1) * 1e-9 - beam", "(k - 1) * 1e-9", options)
    report = run_command("improve f {options}").stdout
    expect report.starts_with("gz, over 4 hulls: as written, 6.")
    expect report.lines().filter(line => line.contains("counted as 0")) == [
      "Some cell of spare counted as 0 on 4 hulls. Such cells are passed over, unless all are.",
      "Some cell of gz counted as 0 on 4 hulls. Such cells are passed over, unless all are.",
    ]
  })
}

test "a balance check doesn't throw out a right suggestion" with scenarios {
  with_tool(() => expect_applied(balanced_layer, "after - before", "area * sinkage"))
}

// The moment about the centroid is truly 0.
test "a balance check isn't the figure that improve works on" with scenarios {
  formula = """
    input draught, x[n], y[n, m]
    area = sum(i in 1..n: y[i, m])
    lcf = sum(i in 1..n: y[i, m] * x[i]) / area
    check = sum(i in 1..n: y[i, m] * (x[i] - lcf))
    sinkage = 0.000001
    layer = area * (draught + sinkage) - area * draught
    show layer, check

    """
  with_tool(() => {
    expect_applied(formula, "area * (draught + sinkage) - area * draught", "area * sinkage")
  })
}

test "exactly 0 is suggested for a figure that's truly 0" with scenarios {
  formula = "input beam\nr = beam + 0.1 - beam - 0.1\nshow r\n"
  with_tool(() => expect_applied(formula, "beam + 0.1 - beam - 0.1", "0"))
}

test "a tiny figure that has some digits right is still worked on" with scenarios {
  formula = """
    input length, beam, draught
    area = length * beam
    sinkage = 0.000001
    layer = area * (draught + sinkage) - area * draught
    tiny = layer * 1e-150
    show area, tiny

    """
  with_tool(() => {
    expect_applied(formula, "area * (draught + sinkage) - area * draught", "area * sinkage")
  })
}

test "improve names each figure that counted as 0, and on how many hulls" with scenarios {
  with_tool(() => {
    write_file("hull", "a = 1.0")
    write_file(
      "f",
      """
        input a
        always = a + 0.1 - a - 0.1
        layer = a + 1e-9 - a
        once = a - 1
        tiny = layer * 1e-150
        show always, layer, once, tiny
        """,
    )
    report = run_command("improve f --hull hull --hulls 5 --tries 5").stdout
    expect report.lines().filter(line => line.contains("counted as 0")) == [
      "always counted as 0 on 5 hulls, where only a result of exactly 0 is right.",
      "once counted as 0 on 1 hull, where only a result of exactly 0 is right.",
    ]
  })
}

test "the report on a formula with no inputs compares no hulls" with scenarios {
  with_tool(() => {
    write_file(
      "f.calc",
      """
        gap = 1e16 + 1 - 1e16
        r = 1 / gap
        show r
        """,
    )
    expect run_command("improve f.calc") == CommandResult {
      exit_code: 0,
      stdout: """
        r, with no inputs to vary: as written, 0.0 of 16 digits are right on average, and 0.0 at worst.

        1. Change line 1 to
             gap = 1
           Steps: cancel terms.
           16.0 of 16 digits are right on average, and 16.0 at worst.

        2 rearrangements were tried.
        The shadow rounds too, so this is evidence about the inputs tried.

        """,
    }
  })
}
