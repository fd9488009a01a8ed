// The hulls that `improve` measures on, and those that it leaves out.
import server/scenarios { CommandResult, run_command, write_file }
import ./main { expect_applied, figure, with_tool }

const top_layer = """
  input draught, z[m], aw[m]
  j = 1
  while z[j] < draught \{ j = j + 1 }
  sinkage = 0.000001
  layer = aw[j] * (draught + sinkage) - aw[j] * draught
  show layer

  """

fn write_box(draught: Int) {
  write_file(
    "box",
    """
      length = 60
      draught = {draught}
      table z = [0, 0.5, 1, 2, 3, 4]
      table aw = [410.5, 455.25, 480.1, 510.7, 531.3, 545.9]
      """,
  )
}

test "improve works on sisters of a given hull, and on the figure that's asked for" with scenarios {
  with_tool(() => {
    write_file("hull", "outer = 5.0  plate = 1e-9")
    write_file(
      "f",
      "input outer, plate\na = 1 / outer - 1 / (outer + plate)\nb = outer / 4\nshow b, a",
    )
    report = run_command("improve f --hull hull --hulls 4 --tries 20").stdout
    expect report.starts_with("a, over 4 hulls")
      and report.contains("Better on 4 hulls, worse on 0")
    expect report.contains("It needs `outer * (outer + plate)` not to be 0.")
    expect run_command("improve f --hull hull --hulls 4 --figure b").stdout
      .contains("none was shown to halve")
    expect run_command("improve f --hull hull --figure c")
      == CommandResult { exit_code: 2, stderr: "detective: the formula doesn't show `c`\n" }
    expect run_command("improve f --hull hull --hulls 1 --tries 0 --apply 1")
      == CommandResult { exit_code: 1, stderr: "detective: there's no suggestion 1\n" }
    expect run_command("improve f --hulls 1").stderr
      == "detective: f, line 1: the hull has no `outer`, on made-up hull 1\n"
  })
}

test "improve says so when a given hull's whole numbers leave it nothing to vary" with scenarios {
  with_tool(() => {
    write_file("hull", "beam = 7  kg = 3.5")
    write_file("f", "input beam\nr = beam + 1e-9 - beam\nshow r")
    report = run_command("improve f --hull hull --tries 5").stdout
    expect report.starts_with("r, with no inputs to vary") and not report.contains("Better on")
    expect report.contains("Whole numbers aren't rescaled, so no other value was tried for beam.")
  })
}

test "more than 10,000 hulls is a wrong option, and the help says so" with scenarios {
  with_tool(() => {
    refusal = run_command("improve layer.calc --hulls 10001")
    expect refusal.exit_code == 2 and refusal.stdout == "" and refusal.stderr.contains("--hulls")
    expect run_command("improve --help").stdout.contains("rank on N hulls (1 to 10000)")
  })
}

test "improve says when it couldn't measure on some hulls, or on any" with scenarios {
  set_time_limit(120s)
  with_tool(() => {
    write_file("hull", "a = 1.0")
    write_file("some", "input a\nr = a / 3\nif a == 1 \{ while 1e16 + a > 1e16 \{} }\nshow r")
    report = run_command("improve some --hull hull --hulls 3 --tries 5").stdout
    expect report.starts_with("r, over 2 hulls")
      and report.contains(
        "On 1 other hull, the ordinary run or the shadow's own path didn't finish."
      )

    refusal = run_command("improve some --hull hull --hulls 1")
    expect refusal.exit_code == 1 and refusal.stderr.contains("so errors can't be measured")
  })
}

// On the given hull, only the shadow takes the branch.
test "improve leaves out and counts a hull where the shadow resizes a shown table" with scenarios {
  formula = """
    input a
    n = 2
    if a == 1 and 1e17 + a > 1e17 \{ n = 3 }
    table t[n]
    t[2] = a + 1e-9 - a
    r = t[2]
    """
  with_tool(() => {
    write_file("hull", "a = 1.0")
    write_file("f", "{formula}\nshow t, r")
    report =
      run_command("improve f --hull hull --hulls 4 --tries 5 --figure {each("t", "r")}").stdout
    expect report.contains(", over 3 hulls") and report.contains("t[2] = 1e-9")
    expect report.lines().filter(line => line.contains("other hull"))
      == ["On 1 other hull, the shadow's own path gave a shown table another size."]

    refusal = run_command("improve f --hull hull --hulls 1")
    expect refusal.exit_code == 1 and refusal.stderr.contains("gives a shown table another size")

    write_file("f", "{formula}\nshow r")
    expect run_command("improve f --hull hull --hulls 4 --tries 5").stdout.starts_with("r, over 4")
  })
}

// A smaller copy keeps the whole-number draught, which is then above its top waterline.
test "a mistake on a rescaled copy doesn't stop improve" with scenarios {
  with_tool(() => {
    write_box(4)
    expect_applied(
      top_layer,
      "aw[j] * (draught + sinkage) - aw[j] * draught",
      "aw[j] * sinkage",
      each("--hull box", "--hull box --hulls 1"),
    )
  })
}

test "a mistake on the given hull, or on a made-up one, stops improve" with scenarios {
  with_tool(() => {
    write_box(5)
    write_file("f", top_layer)
    expect run_command("improve f --hull box") == CommandResult {
      exit_code: 1,
      stderr: "detective: f, line 3: `z[j]` has the index 7, which is outside 1..6, on the given hull\n",
    }

    // Only made-up hull 1 gets through. With one hull to rank on, it's the search that stops.
    beam = figure(run_command("hull 1").stdout, "beam")
    write_file("g", "input beam, x[n]\nr = 1\nif beam != {beam} \{ r = x[0] }\nshow r")
    (hulls, number) = each((2, 2), (1, 0))
    expect run_command("improve g --hulls {hulls}") == CommandResult {
      exit_code: 1,
      stderr: "detective: g, line 3: `x[0]` has the index 0, which is outside 1..21, on made-up hull {number}\n",
    }
  })
}

test "improve counts the hulls that it left out, for each reason in turn" with scenarios {
  with_tool(() => {
    write_file(
      "f.calc",
      """
        input a
        table t[2]
        n = 2
        if a > 1.03 \{ t[3] = 1 }
        if a < 0.97 \{ while 1e16 + a > 1e16 \{} }
        if a > 1 and 1e17 + a > 1e17 \{ n = 3 }
        table u[n]
        r = a + 1e-9 - a
        show r, u
        """,
    )
    write_file("one.hull", "a = 1.0")
    expect run_command("improve f.calc --hull one.hull --hulls 16 --tries 5") == CommandResult {
      exit_code: 0,
      stdout: """
        r, over 6 hulls: as written, 7.5 of 16 digits are right on average, and 7.1 at worst.

        1. Change line 8 to
             r = 1e-9
           Steps: cancel terms.
           16.0 of 16 digits are right on average, and 16.0 at worst. Better on 6 hulls, worse on 0.

        1 rearrangement was tried.
        Some cell of u counted as 0 on 6 hulls. Such cells are passed over, unless all are.
        On 2 other hulls, the ordinary run or the shadow's own path didn't finish.
        On 5 other hulls, the shadow's own path gave a shown table another size.
        3 rescaled copies were left out because the formula made a mistake there.
        The first mistake was on line 4: `t[3]` has the index 3, which is outside 1..2.
        The shadow rounds too, so this is evidence about the inputs tried.

        """,
    }
  })
}
