// What the commands do with angles, in radians and in degrees.
import random
import server/scenarios { CommandResult, run_command, write_file }
import ./main { expect_applied, expect_printed, expect_traced, with_tool }
import ./samples

const deep_barge = "beam = 20.0\ndraught = 6.25\n"

const energy = """
  input beam, draught
  bm = beam^2 / (12 * draught)
  gm = 0.3 * bm
  table energy[5]
  for k in 1..5 \{
    phi = (k - 1) * 0.01 * pi / 180
    energy[k] = gm * (1 - cos(phi)) + bm / 2 * (1 / cos(phi) + cos(phi) - 2)
  }
  show bm, energy
  """

const energy_in_degrees = """
  angles in degrees
  input beam, draught
  bm = beam^2 / (12 * draught)
  gm = 0.3 * bm
  table energy[4]
  for k in 1..4 \{
    heel = k * 0.01
    energy[k] = gm * (1 - cos(heel)) + bm / 2 * (1 / cos(heel) + cos(heel) - 2)
  }
  show energy

  """

const slope = """
  input beam, draught
  bm = beam^2 / (12 * draught)
  gm = 0.3 * bm
  phi = 20 * pi / 180
  step = 0.00000001
  before = sin(phi) * (gm + bm / 2 * tan(phi)^2)
  after = sin(phi + step) * (gm + bm / 2 * tan(phi + step)^2)
  slope = (after - before) / step
  show slope
  """

// Returns the digits that are right on average as written, and then with each suggestion.
fn average_digits(formula: Str) -> List<F64> {
  write_file("f", formula)
  run_command("improve f").stdout.lines().filter_map(line => {
    (before, some(_)) = line.cut_text(" of 16 digits are right") else return none
    before.words().last()?.to_float()
  })
}

test "calls on tiny, huge and undefined angles, and next to poles, are rounded once"
    with scenarios {
  expect_printed(
    """
      table e[14]
      e[1] = sin(pi)
      e[2] = tan(pi / 2)
      e[3] = sin(1e22)
      e[4] = cos(1.7976931348623157e308)
      e[5] = tan(6381956970095103 * 2^797)
      e[6] = sin(1e-300)
      e[7] = 1 / sin(0 * -1)
      e[8] = asin(-1)
      e[9] = acos(-1)
      e[10] = acos(0.9999999999999999)
      e[11] = acos(1.0000000000000002)
      e[12] = cos(1 / 0)
      e[13] = atan(-1 / 0)
      e[14] = acos(1)
      show e
      """,
    """
      e[1] = 1.2246467991473532e-16
      e[2] = 16331239353195370
      e[3] = -0.8522008497671888
      e[4] = -0.9999876894265599
      e[5] = -2133485385753704000
      e[6] = 1e-300
      e[7] = -Infinity
      e[8] = -1.5707963267948966
      e[9] = 3.141592653589793
      e[10] = 1.4901161193847656e-8
      e[11] = NaN
      e[12] = NaN
      e[13] = -1.5707963267948966
      e[14] = 0

      """,
  )
}

test "the last bits of 30,000 calls add up as exactly rounded ones do" with scenarios {
  set_time_limit(120s)
  expect_printed(
    """
      table seen[6]
      for i in 1..5000 \{
        a = i / 5001
        seen[1] = seen[1] + (sin(7 * a) * 2^60 + 2^69 - 2^69 - sin(7 * a) * 2^60)
        seen[2] = seen[2] + (cos(7 * a) * 2^60 + 2^69 - 2^69 - cos(7 * a) * 2^60)
        seen[3] = seen[3] + (tan(a) * 2^60 + 2^69 - 2^69 - tan(a) * 2^60)
        seen[4] = seen[4] + (asin(a) * 2^60 + 2^69 - 2^69 - asin(a) * 2^60)
        seen[5] = seen[5] + (acos(a) * 2^60 + 2^69 - 2^69 - acos(a) * 2^60)
        seen[6] = seen[6] + (atan(7 * a) * 2^60 + 2^69 - 2^69 - atan(7 * a) * 2^60)
      }
      show seen
      """,
    """
      seen[1] = -2987709.40625
      seen[2] = -3581288.4375
      seen[3] = 1892575.3125
      seen[4] = -458823.5
      seen[5] = -461628
      seen[6] = 1828161.75

      """,
  )
}

test "a GZ curve can have its heels in degrees" with scenarios {
  expect_printed(
    """
      # Righting levers of a wall-sided barge.

      angles in degrees
      input beam, draught
      bm = beam^2 / (12 * draught)
      gm = 0.3 * bm
      table heel = [0, 2, 8, 15, 20, 25]
      table gz[6]
      for k in 1..6 \{
        gz[k] = sin(heel[k]) * (gm + bm / 2 * tan(heel[k])^2)
      }
      show gz
      """,
    """
      gz[1] = 0
      gz[2] = 0.05595268417787067
      gz[3] = 0.23000738550194702
      gz[4] = 0.46366346251480195
      gz[5] = 0.6680559355164682
      gz[6] = 0.9212433833468148

      """,
    hull: deep_barge,
  )
}

test "in degrees, asin, acos and atan give degrees, and pi is still 3.14159" with scenarios {
  expect_printed(
    """
      angles in degrees
      deck_edge = atan(3 / 10)
      port = asin(-0.35)
      wind = acos(0.9)
      arm = 0.4 * cos(25)
      upright = atan(1 / 0)
      outside = asin(1.5)
      circle = 2 * pi
      show deck_edge, port, wind, arm, upright, outside, circle
      """,
    """
      deck_edge = 16.69924423399362
      port = -20.487315114722662
      wind = 25.841932763167126
      arm = 0.36252311481466
      upright = 90
      outside = NaN
      circle = 6.283185307179586

      """,
  )
}

test "angles may be said to be in radians" with scenarios {
  expect_printed(
    """
      angles in radians
      a = sin(0.5)
      b = atan(1 / 0)
      show a, b
      """,
    """
      a = 0.479425538604203
      b = 1.5707963267948966

      """,
  )
}

test "an `angles` statement is a mistake anywhere but first, and so is an unknown unit"
    with scenarios {
  misplaced = "can only be a formula's first statement"
  (formula, message) = each(
    (
      "heel = 20\n\nangles in degrees\ngz = sin(heel)\nshow gz\n",
      "line 3: `angles in degrees` {misplaced}",
    ),
    ("angles in radians\nangles in radians\nshow pi", "line 2: `angles in radians` {misplaced}"),
    ("if 1 < 2 \{\nangles in degrees }\nshow pi", "line 2: `angles in degrees` {misplaced}"),
    ("show pi\nangles in degrees", "line 2: `angles in degrees` {misplaced}"),
    (
      "# Heel in grads.\nangles in grads\ngz = sin(20)\nshow gz\n",
      "line 2: expected `degrees` or `radians`, but found `grads`",
    ),
  )
  with_tool(() => {
    write_file("f", formula)
    expect run_command("{each("run", "trace", "improve")} f")
      == CommandResult { exit_code: 1, stderr: "detective: f, {message}\n" }
  })
}

// A comment stands in for the statement, so that the lines have the same numbers.
test "stating the unit changes nothing if it's radians, or if there are no angles" (
  seed: u64,
  is_in_degrees: Bool,
) with scenarios {
  set_time_limit(120s)
  var rng = random.new(seed)
  var body = samples.formula(edit rng).trim_prefix("angles in degrees") + "\nshow pi"
  if is_in_degrees {
    for name in ["asin", "acos", "atan", "sin", "cos", "tan"] { body = body.replace(name, "abs") }
  }

  with_tool(() => {
    for command in ["run f", "trace f", "improve f --tries 10"] {
      write_file("f", "# No statement.\n{body}")
      without = run_command(command)
      write_file("f", "angles in {if is_in_degrees { "degrees" } else { "radians" }}\n{body}")
      expect without.exit_code == 0 and run_command(command) == without
    }
  })
}

test "a formula may give its own values the names of pi and of the functions" with scenarios {
  expect_printed(
    """
      pi = 3.14
      table tan = [2, 5]
      sin = sin(pi / 2)
      mixed = tan[2] * tan(1) + sin
      show pi, sin, tan, mixed
      """,
    """
      pi = 3.14
      sin = 0.9999996829318346
      tan[1] = 2
      tan[2] = 5
      mixed = 8.787038306206346

      """,
  )
}

test "a formula that states its unit may still name things angles, degrees and radians"
    with scenarios {
  expect_printed(
    """
      angles in degrees
      table angles = [15, 20]
      degrees = 2
      radians = sum(k in 1..degrees: sin(angles[k]))
      angles[1] = 25
      show angles, degrees, radians
      """,
    """
      angles[1] = 25
      angles[2] = 20
      degrees = 2
      radians = 0.6008391884281894

      """,
  )
}

test "a formula that states no unit may name things angles and degrees" with scenarios {
  expect_printed(
    """
      angles = 0.5
      degrees = sin(angles)
      show angles, degrees
      """,
    """
      angles = 0.5
      degrees = 0.479425538604203

      """,
  )
}

test "trace names a call in degrees as it was written, and finds all of its error" with scenarios {
  (value, heading, working, cause) = each(
    ("cos(89.9999)", "`cos(89.9999)` loses about 6.0 digits", "cos(89.9999)", "reading `89.9999`"),
    ("sin(360.1)", "`sin(360.1)` loses about 3.6 digits", "sin(360.1)", "reading `360.1`"),
    (
      "acos(0.99999999)",
      "`acos(0.99999999)` loses about 7.7 digits",
      "acos(0.99999999)",
      "reading `0.99999999`",
    ),
    ("cos(90 + 1e-20)", "`cos(90 + 1e-20)` loses every digit", "cos(90)", "rounding `90 + 1e-20`"),
    (
      "1 - sin(90 + 1e-70)",
      "`1 - sin(90 + 1e-70)` cancels every digit",
      "1 - 1",
      "rounding `90 + 1e-70`",
    ),
  )
  with_tool(() => {
    write_file("f", "angles in degrees\nr = {value}\nshow r")
    expect run_command("trace f").stdout.lines()[2..7] == [
      "  Line 2: {heading}, in",
      "      {working}",
      "    It magnified these shares of the error:",
      "      +100%  line 2, {cause}",
      "",
    ]
  })
}

test "an energy curve and a slope lose digits as they're written" with scenarios {
  (formula, lines) = each(
    (
      energy,
      """
        bm = 2.6666666666666665
        energy[1] = 0
        energy[2] = 1.2184697310383776e-8
        energy[3] = 4.8738791432375214e-8
        energy[4] = 1.0966229346820454e-7
        energy[5] = 1.9495522008602013e-7

        """,
    ),
    (slope, "slope = 1.2936709536948143\n"),
  )
  expect_printed(formula, lines)
}

test "an energy curve in degrees loses digits as it's written" with scenarios {
  expect_printed(
    energy_in_degrees,
    """
      energy[1] = 2.4369394620767552e-8
      energy[2] = 9.747758286475043e-8
      energy[3] = 2.1932458693640908e-7
      energy[4] = 3.8991044017204026e-7

      """,
    hull: deep_barge,
  )
}

test "the first suggestion for an energy curve or a slope averages at least 14 digits"
    with scenarios {
  set_time_limit(120s)
  formula = each(
    energy,
    energy.replace("1 / cos(phi) + cos(phi) - 2", "1 / cos(phi) - 2 + cos(phi)"),
    energy.replace("1 / cos(phi) + cos(phi) - 2", "(1.0 / cos(phi) - 1) - (1 - cos(phi))"),
    slope,
    slope.replace("20 * pi", "50 * pi"),
    energy_in_degrees,
    "angles in degrees\n" + slope.replace(" * pi / 180", ""),
  )
  with_tool(() => {
    expect average_digits(formula) is [written, first, ..] and written < 9.0 and first >= 14.0
  })
}

test "--apply keeps `angles in degrees`, even on the line that it changes" with scenarios {
  formula = "# Heel.\n\nangles in degrees{each("\n", "  ")}r = 1 - cos(0.01)\nshow r\n"
  with_tool(() => expect_applied(formula, "1 - cos(0.01)", "2 * sin(0.01 / 2)^2", "--tries 20"))
}

test "trace tells a call that loses digits from a subtraction that cancels" with scenarios {
  expect_traced(
    """
      angles in degrees
      heel = 89.99
      arm = 4 * cos(heel)
      rise = 1 - cos(0.001)
      show arm, rise
      """,
    """
      arm = 0.0006981316972537044
        The shadow gives 0.0006981316972533472: 12.3 of 16 digits agree (relative error 5.1e-13).
        Line 3: `cos(heel)` loses about 4.0 digits, in
            cos(89.99)
          It magnified these shares of the error:
            +100%  line 2, reading `89.99`

      rise = 1.5230872119076366e-10
        The shadow gives 1.5230870988948798e-10: 7.1 of 16 digits agree (relative error 7.4e-8).
        Line 4: `1 - cos(0.001)` cancels about 9.8 digits, in
            1 - 0.9999999998476913
          It magnified these shares of the error:
            +100%  line 4, rounding `cos(0.001)`

      The shadow would have taken every branch the same way.
      4 operations were shadowed. The shadow rounds too, so this is evidence about these inputs only.

      """,
  )
}

test "a rule for angles fits a 1 that's written as 1.0" with scenarios {
  formula = "input beam\nphi = 0.0001\nrise = beam * (1.0 - cos(phi))\nshow rise\n"
  with_tool(() => expect_applied(formula, "1.0 - cos(phi)", "2 * sin(phi / 2)^2"))
}
