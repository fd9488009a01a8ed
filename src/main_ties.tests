// What `trace` and `improve` say of exact ties, and of comparisons that are too close to call.
import random
import server/scenarios { CommandResult, run_command, write_file }
import ./main { expect_traced, with_tool }

// Checks that the report warns of just these comparisons, in the lines before its last.
fn expect_too_close(command: Str, comparisons: [Text]) {
  report = run_command(command).stdout
  lines = report.lines()
  warnings = comparisons.map(each => "{each} is too close for the shadow to call.")
  expect lines.filter(line => line.contains("too close")).join("\n") == warnings.join("\n")
  expect lines[..lines.size - 1].last_items(warnings.size).join("\n") == warnings.join("\n")
  expect warnings.is_empty() or not report.contains("every branch")
}

test "trace finds a loop that steps past an exact tie" with scenarios {
  expect_traced(
    """
      depth = 0
      volume = 0
      while depth < 5 \{
        volume = volume + 200 * 0.1
        depth = depth + 0.1
      }
      show volume
      """,
    """
      volume = 1020
        Taking its own branches, the shadow gives 1000: 1.7 of 16 digits agree (relative error 2.0e-2).
        Kept to the ordinary branches, the shadow gives 1020: 16.0 of 16 digits agree (relative error 0).

      Line 3: `depth < 5` is true, but the shadow finds it false.
        That happened once, when left minus right was -1.7763568394002505e-15, and the shadow's was -2.9833362924800827e-153.
        That's within the shadow's own rounding of zero, so the true value may be 0.
        No cancellation magnified these shares of the error:
            +116%  line 5, rounding `depth + 0.1`
             -16%  line 5, reading `0.1`

      153 operations were shadowed. The shadow rounds too, so this is evidence about these inputs only.

      """,
  )
}

test "sides that tie are equal in the shadow, and sides 1e-110 apart aren't" with scenarios {
  expect_traced(
    """
      depth = 4.3 + 5.4 + 4.7
      a = 0
      if depth <= 14.4 \{ a = a + 1 }
      if 1 + 1e-110 > 1 \{ a = a + 10 }
      show a
      """,
    """
      a = 1
        Taking its own branches, the shadow gives 11: 0.0 of 16 digits agree (relative error 9.1e-1).
        Kept to the ordinary branches, the shadow gives 1: 16.0 of 16 digits agree (relative error 0).

      Line 4: `1 + 1e-110 > 1` is false, but the shadow finds it true.
        That happened once, when left minus right was 0, and the shadow's was 1e-110.
        No cancellation magnified these shares of the error:
            +100%  line 4, rounding `1 + 1e-110`

      4 operations were shadowed. The shadow rounds too, so this is evidence about these inputs only.

      """,
  )
}

test "improve leaves alone a figure that an exact tie makes right" with scenarios {
  with_tool(() => {
    write_file(
      "f",
      """
        input length, beam
        depth = 4.3 + 5.4 + 4.7
        if depth <= 14.4 \{ area = length * beam } else \{ area = length * beam / 2 }
        show area
        """,
    )
    expect run_command("improve f --apply 1")
      == CommandResult { exit_code: 1, stderr: "detective: there's no suggestion 1\n" }
  })
}

test "trace warns of a comparison with 0 that's too close to call" with scenarios {
  expect_traced(
    """
      left = 5
      passes = 0
      while left > 0 \{
        left = left - 0.1
        passes = passes + 1
      }
      show passes
      """,
    """
      passes = 51
        The shadow gives 51: 16.0 of 16 digits agree (relative error 0).

      Line 3: `left > 0` is too close for the shadow to call.
      102 operations were shadowed. The shadow rounds too, so this is evidence about these inputs only.

      """,
  )
}

// Each line is reached on both paths, on the shadow's own or on neither. With an input, `improve`
// runs the shadow in another way.
test "each comparison of 0 with a tiny side is warned of once, and nothing else is" (seed: u64)
    with scenarios {
  set_time_limit(120s)
  var rng = random.new(seed), expected = List<Text>()
  var lines: List<Text> = ["{["", "input beam"][rng.below(2)]}  table t[1]  r = 0  zero = 0"]
  for _ in 0..6 {
    (side, is_tiny) = [
      ("9.9e-121", true),
      ("-1e-150", true),
      ("1e-200 * 1e-200", true),
      ("1 + 1e-140 - 1", true),
      ("(i - 1) * (i - 2) * 1e-130", true),
      ("1e-120", false),
      ("-1e-120", false),
      ("1e-119", false),
      ("0", false),
    ][rng.below(9)]
    other = ["0", "zero", "-0", "1e-200"][rng.below(4)]
    (left, right) = if rng.chance(0.5) { (side, other) } else { (other, side) }
    comparison = "{left} {["<", "<=", ">", ">=", "==", "!="][rng.below(6)]} {right}"
    (guard, is_reached) =
      [("1 < 2", true), ("1e16 + 1 > 1e16", true), ("1 > 2", false)][rng.below(3)]
    body = "r = r + min({left}, {right})  if {comparison} \{ r = r + 1 }  {["", "t[1] = r"][rng.below(2)]}"
    lines.push("if {guard} \{ for i in 1..9 \{ {body} } }")

    is_zero = side == "0" or side.starts_with("(i")
    if is_reached and if other == "1e-200" { is_zero } else { is_tiny } {
      expected.push("Line {lines.size}: `{comparison}`")
    }
  }

  with_tool(() => {
    write_file("f", lines.join("\n") + "\nshow r")
    expect_too_close("trace f", expected)
    expect_too_close("improve f --hulls 2 --tries 2", expected)
  })
}

test "trace warns of close calls on either path, even one that's stopped" with scenarios {
  with_tool(() => {
    write_file(
      "f",
      """
        table t[1]  r = 0
        if 1e16 + 1 > 1e16 \{
          if 1e-130 > 0 \{ {each("r = 1", "t[2] = 1", "while r < 1 \{}")} }
        } else if 2e-130 > 0 \{ r = 2 }
        show r
        """,
    )
    expect_too_close("trace f", ["Line 3: `1e-130 > 0`", "Line 4: `2e-130 > 0`"])
  })
}

// Only the given hull has an `a` of 1. A copy that makes a mistake has the others run another way.
test "improve warns of a close call on any hull that it measured, and on no other" with scenarios {
  mistake = each("", "if a > 1.03 \{ t[2] = 1 }")
  with_tool(() => {
    write_file("hull", "a = 1.0")
    write_file(
      "f",
      """
        input a  table t[1]  {mistake}
        if a < 1 and 1e-130 > 0 \{}
        if a == 1 and 2e-130 > 0 \{}
        if a > 1 and 3e-130 > 0 \{ while 1e16 + a / 2 > 1e16 \{} }
        r = a + 1e-9 - a
        show r
        """,
    )
    command = "improve f --hull hull --tries 2 --hulls"
    expect_too_close("{command} 1", ["Line 3: `2e-130 > 0`"])
    expect_too_close("{command} 12", ["Line 2: `1e-130 > 0`", "Line 3: `2e-130 > 0`"])
  })
}

test "trace tells of a close call and a mistake that only the shadow's own path reaches"
    with scenarios {
  expect_traced(
    """
      table t = [0.5, 0.25]
      k = 1e16 + 1 - 1e16
      r = 0
      if k > 0.5 \{
        if 1e-130 > 0 \{ r = t[3] }
      }
      show r
      """,
    """
      r = 0
        Taking its own branches, the shadow stops at line 5: `t[3]` has the index 3, which is outside 1..2.
        Kept to the ordinary branches, the shadow gives 0: 16.0 of 16 digits agree (relative error 0).

      Line 4: `k > 0.5` is false, but the shadow finds it true.
        That happened once, when left minus right was -0.5, and the shadow's was 0.5.
        Line 2: `1e16 + 1 - 1e16` cancels every digit, in
            10000000000000000 - 10000000000000000
          It magnified these shares of the error:
            +100%  line 2, rounding `1e16 + 1`

      Line 5: `1e-130 > 0` is too close for the shadow to call.
      2 operations were shadowed. The shadow rounds too, so this is evidence about these inputs only.

      """,
  )
}
