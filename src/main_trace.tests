// The reports of `trace`: which line it blames, and for which shares of an error.
import server/scenarios { run_command }
import ./main { expect_traced, with_tool }

test "trace finds the subtraction that spoils the longitudinal height" with scenarios {
  with_tool(() => {
    report = run_command("trace stability.calc").stdout
    plain = run_command("run stability.calc").stdout
    expect plain.lines().all(line => report.lines().has(line))
    expect report.contains("Line 37: `inertia - moment^2 / area` cancels about 7.9 digits")
    expect report.contains("line 34, rounding `inertia + strip * east^2`")
  })
}

test "trace names the subtraction that magnified the error, and not a later one" with scenarios {
  expect_traced(
    """
      draught = 11.26
      rise = draught + 1e-6 - draught
      gap = rise - 0.99999e-6
      r = gap * 1.00000001 - gap
      show r
      """,
    """
      r = 9.99925150425352e-20
        The shadow gives 1e-19: 4.1 of 16 digits agree (relative error 7.5e-5).
        Line 2: `draught + 1e-6 - draught` cancels about 7.1 digits, in
            11.260000999999999 - 11.26
          It magnified these shares of the error:
            +100%  line 2, rounding `draught + 1e-6`

      The shadow would have taken every branch the same way.
      5 operations were shadowed. The shadow rounds too, so this is evidence about these inputs only.

      """,
  )
}

test "trace names each of two subtractions, with the shares that it magnified" with scenarios {
  expect_traced(
    """
      draught = 11.26
      rise = draught + 1e-6 - draught
      r = rise * 1.00000001 - rise
      show r
      """,
    """
      r = 1.0000000036274937e-14
        The shadow gives 1e-14: 8.4 of 16 digits agree (relative error 3.6e-9).
        Line 3: `rise * 1.00000001 - rise` cancels about 8.0 digits, in
            0.0000010000000092515996 - 9.999999992515995e-7
          It magnified these shares of the error:
            +288%  line 3, rounding `rise * 1.00000001`
            -168%  line 3, reading `1.00000001`
        Line 2: `draught + 1e-6 - draught` cancels about 7.1 digits, in
            11.260000999999999 - 11.26
          It magnified these shares of the error:
             -21%  line 2, rounding `draught + 1e-6`

      The shadow would have taken every branch the same way.
      4 operations were shadowed. The shadow rounds too, so this is evidence about these inputs only.

      """,
  )
}

test "the numbers shown for a loop or a sum are those that cancelled" with scenarios {
  expect_traced(
    """
      table w = [8200.3, 0.00002, 0.00001]
      spare = 8200.31
      for i in 1..3 \{ spare = spare - w[i] }
      table m = [482315.7, -482315.6, -0.0001]
      net = sum(i in 1..3: m[i])
      show spare, net
      """,
    """
      spare = 0.00997000000021828
        The shadow gives 0.00997: 10.7 of 16 digits agree (relative error 2.2e-11).
        Line 3: `spare - w[i]` cancels about 5.9 digits, in
            8200.31 - 8200.3
          It magnified these shares of the error:
            +333%  line 1, reading `w`
            -233%  line 2, reading `8200.31`

      net = 0.0999000000349246
        The shadow gives 0.0999: 9.5 of 16 digits agree (relative error 3.5e-10).
        Line 5: `sum(i in 1..3: m[i])` cancels about 6.7 digits, in
            482315.7 - 482315.6
          It magnified these shares of the error:
            +100%  line 4, reading `m`

      The shadow would have taken every branch the same way.
      6 operations were shadowed. The shadow rounds too, so this is evidence about these inputs only.

      """,
  )
}

test "nothing is untraced just because some shares are huge" with scenarios {
  expect_traced(
    """
      beam = 32.2
      a = (beam + 1e-40) * 1.1 - beam * 1.1
      b = atan(1e18 + 0.001) - atan(1e18)
      show a, b
      """,
    """
      a = 0
        The shadow gives 1.1e-40: 0.0 of 16 digits agree (relative error 1.0e0).
        Line 2: `(beam + 1e-40) * 1.1 - beam * 1.1` cancels every digit, in
            35.42000000000001 - 35.42000000000001
          It magnified these shares of the error:
          -2.6e27%  line 2, reading `1.1`
          +2.6e27%  line 2, reading `1.1`
          -2.6e27%  line 2, rounding `(beam + 1e-40) * 1.1`
          +2.6e27%  line 2, rounding `beam * 1.1`
            +100%  line 2, rounding `beam + 1e-40`

      b = 0
        The shadow gives 1e-39: 0.0 of 16 digits agree (relative error 1.0e0).
        Line 3: `atan(1e18 + 0.001) - atan(1e18)` cancels every digit, in
            1.5707963267948966 - 1.5707963267948966
          It magnified these shares of the error:
          +6.0e24%  line 3, rounding `atan(1e18 + 0.001)`
          -6.0e24%  line 3, rounding `atan(1e18)`
            +100%  line 3, rounding `1e18 + 0.001`

      The shadow would have taken every branch the same way.
      8 operations were shadowed. The shadow rounds too, so this is evidence about these inputs only.

      """,
  )
}

test "abs takes the sign off -0 in the shadow, as it does in doubles" with scenarios {
  expect_traced(
    """
      r = 1 / abs(0 * (0 - 3))
      s = 1 / (0 * (0 - 3))
      show r, s
      """,
    """
      r = Infinity
        The shadow gives Infinity: 16.0 of 16 digits agree (relative error 0).

      s = -Infinity
        The shadow gives -Infinity: 16.0 of 16 digits agree (relative error 0).

      Line 1: `1 / abs(0 * (0 - 3))` leaves the range of ordinary numbers, giving Infinity where the shadow has Infinity.
        That happened once, when its less accurate operand was 1, and the shadow's was 1.

      Line 2: `1 / (0 * (0 - 3))` leaves the range of ordinary numbers, giving -Infinity where the shadow has -Infinity.
        That happened once, when its less accurate operand was 1, and the shadow's was 1.

      The shadow would have taken every branch the same way.
      7 operations were shadowed. The shadow rounds too, so this is evidence about these inputs only.

      """,
  )
}
