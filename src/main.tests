// These tests run the real main on a simulated machine. This file has the helpers that they share,
// and the tests of `run` and of mistakes. Each main_*.tests beside it has another subject.
import server/scenarios { CommandResult, run_command, start_command, write_file }

const stability: [u8] = embed "../examples/stability.calc"
const layer: [u8] = embed "../examples/layer.calc"

const barge = "beam = 12.0  draught = 4.5  kg = 4.1"

// Runs a scene on a machine that has the tool, and two of the examples.
pub fn with_tool(scene: fn()) {
  scenarios.run(main, autostart: false, () => {
    write_file("stability.calc", stability)
    write_file("layer.calc", layer)
    scene()
  })
}

// Reads a number from what `run` or `hull` printed.
pub fn figure(output: Str, name: Str) -> F64 {
  line = output.lines().first_where(line => line.starts_with("{name} = ")) else panic("no {name}")
  line.trim_prefix("{name} = ").to_float() else panic("{name} isn't a number")
}

// Checks that `run` prints these lines, and that `trace` has the same ones in the same order.
pub fn expect_printed(formula: Str, lines: Str, hull: Str = barge) {
  with_tool(() => {
    write_file("barge", hull)
    write_file("f", formula)
    expect run_command("run f --hull barge") == CommandResult { exit_code: 0, stdout: lines }
    traced = run_command("trace f --hull barge").stdout
    expect traced.lines().filter(line => line.contains(" = ")) == lines.lines()
  })
}

// Checks the whole of the report that `trace` prints.
pub fn expect_traced(formula: Str, report: Str) {
  with_tool(() => {
    write_file("f", formula)
    expect run_command("trace f") == CommandResult { exit_code: 0, stdout: report }
  })
}

// Checks that the first suggestion changes `before` in the formula to `after`, and nothing else.
pub fn expect_applied(formula: Str, before: Str, after: Str, options: Str = "") {
  write_file("f", formula)
  expect run_command("improve f --apply 1 {options}".trim())
    == CommandResult { exit_code: 0, stdout: formula.replace(before, after) }
}

// A box has GM = T/2 + B²/12T - KG across, and the same with its length for B along.
test "a box barge has the textbook's metacentric heights" with scenarios {
  with_tool(() => {
    write_file(
      "box",
      """
        length = 60  draught = 4  kg = 3.5
        table x = [0, 30, 60]  table z = [0, 2, 4]
        table y = [[6, 6, 6], [6, 6, 6], [6, 6, 6]]
        """,
    )
    output = run_command("run stability.calc --hull box").stdout
    expect figure(output, "gm").is_near(1.5, 1e-12)
    expect figure(output, "gm_long").is_near(73.5, 1e-4)
  })
}

test "a printed hull gives the same figures as the made-up one" with scenarios {
  with_tool(() => {
    write_file("first", run_command("hull 1").stdout)
    expect run_command("run stability.calc --hull first") == run_command("run stability.calc")
  })
}

test "a table is shown cell by cell, as it was at that point" with scenarios {
  expect_printed(
    """
      input beam, draught, kg
      bm = beam^2 / (12 * draught)
      gm = draught / 2 + bm - kg
      table gz[4]
      table kn[2, 2]
      table spare[0]
      for k in 1..4 \{
        phi = (k - 1) * 10 * pi / 180
        gz[k] = sin(phi) * (gm + bm / 2 * tan(phi)^2)
      }
      for i in 1..2 \{ for j in 1..2 \{ kn[i, j] = i * cos(j) } }
      loll = atan(sqrt(2 * 0.1 / bm)) * 180 / pi
      show gm, gz, spare, kn, loll
      gz[2] = 99
      """,
    """
      gm = 0.8166666666666664
      gz[1] = 0
      gz[2] = 0.1490112530118722
      gz[3] = 0.33972830348032856
      gz[4] = 0.6305555555555553
      kn[1, 1] = 0.5403023058681398
      kn[1, 2] = -0.4161468365471424
      kn[2, 1] = 1.0806046117362795
      kn[2, 2] = -0.8322936730942848
      loll = 15.315576852808087

      """,
  )
}

test "a mistake names its file and its line" with scenarios {
  with_tool(() => {
    write_file("bad", "a = 1\nb = c")
    expect run_command("run bad")
      == CommandResult { exit_code: 1, stderr: "detective: bad, line 2: `c` hasn't been set\n" }
    expect run_command("run stability.calc --hull bad").stderr
      .starts_with("detective: bad, line 2:")
    expect run_command("run x")
      == CommandResult { exit_code: 2, stderr: "detective: \"x\": no such file or folder\n" }
    expect run_command("frobnicate").exit_code == 2
  })
}

test "pi before the formula's own, or showing over 10,000 cells, is a mistake" with scenarios {
  (formula, message) = each(
    (
      "half = pi / 2\npi = 3.14\nshow half",
      "line 1: `pi` hasn't been set, since line 2 names the formula's own",
    ),
    (
      "table kn[73, 137]\nshow kn",
      "line 2: `kn` has 10,001 cells, but at most 10,000 can be shown",
    ),
  )
  with_tool(() => {
    write_file("f", formula)
    expect run_command("{each("run", "trace")} f")
      == CommandResult { exit_code: 1, stderr: "detective: f, {message}\n" }
  })
}

test "a reader that goes away ends the tool with 141" with scenarios {
  with_tool(() => {
    process = start_command("hull 1")
    process.close_output()
    expect process.wait_for_exit(1m) == 141
  })
}

test "sums add in the order that they say, and `and` binds more tightly than `or`" with scenarios {
  expect_printed(
    """
      table w = [1e16, 3, -1e16, 0.5]
      plain = sum(i in 1..4: w[i])
      back = sum(i in reverse 1..4: w[i])
      careful = careful_sum(i in 1..4: w[i])
      pick = 0
      if plain < 0 or careful > 3 and back != 4 \{ pick = 1 } else if plain >= 4 \{ pick = max(plain, back) }
      show plain, back, careful, pick
      """,
    """
      plain = 4.5
      back = 4
      careful = 3.5
      pick = 4.5

      """,
  )
}

test "tables that share a size's name have to have the same size" with scenarios {
  with_tool(() => {
    write_file("f", "input x[n], y[n]\nr = sum(i in 1..n: x[i] * y[i])\nshow r\n")
    write_file("short", "table x = [0, 10, 20]\ntable y = [4.5, 6]\n")
    expect run_command("run f --hull short") == CommandResult {
      exit_code: 1,
      stderr: "detective: f, line 1: the hull's `y` has 2 for `n`, which is already 3\n",
    }
  })
}
