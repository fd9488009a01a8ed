// These tests run the real main on a simulated machine.
import server/scenarios { CommandResult, run_command, start_command, write_file }

const stability: [u8] = embed "../examples/stability.calc"

fn with_tool(scene: fn()) {
  scenarios.run(main, autostart: false, () => {
    write_file("stability.calc", stability)
    scene()
  })
}

fn figure(output: Str, name: Str) -> F64 {
  line = output.lines().first_where(line => line.starts_with("{name} = ")) else panic("no {name}")
  line.trim_prefix("{name} = ").to_float() else panic("{name} isn't a number")
}

// A box has GM = T/2 + B²/12T - KG across, and the same with its length for B along.
test "a box barge has the textbook's metacentric heights" with scenarios {
  with_tool(() => {
    write_file(
      "box",
      """
        length = 60  draught = 4  kg = 3.5
        table x = [0, 30, 60]  table z = [0, 2, 4]
        table y = [[6, 6, 6], [6, 6, 6], [6, 6, 6]]
        """,
    )
    output = run_command("run stability.calc --hull box").stdout
    expect figure(output, "gm").is_near(1.5, 1e-12)
    expect figure(output, "gm_long").is_near(73.5, 1e-4)
  })
}

test "a printed hull gives the same figures as the made-up one" with scenarios {
  with_tool(() => {
    write_file("first", run_command("hull 1").stdout)
    expect run_command("run stability.calc --hull first") == run_command("run stability.calc")
  })
}

test "a mistake names its file and its line" with scenarios {
  with_tool(() => {
    write_file("bad", "a = 1\nb = c")
    expect run_command("run bad")
      == CommandResult { exit_code: 1, stderr: "detective: bad, line 2: `c` hasn't been set\n" }
    expect run_command("run stability.calc --hull bad").stderr
      .starts_with("detective: bad, line 2:")
    expect run_command("run x")
      == CommandResult { exit_code: 2, stderr: "detective: \"x\": no such file or folder\n" }
    expect run_command("frobnicate").exit_code == 2
  })
}

test "a reader that goes away ends the tool with 141" with scenarios {
  with_tool(() => {
    process = start_command("hull 1")
    process.close_output()
    expect process.wait_for_exit(1m) == 141
  })
}

test "trace finds the subtraction that spoils the longitudinal height" with scenarios {
  with_tool(() => {
    report = run_command("trace stability.calc").stdout
    plain = run_command("run stability.calc").stdout
    expect plain.lines().all(line => report.lines().has(line))
    expect report.contains("Line 37: `inertia - moment^2 / area` cancels about 7.9 digits")
    expect report.contains("line 34, rounding `inertia + strip * east^2`")
  })
}
