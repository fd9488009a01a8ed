// The example in README.md has to run as it's shown.
import server/scenarios { CommandResult, run_command, write_file }
import ./main { with_tool }

const readme: [u8] = embed "../README.md"
const layer: [u8] = embed "../examples/layer.calc"

fn indented(text: Str) -> Text {
  text.lines().map(line => if line == "" { "\n" } else { "    {line}\n" }).join("")
}

test "README.md shows its example's formula, and all that each command prints" with scenarios {
  page = readme.utf8() else panic("it's text")
  expect page.contains(indented(layer.utf8() else panic("it's text")))
  commands = page.lines().filter_map(line => line.strip_prefix("    $ tmp/detective "))
  expect commands.size == 5
  with_tool(() => {
    write_file("examples/layer.calc", layer)
    for command in commands {
      (arguments, destination) = command.cut_text(" > ")
      CommandResult { exit_code, stdout, .. } = run_command(arguments)
      expect exit_code == 0
      if destination is some(file) {
        write_file(file, stdout)
      } else {
        expect page.contains("{command}\n{indented(stdout)}\n")
      }
    }
  })
}
