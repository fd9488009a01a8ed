// The command line. This is the only module that reads files or prints.
import cli
import io
import system
import ./compiler
import ./hull { Hull }
import ./layout
import ./machine
import ./mistake { Mistake }
import ./shipyard
import ./trace_report

// Finds where a formula loses its digits, by running it beside a 512-bit float.
type Command =
  | run(formula: cli.File, HullChoice)    // print the figures at ordinary precision
  | trace(formula: cli.File, HullChoice)  // show which operations lost the figures' digits
  | hull(number: Int)                     // print a made-up hull, as a hull file

data HullChoice {
  hull: cli.File?,  // take the inputs from this file, instead of from made-up hull 1
}

Command is cli.Cli
HullChoice is cli.Cli { hull as "--hull FILE" }

data Failure { exit_code: u8, message: Text }

fn read(file: cli.File) -> Text {
  text = io.read_text(file.path()) catch e { fail Failure { exit_code: 2, message: "{e}" } }
  text.trim_prefix("\u{feff}")
}

fn mistake_in(file: cli.File, mistake: Mistake) -> Failure {
  Failure { exit_code: 1, message: "{file.text()}, line {mistake.line}: {mistake.message}" }
}

fn read_hull(file: cli.File) -> Hull {
  text = read(file)
  hull.parse(text) catch e { fail mistake_in(file, e) }
}

fn HullChoice.read(self) -> Hull {
  if @hull is some(file) { read_hull(file) } else { shipyard.made_up(1) }
}

fn run(text: Str, inputs: Hull) -> Text {
  program = compiler.compile(text)
  values = machine.run<F64>(program, layout.of(program, inputs)).figures(program)
  var lines = ""
  for at, figure in program.figures { lines.add("{figure.name} = {values[at]}\n") }
  lines
}

fn traced(text: Str, inputs: Hull) -> Text {
  program = compiler.compile(text)
  trace_report.write(program, layout.of(program, inputs))
}

// Reads a formula for `work`, and names its file in any mistake that's found.
fn with_formula(file: cli.File, work: fn(Str) -> Text fails Mistake | Failure) -> Text {
  text = read(file)
  work(text) catch Mistake(e) { fail mistake_in(file, e) }
}

fn answer(command: Command) -> Text {
  match command {
    :run(formula, choice) => with_formula(formula, text => run(text, choice.read()))
    :trace(formula, choice) => with_formula(formula, text => traced(text, choice.read()))
    :hull(number) => shipyard.drawing(number)
  }
}

fn report(failure: Failure) -> u8 {
  io.report(failure.exit_code, "detective: {system.unquoted_line(failure.message)}")
}

fn main() -> u8 {
  command = cli.read<Command>("detective") catch e { return cli.report(e) }
  output = answer(command) catch failure { return report(failure) }
  io.with_stdout(print => print(output)) catch e {
    return report(Failure { exit_code: 3, message: "the output is incomplete: {e.text()}" })
  }

  0
}
