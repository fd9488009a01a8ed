// The command line. This is the only module that reads files or prints.
import cli
import io
import system
import ./compiler
import ./hull { Hull }
import ./improve { Refusal, Request }
import ./improve_report
import ./layout
import ./machine
import ./mistake { Mistake }
import ./shipyard
import ./shown
import ./trace_report

// Finds where a formula loses its digits, by running it beside a 512-bit float.
type Command =
  | run(formula: cli.File, HullChoice)    // print the figures at ordinary precision
  | trace(formula: cli.File, HullChoice)  // show which operations lost the figures' digits
  | improve(formula: cli.File, Search)    // rank rearrangements by their error on made-up hulls
  | hull(number: Int)                     // print a made-up hull, as a hull file

data HullChoice {
  hull: cli.File?,  // take the inputs from this file, instead of from made-up hull 1
}

type Positive = Int where it >= 1
type HullCount = Int where 1 <= it <= 10_000

data Search {
  hull: cli.File?,        // make up hulls by rescaling this one
  figure: Text?,          // improve this figure, instead of the least accurate
  hulls: HullCount = 32,  // rank on N hulls
  tries: Size = 2000,     // try at most N rearrangements
  apply: Positive?,       // print the whole formula, with suggestion N applied
}

Command is cli.Cli
Search is cli.Cli { hull as "--hull FILE", figure as "--figure NAME" }
HullChoice is cli.Cli { hull as "--hull FILE" }

data Failure { exit_code: u8, message: Text }

fn read(file: cli.File) -> Text {
  text = io.read_text(file.path()) catch e { fail Failure { exit_code: 2, message: "{e}" } }
  text.trim_prefix("\u{feff}")
}

fn mistake_in(file: cli.File, mistake: Mistake) -> Failure {
  Failure { exit_code: 1, message: "{file.text()}, line {mistake.line}: {mistake.message}" }
}

fn read_hull(file: cli.File) -> Hull {
  text = read(file)
  hull.parse(text) catch e { fail mistake_in(file, e) }
}

fn HullChoice.read(self) -> Hull {
  if @hull is some(file) { read_hull(file) } else { shipyard.made_up(1) }
}

fn run(text: Str, inputs: Hull) -> Text {
  program = compiler.compile(text)
  finished = machine.run<F64>(program, layout.of(program, inputs))
  labels = shown.labels(program, finished.shapes(program))
  var lines = ""
  for at, value in finished.figures(program) {
    lines.add(trace_report.figure_line(labels[at], value))
  }

  lines
}

fn traced(text: Str, inputs: Hull) -> Text {
  program = compiler.compile(text)
  trace_report.write(program, layout.of(program, inputs))
}

fn improved(text: Str, options: Search) -> Text {
  model: Hull? = if options.hull is some(file) { read_hull(file) } else { none }
  request = Request { model, hulls: options.hulls, tries: options.tries, figure: options.figure }
  ranking = improve.rank(text, request) catch Refusal(refusal) { fail refused(refusal) }
  rank = options.apply else return improve_report.write(ranking)
  chosen = ranking.suggestions.get(rank - 1)
    else fail Failure { exit_code: 1, message: "there's no suggestion {rank}" }

  chosen.form.formula(text)
}

fn refused(refusal: Refusal) -> Failure {
  match refusal {
    :no_such_figure(name) => Failure { exit_code: 2, message: "the formula doesn't show `{name}`" }
    :no_truth => Failure {
      exit_code: 1,
      message: "the shadow doesn't finish when it takes its own branches, so errors can't be measured",
    }
    :resized => Failure {
      exit_code: 1,
      message: "the shadow gives a shown table another size when it takes its own branches, so errors can't be measured",
    }
  }
}

// Reads a formula for `work`, and names its file in any mistake that's found.
fn with_formula(file: cli.File, work: fn(Str) -> Text fails Mistake | Failure) -> Text {
  text = read(file)
  work(text) catch Mistake(e) { fail mistake_in(file, e) }
}

fn answer(command: Command) -> Text {
  match command {
    :run(formula, choice) => with_formula(formula, text => run(text, choice.read()))
    :trace(formula, choice) => with_formula(formula, text => traced(text, choice.read()))
    :improve(formula, options) => with_formula(formula, text => improved(text, options))
    :hull(number) => shipyard.drawing(number)
  }
}

fn report(failure: Failure) -> u8 {
  io.report(failure.exit_code, "detective: {system.unquoted_line(failure.message)}")
}

fn main() -> u8 {
  command = cli.read<Command>("detective") catch e { return cli.report(e) }
  output = answer(command) catch failure { return report(failure) }
  io.with_stdout(print => print(output)) catch e {
    return report(Failure { exit_code: 3, message: "the output is incomplete: {e.text()}" })
  }

  0
}
