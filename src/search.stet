// Searches for rearrangements that keep more digits of one figure. It's a beam search: each round
// takes one more step from the most accurate forms of the round before.
import parallel
import ./compiler
import ./expr { Expr }
import ./parser
import ./rewrite
import ./rules { Rulebook }
import ./syntax { Span }
import ./targets { Target }
import ./trial { Fleet, Trial }

const rounds = 4
const beam_width = 8

// In choosing which forms to go on from, each part of an expression costs this many digits.
const digits_per_part = 0.005

// One target in another form. `start` is the target with its names spelled out, before any step.
pub data Form { target: Frozen<Target>, start: Expr, current: Expr, purposes: List<Text> = [] }

// The expression that goes in the formula.
pub fn Form.written(self) -> Expr { @target.folded(@current) }

pub fn Form.formula(self, original: Str) -> Text { @target.edited(original, @written()) }

// `digits` has a row for each trial, and in that, a number for each figure.
pub data Measured { form: Form, size: Int, digits: List<List<F64>> }

pub fn average(digits: [List<F64>], figure: Size) -> F64 {
  digits.sum(row => row[figure]) / F64(digits.size)
}

// What each text that has been tried gave. Many forms fold back into the same text.
pub type Results = Map<(Span, Text, Text), List<List<F64>>?>

// Compiles and runs the very text that the user would be shown. A form is left out if a step has
// made something that the language refuses, such as a sum inside one with the same counter, or if
// it doesn't finish on every hull.
pub fn measure(
  forms: [Form],
  original: Str,
  fleet: Fleet,
  edit results: Results,
) -> List<Measured> {
  written = parallel.map(forms, form => {
    value = form.written()
    (value.size(), (form.target.span, form.target.name, value.source()))
  })

  var untried = List<Size>()
  for at, (_, text) in written {
    if results.has(text) { continue }
    results[text] = none
    untried.push(at)
  }

  outcomes = parallel.map(untried, at => {
    program = compiler.compile(forms[at].formula(original)) catch _ { return none }
    fleet.digits(program)
  })

  for done, at in untried { results[written[at].1] = outcomes[done] }
  var measured = List<Measured>()
  for at, (size, text) in written {
    if results[text] is some(digits) { measured.push(Measured { form: forms[at], size, digits }) }
  }

  measured
}

// Returns the forms that were measured, of which there are at most `tries`.
pub fn explore(original: Str, fleet: Fleet, figure: Size, tries: Size) -> List<Measured> {
  book = rules.book()
  var frontier = starting_forms(original, fleet.trials, figure), results = Results()
  var seen = Set.of(frontier.map(form => key(form))), found = List<Measured>(), tries_left = tries
  for round in 1..=rounds {
    quota = if round == rounds { tries_left } else { tries_left.ceil_div(2) }
    forms = next_forms(frontier, book, quota, edit seen)
    tries_left -= forms.size
    measured = measure(forms, original, fleet, edit results)
    best =
      measured.sorted_by(each => digits_per_part * F64(each.size) - average(each.digits, figure))
    frontier = best.first_items(beam_width).map(each => each.form)
    found.append(measured)
  }

  found
}

// Only the lines that the shadow blames are worth changing.
fn starting_forms(original: Str, trials: [Trial], figure: Size) -> List<Form> {
  var lines = Set<Int>(), forms = List<Form>()
  for each_trial in trials { lines.add_all(each_trial.figures[figure].suspect_lines) }
  for found in targets.find(parser.parse(original), lines) {
    target = Frozen.of(found)
    for start in target.expansions() { forms.push(Form { target, start, current: start }) }
  }

  forms
}

fn key(form: Form) -> (Size, Text, Text) {
  (form.target.span.start, form.target.name, form.current.source())
}

// Takes steps from each form in turn, so that a form with many doesn't use up the whole quota.
fn next_forms(
  frontier: [Form],
  book: Rulebook,
  quota: Int,
  edit seen: Set<(Size, Text, Text)>,
) -> List<Form> {
  // Only the first few steps from each form are made, unless those leave the quota unfilled.
  var forms = List<Form>(), first_turn = 0, turns = 2 + 2 * min(quota / max(frontier.size, 1), 1000)
  while forms.size < quota {
    choices = parallel.map(
      frontier,
      form => [rewrite.Step { result: form.current, purpose: "cancel terms" }]
        + rewrite.steps_from(form.current, book, turns - 1),
    )
    var queue = List<(Size, Size)>()
    for turn in first_turn..(choices.map(steps => steps.size).max() else 0) {
      for at, steps in choices {
        if turn < steps.size { queue.push((at, turn)) }
      }
    }

    // Some steps lead to forms that have been seen, so this may take several waves.
    var done = 0
    while forms.size < quota and done < queue.size {
      wave = queue[done..].first_items(max(quota - forms.size, least_wave))
      done += wave.size
      made = parallel.map(wave, ((at, turn)) => {
        form = frontier[at].after(choices[at][turn], book)
        (key(form), form)
      })

      for (its_key, form) in take made {
        if forms.size < quota and seen.add(its_key) { forms.push(form) }
      }
    }

    if choices.all(steps => steps.size < turns) { break }
    (first_turn, turns) = (turns, 4 * turns)
  }

  forms
}

// Fewer steps than this aren't worth sharing among the cores.
const least_wave = 16

fn Form.after(self, step: rewrite.Step, book: Rulebook) -> Form {
  Form { ..self, current: rewrite.tidied(step.result, book), purposes: @purposes + [step.purpose] }
}

// Keeps the forms that are more accurate, by `margin` digits, than the original and than each
// simpler form of the same idea. Returns them with the most accurate first.
pub fn shortlist(found: [Measured], figure: Size, baseline: F64, margin: F64) -> List<Measured> {
  var kept = List<Measured>()
  for each in found.sorted_by(
    each => (each.size, each.form.purposes.size, -average(each.digits, figure))
  ) {
    bar = average(each.digits, figure) - margin
    is_outdone =
      kept.any(simpler => simpler.form.is_like(each.form) and average(simpler.digits, figure) > bar)
    if baseline <= bar and not is_outdone { kept.push(each) }
  }

  kept.sorted_by(each => -average(each.digits, figure))
}

// The same steps can often be taken again on a later line, once its names are spelled out.
fn Form.is_like(self, other: Form) -> Bool {
  (@target.span, @target.name) == (other.target.span, other.target.name)
    or @purposes == other.purposes
}

// Returns what the form divides by that the original didn't. It's undefined if one of them is 0.
pub fn Form.new_divisors(self) -> List<Expr> {
  var earlier = List<Expr>(), found = List<Expr>()
  list_divisors(@start, edit earlier)
  list_divisors(rewrite.tidied(@start, rules.book()), edit earlier)
  list_divisors(@current, edit found)
  found.filter(divisor => not earlier.has(divisor)).map(divisor => @target.folded(divisor))
}

fn list_divisors(expression: Expr, edit divisors: List<Expr>) {
  if expression.head is :apply(:divide) and expression.parts[1].head is not :number(_) {
    _ = divisors.push_unique(expression.parts[1])
  }

  for part in expression.parts { list_divisors(part, edit divisors) }
}
