import ./fleets
import ./shipyard

// Returns the best form that's found for the first figure, on two hulls.
fn best_form(formula: Str, tries: Size = 150) -> Form? {
  text = "input length, beam, draught, x[n], y[n, m]\n{formula}\nshow r"
  program = compiler.compile(text)
  fleet = Fleet.new(program, [1, 2].map(number => trial.traced(program, shipyard.made_up(number))))
  baseline = average(fleet.original_digits(), 0)
  found = explore(text, fleet, 0, tries)
  expect found.size <= tries
  shortlist(found, 0, baseline, 1.0).first()?.form
}

fn best(formula: Str) -> Text { best_form(formula)?.written().source() else "nothing" }

test best {
  `h = 1e-9  r = (beam + h)^2 - beam^2`                     => "h * (beam + h + beam)"
  `big = 1e12 * length  r = big + beam - big`               => "beam"
  `b = 1e6 * length  r = (-b + sqrt(b * b - 4 * beam)) / 2` => "-(4 * beam) / (sqrt(b^2 - 4 * beam) + b) / 2"
  `r = 0  for i in 1..400 { r = r + 0.1 }`                  => "careful_sum(i in 1..400: 0.1)"
  `a = beam / 1e6  r = 1 - cos(a)`                          => "2 * sin(a / 2)^2"
  `a = beam / 1e6  r = 1 / cos(a) - 1`                      => "2 * sin(a / 2)^2 / cos(a)"
  `a = 1.57 + beam / 1e6  r = 1 - sin(a)^2`                 => "cos(a)^2"
  `h = 1e-9  r = sin(1 + h) - sin(1)`                       => "2 * cos((1 + h + 1) / 2) * sin(h / 2)"
  `h = 1e-9  r = cos(1 + h) - cos(1)`                       => "2 * sin((1 + h + 1) / 2) * sin(-h / 2)"
  `h = 1e-9  r = tan(1 + h) - tan(1)`                       => "sin(h) / (cos(1 + h) * cos(1))"
  // It's only `a` while that's within a right angle of 0.
  `a = 1.57 + beam / 1e6  r = asin(sin(a))`                 => "nothing"
  `r = length * beam`                                       => "nothing"
  // The digits were lost in reading the numbers, which no rearrangement can undo.
  `r = 1000000.2 - 1000000.1`                               => "nothing"
}

test "a form says what it newly divides by" {
  form =
    best_form(`r = (sqrt(beam + 1e-9) - sqrt(beam)) / length`) else panic("there's a better form")
  expect form.new_divisors().map(divisor => divisor.source()) == ["sqrt(beam + 1e-9) + sqrt(beam)"]
}

test "the search keeps to its number of tries" {
  _ = best_form(`r = (length + beam + draught)^2 - length^2 - beam^2`, each(0, 1, 7))
}

// Both totals have the same empty span after the loop, and `a` is set on several lines.
test "the same text is measured afresh for another name or another place" {
  text = "a = 0  b = 0  for i in 1..3 \{ a = a + 1  b = b + 2 }  show a, b"
  program = compiler.compile(text)
  fleet = fleets.ranking_on(program, [shipyard.made_up(1)])
  three = parser.parse_expression("3")
  forms = targets.find(parser.parse(text), Set.of([1]))
    .map(target => Form { target: Frozen.of(target), start: three, current: three })
  var results = Results()
  is_right = measure(forms, text, fleet, edit results)
    .map(each => (each.digits[0][0] > 15.0, each.digits[0][1] > 15.0))
  expect is_right
    == [(false, true), (true, false), (true, true), (true, false), (true, true), (true, false)]
}

// Each form is its line, its steps, its size and its digits. Returns the digits of those kept.
fn shortlisted(forms: [(Int, Str, Int, F64)]) -> Text {
  all = targets.find(parser.parse("a = 1\nb = 2"), Set.of([1, 2]))
  found = forms.map(((line, purpose, size, digits)) => {
    target = all[line - 1]
    Measured {
      form: Form {
        target: Frozen.of(target),
        start: target.value,
        current: target.value,
        purposes: [purpose],
      },
      size,
      digits: [[digits]],
    }
  })

  "{shortlist(found, 0, 8.0, 0.3).map(each => each.digits[0][0])}"
}

test shortlisted {
  [(1, "factor", 5, 8.2)]                           => "[]"
  [(1, "factor", 5, 12.0), (1, "reorder", 9, 12.2)] => "[12]"
  [(1, "factor", 5, 12.0), (2, "factor", 9, 12.2)]  => "[12]"
  [(1, "factor", 5, 12.0), (2, "reorder", 9, 12.2)] => "[12.2, 12]"
  [(1, "factor", 9, 12.5), (1, "factor", 5, 12.0)]  => "[12.5, 12]"
}
