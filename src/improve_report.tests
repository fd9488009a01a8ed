import random { Rng }
import ./fleets { LeftOut }
import ./parser
import ./samples
import ./search { Form }
import ./targets { Target }

// Returns the report on a ranking whose one suggestion puts 7 in the target's place.
fn report_on(formula: Str, target: Target) -> Text {
  seven = parser.parse_expression("7")
  form = Form { target: Frozen.of(target), start: seven, current: seven }
  write(Ranking {
    formula,
    figure_names: ["r"],
    is_table: [false],
    figure: 0,
    has_variety: false,
    unvaried: [],
    original: [[1.0]],
    left_out: LeftOut {},
    hulls_undefined: 0,
    hulls_at_zero: [0],
    close_calls: [],
    tried: 1,
    unconfirmed: 0,
    suggestions: [Measured { form, size: 1, digits: [[15.0]] }],
  })
}

// Breaks and joins the lines anywhere between words.
fn laid_out(edit rng: Rng, formula: Str) -> Text {
  var text = ""
  for line in formula.lines() {
    for word in line.words() {
      text.add(if rng.chance(0.05) { "{word}\n  " } else { "{word} " })
    }

    text.add(["", "", "\n", "\n", "\r\n\t", "# a = 1 }\n"][rng.below(6)])
  }

  text
}

fn code_of(formula: Str) -> Text {
  formula.lines().map(line => line.cut('#').0.words().list().join("")).join("")
}

test "doing just what the report says gives the formula that was measured" (seed: u64) {
  var rng = random.new(seed)
  formula = samples.whole_formula(edit rng)
  text = laid_out(edit rng, formula)
  every_line = Set.of(List.filled_by(text.lines().size, at => at + 1))
  for target in targets.find(parser.parse(text), every_line) {
    typed = samples.edited_by_hand(text, report_on(text, target).split_text("\n\n").list()[1])
    expect code_of(typed) == code_of(target.edited(text, parser.parse_expression("7")))
  }
}
