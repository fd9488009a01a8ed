import random
import ./parser
import ./rewrite
import ./rules
import ./samples { wide_figures }
import ./wide { Wide }

fn all_in(text: Str) -> List<Target> {
  find(parser.parse(text), Set.of(List.filled_by(text.lines().size, at => at + 1)))
}

// Spells out the last assignment's value as far as that's possible.
fn spelled_out(text: Str) -> Text {
  last = all_in(text).last() else panic("there's an assignment")
  (last.expansions().last() else panic("there's always one")).source()
}

test spelled_out {
  `k = 2 a = k * x b = a + 1 r = b - a`                 => "k * x + 1 - k * x"
  `a = x + 1 a = a * 2 r = a`                           => "(x + 1) * 2"
  // A sum's counter isn't the variable of the same name.
  `i = x + 1 r = i * sum(i in 1..3: t[i])`              => "(x + 1) * sum(i in 1..3: t[i])"
  // What a definition reads has changed, or may have.
  `a = x + 1 x = 2 r = a`                               => "a"
  `a = t[1] + 1 t[2] = 0 r = a`                         => "a"
  `a = x + 1 if x < 1 { a = 2 } r = a`                  => "a"
  `a = x + 1 while x < 9 { x = a }`                     => "a"
  `a = x + 1 for i in 1..2 { r = a x = 2 y = 0 } r = a` => "a"
  `a = a + 1 r = a`                                     => "a"
  // Loops that add up a sum, and loops that only look as if they do.
  `s = 0 for i in 1..n { d = t[i] / 2 s = s - d * d } r = s` => "sum(i in 1..n: -(t[i] / 2 * (t[i] / 2)))"
  `s = x for i in reverse 1..n { s = i + s } r = s`     => "x + sum(i in reverse 1..n: i)"
  `s = 0 for i in 1..n { s = s + d d = t[i] } r = s`    => "s"
  `s = 0 for i in 1..n { d = 1 if i > 1 { d = 2 } s = s + d } r = s` => "s"
  `s = 0 for i in 1..n { s = s + t[i] t[1] = 0 } r = s` => "s"
  `s = 0 for i in 1..n { s = s + 1 s = s + 1 } r = s`   => "s"
  `s = 0 for i in 1..n { s = s + s } r = s`             => "s"
  `s = 0 for i in 1..n { s = 1 - s } r = s`             => "s"
  `s = 0 for i in 1..n { s = s + 1 n = 0 } r = s`       => "s"
  `s = 1 for i in s..n { s = s + 1 } r = s`             => "s"
  `s = 3 for i in 1..s { s = s + 1 } r = s`             => "s"
  `s = x for i in 1..n { s = s + 1 x = 0 } r = s`       => "s"
}

test "a loop's total is worked out again after the loop" {
  text = "  s = 0\n  for i in 1..3 \{\n    s = s + i\n  }  # done\n"
  total = all_in(text).last() else panic("there's a total")
  expect total.edited(text, total.value)
    == "  s = 0\n  for i in 1..3 \{\n    s = s + i\n  }\n  s = sum(i in 1..3: i)  # done\n"
}

fn is_equal_but_for_rounding(a: Wide, b: Wide) -> Bool {
  a == b or a.subtract(b).to_float().abs() <= 1e-60 * max(a.to_float(), 1.0)
}

test "spelling names out, and folding them back, changes no figure" (seed: u64) {
  check_spelling(seed)
}

test "a loop's total is spelled out in another order" { check_spelling(16368575113363322481) }

// Even the roundings are the same, unless the loop over k has become a sum, which regroups its
// terms.
fn check_spelling(seed: u64) {
  var rng = random.new(seed)
  text = samples.formula(edit rng)
  expected = wide_figures(text).map(figure => figure.abs())
  for target in all_in(text).filter(target => not target.is_after_loop()) {
    for form in target.expansions().flat_map(form => [form, target.folded(form)]) {
      // A sum that lands inside another with the same counter doesn't compile.
      found = wide_figures(target.edited(text, form)) catch e {
        expect e.message.contains("already in use")
        continue
      }

      if form.mentions("k") {
        expect every at, figure in found { is_equal_but_for_rounding(figure.abs(), expected[at]) }
      } else {
        expect found.map(figure => figure.abs()) == expected
      }
    }
  }
}

// This covers the lines that are added after loops too, and needs no tolerance.
test "in whole numbers, every form of every target gives exactly the same figures" (seed: u64) {
  set_time_limit(120s)
  var rng = random.new(seed)
  (text, book) = (samples.whole_formula(edit rng), rules.book())
  expected = wide_figures(text)
  for target in all_in(text) {
    forms = target.expansions()
    steps = rewrite.steps_from(forms[rng.below(forms.size)], book, 3)
    changed = forms + steps.map(step => rewrite.tidied(step.result, book))
    for form in changed.flat_map(form => [form, target.folded(form)]) {
      found = wide_figures(target.edited(text, form)) catch e {
        expect e.message.contains("already in use")
        continue
      }

      expect every at, figure in found { figure.compare(expected[at]) == 0 }
    }
  }
}
