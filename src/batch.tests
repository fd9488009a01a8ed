import ./compiler

// Says how many tasks are done across the passes, and how many in turn.
fn outline(body: Str) -> Text {
  text = "input p, x[n]  r = 0  s = 0  table t[n]  for i in 1..n \{ {body} }  show r, s"
  found = plan.of(compiler.compile(text)).batches.first() else return "none"
  "{found.across.size} across, {found.across.count(task => task.is_fixed)} fixed, {found.in_turn.size} in turn"
}

test outline {
  `r = r + x[i] * i`                               => "3 across, 0 fixed, 0 in turn"
  `r = r + 2 * p * x[n] * x[i]`                    => "6 across, 2 fixed, 0 in turn"
  `r = r + x[i] + 1`                               => "1 across, 0 fixed, 2 in turn"
  `r = r + x[i]  s = s + r`                        => "1 across, 0 fixed, 2 in turn"
  `if x[i] < p { h = 1 } else { h = 2 } r = r + h` => "7 across, 0 fixed, 0 in turn"
  // A branch can't wait for an earlier pass, and a total can't wait while its operand changes.
  `if r < 1 { r = r + x[i] }`                      => "none"
  `h = x[i]  r = r + h  h = 2  s = s + h`          => "none"
  `t[i] = 1`                                       => "none"
}
