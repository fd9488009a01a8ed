import ./compiler

fn outline(text: Str) -> Text {
  code = of(compiler.compile("input x[n], y[n, m]  r = 0  {text}  show r")).code
  code[1..code.size - 2]
    .map(step => match step {
      :add(_) | :subtract(_) | :multiply(_) | :divide(_) | :unary(_) => "work"
      :move(_, _) => "move"
      :pick(_, _) => "pick"
      :count(_) => "count"
      :load(_, _) | :store(_, _) => "cell"
      :gather(_, _) | :scatter(_, _) | :allocate(_) => "counted-cell"
      :branch(_, _, _) => "branch"
      :jump(_) | :repeat(_) => "jump"
      :enter(counting, _, _, _) => if counting.is_read { "for-read" } else { "for" }
      :enter_counted(_, _) => "counted-for"
      :next(_, _) | :next_counted(_, _) => "next"
      :open(_, _) | :close(_) => "mark"
      :finish => "finish"
    })
    .join(" ")
}

test outline {
  `r = min(r + 1, 2)`                             => "work pick move"
  `for i in 1..n - 1 { r = r + y[2 * i - 1, m] }` => "for cell work next"
  `for i in 1..n { r = x[i] * i + x[i] }`         => "for-read cell work work next"
  `for i in 1..n { for j in i..n {} }`            => "for-read count count counted-for next next"
  `r = x[n / 2]`                                  => "work count counted-cell move"
  `r = x[1.00000000000000000001]`                 => "count counted-cell move"
  `r = x[1^16]`                                   => "work work work work count counted-cell move"
  // A load is only shared if it's sure to have been done, and its table never changes.
  `if r < 1 { r = x[1] + 1 } r = x[1] + 1`        => "branch jump jump cell work cell work"
  `x[1] = x[1] + x[1]`                            => "cell cell work cell"
}
