fn complaint(text: Str) -> Text {
  _ = compile(text) catch e { return "line {e.line}: {e.message}" }
  "none"
}

test complaint {
  `input x[n], y[n, m] a = sum(i in 1..n: x[i] * y[i, m]) show a, n` => "none"
  `if 1 < 2 { a = 1 } else { a = 2 } show a` => "none"
  `if 1 < 2 { a = 1 } show a`                => "line 1: `a` may not have been set, so set it earlier"
  `if 1 < 2 {} else { a = 1 } show a`        => "line 1: `a` may not have been set, so set it earlier"
  `for i in 1..2 { a = i } show a`           => "line 1: `a` may not have been set, so set it earlier"
  `for i in 1..2 {} show i`                  => "line 1: `i` hasn't been set"
  "a = 1\nb = b + a"                         => "line 2: `b` hasn't been set"
  `a = 1`                                    => "line 1: the formula has no result, so end it with a line such as `show gm`"
  `for i in 1..2 { i = 3 }`                  => "line 1: `i` is an input, a size or a counter, so it can't be set"
  `i = 1 a = sum(i in 1..2: i)`              => "line 1: `i` is already in use"
  `n = 1 input x[n]`                         => "line 1: `n` is already in use"
  `table t[2] a = t`                         => "line 1: `t` is a table, so it needs an index"
  `table t[2] t = 1`                         => "line 1: `t` is a table, so it needs an index"
  `table t[2] a = t[1, 1]`                   => "line 1: `t` takes 1 index"
  `table t[t[1]]`                            => "line 1: `t` hasn't been set"
  `table t[1, 2, 3]`                         => "line 1: a table has one or two indexes"
  `a = 1 a[1] = 2`                           => "line 1: `a` isn't a table"
  `a = 2 * pi show a, pi`                    => "none"
  `a = pi[1]`                                => "line 1: `pi` isn't a table"
  `if 1 < 2 { pi = 3 } show pi`              => "line 1: `pi` may not have been set, so set it earlier"
  `for pi in 1..2 {} show pi`                => "line 1: `pi` hasn't been set"
  `a = 1 show a, a`                          => "line 1: `a` is shown twice"
  `while 1 < 2 { table t[1] }`               => "line 1: `input`, `table` and `show` can't be inside a loop or an `if`"
}

test "a formula that names its own pi, in any way, has no built-in one before that" {
  naming = each(
    "pi = 3.14",
    "pi = pi + 1",
    "if 1 > 2 \{ pi = 3 }",
    "input pi",
    "input x[pi]",
    "table pi[2]",
    "table pi = [3]",
    "for pi in 1..2 \{}",
    "a = sum(pi in 1..2: 1)",
  )
  expect complaint("half = pi / 2\nthird = pi / 3\n{naming}\nshow half")
    == "line 1: `pi` hasn't been set, since line 3 names the formula's own"
}
