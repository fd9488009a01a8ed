import random { Rng }

const odd_texts: List<Text> = [
  "0", "-0", "-0.0000", "3", "1.0000000000000000001", "9007199254740993", "5e-324", "1.23e-320",
  "1.7976931348623157e308", "-1.75000000000000000001e308", "0.10000000000000001",
  "0.30000000000000004",
]

fn any_text(edit rng: Rng) -> Text {
  if rng.chance(0.3) { return odd_texts[rng.below(odd_texts.size)] }
  digits = List.filled_by(rng.between(0, 21), _ => "{rng.below(10)}").join("")
  exponent = if rng.chance(0.3) { "e{rng.between(-320, 300)}" } else { "" }
  "{if rng.chance(0.2) { "-" } else { "" }}{rng.between(1, 9)}.{digits}{exponent}"
}

fn expect_same(found: Numbers, plain: [Numeral]) {
  expect found.list().map(x => x.bits()) == plain.map(number => number.ordinary().bits())
  for at, number in plain { expect found.wide(at) == number.wide() }
}

test "a table reads as its numerals do, and as their printed products when it's scaled" (
  seed: u64,
) {
  var rng = random.new(seed), builder = Builder.new()
  plain = List
    .filled_by(rng.between(1, 8), _ => any_text(edit rng))
    .filter_map(text => numeral.parse(text))
  for number in plain { builder.add(number.text, number.ordinary()) }
  found = builder.finished()
  expect_same(found, plain)
  expect found.is_whole == plain.all(number => number.text.to_int() is not none)

  factor = 0.95 + 0.1 * rng.float()
  expect_same(
    found.scaled(factor),
    plain.map(number => numeral.parse("{number.ordinary() * factor}") else number),
  )
}
