// The report that `improve` prints.
import ./improve { Ranking }
import ./search { Measured, average }
import ./targets { Retyping }
import ./wording

// A smaller change in digits than this, on one hull or in another figure, isn't worth a mention.
const noticeable = 0.3

pub fn write(ranking: Ranking) -> Text {
  name = ranking.figure_names[ranking.figure]
  hulls = ranking.original.size.with_noun("hull", "hulls")
  setting = if ranking.has_variety { "over {hulls}" } else { "with no inputs to vary" }
  var out = "{name}, {setting}: as written, {digits_text(ranking.original, ranking.figure)}.\n\n"
  for at, suggestion in ranking.suggestions { describe(edit out, ranking, at + 1, suggestion) }

  out.add("{ranking.tried.with_noun("rearrangement was", "rearrangements were")} tried")
  out.add(
    if ranking.suggestions.is_empty() {
      ", and none was shown to halve the error.\n"
    } else {
      ".\n"
    }
  )
  if ranking.unconfirmed > 0 {
    out.add(
      "{ranking.unconfirmed} that looked better gave other figures when checked, and had to be left out.\n"
    )
  }

  if not ranking.unvaried.is_empty() {
    names = ranking.unvaried.join(", ")
    out.add("Whole numbers aren't rescaled, so no other value was tried for {names}.\n")
  }

  if ranking.hulls_undefined > 0 {
    hulls_undefined = ranking.hulls_undefined.with_noun("hull", "hulls")
    out.add(
      "On {hulls_undefined}, the shadow's {name} is infinite or undefined, so no digit counts as right.\n"
    )
  }

  for figure, count in ranking.hulls_at_zero {
    if count == 0 { continue }
    (zero, on) = (ranking.figure_names[figure], count.with_noun("hull", "hulls"))
    out.add(
      if ranking.is_table[figure] {
        "Some cell of {zero} counted as 0 on {on}. Such cells are passed over, unless all are.\n"
      } else {
        "{zero} counted as 0 on {on}, where only a result of exactly 0 is right.\n"
      }
    )
  }

  if ranking.left_out.unfinished > 0 {
    out.add(
      "On {ranking.left_out.unfinished.with_noun("other hull", "other hulls")}, the ordinary run or the shadow's own path didn't finish.\n"
    )
  }

  if ranking.left_out.resized > 0 {
    out.add(
      "On {ranking.left_out.resized.with_noun("other hull", "other hulls")}, the shadow's own path gave a shown table another size.\n"
    )
  }

  if ranking.left_out.mistakes.first() is some(first) {
    copies = ranking.left_out.mistakes.size.with_noun("rescaled copy was", "rescaled copies were")
    out.add("{copies} left out because the formula made a mistake there.\n")
    out.add("The first mistake was on line {first.line}: {first.message}.\n")
  }

  for site in ranking.close_calls { out.add(wording.close_call(site)) }
  out.add("The shadow rounds too, so this is evidence about the inputs tried.\n")
  out
}

fn digits_text(digits: [List<F64>], figure: Size) -> Text {
  worst = digits.min_by(row => row[figure]) else panic("there's a hull")
  "{average(digits, figure).to_fixed(1)} of 16 digits are right on average, and {worst[figure].to_fixed(1)} at worst"
}

fn describe(edit out: Text, ranking: Ranking, rank: Int, suggestion: Measured) {
  form = suggestion.form
  Retyping { first, last, lines } = form.target.retyping(ranking.formula, form.written())
  place = if last < first {
    "After line {last}, add"
  } else if last == first {
    "Change line {first} to"
  } else {
    "Replace lines {first} to {last} with"
  }

  out.add("{rank}. {place}\n")
  for line in lines { out.add("     {line}\n") }
  out.add("   Steps: {form.purposes.join(", then ")}.\n")
  out.add("   {digits_text(suggestion.digits, ranking.figure)}.")
  if ranking.has_variety {
    gains = List.filled_by(
      ranking.original.size,
      at => suggestion.digits[at][ranking.figure] - ranking.original[at][ranking.figure],
    )
    better = gains.count(gain => gain >= noticeable).with_noun("hull", "hulls")
    out.add(" Better on {better}, worse on {gains.count(gain => gain <= -noticeable)}.")
  }

  out.add("\n")
  for divisor in form.new_divisors() {
    out.add("   It needs {wording.quoted(divisor.source())} not to be 0.\n")
  }

  for figure, name in ranking.figure_names {
    loss = average(ranking.original, figure) - average(suggestion.digits, figure)
    if loss >= noticeable { out.add("   It costs {name} {loss.to_fixed(1)} digits.\n") }
  }

  out.add("\n")
}
