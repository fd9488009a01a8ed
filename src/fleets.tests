import ./compiler

fn copies(hulls: [Hull]) -> List<Candidate> { hulls.map(each => Candidate { hull: each }) }

// Returns a fleet to rank on, of hulls that are all usable.
pub fn ranking_on(program: Program, hulls: [Hull]) -> Fleet {
  (fleet, left_out) = for_ranking(program, copies(hulls), Limits {})
  expect left_out == LeftOut {}
  fleet
}

// The odd hull is in the first squad or the second. Only a mistake or the doubles' own endless loop
// stops that squad.
test "a fleet for ranking has the truths of a traced one, and leaves out the same hulls" {
  program = compiler.compile("""
    input a  r = 1 / 3  while 1e16 + a > 1e16 and a < 1 \{}  while a == 2 \{}
    n = 1  if a == 3 and 1e17 + a > 1e17 \{ n = 2 }
    table t[n]  if a == 4 \{ t[2] = 1 }
    if 0.1 * 3 > 0.3 \{ r = a }  show r, t
    """)
  outside = Mistake { line: 3, message: "`t[2]` has the index 2, which is outside 1..1" }
  (odd_a, expected) = each(
    (0.0, LeftOut {}),
    (0.5, LeftOut { unfinished: 1 }),
    (2.0, LeftOut { unfinished: 1 }),
    (3.0, LeftOut { resized: 1 }),
    (4.0, LeftOut { mistakes: [outside] }),
  )
  odd = each(3, 10)
  hulls = List.filled_by(11, at => hull.parse("a = {if at == odd { odd_a } else { F64(-at) }}"))
  (ranked, left_out) = for_ranking(program, copies(hulls), Limits { steps: 1000 })
  (traced, also_left_out) = for_search(program, copies(hulls), Limits { steps: 1000 })
  expect left_out == expected and also_left_out == expected
  expect ranked.original_digits() == traced.original_digits()
  expect ranked.digits(program) == traced.original_digits()
  expect ranked.trials.map(each => each.effort) == traced.trials.map(each => each.effort)
}

test "a hull that lacks an input is left out if it's a copy, and is a mistake if it has a name" {
  (program, lacking) = (compiler.compile("input a  show a"), hull.parse("b = 1"))
  expect for_ranking(program, copies([lacking]), Limits {}) fails LeftOut {
    unfinished: 0,
    resized: 0,
    mistakes: [_],
  }

  expect for_ranking(program, [candidate(lacking, 1)], Limits {}) fails Mistake {
    line: 1,
    message: "the hull has no `a`, on the given hull",
  }
}
