type Amounts = List<(u8, i8)>

fn blame_of(amounts: Amounts) -> Blame {
  var blame = Blame {}
  for (origin, amount) in amounts { blame.add_rounding(origin % 20, F64(amount)) }
  blame
}

fn total_for(amounts: Amounts, origin: Int) -> Int {
  amounts.sum(((each_origin, amount)) => if each_origin % 20 == origin { Int(amount) } else { 0 })
}

test "each origin's share is the weighted total of its roundings" (left: Amounts, right: Amounts) {
  var blame = Blame {}
  blame.combine(blame_of(left), 3.0, blame_of(right), -2.0)
  expected = List.filled_by(
    20,
    origin => (origin, F64(3 * total_for(left, origin) - 2 * total_for(right, origin))),
  )
  expect blame.shares.map(share => (Int(share.origin), share.amount))
    == expected.filter(pair => pair.1 != 0.0)
}

test "when there are too many shares, the smallest are pooled and none is lost" {
  var even = Blame {}, odd = Blame {}, both = Blame {}
  for origin in 0..100 {
    if origin % 2 == 0 {
      even.add_rounding(u32(origin), F64(origin))
    } else {
      odd.add_rounding(u32(origin), F64(origin))
    }
  }

  both.combine(even, 1.0, odd, -1.0)
  expect both.shares.map(share => Int(share.origin))
    == List.filled_by(31, i => 69 + i) + [Int(pooled)]
  expect both.shares.sum(share => share.amount) == -50.0
}

test "the strongest cancellation is the culprit, until the value grows again" {
  var blame = Blame {}
  blame.add_rounding(1, 1e-16)
  blame.pass_through(Cancellation { site: 2, gain: 1e6 }, 1e-6)
  blame.pass_through(Cancellation { site: 3, gain: 10.0 }, 1e-7)
  expect blame.shares[0].culprit.site == 2 and blame.shares[0].culprit.gain > 1e5
  blame.pass_through(Cancellation { site: 4, gain: 1.0 }, 5.0)
  expect blame.shares[0].culprit.gain == 1.0
}
