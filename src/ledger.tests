import ./numeral

fn read(edit ledger: Ledger, text: Str, site: SiteId, is_lasting: Bool = false) -> Id {
  ledger.read(numbers.single(numeral.parse(text) else panic("it's a number")), 0, site, is_lasting)
}

test "an operation is found again only at the same site, with the same operands" {
  var ledger = Ledger { is_sweeping: true }
  ledger.make_lasting_room(1000, 0)
  ledger.make_passing_room(1000, 0)
  (a, b) =
    (read(edit ledger, "0.1", 0, each(true, false)), read(edit ledger, "0.7", 1, each(true, false)))
  made = List.filled_by(5, site => ledger.compute(:subtract, u32(site), a, b).0)
  for site, id in made { expect ledger.find(:subtract, u32(site), a, b) == id }
  expect ledger.find(:subtract, 5, a, b) is none and ledger.find(:subtract, 0, b, a) is none
  expect ledger.find(:add, 0, a, b) is none
}

test "small whole numbers need no entries, but -0 and large ones do" {
  var ledger = Ledger.new()
  (three, minus_two) = (read(edit ledger, "3.0", 0), ledger.count(-2))
  expect ledger.find(:multiply, 0, three, minus_two) == small(-6) and ledger.passing_size() == 1
  expect ledger.find(:multiply, 0, zero, minus_two) is none
  expect ledger.find(:add, 0, ledger.count(max_small_whole), three) is none
}

test "settling keeps the values that are in use and their blame, until they're lasting ones" {
  var ledger = Ledger.new(), cells: List<Id> = [zero, zero]
  tenth = read(edit ledger, "0.1", 0, each(true, false))
  for _ in 0..50 { cells[1] = ledger.compute(:add, 1, cells[1], tenth).0 }
  (value, blames) = (ledger.value(cells[1]), ledger.blames(cells))
  expect blames[1].shares.map(share => share.origin) == [0, 1]
  for age in 1..=lasting_age + 1 {
    ledger.settle(edit cells, [(0, 2)], age > lasting_age, true)
    expect is_passing(cells[1]) == (age < lasting_age)
      and ledger.passing_size() <= 2
      and cells[0] == zero
    expect ledger.value(cells[1]) == value and ledger.blames(cells) == blames
  }
}

test "what a sweep makes from lasting values outlives the passing book" {
  var ledger = Ledger { is_sweeping: true }, cells = List<Id>()
  (tenth, level) = (read(edit ledger, "0.1", 0, true), read(edit ledger, "0.7", 1))
  square = ledger.compute(:multiply, 2, tenth, tenth).0
  expect is_passing(ledger.compute(:add, 3, square, level).0)
  ledger.settle(edit cells, [], false, true)
  expect ledger.find(:multiply, 2, tenth, tenth) == square and ledger.passing_size() == 1
}
