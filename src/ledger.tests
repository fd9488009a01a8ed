import ./numeral

fn read(edit ledger: Ledger, text: Str, site: SiteId) -> Id {
  ledger.read(numbers.single(numeral.parse(text) else panic("it's a number")), 0, site)
}

fn enter(edit ledger: Ledger, kind: Arithmetic, site: SiteId, left: Id, right: Id) -> Id {
  id = ledger.compute(kind, site, left, right)
  ledger.link(id)
  id
}

test "an operation is found again only at the same site, with the same operands" {
  var ledger = Ledger.new()
  ledger.make_room(1000, 0)
  (a, b) = (read(edit ledger, "0.1", 0), read(edit ledger, "0.7", 1))
  made = List.filled_by(5, site => enter(edit ledger, :subtract, u32(site), a, b))
  for site, id in made { expect ledger.find(:subtract, u32(site), a, b) == id }
  expect ledger.find(:subtract, 5, a, b) is none and ledger.find(:subtract, 0, b, a) is none
  expect ledger.find(:add, 0, a, b) is none
}

test "small whole numbers need no entries, but -0 and large ones do" {
  var ledger = Ledger.new()
  (three, minus_two) = (read(edit ledger, "3.0", 0), ledger.count(-2))
  expect ledger.find(:multiply, 0, three, minus_two) == small(-6) and ledger.size() == spare_entries
  expect ledger.find(:multiply, 0, zero, minus_two) is none
  expect ledger.find(:add, 0, ledger.count(max_small_whole), three) is none
}

test "settling keeps the values that are in use, and their blame" {
  var ledger = Ledger.new(), cells: List<Id> = [zero, zero]
  tenth = read(edit ledger, "0.1", 0)
  for _ in 0..50 { cells[1] = enter(edit ledger, :add, 1, cells[1], tenth) }
  (value, blames) = (ledger.value(cells[1]), ledger.blames(cells))
  expect blames[1].shares.map(share => share.origin) == [0, 1]
  ledger.settle(edit cells, [(0, 2)], true)
  expect ledger.size() == spare_entries + 1 and cells[0] == zero
  expect ledger.value(cells[1]) == value and ledger.blames(cells) == blames
}
