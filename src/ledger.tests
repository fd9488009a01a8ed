import ./numeral

const room = Room { lasting: 1000, passing: 1000, margin: 0, blames: 100 }

fn read(edit ledger: Ledger, text: Str, site: SiteId, is_lasting: Bool = false) -> Id {
  ledger.read(numbers.single(numeral.parse(text) else panic("it's a number")), 0, site, is_lasting)
}

test "an operation is found again only at the same site, with the same operands" {
  var ledger = Ledger.new(room)
  ledger.is_sweeping = true
  (a, b) =
    (read(edit ledger, "0.1", 0, each(true, false)), read(edit ledger, "0.7", 1, each(true, false)))
  made =
    List.filled_by(5, site => ledger.compute(:subtract, label_of(:subtract, u32(site)), a, b).0)
  for site, id in made {
    expect ledger.find(:subtract, label_of(:subtract, u32(site)), a, b) == id
  }

  expect ledger.find(:subtract, label_of(:subtract, 5), a, b) is none
    and ledger.find(:subtract, label_of(:subtract, 0), b, a) is none
  expect ledger.find(:add, label_of(:add, 0), a, b) is none
}

test "small whole numbers need no entries, but -0 and large ones do" {
  var ledger = Ledger.new(room)
  (three, minus_two) = (read(edit ledger, "3.0", 0), ledger.count(-2))
  expect ledger.find(:multiply, label_of(:multiply, 0), three, minus_two) == small(-6)
    and ledger.passing_size() == 0
  expect ledger.find(:multiply, label_of(:multiply, 0), zero, minus_two) is none
  expect ledger.find(:add, label_of(:add, 0), ledger.count(max_small_whole), three) is none
}

test "settling keeps the values that are in use and their blame, until they're lasting ones" {
  var ledger = Ledger.new(room), cells: List<Id> = [zero, zero]
  tenth = read(edit ledger, "0.1", 0, each(true, false))
  for _ in 0..50 {
    cells[1] = ledger.compute(:add, label_of(:add, 1), cells[1], tenth).0
  }

  (value, blames) = (ledger.value(cells[1]), ledger.blames(cells))
  expect blames[1].shares.map(share => share.origin) == [0, 1]
  for age in 1..=lasting_age + 1 {
    if age <= lasting_age {
      ledger.settle(edit cells, [(0, 2)], true)
    } else {
      kept = in_use(cells, [(0, 2)], 0)
      ledger = ledger.renewed(edit cells, [(0, 2)], kept, ledger.blames(kept), room)
    }

    expect ledger.is_passing(cells[1]) == (age < lasting_age)
      and ledger.passing_size() <= 1
      and cells[0] == zero
    expect ledger.value(cells[1]) == value and ledger.blames(cells) == blames
  }
}

test "what a sweep makes from lasting values outlives the passing book" {
  var ledger = Ledger.new(room), cells = List<Id>()
  ledger.is_sweeping = true
  (tenth, level) = (read(edit ledger, "0.1", 0, true), read(edit ledger, "0.7", 1))
  square = ledger.compute(:multiply, label_of(:multiply, 2), tenth, tenth).0
  expect ledger.is_passing(ledger.compute(:add, label_of(:add, 3), square, level).0)
  ledger.settle(edit cells, [], true)
  expect ledger.find(:multiply, label_of(:multiply, 2), tenth, tenth) == square
    and ledger.passing_size() == 0
}

test "the room that's made can be filled" {
  var ledger = Ledger.new(Room { lasting: 0, passing: 4, margin: 0 }), ids = List<Id>()
  for more in [3, 2, 100] {
    ledger.make_room(more)
    for _ in 0..more { ids.push(ledger.exact(wide.from_float(F64(ids.size) + 0.5))) }
    expect not ledger.is_full()
  }

  expect every at, id in ids {
    ledger.is_passing(id) and ledger.pair(id).shadow == F64(at) + 0.5
  }
}

// Two totals share every term, and each term has a lasting operand and a passing one.
test "blame is worked out in the order that it's needed, so that little is held at once" {
  var ledger = Ledger.new(room), totals: List<Id> = [zero, zero], expected = List<Id>()
  cells = List.filled_by(5, _ => read(edit ledger, "0.1", 0, true))
  for cell in cells {
    level = read(edit ledger, "0.7", 1)
    _ = ledger.compute(:divide, label_of(:divide, 2), cell, level)  // Nothing wanted uses this.
    term = ledger.compute(:multiply, label_of(:multiply, 3), cell, level).0
    for edit total in totals {
      total = ledger.compute(:add, label_of(:add, 4), total, term).0
    }

    expected.extend([level, cell, term, totals[0], totals[1]])
  }

  expect ledger.trace_back(totals) == expected
}
