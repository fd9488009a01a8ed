// Makes up hulls. The same number always gives the same hull.
import random { Rng }
import ./hull { Hull }
import ./syntax { Quantity }

const stations = 21
const waterlines = 11

// The higher a fullness, the longer the hull keeps its whole breadth: toward the ends for a
// waterline, and toward the keel for a section. The transom is the stern's share of the beam.
table Family | waterline_fullness: F64 | section_fullness: F64 | transom: F64 {
  wigley     | 2.0                     | 2.0                   | 0.0
  tanker     | 6.0                     | 9.0                   | 0.3
  trawler    | 2.6                     | 1.4                   | 0.55
  barge      | 14.0                    | 30.0                  | 0.9
}

fn between(edit rng: Rng, low: F64, high: F64) -> F64 { low + (high - low) * rng.float() }

fn listed(numbers: [F64]) -> Text { "[{numbers.map(number => number.to_fixed(4)).join(", ")}]" }

// Returns the text of a hull file, with lengths in metres.
pub fn drawing(number: Int) -> Text {
  var rng = random.new(number)
  family = Family.all[number.floor_mod(Family.all.size)]
  length = between(edit rng, 30.0, 300.0).round_to(2)
  beam = (length / between(edit rng, 5.0, 8.0)).round_to(2)
  draught = (beam / between(edit rng, 2.4, 3.4)).round_to(2)
  kg = (draught * between(edit rng, 0.8, 1.1)).round_to(2)
  bow = family.waterline_fullness * between(edit rng, 0.8, 1.1)
  stern = family.waterline_fullness * between(edit rng, 0.9, 1.3)
  bilge = family.section_fullness * between(edit rng, 0.8, 1.25)

  along = List.filled_by(stations, i => F64(i) / F64(stations - 1))
  up = List.filled_by(waterlines, j => F64(j) / F64(waterlines - 1))
  var rows = ""
  for share in along {
    from_middle = 2.0 * share - 1.0
    narrowing = if share < 0.5 {
      (1.0 - family.transom) * (-from_middle).pow(stern)
    } else {
      from_middle.pow(bow)
    }

    half_breadth = beam / 2.0 * (1.0 - narrowing)
    rows.add("  {listed(up.map(height => half_breadth * (1.0 - (1.0 - height).pow(bilge))))},\n")
  }

  """
    # Made-up hull {number}, of the {family.name} family. Lengths are in metres.
    length = {length.to_fixed(2)}
    beam = {beam.to_fixed(2)}
    draught = {draught.to_fixed(2)}
    kg = {kg.to_fixed(2)}  # the center of gravity, above the keel
    # Stations, forward of the stern
    table x = {listed(along.map(share => share * length))}
    # Waterlines, above the keel
    table z = {listed(up.map(share => share * draught))}
    # Half-breadths, by station and waterline
    table y = [
    {rows}]

    """
}

pub fn made_up(number: Int) -> Hull {
  hull.parse(drawing(number)) catch e { panic("a made-up hull can't be read: {e.message}") }
}

// A number or a table that's written in whole numbers may be a count or a multiplier, and is left
// as it is. No scale would change one that's all zeros.
pub fn is_rescaled(quantity: Quantity) -> Bool {
  not quantity.numbers.is_whole and quantity.numbers.unscaled.any(number => number != 0.0)
}

// Returns the same shape at a slightly different scale. Numbers that were nearly equal stay so, but
// every rounding falls differently.
pub fn sister(model: Hull, number: Int) -> Hull {
  var rng = random.new(number), scaled = copy model
  scale = between(edit rng, 0.95, 1.05)
  for name, quantity in model.quantities {
    if not is_rescaled(quantity) { continue }
    scaled.quantities[name] = Quantity { ..quantity, numbers: quantity.numbers.scaled(scale) }
  }

  scaled
}

test "a sister ship keeps her proportions and her counts" (number: Int) {
  quantities = sister(hull.parse("decks = 3  beam = 8.0  table y = [4, 2.0]"), number).quantities
  beam = quantities["beam"].numbers.ordinary(0)
  expect quantities["decks"].numbers.list() == [3.0] and 7.6 <= beam <= 8.4 and beam != 8.0
  expect quantities["y"].numbers.list() == [beam / 2.0, beam / 4.0]
}

test "a made-up hull widens from its keel, and is as broad as its beam" (number: Int) {
  quantities = made_up(number).quantities
  expect quantities["y"].shape == [stations, waterlines]
  breadths = quantities["y"].numbers.list()
  for section in breadths.chunks(waterlines) {
    expect section[0] == 0.0 and (every j in 1..waterlines { section[j - 1] <= section[j] })
  }

  expect breadths.max_by(y => y) == quantities["beam"].numbers.ordinary(0) / 2.0
  expect quantities["x"].numbers.ordinary(stations - 1) == quantities["length"].numbers.ordinary(0)
}
