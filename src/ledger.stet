// The values that a wide run has made lately, each with the operation and the operands that it came
// from. That serves twice. An operation that's repeated on the same operands is looked up and not
// done again, and blame is only worked out for the values that turn out to matter.
//
// There are two books. The lasting one has what a sweep over a table makes from lasting values, and
// so is likely to make again. The passing one has the rest. Settling a book keeps the values that
// are still in use, with their blame, and forgets the others.
import ./blame { Blame }
import ./effects { Pair }
import ./machine { Precision }
import ./numbers { Numbers, max_small_whole }
import ./program { Arithmetic, SiteId, Test, all_arithmetic }
import ./rounding { double_of }
import ./wide { Wide }

// An entry's place, or if it's negative, a small whole number that both precisions have exactly.
// An entry's id is greater than its operands'.
pub type Id = i32

const small_zero = -(1 << 30)
pub const zero: Id = small_zero

pub inline fn small(n: Int) -> Id? {
  if -max_small_whole <= n <= max_small_whole { i32(n + small_zero) } else { none }
}

pub inline fn small_value(id: Id) -> Int { Int(id) - small_zero }

// A label is a site and what was done there, which is one of these or else an Arithmetic.
const settled = 0
const reading = 1
const arithmetic = 2
const actions = 32

expect arithmetic + all_arithmetic.size <= actions

inline fn label(site: SiteId, action: Int) -> u32 { u32(Int(site) * actions + action) }

pub inline fn label_of(kind: Arithmetic, site: SiteId) -> u32 {
  label(site, arithmetic + kind.number())
}

// `first` and `second` are entries that had this one as their newer operand, or else 0. Since
// entries are in order of age, finding a repeated run of operations reads memory in order.
// A reading's operands are entry 0, which stands for nothing. A settled entry has no operands. Its
// `left` is the place of its blame, and its `right` is its age.
data Entry { label: u32 = settled, left: Id = 0, right: Id = 0, first: Id = 0, second: Id = 0 }

inline fn Entry.is_for(self, wanted: u32, left: Id, right: Id) -> Bool {
  @label == wanted and @left == left and @right == right
}

// Only the entries that are being traced back have uses. Each has a home for its blame till then.
data Scratch { uses: u32 = 0, home: u32 = 0 }

// This many homes are enough for a few columns of a batch. Without them, a loop that settles often
// would spend much of its time allocating.
const max_homes = 256

// The entries from `start` to `end`. It's full at `limit`, though there's a margin beyond that.
type Book {
  start: Size,
  end: Size,
  limit: Size,
  overflow: List<[Id; 2]>,  // by hash, the entries that their operands had no room for
  blames: List<Blame> = [blame.empty()],
}

fn Book.new(start: Size, room: Size, buckets: Size) -> Book {
  Book { start, end: start, limit: start + room, overflow: List.filled(buckets + 1, [i32(0); 2]) }
}

spec fn Book.is_within(self, size: Int) -> Bool {
  @start <= @end and @blames.size <= 1 + min(@end - @start, size) and @overflow.size <= size
}

inline fn Book.bucket(self, wanted: u32, left: Id, right: Id) -> Int {
  key = (u64(u32.wrap(left)) << 32) | u64(u32.wrap(right))
  hash = (key +% u64(wanted) *% 0x9e37_79b9_7f4a_7c15) *% 0xd6e8_feb8_6659_fd93
  Int(hash.mul_high(u64(@overflow.size)))
}

// The first entries stand for nothing, but hold the wide values of small operands. The commonest
// are always there, and there's a spare for any other on each side.
const ready_wholes = 17
pub const spare_entries = ready_wholes + 2

// How many entries each book takes before it's full, and how many more it may be given after that.
// A blame can be ten times the size of an entry, so the lasting book has less room for those.
pub data Room { lasting: Size, passing: Size, margin: Size, blames: Size = 0 }

// The lists start as zeros, which take no memory until they're used.
pub type Ledger {
  entries: List<Entry>,
  pairs: List<Pair>,
  values: List<Wide>,
  scratch: List<Scratch> = [],
  homes: List<Blame> = [],  // kept from the last search for blame, only for their memory
  lasting: Book,
  passing: Book,
  pub readonly margin: Size,
  pub readonly blame_room: Size,
  pub is_sweeping: Bool = false,
  pub readonly traced: Size = 0,  // how many entries the last search for blame went through
}
  // The double that's kept beside a wide value is never stale.
  claim @pairs.size == @values.size
  claim every at in 0..@values.size { identical(@pairs[at].shadow, double_of(@values[at])) }
  // Nothing that it keeps is longer than its list of entries, but for one empty blame in each book.
  claim @values.size == @entries.size and @scratch.size <= @entries.size
  claim @lasting.is_within(@entries.size) and @passing.is_within(@entries.size)
  // The lasting book keeps a blame after its value is last used, but only so many.
  claim @lasting.blames.size <= 1 + @blame_room
  claim @homes.size <= max_homes

pub fn Ledger.new(room: Room) -> Ledger {
  claim result.passing_start() == spare_entries + room.lasting + room.margin
  claim result.size() == result.passing_start() + room.passing + room.margin
    and result.margin == room.margin
  claim result.blame_room == room.blames
    and result.lasting_blames() == 0
    and result.passing_blames() == 0

  start = spare_entries + room.lasting + room.margin
  size = start + room.passing + room.margin
  var pairs = List.filled(size, Pair { ordinary: 0.0, shadow: 0.0 })
  var values = List.filled(size, wide.zero)
  proof unfold double_of(wide.zero)
  for n in 0..ready_wholes { pairs[n].shadow = values[n].set_small(i32(n)) }
  Ledger {
    entries: List.filled(size, Entry {}),
    pairs,
    values,
    lasting: Book.new(spare_entries, room.lasting, room.lasting / 8),
    passing: Book.new(start, room.passing, min(room.passing / 4, 1024)),
    margin: room.margin,
    blame_room: room.blames,
  }
}

// How many entries it has memory for.
pub fn Ledger.size(self) -> Size { @entries.size }

// How many values each book has the blame for.
pub fn Ledger.lasting_blames(self) -> Int { @lasting.blames.size - 1 }
pub fn Ledger.passing_blames(self) -> Int { @passing.blames.size - 1 }

// Returns false if only a renewal would let another settled value become a lasting one.
pub fn Ledger.has_lasting_room(self) -> Bool {
  not @is_lasting_full() and @lasting_blames() < @blame_room
}

pub fn Ledger.passing_start(self) -> Size { @passing.start }
pub inline fn Ledger.is_passing(self, id: Id) -> Bool { id >= @passing.start }
pub inline fn Ledger.passing_size(self) -> Size { @passing.end - @passing.start }
pub fn Ledger.lasting_room(self) -> Size { @lasting.limit - @lasting.start }
pub inline fn Ledger.is_lasting_full(self) -> Bool { @lasting.end > @lasting.limit }
pub inline fn Ledger.is_full(self) -> Bool { @passing.end > @passing.limit or @is_lasting_full() }

// Returns how many more entries can be made before the passing book, or either, is full.
pub inline fn Ledger.spare_room(self, counts_lasting: Bool) -> Int {
  passing = @passing.limit - @passing.end
  if counts_lasting { min(passing, @lasting.limit - @lasting.end) } else { passing }
}

// Sees that the passing book can take this many more entries before it's full.
pub fn Ledger.make_room(edit self, more: Size) {
  claim @spare_room(false) >= more
  claim @size() <= max(old @size(), @passing_start() + @passing_size() + more + more / 4 + @margin)

  if @passing.end + more <= @passing.limit { return }
  @passing.limit = @passing.end + more + more / 4
  size = @passing.limit + @margin
  @entries.grow_to(size, Entry {})
  @pairs.grow_to(size, Pair { ordinary: 0.0, shadow: 0.0 })
  proof unfold double_of(wide.zero)
  @values.grow_to(size, wide.zero)
}

pub inline fn Ledger.pair(self, id: Id) -> Pair {
  claim identical(result.shadow, double_of(@value(id)))

  if id >= 0 { return @pairs[id] }
  Pair { ordinary: F64(small_value(id)), shadow: F64(small_value(id)) }
}

pub fn Ledger.value(self, id: Id) -> Wide {
  if id >= 0 { @values[id] } else { wide.from_float(F64(small_value(id))) }
}

inline fn Ledger.new_place(edit self, is_lasting: Bool) -> Size {
  if not is_lasting {
    @passing.end += 1
    return @passing.end - 1
  }

  if @lasting.end == @passing.start { panic("the margin is enough") }
  @lasting.end += 1
  @lasting.end - 1
}

// Enters a value that has no blame.
pub fn Ledger.exact(edit self, value: Wide) -> Id {
  at = @new_place(false)
  (@entries[at], @values[at]) = (Entry {}, value)
  @pairs[at] = Pair { ordinary: value.to_float(), shadow: value.to_float() }
  i32(at)
}

pub inline fn Ledger.count(edit self, n: Int) -> Id {
  small(n) else @exact(wide.from_float(F64(n)))
}

pub inline fn Ledger.read(
  edit self,
  given: Numbers,
  index: Size,
  site: SiteId,
  is_lasting: Bool,
) -> Id {
  if given.small_whole(index) is some(n) and small(n) is some(id) { return id }
  at = @new_place(is_lasting)
  @entries[at] = Entry { label: label(site, reading) }
  @pairs[at] = Pair {
    ordinary: given.ordinary(index),
    shadow: given.read_into(edit @values[at], index),
  }

  i32(at)
}

// Returns the result of this operation, if it's known.
pub inline fn Ledger.find(self, kind: Arithmetic, wanted: u32, left: Id, right: Id) -> Id? {
  newer = max(left, right)
  if newer >= 0 {
    first = @entries[newer].first
    if @entries[first].is_for(wanted, left, right) { return first }
    second = @entries[newer].second
    if second == 0 { return none }
    if @entries[second].is_for(wanted, left, right) { return second }
  } else if small_result(kind, small_value(left), small_value(right)) is some(id) {
    return id
  }

  book = if @is_passing(newer) { @passing } else { @lasting }
  bucket = book.overflow[book.bucket(wanted, left, right)]
  if @entries[bucket[0]].is_for(wanted, left, right) { return bucket[0] }
  if @entries[bucket[1]].is_for(wanted, left, right) { bucket[1] } else { none }
}

// A product of 0 and a negative number is -0, which isn't small.
inline fn small_result(kind: Arithmetic, a: Int, b: Int) -> Id? {
  match kind {
    :add => small(a + b)
    :subtract => small(a - b)
    :multiply if a * b != 0 or a + b >= 0 => small(a * b)
    else => none
  }
}

inline fn Ledger.link(edit self, id: Id, wanted: u32, left: Id, right: Id) {
  newer = max(left, right)
  if newer >= 0 {
    edit operand = @entries[newer]
    if operand.first == 0 {
      operand.first = id
      return
    }

    if operand.second == 0 {
      operand.second = id
      return
    }
  }

  // A bucket's first entry stays, so that what's made just once can't push out what's repeated.
  edit book = if @is_passing(newer) { @passing } else { @lasting }
  at = book.bucket(wanted, left, right)
  book.overflow[at][Int(book.overflow[at][0] != 0)] = id
}

// Returns where an operand's wide value is, after putting it in a spare if it's small, and returns
// its ordinary value.
inline fn Ledger.operand(edit self, id: Id, side: Size) -> (Size, F64) {
  if id >= 0 { return (id, @pairs[id].ordinary) }
  n = small_value(id)
  if 0 <= n < ready_wholes { return (n, F64(n)) }
  @pairs[ready_wholes + side].shadow = @values[ready_wholes + side].set_small(i32(n))
  (ready_wholes + side, F64(n))
}

// Does the operation at both precisions, and says if the result is within range. `find` won't know
// of one that isn't, so each time can be counted.
pub inline fn Ledger.compute(
  edit self,
  kind: Arithmetic,
  wanted: u32,
  left: Id,
  right: Id,
) -> (Id, Bool) {
  has_lasting_operands = not @is_passing(max(left, right))
  at = @new_place(has_lasting_operands and @is_sweeping)
  id = i32(at)
  @entries[at] = Entry { label: wanted, left, right }
  ((a, x), (b, y)) = (@operand(left, 0), @operand(right, 1))
  pair = Pair {
    ordinary: x.apply(kind, y),
    shadow: work_out(kind, edit @values[at..], @values[..at], a, b),
  }

  @pairs[at] = pair
  is_usual = is_in_range(pair, @values[at])
  if is_usual and (@is_sweeping or not has_lasting_operands) { @link(id, wanted, left, right) }
  (id, is_usual)
}

// Sets the first of the later values, and returns the double that's nearest to it.
inline fn work_out(kind: Arithmetic, edit later: [Wide], earlier: [Wide], a: Size, b: Size) -> F64 {
  claim rounding.is_result(later[0], kind, earlier[a], earlier[b])
  claim identical(result, double_of(later[0]))
  claim every at in 1..later.size { later[at] == (old later)[at] }

  edit result = later[0]
  (left, right) = (earlier[a], earlier[b])
  match kind {
    :add | :subtract => result.set_sum(left, right, right.is_negative != (kind is :subtract))
    :multiply => result.set_product(left, right)
    :divide => result.set_quotient(left, right)
    :sqrt => result.set_root(left)
    :negate | :abs | :call(_, _) => result.set(left.apply(kind, right))
  }
}

// Shares are doubles, so they can only follow a value that's within a double's normal range.
inline fn is_in_range(pair: Pair, value: Wide) -> Bool {
  pair.ordinary.is_finite()
    and (F64.smallest_normal() <= pair.shadow.abs() <= F64.max_value() or value.kind is :zero)
}

pub fn Ledger.is_in_range(self, id: Id) -> Bool { is_in_range(@pair(id), @value(id)) }

// Returns -1, 0 or 1 as the left's wide value counts as less, equal or greater, or none for a NaN.
pub fn Ledger.order(self, left: Id, right: Id, choice: Test) -> Int? {
  claim result == @value(left).order(@value(right), choice)

  if left < 0 and left == right { 0 } else { @value(left).order(@value(right), choice) }
}

inline fn Ledger.lacks_blame(self, id: Id) -> Bool { id >= 0 and @entries[id].label != settled }

// Counts the uses of the entries that led to these, and lists them with each after its operands.
//
// Each one's blame is held until its last use, so the order decides how many are held at once. The
// passing ones go in the order that they were made. Following one total back at a time would hold
// every term that it shares with another. A lasting one may be far older than its first use, and so
// waits until then.
fn Ledger.trace_back(edit self, wanted: [Id]) -> List<Id> {
  if @scratch.size < @entries.size { @scratch = List.filled(@entries.size, Scratch {}) }
  var order = List<Id>(), stack = List<Id>()
  for id in reverse @passing_sources(wanted) {
    Entry { left, right, .. } = @entries[id]
    @use_if_lasting(left, edit order, edit stack)
    @use_if_lasting(right, edit order, edit stack)
    order.push(id)
  }

  for id in wanted { @use_if_lasting(id, edit order, edit stack) }
  order
}

// Returns true if this is the entry's first use.
inline fn Ledger.count_use(edit self, id: Id) -> Bool {
  @scratch[id].uses += 1
  @scratch[id].uses == 1
}

// Counts the uses of the passing entries that led to these, and lists them with the latest first.
inline fn Ledger.passing_sources(edit self, wanted: [Id]) -> List<Id> {
  var found = List<Id>(), unlisted = 0
  for id in wanted { unlisted += Int(@use_if_passing(id)) }
  for at in reverse @passing.start..max((wanted.max() else 0) + 1, @passing.start) {
    if unlisted == 0 { break }
    if @scratch[at].uses == 0 { continue }
    found.push(i32(at))
    Entry { left, right, .. } = @entries[at]
    unlisted += Int(@use_if_passing(left)) + Int(@use_if_passing(right)) - 1
  }

  found
}

// Returns true if it's the first use of a passing entry that lacks blame.
inline fn Ledger.use_if_passing(edit self, id: Id) -> Bool {
  @is_passing(id) and @lacks_blame(id) and @count_use(id)
}

// At the first use of a lasting entry that lacks blame, this lists what led to it, and then it.
inline fn Ledger.use_if_lasting(edit self, used: Id, edit order: List<Id>, edit stack: List<Id>) {
  if @is_passing(used) or not @lacks_blame(used) or not @count_use(used) { return }
  @stack_operands(used, edit stack)
  while stack.pop() is some(id) {
    decreases (@scratch.count(each => each.uses == 0), stack.size)

    if id < 0 { order.push(~id) } else if @count_use(id) { @stack_operands(id, edit stack) }
  }
}

// The entry goes under them with its bits flipped, to be listed after them.
inline fn Ledger.stack_operands(self, id: Id, edit stack: List<Id>) {
  Entry { left, right, .. } = @entries[id]
  stack.push(~id)
  if @lacks_blame(right) { stack.push(right) }
  if @lacks_blame(left) { stack.push(left) }
}

// Returns the blame for each of these values, working it out for just the entries that led to them.
pub simd fn Ledger.blames(edit self, wanted: [Id]) -> List<Blame> {
  order = @trace_back(wanted)
  @traced = order.size
  var held = replace(edit @homes, []), made = blame.empty()
  var vacant = List.filled_by(held.size, home => u32(held.size - 1 - home))
  for id in order {
    Entry { label: done, left, right, .. } = @entries[id]
    (site, action) = (done / actions, done % actions)
    if action == reading {
      made.reset(@pairs[id].shadow)
      made.add_rounding(site, @values[id].shortfall(@pairs[id].ordinary))
    } else {
      kind = all_arithmetic[action - arithmetic]
      pairs = [@pair(left), @pair(right), @pairs[id]]
      effect = effects.of(kind, site, pairs, () => (@value(left), @values[id]))
      made.set_to_result(site, effect, @blame_of(left, held), @blame_of(right, held))
      @release(left, edit vacant)
      @release(right, edit vacant)
    }

    home = vacant.pop() else u32(held.size)
    if home == held.size { held.push(blame.empty()) }
    swap(edit held[home], edit made)
    @scratch[id].home = home
  }

  found = wanted.map(id => copy @blame_of(id, held))
  for id in wanted { @release(id, edit vacant) }
  @homes = List.filled_by(min(held.size, max_homes), at => replace(edit held[at], blame.empty()))
  found
}

inline fn Ledger.release(edit self, id: Id, edit vacant: List<u32>) {
  if not @lacks_blame(id) { return }
  edit scratch = @scratch[id]
  scratch.uses -= 1
  if scratch.uses == 0 { vacant.push(scratch.home) }
}

inline fn Ledger.blame_of(self, id: Id, held: [Blame]) -> read Blame {
  if id < 0 { return @lasting.blames[0] }
  if @entries[id].label != settled { return held[@scratch[id].home] }
  if @is_passing(id) {
    @passing.blames[@entries[id].left]
  } else {
    @lasting.blames[@entries[id].left]
  }
}

// Where a runner keeps the ids that it may still use.
pub type Ranges = [(Size, Size)]

pub spec fn span(ranges: Ranges) -> Int { ranges.sum(((start, end)) => end - start) }

pub fn cells_in(ranges: Ranges) -> Int {
  claim result == span(ranges)

  ranges.sum(((start, end)) => end - start)
}

// Lists the ids in use, from `least` up, in order and once each.
pub simd fn in_use(cells: [Id], ranges: Ranges, least: Id) -> List<Id> {
  claim result.size <= span(ranges)

  var kept = List<Id>()
  for at, (start, end) in ranges {
    invariant kept.size <= span(ranges[..at])

    list_ids(edit kept, cells[start..end], least)
  }

  kept.sort_by_int(id => id)
  kept.dedup()
  kept
}

inline fn list_ids(edit kept: List<Id>, cells: [Id], least: Id) {
  claim kept.size <= old kept.size + cells.size

  for from in 0..cells.size by 64 {
    invariant kept.size <= old kept.size + min(from, cells.size)

    block = cells[from..min(from + 64, cells.size)]
    if (block.max() else zero) >= least { kept.append(block.filter(id => id >= least)) }
  }
}

simd fn renumber(edit cells: [Id], ranges: Ranges, kept: [Id], new_ids: [Id]) {
  least = kept.first() else return
  for (start, end) in ranges {
    for from in start..end by 64 {
      edit block = cells[from..min(from + 64, end)]
      if (block.max() else zero) < least { continue }
      for edit id in block {
        if id >= least { id = new_ids[kept.partition_point(other => other < id)] }
      }
    }
  }
}

inline fn Ledger.keep(
  edit self,
  is_lasting: Bool,
  age: Id,
  pair: Pair,
  value: Wide,
  take its_blame: Blame,
) -> Id {
  proved require identical(pair.shadow, double_of(value))
  proved require not is_lasting or @lasting_blames() < @blame_room

  at = @new_place(is_lasting)
  edit book = if is_lasting { @lasting } else { @passing }
  place = i32(book.blames.size)
  book.blames.push(its_blame)
  (@entries[at], @pairs[at], @values[at]) = (Entry { left: place, right: age }, pair, value)
  i32(at)
}

// A value that's still in use at this many settlings is taken to be a lasting one.
const lasting_age = 3

// Empties the passing book of all but the values that are in use, and renumbers those.
pub fn Ledger.settle(edit self, edit cells: [Id], ranges: Ranges, keeps_blame: Bool) {
  claim @passing_blames() <= @passing_size() <= span(ranges)

  kept = in_use(cells, ranges, i32(@passing.start))
  var fresh = if keeps_blame { @blames(kept.filter(id => @lacks_blame(id))) } else { [] }
  fresh.reverse()
  var earlier = replace(edit @passing.blames, [blame.empty()]), new_ids = List<Id>()
  @passing.end = @passing.start
  @passing.overflow.fill([0, 0])
  for id in kept {
    (entry, pair, value) = (@entries[id], @pairs[id], @values[id])
    (age, its_blame) = if entry.label == settled {
      (entry.right + 1, replace(edit earlier[entry.left], blame.empty()))
    } else {
      (1, fresh.pop() else blame.empty())
    }

    new_ids.push(
      @keep(
        age >= lasting_age and @has_lasting_room(),
        i32(min(age, lasting_age)),
        pair,
        value,
        its_blame,
      )
    )
  }

  renumber(edit cells, ranges, kept, new_ids)
}

// Returns a new ledger with just the values `kept`, as lasting ones, and renumbers the cells for
// it. They have no blame if `blames` is empty.
pub fn Ledger.renewed(
  self,
  edit cells: [Id],
  ranges: Ranges,
  kept: [Id],
  take blames: List<Blame>,
  room: Room,
) -> Ledger {
  claim result.passing_start() == spare_entries + room.lasting + kept.size + room.margin
  claim result.size() == result.passing_start() + room.passing + room.margin
    and result.margin == room.margin
  claim result.blame_room == room.blames + kept.size and result.passing_blames() == 0

  var renewed =
    Ledger.new(Room { ..room, lasting: room.lasting + kept.size, blames: room.blames + kept.size })
  renewed.is_sweeping = @is_sweeping
  blames.reverse()
  new_ids =
    kept.map(id => renewed.keep(true, 0, @pairs[id], @values[id], blames.pop() else blame.empty()))
  renumber(edit cells, ranges, kept, new_ids)
  renewed
}
