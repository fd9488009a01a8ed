// The values that a wide run has made lately, each with the operation and the operands that it came
// from. That serves twice. An operation that's repeated on the same operands is looked up and not
// done again, and blame is only worked out for the values that turn out to matter.
//
// There are two books. The lasting one has what a sweep over a table makes from lasting values, and
// so is likely to make again. The passing one has the rest. Settling a book keeps the values that
// are still in use, with their blame, and forgets the others.
import hint
import ./blame { Blame, Pair }
import ./machine { Precision }
import ./numbers { Numbers, max_small_whole }
import ./program { Arithmetic, SiteId }
import ./wide { Wide }

// An entry's book and its place there, or if it's negative, a small whole number that both
// precisions have exactly. An entry's id is greater than its operands'.
pub type Id = i32

const lasting = 0
const passing = 1
const book_size = 1 << 30

inline fn book_of(id: Id) -> Size { Int(id >= book_size) }
inline fn place_of(id: Id) -> Size { Int(id) & (book_size - 1) }
pub inline fn is_passing(id: Id) -> Bool { id >= book_size }

const small_zero = -(1 << 30)
pub const zero: Id = small_zero

pub inline fn small(n: Int) -> Id? {
  if -max_small_whole <= n <= max_small_whole { i32(n + small_zero) } else { none }
}

pub inline fn small_value(id: Id) -> Int { Int(id) - small_zero }

// A label is a site and what was done there, which is an Arithmetic or one of these.
const reading = 7
const settled = 8

inline fn label(site: SiteId, action: Int) -> Int { Int(site) * 16 + action }

// `first` and `second` are entries that had this one as their newer operand, or else 0. Since
// entries are in order of age, finding a repeated run of operations reads memory in order.
// A settled entry has no operands. Its `left` is the place of its blame, and its `right` is its
// age.
data Entry { label: u32 = settled, left: Id = 0, right: Id = 0, first: Id = 0, second: Id = 0 }

inline fn Entry.is_for(self, wanted: Int, left: Id, right: Id) -> Bool {
  @label == wanted and @left == left and @right == right
}

// Only the entries that are being traced back have uses. Each has a home for its blame till then.
data Scratch { uses: u32 = 0, home: u32 = 0 }

// The first entry stands for nothing, and its value is a spare for a small operand.
type Book {
  entries: List<Entry> = [Entry {}],
  pairs: List<Pair> = [Pair { ordinary: 0.0, shadow: 0.0 }],
  values: List<Wide> = [wide.zero],
  overflow: List<[Id; 2]> = [[0, 0]],  // by hash, the entries that their operands had no room for
  blames: List<Blame> = [blame.empty()],
  scratch: List<Scratch> = [],
  capacity: Size = 0,
}

inline fn Book.bucket(self, wanted: Int, left: Id, right: Id) -> Int {
  key = (u64(u32.wrap(left)) << 32) | u64(u32.wrap(right))
  hash = (key +% u64.wrap(wanted) *% 0x9e37_79b9_7f4a_7c15) *% 0xd6e8_feb8_6659_fd93
  Int(hash.mul_high(u64(@overflow.size)))
}

inline fn Book.find(self, wanted: Int, left: Id, right: Id, newer: Id) -> Id? {
  first = @entries[place_of(newer)].first
  if @entries[place_of(first)].is_for(wanted, left, right) { return first }
  second = @entries[place_of(newer)].second
  if second == 0 { return none }
  if @entries[place_of(second)].is_for(wanted, left, right) { return second }
  @find_in_overflow(wanted, left, right)
}

inline fn Book.find_in_overflow(self, wanted: Int, left: Id, right: Id) -> Id? {
  bucket = @overflow[@bucket(wanted, left, right)]
  if @entries[place_of(bucket[0])].is_for(wanted, left, right) { return bucket[0] }
  if @entries[place_of(bucket[1])].is_for(wanted, left, right) { bucket[1] } else { none }
}

inline fn Book.link(edit self, id: Id, wanted: Int, left: Id, right: Id) {
  newer = max(left, right)
  if newer >= 0 {
    edit operand = @entries[place_of(newer)]
    if operand.first == 0 {
      operand.first = id
      return
    }

    if operand.second == 0 {
      operand.second = id
      return
    }
  }

  // A bucket's first entry stays, so that what's made just once can't push out what's repeated.
  at = @bucket(wanted, left, right)
  @overflow[at][Int(@overflow[at][0] != 0)] = id
}

fn Book.make_room(edit self, more: Size, margin: Size) {
  @capacity = @entries.size + more
  if @capacity + margin >= book_size { panic("memory runs out before a book does") }
  @entries.reserve(more + margin)
  @pairs.reserve(more + margin)
  @values.reserve(more + margin)
}

pub type Ledger {
  books: [Book; 2] = [Book {}, Book {}],
  pub is_sweeping: Bool = false,
  pub readonly traced: Size = 0,  // how many entries the last search for blame went through
}

pub fn Ledger.new() -> Ledger { Ledger {} }

pub inline fn Ledger.passing_size(self) -> Size { @books[passing].entries.size }
pub fn Ledger.lasting_size(self) -> Size { @books[lasting].entries.size }

pub inline fn Ledger.is_lasting_full(self) -> Bool {
  @books[lasting].entries.size > @books[lasting].capacity
}

pub inline fn Ledger.is_full(self) -> Bool {
  @passing_size() > @books[passing].capacity or @is_lasting_full()
}

// These make room for `more` entries before the book is full, and for `margin` beyond those.
pub fn Ledger.make_lasting_room(edit self, more: Size, margin: Size) {
  edit book = @books[lasting]
  book.make_room(more, margin)
  if book.overflow.size == 1 { book.overflow = List.filled(more / 8 + 2, [i32(0); 2]) }
}

pub fn Ledger.make_passing_room(edit self, more: Size, margin: Size) {
  edit book = @books[passing]
  book.make_room(more, margin)
  if book.overflow.size == 1 {
    book.overflow = List.filled(min(more / 4, 1024) + 2, [i32(0); 2])
  }
}

pub inline fn Ledger.pair(self, id: Id) -> Pair {
  if id >= 0 { return @books[book_of(id)].pairs[place_of(id)] }
  Pair { ordinary: F64(small_value(id)), shadow: F64(small_value(id)) }
}

pub fn Ledger.value(self, id: Id) -> Wide {
  if id >= 0 { @books[book_of(id)].values[place_of(id)] } else { wide.from_small(small_value(id)) }
}

inline fn Ledger.push(edit self, into: Size, entry: Entry, pair: Pair, value: Wide) -> Id {
  edit book = @books[into]
  id = i32(into * book_size + book.entries.size)
  book.entries.push(entry)
  book.pairs.push(pair)
  book.values.push(value)
  id
}

// Enters a value that has no blame.
pub fn Ledger.exact(edit self, value: Wide) -> Id {
  hint.no_inline()
  @push(passing, Entry {}, Pair { ordinary: value.to_float(), shadow: value.to_float() }, value)
}

pub inline fn Ledger.count(edit self, n: Int) -> Id {
  small(n) else @exact(wide.from_float(F64(n)))
}

pub simd fn Ledger.read(edit self, given: Numbers, at: Size, site: SiteId, is_lasting: Bool) -> Id {
  if given.small_whole(at) is some(n) and small(n) is some(id) { return id }
  value = given.wide(at)
  pair = Pair { ordinary: given.ordinary(at), shadow: value.to_float() }
  @push(
    if is_lasting { lasting } else { passing },
    Entry { label: u32(label(site, reading)) },
    pair,
    value,
  )
}

// Returns the result of this operation, if it's known.
pub inline fn Ledger.find(self, kind: Arithmetic, site: SiteId, left: Id, right: Id) -> Id? {
  (wanted, newer) = (label(site, Int(kind)), max(left, right))
  if 0 <= newer < book_size { return @books[lasting].find(wanted, left, right, newer) }
  if newer >= 0 { return @books[passing].find(wanted, left, right, newer) }
  small_result(kind, small_value(left), small_value(right))
    else @books[lasting].find_in_overflow(wanted, left, right)
}

// A product of 0 and a negative number is -0, which isn't small.
inline fn small_result(kind: Arithmetic, a: Int, b: Int) -> Id? {
  match kind {
    :add => small(a + b)
    :subtract => small(a - b)
    :multiply if a * b != 0 or a + b >= 0 => small(a * b)
    else => none
  }
}

// Returns an entry that has the value, after putting it in a book's spare if it's small.
inline fn Ledger.entered(edit self, id: Id, spare: Size) -> Id {
  if id >= 0 { return id }
  @books[spare].values[0] = wide.from_small(small_value(id))
  i32(spare * book_size)
}

// Does the operation at both precisions, and says if the result is within range. `find` won't know
// of one that isn't, so each time can be counted.
pub inline fn Ledger.compute(
  edit self,
  kind: Arithmetic,
  site: SiteId,
  left: Id,
  right: Id,
) -> (Id, Bool) {
  ordinary = @pair(left).ordinary.apply(kind, @pair(right).ordinary)
  (a, b) = (@entered(left, 0), @entered(right, 1))
  value = @books[book_of(a)].values[place_of(a)].apply(kind, @books[book_of(b)].values[place_of(b)])
  pair = Pair { ordinary, shadow: value.to_float() }
  is_usual = is_in_range(pair, value)

  (wanted, operands_book) = (label(site, Int(kind)), book_of(max(left, right)))
  into = if @is_sweeping { operands_book } else { passing }
  id = @push(into, Entry { label: u32(wanted), left, right }, pair, value)
  if is_usual and into == operands_book { @books[into].link(id, wanted, left, right) }
  (id, is_usual)
}

// Shares are doubles, so they can only follow a value that's within a double's normal range.
inline fn is_in_range(pair: Pair, value: Wide) -> Bool {
  pair.ordinary.is_finite()
    and (F64.smallest_normal() <= pair.shadow.abs() <= F64.max_value() or value.kind is :zero)
}

pub fn Ledger.is_in_range(self, id: Id) -> Bool { is_in_range(@pair(id), @value(id)) }

// Returns -1, 0 or 1 as the left's wide value is less, equal or greater, or none for a NaN.
pub fn Ledger.order(self, left: Id, right: Id) -> Int? { @value(left).compare(@value(right)) }

inline fn Ledger.entry(self, id: Id) -> read Entry { @books[book_of(id)].entries[place_of(id)] }
inline fn Ledger.scratch(self, id: Id) -> edit Scratch { @books[book_of(id)].scratch[place_of(id)] }
inline fn Ledger.lacks_blame(self, id: Id) -> Bool { id >= 0 and @entry(id).label != settled }

// Counts the uses of the entries that led to these, and lists them with each after its operands.
fn Ledger.trace_back(edit self, wanted: [Id]) -> List<Id> {
  for edit book in @books { book.scratch.grow_to(book.entries.size, Scratch {}) }
  var order = List<Id>(), stack = wanted.filter(id => @lacks_blame(id))
  while stack.pop() is some(id) {
    // An entry goes back on the stack with its bits flipped, to be listed after its operands.
    if id < 0 {
      order.push(~id)
      continue
    }

    @scratch(id).uses += 1
    if @scratch(id).uses > 1 { continue }
    Entry { label: done, left, right, .. } = @entry(id)
    if done % 16 == reading {
      order.push(id)
      continue
    }

    stack.push(~id)
    if @lacks_blame(right) { stack.push(right) }
    if @lacks_blame(left) { stack.push(left) }
  }

  order
}

// Returns the blame for each of these values, working it out for just the entries that led to them.
pub simd fn Ledger.blames(edit self, wanted: [Id]) -> List<Blame> {
  order = @trace_back(wanted)
  @traced = order.size
  var held = List<Blame>(), vacant = List<u32>(), made = blame.empty()
  for id in order {
    Entry { label: done, left, right, .. } = @entry(id)
    (site, action) = (done / 16, done % 16)
    if action == reading {
      made.clear()
      made.add_rounding(
        site,
        @books[book_of(id)].values[place_of(id)].shortfall(@pair(id).ordinary),
      )
    } else {
      pairs = [@pair(left), @pair(right), @pair(id)]
      made.set_to_result(
        Arithmetic.all[action],
        site,
        pairs,
        @blame_of(left, held),
        @blame_of(right, held),
      )
      @release(left, edit vacant)
      @release(right, edit vacant)
    }

    home = vacant.pop() else u32(held.size)
    if home == held.size { held.push(blame.empty()) }
    swap(edit held[home], edit made)
    @scratch(id).home = home
  }

  found = wanted.map(id => copy @blame_of(id, held))
  for id in wanted { @release(id, edit vacant) }
  found
}

inline fn Ledger.release(edit self, id: Id, edit vacant: List<u32>) {
  if not @lacks_blame(id) { return }
  edit scratch = @scratch(id)
  scratch.uses -= 1
  if scratch.uses == 0 { vacant.push(scratch.home) }
}

inline fn Ledger.blame_of(self, id: Id, held: [Blame]) -> read Blame {
  if id < 0 { return @books[lasting].blames[0] }
  entry = @entry(id)
  if entry.label == settled {
    @books[book_of(id)].blames[entry.left]
  } else {
    held[@books[book_of(id)].scratch[place_of(id)].home]
  }
}

// A value that's still in use at this many settlings is taken to be a lasting one.
const lasting_age = 3

// Keeps only the values that are in these ranges of cells, and renumbers them there. The lasting
// book is left as it is unless `is_thorough`.
pub fn Ledger.settle(
  edit self,
  edit cells: [Id],
  ranges: [(Size, Size)],
  is_thorough: Bool,
  keeps_blame: Bool,
) {
  least: Id = if is_thorough { 0 } else { book_size }
  var kept = List<Id>()
  for (start, end) in ranges {
    for id in cells[start..end] {
      if id >= least { kept.push(id) }
    }
  }

  kept.sort_by_int(id => id)
  kept.dedup()
  unblamed = kept.filter(id => keeps_blame and @lacks_blame(id))
  var fresh = @blames(unblamed).reversed(), new_ids = List<Id>()
  lasting_count = kept.partition_point(id => id < book_size)
  if is_thorough {
    @compact(lasting, kept[..lasting_count], edit fresh, edit new_ids)
  }

  @compact(passing, kept[lasting_count..], edit fresh, edit new_ids)
  for (start, end) in ranges {
    for edit id in cells[start..end] {
      if id >= least { id = new_ids[kept.partition_point(other => other < id)] }
    }
  }
}

// Moves the entries that are kept to the start of their book, or if they're old enough, to the end
// of the lasting one. `fresh` has the blame of those that lacked it, with the first at its end.
fn Ledger.compact(
  edit self,
  from: Size,
  kept: [Id],
  edit fresh: List<Blame>,
  edit new_ids: List<Id>,
) {
  var old_blames = replace(edit @books[from].blames, [blame.empty()]), size = 1
  for id in kept {
    entry = @entry(id)
    is_settled = entry.label == settled
    age = if is_settled { min(entry.right + 1, lasting_age) } else { 1 }
    to = if age == lasting_age { lasting } else { from }
    place = i32(@books[to].blames.size)
    @books[to].blames.push(
      if is_settled {
        replace(edit old_blames[entry.left], blame.empty())
      } else {
        fresh.pop() else blame.empty()
      }
    )
    (moved, pair, value) = (Entry { left: place, right: age }, @pair(id), @value(id))
    if to != from {
      new_ids.push(@push(to, moved, pair, value))
      continue
    }

    edit book = @books[from]
    (book.entries[size], book.pairs[size], book.values[size]) = (moved, pair, value)
    new_ids.push(i32(from * book_size + size))
    size += 1
  }

  edit book = @books[from]
  book.entries.truncate(size)
  book.pairs.truncate(size)
  book.values.truncate(size)
  book.overflow.fill([0, 0])
}
