// The values that a wide run has made lately, each with the operation and the operands that it came
// from. That serves twice. An operation that's repeated on the same operands is looked up and not
// done again, and blame is only worked out for the values that turn out to matter.
//
// When the ledger is full it's settled: the values that are still in use keep their blame, and the
// rest are forgotten.
import hint
import ./blame { Blame, Pair }
import ./machine { Precision }
import ./numbers { Numbers, max_small_whole }
import ./program { Arithmetic, SiteId }
import ./wide { Wide }

// An entry's number, or if it's negative, a small whole number that both precisions have exactly.
pub type Id = i32

const small_zero = -(1 << 30)
pub const zero: Id = small_zero

pub inline fn small(n: Int) -> Id? {
  if -max_small_whole <= n <= max_small_whole { i32(n + small_zero) } else { none }
}

pub inline fn small_value(id: Id) -> Int { Int(id) - small_zero }

// A site and what was done there, in one number so that they're quick to compare.
type Label = u32
const reading = 7

inline fn label(site: SiteId, action: Int) -> Label { u32(Int(site) * 8 + action) }

// `first` and `second` are entries that had this one as their newer operand, or else 0. Since
// entries are in order of age, finding a repeated run of operations reads memory in order.
data Entry {
  label: Label = reading,
  left: Id = zero,
  right: Id = zero,
  first: u32 = 0,
  second: u32 = 0,
}

inline fn Entry.is_for(self, wanted: Label, left: Id, right: Id) -> Bool {
  @label == wanted and @left == left and @right == right
}

// The first entries stand for nothing. They hold small operands while those are being worked on.
const spare_entries = 2

pub type Ledger {
  entries: List<Entry> = List.filled(spare_entries, Entry {}),
  pairs: List<Pair> = List.filled(spare_entries, Pair { ordinary: 0.0, shadow: 0.0 }),
  values: List<Wide> = List.filled(spare_entries, wide.zero),
  overflow: List<[u32; 2]> = [[0, 0]],  // by hash, the entries that their operands had no room for
  settled: List<Blame> = List.filled(spare_entries, blame.empty()),  // for the oldest entries
  capacity: Size = 0,
}

pub fn Ledger.new() -> Ledger { Ledger {} }

pub inline fn Ledger.size(self) -> Size { @entries.size }

pub inline fn Ledger.is_full(self) -> Bool { @size() >= @capacity }

// Makes room for `more` entries before it's next settled, and for `margin` beyond those.
pub fn Ledger.make_room(edit self, more: Size, margin: Size) {
  @capacity = @settled.size + more
  wanted = max(@capacity + margin - @size(), 0)
  @entries.reserve(wanted)
  @pairs.reserve(wanted)
  @values.reserve(wanted)
  buckets = 1 << (u64(more).bit_width() - min(u64(more).bit_width(), 3))
  if buckets > @overflow.size { @overflow = List.filled(buckets, [u32(0); 2]) }
}

pub inline fn Ledger.pair(self, id: Id) -> Pair {
  if id >= 0 { return @pairs[id] }
  Pair { ordinary: F64(small_value(id)), shadow: F64(small_value(id)) }
}

pub fn Ledger.value(self, id: Id) -> Wide {
  if id >= 0 { @values[id] } else { wide.from_small(small_value(id)) }
}

inline fn Ledger.push(edit self, entry: Entry, ordinary: F64, value: Wide) -> Id {
  id = i32(@entries.size)
  @entries.push(entry)
  @pairs.push(Pair { ordinary, shadow: value.to_float() })
  @values.push(value)
  id
}

// Enters a value that has no error.
pub fn Ledger.exact(edit self, value: Wide) -> Id { @push(Entry {}, value.to_float(), value) }

pub inline fn Ledger.count(edit self, n: Int) -> Id {
  small(n) else @exact(wide.from_float(F64(n)))
}

pub simd fn Ledger.read(edit self, given: Numbers, at: Size, site: SiteId) -> Id {
  if given.small_whole(at) is some(n) and small(n) is some(id) { return id }
  @push(Entry { label: label(site, reading) }, given.ordinary(at), given.wide(at))
}

inline fn Ledger.bucket(self, wanted: Label, left: Id, right: Id) -> Size {
  key = (u64(u32.wrap(left)) << 32) | u64(u32.wrap(right))
  hash = (key +% u64(wanted) *% 0x9e37_79b9_7f4a_7c15) *% 0xd6e8_feb8_6659_fd93
  Int(hash.mul_high(u64(@overflow.size)))
}

// Returns the result of this operation, if it's known.
pub inline fn Ledger.find(self, kind: Arithmetic, site: SiteId, left: Id, right: Id) -> Id? {
  wanted = label(site, Int(kind))
  newer = max(left, right)
  if newer >= 0 {
    first = @entries[newer].first
    if @entries[first].is_for(wanted, left, right) { return i32(first) }
    second = @entries[newer].second
    if second == 0 { return none }
    if @entries[second].is_for(wanted, left, right) { return i32(second) }
  } else if small_result(kind, small_value(left), small_value(right)) is some(id) {
    return id
  }

  bucket = @overflow[@bucket(wanted, left, right)]
  if @entries[bucket[0]].is_for(wanted, left, right) { return i32(bucket[0]) }
  if @entries[bucket[1]].is_for(wanted, left, right) { i32(bucket[1]) } else { none }
}

// A product of 0 and a negative number is -0, which isn't small.
inline fn small_result(kind: Arithmetic, a: Int, b: Int) -> Id? {
  match kind {
    :add => small(a + b)
    :subtract => small(a - b)
    :multiply if a * b != 0 or a + b >= 0 => small(a * b)
    else => none
  }
}

// Returns where the value is, after putting it in a spare entry if it's small.
inline fn Ledger.place(edit self, id: Id, spare: Size) -> Size {
  if id >= 0 { return id }
  @values[spare] = wide.from_small(small_value(id))
  spare
}

// Does the operation at both precisions. `find` won't know of it until it's linked.
pub inline fn Ledger.compute(edit self, kind: Arithmetic, site: SiteId, left: Id, right: Id) -> Id {
  ordinary = @pair(left).ordinary.apply(kind, @pair(right).ordinary)
  (a, b) = (@place(left, 0), @place(right, 1))
  entry = Entry { label: label(site, Int(kind)), left, right }
  @push(entry, ordinary, @values[a].apply(kind, @values[b]))
}

pub inline fn Ledger.link(edit self, id: Id) {
  Entry { label: wanted, left, right, .. } = @entries[id]
  newer = max(left, right)
  if newer >= 0 {
    edit operand = @entries[newer]
    if operand.first == 0 {
      operand.first = u32(id)
      return
    }

    if operand.second == 0 {
      operand.second = u32(id)
      return
    }
  }

  // A bucket's first entry stays, so that what's made just once can't push out what's repeated.
  at = @bucket(wanted, left, right)
  @overflow[at][Int(@overflow[at][0] != 0)] = u32(id)
}

// Returns -1, 0 or 1 as the left's wide value is less, equal or greater, or none for a NaN.
pub fn Ledger.order(self, left: Id, right: Id) -> Int? {
  hint.no_inline()
  @value(left).compare(@value(right))
}

// Shares are doubles, so they can only follow a value that's within a double's normal range.
pub inline fn Ledger.is_in_range(self, id: Id) -> Bool {
  if id < 0 { return true }
  pair = @pairs[id]
  pair.ordinary.is_finite()
    and (F64.smallest_normal() <= pair.shadow.abs() <= F64.max_value() or @values[id].kind is :zero)
}

// Returns the blame for each of these values, working it out for just the entries that led to them.
pub simd fn Ledger.blames(self, wanted: [Id]) -> List<Blame> {
  oldest = @settled.size
  var uses = List.filled(max(Int(wanted.max() else zero) + 1 - oldest, 0), u32(0))
  for id in wanted {
    if id >= oldest { uses[id - oldest] += 1 }
  }

  for at in reverse 0..uses.size {
    if uses[at] == 0 { continue }
    entry = @entries[oldest + at]
    if entry.left >= oldest { uses[entry.left - oldest] += 1 }
    if entry.right >= oldest { uses[entry.right - oldest] += 1 }
  }

  // Each entry's blame has a home until its last use. The first home stays empty.
  var homes = List.filled(uses.size, u32(0)), held: List<Blame> = [blame.empty()]
  var vacant = List<u32>(), made = blame.empty()
  for at in 0..uses.size {
    if uses[at] == 0 { continue }
    id = i32(oldest + at)
    Entry { label: done, left, right, .. } = @entries[id]
    (site, action) = (done / 8, done % 8)
    if action == reading {
      made.clear()
      made.add_rounding(site, @values[id].shortfall(@pairs[id].ordinary))
    } else {
      made.set_to_result(
        Arithmetic.all[action],
        site,
        [@pair(left), @pair(right), @pairs[id]],
        @blame_of(left, homes, held),
        @blame_of(right, homes, held),
      )
    }

    for operand in [left, right] {
      if operand < oldest { continue }
      uses[operand - oldest] -= 1
      if uses[operand - oldest] == 0 { vacant.push(homes[operand - oldest]) }
    }

    home = vacant.pop() else u32(held.size)
    if home == held.size { held.push(blame.empty()) }
    swap(edit held[home], edit made)
    homes[at] = home
  }

  wanted.map(id => @blame_of(id, homes, held))
}

inline fn Ledger.blame_of(self, id: Id, homes: [u32], held: [Blame]) -> read Blame {
  if id >= @settled.size { held[homes[id - @settled.size]] } else { @settled[max(id, 0)] }
}

// Keeps only the values in these ranges of cells, and renumbers them there.
pub fn Ledger.settle(edit self, edit cells: [Id], ranges: [(Size, Size)], keeps_blame: Bool) {
  var new_ids = List.filled(@size(), i32(0)), kept = List<Id>()
  for (start, end) in ranges {
    for id in cells[start..end] {
      if id >= 0 and new_ids[id] == 0 {
        new_ids[id] = 1
        kept.push(id)
      }
    }
  }

  kept.sort_by_int(id => id)
  old_count = kept.partition_point(id => id < @settled.size)
  var fresh = if keeps_blame {
    @blames(kept[old_count..])
  } else {
    List.filled(kept.size - old_count, blame.empty())
  }

  for at, id in kept {
    place = spare_entries + at
    new_ids[id] = i32(place)
    (@entries[place], @pairs[place], @values[place]) = (Entry {}, @pairs[id], @values[id])
    if at < old_count { @settled.swap(place, id) }
  }

  @settled.truncate(spare_entries + old_count)
  @settled.append(fresh)
  @entries.truncate(@settled.size)
  @pairs.truncate(@settled.size)
  @values.truncate(@settled.size)
  @overflow.fill([0, 0])
  for (start, end) in ranges {
    for edit id in cells[start..end] {
      if id >= 0 { id = new_ids[id] }
    }
  }
}
