// The bottom of the trie. A branch that has only a few keys keeps them in one sorted table, whose
// signatures can be tested side by side.

import masks
import ./dictionary { Id }
import ./keys { Ids, Signature, Span, crowded, end, short_id }

// A set of rows is a u64, with a bit for each.
pub const capacity = 64
const head_size = 4

pub data Row<V> { key: Span, value: V }

// Each array has an item for each row, and then some that mean nothing.
pub type Leaf<V> {
  pub readonly rows: List<Row<V>> = [],  // In ascending order of key.
  pub readonly depth: Size,              // The keys all start with the same `depth` elements.
  // The next few short ids of each key, which save a lookup from reading the keys themselves.
  heads: [[u16; head_size]; capacity] = [[0; head_size]; capacity],
  // The signatures.
  common: [u64; capacity] = [0; capacity],
  rare: [u64; capacity] = [0; capacity],
  rarest: [u16; capacity] = [0; capacity],
}

pub fn Leaf.new(depth: Size) -> Leaf<V> { Leaf { depth } }

// Returns the id that comes after the first `depth` in a row's key, or `end`.
pub inline fn Leaf.label(self, row: Int, depth: Int, ids: Ids) -> Int {
  if depth - @depth < head_size {
    short = @heads[row][depth - @depth]
    if short != crowded { return Int(short) - 1 }
  }

  ids.after(@rows[row].key, depth)
}

// Returns the row where a key is or belongs, and whether it's there. The key has `size` elements,
// and the two functions compare an id's element with the one that the key has at some depth.
pub inline fn Leaf.find(
  self,
  ids: Ids,
  size: Size,
  is_before: fn(Id, Int) -> Bool,
  is_same: fn(Id, Int) -> Bool,
) -> (Size, Bool) {
  for row in 0..capacity by 8 { @heads.prefetch(row) }

  // These rows start with the key's first `depth` elements.
  var low = 0, high = @rows.size
  if high == 0 { return (0, false) }
  for depth in @depth..size {
    if @label(low, depth, ids) == end { low += 1 }
    if high - low > 1 {
      low = first_where_not(low, high, row => is_before(@label(row, depth, ids), depth))
    }

    if low == high { return (low, false) }
    label = @label(low, depth, ids)
    if not is_same(label, depth) { return (low + Int(is_before(label, depth)), false) }
    high = first_where_not(low, high, row => @label(row, depth, ids) == label)
  }

  (low, @label(low, size, ids) == end)
}

// A binary search of a range that isn't empty, and whose passing numbers come first.
pub inline fn first_where_not(low: Int, high: Int, passes: fn(Int) -> Bool) -> Int {
  var at = low, span = high - low
  while span > 1 {
    half = span / 2
    at += half * Int(passes(at + half - 1))
    span -= half
  }

  at + Int(passes(at))
}

pub fn Leaf.insert(edit self, at: Size, take row: Row<V>, signature: Signature, ids: Ids) {
  @move_summaries(at, at + 1, @rows.size - at)
  @heads[at] = head_of(row.key, @depth, ids)
  @common[at] = signature.common
  @rare[at] = signature.rare
  @rarest[at] = short_id(signature.rarest)
  @rows.insert(at, row)
}

fn head_of(key: Span, depth: Size, ids: Ids) -> [u16; head_size] {
  var head = [u16(0); head_size]
  for k in 0..head_size { head[k] = short_id(ids.after(key, depth + k)) }
  head
}

pub fn Leaf.replace_value(edit self, at: Size, take value: V) -> V {
  replace(edit @rows[at].value, value)
}

pub fn Leaf.remove(edit self, at: Size) -> Row<V> {
  @move_summaries(at + 1, at, @rows.size - at - 1)
  @rows.remove(at)
}

fn Leaf.move_summaries(edit self, from: Size, to: Size, count: Size) {
  @heads.copy_items(from, to, count)
  @common.copy_items(from, to, count)
  @rare.copy_items(from, to, count)
  @rarest.copy_items(from, to, count)
}

// Moves the rows from `at` on into a new leaf.
pub fn Leaf.split_off(edit self, at: Size) -> Leaf<V> {
  rows = @rows.split_off(at)
  var second = Leaf {
    rows,
    depth: @depth,
    heads: @heads,
    common: @common,
    rare: @rare,
    rarest: @rarest,
  }

  second.move_summaries(at, 0, second.rows.size)
  second
}

// Moves the leaf one level down the trie. Its keys have to have the same next element.
pub fn Leaf.descend(edit self, ids: Ids) {
  @depth += 1
  for at, row in @rows { @heads[at] = head_of(row.key, @depth, ids) }
}

pub fn Leaf.into_rows(take self) -> List<Row<V>> { take @rows }

// Starts to load the signatures that a search tests first.
pub inline fn Leaf.prefetch_signatures(self, is_for_subsets: Bool, query: Signature) {
  @rows.prefetch(0)
  if query.rare == 0 {
    for row in 0..48 by 8 { @common.prefetch(row) }
  } else if is_for_subsets {
    for row in 0..capacity by 32 { @rarest.prefetch(row) }
  } else {
    for row in 0..48 by 8 { @rare.prefetch(row) }
  }
}

pub inline fn Leaf.prefetch_signature(self, row: Int) {
  @common.prefetch(row)
  @rare.prefetch(row)
}

pub inline fn Leaf.prefetch_rows(self, rows: u64) {
  // Neighbors usually share a cache line, so one of each pair is enough.
  each_bit((rows | (rows >> 1)) & 0x5555_5555_5555_5555, row => @rows.prefetch(row))
}

pub inline fn each_bit(bits: u64, visit: fn(Int)) {
  var rest = bits
  while rest != 0 {
    visit(masks.first_set_bit(rest))
    rest = masks.clear_first_set_bit(rest)
  }
}

// Returns the rows whose signatures have every bit of the query's.
pub simd fn Leaf.rows_that_may_hold(self, query: Signature) -> u64 {
  if query.rare == 0 { return @rows_where(row => query.common & ~@common[row] == 0) }
  rows = @rows_where(row => query.rare & ~@rare[row] == 0)
  if rows == 0 or query.common == 0 { return rows }
  rows & @rows_where(row => query.common & ~@common[row] == 0)
}

// Returns the rows that have no common id outside the query's.
pub simd fn Leaf.rows_that_may_fit(self, query: Signature) -> u64 {
  @rows_where(row => @common[row] & ~query.common == 0)
}

pub inline fn Leaf.rows_whose_rarest(self, passes: fn(u16) -> Bool) -> u64 {
  var rows: u64 = 0
  for short in reverse @rarest[..@rows.size] { rows = rows *% 2 +% u64(passes(short)) }
  rows
}

pub fn Leaf.common_bits(self, row: Int) -> u64 { @common[row] }
pub fn Leaf.rare_bits(self, row: Int) -> u64 { @rare[row] }

inline fn Leaf.rows_where(self, passes: fn(Int) -> Bool) -> u64 {
  var rows: u64 = 0
  for start in 0..capacity by 16 {
    if start >= @rows.size { break }
    rows |= u64(masks.bitmask_x16(k => passes(start + k))) << start
  }

  if @rows.size == capacity { rows } else { rows & ((u64(1) << @rows.size) - 1) }
}

// These definitions are for claims, and are never compiled.

// Each row's head and signature are those of its key.
pub spec fn Leaf.is_summarized(self, ids: Ids) -> Bool {
  @rows.size <= capacity and every at, row in @rows {
    row.key.start + row.key.size <= ids.size()
      and @heads[at] == head_of(row.key, @depth, ids)
      and @has_signature(at, Signature.of(ids.of(row.key)))
  }
}

spec fn Leaf.has_signature(self, at: Int, signature: Signature) -> Bool {
  @common[at] == signature.common
    and @rare[at] == signature.rare
    and @rarest[at] == short_id(signature.rarest)
}
