// The bottom of the trie. A branch that has only a few keys keeps them in one sorted table, whose
// signatures can be tested side by side.

part proofs/leaf

import masks
import ./keys {
  Ids, Signature, Span, common_of, crowded, end, fewest_ids_for, rank_of, rare_of, short_for,
  short_id,
}
import ./loops { each_bit, first_where_not_by_quarters }
import ./order {
  are_ranks, is_key, label_at, order_at, order_is_strict, order_is_transitive, precedes, rank_at,
  start_alike,
}
import ./probe { Probe }

// A set of rows is a u64, with a bit for each.
pub const capacity = 64
const head_size = 4

pub data Row<V> { key: Span, value: V }

// Each array has an item for each row, and then some that mean nothing.
pub type Leaf<V> {
  pub readonly rows: List<Row<V>> = [],  // In ascending order of key.
  pub readonly depth: Size,              // The keys all start with the same `depth` elements.
  // The next few short ids of each key, which save a lookup from reading the keys themselves.
  heads: [u64; capacity] = [0; capacity],
  // The signatures.
  common: [u64; capacity] = [0; capacity],
  rare: [u64; capacity] = [0; capacity],
  rarest: [u16; capacity] = [0; capacity],
}

pub fn Leaf.new(depth: Size) -> Leaf<V> {
  claim result.depth == depth and result.rows.size == 0

  Leaf { depth }
}

// Returns the id that comes after the first `depth` in a row's key, or `end`.
pub inline fn Leaf.label(self, row: Int, depth: Int, ids: Ids) -> Int {
  claim if @is_summarized(ids) and 0 <= row < @rows.size and depth >= @depth {
    result == label_at(@rows[row].key.ids, depth)
  }

  if depth - @depth < head_size {
    label = label_in(@heads[row], 16 * (depth - @depth))
    if label != crowded - 1 { return label }
  }

  ids.after(@rows[row].key, depth)
}

// Returns the only row that could have a key. Proofs know the key by its ids, which the code never
// works out.
internal inline fn Leaf.narrow_down<V, T: Ordered>(
  self,
  probe: Probe<T>,
  ids: Ids,
  key: ProofOnly<List<Int>>,
  ranks: ProofOnly<List<Int>>,
) -> Size? {
  spec is_for_key = probe.is_for(key, ranks)

  proved require probe.known.size == ranks.size
  proved require @is_summarized(ids) and @is_sorted(ranks) and are_ranks(ranks) and @rows.size > 0
  claim never panics
  claim terminates
  claim if result is some(row) { row < @rows.size }
  claim if is_for_key {
    every at, row in @rows { row.key.ids != key or result == at }
  }

  for row in 0..capacity by 8 { @heads.prefetch(row) }

  // These rows all start with the same `depth` elements.
  var low = 0, high = @rows.size, depth = @depth
  while high - low > 1 and depth < probe.size() {
    invariant 0 <= low < high <= @rows.size and depth >= @depth
    invariant all_start_alike(@rows, low, high, depth)
    invariant if is_for_key {
      every at, row in @rows { row.key.ids != key or low <= at < high }
    }

    proof labels_ascend(@rows, low, high, depth, ranks)
    if @label(low, depth, ids) == end { low += 1 }
    low = first_where_not_by_quarters(
      low,
      high,
      row => probe.is_after(@label(row, depth, ids), depth),
    )
    if low == high { return none }
    @rows.prefetch(low)
    label = @label(low, depth, ids)
    var last = low
    while last + 1 < high and @label(last + 1, depth, ids) == label {
      invariant low <= last < high
      invariant every at in low..last + 1 { label_at(@rows[at].key.ids, depth) == label }

      last += 1
    }

    (high, depth) = (last + 1, depth + 1)
  }

  proof labels_ascend(@rows, low, high, depth, ranks)
  low
}

// Returns the row where a key is or belongs, and whether it's there.
internal fn Leaf.find(self, key: [Int], ids: Ids, ranks: [Int]) -> (Size, Bool) {
  proved require @is_summarized(ids)
    and @is_sorted(ranks)
    and are_ranks(ranks)
    and is_key(key, ranks)
  proved require every row in @rows { start_alike(row.key.ids, key, @depth) }
  claim if result.1 {
    result.0 < @rows.size and @rows[result.0].key.ids == key
  } else {
    @has_gap_for(result.0, key, ranks)
  }

  for row in 0..capacity by 8 { @heads.prefetch(row) }
  if @rows.is_empty() { return (0, false) }

  head = head_of(n => key.get(@depth + n) else end)
  prove is_head(head, key, @depth)
  proof rows_are_on_one_side(@rows, key, ranks)

  // This is `first_where_not`, written out so that its proof can follow the calls of `compare`.
  var at = 0, span = @rows.size
  while span > 1 {
    invariant 0 <= at and span > 0 and at + span <= @rows.size
    invariant every n in 0..at { precedes(@rows[n].key.ids, key, ranks) }
    invariant every n in at + span..@rows.size { precedes(key, @rows[n].key.ids, ranks) }

    half = span / 2
    at += half * Int(@compare(at + half - 1, key, head, ids, ranks) < 0)
    span -= half
  }

  at += Int(@compare(at, key, head, ids, ranks) < 0)
  proof if at < @rows.size { order_is_strict(key, @rows[at].key.ids, ranks) }
  proof if at < @rows.size { heads_differ_somewhere(@heads[at], head) }
  (at, at < @rows.size and @heads[at] == head and @compare(at, key, head, ids, ranks) == 0)
}

// Returns a number whose sign says whether a row's key comes before or after this one.
inline fn Leaf.compare(self, row: Int, key: [Int], head: u64, ids: Ids, ranks: [Int]) -> Int {
  proved require @is_summarized(ids) and are_ranks(ranks) and 0 <= row < @rows.size
  proved require is_key(key, ranks) and is_head(head, key, @depth)
  proved require is_key(@rows[row].key.ids, ranks) and start_alike(@rows[row].key.ids, key, @depth)
  claim is_comparison(result, @rows[row].key.ids, key, ranks)

  var depth = @depth
  if @heads[row] != head and ranks.size < crowded {
    shift = (@heads[row] ^ head).trailing_zeros() & 48
    proof heads_differ_somewhere(@heads[row], head)
    proof heads_compare_keys(@heads[row], head, @rows[row].key.ids, key, depth, shift / 16, ranks)
    return rank_of(label_in(@heads[row], shift), ranks) - rank_of(label_in(head, shift), ranks)
  }

  while depth < key.size and @label(row, depth, ids) == key[depth] {
    invariant depth >= @depth and start_alike(@rows[row].key.ids, key, depth)

    depth += 1
  }

  proof labels_compare_keys(@rows[row].key.ids, key, depth, ranks)
  rank_of(@label(row, depth, ids), ranks) - rank_of(key.get(depth) else end, ranks)
}

inline fn label_in(head: u64, shift: Int) -> Int { Int(u16.wrap(head >> shift)) - 1 }

inline fn head_of(label_for: fn(Int) -> Int) -> u64 {
  claim every n in 0..head_size { lane(result, n) == short_for(label_for(n)) }

  var head: u64 = 0
  for n in 0..head_size { head |= u64(short_id(label_for(n))) << (16 * n) }
  head
}

fn Leaf.head_for(self, key: Span, ids: Ids) -> u64 {
  claim if ids.holds(key) { is_head(result, key.ids, @depth) }

  head_of(n => ids.after(key, @depth + n))
}

// Starts to load what an edit at this row moves.
pub inline fn Leaf.prefetch_from(self, at: Int) {
  for row in at..@rows.size + 8 by 8 { @prefetch_signature(row) }
  for row in at..@rows.size + 32 by 32 { @rarest.prefetch(row) }
  for row in at..@rows.size + 2 by 2 { @rows.prefetch(row) }
}

internal fn Leaf.insert(edit self, at: Size, take row: Row<V>, signature: Signature, ids: Ids) {
  proved require @is_summarized(ids) and at <= @rows.size < capacity
  proved require ids.holds(row.key) and signature.describes(row.key.ids)
  claim @is_summarized(ids) and @depth == old @depth
  claim identical(@rows, (old @rows)[..at] + [old row] + (old @rows)[at..])

  @move_summaries(at, at + 1, @rows.size - at)
  @heads[at] = @head_for(row.key, ids)
  @common[at] = signature.common
  @rare[at] = signature.rare
  @rarest[at] = short_id(signature.rarest)
  @rows.insert(at, row)
}

pub fn Leaf.replace_value(edit self, at: Size, take value: V) -> V {
  replace(edit @rows[at].value, value)
}

internal fn Leaf.remove(edit self, at: Size) -> Row<V> {
  proved require @has_summaries() and at < @rows.size
  claim @has_summaries() and @depth == old @depth
  claim identical(@rows, (old @rows).without(at)) and identical(result, (old @rows)[at])

  @prefetch_from(at)
  @move_summaries(at + 1, at, @rows.size - at - 1)
  @rows.remove(at)
}

fn Leaf.move_summaries(edit self, from: Size, to: Size, count: Size) {
  @heads.copy_items(from, to, count)
  @common.copy_items(from, to, count)
  @rare.copy_items(from, to, count)
  @rarest.copy_items(from, to, count)
}

// Moves the rows from `at` on into a new leaf.
internal fn Leaf.split_off(edit self, at: Size) -> Leaf<V> {
  proved require @has_summaries() and at <= @rows.size
  claim @has_summaries() and @depth == old @depth and identical(@rows, (old @rows)[..at])
  claim result.has_summaries()
    and result.depth == @depth
    and identical(result.rows, (old @rows)[at..])

  rows = @rows.split_off(at)
  var second = Leaf {
    rows,
    depth: @depth,
    heads: @heads,
    common: @common,
    rare: @rare,
    rarest: @rarest,
  }

  second.move_summaries(at, 0, second.rows.size)
  second
}

// Moves the leaf one level down the trie. Its keys have to have the same next element.
internal fn Leaf.descend(edit self, ids: Ids) {
  proved require @is_summarized(ids)
  claim @is_summarized(ids) and @depth == old @depth + 1 and identical(@rows, old @rows)

  @depth += 1
  for at, row in @rows {
    invariant every done in 0..at { is_head(@heads[done], @rows[done].key.ids, @depth) }

    @heads[at] = @head_for(row.key, ids)
  }
}

// Visits the keys that have a rare id.
pub inline fn Leaf.each_rare_key(self, visit: fn(Span)) {
  for at, row in @rows {
    if @rare[at] != 0 { visit(row.key) }
  }
}

pub fn Leaf.into_rows(take self) -> List<Row<V>> { take @rows }

// Starts to load the signatures that a search tests first.
pub inline fn Leaf.prefetch_signatures(self, is_for_subsets: Bool, query: Signature) {
  @rows.prefetch(0)
  if query.rare == 0 {
    for row in 0..48 by 8 { @common.prefetch(row) }
  } else if is_for_subsets {
    for row in 0..capacity by 32 { @rarest.prefetch(row) }
  } else {
    for row in 0..48 by 8 { @rare.prefetch(row) }
  }
}

pub inline fn Leaf.prefetch_signature(self, row: Int) {
  @common.prefetch(row)
  @rare.prefetch(row)
}

pub inline fn Leaf.prefetch_rows(self, rows: u64) {
  // Neighbors usually share a cache line, so one of each pair is enough.
  each_bit((rows | (rows >> 1)) & 0x5555_5555_5555_5555, row => @rows.prefetch(row))
}

// Returns the rows whose signatures have every bit of the query's.
pub simd fn Leaf.rows_that_may_hold(self, query: Signature) -> u64 {
  claim every row in 0..capacity {
    has_bit(result, row)
      == (row < @rows.size
        and query.common & ~@common_bits(row) == 0
        and query.rare & ~@rare_bits(row) == 0)
  }

  if query.rare == 0 { return @rows_where(row => query.common & ~@common[row] == 0) }
  rows = @rows_where(row => query.rare & ~@rare[row] == 0)
  if rows == 0 or query.common == 0 { return rows }
  rows & @rows_where(row => query.common & ~@common[row] == 0)
}

// Returns the rows that have no common id outside the query's.
pub simd fn Leaf.rows_that_may_fit(self, query: Signature) -> u64 {
  claim every row in 0..capacity {
    has_bit(result, row) == (row < @rows.size and @common_bits(row) & ~query.common == 0)
  }

  @rows_where(row => @common[row] & ~query.common == 0)
}

// Returns the rows whose signatures lack at most `most` of the query's ids, as far as they can
// tell.
pub simd fn Leaf.rows_that_may_nearly_hold(self, query: Signature, most: Int) -> u64 {
  claim every row in 0..capacity {
    has_bit(result, row)
      == (row < @rows.size
        and fewest_ids_for(query.common & ~@common_bits(row), query.rare & ~@rare_bits(row))
          <= most)
  }

  @rows_where(row => fewest_ids_for(query.common & ~@common[row], query.rare & ~@rare[row]) <= most)
}

// Returns the rows whose signatures show at most `most` ids outside the query's.
pub simd fn Leaf.rows_that_may_nearly_fit(self, query: Signature, most: Int) -> u64 {
  claim every row in 0..capacity {
    has_bit(result, row)
      == (row < @rows.size
        and fewest_ids_for(@common_bits(row) & ~query.common, @rare_bits(row) & ~query.rare)
          <= most)
  }

  @rows_where(row => fewest_ids_for(@common[row] & ~query.common, @rare[row] & ~query.rare) <= most)
}

// A set of short ids in 512 bits, where ids that differ by a multiple of 512 share a bit. It's
// small enough for vector instructions to look things up in.
pub type Sieve = [u8; 64]

// Returns the rows whose rarest ids have their bits in the sieve.
pub inline fn Leaf.rows_whose_rarest_is_in(self, sieve: Sieve) -> u64 {
  claim every row in 0..capacity {
    has_bit(result, row) == (row < @rows.size and is_in_sieve(@rarest_short(row), sieve))
  }

  bits: [u8; 8] = [1, 2, 4, 8, 16, 32, 64, 128]
  var rows: u64 = 0
  for start in 0..capacity by 32 {
    var byte = [u8(0); 32], bit = [u8(0); 32], kept = [u8(0); 32]
    for k in 0..32 { byte[k] = u8.wrap(@rarest[start + k] >> 3) & 63 }
    for k in 0..32 { bit[k] = u8.wrap(@rarest[start + k]) & 7 }
    for k in 0..32 { kept[k] = sieve[Int(byte[k] & 63)] & bits[Int(bit[k] & 7)] }
    prove every k in 0..32 { (kept[k] != 0) == is_in_sieve(@rarest[start + k], sieve) }
    rows |= u64(masks.bitmask_x32(k => kept[k] != 0)) << start
  }

  rows & @all_rows()
}

pub fn Leaf.rarest_short(self, row: Int) -> u16 { @rarest[row] }
pub fn Leaf.common_bits(self, row: Int) -> u64 { @common[row] }
pub fn Leaf.rare_bits(self, row: Int) -> u64 { @rare[row] }

inline fn Leaf.rows_where(self, passes: fn(Int) -> Bool) -> u64 {
  claim every row in 0..capacity { has_bit(result, row) == (row < @rows.size and passes(row)) }

  var rows: u64 = 0
  for start in 0..capacity by 16 {
    if start >= @rows.size { break }
    rows |= u64(masks.bitmask_x16(k => passes(start + k))) << start
  }

  rows & @all_rows()
}

// Returns a bit for each row.
pub inline fn Leaf.all_rows(self) -> u64 {
  claim every row in 0..capacity { has_bit(result, row) == (row < @rows.size) }

  if @rows.size == capacity { u64.max_value() } else { (u64(1) << @rows.size) - 1 }
}

// These definitions are for claims, and are never compiled.

// Each row's head and signature are those of its key.
internal spec fn Leaf.has_summaries(self) -> Bool {
  @rows.size <= capacity and every at, row in @rows {
    is_head(@heads[at], row.key.ids, @depth)
      and @common[at] == common_of(row.key.ids)
      and @rare[at] == rare_of(row.key.ids)
      and is_short_in(@rarest[at], row.key.ids)
  }
}

internal spec fn Leaf.is_summarized(self, ids: Ids) -> Bool {
  @has_summaries() and every row in @rows { ids.holds(row.key) }
}

// The rows are keys that start alike, in ascending order.
internal spec fn Leaf.is_sorted(self, ranks: [Int]) -> Bool {
  are_sorted(@rows, ranks) and all_start_alike(@rows, 0, @rows.size, @depth)
}

internal spec fn are_sorted<V>(rows: [Row<V>], ranks: [Int]) -> Bool {
  (every row in rows { is_key(row.key.ids, ranks) }) and every j in 0..rows.size {
    every i in 0..j { precedes(rows[i].key.ids, rows[j].key.ids, ranks) }
  }
}

// The key comes after the rows before `at`, and before the rest.
internal spec fn Leaf.has_gap_for(self, at: Int, key: [Int], ranks: [Int]) -> Bool {
  0 <= at <= @rows.size and every n, row in @rows {
    if n < at { precedes(row.key.ids, key, ranks) } else { precedes(key, row.key.ids, ranks) }
  }
}

// It's the short id of `end`, or of one of these ids.
internal spec fn is_short_in(short: Int, ids: [Int]) -> Bool {
  short == 0 or any id in ids { short_for(id) == short }
}

internal spec fn is_in_sieve(short: u16, sieve: Sieve) -> Bool {
  (sieve[short / 8 % 64] >> (short % 8)) & 1 == 1
}
