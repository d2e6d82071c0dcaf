// Keys as the trie sees them: runs of ids, each with a signature that rules out most comparisons.

part proofs/keys

import ./dictionary { Id }
import ./loops { first_where_not }
import ./order { are_ranks, is_key, label_at, rank_for }
import ./sets { is_subset }

// A key's place in a list that holds every key, end to end. Its elements are in ascending order.
pub data Span {
  start: Size,
  size: Size,
  ids: ProofOnly<List<Int>> = proof_only([]),  // What's there, as `Ids.holds` says.
}

// Stands for the element after a key's last. It comes before every real one.
pub const end = -1

// Returns the dictionary's rank for an id, or 0 for `end`.
pub inline fn rank_of(label: Int, ranks: [Int]) -> Int {
  if label == end { 0 } else { ranks[label] }
}

// A list of ids. They take two bytes each, until there's one that needs more.
pub type Ids { narrow: List<u16> = [], wide: List<Id> = [] }
  claim @narrow.size == 0 or @wide.size == 0

pub fn Ids.new() -> Ids {
  claim result.list().size == 0

  Ids {}
}

pub fn Ids.size(self) -> Size {
  claim result == @list().size

  @narrow.size + @wide.size
}

pub inline fn Ids.at(self, at: Int) -> Id {
  claim 0 <= at < @list().size and result == @list()[at]

  if @wide.is_empty() { @narrow[at] } else { @wide[at] }
}

// Returns the id that comes after a key's first `depth`, or `end`.
pub inline fn Ids.after(self, key: Span, depth: Int) -> Int {
  claim if @holds(key) and depth >= 0 { result == label_at(key.ids, depth) }

  if depth < key.size { @at(key.start + depth) } else { end }
}

// Visits each id of a key, with its depth.
pub inline fn Ids.each(self, key: Span, visit: fn(Int, Id)) {
  if @wide.is_empty() {
    for depth, id in @narrow[key.start..key.start + key.size] { visit(depth, id) }
  } else {
    for depth, id in @wide[key.start..key.start + key.size] { visit(depth, id) }
  }
}

// Searching a key for each of some ids beats reading it, if it's more than this many times as long.
pub const search_ratio = 16

// Searches a key that isn't empty.
pub fn Ids.has(self, key: Span, id: Int, ranks: [Int]) -> Bool {
  claim if @holds(key) and key.size > 0 and are_ranks(ranks) and is_key(key.ids, ranks) {
    result == key.ids.has(id)
  }

  @after(key, first_where_not(0, key.size, depth => ranks[@after(key, depth)] < ranks[id])) == id
}

// Whether a key has all of `count` ids, which proofs know as `wanted`. They're in ascending order
// of rank, and `nth` gives one with its rank.
internal inline fn Ids.has_all(
  self,
  key: Span,
  count: Size,
  wanted: ProofOnly<List<Int>>,
  ranks: [Int],
  nth: fn(Int) -> (Int, Int),
) -> Bool {
  spec is_ready = @holds(key)
    and are_ranks(ranks)
    and is_key(key.ids, ranks)
    and is_key(wanted, ranks)
    and wanted.size == count
    and every n, id in wanted { nth(n) == (id, ranks[id]) }

  claim if is_ready { result == is_subset(wanted, key.ids) }

  // A key that's far longer is searched, and any other is read until it's past an id that's needed.
  if key.size > count * search_ratio {
    for n in 0..count {
      invariant if is_ready {
        every at in 0..n { key.ids.has(wanted[at]) }
      }

      if not @has(key, nth(n).0, ranks) { return false }
    }

    return true
  }

  var shared = 0
  for depth in 0..key.size {
    invariant 0 <= shared <= count
    invariant if is_ready { has_merged(wanted, shared, key.ids, depth, ranks) }

    if shared >= count { return true }
    id = @at(key.start + depth)
    (needed, rank) = nth(shared)
    if ranks[id] > rank { return false }
    shared += Int(id == needed)
  }

  shared == count
}

pub inline fn Ids.prefetch(self, key: Span) {
  if @wide.is_empty() { @narrow.prefetch(key.start) } else { @wide.prefetch(key.start) }
}

pub fn Ids.add(edit self, key: [Int]) -> Span {
  claim @list() == (old self).list() + key
  claim @holds(result) and result.ids == key and result.start == (old self).list().size

  span = Span { start: @size(), size: key.size, ids: proof_only(key) }
  if @wide.is_empty() and key.all(id => id <= u16.max_value()) {
    for id in key { @narrow.push(u16(id)) }
  } else {
    for id in @narrow.take() { @wide.push(id) }
    for id in key { @wide.push(id) }
  }

  span
}

// Ids below this are *common*, and the rest are *rare*. Any numbering gives the right answers, but
// searches are fastest if the elements that most keys have come first.
pub const common_count = 64

pub data Signature {
  common: u64,  // A bit for each common id.
  rare: u64,    // A few bits for each rare id, which other ids share.
  rarest: Int,  // The largest id, or `end` if there's none.
}

pub fn Signature.of(ids: [Int]) -> Signature {
  claim result.describes(ids)

  var common: u64 = 0, rare: u64 = 0, rarest = end
  for at, id in ids {
    invariant common == common_of(ids[..at]) and rare == rare_of(ids[..at])
    invariant rarest == end or ids.has(rarest)

    proof {
      unfold common_of(ids[..at + 1])
      unfold rare_of(ids[..at + 1])
    }

    common |= common_bit(id)
    rare |= rare_bits(id)
    rarest = max(rarest, id)
  }

  Signature { common, rare, rarest }
}

inline fn common_bit(id: Int) -> u64 { u64(id < common_count) << (id & 63) }

inline fn rare_bits(id: Int) -> u64 {
  claim (result == 0) == (id < common_count)

  hash = u64.wrap(id) *% 0x9e37_79b9_7f4a_7c15
  (bit(hash >> 58) | bit(hash >> 52) | bit(hash >> 46)) *% u64(id >= common_count)
}

inline fn bit(hash: u64) -> u64 { u64(1) << Int(hash & 63) }

// It takes at least this many ids to set these bits of a signature, since a rare one sets up to
// three.
pub inline fn fewest_ids_for(common: u64, rare: u64) -> Int {
  common.count_ones() + (rare.count_ones() + 2) / 3
}

// Returns an id in two bytes. `end` is 0, and every id from 65,534 on is `crowded`.
pub inline fn short_id(id: Int) -> u16 { u16(min(id + 1, crowded)) }

pub const crowded = 0xffff

// These definitions are for claims, and are never compiled.

internal spec fn Ids.list(self) -> [Int] {
  if @wide.size == 0 { @narrow.map(id => Int(id)) } else { @wide.map(id => Int(id)) }
}

internal spec fn Ids.holds(self, key: Span) -> Bool {
  key.start + key.size <= @list().size and key.ids == @list()[key.start..key.start + key.size]
}

internal spec fn Signature.describes(self, ids: [Int]) -> Bool {
  @common == common_of(ids) and @rare == rare_of(ids) and (@rarest == end or ids.has(@rarest))
}

internal spec fn common_of(ids: [Int]) -> u64 {
  opaque

  last = ids.last() else return 0
  common_of(ids[..ids.size - 1]) | common_bit_for(last)
}

internal spec fn rare_of(ids: [Int]) -> u64 {
  opaque

  last = ids.last() else return 0
  rare_of(ids[..ids.size - 1]) | rare_bits_for(last)
}

// A proof's numbers have no limit, and code's do. An importer's proofs don't assume that one fits,
// so these two also give bits for the ids that no program can hold.
spec fn common_bit_for(id: Int) -> u64 {
  if fits_int(id) { common_bit(id) } else { 0 }
}

spec fn rare_bits_for(id: Int) -> u64 {
  if fits_int(id) { rare_bits(id) } else { u64(id >= common_count) }
}

spec fn fits_int(number: Int) -> Bool { Int.min_value() <= number <= Int.max_value() }

// How many of the first key's ids the second has.
internal spec fn count_shared(a: [Int], b: [Int]) -> Int { a.count(id => b.has(id)) }

internal spec fn short_for(id: Int) -> Int { min(id + 1, crowded) }

// A merge has read `depth` ids of the outer key, and found the inner key's first `shared` there.
spec fn has_merged(inner: [Int], shared: Int, outer: [Int], depth: Int, ranks: [Int]) -> Bool {
  0 <= shared <= inner.size
    and (every at in 0..shared { outer.has(inner[at]) })
    and if shared < inner.size and is_subset(inner, outer) {
      every at, id in outer {
        at >= depth or rank_for(id, ranks) < rank_for(inner[shared], ranks)
      }
    }
}
