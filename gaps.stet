// Measures a key's *gap* from a query, for the near searches. It's the number of the key's elements
// that the query lacks if the goal is subsets, and the other way round if it's supersets.

part proofs/gaps

import ./bit_sets { is_in_words }
import ./dictionary { Id, unknown }
import ./keys {
  Ids, Signature, Span, count_shared, fewest_ids_for, rank_of, search_ratio, sharing_is_mutual,
  signatures_undercount,
}
import ./leaf { Leaf, capacity }
import ./order { are_ranks, is_key, rank_at, rank_for }
import ./search { Goal, count_up_to }

internal type Query {
  internal readonly goal: Goal,
  internal readonly unknowns: Size,    // How many of its elements no key has.
  internal readonly ids: List<Int>,    // Of the others, in ascending order of element.
  ranks: List<Int>,                    // Theirs.
  internal readonly all_ranks: [Int],  // The dictionary's.
  members: List<u64>,                  // A bit for each of its ids.
  signature: Signature,
}
  claim are_ranks(@all_ranks) and is_key(@ids, @all_ranks) and @signature.describes(@ids)
  claim @ranks.size == @ids.size and every at, id in @ids { @ranks[at] == rank_for(id, @all_ranks) }
  claim every id: Id { is_in_words(@members, id) == @ids.has(id) }

// `found` has the id of each different element, or `unknown`, in ascending order of element.
internal fn Query.new(goal: Goal, found: [Int], all_ranks: [Int]) -> Query {
  from all_ranks

  proved require are_ranks(all_ranks) and is_key(known_among(found), all_ranks)
  claim result.goal == goal and result.is_made_from(found, all_ranks)

  ids = found.filter(id => id != unknown)
  Query {
    goal,
    unknowns: found.size - ids.size,
    ids,
    ranks: ids.map(id => all_ranks[id]),
    all_ranks,
    members: bits_for(ids),
    signature: Signature.of(ids),
  }
}

fn bits_for(ids: [Int]) -> List<u64> {
  proved require every id in ids { id >= 0 }
  claim every id: Id { is_in_words(result, id) == ids.has(id) }

  var words = bit_sets.with_room_for(ids.max() else 0)
  for id in ids { bit_sets.add(edit words, id) }

  words
}

// Returns how many of its ids come no later than a label, given that the first `used` do.
internal inline fn Query.count_through(self, label: Int, used: Size) -> Size {
  proved require used <= @ids.size and keys.end <= label < @all_ranks.size
  claim used <= result <= @ids.size
  claim every at in used..@ids.size {
    (at < result) == (rank_at(@ids, at, @all_ranks) <= rank_for(label, @all_ranks))
  }

  used + count_up_to(@ranks[used..], rank_of(label, @all_ranks))
}

// The gap between a key's first `depth` ids and the query's first `used`, if they share `shared`.
// The whole key's is no smaller, so long as the rest of each comes after both of those parts.
internal inline fn Query.gap_so_far(self, depth: Int, used: Int, shared: Int) -> Int {
  (if @goal is :subsets { depth } else { @unknowns + used }) - shared
}

internal inline fn Query.has(self, id: Id) -> Bool {
  claim result == @ids.has(id)

  bit_sets.has(@members, id)
}

// Returns the rows whose signatures allow a gap of at most `most`.
internal inline fn Query.likely_rows<V>(self, leaf: Leaf<V>, most: Int) -> u64 {
  proved require leaf.has_summaries() and every row in leaf.rows { is_key(row.key.ids, @all_ranks) }
  claim every at in 0..capacity {
    if has_bit(result, at) {
      at < leaf.rows.size
    } else {
      at >= leaf.rows.size or @gap_of(leaf.rows[at].key.ids) > most
    }
  }

  prove every at, row in leaf.rows {
    @fewest_by_signature(leaf.common_bits(at), leaf.rare_bits(at)) <= @gap_of(row.key.ids)
  } by {
    signatures_undercount(row.key.ids, @ids)
    signatures_undercount(@ids, row.key.ids)
    sharing_is_mutual(row.key.ids, @ids, @all_ranks)
  }

  match @goal {
    :subsets => leaf.rows_that_may_nearly_fit(@signature, most)
    :supersets => leaf.rows_that_may_nearly_hold(@signature, most - @unknowns)
  }
}

// Returns a key's gap, or stops as soon as it's known to be more than `most`. It adds the number
// of ids that it reads to `work`.
internal inline fn Query.measure(self, key: Span, ids: Ids, most: Int, edit work: Int) -> Int? {
  proved require @can_measure(key, ids)
  claim is_count_up_to(result, @gap_of(key.ids), most)

  proof the_rest_shares_little(self, key.ids, 0, 0)
  if @gap_so_far(key.size, @ids.size, min(key.size, @ids.size)) > most { return none }
  if @goal is :subsets { return @count_extra(key, ids, most, edit work) }

  // This is the choice that `Ids.has_all` makes. That can't serve here, since it stops at the first
  // id that's missing, and is quicker for it.
  known = if key.size > @ids.size * search_ratio {
    @count_missing_by_search(key, ids, most - @unknowns, edit work)
  } else {
    @count_missing(key, ids, most - @unknowns, edit work)
  }

  @unknowns + try known
}

// Counts the key's ids that the query lacks.
inline fn Query.count_extra(self, key: Span, ids: Ids, most: Int, edit work: Int) -> Int? {
  proved require @can_measure(key, ids) and most >= 0
  claim is_count_up_to(result, key.size - count_shared(key.ids, @ids), most)

  var extra = 0
  for depth in 0..key.size {
    invariant extra == depth - count_shared(key.ids[..depth], @ids) and extra <= most

    work += 1
    extra += Int(not @has(ids.at(key.start + depth)))
    if extra > most { return none }
  }

  extra
}

// Counts the query's ids that the key lacks.
inline fn Query.count_missing(self, key: Span, ids: Ids, most: Int, edit work: Int) -> Int? {
  proved require @can_measure(key, ids) and most >= 0
  claim is_count_up_to(result, @ids.size - count_shared(key.ids, @ids), most)

  var shared = 0
  for depth in 0..key.size {
    invariant shared == count_shared(key.ids[..depth], @ids)

    work += 1
    id = ids.at(key.start + depth)
    shared += Int(@has(id))

    // Of the query's first `shared + most + 1`, the key has to have one more.
    if most < @ids.size - shared and @ranks[shared + most] <= @all_ranks[id] {
      proof the_rest_shares_little(self, key.ids, depth + 1, shared + most + 1)
      return none
    }
  }

  if @ids.size - shared <= most { @ids.size - shared } else { none }
}

// The same, for a key that's much longer than the query.
inline fn Query.count_missing_by_search(
  self,
  key: Span,
  ids: Ids,
  most: Int,
  edit work: Int,
) -> Int? {
  proved require @can_measure(key, ids) and most >= 0 and key.size > 0
  claim is_count_up_to(result, @ids.size - count_shared(key.ids, @ids), most)

  proof sharing_is_mutual(key.ids, @ids, @all_ranks)
  var missing = 0
  for at, id in @ids {
    invariant missing == at - count_shared(@ids[..at], key.ids) and missing <= most

    work += search_ratio
    missing += Int(not ids.has(key, id, @all_ranks))
    if missing > most { return none }
  }

  missing
}

// These definitions are for claims, and are never compiled.

internal spec fn Query.gap_of(self, key: [Int]) -> Int {
  (if @goal is :subsets { key.size } else { @unknowns + @ids.size }) - count_shared(key, @ids)
}

internal spec fn known_among(found: [Int]) -> [Int] { found.filter(id => id != unknown) }

internal spec fn Query.is_made_from(self, found: [Int], all_ranks: [Int]) -> Bool {
  @all_ranks == all_ranks and @ids == known_among(found) and @unknowns + @ids.size == found.size
}

// The rank of the last of its first `used` ids, or 0 if there are none.
internal spec fn Query.rank_used(self, used: Int) -> Int { rank_at(@ids, used - 1, @all_ranks) }

spec fn Query.can_measure(self, key: Span, ids: Ids) -> Bool {
  ids.holds(key) and is_key(key.ids, @all_ranks)
}

// The answer is the count, or is none if that's more than `most`.
internal spec fn is_count_up_to(answer: Int?, count: Int, most: Int) -> Bool {
  if answer is some(n) { n == count <= most } else { count > most }
}
