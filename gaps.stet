// Measures a key's *gap* from a query, for the near searches. It's the number of the key's elements
// that the query lacks if the goal is subsets, and the other way round if it's supersets.

part proofs/gaps

import ./bit_sets { is_in_words }
import ./dictionary { Id }
import ./keys {
  Ids, Span, count_shared, fewest_ids_for, search_ratio, sharing_is_mutual, signatures_undercount,
}
import ./leaf { Leaf, capacity }
import ./order { is_key, rank_at, rank_for }
import ./queries { Query, count_up_to, known_among }

// Measures gaps from one query, whose elements were all different.
internal type Measure {
  internal readonly query: Query,
  // A bit for each of its ids. A plain search keeps short ids instead, which are quicker to set up.
  // But a near one reads far more keys, and would have to search for each id that has no short one.
  members: List<u64>,
}
  claim every id: Id { is_in_words(@members, id) == @query.ids.has(id) }

internal fn Measure.new(take query: Query) -> Measure {
  from query

  claim identical(result.query, old query)

  var members = bit_sets.with_room_for(query.ids.max() else 0)
  for id in query.ids { bit_sets.add(edit members, id) }
  Measure { query, members }
}

// Returns how many of its ids come no later than a label, given that the first `used` do.
internal inline fn Measure.count_through(self, label: Int, used: Size) -> Size {
  proved require used <= @query.ids.size and keys.end <= label < @query.all_ranks.size
  claim used <= result <= @query.ids.size
  claim every at in used..@query.ids.size {
    (at < result)
      == (rank_at(@query.ids, at, @query.all_ranks) <= rank_for(label, @query.all_ranks))
  }

  used + count_up_to(@query.ranks[used..], @query.rank_of(label))
}

// The gap between a key's first `depth` ids and the query's first `used`, if they share `shared`.
// The whole key's is no smaller, so long as the rest of each comes after both of those parts.
internal inline fn Measure.gap_so_far(self, depth: Int, used: Int, shared: Int) -> Int {
  (if @query.goal is :subsets { depth } else { @query.unknowns + used }) - shared
}

internal inline fn Measure.has(self, id: Id) -> Bool {
  claim result == @query.ids.has(id)

  bit_sets.has(@members, id)
}

// Returns the rows whose signatures allow a gap of at most `most`.
internal inline fn Measure.likely_rows<V>(self, leaf: Leaf<V>, most: Int) -> u64 {
  proved require leaf.has_summaries()
    and every row in leaf.rows { is_key(row.key.ids, @query.all_ranks) }
  claim every at in 0..capacity {
    if has_bit(result, at) {
      at < leaf.rows.size
    } else {
      at >= leaf.rows.size or @gap_of(leaf.rows[at].key.ids) > most
    }
  }

  prove every at, row in leaf.rows {
    @fewest_by_signature(leaf.common_bits(at), leaf.rare_bits(at)) <= @gap_of(row.key.ids)
  } by {
    signatures_undercount(row.key.ids, @query.ids)
    signatures_undercount(@query.ids, row.key.ids)
    sharing_is_mutual(row.key.ids, @query.ids, @query.all_ranks)
  }

  match @query.goal {
    :subsets => leaf.rows_that_may_nearly_fit(@query.signature, most)
    :supersets => leaf.rows_that_may_nearly_hold(@query.signature, most - @query.unknowns)
  }
}

// Returns a key's gap, or stops as soon as it's known to be more than `most`. It adds the number
// of ids that it reads to `work`.
internal inline fn Measure.gap_up_to(self, key: Span, ids: Ids, most: Int, edit work: Int) -> Int? {
  proved require @can_measure(key, ids)
  claim is_count_up_to(result, @gap_of(key.ids), most)

  proof the_rest_shares_little(self, key.ids, 0, 0)
  if @gap_so_far(key.size, @query.ids.size, min(key.size, @query.ids.size)) > most { return none }
  if @query.goal is :subsets { return @count_extra(key, ids, most, edit work) }

  // This is the choice that `Ids.has_all` makes. That can't serve here, since it stops at the first
  // id that's missing, and is quicker for it.
  known = if key.size > @query.ids.size * search_ratio {
    @count_missing_by_search(key, ids, most - @query.unknowns, edit work)
  } else {
    @count_missing(key, ids, most - @query.unknowns, edit work)
  }

  @query.unknowns + try known
}

// Counts the key's ids that the query lacks.
inline fn Measure.count_extra(self, key: Span, ids: Ids, most: Int, edit work: Int) -> Int? {
  proved require @can_measure(key, ids) and most >= 0
  claim is_count_up_to(result, key.size - count_shared(key.ids, @query.ids), most)

  var extra = 0
  for depth in 0..key.size {
    invariant extra == depth - count_shared(key.ids[..depth], @query.ids) and extra <= most

    work += 1
    extra += Int(not @has(ids.at(key.start + depth)))
    if extra > most { return none }
  }

  extra
}

// Counts the query's ids that the key lacks.
inline fn Measure.count_missing(self, key: Span, ids: Ids, most: Int, edit work: Int) -> Int? {
  proved require @can_measure(key, ids) and most >= 0
  claim is_count_up_to(result, @query.ids.size - count_shared(key.ids, @query.ids), most)

  var shared = 0
  for depth in 0..key.size {
    invariant shared == count_shared(key.ids[..depth], @query.ids)

    work += 1
    id = ids.at(key.start + depth)
    shared += Int(@has(id))

    // Of the query's first `shared + most + 1`, the key has to have one more.
    if most < @query.ids.size - shared and @query.ranks[shared + most] <= @query.all_ranks[id] {
      proof the_rest_shares_little(self, key.ids, depth + 1, shared + most + 1)
      return none
    }
  }

  if @query.ids.size - shared <= most { @query.ids.size - shared } else { none }
}

// The same, for a key that's much longer than the query.
inline fn Measure.count_missing_by_search(
  self,
  key: Span,
  ids: Ids,
  most: Int,
  edit work: Int,
) -> Int? {
  proved require @can_measure(key, ids) and most >= 0 and key.size > 0
  claim is_count_up_to(result, @query.ids.size - count_shared(key.ids, @query.ids), most)

  proof sharing_is_mutual(key.ids, @query.ids, @query.all_ranks)
  var missing = 0
  for at, id in @query.ids {
    invariant missing == at - count_shared(@query.ids[..at], key.ids) and missing <= most

    work += search_ratio
    missing += Int(not ids.has(key, id, @query.all_ranks))
    if missing > most { return none }
  }

  missing
}

// These definitions are for claims, and are never compiled.

internal spec fn Measure.gap_of(self, key: [Int]) -> Int {
  (if @query.goal is :subsets { key.size } else { @query.unknowns + @query.ids.size })
    - count_shared(key, @query.ids)
}

// The rank of the last of its first `used` ids, or 0 if there are none.
internal spec fn Measure.rank_used(self, used: Int) -> Int {
  rank_at(@query.ids, used - 1, @query.all_ranks)
}

spec fn Measure.can_measure(self, key: Span, ids: Ids) -> Bool {
  ids.holds(key) and is_key(key.ids, @query.all_ranks)
}

// The answer is the count, or is none if that's more than `most`.
internal spec fn is_count_up_to(answer: Int?, count: Int, most: Int) -> Bool {
  if answer is some(n) { n == count <= most } else { count > most }
}
