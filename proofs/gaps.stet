part of gaps

spec fn Measure.fewest_by_signature(self, common: u64, rare: u64) -> Int {
  if @query.goal is :subsets {
    fewest_ids_for(common & ~@query.signature.common, rare & ~@query.signature.rare)
  } else {
    @query.unknowns
      + fewest_ids_for(@query.signature.common & ~common, @query.signature.rare & ~rare)
  }
}

// If the rest of a key comes after the query's first `used` ids, it can only share the others.
internal proof fn the_rest_shares_little(measure: Measure, key: [Int], depth: Int, used: Int) {
  require is_key(key, measure.query.all_ranks),
    0 <= depth <= key.size,
    0 <= used <= measure.query.ids.size
  require depth == key.size
    or measure.rank_used(used) < rank_at(key, depth, measure.query.all_ranks)
  claim count_shared(key, measure.query.ids)
    <= count_shared(key[..depth], measure.query.ids)
      + min(key.size - depth, measure.query.ids.size - used)

  spec later = measure.query.ids[used..]
  count_same(key[depth..], id => measure.query.ids.has(id), id => later.has(id))
  sharing_is_mutual(key[depth..], later, measure.query.all_ranks)
}

internal proof fn dropping_unknowns_leaves_a_key(found: [Int], ranks: [Int]) {
  require every id in found { unknown <= id < ranks.size }
  require every j in 0..found.size {
    every i in 0..j {
      found[i] == unknown or found[j] == unknown or ranks[found[i]] < ranks[found[j]]
    }
  }

  claim is_key(known_among(found), ranks)

  if found.size > 0 {
    dropping_unknowns_leaves_a_key(found[..found.size - 1], ranks)
  }
}

internal proof fn unknowns_are_not_shared(key: [Int], found: [Int], ranks: [Int]) {
  spec known = known_among(found)

  require is_key(key, ranks), is_key(known, ranks)

  claim count_shared(key, found) == count_shared(key, known) == count_shared(found, key)

  sharing_is_mutual(key, known, ranks)
}

// Sorting changes nothing if the ids were found in order.
internal proof fn found_ids_are_kept(query: Query) {
  require is_key(known_among(query.found), query.all_ranks)
  claim query.ids == known_among(query.found)
  claim query.unknowns + query.ids.size == query.found.size

  order.subset_is_no_longer(query.ids, known_among(query.found), query.all_ranks)
  order.subset_is_no_longer(known_among(query.found), query.ids, query.all_ranks)
}
