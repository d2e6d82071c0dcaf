part of gaps

spec fn Measure.fewest_by_signature(self, common: u64, rare: u64) -> Int {
  if @query.goal is :subsets {
    fewest_ids_for(common & ~@query.signature.common, rare & ~@query.signature.rare)
  } else {
    @query.unknowns
      + fewest_ids_for(@query.signature.common & ~common, @query.signature.rare & ~rare)
  }
}

// If the rest of a key comes after the query's first `used` ids, it can only share the others.
internal proof fn the_rest_shares_little(measure: Measure, key: [Int], depth: Int, used: Int) {
  require is_key(key, measure.query.all_ranks),
    0 <= depth <= key.size,
    0 <= used <= measure.query.ids.size
  require depth == key.size
    or measure.rank_used(used) < rank_at(key, depth, measure.query.all_ranks)
  claim count_shared(key, measure.query.ids)
    <= count_shared(key[..depth], measure.query.ids)
      + min(key.size - depth, measure.query.ids.size - used)

  spec later = measure.query.ids[used..]
  count_same(key[depth..], id => measure.query.ids.has(id), id => later.has(id))
  sharing_is_mutual(key[depth..], later, measure.query.all_ranks)
}

internal proof fn unknowns_are_not_shared(key: [Int], found: [Int], ranks: [Int]) {
  spec known = known_among(found)

  require is_key(key, ranks), is_key(known, ranks)

  claim count_shared(key, found) == count_shared(key, known) == count_shared(found, key)

  sharing_is_mutual(key, known, ranks)
}
