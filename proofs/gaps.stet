part of gaps

spec fn Query.fewest_by_signature(self, common: u64, rare: u64) -> Int {
  if @goal is :subsets {
    fewest_ids_for(common & ~@signature.common, rare & ~@signature.rare)
  } else {
    @unknowns + fewest_ids_for(@signature.common & ~common, @signature.rare & ~rare)
  }
}

proof fn counts_by_parts(a: [Int], b: [Int], at: Int) {
  require 0 <= at <= a.size
  claim count_shared(a, b) == count_shared(a[..at], b) + count_shared(a[at..], b)
  claim 0 <= count_shared(a[at..], b) <= a.size - at

  count_join(a[..at], a[at..], id => b.has(id))
}

// If the rest of a key comes after the query's first `used` ids, it can only share the others.
internal proof fn the_rest_shares_little(query: Query, key: [Int], depth: Int, used: Int) {
  require is_key(key, query.all_ranks), 0 <= depth <= key.size, 0 <= used <= query.ids.size
  require depth == key.size or query.rank_used(used) < rank_at(key, depth, query.all_ranks)
  claim count_shared(key, query.ids)
    <= count_shared(key[..depth], query.ids) + min(key.size - depth, query.ids.size - used)

  spec later = query.ids[used..]
  counts_by_parts(key, query.ids, depth)
  count_same(key[depth..], id => query.ids.has(id), id => later.has(id))
  sharing_is_mutual(key[depth..], later, query.all_ranks)
}
