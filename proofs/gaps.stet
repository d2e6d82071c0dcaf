part of gaps

spec fn Query.fewest_by_signature(self, common: u64, rare: u64) -> Int {
  if @goal is :subsets {
    fewest_ids_for(common & ~@signature.common, rare & ~@signature.rare)
  } else {
    @unknowns + fewest_ids_for(@signature.common & ~common, @signature.rare & ~rare)
  }
}

// If the rest of a key comes after the query's first `used` ids, it can only share the others.
internal proof fn the_rest_shares_little(query: Query, key: [Int], depth: Int, used: Int) {
  require is_key(key, query.all_ranks), 0 <= depth <= key.size, 0 <= used <= query.ids.size
  require depth == key.size or query.rank_used(used) < rank_at(key, depth, query.all_ranks)
  claim count_shared(key, query.ids)
    <= count_shared(key[..depth], query.ids) + min(key.size - depth, query.ids.size - used)

  spec later = query.ids[used..]
  count_same(key[depth..], id => query.ids.has(id), id => later.has(id))
  sharing_is_mutual(key[depth..], later, query.all_ranks)
}

internal proof fn dropping_unknowns_leaves_a_key(found: [Int], ranks: [Int]) {
  require every id in found { unknown <= id < ranks.size }
  require every j in 0..found.size {
    every i in 0..j {
      found[i] == unknown or found[j] == unknown or ranks[found[i]] < ranks[found[j]]
    }
  }

  claim is_key(known_among(found), ranks)

  if found.size > 0 {
    dropping_unknowns_leaves_a_key(found[..found.size - 1], ranks)
  }
}

internal proof fn unknowns_are_not_shared(key: [Int], found: [Int], ranks: [Int]) {
  spec known = known_among(found)

  require is_key(key, ranks), is_key(known, ranks)

  claim count_shared(key, found) == count_shared(key, known) == count_shared(found, key)

  sharing_is_mutual(key, known, ranks)
}
