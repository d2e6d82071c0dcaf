part of extremes

// A key is only ever marked if another beats it. And of each pair where one key beats the other,
// one or both end up marked. Together those mean that every key which can lose is marked.

// The first key is a proper subset of the second.
spec fn is_within(keys: [Key], inner: Int, outer: Int) -> Bool {
  lies_inside(keys, inner, outer) and keys[inner].span.size < keys[outer].span.size
}

spec fn beats(keys: [Key], extreme: Extreme, winner: Int, loser: Int) -> Bool {
  if extreme is :minimal { is_within(keys, winner, loser) } else { is_within(keys, loser, winner) }
}

spec fn can_lose(keys: [Key], extreme: Extreme, loser: Int) -> Bool {
  0 <= loser < keys.size and any winner in 0..keys.size { beats(keys, extreme, winner, loser) }
}

spec fn are_starts(starts: [Size], keys: [Key], extreme: Extreme) -> Bool {
  every key in keys {
    key.span.size < starts.size and every number, other in keys {
      (number < starts[key.span.size])
        == (distance(extreme, other.span.size) < distance(extreme, key.span.size))
    }
  }
}

spec fn is_key_of<V>(key: Key, trie: Trie<V>) -> Bool {
  rows = trie.rows_of(key.address.leaf())
  key.address.row() < rows.size and identical(rows[key.address.row()].key, key.span)
}

spec fn has_rows(keys: [Key], leaf: Int, count: Int) -> Bool {
  count <= capacity and every at in 0..count {
    any key in keys { key.is_at(leaf, at) }
  }
}

spec fn ids_at<V>(trie: Trie<V>, address: Address) -> [Int] {
  rows = trie.rows_of(address.leaf())
  if address.row() < rows.size { rows[address.row()].key.ids } else { [] }
}

// The keys are for just the trie's rows, and one is inside another just when its row's key is.
spec fn stand_for<V>(keys: [Key], trie: Trie<V>) -> Bool {
  (every key in keys { key.address.row() < trie.rows_of(key.address.leaf()).size })
    and (every number, leaf in trie.leaves { has_rows(keys, number, leaf.rows.size) })
    and every a in keys {
      every b in keys {
        sets.is_subset(a.span.ids, b.span.ids)
          == sets.is_subset(ids_at(trie, a.address), ids_at(trie, b.address))
      }
    }
}

// It's the same family, perhaps with more keys marked.
spec fn Family.follows(self, before: Family) -> Bool {
  identical(@keys, before.keys)
    and @extreme == before.extreme
    and @ranks == before.ranks
    and every number, is_beaten in before.is_beaten { @is_beaten[number] or not is_beaten }
}

// One of these keys is inside the other, and neither is marked yet.
spec fn Family.is_open(self, inner: Int, outer: Int) -> Bool {
  is_within(@keys, inner, outer) and not @is_beaten[inner] and not @is_beaten[outer]
}

spec fn Family.has_matched_common(self) -> Bool {
  every inner, key in @keys {
    every outer in 0..@keys.size { key.rare != 0 or not @is_open(inner, outer) }
  }
}

spec fn Family.has_matched_all(self) -> Bool {
  every inner in 0..@keys.size {
    every outer in 0..@keys.size { not @is_open(inner, outer) }
  }
}

spec fn Family.is_in_group(self, parts: [Index], id: Int, number: Int) -> Bool {
  0 <= number < @keys.size
    and @keys[number].span.ids.has(id)
    and any part in parts { part.by_rarest.members(id).any(member => member == number) }
}

spec fn Family.has_matched_group(self, parts: [Index], id: Int) -> Bool {
  every inner in 0..@keys.size {
    every outer in 0..@keys.size {
      not (@is_in_group(parts, id, inner) and @is_open(inner, outer))
    }
  }
}

spec fn Family.are_losers_of_group(self, losers: [Size], parts: [Index], id: Int) -> Bool {
  (every number in losers { can_lose(@keys, @extreme, number) }) and every inner in 0..@keys.size {
    every outer in 0..@keys.size {
      if @is_in_group(parts, id, inner) and @is_open(inner, outer) {
        losers.has(if @extreme is :minimal { outer } else { inner })
      }
    }
  }
}

spec fn Family.has_unbeaten(self, numbers: [Size], members: [Size]) -> Bool {
  every number in members { @is_beaten.get(number) != false or numbers.has(number) }
}

spec fn Family.is_index(self, index: Index) -> Bool {
  index.from <= index.to <= @keys.size
    and (every id in 0..@ranks.size {
      is_in_order(index.by_rarest.members(id), index.from, index.to)
        and is_in_order(index.by_each.members(id), index.from, index.to)
    })
    and every number in index.from..index.to {
      @is_beaten[number] or is_listed(@keys[number].span.ids, number, index)
    }
}

spec fn is_listed(key: [Int], number: Int, index: Index) -> Bool {
  every id in key {
    id < common_count
      or (index.by_each.members(id).any(member => member == number) and any rarest in key {
        rarest >= common_count and index.by_rarest.members(rarest).any(member => member == number)
      })
  }
}

spec fn Family.is_indexed_by(self, parts: [Index]) -> Bool {
  (every part in parts { @is_index(part) })
    and (every j in 0..parts.size {
      every i in 0..j { parts[i].to <= parts[j].from }
    })
    and every number in 0..@keys.size {
      any part in parts { part.from <= number < part.to }
    }
}

spec fn is_gathered(key: [Int], rare_ids: [Size], from: Int, to: Int, largest: Int) -> Bool {
  (largest == 0 or key.has(largest)) and every id in key {
    id <= largest
      and (id < common_count or any at, other in rare_ids { other == id and from <= at < to })
  }
}

spec fn mask_by(key: Key, masking: Masking) -> u64 {
  match masking {
    :exact => key.common
    :signature(common, rare) => mask_of(key, common, rare)
    :quotas(chosen) => quotas_met(key.span.ids, chosen, quotas.pile_count)
  }
}

proof fn masks_tell(inner: Key, outer: Key, masking: Masking, ids: Ids, ranks: [Int]) {
  spec is_disjoint = mask_by(inner, masking) & ~mask_by(outer, masking) == 0

  require inner.is_valid(ids, ranks), outer.is_valid(ids, ranks)

  claim if sets.is_subset(inner.span.ids, outer.span.ids) { is_disjoint }
  claim if masking is :exact and inner.rare == 0 and is_disjoint {
    sets.is_subset(inner.span.ids, outer.span.ids)
  }

  signatures_tell(inner.span.ids, outer.span.ids)
  if masking is :quotas(chosen) and sets.is_subset(inner.span.ids, outer.span.ids) {
    quotas_tell(inner.span.ids, outer.span.ids, ranks, chosen, quotas.pile_count)
  }
}

// The limit, the masks and the judge together say just whether one key beats another.
proof fn pair_is_judged(
  family: Family,
  judge: Judge,
  loser: Size,
  winner: Size,
  masking: Masking,
  asked: u64,
  offered: u64,
) {
  spec keys = family.keys
  spec is_minimal = family.extreme is :minimal
  spec flip = if is_minimal { u64.max_value() } else { u64(0) }
  spec inner = if is_minimal { winner } else { loser }
  spec outer = if is_minimal { loser } else { winner }

  require loser < keys.size,
    winner < keys.size,
    identical(judge.keys, keys),
    judge.is_for_minimal == is_minimal
  require asked == mask_by(keys[loser], masking) ^ flip,
    offered == mask_by(keys[winner], masking) ^ ~flip
  require if judge.trusts_masks { masking is :exact and keys[inner].rare == 0 }

  claim beats(keys, family.extreme, winner, loser)
    == (winner < family.starts[keys[loser].span.size]
      and offered & asked == 0
      and judge.accepts(loser, winner))

  flips_agree(mask_by(keys[loser], masking), mask_by(keys[winner], masking))
  prove offered & asked == mask_by(keys[inner], masking) & ~mask_by(keys[outer], masking) by {
    cases is_minimal
  }

  prove (winner < family.starts[keys[loser].span.size])
    == (keys[inner].span.size < keys[outer].span.size)
  prove judge.accepts(loser, winner) == (judge.trusts_masks or lies_inside(keys, inner, outer)) by {
    unfold judge.accepts(loser, winner)
  }

  masks_tell(keys[inner], keys[outer], masking, family.ids, family.ranks)
}

proof fn flips_agree(loser: u64, winner: u64) {
  claim (winner ^ ~u64.max_value()) & (loser ^ u64.max_value()) == winner & ~loser by bits
  claim (winner ^ ~u64(0)) & (loser ^ u64(0)) == loser & ~winner by bits
}

proof fn all_ids_may_be_common(family: Family) {
  claim every key in family.keys { key.rare == 0 or family.ranks.size > common_count } by {
    no_rare_bits(key.span.ids)
  }
}

proof fn holders_are_counted(parts: [Index], id: Int, a: Size, b: Size) {
  require a != b
  claim parts.sum(part => Int(part.by_each.members(id).size))
    >= Int(any part in parts { part.by_each.members(id).has(a) })
      + Int(any part in parts { part.by_each.members(id).has(b) })

  if parts.size > 0 { holders_are_counted(parts[..parts.size - 1], id, a, b) }
}

proof fn one_holder_needs_no_match(family: Family, parts: [Index], id: Int) {
  require family.is_indexed_by(parts), id >= common_count
  claim parts.sum(part => Int(part.by_each.members(id).size)) > 1
    or family.has_matched_group(parts, id)

  prove every inner in 0..family.keys.size {
    every outer in 0..family.keys.size {
      if family.is_in_group(parts, id, inner) and family.is_open(inner, outer) {
        parts.sum(part => Int(part.by_each.members(id).size)) > 1
      }
    }
  } by {
    holders_are_counted(parts, id, Size(inner), Size(outer))
  }
}

proof fn every_key_is_in_a_group(family: Family, parts: [Index]) {
  require family.is_indexed_by(parts)
  claim every number, key in family.keys {
    key.rare == 0
      or family.is_beaten[number]
      or any id in common_count..family.ranks.size { family.is_in_group(parts, id, number) }
  } by {
    no_rare_bits(key.span.ids)
  }
}

// A key that's beaten by `winner` or by one before it is marked. If the winner is marked itself, an
// earlier key beats them both.
proof fn losers_are_beaten(family: Family, loser: Int, winner: Int) {
  require family.has_matched_all(), 0 <= loser < family.keys.size, winner < family.keys.size
  claim family.is_beaten[loser]
    or every other in 0..winner + 1 { not beats(family.keys, family.extreme, other, loser) }
  decreases max(winner + 1, 0)

  if winner >= 0 { losers_are_beaten(family, loser, winner - 1) }
}

proof fn order_makes_no_difference<V>(keys: [Key], sorted: [Key], trie: Trie<V>) {
  require stand_for(keys, trie), is_permutation(sorted, keys)
  claim stand_for(sorted, trie)
}

proof fn family_loses_as_trie_does<V>(family: Family, trie: Trie<V>, number: Int) {
  spec ids = family.keys[number].span.ids
  spec stored = ids_at(trie, family.keys[number].address)

  require stand_for(family.keys, trie), 0 <= number < family.keys.size

  claim can_lose(family.keys, family.extreme, number) == is_beaten_in(trie, family.extreme, stored)

  prove every other, key in family.keys {
    is_within(family.keys, other, number) == is_proper_subset(ids_at(trie, key.address), stored)
      and is_within(family.keys, number, other)
        == is_proper_subset(stored, ids_at(trie, key.address))
  } by {
    if sets.is_subset(key.span.ids, ids) { subset_is_no_longer(key.span.ids, ids, family.ranks) }
    if sets.is_subset(ids, key.span.ids) { subset_is_no_longer(ids, key.span.ids, family.ranks) }
  }

  prove every n, leaf in trie.leaves {
    every at, row in leaf.rows {
      any key in family.keys {
        key.is_at(n, at) and ids_at(trie, key.address) == row.key.ids
      }
    }
  }
}
