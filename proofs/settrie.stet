part of settrie

// The map has this value under this set.
spec fn SetTrie.maps(self, key: [T], value: V) -> Bool {
  any row: Row<V> {
    @trie.holds(row)
      and names(row.key.ids, key, @dictionary.elements)
      and identical(row.value, value)
  }
}

spec fn SetTrie.answers(self, key: [T], answer: V?) -> Bool {
  if answer is some(value) {
    @maps(key, value)
  } else {
    every value: V { not @maps(key, value) }
  }
}

spec fn SetTrie.has_entries_of(self, other: SetTrie<T, V>) -> Bool {
  every key: List<T> {
    every value: V { @maps(key, value) == other.maps(key, value) }
  }
}

spec fn stores<V>(trie: Trie<V>, key: [Int], value: V) -> Bool {
  any row: Row<V> {
    trie.holds(row) and row.key.ids == key and identical(row.value, value)
  }
}

// The ids stand for the same set as the key.
spec fn names<T: Ordered>(ids: [Int], key: [T], known: [T]) -> Bool {
  opaque

  (every id in ids { 0 <= id < known.size and key.has(known[id]) }) and every element in key {
    any id in ids { stands_for(id, element, known) }
  }
}

// The ids stand for the elements, one for one.
spec fn spells<T: Ordered>(elements: [T], ids: [Int], known: [T]) -> Bool {
  elements.size == ids.size and every at, id in ids { stands_for(id, elements[at], known) }
}

spec fn id_for<T: Ordered>(key: [T], at: Int, known: [T]) -> Int {
  if 0 <= at < key.size { known.find_where(element => element == key[at]) else -1 } else { -1 }
}

spec fn ids_for<T: Ordered>(probe: Probe<T>) -> [Int] {
  probe.positions.map(at => id_for(probe.key, at, probe.known))
}

// No two keys' spans overlap.
spec fn keys_are_apart<V>(trie: Trie<V>) -> Bool {
  every a: Row<V> {
    every b: Row<V> {
      if trie.holds(a) and trie.holds(b) and a.key.ids != b.key.ids {
        a.key.start + a.key.size <= b.key.start or b.key.start + b.key.size <= a.key.start
      }
    }
  }
}

// Each span comes after those before it. An empty one may be anywhere.
spec fn are_in_line<V>(rows: [Row<V>]) -> Bool {
  every j in 0..rows.size {
    every i in 0..j {
      rows[j].key.size == 0 or rows[i].key.start + rows[i].key.size <= rows[j].key.start
    }
  }
}

spec fn are_past<V>(rows: [Row<V>], from: Int, reached: Int) -> Bool {
  every at, row in rows { at < from or row.key.size == 0 or reached <= row.key.start }
}

spec fn renumbered(ids: [Int], new_ids: [Int]) -> [Int] { ids.map(id => new_ids.get(id) else -1) }

// The trie has just the first `count` rows, under their new ids.
spec fn has_renumbered<V>(trie: Trie<V>, rows: [Row<V>], count: Int, new_ids: [Int]) -> Bool {
  (every at, row in rows {
    at >= count or stores(trie, renumbered(row.key.ids, new_ids), row.value)
  })
    and every stored: Row<V> {
      not trie.holds(stored) or any at, row in rows {
        at < count
          and stored.key.ids == renumbered(row.key.ids, new_ids)
          and identical(stored.value, row.value)
      }
    }
}

proof fn rows_are_spelled<T: Ordered + Copy + Owned, V>(map: SetTrie<T, V>) {
  claim every row: Row<V> {
    if map.trie.holds(row) {
      is_key(row.key.ids, map.dictionary.ranks)
        and map.trie.ids.holds(row.key)
        and spells(search.key_in(row.key, map.elements), row.key.ids, map.dictionary.elements)
    }
  }
}

proof fn contents_are_rows<T: Ordered + Copy + Owned, V>(map: SetTrie<T, V>) {
  claim map.contents().size == map.trie.rows().size
    and leaf.are_sorted(map.trie.rows(), map.dictionary.ranks)
  claim every row: Row<V> { contains(map.trie.rows(), row) == map.trie.holds(row) }
  claim every at, row in map.trie.rows() {
    map.trie.holds(row)
      and identical(map.contents()[at].value, row.value)
      and spells(map.contents()[at].key, row.key.ids, map.dictionary.elements)
  }

  walk_finds_every_row(map.trie, map.dictionary.ranks)
  rows_are_spelled(map)
}

proof fn entries_are_named<T: Ordered + Copy + Owned, V>(map: SetTrie<T, V>, key: [T]) {
  claim map.contents().size == map.trie.rows().size and every at, row in map.trie.rows() {
    is_same_set(map.contents()[at].key, key) == names(row.key.ids, key, map.dictionary.elements)
  }

  contents_are_rows(map)
}

// A scan finds the value of the one row that the key names, if there is one.
proof fn value_is_in_its_row<T: Ordered + Copy + Owned, V>(map: SetTrie<T, V>, key: [T]) {
  spec known = map.dictionary.elements

  claim if map.value_of(key) is some(value) { map.maps(key, value) }
  claim every row: Row<V> {
    if map.trie.holds(row) and names(row.key.ids, key, known) {
      identical(map.value_of(key), some(row.value))
    }
  }

  contents_are_rows(map)
  entries_are_named(map, key)
  if map.contents().find_where(entry => is_same_set(entry.key, key)) is some(at) {
    spec found = map.trie.rows()[at]
    keys_are_unique(map.trie, map.dictionary.ranks)
    only_one_key_is_named(map.trie, found.key.ids, key, known, map.dictionary.ranks)
  }
}

proof fn values_are_mapped<T: Ordered + Copy + Owned, V>(map: SetTrie<T, V>) {
  claim every key: List<T> {
    (if map.value_of(key) is some(value) { map.maps(key, value) }) and every value: V {
      identical(map.value_of(key), some(value)) or not map.maps(key, value)
    }
  } by {
    value_is_in_its_row(map, key)
  }
}

proof fn spelling_keeps_order<T: Ordered>(
  a: [T],
  b: [T],
  a_ids: [Int],
  b_ids: [Int],
  known: [T],
  ranks: [Int],
) {
  require are_ranked(known, ranks), spells(a, a_ids, known), spells(b, b_ids, known)
  require order.precedes(a_ids, b_ids, ranks)
  claim a < b

  unfold order.precedes(a_ids, b_ids, ranks)
  prove every depth in 0..b.size {
    if order.start_alike(a_ids, b_ids, depth)
        and order.rank_at(a_ids, depth, ranks) < order.rank_at(b_ids, depth, ranks) {
      a < b
    }
  } by {
    first_difference_decides(a, b, depth)
  }
}

proof fn first_difference_decides<T: Ordered>(a: [T], b: [T], depth: Int) {
  require 0 <= depth <= a.size, depth < b.size, every at in 0..depth { a[at] == b[at] }
  require depth == a.size or a[depth] < b[depth]
  claim a < b
}

proof fn names_survive<T: Ordered, V>(trie: Trie<V>, before: [T], after: [T], ranks: [Int]) {
  require trie.is_valid(ranks), ranks.size == before.size, extends(after, before)
  claim every row: Row<V> {
    every key: List<T> {
      not trie.holds(row) or names(row.key.ids, key, after) == names(row.key.ids, key, before)
    }
  }
}

proof fn an_element_has_one_id<T: Ordered>(key: [T], known: [T], ranks: [Int]) {
  require are_ranked(known, ranks)
  claim every element in key {
    every other in known { (element == other) == (other == element) }
  }

  claim every element in key {
    every a in 0..known.size {
      every b in 0..known.size {
        if known[a] == element and known[b] == element { a == b }
      }
    }
  }
}

proof fn only_one_key_is_named<T: Ordered, V>(
  trie: Trie<V>,
  ids: [Int],
  key: [T],
  known: [T],
  ranks: [Int],
) {
  require trie.is_valid(ranks), are_ranked(known, ranks), is_key(ids, ranks), names(ids, key, known)
  claim every row: Row<V> {
    if trie.holds(row) and names(row.key.ids, key, known) { row.key.ids == ids }
  } by {
    an_element_has_one_id(key, known, ranks)
    order.subset_is_no_longer(row.key.ids, ids, ranks)
    order.subset_is_no_longer(ids, row.key.ids, ranks)
  }
}

proof fn same_sets_have_one_name<T: Ordered>(ids: [Int], key: [T], known: [T]) {
  require names(ids, key, known)
  claim every other: List<T> { names(ids, other, known) == is_same_set(other, key) }
}

proof fn name_is_in_order<T: Ordered>(
  ids: [Int],
  key: [T],
  positions: [Int],
  known: [T],
  ranks: [Int],
) {
  require are_ranked(known, ranks), is_key(ids, ranks), names(ids, key, known)
  require sets.lists_all(key, positions), sets.ascends(key, positions)
  claim ids.size == positions.size and every n, id in ids { known[id] == key[positions[n]] }

  sets.same_sets_are_equal(ids.map(id => known[id]), positions.map(at => key[at]))
}

// A stored key that's the same set as the probe's is the one that the probe leads to.
proof fn probe_is_for_its_name<T: Ordered>(probe: Probe<T>, ids: [Int], ranks: [Int]) {
  require are_ranked(probe.known, ranks), is_key(ids, ranks), names(ids, probe.key, probe.known)
  claim ids == ids_for(probe) and probe.is_for(ids, ranks)

  an_element_has_one_id(probe.key, probe.known, ranks)
  name_is_in_order(ids, probe.key, probe.positions, probe.known, ranks)
  prove every n, at in probe.positions {
    every id, element in probe.known { (element < probe.key[at]) == (ranks[id] < ranks[ids[n]]) }
  } by {
    sets.order_laws(probe.known[ids[n]], probe.key[at], element)
  }
}

proof fn probe_equals_its_name<T: Ordered>(probe: Probe<T>, set: [T], ids: [Int], ranks: [Int]) {
  spec is_equal = set.size == probe.positions.size
    and every n, at in probe.positions { set[n] == probe.key[at] }

  require are_ranked(probe.known, ranks), is_key(ids, ranks), spells(set, ids, probe.known)

  claim is_equal == names(ids, probe.key, probe.known)

  prove every n, at in probe.positions {
    n >= set.size or (set[n] == probe.key[at]) == (probe.known[ids[n]] == probe.key[at])
  } by {
    sets.order_laws(probe.known[ids[n]], set[n], probe.key[at])
  }

  an_element_has_one_id(probe.key, probe.known, ranks)
  if is_equal {
    prove every at in probe.positions { probe.key[at] == probe.key[at] }
    prove sets.can_order(probe.key)
    prove every element in probe.key {
      every n, at in probe.positions { probe.key[at] != element or probe.known[ids[n]] == element }
    } by {
      sets.order_laws(probe.known[ids[n]], probe.key[at], element)
    }
  } else if names(ids, probe.key, probe.known) {
    name_is_in_order(ids, probe.key, probe.positions, probe.known, ranks)
  }
}

proof fn renumbering_keeps_names<T: Ordered>(ids: [Int], new_ids: [Int], before: [T], after: [T]) {
  require every id in ids {
    0 <= id < min(before.size, new_ids.size) and stands_for(new_ids[id], before[id], after)
  }

  claim every key: List<T> {
    names(renumbered(ids, new_ids), key, after) == names(ids, key, before)
  }
}

spec fn is_wanted<T: Ordered>(goal: Goal, key: [T], query: [T]) -> Bool {
  if goal is :subsets { is_subset(key, query) } else { is_subset(query, key) }
}

// Choosing among the first rows is the same as choosing among their entries.
proof fn filters_agree<T: Ordered + Copy + Owned, V>(
  map: SetTrie<T, V>,
  goal: Goal,
  query: [T],
  count: Int,
) {
  spec rows = map.trie.rows()[..count]
  spec known = map.dictionary.elements

  require 0 <= count <= map.trie.rows().size

  claim identical(
    search.entries_of(
      rows.filter(row => search.is_match(goal, row.key.ids, known, query)),
      map.elements,
    ),
    map.contents()[..count].filter(entry => is_wanted(goal, entry.key, query)),
  )

  if count > 0 {
    prove search.is_match(goal, rows[count - 1].key.ids, known, query)
        == is_wanted(goal, map.contents()[count - 1].key, query) by {
      contents_are_rows(map)
    }

    filters_agree(map, goal, query, count - 1)
  }
}

spec fn SetTrie.is_extreme(self, extreme: Extreme, key: [T]) -> Bool {
  if extreme is :minimal { @is_minimal(key) } else { @is_maximal(key) }
}

proof fn spelling_keeps_subsets<T: Ordered>(
  a: [T],
  b: [T],
  a_ids: [Int],
  b_ids: [Int],
  known: [T],
  ranks: [Int],
) {
  require are_ranked(known, ranks), spells(a, a_ids, known), spells(b, b_ids, known)
  claim is_subset(a, b) == is_subset(a_ids, b_ids) and is_subset(b, a) == is_subset(b_ids, a_ids)
}

// A row's ids are beaten just when its elements are.
proof fn extremes_agree<T: Ordered + Copy + Owned, V>(
  map: SetTrie<T, V>,
  extreme: Extreme,
  leaf: Size,
  at: Int,
) {
  spec row = map.trie.leaves[leaf].rows[at]
  spec key = search.key_in(row.key, map.elements)

  require leaf < map.trie.leaves.size, 0 <= at < map.trie.leaves[leaf].rows.size

  claim map.is_extreme(extreme, key) == not extremes.is_beaten_in(map.trie, extreme, row.key.ids)

  contents_are_rows(map)
  trie.rows_are_in_leaves(map.trie, map.dictionary.ranks)
  prove every other in map.trie.leaves {
    every held in other.rows { map.trie.holds(held) }
  }

  prove every n, other in map.trie.rows() {
    is_proper_subset(map.contents()[n].key, key) == is_proper_subset(other.key.ids, row.key.ids)
      and is_proper_subset(key, map.contents()[n].key)
        == is_proper_subset(row.key.ids, other.key.ids)
  } by {
    spelling_keeps_subsets(
      map.contents()[n].key,
      key,
      other.key.ids,
      row.key.ids,
      map.dictionary.elements,
      map.dictionary.ranks,
    )
  }
}
