part of settrie

// The near searches work on rows and ids. These lemmas carry their claims over to entries and
// elements. An importer proves them again for its own elements, so they keep some steps that the
// package's own types can do without.

// It gives each row the size of its key's gap from this set.
spec fn SetTrie.is_measured_by(self, measure: Measure, set: [T]) -> Bool {
  measure.query.all_ranks == @dictionary.ranks and every row in @trie.rows() {
    measure.gap_of(row.key.ids)
      == gap_between(measure.query.goal, search.key_in(row.key, @elements), set).size
  }
}

// It gives each row the size of its key's gap from this query, which needn't be a set.
spec fn SetTrie.is_counted_by(self, measure: Measure, query: [T]) -> Bool {
  every row in @trie.rows() {
    measure.gap_of(row.key.ids)
      == gap_size(measure.query.goal, search.key_in(row.key, @elements), query)
  }
}

proof fn keys_are_sets<T: Ordered + Copy + Owned, V>(map: SetTrie<T, V>) {
  claim every row in map.trie.rows() {
    is_set(search.key_in(row.key, map.elements))
      and is_same_set(search.key_in(row.key, map.elements), search.key_in(row.key, map.elements))
  } by {
    walk_finds_every_row(map.trie, map.dictionary.ranks)
    rows_are_spelled(map)
    prove map.trie.holds(row)
    spelling_makes_a_set(
      search.key_in(row.key, map.elements),
      row.key.ids,
      map.dictionary.elements,
      map.dictionary.ranks,
    )
  }
}

proof fn spelling_makes_a_set<T: Ordered>(key: [T], ids: [Int], known: [T], ranks: [Int]) {
  require are_ranked(known, ranks), is_key(ids, ranks), spells(key, ids, known)
  claim is_set(key) and is_same_set(key, key)

  prove every j in 0..key.size {
    every i in 0..j { key[i] < key[j] }
  } by {
    sets.order_laws(known[ids[i]], key[i], known[ids[j]])
    sets.order_laws(known[ids[j]], key[j], key[i])
  }

  prove every at, element in key { element == element } by {
    sets.order_laws(known[ids[at]], element, element)
  }
}

proof fn outside_is_counted_by_ids<T: Ordered>(a: [T], b: [T], a_ids: [Int], b_ids: [Int]) {
  require a.size == a_ids.size, every at, element in a { b.has(element) == b_ids.has(a_ids[at]) }
  claim sets.outside(a, b).size == a_ids.size - count_shared(a_ids, b_ids)

  if a.size > 0 {
    outside_is_counted_by_ids(a[..a.size - 1], b, a_ids[..a.size - 1], b_ids)
  }
}

proof fn elements_meet_as_ids_do<T: Ordered>(
  key: [T],
  ids: [Int],
  set: [T],
  found: [Int],
  known: [T],
  ranks: [Int],
) {
  require are_ranked(known, ranks), spells(key, ids, known), are_ids_of(found, set, known)
  claim every at, element in key { set.has(element) == found.has(ids[at]) }
  claim every at, element in set { key.has(element) == ids.has(found[at]) }

  an_element_has_one_id(set, known, ranks)
  prove every i, id in ids {
    every j, other in found {
      (key[i] == set[j]) == (id == other) and (set[j] == key[i]) == (id == other)
    }
  } by {
    sets.order_laws(known[id], key[i], set[j])
  }
}

proof fn gaps_agree<T: Ordered + Copy + Owned, V>(map: SetTrie<T, V>, measure: Measure, set: [T]) {
  spec found = measure.query.found

  require are_ids_of(found, set, map.dictionary.elements), measure.query.keeps_the_order()
  require measure.query.all_ranks == map.dictionary.ranks

  claim map.is_measured_by(measure, set)

  walk_finds_every_row(map.trie, map.dictionary.ranks)
  rows_are_spelled(map)
  prove every row in map.trie.rows() {
    measure.gap_of(row.key.ids)
      == gap_between(measure.query.goal, search.key_in(row.key, map.elements), set).size
  } by {
    spec key = search.key_in(row.key, map.elements)
    prove map.trie.holds(row)
    elements_meet_as_ids_do(
      key, row.key.ids, set, found, map.dictionary.elements, map.dictionary.ranks,
    )
    outside_is_counted_by_ids(key, set, row.key.ids, found)
    outside_is_counted_by_ids(set, key, found, row.key.ids)
    gaps.unknowns_are_not_shared(row.key.ids, found, map.dictionary.ranks)
  }
}

proof fn gaps_are_exact<T: Ordered + Copy + Owned, V>(
  map: SetTrie<T, V>,
  goal: Goal,
  set: [T],
  query: [T],
) {
  require is_set(set), is_same_set(set, query)
  claim every row in map.trie.rows() {
    has_exact_gap(goal, search.key_in(row.key, map.elements), set, query)
  } by {
    spec key = search.key_in(row.key, map.elements)
    keys_are_sets(map)
    sets.outside_is_the_difference(key, set, key, query)
    sets.outside_is_the_difference(set, key, query, key)
  }
}

spec fn has_exact_gap<T: Ordered>(goal: Goal, key: [T], set: [T], query: [T]) -> Bool {
  gap = gap_between(goal, key, set)
  is_gap(gap, goal, key, query) and gap.size == gap_size(goal, key, query)
}

// Choosing among the first rows is the same as choosing among their entries.
proof fn sizes_of_gap_agree<T: Ordered + Copy + Owned, V>(
  map: SetTrie<T, V>,
  measure: Measure,
  query: [T],
  size: Int,
  count: Int,
) {
  require map.is_counted_by(measure, query), 0 <= count <= map.trie.rows().size
  claim identical(
    search.entries_of(within(measure, map.trie.rows()[..count], size, size), map.elements),
    map.contents()[..count].filter(entry => gap_size(measure.query.goal, entry.key, query) == size),
  )

  if count > 0 {
    prove measure.gap_of(map.trie.rows()[count - 1].key.ids)
      == gap_size(measure.query.goal, map.contents()[count - 1].key, query)
    sizes_of_gap_agree(map, measure, query, size, count - 1)
  }
}

proof fn nearest_agree<T: Ordered + Copy + Owned, V>(
  map: SetTrie<T, V>,
  measure: Measure,
  query: [T],
  allowance: Int,
) {
  require map.is_counted_by(measure, query)
  claim identical(
    search.entries_of(nearest_first(measure, map.trie.rows(), 0, allowance), map.elements),
    map.nearest(measure.query.goal, query, allowance),
  )
  decreases allowance + 1

  if allowance >= 0 {
    nearest_agree(map, measure, query, allowance - 1)
    sizes_of_gap_agree(map, measure, query, allowance, map.size)
  }
}

proof fn matches_are_the_nearest<T: Ordered + Copy + Owned, V>(
  map: SetTrie<T, V>,
  measure: Measure,
  set: [T],
  query: [T],
  allowance: Int,
) {
  spec rows = nearest_first(measure, map.trie.rows(), 0, allowance)

  require is_set(set), is_same_set(set, query), map.is_measured_by(measure, set)
  require set.size <= Size.max_items()

  claim map.are_nearest(
    matches_of(rows, map.elements, measure.query.goal, set),
    measure.query.goal,
    query,
    allowance,
  )

  gaps_are_exact(map, measure.query.goal, set, query)
  nearest_agree(map, measure, query, allowance)
  near.nearest_are_among_the_rows(measure, map.trie.rows(), 0, allowance)
  prove every row in rows {
    has_exact_gap(measure.query.goal, search.key_in(row.key, map.elements), set, query)
  }

  // Without this step, an importer's proof for some types doesn't find that the gaps fit.
  prove every row in rows {
    search.key_in(row.key, map.elements).size <= Size.max_items()
      and gap_between(measure.query.goal, search.key_in(row.key, map.elements), set).size
        <= Size.max_items()
  }
}

proof fn some_row_is_within<T: Ordered + Copy + Owned, V>(
  map: SetTrie<T, V>,
  measure: Measure,
  set: [T],
  query: [T],
  allowance: Int,
) {
  require is_set(set), is_same_set(set, query), map.is_measured_by(measure, set)
  claim (within(measure, map.trie.rows(), 0, allowance).size > 0)
    == any entry in map.contents() { gap_size(measure.query.goal, entry.key, query) <= allowance }

  gaps_are_exact(map, measure.query.goal, set, query)
  prove every at, row in map.trie.rows() {
    0 <= measure.gap_of(row.key.ids) == gap_size(measure.query.goal, map.contents()[at].key, query)
  }
}

proof fn equally_near_entries_ascend<T: Ordered, V>(
  entries: [Entry<T, V>],
  goal: Goal,
  query: [T],
  size: Int,
) {
  spec chosen = entries.filter(entry => gap_size(goal, entry.key, query) == size)

  require every j in 0..entries.size {
    every i in 0..j { entries[i].key < entries[j].key }
  }

  claim every entry in chosen {
    gap_size(goal, entry.key, query) == size and is_among(entry, entries)
  }

  claim every entry in entries {
    gap_size(goal, entry.key, query) != size or is_among(entry, chosen)
  }

  claim every j in 0..chosen.size {
    every i in 0..j { chosen[i].key < chosen[j].key }
  }

  if entries.size > 0 {
    equally_near_entries_ascend(entries[..entries.size - 1], goal, query, size)
  }
}
