part of settrie

proof fn contents_are_held<T: Ordered + Copy + Owned, V>(map: SetTrie<T, V>) {
  claim every entry in map.contents() { map.root.holds(entry) and is_set(entry.key) }
  claim every entry: Entry<T, V> {
    if map.root.holds(entry) {
      any other in map.contents() { identical(other, entry) }
    }
  }

  search.entries_are_held(map.root)
  trie.keys_start_with_path(map.root)
  prove every entry: Entry<T, V> {
    if map.root.holds(entry) {
      identical(map.contents()[search.position_in(map.root, entry)], entry)
    }
  }
}

proof fn proper_subsets_are_smaller<T: Ordered + Copy + Owned, V>(map: SetTrie<T, V>, set: [T]) {
  require is_set(set)
  claim identical(
    search.matches_in(map.root, :proper_subsets, set),
    map.contents().filter(entry => is_proper_subset(entry.key, set)),
  )

  contents_are_held(map)
  prove every entry in map.contents() {
    search.is_match(entry.key, :proper_subsets, set) == is_proper_subset(entry.key, set)
  } by {
    sets.proper_subset_is_smaller(entry.key, set)
  }
}

spec fn SetTrie.minimal_among(self, entries: [Entry<T, V>]) -> [Entry<T, V>] {
  entries.filter(entry => @is_minimal(entry.key))
}

proof fn minimal_keys_of_node<T: Ordered + Copy + Owned, V>(map: SetTrie<T, V>, node: Node<T, V>) {
  require node.is_ordered(), map.root.holds_all_of(node)
  claim identical(
    map.minimal_among(search.entries_in(node)),
    if not map.is_minimal(node.path) {
      []
    } else if node.value is not none {
      search.own_entry(node)
    } else {
      map.minimal_among(search.entries_from(node, 0))
    },
  )

  spec below = search.entries_from(node, 0)
  if node.value is not none or not map.is_minimal(node.path) {
    trie.keys_start_with_path(node)
    contents_are_held(map)
    if node.value is some(value) { prove map.root.holds(Entry { key: node.path, value }) }
    prove any other in map.contents() { is_subset(other.key, node.path) }
    prove every i in 0..below.size { not map.is_minimal(below[i].key) } by {
      prove node.branches[search.branch_of(node, 0, i)].node.holds(below[i])
      sets.prefix_is_subset(node.path, below[i].key)
      sets.proper_subset_is_smaller(node.path, below[i].key)
      prove is_proper_subset(node.path, below[i].key)
    }

    filter_none(below, entry => map.is_minimal(entry.key))
  }
}

spec fn SetTrie.holds_key(self, key: [T]) -> Bool { has_key(@root, key) }

spec fn SetTrie.has_none_within(self, key: [T]) -> Bool {
  every entry: Entry<T, V> {
    not (@root.holds(entry) and is_proper_subset(entry.key, key))
  }
}

// A key that's been struck out is inside another, and the keys inside it are struck out too.
spec fn is_partly_struck_out<T: Ordered + Copy + Owned, V>(
  entries: [Entry<T, V>],
  standing: SetTrie<T, ()>,
) -> Bool {
  every entry in entries {
    standing.holds_key(entry.key)
      or (standing.has_none_within(entry.key)
        and any other in entries { is_proper_subset(entry.key, other.key) })
  }
}

spec fn has_key<T: Ordered + Copy + Owned, V>(node: Node<T, V>, key: [T]) -> Bool {
  any entry: Entry<T, V> { node.holds(entry) and entry.key == key }
}

spec fn keys_in<T: Ordered + Copy + Owned, V>(node: Node<T, V>) -> [[T]] {
  opaque

  require node.is_ordered()
  claim is_set(result) and result.size == search.entries_in(node).size
  claim every key in result { has_key(node, key) }
  claim every entry: Entry<T, V> {
    if node.holds(entry) { result.has(entry.key) }
  }

  proof search.entries_ascend(node)
  proof search.entries_are_held(node)

  keys = search.entries_in(node).map(entry => entry.key)
  prove every entry: Entry<T, V> {
    if node.holds(entry) { keys[search.position_in(node, entry)] == entry.key }
  }

  keys
}

proof fn only_one_key_counts<T: Ordered + Copy + Owned, V>(
  before: Node<T, V>,
  after: Node<T, V>,
  key: [T],
) {
  require before.is_ordered(), after.is_ordered()
  require every entry: Entry<T, V> {
    entry.key == key or before.holds(entry) == after.holds(entry)
  }

  claim search.entries_in(before).size - Int(has_key(before, key))
    == search.entries_in(after).size - Int(has_key(after, key))

  sets.sizes_differ_by_one_element(keys_in(before), keys_in(after), key)
}
