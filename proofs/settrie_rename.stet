part of settrie

// An importer proves these again for its own elements, so they keep some steps that the package's
// own types can do without. A lemma's lists have no limit on their size, so some require one, in
// order to use a fact about every key.

// What `would_clash` looks up.
spec fn SetTrie.finds_a_clash(self, key: [T], old_name: T, new_name: T) -> Bool {
  opaque

  @value_of(renamed_key(key, old_name, new_name)) is not none
    or (not key.has(new_name) and @value_of(key + [new_name]) is not none)
}

// The two keys have the same elements, leaving the two names aside.
spec fn agree_elsewhere<T: Exact + Ordered>(a: [T], b: [T], old_name: T, new_name: T) -> Bool {
  opaque

  (every element in a { element == old_name or element == new_name or b.has(element) })
    and every element in b { element == old_name or element == new_name or a.has(element) }
}

// So whether two keys are the same set comes down to that, and to which of the names they have.
proof fn sets_split<T: Ordered>(a: [T], b: [T], old_name: T, new_name: T) {
  claim is_same_set(a, b)
    == (agree_elsewhere(a, b, old_name, new_name)
      and a.has(old_name) == b.has(old_name)
      and a.has(new_name) == b.has(new_name))

  unfold agree_elsewhere(a, b, old_name, new_name)
  sets.order_laws_among(a, [old_name], b)
  sets.order_laws_among(a, [new_name], b)
  sets.order_laws_among(b, [old_name], a)
  sets.order_laws_among(b, [new_name], a)
  sets.order_laws_among(a, b, [old_name])
  sets.order_laws_among(a, b, [new_name])
}

proof fn agreement_carries<T: Ordered>(a: [T], b: [T], c: [T], old_name: T, new_name: T) {
  require agree_elsewhere(a, b, old_name, new_name)
  claim agree_elsewhere(b, a, old_name, new_name)
  claim agree_elsewhere(a, c, old_name, new_name) == agree_elsewhere(b, c, old_name, new_name)
  claim agree_elsewhere(c, a, old_name, new_name) == agree_elsewhere(c, b, old_name, new_name)
}

proof fn only_the_names_change<T: Ordered>(key: [T], old_name: T, new_name: T) {
  spec after = renamed_key(key, old_name, new_name)

  require is_same_set(key, key), new_name == new_name

  claim agree_elsewhere(key, after, old_name, new_name)
  claim after.has(new_name) == (key.has(old_name) or key.has(new_name))
  claim after.has(old_name) == (old_name == new_name and key.has(old_name))
}

proof fn only_the_name_is_added<T: Ordered>(key: [T], old_name: T, new_name: T) {
  spec after = key + [new_name]

  require is_same_set(key, key), new_name == new_name

  claim agree_elsewhere(key, after, old_name, new_name)
  claim after.has(new_name) and (after.has(old_name) or not key.has(old_name))
}

proof fn what_becomes_the_same<T: Ordered>(a: [T], b: [T], old_name: T, new_name: T) {
  spec a_after = renamed_key(a, old_name, new_name)
  spec b_after = renamed_key(b, old_name, new_name)

  require is_same_set(a, a), is_same_set(b, b), new_name == new_name

  claim is_same_set(a_after, b_after)
    == (agree_elsewhere(a, b, old_name, new_name)
      and (a.has(old_name) or a.has(new_name)) == (b.has(old_name) or b.has(new_name)))

  only_the_names_change(a, old_name, new_name)
  only_the_names_change(b, old_name, new_name)
  agreement_carries(a, a_after, b, old_name, new_name)
  agreement_carries(b, b_after, a_after, old_name, new_name)
  sets_split(a_after, b_after, old_name, new_name)
  if old_name == new_name {
    sets.equals_are_had_alike(a, old_name, new_name)
    sets.equals_are_had_alike(b, old_name, new_name)
  }
}

// There are only two keys that have the new name and would merge with this one.
proof fn two_keys_can_clash<T: Ordered>(key: [T], other: [T], old_name: T, new_name: T) {
  spec after = renamed_key(key, old_name, new_name)

  require is_same_set(key, key), is_same_set(other, other), new_name == new_name
  require key.has(old_name)

  claim (other.has(new_name) and would_merge(key, other, old_name, new_name))
    == (old_name != new_name
      and (is_same_set(other, after)
        or (not key.has(new_name) and is_same_set(other, key + [new_name]))))

  unfold would_merge(key, other, old_name, new_name)
  what_becomes_the_same(key, other, old_name, new_name)
  only_the_names_change(key, old_name, new_name)
  only_the_name_is_added(key, old_name, new_name)
  agreement_carries(key, after, other, old_name, new_name)
  agreement_carries(key, key + [new_name], other, old_name, new_name)
  if agree_elsewhere(key, other, old_name, new_name) {
    agreement_carries(key, other, key, old_name, new_name)
  }

  if agree_elsewhere(other, key, old_name, new_name) {
    agreement_carries(other, key, key, old_name, new_name)
  }

  sets_split(key, other, old_name, new_name)
  sets_split(other, after, old_name, new_name)
  sets_split(other, key + [new_name], old_name, new_name)
  if old_name == new_name {
    sets.equals_are_had_alike(key, old_name, new_name)
    sets.equals_are_had_alike(other, old_name, new_name)
  }
}

proof fn keys_have_no_nans<T: Ordered + Copy + Owned, V>(map: SetTrie<T, V>) {
  claim every entry in map.contents() { is_same_set(entry.key, entry.key) }

  contents_are_rows(map)
}

proof fn a_clash_is_found<T: Ordered + Copy + Owned, V>(
  map: SetTrie<T, V>,
  key: [T],
  old_name: T,
  new_name: T,
) {
  require is_same_set(key, key), key.has(old_name), new_name == new_name
  claim map.is_clash(key, old_name, new_name)
    == (old_name != new_name and map.finds_a_clash(key, old_name, new_name))

  keys_have_no_nans(map)
  map.contents_agree_with_get(renamed_key(key, old_name, new_name))
  map.contents_agree_with_get(key + [new_name])
  prove every other in map.contents() {
    (other.key.has(new_name) and would_merge(key, other.key, old_name, new_name))
      == (old_name != new_name
        and (is_same_set(other.key, renamed_key(key, old_name, new_name))
          or (not key.has(new_name) and is_same_set(other.key, key + [new_name]))))
  } by {
    two_keys_can_clash(key, other.key, old_name, new_name)
  }
}

proof fn clashes_are_found<T: Ordered + Copy + Owned, V>(
  map: SetTrie<T, V>,
  old_name: T,
  new_name: T,
) {
  require new_name == new_name
  claim identical(
    map.contents().filter(entry => map.is_clash(entry.key, old_name, new_name)),
    if old_name == new_name {
      []
    } else {
      map.contents()
        .filter(entry => is_subset([old_name], entry.key))
        .filter(entry => map.finds_a_clash(entry.key, old_name, new_name))
    },
  )

  keys_have_no_nans(map)
  clashes_are_found_among(map, map.contents(), old_name, new_name)
}

proof fn clashes_are_found_among<T: Ordered + Copy + Owned, V>(
  map: SetTrie<T, V>,
  entries: [Entry<T, V>],
  old_name: T,
  new_name: T,
) {
  require new_name == new_name, every entry in entries { is_same_set(entry.key, entry.key) }
  claim identical(
    entries.filter(entry => map.is_clash(entry.key, old_name, new_name)),
    if old_name == new_name {
      []
    } else {
      entries
        .filter(entry => is_subset([old_name], entry.key))
        .filter(entry => map.finds_a_clash(entry.key, old_name, new_name))
    },
  )

  if entries.last() is some(last) {
    if last.key.has(old_name) { a_clash_is_found(map, last.key, old_name, new_name) }
    clashes_are_found_among(map, entries[..entries.size - 1], old_name, new_name)
  }
}

// If two keys would merge, then one has the old name and the other has the new one.
proof fn one_of_a_merge_clashes<T: Ordered>(a: [T], b: [T], old_name: T, new_name: T) {
  require is_same_set(a, a), is_same_set(b, b), new_name == new_name
  require would_merge(a, b, old_name, new_name)
  claim would_merge(b, a, old_name, new_name)
  claim (a.has(old_name) and b.has(new_name)) or (b.has(old_name) and a.has(new_name))

  unfold would_merge(a, b, old_name, new_name)
  unfold would_merge(b, a, old_name, new_name)
  what_becomes_the_same(a, b, old_name, new_name)
  sets_split(a, b, old_name, new_name)
}

proof fn merging_keys_clash<T: Ordered + Copy + Owned, V>(
  map: SetTrie<T, V>,
  old_name: T,
  new_name: T,
) {
  require new_name == new_name
  claim map.has_keys_that_merge(old_name, new_name)
    == (map.contents().filter(entry => map.is_clash(entry.key, old_name, new_name)).size > 0)

  keys_have_no_nans(map)
  prove every a in map.contents() {
    every b in map.contents() {
      if would_merge(a.key, b.key, old_name, new_name) {
        map.is_clash(a.key, old_name, new_name) or map.is_clash(b.key, old_name, new_name)
      }
    }
  } by {
    one_of_a_merge_clashes(a.key, b.key, old_name, new_name)
  }
}

// They're the map's keys that have an element, each once.
spec fn SetTrie.are_keys_with(self, keys: [List<T>], element: T) -> Bool {
  opaque

  (every key in keys {
    key.has(element) and any entry in @contents() { identical(entry.key, key) }
  })
    and (every entry in @contents() {
      not entry.key.has(element) or any key in keys { identical(entry.key, key) }
    })
    and every j in 0..keys.size {
      every i in 0..j { not is_same_set(keys[i], keys[j]) }
    }
}

proof fn keys_differ<T: Ordered + Copy + Owned, V>(map: SetTrie<T, V>) {
  claim are_different(map.contents())

  prove every j in 0..map.contents().size {
    every i in 0..j {
      not is_same_set(map.contents()[i].key, map.contents()[j].key)
    }
  } by {
    contents_are_rows(map)
    spelling_keeps_subsets(
      map.contents()[i].key,
      map.contents()[j].key,
      map.trie.rows()[i].key.ids,
      map.trie.rows()[j].key.ids,
      map.dictionary.elements,
      map.dictionary.ranks,
    )
    if is_same_set(map.contents()[i].key, map.contents()[j].key) {
      order.subset_is_no_longer(
        map.trie.rows()[i].key.ids,
        map.trie.rows()[j].key.ids,
        map.dictionary.ranks,
      )
      order.subset_is_no_longer(
        map.trie.rows()[j].key.ids,
        map.trie.rows()[i].key.ids,
        map.dictionary.ranks,
      )
    }
  }
}

spec fn are_different<T: Ordered, V>(entries: [Entry<T, V>]) -> Bool {
  every j in 0..entries.size {
    every i in 0..j { not is_same_set(entries[i].key, entries[j].key) }
  }
}

proof fn choosing_keeps_keys_different<T: Ordered, V>(entries: [Entry<T, V>], element: T) {
  spec chosen = entries.filter(entry => is_subset([element], entry.key))

  require are_different(entries)

  claim are_different(chosen) and chosen.size == entries.count(entry => entry.key.has(element))
  claim every entry in chosen {
    entry.key.has(element) and any same in entries { identical(same.key, entry.key) }
  }

  claim every entry in entries {
    not entry.key.has(element) or any same in chosen { identical(entry.key, same.key) }
  }

  if entries.size > 0 {
    choosing_keeps_keys_different(entries[..entries.size - 1], element)
  }
}

proof fn chosen_keys_are_listed<T: Ordered + Copy + Owned, V>(
  map: SetTrie<T, V>,
  keys: [List<T>],
  element: T,
) {
  spec chosen = map.contents().filter(entry => is_subset([element], entry.key))

  require keys.size == chosen.size, every at, entry in chosen { identical(keys[at], entry.key) }

  claim map.are_keys_with(keys, element)
  claim keys.size == map.contents().count(entry => entry.key.has(element))

  keys_differ(map)
  choosing_keeps_keys_different(map.contents(), element)
}

// No move is in another's way, and no key is where one is going.
spec fn SetTrie.can_move(self, keys: [List<T>], old_name: T, new_name: T) -> Bool {
  opaque

  (every key in keys {
    is_same_set(key, key) and @value_of(renamed_key(key, old_name, new_name)) is none
  })
    and (every a in keys {
      every b in keys { not is_same_set(a, renamed_key(b, old_name, new_name)) }
    })
    and every j in 0..keys.size {
      every i in 0..j {
        not is_same_set(keys[i], keys[j])
          and not is_same_set(
            renamed_key(keys[i], old_name, new_name),
            renamed_key(keys[j], old_name, new_name),
          )
      }
    }
}

proof fn keys_can_move<T: Ordered + Copy + Owned, V>(
  map: SetTrie<T, V>,
  keys: [List<T>],
  old_name: T,
  new_name: T,
) {
  require old_name != new_name, new_name == new_name, map.are_keys_with(keys, old_name)
  require not map.has_keys_that_merge(old_name, new_name)
  claim map.can_move(keys, old_name, new_name)

  unfold map.are_keys_with(keys, old_name)
  unfold map.can_move(keys, old_name, new_name)
  keys_have_no_nans(map)
  prove every key in keys { is_same_set(key, key) }
  prove every key in keys { map.value_of(renamed_key(key, old_name, new_name)) is none } by {
    a_clash_is_found(map, key, old_name, new_name)
    unfold map.finds_a_clash(key, old_name, new_name)
  }

  prove every a in keys {
    every b in keys { not is_same_set(a, renamed_key(b, old_name, new_name)) }
  } by {
    only_the_names_change(b, old_name, new_name)
    sets_split(a, renamed_key(b, old_name, new_name), old_name, new_name)
  }

  prove every j in 0..keys.size {
    every i in 0..j {
      not is_same_set(
        renamed_key(keys[i], old_name, new_name),
        renamed_key(keys[j], old_name, new_name),
      )
    }
  } by {
    prove not would_merge(keys[i], keys[j], old_name, new_name)
    unfold would_merge(keys[i], keys[j], old_name, new_name)
  }
}

spec fn SetTrie.is_after_move(self, was: SetTrie<T, V>, key: [T], new_key: [T]) -> Bool {
  every other: List<T> {
    identical(
      @value_of(other),
      if is_same_set(other, new_key) {
        was.value_of(key)
      } else if is_same_set(other, key) {
        none
      } else {
        was.value_of(other)
      },
    )
  }
}

// The first `count` keys have moved, and nothing else has changed.
spec fn SetTrie.has_moved(
  self,
  before: SetTrie<T, V>,
  keys: [List<T>],
  count: Int,
  old_name: T,
  new_name: T,
) -> Bool {
  every key: List<T> {
    identical(@value_of(key), before.value_after(keys, count, key, old_name, new_name))
  }
}

// The value that a key has once the first `count` have moved.
spec fn SetTrie.value_after(
  self,
  keys: [List<T>],
  count: Int,
  key: [T],
  old_name: T,
  new_name: T,
) -> V? {
  opaque

  decreases count

  if not (0 < count <= keys.size) { return @value_of(key) }
  last = keys[count - 1]
  if is_same_set(key, renamed_key(last, old_name, new_name)) { return @value_of(last) }
  if is_same_set(key, last) { none } else { @value_after(keys, count - 1, key, old_name, new_name) }
}

proof fn sameness_carries<T: Ordered>(a: [T], b: [T], c: [T]) {
  claim if is_same_set(a, b) and is_same_set(a, c) { is_same_set(b, c) and is_same_set(c, b) }
}

// A key keeps its value unless a move starts or ends there.
proof fn what_moves_do<T: Ordered + Copy + Owned, V>(
  map: SetTrie<T, V>,
  keys: [List<T>],
  count: Int,
  key: [T],
  old_name: T,
  new_name: T,
) {
  spec value = map.value_after(keys, count, key, old_name, new_name)

  require 0 <= count <= keys.size

  claim identical(value, map.value_of(key)) or any at in 0..count {
    is_same_set(key, keys[at]) or is_same_set(key, renamed_key(keys[at], old_name, new_name))
  }

  claim value is none
    or (every at in 0..count { not is_same_set(key, keys[at]) })
    or any at in 0..count { is_same_set(key, renamed_key(keys[at], old_name, new_name)) }

  decreases count

  if count > 0 { what_moves_do(map, keys, count - 1, key, old_name, new_name) }
}

// No later move disturbs a value that has been moved.
proof fn a_moved_value_stays<T: Ordered + Copy + Owned, V>(
  map: SetTrie<T, V>,
  keys: [List<T>],
  count: Int,
  at: Int,
  key: [T],
  old_name: T,
  new_name: T,
) {
  require 0 <= at < count <= keys.size, map.can_move(keys, old_name, new_name)
  require is_same_set(key, renamed_key(keys[at], old_name, new_name))
  claim identical(map.value_after(keys, count, key, old_name, new_name), map.value_of(keys[at]))
  decreases count

  if at < count - 1 {
    spec moved = renamed_key(keys[at], old_name, new_name)
    unfold map.can_move(keys, old_name, new_name)
    sameness_carries(key, moved, keys[count - 1])
    sameness_carries(key, moved, renamed_key(keys[count - 1], old_name, new_name))
    a_moved_value_stays(map, keys, count - 1, at, key, old_name, new_name)
  }
}

// The earlier moves leave both ends of the next one alone.
proof fn the_next_can_move<T: Ordered + Copy + Owned, V>(
  map: SetTrie<T, V>,
  keys: [List<T>],
  at: Int,
  new_key: [T],
  old_name: T,
  new_name: T,
) {
  require 0 <= at < keys.size, identical(new_key, renamed_key(keys[at], old_name, new_name))
  require map.can_move(keys, old_name, new_name)
  claim identical(map.value_after(keys, at, keys[at], old_name, new_name), map.value_of(keys[at]))
  claim map.value_after(keys, at, new_key, old_name, new_name) is none

  unfold map.can_move(keys, old_name, new_name)
  what_moves_do(map, keys, at, keys[at], old_name, new_name)
  what_moves_do(map, keys, at, new_key, old_name, new_name)
}

proof fn one_more_has_moved<T: Ordered + Copy + Owned, V>(
  map: SetTrie<T, V>,
  was: SetTrie<T, V>,
  before: SetTrie<T, V>,
  keys: [List<T>],
  at: Int,
  new_key: List<T>,
  old_name: T,
  new_name: T,
) {
  require 0 <= at < keys.size, identical(new_key, renamed_key(keys[at], old_name, new_name))
  require before.can_move(keys, old_name, new_name),
    was.has_moved(before, keys, at, old_name, new_name)
  require map.is_after_move(was, keys[at], new_key)
  require keys[at].size <= Size.max_items(), new_key.size <= Size.max_items()
  claim map.has_moved(before, keys, at + 1, old_name, new_name) and was.value_of(new_key) is none

  the_next_can_move(before, keys, at, new_key, old_name, new_name)
}

proof fn renumbering_moves_nothing<T: Ordered + Copy + Owned, V>(
  map: SetTrie<T, V>,
  was: SetTrie<T, V>,
  before: SetTrie<T, V>,
  keys: [List<T>],
  old_name: T,
  new_name: T,
) {
  require map.has_entries_of(was), was.has_moved(before, keys, keys.size, old_name, new_name)
  claim map.has_moved(before, keys, keys.size, old_name, new_name)

  prove every key: List<T> { identical(map.value_of(key), was.value_of(key)) } by {
    values_are_mapped(map)
    values_are_mapped(was)
  }
}

// A key that lacks the old name stays the same set, and so does any if the names are equal.
proof fn other_keys_stay<T: Ordered>(key: [T], old_name: T, new_name: T) {
  require is_same_set(key, key), new_name == new_name, old_name == new_name or not key.has(old_name)
  claim is_same_set(key, renamed_key(key, old_name, new_name))

  only_the_names_change(key, old_name, new_name)
  sets_split(key, renamed_key(key, old_name, new_name), old_name, new_name)
  sets.equals_are_had_alike(key, old_name, new_name)
}

proof fn a_value_has_an_entry<T: Ordered + Copy + Owned, V>(map: SetTrie<T, V>, key: [T]) {
  claim map.value_of(key) is none or is_same_set(key, key)

  map.contents_agree_with_get(key)
  if map.contents().first_where(entry => is_same_set(entry.key, key)) is some(entry) {
    sameness_carries(entry.key, key, key)
  }
}

proof fn equal_names_change_nothing<T: Ordered + Copy + Owned, V>(
  map: SetTrie<T, V>,
  old_name: T,
  new_name: T,
) {
  require old_name == new_name, new_name == new_name
  claim map.is_renaming_of(map, old_name, new_name)
  claim every key: List<T> {
    map.value_of(key) is none
      or identical(map.value_of(renamed_key(key, old_name, new_name)), map.value_of(key))
  } by {
    a_value_has_an_entry(map, key)
    other_keys_stay(key, old_name, new_name)
    map.same_sets_have_one_value(key, renamed_key(key, old_name, new_name))
  }

  keys_have_no_nans(map)
  prove every entry in map.contents() {
    is_same_set(entry.key, renamed_key(entry.key, old_name, new_name))
  } by {
    other_keys_stay(entry.key, old_name, new_name)
  }
}

// The moves start from every stored key that has the old name, and from no other.
proof fn where_moves_start<T: Ordered + Copy + Owned, V>(
  map: SetTrie<T, V>,
  keys: [List<T>],
  key: [T],
  old_name: T,
) {
  require map.are_keys_with(keys, old_name)
  claim (key.has(old_name) and map.value_of(key) is not none)
    == any moved in keys { is_same_set(key, moved) }

  unfold map.are_keys_with(keys, old_name)
  map.contents_agree_with_get(key)
  prove every entry in map.contents() {
    is_same_set(entry.key, key) == is_same_set(key, entry.key)
      and (not is_same_set(key, entry.key) or key.has(old_name) == entry.key.has(old_name))
  } by {
    sets_split(key, entry.key, old_name, old_name)
  }
}

// They end at keys that weren't stored, and have only the new name.
proof fn where_moves_end<T: Ordered + Copy + Owned, V>(
  map: SetTrie<T, V>,
  keys: [List<T>],
  key: [T],
  old_name: T,
  new_name: T,
) {
  require old_name != new_name, new_name == new_name, map.are_keys_with(keys, old_name)
  require map.can_move(keys, old_name, new_name)
  claim every moved in keys {
    if is_same_set(key, renamed_key(moved, old_name, new_name)) {
      key.has(new_name)
        and not key.has(old_name)
        and map.value_of(key) is none
        and map.has_source_for(key, old_name, new_name)
    }
  } by {
    unfold map.are_keys_with(keys, old_name)
    unfold map.can_move(keys, old_name, new_name)
    only_the_names_change(moved, old_name, new_name)
    sets_split(key, renamed_key(moved, old_name, new_name), old_name, new_name)
    map.same_sets_have_one_value(key, renamed_key(moved, old_name, new_name))
  }
}

spec fn SetTrie.has_source_for(self, key: [T], old_name: T, new_name: T) -> Bool {
  any entry in @contents() { is_same_set(key, renamed_key(entry.key, old_name, new_name)) }
}

proof fn other_keys_are_their_own_sources<T: Ordered + Copy + Owned, V>(
  map: SetTrie<T, V>,
  key: [T],
  old_name: T,
  new_name: T,
) {
  require new_name == new_name
  claim key.has(old_name)
    or map.value_of(key) is none
    or map.has_source_for(key, old_name, new_name)

  map.contents_agree_with_get(key)
  if not key.has(old_name)
      and map.contents().first_where(entry => is_same_set(entry.key, key)) is some(entry) {
    sets_split(entry.key, key, old_name, new_name)
    sameness_carries(key, entry.key, entry.key)
    other_keys_stay(entry.key, old_name, new_name)
    sameness_carries(entry.key, key, renamed_key(entry.key, old_name, new_name))
  }
}

// Every key that had the old name has moved.
spec fn SetTrie.has_moved_all(
  self,
  before: SetTrie<T, V>,
  keys: [List<T>],
  old_name: T,
  new_name: T,
) -> Bool {
  old_name != new_name
    and new_name == new_name
    and before.are_keys_with(keys, old_name)
    and before.can_move(keys, old_name, new_name)
    and @has_moved(before, keys, keys.size, old_name, new_name)
}

proof fn what_a_key_has<T: Ordered + Copy + Owned, V>(
  map: SetTrie<T, V>,
  before: SetTrie<T, V>,
  keys: [List<T>],
  key: List<T>,
  old_name: T,
  new_name: T,
) {
  require map.has_moved_all(before, keys, old_name, new_name), key.size <= Size.max_items()
  claim map.value_of(key) is none
    or (not key.has(old_name) and before.has_source_for(key, old_name, new_name))
  claim if not key.has(old_name) and (not key.has(new_name) or before.value_of(key) is not none) {
    identical(map.value_of(key), before.value_of(key))
  }

  what_moves_do(before, keys, keys.size, key, old_name, new_name)
  where_moves_start(before, keys, key, old_name)
  where_moves_end(before, keys, key, old_name, new_name)
  other_keys_are_their_own_sources(before, key, old_name, new_name)
}

proof fn same_sets_stay_the_same<T: Ordered>(a: [T], b: [T], old_name: T, new_name: T) {
  require is_same_set(a, b), new_name == new_name
  claim is_same_set(renamed_key(a, old_name, new_name), renamed_key(b, old_name, new_name))

  sameness_carries(a, b, b)
  sameness_carries(b, a, a)
  sets_split(a, b, old_name, new_name)
  what_becomes_the_same(a, b, old_name, new_name)
}

proof fn where_a_value_goes<T: Ordered + Copy + Owned, V>(
  map: SetTrie<T, V>,
  before: SetTrie<T, V>,
  keys: [List<T>],
  key: List<T>,
  old_name: T,
  new_name: T,
) {
  spec after = renamed_key(key, old_name, new_name)

  require map.has_moved_all(before, keys, old_name, new_name), key.size <= Size.max_items()
  require before.value_of(key) is not none

  claim identical(map.value_of(after), before.value_of(key))

  where_moves_start(before, keys, key, old_name)
  if keys.find_where(moved => is_same_set(key, moved)) is some(at) {
    same_sets_stay_the_same(key, keys[at], old_name, new_name)
    before.same_sets_have_one_value(key, keys[at])
    a_moved_value_stays(before, keys, keys.size, at, after, old_name, new_name)
  } else {
    what_a_key_has(map, before, keys, key, old_name, new_name)
    a_value_has_an_entry(before, key)
    other_keys_stay(key, old_name, new_name)
    map.same_sets_have_one_value(key, after)
  }
}

proof fn lookups_are_renamed<T: Ordered + Copy + Owned, V>(
  map: SetTrie<T, V>,
  before: SetTrie<T, V>,
  keys: [List<T>],
  old_name: T,
  new_name: T,
) {
  require map.has_moved_all(before, keys, old_name, new_name)
  claim every key: List<T> {
    before.value_of(key) is none
      or identical(map.value_of(renamed_key(key, old_name, new_name)), before.value_of(key))
  } by {
    where_a_value_goes(map, before, keys, key, old_name, new_name)
  }

  claim every key: List<T> {
    if key.has(old_name) {
      map.value_of(key) is none
    } else {
      key.has(new_name) or identical(map.value_of(key), before.value_of(key))
    }
  } by {
    what_a_key_has(map, before, keys, key, old_name, new_name)
  }
}

proof fn an_entry_has_its_value<T: Ordered + Copy + Owned, V>(map: SetTrie<T, V>, at: Int) {
  spec entry = map.contents()[at]

  require 0 <= at < map.contents().size

  claim identical(map.value_of(entry.key), some(entry.value))

  keys_have_no_nans(map)
  map.contents_agree_with_get(entry.key)
}

proof fn entries_are_renamed<T: Ordered + Copy + Owned, V>(
  map: SetTrie<T, V>,
  before: SetTrie<T, V>,
  keys: [List<T>],
  old_name: T,
  new_name: T,
) {
  require map.has_moved_all(before, keys, old_name, new_name)
  claim every entry in map.contents() { not entry.key.has(old_name) }
  claim map.is_renaming_of(before, old_name, new_name)

  prove every at, entry in map.contents() {
    not entry.key.has(old_name) and before.has_source_for(entry.key, old_name, new_name)
  } by {
    an_entry_has_its_value(map, at)
    what_a_key_has(map, before, keys, entry.key, old_name, new_name)
  }

  prove every at, was in before.contents() {
    any entry in map.contents() {
      is_same_set(entry.key, renamed_key(was.key, old_name, new_name))
        and identical(entry.value, was.value)
    }
  } by {
    an_entry_has_its_value(before, at)
    where_a_value_goes(map, before, keys, was.key, old_name, new_name)
    map.contents_agree_with_get(renamed_key(was.key, old_name, new_name))
  }
}
