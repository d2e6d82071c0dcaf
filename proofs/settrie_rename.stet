part of settrie

// An importer proves these again for its own elements, so they keep some steps that the package's
// own types can do without.

// What `would_clash` looks up.
spec fn SetTrie.finds_a_clash(self, key: [T], old_name: T, new_name: T) -> Bool {
  opaque

  @value_of(renamed_key(key, old_name, new_name)) is not none
    or (not key.has(new_name) and @value_of(key + [new_name]) is not none)
}

// The two keys have the same elements, leaving the two names aside.
spec fn agree_elsewhere<T: Exact + Ordered>(a: [T], b: [T], old_name: T, new_name: T) -> Bool {
  opaque

  (every element in a { element == old_name or element == new_name or b.has(element) })
    and every element in b { element == old_name or element == new_name or a.has(element) }
}

// So whether two keys are the same set comes down to that, and to which of the names they have.
proof fn sets_split<T: Ordered>(a: [T], b: [T], old_name: T, new_name: T) {
  claim is_same_set(a, b)
    == (agree_elsewhere(a, b, old_name, new_name)
      and a.has(old_name) == b.has(old_name)
      and a.has(new_name) == b.has(new_name))

  unfold agree_elsewhere(a, b, old_name, new_name)
  sets.order_laws_among(a, [old_name], b)
  sets.order_laws_among(a, [new_name], b)
  sets.order_laws_among(b, [old_name], a)
  sets.order_laws_among(b, [new_name], a)
  sets.order_laws_among(a, b, [old_name])
  sets.order_laws_among(a, b, [new_name])
}

proof fn agreement_carries<T: Ordered>(a: [T], b: [T], c: [T], old_name: T, new_name: T) {
  require agree_elsewhere(a, b, old_name, new_name)
  claim agree_elsewhere(b, a, old_name, new_name)
  claim agree_elsewhere(a, c, old_name, new_name) == agree_elsewhere(b, c, old_name, new_name)
  claim agree_elsewhere(c, a, old_name, new_name) == agree_elsewhere(c, b, old_name, new_name)
}

proof fn only_the_names_change<T: Ordered>(key: [T], old_name: T, new_name: T) {
  spec after = renamed_key(key, old_name, new_name)

  require is_same_set(key, key), new_name == new_name

  claim agree_elsewhere(key, after, old_name, new_name)
  claim after.has(new_name) == (key.has(old_name) or key.has(new_name))
  claim after.has(old_name) == (old_name == new_name and key.has(old_name))
}

proof fn only_the_name_is_added<T: Ordered>(key: [T], old_name: T, new_name: T) {
  spec after = key + [new_name]

  require is_same_set(key, key), new_name == new_name

  claim agree_elsewhere(key, after, old_name, new_name)
  claim after.has(new_name) and (after.has(old_name) or not key.has(old_name))
}

proof fn what_becomes_the_same<T: Ordered>(a: [T], b: [T], old_name: T, new_name: T) {
  spec a_after = renamed_key(a, old_name, new_name)
  spec b_after = renamed_key(b, old_name, new_name)

  require is_same_set(a, a), is_same_set(b, b), new_name == new_name

  claim is_same_set(a_after, b_after)
    == (agree_elsewhere(a, b, old_name, new_name)
      and (a.has(old_name) or a.has(new_name)) == (b.has(old_name) or b.has(new_name)))

  only_the_names_change(a, old_name, new_name)
  only_the_names_change(b, old_name, new_name)
  agreement_carries(a, a_after, b, old_name, new_name)
  agreement_carries(b, b_after, a_after, old_name, new_name)
  sets_split(a_after, b_after, old_name, new_name)
  if old_name == new_name {
    sets.equals_are_had_alike(a, old_name, new_name)
    sets.equals_are_had_alike(b, old_name, new_name)
  }
}

// There are only two keys that have the new name and would merge with this one.
proof fn two_keys_can_clash<T: Ordered>(key: [T], other: [T], old_name: T, new_name: T) {
  spec after = renamed_key(key, old_name, new_name)

  require is_same_set(key, key), is_same_set(other, other), new_name == new_name
  require key.has(old_name)

  claim (other.has(new_name) and would_merge(key, other, old_name, new_name))
    == (old_name != new_name
      and (is_same_set(other, after)
        or (not key.has(new_name) and is_same_set(other, key + [new_name]))))

  unfold would_merge(key, other, old_name, new_name)
  what_becomes_the_same(key, other, old_name, new_name)
  only_the_names_change(key, old_name, new_name)
  only_the_name_is_added(key, old_name, new_name)
  agreement_carries(key, after, other, old_name, new_name)
  agreement_carries(key, key + [new_name], other, old_name, new_name)
  if agree_elsewhere(key, other, old_name, new_name) {
    agreement_carries(key, other, key, old_name, new_name)
  }

  if agree_elsewhere(other, key, old_name, new_name) {
    agreement_carries(other, key, key, old_name, new_name)
  }

  sets_split(key, other, old_name, new_name)
  sets_split(other, after, old_name, new_name)
  sets_split(other, key + [new_name], old_name, new_name)
  if old_name == new_name {
    sets.equals_are_had_alike(key, old_name, new_name)
    sets.equals_are_had_alike(other, old_name, new_name)
  }
}

proof fn keys_have_no_nans<T: Ordered + Copy + Owned, V>(map: SetTrie<T, V>) {
  claim every entry in map.contents() { is_same_set(entry.key, entry.key) }

  contents_are_rows(map)
}

proof fn a_clash_is_found<T: Ordered + Copy + Owned, V>(
  map: SetTrie<T, V>,
  key: [T],
  old_name: T,
  new_name: T,
) {
  require is_same_set(key, key), key.has(old_name), new_name == new_name
  claim map.is_clash(key, old_name, new_name)
    == (old_name != new_name and map.finds_a_clash(key, old_name, new_name))

  keys_have_no_nans(map)
  map.contents_agree_with_get(renamed_key(key, old_name, new_name))
  map.contents_agree_with_get(key + [new_name])
  prove every other in map.contents() {
    (other.key.has(new_name) and would_merge(key, other.key, old_name, new_name))
      == (old_name != new_name
        and (is_same_set(other.key, renamed_key(key, old_name, new_name))
          or (not key.has(new_name) and is_same_set(other.key, key + [new_name]))))
  } by {
    two_keys_can_clash(key, other.key, old_name, new_name)
  }
}

proof fn clashes_are_found<T: Ordered + Copy + Owned, V>(
  map: SetTrie<T, V>,
  old_name: T,
  new_name: T,
) {
  require new_name == new_name
  claim identical(
    map.contents().filter(entry => map.is_clash(entry.key, old_name, new_name)),
    if old_name == new_name {
      []
    } else {
      map.contents()
        .filter(entry => is_subset([old_name], entry.key))
        .filter(entry => map.finds_a_clash(entry.key, old_name, new_name))
    },
  )

  keys_have_no_nans(map)
  clashes_are_found_among(map, map.contents(), old_name, new_name)
}

proof fn clashes_are_found_among<T: Ordered + Copy + Owned, V>(
  map: SetTrie<T, V>,
  entries: [Entry<T, V>],
  old_name: T,
  new_name: T,
) {
  require new_name == new_name, every entry in entries { is_same_set(entry.key, entry.key) }
  claim identical(
    entries.filter(entry => map.is_clash(entry.key, old_name, new_name)),
    if old_name == new_name {
      []
    } else {
      entries
        .filter(entry => is_subset([old_name], entry.key))
        .filter(entry => map.finds_a_clash(entry.key, old_name, new_name))
    },
  )

  if entries.last() is some(last) {
    if last.key.has(old_name) { a_clash_is_found(map, last.key, old_name, new_name) }
    clashes_are_found_among(map, entries[..entries.size - 1], old_name, new_name)
  }
}
