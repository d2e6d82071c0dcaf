// Renames an element, by removing each key that has it, and storing the value under the new key.

part of settrie

// Returns copies of the keys that have the old name, or none if any of them would clash.
fn SetTrie.keys_to_rename(self, old_name: T, new_name: T) -> List<List<T>>? {
  proved require old_name != new_name and new_name == new_name
  claim (result is none) == @has_keys_that_merge(old_name, new_name)
  claim if result is some(keys) {
    @are_keys_with(keys, old_name)
      and keys.size == @contents().count(entry => entry.key.has(old_name))
  }

  entries = @entries_with(old_name)
  proof clashes_are_found(self, old_name, new_name)
  proof merging_keys_clash(self, old_name, new_name)
  for entry in entries {
    if @would_clash(entry.key, old_name, new_name) { return none }
  }

  keys = entries.map(entry => entry.key.list())
  proof chosen_keys_are_listed(self, keys, old_name)
  keys
}

fn SetTrie.entries_with(self, element: T) -> List<Entry<T, V>> {
  from self

  claim identical(result, @contents().filter(entry => is_subset([element], entry.key)))

  @supersets_of([element]).list()
}

fn SetTrie.clashes_among(
  self,
  take entries: List<Entry<T, V>>,
  old_name: T,
  new_name: T,
) -> List<Entry<T, V>> {
  from entries

  claim identical(
    result,
    (old entries).filter(entry => @finds_a_clash(entry.key, old_name, new_name)),
  )

  var clashes = List<Entry<T, V>>()
  for entry in take entries {
    if @would_clash(entry.key, old_name, new_name) { clashes.push(entry) }
  }

  clashes
}

// Whether a key that has the old name would become the same as one that already has the new name.
// That one may have the old name too.
fn SetTrie.would_clash(self, key: [T], old_name: T, new_name: T) -> Bool {
  claim result == @finds_a_clash(key, old_name, new_name)

  @has(with_new_name(key, old_name, new_name)) or (not key.has(new_name) and @has(key + [new_name]))
}

fn with_new_name<T: Ordered + Copy + Owned>(key: [T], old_name: T, new_name: T) -> List<T> {
  claim identical(result, renamed_key(key, old_name, new_name))

  if key.has(old_name) { key.filter(element => element != old_name) + [new_name] } else { key }
}

fn SetTrie.move_all(edit self, keys: [List<T>], old_name: T, new_name: T) {
  spec before = old self

  proved require @can_move(keys, old_name, new_name)
  claim @has_moved(before, keys, keys.size, old_name, new_name) and @size == before.size
  claim keys.size > 0 or identical(self, before)

  for at, key in keys {
    // The earlier keys have moved, and the rest of the map is as it was.
    invariant @has_moved(before, keys, at, old_name, new_name) and @size == before.size
    invariant at > 0 or identical(self, before)

    spec was = self
    new_key = with_new_name(key, old_name, new_name)
    @move(key, new_key)
    proof one_more_has_moved(self, was, before, keys, at, new_key, old_name, new_name)
  }

  spec moved = self
  @rebuild_if_due(:rename(keys.sum(key => key.size)))
  proof renumbering_moves_nothing(self, moved, before, keys, old_name, new_name)
}

fn SetTrie.move(edit self, key: [T], new_key: [T]) {
  claim @is_after_move(old self, key, new_key)
  claim if (old self).value_of(new_key) is none { @size == old @size }

  value = @remove(key) else panic("a key that a search found is in the map")
  _ = @put(new_key, value)
}
