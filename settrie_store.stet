// Stores, finds and takes out one key, for the calls in settrie.stet.

part of settrie

inline fn SetTrie.store(edit self, key: [T], take value: V) -> V? {
  claim can_order(key) and (old self).answers(key, result)
  claim @size == old @size + Int(result is none)
  claim every other: List<T> { @maps(other, old value) or not is_same_set(other, key) }
  claim every other: List<T> {
    every stored: V {
      is_same_set(other, key) or @maps(other, stored) == (old self).maps(other, stored)
    }
  }

  var ids = @dictionary.add_all(key)
  @dictionary.sort(edit ids)
  spec known = @dictionary.elements
  prove names(ids, key, known)
  proof trie.validity_survives(@trie, old @dictionary.ranks, @dictionary.ranks)
  proof names_survive(@trie, old @dictionary.elements, known, old @dictionary.ranks)
  proof only_one_key_is_named(@trie, ids, key, known, @dictionary.ranks)
  replaced = put_in(edit @trie, ids, value, @dictionary.ranks)
  if replaced is none {
    for at, id in ids {
      invariant spells(@elements, old @trie.ids.list() + ids[..at], known)

      @elements.push(@dictionary.elements[id])
    }

    @size += 1
  }

  proof same_sets_have_one_name(ids, key, known)
  replaced
}

// This is `Trie.put`, with what it does to the totals and the spans.
inline fn put_in<V>(edit trie: Trie<V>, key: [Int], take value: V, ranks: [Int]) -> V? {
  spec before = old trie

  proved require trie.is_valid(ranks) and is_key(key, ranks) and keys_are_apart(trie)
  claim trie.is_valid(ranks) and keys_are_apart(trie)
  claim if result is some(replaced) {
    stores(before, key, replaced)
  } else {
    not before.has_key(key)
  }

  claim stores(trie, key, old value)
  claim every row: Row<V> {
    if row.key.ids == key {
      not trie.holds(row) or identical(row.value, old value)
    } else {
      trie.holds(row) == before.holds(row)
    }
  }

  claim trie.ids.list() == if result is none { before.ids.list() + key } else { before.ids.list() }
  claim trie.rows().size == before.rows().size + Int(result is none)
  claim total_size(trie.rows()) - total_size(before.rows())
    == trie.ids.list().size - before.ids.list().size

  proof held_rows_are_keys(trie, ranks)
  replaced = trie.put(key, value, ranks)
  proof one_key_changes(before, trie, key, ranks)
  replaced
}

// Panics if there's a NaN. That equals nothing, so a key that's found has none.
inline fn SetTrie.find_or_refuse(self, key: [T]) -> Place? {
  place = @find(key)
  if place is none { refuse_nans(key) }
  place
}

fn SetTrie.find(self, key: [T]) -> Place? {
  claim never panics
  claim terminates
  claim if result is some(place) {
    @trie.is_row(place)
      and @trie.holds(@trie.row_at(place))
      and names(@trie.row_at(place).key.ids, key, @dictionary.elements)
  }

  claim every row: Row<V> {
    if @trie.holds(row) and names(row.key.ids, key, @dictionary.elements) {
      result is some(place) and @trie.row_at(place).key.ids == row.key.ids
    }
  }

  probe = Probe.new(key, @dictionary.elements)
  spec ids = ids_for(probe)
  proof rows_are_spelled(self)
  prove every row: Row<V> {
    if @trie.holds(row) and names(row.key.ids, key, @dictionary.elements) {
      row.key.ids == ids and probe.is_for(ids, @dictionary.ranks)
    }
  } by {
    probe_is_for_its_name(probe, row.key.ids, @dictionary.ranks)
  }

  if @trie.narrow_down(probe, proof_only(ids), proof_only(@dictionary.ranks)) is some(place) {
    prove @trie.holds(@trie.row_at(place))
    stored = search.entry_of(@trie.row_at(place), @elements).key
    proof probe_equals_its_name(probe, stored, @trie.row_at(place).key.ids, @dictionary.ranks)
    if probe.equals_set(stored) { return place }
  }

  none
}

inline fn SetTrie.take_out(edit self, key: [T]) -> V? {
  claim can_order(key) and (old self).answers(key, result)
  claim @size == old @size - Int(result is not none)
  claim every other: List<T> {
    every value: V {
      @maps(other, value) == ((old self).maps(other, value) and not is_same_set(other, key))
    }
  }

  prove every held: Row<V> {
    every other: List<T> {
      if names(held.key.ids, other, @dictionary.elements) and is_same_set(other, key) {
        names(held.key.ids, key, @dictionary.elements)
      }
    }
  } by {
    // Without this step, the proof only just passes for a list of floats.
    same_sets_have_one_name(held.key.ids, other, @dictionary.elements)
  }

  row = @trie.remove(try @find_or_refuse(key), proof_only(@dictionary.ranks))
  proof held_rows_are_keys(old @trie, @dictionary.ranks)
  proof one_key_changes(old @trie, @trie, row.key.ids, @dictionary.ranks)
  proof same_sets_have_one_name(row.key.ids, key, @dictionary.elements)
  proof sum_bounds(@trie.rows(), other => Int(other.key.size), 0, 1 << 56)
  @size -= 1
  @unused += row.key.size
  some(take row.value)
}
