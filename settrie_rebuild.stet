// Rebuilds the map now and then, to clear away what removed keys left behind, and to give the
// common ids to the most used elements. No answer depends on it, but memory and speed do.

part of settrie

// Removed keys may leave behind this many elements for each that's still stored, and a few more.
const unused_per_stored = 3
const extra_unused = 256

// A *review* asks whether a rebuild would number the elements better. It reads the whole map, so
// the first waits for this many elements, and each later one for this many times as many.
const first_review = 2048
const growth_between_reviews = 4

// A new name starts out as a rare element, which slows searches if many keys have it. So there's
// also a review after a rename that has moved more than one in this many of the stored elements.
const large_rename_ratio = 8

// A review calls for a rebuild if that would make more than one in this many elements common.
const worthwhile_gain_ratio = 128

// What has just been done to the map. A rename holds how many elements its keys have.
type Change = put | removal | rename(Int)

// This alone decides when to rebuild.
inline fn SetTrie.rebuild_if_due(edit self, change: Change) {
  claim @has_entries_of(old self) and @size == old @size
  claim if change == :rename(0) { identical(self, old self) }

  is_due = match change {
    :put => @elements.size > @next_review and @review_numbering()
    :removal => @unused > (@elements.size - @unused) * unused_per_stored + extra_unused
    :rename(moved) => moved > @elements.size / large_rename_ratio and @review_numbering()
  }

  if is_due { @rebuild() }
}

// Sets the next review, and returns whether the common ids have gone to elements that are used
// noticeably less than the most used. That's rare once the map has a fair sample of keys.
fn SetTrie.review_numbering(edit self) -> Bool {
  claim identical(self, SetTrie { ..old self, next_review: @next_review })

  @next_review = @elements.size * growth_between_reviews
  if @dictionary.elements.size <= common_count { return false }

  var uses = List.filled(@dictionary.elements.size, 0)
  for at in 0..@elements.size {
    invariant uses.size == @dictionary.elements.size and every count in uses { 0 <= count <= at }

    uses[@trie.ids.at(at)] += 1
  }

  current = uses[..common_count].sum()
  uses.sort_by_int(count => -count)
  uses[..common_count].sum() - current > @elements.size / worthwhile_gain_ratio
}

// Stores the keys afresh, without what removed ones left behind, and with the most used elements
// numbered first. That takes time in proportion to all of their elements, so it's seldom done.
fn SetTrie.rebuild(edit self) {
  claim @has_entries_of(old self)

  spec was = old @dictionary
  proof rows_are_spelled(self)
  proof walk_finds_every_row(@trie, was.ranks)
  (old_ids, rows) = replace(edit @trie, Trie.new(@trie.width)).into_rows(proof_only(was.ranks))
  prove every row in rows { (old @trie).holds(row) }
  proof trie.only_one_key_counts(rows, (old @trie).rows(), [])
  (dictionary, new_ids) =
    @dictionary.renumbered(count_uses(rows, old_ids, @dictionary.elements.size))
  @dictionary = dictionary

  prove every row in rows { is_key(renumbered(row.key.ids, new_ids), @dictionary.ranks) }
  proof trie.validity_survives(@trie, [], @dictionary.ranks)
  spec moved = rows
  kept = put_all(edit @trie, edit @elements, rows, old_ids, new_ids, @dictionary)
  @elements.truncate(kept)
  if @unused > kept { @elements.shrink_to_fit() }
  @unused = 0
  @next_review = max(kept * growth_between_reviews, first_review)
  prove every row in moved {
    every key: List<T> {
      names(renumbered(row.key.ids, new_ids), key, @dictionary.elements)
        == names(row.key.ids, key, was.elements)
    }
  } by {
    renumbering_keeps_names(row.key.ids, new_ids, was.elements, @dictionary.elements)
  }
}

// Returns how many of the keys have each id.
inline fn count_uses<V>(rows: [Row<V>], ids: Ids, id_count: Size) -> List<Int> {
  proved require every row in rows {
    ids.holds(row.key) and every id in row.key.ids { 0 <= id < id_count }
  }

  proved require are_in_line(rows)
  claim result.size == id_count and every count in result { count >= 0 }
  claim every row in rows {
    every id in row.key.ids { result[id] > 0 }
  }

  var uses = List.filled(id_count, 0)
  spec var reached = 0
  for n, row in rows {
    invariant uses.size == id_count and every count in uses { 0 <= count <= reached }
    invariant 0 <= reached and are_past(rows, n, reached)
    invariant every done in 0..n {
      every id in rows[done].key.ids { uses[id] > 0 }
    }

    for depth in 0..row.key.size {
      invariant uses.size == id_count and every count in uses { 0 <= count <= reached + depth }
      invariant every done in 0..n {
        every id in rows[done].key.ids { uses[id] > 0 }
      }

      invariant every at in 0..depth { uses[row.key.ids[at]] > 0 }

      uses[ids.after(row.key, depth)] += 1
    }

    spec reached += row.key.size
  }

  uses
}

// Puts the rows in an empty trie under their new ids, and moves their elements up to close the
// gaps. Returns how many elements they have.
inline fn put_all<T: Ordered + Copy + Owned, V>(
  edit trie: Trie<V>,
  edit elements: [T],
  take rows: List<Row<V>>,
  old_ids: Ids,
  new_ids: [Int],
  dictionary: Dictionary<T>,
) -> Size {
  spec given = old rows

  proved require trie.is_valid(dictionary.ranks)
    and trie.ids.list().size == 0
    and trie.rows().size == 0
  proved require every row: Row<V> { not trie.holds(row) }
  proved require are_in_line(rows) and elements.size == old_ids.list().size
  proved require every row in rows {
    old_ids.holds(row.key)
      and is_key(renumbered(row.key.ids, new_ids), dictionary.ranks)
      and spells(
        elements[row.key.start..row.key.start + row.key.size],
        renumbered(row.key.ids, new_ids),
        dictionary.elements,
      )
  }

  proved require every j in 0..rows.size {
    every i in 0..j {
      renumbered(rows[i].key.ids, new_ids) != renumbered(rows[j].key.ids, new_ids)
    }
  }

  claim trie.is_valid(dictionary.ranks)
    and keys_are_apart(trie)
    and has_renumbered(trie, given, given.size, new_ids)
  claim result <= elements.size and spells(elements[..result], trie.ids.list(), dictionary.elements)
  claim trie.rows().size == given.size and total_size(trie.rows()) == result

  var key = List<Int>(), kept: Size = 0
  spec var reached = 0
  for n, row in take rows {
    invariant trie.is_valid(dictionary.ranks)
      and keys_are_apart(trie)
      and has_renumbered(trie, given, n, new_ids)
    invariant key.size == 0 and kept <= reached <= elements.size and are_past(given, n, reached)
    invariant spells(elements[..kept], trie.ids.list(), dictionary.elements)
    invariant every at in reached..elements.size { identical(elements[at], (old elements)[at]) }
    invariant trie.rows().size == n and total_size(trie.rows()) == kept

    renumber_and_pack(row.key, old_ids, new_ids, edit key, edit elements, kept)
    kept += row.key.size
    spec reached = if row.key.size > 0 { row.key.start + row.key.size } else { reached }
    prove not trie.has_key(key)
    _ = put_in(edit trie, key, take row.value, dictionary.ranks)
    key.clear()
  }

  kept
}

// Lists a key's new ids, and moves its elements back so that they start at `to`.
inline fn renumber_and_pack<T>(
  span: Span,
  old_ids: Ids,
  new_ids: [Int],
  edit key: List<Int>,
  edit elements: [T],
  to: Size,
) {
  proved require old_ids.holds(span) and elements.size == old_ids.list().size and key.size == 0
  proved require (span.size == 0 or to <= span.start)
    and every id in renumbered(span.ids, new_ids) { id >= 0 }
  claim key == renumbered(span.ids, new_ids)
  claim every at in 0..span.size {
    identical(elements[to + at], (old elements)[span.start + at])
  }

  claim every at, element in old elements {
    if at < to or at >= span.start + span.size or span.size == 0 {
      identical(elements[at], element)
    }
  }

  for depth in 0..span.size {
    invariant key == renumbered(span.ids, new_ids)[..depth]
    invariant every at in 0..depth {
      identical(elements[to + at], (old elements)[span.start + at])
    }

    invariant every at, element in old elements {
      if at < to or at >= span.start + depth or depth == 0 { identical(elements[at], element) }
    }

    key.push(new_ids[old_ids.at(span.start + depth)])
    elements.swap(to + depth, span.start + depth)
  }
}
