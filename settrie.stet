// A map keyed by sets, which finds the stored subsets or supersets of a query.
//
// A key is given as a list of elements, whose order and repeats make no difference. An element can
// be of any type that has `<`, but passing a NaN is a panic.
//
// Every query gives its keys in ascending order, compared as lists of ascending elements. So {1}
// comes before {1, 2}, then {1, 3}, and then {2}. A near search gives the nearest keys first, and
// uses that order for those that are equally near.

pub module

part proofs/settrie, proofs/settrie_near, proofs/settrie_rename

import ./dictionary { Dictionary, are_ranked, extends, stands_for }
import ./extremes { Extreme }
import ./gaps { Query, known_among }
import ./keys { Ids, Span, common_count, count_shared }
import ./leaf { Row }
import ./near { gap_between, matches_of }
import ./near_walk { NearWalk, nearest_first, within }
import ./order { is_key }
import ./probe { Probe }
import ./search
import ./sets { can_order, is_proper_subset, is_same_set, is_set, is_subset, refuse_nans, set_of }
import ./trie {
  Place, Trie, Width, contains, have_different_keys, held_rows_are_keys, keys_are_unique,
  one_key_changes, total_size, walk_finds_every_row,
}

const first_review = 2048

// A key and its value, both borrowed from the map. The key is in ascending order, with no repeats.
pub type Entry<T, V> = search.Entry<T, V>

// An iterator over entries, which borrows the map. It searches only as far as it's asked to.
pub type Search<T: Ordered + Copy + Owned, V> = search.Search<T, V>

// An entry that a near search found, and its `gap`: the elements that keep it from being a plain
// match, in ascending order and with no repeats.
pub type Match<T, V> = near.Match<T, V>

// Which kind of key a claim is about: `:subsets` or `:supersets`.
pub type Goal = search.Goal

// An iterator over matches, nearest first. It too borrows the map, and searches as it's asked to.
pub type NearSearch<T: Ordered + Copy + Owned, V> = near.NearSearch<T, V>

// A rename was refused because it would have made two keys the same, and so lost a value. `clashes`
// lists the keys. They aren't in here, since a function can't fail with a Clash<T> for each of two
// types.
pub data Clash {}

Clash is Shown {
  fn text(self) -> LogLine { "the rename would make two keys the same" }
}

pub type SetTrie<T: Ordered + Copy + Owned, V> {
  dictionary: Dictionary<T>,
  trie: Trie<V>,
  // The element for each of the trie's ids, in the same place, so that a search can lend a key.
  elements: List<T> = [],
  // How many of those are left over from keys that have been removed.
  unused: Size = 0,
  // The numbering is looked at again once there are more elements than this.
  next_review: Size = first_review,
  pub readonly size: Size = 0,  // The number of keys.
}
  claim @trie.is_valid(@dictionary.ranks) and keys_are_apart(@trie)
  claim spells(@elements, @trie.ids.list(), @dictionary.elements)
  claim @size == @trie.rows().size and @elements.size - @unused == total_size(@trie.rows())

pub fn SetTrie.new() -> SetTrie<T, V> {
  claim every key: List<T> { result.value_of(key) is none }

  SetTrie.with_width(leaf.capacity)
}

// Tests use narrow leaves, so that a few keys are enough to divide them.
internal fn SetTrie.with_width(width: Width) -> SetTrie<T, V> {
  claim every row: Row<V> { not result.trie.holds(row) }

  SetTrie { dictionary: Dictionary.new(), trie: Trie.new(width) }
}

pub fn SetTrie.is_empty(self) -> Bool { @size == 0 }

// Stores a value under a key. Returns the value that it replaces, or none if the key is new.
pub fn SetTrie.put(edit self, key: [T], take value: V) -> ignorable V? {
  claim can_order(key)
  claim identical(result, (old self).value_of(key))
  claim every other: List<T> {
    identical(
      @value_of(other),
      if is_same_set(other, key) { some(old value) } else { (old self).value_of(other) },
    )
  }

  claim @size == old @size + Int(result is none)

  proof values_are_mapped(self)
  replaced = @store(key, value)
  if @elements.size > @next_review { @review_numbering() }
  proof values_are_mapped(self)
  replaced
}

inline fn SetTrie.store(edit self, key: [T], take value: V) -> V? {
  claim can_order(key) and (old self).answers(key, result)
  claim @size == old @size + Int(result is none)
  claim every other: List<T> { @maps(other, old value) or not is_same_set(other, key) }
  claim every other: List<T> {
    every stored: V {
      is_same_set(other, key) or @maps(other, stored) == (old self).maps(other, stored)
    }
  }

  var ids = @dictionary.add_all(key)
  @dictionary.sort(edit ids)
  spec known = @dictionary.elements
  prove names(ids, key, known)
  proof trie.validity_survives(@trie, old @dictionary.ranks, @dictionary.ranks)
  proof names_survive(@trie, old @dictionary.elements, known, old @dictionary.ranks)
  proof only_one_key_is_named(@trie, ids, key, known, @dictionary.ranks)
  replaced = put_in(edit @trie, ids, value, @dictionary.ranks)
  if replaced is none {
    for at, id in ids {
      invariant spells(@elements, old @trie.ids.list() + ids[..at], known)

      @elements.push(@dictionary.elements[id])
    }

    @size += 1
  }

  proof same_sets_have_one_name(ids, key, known)
  replaced
}

// This is `Trie.put`, with what it does to the totals and the spans.
inline fn put_in<V>(edit trie: Trie<V>, key: [Int], take value: V, ranks: [Int]) -> V? {
  spec before = old trie

  proved require trie.is_valid(ranks) and is_key(key, ranks) and keys_are_apart(trie)
  claim trie.is_valid(ranks) and keys_are_apart(trie)
  claim if result is some(replaced) {
    stores(before, key, replaced)
  } else {
    not before.has_key(key)
  }

  claim stores(trie, key, old value)
  claim every row: Row<V> {
    if row.key.ids == key {
      not trie.holds(row) or identical(row.value, old value)
    } else {
      trie.holds(row) == before.holds(row)
    }
  }

  claim trie.ids.list() == if result is none { before.ids.list() + key } else { before.ids.list() }
  claim trie.rows().size == before.rows().size + Int(result is none)
  claim total_size(trie.rows()) - total_size(before.rows())
    == trie.ids.list().size - before.ids.list().size

  proof held_rows_are_keys(trie, ranks)
  replaced = trie.put(key, value, ranks)
  proof one_key_changes(before, trie, key, ranks)
  replaced
}

// Renumbers the elements, if the common ids have gone to ones that are used noticeably less than
// the most used. That's rare once the map has a fair sample of keys.
fn SetTrie.review_numbering(edit self) {
  claim @has_entries_of(old self)

  @next_review = @elements.size * 4
  if @dictionary.elements.size <= common_count { return }

  var uses = List.filled(@dictionary.elements.size, 0)
  for at in 0..@elements.size {
    invariant uses.size == @dictionary.elements.size and every count in uses { 0 <= count <= at }

    uses[@trie.ids.at(at)] += 1
  }

  current = uses[..common_count].sum()
  uses.sort_by_int(count => -count)
  if uses[..common_count].sum() - current > @elements.size / 128 { @rebuild() }
}

// Returns the value of exactly this key, without copying it.
pub fn SetTrie.get(self, key: [T]) -> read V? {
  from self

  claim never panics except [SetTrie.find_or_refuse]
  claim terminates
  claim identical(result, @value_of(key))

  proof value_is_in_its_row(self, key)
  @trie.row_at(try @find_or_refuse(key)).value
}

pub fn SetTrie.has(self, key: [T]) -> Bool { @get(key) is not none }

// Panics if there's a NaN. That equals nothing, so a key that's found has none.
inline fn SetTrie.find_or_refuse(self, key: [T]) -> Place? {
  place = @find(key)
  if place is none { refuse_nans(key) }
  place
}

fn SetTrie.find(self, key: [T]) -> Place? {
  claim never panics
  claim terminates
  claim if result is some(place) {
    @trie.is_row(place)
      and @trie.holds(@trie.row_at(place))
      and names(@trie.row_at(place).key.ids, key, @dictionary.elements)
  }

  claim every row: Row<V> {
    if @trie.holds(row) and names(row.key.ids, key, @dictionary.elements) {
      result is some(place) and @trie.row_at(place).key.ids == row.key.ids
    }
  }

  probe = Probe.new(key, @dictionary.elements)
  spec ids = ids_for(probe)
  proof rows_are_spelled(self)
  prove every row: Row<V> {
    if @trie.holds(row) and names(row.key.ids, key, @dictionary.elements) {
      row.key.ids == ids and probe.is_for(ids, @dictionary.ranks)
    }
  } by {
    probe_is_for_its_name(probe, row.key.ids, @dictionary.ranks)
  }

  if @trie.narrow_down(probe, proof_only(ids), proof_only(@dictionary.ranks)) is some(place) {
    prove @trie.holds(@trie.row_at(place))
    stored = search.entry_of(@trie.row_at(place), @elements).key
    proof probe_equals_its_name(probe, stored, @trie.row_at(place).key.ids, @dictionary.ranks)
    if probe.equals_set(stored) { return place }
  }

  none
}

// Removes a key and returns its value, or returns none if the key isn't in the map.
pub fn SetTrie.remove(edit self, key: [T]) -> ignorable V? {
  claim can_order(key)
  claim identical(result, (old self).value_of(key))
  claim every other: List<T> {
    if is_same_set(other, key) {
      @value_of(other) is none
    } else {
      identical(@value_of(other), (old self).value_of(other))
    }
  }

  claim @size == old @size - Int(result is not none)

  proof values_are_mapped(self)
  removed = @take_out(key)
  if @unused > (@elements.size - @unused) * 3 + 256 { @rebuild() }
  proof values_are_mapped(self)
  removed
}

inline fn SetTrie.take_out(edit self, key: [T]) -> V? {
  claim can_order(key) and (old self).answers(key, result)
  claim @size == old @size - Int(result is not none)
  claim every other: List<T> {
    every value: V {
      @maps(other, value) == ((old self).maps(other, value) and not is_same_set(other, key))
    }
  }

  prove every held: Row<V> {
    every other: List<T> {
      if names(held.key.ids, other, @dictionary.elements) and is_same_set(other, key) {
        names(held.key.ids, key, @dictionary.elements)
      }
    }
  } by {
    // Without this step, the proof only just passes for a list of floats.
    same_sets_have_one_name(held.key.ids, other, @dictionary.elements)
  }

  row = @trie.remove(try @find_or_refuse(key), proof_only(@dictionary.ranks))
  proof held_rows_are_keys(old @trie, @dictionary.ranks)
  proof one_key_changes(old @trie, @trie, row.key.ids, @dictionary.ranks)
  proof same_sets_have_one_name(row.key.ids, key, @dictionary.elements)
  proof sum_bounds(@trie.rows(), other => Int(other.key.size), 0, 1 << 56)
  @size -= 1
  @unused += row.key.size
  some(take row.value)
}

// Puts one element in place of another in every key, and returns how many keys changed. Each keeps
// its value. If two keys would become the same, it fails and changes nothing.
pub fn SetTrie.rename(edit self, old_name: T, new_name: T) -> ignorable Int fails Clash {
  spec before = old self

  claim fails == before.has_keys_that_merge(old_name, new_name)
  claim if fails or old_name == new_name or result == 0 { identical(self, before) }
  claim if succeeds {
    result
      == if old_name == new_name {
        0
      } else {
        before.contents().count(entry => entry.key.has(old_name))
      }
  }

  // Each value is under its key's new name, and there are no other keys.
  claim if succeeds { @is_renaming_of(before, old_name, new_name) }
  claim if succeeds {
    every key: List<T> {
      before.value_of(key) is none
        or identical(@value_of(renamed_key(key, old_name, new_name)), before.value_of(key))
    }
  }

  // No key is lost, none keeps the old name, and one that has neither name is left alone.
  claim @size == before.size
  claim if succeeds and old_name != new_name {
    (every entry in @contents() { not entry.key.has(old_name) })
      and every key: List<T> { not key.has(old_name) or @value_of(key) is none }
  }

  claim every key: List<T> {
    key.has(old_name) or key.has(new_name) or identical(@value_of(key), before.value_of(key))
  }

  is_refused = not @clashes(old_name, new_name).is_empty()
  proof merging_keys_clash(self, old_name, new_name)
  if is_refused { fail Clash {} }
  if old_name == new_name {
    proof equal_names_change_nothing(self, old_name, new_name)
    return 0
  }

  keys = @keys_with(old_name)
  proof keys_can_move(self, keys, old_name, new_name)
  @move_all(keys, old_name, new_name)
  proof lookups_are_renamed(self, before, keys, old_name, new_name)
  proof entries_are_renamed(self, before, keys, old_name, new_name)
  keys.size
}

fn SetTrie.keys_with(self, element: T) -> List<List<T>> {
  claim @are_keys_with(result, element)
  claim result.size == @contents().count(entry => entry.key.has(element))

  keys = @entries_with(element).map(entry => entry.key.list())
  proof chosen_keys_are_listed(self, keys, element)
  keys
}

fn SetTrie.move_all(edit self, keys: [List<T>], old_name: T, new_name: T) {
  spec before = old self

  proved require @can_move(keys, old_name, new_name)
  claim @has_moved(before, keys, keys.size, old_name, new_name) and @size == before.size
  claim keys.size > 0 or identical(self, before)

  for at, key in keys {
    // The earlier keys have moved, and the rest of the map is as it was.
    invariant @has_moved(before, keys, at, old_name, new_name) and @size == before.size
    invariant at > 0 or identical(self, before)

    spec was = self
    new_key = with_new_name(key, old_name, new_name)
    @move(key, new_key)
    proof one_more_has_moved(self, was, before, keys, at, new_key, old_name, new_name)
  }

  // A new name starts out as a rare element, which slows searches if many keys have it. A review
  // reads the whole map, so it's only made after a rename that has moved a fair part of it.
  if keys.sum(key => key.size) > @elements.size / 8 {
    spec was = self
    @review_numbering()
    proof renumbering_moves_nothing(self, was, before, keys, old_name, new_name)
  }
}

fn SetTrie.move(edit self, key: [T], new_key: [T]) {
  claim @is_after_move(old self, key, new_key)
  claim if (old self).value_of(new_key) is none { @size == old @size }

  value = @remove(key) else panic("a key that a search found is in the map")
  _ = @put(new_key, value)
}

// Returns the entries that have to be removed before this rename can be done.
pub fn SetTrie.clashes(self, old_name: T, new_name: T) -> List<Entry<T, V>> {
  from self

  claim old_name == old_name and new_name == new_name
  claim identical(result, @contents().filter(entry => @is_clash(entry.key, old_name, new_name)))

  refuse_nans([old_name, new_name])
  proof clashes_are_found(self, old_name, new_name)
  if old_name == new_name { return [] }
  @clashes_among(@entries_with(old_name), old_name, new_name)
}

fn SetTrie.entries_with(self, element: T) -> List<Entry<T, V>> {
  from self

  claim identical(result, @contents().filter(entry => is_subset([element], entry.key)))

  @supersets_of([element]).list()
}

fn SetTrie.clashes_among(
  self,
  take entries: List<Entry<T, V>>,
  old_name: T,
  new_name: T,
) -> List<Entry<T, V>> {
  from entries

  claim identical(
    result,
    (old entries).filter(entry => @finds_a_clash(entry.key, old_name, new_name)),
  )

  var clashes = List<Entry<T, V>>()
  for entry in take entries {
    if @would_clash(entry.key, old_name, new_name) { clashes.push(entry) }
  }

  clashes
}

// Whether a key that has the old name would become the same as one that already has the new name.
// That one may have the old name too.
fn SetTrie.would_clash(self, key: [T], old_name: T, new_name: T) -> Bool {
  claim result == @finds_a_clash(key, old_name, new_name)

  @has(with_new_name(key, old_name, new_name)) or (not key.has(new_name) and @has(key + [new_name]))
}

fn with_new_name<T: Ordered + Copy + Owned>(key: [T], old_name: T, new_name: T) -> List<T> {
  claim identical(result, renamed_key(key, old_name, new_name))

  if key.has(old_name) { key.filter(element => element != old_name) + [new_name] } else { key }
}

// Stores the keys afresh, without what removed ones left behind, and with the most used elements
// numbered first. That takes time in proportion to all of their elements, so it's seldom done.
fn SetTrie.rebuild(edit self) {
  claim @has_entries_of(old self)

  spec was = old @dictionary
  proof rows_are_spelled(self)
  proof walk_finds_every_row(@trie, was.ranks)
  (old_ids, rows) = replace(edit @trie, Trie.new(@trie.width)).into_rows(proof_only(was.ranks))
  prove every row in rows { (old @trie).holds(row) }
  proof trie.only_one_key_counts(rows, (old @trie).rows(), [])
  (dictionary, new_ids) =
    @dictionary.renumbered(count_uses(rows, old_ids, @dictionary.elements.size))
  @dictionary = dictionary

  prove every row in rows { is_key(renumbered(row.key.ids, new_ids), @dictionary.ranks) }
  proof trie.validity_survives(@trie, [], @dictionary.ranks)
  spec moved = rows
  kept = put_all(edit @trie, edit @elements, rows, old_ids, new_ids, @dictionary)
  @elements.truncate(kept)
  if @unused > kept { @elements.shrink_to_fit() }
  @unused = 0
  @next_review = max(kept * 4, first_review)
  prove every row in moved {
    every key: List<T> {
      names(renumbered(row.key.ids, new_ids), key, @dictionary.elements)
        == names(row.key.ids, key, was.elements)
    }
  } by {
    renumbering_keeps_names(row.key.ids, new_ids, was.elements, @dictionary.elements)
  }
}

// Returns how many of the keys have each id.
inline fn count_uses<V>(rows: [Row<V>], ids: Ids, id_count: Size) -> List<Int> {
  proved require every row in rows {
    ids.holds(row.key) and every id in row.key.ids { 0 <= id < id_count }
  }

  proved require are_in_line(rows)
  claim result.size == id_count and every count in result { count >= 0 }
  claim every row in rows {
    every id in row.key.ids { result[id] > 0 }
  }

  var uses = List.filled(id_count, 0)
  spec var reached = 0
  for n, row in rows {
    invariant uses.size == id_count and every count in uses { 0 <= count <= reached }
    invariant 0 <= reached and are_past(rows, n, reached)
    invariant every done in 0..n {
      every id in rows[done].key.ids { uses[id] > 0 }
    }

    for depth in 0..row.key.size {
      invariant uses.size == id_count and every count in uses { 0 <= count <= reached + depth }
      invariant every done in 0..n {
        every id in rows[done].key.ids { uses[id] > 0 }
      }

      invariant every at in 0..depth { uses[row.key.ids[at]] > 0 }

      uses[ids.after(row.key, depth)] += 1
    }

    spec reached += row.key.size
  }

  uses
}

// Puts the rows in an empty trie under their new ids, and moves their elements up to close the
// gaps. Returns how many elements they have.
inline fn put_all<T: Ordered + Copy + Owned, V>(
  edit trie: Trie<V>,
  edit elements: [T],
  take rows: List<Row<V>>,
  old_ids: Ids,
  new_ids: [Int],
  dictionary: Dictionary<T>,
) -> Size {
  spec given = old rows

  proved require trie.is_valid(dictionary.ranks)
    and trie.ids.list().size == 0
    and trie.rows().size == 0
  proved require every row: Row<V> { not trie.holds(row) }
  proved require are_in_line(rows) and elements.size == old_ids.list().size
  proved require every row in rows {
    old_ids.holds(row.key)
      and is_key(renumbered(row.key.ids, new_ids), dictionary.ranks)
      and spells(
        elements[row.key.start..row.key.start + row.key.size],
        renumbered(row.key.ids, new_ids),
        dictionary.elements,
      )
  }

  proved require every j in 0..rows.size {
    every i in 0..j {
      renumbered(rows[i].key.ids, new_ids) != renumbered(rows[j].key.ids, new_ids)
    }
  }

  claim trie.is_valid(dictionary.ranks)
    and keys_are_apart(trie)
    and has_renumbered(trie, given, given.size, new_ids)
  claim result <= elements.size and spells(elements[..result], trie.ids.list(), dictionary.elements)
  claim trie.rows().size == given.size and total_size(trie.rows()) == result

  var key = List<Int>(), kept: Size = 0
  spec var reached = 0
  for n, row in take rows {
    invariant trie.is_valid(dictionary.ranks)
      and keys_are_apart(trie)
      and has_renumbered(trie, given, n, new_ids)
    invariant key.size == 0 and kept <= reached <= elements.size and are_past(given, n, reached)
    invariant spells(elements[..kept], trie.ids.list(), dictionary.elements)
    invariant every at in reached..elements.size { identical(elements[at], (old elements)[at]) }
    invariant trie.rows().size == n and total_size(trie.rows()) == kept

    renumber_and_pack(row.key, old_ids, new_ids, edit key, edit elements, kept)
    kept += row.key.size
    spec reached = if row.key.size > 0 { row.key.start + row.key.size } else { reached }
    prove not trie.has_key(key)
    _ = put_in(edit trie, key, take row.value, dictionary.ranks)
    key.clear()
  }

  kept
}

// Lists a key's new ids, and moves its elements back so that they start at `to`.
inline fn renumber_and_pack<T>(
  span: Span,
  old_ids: Ids,
  new_ids: [Int],
  edit key: List<Int>,
  edit elements: [T],
  to: Size,
) {
  proved require old_ids.holds(span) and elements.size == old_ids.list().size and key.size == 0
  proved require (span.size == 0 or to <= span.start)
    and every id in renumbered(span.ids, new_ids) { id >= 0 }
  claim key == renumbered(span.ids, new_ids)
  claim every at in 0..span.size {
    identical(elements[to + at], (old elements)[span.start + at])
  }

  claim every at, element in old elements {
    if at < to or at >= span.start + span.size or span.size == 0 {
      identical(elements[at], element)
    }
  }

  for depth in 0..span.size {
    invariant key == renumbered(span.ids, new_ids)[..depth]
    invariant every at in 0..depth {
      identical(elements[to + at], (old elements)[span.start + at])
    }

    invariant every at, element in old elements {
      if at < to or at >= span.start + depth or depth == 0 { identical(elements[at], element) }
    }

    key.push(new_ids[old_ids.at(span.start + depth)])
    elements.swap(to + depth, span.start + depth)
  }
}

pub fn SetTrie.entries(self) -> Search<T, V> {
  claim identical(result.remaining(), @contents())

  @search(:supersets, [])
}

// Finds the keys that have no element outside the query, including the query itself.
pub fn SetTrie.subsets_of(self, query: [T]) -> Search<T, V> {
  from self

  claim identical(result.remaining(), @contents().filter(entry => is_subset(entry.key, query)))

  @search(:subsets, query)
}

// Stops at the first match.
pub fn SetTrie.has_subset_of(self, query: [T]) -> Bool {
  claim result == any entry in @contents() { is_subset(entry.key, query) }
  claim search.Walk.next_matches.calls.size <= 1

  @subsets_of(query).first() is not none
}

// Finds the keys that have every element of the query, including the query itself.
pub fn SetTrie.supersets_of(self, query: [T]) -> Search<T, V> {
  from self

  claim identical(result.remaining(), @contents().filter(entry => is_subset(query, entry.key)))

  @search(:supersets, query)
}

// Stops at the first match.
pub fn SetTrie.has_superset_of(self, query: [T]) -> Bool {
  claim result == any entry in @contents() { is_subset(query, entry.key) }
  claim search.Walk.next_matches.calls.size <= 1

  @supersets_of(query).first() is not none
}

fn SetTrie.search(self, goal: Goal, query: [T]) -> Search<T, V> {
  from self

  claim identical(
    result.remaining(),
    @contents().filter(entry => is_wanted(goal, entry.key, query)),
  )

  proof filters_agree(self, goal, query, @size)
  Search.new(@trie, @elements, @dictionary, goal, query)
}

// Finds the keys that have at most `allowance` elements outside the query, nearest first. Those
// elements are a match's gap.
pub fn SetTrie.near_subsets_of(self, query: [T], allowance: Int) -> NearSearch<T, V> {
  from self

  require allowance >= 0
  claim @are_nearest(result.remaining(), :subsets, query, allowance)

  @search_near(:subsets, query, allowance)
}

// Whether a key has at most `allowance` elements outside the query. Stops at the first that it
// finds, which needn't be the nearest.
pub fn SetTrie.has_near_subset_of(self, query: [T], allowance: Int) -> Bool {
  require allowance >= 0
  claim result == any entry in @contents() { gap_size(:subsets, entry.key, query) <= allowance }

  @has_near(:subsets, query, allowance)
}

// Finds the keys that lack at most `allowance` of the query's elements, nearest first. Those
// elements are a match's gap.
pub fn SetTrie.near_supersets_of(self, query: [T], allowance: Int) -> NearSearch<T, V> {
  from self

  require allowance >= 0
  claim @are_nearest(result.remaining(), :supersets, query, allowance)

  @search_near(:supersets, query, allowance)
}

// Whether a key lacks at most `allowance` of the query's elements. Stops at the first that it
// finds, which needn't be the nearest.
pub fn SetTrie.has_near_superset_of(self, query: [T], allowance: Int) -> Bool {
  require allowance >= 0
  claim result == any entry in @contents() { gap_size(:supersets, entry.key, query) <= allowance }

  @has_near(:supersets, query, allowance)
}

fn SetTrie.search_near(self, goal: Goal, query: [T], allowance: Int) -> NearSearch<T, V> {
  from self

  proved require allowance >= 0
  claim @are_nearest(result.remaining(), goal, query, allowance)

  set = set_of(query)
  measure = @measure_from(goal, set)
  proof keys_are_sets(self)
  proof matches_are_the_nearest(self, measure, set, query, allowance)
  NearSearch.new(@trie, @size, @elements, set, measure, allowance)
}

fn SetTrie.has_near(self, goal: Goal, query: [T], allowance: Int) -> Bool {
  claim result == any entry in @contents() { gap_size(goal, entry.key, query) <= allowance }

  set = set_of(query)
  measure = @measure_from(goal, set)
  proof some_row_is_within(self, measure, set, query, allowance)
  var walk = NearWalk.new(@trie, measure, allowance)
  walk.next() is not none
}

fn SetTrie.measure_from(self, goal: Goal, set: [T]) -> Query {
  from self

  proved require is_set(set)
  claim result.goal == goal and @is_measured_by(result, set)

  found = @dictionary.find_all(set)
  proof known_ids_are_a_key(set, found, @dictionary.elements, @dictionary.ranks)
  measure = Query.new(goal, found, @dictionary.ranks)
  proof gaps_agree(self, measure, set, found)
  measure
}

// Returns the entries whose keys contain no other key.
pub fn SetTrie.minimal(self) -> List<Entry<T, V>> {
  claim identical(result, @contents().filter(entry => @is_minimal(entry.key)))

  @extreme_entries(:minimal)
}

// Returns the entries whose keys no other key contains.
pub fn SetTrie.maximal(self) -> List<Entry<T, V>> {
  claim identical(result, @contents().filter(entry => @is_maximal(entry.key)))

  @extreme_entries(:maximal)
}

fn SetTrie.extreme_entries(self, extreme: Extreme) -> List<Entry<T, V>> {
  claim identical(result, @contents().filter(entry => @is_extreme(extreme, entry.key)))

  beaten = extremes.beaten_rows(@trie, @dictionary.ranks, extreme)
  var entries = List<Entry<T, V>>()
  entries.reserve_exact(@size - beaten.sum(rows => rows.count_ones()))
  leaves = @trie.leaves_in_order(proof_only(@dictionary.ranks))
  spec var done = List<Entry<T, V>>()
  for n, number in leaves {
    invariant identical(done, search.entries_of(@trie.rows_in(leaves[..n]), @elements))
    invariant identical(entries, done.filter(entry => @is_extreme(extreme, entry.key)))

    spec before = done
    for at, row in @trie.leaves[number].rows {
      invariant identical(
        done,
        before + search.entries_of(@trie.leaves[number].rows[..at], @elements),
      )
      invariant identical(entries, done.filter(entry => @is_extreme(extreme, entry.key)))

      proof extremes_agree(self, extreme, number, at)
      if (beaten[number] >> at) & 1 == 0 { entries.push(search.entry_of(row, @elements)) }
      spec done = done + [Entry { key: search.key_in(row.key, @elements), value: row.value }]
    }
  }

  entries
}

// Every entry, as an exhaustive scan finds them. It's for claims, and is never compiled.
pub spec fn SetTrie.contents(self) -> [Entry<T, V>] { search.entries_of(@trie.rows(), @elements) }

// The value that a scan finds under a key, which is what `get` returns. The map's claims use this
// and not `get`, which panics on a NaN: an importer's proof of them can't assume that it returns.
pub spec fn SetTrie.value_of(self, key: [T]) -> V? {
  opaque

  entry = try @contents().first_where(entry => is_same_set(entry.key, key))
  some(entry.value)
}

pub spec fn SetTrie.is_minimal(self, key: [T]) -> Bool {
  not any other in @contents() { is_proper_subset(other.key, key) }
}

pub spec fn SetTrie.is_maximal(self, key: [T]) -> Bool {
  not any other in @contents() { is_proper_subset(key, other.key) }
}

// What a key becomes in a rename. It may be out of order, and have repeats.
pub spec fn renamed_key<T: Ordered>(key: [T], old_name: T, new_name: T) -> [T] {
  claim result.size <= key.size

  // A `map` would be plainer, but an importer's proofs can't follow one if T is `()`.
  if key.has(old_name) { key.filter(element => element != old_name) + [new_name] } else { key }
}

// Two different keys would become the same.
pub spec fn would_merge<T: Ordered>(a: [T], b: [T], old_name: T, new_name: T) -> Bool {
  opaque

  not is_same_set(a, b)
    and is_same_set(renamed_key(a, old_name, new_name), renamed_key(b, old_name, new_name))
}

pub spec fn SetTrie.has_keys_that_merge(self, old_name: T, new_name: T) -> Bool {
  any a in @contents() {
    any b in @contents() { would_merge(a.key, b.key, old_name, new_name) }
  }
}

// The map has each of the other's entries under its renamed key, and no more.
pub spec fn SetTrie.is_renaming_of(self, other: SetTrie<T, V>, old_name: T, new_name: T) -> Bool {
  (every was in other.contents() {
    any entry in @contents() {
      is_same_set(entry.key, renamed_key(was.key, old_name, new_name))
        and identical(entry.value, was.value)
    }
  })
    and every entry in @contents() {
      any was in other.contents() {
        is_same_set(entry.key, renamed_key(was.key, old_name, new_name))
      }
    }
}

// The key has the old name, and would merge with one that has the new name.
pub spec fn SetTrie.is_clash(self, key: [T], old_name: T, new_name: T) -> Bool {
  key.has(old_name) and any other in @contents() {
    other.key.has(new_name) and would_merge(key, other.key, old_name, new_name)
  }
}

// A key's gap is its elements that aren't in the query if the goal is `:subsets`, and the query's
// that aren't in the key if it's `:supersets`. It's in ascending order, with no repeats.
pub spec fn is_gap<T: Exact + Ordered>(gap: [T], goal: Goal, key: [T], query: [T]) -> Bool {
  if goal is :subsets {
    sets.is_difference(gap, key, query)
  } else {
    sets.is_difference(gap, query, key)
  }
}

pub spec fn gap_size<T: Exact + Ordered>(goal: Goal, key: [T], query: [T]) -> Int {
  if goal is :subsets { sets.count_outside(key, query) } else { sets.count_outside(query, key) }
}

// The entries within an allowance, as a scan for each size of gap would find them.
pub spec fn SetTrie.nearest(self, goal: Goal, query: [T], allowance: Int) -> [Entry<T, V>] {
  decreases allowance + 1

  if allowance < 0 { return [] }
  @nearest(goal, query, allowance - 1)
    + @contents().filter(entry => gap_size(goal, entry.key, query) == allowance)
}

// The matches are just those entries, each with its gap.
pub spec fn SetTrie.are_nearest(
  self,
  matches: [Match<T, V>],
  goal: Goal,
  query: [T],
  allowance: Int,
) -> Bool {
  entries = @nearest(goal, query, allowance)
  matches.size == entries.size and every at, found in matches {
    identical(found.key, entries[at].key)
      and identical(found.value, entries[at].value)
      and is_gap(found.gap, goal, found.key, query)
      and found.gap.size == gap_size(goal, found.key, query)
  }
}

spec fn is_among<T, V>(entry: Entry<T, V>, entries: [Entry<T, V>]) -> Bool {
  any other in entries { identical(other, entry) }
}

spec fn comes_before<T: Ordered>(goal: Goal, a: [T], b: [T], query: [T]) -> Bool {
  gap_size(goal, a, query) < gap_size(goal, b, query)
    or (gap_size(goal, a, query) == gap_size(goal, b, query) and a < b)
}

// The order and repeats of a key's elements make no difference. A proof needn't cite this.
pub proof fn SetTrie.same_sets_have_one_value(self, a: [T], b: [T]) {
  about @value_of(a), @value_of(b)
  claim if is_same_set(a, b) { identical(@value_of(a), @value_of(b)) }

  value_is_in_its_row(self, a)
  value_is_in_its_row(self, b)
  prove every row: Row<V> {
    if is_same_set(a, b) {
      names(row.key.ids, a, @dictionary.elements) == names(row.key.ids, b, @dictionary.elements)
    }
  }
}

// The contents have each key once and in ascending order, and so does any query's share of them.
pub proof fn SetTrie.contents_are_in_order(self) {
  claim every entry in @contents() { is_set(entry.key) }
  claim every j in 0..@contents().size {
    every i in 0..j { @contents()[i].key < @contents()[j].key }
  }

  contents_are_rows(self)
  prove every j in 0..@contents().size {
    every i in 0..j { @contents()[i].key < @contents()[j].key }
  } by {
    spelling_keeps_order(
      @contents()[i].key,
      @contents()[j].key,
      @trie.rows()[i].key.ids,
      @trie.rows()[j].key.ids,
      @dictionary.elements,
      @dictionary.ranks,
    )
  }
}

// The contents are just what `get` finds.
pub proof fn SetTrie.contents_agree_with_get(self, key: [T]) {
  claim every entry in @contents() {
    if is_same_set(entry.key, key) { identical(@value_of(key), some(entry.value)) }
  }

  claim (@value_of(key) is not none) == any entry in @contents() { is_same_set(entry.key, key) }

  contents_are_rows(self)
  entries_are_named(self, key)
  value_is_in_its_row(self, key)
}

pub proof fn SetTrie.size_counts_the_contents(self) { claim @size == @contents().size }

// A near search has each entry that's within its allowance, and no other. None comes before a
// nearer one, and those that are equally near ascend, so none comes twice.
pub proof fn SetTrie.nearest_come_first(self, goal: Goal, query: [T], allowance: Int) {
  spec entries = @nearest(goal, query, allowance)

  claim every entry in entries {
    gap_size(goal, entry.key, query) <= allowance and is_among(entry, @contents())
  }

  claim every entry in @contents() {
    gap_size(goal, entry.key, query) > allowance or is_among(entry, entries)
  }

  claim every j in 0..entries.size {
    every i in 0..j { comes_before(goal, entries[i].key, entries[j].key, query) }
  }

  decreases allowance + 1

  if allowance >= 0 {
    @nearest_come_first(goal, query, allowance - 1)
    @contents_are_in_order()
    equally_near_entries_ascend(@contents(), goal, query, allowance)
  }
}

// Raising the allowance only adds entries at the end.
pub proof fn SetTrie.a_larger_allowance_only_adds(
  self,
  goal: Goal,
  query: [T],
  small: Int,
  large: Int,
) {
  spec fewer = @nearest(goal, query, small)
  spec more = @nearest(goal, query, large)

  require small <= large

  claim fewer.size <= more.size and identical(more[..fewer.size], fewer)

  decreases large - small

  if small < large { @a_larger_allowance_only_adds(goal, query, small, large - 1) }
}
