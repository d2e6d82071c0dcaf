// A map keyed by sets, which finds the stored subsets or supersets of a query.
//
// A key is given as a list of elements, whose order and repeats make no difference. An element can
// be of any type that has `<`, but passing a NaN is a panic.
//
// Every query gives its keys in ascending order, compared as lists of ascending elements. So {1}
// comes before {1, 2}, then {1, 3}, and then {2}. A near search gives the nearest keys first, and
// uses that order for those that are equally near.
//
// This file has all that an importer can use. The parts that it lists do the work.

pub module

part settrie_store, settrie_search, settrie_rename, settrie_rebuild
part proofs/settrie, proofs/settrie_near, proofs/settrie_rename

import ./dictionary { Dictionary, are_ranked, extends, stands_for }
import ./extremes { Extreme }
import ./gaps { Measure }
import ./keys { Ids, Span, common_count, count_shared }
import ./leaf { Row }
import ./near { gap_between, matches_of }
import ./near_walk { NearWalk, nearest_first, within }
import ./order { is_key }
import ./probe { Probe }
import ./queries { Query, are_ids_of }
import ./search
import ./sets { can_order, is_proper_subset, is_same_set, is_set, is_subset, refuse_nans, set_of }
import ./trie {
  Place, Trie, Width, contains, held_rows_are_keys, keys_are_unique, one_key_changes, total_size,
  walk_finds_every_row,
}

// A key and its value, both borrowed from the map. The key is in ascending order, with no repeats.
pub type Entry<T, V> = search.Entry<T, V>

// An iterator over entries, which borrows the map. It searches only as far as it's asked to.
pub type Search<T: Ordered + Copy + Owned, V> = search.Search<T, V>

// An entry that a near search found, and its `gap`: the elements that keep it from being a plain
// match, in ascending order and with no repeats.
pub type Match<T, V> = near.Match<T, V>

// Which kind of key a claim is about: `:subsets` or `:supersets`.
pub type Goal = queries.Goal

// An iterator over matches, nearest first. It too borrows the map, and searches as it's asked to.
pub type NearSearch<T: Ordered + Copy + Owned, V> = near.NearSearch<T, V>

// A rename was refused because it would have made two keys the same, and so lost a value. `clashes`
// lists the keys. They aren't in here, since a function can't fail with a Clash<T> for each of two
// types.
pub data Clash {}

Clash is Shown {
  fn text(self) -> LogLine { "the rename would make two keys the same" }
}

pub type SetTrie<T: Ordered + Copy + Owned, V> {
  dictionary: Dictionary<T>,
  trie: Trie<V>,
  // The element for each of the trie's ids, in the same place, so that a search can lend a key.
  elements: List<T> = [],
  // How many of those are left over from keys that have been removed.
  unused: Size = 0,
  // The numbering is looked at again once there are more elements than this.
  next_review: Size = first_review,
  pub readonly size: Size = 0,  // The number of keys.
}
  claim @trie.is_valid(@dictionary.ranks) and keys_are_apart(@trie)
  claim spells(@elements, @trie.ids.list(), @dictionary.elements)
  claim @size == @trie.rows().size and @elements.size - @unused == total_size(@trie.rows())

pub fn SetTrie.new() -> SetTrie<T, V> {
  claim every key: List<T> { result.value_of(key) is none }

  SetTrie.with_width(leaf.capacity)
}

// Tests use narrow leaves, so that a few keys are enough to divide them.
internal fn SetTrie.with_width(width: Width) -> SetTrie<T, V> {
  claim every row: Row<V> { not result.trie.holds(row) }

  SetTrie { dictionary: Dictionary.new(), trie: Trie.new(width) }
}

pub fn SetTrie.is_empty(self) -> Bool { @size == 0 }

// Stores a value under a key. Returns the value that it replaces, or none if the key is new.
pub fn SetTrie.put(edit self, key: [T], take value: V) -> ignorable V? {
  claim can_order(key)
  claim identical(result, (old self).value_of(key))
  claim every other: List<T> {
    identical(
      @value_of(other),
      if is_same_set(other, key) { some(old value) } else { (old self).value_of(other) },
    )
  }

  claim @size == old @size + Int(result is none)

  proof values_are_mapped(self)
  replaced = @store(key, value)
  @rebuild_if_due(:put)
  proof values_are_mapped(self)
  replaced
}

// Returns the value of exactly this key, without copying it.
pub fn SetTrie.get(self, key: [T]) -> read V? {
  from self

  claim never panics except [SetTrie.find_or_refuse]
  claim terminates
  claim identical(result, @value_of(key))

  proof value_is_in_its_row(self, key)
  @trie.row_at(try @find_or_refuse(key)).value
}

pub fn SetTrie.has(self, key: [T]) -> Bool { @get(key) is not none }

// Removes a key and returns its value, or returns none if the key isn't in the map.
pub fn SetTrie.remove(edit self, key: [T]) -> ignorable V? {
  claim can_order(key)
  claim identical(result, (old self).value_of(key))
  claim every other: List<T> {
    if is_same_set(other, key) {
      @value_of(other) is none
    } else {
      identical(@value_of(other), (old self).value_of(other))
    }
  }

  claim @size == old @size - Int(result is not none)

  proof values_are_mapped(self)
  removed = @take_out(key)
  @rebuild_if_due(:removal)
  proof values_are_mapped(self)
  removed
}

// Iterates over all the entries.
pub fn SetTrie.entries(self) -> Search<T, V> {
  claim identical(result.remaining(), @contents())

  @search(:supersets, [])
}

// Finds the keys that have no element outside the query, including the query itself.
pub fn SetTrie.subsets_of(self, query: [T]) -> Search<T, V> {
  from self

  claim identical(result.remaining(), @contents().filter(entry => is_subset(entry.key, query)))

  @search(:subsets, query)
}

// Stops at the first match.
pub fn SetTrie.has_subset_of(self, query: [T]) -> Bool {
  claim result == any entry in @contents() { is_subset(entry.key, query) }
  claim search.Walk.next_matches.calls.size <= 1

  @subsets_of(query).first() is not none
}

// Finds the keys that have every element of the query, including the query itself.
pub fn SetTrie.supersets_of(self, query: [T]) -> Search<T, V> {
  from self

  claim identical(result.remaining(), @contents().filter(entry => is_subset(query, entry.key)))

  @search(:supersets, query)
}

// Stops at the first match.
pub fn SetTrie.has_superset_of(self, query: [T]) -> Bool {
  claim result == any entry in @contents() { is_subset(query, entry.key) }
  claim search.Walk.next_matches.calls.size <= 1

  @supersets_of(query).first() is not none
}

// Finds the keys that have at most `allowance` elements outside the query, nearest first. Those
// elements are a match's gap.
pub fn SetTrie.near_subsets_of(self, query: [T], allowance: Int) -> NearSearch<T, V> {
  from self

  require allowance >= 0
  claim @are_nearest(result.remaining(), :subsets, query, allowance)

  @search_near(:subsets, query, allowance)
}

// Whether a key has at most `allowance` elements outside the query. Stops at the first that it
// finds, which needn't be the nearest.
pub fn SetTrie.has_near_subset_of(self, query: [T], allowance: Int) -> Bool {
  require allowance >= 0
  claim result == any entry in @contents() { gap_size(:subsets, entry.key, query) <= allowance }

  @has_near(:subsets, query, allowance)
}

// Finds the keys that lack at most `allowance` of the query's elements, nearest first. Those
// elements are a match's gap.
pub fn SetTrie.near_supersets_of(self, query: [T], allowance: Int) -> NearSearch<T, V> {
  from self

  require allowance >= 0
  claim @are_nearest(result.remaining(), :supersets, query, allowance)

  @search_near(:supersets, query, allowance)
}

// Whether a key lacks at most `allowance` of the query's elements. Stops at the first that it
// finds, which needn't be the nearest.
pub fn SetTrie.has_near_superset_of(self, query: [T], allowance: Int) -> Bool {
  require allowance >= 0
  claim result == any entry in @contents() { gap_size(:supersets, entry.key, query) <= allowance }

  @has_near(:supersets, query, allowance)
}

// Returns the entries whose keys contain no other key.
pub fn SetTrie.minimal(self) -> List<Entry<T, V>> {
  claim identical(result, @contents().filter(entry => @is_minimal(entry.key)))

  @extreme_entries(:minimal)
}

// Returns the entries whose keys no other key contains.
pub fn SetTrie.maximal(self) -> List<Entry<T, V>> {
  claim identical(result, @contents().filter(entry => @is_maximal(entry.key)))

  @extreme_entries(:maximal)
}

// Puts one element in place of another in every key, and returns how many keys changed. Each keeps
// its value. If two keys would become the same, it fails and changes nothing.
pub fn SetTrie.rename(edit self, old_name: T, new_name: T) -> ignorable Int fails Clash {
  spec before = old self

  claim fails == before.has_keys_that_merge(old_name, new_name)
  claim if fails or old_name == new_name or result == 0 { identical(self, before) }
  claim if succeeds {
    result
      == if old_name == new_name {
        0
      } else {
        before.contents().count(entry => entry.key.has(old_name))
      }
  }

  // Each value is under its key's new name, and there are no other keys.
  claim if succeeds { @is_renaming_of(before, old_name, new_name) }
  claim if succeeds {
    every key: List<T> {
      before.value_of(key) is none
        or identical(@value_of(renamed_key(key, old_name, new_name)), before.value_of(key))
    }
  }

  // No key is lost, none keeps the old name, and one that has neither name is left alone.
  claim @size == before.size
  claim if succeeds and old_name != new_name {
    (every entry in @contents() { not entry.key.has(old_name) })
      and every key: List<T> { not key.has(old_name) or @value_of(key) is none }
  }

  claim every key: List<T> {
    key.has(old_name) or key.has(new_name) or identical(@value_of(key), before.value_of(key))
  }

  refuse_nans([old_name, new_name])
  if old_name == new_name {
    proof clashes_are_found(self, old_name, new_name)
    proof merging_keys_clash(self, old_name, new_name)
    proof equal_names_change_nothing(self, old_name, new_name)
    return 0
  }

  keys = @keys_to_rename(old_name, new_name) else fail Clash {}
  proof keys_can_move(self, keys, old_name, new_name)
  @move_all(keys, old_name, new_name)
  proof lookups_are_renamed(self, before, keys, old_name, new_name)
  proof entries_are_renamed(self, before, keys, old_name, new_name)
  keys.size
}

// Returns the entries that have to be removed before this rename can be done.
pub fn SetTrie.clashes(self, old_name: T, new_name: T) -> List<Entry<T, V>> {
  from self

  claim old_name == old_name and new_name == new_name
  claim identical(result, @contents().filter(entry => @is_clash(entry.key, old_name, new_name)))

  refuse_nans([old_name, new_name])
  proof clashes_are_found(self, old_name, new_name)
  if old_name == new_name { return [] }
  @clashes_among(@entries_with(old_name), old_name, new_name)
}

// The rest of this file is for claims, including an importer's, and is never compiled.

// Every entry, as an exhaustive scan finds them.
pub spec fn SetTrie.contents(self) -> [Entry<T, V>] { search.entries_of(@trie.rows(), @elements) }

// The value that a scan finds under a key, which is what `get` returns. The map's claims use this
// and not `get`, which panics on a NaN: an importer's proof of them can't assume that it returns.
pub spec fn SetTrie.value_of(self, key: [T]) -> V? {
  opaque

  entry = try @contents().first_where(entry => is_same_set(entry.key, key))
  some(entry.value)
}

pub spec fn SetTrie.is_minimal(self, key: [T]) -> Bool {
  not any other in @contents() { is_proper_subset(other.key, key) }
}

pub spec fn SetTrie.is_maximal(self, key: [T]) -> Bool {
  not any other in @contents() { is_proper_subset(key, other.key) }
}

// What a key becomes in a rename. It may be out of order, and have repeats.
pub spec fn renamed_key<T: Ordered>(key: [T], old_name: T, new_name: T) -> [T] {
  claim result.size <= key.size

  // A `map` would be plainer, but an importer's proofs can't follow one if T is `()`.
  if key.has(old_name) { key.filter(element => element != old_name) + [new_name] } else { key }
}

// Two different keys would become the same.
pub spec fn would_merge<T: Ordered>(a: [T], b: [T], old_name: T, new_name: T) -> Bool {
  opaque

  not is_same_set(a, b)
    and is_same_set(renamed_key(a, old_name, new_name), renamed_key(b, old_name, new_name))
}

pub spec fn SetTrie.has_keys_that_merge(self, old_name: T, new_name: T) -> Bool {
  any a in @contents() {
    any b in @contents() { would_merge(a.key, b.key, old_name, new_name) }
  }
}

// The map has each of the other's entries under its renamed key, and no more.
pub spec fn SetTrie.is_renaming_of(self, other: SetTrie<T, V>, old_name: T, new_name: T) -> Bool {
  (every was in other.contents() {
    any entry in @contents() {
      is_same_set(entry.key, renamed_key(was.key, old_name, new_name))
        and identical(entry.value, was.value)
    }
  })
    and every entry in @contents() {
      any was in other.contents() {
        is_same_set(entry.key, renamed_key(was.key, old_name, new_name))
      }
    }
}

// The key has the old name, and would merge with one that has the new name.
pub spec fn SetTrie.is_clash(self, key: [T], old_name: T, new_name: T) -> Bool {
  key.has(old_name) and any other in @contents() {
    other.key.has(new_name) and would_merge(key, other.key, old_name, new_name)
  }
}

// A key's gap is its elements that aren't in the query if the goal is `:subsets`, and the query's
// that aren't in the key if it's `:supersets`. It's in ascending order, with no repeats.
pub spec fn is_gap<T: Exact + Ordered>(gap: [T], goal: Goal, key: [T], query: [T]) -> Bool {
  if goal is :subsets {
    sets.is_difference(gap, key, query)
  } else {
    sets.is_difference(gap, query, key)
  }
}

pub spec fn gap_size<T: Exact + Ordered>(goal: Goal, key: [T], query: [T]) -> Int {
  if goal is :subsets { sets.count_outside(key, query) } else { sets.count_outside(query, key) }
}

// The entries within an allowance, as a scan for each size of gap would find them.
pub spec fn SetTrie.nearest(self, goal: Goal, query: [T], allowance: Int) -> [Entry<T, V>] {
  decreases allowance + 1

  if allowance < 0 { return [] }
  @nearest(goal, query, allowance - 1)
    + @contents().filter(entry => gap_size(goal, entry.key, query) == allowance)
}

// The matches are just those entries, each with its gap.
pub spec fn SetTrie.are_nearest(
  self,
  matches: [Match<T, V>],
  goal: Goal,
  query: [T],
  allowance: Int,
) -> Bool {
  entries = @nearest(goal, query, allowance)
  matches.size == entries.size and every at, found in matches {
    identical(found.key, entries[at].key)
      and identical(found.value, entries[at].value)
      and is_gap(found.gap, goal, found.key, query)
      and found.gap.size == gap_size(goal, found.key, query)
  }
}

spec fn is_among<T, V>(entry: Entry<T, V>, entries: [Entry<T, V>]) -> Bool {
  any other in entries { identical(other, entry) }
}

spec fn comes_before<T: Ordered>(goal: Goal, a: [T], b: [T], query: [T]) -> Bool {
  gap_size(goal, a, query) < gap_size(goal, b, query)
    or (gap_size(goal, a, query) == gap_size(goal, b, query) and a < b)
}

// The order and repeats of a key's elements make no difference. A proof needn't cite this.
pub proof fn SetTrie.same_sets_have_one_value(self, a: [T], b: [T]) {
  about @value_of(a), @value_of(b)
  claim if is_same_set(a, b) { identical(@value_of(a), @value_of(b)) }

  value_is_in_its_row(self, a)
  value_is_in_its_row(self, b)
  prove every row: Row<V> {
    if is_same_set(a, b) {
      names(row.key.ids, a, @dictionary.elements) == names(row.key.ids, b, @dictionary.elements)
    }
  }
}

// The contents have each key once and in ascending order, and so does any query's share of them.
pub proof fn SetTrie.contents_are_in_order(self) {
  claim every entry in @contents() { is_set(entry.key) }
  claim every j in 0..@contents().size {
    every i in 0..j { @contents()[i].key < @contents()[j].key }
  }

  contents_are_rows(self)
  prove every j in 0..@contents().size {
    every i in 0..j { @contents()[i].key < @contents()[j].key }
  } by {
    spelling_keeps_order(
      @contents()[i].key,
      @contents()[j].key,
      @trie.rows()[i].key.ids,
      @trie.rows()[j].key.ids,
      @dictionary.elements,
      @dictionary.ranks,
    )
  }
}

// The contents are just what `get` finds.
pub proof fn SetTrie.contents_agree_with_get(self, key: [T]) {
  claim every entry in @contents() {
    if is_same_set(entry.key, key) { identical(@value_of(key), some(entry.value)) }
  }

  claim (@value_of(key) is not none) == any entry in @contents() { is_same_set(entry.key, key) }

  contents_are_rows(self)
  entries_are_named(self, key)
  value_is_in_its_row(self, key)
}

pub proof fn SetTrie.size_counts_the_contents(self) { claim @size == @contents().size }

// A near search has each entry that's within its allowance, and no other. None comes before a
// nearer one, and those that are equally near ascend, so none comes twice.
pub proof fn SetTrie.nearest_come_first(self, goal: Goal, query: [T], allowance: Int) {
  spec entries = @nearest(goal, query, allowance)

  claim every entry in entries {
    gap_size(goal, entry.key, query) <= allowance and is_among(entry, @contents())
  }

  claim every entry in @contents() {
    gap_size(goal, entry.key, query) > allowance or is_among(entry, entries)
  }

  claim every j in 0..entries.size {
    every i in 0..j { comes_before(goal, entries[i].key, entries[j].key, query) }
  }

  decreases allowance + 1

  if allowance >= 0 {
    @nearest_come_first(goal, query, allowance - 1)
    @contents_are_in_order()
    equally_near_entries_ascend(@contents(), goal, query, allowance)
  }
}

// Raising the allowance only adds entries at the end.
pub proof fn SetTrie.a_larger_allowance_only_adds(
  self,
  goal: Goal,
  query: [T],
  small: Int,
  large: Int,
) {
  spec fewer = @nearest(goal, query, small)
  spec more = @nearest(goal, query, large)

  require small <= large

  claim fewer.size <= more.size and identical(more[..fewer.size], fewer)

  decreases large - small

  if small < large { @a_larger_allowance_only_adds(goal, query, small, large - 1) }
}
