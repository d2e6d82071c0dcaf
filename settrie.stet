// A map keyed by sets, which finds the stored subsets or supersets of a query.
//
// A key is given as a list of elements, whose order and repeats make no difference. An element can
// be of any type that has `<`, but passing a NaN is a panic.
//
// Every query gives its keys in ascending order, compared as lists of ascending elements. So {1}
// comes before {1, 2}, then {1, 3}, and then {2}.

pub module

import ./dictionary { Dictionary }
import ./extremes { Extreme }
import ./keys { Span, common_count }
import ./leaf
import ./search { Goal }
import ./sets {
  is_proper_subset, is_same_set, is_set, is_subset, is_at_positions, positions_in_order,
  refuse_nans,
}
import ./trie { Place, Trie, Width }

const first_review = 2048

// A key and its value, both borrowed from the map. The key is in ascending order, with no repeats.
pub type Entry<T, V> = search.Entry<T, V>

// An iterator over entries, which borrows the map. It searches only as far as it's asked to.
pub type Search<T: Ordered + Copy + Owned, V> = search.Search<T, V>

pub type SetTrie<T: Ordered + Copy + Owned, V> {
  dictionary: Dictionary<T>,
  trie: Trie<V>,
  // The element for each of the trie's ids, in the same place, so that a search can lend a key.
  elements: List<T> = [],
  // How many of those are left over from keys that have been removed.
  unused: Size = 0,
  // The numbering is looked at again once there are more elements than this.
  next_review: Size = first_review,
  pub readonly size: Size = 0,  // The number of keys.
}
  tested claim @dictionary.is_valid() and @trie.is_valid(@dictionary.ranks) and @has_elements()
  tested claim @size == @contents().size

pub fn SetTrie.new() -> SetTrie<T, V> {
  claim every key: List<T> { result.get(key) is none }

  SetTrie.with_width(leaf.capacity)
}

// Tests use narrow leaves, so that a few keys are enough to divide them.
internal fn SetTrie.with_width(width: Width) -> SetTrie<T, V> {
  SetTrie { dictionary: Dictionary.new(), trie: Trie.new(width) }
}

pub fn SetTrie.is_empty(self) -> Bool { @size == 0 }

// Stores a value under a key. Returns the value that it replaces, or none if the key is new.
pub fn SetTrie.put(edit self, key: [T], take value: V) -> ignorable V? {
  tested claim identical(result, (old self).get(key))
  tested claim every other: List<T> {
    identical(
      @get(other),
      if is_same_set(other, key) { some(old value) } else { (old self).get(other) },
    )
  }

  var ids = @dictionary.add_all(key)
  @dictionary.sort(edit ids)
  replaced = @trie.put(ids, value, @dictionary.ranks)
  if replaced is none {
    for id in ids { @elements.push(@dictionary.elements[id]) }
    @size += 1
    if @elements.size > @next_review { @review_numbering() }
  }

  replaced
}

// Renumbers the elements, if the common ids have gone to ones that are used noticeably less than
// the most used. That's rare once the map has a fair sample of keys.
fn SetTrie.review_numbering(edit self) {
  @next_review = @elements.size * 4
  if @dictionary.elements.size <= common_count { return }

  var uses = List.filled(@dictionary.elements.size, 0)
  @trie.ids.each(Span { start: 0, size: @elements.size }, id => { uses[id] += 1 })
  current = uses[..common_count].sum()
  uses.sort_by_int(count => -count)
  if uses[..common_count].sum() - current > @elements.size / 128 { @rebuild() }
}

// Returns the value of exactly this key, without copying it.
pub fn SetTrie.get(self, key: [T]) -> read V? {
  from self

  @trie.row_at(try @find(key)).value
}

pub fn SetTrie.has(self, key: [T]) -> Bool { @get(key) is not none }

// Comparing the key with the trie's labels takes fewer comparisons than finding all of its ids.
fn SetTrie.find(self, key: [T]) -> Place? {
  positions = positions_in_order(key)
  known = @dictionary.elements[..]
  if @trie.narrow_down(positions.size, (id, depth) => known[id] < key[positions[depth]])
      is some(place) {
    stored = search.entry_of(@trie.row_at(place), @elements).key
    if is_at_positions(stored, key, positions) { return place }
  }

  // A NaN equals nothing, so a key that's found has none.
  refuse_nans(key)
  none
}

// Removes a key and returns its value, or returns none if the key isn't in the map.
pub fn SetTrie.remove(edit self, key: [T]) -> ignorable V? {
  tested claim identical(result, (old self).get(key))
  tested claim every other: List<T> {
    if is_same_set(other, key) {
      @get(other) is none
    } else {
      identical(@get(other), (old self).get(other))
    }
  }

  row = @trie.remove(try @find(key))
  @size -= 1
  @unused += row.key.size
  if @unused > (@elements.size - @unused) * 3 + 256 { @rebuild() }
  some(take row.value)
}

// Stores the keys afresh, without what removed ones left behind, and with the most used elements
// numbered first. That takes time in proportion to all of their elements, so it's seldom done.
fn SetTrie.rebuild(edit self) {
  (old_ids, rows) = replace(edit @trie, Trie.new(@trie.width)).into_rows()
  var uses = List.filled(@dictionary.elements.size, 0)
  for row in rows {
    old_ids.each(row.key, id => { uses[id] += 1 })
  }

  (dictionary, new_ids) = @dictionary.renumbered(uses)
  @dictionary = dictionary

  var key = List<Int>(), kept = 0
  for row in take rows {
    for at in row.key.start..row.key.start + row.key.size {
      key.push(new_ids[old_ids.at(at)])
      @elements.swap(kept, at)
      kept += 1
    }

    _ = @trie.put(key, take row.value, @dictionary.ranks)
    key.clear()
  }

  @elements.truncate(kept)
  if @unused > kept { @elements.shrink_to_fit() }
  @unused = 0
  @next_review = max(kept * 4, first_review)
}

pub fn SetTrie.entries(self) -> Search<T, V> {
  tested claim identical(result.remaining(), @contents())

  @search(:supersets, [])
}

// Finds the keys that have no element outside the query, including the query itself.
pub fn SetTrie.subsets_of(self, query: [T]) -> Search<T, V> {
  from self

  tested claim identical(
    result.remaining(),
    @contents().filter(entry => is_subset(entry.key, query)),
  )

  @search(:subsets, query)
}

// Stops at the first match.
pub fn SetTrie.has_subset_of(self, query: [T]) -> Bool {
  tested claim result == any entry in @contents() { is_subset(entry.key, query) }

  @subsets_of(query).first() is not none
}

// Finds the keys that have every element of the query, including the query itself.
pub fn SetTrie.supersets_of(self, query: [T]) -> Search<T, V> {
  from self

  tested claim identical(
    result.remaining(),
    @contents().filter(entry => is_subset(query, entry.key)),
  )

  @search(:supersets, query)
}

// Stops at the first match.
pub fn SetTrie.has_superset_of(self, query: [T]) -> Bool {
  tested claim result == any entry in @contents() { is_subset(query, entry.key) }

  @supersets_of(query).first() is not none
}

fn SetTrie.search(self, goal: Goal, query: [T]) -> Search<T, V> {
  from self

  Search.new(@trie, @elements, @dictionary, goal, query)
}

// Returns the entries whose keys contain no other key.
pub fn SetTrie.minimal(self) -> List<Entry<T, V>> {
  tested claim identical(result, @contents().filter(entry => @is_minimal(entry.key)))

  @extreme_entries(:minimal)
}

// Returns the entries whose keys no other key contains.
pub fn SetTrie.maximal(self) -> List<Entry<T, V>> {
  tested claim identical(result, @contents().filter(entry => @is_maximal(entry.key)))

  @extreme_entries(:maximal)
}

fn SetTrie.extreme_entries(self, extreme: Extreme) -> List<Entry<T, V>> {
  beaten = extremes.beaten_rows(@trie, @dictionary.ranks, extreme)
  var entries = List<Entry<T, V>>()
  entries.reserve_exact(@size - beaten.sum(rows => rows.count_ones()))
  for number in @trie.leaves_in_order() {
    for at, row in @trie.leaves[number].rows {
      if (beaten[number] >> at) & 1 == 0 { entries.push(search.entry_of(row, @elements)) }
    }
  }

  entries
}

// Every entry, as an exhaustive scan finds them. It's for claims, and is never compiled.
pub spec fn SetTrie.contents(self) -> [Entry<T, V>] { search.entries_of(@trie.rows(), @elements) }

spec fn SetTrie.has_elements(self) -> Bool {
  @elements.size == @trie.ids.size()
    and @elements.size - @unused == @trie.rows().sum(row => Int(row.key.size))
    and every at, element in @elements { element == @dictionary.elements[@trie.ids.at(at)] }
}

pub spec fn SetTrie.is_minimal(self, key: [T]) -> Bool {
  not any other in @contents() { is_proper_subset(other.key, key) }
}

pub spec fn SetTrie.is_maximal(self, key: [T]) -> Bool {
  not any other in @contents() { is_proper_subset(key, other.key) }
}

// The contents have each key once and in ascending order, and so does any query's share of them.
pub proof fn SetTrie.contents_are_in_order(self) {
  tested claim every entry in @contents() { is_set(entry.key) }
  tested claim every j in 0..@contents().size {
    every i in 0..j { @contents()[i].key < @contents()[j].key }
  }
}

// The contents are just what `get` finds.
pub proof fn SetTrie.contents_agree_with_get(self, key: [T]) {
  tested claim every entry in @contents() {
    if is_same_set(entry.key, key) { identical(@get(key), some(entry.value)) }
  }

  tested claim (@get(key) is not none) == any entry in @contents() { is_same_set(entry.key, key) }
}
