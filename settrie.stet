// A map keyed by sets, which finds the stored subsets or supersets of a query.
//
// A key is given as a list of elements, whose order and repeats make no difference. An element can
// be of any type that has `<`, but passing a NaN is a panic.
//
// Every query gives its keys in ascending order, compared as lists of ascending elements. So {1}
// comes before {1, 2}, then {1, 3}, and then {2}.

pub module

part proofs/settrie

import ./search
import ./sets { is_proper_subset, is_same_set, is_set, is_subset, to_set }
import ./summaries { Buckets }
import ./trie { Node, Width }

const default_width = 32
const keys_to_sample = 256

// A key and its value, both borrowed from the map. The key is in ascending order, with no repeats.
pub type Entry<T, V> = trie.Entry<T, V>

// An iterator over entries, which borrows the map. It finds each one only when it's asked for.
pub type Search<T: Ordered + Copy + Owned, V> = search.Search<T, V>

pub type SetTrie<T: Ordered + Copy + Owned, V> {
  root: Node<T, V>,
  width: Width,
  buckets: Buckets<T>,
  // How many more elements can be stored before the buckets are chosen again.
  until_sampling: Int,
  pub readonly size: Size,  // The number of keys.
}
  claim @root.is_root() and @root.is_summarized(@buckets)
  claim @size == search.entries_in(@root).size

pub fn SetTrie.new() -> SetTrie<T, V> {
  claim every key: List<T> { result.get(key) is none }

  SetTrie.with_width(default_width)
}

// Tests use narrow nodes, so that a few keys are enough to divide them.
internal fn SetTrie.with_width(width: Width) -> SetTrie<T, V> {
  SetTrie { root: Node.root(), width, buckets: Buckets.new([]), until_sampling: 0, size: 0 }
}

pub fn SetTrie.is_empty(self) -> Bool { @size == 0 }

// Stores a value under a key. Returns the value that it replaces, or none if the key is new.
pub fn SetTrie.put(edit self, key: [T], take value: V) -> ignorable V? {
  claim identical(result, (old self).get(key))
  claim every other: List<T> {
    identical(
      @get(other),
      if is_same_set(other, key) { some(old value) } else { (old self).get(other) },
    )
  }

  @put_set(to_set(key), value)
}

fn SetTrie.put_set(edit self, take set: List<T>, take value: V) -> V? {
  proved require is_set(set)
  claim (old @root).answers(old set, result)
  claim @root.is_after_put(old @root, Entry { key: old set, value: old value })

  element_count = set.size
  replaced = @root.put(set, value, @buckets, @width)
  proof only_one_key_counts(old @root, @root, old set)
  if replaced is none {
    @size += 1
    @until_sampling -= element_count
    if @until_sampling < 0 { @choose_buckets() }
  }

  replaced
}

// Fits the buckets to the keys that the map now has. That takes time in proportion to all of their
// elements, so it isn't done again until as many more have been stored.
fn SetTrie.choose_buckets(edit self) {
  claim @root.has_same_entries(old @root)

  stride = @size / keys_to_sample + 1
  var sample = List<T>(), key_count = 0, element_count = 0
  for entry in @entries() {
    if key_count % stride == 0 { sample.extend(entry.key) }
    key_count += 1
    element_count += entry.key.size
  }

  @buckets = Buckets.new(to_set(sample))
  @root.summarize_all(@buckets)
  proof only_one_key_counts(old @root, @root, [])
  @until_sampling = element_count
}

// Returns the value of exactly this key, without copying it.
pub fn SetTrie.get(self, key: [T]) -> read V? {
  from self

  @root.get(to_set(key))
}

pub fn SetTrie.has(self, key: [T]) -> Bool { @get(key) is not none }

// Removes a key and returns its value, or returns none if the key isn't in the map.
pub fn SetTrie.remove(edit self, key: [T]) -> ignorable V? {
  claim identical(result, (old self).get(key))
  claim every other: List<T> {
    if is_same_set(other, key) {
      @get(other) is none
    } else {
      identical(@get(other), (old self).get(other))
    }
  }

  @remove_set(to_set(key))
}

fn SetTrie.remove_set(edit self, set: [T]) -> V? {
  claim (old @root).answers(set, result) and @root.is_after_remove(old @root, set)

  removed = @root.remove(set)
  proof only_one_key_counts(old @root, @root, set)
  if removed is not none { @size -= 1 }
  removed
}

pub fn SetTrie.entries(self) -> Search<T, V> {
  claim identical(result.remaining(), @contents())

  Search.new(@root, @buckets, :supersets, [])
}

// Finds the keys that have no element outside the query, including the query itself.
pub fn SetTrie.subsets_of(self, query: [T]) -> Search<T, V> {
  from self

  claim identical(result.remaining(), @contents().filter(entry => is_subset(entry.key, query)))

  set = to_set(query)
  proof filter_same(
    @contents(),
    entry => search.is_match(entry.key, :subsets, set),
    entry => is_subset(entry.key, query),
  )
  Search.new(@root, @buckets, :subsets, set)
}

// Stops at the first match.
pub fn SetTrie.has_subset_of(self, query: [T]) -> Bool {
  claim result == any entry in @contents() { is_subset(entry.key, query) }

  @subsets_of(query).first() is not none
}

// Finds the keys that have every element of the query, including the query itself.
pub fn SetTrie.supersets_of(self, query: [T]) -> Search<T, V> {
  from self

  claim identical(result.remaining(), @contents().filter(entry => is_subset(query, entry.key)))

  set = to_set(query)
  proof filter_same(
    @contents(),
    entry => search.is_match(entry.key, :supersets, set),
    entry => is_subset(query, entry.key),
  )
  Search.new(@root, @buckets, :supersets, set)
}

// Stops at the first match.
pub fn SetTrie.has_superset_of(self, query: [T]) -> Bool {
  claim result == any entry in @contents() { is_subset(query, entry.key) }

  @supersets_of(query).first() is not none
}

// Returns the entries whose keys contain no other key.
pub fn SetTrie.minimal(self) -> List<Entry<T, V>> {
  claim identical(result, @contents().filter(entry => @is_minimal(entry.key)))

  var found = List<Entry<T, V>>()
  @add_minimal(@root, edit found)
  found
}

fn SetTrie.add_minimal(self, node: Node<T, V>, edit found: List<Entry<T, V>>) {
  from node

  proved require node.is_ordered() and @root.holds_all_of(node)
  claim identical(found, old found + @minimal_among(search.entries_in(node)))

  // Every key below a node contains its path, and so contains any key that the path does.
  proof minimal_keys_of_node(self, node)
  if @has_proper_subset_of(node.path) { return }
  if node.value is some(value) { return found.push(Entry { key: node.path, value }) }
  for at, branch in node.branches {
    invariant identical(
      found + @minimal_among(search.entries_from(node, at)),
      old found + @minimal_among(search.entries_in(node)),
    )

    @add_minimal(branch.node, edit found)
  }
}

fn SetTrie.has_proper_subset_of(self, set: [T]) -> Bool {
  proved require is_set(set)
  claim result == not @is_minimal(set)

  @proper_subsets_of(set).first() is not none
}

// Returns the entries whose keys no other key contains. It copies the keys while it works.
pub fn SetTrie.maximal(self) -> List<Entry<T, V>> {
  claim identical(result, @contents().filter(entry => @is_maximal(entry.key)))

  entries = @entries().list()
  proof contents_are_held(self)
  standing = strike_out_subsets(entries)
  prove every entry in entries { standing.holds_key(entry.key) == @is_maximal(entry.key) }
  entries.filter(entry => standing.has_set(entry.key))
}

// Returns a map of the keys that no other contains. On sparse keys, a trie finds subsets far faster
// than supersets. So this doesn't ask which keys contain each one, but has each one strike out
// those that it contains.
fn strike_out_subsets<T: Ordered + Copy + Owned, V>(entries: [Entry<T, V>]) -> SetTrie<T, ()> {
  proved require every entry in entries { is_set(entry.key) }
  claim is_partly_struck_out(entries, result)
  claim every entry in entries { result.has_none_within(entry.key) }

  var standing = SetTrie<T, ()>.new()
  for at, entry in entries {
    invariant every i in 0..at { standing.holds_key(entries[i].key) }

    _ = standing.put_set(entry.key, ())
  }

  // The largest go first, so that only the maximal keys are left to search.
  largest_first = entries.sorted_by(entry => -entry.key.size)
  for at, entry in largest_first {
    invariant is_partly_struck_out(entries, standing)
    invariant every i in 0..at { standing.has_none_within(largest_first[i].key) }

    if standing.has_set(entry.key) { standing.remove_proper_subsets_of(entry.key) }
  }

  standing
}

fn SetTrie.has_set(self, set: [T]) -> Bool {
  claim result == @holds_key(set)

  @root.get(set) is not none
}

fn SetTrie.remove_proper_subsets_of(edit self, set: [T]) {
  proved require is_set(set)
  claim every entry: Entry<T, V> {
    @root.holds(entry) == ((old @root).holds(entry) and not is_proper_subset(entry.key, set))
  }

  proof contents_are_held(self)
  keys = @proper_subsets_of(set).map(entry => entry.key.list())
  prove every key in keys { is_proper_subset(key, set) }
  prove every entry: Entry<T, V> {
    if @root.holds(entry) and is_proper_subset(entry.key, set) { keys.has(entry.key) }
  }

  for at, key in keys {
    invariant every entry: Entry<T, V> {
      @root.holds(entry) == ((old @root).holds(entry) and not keys[..at].has(entry.key))
    }

    _ = @remove_set(key)
  }
}

fn SetTrie.proper_subsets_of(self, set: [T]) -> Search<T, V> {
  from self

  proved require is_set(set)
  claim identical(result.remaining(), @contents().filter(entry => is_proper_subset(entry.key, set)))

  proof proper_subsets_are_smaller(self, set)
  Search.new(@root, @buckets, :proper_subsets, set)
}

// Every entry, as an exhaustive scan finds them. It's for claims, and is never compiled.
pub spec fn SetTrie.contents(self) -> [Entry<T, V>] { search.entries_in(@root) }

pub spec fn SetTrie.is_minimal(self, key: [T]) -> Bool {
  not any other in @contents() { is_proper_subset(other.key, key) }
}

pub spec fn SetTrie.is_maximal(self, key: [T]) -> Bool {
  not any other in @contents() { is_proper_subset(key, other.key) }
}

// The contents have each key once and in ascending order, and so does any query's share of them.
pub proof fn SetTrie.contents_are_in_order(self) {
  claim every entry in @contents() { is_set(entry.key) }
  claim every j in 0..@contents().size {
    every i in 0..j { @contents()[i].key < @contents()[j].key }
  }

  contents_are_held(self)
  search.entries_ascend(@root)
}

// The contents are just what `get` finds.
pub proof fn SetTrie.contents_agree_with_get(self, key: [T]) {
  claim every entry in @contents() {
    if is_same_set(entry.key, key) { identical(@get(key), some(entry.value)) }
  }

  claim (@get(key) is not none) == any entry in @contents() { is_same_set(entry.key, key) }

  contents_are_held(self)
}
