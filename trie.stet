// The nodes of the set-trie, and the edits that keep it in shape.
//
// A key is a set in ascending order, and keys that start alike share a branch. There's a node only
// where a key ends or where keys part, so a step down the trie may pass several elements.
//
// A node may need a million branches, and one list of them would be too slow to edit. So, as in a
// B-tree, a list that grows too long is divided among *groups*. A group is a node that has the same
// path as its parent, and no value.
//
// Edits recurse once for each level of the trie. That needs no limit, since each node holds its
// whole path, so a trie that's deep enough to fill a native stack would hold billions of elements.
//
// Keep the methods `internal`. If one with a `proved require` were `pub`, a program that imports
// the package would have to redo these proofs for its own types, and for floats they'd fail.

part proofs/trie

import ./sets { is_set }
import ./summaries { Buckets, Summary }

// A key and its value, both borrowed from the map. The key is in ascending order, with no repeats.
pub data Entry<T, V> { key: [T], value: read V }

// How many branches a node can have before they're divided.
pub type Width = Int where it >= 2

pub type Node<T: Ordered + Copy + Owned, V> {
  // What every key here or below starts with. It's the whole path from the root, so that a search
  // can lend a key without building it.
  pub readonly path: List<T>,
  // The value of the key `path`, if that's in the map.
  pub readonly value: V?,
  // That key's buckets, which would be slow to work out again whenever a key below it is removed.
  bits: u64 = 0,
  // In ascending order of label.
  pub readonly branches: List<Branch<T, V>>,
  pub readonly summary: Summary,
}

// The label is the element that follows the parent's path, in each of the branch's keys. In a
// group's keys, that element is at most the label, and is above the label of the branch before.
pub type Branch<T: Ordered + Copy + Owned, V> {
  pub readonly label: T,
  pub readonly node: Node<T, V>,
}

internal fn Node.root() -> Node<T, V> { Node.fork([], []) }

fn Node.leaf(take key: List<T>, take value: V, bits: u64) -> Node<T, V> {
  summary = Summary.of_key(key.size, bits)
  Node { path: key, value: some(value), bits, branches: [], summary }
}

fn Node.fork(take path: List<T>, take branches: List<Branch<T, V>>) -> Node<T, V> {
  summary = summary_of(branches)
  Node { path, value: none, branches, summary }
}

fn summary_of<T: Ordered + Copy + Owned, V>(branches: [Branch<T, V>]) -> Summary {
  claim every branch in branches { result.includes(branch.node.summary) }

  var summary = Summary.empty()
  for branch in branches { summary = summary.merged(branch.node.summary) }

  summary
}

// Works the summary out afresh, from the node's own key and its branches' summaries.
fn Node.summarize(edit self) {
  own = if @value is none { Summary.empty() } else { Summary.of_key(@path.size, @bits) }
  @summary = own.merged(summary_of(@branches))
}

// Works out every summary afresh, for new buckets.
internal fn Node.summarize_all(edit self, buckets: Buckets<T>) {
  proved require @is_ordered()
  claim @is_ordered() and @path == old @path and identical(@value, old @value)
  claim @branches.size == old @branches.size and @has_same_entries(old self)
  claim @is_summarized(buckets)

  for at in 0..@branches.size {
    invariant every i in 0..at { @branches[i].node.is_summarized(buckets) }

    // allow(may-not-terminate): each call goes one level down the trie.
    @branches[at].node.summarize_all(buckets)
  }

  if @value is not none { @bits = buckets.bits(@path) }
  @summarize()
}

// Returns the position of the only branch that could hold keys that go on with this element.
internal fn Node.find_branch(self, element: T) -> Size {
  claim result <= @branches.size
  claim if @is_ordered() {
    every at, branch in @branches { (branch.label < element) == (at < result) }
  }

  @branches.partition_point(branch => branch.label < element)
}

internal fn Node.has_group_at(self, at: Size) -> Bool { @branches[at].node.path.size == @path.size }

internal fn Node.get(self, key: [T]) -> read V? {
  from self

  proved require @is_ordered()
  claim @answers(key, result)

  // Only the labels are compared on the way down, and the whole key once at the end.
  var node: read Node<T, V> = self
  while node.path.size < key.size {
    invariant node.is_ordered()
    invariant every entry: Entry<T, V> {
      if entry.key == key { node.holds(entry) == @holds(entry) }
    }

    at = node.find_branch(key[node.path.size])
    node = (try node.branches.get(at)).node
  }

  if node.path == key { try node.value } else { none }
}

// Stores a value under a key, and returns the one it replaces. This node has to be the root.
internal fn Node.put(
  edit self,
  take key: List<T>,
  take value: V,
  buckets: Buckets<T>,
  width: Width,
) -> V? {
  proved require @is_root() and is_set(key)
  claim @is_root() and (old self).answers(old key, result)
  claim @is_after_put(old self, Entry { key: old key, value: old value })
  claim if (old self).is_summarized(buckets) { @is_summarized(buckets) }

  bits = buckets.bits(key)
  replaced = @put_within(key, value, bits, width)
  if @branches.size > width { @divide_branches() }
  replaced
}

// The key has to start with this node's path. This may leave the node too wide, since the cure
// depends on whether it's a group, which only its parent knows.
fn Node.put_within(edit self, take key: List<T>, take value: V, bits: u64, width: Width) -> V? {
  proved require @is_ordered() and is_set(key) and key.starts_with(@path)
  claim @is_ordered() and @path == old @path and not @is_bare()
  claim if (old key).size > @path.size { identical(@value, old @value) }
  claim (old self).answers(old key, result)
  claim @is_after_put(old self, Entry { key: old key, value: old value })
  claim every buckets: Buckets<T> {
    if bits == buckets.bits_of(old key) and (old self).is_summarized(buckets) {
      @is_summarized(buckets)
    }
  }

  depth = @path.size
  summary = @summary.merged(Summary.of_key(key.size, bits))
  if key.size == depth {
    @bits = bits
    @summary = summary
    return replace(edit @value, some(value))
  }

  at = @choose_branch(key[depth])
  if at == @branches.size or not (@has_group_at(at) or @branches[at].label == key[depth]) {
    @add_leaf(at, key, value, bits)
    return none
  }

  spec before = self
  spec entry = Entry { key, value }

  // allow(may-not-terminate): each call goes one level down the trie.
  replaced = @branches[at].put(depth, key, value, bits, width)
  @summary = summary
  proof put_in_branch_is_put(before, self, at, entry)
  if @branches[at].node.branches.size > width and @has_group_at(at) { @split_group(at) }
  replaced
}

// Returns where the keys that go on with this element are, or where a new branch for them belongs.
// If it's past the last group, that group stretches to take it.
fn Node.choose_branch(edit self, element: T) -> Size {
  proved require @is_ordered()
  claim @is_ordered() and @path == old @path and identical(@value, old @value)
  claim @has_same_entries(old self) and @leads_to(element, result)
  claim @keeps_summaries_of(old self)

  at = @find_branch(element)
  if at < @branches.size or at == 0 or not @has_group_at(at - 1) { return at }
  @branches[at - 1].label = element
  at - 1
}

fn Node.add_leaf(edit self, at: Size, take key: List<T>, take value: V, bits: u64) {
  proved require @is_ordered() and is_set(key) and key.starts_with(@path) and key.size > @path.size
  proved require @leads_to(key[@path.size], at)
  proved require at == @branches.size
    or not (@has_group_at(at) or @branches[at].label == key[@path.size])
  claim @is_ordered() and @path == old @path and identical(@value, old @value) and not @is_bare()
  claim @is_after_put(old self, Entry { key: old key, value: old value })
  claim (old self).answers(old key, none)
  claim every buckets: Buckets<T> {
    if bits == buckets.bits_of(old key) and (old self).is_summarized(buckets) {
      @is_summarized(buckets)
    }
  }

  proof if at < @branches.size { keys_start_with_path(@branches[at].node) }
  @summary = @summary.merged(Summary.of_key(key.size, bits))
  label = key[@path.size]
  @branches.insert(at, Branch { label, node: Node.leaf(key, value, bits) })
}

// The key has to share this branch's first `depth` elements, and then go on to its label or group.
fn Branch.put(
  edit self,
  depth: Size,
  take key: List<T>,
  take value: V,
  bits: u64,
  width: Width,
) -> V? {
  proved require is_set(key)
    and depth < key.size
    and @node.is_ordered()
    and @fits_below(key[..depth])
  proved require if @node.path.size == depth { key[depth] <= @label } else { key[depth] == @label }
  claim @node.is_ordered() and @fits_below((old key)[..depth]) and @label == old @label
  claim (old @node).answers(old key, result)
  claim @node.is_after_put(old @node, Entry { key: old key, value: old value })
  claim every buckets: Buckets<T> {
    if bits == buckets.bits_of(old key) and (old @node).is_summarized(buckets) {
      @node.is_summarized(buckets)
    }
  }

  shared = depth + @node.path[depth..].common_prefix(key[depth..]).size
  if shared < @node.path.size { @node.fork_at(shared) }
  replaced = @node.put_within(key, value, bits, width)
  if @node.branches.size > width and shared > depth { @node.divide_branches() }
  replaced
}

// Moves this node's branches into two new groups.
fn Node.divide_branches(edit self) {
  proved require @is_ordered() and @branches.size >= 2
  claim @is_ordered() and @path == old @path and @branches.size > 0
  claim @has_same_entries(old self)
  claim @keeps_summaries_of(old self)

  label = @branches[@branches.size - 1].label
  group = Node.fork(@path, @branches.take())
  @branches.push(Branch { label, node: group })

  @split_group(0)
}

// Moves the later half of a group's branches into a new group beside it.
fn Node.split_group(edit self, at: Size) {
  proved require @is_ordered() and at < @branches.size and @has_group_at(at)
  proved require @branches[at].node.branches.size >= 2
  claim @is_ordered()
    and @path == old @path
    and @branches.size > 0
    and identical(@value, old @value)
  claim @has_same_entries(old self)
  claim @keeps_summaries_of(old self)

  spec before = self
  edit first = @branches[at]
  half = first.node.branches.size / 2
  second = Node.fork(@path, first.node.branches.split_off(half))
  first.node.summary = summary_of(first.node.branches)
  label = replace(edit first.label, first.node.branches[half - 1].label)
  @branches.insert(at + 1, Branch { label, node: second })
  proof halves_are_ordered(@path, before.branches[at], @branches[at], @branches[at + 1])
  proof split_keeps_order(before, self, at)
  prove every buckets: Buckets<T> {
    if before.is_summarized(buckets) { @is_summarized(buckets) }
  } by {
    // Each half was summarized afresh, from branches that haven't changed.
    fork_is_summarized(@branches[at].node, buckets)
    fork_is_summarized(@branches[at + 1].node, buckets)
  }
}

// Cuts this node's path short, and moves all that the node held into a branch below it.
fn Node.fork_at(edit self, depth: Size) {
  proved require @is_ordered() and depth < @path.size and not @is_bare()
  claim @is_ordered() and @path == (old @path)[..depth] and @branches.size == 1
  claim @has_same_entries(old self)
  claim @keeps_summaries_of(old self)

  proof keys_start_with_path(self)
  label = @path[depth]
  fork = Node<T, V> { path: copy @path[..depth], value: none, branches: [], summary: @summary }
  node = replace(edit self, fork)
  @branches.push(Branch { label, node })
}

// Removes a key that starts with this node's path, and returns its value.
internal fn Node.remove(edit self, key: [T]) -> V? {
  proved require @is_ordered() and key.starts_with(@path)
  claim @is_ordered() and @path == old @path and (@value is none or old @value is not none)
  claim (old self).answers(key, result) and @is_after_remove(old self, key)
  claim if result is none { identical(self, old self) }
  claim @keeps_summaries_of(old self)

  removed = try if key.size == @path.size { @value.take() } else { @remove_from_branch(key) }
  @summarize()
  some(removed)
}

fn Node.remove_from_branch(edit self, key: [T]) -> V? {
  proved require @is_ordered() and key.starts_with(@path) and key.size > @path.size
  claim @is_ordered() and @path == old @path and identical(@value, old @value)
  claim (old self).answers(key, result) and @is_after_remove(old self, key)
  claim if result is none { identical(self, old self) }
  claim @bits == old @bits and @keeps_summaries_of(old self)

  depth = @path.size
  at = @find_branch(key[depth])
  proof key_is_in_its_branch(self, key, at)
  if at == @branches.size { return none }
  edit child = @branches[at].node
  proof keys_start_with_path(child)
  if not key[depth..].starts_with(child.path[depth..]) { return none }
  removed = try child.remove(key)
  if child.path.size > depth { child.skip_needless_fork() }
  if child.value is none and child.branches.is_empty() { _ = @branches.remove(at) }
  some(removed)
}

// If no key ends here and no keys part here, the node below takes this one's place. It isn't for
// groups, which have to stay level with each other so that they never nest deeply.
fn Node.skip_needless_fork(edit self) {
  proved require @is_ordered()
  claim @is_ordered() and @path.starts_with(old @path)
  claim @has_same_entries(old self)
  claim @keeps_summaries_of(old self)

  while @value is none and @branches.size == 1 {
    only = @branches.remove(0)
    self = take only.node
  }
}

// These definitions are for claims, and are never compiled.

// Whether this key has this value, here or anywhere below.
pub spec fn Node.holds(self, entry: Entry<T, V>) -> Bool {
  (@path == entry.key and identical(@value, some(entry.value)))
    or any branch in @branches { branch.node.holds(entry) }
}

pub spec fn Node.holds_all_of(self, other: Node<T, V>) -> Bool {
  every entry: Entry<T, V> {
    if other.holds(entry) { @holds(entry) }
  }
}

pub spec fn Node.has_same_entries(self, other: Node<T, V>) -> Bool {
  every entry: Entry<T, V> { @holds(entry) == other.holds(entry) }
}

// Whether this is what the key has here: its one value, or else none.
pub spec fn Node.answers(self, key: [T], answer: V?) -> Bool {
  (if answer is some(value) { @holds(Entry { key, value }) } else { true })
    and every entry: Entry<T, V> {
      if entry.key == key and @holds(entry) { identical(answer, some(entry.value)) }
    }
}

pub spec fn Node.is_after_put(self, before: Node<T, V>, added: Entry<T, V>) -> Bool {
  every entry: Entry<T, V> {
    @holds(entry)
      == if entry.key == added.key { identical(entry, added) } else { before.holds(entry) }
  }
}

pub spec fn Node.is_after_remove(self, before: Node<T, V>, key: [T]) -> Bool {
  every entry: Entry<T, V> { @holds(entry) == (entry.key != key and before.holds(entry)) }
}

pub spec fn Node.is_root(self) -> Bool { @is_ordered() and @path.size == 0 }

// Whether `at` is the first branch whose label isn't below the element.
spec fn Node.leads_to(self, element: T, at: Int) -> Bool {
  0 <= at <= @branches.size
    and every i, branch in @branches { (branch.label < element) == (i < at) }
}

pub spec fn Node.is_bare(self) -> Bool { @value is none and @branches.size == 0 }

// Every key is in the branch that the labels lead to, and no branch is empty.
pub spec fn Node.is_ordered(self) -> Bool {
  is_set(@path)
    and (every branch in @branches { branch.node.is_ordered() and branch.fits_below(@path) })
    and every j in 0..@branches.size {
      every i in 0..j { @branches[j].is_above(@branches[i].label, @path.size) }
    }
}

pub spec fn Branch.fits_below(self, path: [T]) -> Bool {
  @node.path.starts_with(path)
    and not @node.is_bare()
    and (if @node.path.size == path.size {
      @node.value is none
    } else {
      @node.path[path.size] == @label
    })
    and every entry: Entry<T, V> {
      if @node.holds(entry) {
        entry.key.size > path.size and entry.key[path.size] <= @label
      }
    }
}

pub spec fn Branch.is_above(self, label: T, depth: Size) -> Bool {
  label < @label and every entry: Entry<T, V> {
    if @node.holds(entry) { entry.key.size > depth and label < entry.key[depth] }
  }
}

// No summary here or below leaves out one of its keys.
pub spec fn Node.is_summarized(self, buckets: Buckets<T>) -> Bool {
  (@value is none or @bits == buckets.bits_of(@path))
    and (every branch in @branches { branch.node.is_summarized(buckets) })
    and every entry: Entry<T, V> {
      if @holds(entry) { @summary.covers(entry.key.size, buckets.bits_of(entry.key)) }
    }
}

pub spec fn Node.keeps_summaries_of(self, before: Node<T, V>) -> Bool {
  every buckets: Buckets<T> {
    if before.is_summarized(buckets) { @is_summarized(buckets) }
  }
}
