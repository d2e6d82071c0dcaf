// The nodes of the set-trie, and the edits that keep it in shape.
//
// A key is a set in ascending order, and keys that start alike share a branch. There's a node only
// where a key ends or where keys part, so a step down the trie may pass several elements.
//
// A node may need a million branches, and one list of them would be too slow to edit. So, as in a
// B-tree, a list that grows too long is divided among *groups*. A group is a node that has the same
// path as its parent, and no value.
import ./summaries { Buckets, Summary }

// How many branches a node can have before they're divided.
pub type Width = Int where it >= 2

pub type Node<T: Ordered + Copy + Owned, V> {
  // What every key here or below starts with. It's the whole path from the root, so that a search
  // can lend a key without building it.
  pub readonly path: List<T>,
  // The value of the key `path`, if that's in the map.
  pub readonly value: V?,
  // That key's buckets, which would be slow to work out again whenever a key below it is removed.
  bits: u64 = 0,
  // In ascending order of label.
  pub readonly branches: List<Branch<T, V>>,
  pub readonly summary: Summary,
}

// The label is the element that follows the parent's path, in each of the branch's keys. In a
// group's keys, that element is at most the label, and is above the label of the branch before.
pub type Branch<T: Ordered + Copy + Owned, V> {
  pub readonly label: T,
  pub readonly node: Node<T, V>,
}

pub fn Node.root() -> Node<T, V> { Node.fork([], []) }

fn Node.leaf(take key: List<T>, take value: V, bits: u64) -> Node<T, V> {
  summary = Summary.of_key(key.size, bits)
  Node { path: key, value: some(value), bits, branches: [], summary }
}

fn Node.fork(take path: List<T>, take branches: List<Branch<T, V>>) -> Node<T, V> {
  summary = summary_of(branches)
  Node { path, value: none, branches, summary }
}

fn summary_of<T: Ordered + Copy + Owned, V>(branches: [Branch<T, V>]) -> Summary {
  var summary = Summary.empty()
  for branch in branches { summary = summary.merged(branch.node.summary) }
  summary
}

// Works the summary out afresh, from the node's own key and its branches' summaries.
fn Node.summarize(edit self) {
  own = if @value is none { Summary.empty() } else { Summary.of_key(@path.size, @bits) }
  @summary = own.merged(summary_of(@branches))
}

// Works out every summary afresh, for new buckets.
pub fn Node.summarize_all(edit self, buckets: Buckets<T>) {
  for edit branch in @branches { branch.node.summarize_all(buckets) }
  if @value is not none { @bits = buckets.bits(@path) }
  @summarize()
}

// Returns the position of the only branch that could hold keys that go on with this element.
pub fn Node.find_branch(self, element: T) -> Size {
  @branches.partition_point(branch => branch.label < element)
}

pub fn Node.has_group_at(self, at: Size) -> Bool { @branches[at].node.path.size == @path.size }

pub fn Node.get(self, key: [T]) -> read V? {
  from self

  // Only the labels are compared on the way down, and the whole key once at the end.
  var node: read Node<T, V> = self
  while node.path.size < key.size {
    branch = try node.branches.get(node.find_branch(key[node.path.size]))
    node = branch.node
  }

  if node.path == key { try node.value } else { none }
}

// Stores a value under a key, and returns the one it replaces. This node has to be the root.
pub fn Node.put(
  edit self,
  take key: List<T>,
  take value: V,
  buckets: Buckets<T>,
  width: Width,
) -> V? {
  bits = buckets.bits(key)
  replaced = @put_within(key, value, bits, width)
  if @branches.size > width { @divide_branches() }
  replaced
}

// The key has to start with this node's path. This may leave the node too wide, since the cure
// depends on whether it's a group, which only its parent knows.
fn Node.put_within(edit self, take key: List<T>, take value: V, bits: u64, width: Width) -> V? {
  @summary = @summary.merged(Summary.of_key(key.size, bits))
  depth = @path.size
  if key.size == depth {
    @bits = bits
    return replace(edit @value, some(value))
  }

  label = key[depth]
  var at = @find_branch(label)
  if at == @branches.size and at > 0 and @has_group_at(at - 1) {
    at -= 1
    @branches[at].label = label  // The last group stretches to take the key.
  }

  if at == @branches.size or not (@has_group_at(at) or @branches[at].label == label) {
    @branches.insert(at, Branch { label, node: Node.leaf(key, value, bits) })
    return none
  }

  edit child = @branches[at].node
  shared = depth + child.path[depth..].common_prefix(key[depth..]).size
  if shared < child.path.size { child.fork_at(shared) }
  replaced = child.put_within(key, value, bits, width)
  if child.branches.size > width {
    if shared == depth { @split_group(at) } else { child.divide_branches() }
  }

  replaced
}

// Moves this node's branches into two new groups.
fn Node.divide_branches(edit self) {
  label = @branches[@branches.size - 1].label
  group = Node.fork(@path, @branches.take())
  @branches.push(Branch { label, node: group })
  @split_group(0)
}

// Moves the later half of a group's branches into a new group beside it.
fn Node.split_group(edit self, at: Size) {
  edit first = @branches[at]
  half = first.node.branches.size / 2
  second = Node.fork(@path, first.node.branches.split_off(half))
  first.node.summary = summary_of(first.node.branches)
  label = replace(edit first.label, first.node.branches[half - 1].label)
  @branches.insert(at + 1, Branch { label, node: second })
}

// Cuts this node's path short, and moves all that the node held into a branch below it.
fn Node.fork_at(edit self, depth: Size) {
  label = @path[depth]
  fork = Node<T, V> { path: copy @path[..depth], value: none, branches: [], summary: @summary }
  node = replace(edit self, fork)
  @branches.push(Branch { label, node })
}

// Removes a key that starts with this node's path, and returns its value.
pub fn Node.remove(edit self, key: [T]) -> V? {
  removed = try if key.size == @path.size { @value.take() } else { @remove_from_branch(key) }
  @summarize()
  some(removed)
}

fn Node.remove_from_branch(edit self, key: [T]) -> V? {
  depth = @path.size
  at = @find_branch(key[depth])
  if at == @branches.size { return none }
  edit child = @branches[at].node
  if not key[depth..].starts_with(child.path[depth..]) { return none }
  removed = try child.remove(key)
  if child.path.size > depth { child.skip_needless_fork() }
  if child.value is none and child.branches.is_empty() { _ = @branches.remove(at) }
  some(removed)
}

// If no key ends here and no keys part here, the node below takes this one's place. It isn't for
// groups, which have to stay level with each other so that they never nest deeply.
fn Node.skip_needless_fork(edit self) {
  while @value is none and @branches.size == 1 {
    only = @branches.remove(0)
    self = take only.node
  }
}
