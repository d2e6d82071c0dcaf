// The nodes of the set-trie, and the edits that keep it in shape.
//
// A key is a set in ascending order, and keys that start alike share a branch. There's a node only
// where a key ends or where keys part, so a step down the trie may pass several elements.

pub type Node<T: Ordered + Copy + Owned, V> {
  // What every key here or below starts with. It's the whole path from the root, so that a search
  // can lend a key without building it.
  pub readonly path: List<T>,
  // The value of the key `path`, if that's in the map.
  pub readonly value: V?,
  // In ascending order of label.
  pub readonly branches: List<Branch<T, V>>,
}

// The label is the element that follows the parent's path, in each of the branch's keys.
pub type Branch<T: Ordered + Copy + Owned, V> {
  pub readonly label: T,
  pub readonly node: Node<T, V>,
}

pub fn Node.root() -> Node<T, V> { Node { path: [], value: none, branches: [] } }

fn Node.leaf(take key: List<T>, take value: V) -> Node<T, V> {
  Node { path: key, value: some(value), branches: [] }
}

// Returns the position of the only branch that could hold keys that go on with this element.
pub fn Node.find_branch(self, element: T) -> Size {
  @branches.partition_point(branch => branch.label < element)
}

pub fn Node.get(self, key: [T]) -> read V? {
  from self

  // Only the labels are compared on the way down, and the whole key once at the end.
  var node: read Node<T, V> = self
  while node.path.size < key.size {
    branch = try node.branches.get(node.find_branch(key[node.path.size]))
    node = branch.node
  }

  if node.path == key { try node.value } else { none }
}

// Stores a value under a key that starts with this node's path, and returns the one it replaces.
pub fn Node.put(edit self, take key: List<T>, take value: V) -> V? {
  depth = @path.size
  if key.size == depth { return replace(edit @value, some(value)) }

  at = @find_branch(key[depth])
  if at == @branches.size or @branches[at].label != key[depth] {
    label = key[depth]
    @branches.insert(at, Branch { label, node: Node.leaf(key, value) })
    return none
  }

  edit child = @branches[at].node
  shared = depth + child.path[depth..].common_prefix(key[depth..]).size
  if shared < child.path.size { child.fork_at(shared) }
  child.put(key, value)
}

// Cuts this node's path short, and moves all that the node held into a branch below it.
fn Node.fork_at(edit self, depth: Size) {
  label = @path[depth]
  fork = Node<T, V> { path: copy @path[..depth], value: none, branches: [] }
  node = replace(edit self, fork)
  @branches.push(Branch { label, node })
}

// Removes a key that starts with this node's path, and returns its value.
pub fn Node.remove(edit self, key: [T]) -> V? {
  if key.size == @path.size { return @value.take() }

  at = @find_branch(key[@path.size])
  if at == @branches.size or not key.starts_with(@branches[at].node.path) { return none }
  edit child = @branches[at].node
  removed = try child.remove(key)
  child.skip_needless_fork()
  if child.value is none and child.branches.is_empty() { _ = @branches.remove(at) }
  some(removed)
}

// If no key ends here and no keys part here, the node below takes this one's place.
fn Node.skip_needless_fork(edit self) {
  if @value is none and @branches.size == 1 {
    only = @branches.remove(0)
    self = take only.node
  }
}
