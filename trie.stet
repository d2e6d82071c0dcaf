// The set-trie, and the edits that keep it in shape.
//
// A key is a set in ascending order, and keys that start alike share a branch. As in a burst trie,
// there's a *fork* only where too many keys start alike to fit in one *leaf*. Nodes refer to each
// other by number, so nothing recurses, however deep the trie is.

import ./dictionary { Id }
import ./keys { Ids, Signature, end, rank_of }
import ./leaf { Leaf, Row, capacity }
import ./loops { first_where_not_by_quarters }
import ./presence { Presence }
import ./sets { is_set }

// How many keys a leaf can have.
pub type Width = Int where 2 <= it <= capacity

pub const root = 0

pub type Trie<V> {
  pub readonly forks: List<Fork>,
  pub readonly leaves: List<Leaf<V>>,
  // Every stored key. A removed key's ids stay here, until the map builds a new trie.
  pub readonly ids: Ids,
  pub readonly presence: Presence,
  pub readonly width: Width,
  // The nodes that have been emptied, and can be used again.
  spare_forks: List<Size> = [],
  spare_leaves: List<Size> = [],
}

// The keys below a fork all start with the same `depth` elements, which are its *path*.
pub data Fork {
  parent: Size,
  depth: Size,
  branches: List<Branch>,  // In ascending order of label. None is empty.
  has_key: Bool,  // Whether the path is itself a key. If so, it's the first in the first branch.
}

// A label is an id, or `end`. In a branch to a fork, it's the element that follows the path in each
// key. In a branch to a leaf, that element is at most the label, and is above the label before.
pub data Branch { label: Int, node: Node }

// Whether an id that's at most this branch's label, and above the one before, leads into it.
pub inline fn Branch.takes(self, id: Int) -> Bool { (@node is :leaf(_)) | (@label == id) }

pub type Node = fork(Size) | leaf(Size)

// A row, and the branch that leads to its leaf.
pub data Place { fork: Size, branch: Size, leaf: Size, row: Size }

pub fn Trie.new(width: Width) -> Trie<V> {
  forks: List<Fork> = [Fork { parent: root, depth: 0, branches: [], has_key: false }]
  Trie { forks, leaves: [], ids: Ids.new(), presence: Presence.new(), width }
}

// Returns the only place that could have a key, for the caller to compare. The key has `size`
// elements, and `is_before` says whether an id's element comes before the one that the key has at
// some depth.
pub inline fn Trie.narrow_down(self, size: Size, is_before: fn(Id, Int) -> Bool) -> Place? {
  var fork: Size = root, depth = 0
  loop {
    branches = @forks[fork].branches[..]
    at = if depth >= size { 0 } else { first_branch_not(branches, id => is_before(id, depth)) }
    match (try branches.get(at)).node {
      :fork(_) if depth >= size => return none
      :fork(below) => (fork, depth) = (below, depth + 1)
      :leaf(leaf) => {
        return Place {
          fork,
          branch: at,
          leaf,
          row: try @leaves[leaf].narrow_down(@ids, size, is_before, proof_only([]), proof_only([])),
        }
      }
    }
  }
}

inline fn first_branch_not(branches: [Branch], passes: fn(Id) -> Bool) -> Size {
  start = Int(branches.first()?.label == end)
  first_where_not_by_quarters(start, branches.size, at => passes(branches[at].label))
}

// Returns where a key is or belongs, and whether it's there. If no leaf covers it, one is made to.
fn Trie.place_for(edit self, key: [Int], ranks: [Int]) -> (Place, Bool) {
  var fork: Size = root, depth = 0
  loop {
    branches = @forks[fork].branches[..]
    label = key.get(depth) else end
    rank = rank_of(label, ranks)
    at = if label == end { 0 } else { first_branch_not(branches, id => ranks[id] < rank) }
    if at == branches.size or not branches[at].takes(label) {
      @cover(fork, at, label)
      continue
    }

    match branches[at].node {
      :fork(below) => (fork, depth) = (below, depth + 1)
      :leaf(leaf) => {
        (row, is_there) = @leaves[leaf].find(key, @ids, ranks)
        return (Place { fork, branch: at, leaf, row }, is_there)
      }
    }
  }
}

pub fn Trie.row_at(self, place: Place) -> read Row<V> { @leaves[place.leaf].rows[place.row] }

// Stores a value under a key, and returns the one that it replaces. The key's ids have to be in
// ascending order of rank.
pub fn Trie.put(edit self, key: [Int], take value: V, ranks: [Int]) -> V? {
  var (place, is_there) = @place_for(key, ranks)
  if is_there {
    return some(@leaves[place.leaf].replace_value(place.row, value))
  }

  while @leaves[place.leaf].rows.size == @width {
    @split(place)
    (place, _) = @place_for(key, ranks)
  }

  @leaves[place.leaf].prefetch_from(place.row)
  span = @ids.add(key)
  signature = Signature.of(key)
  if signature.rare != 0 { @presence.add(place.leaf, span, @ids) }
  @leaves[place.leaf].insert(place.row, Row { key: span, value }, signature, @ids)
  if key.size == @forks[place.fork].depth { @forks[place.fork].has_key = true }
  none
}

// Gives a leaf to a label that belongs before the branch `at`. That's the leaf before it,
// stretched, or else a new one.
fn Trie.cover(edit self, fork: Size, at: Size, label: Int) {
  if edit @forks[fork].branches.get(at - 1) is some(before) and before.node is :leaf(_) {
    before.label = label
    return
  }

  leaf = @add_leaf(Leaf.new(@forks[fork].depth))
  @forks[fork].branches.insert(at, Branch { label, node: :leaf(leaf) })
}

// Divides a full leaf between two labels. If its keys all have one label, it first moves down,
// under a new fork for each element that they share.
fn Trie.split(edit self, place: Place) {
  leaf = place.leaf
  @leaves[leaf].each_rare_key(key => @ids.prefetch(key))

  var fork = place.fork, branch = place.branch
  while @label_of(leaf, 0) == @label_of(leaf, @width - 1) {
    label = @label_of(leaf, 0)
    @leaves[leaf].descend(@ids)
    branches: List<Branch> = [Branch { label: @label_of(leaf, @width - 1), node: :leaf(leaf) }]
    has_key = @label_of(leaf, 0) == end
    below = @add_fork(Fork { parent: fork, depth: @leaves[leaf].depth, branches, has_key })
    @forks[fork].branches[branch] = Branch { label, node: :fork(below) }
    (fork, branch) = (below, 0)
  }

  var at = 0
  for row in 1..@width {
    is_more_even = (2 * row - @width).abs() < (2 * at - @width).abs()
    if is_more_even and @label_of(leaf, row - 1) != @label_of(leaf, row) { at = row }
  }

  second = @add_leaf(@leaves[leaf].split_off(at))
  @leaves[second].each_rare_key(key => @presence.erase(leaf, key, @ids))
  for half in [leaf, second] {
    @leaves[half].each_rare_key(key => @presence.add(half, key, @ids))
  }

  label = replace(edit @forks[fork].branches[branch].label, @label_of(leaf, at - 1))
  @forks[fork].branches.insert(branch + 1, Branch { label, node: :leaf(second) })
}

fn Trie.label_of(self, leaf: Size, row: Int) -> Int {
  @leaves[leaf].label(row, @leaves[leaf].depth, @ids)
}

fn Trie.add_leaf(edit self, take leaf: Leaf<V>) -> Size {
  add(edit @leaves, edit @spare_leaves, leaf)
}

fn Trie.add_fork(edit self, take fork: Fork) -> Size { add(edit @forks, edit @spare_forks, fork) }

fn add<N>(edit nodes: List<N>, edit spares: List<Size>, take node: N) -> Size {
  if spares.pop() is some(spare) {
    nodes[spare] = node
    return spare
  }

  nodes.push(node)
  nodes.size - 1
}

// Takes out a key, and any nodes that this leaves empty.
pub fn Trie.remove(edit self, place: Place) -> Row<V> {
  leaf = place.leaf
  row = @leaves[leaf].remove(place.row)
  var fork = place.fork
  if row.key.size == @forks[fork].depth { @forks[fork].has_key = false }
  if not @leaves[leaf].rows.is_empty() { return row }

  @spare_leaves.push(leaf)
  @forks[fork].branches.remove(place.branch)
  while fork != root and @forks[fork].branches.is_empty() {
    @spare_forks.push(fork)
    empty = Node.fork(fork)
    fork = @forks[fork].parent
    @forks[fork].branches.retain(branch => branch.node != empty)
  }

  row
}

pub fn Trie.leaves_in_order(self) -> List<Size> {
  var leaves = List<Size>(), pending: List<Node> = [:fork(root)]
  while pending.pop() is some(node) {
    match node {
      :leaf(leaf) => leaves.push(leaf)
      :fork(fork) => for branch in reverse @forks[fork].branches { pending.push(branch.node) }
    }
  }

  leaves
}

// Takes the trie apart. Returns its ids, and its rows in the order that they have there.
pub fn Trie.into_rows(take self) -> (Ids, List<Row<V>>) {
  var rows = List<Row<V>>()
  for leaf in take @leaves { rows.append(leaf.into_rows()) }
  rows.sort_by_int(row => row.key.start)
  (take @ids, rows)
}

// These definitions are for claims, and are never compiled.

// Every row, as a walk that prunes nothing finds them.
pub spec fn Trie.rows(self) -> [Row<V>] { @rows_below(:fork(root), 0, @forks.size) }

// The rows below a node, from one of its branches on. No walk passes more forks than there are.
pub spec fn Trie.rows_below(self, node: Node, branch: Int, forks_left: Int) -> [Row<V>] {
  decreases forks_left

  match node {
    :leaf(leaf) => @leaves[leaf].rows
    :fork(fork) => {
      var rows = List<Row<V>>()
      for at, below in @forks[fork].branches {
        if at >= branch and forks_left > 0 {
          rows = rows + @rows_below(below.node, 0, forks_left - 1)
        }
      }

      rows
    }
  }
}

// Every key is where its labels lead, and every node is either in use or spare.
pub spec fn Trie.is_valid(self, ranks: [Int]) -> Bool {
  @ids.is_valid()
    and @forks.size > 0
    and @is_ordered(root, [], ranks, @forks.size)
    and @spare_forks.sorted() == List
      .filled_by(@forks.size, n => Size(n))
      .filter(n => n != root and @forks[n].branches.size == 0)
    and @spare_leaves.sorted()
      == List.filled_by(@leaves.size, n => Size(n)).filter(n => @leaves[n].rows.size == 0)
    and @leaves.sum(leaf => Int(leaf.rows.size)) == @rows().size
}

spec fn Trie.is_ordered(self, at: Size, path: [Int], ranks: [Int], forks_left: Int) -> Bool {
  decreases forks_left

  fork = @forks[at]
  if forks_left <= 0 or fork.depth != path.size { return false }
  var rank_before = -1, has_key = false
  for branch in fork.branches {
    rank = rank_of(branch.label, ranks)
    if rank <= rank_before { return false }
    match branch.node {
      :fork(below) => {
        if branch.label == end or @forks[below].parent != at or @forks[below].branches.size == 0 {
          return false
        }

        if not @is_ordered(below, path + [branch.label], ranks, forks_left - 1) { return false }
      }
      :leaf(number) => {
        leaf = @leaves[number]
        if leaf.depth != path.size or not 0 < leaf.rows.size <= @width { return false }
        if not leaf.is_summarized(@ids) { return false }
        if not is_set(leaf.rows.map(row => @ids.of(row.key).map(id => ranks[id]))) { return false }
        for row in leaf.rows {
          key = @ids.of(row.key)
          if not @presence.has(number, key) { return false }
          if not (key.starts_with(path) and is_set(key.map(id => ranks[id]))) { return false }
          if not rank_before < rank_of(@ids.after(row.key, path.size), ranks) <= rank {
            return false
          }

          has_key = has_key or key == path
        }
      }
    }

    rank_before = rank
  }

  fork.has_key == has_key
}
