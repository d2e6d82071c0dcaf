// The set-trie, and the edits that keep it in shape.
//
// A key is a set in ascending order, and keys that start alike share a branch. As in a burst trie,
// there's a *fork* only where too many keys start alike to fit in one *leaf*. Nodes refer to each
// other by number, so nothing recurses, however deep the trie is.

import ./dictionary { Id }
import ./keys { Ids, Signature, end, rank_of }
import ./leaf { Leaf, Row, capacity, first_where_not_by_quarters }
import ./presence { Presence }
import ./sets { is_set }

// How many keys a leaf can have.
pub type Width = Int where 2 <= it <= capacity

pub const root = 0

pub type Trie<V> {
  pub readonly forks: List<Fork>,
  pub readonly leaves: List<Leaf<V>>,
  // Every stored key. A removed key's ids stay here, until the map builds a new trie.
  pub readonly ids: Ids,
  pub readonly presence: Presence,
  pub readonly width: Width,
  // The nodes that have been emptied, and can be used again.
  spare_forks: List<Size> = [],
  spare_leaves: List<Size> = [],
}

// The keys below a fork all start with the same `depth` elements, which are its *path*.
pub data Fork {
  parent: Size,
  depth: Size,
  branches: List<Branch>,  // In ascending order of label. None is empty.
  has_key: Bool,  // Whether the path is itself a key. If so, it's the first in the first branch.
}

// A label is an id, or `end`. In a branch to a fork, it's the element that follows the path in each
// key. In a branch to a leaf, that element is at most the label, and is above the label before.
pub data Branch { label: Int, node: Node }

// Whether an id that's at most this branch's label, and above the one before, leads into it.
pub inline fn Branch.takes(self, id: Int) -> Bool { (@node is :leaf(_)) | (@label == id) }

pub type Node = fork(Size) | leaf(Size)

// Where a key is, or else where it belongs. If `row` is none, no leaf's labels cover it.
pub data Place { fork: Size, branch: Size, row: Size?, is_found: Bool }

pub fn Trie.new(width: Width) -> Trie<V> {
  forks: List<Fork> = [Fork { parent: root, depth: 0, branches: [], has_key: false }]
  Trie { forks, leaves: [], ids: Ids.new(), presence: Presence.new(), width }
}

// The key has `size` elements, and the two functions compare an id's element with the one that the
// key has at some depth.
pub inline fn Trie.find(
  self,
  size: Size,
  is_before: pure fn(Id, Int) -> Bool,
  is_same: pure fn(Id, Int) -> Bool,
) -> Place {
  @descend(size, is_before, is_same, leaf => leaf.find(@ids, size, is_before, is_same))
}

// Finds a key by its ids, which are in ascending order of rank.
pub fn Trie.find_ids(self, key: [Int], ranks: [Int]) -> Place {
  @descend(
    key.size,
    (id, depth) => ranks[id] < ranks[key[depth]],
    (id, depth) => id == key[depth],
    leaf => leaf.find_ids(key, @ids, ranks),
  )
}

inline fn Trie.descend(
  self,
  size: Size,
  is_before: pure fn(Id, Int) -> Bool,
  is_same: pure fn(Id, Int) -> Bool,
  find_in: fn(Leaf<V>) -> (Size, Bool),
) -> Place {
  var fork: Size = root, depth = 0
  loop {
    branches = @forks[fork].branches[..]
    var at = 0
    if depth < size {
      if branches.first()?.label == end { at = 1 }
      at = first_where_not_by_quarters(at, branches.size, i => is_before(branches[i].label, depth))
    }

    missing = Place { fork, branch: at, row: none, is_found: false }
    branch = branches.get(at) else return missing
    match branch.node {
      :leaf(leaf) => {
        (row, is_found) = find_in(@leaves[leaf])
        return Place { fork, branch: at, row, is_found }
      }
      :fork(below) => {
        if depth == size or not is_same(branch.label, depth) { return missing }
        (fork, depth) = (below, depth + 1)
      }
    }
  }
}

fn Trie.leaf_at(self, place: Place) -> Size {
  :leaf(leaf) = @forks[place.fork].branches[place.branch].node else panic("a row is in a leaf")
  leaf
}

pub fn Trie.row_at(self, place: Place) -> read Row<V> {
  @leaves[@leaf_at(place)].rows[place.row else panic("the key was found")]
}

// Stores a value under a key, and returns the one that it replaces.
pub fn Trie.put(edit self, key: [Int], take value: V, ranks: [Int]) -> V? {
  loop {
    place = @find_ids(key, ranks)
    at = place.row else {
      @cover(place, key.get(@forks[place.fork].depth) else end)
      continue
    }

    leaf = @leaf_at(place)
    if place.is_found { return some(@leaves[leaf].replace_value(at, value)) }
    if @leaves[leaf].rows.size == @width {
      @split(place)
      continue
    }

    @leaves[leaf].prefetch_from(at)
    span = @ids.add(key)
    signature = Signature.of(key)
    @presence.add(leaf, span, @ids)
    @leaves[leaf].insert(at, Row { key: span, value }, signature, @ids)
    if key.size == @forks[place.fork].depth { @forks[place.fork].has_key = true }
    return none
  }
}

// Gives a label a leaf. That's the one before it, stretched, or else a new one.
fn Trie.cover(edit self, place: Place, label: Int) {
  if edit @forks[place.fork].branches.get(place.branch - 1) is some(before)
      and before.node is :leaf(_) {
    before.label = label
    return
  }

  leaf = @add_leaf(Leaf.new(@forks[place.fork].depth))
  @forks[place.fork].branches.insert(place.branch, Branch { label, node: :leaf(leaf) })
}

// Divides a full leaf between two labels. If its keys all have one label, it first moves down,
// under a new fork for each element that they share.
fn Trie.split(edit self, place: Place) {
  leaf = @leaf_at(place)
  for row in @leaves[leaf].rows { @ids.prefetch(row.key) }

  var fork = place.fork, branch = place.branch
  while @label_of(leaf, 0) == @label_of(leaf, @width - 1) {
    label = @label_of(leaf, 0)
    @leaves[leaf].descend(@ids)
    branches: List<Branch> = [Branch { label: @label_of(leaf, @width - 1), node: :leaf(leaf) }]
    has_key = @label_of(leaf, 0) == end
    below = @add_fork(Fork { parent: fork, depth: @leaves[leaf].depth, branches, has_key })
    @forks[fork].branches[branch] = Branch { label, node: :fork(below) }
    (fork, branch) = (below, 0)
  }

  var at = 0
  for row in 1..@width {
    is_more_even = (2 * row - @width).abs() < (2 * at - @width).abs()
    if is_more_even and @label_of(leaf, row - 1) != @label_of(leaf, row) { at = row }
  }

  second = @add_leaf(@leaves[leaf].split_off(at))
  for row in @leaves[second].rows { @presence.erase(leaf, row.key, @ids) }
  for half in [leaf, second] {
    for row in @leaves[half].rows { @presence.add(half, row.key, @ids) }
  }

  label = replace(edit @forks[fork].branches[branch].label, @label_of(leaf, at - 1))
  @forks[fork].branches.insert(branch + 1, Branch { label, node: :leaf(second) })
}

fn Trie.label_of(self, leaf: Size, row: Int) -> Int {
  @leaves[leaf].label(row, @leaves[leaf].depth, @ids)
}

fn Trie.add_leaf(edit self, take leaf: Leaf<V>) -> Size {
  add(edit @leaves, edit @spare_leaves, leaf)
}

fn Trie.add_fork(edit self, take fork: Fork) -> Size { add(edit @forks, edit @spare_forks, fork) }

fn add<N>(edit nodes: List<N>, edit spares: List<Size>, take node: N) -> Size {
  if spares.pop() is some(spare) {
    nodes[spare] = node
    return spare
  }

  nodes.push(node)
  nodes.size - 1
}

// Takes out a key that was found, and any nodes that this leaves empty.
pub fn Trie.remove(edit self, place: Place) -> Row<V> {
  leaf = @leaf_at(place)
  row = @leaves[leaf].remove(place.row else panic("the key was found"))
  var fork = place.fork
  if row.key.size == @forks[fork].depth { @forks[fork].has_key = false }
  if not @leaves[leaf].rows.is_empty() { return row }

  @spare_leaves.push(leaf)
  @forks[fork].branches.remove(place.branch)
  while fork != root and @forks[fork].branches.is_empty() {
    @spare_forks.push(fork)
    empty = Node.fork(fork)
    fork = @forks[fork].parent
    @forks[fork].branches.retain(branch => branch.node != empty)
  }

  row
}

pub fn Trie.leaves_in_order(self) -> List<Size> {
  var leaves = List<Size>(), pending: List<Node> = [:fork(root)]
  while pending.pop() is some(node) {
    match node {
      :leaf(leaf) => leaves.push(leaf)
      :fork(fork) => for branch in reverse @forks[fork].branches { pending.push(branch.node) }
    }
  }

  leaves
}

// Takes the trie apart. Returns its ids, and its rows in the order that they have there.
pub fn Trie.into_rows(take self) -> (Ids, List<Row<V>>) {
  var rows = List<Row<V>>()
  for leaf in take @leaves { rows.append(leaf.into_rows()) }
  rows.sort_by_int(row => row.key.start)
  (take @ids, rows)
}

// These definitions are for claims, and are never compiled.

// Every row, as a walk that prunes nothing finds them.
pub spec fn Trie.rows(self) -> [Row<V>] { @rows_below(:fork(root), 0, @forks.size) }

// The rows below a node, from one of its branches on. No walk passes more forks than there are.
pub spec fn Trie.rows_below(self, node: Node, branch: Int, forks_left: Int) -> [Row<V>] {
  decreases forks_left

  match node {
    :leaf(leaf) => @leaves[leaf].rows
    :fork(fork) => {
      var rows = List<Row<V>>()
      for at, below in @forks[fork].branches {
        if at >= branch and forks_left > 0 {
          rows = rows + @rows_below(below.node, 0, forks_left - 1)
        }
      }

      rows
    }
  }
}

// Every key is where its labels lead, and every node is either in use or spare.
pub spec fn Trie.is_valid(self, ranks: [Int]) -> Bool {
  @ids.is_valid()
    and @forks.size > 0
    and @is_ordered(root, [], ranks, @forks.size)
    and @spare_forks.sorted() == List
      .filled_by(@forks.size, n => Size(n))
      .filter(n => n != root and @forks[n].branches.size == 0)
    and @spare_leaves.sorted()
      == List.filled_by(@leaves.size, n => Size(n)).filter(n => @leaves[n].rows.size == 0)
    and @leaves.sum(leaf => Int(leaf.rows.size)) == @rows().size
}

spec fn Trie.is_ordered(self, at: Size, path: [Int], ranks: [Int], forks_left: Int) -> Bool {
  decreases forks_left

  fork = @forks[at]
  if forks_left <= 0 or fork.depth != path.size { return false }
  var rank_before = -1, has_key = false
  for branch in fork.branches {
    rank = rank_of(branch.label, ranks)
    if rank <= rank_before { return false }
    match branch.node {
      :fork(below) => {
        if branch.label == end or @forks[below].parent != at or @forks[below].branches.size == 0 {
          return false
        }

        if not @is_ordered(below, path + [branch.label], ranks, forks_left - 1) { return false }
      }
      :leaf(number) => {
        leaf = @leaves[number]
        if leaf.depth != path.size or not 0 < leaf.rows.size <= @width { return false }
        if not leaf.is_summarized(@ids) { return false }
        if not is_set(leaf.rows.map(row => @ids.of(row.key).map(id => ranks[id]))) { return false }
        for row in leaf.rows {
          key = @ids.of(row.key)
          if not @presence.has(number, key) { return false }
          if not (key.starts_with(path) and is_set(key.map(id => ranks[id]))) { return false }
          if not rank_before < rank_of(@ids.after(row.key, path.size), ranks) <= rank {
            return false
          }

          has_key = has_key or key == path
        }
      }
    }

    rank_before = rank
  }

  fork.has_key == has_key
}
