// The set-trie, and the edits that keep it in shape.
//
// A key is a set in ascending order, and keys that start alike share a branch. As in a burst trie,
// there's a *fork* only where too many keys start alike to fit in one *leaf*. Nodes refer to each
// other by number, so nothing recurses, however deep the trie is.
//
// Keep a function `internal` if it has a `proved require`. If it were `pub`, a program that imports
// the package would have to redo the proofs for its own types.

part proofs/trie_shape, proofs/trie_rows

import ./dictionary { Id }
import ./keys { Ids, Signature, end, rank_of, rare_of }
import ./leaf { Leaf, Row, are_sorted, capacity, labels_ascend }
import ./loops { first_where_not_by_quarters }
import ./order {
  are_ranks, is_key, keeps_order, label_at, order_at, order_is_strict, order_is_transitive,
  order_survives, precedes, rank_at, rank_for, start_alike,
}
import ./presence { Presence }
import ./probe { Probe }

// How many keys a leaf can have.
pub type Width = Int where 2 <= it <= capacity

pub const root = 0

pub type Trie<V> {
  pub readonly forks: List<Fork>,
  pub readonly leaves: List<Leaf<V>>,
  // Every stored key. A removed key's ids stay here, until the map builds a new trie.
  pub readonly ids: Ids,
  pub readonly presence: Presence,
  pub readonly width: Width,
  // The nodes that have been emptied, and can be used again.
  spare_forks: List<Size> = [],
  spare_leaves: List<Size> = [],
  homes: ProofOnly<List<Size>> = proof_only([]),  // The fork above each leaf.
}

// The keys below a fork all start with the same `depth` elements, which are its *path*.
pub data Fork {
  parent: Size,
  depth: Size,
  branches: List<Branch>,  // In ascending order of label. None is empty.
  has_key: Bool,  // Whether the path is itself a key. If so, it's the first in the first branch.
  path: ProofOnly<List<Int>> = proof_only([]),
}

// A label is an id, or `end`. In a branch to a fork, it's the element that follows the path in each
// key. In a branch to a leaf, that element is at most the label, and is above the label before.
pub data Branch { label: Int, node: Node }

// Whether an id that's at most this branch's label, and above the one before, leads into it.
pub inline fn Branch.takes(self, id: Int) -> Bool { (@node is :leaf(_)) | (@label == id) }

pub type Node = fork(Size) | leaf(Size)

// A row, and the branch that leads to its leaf.
pub data Place { fork: Size, branch: Size, leaf: Size, row: Size }

pub fn Trie.new(width: Width) -> Trie<V> {
  claim result.is_valid([]) and result.ids.list().size == 0 and result.rows().size == 0
  claim every row: Row<V> { not result.holds(row) }

  forks: List<Fork> = [Fork { parent: root, depth: 0, branches: [], has_key: false }]
  Trie { forks, leaves: [], ids: Ids.new(), presence: Presence.new(), width }
}

// Returns the only place that could have a key, for the caller to compare. Proofs know the key by
// its ids, which the code never works out.
internal inline fn Trie.narrow_down<V, T: Ordered>(
  self,
  probe: Probe<T>,
  key: ProofOnly<List<Int>>,
  ranks: ProofOnly<List<Int>>,
) -> Place? {
  spec is_for_key = probe.is_for(key, ranks)

  proved require probe.known.size == ranks.size
  proved require @is_valid(ranks)
  claim never panics
  claim terminates
  claim if result is some(place) { @is_row(place) }
  claim if is_for_key and @has_key(key) {
    result is some(place) and @leaves[place.leaf].rows[place.row].key.ids == key
  }

  size = probe.size()
  var fork: Size = root, depth = 0
  loop {
    invariant @is_in_use(:fork(fork)) and depth == @forks[fork].depth
    invariant if is_for_key and @has_key(key) { start_alike(key, @forks[fork].path, depth) }
    decreases max(size - depth, 0)

    proof fork_is_valid(self, fork, ranks)
    proof key_is_led_on(self, fork, key, ranks)
    branches = @forks[fork].branches[..]
    at = if depth >= size { 0 } else { first_branch_not(branches, id => probe.is_after(id, depth)) }
    prove if is_for_key and is_key(key, ranks) {
      every n, branch in branches {
        (n < at) == (rank_for(branch.label, ranks) < rank_at(key, depth, ranks))
      }
    }

    prove if is_for_key and @has_key(key) { @forks[fork].leads(at, key, ranks) }
    match (try branches.get(at)).node {
      :fork(_) if depth >= size => return none
      :fork(below) => (fork, depth) = (below, depth + 1)
      :leaf(leaf) => {
        proof leaf_is_valid(self, fork, at, ranks)
        row = try @leaves[leaf].narrow_down(probe, @ids, key, ranks)
        return Place { fork, branch: at, leaf, row }
      }
    }
  }
}

inline fn first_branch_not(branches: [Branch], passes: fn(Id) -> Bool) -> Size {
  start = Int(branches.first()?.label == end)
  first_where_not_by_quarters(start, branches.size, at => passes(branches[at].label))
}

// Returns where a key is or belongs, and whether it's there. If no leaf covers it, one is made to.
fn Trie.place_for(edit self, key: [Int], ranks: [Int]) -> (Place, Bool) {
  spec place = result.0

  proved require @is_valid(ranks) and is_key(key, ranks)
  claim @is_sound(ranks) and @has_rows_of(old self) and @count_full() == (old self).count_full()
  claim @is_tidy_but(:leaf(place.leaf))
    and @is_leaf(place)
    and @forks[place.fork].leads(place.branch, key, ranks)
  claim if result.1 {
    @is_row(place) and @leaves[place.leaf].rows[place.row].key.ids == key
  } else {
    @leaves[place.leaf].has_gap_for(place.row, key, ranks) and not @has_key(key)
  }

  var fork: Size = root, depth = 0
  loop {
    invariant identical(self, old self)
    invariant @is_in_use(:fork(fork)) and depth == @forks[fork].depth
    invariant start_alike(key, @forks[fork].path, depth)
    decreases key.size - depth

    proof fork_is_valid(self, fork, ranks)
    branches = @forks[fork].branches[..]
    label = key.get(depth) else end
    rank = rank_of(label, ranks)
    var at = if label == end { 0 } else { first_branch_not(branches, id => ranks[id] < rank) }
    prove every n, branch in branches { (n < at) == (rank_for(branch.label, ranks) < rank) }
    if at == branches.size
        or not branches[at].takes(label)
        or @prefers_leaf_before(fork, at, rank, ranks) {
      at = @cover(fork, at, label, proof_only(ranks))
    }

    prove @forks[fork].leads(at, key, ranks)
    match @forks[fork].branches[at].node {
      :fork(below) => (fork, depth) = (below, depth + 1)
      :leaf(leaf) => {
        proof leaf_is_valid(self, fork, at, ranks)
        (row, is_there) = @leaves[leaf].find(key, @ids, ranks)
        proof if not is_there { key_is_missing(self, fork, at, row, key, ranks) }
        return (Place { fork, branch: at, leaf, row }, is_there)
      }
    }
  }
}

// A label that falls between two leaves' keys goes to the one that has fewer. A leaf can't be
// divided among keys with one label, so one that's nearly full of those would otherwise shed a
// tiny leaf for every few keys that it's given.
inline fn Trie.prefers_leaf_before(self, fork: Size, at: Size, rank: Int, ranks: [Int]) -> Bool {
  proved require @is_valid(ranks) and fork < @forks.size and at < @forks[fork].branches.size
  claim if result { @is_between_leaves(fork, at, rank, ranks) }

  branches = @forks[fork].branches[..]
  :leaf(after) = branches[at].node else return false
  proof leaf_is_valid(self, fork, at, ranks)
  proof labels_ascend(@leaves[after].rows, 0, @leaves[after].rows.size, @forks[fork].depth, ranks)
  at > 0
    and rank < rank_of(@label_of(after, 0), ranks)
    and branches[at - 1].node is :leaf(before)
    and @leaves[before].rows.size < @leaves[after].rows.size
}

pub fn Trie.row_at(self, place: Place) -> read Row<V> { @leaves[place.leaf].rows[place.row] }

// Stores a value under a key, and returns the one that it replaces. The key's ids have to be in
// ascending order of rank.
internal fn Trie.put(edit self, key: [Int], take value: V, ranks: [Int]) -> V? {
  proved require @is_valid(ranks) and is_key(key, ranks)
  claim @is_valid(ranks) and (result is not none) == (old self).has_key(key)
  claim @ids.list() == if result is none { old @ids.list() + key } else { old @ids.list() }
  claim @has_key(key) and every row: Row<V> {
    if row.key.ids != key { @holds(row) == (old self).holds(row) }
  }

  claim every row: Row<V> {
    if @holds(row) and row.key.ids == key {
      identical(row.value, old value)
        and if result is some(replaced) {
          (old self).holds(Row { key: row.key, value: replaced })
        } else {
          row.key.start == old @ids.list().size
        }
    }
  }

  var (place, is_there) = @place_for(key, ranks)
  if is_there { return some(@replace_value(place, value, proof_only(ranks))) }

  while @leaves[place.leaf].rows.size == @width {
    invariant @is_sound(ranks) and @has_rows_of(old self) and @is_tidy_but(:leaf(place.leaf))
    invariant @is_leaf(place) and @forks[place.fork].leads(place.branch, key, ranks)
    invariant @leaves[place.leaf].has_gap_for(place.row, key, ranks) and not @has_key(key)
    decreases @count_full()

    @split(place, proof_only(ranks))
    (place, _) = @place_for(key, ranks)
  }

  @insert(place, key, value, proof_only(ranks))
  none
}

inline fn Trie.replace_value(
  edit self,
  place: Place,
  take value: V,
  ranks: ProofOnly<List<Int>>,
) -> V {
  spec key = (old @leaves)[place.leaf].rows[place.row].key

  proved require @is_sound(ranks) and @is_tidy_but(:leaf(place.leaf)) and @is_row(place)
  claim @is_valid(ranks) and identical(@ids, old @ids)
  claim (old self).holds(Row { key, value: result }) and @holds(Row { key, value: old value })
  claim every row: Row<V> {
    @holds(row)
      == if row.key.ids == key.ids {
        identical(row, Row { key, value: old value })
      } else {
        (old self).holds(row)
      }
  }

  proof keys_are_unique(self, ranks)
  replaced = @leaves[place.leaf].replace_value(place.row, value)
  prove every number, leaf in old @leaves {
    every at, row in leaf.rows {
      identical(@leaves[number].rows[at].key, row.key)
        and ((number == place.leaf and at == place.row) or identical(@leaves[number].rows[at], row))
    }
  }

  replaced
}

inline fn Trie.insert(
  edit self,
  place: Place,
  key: [Int],
  take value: V,
  ranks: ProofOnly<List<Int>>,
) {
  proved require @is_sound(ranks) and @is_tidy_but(:leaf(place.leaf)) and is_key(key, ranks)
  proved require @is_leaf(place) and @forks[place.fork].leads(place.branch, key, ranks)
  proved require @leaves[place.leaf].has_gap_for(place.row, key, ranks) and not @has_key(key)
  proved require @leaves[place.leaf].rows.size != @width
  claim @is_valid(ranks) and @ids.list() == old @ids.list() + key and @has_key(key)
  claim every row: Row<V> {
    if row.key.ids != key {
      @holds(row) == (old self).holds(row)
    } else {
      not @holds(row) or (identical(row.value, old value) and row.key.start == old @ids.list().size)
    }
  }

  proof leaf_is_valid(self, place.fork, place.branch, ranks)
  @leaves[place.leaf].prefetch_from(place.row)
  span = @ids.add(key)
  prove every span_before: keys.Span {
    @ids.holds(span_before) or not (old @ids).holds(span_before)
  }

  signature = Signature.of(key)
  if signature.rare != 0 { @presence.add(place.leaf, span, @ids) }
  @leaves[place.leaf].insert(place.row, Row { key: span, value }, signature, @ids)
  if key.size == @forks[place.fork].depth { @forks[place.fork].has_key = true }
  proof row_is_added(old @leaves, @leaves, place.leaf, place.row)
  proof leaves_rows_are_held(old self)
  proof new_key_is_not_shared(old @leaves, @leaves, place.leaf, key)
  proof leaf_has_one_branch(old self, place, ranks)
  proof others_stay_placed(old self, @leaves, place.leaf, ranks)
  prove every fork in @forks { fork.places(@leaves, ranks) }
}

// Gives a leaf to a label that belongs before the branch `at`. That's the leaf before it,
// stretched, or else a new one. Returns its branch.
fn Trie.cover(edit self, fork: Size, at: Size, label: Int, ranks: ProofOnly<List<Int>>) -> Size {
  spec branches = (old @forks)[fork].branches

  proved require @is_valid(ranks) and @is_in_use(:fork(fork)) and end <= label < ranks.size
  proved require at <= branches.size and every n, branch in branches {
    (n < at) == (rank_for(branch.label, ranks) < rank_for(label, ranks))
  }

  proved require at == branches.size
    or not branches[at].takes(label)
    or @is_between_leaves(fork, at, rank_for(label, ranks), ranks)
  claim @is_sound(ranks) and @has_rows_of(old self) and @count_full() == (old self).count_full()
  claim @is_in_use(:fork(fork))
    and @forks[fork].path == (old @forks)[fork].path
    and result < @forks[fork].branches.size
  claim @forks[fork].branches[result].label == label
    and @forks[fork].branches[result].node is :leaf(_)
  claim @is_tidy_but(@forks[fork].branches[result].node)

  if edit @forks[fork].branches.get(at - 1) is some(before) and before.node is :leaf(_) {
    before.label = label
    return at - 1
  }

  leaf = @add_leaf(Leaf.new(@forks[fork].depth), fork)
  @forks[fork].branches.insert(at, Branch { label, node: :leaf(leaf) })
  prove every n, branch in branches { @forks[fork].branches[n + Int(n >= at)] == branch }
  at
}

// Divides a full leaf between two labels. If its keys all have one label, it first moves down,
// under a new fork for each element that they share.
fn Trie.split(edit self, place: Place, ranks: ProofOnly<List<Int>>) {
  proved require @is_sound(ranks) and @is_tidy_but(:leaf(place.leaf)) and @is_leaf(place)
  proved require @leaves[place.leaf].rows.size == @width
  claim @is_valid(ranks) and @has_rows_of(old self) and @count_full() < (old self).count_full()

  @leaves[place.leaf].each_rare_key(key => @ids.prefetch(key))

  var at = place
  while @label_of(place.leaf, 0) == @label_of(place.leaf, @width - 1) {
    invariant @is_valid(ranks)
      and @has_rows_of(old self)
      and @count_full() == (old self).count_full()
    invariant @is_leaf(at) and at.leaf == place.leaf
    invariant identical(@leaves[at.leaf].rows, (old @leaves)[at.leaf].rows)
    decreases @leaves[at.leaf].rows[0].key.size - @leaves[at.leaf].depth

    at = Place { ..at, fork: @move_down(at, ranks), branch: 0 }
  }

  @divide(at, @middle_of(at.leaf), ranks)
}

// Puts a new fork between a full leaf and the one above it, and returns the new one.
inline fn Trie.move_down(edit self, place: Place, ranks: ProofOnly<List<Int>>) -> Size {
  spec was = (old @leaves)[place.leaf]

  proved require @is_valid(ranks) and @is_leaf(place) and was.rows.size == @width
  proved require label_in_row(was, 0) == label_in_row(was, @width - 1)
  claim @is_valid(ranks) and @has_rows_of(old self) and @count_full() == (old self).count_full()
  claim @is_leaf(Place { ..place, fork: result, branch: 0 })
  claim identical(@leaves[place.leaf].rows, was.rows)
  claim @leaves[place.leaf].depth == was.depth + 1 <= was.rows[0].key.size

  Place { fork, branch, leaf, .. } = place
  proof leaf_is_valid(self, fork, branch, ranks)
  proof labels_ascend(was.rows, 0, @width, was.depth, ranks)
  label = @label_of(leaf, 0)
  spec path = @forks[fork].path + [label]
  prove label != end and every row in was.rows { start_alike(row.key.ids, path, path.size) }
  proof labels_ascend(was.rows, 0, @width, was.depth + 1, ranks)
  @leaves[leaf].descend(@ids)
  branches: List<Branch> = [Branch { label: @label_of(leaf, @width - 1), node: :leaf(leaf) }]
  has_key = @label_of(leaf, 0) == end
  depth = @leaves[leaf].depth
  below = @add_fork(Fork { parent: fork, depth, branches, has_key, path: proof_only(path) })
  @forks[fork].branches[branch] = Branch { label, node: :fork(below) }
  @homes = proof_only(@homes.with_item_at(leaf, below))
  prove @forks[below].branches[0].node == :leaf(leaf)
    and @forks[fork].branches[branch].node == :fork(below)
  prove every number, other in old @forks {
    every at, link in other.branches {
      (number == fork and at == branch) or @forks[number].branches[at] == link
    }
  }

  proof rows_stay(old @leaves, @leaves)
  proof leaf_has_one_branch(old self, place, ranks)
  proof others_stay_placed(old self, @leaves, leaf, ranks)
  prove @forks[below].places_at(0, @leaves, ranks)
  prove every at in 0..@forks[fork].branches.size {
    at == branch
      or @forks[fork].places_at(at, @leaves, ranks)
        == (old @forks)[fork].places_at(at, @leaves, ranks)
  }

  prove every other in @forks { other.places(@leaves, ranks) }
  below
}

// Returns the row nearest the middle of a full leaf whose label isn't that of the row before.
inline fn Trie.middle_of(self, leaf: Size) -> Size {
  proved require leaf < @leaves.size
    and @leaves[leaf].is_summarized(@ids)
    and @leaves[leaf].rows.size == @width
  proved require label_in_row(@leaves[leaf], 0) != label_in_row(@leaves[leaf], @width - 1)
  claim 0 < result < @width
  claim label_in_row(@leaves[leaf], result - 1) != label_in_row(@leaves[leaf], result)

  var at = 0
  for row in 1..@width {
    invariant 0 <= at < row
    invariant if at == 0 {
      label_in_row(@leaves[leaf], row - 1) == label_in_row(@leaves[leaf], 0)
    } else {
      label_in_row(@leaves[leaf], at - 1) != label_in_row(@leaves[leaf], at)
    }

    is_more_even = (2 * row - @width).abs() < (2 * at - @width).abs()
    if is_more_even and @label_of(leaf, row - 1) != @label_of(leaf, row) { at = row }
  }

  at
}

// Moves a full leaf's rows from `at` on into a new leaf beside it.
inline fn Trie.divide(edit self, place: Place, at: Size, ranks: ProofOnly<List<Int>>) {
  spec was = (old @leaves)[place.leaf]

  proved require @is_valid(ranks) and @is_leaf(place) and 0 < at < was.rows.size == @width
  proved require label_in_row(was, at - 1) != label_in_row(was, at)
  claim @is_valid(ranks) and @has_rows_of(old self) and @count_full() < (old self).count_full()

  Place { fork, branch, leaf, .. } = place
  proof leaf_is_valid(self, fork, branch, ranks)
  proof labels_ascend(was.rows, 0, @width, was.depth, ranks)
  proof keys_are_unique(self, ranks)
  second = @add_leaf(@leaves[leaf].split_off(at), fork)
  prove second != leaf
  proof halves_share_no_key(old @leaves, @leaves, leaf, second, at)

  erase_rare_keys(edit @presence, leaf, @leaves[second], @ids)
  record_rare_keys(edit @presence, leaf, @leaves[leaf], @ids)
  record_rare_keys(edit @presence, second, @leaves[second], @ids)
  prove @presence.is_within(@leaves.size)
  prove every number, other in @leaves { are_recorded(other.rows, number, @presence) }

  label = replace(edit @forks[fork].branches[branch].label, @label_of(leaf, at - 1))
  @forks[fork].branches.insert(branch + 1, Branch { label, node: :leaf(second) })
  prove every n, link in (old @forks)[fork].branches {
    @forks[fork].branches[n + Int(n > branch)].node == link.node
  }

  prove @forks[fork].is_sorted(ranks)
  prove link_down(@forks, @homes, @spare_forks, @spare_leaves)
  prove link_up(@forks, @homes, @spare_forks, @spare_leaves)
  proof leaf_has_one_branch(old self, place, ranks)
  proof others_stay_placed(old self, @leaves, leaf, ranks)
  prove @forks[fork].places_at(branch, @leaves, ranks)
    and @forks[fork].places_at(branch + 1, @leaves, ranks)
  prove every n in 0..@forks[fork].branches.size {
    branch <= n <= branch + 1
      or @forks[fork].places_at(n, @leaves, ranks)
        == (old @forks)[fork].places_at(n - Int(n > branch), @leaves, ranks)
  }

  prove every other in @forks { other.places(@leaves, ranks) }
  prove every other in @leaves {
    other.rows.size <= @width and other.is_summarized(@ids) and are_sorted(other.rows, ranks)
  }

  prove @is_tidy_but(:fork(root))
}

inline fn record_rare_keys<V>(edit presence: Presence, number: Size, leaf: Leaf<V>, ids: Ids) {
  proved require leaf.is_summarized(ids)
  claim are_recorded(leaf.rows, number, presence)
  claim presence.keeps_marks_of(old presence, -1)
    and (old presence).keeps_marks_of(presence, number)

  for at, row in leaf.rows {
    invariant are_recorded(leaf.rows[..at], number, presence)
    invariant presence.keeps_marks_of(old presence, -1)
      and (old presence).keeps_marks_of(presence, number)

    if leaf.rare_bits(at) != 0 { presence.add(number, row.key, ids) }
  }
}

inline fn erase_rare_keys<V>(edit presence: Presence, number: Size, leaf: Leaf<V>, ids: Ids) {
  proved require leaf.is_summarized(ids) and are_recorded(leaf.rows, number, presence)
  claim presence.keeps_marks_of(old presence, number)
    and (old presence).keeps_marks_of(presence, number)

  for at, row in leaf.rows {
    invariant presence.keeps_marks_of(old presence, number)
      and (old presence).keeps_marks_of(presence, number)
    invariant presence.has_room_of(old presence)

    if leaf.rare_bits(at) != 0 { presence.erase(number, row.key, ids) }
  }
}

fn Trie.label_of(self, leaf: Size, row: Int) -> Int {
  proved require leaf < @leaves.size
    and @leaves[leaf].is_summarized(@ids)
    and 0 <= row < @leaves[leaf].rows.size
  claim result == label_in_row(@leaves[leaf], row)

  @leaves[leaf].label(row, @leaves[leaf].depth, @ids)
}

inline fn Trie.add_leaf(edit self, take leaf: Leaf<V>, home: Size) -> Size {
  number = add(edit @leaves, edit @spare_leaves, leaf)
  @homes = proof_only(
    if number < @homes.size { @homes.with_item_at(number, home) } else { @homes + [home] }
  )
  number
}

inline fn Trie.add_fork(edit self, take fork: Fork) -> Size {
  add(edit @forks, edit @spare_forks, fork)
}

fn add<N>(edit nodes: List<N>, edit spares: List<Size>, take node: N) -> Size {
  proved require are_spares(spares, nodes.size)
  claim if (old spares).size > 0 {
    (old spares).has(result) and identical(nodes, (old nodes).with_item_at(result, old node))
  } else {
    result == (old nodes).size and identical(nodes, old nodes + [old node])
  }

  claim are_spares(spares, nodes.size)
  claim every other: Size {
    spares.has(other) == ((old spares).has(other) and other != result)
  }

  if spares.pop() is some(spare) {
    nodes[spare] = node
    return spare
  }

  nodes.push(node)
  nodes.size - 1
}

// Takes out a key, and any nodes that this leaves empty.
internal fn Trie.remove(edit self, place: Place, ranks: ProofOnly<List<Int>>) -> Row<V> {
  proved require @is_valid(ranks) and @is_row(place)
  claim @is_valid(ranks) and identical(@ids, old @ids)
  claim identical(result, (old @leaves)[place.leaf].rows[place.row])
  claim every row: Row<V> {
    @holds(row) == ((old self).holds(row) and row.key.ids != result.key.ids)
  }

  row = @remove_row(place, ranks)
  if not @leaves[place.leaf].rows.is_empty() { return row }

  spec leaves = @leaves
  @unlink_leaf(place, ranks)
  var fork = place.fork
  while fork != root and @forks[fork].branches.is_empty() {
    invariant @is_sound(ranks) and @is_tidy_but(:fork(fork)) and @is_in_use(:fork(fork))
    invariant identical(@leaves, leaves) and identical(@ids, old @ids)
    decreases @forks[fork].depth

    fork = @unlink_fork(fork, ranks)
  }

  row
}

inline fn Trie.remove_row(edit self, place: Place, ranks: ProofOnly<List<Int>>) -> Row<V> {
  proved require @is_valid(ranks) and @is_row(place)
  claim @is_sound(ranks)
    and @is_tidy_but(:leaf(place.leaf))
    and @is_leaf(place)
    and identical(@ids, old @ids)
  claim identical(result, (old @leaves)[place.leaf].rows[place.row])
  claim every row: Row<V> {
    @holds(row) == ((old self).holds(row) and row.key.ids != result.key.ids)
  }

  proof leaf_is_valid(self, place.fork, place.branch, ranks)
  proof keys_are_unique(self, ranks)
  row = @leaves[place.leaf].remove(place.row)
  if row.key.size == @forks[place.fork].depth { @forks[place.fork].has_key = false }
  prove every n, other in (old @leaves)[place.leaf].rows {
    n == place.row or identical(@leaves[place.leaf].rows[n - Int(n > place.row)], other)
  }

  row
}

inline fn Trie.unlink_leaf(edit self, place: Place, ranks: ProofOnly<List<Int>>) {
  proved require @is_sound(ranks) and @is_tidy_but(:leaf(place.leaf)) and @is_leaf(place)
  proved require @leaves[place.leaf].rows.size == 0
  claim @is_sound(ranks) and @is_tidy_but(:fork(place.fork)) and @is_in_use(:fork(place.fork))
  claim identical(@leaves, old @leaves) and identical(@ids, old @ids)

  @spare_leaves.push(place.leaf)
  @forks[place.fork].branches.remove(place.branch)
  prove every n, branch in (old @forks)[place.fork].branches {
    n == place.branch or @forks[place.fork].branches[n - Int(n > place.branch)] == branch
  }
}

// Returns its parent.
inline fn Trie.unlink_fork(edit self, fork: Size, ranks: ProofOnly<List<Int>>) -> Size {
  proved require @is_sound(ranks) and @is_tidy_but(:fork(fork)) and @is_in_use(:fork(fork))
  proved require fork != root and @forks[fork].branches.size == 0
  claim @is_sound(ranks) and @is_tidy_but(:fork(result)) and @is_in_use(:fork(result))
  claim identical(@leaves, old @leaves) and identical(@ids, old @ids)
  claim @forks[result].depth < (old @forks)[fork].depth

  parent = @forks[fork].parent
  at = @forks[parent].branches.find_where(branch => branch.node == :fork(fork)) else never
  @spare_forks.push(fork)
  @forks[parent].branches.remove(at)
  prove every n, branch in (old @forks)[parent].branches {
    n == at or @forks[parent].branches[n - Int(n > at)] == branch
  }

  parent
}

internal fn Trie.leaves_in_order(self, ranks: ProofOnly<List<Int>>) -> List<Size> {
  proved require @is_valid(ranks)
  claim every leaf in result { leaf < @leaves.size }
  claim identical(@rows_in(result), @rows())

  var leaves = List<Size>(), pending: List<Node> = [:fork(root)]
  while pending.pop() is some(node) {
    invariant every leaf in leaves { leaf < @leaves.size }
    invariant every other in pending { @is_in_use(other) }
    invariant identical(@rows_in(leaves) + @rows_to_come(pending), @rows())
    decreases pending.sum(other => @steps_below(other, 0))

    match node {
      :leaf(leaf) => leaves.push(leaf)
      :fork(fork) => {
        spec rest = pending
        proof fork_is_valid(self, fork, ranks)
        for at, branch in reverse @forks[fork].branches {
          invariant every other in pending { @is_in_use(other) }
          invariant identical(@rows_to_come(pending), @rows_below(node, at) + @rows_to_come(rest))
          invariant pending.sum(other => @steps_below(other, 0))
            < @steps_below(node, at) + rest.sum(other => @steps_below(other, 0))

          pending.push(branch.node)
        }
      }
    }
  }

  leaves
}

// Takes the trie apart. Returns its ids, and its rows in the order that they have there.
internal fn Trie.into_rows(take self, ranks: ProofOnly<List<Int>>) -> (Ids, List<Row<V>>) {
  spec trie = old self

  proved require @is_valid(ranks)
  claim identical(result.0, trie.ids) and have_different_keys(result.1)
  claim every row: Row<V> { contains(result.1, row) == trie.holds(row) }
  claim every j in 0..result.1.size {
    every i in 0..j { result.1[i].key.start <= result.1[j].key.start }
  }

  proof keys_are_unique(self, ranks)
  var rows = List<Row<V>>()
  for at, leaf in take @leaves {
    invariant have_different_keys(rows)
    invariant every row in rows {
      any n in 0..at { contains(trie.leaves[n].rows, row) }
    }

    invariant every n in 0..at {
      every row in trie.leaves[n].rows { contains(rows, row) }
    }

    rows.append(leaf.into_rows())
  }

  rows.sort_by_int(row => row.key.start)
  (take @ids, rows)
}

// These definitions are for claims, and are never compiled.

// Every row, as a walk that prunes nothing finds them.
internal spec fn Trie.rows(self) -> [Row<V>] { @rows_below(:fork(root), 0) }

// The rows below a node, from one of its branches on.
internal spec fn Trie.rows_below(self, node: Node, branch: Int) -> [Row<V>] {
  decreases (@height(node), @branches_of(node).size - branch)

  if node is :leaf(leaf) { return @rows_of(leaf) }
  below = @branches_of(node).get(branch) else return []
  if @height(below.node) >= @height(node) { return [] }
  @rows_below(below.node, 0) + @rows_below(node, branch + 1)
}

internal spec fn Trie.rows_of(self, leaf: Int) -> [Row<V>] {
  if 0 <= leaf < @leaves.size { @leaves[leaf].rows } else { [] }
}

internal spec fn Trie.holds(self, row: Row<V>) -> Bool { is_in_leaves(row, @leaves) }

internal spec fn Trie.has_key(self, key: [Int]) -> Bool {
  any row: Row<V> { @holds(row) and row.key.ids == key }
}

// Every key is where its labels lead, and every node is either spare, or in use and not empty.
internal spec fn Trie.is_valid(self, ranks: [Int]) -> Bool {
  @is_sound(ranks) and @is_tidy_but(:fork(root))
}
