part of trie

// A walk of a valid trie finds each of its rows once, in ascending order of key.

internal spec fn contains<V>(rows: [Row<V>], row: Row<V>) -> Bool {
  any other in rows { identical(other, row) }
}

spec fn is_in_leaves<V>(row: Row<V>, leaves: [Leaf<V>]) -> Bool {
  opaque

  any leaf in leaves { contains(leaf.rows, row) }
}

internal spec fn have_different_keys<V>(rows: [Row<V>]) -> Bool {
  every j in 0..rows.size {
    every i in 0..j { rows[i].key.ids != rows[j].key.ids }
  }
}

internal spec fn Trie.branches_of(self, node: Node) -> [Branch] {
  if node is :fork(fork) and fork < @forks.size { @forks[fork].branches } else { [] }
}

// It gets smaller on the way down.
internal spec fn Trie.height(self, node: Node) -> Int {
  if node is :fork(fork) and fork < @forks.size { (1 << 57) - @forks[fork].depth } else { 0 }
}

// A bound on the steps of a walk, to show that it ends.
internal spec fn Trie.steps_below(self, node: Node, branch: Int) -> Int {
  decreases (@height(node), @branches_of(node).size - branch)
  claim result >= 1

  below = @branches_of(node).get(branch) else return 1
  if @height(below.node) >= @height(node) { return 1 }
  1 + @steps_below(below.node, 0) + @steps_below(node, branch + 1)
}

internal spec fn Trie.rows_in(self, leaves: [Size]) -> [Row<V>] {
  last = leaves.last() else return []
  @rows_in(leaves[..leaves.size - 1]) + @rows_of(last)
}

spec fn Trie.rows_to_come(self, pending: [Node]) -> [Row<V>] {
  last = pending.last() else return []
  @rows_below(last, 0) + @rows_to_come(pending[..pending.size - 1])
}

internal proof fn keys_are_unique<V>(trie: Trie<V>, ranks: [Int]) {
  require trie.is_sound(ranks)
  claim every leaf in trie.leaves { have_different_keys(leaf.rows) }
  claim every a: Row<V> {
    every b: Row<V> {
      if trie.holds(a) and trie.holds(b) and a.key.ids == b.key.ids { identical(a, b) }
    }
  }

  prove every leaf in trie.leaves { have_different_keys(leaf.rows) } by {
    sorted_keys_differ(leaf.rows, ranks)
  }
}

internal proof fn sorted_keys_differ<V>(rows: [Row<V>], ranks: [Int]) {
  require are_sorted(rows, ranks)
  claim every j in 0..rows.size {
    every i in 0..j { rows[i].key.ids != rows[j].key.ids }
  } by {
    order_is_strict(rows[i].key.ids, rows[j].key.ids, ranks)
  }
}

internal proof fn held_rows_are_keys<V>(trie: Trie<V>, ranks: [Int]) {
  require trie.is_sound(ranks)
  claim every row: Row<V> {
    if trie.holds(row) { is_key(row.key.ids, ranks) and trie.ids.holds(row.key) }
  }
}

// The rows below a fork are those below its branches.
internal proof fn rows_come_from_branches<V>(trie: Trie<V>, fork: Size, from: Int, ranks: [Int]) {
  spec branches = trie.forks[fork].branches
  spec rows = trie.rows_below(:fork(fork), from)

  require trie.is_sound(ranks), fork < trie.forks.size, from >= 0

  claim every row in rows {
    any at in from..branches.size { contains(trie.rows_below(branches[at].node, 0), row) }
  }

  claim every at in from..branches.size {
    every row in trie.rows_below(branches[at].node, 0) { contains(rows, row) }
  }

  decreases branches.size - from

  fork_is_valid(trie, fork, ranks)
  if from < branches.size { rows_come_from_branches(trie, fork, from + 1, ranks) }
}

internal proof fn branch_leads_to_its_rows<V>(trie: Trie<V>, fork: Size, at: Int, ranks: [Int]) {
  require trie.is_sound(ranks), fork < trie.forks.size, 0 <= at < trie.forks[fork].branches.size
  claim every row in trie.rows_below(trie.forks[fork].branches[at].node, 0) {
    trie.holds(row) and trie.forks[fork].leads(at, row.key.ids, ranks)
  }

  decreases trie.height(:fork(fork))

  fork_is_valid(trie, fork, ranks)
  leaf_is_valid(trie, fork, at, ranks)
  if trie.forks[fork].branches[at].node is :fork(below) {
    rows_come_from_branches(trie, below, 0, ranks)
    prove every n, branch in trie.forks[below].branches {
      every row in trie.rows_below(branch.node, 0) {
        trie.holds(row) and trie.forks[below].leads(n, row.key.ids, ranks)
      }
    } by {
      branch_leads_to_its_rows(trie, below, n, ranks)
    }
  }
}

// A row below a fork is below the branch that its key leads to.
internal proof fn rows_are_led_to<V>(trie: Trie<V>, fork: Size, from: Int, ranks: [Int]) {
  spec branches = trie.forks[fork].branches

  require trie.is_sound(ranks), fork < trie.forks.size, from >= 0

  claim every row in trie.rows_below(:fork(fork), from) {
    trie.holds(row) and any at in from..branches.size {
      trie.forks[fork].leads(at, row.key.ids, ranks)
        and contains(trie.rows_below(branches[at].node, 0), row)
    }
  }

  rows_come_from_branches(trie, fork, from, ranks)
  prove every at, branch in branches {
    every row in trie.rows_below(branch.node, 0) {
      trie.holds(row) and trie.forks[fork].leads(at, row.key.ids, ranks)
    }
  } by {
    branch_leads_to_its_rows(trie, fork, at, ranks)
  }
}

proof fn rows_below_are_sorted<V>(trie: Trie<V>, fork: Size, from: Int, ranks: [Int]) {
  require trie.is_sound(ranks), fork < trie.forks.size, from >= 0
  claim are_sorted(trie.rows_below(:fork(fork), from), ranks)
  decreases (trie.height(:fork(fork)), trie.forks[fork].branches.size - from)

  fork_is_valid(trie, fork, ranks)
  if trie.forks[fork].branches.get(from) is some(branch) {
    spec first = trie.rows_below(branch.node, 0)
    spec rest = trie.rows_below(:fork(fork), from + 1)
    if branch.node is :fork(below) { rows_below_are_sorted(trie, below, 0, ranks) }
    prove are_sorted(first, ranks)
    rows_below_are_sorted(trie, fork, from + 1, ranks)
    branch_leads_to_its_rows(trie, fork, from, ranks)
    rows_are_led_to(trie, fork, from + 1, ranks)
    prove every a in first {
      every b in rest { precedes(a.key.ids, b.key.ids, ranks) }
    } by {
      order_at(a.key.ids, b.key.ids, trie.forks[fork].depth, ranks)
    }

    prove are_sorted(first + rest, ranks)
  }
}

// The root reaches each node that's in use.
proof fn rows_below_are_walked<V>(trie: Trie<V>, node: Node, ranks: [Int]) {
  require trie.is_sound(ranks), trie.is_in_use(node)
  claim every row in trie.rows_below(node, 0) { contains(trie.rows(), row) }
  decreases (1 << 57) - trie.height(node)

  if node != :fork(root) {
    spec parent = trie.parent_of(node)
    node_has_a_branch(trie, node, ranks)
    fork_is_valid(trie, parent, ranks)
    rows_below_are_walked(trie, :fork(parent), ranks)
    rows_come_from_branches(trie, parent, 0, ranks)
  }
}

spec fn Trie.parent_of(self, node: Node) -> Size {
  match node {
    :leaf(leaf) => @homes.get(leaf) else root
    :fork(fork) => if fork < @forks.size { @forks[fork].parent } else { root }
  }
}

proof fn node_has_a_branch<V>(trie: Trie<V>, node: Node, ranks: [Int]) {
  require trie.is_sound(ranks), trie.is_in_use(node), node != :fork(root)
  claim trie.is_in_use(:fork(trie.parent_of(node)))
  claim any branch in trie.forks[trie.parent_of(node)].branches { branch.node == node }
}

internal proof fn walk_finds_every_row<V>(trie: Trie<V>, ranks: [Int]) {
  require trie.is_sound(ranks)
  claim are_sorted(trie.rows(), ranks) and have_different_keys(trie.rows())
  claim every row: Row<V> { contains(trie.rows(), row) == trie.holds(row) }

  rows_below_are_sorted(trie, root, 0, ranks)
  sorted_keys_differ(trie.rows(), ranks)
  rows_are_led_to(trie, root, 0, ranks)
  prove every number, leaf in trie.leaves {
    every row in leaf.rows { contains(trie.rows(), row) }
  } by {
    rows_below_are_walked(trie, :leaf(Size(number)), ranks)
  }
}

// A fork has every key that starts with its path.
proof fn row_is_below_its_path<V>(trie: Trie<V>, fork: Size, row: Row<V>, ranks: [Int]) {
  require trie.is_sound(ranks), trie.is_in_use(:fork(fork)), trie.holds(row)
  require start_alike(row.key.ids, trie.forks[fork].path, trie.forks[fork].depth)
  claim contains(trie.rows_below(:fork(fork), 0), row)
  decreases trie.forks[fork].depth

  if fork == root {
    walk_finds_every_row(trie, ranks)
  } else {
    spec parent = trie.forks[fork].parent
    node_has_a_branch(trie, :fork(fork), ranks)
    fork_is_valid(trie, parent, ranks)
    row_is_below_its_path(trie, parent, row, ranks)
    rows_are_led_to(trie, parent, 0, ranks)
    prove every at, branch in trie.forks[parent].branches {
      branch.node != :fork(fork) or trie.forks[parent].leads(at, row.key.ids, ranks)
    }
  }
}

proof fn key_is_led_on<V>(trie: Trie<V>, fork: Size, key: [Int], ranks: [Int]) {
  require trie.is_sound(ranks), trie.is_in_use(:fork(fork))
  claim if trie.has_key(key) and start_alike(key, trie.forks[fork].path, trie.forks[fork].depth) {
    is_key(key, ranks) and any at, branch in trie.forks[fork].branches {
      trie.forks[fork].leads(at, key, ranks)
        and if branch.node is :leaf(leaf) {
          any row in trie.rows_of(leaf) { row.key.ids == key }
        }
    }
  }

  held_rows_are_keys(trie, ranks)
  rows_are_led_to(trie, fork, 0, ranks)
  prove every row: Row<V> {
    if trie.holds(row) and start_alike(row.key.ids, trie.forks[fork].path, trie.forks[fork].depth) {
      contains(trie.rows_below(:fork(fork), 0), row)
    }
  } by {
    row_is_below_its_path(trie, fork, row, ranks)
  }
}

proof fn key_is_missing<V>(trie: Trie<V>, fork: Size, at: Int, gap: Int, key: [Int], ranks: [Int]) {
  require trie.is_sound(ranks), trie.is_in_use(:fork(fork)), trie.forks[fork].leads(at, key, ranks)
  require trie.forks[fork].branches[at].node is :leaf(leaf)
    and leaf < trie.leaves.size
    and trie.leaves[leaf].has_gap_for(gap, key, ranks)
  claim not trie.has_key(key)

  fork_is_valid(trie, fork, ranks)
  key_is_led_on(trie, fork, key, ranks)
  order_is_strict(key, key, ranks)
}

proof fn rows_stay<V>(before: [Leaf<V>], after: [Leaf<V>]) {
  require before.size == after.size,
    every at, leaf in before { identical(after[at].rows, leaf.rows) }
  claim every row: Row<V> { is_in_leaves(row, after) == is_in_leaves(row, before) }
}

proof fn row_is_added<V>(before: [Leaf<V>], after: [Leaf<V>], leaf: Int, at: Int) {
  require before.size == after.size, 0 <= leaf < before.size
  require every n, other in before { n == leaf or identical(after[n].rows, other.rows) }
  require 0 <= at < after[leaf].rows.size,
    identical(after[leaf].rows.without(at), before[leaf].rows)
  claim every row: Row<V> {
    is_in_leaves(row, after) == (is_in_leaves(row, before) or identical(row, after[leaf].rows[at]))
  }

  prove every n, row in after[leaf].rows {
    n == at or identical(before[leaf].rows[n - Int(n > at)], row)
  }
}

internal spec fn total_size<V>(rows: [Row<V>]) -> Int { rows.sum(row => Int(row.key.size)) }

spec fn has_key_in<V>(rows: [Row<V>], key: [Int]) -> Bool {
  any row in rows { row.key.ids == key }
}

// If two lists have the same rows apart from one key's, only that key makes their sizes differ.
internal proof fn only_one_key_counts<V>(a: [Row<V>], b: [Row<V>], key: [Int]) {
  spec change = Int(has_key_in(b, key)) - Int(has_key_in(a, key))

  require have_different_keys(a), have_different_keys(b)
  require every row in a {
    row.key.size == row.key.ids.size and (row.key.ids == key or contains(b, row))
  }

  require every row in b {
    row.key.size == row.key.ids.size and (row.key.ids == key or contains(a, row))
  }

  claim b.size == a.size + change
  claim total_size(b)
    == total_size(a) + if change == 0 { 0 } else if change > 0 { key.size } else { -key.size }

  decreases a.size

  if a.last() is some(last) {
    if b.find_where(row => row.key.ids == last.key.ids) is some(at) {
      prove every n, row in b { n == at or identical(b.without(at)[n - Int(n > at)], row) }
      only_one_key_counts(a[..a.size - 1], b.without(at), key)
      sum_without(b, at, row => Int(row.key.size))
    } else {
      only_one_key_counts(a[..a.size - 1], b, key)
    }
  } else if b.size > 1 {
    prove b[0].key.ids != b[1].key.ids
  }
}

// How the totals change when a key is stored or removed.
internal proof fn one_key_changes<V>(before: Trie<V>, after: Trie<V>, key: [Int], ranks: [Int]) {
  spec change = Int(after.has_key(key)) - Int(before.has_key(key))

  require before.is_valid(ranks), after.is_valid(ranks)
  require every row: Row<V> { row.key.ids == key or after.holds(row) == before.holds(row) }

  claim after.rows().size == before.rows().size + change
  claim total_size(after.rows())
    == total_size(before.rows())
      + if change == 0 { 0 } else if change > 0 { key.size } else { -key.size }

  walk_finds_every_row(before, ranks)
  walk_finds_every_row(after, ranks)
  held_rows_are_keys(before, ranks)
  held_rows_are_keys(after, ranks)
  only_one_key_counts(before.rows(), after.rows(), key)
}

proof fn leaves_rows_are_held<V>(trie: Trie<V>) {
  claim every leaf in trie.leaves {
    every row in leaf.rows { trie.holds(row) }
  }
}

internal proof fn own_key_is_first<V>(trie: Trie<V>, fork: Size, at: Int, ranks: [Int]) {
  require trie.is_sound(ranks), fork < trie.forks.size, 0 <= at < trie.forks[fork].branches.size
  claim every row in trie.rows_below(trie.forks[fork].branches[at].node, 0) {
    row.key.ids.size > trie.forks[fork].depth or (at == 0 and trie.forks[fork].has_key)
  }

  fork_is_valid(trie, fork, ranks)
  branch_leads_to_its_rows(trie, fork, at, ranks)
  prove trie.forks[fork].places_at(at, trie.leaves, ranks)
}

// What a search needs to know about any leaf.
internal proof fn leaf_is_summarized<V>(trie: Trie<V>, leaf: Size, ranks: [Int]) {
  require trie.is_sound(ranks), leaf < trie.leaves.size
  claim trie.leaves[leaf].is_summarized(trie.ids)
  claim every row in trie.leaves[leaf].rows {
    is_key(row.key.ids, ranks)
      and (rare_of(row.key.ids) == 0 or trie.presence.records(leaf, row.key.ids))
  }
}

internal proof fn rows_are_in_leaves<V>(trie: Trie<V>, ranks: [Int]) {
  require trie.is_sound(ranks)
  claim trie.presence.is_within(trie.leaves.size)
    and trie.is_in_use(:fork(root))
    and trie.forks[root].depth == 0
  claim every row in trie.rows() {
    any leaf in trie.leaves { contains(leaf.rows, row) }
  }

  walk_finds_every_row(trie, ranks)
  prove every row in trie.rows() { trie.holds(row) }
}
