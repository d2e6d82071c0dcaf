part of trie

// What makes a trie valid. Each condition looks at one node and its neighbors, so an edit only has
// to mend the nodes that it touches.

internal spec fn Trie.is_sound(self, ranks: [Int]) -> Bool {
  are_ranks(ranks)
    and @homes.size == @leaves.size
    and has_root(@forks, @spare_forks)
    and are_spares(@spare_forks, @forks.size)
    and are_spares(@spare_leaves, @leaves.size)
    and (every fork in @spare_forks { @forks[fork].branches.size == 0 })
    and (every leaf in @spare_leaves { @leaves[leaf].rows.size == 0 })
    and (every fork in @forks { fork.is_sorted(ranks) })
    and link_down(@forks, @homes, @spare_forks, @spare_leaves)
    and link_up(@forks, @homes, @spare_forks, @spare_leaves)
    and (every leaf in @leaves {
      leaf.rows.size <= @width and leaf.is_summarized(@ids) and are_sorted(leaf.rows, ranks)
    })
    and (every fork in @forks { fork.places(@leaves, ranks) })
    and share_no_key(@leaves)
    and @presence.is_within(@leaves.size)
    and every number, leaf in @leaves { are_recorded(leaf.rows, number, @presence) }
}

// No node that's in use is empty, except perhaps the root and this one.
spec fn Trie.is_tidy_but(self, node: Node) -> Bool {
  (every number, leaf in @leaves {
    leaf.rows.size > 0 or @spare_leaves.has(number) or (node is :leaf(other) and other == number)
  })
    and every number, fork in @forks {
      fork.branches.size > 0
        or @spare_forks.has(number)
        or number == root
        or (node is :fork(other) and other == number)
    }
}

spec fn has_root(forks: [Fork], spares: [Size]) -> Bool {
  forks.size > 0 and forks[root].depth == 0 and not spares.has(root)
}

spec fn are_spares(spares: [Size], count: Int) -> Bool {
  (every spare in spares { spare < count }) and every j in 0..spares.size {
    every i in 0..j { spares[i] != spares[j] }
  }
}

internal spec fn Fork.is_sorted(self, ranks: [Int]) -> Bool {
  @path.size == @depth
    and (every branch in @branches { end <= branch.label < ranks.size })
    and every j in 0..@branches.size {
      every i in 0..j {
        rank_for(@branches[i].label, ranks) < rank_for(@branches[j].label, ranks)
          and @branches[i].node != @branches[j].node
      }
    }
}

// A branch leads to a node that's in use, and that has this fork as its parent.
spec fn link_down(forks: [Fork], homes: [Size], spare_forks: [Size], spare_leaves: [Size]) -> Bool {
  every number, fork in forks {
    every branch in fork.branches {
      match branch.node {
        :leaf(leaf) => leaf < homes.size and not spare_leaves.has(leaf) and homes[leaf] == number
        :fork(below) => below < forks.size
          and not spare_forks.has(below)
          and forks[below].parent == number
          and branch.label != end
          and forks[below].path == fork.path + [branch.label]
      }
    }
  }
}

// A node that's in use has a branch in its parent.
spec fn link_up(forks: [Fork], homes: [Size], spare_forks: [Size], spare_leaves: [Size]) -> Bool {
  (every leaf, home in homes {
    spare_leaves.has(leaf)
      or (home < forks.size
        and any branch in forks[home].branches { branch.node is :leaf(other) and other == leaf })
  })
    and every number, fork in forks {
      number == root
        or spare_forks.has(number)
        or (fork.parent < forks.size and any branch in forks[fork.parent].branches {
          branch.node is :fork(other) and other == number
        })
    }
}

spec fn Fork.places<V>(self, leaves: [Leaf<V>], ranks: [Int]) -> Bool {
  every at in 0..@branches.size { @places_at(at, leaves, ranks) }
}

// If the branch is to a leaf, that has only keys which belong there.
spec fn Fork.places_at<V>(self, at: Int, leaves: [Leaf<V>], ranks: [Int]) -> Bool {
  if 0 <= at < @branches.size and @branches[at].node is :leaf(leaf) {
    leaf < leaves.size and leaves[leaf].depth == @depth and every row in leaves[leaf].rows {
      @leads(at, row.key.ids, ranks) and (@has_key or row.key.ids.size > @depth)
    }
  } else {
    true
  }
}

// The key starts with the fork's path, and its next element is one that this branch is for.
internal spec fn Fork.leads(self, at: Int, key: [Int], ranks: [Int]) -> Bool {
  rank = rank_at(key, @depth, ranks)
  0 <= at < @branches.size
    and start_alike(key, @path, @depth)
    and rank <= rank_for(@branches[at].label, ranks)
    and (at == 0 or rank > rank_for(@branches[at - 1].label, ranks))
    and (@branches[at].node is :leaf(_) or @branches[at].label == label_at(key, @depth))
}

// This branch and the one before are to leaves, and all of this one's keys are past the rank.
spec fn Trie.is_between_leaves(self, fork: Size, at: Size, rank: Int, ranks: [Int]) -> Bool {
  branches = @branches_of(:fork(fork))
  0 < at < branches.size
    and rank < rank_for(branches[at].label, ranks)
    and branches[at - 1].node is :leaf(_)
    and branches[at].node is :leaf(leaf)
    and every row in @rows_of(leaf) { rank < rank_at(row.key.ids, @forks[fork].depth, ranks) }
}

spec fn share_no_key<V>(leaves: [Leaf<V>]) -> Bool {
  every m, one in leaves {
    every n, other in leaves {
      m == n or every a in one.rows {
        every b in other.rows { a.key.ids != b.key.ids }
      }
    }
  }
}

spec fn are_recorded<V>(rows: [Row<V>], leaf: Int, presence: Presence) -> Bool {
  every row in rows {
    rare_of(row.key.ids) == 0 or presence.records(leaf, row.key.ids)
  }
}

internal spec fn Trie.is_in_use(self, node: Node) -> Bool {
  match node {
    :leaf(leaf) => leaf < @leaves.size and not @spare_leaves.has(leaf)
    :fork(fork) => fork < @forks.size and not @spare_forks.has(fork)
  }
}

spec fn Trie.is_leaf(self, place: Place) -> Bool {
  place.fork < @forks.size
    and place.leaf < @leaves.size
    and place.branch < @forks[place.fork].branches.size
    and @forks[place.fork].branches[place.branch].node == :leaf(place.leaf)
}

internal spec fn Trie.is_row(self, place: Place) -> Bool {
  @is_leaf(place) and place.row < @leaves[place.leaf].rows.size
}

spec fn Trie.has_rows_of(self, other: Trie<V>) -> Bool {
  identical(@ids, other.ids)
    and @width == other.width
    and every row: Row<V> { @holds(row) == other.holds(row) }
}

spec fn Trie.count_full(self) -> Int { @leaves.count(leaf => leaf.rows.size == @width) }

spec fn label_in_row<V>(leaf: Leaf<V>, row: Int) -> Int {
  if 0 <= row < leaf.rows.size { label_at(leaf.rows[row].key.ids, leaf.depth) } else { end }
}

internal proof fn fork_is_valid<V>(trie: Trie<V>, fork: Size, ranks: [Int]) {
  require trie.is_sound(ranks), fork < trie.forks.size
  claim are_ranks(ranks) and trie.forks[fork].is_sorted(ranks)
  claim every branch in trie.forks[fork].branches {
    trie.is_in_use(branch.node)
      and trie.height(branch.node) < trie.height(:fork(fork))
      and if branch.node is :fork(below) {
        branch.label != end
          and trie.forks[below].depth == trie.forks[fork].depth + 1
          and trie.forks[below].path == trie.forks[fork].path + [branch.label]
      }
  }
}

proof fn leaf_is_valid<V>(trie: Trie<V>, fork: Size, at: Int, ranks: [Int]) {
  require trie.is_sound(ranks), fork < trie.forks.size, 0 <= at < trie.forks[fork].branches.size
  claim if trie.forks[fork].branches[at].node is :leaf(number) {
    trie.is_in_use(:leaf(number))
      and trie.leaves[number].is_summarized(trie.ids)
      and trie.leaves[number].is_sorted(ranks)
      and trie.leaves[number].depth == trie.forks[fork].depth
      and trie.leaves[number].rows.size <= trie.width
      and every row in trie.leaves[number].rows { trie.forks[fork].leads(at, row.key.ids, ranks) }
  }
}

// New ranks that are in the same order leave every key in its place.
internal proof fn validity_survives<V>(trie: Trie<V>, before: [Int], after: [Int]) {
  require trie.is_valid(before), are_ranks(after), keeps_order(before, after)
  claim trie.is_valid(after)

  prove every leaf in trie.leaves { are_sorted(leaf.rows, after) } by {
    prove every j in 0..leaf.rows.size {
      every i in 0..j { precedes(leaf.rows[i].key.ids, leaf.rows[j].key.ids, after) }
    } by {
      order_survives(leaf.rows[i].key.ids, leaf.rows[j].key.ids, before, after)
    }
  }
}

// An edit of one leaf, or of a spare, leaves the other branches' keys in place.
proof fn others_stay_placed<V>(before: Trie<V>, leaves: [Leaf<V>], edited: Size, ranks: [Int]) {
  require before.is_sound(ranks), before.leaves.size <= leaves.size
  require every number, leaf in before.leaves {
    number == edited or before.spare_leaves.has(number) or identical(leaves[number], leaf)
  }

  claim every fork in before.forks {
    every at, branch in fork.branches {
      branch.node == :leaf(edited) or fork.places_at(at, leaves, ranks)
    }
  }
}

proof fn leaf_has_one_branch<V>(trie: Trie<V>, place: Place, ranks: [Int]) {
  require trie.is_sound(ranks), trie.is_leaf(place)
  claim every number, fork in trie.forks {
    every at, branch in fork.branches {
      (branch.node == :leaf(place.leaf)) == (number == place.fork and at == place.branch)
    }
  }
}

proof fn new_key_is_not_shared<V>(before: [Leaf<V>], after: [Leaf<V>], leaf: Int, key: [Int]) {
  require share_no_key(before), before.size == after.size, 0 <= leaf < before.size
  require every n, other in before { n == leaf or identical(after[n].rows, other.rows) }
  require every row in after[leaf].rows { row.key.ids == key or contains(before[leaf].rows, row) }
  require every other in before {
    every row in other.rows { row.key.ids != key }
  }

  claim share_no_key(after)
}

proof fn halves_share_no_key<V>(
  before: [Leaf<V>],
  after: [Leaf<V>],
  first: Int,
  second: Int,
  at: Int,
) {
  require share_no_key(before),
    0 <= first < before.size <= after.size,
    0 <= second < after.size,
    first != second
  require have_different_keys(before[first].rows), 0 <= at <= before[first].rows.size
  require second >= before.size or before[second].rows.size == 0
  require every n, leaf in after {
    n == first or n == second or (n < before.size and identical(leaf.rows, before[n].rows))
  }

  require identical(after[first].rows, before[first].rows[..at]),
    identical(after[second].rows, before[first].rows[at..])
  claim share_no_key(after)
  claim every row: Row<V> { is_in_leaves(row, after) == is_in_leaves(row, before) }

  prove every n, row in before[first].rows {
    identical(row, if n < at { after[first].rows[n] } else { after[second].rows[n - at] })
  }
}
