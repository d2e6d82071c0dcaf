// Walks the trie in ascending order of key, for the rows whose gaps are in a range.

import masks
import ./gaps { Query }
import ./leaf { Row }
import ./trie { Trie, root }

internal type Walk<V> {
  trie: read Trie<V>,
  query: Query,
  least: Int,
  internal readonly most: Int,
  pending: List<Visit>,  // With the next one last.
  // The rows of the latest leaf, and a bit for each of those that's still to be measured.
  rows: [Row<V>],
  likely: u64 = 0,
}

// A fork's branches, from `branch` on.
data Visit { fork: Size, branch: Size = 0 }

internal fn Walk.new(trie: Trie<V>, take query: Query, most: Int) -> Walk<V> {
  from trie

  Walk { trie, query, least: 0, most, pending: [Visit { fork: root }], rows: [] }
}

// Starts a walk that has ended again, for another range.
internal fn Walk.start_again(edit self, least: Int, most: Int) {
  (@least, @most) = (least, most)
  @pending.push(Visit { fork: root })
}

// Returns the next row, and its gap.
internal fn Walk.next(edit self) -> (read Row<V>, Int)? {
  loop {
    while @likely == 0 { @take_branch(try @pending.pop()) }
    rows = @rows
    row = rows[masks.first_set_bit(@likely)]
    @likely = masks.clear_first_set_bit(@likely)
    if @query.measure(row.key, @trie.ids, @most) is some(gap) and gap >= @least {
      return (row, gap)
    }
  }
}

// Goes into the visit's first branch, and schedules the others.
inline fn Walk.take_branch(edit self, visit: Visit) {
  trie = @trie
  branch = trie.forks[visit.fork].branches.get(visit.branch) else return
  @pending.push(Visit { ..visit, branch: visit.branch + 1 })
  match branch.node {
    :fork(fork) => @pending.push(Visit { fork })
    :leaf(leaf) => (@rows, @likely) = (trie.leaves[leaf].rows[..], trie.leaves[leaf].all_rows())
  }
}
