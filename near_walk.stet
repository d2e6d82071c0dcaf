// Walks the trie in ascending order of key, for the rows whose gaps are in a range. It leaves out
// the branches whose keys are already too far from the query.

import masks
import ./gaps { Query }
import ./leaf { Row }
import ./trie { Trie, root }

internal type Walk<V> {
  trie: read Trie<V>,
  query: Query,
  least: Int,
  internal readonly most: Int,
  pending: List<Visit>,  // With the next one last.
  // The rows of the latest leaf, and a bit for each of those that's still to be measured.
  rows: [Row<V>],
  likely: u64 = 0,
  work: Int = 0,  // Roughly how many branches, signatures and ids it has read, in all of its walks.
}

// A fork's branches, from `branch` on. Its path has `shared` of the query's ids, and the keys there
// have gone past the query's first `used`.
data Visit { fork: Size, branch: Size = 0, used: Size = 0, shared: Size = 0 }

internal fn Walk.new(trie: Trie<V>, take query: Query, most: Int) -> Walk<V> {
  from trie, query

  Walk { trie, query, least: 0, most, pending: [Visit { fork: root }], rows: [] }
}

// Starts a walk that has ended again, for another range.
internal fn Walk.start_again(edit self, least: Int, most: Int) {
  (@least, @most) = (least, most)
  @pending.push(Visit { fork: root })
}

// Whether it has done as much work as reading every key would take.
internal fn Walk.has_cost_a_scan(self) -> Bool { @work > @trie.ids.size() }

// Walks to the end, and returns the rows with the smaller gaps first.
internal fn Walk.sort_the_rest(edit self) -> List<read Row<V>> {
  var by_gap = List<List<read Row<V>>>()
  while @next() is some((row, gap)) {
    by_gap.grow_to(gap - @least + 1, [])
    by_gap[gap - @least].push(row)
  }

  by_gap.flatten()
}

// Returns the next row, and its gap.
internal fn Walk.next(edit self) -> (read Row<V>, Int)? {
  loop {
    while @likely == 0 { @take_branch(try @pending.pop()) }
    rows = @rows
    row = rows[masks.first_set_bit(@likely)]
    @likely = masks.clear_first_set_bit(@likely)
    if @query.measure(row.key, @trie.ids, @most, edit @work) is some(gap) and gap >= @least {
      return (row, gap)
    }
  }
}

// Goes into the visit's first branch, and schedules the others.
inline fn Walk.take_branch(edit self, visit: Visit) {
  trie = @trie
  @work += 1
  fork = trie.forks[visit.fork]
  branch = fork.branches.get(visit.branch) else return
  used = @query.count_through(branch.label, visit.used)
  @schedule(Visit { ..visit, branch: visit.branch + 1, used }, fork.depth)
  match branch.node {
    :fork(below) => {
      shared = visit.shared + Int(@query.has(branch.label))
      @schedule(Visit { fork: below, used, shared }, fork.depth + 1)
    }
    :leaf(leaf) => {
      // If each key goes on with an element that isn't the query's, that's one more to count.
      goes_astray = used == visit.used and not (visit.branch == 0 and fork.has_key)
      depth = fork.depth + Int(goes_astray)
      if @query.gap_so_far(depth, visit.used, visit.shared) <= @most { @open(leaf) }
    }
  }
}

inline fn Walk.schedule(edit self, visit: Visit, depth: Int) {
  if @query.gap_so_far(depth, visit.used, visit.shared) <= @most { @pending.push(visit) }
}

fn Walk.open(edit self, number: Size) {
  trie = @trie
  leaf = trie.leaves[number]
  (@rows, @likely) = (leaf.rows[..], @query.likely_rows(leaf, @most))
  leaf.prefetch_rows(@likely)
  @work += leaf.rows.size
}
