// Walks the trie in ascending order of key, for the rows whose gaps are in a range. It leaves out
// the branches whose keys are already too far from the query.

part proofs/near_walk

import masks
import ./gaps { Measure, the_rest_shares_little }
import ./keys { count_shared }
import ./leaf { Row, capacity }
import ./order { is_key, rank_at, rank_for }
import ./search { first_bit_comes_first, rows_among }
import ./trie {
  Trie, branch_leads_to_its_rows, fork_is_valid, own_key_is_first, root, rows_are_led_to,
}

internal type NearWalk<V> {
  internal readonly trie: read Trie<V>,
  internal readonly measure: Measure,
  internal readonly least: Int,
  internal readonly most: Int,
  pending: List<NearVisit>,  // With the next one last.
  // The rows of the latest leaf, and a bit for each of those that's still to be measured.
  rows: [Row<V>],
  likely: u64 = 0,
  work: Int = 0,  // Roughly how many branches, signatures and ids it has read, in all of its walks.
}

// A fork's branches, from `branch` on. Its path has `shared` of the query's ids, and the keys there
// have gone past the query's first `used`.
data NearVisit { fork: Size, branch: Size = 0, used: Size = 0, shared: Size = 0 }

internal fn NearWalk.new(trie: Trie<V>, take measure: Measure, most: Int) -> NearWalk<V> {
  from trie, measure

  proved require trie.is_valid(measure.query.all_ranks)
  claim result.is_valid()
    and identical(result.trie, trie)
    and identical(result.measure, old measure)
  claim result.least == 0 and result.most == most
  claim identical(result.remaining(), within((old measure), trie.rows(), 0, most))

  NearWalk { trie, measure, least: 0, most, pending: [NearVisit { fork: root }], rows: [] }
}

// Starts a walk that has ended again, for another range.
internal fn NearWalk.start_again(edit self, least: Int, most: Int) {
  proved require @is_valid() and @has_ended()
  claim @is_valid() and @is_for(old self) and @least == least and @most == most
  claim identical(@remaining(), within(@measure, @trie.rows(), least, most))

  proof first_bit_comes_first(@rows, 0)
  (@least, @most) = (least, most)
  @pending.push(NearVisit { fork: root })
}

// Whether it has done as much work as reading every key would take.
internal fn NearWalk.has_cost_a_scan(self) -> Bool { @work > @trie.ids.size() }

// Walks to the end, and returns the rows with the smaller gaps first.
internal fn NearWalk.sort_the_rest(edit self) -> List<read Row<V>> {
  proved require @is_valid() and 0 <= @least <= @most
  claim @is_valid() and @is_like(old self) and @has_ended() and @remaining().size == 0
  claim identical(result, nearest_first(@measure, (old self).remaining(), @least, @most))

  var by_gap = List<List<read Row<V>>>()
  spec var done = List<Row<V>>()
  while @next() is some((row, gap)) {
    invariant identical(done + @remaining(), (old self).remaining())
    invariant are_by_gap(by_gap, @measure, done, @least) and @least + by_gap.size <= @most + 1

    spec before = by_gap
    by_gap.grow_to(gap - @least + 1, [])
    by_gap[gap - @least].push(row)
    proof a_row_joins_its_gap(before, by_gap, @measure, done, row, @least)
    spec done = done + [row]
  }

  proof gaps_are_flattened(by_gap, @measure, done, @least, @most)
  by_gap.flatten()
}

// Returns the next row, and its gap.
internal fn NearWalk.next(edit self) -> (read Row<V>, Int)? {
  proved require @is_valid()
  claim @is_valid() and @is_like(old self)
  claim if result is some((row, gap)) {
    identical((old self).remaining(), [row] + @remaining())
      and gap == @measure.gap_of(row.key.ids)
      and @least <= gap <= @most
  } else {
    (old self).remaining().size == 0 and @remaining().size == 0 and @has_ended()
  }

  loop {
    invariant @is_valid() and @is_like(old self) and identical(@remaining(), (old self).remaining())

    proof first_bit_comes_first(@rows, @likely)
    if @likely == 0 {
      @take_branch(try @pending.pop())
      continue
    }

    proof first_row_comes_first(self)
    rows = @rows
    row = rows[masks.first_set_bit(@likely)]
    @likely = masks.clear_first_set_bit(@likely)
    if @measure.gap_up_to(row.key, @trie.ids, @most, edit @work) is some(gap) and gap >= @least {
      return (row, gap)
    }
  }
}

// Goes into the visit's first branch, and schedules the others.
inline fn NearWalk.take_branch(edit self, visit: NearVisit) {
  proved require @is_valid() and @likely == 0 and @may_visit(visit)
  claim @is_valid() and @is_like(old self)
  claim identical(@remaining(), (old self).matches_for(visit) + (old self).to_come())

  trie = @trie
  proof first_bit_comes_first(@rows, 0)
  proof fork_is_valid(trie, visit.fork, @measure.query.all_ranks)
  @work += 1
  fork = trie.forks[visit.fork]
  branch = fork.branches.get(visit.branch) else return
  used = @measure.count_through(branch.label, visit.used)
  proof branch_comes_first(self, visit)
  @schedule(NearVisit { ..visit, branch: visit.branch + 1, used }, fork.depth)
  match branch.node {
    :fork(below) => {
      shared = visit.shared + Int(@measure.has(branch.label))
      @schedule(NearVisit { fork: below, used, shared }, fork.depth + 1)
    }
    :leaf(leaf) => {
      // If each key goes on with an element that isn't the query's, that's one more to count.
      goes_astray = used == visit.used and not (visit.branch == 0 and fork.has_key)
      depth = fork.depth + Int(goes_astray)
      proof leaf_is_no_nearer(self, visit, used, depth)
      if @measure.gap_so_far(depth, visit.used, visit.shared) <= @most { @open(leaf) }
    }
  }
}

inline fn NearWalk.schedule(edit self, visit: NearVisit, depth: Int) {
  proved require @is_valid() and @may_visit(visit) and depth == @trie.forks[visit.fork].depth
  claim @is_valid() and identical(self, NearWalk { ..old self, pending: @pending })
  claim identical(@to_come(), @matches_for(visit) + (old self).to_come())

  proof visit_is_no_nearer(self, visit)
  if @measure.gap_so_far(depth, visit.used, visit.shared) <= @most { @pending.push(visit) }
}

fn NearWalk.open(edit self, number: Size) {
  proved require @is_valid() and number < @trie.leaves.size
  claim @is_valid() and @is_like(old self) and @pending == old @pending
  claim identical(@in_leaf(), @matches_among(@trie.rows_of(number)))

  trie = @trie
  leaf = trie.leaves[number]
  (@rows, @likely) = (leaf.rows[..], @measure.likely_rows(leaf, @most))
  proof unlikely_rows_add_nothing(@measure, @rows, @likely, @least, @most)
  leaf.prefetch_rows(@likely)
  @work += leaf.rows.size
}

// These definitions are for claims, and are never compiled.

// The rows that it has yet to give.
internal spec fn NearWalk.remaining(self) -> [Row<V>] { @in_leaf() + @to_come() }

internal spec fn NearWalk.has_ended(self) -> Bool { @likely == 0 and @pending.size == 0 }

internal spec fn within<V>(measure: Measure, rows: [Row<V>], least: Int, most: Int) -> [Row<V>] {
  rows.filter(row => least <= measure.gap_of(row.key.ids) <= most)
}

// The same rows, with the smaller gaps first.
internal spec fn nearest_first<V>(
  measure: Measure,
  rows: [Row<V>],
  least: Int,
  most: Int,
) -> [Row<V>] {
  decreases most - least + 1

  if most < least { return [] }
  nearest_first(measure, rows, least, most - 1) + within(measure, rows, most, most)
}
