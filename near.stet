// Gives the keys that are near a query, nearest first.
//
// It walks the trie once for each size of gap, so the nearest keys don't wait for the farther ones.
// But there can be thousands of sizes. So once those walks have cost as much as a scan would, one
// last walk finds all the keys that are left, and sorts them.

part proofs/near

import ./gaps { Measure }
import ./leaf { Row }
import ./near_walk { NearWalk, nearest_first, within }
import ./queries { Goal }
import ./search { entry_of, key_in }
import ./sets { difference, is_set, outside }
import ./trie { Trie }

// A key and its value, both borrowed from the map, and the elements that keep it from being a plain
// match. The key and the gap are in ascending order, with no repeats.
pub data Match<T, V> { key: [T], value: read V, gap: List<T> }

pub type NearSearch<T: Ordered + Copy + Owned, V> {
  rows: Nearest<V>,
  elements: [T],  // Those of every key, in the same places as their ids.
  goal: Goal,
  set: List<T>,  // The query's elements.
}
  claim @rows.is_valid() and is_set(@set)
  claim every row in @rows.remaining() { is_set(key_in(row.key, @elements)) }

// The rows whose gaps are within an allowance, nearest first.
type Nearest<V> {
  walk: NearWalk<V>,
  allowance: Int,
  // How many keys haven't been given. A huge allowance would otherwise keep it looking for more.
  left: Size,
  sorted: List<read Row<V>> = [],  // What the last walk found, with the next one last.
}

internal fn NearSearch.new(
  trie: Trie<V>,
  size: Size,
  elements: [T],
  take set: List<T>,
  take measure: Measure,
  allowance: Int,
) -> NearSearch<T, V> {
  from trie, elements, measure

  proved require trie.is_valid(measure.query.all_ranks)
    and size == trie.rows().size
    and allowance >= 0
  proved require is_set(set) and every row in trie.rows() { is_set(key_in(row.key, elements)) }
  claim identical(
    result.remaining(),
    matches_of(
      nearest_first(old measure, trie.rows(), 0, allowance),
      elements,
      (old measure).query.goal,
      old set,
    ),
  )

  goal = measure.query.goal
  proof nearest_are_among_the_rows(measure, trie.rows(), 0, allowance)
  NearSearch { rows: Nearest.new(trie, size, measure, allowance), elements, goal, set }
}

pub NearSearch<T, V> is Iterator {
  fn next(edit self) -> Match<T, V>? {
    // A caller's loop gets just the matches that remain, in order.
    claim if result is some(found) {
      identical((old self).remaining(), [found] + @remaining())
    } else {
      (old self).remaining().size == 0 and @remaining().size == 0
    }

    entry = entry_of(try @rows.next(), @elements)
    gap = if @goal is :subsets { difference(entry.key, @set) } else { difference(@set, entry.key) }

    Match { key: entry.key, value: entry.value, gap }
  }
}

fn Nearest.new(trie: Trie<V>, size: Size, take measure: Measure, allowance: Int) -> Nearest<V> {
  from trie, measure

  proved require trie.is_valid(measure.query.all_ranks)
    and size == trie.rows().size
    and allowance >= 0
  claim result.is_valid()
  claim identical(result.remaining(), nearest_first(old measure, trie.rows(), 0, allowance))

  proof nearest_are_among_the_rows(measure, trie.rows(), 0, allowance)
  proof least_comes_first(measure, trie.rows(), 0, allowance)
  Nearest { walk: NearWalk.new(trie, measure, 0), allowance, left: size }
}

fn Nearest.next(edit self) -> read Row<V>? {
  proved require @is_valid()
  claim @is_valid()
  claim if result is some(row) {
    identical((old self).remaining(), [row] + @remaining())
  } else {
    (old self).remaining().size == 0 and @remaining().size == 0
  }

  while @left > 0 {
    invariant @is_valid() and identical(@remaining(), (old self).remaining())

    if (@sorted.pop() else @walk.next()?.0) is some(row) {
      @left -= 1
      return row
    }

    if @walk.most == @allowance { break }
    @look_farther()
  }

  none
}

fn Nearest.look_farther(edit self) {
  proved require @is_valid() and @walk.most < @allowance
  proved require @sorted.size == 0 and @walk.has_ended() and @walk.remaining().size == 0
  claim @is_valid() and identical(@remaining(), (old self).remaining())

  gap = @walk.most + 1
  proof least_comes_first(@walk.measure, @walk.trie.rows(), gap, @allowance)
  if not @walk.has_cost_a_scan() { return @walk.start_again(gap, gap) }

  @walk.start_again(gap, @allowance)
  proof narrowing_keeps_the_nearest(@walk.measure, @walk.trie.rows(), gap, @allowance, @allowance)
  @sorted = @walk.sort_the_rest()
  @sorted.reverse()
}

// These definitions are for claims, and are never compiled.

// The matches that the search has yet to give.
pub spec fn NearSearch.remaining(self) -> [Match<T, V>] {
  matches_of(@rows.remaining(), @elements, @goal, @set)
}

internal spec fn matches_of<T: Ordered, V>(
  rows: [Row<V>],
  elements: [T],
  goal: Goal,
  set: [T],
) -> [Match<T, V>] {
  claim result.size == rows.size

  rows.map(row => Match {
    key: as_list(key_in(row.key, elements)),
    value: row.value,
    gap: as_list(gap_between(goal, key_in(row.key, elements), set)),
  })
}

// A proof's lists have no limit, and a match's have. Any real key or gap is within it.
spec fn as_list<T>(items: [T]) -> [T] {
  if items.size <= Size.max_items() { items } else { [] }
}

internal spec fn gap_between<T: Ordered>(goal: Goal, key: [T], set: [T]) -> [T] {
  if goal is :subsets { outside(key, set) } else { outside(set, key) }
}
