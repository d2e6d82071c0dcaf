// Gives the keys that are near a query, nearest first.
//
// It walks the trie once for each size of gap, so the nearest keys don't wait for the farther ones.
// But there can be thousands of sizes. So once those walks have cost as much as a scan would, one
// last walk finds all the keys that are left, and sorts them.

import ./dictionary { Dictionary }
import ./gaps { Query }
import ./leaf { Row }
import ./near_walk { Walk }
import ./search { Goal, entry_of }
import ./sets { difference, set_of }
import ./trie { Trie }

// A key and its value, both borrowed from the map, and the elements that keep it from being a plain
// match. The key and the gap are in ascending order, with no repeats.
pub data Match<T, V> { key: [T], value: read V, gap: List<T> }

pub type NearSearch<T: Ordered + Copy + Owned, V> {
  rows: Nearest<V>,
  elements: [T],  // Those of every key, in the same places as their ids.
  goal: Goal,
  query: List<T>,  // As a set.
}

// The rows whose gaps are within an allowance, nearest first.
type Nearest<V> {
  walk: Walk<V>,
  allowance: Int,
  // How many keys haven't been given. A huge allowance would otherwise keep it looking for more.
  left: Size,
  sorted: List<read Row<V>> = [],  // What the last walk found, with the next one last.
}

internal fn NearSearch.new(
  trie: Trie<V>,
  size: Size,
  elements: [T],
  dictionary: Dictionary<T>,
  goal: Goal,
  query: [T],
  allowance: Int,
) -> NearSearch<T, V> {
  from trie, elements, dictionary

  set = set_of(query)
  walk = Walk.new(trie, Query.new(goal, dictionary.find_all(set), dictionary.ranks), 0)
  NearSearch { rows: Nearest { walk, allowance, left: size }, elements, goal, query: set }
}

pub NearSearch<T, V> is Iterator {
  fn next(edit self) -> Match<T, V>? {
    entry = entry_of(try @rows.next(), @elements)
    gap = if @goal is :subsets {
      difference(entry.key, @query)
    } else {
      difference(@query, entry.key)
    }

    Match { key: entry.key, value: entry.value, gap }
  }
}

fn Nearest.next(edit self) -> read Row<V>? {
  while @left > 0 {
    if (@sorted.pop() else @walk.next()?.0) is some(row) {
      @left -= 1
      return row
    }

    if @walk.most == @allowance { break }
    @look_farther()
  }

  none
}

fn Nearest.look_farther(edit self) {
  gap = @walk.most + 1
  if not @walk.has_cost_a_scan() { return @walk.start_again(gap, gap) }

  @walk.start_again(gap, @allowance)
  @sorted = @walk.sort_the_rest()
  @sorted.reverse()
}
