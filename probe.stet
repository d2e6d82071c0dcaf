// A key that's being looked up. Comparing its elements with the trie's labels takes fewer
// comparisons than finding all of its ids.

import ./dictionary { Id }
import ./order { rank_at }
import ./sets { ascends, can_order, is_at_positions, lists_all, lists_nans, positions_in_order }

internal type Probe<T: Ordered> {
  internal readonly key: [T],
  internal readonly positions: List<Int>,  // Of its different elements, in ascending order.
  internal readonly known: [T],            // The dictionary's elements, by id.
}
  claim every at in @positions { 0 <= at < @key.size }
  claim if can_order(@key) { lists_all(@key, @positions) and ascends(@key, @positions) }
  claim lists_nans(@key, @positions)

internal inline fn Probe.new(key: [T], known: [T]) -> Probe<T> {
  from key, known

  Probe { key, positions: positions_in_order(key), known }
}

internal inline fn Probe.size(self) -> Size { @positions.size }

// Whether an id's element comes before the one that the key has at this depth.
internal inline fn Probe.is_after(self, id: Id, depth: Int) -> Bool {
  @known[id] < @key[@positions[depth]]
}

internal inline fn Probe.equals_set(self, set: [T]) -> Bool {
  is_at_positions(set, @key, @positions)
}

// It compares as a key with these ids would. This is for claims, and is never compiled.
internal spec fn Probe.is_for(self, ids: [Int], ranks: [Int]) -> Bool {
  ids.size == @positions.size and ranks.size == @known.size and every depth, at in @positions {
    every id, element in @known {
      (element < @key[at]) == (ranks[id] < rank_at(ids, depth, ranks))
    }
  }
}
