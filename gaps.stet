// Measures a key's *gap* from a query, for the near searches. It's the number of the key's elements
// that the query lacks if the goal is subsets, and the other way round if it's supersets.

import ./dictionary { Id, unknown }
import ./keys { Ids, Span, rank_of }
import ./loops { with_bit_if }
import ./search { Goal, count_up_to }

internal type Query {
  internal readonly goal: Goal,
  unknowns: Size,      // How many of its elements no key has.
  ids: List<Int>,      // Of the others, in ascending order of element.
  ranks: List<Int>,    // Theirs.
  all_ranks: [Int],    // The dictionary's.
  members: List<u64>,  // A bit for each of its ids.
}

// `found` has the id of each different element, or `unknown`, in ascending order of element.
internal fn Query.new(goal: Goal, found: [Int], all_ranks: [Int]) -> Query {
  from all_ranks

  ids = found.filter(id => id != unknown)
  var members = List.filled((ids.max() else 0) / 64 + 1, u64(0))
  for id in ids {
    members[id / 64] = with_bit_if(members[id / 64], id % 64, true)
  }

  ranks = ids.map(id => all_ranks[id])
  Query { goal, unknowns: found.size - ids.size, ids, ranks, all_ranks, members }
}

// Returns how many of its ids come no later than a label, given that the first `used` do.
internal inline fn Query.count_through(self, label: Int, used: Size) -> Size {
  used + count_up_to(@ranks[used..], rank_of(label, @all_ranks))
}

// The gap between a key's first `depth` ids and the query's first `used`, if they share `shared`.
// The whole key's is no smaller, so long as the rest of each comes after both of those parts.
internal inline fn Query.gap_so_far(self, depth: Int, used: Int, shared: Int) -> Int {
  (if @goal is :subsets { depth } else { @unknowns + used }) - shared
}

internal inline fn Query.has(self, id: Id) -> Bool {
  ((@members.get(id / 64) else 0) >> (id % 64)) & 1 == 1
}

// Returns a key's gap, unless that's more than `most`.
internal fn Query.measure(self, key: Span, ids: Ids, most: Int) -> Int? {
  var shared = 0
  for depth in 0..key.size { shared += Int(@has(ids.at(key.start + depth))) }
  gap = @gap_so_far(key.size, @ids.size, shared)
  if gap <= most { gap } else { none }
}
