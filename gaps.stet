// Measures a key's *gap* from a query, for the near searches. It's the number of the key's elements
// that the query lacks if the goal is subsets, and the other way round if it's supersets.

import ./dictionary { Id, unknown }
import ./keys { Ids, Span }
import ./loops { with_bit_if }
import ./search { Goal }

internal type Query {
  internal readonly goal: Goal,
  unknowns: Size,      // How many of its elements no key has.
  ids: List<Int>,      // Of the others, in ascending order of element.
  members: List<u64>,  // A bit for each of those ids.
}

// `found` has the id of each different element, or `unknown`, in ascending order of element.
internal fn Query.new(goal: Goal, found: [Int]) -> Query {
  ids = found.filter(id => id != unknown)
  var members = List.filled((ids.max() else 0) / 64 + 1, u64(0))
  for id in ids {
    members[id / 64] = with_bit_if(members[id / 64], id % 64, true)
  }

  Query { goal, unknowns: found.size - ids.size, ids, members }
}

internal inline fn Query.has(self, id: Id) -> Bool {
  ((@members.get(id / 64) else 0) >> (id % 64)) & 1 == 1
}

// Returns a key's gap, unless that's more than `most`.
internal fn Query.measure(self, key: Span, ids: Ids, most: Int) -> Int? {
  var shared = 0
  for depth in 0..key.size { shared += Int(@has(ids.at(key.start + depth))) }
  gap = (if @goal is :subsets { key.size } else { @unknowns + @ids.size }) - shared
  if gap <= most { gap } else { none }
}
