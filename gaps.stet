// Measures a key's *gap* from a query, for the near searches. It's the number of the key's elements
// that the query lacks if the goal is subsets, and the other way round if it's supersets.

import ./dictionary { Id, unknown }
import ./keys { Ids, Signature, Span, rank_of, search_ratio }
import ./leaf { Leaf }
import ./loops { with_bit_if }
import ./search { Goal, count_up_to }

internal type Query {
  internal readonly goal: Goal,
  unknowns: Size,      // How many of its elements no key has.
  ids: List<Int>,      // Of the others, in ascending order of element.
  ranks: List<Int>,    // Theirs.
  all_ranks: [Int],    // The dictionary's.
  members: List<u64>,  // A bit for each of its ids.
  internal readonly signature: Signature,
}

// `found` has the id of each different element, or `unknown`, in ascending order of element.
internal fn Query.new(goal: Goal, found: [Int], all_ranks: [Int]) -> Query {
  from all_ranks

  ids = found.filter(id => id != unknown)
  var members = List.filled((ids.max() else 0) / 64 + 1, u64(0))
  for id in ids {
    members[id / 64] = with_bit_if(members[id / 64], id % 64, true)
  }

  ranks = ids.map(id => all_ranks[id])
  Query {
    goal,
    unknowns: found.size - ids.size,
    ids,
    ranks,
    all_ranks,
    members,
    signature: Signature.of(ids),
  }
}

// Returns how many of its ids come no later than a label, given that the first `used` do.
internal inline fn Query.count_through(self, label: Int, used: Size) -> Size {
  used + count_up_to(@ranks[used..], rank_of(label, @all_ranks))
}

// The gap between a key's first `depth` ids and the query's first `used`, if they share `shared`.
// The whole key's is no smaller, so long as the rest of each comes after both of those parts.
internal inline fn Query.gap_so_far(self, depth: Int, used: Int, shared: Int) -> Int {
  (if @goal is :subsets { depth } else { @unknowns + used }) - shared
}

internal inline fn Query.has(self, id: Id) -> Bool {
  ((@members.get(id / 64) else 0) >> (id % 64)) & 1 == 1
}

// Returns the rows whose signatures allow a gap of at most `most`.
internal inline fn Query.likely_rows<V>(self, leaf: Leaf<V>, most: Int) -> u64 {
  match @goal {
    :subsets => leaf.rows_that_may_nearly_fit(@signature, most)
    :supersets => leaf.rows_that_may_nearly_hold(@signature, most - @unknowns)
  }
}

// Returns a key's gap, or stops as soon as it's known to be more than `most`. It adds the number
// of ids that it reads to `work`.
internal inline fn Query.measure(self, key: Span, ids: Ids, most: Int, edit work: Int) -> Int? {
  if @gap_so_far(key.size, @ids.size, min(key.size, @ids.size)) > most { return none }
  if @goal is :subsets { return @count_extra(key, ids, most, edit work) }

  known = if key.size > @ids.size * search_ratio {
    @count_missing_by_search(key, ids, most - @unknowns, edit work)
  } else {
    @count_missing(key, ids, most - @unknowns, edit work)
  }

  @unknowns + try known
}

// Counts the key's ids that the query lacks.
inline fn Query.count_extra(self, key: Span, ids: Ids, most: Int, edit work: Int) -> Int? {
  var extra = 0
  for depth in 0..key.size {
    work += 1
    extra += Int(not @has(ids.at(key.start + depth)))
    if extra > most { return none }
  }

  extra
}

// Counts the query's ids that the key lacks.
inline fn Query.count_missing(self, key: Span, ids: Ids, most: Int, edit work: Int) -> Int? {
  var shared = 0
  for depth in 0..key.size {
    work += 1
    id = ids.at(key.start + depth)
    shared += Int(@has(id))

    // Of the query's first `shared + most + 1`, the key has to have one more.
    if most < @ids.size - shared and @ranks[shared + most] <= @all_ranks[id] { return none }
  }

  if @ids.size - shared <= most { @ids.size - shared } else { none }
}

// The same, for a key that's much longer than the query.
inline fn Query.count_missing_by_search(
  self,
  key: Span,
  ids: Ids,
  most: Int,
  edit work: Int,
) -> Int? {
  var missing = 0
  for id in @ids {
    work += search_ratio
    missing += Int(not ids.has(key, id, @all_ranks))
    if missing > most { return none }
  }

  missing
}
