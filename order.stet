// How claims talk about keys of ids, and about their order. None of this is compiled.

import ./keys { end }
import ./sets { is_subset }

// Ranks are above `end`'s, and no two are the same.
internal spec fn are_ranks(ranks: [Int]) -> Bool {
  (every rank in ranks { 0 < rank < 1 << 62 }) and every a in 0..ranks.size {
    every b in 0..ranks.size { a == b or ranks[a] != ranks[b] }
  }
}

internal spec fn rank_for(label: Int, ranks: [Int]) -> Int {
  if 0 <= label < ranks.size { ranks[label] } else { 0 }
}

// The ids are known, and are in ascending order of rank.
internal spec fn is_key(key: [Int], ranks: [Int]) -> Bool {
  (every id in key { 0 <= id < ranks.size }) and every j in 0..key.size {
    every i in 0..j { ranks[key[i]] < ranks[key[j]] }
  }
}

internal spec fn label_at(key: [Int], depth: Int) -> Int {
  if 0 <= depth < key.size { key[depth] } else { end }
}

internal spec fn rank_at(key: [Int], depth: Int, ranks: [Int]) -> Int {
  rank_for(label_at(key, depth), ranks)
}

// Both have the same first `depth` elements.
internal spec fn start_alike(a: [Int], b: [Int], depth: Int) -> Bool {
  depth <= a.size and depth <= b.size and every at in 0..depth { a[at] == b[at] }
}

internal spec fn precedes(a: [Int], b: [Int], ranks: [Int]) -> Bool {
  opaque

  any depth in 0..b.size {
    start_alike(a, b, depth) and rank_at(a, depth, ranks) < rank_at(b, depth, ranks)
  }
}

// There may be more ids, but those that there were compare as they did.
internal spec fn keeps_order(before: [Int], after: [Int]) -> Bool {
  before.size <= after.size and every a in 0..before.size {
    every b in 0..before.size { (before[a] < before[b]) == (after[a] < after[b]) }
  }
}

internal proof fn order_at(a: [Int], b: [Int], depth: Int, ranks: [Int]) {
  require depth >= 0, start_alike(a, b, depth), are_ranks(ranks)
  claim if rank_at(a, depth, ranks) < rank_at(b, depth, ranks) { precedes(a, b, ranks) }
  claim if precedes(a, b, ranks) { rank_at(a, depth, ranks) <= rank_at(b, depth, ranks) }

  unfold precedes(a, b, ranks)
}

internal proof fn order_is_strict(a: [Int], b: [Int], ranks: [Int]) {
  claim if precedes(a, b, ranks) { a != b and not precedes(b, a, ranks) }

  unfold precedes(a, b, ranks)
  unfold precedes(b, a, ranks)
}

internal proof fn order_is_transitive(a: [Int], b: [Int], c: [Int], ranks: [Int]) {
  require are_ranks(ranks)
  claim if precedes(a, b, ranks) and precedes(b, c, ranks) { precedes(a, c, ranks) }

  unfold precedes(a, b, ranks)
  unfold precedes(b, c, ranks)
  prove every i in 0..b.size {
    every j in 0..c.size {
      if start_alike(a, b, i)
          and rank_at(a, i, ranks) < rank_at(b, i, ranks)
          and start_alike(b, c, j)
          and rank_at(b, j, ranks) < rank_at(c, j, ranks) {
        precedes(a, c, ranks)
      }
    }
  } by {
    order_at(a, c, min(i, j), ranks)
  }
}

internal proof fn order_survives(a: [Int], b: [Int], before: [Int], after: [Int]) {
  require are_ranks(before), are_ranks(after), keeps_order(before, after)
  require is_key(a, before), is_key(b, before), precedes(a, b, before)
  claim precedes(a, b, after)

  unfold precedes(a, b, before)
  unfold precedes(a, b, after)
}

// Each element of a key is at least as far along in a key that contains it.
internal proof fn subset_is_no_longer(a: [Int], b: [Int], ranks: [Int]) {
  require is_key(a, ranks), is_key(b, ranks), is_subset(a, b)
  claim a.size <= b.size
  claim if a.size == b.size { a == b }
  decreases b.size

  if a.size > 0 {
    if a[0] == b[0] {
      subset_is_no_longer(a[1..], b[1..], ranks)
    } else {
      subset_is_no_longer(a, b[1..], ranks)
    }
  }
}
