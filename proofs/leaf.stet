part of leaf

spec fn lane(head: u64, n: Int) -> Int {
  if 0 <= n < head_size { (head >> (16 * n)) & 0xffff } else { 0 }
}

spec fn is_head(head: u64, key: [Int], depth: Int) -> Bool {
  every n in 0..head_size { lane(head, n) == short_for(label_at(key, depth + n)) }
}

spec fn all_start_alike<V>(rows: [Row<V>], low: Int, high: Int, depth: Int) -> Bool {
  0 <= low and high <= rows.size and every i in low..high {
    every j in low..high { start_alike(rows[i].key.ids, rows[j].key.ids, depth) }
  }
}

spec fn is_comparison(sign: Int, a: [Int], b: [Int], ranks: [Int]) -> Bool {
  (sign < 0) == precedes(a, b, ranks)
    and (sign == 0) == (a == b)
    and (sign > 0) == precedes(b, a, ranks)
}

// Among sorted keys that start alike, the next elements never descend, and only the first can end.
internal proof fn labels_ascend<V>(rows: [Row<V>], low: Int, high: Int, depth: Int, ranks: [Int]) {
  require are_ranks(ranks),
    are_sorted(rows, ranks),
    depth >= 0,
    all_start_alike(rows, low, high, depth)
  claim every j in low..high {
    every i in low..j {
      rank_at(rows[i].key.ids, depth, ranks) <= rank_at(rows[j].key.ids, depth, ranks)
        and rows[j].key.ids.size > depth
    }
  } by {
    order_at(rows[i].key.ids, rows[j].key.ids, depth, ranks)
    order_is_strict(rows[i].key.ids, rows[j].key.ids, ranks)
  }
}

proof fn rows_are_on_one_side<V>(rows: [Row<V>], key: [Int], ranks: [Int]) {
  require are_ranks(ranks), are_sorted(rows, ranks)
  claim every j in 0..rows.size {
    every i in 0..j {
      (precedes(rows[i].key.ids, key, ranks) or not precedes(rows[j].key.ids, key, ranks))
        and (precedes(key, rows[j].key.ids, ranks) or not precedes(key, rows[i].key.ids, ranks))
    }
  } by {
    order_is_transitive(rows[i].key.ids, rows[j].key.ids, key, ranks)
    order_is_transitive(key, rows[i].key.ids, rows[j].key.ids, ranks)
  }
}

proof fn heads_differ_somewhere(a: u64, b: u64) {
  spec first = ((a ^ b).trailing_zeros() & 48) / 16

  claim if a != b { lane(a, first) != lane(b, first) } by bits
  claim every n in 0..4 { n >= first or lane(a, n) == lane(b, n) } by bits
}

proof fn labels_compare_keys(a: [Int], b: [Int], depth: Int, ranks: [Int]) {
  require are_ranks(ranks), is_key(a, ranks), is_key(b, ranks), depth >= 0, start_alike(a, b, depth)
  require label_at(a, depth) != label_at(b, depth) or depth == b.size
  claim is_comparison(rank_at(a, depth, ranks) - rank_at(b, depth, ranks), a, b, ranks)

  order_at(a, b, depth, ranks)
  order_at(b, a, depth, ranks)
  order_is_strict(a, b, ranks)
  order_is_strict(b, a, ranks)
}

// `first` is the first lane in which the heads differ.
proof fn heads_compare_keys(
  a_head: u64,
  b_head: u64,
  a: [Int],
  b: [Int],
  depth: Int,
  first: Int,
  ranks: [Int],
) {
  require are_ranks(ranks), is_key(a, ranks), is_key(b, ranks), depth >= 0, start_alike(a, b, depth)
  require ranks.size < crowded, is_head(a_head, a, depth), is_head(b_head, b, depth)
  require 0 <= first < head_size, lane(a_head, first) != lane(b_head, first)
  require every n in 0..first { lane(a_head, n) == lane(b_head, n) }
  claim is_comparison(
    rank_at(a, depth + first, ranks) - rank_at(b, depth + first, ranks),
    a,
    b,
    ranks,
  )
  claim lane(a_head, first) == label_at(a, depth + first) + 1
    and lane(b_head, first) == label_at(b, depth + first) + 1

  prove every at in depth..depth + first { label_at(a, at) == label_at(b, at) } by {
    prove lane(a_head, at - depth) == lane(b_head, at - depth)
  }

  labels_compare_keys(a, b, depth + first, ranks)
}
