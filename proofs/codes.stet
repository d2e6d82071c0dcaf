part of codes

// A key that has an id has its leader, and as many keys have the one as the other. So they're in
// just the same keys, and nothing is lost by keeping only the leader.

spec fn count_holders(keys: [Key], id: Int) -> Int { keys.count(key => key.span.ids.has(id)) }

// Each id has a code, and each code has a leader whose own code it is.
spec fn Codes.are_for(self, id_count: Int) -> Bool {
  @by_id.size == id_count
    and (every code in @by_id { code < @leaders.size })
    and every code, id in @leaders { id < id_count and @by_id[id] == code }
}

// The codes are in ascending order of their leaders' ranks.
spec fn Codes.are_in_order(self, written: [Int], ranks: [Int]) -> Bool {
  (every code in written { 0 <= code < @leaders.size and @leaders[code] < ranks.size })
    and every j in 0..written.size {
      every i in 0..j { ranks[@leaders[written[i]]] < ranks[@leaders[written[j]]] }
    }
}

// The key has the leader of each of the codes, and each of its ids has one of them.
spec fn Codes.spell(self, written: [Int], key: [Int]) -> Bool {
  (every code in written { 0 <= code < @leaders.size and key.has(@leaders[code]) })
    and every id in key { 0 <= id < @by_id.size and written.has(@by_id[id]) }
}

proof fn equal_counts_have_the_same_keys(keys: [Key], id: Int, leader: Int) {
  require every key in keys { key.span.ids.has(leader) or not key.span.ids.has(id) }
  claim count_holders(keys, id) <= count_holders(keys, leader)
  claim if count_holders(keys, id) == count_holders(keys, leader) {
    every key in keys { key.span.ids.has(id) or not key.span.ids.has(leader) }
  }

  if keys.size > 0 {
    equal_counts_have_the_same_keys(keys[..keys.size - 1], id, leader)
  }
}

proof fn codes_keep_subsets(codes: Codes, coded: [Key], given: [Key], ranks: [Int]) {
  require codes.suit(given, ranks), coded.size == given.size
  require every n, key in coded {
    key.address == given[n].address and codes.spell(key.span.ids, given[n].span.ids)
  }

  claim nest_alike(coded, given)

  prove every id, code in codes.by_id {
    every key in given {
      key.span.ids.has(id) == key.span.ids.has(codes.leaders[code])
    }
  } by {
    equal_counts_have_the_same_keys(given, id, codes.leaders[code])
  }
}
