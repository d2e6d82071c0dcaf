part of queries

// An importer proves this again for its own elements, so it keeps some steps that the package's own
// types can do without.
proof fn known_ids_are_a_key<T: Ordered>(set: [T], found: [Int], known: [T], ranks: [Int]) {
  require are_ranked(known, ranks), is_set(set), are_ids_of(found, set, known)
  claim is_key(known_among(found), ranks)

  prove every j in 0..found.size {
    every i in 0..j {
      if found[i] >= 0 and found[j] >= 0 { ranks[found[i]] < ranks[found[j]] }
    }
  } by {
    sets.order_laws(known[found[i]], set[i], set[j])
    sets.order_laws(known[found[j]], set[j], known[found[i]])
  }

  dropping_unknowns_leaves_a_key(found, ranks)
}

proof fn dropping_unknowns_leaves_a_key(found: [Int], ranks: [Int]) {
  require every id in found { unknown <= id < ranks.size }
  require every j in 0..found.size {
    every i in 0..j {
      found[i] == unknown or found[j] == unknown or ranks[found[i]] < ranks[found[j]]
    }
  }

  claim is_key(known_among(found), ranks)

  if found.size > 0 {
    dropping_unknowns_leaves_a_key(found[..found.size - 1], ranks)
  }
}
