part of keys

// A mask is inside another if the other has each of its bits.
internal proof fn inside_by_bits(a: u64, b: u64) {
  claim (a & ~b == 0) == every k in 0..64 { has_bit(b, k) or not has_bit(a, k) } by bits
}

proof fn bits_of_either(a: u64, b: u64) {
  claim every k in 0..64 { has_bit(a | b, k) == (has_bit(a, k) or has_bit(b, k)) } by bits
}

internal proof fn common_bits_are_ids(ids: [Int]) {
  require every id in ids { id >= 0 }
  claim every k in 0..64 { has_bit(common_of(ids), k) == ids.has(k) }

  unfold common_of(ids)
  if ids.last() is some(id) {
    common_bits_are_ids(ids[..ids.size - 1])
    bits_of_either(common_of(ids[..ids.size - 1]), common_bit_for(id))
    prove every k in 0..64 { has_bit(common_bit_for(id), k) == (k == id) }
  }
}

proof fn both_are_inside(a: u64, b: u64, mask: u64) {
  claim ((a | b) & ~mask == 0) == (a & ~mask == 0 and b & ~mask == 0) by bits
}

proof fn rare_bits_are_hashes(ids: [Int], mask: u64) {
  claim (rare_of(ids) & ~mask == 0) == every id in ids { rare_bits_for(id) & ~mask == 0 }

  unfold rare_of(ids)
  if ids.last() is some(id) {
    rare_bits_are_hashes(ids[..ids.size - 1], mask)
    both_are_inside(rare_of(ids[..ids.size - 1]), rare_bits_for(id), mask)
  }
}

internal proof fn no_rare_bits(ids: [Int]) {
  claim (rare_of(ids) == 0) == every id in ids { id < common_count }

  rare_bits_are_hashes(ids, 0)
}

// A signature never rules out a subset, and has the last word on one whose ids are all common.
internal proof fn signatures_tell(a: [Int], b: [Int]) {
  require every id in a { id >= 0 }
  require every id in b { id >= 0 }
  claim if is_subset(a, b) {
    common_of(a) & ~common_of(b) == 0 and rare_of(a) & ~rare_of(b) == 0
  }

  claim if rare_of(a) == 0 and common_of(a) & ~common_of(b) == 0 { is_subset(a, b) }

  common_bits_are_ids(a)
  common_bits_are_ids(b)
  inside_by_bits(common_of(a), common_of(b))
  rare_bits_are_hashes(a, rare_of(b))
  rare_bits_are_hashes(b, rare_of(b))
  no_rare_bits(a)
}
