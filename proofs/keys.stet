part of keys

// A mask is inside another if the other has each of its bits.
internal proof fn inside_by_bits(a: u64, b: u64) {
  claim (a & ~b == 0) == every k in 0..64 { has_bit(b, k) or not has_bit(a, k) } by bits
}

proof fn bits_of_either(a: u64, b: u64) {
  claim every k in 0..64 { has_bit(a | b, k) == (has_bit(a, k) or has_bit(b, k)) } by bits
}

internal proof fn common_bits_are_ids(ids: [Int]) {
  require every id in ids { id >= 0 }
  claim every k in 0..64 { has_bit(common_of(ids), k) == ids.has(k) }

  unfold common_of(ids)
  if ids.last() is some(id) {
    common_bits_are_ids(ids[..ids.size - 1])
    bits_of_either(common_of(ids[..ids.size - 1]), common_bit_for(id))
    prove every k in 0..64 { has_bit(common_bit_for(id), k) == (k == id) }
  }
}

proof fn both_are_inside(a: u64, b: u64, mask: u64) {
  claim ((a | b) & ~mask == 0) == (a & ~mask == 0 and b & ~mask == 0) by bits
}

proof fn rare_bits_are_hashes(ids: [Int], mask: u64) {
  claim (rare_of(ids) & ~mask == 0) == every id in ids { rare_bits_for(id) & ~mask == 0 }

  unfold rare_of(ids)
  if ids.last() is some(id) {
    rare_bits_are_hashes(ids[..ids.size - 1], mask)
    both_are_inside(rare_of(ids[..ids.size - 1]), rare_bits_for(id), mask)
  }
}

internal proof fn no_rare_bits(ids: [Int]) {
  claim (rare_of(ids) == 0) == every id in ids { id < common_count }

  rare_bits_are_hashes(ids, 0)
}

// A signature never rules out a subset, and has the last word on one whose ids are all common.
internal proof fn signatures_tell(a: [Int], b: [Int]) {
  require every id in a { id >= 0 }
  require every id in b { id >= 0 }
  claim if is_subset(a, b) {
    common_of(a) & ~common_of(b) == 0 and rare_of(a) & ~rare_of(b) == 0
  }

  claim if rare_of(a) == 0 and common_of(a) & ~common_of(b) == 0 { is_subset(a, b) }

  common_bits_are_ids(a)
  common_bits_are_ids(b)
  inside_by_bits(common_of(a), common_of(b))
  rare_bits_are_hashes(a, rare_of(b))
  rare_bits_are_hashes(b, rare_of(b))
  no_rare_bits(a)
}

proof fn a_bit_counts_once(bits: u64, hash: u64, mask: u64) {
  claim ((bits | bit(hash)) & ~mask).count_ones() <= (bits & ~mask).count_ones() + 1 by bits
}

proof fn three_bits_count_thrice(bits: u64, a: u64, b: u64, c: u64, mask: u64) {
  claim ((bits | (bit(a) | bit(b) | bit(c))) & ~mask).count_ones()
    <= (bits & ~mask).count_ones() + 3

  prove bits | (bit(a) | bit(b) | bit(c)) == bits | bit(a) | bit(b) | bit(c) by bits

  a_bit_counts_once(bits, a, mask)
  a_bit_counts_once(bits | bit(a), b, mask)
  a_bit_counts_once(bits | bit(a) | bit(b), c, mask)
}

proof fn bits_inside_add_nothing(bits: u64, more: u64, mask: u64) {
  claim if more & ~mask == 0 { (bits | more) & ~mask == bits & ~mask } by bits
}

// Counts the bits of a signature that another lacks. A common bit is worth three rare ones.
spec fn weigh_outside(common: u64, rare: u64, other: [Int]) -> Int {
  3 * (common & ~common_of(other)).count_ones() + (rare & ~rare_of(other)).count_ones()
}

proof fn an_id_weighs_three(common: u64, rare: u64, id: Int, other: [Int]) {
  require id >= 0, every known in other { known >= 0 }
  claim weigh_outside(common | common_bit_for(id), rare | rare_bits_for(id), other)
    <= weigh_outside(common, rare, other) + 3 * Int(not other.has(id))

  bits_inside_add_nothing(common, common_bit_for(id), common_of(other))
  bits_inside_add_nothing(rare, rare_bits_for(id), rare_of(other))
  if other.has(id) {
    common_bits_are_ids(other)
    inside_by_bits(common_bit_for(id), common_of(other))
    rare_bits_are_hashes(other, rare_of(other))
  } else if id < common_count {
    prove common_bit_for(id) == bit(u64(id)) and rare_bits_for(id) == 0
  } else if fits_int(id) {
    spec hash = u64.wrap(id) *% 0x9e37_79b9_7f4a_7c15
    prove common_bit_for(id) == 0
    prove rare_bits_for(id) == bit(hash >> 58) | bit(hash >> 52) | bit(hash >> 46)
    three_bits_count_thrice(rare, hash >> 58, hash >> 52, hash >> 46, rare_of(other))
  } else {
    prove rare_bits_for(id) == bit(0)
  }
}

// Two signatures never show more ids of one key outside the other than there are.
internal proof fn signatures_undercount(a: [Int], b: [Int]) {
  require every id in a { id >= 0 }
  require every id in b { id >= 0 }
  claim weigh_outside(common_of(a), rare_of(a), b) <= 3 * (a.size - count_shared(a, b))

  if a.last() is some(id) {
    spec before = a[..a.size - 1]
    signatures_undercount(before, b)
    an_id_weighs_three(common_of(before), rare_of(before), id, b)
  }
}

internal proof fn sharing_is_mutual(a: [Int], b: [Int], ranks: [Int]) {
  require is_key(a, ranks), is_key(b, ranks)
  claim count_shared(a, b) == count_shared(b, a)

  if a.size > 0 { sharing_is_mutual(a[..a.size - 1], b, ranks) }
}
