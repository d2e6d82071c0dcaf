// Small loops that the searches share. Each avoids a branch that the processor couldn't guess.

import masks

// A binary search of a range that isn't empty, and whose passing numbers come first.
pub inline fn first_where_not(low: Int, high: Int, passes: fn(Int) -> Bool) -> Int {
  spec is_partitioned = every j in low..high {
    every i in low..j { passes(i) or not passes(j) }
  }

  claim if low < high { low <= result <= high }
  claim if low < high and is_partitioned {
    every n in low..high { passes(n) == (n < result) }
  }

  var at = low, span = high - low
  while span > 1 {
    invariant low <= at and at + span <= high and (span > 0 or high <= low)
    invariant if is_partitioned {
      every n in low..at { passes(n) }
    }

    invariant if is_partitioned {
      every n in at + span..high { not passes(n) }
    }

    half = span / 2
    at += half * Int(passes(at + half - 1))
    span -= half
  }

  at + Int(passes(at))
}

// Like `first_where_not`, for a test that's slow to answer. It asks three at a time, which don't
// wait for each other, and its range may be empty.
pub inline fn first_where_not_by_quarters(low: Int, high: Int, passes: fn(Int) -> Bool) -> Int {
  spec is_partitioned = every j in low..high {
    every i in low..j { passes(i) or not passes(j) }
  }

  claim if low <= high { low <= result <= high }
  claim if is_partitioned {
    every n in low..high { passes(n) == (n < result) }
  }

  var at = low, span = high - low
  while span > 3 {
    invariant low <= at and at + span <= high and (span >= 0 or high < low)
    invariant if is_partitioned {
      every n in low..at { passes(n) }
    }

    invariant if is_partitioned {
      every n in at + span..high { not passes(n) }
    }

    quarter = span / 4
    var passed = 0
    for n in 1..4 { passed += Int(passes(at + n * quarter - 1)) }
    at += passed * quarter
    span = if passed == 3 { span - 3 * quarter } else { quarter - 1 }
  }

  var passed = 0
  for n in 0..span { passed += Int(passes(at + n)) }
  at + passed
}

pub inline fn each_bit(bits: u64, visit: fn(Int)) {
  var rest = bits
  while rest != 0 {
    visit(masks.first_set_bit(rest))
    rest = masks.clear_first_set_bit(rest)
  }
}

// Returns the set bits whose positions pass a test.
pub inline fn keep(bits: u64, passes: fn(Int) -> Bool) -> u64 {
  claim every at in 0..64 { has_bit(result, at) == (has_bit(bits, at) and passes(at)) }

  var kept: u64 = 0, rest = bits
  while rest != 0 {
    invariant every at in 0..64 { has_bit(bits, at) or not has_bit(rest, at) }
    invariant every at in 0..64 {
      has_bit(kept, at) == (has_bit(bits, at) and not has_bit(rest, at) and passes(at))
    }

    at = masks.first_set_bit(rest)
    kept = with_bit_if(kept, at, passes(at))
    rest = masks.clear_first_set_bit(rest)
  }

  kept
}

pub inline fn with_bit_if(bits: u64, at: Int, is_set: Bool) -> u64 {
  claim if 0 <= at < 64 {
    every k in 0..64 {
      has_bit(result, k) == (has_bit(bits, k) or (is_set and k == at))
    }
  }

  bits | (u64(is_set) << at)
}

pub inline fn push_if<T>(is_wanted: Bool, take item: T, edit items: List<T>) {
  claim identical(items, if is_wanted { old items + [old item] } else { old items })

  items.push(item)
  items.truncate(items.size - Int(not is_wanted))
}
