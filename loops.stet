// Small loops that the searches share. Each avoids a branch that the processor couldn't guess.

import masks

// A binary search of a range that isn't empty, and whose passing numbers come first.
pub inline fn first_where_not(low: Int, high: Int, passes: fn(Int) -> Bool) -> Int {
  var at = low, span = high - low
  while span > 1 {
    half = span / 2
    at += half * Int(passes(at + half - 1))
    span -= half
  }

  at + Int(passes(at))
}

// Like `first_where_not`, for a test that's slow to answer. It asks three at a time, which don't
// wait for each other, and its range may be empty.
pub inline fn first_where_not_by_quarters(low: Int, high: Int, passes: fn(Int) -> Bool) -> Int {
  var at = low, span = high - low
  while span > 3 {
    quarter = span / 4
    var passed = 0
    for n in 1..4 { passed += Int(passes(at + n * quarter - 1)) }
    at += passed * quarter
    span = if passed == 3 { span - 3 * quarter } else { quarter - 1 }
  }

  var passed = 0
  for n in 0..span { passed += Int(passes(at + n)) }
  at + passed
}

pub inline fn each_bit(bits: u64, visit: fn(Int)) {
  var rest = bits
  while rest != 0 {
    visit(masks.first_set_bit(rest))
    rest = masks.clear_first_set_bit(rest)
  }
}

// Returns the set bits whose positions pass a test.
pub inline fn keep(bits: u64, passes: fn(Int) -> Bool) -> u64 {
  var kept: u64 = 0
  each_bit(bits, at => { kept |= u64(passes(at)) << at })
  kept
}

pub inline fn push_if<T>(is_wanted: Bool, take item: T, edit items: List<T>) {
  items.push(item)
  items.truncate(items.size - Int(not is_wanted))
}
