// This file is only here for its proofs. An importer proves the map's claims again for its own
// types, so they're proved here for each kind of element that the prover treats differently.

import ./sets { can_order }
import ./settrie { SetTrie }

pub fn with_arrays(key: [[u8; 4]]) -> Int { make_every_call(key) }
pub fn with_bytes(key: [u8]) -> Int { make_every_call(key) }
pub fn with_floats(key: [F64]) -> Int { make_every_call(key) }
pub fn with_ints(key: [Int]) -> Int { make_every_call(key) }
pub fn with_lists_of_floats(key: [List<F64>]) -> Int { make_every_call(key) }
pub fn with_mixed_tuples(key: [(Int, F64, List<Text>)]) -> Int { make_every_call(key) }
pub fn with_pairs(key: [(Int, Text)]) -> Int { make_every_call(key) }

fn make_every_call<T: Ordered + Copy + Owned>(key: [T]) -> Int {
  claim result >= 0

  var map = SetTrie<T, Int>.new()
  map.put(key, 1)

  // These are cited so that they're proved for T.
  proof {
    map.contents_are_in_order()
    map.contents_agree_with_get(key)
    map.size_counts_the_contents()
    map.same_sets_have_one_value(key, key)
    map.nearest_come_first(:subsets, key, 1)
    map.a_larger_allowance_only_adds(:subsets, key, 1, 2)
  }

  is_found = is_stored(map, key) and map.has_subset_of(key) and map.has_superset_of(key)
  count = map.entries().count() + map.minimal().size + map.maximal().size
  is_near = map.has_near_subset_of(key, 1) and map.has_near_superset_of(key, 1)
  near_count = map.near_subsets_of(key, 1).count() + map.near_supersets_of(key, 1).count()
  if key is [first, .., last] {
    map.rename(first, last) catch _ { return 0 }
  }

  map.remove(key)
  count + near_count + Int(is_found and is_near)
}

// A lookup ends, and doesn't panic, for any key that has no NaN.
fn is_stored<T: Ordered + Copy + Owned>(map: SetTrie<T, Int>, key: [T]) -> Bool {
  require can_order(key)
  claim never panics
  claim terminates

  map.get(key) is not none
}

// An Int is never a NaN.
pub fn has_ints(map: SetTrie<Int, Int>, key: [Int]) -> Bool {
  claim never panics

  is_stored(map, key)
}
