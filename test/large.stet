// Runs the shapes of input that are hardest on a trie, at sizes that a plain test is too slow for.
import random
import ../settrie { SetTrie }
import ../tests/helpers { numbers }
import ./checks { check }

const no_limit = Int.max_value()

fn many_keys_that_start_differently() {
  count = 300_000
  var elements = numbers(count), rng = random.new(1), map = SetTrie<Int, Int>.new()
  rng.shuffle(edit elements)
  for element in elements { map.put([element], element) }
  check("wide: order", map.entries().map(entry => Int(entry.value)) == numbers(count))
  check("wide: subsets", map.subsets_of(elements).count() == count)
  check("wide: supersets", map.supersets_of([count / 2]).count() == 1)
  check("wide: near subsets", map.near_subsets_of(elements[1..], no_limit).count() == count)
  check(
    "wide: near supersets",
    map.near_supersets_of(elements, no_limit).first()?.gap.size == count - 1,
  )
  check("wide: extremes", map.minimal().size == count and map.maximal().size == count)
  check("wide: clashes", map.clashes(0, 1).size == 1)
  check("wide: renames", map.rename(0, count) == 1 and map.rename(count, 0) == 1)
  for element in 0..count { check("wide: removal", map.remove([element]) == element) }
  check("wide: left empty", map.is_empty() and not map.has_superset_of([]))
}

fn one_very_long_key() {
  key = numbers(1_000_000)
  var map = SetTrie<Int, Int>.new()
  map.put(key.reversed(), 1)
  map.put(key[1..], 2)
  check("long: searches", map.subsets_of(key).count() == 2 and map.supersets_of(key).count() == 1)
  sizes = map.near_subsets_of([], no_limit).map(found => found.gap.size)
  check("long: near subsets", sizes == [key.size - 1, key.size])
  gaps = map.near_supersets_of(key + [-1], no_limit).map(found => found.gap)
  check("long: near supersets", gaps == [[-1], [-1, 0]])
  check("long: extremes", map.minimal().size == 1 and map.maximal().size == 1)

  check("long: clashes", map.clashes(0, 1).size == 1)
  check("long: rename", map.rename(1, -1) == 2 and map.entries().all(entry => entry.key[0] == -1))
  check("long: rename back", map.rename(-1, 1) == 2)

  // Small edits mustn't each pay for the long keys.
  for n in 1..100_000 {
    map.put([-n], 0)
    map.rename(-n, -n - 1)
    map.remove([-n - 1])
  }

  check("long: removal", map.remove(key) == 1 and map.size == 1)
}

fn keys_nested_in_each_other() {
  all = numbers(2000)
  var map = SetTrie<Int, Int>.new()
  for size in 1..=all.size { map.put(all[..size], size) }
  check("deep: searches", map.subsets_of(all).count() == all.size and map.has_superset_of(all))
  sizes = map.near_subsets_of([0], no_limit).map(found => found.gap.size)
  check("deep: near subsets", sizes == all)
  check(
    "deep: near supersets",
    map.near_supersets_of(all, no_limit).map(found => found.gap.size) == all,
  )
  check("deep: minimal", map.minimal().map(entry => entry.key.size) == [1])
  check("deep: maximal", map.maximal().map(entry => entry.key.size) == [all.size])
  check("deep: rename", map.rename(0, all.size) == all.size and map.get([all.size, 1]) == 2)
  check("deep: rename back", map.rename(all.size, 0) == all.size)
  for size in reverse 1..=all.size { check("deep: removal", map.remove(all[..size]) == size) }
}

fn every_subset_of_a_set() {
  all = numbers(17)
  var map = SetTrie<Int, ()>.new()
  for bits in 1..(1 << 17) - 1 { map.put(all.filter(n => (bits >> n) & 1 == 1), ()) }
  check("dense: subsets", map.subsets_of(all[3..13]).count() == (1 << 10) - 1)
  check("dense: supersets", map.supersets_of(all[3..13]).count() == (1 << 7) - 1)
  check("dense: near subsets", map.near_subsets_of(all[3..13], 1).count() == 8 * (1 << 10) - 1)
  check("dense: near supersets", map.near_supersets_of(all[3..13], 1).count() == 11 * (1 << 7) - 1)
  check("dense: extremes", map.minimal().size == 17 and map.maximal().size == 17)
  check("dense: clashes", map.clashes(0, 1).size == (1 << 16) - 1)
  check("dense: rename", map.rename(0, 17) == (1 << 16) - 1 and not map.has_superset_of([0]))
}

fn main() {
  many_keys_that_start_differently()
  one_very_long_key()
  keys_nested_in_each_other()
  every_subset_of_a_set()
}
