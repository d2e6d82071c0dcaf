// Compares the map with a scan of a plain list, on families that are large enough to use threads,
// many tiles of leaves, and ids that don't fit in two bytes. The scan calls nothing of the
// package's, and has to stay that way, or one slip could change both.
import random
import ../settrie { NearSearch, SetTrie }
import ../tests/helpers { keys_of }
import ./checks { WrongAnswer }

// Both lists are in ascending order.
fn is_subset(small: [Int], large: [Int]) -> Bool {
  var found = 0
  for element in large { found += Int(found < small.size and small[found] == element) }
  found == small.size
}

fn as_set(elements: [Int]) -> List<Int> { Set.of(elements).keys().sorted() }

// Both lists are in ascending order.
fn without(set: [Int], other: [Int]) -> List<Int> {
  var at = 0
  set.filter(element => {
    while at < other.size and other[at] < element { at += 1 }
    other.get(at) != element
  })
}

// `all` has each key with its gap, in ascending order of key.
fn has_the_nearest(
  take search: NearSearch<Int, Int>,
  all: [(List<Int>, List<Int>)],
  allowance: Int,
) -> Bool {
  expected = all.filter(((_, gap)) => gap.size <= allowance).sorted_by(((_, gap)) => gap.size)
  (take search).map(found => (found.key.list(), found.gap)) == expected
}

fn compare_near(family: Str, map: SetTrie<Int, Int>, keys: [List<Int>], edit rng: random.Rng) {
  for allowance in [0, 1, 2, 3, 8, Int.max_value()] {
    // It's most of one key, a little of another, and an element that no key has.
    [key, other] = rng.sample(keys, 2) else panic("a family has many keys")
    query = key.filter(_ => rng.chance(0.9)) + other.first_items(rng.below(3)) + [-1]
    set = as_set(query)
    extra = keys.map(stored => (copy stored, without(stored, set)))
    if not has_the_nearest(map.near_subsets_of(query, allowance), extra, allowance) {
      fail WrongAnswer { about: "{family}: the subsets within {allowance} of {query}" }
    }

    missing = keys.map(stored => (copy stored, without(set, stored)))
    if not has_the_nearest(map.near_supersets_of(query, allowance), missing, allowance) {
      fail WrongAnswer { about: "{family}: the supersets within {allowance} of {query}" }
    }
  }
}

// `keys` is what the map should have, in ascending order.
fn compare(family: Str, map: SetTrie<Int, Int>, keys: [List<Int>], edit rng: random.Rng) {
  if keys_of(map.entries().list()) != keys { fail WrongAnswer { about: "{family}: entries" } }
  if not keys.all(key => map.get(key.reversed()) == key.sum()) {
    fail WrongAnswer { about: "{family}: get" }
  }

  compare_near(family, map, keys, edit rng)
  minimal = Set.of(keys_of(map.minimal()))
  maximal = Set.of(keys_of(map.maximal()))
  for key in rng.sample(keys, 60) {
    if minimal.has(key) != (keys.count(other => is_subset(other, key)) == 1) {
      fail WrongAnswer { about: "{family}: whether {key} is minimal" }
    }

    if maximal.has(key) != (keys.count(other => is_subset(key, other)) == 1) {
      fail WrongAnswer { about: "{family}: whether {key} is maximal" }
    }

    large = key + rng.sample(keys, rng.below(12)).flatten()
    set = as_set(large)
    if keys_of(map.subsets_of(large).list()) != keys.filter(other => is_subset(other, set)) {
      fail WrongAnswer { about: "{family}: the subsets of {large}" }
    }

    small = as_set(rng.sample(key, min(1 + rng.below(3), key.size)))
    if keys_of(map.supersets_of(small).list()) != keys.filter(other => is_subset(small, other)) {
      fail WrongAnswer { about: "{family}: the supersets of {small}" }
    }
  }
}

// Renames an element, and sets the changed keys' values to the sums that `compare` expects.
fn rename(
  family: Str,
  edit map: SetTrie<Int, Int>,
  edit keys: List<List<Int>>,
  old_name: Int,
  new_name: Int,
) {
  if map.rename(old_name, new_name) != keys.count(key => key.has(old_name)) {
    fail WrongAnswer { about: "{family}: how many keys had {old_name}" }
  }

  for edit key in keys {
    if not key.has(old_name) { continue }
    value = key.sum()
    key = as_set(without(key, [old_name]) + [new_name])
    if map.put(key, key.sum()) != value {
      fail WrongAnswer { about: "{family}: renaming to {key}" }
    }
  }

  keys.sort()
}

// A third of the keys are parts of earlier ones, so that many aren't minimal or maximal.
fn try_family(family: Str, count: Size, least: Size, most: Size, draw: fn(edit random.Rng) -> Int) {
  var rng = random.new(count), map = SetTrie<Int, Int>.new(), keys = List<List<Int>>()
  for n in 0..count {
    key = if n % 3 == 2 {
      keys[rng.below(n)].filter(_ => rng.chance(0.8))
    } else {
      List.filled_by(rng.between(least, most), _ => draw(edit rng))
    }

    keys.push(if key.is_empty() { [draw(edit rng)] } else { as_set(key) })
    map.put(keys[n].reversed(), keys[n].sum())
  }

  keys.sort()
  keys.dedup()
  compare(family, map, keys, edit rng)

  // No key has these names yet. Some come before all the others, and some after.
  for new_name in [-2, 2_000_000, -3, 2_000_001] {
    old_name = rng.choice(keys[rng.below(keys.size)]) else panic("no key is empty")
    rename(family, edit map, edit keys, old_name, new_name)
  }

  compare(family, map, keys, edit rng)

  // The first removals leave gaps, and the later ones have the map rebuilt.
  for share_kept in [0.5, 0.3] {
    keys.retain(key => {
      if rng.chance(share_kept) { return true }
      if map.remove(key) != key.sum() { fail WrongAnswer { about: "{family}: removing {key}" } }
      false
    })

    compare(family, map, keys, edit rng)
  }
}

fn main() {
  try_family(
    "skewed",
    60_000,
    4,
    14,
    (edit rng) => 5000.0.pow(rng.float()).to_int_clamped(1, 5000) * 7919 % 10_007,
  )
  try_family("dense", 50_000, 12, 50, (edit rng) => rng.below(40))
  try_family("wide", 60_000, 1, 6, (edit rng) => rng.below(1_000_000))
  try_family("long", 3000, 100, 400, (edit rng) => rng.below(2000))
  try_family("nearly full", 3000, 600, 900, (edit rng) => rng.below(200))
}
