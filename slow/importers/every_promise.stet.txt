// Relies on each thing that README.md calls proved, in a user's own words.
import me/settrie { Entry, Match, SetTrie, gap_size, renamed_key }

spec fn is_inside<T: Exact + Ordered>(a: [T], b: [T]) -> Bool {
  every element in a { b.has(element) }
}

spec fn is_same<T: Exact + Ordered>(a: [T], b: [T]) -> Bool { is_inside(a, b) and is_inside(b, a) }

fn empty<T: Ordered + Copy + Owned, V>() -> SetTrie<T, V> {
  claim every key: List<T> { result.get(key) is none }
  claim result.size == 0 and result.contents().size == 0

  SetTrie.new()
}

fn store<T: Ordered + Copy + Owned, V>(edit map: SetTrie<T, V>, key: [T], take value: V) -> V? {
  claim identical(result, (old map).get(key))
  claim identical(map.get(key), some(old value))
  claim every other: List<T> {
    identical(
      map.get(other),
      if is_same(other, key) { some(old value) } else { (old map).get(other) },
    )
  }

  map.put(key, value)
}

fn forget<T: Ordered + Copy + Owned, V>(edit map: SetTrie<T, V>, key: [T]) -> V? {
  claim identical(result, (old map).get(key))
  claim not map.has(key)
  claim every other: List<T> {
    if is_same(other, key) {
      map.get(other) is none
    } else {
      identical(map.get(other), (old map).get(other))
    }
  }

  map.remove(key)
}

fn finds_the_same<T: Ordered + Copy + Owned, V>(map: SetTrie<T, V>, a: [T], b: [T]) -> Bool {
  claim if is_same(a, b) { result and identical(map.value_of(a), map.value_of(b)) }

  map.has(a) == map.has(b)
}

// Where an element can be a NaN, `get` can panic, so these three say the same with `value_of`.
fn empty_for_floats<T: Ordered + Copy + Owned, V>() -> SetTrie<T, V> {
  claim every key: List<T> { result.value_of(key) is none }
  claim result.size == 0 and result.contents().size == 0

  SetTrie.new()
}

fn store_floats<T: Ordered + Copy + Owned, V>(
  edit map: SetTrie<T, V>,
  key: [T],
  take value: V,
) -> V? {
  claim identical(result, (old map).value_of(key))
  claim identical(map.value_of(key), some(old value))
  claim every other: List<T> {
    identical(
      map.value_of(other),
      if is_same(other, key) { some(old value) } else { (old map).value_of(other) },
    )
  }

  map.put(key, value)
}

fn forget_floats<T: Ordered + Copy + Owned, V>(edit map: SetTrie<T, V>, key: [T]) -> V? {
  claim identical(result, (old map).value_of(key))
  claim map.value_of(key) is none
  claim every other: List<T> {
    if is_same(other, key) {
      map.value_of(other) is none
    } else {
      identical(map.value_of(other), (old map).value_of(other))
    }
  }

  map.remove(key)
}

// The code itself still calls `get`.
fn read_back(edit map: SetTrie<F64, F64>, key: [F64], value: F64) -> F64 {
  claim identical(result, value)

  map.put(key, value)
  map.get(key) else 0.0
}

fn is_stored<T: Ordered + Copy + Owned, V>(map: SetTrie<T, V>, key: [T]) -> Bool {
  claim terminates
  claim result == any entry in map.contents() { is_same(entry.key, key) }

  proof map.contents_agree_with_get(key)
  map.get(key) is not none
}

fn list_all<T: Ordered + Copy + Owned, V>(map: SetTrie<T, V>) -> List<Entry<T, V>> {
  claim identical(result, map.contents()) and result.size == map.size
  claim every j in 0..result.size {
    every i in 0..j { result[i].key < result[j].key }
  }

  proof map.contents_are_in_order()
  proof map.size_counts_the_contents()
  var entries = List<Entry<T, V>>()
  for entry in map.entries() { entries.push(entry) }
  entries
}

fn list_subsets<T: Ordered + Copy + Owned, V>(map: SetTrie<T, V>, query: [T]) -> List<Entry<T, V>> {
  from map

  claim identical(result, map.contents().filter(entry => is_inside(entry.key, query)))

  var entries = List<Entry<T, V>>()
  for entry in map.subsets_of(query) { entries.push(entry) }
  entries
}

fn list_supersets<T: Ordered + Copy + Owned, V>(
  map: SetTrie<T, V>,
  query: [T],
) -> List<Entry<T, V>> {
  from map

  claim identical(result, map.contents().filter(entry => is_inside(query, entry.key)))

  var entries = List<Entry<T, V>>()
  for entry in map.supersets_of(query) { entries.push(entry) }
  entries
}

fn has_relatives<T: Ordered + Copy + Owned, V>(map: SetTrie<T, V>, query: [T]) -> (Bool, Bool) {
  claim result.0 == any entry in map.contents() { is_inside(entry.key, query) }
  claim result.1 == any entry in map.contents() { is_inside(query, entry.key) }

  (map.has_subset_of(query), map.has_superset_of(query))
}

fn list_near_subsets<T: Ordered + Copy + Owned, V>(
  map: SetTrie<T, V>,
  query: [T],
  allowance: Size,
) -> List<Match<T, V>> {
  from map

  claim map.are_nearest(result, :subsets, query, allowance)
  claim every found in result {
    found.gap.size <= allowance and every element in found.key {
      query.has(element) or found.gap.has(element)
    }
  }

  claim every j in 0..result.size {
    every i in 0..j { result[i].gap.size <= result[j].gap.size }
  }

  proof map.nearest_come_first(:subsets, query, allowance)
  var matches = List<Match<T, V>>()
  for found in map.near_subsets_of(query, allowance) { matches.push(found) }
  matches
}

fn list_near_supersets<T: Ordered + Copy + Owned, V>(
  map: SetTrie<T, V>,
  query: [T],
  allowance: Size,
) -> List<Match<T, V>> {
  from map

  claim map.are_nearest(result, :supersets, query, allowance)
  claim every found in result {
    every element in found.gap { query.has(element) and not found.key.has(element) }
  }

  claim result.size <= map.nearest(:supersets, query, allowance + 5).size

  proof map.a_larger_allowance_only_adds(:supersets, query, allowance, allowance + 5)
  var matches = List<Match<T, V>>()
  for found in map.near_supersets_of(query, allowance) { matches.push(found) }
  matches
}

fn has_near_relatives<T: Ordered + Copy + Owned, V>(map: SetTrie<T, V>, query: [T]) -> (Bool, Bool) {
  claim result.0 == any entry in map.contents() { gap_size(:subsets, entry.key, query) <= 1 }
  claim result.1 == any entry in map.contents() { gap_size(:supersets, entry.key, query) <= 1 }

  (map.has_near_subset_of(query, 1), map.has_near_superset_of(query, 1))
}

fn smallest<T: Ordered + Copy + Owned, V>(map: SetTrie<T, V>) -> List<Entry<T, V>> {
  claim identical(result, map.contents().filter(entry => map.is_minimal(entry.key)))

  map.minimal()
}

fn largest<T: Ordered + Copy + Owned, V>(map: SetTrie<T, V>) -> List<Entry<T, V>> {
  claim identical(result, map.contents().filter(entry => map.is_maximal(entry.key)))

  map.maximal()
}

fn rename<T: Ordered + Copy + Owned, V>(edit map: SetTrie<T, V>, was: T, now: T) -> Int {
  claim fails == (old map).has_keys_that_merge(was, now)
  claim if fails or was == now or result == 0 { identical(map, old map) }
  claim if succeeds and was != now {
    result == (old map).contents().count(entry => entry.key.has(was))
  }

  claim map.size == (old map).size
  claim if succeeds {
    every key: List<T> {
      (old map).value_of(key) is none
        or identical(map.value_of(renamed_key(key, was, now)), (old map).value_of(key))
    }
  }

  claim if succeeds {
    every entry in map.contents() {
      any other in (old map).contents() { is_same(entry.key, renamed_key(other.key, was, now)) }
    }
  }

  claim every key: List<T> {
    key.has(was) or key.has(now) or identical(map.value_of(key), (old map).value_of(key))
  }

  map.rename(was, now)
}

fn is_left_over<T: Ordered + Copy + Owned, V>(edit map: SetTrie<T, V>, was: T, now: T) -> Bool {
  claim if succeeds and was != now { not result }

  map.rename(was, now)
  map.has_superset_of([was])
}

fn in_the_way<T: Ordered + Copy + Owned, V>(map: SetTrie<T, V>, was: T, now: T) -> List<Entry<T, V>> {
  from map

  claim identical(result, map.contents().filter(entry => map.is_clash(entry.key, was, now)))

  map.clashes(was, now)
}

// The map has just this key.
fn try_renaming<T: Ordered + Copy + Owned, V>(edit map: SetTrie<T, V>, key: [T]) -> Bool {
  in_the_way(map, key[0], key[0]).is_empty()
    and rename(edit map, key[0], key[0]) == 0
    and is_left_over(edit map, key[0], key[0])
}

// A lookup finds the value under the new name.
fn with_oil(edit map: SetTrie<Text, Int>) {
  require map.has(["butter", "egg"])
  claim if succeeds { map.get(["egg", "oil"]) == (old map).get(["butter", "egg"]) }

  map.rename("butter", "oil")
}

fn try_all<T: Ordered + Copy + Owned, V>(key: [T], take value: V) -> Bool {
  var map = empty<T, V>()
  store(edit map, key, value) is none
    and try_reading(map, key)
    and try_renaming(edit map, key)
    and forget(edit map, key) is not none
}

fn try_all_floats<T: Ordered + Copy + Owned, V>(key: [T], take value: V) -> Bool {
  var map = empty_for_floats<T, V>()
  store_floats(edit map, key, value) is none
    and try_reading(map, key)
    and try_renaming(edit map, key)
    and forget_floats(edit map, key) is not none
}

// The map has just this key.
fn try_reading<T: Ordered + Copy + Owned, V>(map: SetTrie<T, V>, key: [T]) -> Bool {
  is_stored(map, key)
    and finds_the_same(map, key, key)
    and list_all(map).size == 1
    and list_subsets(map, key).size == 1
    and list_supersets(map, key).size == 1
    and has_relatives(map, key) == (true, true)
    and list_near_subsets(map, key, 1).size == 1
    and list_near_supersets(map, key, 1).size == 1
    and has_near_relatives(map, key) == (true, true)
    and smallest(map).size == 1
    and largest(map).size == 1
}

fn has_text(map: SetTrie<Text, Text>, key: [Text]) -> Bool {
  claim never panics

  map.has(key)
}

fn has_numbers(map: SetTrie<F64, F64>, key: [F64]) -> Bool {
  require key.all(number => number == number)
  claim never panics

  map.has(key)
}

data Version { major: Size, tag: Text }
Version is Ordered

unique type Ticket { number: Int }

fn main() {
  var prices = SetTrie<F64, F64>.new(), recipes = SetTrie<Text, Int>.new()
  recipes.put(["butter", "egg"], 1)
  with_oil(edit recipes)
  answers = [
    try_all<Int, Int>([1, 2], 3),
    try_all<Text, Text>(["egg"], "boiled egg"),
    try_all_floats<F64, F64>([-0.0, 1.5], 2.5),
    try_all<u8, ()>([1, 2], ()),
    try_all_floats<List<F64>, Int>([[0.5], []], 1),
    try_all_floats<(Int, F64), Int>([(1, 0.5)], 1),
    try_all_floats<(F32, Version, List<Int>), Int>([(0.5, Version { major: 1, tag: "" }, [])], 1),
    try_all<[u8; 4], Int>([[127, 0, 0, 1]], 1),
    try_all<(), Int>([()], 1),
    try_all<Version, Ticket>([Version { major: 1, tag: "beta" }], Ticket { number: 7 }),
    read_back(edit prices, [0.5], 2.5) == 2.5,
    not has_text(SetTrie.new(), ["egg"]),
    not has_numbers(SetTrie.new(), [0.5]),
  ]

  Console.print("{answers.all(is_right => is_right)}")  // Prints: true
}
