import sim
import tasks
import ./dictionary { unknown }
import ./tests/helpers { Ticket, keys_of, map_of }

test "the order and repeats of a key's elements make no difference" {
  var map = SetTrie<Text, Int>.new()
  expect map.put(["egg", "milk", "egg"], 1) is none
  expect map.put(["milk", "egg"], 2) == 1
  expect map.get(["milk", "milk", "egg"]) == 2 and map.size == 1
}

test "the empty set is a key like any other" {
  var map = SetTrie<Int, Text>.new()
  expect map.is_empty() and not map.has([])
  map.put([], "nothing")
  expect map.get([]) == "nothing" and not map.is_empty()
}

test "a part of a key isn't a key, and nor is the place where two keys part" {
  var map = SetTrie<Int, Text>.new()
  map.put([1, 2, 3, 4], "a")
  map.put([1, 2, 5], "b")
  expect not map.has(each([1].list(), [1, 2], [1, 2, 3], [1, 3, 5], [1, 2, 3, 4, 5]))
  expect map.get([1, 2, 3, 4]) == "a" and map.get([1, 2, 5]) == "b"
}

test "floats are elements, and their two zeros are one element" {
  var map = SetTrie<F64, Int>.new()
  map.put([0.0, 1.5, -0.0], 1)
  expect map.get([1.5, -0.0]) == 1
}

test "a NaN is refused" {
  sim.allow_panics(1)
  expect tasks.isolated(() => {
    var map = SetTrie<F64, Int>.new()
    map.put([1.0, 0.0 / 0.0], 1)
  }) fails tasks.StopReport { .. }
}

type Call = put | get | remove | subsets | supersets

test "every call refuses a NaN, wherever it is among elements that the map has" {
  sim.allow_panics(1)
  (call, at, size) = (each(Call.all), each(0..3), each(2, 40))
  expect tasks.isolated(() => {
    var map = SetTrie<F64, Int>.new(), key = List.filled_by(size, n => F64(size - n))
    for _ in 0..each(1, 40) { map.put(key, 1) }
    key.insert(at, 0.0 / 0.0)
    match call {
      :put => _ = map.put(key, 1)
      :get => _ = map.get(key)
      :remove => _ = map.remove(key)
      :subsets => _ = map.has_subset_of(key)
      :supersets => _ = map.has_superset_of(key)
    }
  }) fails tasks.StopReport { .. }
}

data Version { major: Int, minor: Int }
Version is Ordered

test "an element can be a record, and a value can be impossible to copy" {
  var map = SetTrie<Version, Ticket>.new()
  key = [Version { major: 2, minor: 0 }, Version { major: 1, minor: 9 }]
  expect map.put(key, Ticket { number: 7 }) is none
  expect map.get(key.reversed())?.number == 7
}

test "a value can be a borrow, or none" {
  text: Text = "one two"
  var words = SetTrie<Text, Str>.new(), optionals = SetTrie<Int, Int?>.new()
  words.put(["one"], text[4..])
  optionals.put([1], none)
  expect words.get(["one"]) == "two" and optionals.has([1]) and optionals.size == 1
}

test "removing a key leaves the keys that it's a part of, and those that are a part of it" {
  var map = SetTrie<Int, Text>.new()
  map.put([1], "a")
  map.put([1, 2], "b")
  map.put([1, 2, 3], "c")
  expect map.remove([2, 1, 2]) == "b" and map.remove([1, 2]) is none
  expect map.get([1]) == "a" and map.get([1, 2, 3]) == "c" and map.size == 2
}

test "entries come in ascending order of key" {
  map = map_of([[2], [3, 1], [], [2, 1], [1]])
  expect keys_of(map.entries().list()) == [[], [1], [1, 2], [1, 3], [2]]
}

test "a set is its own superset" {
  map = map_of([[1, 2, 4], [2], [2, 3, 4], [2, 4], [4]])
  expect keys_of(map.supersets_of([4, 2, 4]).list()) == [[1, 2, 4], [2, 3, 4], [2, 4]]
  expect map.has_superset_of([]) and not map.has_superset_of([1, 3])
}

test "a set is its own subset" {
  map = map_of([[1, 2, 4], [2], [2, 3], [2, 4], [4]])
  expect keys_of(map.subsets_of([4, 2, 4]).list()) == [[2], [2, 4], [4]]
  expect map.has_subset_of([2, 9]) and not map.has_subset_of([1, 3])
}

test "the empty key is a subset of every query, but an empty map has no matches" {
  query = each(List<Int>(), [1, 2])
  expect keys_of(map_of<Int>([[]]).subsets_of(query).list()) == [[]]
  expect not map_of<Int>([]).has_subset_of(query) and not map_of<Int>([]).has_superset_of(query)
}

test "a search can be left, and taken up again where it stopped" {
  map = map_of([[1], [1, 2], [2]])
  var found = map.subsets_of([1, 2])
  expect (try found.next()).key == [1]
  expect keys_of((take found).list()) == [[1, 2], [2]]
}

test "what removed keys leave behind is cleared away, even if the map stays the same size" {
  var map = SetTrie<Int, ()>.new()
  for n in 0..2000 {
    map.put([n], ())
    map.remove([n - 100])
  }

  expect map.dictionary.find_all([1000]) == [unknown] and map.elements.size <= 100 * 4 + 256
  expect keys_of(map.entries().list()) == List.filled_by(100, n => [1900 + n].list())
}

test "old names are cleared away too, partway through a rename if need be" {
  var map = map_of(List.filled_by(100, n => [-1, n].list()))
  for n in 1..=20 { expect map.rename(-n, -n - 1) == 100 }
  expect map.dictionary.find_all([-1]) == [unknown] and map.elements.size <= 200 * 4 + 256
  expect keys_of(map.entries().list()) == List.filled_by(100, n => [-21, n].list())
}

test "keys that ascend towards a nearly full leaf don't get a leaf each" {
  var map = SetTrie<Text, Int>.new()
  for n in 0..each(60, 63) { map.put(["staff", "team{n}"], n) }
  for n in 0..2000 { map.put(["order{n.zero_pad(7)}", "paid"], n) }
  expect map.trie.leaves.size <= map.size / (leaf.capacity / 2) + 2
}

test "an element that comes late, but is in many keys, gets a common id" {
  var map = SetTrie<Int, ()>.new()
  for n in 0..100 { map.put([n], ()) }
  for n in 0..400 { map.put([n, 1001, 1002, 1003, 1004], ()) }
  expect map.dictionary.find_all([1001, 1004]).all(id => 0 <= id < common_count)
  expect map.supersets_of([1004]).count() == 400 and map.subsets_of([7, 8]).count() == 2
}

test "a new name that many keys have gets a common id" {
  var map = map_of(List.filled_by(400, n => [-1, n].list()))
  expect map.rename(-1, 1000) == 400
  expect map.dictionary.find_all([1000]).all(id => 0 <= id < common_count)
}

test "the contents are in order, and are just what get finds" (
  keys: List<List<u8>>,
  key: List<u8>,
) {
  map = map_of(keys.map(digits))
  proof map.contents_are_in_order()
  proof map.contents_agree_with_get(digits(key))
  expect map.has(digits(key)) == keys.any(other => Set.of(digits(other)) == Set.of(digits(key)))
}

test "a minimal key contains no other, at its start or anywhere else" {
  map = map_of([[1, 2], [1, 2, 3], [1, 3, 4], [2, 3], [4]])
  expect keys_of(map.minimal()) == [[1, 2], [2, 3], [4]]
  expect keys_of(map_of([[], [1]]).minimal()) == [[]] and map_of<Int>([]).minimal().is_empty()
}

test "no other key contains a maximal key" {
  map = map_of([[], [1, 2], [1, 2, 3], [1, 3, 4], [2, 3], [4], [5]])
  expect keys_of(map.maximal()) == [[1, 2, 3], [1, 3, 4], [5]]
  expect keys_of(map_of<Int>([[]]).maximal()) == [[]] and map_of<Int>([]).maximal().is_empty()
}

// The model has only Ints, so this carries its answers over to other kinds of element.
test "texts and floats get the answers that Ints in the same order do" (
  keys: List<List<u8>>,
  query: List<u8>,
) {
  var ints = SetTrie<Int, Int>.new()
  var texts = SetTrie<Text, Int>.new()
  var floats = SetTrie<F64, Int>.new()
  for value, key in keys {
    ints.put(digits(key), value)
    texts.put(digits(key).map(n => "{n}"), value)
    floats.put(digits(key).map(n => F64(n) / 4.0), value)
  }

  expected = answers(ints, digits(query))
  expect answers(texts, digits(query).map(n => "{n}")) == expected
  expect answers(floats, digits(query).map(n => F64(n) / 4.0)) == expected
}

fn digits(bytes: [u8]) -> List<Int> { bytes.map(byte => Int(byte) % 6) }

fn answers<T: Ordered + Copy + Owned>(map: SetTrie<T, Int>, query: [T]) -> List<List<Int>> {
  found = [
    map.subsets_of(query).list(),
    map.supersets_of(query).list(),
    map.minimal(),
    map.maximal(),
  ]
  found.map(entries => entries.map(entry => Int(entry.value)))
}

test "the first rare element counts, even when it's the only one" {
  map = map_of([List.filled_by(common_count, n => n), [common_count], [63, common_count]])
  expect keys_of(map.minimal()).map(key => key.size) == [common_count, 1]
  expect keys_of(map.maximal()).map(key => key.size) == [common_count, 2]
}
