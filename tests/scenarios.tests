// Short stories that each use several kinds of call, with the exact answers that a caller gets.
import ../settrie { Clash, SetTrie }
import ./helpers { values_of, written }

fn small_map() -> SetTrie<Int, Text> {
  var map = SetTrie<Int, Text>.new()
  map.put([1], "a")
  map.put([1, 2], "b")
  map.put([2, 3], "c")
  map
}

test "editing a copy of a map leaves the original alone" {
  original = small_map()
  var map = copy original
  map.remove([1])
  map.put([2, 1], "z")
  expect map.rename(2, 9) == 2 and written(map) == "[1 9] z, [3 9] c"
  expect written(original) == "[1] a, [1 2] b, [2 3] c"
}

test "two names that would clash can be swapped by way of a third" {
  var map = small_map()
  map.put([2], "d")
  expect map.rename(1, 2) fails Clash {}
  expect values_of(map.clashes(1, 2)) == ["a", "b"]
  expect map.rename(1, 0) == 2 and map.rename(2, 1) == 3 and map.rename(0, 2) == 2
  expect written(map) == "[1] d, [1 2] b, [1 3] c, [2] a"
}

test "a plain search and a near one can take turns" {
  map = small_map()
  var plain = map.subsets_of([1, 2, 3]), near = map.near_supersets_of([3], 1)
  turns: List<(Text, Text, List<Int>)> = [("a", "c", []), ("b", "a", [3]), ("c", "b", [3])]
  for (value, near_value, gap) in turns {
    expect (try plain.next()).value == value
    found = try near.next()
    expect found.value == near_value and found.gap == gap
  }

  expect plain.next() is none and near.next() is none
}

test "the least and the greatest Int are elements like any other" {
  (least, greatest) = (Int.min_value(), Int.max_value())
  var map = SetTrie<Int, Text>.new()
  map.put([greatest], "a")
  map.put([greatest, least], "b")
  map.put([0, -1], "c")
  expect values_of(map.entries().list()) == ["b", "c", "a"]
  expect values_of(map.supersets_of([greatest]).list()) == ["b", "a"]
  expect values_of(map.minimal()) == ["c", "a"] and values_of(map.maximal()) == ["b", "c"]
  expect map.rename(least, 0) == 1
  expect written(map) == "[-1 0] c, [0 {greatest}] b, [{greatest}] a"
}

test "texts are ordered by their bytes, and the empty text isn't the empty key" {
  var map = SetTrie<Text, Text>.new()
  map.put(["éclair"], "a")
  map.put(["egg"], "b")
  map.put(["Egg"], "c")
  map.put([""], "d")
  map.put([], "e")
  expect map.size == 5 and values_of(map.entries().list()) == ["e", "d", "c", "b", "a"]
  expect values_of(map.subsets_of(["", "egg"]).list()) == ["e", "d", "b"]
  expect values_of(map.supersets_of([""]).list()) == ["d"]
}

test "order and repeats do matter inside an element that's a list" {
  var map = SetTrie<List<Int>, Text>.new()
  map.put([[2, 1]], "a")
  map.put([[1, 2]], "b")
  map.put([[2, 1], [1, 2]], "c")
  expect map.put([[1, 2], [2, 1], [1, 2]], "d") == "c"
  expect map.size == 3 and values_of(map.entries().list()) == ["b", "d", "a"]
  expect not map.has([[1, 1, 2]])
  expect values_of(map.minimal()) == ["b", "a"] and values_of(map.maximal()) == ["d"]
}

test "a map that has been emptied acts as a new one" {
  var map = SetTrie<Int, Text>.new()
  for n in 0..100 { map.put([n, n + 1], "{n}") }
  for n in 0..100 { map.remove([n, n + 1]) }
  expect map.is_empty() and map.minimal().is_empty() and map.maximal().is_empty()
  expect map.near_subsets_of([], Int.max_value()).count() == 0
  expect not map.has_near_subset_of([], Int.max_value())

  expect map.put([], "a") is none
  expect values_of(map.minimal()) == ["a"] and values_of(map.maximal()) == ["a"]
  map.put([100], "b")
  expect values_of(map.minimal()) == ["a"] and values_of(map.maximal()) == ["b"]
}
