// Renaming an element, as a caller sees it.
import sim
import tasks
import ../settrie { Clash, SetTrie }
import ./helpers { Ticket, recipes, values_of, written }

test "each key gets the new name, and keeps its value" {
  var map = recipes()
  expect map.rename("butter", "oil") == 4
  expect written(map)
    == "[bread oil] toast, [egg flour milk] pancakes, "
      + "[egg flour oil sugar] pound cake, [egg oil] omelette, [flour oil sugar] shortbread"
  expect map.get(["butter", "egg"]) is none and map.supersets_of(["butter"]).count() == 0
}

test "a near search sees the new name, and the old one isn't remembered" {
  var map = recipes()
  map.rename("butter", "oil")
  expect map.near_subsets_of(["egg", "milk"], 1).map(found => "{found.value} {found.gap.join(" ")}")
    == ["pancakes flour", "omelette oil"]
  expect map.put(["butter", "egg"], "scrambled eggs") is none
  expect map.size == 6 and map.get(["egg", "oil"]) == "omelette"
}

test "the new name can be one that other keys have" {
  var map = recipes()
  expect map.rename("milk", "butter") == 1
  expect values_of(map.supersets_of(["butter", "egg"]).list())
    == ["omelette", "pancakes", "pound cake"]
  expect values_of(map.minimal()) == ["toast", "omelette", "shortbread"]
  expect values_of(map.maximal()) == ["toast", "pound cake"]
}

test "a key that had both names has the new one once" {
  var map = recipes()
  expect map.rename("sugar", "flour") == 2 and map.size == 5
  expect written(map)
    == "[bread butter] toast, [butter egg] omelette, "
      + "[butter egg flour] pound cake, [butter flour] shortbread, [egg flour milk] pancakes"
}

test "nothing changes if no key has the old name, or the two are equal" {
  var map = recipes()
  expect map.rename("saffron", "egg") == 0 and map.rename("egg", "egg") == 0
  expect written(map) == written(recipes())

  var empty = SetTrie<Text, Text>.new()
  expect empty.rename("butter", "oil") == 0 and empty.is_empty()
}

test "an element that only removed keys had is renamed in none" {
  var map = recipes()
  map.remove(["bread", "butter"])
  expect map.rename("bread", "egg") == 0 and map.size == 4
}

test "renaming an element back restores the entries" {
  var map = SetTrie<Int, Text>.new()
  map.put([], "a")
  map.put([1], "b")
  map.put([1, 2], "c")
  map.put([2, 3], "d")
  expect map.rename(1, 9) == 2 and written(map) == "[] a, [2 3] d, [2 9] c, [9] b"
  expect map.rename(9, 1) == 2 and written(map) == "[] a, [1] b, [1 2] c, [2 3] d"
}

test "a rename that would make two keys the same is refused, and changes nothing" {
  var map = recipes()
  map.put([each("egg", "butter"), "egg", "oil"], "fried egg")
  before = written(map)
  expect map.rename("butter", "oil") fails Clash {}
  expect written(map) == before and values_of(map.clashes("butter", "oil")) == ["omelette"]
}

test "the clashes are just the keys that have to be removed" {
  var map = recipes()
  map.put(["egg", "oil"], "fried egg")
  map.put(["butter", "egg", "oil"], "rich fried egg")
  map.put(["bread", "butter", "oil"], "fried bread")
  expect values_of(map.clashes("butter", "oil")) == ["toast", "omelette", "rich fried egg"]
  expect map.clashes("butter", "butter").is_empty()

  for key in map.clashes("butter", "oil").map(entry => entry.key.list()) { map.remove(key) }
  expect map.rename("butter", "oil") == 3 and map.size == 5
  expect map.get(["bread", "oil"]) == "fried bread" and map.get(["egg", "oil"]) == "fried egg"
}

test "a value that can't be copied moves to its new key, and either zero names the same element" {
  var map = SetTrie<F64, Ticket>.new()
  _ = map.put([0.0, 1.5], Ticket { number: 7 })
  expect map.rename(0.0, -0.0) == 0 and map.rename(-0.0, 2.5) == 1
  expect map.get([1.5, 2.5])?.number == 7 and map.size == 1
}

test "a NaN is refused as either name, whatever the map has" {
  sim.allow_panics(1)
  nan = 0.0 / 0.0
  (old_name, new_name) = each((nan, 1.0), (1.0, nan), (nan, nan))
  (elements, is_asking) = (each(List<F64>(), [1.0], [2.0]), each(false, true))
  expect tasks.isolated(() => {
    var map = SetTrie<F64, Int>.new()
    for element in elements { map.put([element], 1) }
    if is_asking { _ = map.clashes(old_name, new_name) } else { _ = map.rename(old_name, new_name) }
  }) fails tasks.StopReport { .. }
}
