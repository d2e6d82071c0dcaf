// The near searches, as a caller sees them.
import sim
import tasks
import ../settrie { NearSearch, SetTrie }
import ./helpers { Ticket, huge, recipes }

fn letters() -> SetTrie<Int, Text> {
  var map = SetTrie<Int, Text>.new()
  map.put([], "a")
  map.put([1], "b")
  map.put([1, 2], "c")
  map.put([2, 3, 4], "d")
  map.put([5], "e")
  map
}

// Writes each match as its value, and then its gap.
fn with_gaps<T: Ordered + Copy + Owned + Shown>(take search: NearSearch<T, Text>) -> Text {
  (take search)
    .map(found => "{found.value} [{found.gap.map(element => "{element}").join(" ")}]")
    .join(", ")
}

test "near subsets say what has to be bought" {
  map = recipes()
  pantry: List<Text> = ["milk", "egg", "butter", "egg"]
  expect with_gaps(map.near_subsets_of(pantry, 0)) == "omelette []"

  within_one = "omelette [], toast [bread], pancakes [flour]"
  expect with_gaps(map.near_subsets_of(pantry, 1)) == within_one
  expect with_gaps(map.near_subsets_of(pantry, each(2, huge, Int.max_value())))
    == "{within_one}, pound cake [flour sugar], shortbread [flour sugar]"
}

test "near supersets say what stays unused, even if no key has it" {
  map = recipes()
  leftovers: List<Text> = ["sugar", "egg", "saffron", "saffron"]
  expect with_gaps(map.near_supersets_of(leftovers, 0)) == ""
  expect not map.has_near_superset_of(leftovers, 0) and map.has_near_superset_of(leftovers, 1)
  expect with_gaps(map.near_supersets_of(leftovers, 1)) == "pound cake [saffron]"

  within_two = "pound cake [saffron], omelette [saffron sugar], shortbread [egg saffron], "
    + "pancakes [saffron sugar]"
  expect with_gaps(map.near_supersets_of(leftovers, 2)) == within_two
  expect with_gaps(map.near_supersets_of(leftovers, 3)) == "{within_two}, toast [egg saffron sugar]"
}

test "a near search sees what was removed and replaced" {
  var map = recipes()
  map.remove(["egg", "flour", "milk"])
  map.put(["butter", "bread"], "fried bread")
  expect with_gaps(map.near_subsets_of(["milk", "egg", "butter"], 1))
    == "omelette [], fried bread [bread]"
  expect with_gaps(map.near_supersets_of(["milk", "egg"], 1))
    == "omelette [milk], pound cake [milk]"
}

test "the near subsets of the empty query come in order of size" {
  map = letters()
  expect with_gaps(map.near_subsets_of([], 0)) == "a []"
  expect with_gaps(map.near_subsets_of([], 3)) == "a [], b [1], e [5], c [1 2], d [2 3 4]"
}

test "near supersets that are equally near come in order of key" {
  map = letters()
  expect with_gaps(map.near_supersets_of([], 0)) == "a [], b [], c [], d [], e []"
  expect with_gaps(map.near_supersets_of([2, 1], 2)) == "c [], b [2], d [1], a [1 2], e [1 2]"
}

test "a match lends a value that can't be copied, and outlives the query and the search" {
  var map = SetTrie<F64, Ticket>.new()
  _ = map.put([0.0, 1.5], Ticket { number: 7 })
  found = try map.near_supersets_of([2.5, -0.0, 0.0].list(), 1).first()
  expect found.key == [0.0, 1.5] and found.value.number == 7 and found.gap == [2.5]
}

test "a near search that has ended stays ended" {
  map = letters()
  var search = map.near_subsets_of([], each(0, 2, huge))
  while search.next() is not none {}
  expect search.next() is none
}

test "nothing in an empty map is near" {
  (map, query, allowance) = (SetTrie<Int, Text>.new(), each(List<Int>(), [1]), each(0, huge))
  expect map.near_subsets_of(query, allowance).count() == 0
  expect map.near_supersets_of(query, allowance).count() == 0
  expect not map.has_near_subset_of(query, allowance)
  expect not map.has_near_superset_of(query, allowance)
}

type Call = subsets | supersets | has_subset | has_superset

fn make_call(call: Call, is_empty: Bool, query: [F64], allowance: Int) {
  var map = SetTrie<F64, Int>.new()
  if not is_empty { map.put([1.0], 1) }
  match call {
    :subsets => _ = map.near_subsets_of(query, allowance)
    :supersets => _ = map.near_supersets_of(query, allowance)
    :has_subset => _ = map.has_near_subset_of(query, allowance)
    :has_superset => _ = map.has_near_superset_of(query, allowance)
  }
}

test "a negative allowance is refused" {
  sim.allow_panics(1)
  (call, is_empty, allowance) = (each(Call.all), each(true, false), each(-1, Int.min_value()))
  make_call(call, is_empty, [1.0], 0)
  expect tasks.isolated(() => make_call(call, is_empty, [1.0], allowance)) fails tasks.StopReport {
    ..,
  }
}

test "a near search refuses a NaN" {
  sim.allow_panics(1)
  (call, is_empty) = (each(Call.all), each(true, false))
  expect tasks.isolated(
    () => make_call(call, is_empty, [1.0, 0.0 / 0.0], huge)
  ) fails tasks.StopReport { .. }
}
