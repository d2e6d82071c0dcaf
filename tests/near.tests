// The near searches, as a caller sees them.
import sim
import tasks
import ../settrie { SetTrie }

const huge = 1_000_000_000_000

fn recipes() -> SetTrie<Text, Text> {
  var map = SetTrie<Text, Text>.new()
  map.put(["butter", "egg"], "omelette")
  map.put(["egg", "flour", "milk"], "pancakes")
  map.put(["butter", "flour", "sugar"], "shortbread")
  map.put(["butter", "egg", "flour", "sugar"], "pound cake")
  map.put(["bread", "butter"], "toast")
  map
}

test "an element that no key has uses up one of the allowance, however often it's given" {
  leftovers: List<Text> = ["sugar", "egg", "saffron", "saffron"]
  expect not recipes().has_near_superset_of(leftovers, 0)
  expect recipes().has_near_superset_of(leftovers, 1)
}

test "nothing in an empty map is near" {
  (map, query, allowance) = (SetTrie<Int, Text>.new(), each(List<Int>(), [1]), each(0, huge))
  expect not map.has_near_subset_of(query, allowance)
  expect not map.has_near_superset_of(query, allowance)
}

type Call = has_subset | has_superset

fn make_call(call: Call, is_empty: Bool, query: [F64], allowance: Int) {
  var map = SetTrie<F64, Int>.new()
  if not is_empty { map.put([1.0], 1) }
  match call {
    :has_subset => _ = map.has_near_subset_of(query, allowance)
    :has_superset => _ = map.has_near_superset_of(query, allowance)
  }
}

test "a negative allowance is refused" {
  sim.allow_panics(1)
  (call, is_empty, allowance) = (each(Call.all), each(true, false), each(-1, Int.min_value()))
  make_call(call, is_empty, [1.0], 0)
  expect tasks.isolated(() => make_call(call, is_empty, [1.0], allowance)) fails tasks.StopReport {
    ..,
  }
}

test "a near search refuses a NaN" {
  sim.allow_panics(1)
  (call, is_empty) = (each(Call.all), each(true, false))
  expect tasks.isolated(
    () => make_call(call, is_empty, [1.0, 0.0 / 0.0], huge)
  ) fails tasks.StopReport { .. }
}
