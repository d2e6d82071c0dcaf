// A search that prunes nothing, or that never stops early, still gives the right answers. So these
// count the work that a call does, on maps that are made and searched as a caller would.
import ../search { first_batch }
import ../settrie { SetTrie }
import ./helpers { map_of, numbers, power_set }

type Call = subsets | supersets | has_subset | has_superset

// Returns the number of matches. Every leaf goes through `add_to_batch` to be opened, whether the
// search walks to it or goes straight there.
fn matches(map: SetTrie<Int, ()>, call: Call, query: [Int], most_leaves: Int) -> Int {
  tested claim search.Walk.add_to_batch.calls.size <= most_leaves
  tested claim if result > 0 { search.Walk.add_to_batch called }

  match call {
    :subsets => map.subsets_of(query).count()
    :supersets => map.supersets_of(query).count()
    :has_subset => Int(map.has_subset_of(query))
    :has_superset => Int(map.has_superset_of(query))
  }
}

test "a search leaves out the branches that can't qualify" {
  // A leaf holds up to 64 keys, so these 4,096 fill at least 64 leaves.
  map = map_of(power_set(12))
  expect matches(map, :subsets, [2, 5, 7], 6) == 8
  expect matches(map, :supersets, [0, 1, 2, 3], 10) == 256
  expect matches(map, :supersets, [3, 12], 0) == 0
}

test "asking whether there's a match stops at the first" {
  expect first_batch <= 4  // A larger one would loosen the limits in this file.
  map = map_of(power_set(12))
  expect matches(map, :has_subset, numbers(12), first_batch) == 1
  expect matches(map, :has_superset, [], first_batch) == 1
  expect matches(map, :has_superset, [1], first_batch) == 1
}

test "a subset search opens only the leaves for the query's elements" {
  expect matches(map_of<Int>(List.filled_by(4000, n => [n])), :subsets, [17, 3000], 2) == 2
}

// Each element from 5,000 on is in 40 keys that are side by side. Those past the first 64 are rare.
fn stretches() -> SetTrie<Int, ()> { map_of<Int>(List.filled_by(4000, n => [n, 5000 + n / 40])) }

test "a superset search opens only the leaves that have its rare elements" {
  // It opens each of them twice: to see that there's a match, and to give the matches in order.
  map = stretches()
  expect matches(map, :supersets, [5090], 2 * 2) == 40
  expect matches(map, :supersets, [5080, 5090], 0) == 0
}

test "a superset search whose few leaves have no match opens each once" {
  // Neighboring keys share a leaf, so it has both elements although no key does.
  expect matches(stretches(), :supersets, [2000, 2001], 1) == 0
}

test "checking the few leaves that have a rare element stops at the first batch with a match" {
  // Some 150 leaves have it, which is under an eighth of them all. A batch there is up to 95.
  map = map_of<Int>(List.filled_by(48_000, n => if n >= 43_000 { [n, 100_000] } else { [n] }))
  expect matches(map, :has_superset, [100_000], 95 + first_batch) == 1
}

fn rename_by_one_search(edit map: SetTrie<Int, ()>, old_name: Int, new_name: Int) -> Int {
  tested claim search.Search.new.calls.size == 1

  map.rename(old_name, new_name)
}

test "a rename searches for the old name once" {
  var map = map_of(power_set(6))
  expect rename_by_one_search(edit map, 5, 6) == 32
}
