// A near search that prunes nothing, or that finds every match before it gives the first, still
// gives the right answers. So these count the work that a call does.
import ../keys { Ids }
import ../near_walk { NearWalk }
import ../queries { Goal }
import ../settrie { SetTrie }
import ./helpers { huge, map_of, numbers, power_set }

// A search that's left once it has given `wanted` matches.
data Ask { goal: Goal, query: List<Int>, allowance: Int, wanted: Int = huge }

fn count_matches(map: SetTrie<Int, ()>, ask: Ask) -> Int {
  var count = 0
  var search = match ask.goal {
    :subsets => map.near_subsets_of(ask.query, ask.allowance)
    :supersets => map.near_supersets_of(ask.query, ask.allowance)
  }

  while count < ask.wanted and search.next() is not none { count += 1 }
  count
}

fn count_opening(most_leaves: Int, map: SetTrie<Int, ()>, ask: Ask) -> Int {
  tested claim NearWalk.open.calls.size <= most_leaves
  tested claim if result > 0 { NearWalk.open called }

  count_matches(map, ask)
}

test "a near search leaves out the branches that can't qualify" {
  // These 4,096 keys are in 96 leaves.
  map = map_of(power_set(12))
  expect count_opening(15, map, Ask { goal: :subsets, query: [7], allowance: 1 }) == 2 * 12
  expect count_opening(30, map, Ask { goal: :supersets, query: numbers(6), allowance: 1 }) == 7 * 64
  expect count_opening(0, map, Ask { goal: :supersets, query: [3, 12, 13], allowance: 1 }) == 0
}

test "a near search passes by the leaves whose keys all go on with an element too many" {
  map = map_of<Int>(List.filled_by(4000, n => [n]))
  expect count_opening(2, map, Ask { goal: :subsets, query: [17, 3000], allowance: 0 }) == 2
}

test "the nearest matches cost no more with a huge allowance" {
  map = map_of(power_set(12))
  allowance = each(1, huge)
  expect count_opening(11, map, Ask { goal: :subsets, query: [7], allowance, wanted: 10 }) == 10
  expect count_opening(18, map, Ask { goal: :supersets, query: numbers(12), allowance, wanted: 10 })
    == 10
}

fn count_walking(most_walks: Int, map: SetTrie<Int, ()>, ask: Ask) -> Int {
  tested claim 1 + NearWalk.start_again.calls.size <= most_walks

  count_matches(map, ask)
}

test "a huge allowance stops at the farthest key" {
  map = map_of(numbers(100).map(n => numbers(12).map(shared => 100 + shared) + [n]))
  ask = Ask { goal: :supersets, query: [], allowance: huge }
  expect count_walking(1, map, ask) == 100
}

test "a near search doesn't walk the trie for each of many sizes of gap" {
  map = map_of(numbers(100).map(size => numbers(size)))
  ask = Ask { goal: each(Goal.all), query: numbers(50), allowance: each(99, huge) }
  expect count_walking(10, map, ask) == 100
}

fn has_near_in_one_leaf(map: SetTrie<Int, ()>, goal: Goal, query: [Int], allowance: Int) -> Bool {
  tested claim NearWalk.open.calls.size == 1

  match goal {
    :subsets => map.has_near_subset_of(query, allowance)
    :supersets => map.has_near_superset_of(query, allowance)
  }
}

test "asking whether there's a near match stops at the first, however far it is" {
  map = map_of<Int>(List.filled_by(4000, n => [n, n + 1]))
  expect has_near_in_one_leaf(map, each(Goal.all), [3000, 3001], each(2, huge))
}

fn count_reading(most_ids: Int, map: SetTrie<Int, ()>, ask: Ask) -> Int {
  tested claim Ids.at.calls.size <= most_ids
  tested claim Ids.each never called

  count_matches(map, ask)
}

test "a near search reads few of the keys that their signatures rule out" {
  // With only common ids, it reads each match once for each size of gap from its own on.
  ask = Ask { goal: :subsets, query: [7], allowance: 1 }
  expect count_reading(2 * 1 + 11 * 3, map_of(power_set(12)), ask) == 2 * 12

  // Nearly all of these 3,000 ids are rare.
  map = map_of<Int>(List.filled_by(1000, n => [n, 1000 + n, 2000 + n]))
  expect count_reading(30, map, Ask {
    goal: each(Goal.all),
    query: [500, 1500, 2501],
    allowance: 1,
  }) == 1
}

test "a near search doesn't read on in a long key that's already too far" {
  // The keys take turns with the numbers, so none has an element of another.
  keys = numbers(50).map(n => numbers(300).map(turn => turn * 50 + n))
  map = map_of(keys)
  ask = Ask { goal: each(Goal.all), query: keys[49], allowance: 1 }
  expect count_reading(2 * (300 + 3 * 49), map, ask) == 1
}

test "a near search looks a short query up in a long key" {
  map = map_of(List.filled_by(2, n => numbers(2000 + n)))
  expect count_reading(200, map, Ask { goal: :supersets, query: [1999, 2000], allowance: 1 }) == 2
}
