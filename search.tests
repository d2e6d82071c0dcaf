// A search that prunes nothing still gives the right answers, so these count the nodes it visits.

// With one bucket for every element, only the labels and the sizes can prune.
fn one_bucket() -> Buckets<Int> { Buckets.new([]) }

fn trie_of(keys: [List<Int>]) -> Node<Int, ()> {
  var root = Node<Int, ()>.root()
  for key in keys { _ = root.put(key, (), one_bucket(), 32) }
  root
}

fn count_visits(
  root: Node<Int, ()>,
  goal: Goal,
  query: [Int],
  buckets: Buckets<Int> = one_bucket(),
) -> Int {
  var search = Search.new(root, buckets, goal, query), count = 0
  while search.pending.pop() is some(visit) {
    _ = search.enter(visit)
    count += 1
  }

  count
}

fn numbers(from: Int, to: Int) -> List<Int> { List.filled_by(to - from, n => from + n) }

// The 1,024 subsets of 0 to 9, each of which has a node.
fn power_set() -> List<List<Int>> {
  List.filled_by(1024, bits => numbers(0, 10).filter(n => (bits >> n) & 1 == 1))
}

test "a subset search takes only the branches for the query's elements" {
  expect count_visits(trie_of(power_set()), :subsets, [2, 5, 7]) == 8
}

test "a subset search opens only the groups for the query's elements" {
  root = trie_of(List.filled_by(10_000, n => [n]))

  // It visits the root, and then three levels of groups and a leaf for each element.
  expect count_visits(root, :subsets, [17, 5000]) == 9
}

test "a superset search takes no branch that has gone past an element that it needs" {
  // It visits the root, {0}, {0, 1} and the 128 matches.
  expect count_visits(trie_of(power_set()), :supersets, [0, 1, 2]) == 3 + 128
}

test "a search passes by keys that are all too large, or all too small" {
  root = trie_of(power_set().filter(key => key.size == 5))
  expect count_visits(root, :subsets, [0, 1, 2, 3]) == 1
  expect count_visits(root, :supersets, numbers(4, 10)) == 1
}

test "a search leaves the rest of the trie alone once it has a match" {
  root = trie_of(power_set().filter(key => key.size == 5))
  var search = Search.new(root, one_bucket(), :subsets, numbers(0, 10))
  expect (try search.next()).key == [0, 1, 2, 3, 4]

  // The other five branches of each of the five nodes above that key are still unopened.
  expect search.pending.size == 25
}

test "a superset search passes by keys that have nothing in a bucket that it needs" {
  var root = trie_of(power_set().filter(key => not key.has(9)))
  expect count_visits(root, :supersets, [9]) == 512

  buckets = Buckets.new(numbers(0, 10))
  root.summarize_all(buckets)
  expect count_visits(root, :supersets, [9], buckets) == 1
}

test "a subset search passes by keys that all have something in a bucket that it lacks" {
  var root = trie_of(power_set().filter(key => key.has(9)))
  expect count_visits(root, :subsets, numbers(0, 9)) == 511  // One key is too large.

  buckets = Buckets.new(numbers(0, 10))
  root.summarize_all(buckets)
  expect count_visits(root, :subsets, numbers(0, 9), buckets) == 1
}
