// A search that prunes nothing still gives the right answers, so these count the keys in the leaves
// that it opens.
import ./tests/helpers { numbers, power_set }

data Index { dictionary: Dictionary<Int>, trie: Trie<()>, elements: List<Int> }

// With only two keys in a leaf, nearly all of the pruning is left to the forks.
fn index_of(keys: [List<Int>]) -> Index {
  var index = Index { dictionary: Dictionary.new(), trie: Trie.new(2), elements: [] }
  for key in keys {
    ids = index.dictionary.add_all(key)
    _ = index.trie.put(ids, (), index.dictionary.ranks)
    index.elements.extend(key)
  }

  index
}

fn Index.search(self, goal: Goal, query: [Int]) -> Search<Int, ()> {
  from self

  Search.new(@trie, @elements, @dictionary, goal, query)
}

// Counts the keys in the leaves that the walk has yet to open.
fn Walk.count_unopened(self) -> Int {
  var walk = copy self, count = 0
  while not walk.pending.is_empty() {
    walk.batch.clear()
    walk.fill_batch()
    count += walk.batch.sum(opened => Int(walk.trie.leaves[opened.leaf].rows.size))
  }

  count
}

fn Index.count_opened(self, goal: Goal, query: [Int]) -> Int {
  @search(goal, query).walk.count_unopened()
}

test "a subset search takes only the branches for the query's elements" {
  expect index_of(power_set(10)).count_opened(:subsets, [2, 5, 7]) == 8
}

test "a subset search opens only the leaves for the query's elements" {
  expect index_of(List.filled_by(2000, n => [n])).count_opened(:subsets, [17, 1000]) == 2
}

test "a superset search takes no branch that has gone past an element that it needs" {
  // It opens {}, {0}, {0, 1} and the 128 matches.
  expect index_of(power_set(10)).count_opened(:supersets, [0, 1, 2]) == 3 + 128
}

test "a superset search for an element that no key has opens nothing" {
  expect index_of(power_set(10).filter(key => not key.has(9))).count_opened(:supersets, [9]) == 0
}

test "a search leaves the rest of the trie alone once it has a match" {
  index = index_of(power_set(10).filter(key => key.size == 5))
  var search = if each(true, false) {
    index.search(:supersets, [])
  } else {
    index.search(:subsets, numbers(10))
  }

  expect (try search.next()).key == [0, 1, 2, 3, 4]

  unopened = index.trie.leaves_in_order(proof_only(index.dictionary.ranks))[first_batch..]
    .map(leaf => index.trie.leaves[leaf].rows.size)
  expect search.walk.count_unopened() == unopened.sum(size => Int(size))
}

test "a superset search opens only the leaves that have its rare elements" {
  index = index_of(List.filled_by(1000, n => [n, 1000 + n % 100]))
  expect index.count_opened(:supersets, [1050]) == 10
  expect index.count_opened(:supersets, [1050, 1070]) == 0
}
