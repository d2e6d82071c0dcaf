// Times the map on large inputs, beside a scan of a list of the same keys.
import random
import ../settrie { SetTrie }
import ./harness { sets, timed }

// Each set has from `least` to `most` elements, in ascending order, which are below `universe`.
fn random_sets(seed: u64, count: Size, universe: Size, least: Size, most: Size) -> List<List<Int>> {
  var rng = random.new(seed)
  sets(edit rng, count, least, most, (edit from) => from.below(universe)).map(set => set.sorted())
}

// Both lists are in ascending order.
fn is_subset(small: [Int], large: [Int]) -> Bool {
  var at = 0
  for element in small {
    while at < large.size and large[at] < element { at += 1 }
    if at == large.size or large[at] != element { return false }
  }

  true
}

fn run(title: Str, keys: [List<Int>], large: [List<Int>], small: [List<Int>]) {
  Console.print(title)
  var map = SetTrie<Int, Int>.new()
  timed("put each key", () => {
    for value, key in keys { map.put(key, value) }
    map.size
  })

  timed("get each key", () => keys.count(key => map.has(key)))
  stored = map.entries().map(entry => entry.key.list())
  timed("{large.size} subset searches", () => large.sum(query => map.subsets_of(query).count()))
  timed("  by a scan", () => large.sum(query => stored.count(key => is_subset(key, query))))
  timed("{small.size} superset searches", () => small.sum(query => map.supersets_of(query).count()))
  timed("  by a scan", () => small.sum(query => stored.count(key => is_subset(query, key))))
  timed("minimal keys", () => map.minimal().size)
  timed("maximal keys", () => map.maximal().size)
  timed("remove each key", () => keys.count(key => map.remove(key) is not none))
}

fn main() {
  run(
    "200,000 keys of 3 to 10 elements, out of 1,000",
    random_sets(1, 200_000, 1000, 3, 10),
    random_sets(2, 200, 1000, 50, 150),
    random_sets(3, 200, 1000, 2, 3),
  )

  run(
    "200,000 keys of 10 to 30 elements, out of 40",
    random_sets(4, 200_000, 40, 10, 30),
    random_sets(5, 200, 40, 20, 30),
    random_sets(6, 200, 40, 10, 20),
  )

  run(
    "200,000 keys of 1 or 2 elements, out of 1,000,000",
    random_sets(7, 200_000, 1_000_000, 1, 2),
    random_sets(8, 200, 1_000_000, 50, 150),
    random_sets(9, 200, 1_000_000, 1, 2),
  )
}
