// A comparison of two sets would still be right if it read on once its answer was known. So these
// count the ids that one reads.
import random
import ../keys { Ids, common_count }
import ../rivals { Address, Judge, Key }
import ../settrie { SetTrie }
import ./helpers { map_of, numbers }

// An id is read by `at`, or else by `each`, which can't stop before the end of a key.
fn superset_count(map: SetTrie<Int, ()>, query: [Int], most_reads: Int) -> Int {
  tested claim Ids.at.calls.size <= most_reads
  tested claim Ids.each never called

  map.supersets_of(query).count()
}

test "a superset search doesn't read on in a long key that has passed an element of the query" {
  // The keys take turns with the numbers, so each of the others has passed 99 at its second
  // element.
  keys = numbers(100).map(n => numbers(300).map(turn => turn * 100 + n))
  map = map_of(keys)
  expect superset_count(map, keys[99], 300 + 2 * 99) == 1
}

// Two sets of rare ids below `limit`. The large one has every element of the small one but
// `lacked`.
data Pair { small: List<Int>, large: List<Int>, lacked: Int, limit: Size }

fn pair_for(seed: u64) -> Pair {
  var rng = random.new(seed)
  limit = 200 + rng.below(200)
  rare = numbers(limit).filter(n => n >= common_count)
  lacked = rare[rng.below(rare.size) / (1 + rng.below(50))]
  share = [0.02, 0.3, 0.9][rng.below(3)]
  small = rare.filter(n => n == lacked or rng.chance(share))
  Pair { small, large: rare.filter(n => n != lacked), lacked, limit }
}

// A plain merge reads both sets up to `lacked`, and a binary search takes a dozen reads for each
// id.
fn Pair.most_reads(self) -> Int {
  2 * (@lacked - common_count + 1) + 12 * @small.count(n => n <= @lacked)
}

// This is how `minimal` and `maximal` compare two keys.
fn is_confirmed(seed: u64) -> Bool {
  tested claim Ids.at.calls.size <= pair_for(seed).most_reads()
  tested claim Ids.each never called

  pair = pair_for(seed)
  var ids = Ids.new()
  keys = [pair.large, pair.small].map(key => Key.add_to(edit ids, key, Address.new(0, 0)))
  ranks = numbers(pair.limit).map(n => n + 1)
  Judge { keys, ids, ranks, is_for_minimal: true, trusts_masks: false }.confirms(0, 1)
}

test "comparing two sets stops at the first element that one of them lacks" (seed: u64) {
  expect not is_confirmed(seed)

  // Storing every number first gives each one itself as its id.
  pair = pair_for(seed)
  var map = map_of([numbers(pair.limit), pair.large])
  map.remove(numbers(pair.limit))
  expect superset_count(map, pair.small, pair.most_reads()) == 0
}
