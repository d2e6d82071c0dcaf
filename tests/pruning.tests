// A search that prunes nothing, or that never stops early, still gives the right answers. So these
// count the work that a call does, on maps that are made and searched as a caller would.
import random
import ../extremes { Extreme }
import ../keys { Ids, Signature, common_count }
import ../rivals
import ../search { first_batch }
import ../settrie { SetTrie }
import ./helpers { map_of, numbers, packages, permissions, power_set }

type Call = subsets | supersets | has_subset | has_superset

// Returns the number of matches. Every leaf goes through `add_to_batch` to be opened, whether the
// search walks to it or goes straight there.
fn matches(map: SetTrie<Int, ()>, call: Call, query: [Int], most_leaves: Int) -> Int {
  tested claim search.Walk.add_to_batch.calls.size <= most_leaves
  tested claim if result > 0 { search.Walk.add_to_batch called }

  match call {
    :subsets => map.subsets_of(query).count()
    :supersets => map.supersets_of(query).count()
    :has_subset => Int(map.has_subset_of(query))
    :has_superset => Int(map.has_superset_of(query))
  }
}

test "a search leaves out the branches that can't qualify" {
  // A leaf holds up to 64 keys, so these 4,096 fill at least 64 leaves.
  map = map_of(power_set(12))
  expect matches(map, :subsets, [2, 5, 7], 6) == 8
  expect matches(map, :supersets, [0, 1, 2, 3], 10) == 256
  expect matches(map, :supersets, [3, 12], 0) == 0
}

test "asking whether there's a match stops at the first" {
  expect first_batch <= 4  // A larger one would loosen the limits in this file.
  map = map_of(power_set(12))
  expect matches(map, :has_subset, numbers(12), first_batch) == 1
  expect matches(map, :has_superset, [], first_batch) == 1
  expect matches(map, :has_superset, [1], first_batch) == 1
}

test "a subset search opens only the leaves for the query's elements" {
  expect matches(map_of<Int>(List.filled_by(4000, n => [n])), :subsets, [17, 3000], 2) == 2
}

// Each element from 5,000 on is in 40 keys that are side by side. Those past the first 64 are rare.
fn stretches() -> SetTrie<Int, ()> { map_of<Int>(List.filled_by(4000, n => [n, 5000 + n / 40])) }

test "a superset search opens only the leaves that have its rare elements" {
  // It opens each of them twice: to see that there's a match, and to give the matches in order.
  map = stretches()
  expect matches(map, :supersets, [5090], 2 * 2) == 40
  expect matches(map, :supersets, [5080, 5090], 0) == 0
}

test "a superset search whose few leaves have no match opens each once" {
  // Neighboring keys share a leaf, so it has both elements although no key does.
  expect matches(stretches(), :supersets, [2000, 2001], 1) == 0
}

test "checking the few leaves that have a rare element stops at the first batch with a match" {
  // Some 150 leaves have it, which is under an eighth of them all. A batch there is up to 95.
  map = map_of<Int>(List.filled_by(48_000, n => if n >= 43_000 { [n, 100_000] } else { [n] }))
  expect matches(map, :has_superset, [100_000], 95 + first_batch) == 1
}

// Counts the minimal or the maximal keys. A pair that isn't ruled out in bulk goes to the judge.
fn extreme_count<T: Ordered + Copy + Owned>(
  map: SetTrie<T, ()>,
  extreme: Extreme,
  most_pairs: Int,
) -> Int {
  tested claim rivals.Judge.confirms.calls.size <= most_pairs

  if extreme is :minimal { map.minimal().size } else { map.maximal().size }
}

test "minimal and maximal don't compare every pair of keys that have nearly every element" {
  // Half of them lack two even elements, and half lack three odd ones. So none is inside another.
  var rng = random.new(1)
  map = map_of(List.filled_by(600, n => {
    lacked = rng.sample(numbers(75), 2 + n % 2).map(half => 2 * half + n % 2)
    numbers(150).filter(element => not lacked.has(element))
  }))

  expect extreme_count(map, each(Extreme.all), 10 * map.size) == map.size
}

test "minimal and maximal don't compare every pair of keys after a shared element is renamed" {
  var map = map_of(List.filled_by(300, packages))
  expect map.rename("base0", "core") == 300
  expect extreme_count(map, each(Extreme.all), map.size) == map.size
}

test "nor do they after each key is removed, and stored again with one more element" {
  var map = map_of(List.filled_by(300, packages))
  for host in 0..300 {
    map.remove(packages(host))
    map.put(packages(host) + ["core"], ())
  }

  expect extreme_count(map, each(Extreme.all), map.size) == map.size
}

// A rename or a removal is of one of the elements that every key has.
type Change = rename(u8) | add_to_each | remove_from_each(u8) | store_and_remove(u8)
type Changes = List<Change> where it.size <= 3

// Every key has 80 shared elements, and one or two of its own. Returns the map after the changes.
fn hosts_after(changes: [Change], own_come_first: Bool) -> SetTrie<Int, ()> {
  own = List.filled_by(12, host => numbers(1 + host % 2).map(n => 1000 + 2 * host + n))
  var shared = numbers(80), map = SetTrie<Int, ()>.new()
  if own_come_first { map.put(own.flatten(), ()) }
  for elements in own { map.put(shared + elements, ()) }
  map.remove(own.flatten())
  for n, change in changes {
    before = copy shared
    match change {
      :rename(at) => {
        map.rename(replace(edit shared[at % shared.size], -1 - n), -1 - n)
        continue
      }
      :add_to_each => shared.push(-1 - n)
      :remove_from_each(at) => _ = shared.remove(at % shared.size)
      :store_and_remove(count) => {
        map.put(numbers(count), ())
        map.remove(numbers(count))
        continue
      }
    }

    for elements in own {
      map.remove(before + elements)
      map.put(shared + elements, ())
    }
  }

  map
}

test "keys that each have an element of their own are never compared, whatever was done before" (
  changes: Changes,
  own_come_first: Bool,
) {
  map = hosts_after(changes, own_come_first)
  expect extreme_count(map, each(Extreme.all), 0) == 12
}

test "minimal and maximal don't compare every pair of keys whose elements come in bundles" {
  choices = numbers(1 << 9).filter(bits => bits.count_ones() == 4)
  map = map_of(choices.map(permissions))
  expect extreme_count(map, each(Extreme.all), map.size) == map.size
}

// Each of 16 roles gives up to 40 elements, which may be scattered among the others', and may be
// another role's too. The users have two to four roles each.
test "keys made of a few bundles take at most one comparison each, and rank as their bundles do" (
  seed: u64,
) {
  set_time_limit(120s)
  var rng = random.new(seed), elements = numbers(800)
  if rng.chance(0.5) { rng.shuffle(edit elements) }
  (everyones, overlap) = (elements[..rng.below(100)], rng.below(5))
  roles = List.filled_by(16, role => elements[100 + 40 * role..][..20 + rng.below(21) + overlap])
  users = List.filled_by(30, _ => rng.sample(roles, rng.between(2, 4)).map(role => role.list()))
  map = map_of(users.map(user => everyones.list() + user.flatten()))
  plain = map_of(users.map(user => user.map(role => role[overlap])))
  extreme = each(Extreme.all)
  expect extreme_count(map, extreme, map.size) == extreme_count(plain, extreme, map.size)
}

// An id is read by `at`, or else by `each`, which can't stop before the end of a key.
fn superset_count(map: SetTrie<Int, ()>, query: [Int], most_reads: Int) -> Int {
  tested claim Ids.at.calls.size <= most_reads
  tested claim Ids.each never called

  map.supersets_of(query).count()
}

test "a superset search doesn't read on in a long key that has passed an element of the query" {
  // The keys take turns with the numbers, so each of the others has passed 99 at its second
  // element.
  keys = numbers(100).map(n => numbers(300).map(turn => turn * 100 + n))
  map = map_of(keys)
  expect superset_count(map, keys[99], 300 + 2 * 99) == 1
}

// Two sets of rare ids below `limit`. The large one has every element of the small one but
// `lacked`.
data Pair { small: List<Int>, large: List<Int>, lacked: Int, limit: Size }

fn pair_for(seed: u64) -> Pair {
  var rng = random.new(seed)
  limit = 200 + rng.below(200)
  rare = numbers(limit).filter(n => n >= common_count)
  lacked = rare[rng.below(rare.size) / (1 + rng.below(50))]
  share = [0.02, 0.3, 0.9][rng.below(3)]
  small = rare.filter(n => n == lacked or rng.chance(share))
  Pair { small, large: rare.filter(n => n != lacked), lacked, limit }
}

// A plain merge reads both sets up to `lacked`, and a binary search takes a dozen reads for each
// id.
fn Pair.most_reads(self) -> Int {
  2 * (@lacked - common_count + 1) + 12 * @small.count(n => n <= @lacked)
}

// This is how `minimal` and `maximal` compare two keys.
fn is_confirmed(seed: u64) -> Bool {
  tested claim Ids.at.calls.size <= pair_for(seed).most_reads()
  tested claim Ids.each never called

  pair = pair_for(seed)
  var ids = Ids.new()
  keys = [pair.large, pair.small].map(key => {
    signature = Signature.of(key)
    rivals.Key { span: ids.add(key), common: signature.common, rare: signature.rare, row: 0 }
  })

  ranks = numbers(pair.limit).map(n => n + 1)
  rivals.Judge { keys, ids, ranks, is_for_minimal: true, trusts_masks: false }.confirms(0, 1)
}

test "comparing two sets stops at the first element that one of them lacks" (seed: u64) {
  expect not is_confirmed(seed)

  // Storing every number first gives each one itself as its id.
  pair = pair_for(seed)
  var map = map_of([numbers(pair.limit), pair.large])
  map.remove(numbers(pair.limit))
  expect superset_count(map, pair.small, pair.most_reads()) == 0
}
