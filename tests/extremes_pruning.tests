// `minimal` and `maximal` would still give the right answers if they compared every pair of keys.
// So these count the pairs that a call compares.
import random
import ../extremes { Extreme }
import ../rivals
import ../settrie { SetTrie }
import ./helpers { map_of, numbers, packages, permissions }

// Counts the minimal or the maximal keys. A pair that isn't ruled out in bulk goes to the judge.
fn extreme_count<T: Ordered + Copy + Owned>(
  map: SetTrie<T, ()>,
  extreme: Extreme,
  most_pairs: Int,
) -> Int {
  tested claim rivals.Judge.confirms.calls.size <= most_pairs

  if extreme is :minimal { map.minimal().size } else { map.maximal().size }
}

test "minimal and maximal don't compare every pair of keys that have nearly every element" {
  // Half of them lack two even elements, and half lack three odd ones. So none is inside another.
  var rng = random.new(1)
  map = map_of(List.filled_by(600, n => {
    lacked = rng.sample(numbers(75), 2 + n % 2).map(half => 2 * half + n % 2)
    numbers(150).filter(element => not lacked.has(element))
  }))

  expect extreme_count(map, each(Extreme.all), 10 * map.size) == map.size
}

test "minimal and maximal don't compare every pair of keys after a shared element is renamed" {
  var map = map_of(List.filled_by(300, packages))
  expect map.rename("base0", "core") == 300
  expect extreme_count(map, each(Extreme.all), map.size) == map.size
}

test "minimal and maximal don't compare every pair of keys after each is stored again, enlarged" {
  var map = map_of(List.filled_by(300, packages))
  for host in 0..300 {
    map.remove(packages(host))
    map.put(packages(host) + ["core"], ())
  }

  expect extreme_count(map, each(Extreme.all), map.size) == map.size
}

// A rename or a removal is of one of the elements that every key has.
type Change = rename(u8) | add_to_each | remove_from_each(u8) | store_and_remove(u8)
type Changes = List<Change> where it.size <= 3

// Every key has 80 shared elements, and one or two of its own. Returns the map after the changes.
fn hosts_after(changes: [Change], own_come_first: Bool) -> SetTrie<Int, ()> {
  own = List.filled_by(12, host => numbers(1 + host % 2).map(n => 1000 + 2 * host + n))
  var shared = numbers(80), map = SetTrie<Int, ()>.new()
  if own_come_first { map.put(own.flatten(), ()) }
  for elements in own { map.put(shared + elements, ()) }
  map.remove(own.flatten())
  for n, change in changes {
    before = copy shared
    match change {
      :rename(at) => {
        map.rename(replace(edit shared[at % shared.size], -1 - n), -1 - n)
        continue
      }
      :add_to_each => shared.push(-1 - n)
      :remove_from_each(at) => _ = shared.remove(at % shared.size)
      :store_and_remove(count) => {
        map.put(numbers(count), ())
        map.remove(numbers(count))
        continue
      }
    }

    for elements in own {
      map.remove(before + elements)
      map.put(shared + elements, ())
    }
  }

  map
}

test "keys that each have an element of their own are never compared, whatever was done before" (
  changes: Changes,
  own_come_first: Bool,
) {
  map = hosts_after(changes, own_come_first)
  expect extreme_count(map, each(Extreme.all), 0) == 12
}

test "minimal and maximal don't compare every pair of keys whose elements come in bundles" {
  choices = numbers(1 << 9).filter(bits => bits.count_ones() == 4)
  map = map_of(choices.map(permissions))
  expect extreme_count(map, each(Extreme.all), map.size) == map.size
}

// Each of 16 roles gives up to 40 elements, which may be scattered among the others', and may be
// another role's too. The users have two to four roles each.
test "keys made of a few bundles take at most one comparison each, and rank as their bundles do" (
  seed: u64,
) {
  set_time_limit(120s)
  var rng = random.new(seed), elements = numbers(800)
  if rng.chance(0.5) { rng.shuffle(edit elements) }
  (everyones, overlap) = (elements[..rng.below(100)], rng.below(5))
  roles = List.filled_by(16, role => elements[100 + 40 * role..][..20 + rng.below(21) + overlap])
  users = List.filled_by(30, _ => rng.sample(roles, rng.between(2, 4)).map(role => role.list()))
  map = map_of(users.map(user => everyones.list() + user.flatten()))
  plain = map_of(users.map(user => user.map(role => role[overlap])))
  extreme = each(Extreme.all)
  expect extreme_count(map, extreme, map.size) == extreme_count(plain, extreme, map.size)
}
