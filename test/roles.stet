// Times `minimal` and `maximal` on users whose permissions come from their roles, beside a caller's
// own loop of searches. Neither may take longer than that loop.
import random
import ../settrie { SetTrie }
import ../tests/helpers { permissions, values_of }
import ./checks { check }

data TooSlow { about: Text, taken: Duration, searching: Duration }

fn choices(count: Int) -> List<Int> {
  var chosen = List<Int>()
  for roles in 0..1 << 24 {
    if roles.count_ones() == count { chosen.push(roles) }
  }

  chosen
}

// A key's value is its roles.
fn users(all_roles: [Int]) -> SetTrie<Int, Int> {
  var map = SetTrie<Int, Int>.new()
  for roles in all_roles { map.put(permissions(roles), roles) }
  map
}

// The values that are expected are in ascending order.
fn race(about: Str, map: SetTrie<Int, Int>, minimal: [Int], maximal: [Int]) {
  start = Clock.monotonic()
  alone = map.entries().list().filter(entry => map.subsets_of(entry.key).count() == 1)
  searching = Clock.monotonic() - start
  check(about, values_of(alone).sorted() == minimal)

  for is_minimal in [true, false] {
    called = Clock.monotonic()
    found = if is_minimal { map.minimal() } else { map.maximal() }
    taken = Clock.monotonic() - called
    check(about, values_of(found).sorted() == if is_minimal { minimal } else { maximal })
    if taken > searching { fail TooSlow { about, taken, searching } }
  }
}

fn main() {
  (four, five) = (choices(4), choices(5))
  check("the choices", four.size == 10_626 and five.size == 42_504)
  var map = users(five)
  race("five roles", map, five, five)

  // Each permission also gets a key of its own, so that no two are in just the same keys.
  all = permissions((1 << 24) - 1)
  for permission in all { map.put([-1, permission], -1) }
  values = all.map(_ => -1) + five
  race("broken bundles", map, values, values)

  var shuffled = four + five, rng = random.new(1)
  rng.shuffle(edit shuffled)
  race("four or five roles", users(shuffled), four, five)
}
