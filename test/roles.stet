// Times `minimal` and `maximal` on users whose permissions come from their roles, beside a caller's
// own loop of searches. Neither may take longer than that loop.
import random
import ../settrie { Entry, SetTrie }

data WrongAnswer { about: Text }
data TooSlow { about: Text, taken: Duration, searching: Duration }

fn numbers(count: Size) -> List<Int> { List.filled_by(count, n => n) }

// Everyone has 0 to 199, and role r gives the 30 + 3r from 200 + 100r on. A role is a bit.
fn permissions(roles: Int) -> List<Int> {
  numbers(200) + numbers(24)
    .filter(role => (roles >> role) & 1 == 1)
    .flat_map(role => { numbers(30 + 3 * role).map(n => 200 + 100 * role + n) })
}

fn choices(count: Int) -> List<Int> {
  var chosen = List<Int>()
  for roles in 0..1 << 24 {
    if roles.count_ones() == count { chosen.push(roles) }
  }

  chosen
}

// A key's value is its roles.
fn users(all_roles: [Int]) -> SetTrie<Int, Int> {
  var map = SetTrie<Int, Int>.new()
  for roles in all_roles { map.put(permissions(roles), roles) }
  map
}

fn values_of(entries: [Entry<Int, Int>]) -> List<Int> {
  entries.map(entry => Int(entry.value)).sorted()
}

// The values that are expected are in ascending order.
fn race(about: Str, map: SetTrie<Int, Int>, minimal: [Int], maximal: [Int]) {
  start = Clock.monotonic()
  alone = map.entries().list().filter(entry => map.subsets_of(entry.key).count() == 1)
  searching = Clock.monotonic() - start
  if values_of(alone) != minimal { fail WrongAnswer { about } }

  for is_minimal in [true, false] {
    called = Clock.monotonic()
    found = if is_minimal { map.minimal() } else { map.maximal() }
    taken = Clock.monotonic() - called
    if values_of(found) != if is_minimal { minimal } else { maximal } { fail WrongAnswer { about } }
    if taken > searching { fail TooSlow { about, taken, searching } }
  }
}

fn main() {
  (four, five) = (choices(4), choices(5))
  if four.size != 10_626 or five.size != 42_504 { fail WrongAnswer { about: "the choices" } }
  var map = users(five)
  race("five roles", map, five, five)

  // Each permission also gets a key of its own, so that no two are in just the same keys.
  all = permissions((1 << 24) - 1)
  for permission in all { map.put([-1, permission], -1) }
  values = all.map(_ => -1) + five
  race("broken bundles", map, values, values)

  var shuffled = four + five, rng = random.new(1)
  rng.shuffle(edit shuffled)
  race("four or five roles", users(shuffled), four, five)
}
