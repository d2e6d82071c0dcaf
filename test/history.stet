// Times large maps that have the same entries, but came by them in different ways. A wrong layout
// gives no wrong answer, and only shows at this size.
import ../settrie { SetTrie }
import ../tests/helpers { keys_of, packages, values_of }
import ./checks { check }

const host_count = 100_000

data TooSlow { about: Text, taken: Duration, usual: Duration }

// This allows for a busy machine. The faults that it's for take fifty times as long.
fn check_time(about: Str, taken: Duration, usual: Duration) {
  if taken > usual * 4 + 2s { fail TooSlow { about, taken, usual } }
}

fn order(n: Int) -> List<Text> { ["order{n.zero_pad(7)}", "paid"] }

fn staff_and_orders(staff: Size, orders: Size, is_staff_first: Bool) -> SetTrie<Text, Int> {
  var map = SetTrie<Text, Int>.new()
  for is_staff in [is_staff_first, not is_staff_first] {
    if is_staff {
      for n in 0..staff { map.put(["staff", "team{n}"], n) }
    } else {
      for n in 0..orders { map.put(order(n), n) }
    }
  }

  map
}

fn time_removal(staff: Size, orders: Size, is_staff_first: Bool) -> Duration {
  start = Clock.monotonic()
  var map = staff_and_orders(staff, orders, is_staff_first)
  check("orders: size", map.size == staff + orders)
  found = map.supersets_of(["order0000007"]).list()
  check("orders: search", keys_of(found) == [["order0000007", "paid"]] and found[0].value == 7)
  for n in 0..orders { map.remove(order(n)) }
  check("orders: size after removal", map.size == staff)
  first = keys_of(map.entries().list()[..3])
  check("orders: entries", first == [["staff", "team0"], ["staff", "team1"], ["staff", "team10"]])
  Clock.monotonic() - start
}

fn time_rename(is_staff_first: Bool) -> Duration {
  start = Clock.monotonic()
  var map = staff_and_orders(63, 1_000_000, is_staff_first)
  check("orders: rename", map.rename("paid", "settled") == 1_000_000)
  check("orders: old name", not map.has_superset_of(["paid"]))
  check("orders: new name", map.get(["order0999999", "settled"]) == 999_999)
  Clock.monotonic() - start
}

fn hosts() -> SetTrie<Text, Int> {
  var map = SetTrie<Text, Int>.new()
  for n in 0..host_count { map.put(packages(n), n) }
  map
}

fn time_extremes(map: SetTrie<Text, Int>) -> Duration {
  start = Clock.monotonic()
  check("hosts: extremes", map.minimal().size == host_count and map.maximal().size == host_count)
  Clock.monotonic() - start
}

fn rename_a_package() {
  var map = hosts()
  usual = time_extremes(map)
  check("hosts: rename", map.rename("base0", "core") == host_count)
  check_time("extremes after a rename", time_extremes(map), usual)

  map.put(packages(0)[1..100] + ["core"], -1)
  check("hosts: minimal", values_of(map.minimal()) == [-1])
  maximal = map.maximal()
  check("hosts: maximal", maximal.size == host_count and maximal.all(entry => entry.value >= 0))
}

fn store_each_host_again() {
  var map = hosts()
  usual = time_extremes(map)
  for n in 0..host_count {
    map.remove(packages(n))
    map.put(packages(n) + ["core"], n)
  }

  check_time("extremes after storing again", time_extremes(map), usual)
}

fn main() {
  for (staff, orders) in [(63, 1_000_000), (60, 250_000)] {
    usual = time_removal(staff, orders, false)
    check_time("removing orders", time_removal(staff, orders, true), usual)
  }

  check_time("renaming in orders", time_rename(true), time_rename(false))
  rename_a_package()
  store_each_host_again()
}
