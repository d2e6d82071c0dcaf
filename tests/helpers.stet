// Inputs that several tests use, and ways to read an answer. This isn't a .tests file, so that the
// scripts in test/ can import it too.
import ../settrie { Entry, SetTrie }

// An allowance that's more than any gap.
pub const huge = 1_000_000_000_000

// A value that can't be copied.
pub unique type Ticket { pub number: Int }

pub fn numbers(count: Size) -> List<Int> { List.filled_by(count, n => n) }

// Every subset of the numbers below `count`.
pub fn power_set(count: Size) -> List<List<Int>> {
  List.filled_by(1 << count, bits => numbers(count).filter(n => (bits >> n) & 1 == 1))
}

// A host has 100 packages that every host has, one of its own, and another if its number is even.
pub fn packages(host: Int) -> List<Text> {
  own: List<Text> = if host % 2 == 0 { ["host{host}", "extra{host}"] } else { ["host{host}"] }
  List.filled_by(100, n => "base{n}") + own
}

// Everyone has 0 to 199, and role r gives the 30 + 3r from 200 + 100r on. A role is one of 24 bits.
pub fn permissions(roles: Int) -> List<Int> {
  numbers(200) + numbers(24)
    .filter(role => (roles >> role) & 1 == 1)
    .flat_map(role => { numbers(30 + 3 * role).map(n => 200 + 100 * role + n) })
}

pub fn map_of<T: Ordered + Copy + Owned>(keys: [List<T>]) -> SetTrie<T, ()> {
  var map = SetTrie<T, ()>.new()
  for key in keys { map.put(key, ()) }
  map
}

pub fn recipes() -> SetTrie<Text, Text> {
  var map = SetTrie<Text, Text>.new()
  map.put(["butter", "egg"], "omelette")
  map.put(["egg", "flour", "milk"], "pancakes")
  map.put(["butter", "flour", "sugar"], "shortbread")
  map.put(["butter", "egg", "flour", "sugar"], "pound cake")
  map.put(["bread", "butter"], "toast")
  map
}

pub fn keys_of<T: Copy + Owned, V>(entries: [Entry<T, V>]) -> List<List<T>> {
  entries.map(entry => entry.key.list())
}

pub fn values_of<T, V: Copy + Owned>(entries: [Entry<T, V>]) -> List<V> {
  entries.map(entry => copy entry.value)
}

// Writes each entry as its key, and then its value.
pub fn written<T: Ordered + Copy + Owned + Shown>(map: SetTrie<T, Text>) -> Text {
  map.entries()
    .map(entry => "[{entry.key.map(element => "{element}").join(" ")}] {entry.value}")
    .join(", ")
}
