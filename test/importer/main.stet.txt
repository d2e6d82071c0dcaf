// The program that test/importer.sh releases. It makes every call from generic code, with each kind
// of element and value that the README allows.
import me/settrie { SetTrie }

data WrongAnswer { about: Text }

data Version { major: Int, minor: Int }
Version is Ordered

unique type Ticket { number: Int }

// `a` comes before `b`.
fn try_every_call<T: Ordered + Copy + Owned, V>(about: Str, a: T, b: T, make: fn(Int) -> V) {
  var map = SetTrie<T, V>.new()
  _ = map.put([a], make(1))
  _ = map.put([b, a, b], make(2))
  var sizes = List<Int>()
  for entry in map.entries() { sizes.push(entry.key.size) }
  is_right = sizes == [1, 2]
    and map.get([a, b]) is not none
    and not map.has([b])
    and map.subsets_of([a]).count() == 1
    and map.supersets_of([a]).count() == 2
    and map.has_superset_of([b])
    and not map.has_subset_of([b])
    and map.near_subsets_of([a], 1).map(found => found.gap.size) == [0, 1]
    and map.near_supersets_of([b], 1).map(found => found.key.size) == [2, 1]
    and map.has_near_subset_of([b], 1)
    and map.has_near_superset_of([b], 0)
    and map.minimal().map(entry => entry.key.size) == [1]
    and map.maximal().map(entry => entry.key.size) == [2]
    and map.remove([a]) is not none
    and map.rename(a, b) == 1
    and map.has([b])
    and map.size == 1
  if not is_right { fail WrongAnswer { about } }
}

fn main() {
  try_every_call<F64, F64>("floats", -0.0, 1.5, n => F64(n))
  try_every_call<Text, Text>("texts", "egg", "milk", n => "{n}")
  try_every_call<(Int, Text), ()>("tuples", (1, "b"), (2, "a"), _ => ())
  try_every_call<Version, Ticket>(
    "records, and values that can't be copied",
    Version { major: 1, minor: 9 },
    Version { major: 2, minor: 0 },
    number => Ticket { number },
  )
}
