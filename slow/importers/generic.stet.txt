// A claim on a generic function, for floats, tuples and values that can't be copied.
import me/settrie { SetTrie }

unique type Ticket { number: Int }

fn store_if_new<T: Ordered + Copy + Owned, V>(
  edit map: SetTrie<T, V>,
  key: [T],
  take value: V,
) -> Int {
  claim result == 0 or result == 1

  if map.has_subset_of(key) { return 0 }
  _ = map.put(key, value)
  1
}

fn main() {
  var floats = SetTrie<F64, F64>.new(), tickets = SetTrie<(Int, Text), Ticket>.new()
  Console.print("{store_if_new(edit floats, [0.5, 1.5], 2.5)}")                    // Prints: 1
  Console.print("{store_if_new(edit tickets, [(1, "a")], Ticket { number: 7 })}")  // Prints: 1
}
