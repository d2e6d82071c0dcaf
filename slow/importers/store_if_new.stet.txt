// A claim that has nothing to do with the map, on a function that uses one.
import me/settrie { SetTrie }

fn store_if_new(edit map: SetTrie<Text, Int>, key: [Text]) -> Int {
  claim result == 0 or result == 1

  if map.has_subset_of(key) { return 0 }
  map.put(key, 1)
  1
}

fn main() {
  var map = SetTrie<Text, Int>.new()
  Console.print("{store_if_new(edit map, ["a", "b"])}")  // Prints: 1
}
