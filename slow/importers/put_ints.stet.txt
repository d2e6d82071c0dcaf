// A claim that relies on one of the map's.
import me/settrie { SetTrie }

fn store(edit map: SetTrie<Int, Int>, key: [Int], value: Int) {
  claim map.get(key) == value

  map.put(key, value)
}

fn main() {
  var map = SetTrie<Int, Int>.new()
  store(edit map, [1, 2], 3)
  Console.print("{map.size}")  // Prints: 1
}
