// A false claim is refused, and no claim of the package's is blamed with it.
import me/settrie { SetTrie }

fn store(edit map: SetTrie<Int, Int>, key: [Int], value: Int) {
  claim map.get(key) is none  // Refused

  map.put(key, value)
}

fn main() {
  var map = SetTrie<Int, Int>.new()
  store(edit map, [1, 2], 3)
  Console.print("{map.size}")
}
