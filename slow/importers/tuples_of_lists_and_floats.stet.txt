// A claim that says nothing about the elements, whose types are within README.md's limits.
import me/settrie { SetTrie }

fn count<T: Ordered + Copy + Owned>(map: SetTrie<T, Int>) -> Int {
  claim result >= 0

  map.size
}

fn try_key<T: Ordered + Copy + Owned>(key: [T]) {
  var map = SetTrie<T, Int>.new()
  map.put(key, 7)
  Console.print("{count(map)} {map.has(key)}")
}

fn main() {
  try_key<(List<Text>, F64)>([(["tea", "green"], 0.5)])  // Prints: 1 true
  try_key<(F64, List<Int>)>([(0.5, [1, 2])])  // Prints: 1 true
}
