// A false claim about a near search is refused, and no claim of the package's is blamed with it.
import me/settrie { SetTrie }

fn is_near(map: SetTrie<Int, Int>, query: [Int]) -> Bool {
  claim result == (map.size > 0)  // Refused

  map.has_near_subset_of(query, 1)
}

fn main() {
  var map = SetTrie<Int, Int>.new()
  map.put([1, 2], 3)
  Console.print("{is_near(map, [])}")
}
