// Claims on functions that search a map whose values are empty.
import me/settrie { SetTrie }

fn is_covered(map: SetTrie<Int, ()>, query: [Int]) -> Bool {
  claim if result { map.contents().size > 0 }

  map.has_subset_of(query)
}

fn count_supersets(map: SetTrie<Int, ()>, query: [Int]) -> Int {
  claim 0 <= result <= 10

  var count = 0
  for _ in map.supersets_of(query) {
    count += 1
    if count == 10 { break }
  }

  count
}

fn count_extremes(map: SetTrie<Int, ()>) -> Int {
  claim result >= 0

  map.minimal().size + map.maximal().size
}

fn main() {
  var map = SetTrie<Int, ()>.new()
  map.put([1], ())
  map.put([1, 2], ())
  map.put([3], ())
  Console.print("{is_covered(map, [1, 4])}")    // Prints: true
  Console.print("{count_supersets(map, [1])}")  // Prints: 2
  Console.print("{count_extremes(map)}")        // Prints: 4
}
