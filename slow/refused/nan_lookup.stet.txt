// Looking up a NaN panics, and it's the user's claim that's blamed for saying otherwise.
import me/settrie { SetTrie }

fn is_stored(map: SetTrie<F64, F64>, key: [F64]) -> Bool {
  claim never panics  // Refused

  map.has(key)
}

fn main() { Console.print("{is_stored(SetTrie.new(), [0.5])}") }
