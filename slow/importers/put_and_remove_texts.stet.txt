// Claims that rely on the map's, for types that own memory.
import me/settrie { SetTrie }

fn store(edit map: SetTrie<Text, Text>, key: [Text], value: Text) {
  claim map.has(key)

  map.put(key, value)
}

fn forget(edit map: SetTrie<Text, Text>, key: [Text]) {
  claim not map.has(key)

  map.remove(key)
}

fn main() {
  var map = SetTrie<Text, Text>.new()
  store(edit map, ["egg", "butter"], "omelette")
  store(edit map, ["egg"], "boiled egg")
  forget(edit map, ["butter", "egg"])
  Console.print("{map.size}")  // Prints: 1
}
