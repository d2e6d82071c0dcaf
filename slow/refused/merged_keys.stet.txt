// A rename can fail, and it's the user's claim that's blamed for saying otherwise.
import me/settrie { SetTrie }

fn substitute(edit map: SetTrie<Int, Int>) {
  claim succeeds  // Refused

  map.rename(1, 2)
}

fn main() {
  var map = SetTrie<Int, Int>.new()
  map.put([1], 3)
  substitute(edit map)
}
