// Tries the elements on each side of a limit in the layout. Elements get their ids in the order
// that they come, so here an element is its own id.
import ../settrie { SetTrie }
import ../tests/helpers { keys_of, numbers }
import ./checks { WrongAnswer }

// Stores each number up to `last` by itself, except `last`, which is paired with 0.
fn try_last_id(last: Int) {
  var map = SetTrie<Int, ()>.new()
  for n in 0..last { map.put([n], ()) }
  map.put([0, last], ())

  others = numbers(min(last, 1000))
  if keys_of(map.subsets_of(others).list()) != others.map(n => [n].list()) {
    fail WrongAnswer { about: "subsets that lack it, for {last}" }
  }

  if keys_of(map.subsets_of([0, last - 1, last]).list()) != [[0], [0, last], [last - 1]] {
    fail WrongAnswer { about: "subsets that have it, for {last}" }
  }

  if keys_of(map.supersets_of([last]).list()) != [[0, last]] or map.has([last]) {
    fail WrongAnswer { about: "supersets, for {last}" }
  }

  if map.near_subsets_of([last], 1).first()?.gap != [0].list()
      or map.near_supersets_of([last - 1, last], 1).map(found => found.gap)
        != [[last - 1], [last]] {
    fail WrongAnswer { about: "near matches, for {last}" }
  }

  if map.minimal().size != last or map.maximal().size != last {
    fail WrongAnswer { about: "minimal and maximal, for {last}" }
  }

  if map.remove([last, 0]) is none or map.has_superset_of([last]) {
    fail WrongAnswer { about: "removal, for {last}" }
  }
}

fn main() {
  // The common ids, the sieve's bits, the words that record leaves, and ids of two bytes.
  for limit in [64, 512, 64 + 8192, 65_536] {
    for last in limit - 3..=limit + 1 { try_last_id(last) }
  }
}
